// Every scene starts on Monday 2027-03-01, just after 09:00 UTC.
import test_tabs { css }
import server/scenarios { TestClient, anonymous, wait }
import ./account { joined, signed_in }
import ./main { play }

with scenarios

pub fn day_details(date: Str, title: Title = "The moon landing") -> DayDetails {
  DayDetails { title, date: time.Date.parse(date) else panic("that isn't a date") }
}

// Returns the day's id.
pub fn post_day(teacher: TestClient, date: Str, title: Title = "The moon landing") -> Text {
  teacher.send(Server.days.add("UTC", day_details(date, title)))
}

test "a teacher posts filming days, and they're listed by date" with test_tabs {
  play(() => {
    tab = signed_in("teacher").open_tab("/days")
    expect tab.has_text(css(".empty"), "No filming days are coming up.")
    for (title, date) in [("Space cows", "2027-03-12"), ("Lift-off", "2027-03-05")] {
      tab.visit("/days")
      tab.type("What are you filming?", title)
      tab.type("Date", date)
      tab.click("Post filming day")
    }

    tab.visit("/days")
    expect tab.texts(css(".coming strong")) == ["Lift-off", "Space cows"]
    expect tab.texts(css(".coming time")) == ["Friday, Mar 5", "Friday, Mar 12"]
  })
}

test "a day can be posted for today, but not for yesterday" with test_tabs {
  play(() => {
    teacher = signed_in("teacher")
    tab = teacher.open_tab("/days")
    tab.type("What are you filming?", "Lift-off")
    tab.type("Date", "2027-02-28")
    tab.click("Post filming day")
    expect tab.is_visible("That date has already passed.")
    tab.type("Date", "2027-03-01")
    tab.click("Post filming day")
    expect teacher.send(Server.days.calendar()).coming.size == 1
  })
}

test "a day ends at midnight by the teacher's clock" {
  play(() => {
    teacher = signed_in("teacher")
    _ = teacher.send(Server.days.add("America/Los_Angeles", day_details("2027-03-01")))
    wait(22h + 50m)
    expect teacher.send(Server.days.calendar()).past.is_empty()
    wait(20m)
    expect teacher.send(Server.days.calendar()).past.size == 1
  })
}

test "a day is refused if it's from a parent, or has no end that we can work out" {
  play(() => {
    posting = Server.days.add("UTC", day_details("2027-03-05"))
    expect joined("ann").send(posting) fails e and e.kind is :forbidden
    expect anonymous().send(posting) fails e and e.kind is :signed_out

    teacher = signed_in("teacher")
    expect teacher.send(Server.days.add("Mars/Olympus", day_details("2027-03-05"))) fails e
      and e.message.contains("time zone")
    expect post_day(teacher, "9999-12-31") fails e and e.message == "That date is too far away."
  })
}
