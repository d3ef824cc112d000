import test_tabs { css }
import server/scenarios { anonymous, checkpoint, wait }
import ./main { play }
import ./promises
import ./scenes {
  Club, change_day, club, day_details, joined, mail_count, move_to, parent, post_day, post_need,
  poster_of, promise, signed_in, tally_of, tick, wait_until,
}

with scenarios

test "a teacher posts filming days, and they're listed by date" with test_tabs {
  play(() => {
    tab = signed_in("teacher").open_tab("/")
    tab.click("Post a filming day")
    expect tab.has_text(css(".empty"), "No filming days are coming up.")
    for (title, date) in [("Space cows", "2027-03-12"), ("Lift-off", "2027-03-05")] {
      tab.visit("/days")
      tab.type("What are you filming?", title)
      tab.type("Date", date)
      tab.click("Post filming day")
    }

    tab.visit("/days")
    expect tab.texts(css(".coming strong")) == ["Lift-off", "Space cows"]
    expect tab.texts(css(".coming time")) == ["Friday, Mar 5, 3:00 PM", "Friday, Mar 12, 3:00 PM"]

    // An open tab would send all twelve days of its polls at once when the clock jumps.
    tab.close()
    wait_until("2027-03-13T09:00:00")
    expect signed_in("teacher").open_tab("/days").texts(css(".past strong"))
      == ["Space cows", "Lift-off"]
  })
}

test "a day can be posted for today, but not for yesterday" with test_tabs {
  play(() => {
    teacher = signed_in("teacher")
    tab = teacher.open_tab("/days")
    tab.type("What are you filming?", "Lift-off")
    tab.type("Date", "2027-02-28")
    tab.click("Post filming day")
    expect tab.is_visible("That date has already passed.")
    tab.type("Date", "2027-03-01")
    tab.click("Post filming day")
    expect teacher.send(Server.days.calendar()).coming.size == 1
  })
}

test "a day ends at midnight by the teacher's clock" {
  play(() => {
    teacher = signed_in("teacher")
    _ = teacher.send(Server.days.add("America/Los_Angeles", day_details("2027-03-01")))
    wait_until("2027-03-02T07:50:00")
    expect teacher.send(Server.days.calendar()).past.is_empty()
    wait_until("2027-03-02T08:10:00")
    expect teacher.send(Server.days.calendar()).past.size == 1
  })
}

test "a teacher sets a day's start with its date, and can change it" with test_tabs {
  play(() => {
    tab = signed_in("teacher").open_tab("/days")
    tab.type("What are you filming?", "Lift-off")
    tab.type("Date", "2027-03-05")
    tab.type("Starts at", "09:30")
    tab.click("Post filming day")
    expect tab.texts(css(".occasion")) == ["Lift-off · 9:30 AM"]

    tab.click("Move or rename")
    tab.type("Date", "2027-03-04")
    tab.click("Save")
    expect tab.texts(css(".occasion")) == ["Lift-off · 9:30 AM"]
    tab.click("Move or rename")
    tab.type("Starts at", "17:05")
    tab.click("Save")
    tab.click("All days")
    expect tab.texts(css(".coming time")) == ["Thursday, Mar 4, 5:05 PM"]
  })
}

test "a day starts when the teacher's clock first reaches its time, even as the clocks change" {
  for (time_zone, date, at, expected) in [
    ("America/Los_Angeles", "2027-03-05", "15:00", "2027-03-05T23:00:00Z"),
    ("Asia/Kolkata", "2027-03-05", "00:00", "2027-03-04T18:30:00Z"),
    ("Europe/London", "2027-03-28", "00:30", "2027-03-28T00:30:00Z"),
    ("Europe/London", "2027-03-28", "01:30", "2027-03-28T01:00:00Z"),  // This is skipped,
    ("America/Nuuk", "2027-03-27", "23:30", "2027-03-28T01:00:00Z"),   // and so is this,
    ("Europe/London", "2027-10-31", "01:30", "2027-10-31T00:30:00Z"),  // and this comes twice.
  ] {
    day = coming_day(day_details(date, at: at), time_zone, Moment.epoch())
    expect day.starts_at == time.parse(expected)
  }
}

test "a day that's over can't be given just a new start" {
  play(() => {
    teacher = signed_in("teacher")
    monday = post_day(teacher, "2027-03-01")
    wait_until("2027-03-02T00:00:00")
    expect change_day(teacher, monday, day_details("2027-03-01", at: "23:00")) fails e
      and e.message == "That date has already passed."
  })
}

test "a day is refused if it's from a parent, or has no end that we can work out" {
  play(() => {
    posting = Server.days.add("UTC", day_details("2027-03-05"))
    expect joined("ann").send(posting) fails e and e.kind is :forbidden
    expect anonymous().send(posting) fails e and e.kind is :signed_out

    teacher = signed_in("teacher")
    expect teacher.send(Server.days.add("Mars/Olympus", day_details("2027-03-05"))) fails e
      and e.message.contains("time zone")
    expect post_day(teacher, "9999-12-31") fails e and e.message == "That date is too far away."
  })
}

test "a new day can start from another's list, with nothing promised or in hand" with test_tabs {
  play(() => {
    Club { teacher, ann, friday, clay, .. } = club()
    promise(ann, clay, 6)
    _ = post_need(teacher, friday, "Tape", 2, in_stock: 2)
    tab = teacher.open_tab("/days")
    tab.type("What are you filming?", "Space cows")
    tab.type("Date", "2027-03-12")
    tab.type("Supplies", friday)
    tab.click("Post filming day")
    expect tab.texts(css(".need h3")) == ["Clay × 6", "Tape × 2"]
    expect tab.texts(css(".outlook")) == ["6 short.", "2 short."]
    tab.click("All days")
    expect tab.texts(css(".count")) == ["1 covered", "1 safe", "2 short"]
  })
}

test "a day that was snowed off is moved, and its promises count again" with test_tabs {
  play(() => {
    Club { teacher, ann, friday, clay, .. } = club()
    promise(ann, clay, 6)
    seen_for_friday = Seen.of(poster_of(ann, clay).offer)
    wait_until("2027-03-07T09:00:00")
    tab = teacher.open_tab("/days/{friday}")
    tab.click("Move or rename")
    tab.type("Title", "Snow day")
    tab.click("Save")
    expect tab.is_visible("Snow day") and tab.is_visible("Was there enough on Friday, Mar 5?")

    tab.click("Move or rename")
    tab.type(css("input[type=date]"), "2027-03-06")
    tab.click("Save")
    expect tab.is_visible("That date has already passed.")
    tab.type(css("input[type=date]"), "2027-03-09")
    tab.click("Save")
    expect tab.is_visible("Enough for Tuesday, Mar 9?") and tally_of(ann, clay).promised == 6
    expect ann.send(Server.promises.set(seen_for_friday, 9)) fails e
      and e.code == "changed_elsewhere"
  })
}

test "the dialog for moving a day names just those who are then emailed" with test_tabs {
  play(() => {
    Club { teacher, ann, bo, friday, clay } = club()
    (al, cy, di) = (
      parent(teacher, "al", "Okafor"),
      parent(teacher, "cy", "Chen"),
      parent(teacher, "di", "Dahl"),
    )
    for person in [ann, al, bo, cy, di] { promise(person, clay, 2) }
    promise(ann, post_need(teacher, friday, "Wire", 2), 1)
    tick(teacher, friday, "bo", 2)
    tick(teacher, friday, "cy", 0, is_missed: true)
    move_to(teacher, "di", none)
    wait_until(each("2027-03-01T10:00:00", "2027-03-06T09:00:00"))

    since = checkpoint()
    tab = teacher.open_tab("/days/{friday}")
    tab.click("Move or rename")
    expect tab.has_text(css("dialog"), "something left to bring will be emailed: al and ann.")
    tab.type("Date", "2027-03-12")
    tab.click("Save")
    wait(5s)
    expect ["al", "ann", "bo", "cy", "di"].map(it => mail_count(since, it)) == [1, 1, 0, 0, 0]

    tab.visit("/days/{post_day(teacher, "2027-03-19")}")
    tab.click("Move or rename")
    expect tab.has_text(css("dialog"), "nobody will be emailed.")
  })
}

test "removing a day removes its needs and promises, and no other day's" with test_tabs {
  play(() => {
    Club { teacher, ann, friday, clay, .. } = club()
    promise(ann, clay, 6)
    tick(teacher, friday, "ann", 2)
    promise(ann, post_need(teacher, post_day(teacher, "2027-03-12", "Space cows"), "Clay", 3), 1)
    tab = teacher.open_tab("/days/{friday}")
    tab.click("Remove day")
    expect tab.has_text(css("dialog"), "its list and 1 promise for good")
    tab.click("Remove")
    expect tab.address() == "/days" and tab.texts(css(".coming strong")) == ["Space cows"]
    expect ann.send(Server.promises.mine()).map(bag => bag.title) == ["Space cows"]
  })
}

test "a day isn't removed by a parent, or by a teacher who hasn't seen its newest promise" {
  play(() => {
    Club { teacher, ann, friday, clay, .. } = club()
    seen = teacher.send(Server.days.one(friday))
    moving = Server.days.change(friday, "UTC", Edit.of(seen.details, day_details("2027-03-06")))
    expect ann.send(moving) fails e and e.kind is :forbidden
    expect ann.send(Server.days.remove(Seen.of(seen))) fails e and e.kind is :forbidden
    promise(ann, clay, 1)
    expect teacher.send(Server.days.remove(Seen.of(seen))) fails e and e.code == "changed_elsewhere"
  })
}
