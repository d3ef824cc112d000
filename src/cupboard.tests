import test_tabs { css }
import server/scenarios { TestClient, anonymous }
import ./account { signed_in }
import ./days { post_day }
import ./main { play }
import ./needs { post_need }
import ./promises { Club, club, wait_until }

with scenarios

pub fn stock(teacher: TestClient, name: ThingName, count: Count) {
  teacher.send(Server.cupboard.add(name, count))
}

pub fn shelf_of(teacher: TestClient, name: Str) -> Shelf {
  teacher.send(Server.cupboard.shelves()).first_where(it => it.id == spelling.key(name))
    else panic("that isn't in the cupboard")
}

pub fn recount_as(teacher: TestClient, name: Str, count: Count) {
  seen = shelf_of(teacher, name)
  _ = teacher.send(Server.cupboard.recount(seen.id, Edit.of(seen.count, count)))
}

// Gives text such as "Clay 6, Wire 0".
pub fn counts(teacher: TestClient) -> Text {
  teacher.send(Server.cupboard.shelves()).map(it => "{it.name} {it.count}").join(", ")
}

test "a teacher adds things, which are listed alphabetically, and recounts and removes one"
    with test_tabs {
  play(() => {
    teacher = signed_in("teacher")
    tab = teacher.open_tab("/cupboard")
    expect tab.is_visible("The cupboard is empty.")
    for (name, count) in [("Wire", 0), ("clay", 15), ("Foil", 999), ("Épingles", 3)] {
      tab.type("What is it?", name)
      tab.type("How many", "{count}")
      tab.click("Add to the cupboard")
    }

    expect tab.texts(css("td strong")) == ["clay", "Épingles", "Foil", "Wire"]
    tab.click("Recount clay")
    expect tab.value("How many are there?") == "15"
    tab.type("How many are there?", "30")
    tab.click("Save")
    tab.click("Remove Foil")
    tab.click("Remove")
    expect tab.texts(css("td strong")) == ["clay", "Épingles", "Wire"]
    expect counts(teacher) == "clay 30, Épingles 3, Wire 0"
  })
}

test "the page shows each count, the days that it's set aside for, and how many are free"
    with test_tabs {
  play(() => {
    Club { teacher, friday, .. } = club()
    _ = post_need(teacher, post_day(teacher, "2027-03-03"), "CLAY", 2)
    _ = post_need(teacher, post_day(teacher, "2027-03-04"), "Clay", 2, in_stock: 2)
    _ = post_need(teacher, friday, "Wire", 4)
    for (name, count) in [("Clay", 11), ("Foil", 7), ("Wire", 1)] { stock(teacher, name, count) }
    tab = teacher.open_tab("/cupboard")
    expect tab.texts(css(".set-aside > *"))
      == ["2 for Wednesday, Mar 3", "6 for Friday, Mar 5", "No day", "1 for Friday, Mar 5"]
    expect tab.texts(css("td:nth-child(2)")) == ["11", "7", "1"]
    expect tab.texts(css("td:nth-child(4)")) == ["3", "7", "0"]
    tab.click("6 for Friday, Mar 5")
    expect tab.address() == "/days/{friday}"
    tab.close()

    wait_until("2027-03-03T15:00:00")
    later = teacher.open_tab("/cupboard")
    expect later.texts(css(".set-aside a")) == ["6 for Friday, Mar 5", "1 for Friday, Mar 5"]
    expect later.texts(css("td:nth-child(2)")) == ["9", "7", "1"]
    expect later.texts(css("td:nth-child(4)")) == ["3", "7", "0"]
    later.click("Remove Clay")
    expect later.has_text(css("dialog"), "will lose their shares")
  })
}

test "a count over 999 is refused, and so is a name that reads like one that's listed"
    with test_tabs {
  play(() => {
    teacher = signed_in("teacher")
    stock(teacher, "Florist's wire", 2)
    tab = teacher.open_tab("/cupboard")
    tab.type("What is it?", each("FLORIST'S WIRE", " Florist’s  wire"))
    tab.type("How many", "1000")
    tab.click("Add to the cupboard")
    expect tab.is_visible("Choose a number from 0 to 999.")
    tab.type("How many", "5")
    tab.click("Add to the cupboard")
    expect tab.is_visible("That's already in the cupboard. Recount it instead.")
    expect counts(teacher) == "Florist's wire 2"
  })
}

test "one teacher's recount isn't undone by another's screen that's behind" {
  play(() => {
    teacher = signed_in("teacher")
    stock(teacher, "Clay", 15)
    seen = shelf_of(teacher, "Clay")
    recount_as(teacher, "Clay", 20)
    expect teacher.send(Server.cupboard.recount(seen.id, Edit.of(seen.count, 9))) fails e
      and e.code == "changed_elsewhere"
    expect teacher.send(Server.cupboard.remove(Seen.of(seen))) fails e
      and e.code == "changed_elsewhere"
    expect counts(teacher) == "Clay 20"
  })
}

test "only a teacher can read the cupboard or change it" with test_tabs {
  play(() => {
    Club { teacher, ann, .. } = club()
    stock(teacher, "Glitter", 15)
    seen = shelf_of(teacher, "Glitter")
    for (outsider, refusal) in [
      (ann, calls.CallErrorKind.forbidden),
      (anonymous(), calls.CallErrorKind.signed_out),
    ] {
      expect counts(outsider) fails e and e.kind == refusal
      expect stock(outsider, "Wire", 1) fails e and e.kind == refusal
      expect outsider.send(Server.cupboard.recount(seen.id, Edit.of(seen.count, 1))) fails e
        and e.kind == refusal
      expect outsider.send(Server.cupboard.remove(Seen.of(seen))) fails e and e.kind == refusal
    }

    expect not ann.open_tab("/").is_visible("Cupboard")
    expect not ann.open_tab("/cupboard").screen().contains("Glitter")
    expect counts(teacher) == "Glitter 15"
  })
}
