import test_tabs { css }
import server/scenarios
import ./main { play }
import ./scenes {
  Club, club, first_need, parent, post_day, post_need, promise, request_for, signed_in, stock,
  tally_of, wait_until,
}

with scenarios

test "a teacher adds a need, edits it and removes it" with test_tabs {
  play(() => {
    teacher = signed_in("teacher")
    tab = teacher.open_tab("/days/{post_day(teacher, "2027-03-05")}")
    tab.type("What's needed", "Shoeboxes")
    tab.type("How many", "4")
    tab.click("Add to the board")
    expect tab.texts(css(".need h3")) == ["Shoeboxes × 4"] and tab.value("What's needed") == ""

    tab.click("Edit Shoeboxes")
    tab.type("Number wanted", "6")
    tab.type("Note", "With lids")
    tab.click("Save")
    expect tab.texts(css(".need h3")) == ["Shoeboxes × 6"] and tab.is_visible("With lids")

    tab.click("Remove Shoeboxes")
    tab.click("Remove")
    expect tab.is_visible("Nothing is listed yet.")
  })
}

test "the forms for a need suggest what's in the cupboard" with test_tabs {
  play(() => {
    teacher = signed_in("teacher")
    for name in ["Wire", "Modeling clay", "air-dry clay"] { stock(teacher, name, 3) }
    tab = teacher.open_tab("/days/{post_day(teacher, "2027-03-05")}")
    expect tab.has_text(css("form"), "For things outside the cupboard")
    tab.type("What's needed", "CLA")
    expect tab.texts(css("[role=option]")) == ["air-dry clay", "Modeling clay"]
    tab.click("Modeling clay")
    tab.type("How many", "4")
    tab.type("Already at school", "2")
    tab.click("Add to the board")
    expect tab.texts(css(".need h3")) == ["Modeling clay × 4"]
    expect tab.texts(css(".figures")) == ["4 here (2 from the cupboard) · 0 promised"]

    tab.click("Edit Modeling clay")
    expect tab.has_text(css("dialog"), "For things outside the cupboard")
    expect tab.has_text(css("dialog"), "Already at school")
    tab.type("Name", "wi")
    tab.click("Wire")
    tab.click("Save")
    expect tab.texts(css(".need h3")) == ["Wire × 4"]
  })
}

test "a name that can't be changed is explained at its field" with test_tabs {
  play(() => {
    Club { teacher, friday, .. } = club()
    stock(teacher, "Clay", 3)
    wait_until("2027-03-05T15:00:00")
    tab = teacher.open_tab("/days/{friday}")
    tab.click("Edit Clay")
    tab.type("Name", "Dough")
    tab.click("Save")
    expect tab.has_text(css(".suggesting .field-error"), "has taken Clay from the cupboard")
  })
}

test "a mistake in a need is explained" with test_tabs {
  play(() => {
    teacher = signed_in("teacher")
    friday = post_day(teacher, "2027-03-05")
    _ = post_need(teacher, friday, "Wire", 2)
    tab = teacher.open_tab("/days/{friday}")
    tab.type("What's needed", "wire ")
    tab.type("How many", "1000")
    tab.click("Add to the board")
    expect tab.is_visible("Choose a number from 1 to 999.")
    tab.type("How many", "10")
    tab.click("Add to the board")
    expect tab.is_visible("That's already on this day's list.")
  })
}

test "a need can't be renamed to another that's on its day's list" {
  play(() => {
    Club { teacher, friday, clay, .. } = club()
    _ = post_need(teacher, friday, "Wire", 2)
    renaming = Edit.of(first_need(teacher, friday).details, NeedDetails { name: "WIRE", wanted: 6 })
    expect teacher.send(Server.needs.change(clay, renaming)) fails e
      and e.message == "That's already on this day's list."
  })
}

test "nothing can be asked for a day that's over, or isn't there" {
  play(() => {
    teacher = signed_in("teacher")
    today = post_day(teacher, "2027-03-01")
    wait_until("2027-03-02T00:00:00")
    expect post_need(teacher, today, "Wire", 2) fails e and e.message == "That filming day is over."
    expect post_need(teacher, "nothing", "Wire", 2) fails e and e.kind is :not_found
  })
}

test "a parent can't add, edit or remove a need" {
  play(() => {
    teacher = signed_in("teacher")
    (ann, friday) = (parent(teacher, "ann", "Okafor"), post_day(teacher, "2027-03-05"))
    wire = post_need(teacher, friday, "Wire", 2)
    seen = first_need(teacher, friday)
    change = Edit.of(seen.details, NeedDetails { name: "Wire", wanted: 1 })
    expect post_need(ann, friday, "Cake", 1) fails e and e.kind is :forbidden
    expect ann.send(Server.needs.change(wire, change)) fails e and e.kind is :forbidden
    expect ann.send(Server.needs.remove(Seen.of(seen))) fails e and e.kind is :forbidden
  })
}

test "one teacher's edit isn't undone by another's screen that's behind" {
  play(() => {
    teacher = signed_in("teacher")
    friday = post_day(teacher, "2027-03-05")
    wire = post_need(teacher, friday, "Wire", 2)
    seen = first_need(teacher, friday)
    change =
      Server.needs.change(wire, Edit.of(seen.details, NeedDetails { name: "Wire", wanted: 5 }))
    _ = teacher.send(change)

    late = Server.needs.change(wire, Edit.of(seen.details, NeedDetails { name: "Wire", wanted: 3 }))
    expect teacher.send(late) fails e and e.code == "changed_elsewhere"
    expect teacher.send(Server.needs.remove(Seen.of(seen))) fails e
      and e.code == "changed_elsewhere"
    expect first_need(teacher, friday).details.wanted == 5
  })
}

test "a teacher's message for parents asks for what isn't safe, and names nobody" with test_tabs {
  play(() => {
    Club { teacher, ann, bo, friday, clay } = club()
    promise(ann, clay, 7)
    promise(bo, clay, 2)
    _ = post_need(teacher, friday, "Tape", 1, in_stock: 1)
    promise(bo, post_need(teacher, friday, "Wire", 9, in_stock: 1), 3)
    tab = teacher.open_tab("/days/{friday}")
    tab.click("Copy a message for parents")
    [opening, wire, spare_clay, closing] =
      (tab.copied() else "").lines() else panic("it has four lines")
    expect opening == "Still wanted for filming on Friday, Mar 5:"
    expect wire == "- Wire: 5 more"
      and spare_clay == "- Clay: 4 spare, from a family that hasn't promised any yet"
    expect closing.starts_with("Can you help? http") and closing.ends_with("/?day={friday}")
  })
}

test "the message says whose spares would make a covered need safe" with test_tabs {
  play(() => {
    Club { teacher, ann, bo, friday, clay } = club()
    promise(bo, clay, 2)
    expect request_for(teacher, friday) == "- Clay: 4 more"
    promise(ann, clay, 6)
    expect request_for(teacher, friday)
      == "- Clay: 4 spare, from a family that hasn't promised any yet"
  })
}

type Few = Int where 0 <= it <= 7

test "any family that the message asks can do what it's for, by promising that many" (
  promised: [Few; 3],
) with test_tabs {
  set_time_limit(5m)
  play(() => {
    Club { teacher, ann, bo, friday, clay } = club()
    people = [ann, bo, parent(teacher, "cy", "Chen"), parent(teacher, "di", "Dahl")]
    for i, quantity in promised { promise(people[i], clay, quantity) }
    was = tally_of(teacher, clay).status()
    request = request_for(teacher, friday) else return
    count = request.words().list()[2].to_int() else panic("the number follows the name")

    for i, person in people {
      own = promised.get(i) else 0
      if own > 0 and request.contains("hasn't promised any") { continue }
      promise(person, clay, own + count)
      expect Int(tally_of(teacher, clay).status()) > Int(was)
      promise(person, clay, own)
    }
  })
}

test "there's no message for parents once every need is safe" with test_tabs {
  play(() => {
    Club { teacher, ann, bo, friday, clay } = club()
    for person in [ann, bo] { promise(person, clay, 6) }
    tab = teacher.open_tab("/days/{friday}")
    expect tab.texts(css(".stamp")) == ["Safe"] and not tab.is_visible("Copy a message for parents")
  })
}

test "the message for parents goes when filming starts" with test_tabs {
  play(() => {
    Club { teacher, friday, .. } = club()
    wait_until("2027-03-05T14:59:00")
    tab = teacher.open_tab("/days/{friday}")
    expect tab.is_visible("Copy a message for parents")
    test_tabs.wait(65s)
    expect tab.texts(css(".stamp")) == ["Short"]
      and not tab.is_visible("Copy a message for parents")
  })
}
