import test_tabs { becomes_true, css }
import server/scenarios
import ./main { play }
import ./needs { NeedDetails }
import ./scenes {
  Club, change_day, club, day_details, edit_first_need, joined, move_to, parent, post_day,
  post_need, promise, signed_in, tally_of, tick, wait_until,
}

with scenarios, test_tabs

test "the board shows how each need stands, with the shakiest first" {
  play(() => {
    Club { teacher, ann, bo, friday, clay } = club()
    promise(ann, clay, 4)
    promise(bo, clay, 5)
    tick(teacher, friday, "ann", 1)
    _ = post_need(teacher, friday, "Tape", 2, in_stock: 3)
    boxes = post_need(teacher, friday, "Boxes", 2)
    promise(ann, boxes, 2)
    promise(bo, boxes, 3)
    promise(ann, post_need(teacher, friday, "Straws", 50, in_stock: 10), 15)

    tab = bo.open_tab("/")
    expect tab.texts(css(".poster h3")) == ["Straws × 50", "Clay × 6", "Boxes × 2", "Tape × 2"]
    expect tab.texts(css(".stamp")) == ["Short", "Covered", "Safe", "Safe"]
    expect tab.texts(css(".figures")) == [
      "10 here · 15 promised",
      "1 here · 8 promised",
      "0 here · 5 promised",
      "3 here · 0 promised",
    ]
    expect tab.texts(css(".outlook")) == [
      "25 short, even if everyone remembers.",
      "If one family forgot, we could be 2 short.",
      "Enough even if any one family forgets.",
      "All here.",
    ]
    expect tab.texts(css(".count")) == ["1 short", "1 covered", "2 safe"]
    expect tab.texts(css(".answer")) == ["Not yet."]

    // Clay has a block for each one that's wanted, and straws have a bar.
    blocks = ["here", "backed", "at_risk", "missing"].map(
      kind => tab.count(css(".poster.is-covered .{kind}"))
    )
    expect blocks == [1, 3, 2, 0]
    expect tab.attribute(css(".poster.is-short .blocks"), "aria-label")
      == "Here already: 10. At risk if one family forgets: 15. Not promised: 25"
    for (kind, length) in [("here", 10), ("at_risk", 15), ("missing", 25)] {
      expect (tab.attribute(css(".poster.is-short .{kind}"), "style") else "").contains(
        "flex-grow: {length}"
      )
    }
  })
}

test "the meter has blocks for up to 20, and is a bar for any more" {
  play(() => {
    Club { teacher, ann, friday, .. } = club()
    _ = post_need(teacher, friday, "Foil", 20, in_stock: 5)
    _ = post_need(teacher, friday, "Tape", 21, in_stock: 5)
    tab = ann.open_tab("/")
    expect tab.texts(css(".poster h3")) == ["Clay × 6", "Tape × 21", "Foil × 20"]
    expect [1, 2, 3].map(place => tab.count(css(".poster:nth-child({place}) .block"))) == [6, 2, 20]
  })
}

test "the meter claims no backup where there's no spare" {
  play(() => {
    Club { teacher, ann, bo, friday, clay } = club()
    edit_first_need(teacher, friday, NeedDetails { name: "Clay", wanted: 12, in_stock: 4 })
    promise(ann, clay, 6)
    promise(bo, clay, 2)
    for tab in [bo.open_tab("/"), teacher.open_tab("/days/{friday}")] {
      expect tab.attribute(css(".blocks"), "aria-label")
        == "Here already: 4. Promised, even if one family forgets: 2. At risk if one family forgets: 6"
      expect ["here", "backed", "at_risk"].map(kind => tab.count(css(".blocks .{kind}")))
        == [4, 2, 6]
      expect tab.texts(css(".key li")) == [
        "Here already",
        "Promised, even if one family forgets",
        "At risk if one family forgets",
        "Not promised",
      ]
    }
  })
}

test "this Friday's covered need comes before a later week's short one" {
  play(() => {
    Club { teacher, ann, friday, clay, .. } = club()
    later = post_day(teacher, "2027-03-26")
    promise(ann, post_need(teacher, later, "Tape", 1), 1)
    _ = post_need(teacher, later, "Foil", 2)
    promise(ann, clay, 6)
    _ = post_need(teacher, friday, "Shoeboxes", 3, in_stock: 3)
    _ = post_need(teacher, friday, "Wire", 4)
    tab = ann.open_tab("/")
    expect tab.texts(css("[role=tab][aria-selected=true]")) == ["All days"]
    expect tab.texts(css(".poster h3"))
      == ["Wire × 4", "Clay × 6", "Foil × 2", "Tape × 1", "Shoeboxes × 3"]
  })
}

test "the answer for Friday follows other people's promises" {
  play(() => {
    Club { teacher, ann, bo, clay, .. } = club()
    tab = teacher.open_tab("/")
    expect tab.is_visible("Enough for Friday, Mar 5?") and tab.is_visible("Not yet.")
    promise(ann, clay, 6)
    expect becomes_true(15s, () => tab.is_visible("Only if nobody forgets."))
    promise(bo, clay, 6)
    expect becomes_true(15s, () => tab.is_visible("Yes, even if any one family forgets."))
  })
}

test "the board answers for the next day, until another is chosen" {
  play(() => {
    Club { teacher, ann, .. } = club()
    _ = post_need(teacher, post_day(teacher, "2027-03-03"), "Tape", 1, in_stock: 1)
    _ = post_day(teacher, "2027-03-12")
    tab = ann.open_tab("/")
    expect tab.is_visible("Enough for Wednesday, Mar 3?") and tab.texts(css(".count")) == ["1 safe"]
    expect tab.texts(css(".poster h3")) == ["Clay × 6", "Tape × 1"]
    tab.click("Friday, Mar 12")
    expect tab.is_visible("Nothing is listed yet.") and tab.count(css(".poster")) == 0
    tab.click("Friday, Mar 5")
    expect tab.is_visible("Not yet.") and tab.texts(css(".poster h3")) == ["Clay × 6"]
  })
}

test "the answer for a date covers all that's being filmed on it" {
  play(() => {
    Club { teacher, ann, bo, friday, clay } = club()
    for person in [ann, bo] { promise(person, clay, 6) }
    cows = post_day(teacher, "2027-03-05", "Space cows")
    _ = post_need(teacher, cows, "Wire", 2)
    _ = post_need(teacher, post_day(teacher, "2027-03-12"), "Tape", 1)
    tab = ann.open_tab("/")
    expect tab.is_visible("Enough for Friday, Mar 5?") and tab.texts(css(".answer")) == ["Not yet."]
    expect tab.texts(css(".occasion")) == ["The moon landing · Space cows"]
    expect tab.texts(css("[role=tab]")) == ["All days", "Friday, Mar 5", "Friday, Mar 12"]

    for day_id in [friday, cows] {
      tab.visit("/?day={day_id}")
      expect tab.texts(css("[role=tab][aria-selected=true]")) == ["Friday, Mar 5"]
      expect tab.texts(css(".count")) == ["1 short", "1 safe"]
      expect tab.texts(css(".poster h3")) == ["Wire × 2", "Clay × 6"]
    }
  })
}

test "a newcomer is told to wait, and sees the board once they're in a family" {
  play(() => {
    tab = joined("cy").open_tab("/")
    expect tab.is_visible("You're nearly in")
    move_to(signed_in("teacher"), "cy", "Cruz")
    expect becomes_true(15s, () => tab.is_visible("Nothing is wanted right now"))
  })
}

// ## Promising

test "a parent is told what would help, promises it, changes it and takes it back" {
  play(() => {
    Club { ann, bo, clay, .. } = club()
    promise(bo, clay, 7)
    tab = ann.open_tab("/")
    expect tab.is_visible("6 more from you would make it safe.")
    tab.type("How many Clay", "5")
    expect tab.is_visible("It would be covered, but not safe.")
    tab.click("Promise Clay")
    expect tab.is_visible("You're bringing 5")
      and tab.is_visible("1 more from you would make it safe.")

    tab.click("Change your promise of Clay")
    tab.type("How many Clay", "4")
    expect tab.is_visible("It would be covered, but not safe.")
    tab.type("How many Clay", "6")
    expect tab.is_visible("It would be safe.")
    tab.click("Promise Clay")
    expect tab.texts(css(".stamp")) == ["Safe"] and tab.count(css(".advice")) == 0

    tab.click("Change your promise of Clay")
    tab.click("I can't bring any after all")
    expect tally_of(bo, clay).promised == 7 and tab.value("How many Clay") == ""
  })
}

test "a parent sees what the rest of their family is bringing, and that more won't make it safe" {
  play(() => {
    Club { teacher, ann, clay, .. } = club()
    promise(parent(teacher, "al", "Okafor"), clay, 4)
    tab = ann.open_tab("/")
    expect tab.is_visible("Someone else in your family is bringing 4.")
    expect tab.is_visible("Any number helps, and 2 more would cover it.")
    tab.type("How many Clay", "1")
    expect tab.is_visible("It would be short.")
    tab.type("How many Clay", "2")
    expect tab.is_visible("It would be covered, but not safe.")
    tab.type("How many Clay", "50")
    expect tab.is_visible("It would be covered, but not safe.")
    tab.click("Promise Clay")
    expect tab.has_text(css(".advice"), "Bringing yours in early would make it safe.")
    expect tab.is_visible("Someone else in your family is bringing 4.")
  })
}

test "what a parent has already brought doesn't change what their family is said to be bringing" {
  play(() => {
    Club { teacher, ann, friday, clay, .. } = club()
    promise(ann, clay, 3)
    promise(parent(teacher, "al", "Okafor"), clay, 4)
    tick(teacher, friday, "ann", 2)
    expect ann.open_tab("/").is_visible("Someone else in your family is bringing 4.")
  })
}

test "a family is only told to bring things early if that would be enough" {
  play(() => {
    Club { ann, bo, clay, .. } = club()
    promise(ann, clay, 5)
    promise(bo, clay, 3)
    expect ann.open_tab("/").texts(css(".advice"))
      == ["It needs a backup from another family to be safe."]
  })
}

test "a parent who brought more than they promised can add what they're told would help" {
  play(() => {
    Club { teacher, ann, bo, friday, clay } = club()
    promise(ann, clay, 2)
    promise(bo, clay, 3)
    tick(teacher, friday, "ann", 4)
    tab = ann.open_tab("/")
    tab.click("Change your promise of Clay")
    expect tab.is_visible("2 more from you would make it safe.")
    shown = tab.value("How many Clay").to_int() else panic("the field starts with a number")
    tab.type("How many Clay", "{shown + 2}")
    tab.click("Promise Clay")
    expect tally_of(bo, clay).status() is :safe
    expect tab.is_visible("You brought 4, with 2 to come")
  })
}

test "a safe need is only called all here once it is" {
  play(() => {
    Club { teacher, ann, bo, friday, clay } = club()
    for person in [ann, bo] { promise(person, clay, 6) }
    tick(teacher, friday, "ann", 5)
    tab = bo.open_tab("/")
    expect tab.texts(css(".outlook")) == ["Enough even if any one family forgets."]
    tick(teacher, friday, "ann", 6)
    tab.reload()
    expect tab.texts(css(".outlook")) == ["All here."]
  })
}

test "a parent sees what's been ticked off, and is told why they can't take it back" {
  play(() => {
    Club { teacher, ann, friday, clay, .. } = club()
    promise(ann, clay, 5)
    tick(teacher, friday, "ann", 2)
    tab = ann.open_tab("/")
    expect tab.is_visible("You brought 2, with 3 to come")
    tab.click("Change your promise of Clay")
    tab.type("How many Clay", "1")
    tab.click("Promise Clay")
    expect tab.is_visible("You've already brought 2, so it can't be fewer.")

    tick(teacher, friday, "ann", 2, is_missed: true)
    expect becomes_true(15s, () => tab.has_text(css(".own"), "marked yours as not coming"))
    expect not tab.is_visible("Promise Clay")
  })
}

test "a safe need isn't asked for, but takes a spare" {
  play(() => {
    Club { teacher, ann, friday, .. } = club()
    tape = post_need(teacher, friday, "Tape", 1, in_stock: 1)
    tab = ann.open_tab("/")
    expect not tab.is_visible("How many Tape")
    tab.click("Promise spare Tape")
    tab.type("How many Tape", "2")
    tab.click("Promise Tape")
    expect tally_of(ann, tape).promised == 2
    expect teacher.open_tab("/").count(css(".own button")) == 0
  })
}

test "an open board closes each of a date's days at its own start, until that's made later" {
  play(() => {
    Club { teacher, ann, friday, clay, .. } = club()
    promise(ann, clay, 2)
    _ = post_need(teacher, friday, "Foil", 3)
    _ = post_need(teacher, friday, "Tape", 1, in_stock: 1)
    cows = post_day(teacher, "2027-03-05", "Space cows", at: "17:00")
    promise(ann, post_need(teacher, cows, "Wire", 2), 1)
    wait_until("2027-03-05T14:59:50")
    tab = ann.open_tab("/")
    tab.click("Change your promise of Clay")
    expect tab.count(css(".own form")) == 2 and tab.count(css(".closed")) == 0

    test_tabs.wait(15s)
    closed = "Filming has started, so promises are closed."
    expect tab.texts(css(".poster h3")) == ["Clay × 6", "Foil × 3", "Wire × 2", "Tape × 1"]
    expect tab.texts(css(".own > p"))
      == [closed, closed, "Any number helps, and 1 more would cover it.", closed]
    expect tab.texts(css(".own button")) == ["Change"]
      and tab.is_visible("Change your promise of Wire")
    expect tab.is_visible("You're bringing 2")

    tab.click("My promises")
    expect tab.count(css("article p", text: closed)) == 1
    expect tab.attribute("Change", "href") == "/?day={cows}"
    expect tab.texts(css(".badge")) == ["2 to bring", "1 to bring"]

    tab.visit("/")
    change_day(teacher, friday, day_details("2027-03-05", at: "15:30"))
    expect becomes_true(15s, () => tab.is_visible("Promise Foil") and not tab.is_visible(closed))
  })
}

test "a promise is saved once, whatever the network does" {
  play(() => {
    Club { ann, clay, .. } = club()
    tab = ann.open_tab("/")
    tab.type("How many Clay", "2")
    tab.set_network(each(:lost_request(1), :lost_reply(1), :repeat(5s)))
    tab.click("Promise Clay")
    test_tabs.wait(45s)
    expect tally_of(ann, clay).promised == 2 and tab.is_visible("You're bringing 2")
  })
}
