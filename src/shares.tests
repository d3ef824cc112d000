import calls { Edit, Seen }
import test_tabs { css }
import server/scenarios { checkpoint, kill, start, wait }
import ./cupboard
import ./days
import ./main { play }
import ./needs { NeedDetails }
import ./scenes {
  Club, Term, change_day, club, counts, day_details, edit_first_need, first_need, lists_sent,
  parent, post_day, post_need, promise, recount_as, remove_first_need, remove_thing, request_for,
  shares_for, shelf_of, signed_in, stock, tally_of, term, tick, wait_until,
}

with scenarios

test "the cupboard goes to the sooner day first, and counts as here" with test_tabs {
  play(() => {
    Term { teacher, ann, first, second, .. } = term()
    stock(teacher, "clay", 15)
    expect shares_for(teacher, [first, second]) == [12, 3] and shelf_of(teacher, "clay").free == 0
    tab = ann.open_tab("/")
    expect tab.texts(css(".answer")) == ["Yes, even if any one family forgets."]
    expect tab.texts(css(".stamp")) == ["Short", "Safe"]
    expect tab.texts(css(".figures")) == [
      "3 here (3 from the cupboard) · 0 promised",
      "12 here (12 from the cupboard) · 0 promised",
    ]
    expect tab.texts(css(".outlook")) == ["9 short.", "All here."]
    expect tab.texts(css(".advice")) == ["Any number helps, and 9 more would cover it."]
    expect tab.count(css(".poster.is-short .here")) == 3

    expect stock(teacher, "CLAY", 1) fails e and e.message.contains("already in the cupboard")
    recount_as(teacher, "clay", 30)
    tab.reload()
    expect tab.texts(css(".stamp")) == ["Safe", "Safe"] and shelf_of(teacher, "clay").free == 6
    expect teacher.open_tab("/days").texts(css(".count")) == ["1 safe", "1 safe"]
  })
}

test "a share is lowered by what's here, and not by what's promised" with test_tabs {
  play(() => {
    Term { teacher, ann, first, second, first_clay, .. } = term()
    stock(teacher, "Clay", 15)
    promise(ann, first_clay, 5)
    expect shares_for(teacher, [first, second]) == [12, 3]
    tick(teacher, first, "ann", 5)
    expect shares_for(teacher, [first, second]) == [7, 8]
    edit_first_need(teacher, first, NeedDetails { name: "Clay", wanted: 12, in_stock: 2 })
    expect shares_for(teacher, [first, second]) == [5, 10]
    tick(teacher, first, "ann", 0)
    expect shares_for(teacher, [first, second]) == [10, 5]
    expect teacher.open_tab("/days/{first}").texts(css(".figures"))
      == ["12 here (10 from the cupboard) · 5 promised"]
  })
}

test "a sooner day takes from a later one, which asks again, and nobody is emailed" with test_tabs {
  play(() => {
    Term { teacher, ann, bo, first, second, second_clay, .. } = term()
    for person in [ann, bo] { promise(person, second_clay, 4) }
    since = checkpoint()
    stock(teacher, "Clay", 20)
    expect tally_of(ann, second_clay).status() is :safe

    extra = post_day(teacher, "2027-03-03")
    _ = post_need(teacher, extra, "Clay", 6)
    expect shares_for(teacher, [extra, first, second]) == [6, 12, 2]
    expect request_for(teacher, second) == "- Clay: 2 more"

    change_day(teacher, extra, day_details("2027-03-19"))
    expect shares_for(teacher, [first, second, extra]) == [12, 8, 0]
    expect tally_of(ann, second_clay).status() is :safe and tally_of(ann, second_clay).promised == 8
    wait(1m)
    expect lists_sent(since, each("ann", "bo")).is_empty()
  })
}

test "days on one date go by their starts, and then by which was posted first" {
  play(() => {
    Term { teacher, first, second, .. } = term()
    stock(teacher, "Clay", 15)
    change_day(teacher, first, day_details("2027-03-12", at: "15:01"))
    expect shares_for(teacher, [first, second]) == [3, 12]

    // The first day's need is now the newer, so this isn't the order of the needs.
    remove_first_need(teacher, first)
    _ = post_need(teacher, first, "Clay", 12)
    change_day(teacher, first, day_details("2027-03-12"))
    expect shares_for(teacher, [first, second]) == [12, 3]
  })
}

test "a need that's renamed before its start gives up one share, and gets another" {
  play(() => {
    Term { teacher, first, second, .. } = term()
    stock(teacher, "Clay", 15)
    stock(teacher, "Florist's wire", 4)
    edit_first_need(teacher, first, NeedDetails { name: "florist’s  WIRE", wanted: 12 })
    expect shares_for(teacher, [first, second]) == [4, 12]
  })
}

// ## When filming starts

test "shares leave at the start though the server is off, and go back if the day moves later" {
  play(() => {
    Term { teacher, first, second, .. } = term()
    stock(teacher, "Clay", 15)
    wait_until("2027-03-05T14:00:00")
    expect counts(teacher) == "Clay 15"
    kill()
    wait_until("2027-03-05T16:00:00")
    start([])
    expect counts(teacher) == "Clay 3" and shares_for(teacher, [first, second]) == [12, 3]

    wait_until("2027-03-06T10:00:00")
    recount_as(teacher, "Clay", 5)
    expect [first, second].map(id => first_need(teacher, id).tally.in_hand) == [12, 5]
    change_day(teacher, first, day_details("2027-03-19"))
    expect counts(teacher) == "Clay 17" and shares_for(teacher, [second, first]) == [12, 5]
  })
}

type Afterthought = ticks | wants_fewer | finds_some | recounts | empties | starts_earlier

test "whatever is done first after the start, a need keeps what it took" {
  play(() => {
    Term { teacher, ann, first, second, first_clay, .. } = term()
    stock(teacher, "Clay", 15)
    promise(ann, first_clay, 5)
    wait_until("2027-03-05T15:00:00")
    afterthought = Afterthought.all[each(0..Afterthought.all.size)]
    match afterthought {
      :ticks => tick(teacher, first, "ann", 5)
      :wants_fewer => edit_first_need(teacher, first, NeedDetails { name: "Clay", wanted: 1 })
      :finds_some =>
        edit_first_need(teacher, first, NeedDetails { name: "Clay", wanted: 12, in_stock: 9 })
      :recounts => recount_as(teacher, "Clay", 0)
      :empties => remove_thing(teacher, "Clay")
      :starts_earlier => change_day(teacher, first, day_details("2027-03-05", at: "08:00"))
    }

    left = if afterthought is :recounts | :empties { 0 } else { 3 }
    expect shares_for(teacher, [first, second]) == [12, left]
  })
}

test "a recount that was begun before the start doesn't bring back what has left" {
  play(() => {
    Term { teacher, .. } = term()
    stock(teacher, "Clay", 15)
    seen = shelf_of(teacher, "Clay")
    wait_until("2027-03-05T15:00:00")
    expect teacher.send(Server.cupboard.recount(seen.id, Edit.of(seen.count, 16))) fails e
      and e.code == "changed_elsewhere"
  })
}

test "a day that's given a start that has passed takes just the shares that it had" {
  play(() => {
    Term { teacher, first, second, .. } = term()
    stock(teacher, "Clay", 15)
    stock(teacher, "Wire", 4)
    change_day(teacher, second, day_details("2027-03-01", at: "08:00"))
    expect shares_for(teacher, [second, first]) == [3, 12]

    // Neither of these had any.
    copied = post_day(teacher, "2027-03-01", at: "07:00", same_as: first)
    wire = post_need(teacher, second, "Wire", 2)
    expect shares_for(teacher, [copied]) == [0] and tally_of(teacher, wire).in_hand == 0
    expect counts(teacher) == "Clay 12, Wire 4"
  })
}

test "a day that started before there was anything in the cupboard took nothing" {
  play(() => {
    Term { teacher, first, second, .. } = term()
    wait_until("2027-03-05T16:00:00")
    stock(teacher, "Clay", 15)
    expect shares_for(teacher, [first, second]) == [0, 12] and counts(teacher) == "Clay 15"
  })
}

test "a need can't be renamed once it has taken any" {
  play(() => {
    Term { teacher, first, second, .. } = term()
    stock(teacher, "Clay", 12)
    wait_until("2027-03-12T15:00:00")
    renamed = NeedDetails { name: "Wire", wanted: 12 }
    expect edit_first_need(teacher, first, renamed) fails e
      and e.message.contains("from the cupboard")
    edit_first_need(teacher, second, renamed)
  })
}

test "what goes back stops at 999, and lists a thing again if it was removed" {
  play(() => {
    Term { teacher, first, .. } = term()
    _ = post_need(teacher, first, "Wire", 4)
    _ = post_need(teacher, first, "Foil", 1)
    stock(teacher, "clay", 15)
    stock(teacher, "wire", 3)
    wait_until("2027-03-05T15:00:00")
    recount_as(teacher, "Clay", 990)
    remove_thing(teacher, "Wire")
    change_day(teacher, first, day_details("2027-03-05", at: "17:00"))
    expect counts(teacher) == "clay 999, Wire 3"
    wait_until("2027-03-05T17:00:00")
    expect counts(teacher) == "clay 987, Wire 0"
  })
}

// ## Removing

test "removing a day or a need puts what's ticked off in the cupboard, but only before its start"
    with test_tabs {
  play(() => {
    Term { teacher, ann, first, second, first_clay, .. } = term()
    stock(teacher, "Clay", 15)
    promise(ann, first_clay, 5)
    tick(teacher, first, "ann", 5)
    (date, said, count, share, free) = each(
      ("2027-03-04", "what's been ticked off goes into the cupboard", 20, 12, 8),
      ("2027-03-06", "nothing goes back in the cupboard", 8, 8, 0),
    )

    wait_until("{date}T10:00:00")
    tab = teacher.open_tab("/days/{first}")
    tab.click(each("Remove day", "Remove Clay"))
    expect tab.has_text(css("dialog"), said)
    tab.click("Remove")
    expect counts(teacher) == "Clay {count}" and shelf_of(teacher, "Clay").free == free
    expect shares_for(teacher, [second]) == [share]
  })
}

test "what a removed need took doesn't go back when its day is moved later" {
  play(() => {
    Club { teacher, friday, .. } = club()
    stock(teacher, "Clay", 15)
    wait_until("2027-03-05T16:00:00")
    remove_first_need(teacher, friday)
    expect counts(teacher) == "Clay 9"
    change_day(teacher, friday, day_details("2027-03-19"))
    expect counts(teacher) == "Clay 9"
  })
}

test "what was ticked off goes in up to 999, under a new name if need be, and only once" {
  play(() => {
    Term { teacher, ann, bo, first, .. } = term()
    stock(teacher, "Straws", 998)
    promise(ann, post_need(teacher, first, "Wire", 4, in_stock: 5), 4)
    promise(bo, post_need(teacher, first, "Straws", 4), 2)
    tick(teacher, first, "ann", 3)
    tick(teacher, first, "bo", 2)
    removing = Server.days.remove(Seen.of(teacher.send(Server.days.one(first))))
    for _ in 0..2 { teacher.send(removing) }
    expect counts(teacher) == "Straws 999, Wire 3"
  })
}

test "what's already at school doesn't count twice when it's typed again on another day"
    with test_tabs {
  play(() => {
    teacher = signed_in("teacher")
    (wrong, right) = (post_day(teacher, "2027-03-05"), post_day(teacher, "2027-03-12"))
    boxes = post_need(teacher, wrong, "Shoeboxes", 10, in_stock: 6)
    (has_arrived, listed, figures, outlook) = each(
      (false, "", "6 here · 0 promised", "4 short."),
      (true, "Shoeboxes 1", "7 here (1 from the cupboard) · 0 promised", "3 short."),
    )

    if has_arrived {
      promise(parent(teacher, "ann", "Okafor"), boxes, 1)
      tick(teacher, wrong, "ann", 1)
    }

    tab = teacher.open_tab("/days/{wrong}")
    tab.click(each("Remove day", "Remove Shoeboxes"))
    expect tab.has_text(css("dialog"), "What was already at school stays outside the cupboard.")
    tab.click("Remove")
    expect counts(teacher) == listed
    _ = post_need(teacher, right, "Shoeboxes", 10, in_stock: 6)
    tab.visit("/days/{right}")
    expect tab.texts(css(".figures")) == [figures] and tab.texts(css(".outlook")) == [outlook]
  })
}

test "nothing is removed if filming has started since the teacher was told what that would do" {
  play(() => {
    Term { teacher, first, .. } = term()
    (day, need) = (teacher.send(Server.days.one(first)), first_need(teacher, first))
    wait_until("2027-03-05T15:00:00")
    expect teacher.send(Server.days.remove(Seen.of(day))) fails e and e.code == "changed_elsewhere"
    expect teacher.send(Server.needs.remove(Seen.of(need))) fails e
      and e.code == "changed_elsewhere"
  })
}
