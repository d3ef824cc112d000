import test_tabs { css }
import server/scenarios { anonymous, checkpoint, wait }
import ../share/supply { Tally }
import ./arrivals
import ./board
import ./main { play }
import ./needs
import ./people
import ./scenes {
  Club, change_day, club, day_details, first_need, id_of, joined, lists_sent, move_to, parent,
  post_day, post_need, poster_of, promise, remove_first_need, tally_of, tick, wait_until,
}

with scenarios

test "a need goes from short to covered to safe, and back as promises are taken back" {
  play(() => {
    Club { ann, bo, clay, .. } = club()
    promise(ann, clay, 5)
    expect tally_of(bo, clay).status() is :short
    promise(ann, clay, 8)
    expect tally_of(bo, clay).status() is :covered
    promise(bo, clay, 6)
    expect tally_of(bo, clay) == Tally { wanted: 6, in_hand: 0, promised: 14, largest: 8 }
    expect tally_of(bo, clay).status() is :safe
    promise(ann, clay, 0)
    expect tally_of(bo, clay).status() is :covered and poster_of(bo, clay).offer.own.promised == 6
  })
}

test "a need stops being safe when its two promisers turn out to be one family" {
  play(() => {
    Club { teacher, ann, bo, clay, .. } = club()
    promise(ann, clay, 6)
    promise(bo, clay, 7)
    move_to(teacher, "bo", "okafor")
    expect tally_of(ann, clay) == Tally { wanted: 6, in_hand: 0, promised: 13, largest: 13 }
    expect poster_of(ann, clay).offer.own.promised == 6 and poster_of(ann, clay).figures.ours == 13
  })
}

test "the board stops counting on someone who has left" {
  play(() => {
    Club { teacher, ann, bo, clay, .. } = club()
    promise(ann, clay, 6)
    teacher.send(Server.people.set_disabled(id_of(teacher, "ann"), true))
    expect tally_of(bo, clay).promised == 0
  })
}

test "a teacher who has left their family is told that their promise isn't counted" with test_tabs {
  play(() => {
    Club { teacher, clay, .. } = club()
    expect not teacher.open_tab("/").is_visible("My promises")
    move_to(teacher, "teacher", "Wu")
    promise(teacher, clay, 3)
    move_to(teacher, "teacher", none)
    not_counted = "Your promise of 3 isn't counted while you're in no family."
    tab = teacher.open_tab("/")
    expect tab.texts(css(".figures")) == ["0 here · 0 promised"]
    expect tab.texts(css(".mine")) == [not_counted]
    tab.click("My promises")
    expect tab.is_visible(not_counted) and tab.texts(css(".badge")) == ["3 not counted"]
    expect not tab.is_visible("Change")

    move_to(teacher, "teacher", "Wu")
    tab.reload()
    expect tab.texts(css(".badge")) == ["3 to bring"] and not tab.is_visible(not_counted)
    tab.click("Board")
    expect tab.is_visible("You're bringing 3")
  })
}

test "someone is said to be bringing just what the board counts on from them" with test_tabs {
  set_time_limit(5m)
  play(() => {
    Club { teacher, friday, clay, .. } = club()
    move_to(teacher, "teacher", "Wu")
    promise(teacher, clay, 3)
    (arrived, is_missed, has_left) = (each(0, 1, 3), each(false, true), each(false, true))
    tick(teacher, friday, "Teacher", arrived, is_missed)
    if has_left { move_to(teacher, "teacher", none) }
    counted = tally_of(teacher, clay).promised
    is_dropped = counted == 0 and arrived < 3 and not is_missed

    for address in ["/", "/promises"] {
      shown = teacher.open_tab(address).texts(css("main")).join("")
      phrases = ["bringing {3 - arrived}", "{3 - arrived} to come", "{3 - arrived} to bring"]
      expect phrases.any(phrase => shown.contains(phrase)) == (counted > 0)
      expect shown.contains("isn't counted") == is_dropped
    }
  })
}

test "only someone who is in a family can see the board or promise" {
  play(() => {
    Club { teacher, ann, clay, .. } = club()
    (stranger, promising) =
      (joined("mal"), Server.promises.set(Seen.of(poster_of(ann, clay).offer), 3))
    expect anonymous().send(Server.board.wanted()) fails e and e.kind is :signed_out
    expect stranger.send(Server.board.wanted()) fails e and e.code == "waiting"
    expect stranger.send(promising) fails e and e.code == "waiting"
    expect teacher.send(promising) fails e and e.message.contains("in a family")
    expect not poster_of(teacher, clay).may_promise
  })
}

test "a promise can be changed until the last start that a day can have, and it leaves the board at midnight" {
  play(() => {
    Club { teacher, ann, friday, clay, .. } = club()
    change_day(teacher, friday, day_details("2027-03-05", at: "23:59"))
    wait_until("2027-03-05T23:50:00")
    promise(ann, clay, 2)
    seen = Seen.of(poster_of(ann, clay).offer)
    wait_until("2027-03-06T00:05:00")
    expect ann.send(Server.promises.set(seen, each(0, 3))) fails e
      and e.message == "That filming day is over."
    expect ann.send(Server.board.wanted()).posters.is_empty()
  })
}

test "a parent who forgot can't take the promise back once filming has started" {
  play(() => {
    Club { teacher, ann, bo, clay, .. } = club()
    for person in [ann, bo] { promise(person, clay, 6) }
    opened_earlier = Seen.of(poster_of(ann, clay).offer)
    wait_until("2027-03-05T14:59:00")
    promise(bo, clay, 0)
    for moment in ["2027-03-05T15:00:00", "2027-03-05T20:00:00"] {
      wait_until(moment)
      expect ann.send(Server.promises.set(opened_earlier, 0)) fails e
        and e.message.starts_with("Filming has started")
    }

    expect teacher.send(Server.arrivals.not_brought()).is_empty()
    expect tally_of(bo, clay).promised == 6
    wait_until("2027-03-06T00:00:00")
    expect teacher.send(Server.arrivals.not_brought())
        .map(it => (it.parent, it.not_brought, it.ticket.progress.promised))
      == [("ann", 6, 6)]
  })
}

test "a teacher can tick things off once filming has started, and a later start opens promises again" {
  play(() => {
    Club { teacher, ann, friday, clay, .. } = club()
    cy = parent(teacher, "cy", "Chen")
    promise(ann, clay, 6)
    wait_until("2027-03-05T16:00:00")
    expect promise(cy, clay, 1) fails e and e.message.starts_with("Filming has started")
    tick(teacher, friday, "ann", 2)

    since = checkpoint()
    change_day(teacher, friday, day_details("2027-03-05", at: "17:00"))
    wait(5s)
    expect lists_sent(since, "ann") == ["- Clay × 4"]
    wait_until("2027-03-05T16:59:59")
    promise(cy, clay, 1)
    wait_until("2027-03-05T17:00:00")
    expect promise(cy, clay, 2) fails e and e.message.starts_with("Filming has started")
  })
}

test "promises close by the clock of the device that last set the date or the time" {
  play(() => {
    Club { teacher, ann, friday, clay, .. } = club()
    change_day(teacher, friday, day_details("2027-03-05", at: "17:00"), "America/Los_Angeles")
    change_day(teacher, friday, day_details("2027-03-05", "Space cows", at: "17:00"), "Asia/Tokyo")
    wait_until("2027-03-06T00:59:00")
    promise(ann, clay, 1)
    wait_until("2027-03-06T01:00:00")
    expect promise(ann, clay, 2) fails e and e.message.starts_with("Filming has started")
  })
}

test "a parent sees a day's start, and can't promise for one that has since changed"
    with test_tabs {
  play(() => {
    Club { teacher, ann, friday, clay, .. } = club()
    promise(ann, clay, 2)
    seen = Seen.of(poster_of(ann, clay).offer)
    change_day(teacher, friday, day_details("2027-03-05", at: "09:30"))
    expect ann.send(Server.promises.set(seen, 3)) fails e and e.code == "changed_elsewhere"

    tab = ann.open_tab("/")
    expect tab.texts(css(".poster time")) == ["Friday, Mar 5, 9:30 AM"]
    tab.click("My promises")
    expect tab.texts(css("article h3")) == ["Friday, Mar 5, 9:30 AM"]
  })
}

test "a need keeps its name while it's promised, and its promises go when it does" {
  play(() => {
    Club { teacher, ann, friday, clay, .. } = club()
    unpromised = first_need(teacher, friday)
    promise(ann, clay, 2)
    seen = Seen.of(poster_of(ann, clay).offer)
    renaming = calls.Edit.of(unpromised.details, needs.NeedDetails { name: "Wire", wanted: 6 })
    expect teacher.send(Server.needs.change(clay, renaming)) fails e
      and e.message.contains("already promised")

    expect teacher.send(Server.needs.remove(Seen.of(unpromised))) fails e
      and e.code == "changed_elsewhere"
    remove_first_need(teacher, friday)
    expect ann.send(Server.promises.set(seen, 3)) fails e
      and e.message == "That's no longer needed."
  })
}

test "needs that aren't safe go by date, then short first, and then by the fraction that's sure" {
  play(() => {
    Club { teacher, ann, bo, friday, clay } = club()
    tuesday = post_day(teacher, "2027-03-02")
    _ = post_need(teacher, friday, "Twice", 1, in_stock: 2)
    _ = post_need(teacher, friday, "Just", 1, in_stock: 1)
    _ = post_need(teacher, tuesday, "Safe", 1, in_stock: 3)
    promise(ann, post_need(teacher, tuesday, "Covered", 1), 1)
    _ = post_need(teacher, friday, "A tenth", 20, in_stock: 2)
    _ = post_need(teacher, tuesday, "Nearly", 10, in_stock: 9)
    promise(ann, clay, 1)
    promise(bo, clay, 1)
    promise(bo, post_need(teacher, friday, "One promise", 10), 9)
    expect ann.send(Server.board.wanted()).posters.map(it => it.offer.name)
      == ["Nearly", "Covered", "One promise", "A tenth", "Clay", "Safe", "Just", "Twice"]
  })
}

test "a parent's list has just their own promises, and what became of each" with test_tabs {
  play(() => {
    Club { teacher, ann, bo, friday, clay } = club()
    (monday, tuesday) = (post_day(teacher, "2027-03-01"), post_day(teacher, "2027-03-02"))
    promise(ann, clay, 5)
    tick(teacher, friday, "ann", 2)
    promise(ann, post_need(teacher, monday, "Foil", 2), 2)
    promise(ann, post_need(teacher, monday, "Tape", 2), 1)
    tick(teacher, monday, "ann", 2)
    promise(ann, post_need(teacher, tuesday, "Wire", 9), 4)
    tick(teacher, tuesday, "ann", 1, is_missed: true)
    promise(parent(teacher, "al", "Okafor"), post_need(teacher, friday, "Boxes", 2), 2)
    wait_until("2027-03-03T09:00:00")

    tab = ann.open_tab("/promises")
    expect tab.texts(css("article h3"))
      == ["Friday, Mar 5, 3:00 PM", "Tuesday, Mar 2, 3:00 PM", "Monday, Mar 1, 3:00 PM"]
    expect tab.texts(css("article strong")) == ["Clay × 5", "Wire × 4", "Foil × 2", "Tape × 1"]
    expect tab.texts(css(".badge"))
      == ["3 to bring", "3 didn't come", "Arrived", "1 not ticked off"]
    expect bo.open_tab("/promises").is_visible("You have nothing to bring at the moment.")
    tab.click("Change")
    expect tab.is_visible("Change your promise of Clay")
  })
}
