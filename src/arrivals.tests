import test_tabs { BrowserTab, becomes_true, css }
import server/scenarios
import ../share/supply { Tally }
import ./main { play }
import ./scenes {
  Club, club, first_need, line_of, move_to, parent, post_day, post_need, poster_of, promise,
  signed_in, tally_of, tick, wait_until,
}

with scenarios

test "what arrives can't be forgotten, so one family can make a need safe by bringing it early" {
  play(() => {
    Club { teacher, ann, bo, friday, clay } = club()
    promise(ann, clay, 6)
    tick(teacher, friday, "ann", 4)
    expect tally_of(bo, clay) == Tally { wanted: 6, in_hand: 4, promised: 2, largest: 2 }
    tick(teacher, friday, "ann", 7)
    expect tally_of(bo, clay) == Tally { wanted: 6, in_hand: 7, promised: 0, largest: 0 }
    tick(teacher, friday, "ann", 0)
    expect tally_of(bo, clay) == Tally { wanted: 6, in_hand: 0, promised: 6, largest: 6 }
  })
}

test "the largest family is the one with the most still to bring" {
  play(() => {
    Club { teacher, ann, bo, friday, clay } = club()
    promise(ann, clay, 5)
    promise(bo, clay, 3)
    tick(teacher, friday, "ann", 4)
    expect tally_of(bo, clay) == Tally { wanted: 6, in_hand: 4, promised: 4, largest: 3 }
  })
}

test "the board asks again for what isn't coming, and the parent can't wipe that out" {
  play(() => {
    Club { teacher, ann, bo, friday, clay } = club()
    promise(ann, clay, 6)
    promise(bo, clay, 6)
    tick(teacher, friday, "ann", 1, is_missed: true)
    expect tally_of(bo, clay) == Tally { wanted: 6, in_hand: 1, promised: 6, largest: 6 }
    expect line_of(teacher, friday, "ann").not_brought == 5
    expect not poster_of(ann, clay).may_promise
    expect promise(ann, clay, each(0, 1, 9)) fails e and e.message.contains("as not coming")
  })
}

test "a parent can't take back what has arrived, but can promise more" {
  play(() => {
    Club { teacher, ann, friday, clay, .. } = club()
    promise(ann, clay, 4)
    tick(teacher, friday, "ann", 2)
    expect promise(ann, clay, each(0, 1)) fails e and e.message.contains("already brought 2")
    promise(ann, clay, 2)
    promise(ann, clay, 5)
    expect tally_of(ann, clay) == Tally { wanted: 6, in_hand: 2, promised: 3, largest: 3 }
  })
}

test "a parent can't tick anything off, or see the list" {
  play(() => {
    Club { teacher, ann, friday, clay, .. } = club()
    promise(ann, clay, 4)
    seen = Seen.of(line_of(teacher, friday, "ann").ticket)
    expect ann.send(Server.arrivals.tick_off(seen, 4, false)) fails e and e.kind is :forbidden
    expect ann.send(Server.arrivals.of_day(friday)) fails e and e.kind is :forbidden
  })
}

test "a tick is refused if the promise has changed or gone since the teacher saw it" {
  play(() => {
    Club { teacher, ann, friday, clay, .. } = club()
    promise(ann, clay, 4)
    ticking = Server.arrivals.tick_off(Seen.of(line_of(teacher, friday, "ann").ticket), 4, false)

    promise(ann, clay, 2)
    expect teacher.send(ticking) fails e and e.code == "changed_elsewhere"
    promise(ann, clay, 0)
    expect teacher.send(ticking) fails e and e.message.contains("taken back")
  })
}

test "once the day is over, what wasn't ticked off wasn't brought, until the teacher says it was" {
  play(() => {
    Club { teacher, ann, friday, clay, .. } = club()
    promise(ann, clay, 6)
    expect line_of(teacher, friday, "ann").not_brought == 0
    wait_until("2027-03-06T09:00:00")
    expect line_of(teacher, friday, "ann").not_brought == 6
    expect first_need(teacher, friday).tally.promised == 0
    tick(teacher, friday, "ann", 6)
    expect line_of(teacher, friday, "ann").not_brought == 0
  })
}

// ## Through the page

test "a teacher ticks off all of one promise and part of another, and corrects a slip"
    with test_tabs {
  play(() => {
    Club { teacher, ann, bo, friday, clay } = club()
    promise(ann, clay, 4)
    promise(bo, clay, 3)
    tab = teacher.open_tab("/days/{friday}")
    tab.click("Tick off arrivals")
    expect tab.texts(css("tbody strong")) == ["Berg", "Okafor"]
    expect tab.texts(css("tbody .badge")) == ["3 to come", "4 to come"]

    tab.click("Tick off Clay from ann")
    tab.click("More for Clay from bo")
    tab.click("A different number arrived…")
    tab.type("How many have arrived in all?", "1")
    tab.click("Save")
    expect tab.texts(css("tbody .badge")) == ["2 to come", "All here"]
    expect tab.texts(css("tbody td:nth-child(3)")) == ["3", "4"]
    expect tab.texts(css("tbody td:nth-child(4)")) == ["1", "4"]

    tab.click("More for Clay from bo")
    tab.click("The rest isn't coming")
    expect tab.texts(css("tbody .badge")) == ["2 not brought", "All here"]
      and tab.is_visible("Not yet.")

    tab.click("More for Clay from bo")
    tab.click("It's coming after all")
    tab.click("More for Clay from ann")
    tab.click("Untick")
    expect tab.texts(css("tbody .badge")) == ["2 to come", "4 to come"]
  })
}

test "correcting a count doesn't bring back a promise that isn't coming" with test_tabs {
  play(() => {
    Club { teacher, ann, bo, friday, clay } = club()
    for person in [ann, bo] { promise(person, clay, 6) }
    tick(teacher, friday, "ann", 1, is_missed: true)
    tab = teacher.open_tab("/days/{friday}?tab=arrivals")
    tab.click("More for Clay from ann")
    count = each(0, 2)
    if count == 0 {
      tab.click("Untick")
    } else {
      tab.click("A different number arrived…")
      tab.type("How many have arrived in all?", "{count}")
      tab.click("Save")
    }

    expect tally_of(bo, clay) == Tally { wanted: 6, in_hand: count, promised: 6, largest: 6 }
    expect teacher.send(Server.arrivals.not_brought()).map(it => it.not_brought) == [6 - count]
  })
}

test "a count that's being typed doesn't undo another teacher's mark" with test_tabs {
  play(() => {
    Club { teacher, ann, friday, clay, .. } = club()
    promise(ann, clay, 6)
    tab = teacher.open_tab("/days/{friday}?tab=arrivals")
    choose(tab, "A different number arrived…")
    tab.type("How many have arrived in all?", "2")
    tick(teacher, friday, "ann", 1, is_missed: true)
    expect becomes_true(15s, () => tab.is_checked("No more are coming"))
    tab.click("Save")
    expect tab.has_text(css("dialog"), "That wasn't saved")
    tab.click("Save")
    expect line_of(teacher, friday, "ann").not_brought == 4
  })
}

type Brought = Int where 0 <= it <= 4

// Each of a teacher's controls for one promise.
type Press =
  | ticks_all
  | unticks
  | counts(Brought)
  | counts_and_clicks_box(Brought)
  | gives_up
  | expects_again

// A mark only changes when the teacher says so, or when there's nothing left to come.
test "each control changes just what it says it does" (presses: [Press; 16]) with test_tabs {
  set_time_limit(5m)
  play(() => {
    Club { teacher, ann, friday, clay, .. } = club()
    promise(ann, clay, 4)
    tab = teacher.open_tab("/days/{friday}?tab=arrivals")
    var arrived = 0, is_missed = false

    for press in presses {
      match press {
        :ticks_all if arrived < 4 => {
          tab.click("Tick off Clay from ann")
          arrived = 4
        }
        :unticks if arrived > 0 => {
          choose(tab, "Untick")
          arrived = 0
        }
        :counts(count) | :counts_and_clicks_box(count) => {
          choose(tab, "A different number arrived…")
          tab.type("How many have arrived in all?", "{count}")
          if press is :counts_and_clicks_box(_) {
            tab.click("No more are coming")
            is_missed = not is_missed
          }

          tab.click("Save")
          arrived = count
        }
        :gives_up if arrived < 4 and not is_missed => {
          choose(tab, if arrived == 0 { "It isn't coming" } else { "The rest isn't coming" })
          is_missed = true
        }
        :expects_again if is_missed => {
          choose(tab, "It's coming after all")
          is_missed = false
        }
        else => continue
      }

      if arrived == 4 { is_missed = false }
      expect poster_of(ann, clay).offer.own == Progress { promised: 4, arrived, is_missed }
    }
  })
}

fn choose(tab: BrowserTab, item: Str) {
  tab.click("More for Clay from ann")
  tab.click(item)
}

test "a teacher sees which families a covered need rests on" with test_tabs {
  play(() => {
    Club { teacher, ann, bo, friday, clay } = club()
    promise(ann, clay, 2)
    promise(parent(teacher, "al", "Okafor"), clay, 2)
    promise(bo, clay, 3)
    promise(parent(teacher, "cy", "Cruz"), clay, 1)
    promise(bo, post_need(teacher, friday, "Wire", 5), 1)
    tab = teacher.open_tab("/days/{friday}")
    expect tab.texts(css(".rests-on")) == ["Rests on: Berg, Okafor"]
    expect tab.texts(css(".figures")) == ["0 here · 8 promised", "0 here · 1 promised"]
    expect tab.texts(css(".stamp")) == ["Covered", "Short"]

    // Without the Bergs there would now be just enough.
    promise(ann, clay, 3)
    tab.reload()
    expect tab.texts(css(".rests-on")) == ["Rests on: Okafor"]

    move_to(teacher, "bo", none)
    tab.visit("/days/{friday}?tab=arrivals")
    expect tab.count(css("tbody .badge", text: "Not counted")) == 2
  })
}

test "a day that's over says whether there was enough, and asks for nothing more" with test_tabs {
  play(() => {
    Club { teacher, ann, friday, clay, .. } = club()
    promise(ann, clay, 6)
    wait_until("2027-03-06T09:00:00")
    tab = teacher.open_tab("/days/{friday}")
    expect tab.is_visible("Not from what was ticked off.") and tab.is_visible("6 short.")
    expect not tab.is_visible("Add to the board")
      and not tab.is_visible("Copy a message for parents")
    tab.click("Tick off arrivals")
    tab.click("Tick off Clay from ann")
    expect tab.is_visible("Yes.")
  })
}

test "a past day that had no needs isn't said to have had enough" with test_tabs {
  play(() => {
    teacher = signed_in("teacher")
    monday = post_day(teacher, "2027-03-01")
    wait_until("2027-03-02T09:00:00")
    expect teacher.open_tab("/days/{monday}").texts(css(".answer")) == ["Nothing was listed."]
  })
}

test "only a teacher can list who didn't bring what" with test_tabs {
  play(() => {
    Club { teacher, ann, bo, friday, clay } = club()
    monday = post_day(teacher, "2027-03-01")
    wire = post_need(teacher, monday, "Wire", 3)
    for (person, need, quantity) in [(ann, clay, 5), (bo, clay, 2), (ann, wire, 1), (bo, wire, 4)] {
      promise(person, need, quantity)
    }

    before_monday = teacher.open_tab("/not-brought")
    expect before_monday.is_visible("Nobody has missed a promise.")
    before_monday.close()
    tick(teacher, friday, "ann", 2, is_missed: true)
    tick(teacher, monday, "ann", 1)
    wait_until("2027-03-02T09:00:00")
    tab = teacher.open_tab("/not-brought")
    expect tab.texts(css("tbody strong")) == ["Okafor", "Berg"]
    expect tab.texts(css("tbody td:nth-child(2)")) == ["Friday, Mar 5", "Monday, Mar 1"]
    expect tab.texts(css("tbody td:nth-child(4)")) == ["3 of 5", "4 of 4"]
    tab.click("Tick off Wire from bo")
    expect tab.texts(css("tbody strong")) == ["Okafor"]

    expect bo.send(Server.arrivals.not_brought()) fails e and e.kind is :forbidden
    expect bo.open_tab("/not-brought").is_visible("You don't have permission to do that.")
  })
}
