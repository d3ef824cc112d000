import tasks
import test_tabs { becomes_true, css }
import server/scenarios { TestClient, anonymous, checkpoint, kill, start, wait }
import ./arrivals
import ./board
import ./days
import ./main { play }
import ./needs { NeedDetails }
import ./scenes {
  Club, Term, answers, change_day, club, counts, day_details, edit_first_need, last_mail,
  lists_sent, move_to, pack, post_day, post_need, promise, recount_as, remove_day,
  remove_first_need, remove_thing, save_sheet, send_undo, shares_for, sheet_of, stock, tally_of,
  term, tick, undo_of, unpack, wait_until,
}

with scenarios

fn clay(count: Count) -> Thing { Thing { name: "Clay", count } }

test "spares are packed up once, from the start on, and count for the next day" {
  play(() => {
    Term { teacher, ann, bo, cy, first, first_clay, second_clay, .. } = term()
    for (name, person) in [("ann", ann), ("bo", bo), ("cy", cy)] {
      promise(person, first_clay, 6)
      tick(teacher, first, name, 6)
    }

    questions = [Question { need_id: first_clay, name: "Clay", offered: 6 }]
    sheet = Sheet { day_id: first, questions, unticked: 0 }
    wait_until("2027-03-05T14:59:00")
    expect save_sheet(teacher, sheet, [6]) fails e
      and e.message.starts_with("Filming hasn't started")

    wait_until("2027-03-05T17:00:00")
    expect sheet_of(teacher, first) == sheet
    save_sheet(teacher, sheet, [6])
    expect counts(teacher) == "Clay 6" and tally_of(ann, second_clay).in_hand == 6
    expect ann.send(Server.board.wanted()).posters.map(it => it.offer.need_id) == [second_clay]

    expect save_sheet(teacher, sheet, [6]) fails e and e.message.contains("already been packed up")
    for moved in [day_details("2027-03-19"), day_details("2027-03-05", at: "16:00")] {
      expect change_day(teacher, first, moved) fails e and e.message.contains("can't be moved")
    }

    expect counts(teacher) == "Clay 6"
  })
}

test "packing up ends the day for Not brought, and a late tick leaves the cupboard alone" {
  play(() => {
    Term { teacher, ann, bo, first, first_clay, .. } = term()
    stock(teacher, "Clay", 8)
    for person in [ann, bo] { promise(person, first_clay, 4) }
    wait_until("2027-03-05T09:00:00")
    tick(teacher, first, "ann", 4)
    wait_until("2027-03-05T17:00:00")
    sheet = sheet_of(teacher, first)
    expect counts(teacher) == "Clay 0" and sheet.questions[0].offered == 0 and sheet.unticked == 1

    save_sheet(teacher, sheet, [7])
    expect counts(teacher) == "Clay 7"
    expect teacher.send(Server.arrivals.not_brought()).map(it => (it.parent, it.not_brought))
      == [("bo", 4)]
    tick(teacher, first, "bo", 4)
    expect teacher.send(Server.arrivals.not_brought()).is_empty() and counts(teacher) == "Clay 7"
  })
}

test "leftovers stop at 999, and none of something makes no entry" {
  play(() => {
    Term { teacher, first, .. } = term()
    stock(teacher, "Clay", 999)
    _ = post_need(teacher, first, "Wire", 4)
    wait_until("2027-03-05T15:00:00")
    expect counts(teacher) == "Clay 987"
    pack(teacher, first, [20, 0])
    expect counts(teacher) == "Clay 999"
  })
}

test "the form offers at most 999, and counts each promise that isn't all here" {
  play(() => {
    Term { teacher, ann, bo, cy, first, first_clay, .. } = term()
    for person in [ann, bo, cy] { promise(person, first_clay, 600) }
    tick(teacher, first, "ann", 700)
    tick(teacher, first, "bo", 599)
    tick(teacher, first, "cy", 0, is_missed: true)
    wait_until("2027-03-08T09:00:00")
    expect sheet_of(teacher, first).questions[0].offered == 999
      and sheet_of(teacher, first).unticked == 2
  })
}

test "renaming, copying, editing or removing a packed-up day leaves the cupboard alone" {
  play(() => {
    Term { teacher, first, .. } = term()
    edit_first_need(teacher, first, NeedDetails { name: "Clay", wanted: 12, in_stock: 20 })
    wait_until("2027-03-05T17:00:00")
    pack(teacher, first, [8])
    change_day(teacher, first, day_details("2027-03-05", "Moon cheese"))
    copied = post_day(teacher, "2027-03-19", same_as: first)
    edit_first_need(teacher, first, NeedDetails { name: "Dough", wanted: 1, in_stock: 30 })
    expect teacher.send(Server.packing.of_day(copied)) is :too_early
    expect teacher.send(Server.packing.of_day(first)) is :done(put_away, _)
      and put_away == [clay(8)]
    remove_day(teacher, first)
    expect counts(teacher) == "Clay 8"
  })
}

test "a form is refused if it isn't a teacher's, is out of date or leaves out a need" {
  play(() => {
    Term { teacher, ann, first, .. } = term()
    wait_until("2027-03-05T17:00:00")
    sheet = sheet_of(teacher, first)
    expect sheet_of(ann, first) fails e and e.kind is :forbidden
    expect save_sheet(ann, sheet, [1]) fails e and e.kind is :forbidden
    expect save_sheet(anonymous(), sheet, [1]) fails e and e.kind is :signed_out
    expect save_sheet(teacher, sheet, []) fails e and e.message.contains("each need")
    edit_first_need(teacher, first, NeedDetails { name: "Wire", wanted: 12 })
    expect save_sheet(teacher, sheet, [1]) fails e and e.code == "changed_elsewhere"
    expect counts(teacher) == ""
  })
}

test "two teachers pack up while a third moves the day, and just one of them succeeds" {
  play(() => {
    Term { teacher, first, .. } = term()
    stock(teacher, "Clay", 15)
    wait_until("2027-03-05T17:00:00")
    seen = Seen.of(sheet_of(teacher, first))
    move = calls.Edit.of(day_details("2027-03-05"), day_details("2027-03-19"))
    simulate(only: [], () => {
      replies = tasks.map_index(3, i => if i < 2 {
        teacher.post_call(Server.packing.pack_up(seen, answers([i + 1])))
      } else {
        teacher.post_call(Server.days.change(first, "UTC", move))
      })

      expect replies.count(reply => reply.status() == 200) == 1
      winner = replies.find_where(reply => reply.status() == 200) else panic("one succeeded")
      expect counts(teacher) == ["Clay 4", "Clay 5", "Clay 15"][winner]
    })
  })
}

test "leftovers are put away once, even if the server crashes or its disk fails" {
  play(() => {
    Term { teacher, first, .. } = term()
    stock(teacher, "Clay", 15)
    wait_until("2027-03-05T17:00:00")
    same_call = teacher.with_header("idempotency-key", "k1")
    packing_up = Server.packing.pack_up(Seen.of(sheet_of(teacher, first)), answers([6]))
    _ = simulate(() => same_call.post_call(packing_up))
    same_call.send(packing_up)
    kill()
    start([])
    expect counts(teacher) == "Clay 9"
  })
}

// ## Undoing

fn is_on_board(person: TestClient, day_id: Str) -> Bool {
  person.send(Server.board.wanted()).days.any(day => day.id == day_id)
}

fn failures(teacher: TestClient) -> List<(Text, Int)> {
  teacher.send(Server.arrivals.not_brought()).map(it => (it.parent, Int(it.not_brought)))
}

test "undoing takes the leftovers back out, and the day can be packed up afresh" {
  play(() => {
    Term { teacher, ann, bo, cy, first, first_clay, second_clay, .. } = term()
    for (name, person) in [("ann", ann), ("bo", bo), ("cy", cy)] {
      promise(person, first_clay, 6)
      tick(teacher, first, name, 6)
    }

    wait_until("2027-03-05T17:00:00")
    lines = teacher.send(Server.arrivals.of_day(first))
    pack(teacher, first, [60])
    expect tally_of(ann, second_clay).status() is :safe

    unpack(teacher, first)
    expect counts(teacher) == "Clay 0" and tally_of(ann, second_clay).in_hand == 0
    expect tally_of(ann, second_clay).status() is :short and tally_of(ann, first_clay).in_hand == 18
    expect teacher.send(Server.packing.unpacked()).map(it => it.id) == [first]
    expect teacher.send(Server.arrivals.of_day(first)) == lines

    expect sheet_of(teacher, first).questions[0].offered == 6
    pack(teacher, first, [6])
    expect counts(teacher) == "Clay 6" and tally_of(ann, second_clay).in_hand == 6
  })
}

// The cupboard had 15, and Ann's 4 weren't ticked off. It's 3:10 pm, five minutes after the slip.
fn packed_too_soon() -> Term {
  scene = term()
  stock(scene.teacher, "Clay", 15)
  promise(scene.ann, scene.first_clay, 4)
  wait_until("2027-03-05T15:05:00")
  pack(scene.teacher, scene.first, [12])
  wait_until("2027-03-05T15:10:00")
  scene
}

test "an undone day is back on the board until midnight, with its promises closed and no email" {
  play(() => {
    Term { teacher, ann, first, first_clay, .. } = packed_too_soon()
    expect counts(teacher) == "Clay 15" and failures(teacher) == [("ann", 4)]

    since = checkpoint()
    unpack(teacher, first)
    expect counts(teacher) == "Clay 3" and failures(teacher).is_empty()
    tally = tally_of(ann, first_clay)
    expect tally.in_hand == 12 and tally.from_cupboard == 12 and tally.promised == 4
    expect promise(ann, first_clay, 5) fails e and e.message.contains("promises are closed")

    wait_until("2027-03-05T23:59:59")
    expect is_on_board(ann, first) and failures(teacher).is_empty()
    wait_until("2027-03-06T00:00:00")
    expect not is_on_board(ann, first) and failures(teacher) == [("ann", 4)]
    expect lists_sent(since, "ann").is_empty()
  })
}

test "an undone day can be moved, which puts back just what it took" {
  play(() => {
    Term { teacher, first, second, .. } = packed_too_soon()
    since = checkpoint()
    unpack(teacher, first)
    wait_until("2027-03-05T15:15:00")
    change_day(teacher, first, day_details("2027-03-19"))
    expect counts(teacher) == "Clay 15" and shares_for(teacher, [second, first]) == [12, 3]
    wait(1m)
    expect lists_sent(since, "ann") == ["- Clay × 4"]
    expect last_mail(since, "ann").contains("March 19")
  })
}

test "an undo after midnight, a restart and a recount leaves the day over" {
  play(() => {
    Term { teacher, ann, first, second, first_clay, .. } = term()
    promise(ann, first_clay, 4)
    wait_until("2027-03-05T17:00:00")
    pack(teacher, first, [5])
    wait_until("2027-03-06T10:00:00")
    kill()
    start([])
    recount_as(teacher, "Clay", 9)
    unpack(teacher, first)
    expect counts(teacher) == "Clay 4" and shares_for(teacher, [second]) == [4]
    expect not is_on_board(ann, first) and failures(teacher) == [("ann", 4)]
  })
}

test "an undone day ends at its own midnight, even where the clocks have changed since its start" {
  play(() => {
    Term { teacher, ann, first, .. } = term()
    change_day(teacher, first, day_details("2027-03-14", at: "01:00"), "America/New_York")
    wait_until("2027-03-14T12:00:00")
    for _ in 0..2 {
      pack(teacher, first, [0])
      unpack(teacher, first)
    }

    wait_until("2027-03-15T03:59:59")
    expect is_on_board(ann, first)
    wait_until("2027-03-15T04:00:00")
    expect not is_on_board(ann, first)
  })
}

test "only what fitted under 999 comes out, and a thing that gained nothing is left alone" {
  play(() => {
    Term { teacher, first, .. } = term()
    stock(teacher, "Clay", 999)
    _ = post_need(teacher, first, "Wire", 4, in_stock: 4)
    stock(teacher, "Wire", 999)
    wait_until("2027-03-05T17:00:00")
    pack(teacher, first, [20, 3])
    expect counts(teacher) == "Clay 999, Wire 999"
      and undo_of(teacher, first).comes_out == [clay(12)]
    remove_thing(teacher, "Wire")
    unpack(teacher, first)
    expect counts(teacher) == "Clay 987"
  })
}

test "what was added comes out, though its need has since been renamed or removed" {
  play(() => {
    Term { teacher, first, .. } = term()
    wait_until("2027-03-05T17:00:00")
    stock(teacher, "CLAY", 1)
    stock(teacher, "Dough", 9)
    pack(teacher, first, [8])
    edit_first_need(teacher, first, NeedDetails { name: "Dough", wanted: 1 })
    if each(false, true) { remove_first_need(teacher, first) }

    unpack(teacher, first)
    expect counts(teacher) == "CLAY 1, Dough 9"
  })
}

test "an undo is refused once a later day has taken the leftovers, until they're back" {
  play(() => {
    Term { teacher, first, second, .. } = term()
    wait_until("2027-03-05T17:00:00")
    pack(teacher, first, [14])
    seen = undo_of(teacher, first)
    wait_until("2027-03-12T15:00:00")
    expect send_undo(teacher, seen) fails e
      and e.message.contains("it added Clay × 14 and the cupboard now has 2.")
    expect counts(teacher) == "Clay 2" and shares_for(teacher, [second]) == [12]

    change_day(teacher, second, day_details("2027-03-19"))
    send_undo(teacher, seen)
    expect counts(teacher) == "Clay 0" and shares_for(teacher, [second]) == [0]
  })
}

test "nothing comes out if one thing has been recounted too low, or removed" {
  play(() => {
    Term { teacher, first, .. } = term()
    _ = post_need(teacher, first, "Wire", 4)
    wait_until("2027-03-05T17:00:00")
    pack(teacher, first, [6, 3])
    recount_as(teacher, "Wire", 2)
    if each(false, true) { remove_thing(teacher, "Wire") }

    (listed, packed) = (counts(teacher), teacher.send(Server.packing.of_day(first)))
    expect unpack(teacher, first) fails e and e.message.contains("it added Wire × 3")
    expect counts(teacher) == listed and teacher.send(Server.packing.of_day(first)) == packed
    expect not is_on_board(teacher, first)
  })
}

test "an undo is refused if it's out of date or isn't a teacher's" {
  play(() => {
    Term { teacher, ann, first, .. } = term()
    wait_until("2027-03-05T17:00:00")
    stock(teacher, "Clay", 10)
    pack(teacher, first, [6])
    seen = undo_of(teacher, first)
    send_undo(teacher, seen)
    expect send_undo(teacher, seen) fails e and e.message == "Packing up has already been undone."

    again: Count = each(2, 6)
    pack(teacher, first, [again])
    expect send_undo(teacher, seen) fails e and e.message.contains("packed up again")
    latest = undo_of(teacher, first)
    expect send_undo(teacher, Undo { ..latest, comes_out: [] }) fails e
      and e.code == "changed_elsewhere"
    expect send_undo(ann, latest) fails e and e.kind is :forbidden
    expect send_undo(anonymous(), latest) fails e and e.kind is :signed_out
    expect counts(teacher) == "Clay {10 + again}" and undo_of(teacher, first) == latest

    remove_day(teacher, first)
    expect send_undo(teacher, latest) fails e and e.message.contains("has been removed")
  })
}

test "of three teachers who undo at once, just one takes anything out" {
  play(() => {
    Term { teacher, first, .. } = packed_too_soon()
    recount_as(teacher, "Clay", 40)
    seen = Seen.of(undo_of(teacher, first))
    simulate(only: [], () => {
      replies = tasks.map_index(3, _ => teacher.post_call(Server.packing.undo(seen)))
      expect replies.count(reply => reply.status() == 200) == 1 and counts(teacher) == "Clay 28"
    })
  })
}

test "an undo and a move at once either both go through, or the move is refused" {
  play(() => {
    Term { teacher, first, second, .. } = packed_too_soon()
    seen = Seen.of(undo_of(teacher, first))
    move = calls.Edit.of(day_details("2027-03-05"), day_details("2027-03-19"))
    undoer = each(0, 1)
    simulate(only: [], () => {
      replies = tasks.map_index(2, i => if i == undoer {
        teacher.post_call(Server.packing.undo(seen))
      } else {
        teacher.post_call(Server.days.change(first, "UTC", move))
      })

      expect replies[undoer].status() == 200
      expected = if replies[1 - undoer].status() == 200 {
        ("Clay 15", 3, 12)
      } else {
        ("Clay 3", 12, 3)
      }

      shared = shares_for(teacher, [first, second])
      expect (counts(teacher), shared[0], shared[1]) == expected
    })
  })
}

test "leftovers come out once, even if the server crashes or its disk fails" {
  play(() => {
    Term { teacher, ann, first, .. } = packed_too_soon()
    recount_as(teacher, "Clay", 40)
    same_call = teacher.with_header("idempotency-key", "k1")
    undoing = Server.packing.undo(Seen.of(undo_of(teacher, first)))
    _ = simulate(() => same_call.post_call(undoing))
    same_call.send(undoing)
    kill()
    start([])
    expect counts(teacher) == "Clay 28" and is_on_board(ann, first)
  })
}

// ## The screens

test "a teacher packs up on the day's page, which then shows what was put away" with test_tabs {
  play(() => {
    Term { teacher, ann, bo, cy, first, first_clay, .. } = term()
    stock(teacher, "Clay", 8)
    promise(cy, post_need(teacher, first, "Shoeboxes", 2, in_stock: 5), 3)
    tick(teacher, first, "cy", 3)
    _ = post_need(teacher, first, "Wire", 4)
    for person in [ann, bo] { promise(person, first_clay, 4) }
    tick(teacher, first, "ann", 4)
    wait_until("2027-03-05T14:59:50")
    tab = teacher.open_tab("/days/{first}")
    expect not tab.is_visible("Pack up")
    test_tabs.wait(15s)
    tab.click("Pack up")
    expect ["Clay", "Shoeboxes", "Wire"].map(name => tab.value(name)) == ["0", "3", "0"]
    expect tab.has_text(css("dialog"), "1 promise isn't fully ticked off")
    expect tab.texts(css("dialog hgroup p")) == [
      "Saving puts these in the cupboard and ends the day.",
      "What was already at school stays outside the cupboard, so leave it out.",
    ]
    tab.type("Clay", "1000")
    tab.click("Save")
    expect tab.is_visible("Choose a number from 0 to 999.")
    tab.type("Clay", "7")
    tab.click("Save")
    expect tab.texts(css(".packing p"))
      == ["This day is packed up. Put away: Clay × 7, Shoeboxes × 3."]
    expect tab.is_visible("Was there enough on Friday, Mar 5?") and tab.count(css("dialog")) == 0
    expect counts(teacher) == "Clay 7, Shoeboxes 3"

    tab.click("Move or rename")
    expect tab.has_text(css("dialog"), "can only be renamed")
    tab.type("Title", "Moon cheese")
    tab.click("Save")
    expect tab.is_visible("Moon cheese")
  })
}

test "a promise from someone in no family isn't ticked off, and its failure follows them"
    with test_tabs {
  play(() => {
    Club { teacher, ann, friday, clay, .. } = club()
    promise(ann, clay, 4)
    tick(teacher, friday, "ann", 1)
    move_to(teacher, "ann", none)
    wait_until("2027-03-05T17:00:00")
    tab = teacher.open_tab("/days/{friday}")
    tab.click("Pack up")
    expect tab.has_text(css("dialog"), "1 promise isn't fully ticked off")
    tab.click("Save")

    tab.click("Not brought")
    expect tab.texts(css("tbody strong")) == ["No family now"]
    expect tab.texts(css("tbody td:nth-child(4)")) == ["3 of 4"]
    move_to(teacher, "ann", "Berg")
    tab.reload()
    expect tab.texts(css("tbody strong")) == ["Berg"]
    expect tab.texts(css("tbody td:nth-child(4)")) == ["3 of 4"]
  })
}

test "the form doesn't offer the school's own spares" with test_tabs {
  play(() => {
    Term { teacher, ann, first, second, first_clay, .. } = term()
    edit_first_need(teacher, first, NeedDetails { name: "Clay", wanted: 12, in_stock: 2 })
    _ = post_need(teacher, first, "Lamps", 2, in_stock: 5)
    later_lamps = post_need(teacher, second, "Lamps", 8, in_stock: 5)
    promise(ann, first_clay, 15)
    tick(teacher, first, "ann", 15)
    wait_until("2027-03-05T17:00:00")
    tab = teacher.open_tab("/days/{first}")
    tab.click("Pack up")
    expect tab.value("Lamps") == "0" and tab.value("Clay") == "5"
    tab.click("Save")
    expect counts(teacher) == "Clay 5" and tally_of(ann, later_lamps).in_hand == 5
  })
}

test "a number stays with its need if another is removed, and a second screen saves nothing"
    with test_tabs {
  play(() => {
    Term { teacher, first, .. } = term()
    for name in ["Foil", "Wire"] { _ = post_need(teacher, first, name, 4) }
    wait_until("2027-03-05T17:00:00")
    (tab, behind) =
      (teacher.open_tab("/days/{first}"), teacher.open_tab("/days/{first}", browser: "phone"))
    for screen in [tab, behind] {
      screen.click("Pack up")
      screen.type("Foil", "2")
      screen.type("Wire", "3")
    }

    behind.set_network(:offline)
    remove_first_need(teacher, first)
    test_tabs.wait(5s)
    tab.click("Save")
    expect counts(teacher) == ""  // The first press only says that the list has changed.
    test_tabs.wait(1s)
    tab.click("Save")
    expect counts(teacher) == "Foil 2, Wire 3"

    behind.click("Save")
    behind.set_network(:ok)
    test_tabs.wait(30s)
    expect behind.screen().contains("Put away: Foil × 2, Wire × 3.")
    expect counts(teacher) == "Foil 2, Wire 3"
  })
}

test "undoing asks first, and the day is then back on the board and to be packed up"
    with test_tabs {
  play(() => {
    Term { teacher, ann, first, .. } = packed_too_soon()
    tab = teacher.open_tab("/days/{first}")
    tab.click("Undo packing up")
    expect tab.has_text(css("dialog"), "Clay × 12 will come out of the cupboard.")
    tab.click("Cancel")
    expect counts(teacher) == "Clay 15"

    tab.click("Undo packing up")
    tab.click("Undo")
    expect tab.is_visible("Enough for Friday, Mar 5?") and not tab.is_visible("Undo packing up")
    expect ann.open_tab("/?day={first}").texts(css(".figures"))
      == ["12 here (12 from the cupboard) · 4 promised"]
    tab.visit("/cupboard")
    expect tab.texts(css("td:nth-child(2)")) == ["3"]
    expect tab.texts(css(".unpacked small")) == ["Took Clay × 12"]

    tab.click("Friday, Mar 5 · The moon landing")
    tab.click("Pack up")
    expect tab.value("Clay") == "0"
    tab.click("Save")
    tab.click("Undo packing up")
    expect tab.has_text(css("dialog"), "Nothing will come out of the cupboard.")
  })
}

test "the dialog says what was added, and not what was entered, and a refusal says why"
    with test_tabs {
  play(() => {
    Term { teacher, first, .. } = term()
    stock(teacher, "Clay", 999)
    wait_until("2027-03-05T17:00:00")
    pack(teacher, first, [20])
    tab = teacher.open_tab("/days/{first}")
    expect tab.is_visible("This day is packed up. Put away: Clay × 20.")
    tab.click("Undo packing up")
    expect tab.has_text(css("dialog"), "Clay × 12 will come out of the cupboard.")
    recount_as(teacher, "Clay", 11)
    tab.click("Undo")
    expect tab.screen().contains("it added Clay × 12 and the cupboard now has 11.")

    recount_as(teacher, "Clay", 999)
    tab.click("Undo")
    expect tab.count(css("dialog")) == 0 and counts(teacher) == "Clay 987"
  })
}

test "the longest name fits in the dialog for undoing, on a phone" with test_tabs {
  play(() => {
    Term { teacher, first, .. } = term()
    _ = post_need(teacher, first, "W".repeat(60), 2)
    wait_until("2027-03-05T17:00:00")
    pack(teacher, first, [3, 999])
    tab = teacher.open_tab("/days/{first}")
    tab.resize(360, 740)
    tab.click("Undo packing up")
    expect tab.has_text(css("dialog"), "Clay × 3, {"W".repeat(60)} × 999 will come out")
    expect not tab.overflows_horizontally(css("dialog"))
  })
}

test "a dialog that was opened before the day was packed up afresh is refused" with test_tabs {
  play(() => {
    Term { teacher, first, .. } = term()
    wait_until("2027-03-05T17:00:00")
    pack(teacher, first, [6])
    (tab, behind) =
      (teacher.open_tab("/days/{first}"), teacher.open_tab("/days/{first}", browser: "phone"))
    for screen in [tab, behind] { screen.click("Undo packing up") }
    if each(false, true) { behind.set_network(:offline) }
    tab.click("Undo")
    test_tabs.wait(5s)
    tab.click("Pack up")
    tab.type("Clay", "2")
    tab.click("Save")
    test_tabs.wait(5s)

    expect behind.has_text(css("dialog"), "Clay × 6 will come out")
    behind.click("Undo")
    behind.set_network(:ok)
    expect becomes_true(30s, () => behind.screen().contains("packed up again"))
    behind.click("Cancel")
    expect becomes_true(30s, () => behind.is_visible("This day is packed up. Put away: Clay × 2."))
    expect counts(teacher) == "Clay 2"
  })
}

test "the Cupboard page links to the days that are still to be packed up, latest first"
    with test_tabs {
  play(() => {
    Term { teacher, first, second, .. } = term()
    stock(teacher, "Clay", 15)
    stock(teacher, "Wire", 9)
    _ = post_need(teacher, first, "Wire", 4)
    _ = post_need(teacher, first, "Foil", 4)
    _ = post_day(teacher, "2027-03-12", "Rehearsal", at: "09:00")
    _ = post_day(teacher, "2027-03-12", "Credits", at: "17:00")
    wait_until("2027-03-12T16:00:00")
    tab = teacher.open_tab("/cupboard")
    expect tab.texts(css(".unpacked a")) == [
      "Friday, Mar 12 · Space cows",
      "Friday, Mar 12 · Rehearsal",
      "Friday, Mar 5 · The moon landing",
    ]
    expect tab.texts(css(".unpacked small"))
      == ["Took Clay × 3", "Took nothing", "Took Clay × 12, Wire × 4"]

    tab.click("Friday, Mar 12 · Rehearsal")
    tab.click("Pack up")
    tab.click("Save")
    expect tab.is_visible("This day is packed up. Put away: nothing.")
    pack(teacher, second, [0])
    tab.visit("/cupboard")
    expect tab.texts(css(".unpacked small")) == ["Took Clay × 12, Wire × 4"]
  })
}
