import server/scenarios { TestClient, wait }
import ../share/supply { Tally }
import ./main { play }
import ./needs { first_need }
import ./promises { Club, club, poster_of, promise, tally_of }

with scenarios

// Returns the first of this parent's promises for the day.
pub fn line_of(teacher: TestClient, day_id: Str, name: Str) -> Line {
  teacher.send(Server.arrivals.of_day(day_id)).first_where(line => line.parent == name)
    else panic("they haven't promised anything")
}

pub fn tick(teacher: TestClient, day_id: Str, name: Str, count: Count, is_missed: Bool = false) {
  seen = Seen.of(line_of(teacher, day_id, name).ticket)
  teacher.send(Server.arrivals.tick_off(seen, count, is_missed))
}

test "what arrives can't be forgotten, so one family can make a need safe by bringing it early" {
  play(() => {
    Club { teacher, ann, bo, friday, clay } = club()
    promise(ann, clay, 6)
    tick(teacher, friday, "ann", 4)
    expect tally_of(bo, clay) == Tally { wanted: 6, in_hand: 4, promised: 2, largest: 2 }
    tick(teacher, friday, "ann", 7)
    expect tally_of(bo, clay) == Tally { wanted: 6, in_hand: 7, promised: 0, largest: 0 }
    tick(teacher, friday, "ann", 0)
    expect tally_of(bo, clay) == Tally { wanted: 6, in_hand: 0, promised: 6, largest: 6 }
  })
}

test "the largest family is the one with the most still to bring" {
  play(() => {
    Club { teacher, ann, bo, friday, clay } = club()
    promise(ann, clay, 5)
    promise(bo, clay, 3)
    tick(teacher, friday, "ann", 4)
    expect tally_of(bo, clay) == Tally { wanted: 6, in_hand: 4, promised: 4, largest: 3 }
  })
}

test "the board asks again for what isn't coming, and the parent can't wipe that out" {
  play(() => {
    Club { teacher, ann, bo, friday, clay } = club()
    promise(ann, clay, 6)
    promise(bo, clay, 6)
    tick(teacher, friday, "ann", 1, is_missed: true)
    expect tally_of(bo, clay) == Tally { wanted: 6, in_hand: 1, promised: 6, largest: 6 }
    expect line_of(teacher, friday, "ann").not_brought == 5
    expect not poster_of(ann, clay).may_promise
    expect promise(ann, clay, each(0, 1, 9)) fails e and e.message.contains("as not coming")
  })
}

test "a parent can't take back what has arrived, but can promise more" {
  play(() => {
    Club { teacher, ann, friday, clay, .. } = club()
    promise(ann, clay, 4)
    tick(teacher, friday, "ann", 2)
    expect promise(ann, clay, each(0, 1)) fails e and e.message.contains("already brought 2")
    promise(ann, clay, 2)
    promise(ann, clay, 5)
    expect tally_of(ann, clay) == Tally { wanted: 6, in_hand: 2, promised: 3, largest: 3 }
  })
}

test "a parent can't tick anything off, or see the list" {
  play(() => {
    Club { teacher, ann, friday, clay, .. } = club()
    promise(ann, clay, 4)
    seen = Seen.of(line_of(teacher, friday, "ann").ticket)
    expect ann.send(Server.arrivals.tick_off(seen, 4)) fails e and e.kind is :forbidden
    expect ann.send(Server.arrivals.of_day(friday)) fails e and e.kind is :forbidden
  })
}

test "a tick is refused if the promise has changed or gone since the teacher saw it" {
  play(() => {
    Club { teacher, ann, friday, clay, .. } = club()
    promise(ann, clay, 4)
    ticking = Server.arrivals.tick_off(Seen.of(line_of(teacher, friday, "ann").ticket), 4)

    promise(ann, clay, 2)
    expect teacher.send(ticking) fails e and e.code == "changed_elsewhere"
    promise(ann, clay, 0)
    expect teacher.send(ticking) fails e and e.message.contains("taken back")
  })
}

test "once the day is over, what wasn't ticked off wasn't brought, until the teacher says it was" {
  play(() => {
    Club { teacher, ann, friday, clay, .. } = club()
    promise(ann, clay, 6)
    expect line_of(teacher, friday, "ann").not_brought == 0
    wait(5 * 24h)
    expect line_of(teacher, friday, "ann").not_brought == 6
    expect first_need(teacher, friday).tally.promised == 0
    tick(teacher, friday, "ann", 6)
    expect line_of(teacher, friday, "ann").not_brought == 0
  })
}
