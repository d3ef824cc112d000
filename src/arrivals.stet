// Ticking off supplies as they arrive. Only teachers can call these, since they name families.
import calls { Seen }
import fields
import time
import server/backend { Now, Staff, Tx }
import server/private_rows { Private }
import ../share/progress { Progress }
import ../share/supply { Count }
import ./access { Viewer }
import ./account
import ./emails/moves
import ./facts
import ./shares
import ./state { Arrival, Day, Need, PromiseKey, State }
import ./sums

// A promise as a teacher saw it when they ticked it off.
pub data Ticket { need_id: Text, parent_id: Text, progress: Progress }

pub data Line {
  ticket: Ticket,
  date: time.Date,
  supply: Text,
  parent: Text,
  family: Text?,
  to_come: Count,
  not_brought: Count,
}

pub Line is fields.Fields

// Each family's promises are together, as they'd be in its bag.
export query of_day(staff: Staff, db: State, now: Now, day_id: Text) -> List<Line> {
  claim succeeds == (db.days.row(day_id) is not none)
  claim if succeeds { are_lines_of(result, db, day_id, now) }

  // The page adds these up, to say which families a need rests on.
  claim if succeeds {
    every id: Text, family: Text {
      if db.needs.row(id)?.day_id == day_id { add_up(result, db, id, now, family) }
    }
  }

  sorted = lines(db, access.teacher(db, staff), day_id, now)
    .sorted_by(line => (line.family else "", line.parent))
  prove are_lines_of(sorted, db, day_id, now)
  prove every id: Text, family: Text {
    if db.needs.row(id)?.day_id == day_id { add_up(sorted, db, id, now, family) }
  } by {
    true_lines_add_up(sorted, db, day_id, id, now, family)
  }

  sorted
}

// The latest day comes first.
export query not_brought(staff: Staff, db: State, now: Now) -> List<Line> {
  // It has just the saved promises that were marked as not coming, or weren't ticked off in time.
  claim succeeds and every line in result { is_true_line(line, db, now) and line.not_brought > 0 }

  claim if succeeds {
    every key: PromiseKey {
      if db.needs.row(key.0) is some(need)
          and db.days.row(need.day_id) is not none
          and facts.not_brought(db, key, facts.is_coming(db, need.day_id, now)) > 0 {
        any line in result { line.key() == key }
      }
    }
  }

  teacher = access.teacher(db, staff)
  days = db.days_in_order().reversed()
  var everything = List<Line>()
  for done, (day_id, _) in days {
    invariant every it in everything { is_true_line(it, db, now) }
    invariant every i in 0..done {
      every id: Text {
        if db.needs.row(id)?.day_id == days[i].0 { has_promises_of(everything, db, id) }
      }
    }

    everything.append(lines(db, teacher, day_id, now))
  }

  everything.filter(line => line.not_brought > 0)
}

fn lines(db: State, teacher: Viewer, day_id: Str, now: Moment) -> List<Line> {
  proved require teacher.is_teacher
  claim succeeds == (db.days.row(day_id) is not none)
  claim if succeeds { are_lines_of(result, db, day_id, now) }

  day = db.day(day_id)
  needs = db.needs_of(day_id)
  var found = List<Line>()
  for done, (need_id, need) in needs {
    invariant every it in found { is_true_line(it, db, now) }
    invariant every it in found {
      any i in 0..done { needs[i].0 == it.ticket.need_id }
    }

    invariant found.all_distinct(it => it.key())
    invariant every i in 0..done { has_promises_of(found, db, needs[i].0) }

    found.append(need_lines(db, teacher, need_id, need, day, now))
  }

  found
}

fn need_lines(
  db: State,
  teacher: Viewer,
  id: Str,
  need: Need,
  day: Day,
  now: Moment,
) -> List<Line> {
  proved require teacher.is_teacher, identical(db.needs.row(id), some(need))
  proved require identical(db.days.row(need.day_id), some(day))
  claim succeeds and every it in result { it.ticket.need_id == id and is_true_line(it, db, now) }
  claim succeeds and has_promises_of(result, db, id) and result.all_distinct(it => it.key())

  db.promises_of(id).map(key => line(db, teacher, key, need, day, now))
}

fn line(db: State, teacher: Viewer, key: PromiseKey, need: Need, day: Day, now: Moment) -> Line {
  proved require teacher.is_teacher, db.promises.row(key) is not none
  proved require identical(db.needs.row(key.0), some(need)),
    identical(db.days.row(need.day_id), some(day))
  claim succeeds and result.key() == key and is_true_line(result, db, now)

  (need_id, parent_id) = key
  progress = teacher.progress(db, need_id, parent_id)
  family = db.families.get(parent_id)
  Line {
    ticket: Ticket { need_id, parent_id, progress },
    date: day.date,
    supply: need.name,
    parent: account.name_of(db, parent_id),
    family,
    to_come: if family is none { 0 } else { progress.to_come(day.is_over(now)) },
    not_brought: progress.not_brought(day.is_over(now)),
  }
}

spec fn Line.key(self) -> PromiseKey { (@ticket.need_id, @ticket.parent_id) }

// Whether a line is of a saved promise, and says truly whose it is and what became of it.
spec fn is_true_line(shown: Line, db: State, now: Moment) -> Bool {
  key = shown.key()
  need = db.needs.row(key.0) else return false
  is_in_time = facts.is_coming(db, need.day_id, now)
  db.promises.row(key) is not none
    and shown.supply == need.name
    and shown.date == db.days.row(need.day_id)?.date
    and shown.parent == (db.names.row(key.1) else "")
    and shown.family == db.families.row(key.1)
    and shown.ticket.progress == facts.progress(db, key)
    and shown.to_come == facts.outstanding(db, key, is_in_time)
    and shown.not_brought == facts.not_brought(db, key, is_in_time)
}

// Whether these are just the promises for a day, each once.
spec fn are_lines_of(shown: [Line], db: State, day_id: Str, now: Moment) -> Bool {
  (every it in shown {
    is_true_line(it, db, now) and db.needs.row(it.ticket.need_id)?.day_id == day_id
  })
    and (every id: Text {
      if db.needs.row(id)?.day_id == day_id { has_promises_of(shown, db, id) }
    })
    and shown.all_distinct(it => it.key())
}

spec fn has_promises_of(shown: [Line], db: State, need_id: Str) -> Bool {
  every key: PromiseKey {
    if key.0 == need_id and db.promises.row(key) is not none {
      any it in shown { it.key() == key }
    }
  }
}

// Whether a family's lines for a need add up to what would be lost if it forgot.
spec fn add_up(shown: [Line], db: State, need_id: Str, now: Moment, family: Str) -> Bool {
  need = db.needs.row(need_id) else return false
  lost = shown.sum(it => if it.ticket.need_id == need_id and it.family == family {
    it.to_come
  } else {
    0
  })

  lost == facts.owed(db, need_id, facts.is_coming(db, need.day_id, now), family)
}

proof fn true_lines_add_up(
  shown: [Line],
  db: State,
  day_id: Str,
  need_id: Text,
  now: Moment,
  family: Text,
) {
  require are_lines_of(shown, db, day_id, now), db.needs.row(need_id)?.day_id == day_id
  claim add_up(shown, db, need_id, now, family)

  is_in_time = facts.is_coming(db, day_id, now)
  sum_same(
    shown,
    it => if it.ticket.need_id == need_id and it.family == family { it.to_come } else { 0 },
    it => if it.key().0 == need_id {
      facts.owed_by_promise(db, it.key(), is_in_time, family)
    } else {
      0
    },
  )
  sums.agree(
    shown.map(it => it.key()),
    key => if key.0 == need_id { facts.owed_by_promise(db, key, is_in_time, family) } else { 0 },
    facts.promises_of(db, need_id),
    key => facts.owed_by_promise(db, key, is_in_time, family),
  )
}

// Says how many have arrived in all, and whether the rest isn't coming. That replaces what was
// ticked off before, so it also corrects a slip. It still works once the day is over, for a teacher
// who was too busy filming.
export mutation tick_off(
  staff: Staff,
  edit db: State,
  edit tx: Tx,
  seen: Seen<Ticket>,
  count: Count,
  is_missed: Bool,
) {
  spec promise = (seen.value.need_id, seen.value.parent_id)

  // A tick is accepted if the teacher's screen is up to date, and changes only that promise's
  // count, once the days that have started have taken their shares.
  claim succeeds
    == ((old db).promises.row(promise) is not none
      and seen.value.progress == facts.progress(old db, promise))
  claim if succeeds {
    identical(db, State {
      ..old db,
      arrivals: db.arrivals,
      cupboard: db.cupboard,
      stages: db.stages,
      taken: db.taken,
    })
      and db.arrivals.differs_only_at((old db).arrivals, promise)
      and facts.arrived(db, promise) == count
      and facts.is_missed(db, promise) == (is_missed and count < facts.promised(db, promise))
  }

  claim if succeeds and facts.is_caught_up(old db, old tx.now) {
    identical(db, State { ..old db, arrivals: db.arrivals })
  }

  shares.catch_up(edit db, tx.now)
  Ticket { need_id, parent_id, .. } = seen.value
  key = (need_id, parent_id)
  if not db.promises.has(key) {
    fail calls.not_found("That promise is no longer there. It may have been taken back.")
  }

  teacher = access.teacher(db, staff)
  progress = teacher.progress(db, need_id, parent_id)
  seen.check_unchanged(Ticket { need_id, parent_id, progress })
  arrival = Arrival { count, is_missed: is_missed and count < progress.promised }
  if arrival == Arrival {} {
    db.arrivals.remove(key)
  } else {
    db.arrivals.put(key, Private(parent_id, arrival))
  }

  moves.announce_missed(db, edit tx, teacher.reader_for(parent_id))
}
