// Packing up a day, which puts its leftovers in the cupboard and ends it, and undoing that. Only
// teachers can call these.
import calls { Seen }
import time
import server/backend { Now, Staff, Tx }
import ../share/spelling
import ../share/supply { Count }
import ./access { Viewer }
import ./facts
import ./shares { Shares }
import ./state { Day, Need, Receipt, State }
import ./tallies

pub type Thing = state.Thing

// `offered` is the number that the form opens with.
pub data Question { key need_id: Text, name: Text, offered: Count }

// The form, as a teacher saw it. `unticked` is how many promises aren't fully ticked off.
pub data Sheet { day_id: Text, questions: List<Question>, unticked: Int }

// An undo, as a teacher was asked about it. `receipt_id` tells one packing of a day from the next.
pub data Undo { day_id: Text, receipt_id: Text, comes_out: List<Thing> }

pub type Packing = too_early | open(Sheet) | done(put_away: List<Thing>, undo: Undo)

// A day that has started, and what it took from the cupboard.
pub data UnpackedDay { key id: Text, title: Text, date: time.Date, took: List<Thing> }

// The latest start comes first.
export query unpacked(_: Staff, db: State, now: Now) -> List<UnpackedDay> {
  shared = shares.share_out(db)
  db.days.all()
    .to_list()
    .filter(((id, day)) => day.has_started(now) and not db.is_packed_up(id))
    .sorted_by(((_, day)) => day.starts_at)
    .reversed()
    .map(((id, day)) => UnpackedDay {
      id,
      title: day.title,
      date: day.date,
      took: took(db, shared, id),
    })
}

fn took(db: State, shared: Shares, day_id: Str) -> List<Thing> {
  db.needs_of(day_id)
    .map(((id, need)) => Thing { name: need.name, count: shared.of(db, id, need) })
    .filter(thing => thing.count > 0)
}

export query of_day(staff: Staff, db: State, now: Now, day_id: Text) -> Packing {
  packing(db, access.teacher(db, staff), day_id, now)
}

fn packing(db: State, teacher: Viewer, day_id: Text, now: Moment) -> Packing {
  if db.receipt(day_id) is some(receipt) { return :done(receipt.put_away, Undo(day_id, receipt)) }

  if not db.day(day_id).has_started(now) { return :too_early }
  (its_needs, shared) = (db.needs_of(day_id), shares.share_out(db))
  :open(Sheet {
    day_id,
    questions: its_needs.map(((id, need)) => question(db, shared, id, need)),
    unticked: its_needs.sum(((id, _)) => unticked(db, teacher, id)),
  })
}

fn Undo.new(day_id: Str, receipt: Receipt) -> Undo {
  Undo { day_id, receipt_id: receipt.id, comes_out: receipt.added }
}

fn question(db: State, shared: Shares, need_id: Str, need: Need) -> Question {
  proved require shared.are_true(db), identical(db.needs.row(need_id), some(need))
  claim result.offered
    == min(999, max(0, facts.here(db, need_id, need) - max(need.wanted, need.in_stock)))

  // Nothing is offered but what came from the parents or out of the cupboard.
  claim result.offered <= facts.ticked_off(db, need_id) + facts.cupboard_share(db, need_id, need)

  here = tallies.here_without_share(db, need_id, need) + shared.of(db, need_id, need)
  spare = here - max(need.wanted, need.in_stock)
  Question { need_id, name: need.name, offered: spare.clamp(0, 999) }
}

fn unticked(db: State, teacher: Viewer, need_id: Str) -> Int {
  db.promises_of(need_id).count(((_, parent_id)) => {
    progress = teacher.progress(db, need_id, parent_id)
    progress.arrived < progress.promised
  })
}

pub data Answer { count: Count }

// `left` has an answer to each of the sheet's questions, in order.
export mutation pack_up(
  staff: Staff,
  edit db: State,
  edit tx: Tx,
  seen: Seen<Sheet>,
  left: List<Answer>,
) {
  spec id = seen.value.day_id

  // A day is only packed up from its start on, and if it isn't already. It's then over.
  claim if succeeds {
    not (old db).is_packed_up(id)
      and not facts.is_open(old db, id, tx.now)
      and db.is_packed_up(id)
      and not facts.is_coming(db, id, tx.now)
  }

  // The receipt has the day's midnight, and just what each count rose by.
  claim if succeeds and shares.caught_up(old db, tx.now) returns before {
    db.receipt(id) is some(saved)
      and saved.midnight == (old db).days.row(id)?.ends_at
      and every name: Text {
        db.count_of(name) == before.count_of(name) + facts.amount_in(saved.added, name)
      }
  }

  shares.catch_up(edit db, tx.now)
  day_id = seen.value.day_id
  match packing(db, access.teacher(db, staff), day_id, tx.now) {
    :too_early => fail calls.invalid("Filming hasn't started, so there's nothing to pack up yet.")
    :done(_, _) => fail calls.invalid("This day has already been packed up.")
    :open(sheet) => seen.check_unchanged(sheet)
  }

  its_needs = db.needs_of(day_id)
  if left.size != its_needs.size { fail calls.invalid("Say how many of each need are left.") }
  var put_away = List<Thing>(), added = List<Thing>()
  spec caught_up = db
  for i, (_, need) in its_needs {
    invariant every name: Text {
      db.count_of(name) == caught_up.count_of(name) + facts.amount_in(added, name)
    }

    if left[i].count == 0 { continue }
    fitted = shares.put_in(edit db, need.name, left[i].count)
    if fitted > 0 { added.push(Thing { name: need.name, count: fitted }) }
    put_away.push(Thing { name: need.name, count: left[i].count })
  }

  day = db.day(day_id)
  db.days.put(day_id, Day { ..day, ends_at: min(day.ends_at, tx.now) })
  receipt = Receipt { id: tx.new_id(), put_away, added, midnight: day.ends_at }
  db.stages.put(day_id, :packed(receipt))
}

// Leaves the day as one that has started and isn't packed up.
// allow(mass-assignment): What the teacher saw is only compared with the saved receipt.
export mutation undo(_: Staff, edit db: State, now: Now, seen: Seen<Undo>) {
  spec id = seen.value.day_id

  // It changes no promise, tick or reminder. With no Tx, it can't queue an email either.
  claim identical(db, State {
    ..old db,
    days: db.days,
    cupboard: db.cupboard,
    stages: db.stages,
    taken: db.taken,
  })

  // It's accepted just when the packing is as the teacher saw it, and the cupboard has all that it
  // added.
  claim if shares.caught_up(old db, now) returns before {
    succeeds
      == ((old db).days.row(id) is not none
        and (old db).receipt(id) is some(saved)
        and seen.value == Undo(id, saved)
        and has_all(before, saved.added))
  }

  // The day just gets its midnight back.
  claim if succeeds {
    (old db).receipt(id) is some(saved)
      and db.stages.row(id) is some(:started)
      and (old db).days.row(id) is some(was)
      and db.days.row(id) == Day { ..was, ends_at: saved.midnight }
      and db.days.differs_only_at((old db).days, id)
  }

  // Each count drops by all that was added and stays listed, so nothing can be put back twice.
  // Every need keeps what it took.
  claim if succeeds and shares.caught_up(old db, now) returns before {
    (old db).receipt(id) is some(saved)
      and are_taken_out(before, db, saved.added)
      and identical(db.taken, before.taken)
  }

  shares.catch_up(edit db, now)
  day_id = seen.value.day_id
  day = db.day(day_id)
  receipt = db.receipt(day_id) else fail calls.invalid("Packing up has already been undone.")
  seen.check_unchanged(
    Undo(day_id, receipt),
    "This day has been packed up again since then, so nothing was undone. Check what was put away.",
  )
  take_out(edit db, receipt.added)
  db.days.put(day_id, Day { ..day, ends_at: receipt.midnight })
  db.stages.put(day_id, :started)
}

// Taking out just what's there wouldn't do. A later day may have the rest, which would then count
// for both days, or be put back a second time.
fn take_out(edit db: State, things: [Thing]) {
  claim identical(db, State { ..old db, cupboard: db.cupboard })
  claim succeeds == has_all(old db, things)
  claim if succeeds { are_taken_out(old db, db, things) }

  for done, thing in things {
    invariant are_taken_out(old db, db, things[..done])

    key = spelling.key(thing.name)
    if db.count_of(key) < thing.count {
      fail calls.invalid(
        "Packing up can't be undone, since it added {thing.name} × {thing.count} and the cupboard now has {db.count_of(key)}. A later day may have taken the rest. If that count is wrong, correct it first."
      )
    }

    _ = db.cupboard.update(key, listed => { listed.count -= thing.count })
  }
}

spec fn has_all(db: State, things: [Thing]) -> Bool {
  every name: Text { facts.amount_in(things, name) <= db.count_of(name) }
}

spec fn are_taken_out(before: State, after: State, things: [Thing]) -> Bool {
  every name: Text {
    after.count_of(name) == before.count_of(name) - facts.amount_in(things, name)
      and (after.cupboard.row(name) is none) == (before.cupboard.row(name) is none)
  }
}
