// Packing up a day, which puts its leftovers in the cupboard and ends it. Only teachers can call
// these.
import calls { Seen }
import time
import server/backend { Now, Staff }
import ../share/supply { Count }
import ./access { Viewer }
import ./facts
import ./shares { Shares }
import ./state { Day, Need, State, Thing }
import ./tallies

pub data Amount { name: Text, count: Count }

// `offered` is the number that the form opens with.
pub data Question { key need_id: Text, name: Text, offered: Count }

// The form, as a teacher saw it. `unticked` is how many promises aren't fully ticked off.
pub data Sheet { day_id: Text, questions: List<Question>, unticked: Int }

pub type Packing = too_early | open(Sheet) | done(put_away: List<Amount>)

// A day that has started, and what it took from the cupboard.
pub data UnpackedDay { key id: Text, title: Text, date: time.Date, took: List<Amount> }

// The latest start comes first.
export query unpacked(_: Staff, db: State, now: Now) -> List<UnpackedDay> {
  shared = shares.share_out(db)
  db.days.all()
    .to_list()
    .filter(((id, day)) => day.has_started(now) and not db.is_packed_up(id))
    .sorted_by(((_, day)) => day.starts_at)
    .reversed()
    .map(((id, day)) => UnpackedDay {
      id,
      title: day.title,
      date: day.date,
      took: took(db, shared, id),
    })
}

fn took(db: State, shared: Shares, day_id: Str) -> List<Amount> {
  db.needs_of(day_id)
    .map(((id, need)) => Amount { name: need.name, count: shared.of(db, id, need) })
    .filter(amount => amount.count > 0)
}

export query of_day(staff: Staff, db: State, now: Now, day_id: Text) -> Packing {
  packing(db, access.teacher(db, staff), day_id, now)
}

fn packing(db: State, teacher: Viewer, day_id: Text, now: Moment) -> Packing {
  if db.stages.get(day_id) is some(:packed_up(things)) {
    return :done(things.map(thing => Amount { name: thing.name, count: thing.count }))
  }

  if not db.day(day_id).has_started(now) { return :too_early }
  (its_needs, shared) = (db.needs_of(day_id), shares.share_out(db))
  :open(Sheet {
    day_id,
    questions: its_needs.map(((id, need)) => question(db, shared, id, need)),
    unticked: its_needs.sum(((id, _)) => unticked(db, teacher, id)),
  })
}

fn question(db: State, shared: Shares, need_id: Str, need: Need) -> Question {
  proved require shared.are_true(db), identical(db.needs.row(need_id), some(need))
  claim result.offered == min(999, max(0, facts.here(db, need_id, need) - need.wanted))

  here = tallies.brought(db, need_id, need) + shared.of(db, need_id, need)
  Question { need_id, name: need.name, offered: (here - need.wanted).clamp(0, 999) }
}

fn unticked(db: State, teacher: Viewer, need_id: Str) -> Int {
  db.promises_of(need_id).count(((_, parent_id)) => {
    progress = teacher.progress(db, need_id, parent_id)
    progress.arrived < progress.promised
  })
}

pub data Answer { count: Count }

// `left` has an answer to each of the sheet's questions, in order.
export mutation pack_up(
  staff: Staff,
  edit db: State,
  now: Now,
  seen: Seen<Sheet>,
  left: List<Answer>,
) {
  spec id = seen.value.day_id

  // A day is packed up at most once, from its start on, and is then over.
  claim if succeeds {
    not (old db).is_packed_up(id)
      and not facts.is_open(old db, id, now)
      and db.is_packed_up(id)
      and not facts.is_coming(db, id, now)
  }

  shares.catch_up(edit db, now)
  day_id = seen.value.day_id
  match packing(db, access.teacher(db, staff), day_id, now) {
    :too_early => fail calls.invalid("Filming hasn't started, so there's nothing to pack up yet.")
    :done(_) => fail calls.invalid("This day has already been packed up.")
    :open(sheet) => seen.check_unchanged(sheet)
  }

  its_needs = db.needs_of(day_id)
  if left.size != its_needs.size { fail calls.invalid("Say how many of each need are left.") }
  var put_away = List<Thing>()
  for i, (_, need) in its_needs {
    if left[i].count == 0 { continue }
    shares.put_in(edit db, need.name, left[i].count)
    put_away.push(Thing { name: need.name, count: left[i].count })
  }

  day = db.day(day_id)
  db.days.put(day_id, Day { ..day, ends_at: min(day.ends_at, now) })
  db.stages.put(day_id, :packed_up(put_away))
}
