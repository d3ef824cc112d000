// The record of when each parent last heard that a day would be, from which moves.stet tells who
// has missed a move. Every change to `State.heard` is here. A parent hears in just two ways: by an
// email of a move, and by saving a promise.
import ../../share/progress { Progress }
import ../state { Day, State, Timing }

// Returns none if the day has never moved with a promise of theirs, so that they've missed nothing.
pub fn last(db: State, day_id: Str, parent_id: Str) -> Timing? { db.heard.get((day_id, parent_id)) }

// Call this as a day moves, for each parent with a promise for it. It starts their record if they
// have none, and returns what they last heard.
pub fn before_move(edit db: State, day_id: Str, parent_id: Str, was: Day) -> Timing {
  timing = last(db, day_id, parent_id) else was.timing()
  db.heard.put((day_id, parent_id), timing)
  timing
}

// Call this once the relay has taken an email of a move, and not when it's queued, since it may
// yet be dropped.
pub fn by_email(edit db: State, day_id: Str, parent_id: Str, timing: Timing) {
  _ = db.heard.update((day_id, parent_id), known => { known = timing })
}

// Call this when a parent saves a promise. If it leaves them something to bring, that's for the
// date that their form showed, so an earlier move is no longer news.
pub fn by_promising(edit db: State, day_id: Str, parent_id: Str, day: Day, saved: Progress) {
  if saved.promised > saved.arrived {
    _ = db.heard.update((day_id, parent_id), known => { known = day.timing() })
  }
}

pub fn forget_day(edit db: State, day_id: Str) { _ = db.heard.remove_range(:under(day_id)) }
