// The email that tells a parent that their day has moved (rule 9 of NOTES.md). It's queued by the
// move, or for one who missed that, once they're counted on again.
import json { Json }
import time
import server/jobs
import server/private_rows { Reader }
import server/saved_state { Tx }
import ../access { Viewer }
import ../mail_settings { Mailer }
import ../state { database, Day, State, Timing }
import ./heard
import ./letters { day_and_time }
import ./to_bring { is_counted_on }

data Move { day_id: Text, parent_id: Text, from: Timing }

data Moves {}

Moves is jobs.Queue {
  name = "moves"
  Value = Move
}

// Call this in the change that moves a day, so that a crash can't lose the emails.
pub fn announce(edit db: State, edit tx: Tx, teacher: Viewer, day_id: Str, was: Day, day: Day) {
  claim identical(db, State { ..old db, heard: db.heard })

  for parent_id in to_bring.promisers(db, day_id) {
    known = heard.before_move(edit db, day_id, parent_id, was)
    if not is_counted_on(db, day_id, teacher.reader_for(parent_id)) { continue }

    // They may have missed earlier moves, if they were only counted on again during filming.
    is_behind = known != day.timing() and not is_being_told(tx, day_id, parent_id)
    queue(edit tx, day_id, parent_id, if is_behind { known } else { was.timing() })
  }
}

// Call this at the end of any change of a teacher's that may count on a parent again.
pub fn announce_missed(db: State, edit tx: Tx, parent: Reader) {
  for day_id in db.days.all().keys() {
    if missed(db, tx, day_id, parent) is some(known) { queue(edit tx, day_id, parent.owner, known) }
  }
}

// Returns when this parent thinks that the day is, if they're due an email to put that right.
pub fn missed(db: State, tx: Tx, day_id: Str, parent: Reader) -> Timing? {
  (known, day) = (try heard.last(db, day_id, parent.owner), try db.days.get(day_id))
  is_due = known != day.timing()
    and not day.has_started(tx.now)
    and is_counted_on(db, day_id, parent)
    and not is_being_told(tx, day_id, parent.owner)
  if is_due { known } else { none }
}

// Each parent has their own jobs for a day, so that a change can tell whether one is waiting.
fn job_owner(day_id: Str, parent_id: Str) -> Text { "{day_id} {parent_id}" }

fn is_being_told(tx: Tx, day_id: Str, parent_id: Str) -> Bool {
  Moves {}.count_for(tx, job_owner(day_id, parent_id)) > 0
}

fn queue(edit tx: Tx, day_id: Str, parent_id: Str, from: Timing) {
  Moves {}.add(edit tx, job_owner(day_id, parent_id), Move { day_id, parent_id, from })
}

// ## Sending

pub fn send_queued() {
  (mailer, site_url) = (mail_settings.mailer(), mail_settings.site_url())

  // allow(mass-assignment): Only `queue` writes these jobs.
  Moves {}.run(
    database,
    :one_peer,
    job => send(mailer, site_url, job.value),
    finish,
    options: letters.until_day_is_over,
  )
}

// These may run much later, and in any order, if the relay is down. So this goes by how things
// stand now. It returns the date and start that the email gave, or none if it was dropped.
fn send(mailer: Mailer, site_url: Href, move: Move) -> Timing? {
  db = database.state()
  (day, parent) = (try db.days.get(move.day_id), try access.addressee(db, move.parent_id))
  list = to_bring.list(db, move.day_id, parent, day.is_over(Clock.now()))
  if list.is_empty() { return none }

  // The day has been moved back, and that move has an email of its own.
  if day.timing() == move.from { return none }

  (was, is_now) = (day_and_time(move.from), day_and_time(day.timing()))
  letters.send_list(
    mailer,
    site_url,
    move.parent_id,
    subject: "Filming has moved to {is_now}",
    opening: "We've moved the filming of \"{day.title}\" from {was} to {is_now}.",
    list: list,
  )
  day.timing()
}

fn finish(edit db: State, edit tx: Tx, move: Move, told: Timing?) {
  if told is some(timing) { heard.by_email(edit db, move.day_id, move.parent_id, timing) }

  // Counting on them again during this try queued nothing, and the try may not have told them.
  if access.addressee(db, move.parent_id) is some(parent) { announce_missed(db, edit tx, parent) }
}

// ## As it's saved, by this release and by earlier ones

Move is Json {
  is_saved = true
  version = 2

  fn upgrade(take old: MoveV1) -> Move {
    from = Timing { date: old.old_date, start: old.old_start }
    Move { day_id: old.day_id, parent_id: old.parent_id, from }
  }
}

data MoveV1 { day_id: Text, parent_id: Text, old_date: time.Date, old_start: time.TimeOfDay }
MoveV1 is Json
