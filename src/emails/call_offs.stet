// The email that tells a parent that their day has been called off.
import json { Json }
import time
import server/jobs
import server/saved_state { Tx }
import ../access { Viewer }
import ../mail_settings { Mailer }
import ../state { database, Day, State, Timing }
import ./letters { day_and_time, day_name, list_text }
import ./to_bring { Items }

// The day's rows have gone by the time that this is sent, so it has all that the email says.
data CallOff { parent_id: Text, title: Text, timing: Timing, midnight: Moment, list: Items }

data CallOffs {}

CallOffs is jobs.Queue {
  name = "call_offs"
  Value = CallOff
}

// Call this in the change that removes a day, while its promises are still there.
pub fn announce(db: State, edit tx: Tx, teacher: Viewer, day_id: Str, day: Day) {
  for parent_id in to_bring.promisers(db, day_id) {
    list = to_bring.list(db, day_id, teacher.reader_for(parent_id), is_day_over: false)
    if list.is_empty() { continue }
    CallOffs {}.add(edit tx, day_id, CallOff {
      parent_id,
      title: day.title,
      timing: day.timing(),
      midnight: day.ends_at,
      list,
    })
  }
}

// This email has no link, so it goes even if the site's address isn't set.
pub fn send_queued() {
  mailer = mail_settings.mailer()

  // allow(mass-assignment): Only `announce` writes these jobs.
  CallOffs {}.run_calls(
    database,
    :one_peer,
    job => send(mailer, job.value),
    options: letters.until_day_is_over,
  )
}

fn send(mailer: Mailer, call_off: CallOff) {
  CallOff { parent_id, title, timing, midnight, list } = call_off
  if Clock.now() >= midnight or not database.state().families.has(parent_id) { return }
  letters.send(
    mailer,
    parent_id,
    subject: "Filming is called off on {day_name(timing.date)}",
    text: """
      We've called off the filming of "{title}" on {day_and_time(timing)}. Thank you for promising these, which you no longer need to bring:

      {list_text(list)}

      """,
  )
}

// ## As it's saved, by this release and by earlier ones

CallOff is Json {
  is_saved = true
  version = 2

  fn upgrade(take old: CallOffV1) -> CallOff {
    CallOff {
      parent_id: old.parent_id,
      title: old.title,
      timing: Timing { date: old.date, start: old.start },
      midnight: old.midnight,
      list: old.list,
    }
  }
}

data CallOffV1 {
  parent_id: Text,
  title: Text,
  date: time.Date,
  start: time.TimeOfDay,
  midnight: Moment,
  list: List<(Text, Int)>,
}

CallOffV1 is Json
