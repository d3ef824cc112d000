// The email that tells each parent what they've yet to bring, on the afternoon before filming.
import json { Json }
import server/jobs
import server/saved_state { Tx }
import ../access
import ../mail_settings { Mailer }
import ../state { database, Day, State }
import ./letters { day_and_time, day_name }
import ./to_bring

// From 4 pm on the day before to the midnight that ends the day.
const notice = 32h

data Reminder { day_id: Text, parent_id: Text }
Reminder is Json { is_saved = true }

data Reminders {}

Reminders is jobs.Queue {
  name = "reminders"
  Value = Reminder
}

// Call this whenever a day is given a date. One that's already closer than the notice gets no
// reminder.
pub fn schedule(edit db: State, day_id: Str, day: Day, now: Moment) {
  due = day.ends_at - notice
  if due > now { db.reminders.put(day_id, due) } else { db.reminders.remove(day_id) }
}

pub fn cancel(edit db: State, day_id: Str) { db.reminders.remove(day_id) }

pub fn queue_when_due() {
  jobs.when_due(database, db => db.reminders.times(it => it.due), queue_for_day)
}

fn queue_for_day(edit db: State, edit tx: Tx, day_id: Str) {
  db.reminders.remove(day_id)
  for parent_id in to_bring.promisers(db, day_id) {
    Reminders {}.add(edit tx, day_id, Reminder { day_id, parent_id })
  }
}

pub fn send_queued() {
  (mailer, site_url) = (mail_settings.mailer(), mail_settings.site_url())
  Reminders {}.run_calls(database, :one_peer, job => send(mailer, site_url, job.value))
}

// This may run much later if the relay is down, so it goes by how things stand now.
fn send(mailer: Mailer, site_url: Href, reminder: Reminder) {
  db = database.state()
  day = db.days.get(reminder.day_id) else return
  parent = access.addressee(db, reminder.parent_id) else return
  letters.send_list(
    mailer,
    site_url,
    reminder.parent_id,
    subject: "What to bring on {day_name(day.date)}",
    opening: "We're filming \"{day.title}\" on {day_and_time(day.timing())}.",
    list: to_bring.list(db, reminder.day_id, parent, day.is_over(Clock.now())),
  )
}
