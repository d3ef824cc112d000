// The email that tells each parent, on the afternoon before filming, what they've yet to bring.
import json { Json }
import smtp
import time
import zone
import server/backend
import server/jobs
import server/mail
import server/saved_state { Tx }
import ./access
import ./mail_settings { Mailer }
import ./state { database, Day, State }

// From 4 pm on the day before to the midnight that ends the day.
const notice = 32h

data Reminder { day_id: Text, parent_id: Text }
Reminder is Json { is_saved = true }

data Reminders {}

Reminders is jobs.Queue {
  name = "reminders"
  Value = Reminder
}

// Call this whenever a day is given a date. One that's already closer than the notice gets no
// email.
pub fn schedule(edit db: State, day_id: Str, day: Day, now: Moment) {
  due = day.ends_at - notice
  if due > now { db.reminders.put(day_id, due) } else { db.reminders.remove(day_id) }
}

// Without the settings for mail, nothing is sent. account_mail.stet logs what's wrong with them.
pub fn send_when_due(edit router: backend.Router) {
  router.background(
    () => jobs.when_due(database, db => db.reminders.times(it => it.due), queue_for_day)
  )
  router.background(() => {
    (mailer, site_url) = (mail_settings.mailer(), mail_settings.site_url()) catch _ { return }
    Reminders {}.run_calls(database, :one_peer, job => send(mailer, site_url, job.value))
  })
}

fn queue_for_day(edit db: State, edit tx: Tx, day_id: Str) {
  db.reminders.remove(day_id)
  promises = db.needs_of(day_id).flat_map(((need_id, _)) => db.promises.all().under(need_id).keys())
  for parent_id in Set.of(promises.map(key => key.1)) {
    Reminders {}.add(edit tx, day_id, Reminder { day_id, parent_id })
  }
}

// This may run much later, if the relay is down. So it goes by how things stand now.
fn send(mailer: Mailer, site_url: Href, reminder: Reminder) {
  db = database.state()
  day = db.days.get(reminder.day_id) else return
  account = database.members().get(reminder.parent_id) else return
  list = packing_list(db, reminder, day.is_over(Clock.now()))
  if list.is_empty() { return }

  address = smtp.Address.parse_international(account.name) else return
  link: Href = "{site_url}/promises"
  message = smtp.Mail {
    sender: smtp.Mailbox { name: "Animation club", address: mailer.sender },
    to: [smtp.Mailbox { name: "", address }],
    subject: "What to bring on {day_name(day.date)}",
    text: """
      We're filming "{day.title}" on {day_and_time(day.date, day.start)}. Thank you for promising these:

      {list.join("\n")}

      If you can't bring something after all, please say so, and the board will ask the others:
      {link}

      """,
  }

  jobs.require_sent(mail.try_send_smtp(mailer.relay, "", message))
}

fn packing_list(db: State, reminder: Reminder, is_day_over: Bool) -> List<Text> {
  reader = access.addressee(db, reminder.parent_id) else return []
  db.needs_of(reminder.day_id).filter_map(((need_id, need)) => {
    to_come = db.progress(reader, need_id).to_come(is_day_over)
    if to_come > 0 { "- {need.name} × {to_come}" } else { none }
  })
}

fn day_name(date: time.Date) -> Text { zone.format("%A, %B %-d", date.start_of_day()) }

// Gives text such as "Friday, March 5 at 3:00 PM".
fn day_and_time(date: time.Date, start: time.TimeOfDay) -> Text {
  "{day_name(date)} at {zone.format("%-I:%M %p", date.at(start))}"
}
