// The emails that tell each parent what they've yet to bring: one on the afternoon before filming,
// one whenever their day moves or they're counted on again after missing a move, and one if it's
// called off.
import json { Json }
import smtp
import time
import zone
import server/backend
import server/jobs
import server/mail
import server/private_rows { Reader }
import server/saved_state { Tx }
import ./access { Viewer }
import ./facts
import ./mail_settings { Mailer }
import ./state { database, Day, PromiseKey, State, Timing }

// From 4 pm on the day before to the midnight that ends the day.
const notice = 32h

data Reminder { day_id: Text, parent_id: Text }
Reminder is Json { is_saved = true }

data Reminders {}

Reminders is jobs.Queue {
  name = "reminders"
  Value = Reminder
}

data Move { day_id: Text, parent_id: Text, old_date: time.Date, old_start: time.TimeOfDay }
Move is Json { is_saved = true }

data Moves {}

Moves is jobs.Queue {
  name = "moves"
  Value = Move
}

// The day's rows have gone by the time that this is sent, so it has all that the email says.
data CallOff {
  parent_id: Text,
  title: Text,
  date: time.Date,
  start: time.TimeOfDay,
  midnight: Moment,
  list: List<(Text, Int)>,
}

CallOff is Json { is_saved = true }

data CallOffs {}

CallOffs is jobs.Queue {
  name = "call_offs"
  Value = CallOff
}

// Call this whenever a day is given a date. One that's already closer than the notice gets no
// reminder.
pub fn schedule(edit db: State, day_id: Str, day: Day, now: Moment) {
  due = day.ends_at - notice
  if due > now { db.reminders.put(day_id, due) } else { db.reminders.remove(day_id) }
}

// Call this in the change that moves a day, so that a crash can't lose the emails.
pub fn announce_move(
  edit db: State,
  edit tx: Tx,
  teacher: Viewer,
  day_id: Str,
  was: Day,
  day: Day,
) {
  claim identical(db, State { ..old db, heard: db.heard })

  for parent_id in promisers(db, day_id) {
    heard = db.heard.get((day_id, parent_id)) else was.timing()
    db.heard.put((day_id, parent_id), heard)
    if not is_counted_on(db, day_id, teacher.reader_for(parent_id)) { continue }

    // They may have missed earlier moves, if they were only counted on again during filming.
    is_behind = heard != day.timing() and not is_being_told(tx, day_id, parent_id)
    queue_move(edit tx, day_id, parent_id, if is_behind { heard } else { was.timing() })
  }
}

// Call this at the end of any change of a teacher's that may count on a parent again.
pub fn announce_missed_moves(db: State, edit tx: Tx, parent: Reader) {
  for day_id in db.days.all().keys() {
    if missed_move(db, tx, day_id, parent) is some(heard) {
      queue_move(edit tx, day_id, parent.owner, heard)
    }
  }
}

// Returns when this parent thinks that the day is, if they're due an email to put that right.
pub fn missed_move(db: State, tx: Tx, day_id: Str, parent: Reader) -> Timing? {
  (heard, day) = (try db.heard.get((day_id, parent.owner)), try db.days.get(day_id))
  is_due = heard != day.timing()
    and not day.has_started(tx.now)
    and is_counted_on(db, day_id, parent)
    and not is_being_told(tx, day_id, parent.owner)
  if is_due { heard } else { none }
}

fn is_counted_on(db: State, day_id: Str, parent: Reader) -> Bool {
  not packing_list(db, day_id, parent, is_day_over: false).is_empty()
}

// Each parent has their own jobs for a day, so that a change can tell whether one is waiting.
fn job_owner(day_id: Str, parent_id: Str) -> Text { "{day_id} {parent_id}" }

fn is_being_told(tx: Tx, day_id: Str, parent_id: Str) -> Bool {
  Moves {}.count_for(tx, job_owner(day_id, parent_id)) > 0
}

fn queue_move(edit tx: Tx, day_id: Str, parent_id: Str, from: Timing) {
  move = Move { day_id, parent_id, old_date: from.date, old_start: from.start }
  Moves {}.add(edit tx, job_owner(day_id, parent_id), move)
}

// Call this in the change that removes a day, while its promises are still there.
pub fn announce_call_off(db: State, edit tx: Tx, teacher: Viewer, day_id: Str, day: Day) {
  for parent_id in promisers(db, day_id) {
    list = packing_list(db, day_id, teacher.reader_for(parent_id), is_day_over: false)
    if list.is_empty() { continue }
    CallOffs {}.add(edit tx, day_id, CallOff {
      parent_id,
      title: day.title,
      date: day.date,
      start: day.start,
      midnight: day.ends_at,
      list,
    })
  }
}

// The tries end by themselves once the day is over, since the email is then dropped.
const until_day_is_over = jobs.Options { give_up: :not_ever }

// Without the settings for mail, nothing is sent. account_mail.stet logs what's wrong with them.
pub fn send_when_due(edit router: backend.Router) {
  router.background(
    () => jobs.when_due(database, db => db.reminders.times(it => it.due), queue_for_day)
  )
  router.background(() => {
    (mailer, site_url) = (mail_settings.mailer(), mail_settings.site_url()) catch _ { return }
    Reminders {}.run_calls(database, :one_peer, job => send_reminder(mailer, site_url, job.value))
  })

  router.background(() => {
    (mailer, site_url) = (mail_settings.mailer(), mail_settings.site_url()) catch _ { return }
    Moves {}.run(
      database,
      :one_peer,
      job => send_move(mailer, site_url, job.value),
      finish_move,
      options: until_day_is_over,
    )
  })

  router.background(() => {
    mailer = mail_settings.mailer() catch _ { return }
    CallOffs {}.run_calls(
      database,
      :one_peer,
      job => send_call_off(mailer, job.value),
      options: until_day_is_over,
    )
  })
}

fn queue_for_day(edit db: State, edit tx: Tx, day_id: Str) {
  db.reminders.remove(day_id)
  for parent_id in promisers(db, day_id) {
    Reminders {}.add(edit tx, day_id, Reminder { day_id, parent_id })
  }
}

fn promisers(db: State, day_id: Str) -> Set<Text> {
  claim every key: PromiseKey {
    if db.needs.row(key.0)?.day_id == day_id and db.promises.row(key) is not none {
      result.has(key.1)
    }
  }

  needs = db.needs_of(day_id)
  var promises = List<PromiseKey>()
  for done, (need_id, _) in needs {
    invariant every i in 0..done {
      every key: PromiseKey {
        if key.0 == needs[i].0 and db.promises.row(key) is not none { promises.has(key) }
      }
    }

    promises.append(db.promises_of(need_id))
  }

  Set.of(promises.map(key => key.1))
}

// ## Sending
// These may run much later, and in any order, if the relay is down. So they go by how things stand
// now.

fn send_reminder(mailer: Mailer, site_url: Href, reminder: Reminder) {
  db = database.state()
  day = db.days.get(reminder.day_id) else return
  parent = access.addressee(db, reminder.parent_id) else return
  send_list(
    mailer,
    site_url,
    reminder.parent_id,
    subject: "What to bring on {day_name(day.date)}",
    opening: "We're filming \"{day.title}\" on {day_and_time(day.date, day.start)}.",
    list: packing_list(db, reminder.day_id, parent, day.is_over(Clock.now())),
  )
}

// Returns the date and start that the email gave, or none if it was dropped.
fn send_move(mailer: Mailer, site_url: Href, move: Move) -> Timing? {
  db = database.state()
  (day, parent) = (try db.days.get(move.day_id), try access.addressee(db, move.parent_id))
  list = packing_list(db, move.day_id, parent, day.is_over(Clock.now()))
  if list.is_empty() { return none }

  // The day has been moved back, and that move has an email of its own.
  if day.date == move.old_date and day.start == move.old_start { return none }

  (was, is_now) = (day_and_time(move.old_date, move.old_start), day_and_time(day.date, day.start))
  send_list(
    mailer,
    site_url,
    move.parent_id,
    subject: "Filming has moved to {is_now}",
    opening: "We've moved the filming of \"{day.title}\" from {was} to {is_now}.",
    list: list,
  )
  day.timing()
}

fn finish_move(edit db: State, edit tx: Tx, move: Move, told: Timing?) {
  if told is some(timing) {
    _ = db.heard.update((move.day_id, move.parent_id), heard => { heard = timing })
  }

  // Counting on them again during this try queued nothing, and the try may not have told them.
  if access.addressee(db, move.parent_id) is some(parent) {
    announce_missed_moves(db, edit tx, parent)
  }
}

fn send_call_off(mailer: Mailer, call_off: CallOff) {
  CallOff { parent_id, title, date, start, midnight, list } = call_off
  if Clock.now() >= midnight or not database.state().families.has(parent_id) { return }
  send(mailer, parent_id, subject: "Filming is called off on {day_name(date)}", text: """
    We've called off the filming of "{title}" on {day_and_time(date, start)}. Thank you for promising these, which you no longer need to bring:

    {list_text(list)}

    """)
}

// Sends nothing to a parent who has nothing to bring.
fn send_list(
  mailer: Mailer,
  site_url: Href,
  parent_id: Str,
  subject: Str,
  opening: Str,
  list: [(Text, Int)],
) {
  if list.is_empty() { return }
  link: Href = "{site_url}/promises"
  send(mailer, parent_id, subject: subject, text: """
    {opening} Thank you for promising these:

    {list_text(list)}

    If you can't bring something after all, please say so, and the board will ask the others:
    {link}

    """)
}

fn send(mailer: Mailer, parent_id: Str, subject: Str, text: Str) {
  account = database.members().get(parent_id) else return
  address = smtp.Address.parse_international(account.name) else return
  message = smtp.Mail {
    sender: smtp.Mailbox { name: "Animation club", address: mailer.sender },
    to: [smtp.Mailbox { name: "", address }],
    subject,
    text,
  }

  jobs.require_sent(mail.try_send_smtp(mailer.relay, "", message))
}

fn list_text(list: [(Text, Int)]) -> Text {
  list.map(((name, count)) => "- {name} × {count}").join("\n")
}

// Returns each need's name, and how many of it to bring.
fn packing_list(db: State, day_id: Str, parent: Reader, is_day_over: Bool) -> List<(Text, Int)> {
  // It has all that the board expects of this parent for the day, and nothing of anyone else's.
  claim result
    == db.needs_of(day_id)
      .map(((id, need)) => (need.name, facts.outstanding(db, (id, parent.owner), not is_day_over)))
      .filter(((_, count)) => count > 0)

  if not db.families.has(parent.owner) { return [] }
  lines = db.needs_of(day_id)
    .map(((id, need)) => (Text(need.name), Int(db.progress(parent, id).to_come(is_day_over))))
  prove identical(
    lines,
    db.needs_of(day_id)
      .map(((id, need)) => (need.name, facts.outstanding(db, (id, parent.owner), not is_day_over))),
  )
  lines.filter(((_, count)) => count > 0)
}

fn day_name(date: time.Date) -> Text { zone.format("%A, %B %-d", date.start_of_day()) }

// Gives text such as "Friday, March 5 at 3:00 PM".
fn day_and_time(date: time.Date, start: time.TimeOfDay) -> Text {
  "{day_name(date)} at {zone.format("%-I:%M %p", date.at(start))}"
}
