// What the emails about a day have in common: their words for a date and a list, and sending one.
import smtp
import time
import zone
import server/jobs
import server/mail
import ../mail_settings { Mailer }
import ../state { database, Timing }
import ./to_bring { Items }

// For an email that's dropped once its day is over, so that the tries end by themselves.
pub const until_day_is_over = jobs.Options { give_up: :not_ever }

// Sends nothing to a parent who has nothing to bring.
pub fn send_list(
  mailer: Mailer,
  site_url: Href,
  parent_id: Str,
  subject: Str,
  opening: Str,
  list: Items,
) {
  if list.is_empty() { return }
  link: Href = "{site_url}/promises"
  send(mailer, parent_id, subject: subject, text: """
    {opening} Thank you for promising these:

    {list_text(list)}

    If you can't bring something after all, please say so, and the board will ask the others:
    {link}

    """)
}

pub fn send(mailer: Mailer, parent_id: Str, subject: Str, text: Str) {
  account = database.members().get(parent_id) else return
  address = smtp.Address.parse_international(account.name) else return
  message = smtp.Mail {
    sender: smtp.Mailbox { name: "Animation club", address: mailer.sender },
    to: [smtp.Mailbox { name: "", address }],
    subject,
    text,
  }

  jobs.require_sent(mail.try_send_smtp(mailer.relay, "", message))
}

pub fn list_text(list: Items) -> Text {
  list.map(((name, count)) => "- {name} × {count}").join("\n")
}

pub fn day_name(date: time.Date) -> Text { zone.format("%A, %B %-d", date.start_of_day()) }

// Gives text such as "Friday, March 5 at 3:00 PM".
pub fn day_and_time(timing: Timing) -> Text {
  "{day_name(timing.date)} at {zone.format("%-I:%M %p", timing.date.at(timing.start))}"
}
