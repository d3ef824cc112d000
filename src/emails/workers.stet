// Starts the work that goes on in the background for the three emails about a day.
import server/backend
import ./call_offs
import ./moves
import ./reminders

pub fn start(edit router: backend.Router) {
  router.background(() => reminders.queue_when_due())
  router.background(() => if_mail_is_set_up(reminders.send_queued))
  router.background(() => if_mail_is_set_up(moves.send_queued))
  router.background(() => if_mail_is_set_up(call_offs.send_queued))
}

// A worker only fails as it starts, if it lacks a setting, and its emails then wait.
// account_mail.stet logs what's wrong with the settings.
fn if_mail_is_set_up<E>(worker: fn() fails E) {
  worker() catch _ { return }
}
