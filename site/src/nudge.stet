// A message that a teacher can paste into the parents' group chat. It names no family.
import browser { window }
import icons { Icon }
import widgets/toasts
import ../../share/supply { Tally }
import ../../src/days { ListedDay }
import ../../src/needs { PostedNeed }
import ./answers
import ./dates

fn message(day: ListedDay, shaky: [PostedNeed], link: Str) -> Text {
  lines = shaky.map(need => "- {need.details.name}: {request(need.tally)}")
  "Still wanted for filming on {dates.day_name(day.details.date)}:\n{lines.join("\n")}\nCan you help? {link}"
}

fn request(tally: Tally) -> Text {
  count = answers.shortfall(tally)
  if tally.status() is :short { return "{count} more" }
  "{count} spare, from a family that hasn't promised any yet"
}

pub view NudgeButton(day: ListedDay, needs: [PostedNeed]) {
  live shaky = answers.still_wanted(needs)

  fn copy_message() {
    if await Clipboard.write(message(day, @shaky, "{window.origin}/?day={day.id}")) {
      toasts.show("Copied. Paste it into the parents' chat or an email.", kind: :success)
    } else {
      toasts.show("Your browser wouldn't let us copy the message.", kind: :error)
    }
  }

  if not day.has_started and not @shaky.is_empty() {
    <button class="end" on.click={await copy_message()}>
      <Icon name={icons.megaphone}/>"Copy a message for parents"
    </button>
  }
}
