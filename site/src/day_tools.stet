// The buttons with which a teacher moves a filming day, or calls it off.
import calls
import editing { Draft }
import icons { Icon }
import locale
import router
import widgets/dialog
import ../../src/arrivals { Line }
import ../../src/days { ListedDay }
import ./answers
import ./dates
import ./form_parts { DialogFooter, Field }
import ./wording { removal_text }

// `lines` has the day's promises.
pub view DayTools(day: ListedDay, lines: [Line], is_packed_up: Bool) {
  live decision = calls.deciding_on(day)
  var is_editing = false

  fn remove() {
    promises = day.promise_count.with_noun("promise", "promises")
    emails = if day.has_started {
      "Parents won't be emailed about it."
    } else {
      who_is_emailed(lines, if_removed)
    }

    detail =
      "That removes its list and {promises} for good. {emails} {removal_text(day.has_started)}"
    if await dialog.confirm(
      "Remove this filming day?",
      detail,
      accept: "Remove",
      is_destructive: true,
    ) {
      await Server.days.remove(@decision.seen)
      router.push("/days")
    }
  }

  <button class="ghost" on.click={@is_editing = true}>
    <Icon name={icons.calendar_cog}/>"Move or rename"
  </button>
  <button class="ghost" on.click={await remove()}><Icon name={icons.trash_2}/>"Remove day"</button>
  if @is_editing {
    <DayEditor day={day} lines={lines} is_packed_up={is_packed_up} on.close={@is_editing = false}/>
  }
}

const if_moved =
  "If you change the date or time, each parent with something left to bring will be emailed"

const if_removed =
  "Each parent with something left to bring will be emailed that filming is called off"

fn who_is_emailed(lines: [Line], opening: Str) -> Text {
  names = answers.told_of_change(lines).map(line => line.parent)
  if names.is_empty() {
    return "Nobody has anything left to bring, so nobody will be emailed."
  }

  "{opening}: {locale.list(names)}."
}

view DayEditor(day: ListedDay, lines: [Line], is_packed_up: Bool, on.close) {
  var draft = Draft.of(day.details)

  <dialog.Dialog aria-label="Move or rename this day" on.close={on.close()}>
    <form
      edits={edit @draft}
      key={day.id}
      on.submit={
        await Server.days.change(day.id, dates.time_zone(), form)
        on.close()
      }
    >
      <h2>"Move or rename this day"</h2>
      <Field label="Title" value={edit @draft.title} required/>
      <Field label="Date" type="date" value={edit @draft.date} readonly={is_packed_up} required/>
      <Field
        label="Starts at"
        type="time"
        value={edit @draft.start}
        readonly={is_packed_up}
        required
      />
      if is_packed_up {
        <p class="muted">"This day has been packed up, so it can only be renamed."</p>
      } else {
        <p class="muted">"Promises move with the day. {who_is_emailed(lines, if_moved)}"</p>
      }
      <DialogFooter on.cancel={on.close()}/>
    </form>
  </dialog.Dialog>
}
