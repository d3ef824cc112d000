// The buttons with which a teacher moves a filming day, or calls it off.
import calls
import editing { Draft }
import icons { Icon }
import router
import widgets/dialog
import ../../src/days { ListedDay }
import ./dates
import ./layout { Field }

pub view DayTools(day: ListedDay) {
  live decision = calls.deciding_on(day)
  var is_editing = false

  fn remove() {
    promises = day.promise_count.with_noun("promise", "promises")
    detail = "That removes its list and {promises} for good. Parents won't be emailed about it."
    if await dialog.confirm(
      "Remove this filming day?",
      detail,
      accept: "Remove",
      is_destructive: true,
    ) {
      await Server.days.remove(@decision.seen)
      router.push("/days")
    }
  }

  <button class="ghost" on.click={@is_editing = true}>
    <Icon name={icons.calendar_cog}/>"Move or rename"
  </button>
  <button class="ghost" on.click={await remove()}><Icon name={icons.trash_2}/>"Remove day"</button>
  if @is_editing { <DayEditor day={day} on.close={@is_editing = false}/> }
}

view DayEditor(day: ListedDay, on.close) {
  var draft = Draft.of(day.details)

  <dialog.Dialog aria-label="Move or rename this day" on.close={on.close()}>
    <form
      edits={edit @draft}
      key={day.id}
      on.submit={
        await Server.days.change(day.id, dates.time_zone(), form)
        on.close()
      }
    >
      <h2>"Move or rename this day"</h2>
      <Field label="Title" value={edit @draft.title} required/>
      <Field label="Date" type="date" value={edit @draft.date} required/>
      <Field label="Starts at" type="time" value={edit @draft.start} required/>
      <p class="muted">"Promises move with the day, so tell the parents."</p>
      <footer>
        <button type="button" on.click={on.close()}>"Cancel"</button>
        <button class="primary">"Save"</button>
      </footer>
    </form>
  </dialog.Dialog>
}
