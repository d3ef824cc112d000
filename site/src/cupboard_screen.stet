// What's left over from earlier days, and what it's set aside for. Only teachers can open this.
import calls
import editing { Draft }
import icons { Icon }
import extra/data_table { DataTable }
import widgets/dialog
import ../../src/cupboard { Shelf }
import ../../src/packing { UnpackedDay }
import ./dates { DayName }
import ./form_parts { DialogFooter, Field }
import ./layout { Shell }
import ./wording { things_text }

view CupboardScreen() at "/cupboard" in Shell {
  live shelves = await Server.cupboard.shelves()
  live unpacked = await Server.packing.unpacked()
  live columns = [
    data_table.column("name", "Thing"),
    data_table.column("count", "Count"),
    data_table.column("days", "Set aside for", has_data: false),
    data_table.column("free", "Free"),
    data_table.actions_column("Change", width: 170),
  ]
  live table = data_table.table(@shelves, shelf => shelf.id, @columns)

  <title>"Cupboard"</title>
  <hgroup>
    <h1>"Cupboard"</h1>
    <p>
      "Only teachers see this. Each thing is set aside for the days that need it, soonest first, and leaves when their filming starts."
    </p>
  </hgroup>
  <NewThingForm/>
  <DataTable table={@table} label="Cupboard" empty="The cupboard is empty.">
    view cell(shelf, field) {
      match field {
        "name" => <strong>{shelf.name}</strong>
        "days" => <SetAside shelf={shelf}/>
        "actions" => <ShelfButtons shelf={shelf}/>
        else => "{@table.cell_text(shelf, field)}"
      }
    }
  </DataTable>
  if not @unpacked.is_empty() { <Unpacked days={@unpacked}/> }
}

view Unpacked(days: [UnpackedDay]) {
  <section>
    <h2>"Not packed up yet"</h2>
    <ul class="list unpacked">
      for day in days {
        <li>
          <div>
            <a href="/days/{day.id}"><DayName date={day.date}/>" · {day.title}"</a>
            <small>"Took {things_text(day.took)}"</small>
          </div>
        </li>
      }
    </ul>
  </section>
}

view NewThingForm() {
  <form
    class="card form-row"
    on.submit={
      await Server.cupboard.add(form)
      form.reset()
      Window.focus("new-thing")
    }
  >
    <Field
      label="What is it?"
      id="new-thing"
      name="name"
      placeholder="Blocks of clay"
      required
      autocomplete="off"
    />
    <Field label="How many" name="count" type="number" min="0" required/>
    <button class="primary">"Add to the cupboard"</button>
  </form>
}

view SetAside(shelf: Shelf) {
  <div class="set-aside">
    for i, share in shelf.set_aside key i {
      <a href="/days/{share.day_id}">"{share.count} for "<DayName date={share.date}/></a>
    }
    if shelf.set_aside.is_empty() { <span class="muted">"No day"</span> }
  </div>
}

view ShelfButtons(shelf: Shelf) {
  live decision = calls.deciding_on(shelf)
  var is_counting = false

  fn remove() {
    detail = if shelf.set_aside.is_empty() {
      ""
    } else {
      "The days that it's set aside for will lose their shares."
    }

    if await dialog.confirm(
      "Remove {shelf.name}?",
      detail,
      accept: "Remove",
      is_destructive: true,
    ) {
      await Server.cupboard.remove(@decision.seen)
    }
  }

  <div class="shelf-buttons">
    <button class="small" aria-label="Recount {shelf.name}" on.click={@is_counting = true}>
      "Recount"
    </button>
    <button class="ghost icon" aria-label="Remove {shelf.name}" on.click={await remove()}>
      <Icon name={icons.trash_2}/>
    </button>
  </div>
  if @is_counting { <Recount shelf={shelf} on.close={@is_counting = false}/> }
}

view Recount(shelf: Shelf, on.close) {
  var draft = Draft.of(shelf.count)

  <dialog.Dialog aria-label="Recount" on.close={on.close()}>
    <form
      edits={edit @draft}
      key={shelf.id}
      on.submit={
        await Server.cupboard.recount(shelf.id, form)
        on.close()
      }
    >
      <h2>"Recount {shelf.name}"</h2>
      <Field
        label="How many are there?"
        type="number"
        min="0"
        value={edit @draft}
        required
        autofocus
      />
      <DialogFooter on.cancel={on.close()}/>
    </form>
  </dialog.Dialog>
}
