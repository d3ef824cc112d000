// The forms in which a teacher adds a need, or edits one.
import editing { Draft }
import widgets/dialog
import ../../src/needs { PostedNeed }
import ./layout { Field }

pub view NewNeedForm(day_id: Str) {
  <form
    class="card"
    on.submit={
      await Server.needs.add(day_id, form)
      form.reset()
      Window.focus("new-need")
    }
  >
    <h2>"Ask for something"</h2>
    <div class="form-row">
      <Field
        label="What's needed"
        id="new-need"
        name="name"
        placeholder="Blocks of clay"
        required
        autocomplete="off"
      />
      <Field label="How many" name="wanted" type="number" min="1" required/>
      <Field label="Already at school" name="in_stock" type="number" min="0" value="0" required/>
    </div>
    <div class="form-row">
      <Field
        label="Note for parents"
        name="note"
        placeholder="Any color, the kind that doesn't dry out"
        autocomplete="off"
      />
      <button class="primary">"Add to the board"</button>
    </div>
  </form>
}

pub view NeedEditor(need: PostedNeed, on.close) {
  var draft = Draft.of(need.details)

  <dialog.Dialog aria-label="Edit a need" on.close={on.close()}>
    <form
      edits={edit @draft}
      key={need.id}
      on.submit={
        await Server.needs.change(need.id, form)
        on.close()
      }
    >
      <h2>"Edit a need"</h2>
      <Field label="Name" value={edit @draft.name} required/>
      <Field label="Number wanted" type="number" min="1" value={edit @draft.wanted} required/>
      <label>
        "From the school"
        <input type="number" min="0" value={edit @draft.in_stock} required/>
        <small>"Count anything that's here without having been promised."</small>
      </label>
      <Field label="Note" value={edit @draft.note}/>
      <footer>
        <button type="button" on.click={on.close()}>"Cancel"</button>
        <button class="primary">"Save"</button>
      </footer>
    </form>
  </dialog.Dialog>
}
