// The forms in which a teacher adds a need, or edits one.
import editing { Draft }
import text_search
import widgets/combobox
import widgets/dialog
import ../../share/spelling
import ../../src/cupboard
import ../../src/needs { PostedNeed }
import ./form_parts { DialogFooter, Field }

pub view NewNeedForm(day_id: Str) {
  var name = ""

  // allow(unchecked-edit): It adds a need, and shows nothing that's saved.
  <form
    class="card"
    on.submit={
      await Server.needs.add(day_id, form)
      form.reset()
      @name = ""
      Window.focus("new-need")
    }
  >
    <h2>"Ask for something"</h2>
    <div class="form-row">
      <NameField
        label="What's needed"
        id="new-need"
        text={@name}
        on.enter={@name = value}
        name="name"
        placeholder="Blocks of clay"
      />
      <Field label="How many" name="wanted" type="number" min="1" required/>
      <InStockField hint_id="in-stock-hint" name="in_stock" value="0"/>
    </div>
    <div class="form-row">
      <Field
        label="Note for parents"
        name="note"
        placeholder="Any color, the kind that doesn't dry out"
        autocomplete="off"
      />
      <button class="primary">"Add to the board"</button>
    </div>
  </form>
}

pub view NeedEditor(need: PostedNeed, on.close) {
  var draft = Draft.of(need.details)

  <dialog.Dialog aria-label="Edit a need" on.close={on.close()}>
    <form
      edits={edit @draft}
      key={need.id}
      on.submit={
        await Server.needs.change(need.id, form)
        on.close()
      }
    >
      <h2>"Edit a need"</h2>
      <NameField
        label="Name"
        id="need-name"
        text={@draft.name.text()}
        on.enter={editing.enter(edit @draft.name, value)}
        form-part={edit @draft.name}
      />
      <Field label="Number wanted" type="number" min="1" value={edit @draft.wanted} required/>
      <InStockField hint_id="edited-in-stock-hint" value={edit @draft.in_stock}/>
      <Field label="Note" value={edit @draft.note}/>
      <DialogFooter on.cancel={on.close()}/>
    </form>
  </dialog.Dialog>
}

// Both forms can be on the screen at once, so each gives the hint an id of its own.
view InStockField(hint_id: HtmlName, ...Field) {
  <div class="in-stock">
    <Field label="Already at school" type="number" min="0" aria-describedby={hint_id} required .../>
    <small id={hint_id} class="muted">
      "For things outside the cupboard that nobody has promised."
    </small>
  </div>
}

// A need only gets a share under a name that's in the cupboard, so this suggests those.
view NameField(label: Str, id: HtmlName, text: Str, on.enter: Text, ...combobox.Combobox) {
  live names = Server.cupboard.names()
  live matches =
    (@names else []).filter(name => text_search.contains(spelling.key(name), spelling.key(text)))

  <div class="suggesting">
    <label for={id}>{label}</label>
    <combobox.Combobox
      id={id}
      text={text}
      options={@matches}
      no_options=""
      required
      on.input={on.enter(value)}
      on.pick={on.enter(value)}
      ...
    >
      view row(name) { {name} }
    </combobox.Combobox>
  </div>
}
