// The forms in which a teacher adds a need, or edits one.
import editing { Draft }
import text_search
import widgets/combobox
import widgets/dialog
import ../../share/spelling
import ../../src/cupboard
import ../../src/needs { PostedNeed }
import ./layout { Field }

const in_stock_hint = "For things outside the cupboard that nobody has promised."

pub view NewNeedForm(day_id: Str) {
  var name = ""

  // allow(unchecked-edit): It adds a need, and shows nothing that's saved.
  <form
    class="card"
    on.submit={
      await Server.needs.add(day_id, form)
      form.reset()
      @name = ""
      Window.focus("new-need")
    }
  >
    <h2>"Ask for something"</h2>
    <div class="form-row">
      <NameField
        label="What's needed"
        id="new-need"
        text={@name}
        on.enter={@name = value}
        name="name"
        placeholder="Blocks of clay"
      />
      <Field label="How many" name="wanted" type="number" min="1" required/>
      <div>
        <Field
          label="Already at school"
          name="in_stock"
          type="number"
          min="0"
          value="0"
          aria-describedby="in-stock-hint"
          required
        />
        <small id="in-stock-hint" class="muted">{in_stock_hint}</small>
      </div>
    </div>
    <div class="form-row">
      <Field
        label="Note for parents"
        name="note"
        placeholder="Any color, the kind that doesn't dry out"
        autocomplete="off"
      />
      <button class="primary">"Add to the board"</button>
    </div>
  </form>
}

pub view NeedEditor(need: PostedNeed, on.close) {
  var draft = Draft.of(need.details)

  <dialog.Dialog aria-label="Edit a need" on.close={on.close()}>
    <form
      edits={edit @draft}
      key={need.id}
      on.submit={
        await Server.needs.change(need.id, form)
        on.close()
      }
    >
      <h2>"Edit a need"</h2>
      <NameField
        label="Name"
        id="need-name"
        text={@draft.name.text()}
        on.enter={editing.enter(edit @draft.name, value)}
        form-part={edit @draft.name}
      />
      <Field label="Number wanted" type="number" min="1" value={edit @draft.wanted} required/>
      <label>
        "Already at school"
        <input type="number" min="0" value={edit @draft.in_stock} required/>
        <small>{in_stock_hint}</small>
      </label>
      <Field label="Note" value={edit @draft.note}/>
      <footer>
        <button type="button" on.click={on.close()}>"Cancel"</button>
        <button class="primary">"Save"</button>
      </footer>
    </form>
  </dialog.Dialog>
}

// A need only gets a share under a name that's in the cupboard, so this suggests those.
view NameField(label: Str, id: HtmlName, text: Str, on.enter: Text, ...combobox.Combobox) {
  live names = Server.cupboard.names()
  live matches =
    (@names else []).filter(name => text_search.contains(spelling.key(name), spelling.key(text)))

  <div class="suggesting">
    <label for={id}>{label}</label>
    <combobox.Combobox
      id={id}
      text={text}
      options={@matches}
      no_options=""
      required
      on.input={on.enter(value)}
      on.pick={on.enter(value)}
      ...
    >
      view row(name) { {name} }
    </combobox.Combobox>
  </div>
}
