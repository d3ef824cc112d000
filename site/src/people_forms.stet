// The dialogs in which a teacher invites someone, or puts them in a family.
import calls
import text_search
import widgets/combobox
import widgets/dialog
import widgets/toasts
import ../../share/spelling
import ../../src/families { Placement }
import ../../src/people { Person }
import ./form_parts { DialogFooter, Field }

pub view InviteDialog(everyone: [Person], on.close) {
  <dialog.Dialog aria-label="Invite someone" on.close={on.close()}>
    // allow(unchecked-edit): Every field starts blank.
    <form
      on.submit={
        await Server.people.invite(form)
        toasts.show("The invitation is on its way.", kind: :success)
        on.close()
      }
    >
      <h2>"Invite someone"</h2>
      <Field label="Their name" name="name" required autocomplete="off" autofocus/>
      <Field label="Their email" name="email" type="email" required autocomplete="off"/>
      <FamilyField saved="" others={everyone}/>
      <label>
        "Their role"
        <select name="role">
          <option value="parent">"Parent"</option>
          <option value="teacher">"Teacher, who sees every family's promises"</option>
        </select>
      </label>
      <DialogFooter accept="Invite" on.cancel={on.close()}/>
    </form>
  </dialog.Dialog>
}

pub view FamilyDialog(person: Person, everyone: [Person], on.close) {
  live decision = calls.deciding_on(Placement { person_id: person.id, family: person.family })

  <dialog.Dialog aria-label="Choose a family" on.close={on.close()}>
    <form
      on.submit={
        await Server.families.move(@decision.seen, form)
        on.close()
      }
    >
      <hgroup><h2>"{person.name}'s family"</h2><p>{person.email}</p></hgroup>
      <FamilyField
        saved={person.family else ""}
        others={everyone.filter(it => it.id != person.id)}
      />
      <DialogFooter on.cancel={on.close()}/>
    </form>
  </dialog.Dialog>
}

// The hint says who else is in the family, so that a slip of the keys doesn't split one unnoticed.
view FamilyField(saved: Str, others: [Person]) {
  var typed = Text(saved)
  live known = Set.of(others.filter_map(person => person.family))
  live matches = @known.keys().filter(family => text_search.contains(family, @typed)).sorted()
  live relatives = others
    .filter(person => person.family.map(spelling.key) == spelling.key(@typed))
    .map(person => person.name)

  <div class="family-field">
    <label for="family">"Family"</label>
    <combobox.Combobox
      id="family"
      name="family"
      text={@typed}
      options={@matches}
      no_options=""
      on.input={@typed = value}
      on.pick={@typed = value}
    >
      view row(family) { {family} }
    </combobox.Combobox>
    <small class="muted" role="status">
      if @typed.is_blank() {
        "A parent with no family can't see the board."
      } else if @relatives.is_empty() {
        "Nobody else is in this family."
      } else {
        "Their promises will count as one with those of {@relatives.join(" and ")}."
      }
    </small>
  </div>
}
