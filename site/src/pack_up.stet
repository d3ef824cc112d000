// Where a teacher packs up a day, sees what was put away, and can undo that.
import calls { Seen }
import icons { Icon }
import widgets/dialog
import ../../src/packing { Packing, Sheet, Undo }
import ./form_parts { DialogFooter, Field }
import ./wording { things_text }

pub view PackUp(packing: Packing) {
  // Another screen may undo this packing and pack up afresh. The dialog keeps to the one that it
  // asked about, and stays to say why that's refused.
  var asked: Undo? = none

  match packing {
    :too_early => {}
    :open(sheet) => <PackingPrompt sheet={sheet}/>
    :done(put_away, undo) => {
      <div class="card row packing">
        <p>"This day is packed up. Put away: {things_text(put_away)}."</p>
        <button class="end" on.click={@asked = undo}>
          <Icon name={icons.undo_2}/>"Undo packing up"
        </button>
      </div>
    }
  }
  if @asked is some(asked) { <UndoForm undo={asked} on.close={@asked = none}/> }
}

view UndoForm(undo: Undo, on.close) {
  live things = if undo.comes_out.is_empty() { "Nothing" } else { things_text(undo.comes_out) }

  <dialog.AlertDialog aria-label="Undo packing up?" on.close={on.close()}>
    <form
      class="undo-packing"
      on.submit={
        // allow(unchecked-edit): `undo` is as it was when the dialog opened, and no refresh changes it.
        await Server.packing.undo(Seen.of(undo))
        on.close()
      }
    >
      <hgroup>
        <h2>"Undo packing up?"</h2>
        <p>
          "{@things} will come out of the cupboard. The day can then be moved, or packed up afresh. Parents won't be emailed about it."
        </p>
      </hgroup>
      <DialogFooter accept="Undo" on.cancel={on.close()}/>
    </form>
  </dialog.AlertDialog>
}

view PackingPrompt(sheet: Sheet) {
  var is_open = false

  <div class="card row packing">
    <p>"When filming is over, pack up to keep the leftovers for another day."</p>
    <button class="end" on.click={@is_open = true}><Icon name={icons.archive}/>"Pack up"</button>
  </div>
  if @is_open { <PackingForm sheet={sheet} on.close={@is_open = false}/> }
}

table unticked_text(count: Int) -> Text {
  0    => "Every promise is ticked off."
  1    => "1 promise isn't fully ticked off, and will be under Not brought."
  else => "{count} promises aren't fully ticked off, and will be under Not brought."
}

view PackingForm(sheet: Sheet, on.close) {
  live decision = calls.deciding_on(sheet)

  <dialog.Dialog aria-label="Pack up this day" on.close={on.close()}>
    <form on.submit={await Server.packing.pack_up(@decision.seen, form)}>
      <hgroup>
        <h2>"How many are left?"</h2>
        <p>"Saving puts these in the cupboard and ends the day."</p>
        <p>"What was already at school stays outside the cupboard, so leave it out."</p>
      </hgroup>
      for row, question in sheet.questions {
        <Field
          label={question.name}
          name="left[{row}].count"
          type="number"
          min="0"
          value={question.offered}
          required
        />
      }
      <p class={if sheet.unticked > 0 { "alert warning" } else { "muted" }}>
        {unticked_text(sheet.unticked)}
      </p>
      <DialogFooter on.cancel={on.close()}/>
    </form>
  </dialog.Dialog>
}
