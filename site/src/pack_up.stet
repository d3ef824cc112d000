// Where a teacher packs up a day, and then sees what was put away.
import calls
import icons { Icon }
import widgets/dialog
import ../../src/packing { Amount, Packing, Sheet }
import ./layout { Field }

// Gives text such as "Clay × 6, Wire × 2", or "nothing".
pub fn amounts_text(amounts: [Amount]) -> Text {
  if amounts.is_empty() { return "nothing" }
  amounts.map(amount => "{amount.name} × {amount.count}").join(", ")
}

pub view PackUp(packing: Packing) {
  match packing {
    :too_early => {}
    :open(sheet) => <Reminder sheet={sheet}/>
    :done(put_away, _) => {
      <p class="card packing">"This day is packed up. Put away: {amounts_text(put_away)}."</p>
    }
  }
}

view Reminder(sheet: Sheet) {
  var is_open = false

  <div class="card row packing">
    <p>"When filming is over, pack up to keep the leftovers for another day."</p>
    <button class="end" on.click={@is_open = true}><Icon name={icons.archive}/>"Pack up"</button>
  </div>
  if @is_open { <PackingForm sheet={sheet} on.close={@is_open = false}/> }
}

table unticked_text(count: Int) -> Text {
  0    => "Every promise is ticked off."
  1    => "1 promise isn't fully ticked off, and will be under Not brought."
  else => "{count} promises aren't fully ticked off, and will be under Not brought."
}

view PackingForm(sheet: Sheet, on.close) {
  live decision = calls.deciding_on(sheet)

  <dialog.Dialog aria-label="Pack up this day" on.close={on.close()}>
    <form on.submit={await Server.packing.pack_up(@decision.seen, form)}>
      <hgroup>
        <h2>"How many are left?"</h2>
        <p>
          "Saving puts these in the cupboard and ends the day. It can't be packed up again, or moved."
        </p>
      </hgroup>
      for row, question in sheet.questions {
        <Field
          label={question.name}
          name="left[{row}].count"
          type="number"
          min="0"
          value={question.offered}
          required
        />
      }
      <p class={if sheet.unticked > 0 { "alert warning" } else { "muted" }}>
        {unticked_text(sheet.unticked)}
      </p>
      <footer>
        <button type="button" on.click={on.close()}>"Cancel"</button>
        <button class="primary">"Save"</button>
      </footer>
    </form>
  </dialog.Dialog>
}
