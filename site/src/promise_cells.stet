// The parts that a teacher's two tables of promises have in common: a day's, and Not brought.
import calls
import icons { Icon }
import widgets/dialog
import widgets/menus
import ../../share/supply { Count }
import ../../src/arrivals { Line }
import ./form_parts { DialogFooter, Field }

pub fn line_id(line: Line) -> Text { "{line.ticket.need_id} {line.ticket.parent_id}" }

pub view WhoCell(line: Line) {
  <div class="who">
    <strong>{line.family else "No family now"}</strong>
    <small class="muted">{line.parent}</small>
  </div>
}

pub view TickButtons(line: Line) {
  live progress = line.ticket.progress
  live what = "{line.supply} from {line.parent}"
  live decision = calls.deciding_on(line.ticket)
  live is_complete = @progress.arrived >= @progress.promised
  var is_counting = false

  fn tick_off(count: Count, is_missed: Bool) {
    await Server.arrivals.tick_off(@decision.seen, count, is_missed)
  }

  <div class="tick-buttons">
    if not @is_complete {
      <button
        class="small"
        aria-label="Tick off {@what}"
        on.click={await tick_off(@progress.promised, is_missed: false)}
      >
        <Icon name={icons.check}/>
        "Tick off"
      </button>
    }
    <menus.Menu class="ghost icon" aria-label="More for {@what}">
      view label() { <Icon name={icons.ellipsis}/> }
      <menus.MenuItem on.click={@is_counting = true}>"A different number arrived…"</menus.MenuItem>
      if not @is_complete and not @progress.is_missed {
        <menus.MenuItem on.click={await tick_off(@progress.arrived, is_missed: true)}>
          if @progress.arrived == 0 { "It isn't coming" } else { "The rest isn't coming" }
        </menus.MenuItem>
      }
      if @progress.is_missed {
        <menus.MenuItem on.click={await tick_off(@progress.arrived, is_missed: false)}>
          "It's coming after all"
        </menus.MenuItem>
      }
      if @progress.arrived > 0 {
        <menus.MenuItem on.click={await tick_off(0, @progress.is_missed)}>"Untick"</menus.MenuItem>
      }
    </menus.Menu>
  </div>
  if @is_counting {
    <dialog.Dialog aria-label="Count what arrived" on.close={@is_counting = false}>
      <form
        on.submit={
          await Server.arrivals.tick_off(@decision.seen, form)
          @is_counting = false
        }
      >
        <hgroup>
          <h2>{@what}</h2>
          <p>"{@progress.promised} promised, and {@progress.arrived} ticked off so far."</p>
        </hgroup>
        <Field
          label="How many have arrived in all?"
          name="count"
          type="number"
          min="0"
          required
          autofocus
        />
        <label>
          <input type="checkbox" name="is_missed" checked={@progress.is_missed}/>
          "No more are coming"
        </label>
        <DialogFooter on.cancel={@is_counting = false}/>
      </form>
    </dialog.Dialog>
  }
}
