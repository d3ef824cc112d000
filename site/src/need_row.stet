// One need in a teacher's list for a day.
import calls
import icons { Icon }
import widgets/dialog
import ../../src/arrivals { Line }
import ../../src/needs { PostedNeed }
import ./answers
import ./meter { Meter, Stamp }
import ./need_forms { NeedEditor }
import ./wording { removal_text }

// `lines` has this need's promises.
pub view NeedRow(need: PostedNeed, lines: [Line]) {
  live name = need.details.name
  live decision = calls.deciding_on(need)
  live families = answers.relied_on(need, lines)
  var is_editing = false

  fn remove() {
    var detail = Text(removal_text(need.has_started))
    if not lines.is_empty() {
      detail = "That removes {lines.size.with_noun("promise", "promises")} too, and parents won't be emailed about it. {detail}"
    }

    if await dialog.confirm("Remove {@name}?", detail, accept: "Remove", is_destructive: true) {
      await Server.needs.remove(@decision.seen)
    }
  }

  <li class="card need" tabindex="-1">
    <div class="what">
      <h3>"{@name} × {need.details.wanted}"</h3>
      if not need.details.note.is_blank() { <p class="muted">{need.details.note}</p> }
      if not @families.is_empty() { <p class="rests-on">"Rests on: {@families.join(", ")}"</p> }
    </div>
    <Meter tally={need.tally}/>
    <Stamp status={need.tally.status()}/>
    <div class="tools">
      <button class="ghost icon" aria-label="Edit {@name}" on.click={@is_editing = true}>
        <Icon name={icons.pencil}/>
      </button>
      <button class="ghost icon" aria-label="Remove {@name}" on.click={await remove()}>
        <Icon name={icons.trash_2}/>
      </button>
    </div>
    if @is_editing { <NeedEditor need={need} on.close={@is_editing = false}/> }
  </li>
}
