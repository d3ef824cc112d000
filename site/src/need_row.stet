// One need in a teacher's list for a day.
import calls
import icons { Icon }
import widgets/dialog
import ../../src/needs { PostedNeed }
import ./need_forms { NeedEditor }

pub view NeedRow(need: PostedNeed) {
  live name = need.details.name
  live decision = calls.deciding_on(need)
  var is_editing = false

  fn remove() {
    detail = "Any promises of it go too."
    if await dialog.confirm("Remove {@name}?", detail, accept: "Remove", is_destructive: true) {
      await Server.needs.remove(@decision.seen)
    }
  }

  <li class="card need" tabindex="-1">
    <div class="what">
      <h3>"{@name} × {need.details.wanted}"</h3>
      if not need.details.note.is_blank() { <p class="muted">{need.details.note}</p> }
    </div>
    <div class="tools">
      <button class="ghost icon" aria-label="Edit {@name}" on.click={@is_editing = true}>
        <Icon name={icons.pencil}/>
      </button>
      <button class="ghost icon" aria-label="Remove {@name}" on.click={await remove()}>
        <Icon name={icons.trash_2}/>
      </button>
    </div>
    if @is_editing { <NeedEditor need={need} on.close={@is_editing = false}/> }
  </li>
}
