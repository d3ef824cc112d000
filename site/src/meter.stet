// How a need stands, as a row of clay blocks and in words.
import icons { Icon }
import ../../share/supply { Status, Tally }
import ./answers { Footing, count_on, shortfall }

// Any more than this are drawn as one bar.
const max_blocks = 20

fn here_text(tally: Tally) -> Text {
  if tally.from_cupboard == 0 { return "{tally.in_hand} here" }
  "{tally.in_hand} here ({tally.from_cupboard} from the cupboard)"
}

fn outlook(tally: Tally) -> Text {
  match tally.status() {
    :short if tally.promised == 0 => "{shortfall(tally)} short."
    :short => "{shortfall(tally)} short, even if everyone remembers."
    :covered => "If one family forgot, we could be {shortfall(tally)} short."
    :safe if tally.in_hand >= tally.wanted => "All here."
    :safe => "Enough even if any one family forgets."
  }
}

pub view Meter(tally: Tally) {
  live footings = Footing.all.filter(footing => count_on(tally, footing) > 0)
  live description =
    @footings.map(footing => "{footing.label}: {count_on(tally, footing)}").join(". ")

  <div class="gauge">
    <div class="blocks" role="img" aria-label={@description}>
      for footing in @footings key footing {
        count = count_on(tally, footing)
        if tally.wanted <= max_blocks {
          for i in 0..count key i { <i class="block {footing.name}"></i> }
        } else {
          <i class="block {footing.name}" style.flex-grow="{count}"></i>
        }
      }
    </div>
    <p class="figures muted">"{here_text(tally)} · {tally.promised} promised"</p>
    <p class="outlook">{outlook(tally)}</p>
  </div>
}

pub view MeterKey() {
  <ul class="key muted" aria-label="What the blocks mean">
    for footing in Footing.all {
      <li><i class="block {footing.name}"></i>{footing.label}</li>
    }
  </ul>
}

pub view Stamp(status: Status) {
  <span class="stamp is-{status.name}">
    match status {
      :short => { <Icon name={icons.circle_alert}/> "Short" }
      :covered => { <Icon name={icons.shield_half}/> "Covered" }
      :safe => { <Icon name={icons.shield_check}/> "Safe" }
    }
  </span>
}
