// Shares out the cupboard among the needs. No share is saved, so each follows every change at once.
import ../share/spelling
import ../share/supply { Count }
import ./facts
import ./state { Need, State }
import ./tallies

// Each need's share, by its id. A need that isn't here has none.
pub type Shares { by_need: Map<Text, Count> }

pub fn Shares.of(self, need_id: Str) -> Count { @by_need.get(need_id) else 0 }

pub spec fn Shares.are_true(self, db: State) -> Bool {
  every id: Text {
    if db.needs.row(id) is some(need) { @of(id) == facts.cupboard_share(db, id, need) }
  }
}

pub fn share_out(db: State) -> Shares {
  claim result.are_true(db)

  var by_need = Map<Text, Count>(), left = Map<Text, Count>()
  for (id, need) in waiting(db) {
    name = spelling.key(need.name)
    free = left.get(name) else db.count_of(name)
    if free == 0 { continue }
    share = min(free, max(0, need.wanted - tallies.brought(db, id, need)))
    by_need[id] = share
    left[name] = free - share
  }

  Shares { by_need }
}

// The soonest start comes first, and then the day that was posted first.
fn waiting(db: State) -> List<(Text, Need)> {
  db.days.all()
    .to_list()
    .sorted_by(((id, day)) => (day.starts_at, id[..]))
    .flat_map(((id, _)) => db.needs_of(id))
}
