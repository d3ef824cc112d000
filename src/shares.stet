// Shares out the cupboard among the needs. No share is saved until it leaves the cupboard, so each
// follows every change at once.
import ../share/spelling
import ../share/supply { Count, Quantity }
import ./facts
import ./state { Day, Need, State, Thing, ThingName }
import ./tallies

// The shares that are still in the cupboard, by need id.
pub type Shares { by_need: Map<Text, Count> }

pub fn Shares.of(self, db: State, need_id: Str, need: Need) -> Count {
  if db.stages.has(need.day_id) {
    db.taken.get(need_id) else 0
  } else {
    @by_need.get(need_id) else 0
  }
}

pub spec fn Shares.are_true(self, db: State) -> Bool {
  every id: Text {
    if db.needs.row(id) is some(need) { @of(db, id, need) == facts.cupboard_share(db, id, need) }
  }
}

pub fn share_out(db: State) -> Shares {
  claim result.are_true(db)

  var by_need = Map<Text, Count>(), left = Map<Text, Count>()
  if db.cupboard.size() == 0 { return Shares { by_need } }
  for (id, need) in waiting(db) {
    name = spelling.key(need.name)
    free = left.get(name) else db.count_of(name)
    if free == 0 { continue }
    share = min(free, max(0, need.wanted - tallies.brought(db, id, need)))
    by_need[id] = share
    left[name] = free - share
  }

  Shares { by_need }
}

// The needs whose shares are still in the cupboard. The soonest start comes first, and then the day
// that was posted first.
pub fn waiting(db: State) -> List<(Text, Need)> {
  db.days.all()
    .to_list()
    .filter(((id, _)) => not db.stages.has(id))
    .sorted_by(((id, day)) => (day.starts_at, id[..]))
    .flat_map(((id, _)) => db.needs_of(id))
}

// ## Leaving the cupboard, and going back in

// Nothing has to run at a day's start, since it's first in line by then, and time alone changes no
// share. But call this before any change to days, needs, arrivals or the cupboard.
pub fn catch_up(edit db: State, now: Moment) {
  started =
    db.days.all().to_list().filter(((id, day)) => day.has_started(now) and not db.stages.has(id))
  if not started.is_empty() { hand_over(edit db, started.map(((id, _)) => id)) }
}

// The same for a query, which saves nothing.
pub fn caught_up(take db: State, now: Moment) -> State {
  catch_up(edit db, now)
  db
}

// Call this before saving a day with a new start, so that it takes its shares as they stood.
pub fn reschedule(edit db: State, day_id: Text, day: Day, now: Moment) {
  match (db.stages.has(day_id), day.has_started(now)) {
    (false, true) => hand_over(edit db, [day_id])
    (true, false) => give_back(edit db, day_id)
    else => {}
  }
}

fn hand_over(edit db: State, day_ids: [Text]) {
  shared = share_out(db)
  for (id, need) in day_ids.flat_map(day_id => db.needs_of(day_id)) {
    share = Quantity.of(shared.of(db, id, need)) else continue
    _ = db.cupboard.update(spelling.key(need.name), thing => { thing.count -= share })
    db.taken.put(id, share)
  }

  for day_id in day_ids { db.stages.put(day_id, :started) }
}

fn give_back(edit db: State, day_id: Str) {
  for (id, need) in db.needs_of(day_id) {
    put_in(edit db, need.name, db.taken.get(id) else 0)
    db.taken.remove(id)
  }

  db.stages.remove(day_id)
}

// A new name gets an entry, unless there's nothing to put in.
pub fn put_in(edit db: State, name: ThingName, more: Size) {
  if more == 0 { return }
  id = spelling.key(name)
  thing = db.cupboard.get(id) else Thing { name, count: 0 }
  db.cupboard.put(id, Thing { ..thing, count: min(999, thing.count + more) })
}
