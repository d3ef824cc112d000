// The club's cupboard, as a teacher keeps it.
import calls { Edit, Seen }
import fields
import time
import extra/text_order
import server/backend { Now, Staff }
import ../share/spelling
import ../share/supply { Count }
import ./shares
import ./state { State, Thing }

pub type ThingName = state.ThingName

// So many of a thing that are set aside for one need.
pub data Share { day_id: Text, date: time.Date, count: Count }

// `set_aside` has the soonest day first.
pub data Shelf { key id: Text, name: Text, count: Count, set_aside: List<Share>, free: Count }
pub Shelf is fields.Fields

// In alphabetical order.
export query shelves(_: Staff, db: State, now: Now) -> List<Shelf> {
  shelves_of(shares.caught_up(copy db, now)).sorted_by(it => text_order.sort_key(it.id))
}

// In alphabetical order.
export query names(_: Staff, db: State) -> List<Text> {
  db.cupboard.all()
    .to_list()
    .sorted_by(((id, _)) => text_order.sort_key(id))
    .map(((_, thing)) => Text(thing.name))
}

fn shelves_of(db: State) -> List<Shelf> {
  shared = shares.share_out(db)
  var by_thing = Map<Text, List<Share>>()
  for (id, need) in shares.needs_in_line(db) {
    count = shared.of(db, id, need)
    if count == 0 { continue }
    share = Share { day_id: need.day_id, date: db.day(need.day_id).date, count }
    by_thing.get_or_insert(spelling.key(need.name), []).push(share)
  }

  db.cupboard.all().to_list().map(((id, thing)) => {
    set_aside = by_thing.get(id) else []
    free = thing.count - set_aside.sum(share => Int(share.count))
    Shelf { id, name: thing.name, count: thing.count, set_aside, free }
  })
}

export mutation add(_: Staff, edit db: State, now: Now, name: ThingName, count: Count) {
  shares.catch_up(edit db, now)
  id = spelling.key(name)
  if db.cupboard.has(id) {
    fail calls.invalid("That's already in the cupboard. Recount it instead.", field: "name")
  }

  db.cupboard.insert(id, Thing { name, count })
}

export mutation recount(_: Staff, edit db: State, now: Now, id: Text, count: Edit<Count>) -> Count {
  shares.catch_up(edit db, now)
  saved = db.cupboard.get(id) else fail calls.not_found("That's no longer in the cupboard.")
  counted = count.over(saved.count)
  db.cupboard.put(id, Thing { ..saved, count: counted })
  counted
}

export mutation remove(_: Staff, edit db: State, now: Now, seen: Seen<Shelf>) {
  shares.catch_up(edit db, now)
  shelf = shelves_of(db).first_where(it => it.id == seen.value.id) else return
  seen.check_unchanged(shelf)
  db.cupboard.remove(shelf.id)
}
