// The club's cupboard, as a teacher keeps it.
import calls { Edit, Seen }
import fields
import extra/text_order
import server/backend { Now, Staff }
import ../share/spelling
import ../share/supply { Count }
import ./shares
import ./state { State, Thing }

pub type ThingName = state.ThingName

pub data Shelf { key id: Text, name: Text, count: Count }
pub Shelf is fields.Fields

// In alphabetical order.
export query shelves(_: Staff, db: State, now: Now) -> List<Shelf> {
  shares.caught_up(copy db, now).cupboard
    .all()
    .to_list()
    .map(((id, thing)) => shelf(id, thing))
    .sorted_by(it => text_order.sort_key(it.id))
}

fn shelf(id: Str, thing: Thing) -> Shelf { Shelf { id, name: thing.name, count: thing.count } }

export mutation add(_: Staff, edit db: State, now: Now, name: ThingName, count: Count) {
  shares.catch_up(edit db, now)
  id = spelling.key(name)
  if db.cupboard.has(id) {
    fail calls.invalid("That's already in the cupboard. Recount it instead.", field: "name")
  }

  db.cupboard.insert(id, Thing { name, count })
}

export mutation recount(_: Staff, edit db: State, now: Now, id: Text, count: Edit<Count>) -> Count {
  shares.catch_up(edit db, now)
  saved = db.cupboard.get(id) else fail calls.not_found("That's no longer in the cupboard.")
  counted = count.over(saved.count)
  db.cupboard.put(id, Thing { ..saved, count: counted })
  counted
}

export mutation remove(_: Staff, edit db: State, now: Now, seen: Seen<Shelf>) {
  shares.catch_up(edit db, now)
  id = seen.value.id
  thing = db.cupboard.get(id) else return
  seen.check_unchanged(shelf(id, thing))
  db.cupboard.remove(id)
}
