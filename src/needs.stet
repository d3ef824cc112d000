// What each filming day needs, as a teacher posts it.
import calls { Edit, Seen }
import unicode
import server/backend { Staff, Tx }
import ../share/supply { Count, Quantity, Tally }
import ./state { Need, State }

pub type NeedName = state.NeedName
pub type Note = state.Note

pub data NeedDetails { name: NeedName, wanted: Quantity, in_stock: Count = 0, note: Note = "" }

// A need as a teacher saw it when they chose to remove it.
pub data PostedNeed { key id: Text, details: NeedDetails, tally: Tally }

fn NeedDetails.new(need: Need) -> NeedDetails {
  NeedDetails { name: need.name, wanted: need.wanted, in_stock: need.in_stock, note: need.note }
}

fn NeedDetails.to_need(self, day_id: Str) -> Need {
  Need { day_id, name: @name, wanted: @wanted, in_stock: @in_stock, note: @note }
}

fn posted(db: State, id: Str, need: Need) -> PostedNeed {
  PostedNeed { id, details: NeedDetails(need), tally: supply.tally(need.wanted, need.in_stock, []) }
}

// In the order that they were posted.
export query of_day(_: Staff, db: State, day_id: Text) -> List<PostedNeed> {
  db.needs_of(day_id).map(((id, need)) => posted(db, id, need))
}

export mutation add(_: Staff, edit db: State, edit tx: Tx, day_id: Text, details: NeedDetails) {
  if db.day(day_id).is_over(tx.now) { fail calls.invalid("That filming day is over.") }
  save(edit db, tx.new_id(), details.to_need(day_id))
}

export mutation change(
  _: Staff,
  edit db: State,
  id: Text,
  details: Edit<NeedDetails>,
) -> NeedDetails {
  saved = db.need(id)
  changed = details.over(NeedDetails(saved))
  save(edit db, id, changed.to_need(saved.day_id))
  changed
}

// If clay were listed twice, a parent might promise the same block to both.
fn save(edit db: State, id: Str, need: Need) {
  key = unicode.name_key(need.name)
  is_listed = db.needs_of(need.day_id)
    .any(((other_id, other)) => other_id != id and unicode.name_key(other.name) == key)
  if is_listed {
    fail calls.invalid("That's already on this day's list.", field: "name")
  }

  db.needs.put(id, need)
}

export mutation remove(_: Staff, edit db: State, seen: Seen<PostedNeed>) {
  id = seen.value.id
  need = db.needs.get(id) else return
  seen.check_unchanged(posted(db, id, need))
  db.needs.remove(id)
}
