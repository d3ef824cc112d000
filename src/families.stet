// Who is in which family. A family is just a name that a teacher has given to one or more people.
import calls { Seen }
import server/backend { Staff, Tx }
import ../share/spelling
import ./access
import ./emails/moves
import ./state { State }

pub type FamilyName = state.FamilyName

pub data Placement { person_id: Text, family: FamilyName? }

// With no family, the person can't see the board, and what they've yet to bring isn't counted.
export mutation move(
  staff: Staff,
  edit db: State,
  edit tx: Tx,
  seen: Seen<Placement>,
  family: FamilyName?,
) {
  person_id = seen.value.person_id
  seen.check_unchanged(Placement { person_id, family: db.families.get(person_id) })
  match family {
    some(name) => place(staff, edit db, edit tx, person_id, name)
    none => db.families.remove(person_id)
  }
}

pub fn place(staff: Staff, edit db: State, edit tx: Tx, person_id: Str, family: FamilyName) {
  account = tx.members.get(person_id) else fail calls.not_found("That person is no longer here.")
  if account.disabled {
    fail calls.invalid("That account is disabled. Enable it first.")
  }

  // Leaving first lets a teacher correct the capitals of a family of one.
  db.families.remove(person_id)
  db.families.put(person_id, usual_spelling(db, family))
  prove db.has_usual_spelling(person_id)
  moves.announce_missed(db, edit tx, access.teacher(db, staff).reader_for(person_id))
}

// If "okafor" and "Okafor" were two families, they could seem to back each other up.
fn usual_spelling(db: State, typed: FamilyName) -> FamilyName {
  claim spelling.key(result) == spelling.key(typed)
  claim (any _, other in db.families.contents() { other == result })
    or every _, other in db.families.contents() { spelling.key(other) != spelling.key(typed) }

  key = spelling.key(typed)
  db.families.all().values().first_where(family => spelling.key(family) == key) else typed
}
