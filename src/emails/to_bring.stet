// Who has something left to bring on a day, and what. This is all that an email shows of promises.
import server/private_rows { Reader }
import ../facts
import ../state { PromiseKey, State }

// Each need's name, and how many of it to bring.
pub type Items = List<(Text, Int)>

pub fn list(db: State, day_id: Str, parent: Reader, is_day_over: Bool) -> Items {
  // It has all that the board expects of this parent for the day, and nothing of anyone else's.
  claim result
    == db.needs_of(day_id)
      .map(((id, need)) => (need.name, facts.outstanding(db, (id, parent.owner), not is_day_over)))
      .filter(((_, count)) => count > 0)

  if not db.families.has(parent.owner) { return [] }
  lines = db.needs_of(day_id)
    .map(((id, need)) => (Text(need.name), Int(db.progress(parent, id).to_come(is_day_over))))
  prove identical(
    lines,
    db.needs_of(day_id)
      .map(((id, need)) => (need.name, facts.outstanding(db, (id, parent.owner), not is_day_over))),
  )
  lines.filter(((_, count)) => count > 0)
}

pub fn is_counted_on(db: State, day_id: Str, parent: Reader) -> Bool {
  not list(db, day_id, parent, is_day_over: false).is_empty()
}

// Everyone who has a promise for the day, whatever has become of it.
pub fn promisers(db: State, day_id: Str) -> Set<Text> {
  claim every key: PromiseKey {
    if db.needs.row(key.0)?.day_id == day_id and db.promises.row(key) is not none {
      result.has(key.1)
    }
  }

  needs = db.needs_of(day_id)
  var promises = List<PromiseKey>()
  for done, (need_id, _) in needs {
    invariant every i in 0..done {
      every key: PromiseKey {
        if key.0 == needs[i].0 and db.promises.row(key) is not none { promises.has(key) }
      }
    }

    promises.append(db.promises_of(need_id))
  }

  Set.of(promises.map(key => key.1))
}
