// Earlier releases took more spellings for different names than `spelling.key` does. The first
// start on their data makes those one.
import unicode
import server/rules
import ../share/spelling
import ../share/supply { Quantity }
import ./facts
import ./shares
import ./state { database, FamilyName, State, Thing }
import ./tallies

// Call this before the server takes any request.
pub fn respell_once() {
  if database.state().is_respelled { return }
  database.change(rules.no_caller(), (db, tx) => respell(edit db, tx.now))
}

fn respell(edit db: State, now: Moment) {
  if db.is_respelled { return }
  catch_up_by_earlier_keys(edit db, now)
  merge_things(edit db)
  merge_families(edit db)
  db.is_respelled = true
}

// Each family gets the first of its spellings.
fn merge_families(edit db: State) {
  claim identical(db, State { ..old db, families: db.families })

  // Nobody joins or leaves a family, and no family is left with two spellings.
  claim every id: Text {
    db.families.row(id).map(spelling.key) == (old db).families.row(id).map(spelling.key)
  }

  claim every _, one in db.families.contents() {
    every _, other in db.families.contents() {
      one == other or spelling.key(one) != spelling.key(other)
    }
  }

  var usual = Map<Text, FamilyName>()
  everyone = db.families.all().to_list()
  for done, (id, name) in everyone {
    invariant every key, it in usual { spelling.key(it) == key }
    invariant every i in 0..everyone.size {
      (other_id, was) = everyone[i]
      if i < done {
        usual.get(spelling.key(was)) is some(it) and db.families.row(other_id) == it
      } else {
        db.families.row(other_id) == was
      }
    }

    invariant every other: Text {
      (db.families.row(other) is none) == ((old db).families.row(other) is none)
    }

    key = spelling.key(name)
    first = usual.get(key) else name
    usual[key] = first
    if first != name { db.families.put(id, first) }
  }
}

fn merge_things(edit db: State) {
  claim identical(db, State { ..old db, cupboard: db.cupboard })
  claim every name: Text {
    db.count_of(name)
      == min(999, facts.amount_in((old db).cupboard.entries().map(row => row.1), name))
  }

  things = db.cupboard.all().to_list().map(row => row.1)
  db.cupboard.clear()
  for done, thing in things {
    invariant every name: Text {
      db.count_of(name) == min(999, facts.amount_in(things[..done], name))
    }

    key = spelling.key(thing.name)
    listed = db.cupboard.get(key) else Thing { ..thing, count: 0 }
    db.cupboard.put(key, listed.plus(thing.count))
  }
}

// A day that has started takes the shares that it had then. `shares.catch_up` would also give it
// things that only have its needs' names now.
fn catch_up_by_earlier_keys(edit db: State, now: Moment) {
  claim shares.changes_only_cupboard(old db, db)

  day_ids = shares.days_behind(db, now)
  for (id, need) in shares.needs_in_line(db) {
    if not day_ids.has(need.day_id) { continue }
    key = earlier_key(need.name)
    thing = db.cupboard.get(key) else continue
    share = Quantity.of(min(thing.count, need.wanted - tallies.here_without_share(db, id, need)))
      else continue
    db.cupboard.put(key, Thing { ..thing, count: thing.count - share })
    db.taken.put(id, share)
  }

  for day_id in day_ids { db.stages.put(day_id, :started) }
}

// This is how those releases filed the cupboard, so it mustn't follow `spelling.key`.
fn earlier_key(name: Str) -> Text {
  var plain = ""
  for c in name.chars {
    if not unicode.is_default_ignorable(c) { plain.push_char(earlier_plainest(c)) }
  }

  unicode.words(unicode.name_key(plain)).join(" ").replace("ı", "i").replace("i\u{307}", "i")
}

table earlier_plainest(c: Char) -> Char {
  '‘' or '’' or 'ʼ' or '`' or '´'       => '\''
  '“' or '”'                            => '"'
  '\u{2010}'..='\u{2015}' or '\u{2212}' => '-'
  else                                  => c
}
