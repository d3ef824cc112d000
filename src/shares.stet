// Shares out the cupboard among the needs. No share is saved until it leaves the cupboard, so each
// follows every change at once.
import ../share/spelling
import ../share/supply { Count, Quantity }
import ./facts
import ./state { Day, Need, State, Thing, ThingName }
import ./sums
import ./tallies

// The shares that are still in the cupboard, by need id.
pub type Shares { by_need: Map<Text, Count> }

pub fn Shares.of(self, db: State, need_id: Str, need: Need) -> Count {
  if db.has_taken_shares(need.day_id) {
    db.taken.get(need_id) else 0
  } else {
    @by_need.get(need_id) else 0
  }
}

pub spec fn Shares.are_true(self, db: State) -> Bool {
  every id: Text {
    if db.needs.row(id) is some(need) { @of(db, id, need) == facts.cupboard_share(db, id, need) }
  }
}

pub fn share_out(db: State) -> Shares {
  claim result.are_true(db)

  var by_need = Map<Text, Count>(), left = Map<Text, Count>()
  if db.cupboard.size() == 0 { return Shares { by_need } }
  line = needs_in_line(db)
  for done, (id, need) in line {
    invariant every name: Text {
      (left.get(name) else db.count_of(name))
        == max(0, db.count_of(name) - asked(db, line[..done], name))
    }

    invariant every i in 0..done {
      (by_need.get(line[i].0) else 0) == facts.cupboard_share(db, line[i].0, line[i].1)
    }

    invariant every other: Text {
      if by_need.has(other) {
        any i in 0..done { line[i].0 == other }
      }
    }

    name = spelling.key(need.name)
    proof share_in_line(db, line, done, id, need, name)
    free = left.get(name) else db.count_of(name)
    if free == 0 { continue }
    share = min(free, max(0, need.wanted - tallies.here_without_share(db, id, need)))
    by_need[id] = share
    left[name] = free - share
  }

  Shares { by_need }
}

// The needs whose shares are still in the cupboard. The soonest start comes first, and then the day
// that was posted first.
pub fn needs_in_line(db: State) -> List<(Text, Need)> {
  claim is_line(db, result)

  days = db.days_in_order().filter(((id, _)) => not db.has_taken_shares(id))
  var needs = List<(Text, Need)>()
  for done, (day_id, _) in days {
    invariant every (id, need) in needs {
      identical(db.needs.row(id), some(need)) and any i in 0..done { days[i].0 == need.day_id }
    }

    invariant needs.all_distinct(it => it.0)
    invariant every i in 0..done {
      every id: Text {
        if db.needs.row(id)?.day_id == days[i].0 {
          any it in needs { it.0 == id }
        }
      }
    }

    needs.append(db.needs_of(day_id))
  }

  needs.sorted_by(((id, need)) => turn(db, id, need))
}

fn turn(db: State, need_id: Text, need: Need) -> (Moment, Text, Text) {
  day = db.days.get(need.day_id) else panic("every need is for a filming day")
  (day.starts_at, need.day_id, need_id)
}

// ## Leaving the cupboard, and going back in

pub spec fn changes_only_cupboard(before: State, after: State) -> Bool {
  identical(after, State {
    ..before,
    cupboard: after.cupboard,
    stages: after.stages,
    taken: after.taken,
  })
}

// Nothing has to run at a day's start, since it's first in line by then, and time alone changes no
// share. But call this before any change to days, needs, arrivals or the cupboard.
pub fn catch_up(edit db: State, now: Moment) {
  claim changes_only_cupboard(old db, db)
  claim if facts.is_caught_up(old db, now) { identical(db, old db) }
  claim facts.is_caught_up(db, now)
  claim every id: Text {
    if (old db).stages.row(id) is not none or facts.is_open(db, id, now) {
      identical(db.stages.row(id), (old db).stages.row(id))
    }
  }

  day_ids = days_behind(db, now)
  if not day_ids.is_empty() { hand_over(edit db, day_ids) }
}

// The days that have started, and have yet to take their shares.
pub fn days_behind(db: State, now: Moment) -> Set<Text> {
  Set.of(
    db.days.all()
      .to_list()
      .filter(((id, day)) => day.has_started(now) and not db.has_taken_shares(id))
      .map(((id, _)) => id)
  )
}

// The same for a query, which saves nothing.
pub fn caught_up(take db: State, now: Moment) -> State {
  catch_up(edit db, now)
  db
}

// Call this before saving a day with a new start, so that it takes its shares as they stood.
pub fn reschedule(edit db: State, day_id: Text, day: Day, now: Moment) {
  claim changes_only_cupboard(old db, db)

  match (db.has_taken_shares(day_id), day.has_started(now)) {
    (false, true) => hand_over(edit db, Set.of([day_id]))
    (true, false) => give_back(edit db, day_id)
    else => {}
  }
}

fn hand_over(edit db: State, day_ids: Set<Text>) {
  spec before = old db

  // Each of these days' needs takes just its share, and each count drops by just what was taken.
  claim every id: Text {
    if before.needs.row(id) is some(need) {
      share = leaving(before, day_ids, id, need, facts.thing_for(need))
      if share > 0 { db.taken.row(id) == share } else { db.taken.row(id) == before.taken.row(id) }
    }
  }

  claim every name: Text {
    db.count_of(name)
      == before.count_of(name)
        - before.needs.entries().sum(((id, need)) => leaving(before, day_ids, id, need, name))
  }

  claim changes_only_cupboard(before, db)
  claim every id: Text {
    if day_ids.has(id) {
      db.stages.row(id) is some(:started)
    } else {
      identical(db.stages.row(id), before.stages.row(id))
    }
  }

  (shared, line) = (share_out(db), needs_in_line(db))
  for done, (id, need) in line {
    invariant identical(db, State { ..before, cupboard: db.cupboard, taken: db.taken })
    invariant every i in 0..line.size {
      share = leaving(before, day_ids, line[i].0, line[i].1, facts.thing_for(line[i].1))
      if i < done and share > 0 {
        db.taken.row(line[i].0) == share
      } else {
        db.taken.row(line[i].0) == before.taken.row(line[i].0)
      }
    }

    invariant every other: Text {
      db.taken.row(other) == before.taken.row(other) or any it in line { it.0 == other }
    }

    invariant every name: Text {
      db.count_of(name)
        == before.count_of(name)
          - line[..done].sum(((other_id, other)) => leaving(before, day_ids, other_id, other, name))
    }

    prove shared.of(db, id, need) == facts.cupboard_share(before, id, need)
    if not day_ids.has(need.day_id) { continue }
    share = Quantity.of(shared.of(db, id, need)) else continue
    key = spelling.key(need.name)
    thing = db.cupboard.get(key) else panic("a share is of a thing in the cupboard")
    db.cupboard.put(key, Thing { ..thing, count: thing.count - share })
    db.taken.put(id, share)
  }

  prove every name: Text {
    line.sum(((id, need)) => leaving(before, day_ids, id, need, name))
      == before.needs.entries().sum(((id, need)) => leaving(before, day_ids, id, need, name))
  } by {
    sums.agree(
      line,
      ((id, need)) => leaving(before, day_ids, id, need, name),
      before.needs.entries(),
      ((id, need)) => leaving(before, day_ids, id, need, name),
    )
  }

  for day_id in day_ids { db.stages.put(day_id, :started) }
}

// How many of one thing leave with a need, if these days take their shares.
spec fn leaving(db: State, day_ids: Set<Text>, need_id: Text, need: Need, name: Text) -> Int {
  if day_ids.has(need.day_id) { facts.share_of_thing(db, need_id, need, name) } else { 0 }
}

fn give_back(edit db: State, day_id: Str) {
  for (id, need) in db.needs_of(day_id) {
    _ = put_in(edit db, need.name, db.taken.get(id) else 0)
    db.taken.remove(id)
  }

  db.stages.remove(day_id)
}

// A new name gets an entry, unless there's nothing to put in. Returns how many fitted.
pub fn put_in(edit db: State, name: ThingName, more: Size) -> Count {
  spec key = spelling.key(name)
  claim identical(db, State { ..old db, cupboard: db.cupboard })
    and db.cupboard.differs_only_at((old db).cupboard, key)
  claim db.count_of(key) == min(999, (old db).count_of(key) + more)
  claim result == db.count_of(key) - (old db).count_of(key)
  claim (db.cupboard.row(key) is none) == ((old db).cupboard.row(key) is none and more == 0)

  if more == 0 { return 0 }
  id = spelling.key(name)
  thing = db.cupboard.get(id) else Thing { name, count: 0 }
  fuller = thing.plus(more)
  db.cupboard.put(id, fuller)
  fuller.count - thing.count
}

// ## Proofs about the line

// Whether these are just the needs that are in line, each in its turn.
spec fn is_line(db: State, line: [(Text, Need)]) -> Bool {
  (every (id, need) in line {
    identical(db.needs.row(id), some(need)) and facts.is_in_line(db, need)
  })
    and (every id: Text {
      if db.needs.row(id) is some(need) and facts.is_in_line(db, need) {
        any it in line { it.0 == id }
      }
    })
    and line.strictly_sorted((a, b) => facts.turn(db, a.0, a.1) < facts.turn(db, b.0, b.1))
}

// How many of one thing these needs lack.
spec fn asked(db: State, needs: [(Text, Need)], name: Text) -> Int {
  opaque

  claim result >= 0

  needs.sum(((id, need)) => lack_of(db, id, need, name))
}

// How many of one thing are set aside for these needs.
spec fn given(db: State, needs: [(Text, Need)], name: Text) -> Int {
  opaque

  claim result >= 0

  needs.sum(((id, need)) => facts.share_of_thing(db, id, need, name))
}

spec fn lack_of(db: State, need_id: Text, need: Need, name: Text) -> Int {
  if facts.thing_for(need) == name { facts.lack(db, need_id, need) } else { 0 }
}

// The needs that are ahead of one are those before it in the line.
proof fn share_in_line(db: State, line: [(Text, Need)], at: Int, id: Text, need: Need, name: Text) {
  require is_line(db, line), 0 <= at < line.size, identical(line[at], (id, need))
  require facts.thing_for(need) == name

  claim facts.cupboard_share(db, id, need)
    == min(facts.lack(db, id, need), max(0, db.count_of(name) - asked(db, line[..at], name)))

  sums.agree(
    line[..at],
    ((other_id, other)) => lack_of(db, other_id, other, name),
    db.needs.entries(),
    ((other_id, other)) => facts.asks_first(db, other_id, other, id, need),
  )
}

// Rule 10 of NOTES.md: whatever is saved, a thing's shares add up to no more than its count.
pub proof fn shares_fit(db: State, name: Text) {
  claim if needs_in_line(db) returns _ {
    facts.set_aside(db, name) <= (db.cupboard.row(name)?.count else 0)
  }

  if needs_in_line(db) returns line {
    front_of_line_fits(db, line, line.size, name)
    sums.agree(
      line,
      ((id, need)) => facts.share_of_thing(db, id, need, name),
      db.needs.entries(),
      ((id, need)) => facts.share_of_thing(db, id, need, name),
    )
  }
}

proof fn front_of_line_fits(db: State, line: [(Text, Need)], size: Int, name: Text) {
  require is_line(db, line), 0 <= size <= line.size
  claim given(db, line[..size], name) == min(db.count_of(name), asked(db, line[..size], name))

  if size > 0 {
    (id, need) = line[size - 1]
    front_of_line_fits(db, line, size - 1, name)
    if facts.thing_for(need) == name { share_in_line(db, line, size - 1, id, need, name) }
    prove given(db, line[..size], name)
      == given(db, line[..size - 1], name) + facts.share_of_thing(db, id, need, name)
    prove asked(db, line[..size], name)
      == asked(db, line[..size - 1], name) + lack_of(db, id, need, name)
  }
}
