// What the saved rows say about a need, in the words of the rules. Claims compare each reply with
// these, so they read the tables themselves and call none of the code that they judge. None of this
// is built.
import server/private_rows
import ../share/progress { Progress }
import ../share/spelling
import ../share/supply { Status, Tally }
import ./state { Need, PromiseKey, State, Thing }
import ./sums

// Everyone's promises of a need, each once.
pub spec fn promises_of(db: State, need_id: Str) -> [PromiseKey] {
  claim every key: PromiseKey {
    result.has(key) == (key.0 == need_id and db.promises.row(key) is not none)
  }

  claim result.all_distinct(key => key)

  db.promises.entries().map(row => row.0).filter(key => key.0 == need_id)
}

pub spec fn promised(db: State, key: PromiseKey) -> Int {
  row = db.promises.row(key) else return 0
  row.read(private_rows.read_as(key.1)) else 0
}

pub spec fn arrived(db: State, key: PromiseKey) -> Int {
  row = db.arrivals.row(key) else return 0
  row.read(private_rows.read_as(key.1))?.count else 0
}

pub spec fn is_missed(db: State, key: PromiseKey) -> Bool {
  row = db.arrivals.row(key) else return false
  row.read(private_rows.read_as(key.1))?.is_missed else false
}

pub spec fn progress(db: State, key: PromiseKey) -> Progress {
  Progress { promised: promised(db, key), arrived: arrived(db, key), is_missed: is_missed(db, key) }
}

pub spec fn is_coming(db: State, day_id: Str, now: Moment) -> Bool {
  db.days.row(day_id) is some(day) and now < day.ends_at
}

// Whether a day still takes promises.
pub spec fn is_open(db: State, day_id: Str, now: Moment) -> Bool {
  db.days.row(day_id) is some(day) and now < day.starts_at
}

// Whether every day that has started has taken its shares.
pub spec fn is_caught_up(db: State, now: Moment) -> Bool {
  every id: Text {
    db.days.row(id) is none or is_open(db, id, now) or db.stages.row(id) is not none
  }
}

// What can still be expected of one promise.
pub spec fn outstanding(db: State, key: PromiseKey, is_in_time: Bool) -> Int {
  is_expected = is_in_time and db.families.row(key.1) is not none and not is_missed(db, key)
  if is_expected { max(0, promised(db, key) - arrived(db, key)) } else { 0 }
}

// What a parent has failed to bring.
pub spec fn not_brought(db: State, key: PromiseKey, is_in_time: Bool) -> Int {
  if is_in_time and not is_missed(db, key) {
    0
  } else {
    max(0, promised(db, key) - arrived(db, key))
  }
}

// How many have come from the parents.
pub spec fn ticked_off(db: State, need_id: Str) -> Int {
  promises_of(db, need_id).sum(key => arrived(db, key))
}

// How many are at school now, apart from the need's share of the cupboard.
pub spec fn here_without_share(db: State, need_id: Str, need: Need) -> Int {
  need.in_stock + ticked_off(db, need_id)
}

pub spec fn lack(db: State, need_id: Str, need: Need) -> Int {
  max(0, need.wanted - here_without_share(db, need_id, need))
}

// Whether a need's share is still in the cupboard.
pub spec fn is_in_line(db: State, need: Need) -> Bool {
  db.days.row(need.day_id) is not none and db.stages.row(need.day_id) is none
}

// The thing that a need would have a share of.
pub spec fn thing_for(need: Need) -> Text { key_of(need.name) else "" }

// To a proof this is none if `key` runs out of memory, which lets a sum use it
// (stet doc PROVE-MORE.grows).
fn key_of(name: Str) -> Text? { spelling.key(name) }

// How many of one thing a list has. `name` is a `spelling.key`.
pub spec fn amount_in(things: [Thing], name: Text) -> Int {
  things.sum(thing => if key_of(thing.name) == name { thing.count } else { 0 })
}

// Ids sort in the order of posting.
pub spec fn turn(db: State, need_id: Text, need: Need) -> (Moment, Text, Text) {
  (db.days.row(need.day_id)?.starts_at else Moment.epoch(), need.day_id, need_id)
}

// What `other` lacks, if it's ahead of `need` in line for the same thing.
pub spec fn asks_first(db: State, other_id: Text, other: Need, need_id: Text, need: Need) -> Int {
  is_ahead = is_in_line(db, other)
    and thing_for(other) == thing_for(need)
    and turn(db, other_id, other) < turn(db, need_id, need)
  if is_ahead { lack(db, other_id, other) } else { 0 }
}

// What a need lacks, as far as the count goes once those ahead of it have had all that they lack.
// Once its day has taken its shares, it's what it took.
pub spec fn cupboard_share(db: State, need_id: Text, need: Need) -> Int {
  opaque

  claim 0 <= result <= 999

  if db.stages.row(need.day_id) is not none { return db.taken.row(need_id) else 0 }
  if not is_in_line(db, need) { return 0 }
  count = db.cupboard.row(thing_for(need))?.count else 0
  ahead = db.needs.entries().sum(((id, other)) => asks_first(db, id, other, need_id, need))
  min(lack(db, need_id, need), max(0, count - ahead))
}

// `name` is a `spelling.key`.
pub spec fn share_of_thing(db: State, need_id: Text, need: Need, name: Text) -> Int {
  if is_in_line(db, need) and thing_for(need) == name {
    cupboard_share(db, need_id, need)
  } else {
    0
  }
}

// How many of a thing in the cupboard count as here for some need.
pub spec fn set_aside(db: State, name: Text) -> Int {
  db.needs.entries().sum(((id, need)) => share_of_thing(db, id, need, name))
}

// How many are at school now.
pub spec fn here(db: State, need_id: Str, need: Need) -> Int {
  here_without_share(db, need_id, need) + cupboard_share(db, need_id, need)
}

// What can still be expected of one promise, if two families forget. Either may be none.
pub spec fn kept(db: State, key: PromiseKey, is_in_time: Bool, one: Text?, another: Text?) -> Int {
  family = db.families.row(key.1)
  if family == one or family == another { 0 } else { outstanding(db, key, is_in_time) }
}

// How many there would be on the day, if the named families brought nothing more and everyone else
// kept their word.
pub spec fn on_the_day(
  db: State,
  need_id: Str,
  need: Need,
  now: Moment,
  one: Text?,
  another: Text?,
) -> Int {
  is_in_time = is_coming(db, need.day_id, now)
  here(db, need_id, need)
    + promises_of(db, need_id).sum(key => kept(db, key, is_in_time, one, another))
}

// How many one family has yet to bring.
pub spec fn owed(db: State, need_id: Str, is_in_time: Bool, family: Text?) -> Int {
  promises_of(db, need_id).sum(key => owed_by_promise(db, key, is_in_time, family))
}

pub spec fn owed_by_promise(db: State, key: PromiseKey, is_in_time: Bool, family: Text?) -> Int {
  if db.families.row(key.1) == family { outstanding(db, key, is_in_time) } else { 0 }
}

// Whether a tally has the need's true figures, apart from the promises of `left_out`.
pub spec fn is_true_tally(
  tally: Tally,
  db: State,
  need_id: Str,
  need: Need,
  now: Moment,
  left_out: Text?,
) -> Bool {
  worst = tally.in_hand + tally.promised - tally.largest
  tally.wanted == need.wanted
    and tally.in_hand == here(db, need_id, need)
    and tally.from_cupboard == cupboard_share(db, need_id, need)
    and tally.in_hand + tally.promised == on_the_day(db, need_id, need, now, left_out, none)
    and (every family: Text {
      on_the_day(db, need_id, need, now, left_out, family) >= worst
    })
    and (any family: Text {
      on_the_day(db, need_id, need, now, left_out, family) == worst
    })
}

// Rule 1 of NOTES.md.
pub spec fn is_true_status(
  status: Status,
  db: State,
  need_id: Str,
  need: Need,
  now: Moment,
) -> Bool {
  survives_any_family = every family: Text {
    on_the_day(db, need_id, need, now, none, family) >= need.wanted
  }

  (status is :safe) == survives_any_family
    and (status is :short) == (on_the_day(db, need_id, need, now, none, none) < need.wanted)
}

// ## Lemmas

// A family's forgetting loses just what it owes.
pub proof fn forgetting_loses(
  db: State,
  need_id: Str,
  need: Need,
  now: Moment,
  one: Text?,
  another: Text?,
) {
  spec is_in_time = is_coming(db, need.day_id, now)
  spec lost = if one == another { 0 } else { owed(db, need_id, is_in_time, one) }
  claim on_the_day(db, need_id, need, now, one, another)
    == on_the_day(db, need_id, need, now, none, another) - lost

  kept_adds_up(db, promises_of(db, need_id), is_in_time, one, another)
}

proof fn kept_adds_up(db: State, keys: [PromiseKey], is_in_time: Bool, one: Text?, another: Text?) {
  spec lost = if one == another {
    0
  } else {
    keys.sum(key => owed_by_promise(db, key, is_in_time, one))
  }

  claim keys.sum(key => kept(db, key, is_in_time, one, another))
    == keys.sum(key => kept(db, key, is_in_time, none, another)) - lost

  if keys.size > 0 {
    kept_adds_up(db, keys[..keys.size - 1], is_in_time, one, another)
  }
}

// What has arrived, as far as the totals go. They don't count an arrival that has no promise.
pub spec fn counted(db: State, key: PromiseKey) -> Int {
  if db.promises.row(key) is none { 0 } else { arrived(db, key) }
}

// Two sets of rows give the same totals if each promise adds the same to both.
proof fn totals_agree(
  a: State,
  b: State,
  need_id: Str,
  is_in_time: Bool,
  one: Text?,
  another: Text?,
) {
  spec (of_a, of_b) = (promises_of(a, need_id), promises_of(b, need_id))

  require every key: PromiseKey {
    if key.0 == need_id {
      counted(a, key) == counted(b, key)
        and kept(a, key, is_in_time, one, another) == kept(b, key, is_in_time, one, another)
    }
  }

  claim of_a.sum(key => arrived(a, key)) == of_b.sum(key => arrived(b, key))
  claim of_a.sum(key => kept(a, key, is_in_time, one, another))
    == of_b.sum(key => kept(b, key, is_in_time, one, another))

  sums.agree(of_a, key => arrived(a, key), of_b, key => arrived(b, key))
  sums.agree(
    of_a,
    key => kept(a, key, is_in_time, one, another),
    of_b,
    key => kept(b, key, is_in_time, one, another),
  )
}

// A share depends on nothing of the promises but what has arrived for the needs that are in line.
pub proof fn shares_agree(a: State, b: State, need_id: Text, need: Need) {
  require identical(b, State { ..a, promises: b.promises, arrivals: b.arrivals, heard: b.heard })
  require identical(a.needs.row(need_id), some(need))
  require every key: PromiseKey {
    if a.needs.row(key.0) is some(it) and is_in_line(a, it) { counted(a, key) == counted(b, key) }
  }

  claim cupboard_share(a, need_id, need) == cupboard_share(b, need_id, need)

  prove every (id, other) in a.needs.entries() {
    if is_in_line(a, other) { lack(a, id, other) == lack(b, id, other) }
  } by {
    if is_in_line(a, other) {
      sums.agree(
        promises_of(a, id),
        key => arrived(a, key),
        promises_of(b, id),
        key => arrived(b, key),
      )
    }
  }

  sum_same(
    a.needs.entries(),
    ((id, other)) => asks_first(a, id, other, need_id, need),
    ((id, other)) => asks_first(b, id, other, need_id, need),
  )
}

// A tally is true of two states alike if each promise adds the same to both, and so does the share.
pub proof fn tallies_agree(
  tally: Tally,
  a: State,
  b: State,
  id: Str,
  need: Need,
  now: Moment,
  left_out: Text?,
) {
  spec is_in_time = is_coming(a, need.day_id, now)

  require identical(a.days, b.days), identical(a.families, b.families)
  require cupboard_share(a, id, need) == cupboard_share(b, id, need)
  require every key: PromiseKey {
    if key.0 == id {
      counted(a, key) == counted(b, key)
        and kept(a, key, is_in_time, left_out, none) == kept(b, key, is_in_time, left_out, none)
    }
  }

  claim is_true_tally(tally, a, id, need, now, left_out)
    == is_true_tally(tally, b, id, need, now, left_out)

  totals_agree(a, b, id, is_in_time, left_out, none)
  prove every other: Text {
    on_the_day(a, id, need, now, left_out, other) == on_the_day(b, id, need, now, left_out, other)
  } by {
    totals_agree(a, b, id, is_in_time, left_out, other)
  }
}
