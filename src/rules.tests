// These tests break each rule on purpose. The mutations never do, so nothing else would notice if a
// rule were weakened or removed.
import time
import server/private_rows { Private }
import ../share/supply { Quantity }
import ./state { Arrival, Need, Receipt, Stage, Thing, Timing }

const friday = Day {
  title: "The moon landing",
  date: time.Date { year: 1970, month: 1, day: 2 },
  start: start_time.usual_start,
  starts_at: Moment.epoch() + 39h,
  ends_at: Moment.epoch() + 48h,
}

const clay = Need { day_id: "friday", name: "Clay", wanted: 6, in_stock: 0, note: "" }

fn promise_by(parent_id: Str, quantity: Quantity) -> Private<Quantity> {
  Private(parent_id, quantity)
}

// Ann has promised three blocks of clay. Cy has brought two of four, and Di's isn't coming. They're
// all in one family with Bo, and Mal is in none.
fn sample_state() -> State {
  var sample = State { is_respelled: true }
  for id in ["ann", "bo", "cy", "di"] { sample.families.insert(id, "Okafor") }
  sample.days.insert("friday", friday)
  sample.needs.insert("clay", clay)
  sample.promises.insert(("clay", "ann"), promise_by("ann", 3))
  sample.promises.insert(("clay", "cy"), promise_by("cy", 4))
  sample.arrivals.insert(("clay", "cy"), Private("cy", Arrival { count: 2 }))
  sample.promises.insert(("clay", "di"), promise_by("di", 1))
  sample.arrivals.insert(("clay", "di"), Private("di", Arrival { is_missed: true }))
  sample
}

// Returns whether the rules let `user_id` make this edit to the sample.
fn is_allowed(
  user_id: Str,
  now: Moment = Moment.epoch(),
  before: State = sample_state(),
  make_edit: fn(edit State),
) -> Bool {
  role: Role = if user_id == "teacher" { :teacher } else { :parent }
  var after = copy before, tx = saved_state.fake_tx(user_id, now, role.rank())
  make_edit(edit after)
  saved_state.run_rules(before, after, edit tx)
  tx.broken_rule is none
}

test "only a teacher can set someone else's name" {
  expect is_allowed(each("ann", "teacher"), db => db.names.put("ann", "Ann"))
  expect not is_allowed("bo", db => db.names.put("ann", "Ann"))
}

test "only a teacher says who is in which family" {
  expect is_allowed("teacher", db => db.families.put("ann", "Berg"))
  expect not is_allowed(each("ann", "bo"), db => db.families.put("ann", "Berg"))
  expect not is_allowed("bo", db => db.families.remove("ann"))
}

test "a family's name isn't given a second spelling" {
  expect is_allowed("teacher", db => db.families.put("mal", each("Okafor", "Okafur")))
  expect not is_allowed(
    "teacher",
    db => db.families.put(each("ann", "mal"), each("okafor", "Okafor ", "Oka\u{ad}for")),
  )
}

test "saved names are respelled once, by no user, and that puts nobody in another family" {
  var earlier = sample_state()
  earlier.is_respelled = false
  earlier.families.put("mal", "OKAFOR")
  (user_id, family, is_fair) =
    each(("", "Okafor", true), ("", "Berg", false), ("mal", "Okafor", false))
  expect is_fair == is_allowed(user_id, before: earlier, db => {
    db.families.put("mal", Text(family))
    db.cupboard.put("wire", Thing { name: "Wire", count: 2 })
    db.is_respelled = true
  })

  expect not is_allowed("", before: earlier, db => db.families.put("mal", "Okafor"))
  expect not is_allowed("", db => db.cupboard.put("wire", Thing { name: "Wire", count: 2 }))
  expect not is_allowed(each("", "teacher"), db => { db.is_respelled = false })
}

test "respelling changes no name, day, need or arrival" {
  var earlier = sample_state()
  earlier.is_respelled = false
  changes = each("nothing", "a name", "a day", "a need", "an arrival")
  expect (changes == "nothing") == is_allowed("", before: earlier, db => {
    db.is_respelled = true
    match changes {
      "a name" => db.names.put("ann", "Ann")
      "a day" => db.days.put("another", friday)
      "a need" => db.needs.put("more", clay)
      "an arrival" => db.arrivals.remove(("clay", "cy"))
      else => {}
    }
  })
}

test "only a teacher can plan a filming day" {
  expect is_allowed("teacher", db => db.days.put("another", friday))
  expect not is_allowed("ann", db => db.days.put("another", friday))
  expect not is_allowed("ann", db => db.days.put("friday", Day { ..friday, title: "Mine" }))
  expect not is_allowed("ann", db => db.needs.put("clay", Need { ..clay, wanted: 1 }))
}

test "every need is for a filming day" {
  expect is_allowed("teacher", db => db.needs.put("more", clay))
  expect not is_allowed("teacher", db => db.needs.put("more", Need { ..clay, day_id: "never" }))
  expect not is_allowed("teacher", db => db.days.remove("friday"))
}

test "a parent can change only their own promises" {
  anns = ("clay", "ann")
  expect is_allowed("ann", db => db.promises.put(anns, promise_by("ann", 1)))
  expect is_allowed("ann", db => db.promises.remove(anns))
  expect not is_allowed("ann", db => db.promises.put(anns, promise_by("bo", 1)))
  expect not is_allowed("mal", db => db.promises.put(("clay", "mal"), promise_by("mal", 1)))

  someone_else = each("bo", "teacher")
  expect not is_allowed(someone_else, db => db.promises.put(anns, promise_by("ann", 1)))
  expect not is_allowed(someone_else, db => db.promises.remove(anns))
}

test "a promise can't change once filming has started" {
  expect is_allowed("ann", friday.starts_at - 1ms, db => db.promises.remove(("clay", "ann")))

  late = each(friday.starts_at, friday.ends_at)
  expect not is_allowed("ann", late, db => db.promises.remove(("clay", "ann")))
  expect not is_allowed("ann", late, db => db.promises.put(("clay", "ann"), promise_by("ann", 1)))
  expect not is_allowed("bo", late, db => db.promises.put(("clay", "bo"), promise_by("bo", 1)))
}

test "a promise stays a promise of the same thing" {
  expect is_allowed("teacher", db => db.needs.put("clay", Need { ..clay, wanted: 9 }))
  expect not is_allowed("teacher", db => db.needs.put("clay", Need { ..clay, name: "Wire" }))
  expect not is_allowed("teacher", db => {
    db.days.put("another", friday)
    db.needs.put("clay", Need { ..clay, day_id: "another" })
  })
}

test "every promise is of a need" {
  expect not is_allowed("ann", db => db.promises.put(("wire", "ann"), promise_by("ann", 1)))
  expect not is_allowed("teacher", db => db.needs.remove("clay"))
  expect is_allowed("teacher", db => {
    db.needs.remove("clay")
    db.promises.clear()
    db.arrivals.clear()
  })
}

test "only a teacher says what has arrived" {
  all_three = Private("ann", Arrival { count: 3 })
  expect is_allowed("teacher", db => db.arrivals.put(("clay", "ann"), all_three))
  expect not is_allowed("ann", db => db.arrivals.put(("clay", "ann"), all_three))
  expect not is_allowed("di", db => db.arrivals.remove(("clay", "di")))
}

test "a parent can't undo what a teacher has ticked off" {
  expect is_allowed("cy", db => db.promises.put(("clay", "cy"), promise_by("cy", 2)))
  expect not is_allowed("cy", db => db.promises.put(("clay", "cy"), promise_by("cy", 1)))
  expect not is_allowed("di", db => db.promises.put(("clay", "di"), promise_by("di", 2)))

  ticked = each("cy", "di")
  expect not is_allowed(ticked, db => db.promises.remove(("clay", ticked)))
}

test "every arrival is of its owner's promise" {
  bos = Private("bo", Arrival { count: 1 })
  expect not is_allowed("teacher", db => db.arrivals.put(("clay", each("ann", "bo")), bos))
  expect not is_allowed("teacher", db => {
    db.needs.remove("clay")
    db.promises.clear()
  })
}

test "whoever is counted on again is told that their day has moved" {
  var moved = sample_state()
  moved.families.remove("ann")
  moved.promises.put(("clay", "cy"), promise_by("cy", 2))
  for id in ["ann", "cy", "di"] {
    moved.heard.put(("friday", id), Timing { ..friday.timing(), date: time.date(friday.ends_at) })
  }

  now = Moment.epoch()
  expect is_allowed("teacher", now, moved, db => db.families.put("di", "Dahl"))
  expect not is_allowed("teacher", now, moved, db => db.families.put("ann", "Okafor"))
  expect not is_allowed("teacher", now, moved, db => db.arrivals.remove(("clay", each("cy", "di"))))
  expect not is_allowed(
    "cy",
    now,
    moved,
    db => db.promises.put(("clay", "cy"), promise_by("cy", 3)),
  )
}

test "only a teacher changes the cupboard" {
  wire = Thing { name: "Wire", count: 2 }
  expect is_allowed("teacher", db => db.cupboard.put("wire", wire))
  expect not is_allowed("ann", db => db.cupboard.put("wire", wire))
}

test "a thing is kept under its name, so none is listed twice" {
  expect not is_allowed("teacher", db => db.cupboard.put("WIRE", Thing { name: "WIRE", count: 2 }))
}

// Friday has started, and has taken two of wire.
fn filming_state() -> State {
  var filming = sample_state()
  filming.needs.insert("wire", Need { ..clay, name: "Wire" })
  filming.stages.insert("friday", :started)
  filming.taken.insert("wire", 2)
  filming
}

fn is_allowed_in_filming(make_edit: fn(edit State)) -> Bool {
  is_allowed("teacher", friday.starts_at, filming_state(), make_edit)
}

test "a day that has started takes its shares before they can change" {
  wire = Thing { name: "Wire", count: 2 }
  expect is_allowed_in_filming(db => db.cupboard.put("wire", wire))
  expect not is_allowed("teacher", friday.starts_at, db => db.cupboard.put("wire", wire))
  expect not is_allowed("teacher", friday.starts_at, db => db.arrivals.remove(("clay", "cy")))
  expect not is_allowed("teacher", friday.starts_at, db => db.needs.put("more", clay))
  expect is_allowed("teacher", friday.starts_at, db => db.stages.put("friday", :started))
  expect not is_allowed("ann", friday.starts_at, db => db.stages.put("friday", :started))
}

test "what a need took stays with it, unless its day moves to a start that's to come" {
  expect not is_allowed_in_filming(db => db.taken.put(each("wire", "clay"), 1))
  expect not is_allowed_in_filming(db => db.taken.remove("wire"))
  expect not is_allowed_in_filming(db => db.needs.put("wire", Need { ..clay, name: "Foil" }))
  expect not is_allowed("teacher", db => db.stages.put("friday", :started))
  expect is_allowed_in_filming(db => {
    db.days.put("friday", Day { ..friday, starts_at: friday.ends_at })
    db.stages.remove("friday")
    db.taken.remove("wire")
  })
}

const fridays_receipt = Receipt { id: "first", put_away: [], added: [], midnight: friday.ends_at }

// Each test tries today's stage, and the one that earlier releases saved.
fn each_packed_stage() -> Stage {
  each(Stage.packed(fridays_receipt), Stage.packed_before_receipts([]))
}

// Friday was packed up as it started.
fn packed_state(stage: Stage) -> State {
  var packed = filming_state()
  packed.days.put("friday", Day { ..friday, ends_at: friday.starts_at })
  packed.stages.put("friday", stage)
  packed
}

test "a packed-up day isn't moved or packed up again, until that's undone" {
  stage = each_packed_stage()
  (packed, now) = (packed_state(stage), friday.starts_at)
  ended = packed.day("friday")
  expect is_allowed_in_filming(db => db.stages.put("friday", stage))
  expect is_allowed("teacher", now, packed, db => db.days.put("friday", Day {
    ..ended,
    title: "Mars",
  }))

  expect not is_allowed("teacher", now, packed, db => db.days.put("friday", Day {
    ..ended,
    starts_at: now - 1h,
  }))

  again = each(
    Stage.packed(Receipt { ..fridays_receipt, id: "second" }),
    Stage.packed_before_receipts([Thing { name: "Wire", count: 1 }]),
  )

  expect not is_allowed("teacher", now, packed, db => db.stages.put("friday", again))
}

fn may_undo_as(user_id: Str, packed: State, day: Day, stage: Stage? = none) -> Bool {
  is_allowed(user_id, friday.starts_at, packed, db => {
    db.days.put("friday", day)
    if stage is some(changed) { db.stages.put("friday", changed) }
  })
}

test "only a teacher undoes packing up, which gives the day its midnight and doesn't move it" {
  packed = packed_state(each_packed_stage())
  expect may_undo_as("teacher", packed, friday, Stage.started)
  expect not may_undo_as("ann", packed, friday, Stage.started)
  expect not may_undo_as("teacher", packed, friday)
  wrong_end = each(friday.starts_at, friday.ends_at + 1h)
  expect not may_undo_as("teacher", packed, Day { ..friday, ends_at: wrong_end }, Stage.started)
  expect not may_undo_as(
    "teacher",
    packed,
    Day { ..friday, starts_at: friday.starts_at - 1h },
    Stage.started,
  )
}

test "what was taken goes with its need, and a stage with its day" {
  expect not is_allowed_in_filming(db => db.needs.remove("wire"))
  expect not is_allowed_in_filming(db => db.taken.put("foil", 1))
  expect not is_allowed_in_filming(db => db.stages.put("never", :started))
}
