// What every change to the saved data has to pass. `stet prove` shows that no change breaks a rule
// that has a `proved require`, and the others are only checked as the server runs.
//
// This is where to find each numbered rule of NOTES.md. Those that are about a reply, or about what
// one call does, can't be seen from here, and are claims elsewhere.
//
//    1, 3   the claims of `tallies.figures`
//    2      the claims of `board.wanted`
//    4      `check_promises`
//    5      access.stet, privacy.stet, and the claims in main.stet
//    6      `check_only_teachers`, with one exception in older_data.stet
//    7, 8   `check_promises`
//    9      `check_email`, and the claims of `days.change` and `to_bring.list`
//    10     `check_cupboard`, and `shares.shares_fit`
//    11     the claims of `packing.undo`
//    12     the claims of `needs.remove_with_promises` and `packing.question`
part of state

pub State is saved_state.Stored {
  keeps_members = true
  keeps_jobs = true
  staff_role = Role.teacher.rank()

  // This runs after every change, whichever mutation, job or sign-up made it. If a rule is broken,
  // nothing is saved.
  fn rules(before: State, after: State, edit tx: Tx) {
    // A new table won't compile until it's listed here, so decide which rules it needs.
    State {
      names: _,
      families: _,
      days: _,
      needs: _,
      promises: _,
      arrivals: _,
      reminders: _,
      heard: _,
      cupboard: _,
      stages: _,
      taken: _,
      is_respelled,
    } = after

    kept_respelled = tx.keeps_rule(
      "saved names are respelled once, and by no user",
      is_respelling(before, after, tx) or is_respelled == before.is_respelled,
    )

    // Without a line of its own, this function couldn't pass on those of the checks that it calls.
    proved require kept_respelled

    if is_respelling(before, after, tx) {
      check_respelling(before, after, edit tx)
    } else {
      check_only_teachers(before, after, edit tx)
    }

    check_families(before, after, edit tx)
    check_promises(before, after, edit tx)
    check_email(before, after, edit tx)
    check_cupboard(before, after, edit tx)
  }

  // How the rows agree with one another. These are also tested on those that a release starts with.
  fn invariants(before: State, after: State, edit checks: saved_state.Checks) {
    State { days, needs, promises, arrivals, cupboard, stages, taken, .. } = after

    needs_have_days = needs.all_new_values(before.needs, need => need.day_id, id => days.has(id))
      and days.all_changes(
        before.days,
        (id, _, day) => day is not none or needs.count_by(it => it.day, id) == 0,
      )
    kept_needs_have_days = checks.keeps_rule("every need is for a filming day", needs_have_days)
    proved require kept_needs_have_days

    promises_have_needs = promises.all_changes(
      before.promises,
      ((id, _), _, promise) => promise is none or needs.has(id),
    )
      and needs.all_changes(
        before.needs,
        (id, _, need) => need is not none or promises.count_under(id) == 0,
      )
    kept_promises_have_needs = checks.keeps_rule("every promise is of a need", promises_have_needs)
    proved require kept_promises_have_needs

    arrivals_have_promises = arrivals.all_changes(before.arrivals, (key, _, arrival) => {
      arrival is none or (promises.has(key) and arrival?.owner == key.1)
    })
      and promises.all_changes(
        before.promises,
        (key, _, promise) => promise is not none or not arrivals.has(key),
      )
    checks.guard_rule("every arrival is of its owner's promise", arrivals_have_promises)

    listed_once = not after.is_respelled
      or cupboard.all_changes(
        before.cupboard,
        (id, _, thing) => thing is none or thing.map(it => spelling.key(it.name)) == id,
      )
    checks.guard_rule("a thing is kept under its name, so none is listed twice", listed_once)

    takings_have_owners = taken.all_changes(
      before.taken,
      (id, _, count) => count is none or needs.has(id),
    )
      and needs.all_changes(before.needs, (id, _, need) => need is not none or not taken.has(id))
      and stages.all_changes(before.stages, (id, _, stage) => stage is none or days.has(id))
      and days.all_changes(before.days, (id, _, day) => day is not none or not stages.has(id))
    checks.guard_rule(
      "what was taken goes with its need, and a stage with its day",
      takings_have_owners,
    )
  }
}

// ## Who may change what

// Rule 6.
fn check_only_teachers(before: State, after: State, edit tx: Tx) {
  is_teacher = tx.role >= Role.teacher.rank()

  kept_names = tx.keeps_rule(
    "only a teacher can set someone else's name",
    is_teacher or sets_only_own_name(before, after, tx),
  )
  proved require kept_names

  kept_families = tx.keeps_rule(
    "only a teacher says who is in which family",
    is_teacher or same_families(before, after),
  )
  proved require kept_families

  kept_plans =
    tx.keeps_rule("only a teacher can plan a filming day", is_teacher or same_plans(before, after))
  proved require kept_plans

  kept_arrivals = tx.keeps_rule(
    "only a teacher says what has arrived",
    is_teacher or same_arrivals(before, after),
  )
  proved require kept_arrivals

  kept_cupboard =
    tx.keeps_rule("only a teacher changes the cupboard", is_teacher or same_cupboard(before, after))
  proved require kept_cupboard
}

fn sets_only_own_name(before: State, after: State, tx: Tx) -> Bool {
  after.names.all_changes(before.names, (user_id, _, _) => user_id == tx.user_id)
}

fn same_families(before: State, after: State) -> Bool {
  after.families.all_changes(before.families, (_, _, _) => false)
}

fn same_plans(before: State, after: State) -> Bool {
  after.days.all_changes(before.days, (_, _, _) => false)
    and after.needs.all_changes(before.needs, (_, _, _) => false)
}

fn same_arrivals(before: State, after: State) -> Bool {
  after.arrivals.all_changes(before.arrivals, (_, _, _) => false)
}

fn same_cupboard(before: State, after: State) -> Bool {
  after.cupboard.all_changes(before.cupboard, (_, _, _) => false)
    and after.stages.all_changes(before.stages, (_, _, _) => false)
    and after.taken.all_changes(before.taken, (_, _, _) => false)
}

// ## Families

// If "okafor" and "Okafor" were two families, they could seem to back each other up.
fn check_families(before: State, after: State, edit tx: Tx) {
  spelled_alike = after.families.all_changes(
    before.families,
    (user_id, _, _) => after.has_usual_spelling(user_id),
  )
  kept_spelled_alike = tx.keeps_rule("a family's name isn't given a second spelling", spelled_alike)
  proved require kept_spelled_alike
}

// ## Promises

fn check_promises(before: State, after: State, edit tx: Tx) {
  // Rule 4.
  kept_own_promises = tx.keeps_rule(
    "a parent can change only their own promises",
    changes_only_own_promises(before, after, tx),
  )
  proved require kept_own_promises

  // Rule 7 has these two.
  kept_in_time = tx.keeps_rule(
    "a promise can't change once filming has started",
    promises_are_in_time(before, after, tx.now),
  )
  proved require kept_in_time

  kept_ticks =
    tx.keeps_rule("a parent can't undo what a teacher has ticked off", ticks_stand(before, after))
  proved require kept_ticks

  // Rule 8.
  kept_same_things =
    tx.keeps_rule("a promise stays a promise of the same thing", promised_needs_stay(before, after))
  proved require kept_same_things
}

fn changes_only_own_promises(before: State, after: State, tx: Tx) -> Bool {
  after.promises.all_changes(before.promises, ((need_id, parent_id), _, promise) => {
    if promise is none and not after.needs.has(need_id) { return true }
    parent_id == tx.user_id
      and after.families.has(parent_id)
      and (promise?.owner else parent_id) == parent_id
  })
}

fn promises_are_in_time(before: State, after: State, now: Moment) -> Bool {
  after.promises.all_changes(before.promises, ((need_id, _), _, _) => {
    need = after.needs.get(need_id) else return true
    after.days.get(need.day_id) is some(day) and now < day.starts_at
  })
}

fn ticks_stand(before: State, after: State) -> Bool {
  after.promises.all_changes(before.promises, ((need_id, parent_id), _, _) => {
    if not after.arrivals.has((need_id, parent_id)) { return true }
    progress = after.progress(private_rows.read_as(parent_id), need_id)
    not progress.is_missed and progress.promised >= progress.arrived
  })
}

fn promised_needs_stay(before: State, after: State) -> Bool {
  after.needs.all_changes(before.needs, (id, old_need, new_need) => {
    (some(was), some(need)) = (old_need, new_need) else return true
    need.day_id == was.day_id and (need.name == was.name or before.promises.count_under(id) == 0)
  })
}

// ## Email

// Rule 9. These are the three ways in which the board can come to count on someone again.
fn check_email(before: State, after: State, edit tx: Tx) {
  State { families, days, promises, arrivals, .. } = after
  told_on_joining = families.all_changes(before.families, (parent_id, _, _) => {
    days.all().keys().all(day_id => is_told(after, tx, day_id, parent_id))
  })

  told_on_ticking =
    arrivals.all_changes(before.arrivals, (key, _, _) => is_promiser_told(after, tx, key))
  told_on_promising =
    promises.all_changes(before.promises, (key, _, _) => is_promiser_told(after, tx, key))
  tx.guard_rule(
    "whoever is counted on again is told that their day has moved",
    told_on_joining and told_on_ticking and told_on_promising,
  )
}

fn is_told(db: State, tx: Tx, day_id: Str, parent_id: Str) -> Bool {
  moves.missed(db, tx, day_id, private_rows.read_as(parent_id)) is none
}

fn is_promiser_told(db: State, tx: Tx, key: PromiseKey) -> Bool {
  need = db.needs.get(key.0) else return true
  is_told(db, tx, need.day_id, key.1)
}

// ## The cupboard

// Rule 10. These keep the record of what left the cupboard and what went back, so that neither can
// happen twice.
fn check_cupboard(before: State, after: State, edit tx: Tx) {
  tx.guard_rule(
    "a day that has started takes its shares before they can change",
    changes_no_share(before, after) or is_caught_up(after, tx.now),
  )
  tx.guard_rule(
    "what a need took stays with it, unless its day moves to a start that's to come",
    needs_take_with_their_day(before, after)
      and takers_keep_their_names(before, after)
      and days_take_at_their_start(before, after, tx.now),
  )
  tx.guard_rule(
    "a packed-up day isn't moved or packed up again, until that's undone",
    receipts_stay(before, after)
      and packed_days_keep_their_start(before, after)
      and packed_days_keep_their_end(before, after),
  )
}

fn changes_no_share(before: State, after: State) -> Bool {
  same_plans(before, after) and same_arrivals(before, after) and same_cupboard(before, after)
}

fn is_caught_up(db: State, now: Moment) -> Bool {
  db.days.all().to_list().all(((id, day)) => db.has_taken_shares(id) or not day.has_started(now))
}

// What a need took only changes as its day takes its shares, or gives them back.
fn needs_take_with_their_day(before: State, after: State) -> Bool {
  after.taken.all_changes(before.taken, (id, _, _) => {
    need = after.needs.get(id) else return true
    before.has_taken_shares(need.day_id) != after.has_taken_shares(need.day_id)
  })
}

fn takers_keep_their_names(before: State, after: State) -> Bool {
  after.needs.all_changes(
    before.needs,
    (id, was, need) => was?.name == need?.name or not after.taken.has(id),
  )
}

// A day only takes its shares once it has started, and only gives them back if it hasn't.
fn days_take_at_their_start(before: State, after: State, now: Moment) -> Bool {
  after.stages.all_changes(before.stages, (id, _, stage) => {
    day = after.days.get(id) else return true
    (stage is not none) == day.has_started(now)
  })
}

// One packing up is never replaced by another.
fn receipts_stay(before: State, after: State) -> Bool {
  after.stages.all_changes(
    before.stages,
    (id, _, _) => not before.is_packed_up(id) or not after.is_packed_up(id),
  )
}

fn packed_days_keep_their_start(before: State, after: State) -> Bool {
  after.days.all_changes(before.days, (id, old_day, new_day) => {
    (some(was), some(day)) = (old_day, new_day) else return true
    not before.is_packed_up(id) or day == Day { ..was, title: day.title, ends_at: day.ends_at }
  })
}

fn packed_days_keep_their_end(before: State, after: State) -> Bool {
  after.days.all_changes(before.days, (id, _, _) => keeps_its_end(before, after, id))
    and after.stages.all_changes(before.stages, (id, _, _) => keeps_its_end(before, after, id))
}

// Whether a day that was packed up still ends when it did, or at its midnight if that's been
// undone.
fn keeps_its_end(before: State, after: State, day_id: Str) -> Bool {
  (some(receipt), some(day)) = (before.receipt(day_id), after.days.get(day_id)) else return true
  day.ends_at
    == if after.is_packed_up(day_id) { before.days.get(day_id)?.ends_at } else { receipt.midnight }
}
