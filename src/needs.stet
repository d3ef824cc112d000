// What each filming day needs, as a teacher posts it.
import calls { Edit, Seen }
import server/backend { Now, Staff, Tx }
import ../share/spelling
import ../share/supply { Count, Quantity, Tally }
import ./access { Viewer }
import ./facts
import ./shares { Shares }
import ./state { Need, PromiseKey, State }
import ./tallies

pub type NeedName = state.NeedName
pub type Note = state.Note

pub data NeedDetails { name: NeedName, wanted: Quantity, in_stock: Count = 0, note: Note = "" }

// A need as a teacher saw it when they chose to remove it.
pub data PostedNeed { key id: Text, details: NeedDetails, tally: Tally, has_started: Bool }

fn NeedDetails.new(need: Need) -> NeedDetails {
  NeedDetails { name: need.name, wanted: need.wanted, in_stock: need.in_stock, note: need.note }
}

fn NeedDetails.to_need(self, day_id: Str) -> Need {
  Need { day_id, name: @name, wanted: @wanted, in_stock: @in_stock, note: @note }
}

spec fn is_true_need(shown: PostedNeed, db: State, now: Moment) -> Bool {
  need = db.needs.row(shown.id) else return false
  shown.details.name == need.name
    and shown.details.wanted == need.wanted
    and shown.details.in_stock == need.in_stock
    and shown.details.note == need.note
    and shown.has_started == (not facts.is_open(db, need.day_id, now))
    and facts.is_true_status(shown.tally.status(), db, shown.id, need, now)
    and facts.is_true_tally(shown.tally, db, shown.id, need, now, none)
}

fn posted(
  db: State,
  teacher: Viewer,
  shared: Shares,
  id: Str,
  need: Need,
  now: Moment,
) -> PostedNeed {
  proved require identical(db.needs.row(id), some(need)), shared.are_true(db)
  claim succeeds == (db.days.row(need.day_id) is not none)
  claim if succeeds { result.id == id and is_true_need(result, db, now) }

  PostedNeed {
    id,
    details: NeedDetails(need),
    tally: tallies.figures(db, teacher, shared, id, need, now).all,
    has_started: db.day(need.day_id).has_started(now),
  }
}

// In the order that they were posted.
export query of_day(staff: Staff, db: State, now: Now, day_id: Text) -> List<PostedNeed> {
  claim if db.days.row(day_id) is not none { succeeds }

  // Each of the day's needs is there once, as it really stands, and nothing else is.
  claim if succeeds {
    every id: Text {
      (db.needs.row(id)?.day_id == day_id) == (any it in result { it.id == id })
    }
  }

  claim if succeeds { result.all_distinct(it => it.id) }
  claim if succeeds {
    every it in result { is_true_need(it, db, now) }
  }

  (teacher, shared) = (access.teacher(db, staff), shares.share_out(db))
  db.needs_of(day_id).map(((id, need)) => posted(db, teacher, shared, id, need, now))
}

export mutation add(_: Staff, edit db: State, edit tx: Tx, day_id: Text, details: NeedDetails) {
  shares.catch_up(edit db, tx.now)
  if db.day(day_id).is_over(tx.now) { fail calls.invalid("That filming day is over.") }
  id = tx.new_id()
  check_not_listed(db, day_id, id, details.name)
  db.needs.insert(id, details.to_need(day_id))
}

export mutation change(
  _: Staff,
  edit db: State,
  now: Now,
  id: Text,
  details: Edit<NeedDetails>,
) -> NeedDetails {
  shares.catch_up(edit db, now)
  saved = db.need(id)
  changed = details.over(NeedDetails(saved))
  if changed.name != saved.name {
    if db.promises.count_under(id) > 0 {
      fail calls.invalid(
        "Someone has already promised {saved.name}, so it can't be renamed. Add a note, or a new need.",
        field: "name",
      )
    }

    if db.taken.has(id) {
      fail calls.invalid(
        "This day has taken {saved.name} from the cupboard, so it can't be renamed. Add a note, or a new need.",
        field: "name",
      )
    }

    check_not_listed(db, saved.day_id, id, changed.name)
  }

  db.needs.put(id, changed.to_need(saved.day_id))
  changed
}

// If clay were listed twice, a parent might promise the same block to both.
fn check_not_listed(db: State, day_id: Str, id: Str, name: Str) {
  key = spelling.key(name)
  is_listed = db.needs_of(day_id)
    .any(((other_id, other)) => other_id != id and spelling.key(other.name) == key)
  if is_listed {
    fail calls.invalid("That's already on this day's list.", field: "name")
  }
}

export mutation remove(staff: Staff, edit db: State, edit tx: Tx, seen: Seen<PostedNeed>) {
  shares.catch_up(edit db, tx.now)
  id = seen.value.id
  need = db.needs.get(id) else return
  seen.check_unchanged(
    posted(db, access.teacher(db, staff), shares.share_out(db), id, need, tx.now)
  )
  remove_with_promises(edit db, id, need)
}

// Until its day starts, what was ticked off for a need goes into the cupboard, where its share
// still is.
pub fn remove_with_promises(edit db: State, id: Str, need: Need) {
  spec key = spelling.key(need.name)
  claim if (old db).stages.row(need.day_id) is none {
    db.count_of(key) == min(999, (old db).count_of(key) + facts.ticked_off(old db, id))
  } else {
    identical(db.cupboard, (old db).cupboard)
  }

  // The school's own things may be counted for another day, so no count gains any of them.
  claim every name: Text {
    db.count_of(name) <= (old db).count_of(name) + facts.ticked_off(old db, id)
  }

  // Only the need and what belongs to it go.
  claim identical(db, State {
    ..old db,
    needs: db.needs,
    promises: db.promises,
    arrivals: db.arrivals,
    cupboard: db.cupboard,
    taken: db.taken,
  })

  claim db.needs.row(id) is none and db.needs.differs_only_at((old db).needs, id)
  claim every promise: PromiseKey {
    identical(
      db.promises.row(promise),
      if promise.0 == id { none } else { (old db).promises.row(promise) },
    )
  }

  if not db.has_taken_shares(need.day_id) {
    _ = shares.put_in(edit db, need.name, tallies.ticked_off(db, id))
  }

  _ = db.arrivals.remove_range(:under(id))
  _ = db.promises.remove_range(:under(id))
  db.taken.remove(id)
  db.needs.remove(id)
}
