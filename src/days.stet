// The filming days, as a teacher plans them.
import calls { Edit, Seen }
import time
import tzdata
import zone
import server/backend { Now, Staff, Tx }
import ../share/start_time { StartTime, usual_start }
import ../share/supply { Status }
import ./access { Viewer }
import ./emails/call_offs
import ./emails/heard
import ./emails/moves
import ./emails/reminders
import ./facts
import ./needs
import ./shares { Shares }
import ./state { Day, Need, State }
import ./tallies

pub type Title = state.Title

pub data DayDetails { title: Title, date: time.Date, start: StartTime = usual_start }

fn DayDetails.new(day: Day) -> DayDetails {
  DayDetails { title: day.title, date: day.date, start: day.start }
}

// `statuses` has one for each of the day's needs.
pub data ListedDay {
  key id: Text,
  details: DayDetails,
  has_started: Bool,
  is_over: Bool,
  statuses: List<Status>,
  promise_count: Int,
}

// The coming days have the soonest first, and the past ones have the latest first.
pub data Calendar { coming: List<ListedDay>, past: List<ListedDay> }

export query calendar(staff: Staff, db: State, now: Now) -> Calendar {
  claim succeeds and every id: Text {
    if db.days.row(id) is not none {
      (any day in result.coming { day.id == id }) or any day in result.past { day.id == id }
    }
  }

  claim if succeeds {
    every day in result.coming { not day.is_over and is_true_day(day, db, now) }
  }

  claim if succeeds {
    every day in result.past { day.is_over and is_true_day(day, db, now) }
  }

  days = describe_all(db, access.teacher(db, staff), now)
  Calendar {
    coming: days.filter(day => not day.is_over),
    past: days.filter(day => day.is_over).reversed(),
  }
}

fn describe_all(db: State, teacher: Viewer, now: Moment) -> List<ListedDay> {
  claim succeeds and every day in result { is_true_day(day, db, now) }
  claim succeeds and every id: Text {
    if db.days.row(id) is not none {
      any day in result { day.id == id }
    }
  }

  shared = shares.share_out(db)
  db.days_in_order().map(((id, _)) => describe(db, teacher, shared, id, now))
}

export query one(staff: Staff, db: State, now: Now, id: Text) -> ListedDay {
  claim succeeds == (db.days.row(id) is not none)
  claim if succeeds { result.id == id and is_true_day(result, db, now) }

  describe(db, access.teacher(db, staff), shares.share_out(db), id, now)
}

// Whether a day is as it's saved, and has the true status of each of its needs in turn. The verdict
// is made from these.
spec fn is_true_day(day: ListedDay, db: State, now: Moment) -> Bool {
  its_needs = db.needs_of(day.id)
  saved = db.days.row(day.id) else return false
  day.details.title == saved.title
    and day.details.date == saved.date
    and day.details.start == saved.start
    and day.has_started == (not facts.is_open(db, day.id, now))
    and day.is_over == (not facts.is_coming(db, day.id, now))
    and day.statuses.size == its_needs.size
    and every i in 0..its_needs.size {
      facts.is_true_status(day.statuses[i], db, its_needs[i].0, its_needs[i].1, now)
    }
}

fn describe(db: State, teacher: Viewer, shared: Shares, id: Str, now: Moment) -> ListedDay {
  proved require shared.are_true(db)
  claim succeeds == (db.days.row(id) is not none)
  claim if succeeds { result.id == id and is_true_day(result, db, now) }

  (day, its_needs) = (db.day(id), db.needs_of(id))
  ListedDay {
    id,
    details: DayDetails(day),
    has_started: day.has_started(now),
    is_over: day.is_over(now),
    statuses: its_needs.map(
      ((need_id, need)) => tallies.figures(db, teacher, shared, need_id, need, now).all.status()
    ),
    promise_count: its_needs.sum(((need_id, _)) => db.promises.count_under(need_id)),
  }
}

// `time_zone` is the teacher's, such as "Europe/London". `same_as` is a day whose list to start
// from. Returns the new day's id.
export mutation add(
  _: Staff,
  edit db: State,
  edit tx: Tx,
  time_zone: Text,
  details: DayDetails,
  same_as: Text? = none,
) -> Text {
  shares.catch_up(edit db, tx.now)
  id = tx.new_id()
  day = coming_day(details, time_zone, tx.now)
  reminders.schedule(edit db, id, day, tx.now)
  shares.reschedule(edit db, id, day, tx.now)
  db.days.insert(id, day)
  if same_as is some(other_id) {
    _ = db.day(other_id)  // This refuses a day that has been removed.
    for (_, need) in db.needs_of(other_id) {
      invariant every other: Text {
        (old db).needs.row(other) is none
          or identical(db.needs.row(other), (old db).needs.row(other))
      }

      db.needs.insert(tx.new_id(), Need { ..need, day_id: id, in_stock: 0 })
    }
  }

  id
}

// A day that's over can be moved too, as when snow has closed the school, unless it's packed up.
// Its promises then count again.
export mutation change(
  staff: Staff,
  edit db: State,
  edit tx: Tx,
  id: Text,
  time_zone: Text,
  details: Edit<DayDetails>,
) -> DayDetails {
  // A change is announced just when it gives the day another date or start.
  claim if succeeds {
    (old db).days.row(id) is some(was)
      and db.days.row(id) is some(it)
      and (moves.announce called) == (it.date != was.date or it.start != was.start)
  }

  shares.catch_up(edit db, tx.now)
  saved = db.day(id)
  changed = details.over(DayDetails(saved))
  if changed.date == saved.date and changed.start == saved.start {
    db.days.put(id, Day { ..saved, title: changed.title })
  } else {
    if db.is_packed_up(id) {
      fail calls.invalid("This day has been packed up, so it can't be moved.")
    }

    day = coming_day(changed, time_zone, tx.now)
    if day.date != saved.date { reminders.schedule(edit db, id, day, tx.now) }
    moves.announce(edit db, edit tx, access.teacher(db, staff), id, was: saved, day: day)
    shares.reschedule(edit db, id, day, tx.now)
    db.days.put(id, day)
  }

  changed
}

export mutation remove(staff: Staff, edit db: State, edit tx: Tx, seen: Seen<ListedDay>) {
  // A removal is announced just when filming hasn't started.
  claim if succeeds {
    (call_offs.announce called) == facts.is_open(old db, seen.value.id, old tx.now)
  }

  shares.catch_up(edit db, tx.now)
  (id, teacher) = (seen.value.id, access.teacher(db, staff))
  day = db.days.get(id) else return
  seen.check_unchanged(describe(db, teacher, shares.share_out(db), id, tx.now))
  if not day.has_started(tx.now) { call_offs.announce(db, edit tx, teacher, id, day) }
  its_needs = db.needs_of(id)
  spec before = db
  for done, (need_id, need) in its_needs {
    invariant identical(db.days, before.days)
    invariant every other: Text {
      db.needs.row(other) is none or identical(db.needs.row(other), before.needs.row(other))
    }

    invariant every other: Text {
      if db.needs.row(other)?.day_id == id {
        any i in done..its_needs.size { its_needs[i].0 == other }
      }
    }

    needs.remove_with_promises(edit db, need_id, need)
  }

  prove db.needs.rows_with(it => it.day, id).size() == 0
  reminders.cancel(edit db, id)
  heard.forget_day(edit db, id)
  db.stages.remove(id)
  db.days.remove(id)
}

fn coming_day(details: DayDetails, time_zone: Str, now: Moment) -> Day {
  clocks = tzdata.load(time_zone)
    else fail calls.invalid("We don't know your device's time zone. Try another device.")
  day_after =
    details.date.plus_days(1) else fail calls.invalid("That date is too far away.", field: "date")

  day = Day {
    title: details.title,
    date: details.date,
    start: details.start,
    starts_at: first_reaching(clocks, zone.LocalTime { date: details.date, time: details.start }),
    ends_at: clocks.start_of_day(day_after),
  }

  if day.is_over(now) {
    fail calls.invalid("That date has already passed.", field: "date")
  }

  day
}

// When the clocks first show a time, or jump past it.
fn first_reaching(clocks: zone.Zone, wall: zone.LocalTime) -> Moment {
  match clocks.to_moment(wall) {
    :unique(moment) | :ambiguous(moment, _) => moment
    :skipped(before, _) => clocks.next_change(before) else panic("only a change skips a time")
  }
}
