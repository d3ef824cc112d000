// The filming days, as a teacher plans them.
import calls
import time
import tzdata
import server/backend { Now, Staff, Tx }
import ./state { Day, State }

pub type Title = state.Title

pub data DayDetails { title: Title, date: time.Date }
pub data ListedDay { key id: Text, details: DayDetails, is_over: Bool }

// The coming days have the soonest first, and the past ones have the latest first.
pub data Calendar { coming: List<ListedDay> = [], past: List<ListedDay> = [] }

export query calendar(_: Staff, db: State, now: Now) -> Calendar {
  var days = Calendar {}
  for (id, day) in db.days_in_order() {
    listed = describe(id, day, now)
    if listed.is_over { days.past.push(listed) } else { days.coming.push(listed) }
  }

  days.past.reverse()
  days
}

export query one(_: Staff, db: State, now: Now, id: Text) -> ListedDay {
  describe(id, db.day(id), now)
}

fn describe(id: Str, day: Day, now: Moment) -> ListedDay {
  ListedDay {
    id,
    details: DayDetails { title: day.title, date: day.date },
    is_over: day.is_over(now),
  }
}

// `time_zone` is the teacher's, such as "Europe/London". Returns the new day's id.
export mutation add(
  _: Staff,
  edit db: State,
  edit tx: Tx,
  time_zone: Text,
  details: DayDetails,
) -> Text {
  id = tx.new_id()
  db.days.insert(id, coming_day(details, time_zone, tx.now))
  id
}

fn coming_day(details: DayDetails, time_zone: Str, now: Moment) -> Day {
  clocks = tzdata.load(time_zone)
    else fail calls.invalid("We don't know your device's time zone. Try another device.")
  day_after =
    details.date.plus_days(1) else fail calls.invalid("That date is too far away.", field: "date")

  day = Day { title: details.title, date: details.date, ends_at: clocks.start_of_day(day_after) }
  if day.is_over(now) {
    fail calls.invalid("That date has already passed.", field: "date")
  }

  day
}
