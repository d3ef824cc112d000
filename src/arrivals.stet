// Ticking off supplies as they arrive. Only teachers can call these, since they name families.
import calls { Seen }
import fields
import time
import server/backend { Now, Staff }
import server/private_rows { Private }
import ../share/progress { Progress }
import ../share/supply { Count }
import ./access { Viewer }
import ./account
import ./state { Arrival, State }

// A promise as a teacher saw it when they ticked it off.
pub data Ticket { need_id: Text, parent_id: Text, progress: Progress }

pub data Line {
  ticket: Ticket,
  date: time.Date,
  supply: Text,
  parent: Text,
  family: Text?,
  to_come: Count,
  not_brought: Count,
}

pub Line is fields.Fields

// Each family's promises are together, as they'd be in its bag.
export query of_day(staff: Staff, db: State, now: Now, day_id: Text) -> List<Line> {
  lines(db, access.teacher(db, staff), day_id, now)
    .sorted_by(line => (line.family else "", line.parent))
}

// The latest day comes first.
export query not_brought(staff: Staff, db: State, now: Now) -> List<Line> {
  teacher = access.teacher(db, staff)
  everything =
    db.days_in_order().reversed().flat_map(((day_id, _)) => lines(db, teacher, day_id, now))
  everything.filter(line => line.not_brought > 0)
}

fn lines(db: State, teacher: Viewer, day_id: Str, now: Moment) -> List<Line> {
  day = db.day(day_id)
  is_over = day.is_over(now)
  var found = List<Line>()
  for (need_id, need) in db.needs_of(day_id) {
    for (_, parent_id) in db.promises.all().under(need_id).keys() {
      progress = teacher.progress(db, need_id, parent_id)
      family = db.families.get(parent_id)
      found.push(Line {
        ticket: Ticket { need_id, parent_id, progress },
        date: day.date,
        supply: need.name,
        parent: account.name_of(db, parent_id),
        family,
        to_come: if family is none { 0 } else { progress.to_come(is_over) },
        not_brought: progress.not_brought(is_over),
      })
    }
  }

  found
}

// Says how many have arrived in all, and whether the rest isn't coming. That replaces what was
// ticked off before, so it also corrects a slip. It still works once the day is over, for a teacher
// who was too busy filming.
export mutation tick_off(
  staff: Staff,
  edit db: State,
  seen: Seen<Ticket>,
  count: Count,
  is_missed: Bool = false,
) {
  Ticket { need_id, parent_id, .. } = seen.value
  key = (need_id, parent_id)
  if not db.promises.has(key) {
    fail calls.not_found("That promise is no longer there. It may have been taken back.")
  }

  progress = access.teacher(db, staff).progress(db, need_id, parent_id)
  seen.check_unchanged(Ticket { need_id, parent_id, progress })
  arrival = Arrival { count, is_missed: is_missed and count < progress.promised }
  if arrival == Arrival {} {
    db.arrivals.remove(key)
  } else {
    db.arrivals.put(key, Private(parent_id, arrival))
  }
}
