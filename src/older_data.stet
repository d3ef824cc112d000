// How the rows that earlier releases saved are read. respelling.stet brings their names up to date,
// and the emails that they left waiting are upgraded at the ends of the files in emails/.
part of state

// ## Days from before there was a start time

pub Day is store.Row {
  version = 2

  // These days start at 3 pm. Their time zone wasn't saved, so that's counted back from midnight.
  fn upgrade(take old: DayV1) -> Day {
    Day {
      title: old.title,
      date: old.date,
      start: time.TimeOfDay { hour: 15, minute: 0, second: 0, ms: 0 },
      starts_at: old.ends_at - 9h,
      ends_at: old.ends_at,
    }
  }
}

data DayV1 { title: Title, date: time.Date, ends_at: Moment }
pub DayV1 is store.Row

// ## Days that were packed up before there were receipts

// These are the names that the cases were first saved under.
pub Stage is store.Row {
  packed as "packed_up_with"
  packed_before_receipts as "packed_up"
}

// What fitted in the cupboard wasn't saved, so all of it counts as added. Nor was the day's time
// zone, so its midnight is counted on from its start.
fn estimated_receipt(day: Day, put_away: List<Thing>) -> Receipt {
  midnight = day.starts_at + (24h - Duration.from_ms(day.start.ms_since_midnight()))
  Receipt { id: "", put_away, added: put_away, midnight: max(day.ends_at, midnight) }
}

// ## Names from before today's `spelling.key`

// The server does this by itself, as it first starts.
fn is_respelling(before: State, after: State, tx: Tx) -> Bool {
  after.is_respelled and not before.is_respelled and tx.user_id == ""
}

// The one exception to rule 6 of NOTES.md.
fn check_respelling(before: State, after: State, edit tx: Tx) {
  moves_nobody = after.families.all_changes(
    before.families,
    (_, was, name) => was.map(spelling.key) == name.map(spelling.key),
  )
  kept_the_rest = tx.keeps_rule(
    "respelling changes only the cupboard, and how families are spelled",
    moves_nobody
      and sets_only_own_name(before, after, tx)
      and same_plans(before, after)
      and same_arrivals(before, after),
  )
  proved require kept_the_rest
}
