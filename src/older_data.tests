// upgrades.tests starts the server on stores that earlier releases really saved.

const friday = Day {
  title: "The moon landing",
  date: time.Date { year: 1970, month: 1, day: 2 },
  start: start_time.usual_start,
  starts_at: Moment.epoch() + 39h,
  ends_at: Moment.epoch() + 48h,
}

test "a day that was saved without a start has one at 3 pm, by the clock that set its date" {
  in_london = DayV1 { title: friday.title, date: friday.date, ends_at: friday.ends_at }
  expect Day.upgrade(in_london) == friday

  in_new_york = Day.upgrade(DayV1 { ..in_london, ends_at: friday.ends_at + 5h })
  expect in_new_york.starts_at == time.parse("1970-01-02T20:00:00Z")
    and in_new_york.start == friday.start
}

test "a day that was packed up with no receipt added what was entered, and has its midnight" {
  wire = Thing { name: "Wire", count: 2 }
  var packed = State {}
  packed.days.put("friday", Day { ..friday, ends_at: friday.starts_at })
  packed.stages.put("friday", :packed_before_receipts([wire]))
  expect packed.receipt("friday")
    == Receipt { id: "", put_away: [wire], added: [wire], midnight: friday.ends_at }

  // This one starts at 9:30 am in New York.
  start = time.TimeOfDay { hour: 9, minute: 30, second: 0, ms: 0 }
  starts_at = friday.starts_at - 30m
  packed.days.put("friday", Day { ..friday, start, starts_at, ends_at: starts_at + 1h })
  expect packed.receipt("friday")?.midnight == friday.ends_at + 5h
}
