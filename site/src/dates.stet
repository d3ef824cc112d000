// Dates, as the screens write them.
import locale
import time

// Gives text such as "Friday, Mar 5".
pub fn day_name(date: time.Date) -> Text {
  "{locale.date(date, :weekday)}, {locale.date(date, :month_and_day)}"
}

// The same for a narrow place, where a line mustn't break between the month and its day.
pub view DayName(date: time.Date) {
  "{locale.date(date, :weekday)}, "
  <span class="month-and-day">{locale.date(date, :month_and_day)}</span>
}

// Gives text such as "Friday, Mar 5, 3:00 PM".
pub fn day_and_time(date: time.Date, start: time.TimeOfDay) -> Text {
  "{day_name(date)}, {locale.time(start)}"
}

// A filming day starts, and ends at midnight, in this zone.
pub fn time_zone() -> Text { locale.zone_name() else "UTC" }
