// Dates, as the screens write them.
import locale
import time

// Gives text such as "Friday, Mar 5".
pub fn day_name(date: time.Date) -> Text {
  "{locale.date(date, :weekday)}, {locale.date(date, :month_and_day)}"
}

// A filming day ends at midnight in this zone.
pub fn time_zone() -> Text { locale.zone_name() else "UTC" }
