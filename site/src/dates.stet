// Dates in words. They always have the weekday, since shifts are remembered by it.
import locale
import time { Date }

// As in "Monday, Mar 1".
pub fn long_day(day: Date) -> Text {
  "{locale.date(day, :weekday)}, {locale.date(day, :month_and_day)}"
}
