// Works out which tasks need a coach's attention, from the entries that she has shared.
import time { Date }
import ../share/marks { Mark, recent_days }
import ./pace { DayMark }

// From the most pressing to the least.
pub type Need = help | reminders | unknown | steady

// `days` has a place for each recent day, and ends with today.
pub data Recent { need: Need, help_count: Int, reminder_count: Int, days: List<Mark?> }

pub fn recent(shared: [DayMark], today: Date) -> Recent {
  days: List<Mark?> = List.filled_by(recent_days, at => {
    shared.first_where(it => time.days_between(it.day, today) == recent_days - 1 - at)?.mark
  })

  help_count = days.count(mark => mark == :needed_help)
  reminder_count = days.count(mark => mark == :with_reminder)
  is_empty = days.all(mark => mark is none)
  Recent {
    need: need(help_count > 0, reminder_count > 0, is_empty),
    help_count,
    reminder_count,
    days,
  }
}

table need(has_help: Bool, has_reminders: Bool, is_empty: Bool) -> Need {
  true | _    | _    => :help
  _    | true | _    => :reminders
  _    | _    | true => :unknown
  _    | _    | _    => :steady
}

// The more pressing of two tasks has the lower key.
pub fn Recent.urgency(self) -> (Int, Int, Int) { (Int(@need), -@help_count, -@reminder_count) }
