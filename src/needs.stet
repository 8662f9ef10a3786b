// Works out which tasks need a coach's attention, from the entries that she has shared.
import time { Date }
import ../share/marks { Mark, recent_days }
import ./pace { DayMark }

// This many shared entries of fine alone outweigh whatever came before them.
const settling_run = 5

// From the most pressing to the least.
pub type Need = help | reminders | unknown | steady

// `days` has a place for each recent day, and ends with today.
pub data Recent { need: Need, help_count: Int, reminder_count: Int, days: List<Mark?> }

pub fn recent(shared: [DayMark], today: Date) -> Recent {
  days: List<Mark?> = List.filled_by(recent_days, at => {
    shared.first_where(it => time.days_between(it.day, today) == recent_days - 1 - at)?.mark
  })

  help_count = days.count(mark => mark == :needed_help)
  reminder_count = days.count(mark => mark == :with_reminder)
  marks = days.filter_map(mark => mark)
  has_settled = marks.size >= settling_run
    and marks[marks.size - settling_run..].all(mark => mark == :fine_alone)
  Recent {
    need: need(has_settled, help_count > 0, reminder_count > 0, marks.is_empty()),
    help_count,
    reminder_count,
    days,
  }
}

table need(has_settled: Bool, has_help: Bool, has_reminders: Bool, is_empty: Bool) -> Need {
  true | _    | _    | _    => :steady
  _    | true | _    | _    => :help
  _    | _    | true | _    => :reminders
  _    | _    | _    | true => :unknown
  _    | _    | _    | _    => :steady
}

// The more pressing of two tasks has the lower key. All that are fine alone rank alike.
pub fn Recent.urgency(self) -> (Int, Int, Int) {
  if @need == :steady { return (Int(@need), 0, 0) }
  (Int(@need), -@help_count, -@reminder_count)
}
