// The app's main rule: when less support is offered. These are plain functions on plain values.
import time { Date }
import ../share/marks { Mark }
import ../share/support { steady_run, Support }

pub data DayMark { day: Date, mark: Mark }

// Counts her latest entries of fine alone, and stops at a steady run. A day without the task has no
// entry, so it can't count or break the run. Entries from before `start` belong to an earlier run.
pub fn run_length(newest_first: [DayMark], start: Date?) -> Int {
  claim 0 <= result <= min(5, newest_first.size)
  claim every i in 0..result { counts(newest_first[i], start) }
  claim result == 5 or result == newest_first.size or not counts(newest_first[result], start)

  end = newest_first.find_where(entry => not counts(entry, start)) else newest_first.size
  min(end, steady_run)
}

fn counts(entry: DayMark, start: Date?) -> Bool {
  claim if result { entry.mark == :fine_alone }

  entry.mark == :fine_alone and (if start is some(first) { entry.day >= first } else { true })
}

// Returns the level that she's offered, or none.
pub fn offer(support: Support, run: Int) -> Support? {
  claim (result is not none) == (run >= 5 and support != :independent)
  claim if result is some(level) { Int(level) == Int(support) + 1 }

  if run >= steady_run { one_step_back(support) } else { none }
}

table one_step_back(support: Support) -> Support? {
  :alongside   => :nearby
  :nearby      => :reminders
  :reminders   => :independent
  :independent => none
}

// The first day that counts after she has decided something. It's today, unless she has marked
// today already. So neither an old entry nor a day that she fills in later can earn a second offer.
// It's never before `last_start`, or she could free a day by clearing it and deciding again.
pub fn next_start(today: Date, latest_entry: Date?, last_start: Date?) -> Date {
  claim result >= today and result >= (last_start else today)
  claim if latest_entry is some(latest) { result > latest }
  claim result == today or result == last_start or latest_entry?.plus_days(1) == result

  earliest = max(today, last_start else today)
  latest = latest_entry else return earliest
  if latest < earliest { return earliest }
  latest.plus_days(1) else panic("the calendar has ended")
}
