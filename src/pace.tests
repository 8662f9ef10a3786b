import ./helpers { nth_day }

// Reads a row of days that ends today, where A is fine alone, R is a reminder, H is help, and a dot
// is a day without the task.
fn history(days: Str) -> List<DayMark> {
  var newest_first = List<DayMark>()
  for at, letter in reverse days.bytes {
    mark: Mark = match letter {
      'A' => :fine_alone
      'R' => :with_reminder
      'H' => :needed_help
      else => continue
    }

    newest_first.push(DayMark { day: nth_day(at + 1 - days.size), mark })
  }

  newest_first
}

test "a run is the latest entries of fine alone" {
  expect run_length(history(""), none) == 0
  expect run_length(history("AAAA"), none) == 4
  expect run_length(history("HAAAAAA"), none) == 5
  expect run_length(history("AAARAA"), none) == 2
  expect run_length(history("AAAAAH"), none) == 0
}

test "days without the task neither count nor break a run" {
  expect run_length(history("AA..A.......A."), none) == 4
  expect run_length(history("A.A.A.A.A....."), none) == 5
}

test "entries from before the start don't count, and one on that day does" {
  expect run_length(history("AAAAAAA"), nth_day(-1)) == 2
}

test "a new run starts today, or else the day after her latest entry" {
  last_start: Date? = each(none, some(nth_day(-9)), some(nth_day(0)))
  expect next_start(nth_day(0), none, last_start) == nth_day(0)
  expect next_start(nth_day(0), nth_day(-4), last_start) == nth_day(0)
  expect next_start(nth_day(0), nth_day(0), last_start) == nth_day(1)

  // She has moved to an earlier zone.
  expect next_start(nth_day(0), nth_day(1), last_start) == nth_day(2)
}

test "a new run never starts before the last one did" {
  expect next_start(nth_day(0), none, nth_day(1)) == nth_day(1)
  expect next_start(nth_day(0), nth_day(0), nth_day(2)) == nth_day(2)
}
