// Compares the runs that are found in the saved rows with a plain count, day by day.
import time { Date }
import server/private_rows { Private }
import ../share/marks { Mark }
import ./helpers { nth_day }
import ./state { Entry, Task }

type DayNumber = Int where 0 <= it <= 11
type Start = Int where -1 <= it <= 12

// A mark of none clears that day. Every day begins as fine alone, so that long runs are common.
data Step { is_hers: Bool, is_same_task: Bool, day: DayNumber, mark: Mark? }

fn plain_count(days: [Mark?], start: Int) -> Int {
  var count = 0
  for day, mark in days {
    if day < start or mark is none { continue }
    count = if mark == :fine_alone { count + 1 } else { 0 }
  }

  count
}

test "a run is the same as a plain count, whatever other tasks and employees hold" (
  steps: List<Step>,
  start: Start,
) {
  var db = State {}
  var days: List<Mark?> = List.filled(12, some(Mark.fine_alone))
  db.tasks.put(("maya", 1), Task { name: "Till", helps: "", support: :alongside })
  for day in 0..12 { set_mark(edit db, "maya", 1, day, :fine_alone) }
  for step in steps {
    set_mark(
      edit db,
      if step.is_hers { "maya" } else { "mayb" },
      if step.is_same_task { 1 } else { 2 },
      step.day,
      step.mark,
    )
    if step.is_hers and step.is_same_task { days[step.day] = step.mark }
  }

  if start >= 0 {
    declined = Decision {
      day: nth_day(0),
      from: :alongside,
      to: :alongside,
      next_run_starts: nth_day(start),
    }

    db.decisions.put(("maya", 1), Private("maya", [declined]))
  }

  (reader, expected) = (private_rows.read_as("maya"), plain_count(days, start))
  expect length(db, reader, 1) == min(expected, 5)
  expect (offer(db, reader, 1) == :nearby) == (expected >= 5)
}

fn set_mark(edit db: State, employee: Str, number: Int, day: Int, mark: Mark?) {
  key: (Text, Int, Date) = (employee, number, nth_day(day))
  if mark is some(how) {
    db.entries.put(key, Private(employee, Entry { mark: how }))
  } else {
    db.entries.remove(key)
  }
}
