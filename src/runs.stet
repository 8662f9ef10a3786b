// Finds a task's run in the saved rows. Her screens and `State.rules` both ask here, and the Reader
// says whose rows they are.
import time { Date }
import server/private_rows { Reader }
import ../share/marks { Mark }
import ../share/support { steady_run, Support }
import ./pace { DayMark }
import ./state { Decision, State, Task }

// Newest first, and no more of them than a run needs.
pub fn latest_marks(db: State, reader: Reader, number: Int) -> List<DayMark> {
  claim result.size <= 5
  claim every it in result { mark_on(db, reader, number, it.day) == it.mark }
  claim every i in 1..result.size { result[i].day < result[i - 1].day }
  claim every day: Date {
    if mark_on(db, reader, number, day) is not none { result.size > 0 and day <= result[0].day }
  }

  claim every day: Date {
    if db.entries.row((reader.owner, number, day)) is not none {
      (any i in 0..result.size { result[i].day == day })
        or (result.size == 5 and day < result[4].day)
    }
  }

  keys = db.entries.keys_in(:under((reader.owner, number)))
  List.filled_by(min(steady_run, keys.size), back => {
    day = keys[keys.size - 1 - back].2
    stored = db.entries.get((reader.owner, number, day)) else panic("that key was just listed")
    entry = stored.read(reader) else panic("an entry's owner is in its key")
    DayMark { day, mark: entry.mark }
  })
}

// Oldest first.
pub fn decisions(db: State, reader: Reader, number: Int) -> List<Decision> {
  stored = db.decisions.get((reader.owner, number)) else return []
  stored.read(reader) else panic("a decision's owner is in its key")
}

// The first day that counts, or none if she has decided nothing yet.
pub fn start(db: State, reader: Reader, number: Int) -> Date? {
  decisions(db, reader, number).last()?.next_run_starts
}

pub fn length(db: State, reader: Reader, number: Int) -> Int {
  pace.run_length(latest_marks(db, reader, number), start(db, reader, number))
}

pub fn offer(db: State, reader: Reader, number: Int) -> Support? {
  saved = try db.tasks.get((reader.owner, number))
  if saved.is_active { pace.offer(saved.support, length(db, reader, number)) } else { none }
}

// For claims, this reads the row by itself, and shares no code with the functions above.
pub spec fn mark_on(db: State, reader: Reader, number: Int, day: Date) -> Mark? {
  db.entries.row((reader.owner, number, day))?.read(reader)?.mark
}
