// Finds a task's run in the saved rows. Her screens and `State.rules` both ask here, and the Reader
// says whose rows they are.
import server/private_rows { Reader }
import ../share/support { steady_run, Support }
import ./pace { DayMark }
import ./state { Decision, State }

// Newest first, and no more of them than a run needs.
pub fn latest_marks(db: State, reader: Reader, number: Int) -> List<DayMark> {
  db.entries.all().under((reader.owner, number)).reversed().limit(steady_run).map(row => {
    stored = row.value()
    entry = stored.read(reader) else panic("an entry's owner is in its key")
    DayMark { day: row.key().2, mark: entry.mark }
  })
}

// Oldest first.
pub fn decisions(db: State, reader: Reader, number: Int) -> List<Decision> {
  stored = db.decisions.get((reader.owner, number)) else return []
  stored.read(reader) else panic("a decision's owner is in its key")
}

pub fn length(db: State, reader: Reader, number: Int) -> Int {
  start = decisions(db, reader, number).last()?.next_run_starts
  pace.run_length(latest_marks(db, reader, number), start)
}

pub fn offer(db: State, reader: Reader, number: Int) -> Support? {
  saved = try db.tasks.get((reader.owner, number))
  if saved.is_active { pace.offer(saved.support, length(db, reader, number)) } else { none }
}
