// Finds a task's run in the saved rows. Her screens and `State.rules` both ask here, and the Reader
// says whose rows they are.
import time { Date }
import server/private_rows { Reader }
import ../share/marks { Mark }
import ../share/support { steady_run, Support }
import ./pace { DayMark }
import ./state { Decision, State, Task }

// Newest first, and no more of them than a run needs.
pub fn latest_marks(db: State, reader: Reader, number: Int) -> List<DayMark> {
  claim result.size <= 5
  claim every it in result { mark_on(db, reader, number, it.day) == it.mark }
  claim every i in 1..result.size { result[i].day < result[i - 1].day }
  claim every day: Date {
    if mark_on(db, reader, number, day) is not none { result.size > 0 and day <= result[0].day }
  }

  claim every day: Date {
    if db.entries.row((reader.owner, number, day)) is not none {
      (any i in 0..result.size { result[i].day == day })
        or (result.size == 5 and day < result[4].day)
    }
  }

  keys = db.entries.keys_in(:under((reader.owner, number)))
  List.filled_by(min(steady_run, keys.size), back => {
    day = keys[keys.size - 1 - back].2
    stored = db.entries.get((reader.owner, number, day)) else panic("that key was just listed")
    entry = stored.read(reader) else panic("an entry's owner is in its key")
    DayMark { day, mark: entry.mark }
  })
}

// Oldest first.
pub fn decisions(db: State, reader: Reader, number: Int) -> List<Decision> {
  stored = db.decisions.get((reader.owner, number)) else return []
  stored.read(reader) else panic("a decision's owner is in its key")
}

// The first day that counts, or none if she has decided nothing yet.
pub fn start(db: State, reader: Reader, number: Int) -> Date? {
  decisions(db, reader, number).last()?.next_run_starts
}

pub fn length(db: State, reader: Reader, number: Int) -> Int {
  pace.run_length(latest_marks(db, reader, number), start(db, reader, number))
}

pub fn offer(db: State, reader: Reader, number: Int) -> Support? {
  saved = try db.tasks.get((reader.owner, number))
  if saved.is_active { pace.offer(saved.support, length(db, reader, number)) } else { none }
}

// ## What's proved
// These read the rows for themselves, and share no code with the functions above.

pub spec fn mark_on(db: State, reader: Reader, number: Int, day: Date) -> Mark? {
  db.entries.row((reader.owner, number, day))?.read(reader)?.mark
}

pub spec fn last_decision(db: State, reader: Reader, number: Int) -> Decision? {
  db.decisions.row((reader.owner, number))?.read(reader)?.last()
}

// Whether `days`, newest first, are five straight entries of fine alone since her last decision.
// They may be any distance apart, since only a day with another mark breaks them.
pub spec fn are_five_straight(db: State, reader: Reader, number: Int, days: [Date]) -> Bool {
  days.size == 5
    and (every i in 0..5 { mark_on(db, reader, number, days[i]) == :fine_alone })
    and (every i in 1..5 { days[i] < days[i - 1] })
    and (if last_decision(db, reader, number) is some(last) { last.next_run_starts <= days[4] })
    and every day: Date {
      if days[4] <= day and mark_on(db, reader, number, day) is some(mark) { mark == :fine_alone }
    }
}

pub proof fn offer_follows_five_straight(db: State, reader: Reader, number: Int) {
  claim if offer(db, reader, number) returns some(_) {
    are_five_straight(db, reader, number, latest_marks(db, reader, number).map(it => it.day))
  }
}

pub proof fn five_straight_bring_an_offer(db: State, reader: Reader, number: Int, days: [Date]) {
  require are_five_straight(db, reader, number, days)

  claim if db.tasks.row((reader.owner, number)) is some(saved)
      and saved.is_active
      and saved.support != :independent
      and offer(db, reader, number) returns offered {
    offered is some(level) and Int(level) == Int(saved.support) + 1
  }

  // Each of her latest five entries is at least as late as the matching one of those days.
  if latest_marks(db, reader, number) returns run {
    prove run.size > 0 and run[0].day >= days[0]
    prove run.size > 1 and run[1].day >= days[1]
    prove run.size > 2 and run[2].day >= days[2]
    prove run.size > 3 and run[3].day >= days[3]
    prove run.size > 4 and run[4].day >= days[4]
  }
}

pub proof fn a_review_day_affects_no_run_or_offer(
  db: State,
  other: State,
  her: Reader,
  number: Int,
) {
  require identical((db.entries, db.decisions), (other.entries, other.decisions))
  require db.tasks.row((her.owner, number)) is some(one)
    and other.tasks.row((her.owner, number)) is some(another)
    and another == Task { ..one, reviewed_on: another.reviewed_on }

  claim if length(db, her, number) returns a and length(other, her, number) returns b { a == b }
  claim if offer(db, her, number) returns a and offer(other, her, number) returns b { a == b }
}
