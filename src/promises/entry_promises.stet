// Proves which day an entry is for, that she can always reach it, and what sharing it does.
import calls { Seen }
import time { Date }
import server/backend { Now, User }
import server/private_rows
import ../../share/marks { Mark }
import ../access
import ../check_in
import ../sharing { is_among, is_shared_copy, Sharing }
import ../state { day_at, DayEnd, State }

// ## Days

// A day runs for 24 hours of her clock from the hour that she chose, so midnight can't split a
// shift. This leaves out the calendar's first and last years.
pub proof fn a_day_runs_from_her_hour(day: Date, ends_at: DayEnd, clock: Moment) {
  require 0 < day.year < 9999

  spec start = day.start_of_day() + 1h * ends_at
  claim (day_at(clock, ends_at) == day) == (start <= clock < start + 24h)
}

// Whatever day it is for her, she can correct and clear an entry that exists.
pub fn an_entry_is_always_in_reach(
  edit db: State,
  user: User,
  now: Now,
  number: Int,
  day: Date,
  corrected: Mark,
) -> ProofOnly<Bool> fails nothing {
  claim result

  me = access.as_employee(db, user) catch _ { return proof_only(true) }
  if not db.tasks.has((me.id, number)) or me.entry(db, number, day) is none {
    return proof_only(true)
  }

  check_in.mark(user, edit db, now, number, day, corrected) catch _ { return proof_only(false) }
  shown = check_in.own_entry(db, me, number, day) else return proof_only(false)
  check_in.clear(user, edit db, Seen.of(shown)) catch _ { return proof_only(false) }
  proof_only(shown.mark == corrected and db.entries.row((me.id, number, day)) is none)
}

// ## Sharing

// Sharing shares each entry that she chose, and changes no other.
pub fn shares_just_what_she_chose(
  edit db: State,
  user: User,
  seen: Seen<Sharing>,
) -> ProofOnly<Bool> fails nothing {
  claim result

  sharing.share(user, edit db, seen) catch _ { return proof_only(true) }
  Sharing { coach, entries } = seen.value
  proof_only(
    every key: (Text, Int, Date) {
      (was, now) = ((old db.entries).row(key), db.entries.row(key))
      if is_among(entries, user.id, key) {
        is_shared_copy(now, was, user.id, coach.term)
      } else {
        identical(now, was)
      }
    }
  )
}

// What her coach can then read of each is the mark and the note that her screen sent.
pub fn shares_the_words_she_saw(edit db: State, user: User, seen: Seen<Sharing>) -> ProofOnly<Bool>
    fails nothing {
  claim result

  sharing.share(user, edit db, seen) catch _ { return proof_only(true) }
  Sharing { coach, entries } = seen.value
  proof_only(
    every shown in entries {
      access.shared_entry(db, user.id, coach.term, shown.task_number, shown.day) is some(sent)
        and (sent.mark, sent.note) == (shown.mark, shown.note)
    }
  )
}

// She's never refused, and the entry is then shared with nobody.
pub fn making_private_always_works(
  edit db: State,
  user: User,
  number: Int,
  day: Date,
) -> ProofOnly<Bool> fails nothing {
  claim result

  spec is_employee = db.people.row(user.id)?.role == :employee
  sharing.make_private(user, edit db, number, day) catch _ { return proof_only(not is_employee) }
  stored = db.entries.get((user.id, number, day))
  proof_only(stored?.read(private_rows.read_as(user.id))?.shared_in_term is none)
}
