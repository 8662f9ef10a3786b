// Proves when she has an offer, and what her answer does.
import calls { Seen }
import time { Date }
import server/backend { Now, User }
import server/private_rows { Reader }
import ../../share/support { Support }
import ../access
import ../offers { is_employee, Offer }
import ../pace { DayMark }
import ../runs { mark_on }
import ../state { Decision, State, Task }

// ## When she has an offer
// The spec functions read the rows for themselves, and share no code with runs.stet's search.

pub spec fn last_decision(db: State, reader: Reader, number: Int) -> Decision? {
  db.decisions.row((reader.owner, number))?.read(reader)?.last()
}

// Whether `days`, newest first, are five straight entries of fine alone since her last decision.
// They may be any distance apart, since only a day with another mark breaks them.
pub spec fn are_five_straight(db: State, reader: Reader, number: Int, days: [Date]) -> Bool {
  days.size == 5
    and (every i in 0..5 { mark_on(db, reader, number, days[i]) == :fine_alone })
    and (every i in 1..5 { days[i] < days[i - 1] })
    and (if last_decision(db, reader, number) is some(last) { last.next_run_starts <= days[4] })
    and every day: Date {
      if days[4] <= day and mark_on(db, reader, number, day) is some(mark) { mark == :fine_alone }
    }
}

pub proof fn offer_follows_five_straight(db: State, reader: Reader, number: Int) {
  claim if runs.offer(db, reader, number) returns some(_) {
    are_five_straight(db, reader, number, runs.latest_marks(db, reader, number).map(it => it.day))
  }
}

pub proof fn five_straight_bring_an_offer(db: State, reader: Reader, number: Int, days: [Date]) {
  require are_five_straight(db, reader, number, days)

  claim if db.tasks.row((reader.owner, number)) is some(saved)
      and saved.is_active
      and saved.support != :independent
      and runs.offer(db, reader, number) returns offered {
    offered is some(level) and Int(level) == Int(saved.support) + 1
  }

  // Each of her latest five entries is at least as late as the matching one of those days.
  if runs.latest_marks(db, reader, number) returns run {
    prove run.size > 0 and run[0].day >= days[0]
    prove run.size > 1 and run[1].day >= days[1]
    prove run.size > 2 and run[2].day >= days[2]
    prove run.size > 3 and run[3].day >= days[3]
    prove run.size > 4 and run[4].day >= days[4]
  }
}

pub proof fn a_review_day_affects_no_run_or_offer(
  db: State,
  other: State,
  her: Reader,
  number: Int,
) {
  require identical((db.entries, db.decisions), (other.entries, other.decisions))
  require db.tasks.row((her.owner, number)) is some(one)
    and other.tasks.row((her.owner, number)) is some(another)
    and another == Task { ..one, reviewed_on: another.reviewed_on }

  claim if runs.length(db, her, number) returns a and runs.length(other, her, number) returns b {
    a == b
  }

  claim if runs.offer(db, her, number) returns a and runs.offer(other, her, number) returns b {
    a == b
  }
}

// The harm to rule out is that she's offered less support just after she has struggled, or on the
// strength of too few entries.
pub proof fn no_offer_too_soon(support: Support, newest_first: [DayMark], start: Date?) {
  claim if pace.offer(support, pace.run_length(newest_first, start)) is not none {
    newest_first.size >= 5 and every i in 0..5 { newest_first[i].mark == :fine_alone }
  }
}

// ## Her decisions
// With claims on the mutations themselves, the proof of `State.rules` would know only what those
// claims say.

// Her answer is saved just when the offer is still as she saw it, and only a yes changes her
// support.
pub fn answer_does_as_she_says(
  edit db: State,
  user: User,
  now: Now,
  seen: Seen<Offer>,
  accepts: Bool,
) -> ProofOnly<Bool> fails nothing {
  claim result

  me = access.as_employee(db, user) catch _ { return proof_only(not is_employee(db, user)) }
  offer = seen.value
  level = me.offer(db, offer.task_number)
  spec is_valid = offer.to == level and is_current(db, user, offer)
  offers.answer(user, edit db, now, seen, accepts) catch _ { return proof_only(not is_valid) }
  proof_only(
    is_valid
      and support_of(db, user, offer.task_number) == (if accepts { offer.to } else { offer.from })
      and decision_count(db, user, offer.task_number) == offer.round + 1
      and db.tasks.differs_only_at(old db.tasks, (user.id, offer.task_number))
  )
}

pub fn more_support_is_never_refused(
  edit db: State,
  user: User,
  now: Now,
  number: Int,
  support: Support,
) -> ProofOnly<Bool> fails nothing {
  claim result

  spec is_more =
    is_employee(db, user) and support_of(db, user, number) is some(was) and Int(support) < Int(was)
  offers.choose_more(user, edit db, now, number, support) catch _ { return proof_only(not is_more) }
  proof_only(is_more and support_of(db, user, number) == support)
}

spec fn support_of(db: State, user: User, number: Int) -> Support? {
  db.tasks.row((user.id, number))?.support
}

spec fn decision_count(db: State, user: User, number: Int) -> Int {
  db.decisions.row((user.id, number))?.read(private_rows.read_as(user.id))?.size else 0
}

spec fn is_current(db: State, user: User, offer: Offer) -> Bool {
  db.tasks.row((user.id, offer.task_number)) is some(saved)
    and (offer.task_name, offer.from) == (saved.name, saved.support)
    and offer.round == decision_count(db, user, offer.task_number)
}
