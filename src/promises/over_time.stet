// Each rule looks at one change, so a harm that takes several could slip between them.
// `State.rules` proves that every mutation is a fair step, and this proves what follows for any
// series of those. None of it is built.
import time { Date }
import server/private_rows { Reader }
import ../runs
import ../state { State }
import ./offer_promises

// ## One run can't earn two offers

spec fn start_of(db: State, her: Reader, number: Int) -> Date? {
  offer_promises.last_decision(db, her, number)?.next_run_starts
}

spec fn goes_down(before: State, after: State, her: Reader, number: Int) -> Bool {
  before.tasks.row((her.owner, number)) is some(was)
    and after.tasks.row((her.owner, number)) is some(now)
    and Int(now.support) > Int(was.support)
}

spec fn decision_count(db: State, her: Reader, number: Int) -> Int {
  db.decisions.row((her.owner, number))?.read(her)?.size else 0
}

// She accepts, declines or chooses more support, or her support goes down in any other way.
spec fn ends_run(before: State, after: State, her: Reader, number: Int) -> Bool {
  decision_count(after, her, number) != decision_count(before, her, number)
    or goes_down(before, after, her, number)
}

spec fn is_left_behind(db: State, her: Reader, number: Int, day: Date) -> Bool {
  start_of(db, her, number) is some(start) and day < start
}

// The end of a run leaves behind every day that she had marked, and no such day ever comes back.
pub spec fn uses_up_runs(before: State, after: State) -> Bool {
  every her: Reader, number: Int, day: Date {
    was_used =
      ends_run(before, after, her, number) and runs.mark_on(before, her, number, day) is not none
    if was_used or is_left_behind(before, her, number, day) {
      is_left_behind(after, her, number, day)
    }
  }
}

// If the first change in `states` ended a run, then whatever happens next, an offer needs five
// entries that are all later than any that she had made by then. No clock comes into this, so it
// holds however she changes her hour or her time zone.
pub proof fn a_run_is_used_once(states: [State], her: Reader, number: Int, used: Date) {
  require states.size >= 2
  require every i in 1..states.size { uses_up_runs(states[i - 1], states[i]) }
  require ends_run(states[0], states[1], her, number)
  require runs.mark_on(states[0], her, number, used) is not none

  spec latest = states[states.size - 1]
  claim if runs.offer(latest, her, number) returns some(_) {
    days = runs.latest_marks(latest, her, number).map(it => it.day)
    offer_promises.are_five_straight(latest, her, number, days) and days[4] > used
  }

  prove every i in 1..states.size { is_left_behind(states[i], her, number, used) }
  offer_promises.offer_follows_five_straight(latest, her, number)
}

// ## A new coach starts with nothing

spec fn term_of(db: State, her: Reader) -> Int { db.teams.row(her.owner)?.coach_term else 0 }

// No entry is shared, no visit is planned and no request is made in that term or a later one.
spec fn has_nothing_from(db: State, her: Reader, term: Int) -> Bool {
  (every number: Int, day: Date {
    if db.entries.row((her.owner, number, day))?.read(her)?.shared_in_term is some(it) { it < term }
  })
    and every number: Int {
      if db.visits.row((her.owner, number))?.read(her) is some(visit) { visit.term < term }
    }
    and if db.requests.row(her.owner)?.read(her) is some(saved) { saved.term < term }
}

spec fn has_nothing_for_later_terms(db: State) -> Bool {
  every her: Reader { has_nothing_from(db, her, term_of(db, her) + 1) }
}

pub proof fn new_server_has_nothing_for_later_terms() {
  claim has_nothing_for_later_terms(State {})
}

spec fn coach_joins(before: State, after: State, her: Reader) -> Bool {
  coach = after.teams.row(her.owner)?.coach
  coach is some(:joined(_)) and coach != before.teams.row(her.owner)?.coach
}

// A coach sees only their own term's rows, so there must be none when they join.
pub spec fn starts_coaches_afresh(before: State, after: State) -> Bool {
  if has_nothing_for_later_terms(before) {
    has_nothing_for_later_terms(after) and every her: Reader {
      if coach_joins(before, after, her) { has_nothing_from(after, her, term_of(after, her)) }
    }
  }
}
