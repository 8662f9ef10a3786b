// Proves that replies don't depend on what their caller may not see. Each function makes the real
// calls on two States that differ only in such rows, and compares the replies, refusals included.
// Nothing calls these. They cover only the exports that they name, so add any new one that a coach
// or a supervisor can use.
import calls { Edit, Seen }
import time { Date }
import server/backend { Now, User }
import ./access { Coach }
import ./agreed
import ./coaching
import ./state { State }
import ./visit_plan { Plan }
import ./visits { Booking }

type Outcome<T, E> = replied(T) | refused(E)

fn outcome<T, E>(call: fn() -> T fails E) -> Outcome<T, E> {
  :replied(call() catch failure { return :refused(failure) })
}

fn replies_match<T, E>(db: State, other: State, query: fn(State) -> T fails E) -> ProofOnly<Bool> {
  before = outcome(() => query(db))
  after = outcome(() => query(other))
  proof_only(identical(before, after))
}

// ## Her supervisor

// Swapping all the entries, decisions and visits for any others makes no difference to the reply.
pub fn agreed_support_ignores_private_rows(
  db: State,
  take other: State,
  user: User,
) -> ProofOnly<Bool> fails nothing {
  claim result

  swapped = State { ..other, people: copy db.people, teams: copy db.teams, tasks: copy db.tasks }
  replies_match(db, swapped, saved => agreed.for_my_teams(user, saved))
}

// ## Her coach

// Takes the entries and the decisions from `other`.
fn with_other_entries(db: State, take other: State) -> State {
  State {
    ..other,
    people: copy db.people,
    teams: copy db.teams,
    tasks: copy db.tasks,
    visits: copy db.visits,
  }
}

// The same entries are shared with this user, by those whom they coach now.
spec fn share_the_same(db: State, other: State, user: User) -> Bool {
  every her: Text, number: Int, day: Date {
    if db.teams.row(her) is some(team) and team.coach == :joined(user.id) {
      identical(
        access.shared_entry(db, her, team.coach_term, number, day),
        access.shared_entry(other, her, team.coach_term, number, day),
      )
    }
  }
}

proof fn same_entries(db: State, other: State, user: User, coach: Coach) {
  require identical(db.teams, other.teams), share_the_same(db, other, user)
  require coach.holds_seat(db), coach.is_for(user)

  claim if coach.entries(db) returns a and coach.entries(other) returns b { identical(a, b) }

  if coach.entries(db) returns a and coach.entries(other) returns b {
    same_members_sorted(a, b, access.comes_before)
  }
}

pub type Reading = clients | one_client | entries | agenda | plan(number: Int)

// Every decision may differ, and so may every entry that isn't shared with this user now. That
// includes one that was made private again, and all that were shared with a coach who has left.
pub fn coach_reads_only_shared_entries(
  db: State,
  take other: State,
  user: User,
  now: Now,
  her: Text,
  reading: Reading,
) -> ProofOnly<Bool> fails nothing {
  proved require share_the_same(db, other, user)
  claim result

  swapped = with_other_entries(db, other)
  prove every coach: Coach {
    if coach.holds_seat(db)
        and coach.is_for(user)
        and coach.entries(db) returns a
        and coach.entries(swapped) returns b {
      identical(a, b)
    }
  } by {
    same_entries(db, swapped, user, coach)
  }

  match reading {
    :clients => replies_match(db, swapped, saved => coaching.clients(user, saved, now))
    :one_client => replies_match(db, swapped, saved => coaching.one_client(user, saved, now, her))
    :entries => replies_match(db, swapped, saved => coaching.shared_entries(user, saved, her))
    :agenda => replies_match(db, swapped, saved => visits.agenda(user, saved, now))
    :plan(number) => replies_match(db, swapped, saved => visits.plan_of(user, saved, her, number))
  }
}

pub type Planning = add(Plan) | change(number: Int, edited: Edit<Plan>) | cancel(Seen<Booking>)

fn plan_visit(edit db: State, user: User, now: Now, her: Text, planning: Planning) -> Plan? {
  match planning {
    :add(plan) => visits.add(user, edit db, now, her, plan)
    :change(number, edited) => return visits.change(user, edit db, now, her, number, edited)
    :cancel(seen) => visits.cancel(user, edit db, now, seen)
  }

  none
}

// Whether a visit is refused, and what's saved, doesn't depend on any entry or decision.
pub fn planning_ignores_entries(
  edit db: State,
  edit other: State,
  user: User,
  now: Now,
  her: Text,
  planning: Planning,
) -> ProofOnly<Bool> fails nothing {
  claim result

  other = with_other_entries(db, copy other)
  before = outcome(() => plan_visit(edit db, user, now, her, planning))
  after = outcome(() => plan_visit(edit other, user, now, her, planning))
  proof_only(identical(before, after) and identical(db.visits.contents(), other.visits.contents()))
}
