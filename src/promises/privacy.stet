// Proves that replies don't depend on what their caller may not see. Each proof makes the real
// calls on two States that differ only in such rows, and compares the replies, refusals included.
// Nothing calls these. They cover only the exports that they name, so add any new one that shows
// one person another's rows.
import calls { Edit, Seen }
import time { Date }
import server/backend { Now, User }
import ../access { Coach, Teammate }
import ../agreed
import ../coaching
import ../requests
import ../series { Weeks }
import ../shifts
import ../state { State }
import ../suggestions
import ../visit_plan { Plan, Request, Words }
import ../visits { Booking }

type Outcome<T, E> = replied(T) | refused(E)

fn outcome<T, E>(call: fn() -> T fails E) -> Outcome<T, E> {
  :replied(call() catch failure { return :refused(failure) })
}

fn replies_match<T, E>(db: State, other: State, query: fn(State) -> T fails E) -> ProofOnly<Bool> {
  before = outcome(() => query(db))
  after = outcome(() => query(other))
  proof_only(identical(before, after))
}

// ## The agreed support

// Swapping all the private rows for any others makes no difference to the reply.
pub fn agreed_support_ignores_private_rows(
  db: State,
  take other: State,
  user: User,
) -> ProofOnly<Bool> fails nothing {
  claim result

  swapped = State { ..other, people: copy db.people, teams: copy db.teams, tasks: copy db.tasks }
  replies_match(db, swapped, saved => agreed.for_my_teams(user, saved))
}

// Her preview is just what her supervisor is sent about her, review days included.
pub fn her_preview_is_what_they_see(db: State, her: User, supervisor: User) -> ProofOnly<Bool>
    fails nothing {
  claim result

  preview = agreed.preview(her, db) catch _ { return proof_only(true) }
  sent = agreed.for_my_teams(supervisor, db) catch _ { return proof_only(true) }
  proof_only(
    every it in sent {
      if it.employee_id == her.id { identical(it, preview) }
    }
  )
}

// ## Every query about someone else

// The tasks of anyone whose team this user isn't on may differ. So may every decision, and every
// entry that isn't shared with this user now. That includes one that was made private again, and
// all that were shared with a coach who has left. So may the visits that she has cleared away, the
// shifts of anyone whom this user doesn't coach, and every request that isn't open to them now.
spec fn differ_only_in_secrets(db: State, other: State, user: User) -> Bool {
  identical((db.people, db.teams, db.visits), (other.people, other.teams, other.visits))
    and show_the_same_tasks(db, other, user)
    and show_the_same_shifts(db, other, user)
    and show_the_same_requests(db, other, user)
    and share_the_same_entries(db, other, user)
}

spec fn show_the_same_tasks(db: State, other: State, user: User) -> Bool {
  every her: Text, number: Int {
    if access.is_on_team(db, user, her) {
      identical(db.tasks.row((her, number)), other.tasks.row((her, number)))
    }
  }
}

spec fn show_the_same_shifts(db: State, other: State, user: User) -> Bool {
  every her: Text {
    if db.teams.row(her)?.coach == :joined(user.id) {
      identical(db.schedules.row(her), other.schedules.row(her))
    }
  }
}

spec fn show_the_same_requests(db: State, other: State, user: User) -> Bool {
  every her: Text {
    if db.teams.row(her) is some(team) and team.coach == :joined(user.id) {
      identical(
        access.open_request(db, her, team.coach_term),
        access.open_request(other, her, team.coach_term),
      )
    }
  }
}

spec fn share_the_same_entries(db: State, other: State, user: User) -> Bool {
  every her: Text, number: Int, day: Date {
    if db.teams.row(her) is some(team) and team.coach == :joined(user.id) {
      identical(
        access.shared_entry(db, her, team.coach_term, number, day),
        access.shared_entry(other, her, team.coach_term, number, day),
      )
    }
  }
}

pub fn agreed_keeps_secrets(db: State, other: State, user: User) -> ProofOnly<Bool> fails nothing {
  proved require differ_only_in_secrets(db, other, user)
  claim result

  proof same_tasks(db, other, user)
  replies_match(db, other, saved => agreed.for_my_teams(user, saved))
}

pub fn clients_keeps_secrets(db: State, other: State, user: User, now: Now) -> ProofOnly<Bool>
    fails nothing {
  proved require differ_only_in_secrets(db, other, user)
  claim result

  proof same_tasks(db, other, user)
  proof same_entries(db, other, user)
  replies_match(db, other, saved => coaching.clients(user, saved, now))
}

pub fn one_client_keeps_secrets(
  db: State,
  other: State,
  user: User,
  now: Now,
  her: Text,
) -> ProofOnly<Bool> fails nothing {
  proved require differ_only_in_secrets(db, other, user)
  claim result

  proof same_tasks(db, other, user)
  proof same_entries(db, other, user)
  replies_match(db, other, saved => coaching.one_client(user, saved, now, her))
}

pub fn shared_entries_keeps_secrets(
  db: State,
  other: State,
  user: User,
  her: Text,
) -> ProofOnly<Bool> fails nothing {
  proved require identical(db.teams, other.teams)
  proved require show_the_same_tasks(db, other, user) and share_the_same_entries(db, other, user)
  claim result

  proof same_entries(db, other, user)
  replies_match(db, other, saved => coaching.shared_entries(user, saved, her))
}

// A proof can't follow this query's loops through two tables of tasks or shifts. It only gets those
// from `Coach.task` and `Coach.schedule`, whose callers have to prove that the user holds that
// seat.
pub fn agenda_keeps_secrets(db: State, other: State, user: User, now: Now) -> ProofOnly<Bool>
    fails nothing {
  proved require differ_only_in_secrets(db, other, user)
  proved require identical((db.tasks, db.schedules), (other.tasks, other.schedules))
  claim result

  replies_match(db, other, saved => visits.agenda(user, saved, now))
}

pub fn plan_keeps_secrets(
  db: State,
  other: State,
  user: User,
  her: Text,
  number: Int,
) -> ProofOnly<Bool> fails nothing {
  proved require differ_only_in_secrets(db, other, user)
  claim result

  replies_match(db, other, saved => visits.plan_of(user, saved, her, number))
}

pub fn shifts_keep_secrets(
  db: State,
  other: State,
  user: User,
  now: Now,
  her: Text,
) -> ProofOnly<Bool> fails nothing {
  proved require differ_only_in_secrets(db, other, user)
  claim result

  replies_match(db, other, saved => shifts.of_client(user, saved, now, her))
}

// A proof can't tell that a walk finds the same rows in two tables. But each of these lists is in
// order, so it's enough that they have the same members.
proof fn same_tasks(db: State, other: State, user: User) {
  require identical(db.teams, other.teams), show_the_same_tasks(db, other, user)

  claim every teammate: Teammate {
    if teammate.is_for(user)
        and access.is_on_team(db, user, teammate.employee_id)
        and teammate.current_tasks(db) returns a
        and teammate.current_tasks(other) returns b {
      identical(a, b)
    }
  } by {
    same_members_sorted(
      teammate.current_tasks(db),
      teammate.current_tasks(other),
      access.is_listed_before,
    )
  }
}

proof fn same_entries(db: State, other: State, user: User) {
  require identical(db.teams, other.teams), share_the_same_entries(db, other, user)

  claim every coach: Coach {
    if coach.is_for(user)
        and coach.holds_seat(db)
        and coach.entries(db) returns a
        and coach.entries(other) returns b {
      identical(a, b)
    }
  } by {
    same_members_sorted(coach.entries(db), coach.entries(other), access.comes_before)
  }
}

// ## Planning visits

pub type Planning =
  | add(plan: Plan, request: Seen<Request?>)
  | change(number: Int, edited: Edit<Plan>)
  | cancel(Seen<Booking>)
  | add_series(plan: Plan, weeks: Weeks, request: Seen<Request?>)
  | cancel_from(Seen<Booking>)
  | take_suggestion(Seen<Booking>)
  | answer(request: Seen<Request>, words: Words)

type Told = done | saved(Plan) | skipped(List<Date>)

// Whether a visit is refused, and what's saved, doesn't depend on any entry or decision, or on
// which visits she has cleared away.
pub fn planning_ignores_entries(
  edit db: State,
  edit other: State,
  user: User,
  now: Now,
  her: Text,
  planning: Planning,
) -> ProofOnly<Bool> fails nothing {
  claim result

  other = State {
    ..copy db,
    entries: copy other.entries,
    decisions: copy other.decisions,
    cleared_visits: copy other.cleared_visits,
  }

  before = outcome(() => plan_visit(edit db, user, now, her, planning))
  after = outcome(() => plan_visit(edit other, user, now, her, planning))
  proof_only(
    identical(before, after)
      and identical(db.visits.contents(), other.visits.contents())
      and identical(db.requests.contents(), other.requests.contents())
  )
}

fn plan_visit(edit db: State, user: User, now: Now, her: Text, planning: Planning) -> Told {
  match planning {
    :add(plan, request) => visits.add(user, edit db, now, her, plan, request)
    :change(number, edited) => return :saved(visits.change(user, edit db, now, her, number, edited))
    :cancel(seen) => visits.cancel(user, edit db, now, seen)
    :add_series(plan, weeks, request) => {
      return :skipped(series.add(user, edit db, now, her, plan, weeks, request))
    }
    :cancel_from(seen) => series.cancel_from(user, edit db, now, seen)
    :take_suggestion(seen) => suggestions.accept(user, edit db, now, seen)
    :answer(request, words) => requests.answer(user, edit db, her, request, words)
  }

  :done
}
