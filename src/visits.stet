// Visits. Her coach plans them around tasks, and she says whether the time suits her.
// share/visit_stages.stet says what each of them may do, and until when.
import calls { Edit, Seen }
import time { Date, TimeOfDay }
import server/backend { Now, User }
import server/private_rows { Private }
import ../share/schedules { Schedule }
import ../share/visit_stages { Action, Stage }
import ./access { Coach, Employee }
import ./limits
import ./requests
import ./state { State, Visit }
import ./visit_plan { is_allowed_by, Plan, Request, Status, Suggestion }

// What a reply or a cancellation depends on.
pub data Booking {
  employee_id: Text,
  number: Int,
  plan: Plan,
  status: Status,
  series: Int?,
  suggestion: Suggestion?,
}

// The page finds its stage from its status, `is_past_planned_time` and `is_over`.
pub data ShownVisit {
  booking: Booking,
  employee_name: Text,
  task_names: List<Text>,
  is_past_planned_time: Bool,
  is_over: Bool,
  is_outside_shifts: Bool,
}

pub fn Booking.new(employee_id: Str, number: Int, saved: Visit) -> Booking {
  Visit { plan, status, series, suggestion, .. } = saved
  Booking { employee_id, number, plan, status, series, suggestion }
}

pub fn Booking.stage(self, clock: Moment) -> Stage {
  suggested_start = @suggestion?.slot.map(it => it.day.at(it.starts))
  visit_stages.stage_at(clock, @status == :canceled, @plan.end(), suggested_start)
}

fn shown(
  booking: Booking,
  employee_name: Str,
  task_names: List<Text>,
  clock: Moment,
  schedule: Schedule,
) -> ShownVisit {
  stage = booking.stage(clock)
  is_outside_shifts = stage is :planned and not booking.plan.fits(schedule)
  ShownVisit {
    booking,
    employee_name,
    task_names,
    is_past_planned_time: stage.is_past_planned_time,
    is_over: stage.is_over,
    is_outside_shifts,
  }
}

fn check_allows(stage: Stage, action: Action) {
  if not stage.allows(action) { fail calls.invalid(why_not(stage, action)) }
}

table why_not(stage: Stage, action: Action) -> Str {
  _                               | :she_clears_away => "That visit hasn't been canceled, so it can't be cleared away."
  :canceled or :canceled_and_over | _                => "That visit has been canceled."
  :over                           | _                => "That visit is already over."
  _                               | _                => "The planned time has passed, so that visit can only be moved."
}

// If the visit is canceled or over, that's the reason to give, whatever the screen showed.
fn check_press(seen: Seen<Booking>, current: Booking, clock: Moment, action: Action) {
  stage = current.stage(clock)
  if stage.is_open { seen.check_unchanged(current) }
  check_allows(stage, action)
}

// ## Her coach's side

// Every visit to the employees that they coach, soonest first.
export query agenda(user: User, db: State, now: Now) -> List<ShownVisit> {
  var visits = List<ShownVisit>()
  for coach in access.teams_coached(db, user) {
    (name, clock) = (coach.as_teammate().employee_name(db), coach.employee_clock(db, now))
    schedule = coach.schedule(db)
    for (number, saved) in coach.visits(db) {
      task_names = saved.plan.task_numbers.map(it => coach.task(db, it).name)
      booking = Booking(coach.employee_id, number, saved)
      visits.push(shown(booking, name, task_names, clock, schedule))
    }
  }

  visits.sorted_by(it => it.booking.plan.start())
}

export query plan_of(user: User, db: State, employee_id: Text, number: Int) -> Plan {
  access.as_coach(db, user, employee_id).visit(db, number).plan
}

export mutation add(
  user: User,
  edit db: State,
  now: Now,
  employee_id: Text,
  plan: Plan,
  // allow(unchecked-edit): With no request, there's nothing to check.
  planned_from: Seen<Request?> = Seen.of(none),
) {
  coach = access.as_coach(db, user, employee_id)
  limits.check_room_for_visits(coach.visit_count(db), 1)
  number = next_number(db, employee_id)
  check_plan(db, coach, plan, now, [])
  check_is_free(db, user, employee_id, number, plan)
  visit = Visit { term: coach.term, plan, status: :proposed }
  db.visits.insert((employee_id, number), Private(employee_id, visit))
  requests.close(user, edit db, employee_id, planned_from)
}

pub fn next_number(db: State, employee_id: Str) -> Int { db.visits.count_under(employee_id) + 1 }

// She's asked again after any change, since she agreed to the plan as it was.
export mutation change(
  user: User,
  edit db: State,
  now: Now,
  employee_id: Text,
  number: Int,
  edited: Edit<Plan>,
) -> Plan {
  coach = access.as_coach(db, user, employee_id)
  saved = coach.visit(db, number)
  stage = Booking(employee_id, number, saved).stage(coach.employee_clock(db, now))
  check_allows(stage, :coach_changes)
  plan = edited.over(saved.plan)

  // Saving it untouched keeps her reply. But one that's to be moved can't stay where it is, so that
  // goes on to be refused for its time.
  if plan == saved.plan and stage is :planned { return plan }

  check_plan(db, coach, plan, now, saved.plan.task_numbers)
  check_is_free(db, user, employee_id, number, plan)
  db.visits.put((employee_id, number), Private(employee_id, Visit {
    ..saved,
    plan,
    status: :changed,
    suggestion: none,
  }))

  prove access.saved_visit(db, employee_id, number)?.status == :changed
  plan
}

export mutation cancel(user: User, edit db: State, now: Now, seen: Seen<Booking>) {
  Booking { employee_id, number, .. } = seen.value
  saved = open_to_coach(db, access.as_coach(db, user, employee_id), now, seen, :coach_cancels)
  db.visits.put((employee_id, number), Private(employee_id, called_off(saved)))
}

pub fn called_off(saved: Visit) -> Visit { Visit { ..saved, status: :canceled, suggestion: none } }

// The visit that they saw, so long as it's unchanged, and its stage allows that action.
pub fn open_to_coach(
  db: State,
  coach: Coach,
  now: Moment,
  seen: Seen<Booking>,
  action: Action,
) -> Visit {
  proved require coach.holds_seat(db)

  saved = coach.visit(db, seen.value.number)
  current = Booking(coach.employee_id, seen.value.number, saved)
  check_press(seen, current, coach.employee_clock(db, now), action)
  saved
}

// `planned_before` has the tasks that may stay in the plan, even if she has since put them away.
pub fn check_plan(db: State, coach: Coach, plan: Plan, now: Moment, planned_before: [Int]) {
  proved require coach.holds_seat(db)
  claim if succeeds {
    is_allowed_by(access.saved_schedule(db, coach.employee_id), plan)
  }

  if plan.start() < coach.employee_clock(db, now) {
    fail calls.invalid("That time has already passed.")
  }

  if not plan.fits(coach.schedule(db)) {
    fail calls.invalid("That is outside their shift hours. A visit has to fit within one shift.")
  }

  check_tasks(db, coach, plan, planned_before)
}

pub fn check_tasks(db: State, coach: Coach, plan: Plan, planned_before: [Int]) {
  proved require coach.holds_seat(db)

  if plan.task_numbers.is_empty() {
    fail calls.invalid("Choose at least one task for the visit.")
  }

  current = coach.as_teammate().current_tasks(db).map(it => it.0)
  for at, number in plan.task_numbers {
    if not current.has(number) and not planned_before.has(number) {
      fail calls.invalid("One of those tasks is no longer on their list.")
    }

    if plan.task_numbers[..at].has(number) { fail calls.invalid("Choose each task only once.") }
  }
}

pub fn check_is_free(db: State, user: User, employee_id: Str, number: Int, plan: Plan) {
  for coach in access.teams_coached(db, user) {
    for (other_number, other) in coach.visits(db) {
      is_same_visit = coach.employee_id == employee_id and other_number == number
      if is_same_visit or other.status == :canceled or not other.plan.overlaps(plan) { continue }
      name = coach.as_teammate().employee_name(db)
      fail calls.invalid("You already have a visit with {name} at that time.")
    }
  }
}

// ## Her side

// Her visits that aren't over, soonest first, apart from those that she has cleared away.
fn to_come(db: State, me: Employee, clock: Moment) -> List<Booking> {
  me.visits(db)
    .map(((number, saved)) => her_booking(db, me, number, saved))
    .filter(
      it => not it.stage(clock).is_over
        and not (it.status == :canceled and me.has_cleared(db, it.number))
    )
    .sorted_by(it => it.plan.start())
}

fn shown_to_her(db: State, me: Employee, bookings: [Booking], clock: Moment) -> List<ShownVisit> {
  (name, schedule) = (me.as_teammate().employee_name(db), me.schedule(db))
  bookings.map(booking => {
    task_names = booking.plan.task_numbers.map(it => me.task(db, it).name)
    shown(booking, name, task_names, clock, schedule)
  })
}

export query mine(user: User, db: State, now: Now) -> List<ShownVisit> {
  me = access.as_employee(db, user)
  clock = me.clock(now)
  shown_to_her(db, me, to_come(db, me, clock), clock)
}

// This has only its time, so that thousands of them can't keep her check-in from loading.
pub data CanceledVisit { key number: Int, day: Date, starts: TimeOfDay, minutes: Int }

pub data ComingUp { next: List<ShownVisit>, canceled: List<CanceledVisit>, awaiting_reply: Int }

// The visits on her check-in.
export query coming_up(user: User, db: State, now: Now) -> ComingUp {
  me = access.as_employee(db, user)
  clock = me.clock(now)
  all = to_come(db, me, clock)
  ComingUp {
    next: shown_to_her(db, me, next_two(db, me, clock), clock),
    canceled: all.filter(it => it.status == :canceled).map(it => CanceledVisit {
      number: it.number,
      day: it.plan.day,
      starts: it.plan.starts,
      minutes: it.plan.minutes,
    }),
    awaiting_reply: all.count(it => it.status is :proposed | :changed),
  }
}

// However many are canceled, a visit that stands is left out only for two that start no later.
fn next_two(db: State, me: Employee, clock: Moment) -> List<Booking> {
  claim result.size <= 2
  claim if result.size == 2 { result[0].plan.start() <= result[1].plan.start() }
  claim every it in result { standing(db, me.id, clock, it.number) == it.plan }
  claim every number: Int {
    if standing(db, me.id, clock, number) is some(plan) {
      (any it in result { it.number == number })
        or (result.size == 2 and result[1].plan.start() <= plan.start())
    }
  }

  all = to_come(db, me, clock).filter(it => it.stage(clock) is :planned)
  prove every it in all { standing(db, me.id, clock, it.number) == it.plan }
  prove every number: Int {
    if standing(db, me.id, clock, number) is not none {
      any it in all { it.number == number }
    }
  }

  prove every j in 0..all.size {
    every i in 0..j { all[i].plan.start() <= all[j].plan.start() }
  }

  all[..min(2, all.size)]
}

// The plan of her visit with that number, unless it's canceled, its planned time is over, or its
// coach has gone.
spec fn standing(db: State, employee_id: Str, clock: Moment, number: Int) -> Plan? {
  team = try db.teams.row(employee_id)
  visit = try access.planned_visit(db, employee_id, team.coach_term, number)
  is_on = team.coach is :joined(_) and visit.status != :canceled
  if is_on and visit.plan.end() > clock { visit.plan } else { none }
}

export mutation reply(user: User, edit db: State, now: Now, seen: Seen<Booking>, suits_her: Bool) {
  me = access.as_employee(db, user)
  saved = open_to_her(db, me, now, seen, :she_replies)
  if suits_her and not saved.plan.fits(me.schedule(db)) {
    fail calls.invalid("That visit is outside your shift hours, so you can't say yes to it.")
  }

  status: Status = if suits_her { :confirmed } else { :other_time_wanted }
  replied = Visit { ..saved, status, suggestion: none }
  db.visits.put((me.id, seen.value.number), Private(me.id, replied))
}

// The visit that she saw, so long as it's unchanged, and its stage allows that action.
pub fn open_to_her(
  db: State,
  me: Employee,
  now: Moment,
  seen: Seen<Booking>,
  action: Action,
) -> Visit {
  saved = me.visit(db, seen.value.number)
  check_press(seen, her_booking(db, me, seen.value.number, saved), me.clock(now), action)
  saved
}

// Her screen names each one, so that "all" can't take a cancellation that she hasn't seen.
export mutation clear_away(user: User, edit db: State, now: Now, numbers: List<Int>) {
  me = access.as_employee(db, user)
  clock = me.clock(now)
  for number in numbers {
    check_allows(her_booking(db, me, number, me.visit(db, number)).stage(clock), :she_clears_away)
    db.cleared_visits.put((me.id, number), ())
  }
}

// A coach who is no longer on her team won't be coming, so to her their visits are canceled.
fn her_booking(db: State, me: Employee, number: Int, saved: Visit) -> Booking {
  if me.team(db).current_term() == saved.term { return Booking(me.id, number, saved) }
  Booking(me.id, number, called_off(saved))
}
