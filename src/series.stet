// Weekly visits. Once they're saved, each is an ordinary visit.
import calls { Seen }
import time { Date }
import server/backend { Now, User }
import server/private_rows { Private }
import ./access { Coach }
import ./limits
import ./requests
import ./state { State, Visit, VisitTable }
import ./visit_plan { is_allowed_by, Plan, Request }
import ./visits { Booking }
import ../share/schedules

pub type Weeks = Int where 2 <= it <= 26, "Enter from 2 to 26 weeks."

// Returns the dates that were skipped, since they don't fit her shifts.
export mutation add(
  user: User,
  edit db: State,
  now: Now,
  employee_id: Text,
  plan: Plan,
  weeks: Weeks,
  // allow(unchecked-edit): With no request, there's nothing to check.
  planned_from: Seen<Request?> = Seen.of(none),
) -> List<Date> {
  coach = access.as_coach(db, user, employee_id)
  last_day = plan.day.plus_days(7 * (weeks - 1)) else fail calls.invalid("That is too far ahead.")
  schedule = coach.schedule(db)
  every_week = List.filled_by(weeks, week => {
    Plan { ..plan, day: plan.day.plus_days(7 * week) else panic("it's no later than the last day") }
  })

  fitting = every_week.filter(it => it.fits(schedule))
  if fitting.is_empty() {
    fail calls.invalid(
      "Nothing was saved. That is outside their shift hours in every week from {in_words(plan.day)} to {in_words(last_day)}."
    )
  }

  // No one date is to blame for these.
  limits.check_room_for_visits(coach.visit_count(db), fitting.size)
  visits.check_tasks(db, coach, plan, [])

  check_weeks(db, user, coach, fitting, now)

  proposed = as_series(fitting, visits.next_number(db, employee_id), coach.term)
  check_are_new(db.visits, employee_id, proposed)
  prove every it in fitting { is_allowed_by(schedule, it) }
  prove every it in proposed { is_allowed_by(schedule, it.1.plan) }
  save_all(edit db.visits, employee_id, proposed)
  requests.close(user, edit db, employee_id, planned_from)
  every_week.filter(it => not it.fits(schedule)).map(it => it.day)
}

fn as_series(plans: [Plan], first: Int, term: Int) -> List<(Int, Visit)> {
  claim result.size == plans.size
  claim every at, it in result {
    identical(it.1, Visit { term, plan: plans[at], status: :proposed, series: first })
  }

  List.filled_by(plans.size, at => {
    (first + at, Visit { term, plan: plans[at], status: :proposed, series: first })
  })
}

fn check_are_new(saved: VisitTable, employee_id: Text, numbered: [(Int, Visit)]) {
  claim every it in numbered { saved.row((employee_id, it.0)) is none }

  if numbered.any(it => saved.has((employee_id, it.0))) { panic("her visits are numbered from 1") }
}

fn check_weeks(db: State, user: User, coach: Coach, weeks: [Plan], now: Moment) {
  proved require coach.holds_seat(db)

  unused_number = visits.next_number(db, coach.employee_id)
  for plan in weeks {
    {
      visits.check_plan(db, coach, plan, now, [])
      visits.check_is_free(db, user, coach.employee_id, unused_number, plan)
    } catch refusal {
      fail calls.invalid("Nothing was saved, because of {in_words(plan.day)}. {refusal.message}")
    }
  }
}

fn in_words(day: Date) -> Text { "{time.month_names[day.month - 1]} {day.day}, {day.year}" }

// Cancels a visit, and those of its series that now start after it.
export mutation cancel_from(user: User, edit db: State, now: Now, seen: Seen<Booking>) {
  Booking { employee_id, number, .. } = seen.value
  coach = access.as_coach(db, user, employee_id)
  first = visits.open_to_coach(db, coach, now, seen, :coach_cancels)
  canceled = with_later_canceled(coach.visits(db), number, first)
  prove every it in canceled {
    access.saved_visit(db, employee_id, it.0) is some(was)
      and was.term == coach.term
      and identical(it.1, visits.called_off(was))
  }

  prove db.team_of(employee_id).coach == :joined(user.id)
  prove db.team_of(employee_id).coach_term == coach.term
  save_all(edit db.visits, employee_id, canceled)
  prove every key: (Text, Int) {
    identical(db.visits.row(key), (old db.visits).row(key))
      or (key.0 == employee_id
        and access.saved_visit(old db, key.0, key.1) is some(was)
        and was.term == coach.term
        and identical(access.saved_visit(db, key.0, key.1), some(visits.called_off(was))))
  }
}

fn with_later_canceled(planned: [(Int, Visit)], number: Int, first: Visit) -> List<(Int, Visit)> {
  claim every it in result {
    any was in planned { it.0 == was.0 and identical(it.1, visits.called_off(was.1)) }
  }

  planned
    .filter(it => it.0 == number or follows(it.1, first))
    .map(it => (it.0, visits.called_off(it.1)))
}

fn follows(visit: Visit, first: Visit) -> Bool {
  visit.series is not none
    and visit.series == first.series
    and visit.plan.start() > first.plan.start()
}

// Says yes to each visit that her screen showed as awaiting her reply. Returns how many it left
// out, such as one that has since been moved.
export mutation confirm_all(
  user: User,
  edit db: State,
  now: Now,
  seen: Seen<List<Booking>>,
) -> Int {
  me = access.as_employee(db, user)
  (term, clock, schedule) = (me.team(db).current_term(), me.clock(now), me.schedule(db))
  agreed = agreed_to(me.visits(db), me.id, term, clock, schedule, seen.value)
  prove every it in agreed {
    access.saved_visit(db, me.id, it.0) is some(was)
      and was.status != :canceled
      and identical(it.1, confirmed(was))
  }

  save_all(edit db.visits, me.id, agreed)
  prove every key: (Text, Int) {
    identical(db.visits.row(key), (old db.visits).row(key))
      or (key.0 == me.id
        and access.saved_visit(db, key.0, key.1) is some(visit)
        and is_allowed_by(schedule, visit.plan)
        and visit.plan.end() > clock)
  }

  seen.value.size - agreed.size
}

fn agreed_to(
  hers: [(Int, Visit)],
  her_id: Text,
  term: Int?,
  clock: Moment,
  schedule: schedules.Schedule,
  seen: [Booking],
) -> List<(Int, Visit)> {
  claim every it in result {
    any was in hers {
      it.0 == was.0 and was.1.status != :canceled and identical(it.1, confirmed(was.1))
    }
  }

  claim every it in result {
    is_allowed_by(schedule, it.1.plan) and it.1.plan.end() > clock
  }

  claim every it in result {
    any shown in seen { shown.number == it.0 and shown.plan == it.1.plan }
  }

  hers
    .filter(((number, saved)) => {
      if not (saved.status is :proposed | :changed and term == saved.term) { return false }
      booking = Booking(her_id, number, saved)
      booking.stage(clock).allows(:she_replies) and seen.has(booking) and saved.plan.fits(schedule)
    })
    .map(it => (it.0, confirmed(it.1)))
}

fn confirmed(saved: Visit) -> Visit { Visit { ..saved, status: :confirmed, suggestion: none } }

fn save_all(edit saved: VisitTable, employee_id: Text, numbered: [(Int, Visit)]) {
  claim has_only_saved(old saved, saved, employee_id, numbered)

  for done, (number, visit) in numbered {
    invariant has_only_saved(old saved, saved, employee_id, numbered[..done])

    saved.put((employee_id, number), Private(employee_id, visit))
  }
}

spec fn has_only_saved(
  before: VisitTable,
  after: VisitTable,
  her: Text,
  numbered: [(Int, Visit)],
) -> Bool {
  after.has_same_origin(before)
    and (every key: (Text, Int) {
      identical(after.row(key), before.row(key)) or any it in numbered {
        key == (her, it.0) and identical(after.row(key), some(Private(her, it.1)))
      }
    })
    and every group: (Text, Int) {
      after.rows_with(it => it.in_term, group).size()
        <= before.rows_with(it => it.in_term, group).size() + numbered.size
    }
}
