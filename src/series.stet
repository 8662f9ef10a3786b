// Weekly visits. Once they're saved, each is an ordinary visit.
import calls { Seen }
import time { Date }
import server/backend { Now, User }
import ./access
import ./limits
import ./requests
import ./state { State }
import ./visit_plan { Plan, Request }
import ./visits { Booking }

pub type Weeks = Int where 2 <= it <= 26, "Enter from 2 to 26 weeks."

// Returns the dates that were skipped, since they don't fit her shifts.
export mutation add(
  user: User,
  edit db: State,
  now: Now,
  employee_id: Text,
  plan: Plan,
  weeks: Weeks,
  // allow(unchecked-edit): With no request, there's nothing to check.
  planned_from: Seen<Request?> = Seen.of(none),
) -> List<Date> {
  coach = access.as_coach(db, user, employee_id)
  last_day = plan.day.plus_days(7 * (weeks - 1)) else fail calls.invalid("That is too far ahead.")
  schedule = coach.schedule(db)
  every_week = List.filled_by(weeks, week => {
    Plan { ..plan, day: plan.day.plus_days(7 * week) else panic("it's no later than the last day") }
  })

  fitting = every_week.filter(it => it.fits(schedule))
  if fitting.is_empty() {
    fail calls.invalid(
      "Nothing was saved. That is outside their shift hours in every week from {in_words(plan.day)} to {in_words(last_day)}."
    )
  }

  // No one date is to blame for these.
  limits.check_room_for_visits(coach.visit_count(db), fitting.size)
  visits.check_tasks(db, coach, plan, [])

  series = visits.next_number(db, employee_id)
  for week in fitting {
    visits.propose(user, edit db, now, employee_id, week, series) catch refusal {
      fail calls.invalid("Nothing was saved, because of {in_words(week.day)}. {refusal.message}")
    }
  }

  requests.close(user, edit db, employee_id, planned_from)
  every_week.filter(it => not it.fits(schedule)).map(it => it.day)
}

fn in_words(day: Date) -> Text { "{time.month_names[day.month - 1]} {day.day}, {day.year}" }

// Cancels a visit, and those of its series that now start after it.
export mutation cancel_from(user: User, edit db: State, now: Now, seen: Seen<Booking>) {
  visits.cancel(user, edit db, now, seen)
  first = seen.value
  if first.series is none { return }
  for (number, saved) in access.as_coach(db, user, first.employee_id).visits(db) {
    is_later = saved.series == first.series and saved.plan.start() > first.plan.start()
    if is_later and saved.status != :canceled {
      visits.cancel(user, edit db, now, Seen.of(Booking(first.employee_id, number, saved)))
    }
  }
}

// Says yes to each visit that her screen showed as awaiting her reply. Returns how many it left
// out, such as one that has since been moved.
export mutation confirm_all(
  user: User,
  edit db: State,
  now: Now,
  seen: Seen<List<Booking>>,
) -> Int {
  _ = access.as_employee(db, user)
  var left_out = seen.value.size
  for booking in seen.value {
    if booking.status is not :proposed | :changed { continue }
    visits.reply(user, edit db, now, Seen.of(booking), true) catch _ { continue }
    left_out -= 1
  }

  left_out
}
