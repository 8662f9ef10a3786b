// Proves what `State.rules` can't know: that a press confirms only what its screen showed, and that
// her suggestion stays in sight. Nothing calls these. For her yes to a whole series, see
// `series.agreed_to`.
import calls { Seen }
import server/backend { Now, User }
import ../access { planned_visit, saved_visit }
import ../state { State }
import ../suggestions
import ../visit_plan { Plan }
import ../visits { Booking }

pub fn her_yes_is_to_the_plan_she_saw(edit db: State, user: User, now: Now, seen: Seen<Booking>) {
  claim if succeeds {
    saved_visit(db, user.id, seen.value.number)?.plan == seen.value.plan
  }

  visits.reply(user, edit db, now, seen, true)
}

pub fn her_coach_takes_the_time_they_saw(
  edit db: State,
  user: User,
  now: Now,
  seen: Seen<Booking>,
) {
  spec shown = seen.value
  claim if succeeds {
    shown.suggestion?.slot is some(slot)
      and saved_visit(db, shown.employee_id, shown.number)?.plan
        == Plan { ..shown.plan, day: slot.day, starts: slot.starts }
  }

  suggestions.accept(user, edit db, now, seen)
}

// Whatever has become of the planned time, her list has each visit whose suggested start is to
// come.
pub fn her_suggestion_stays_listed(db: State, user: User, now: Now, number: Int) -> ProofOnly<Bool>
    fails nothing {
  claim result

  me = access.as_employee(db, user) catch _ { return proof_only(true) }
  listed = visits.mine(user, db, now) catch _ { return proof_only(true) }
  clock = me.clock(now)
  proof_only(
    if suggested_start(db, user.id, number) is some(start) and start > clock {
      any it in listed { it.booking.number == number and not it.is_over }
    } else {
      true
    }
  )
}

// This is none if the visit is canceled, or its coach has gone.
spec fn suggested_start(db: State, employee_id: Str, number: Int) -> Moment? {
  team = try db.teams.row(employee_id)
  visit = try planned_visit(db, employee_id, team.coach_term, number)
  slot = try visit.suggestion?.slot
  if team.coach is :joined(_) and visit.status != :canceled {
    slot.day.at(slot.starts)
  } else {
    none
  }
}
