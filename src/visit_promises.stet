// Proves that a press confirms only what its screen showed, which `State.rules` can't know. Nothing
// calls these. For her yes to a whole series, see `series.agreed_to`.
import calls { Seen }
import server/backend { Now, User }
import ./access { saved_visit }
import ./state { State }
import ./suggestions
import ./visit_plan { Plan }
import ./visits { Booking }

pub fn her_yes_is_to_the_plan_she_saw(edit db: State, user: User, now: Now, seen: Seen<Booking>) {
  claim if succeeds {
    saved_visit(db, user.id, seen.value.number)?.plan == seen.value.plan
  }

  visits.reply(user, edit db, now, seen, true)
}

pub fn her_coach_takes_the_time_they_saw(
  edit db: State,
  user: User,
  now: Now,
  seen: Seen<Booking>,
) {
  spec shown = seen.value
  claim if succeeds {
    shown.suggestion?.slot is some(slot)
      and saved_visit(db, shown.employee_id, shown.number)?.plan
        == Plan { ..shown.plan, day: slot.day, starts: slot.starts }
  }

  suggestions.accept(user, edit db, now, seen)
}
