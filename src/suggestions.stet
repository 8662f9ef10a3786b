// When she asks for another time she may suggest one, and her coach can take it.
import calls { Seen }
import time { Date, TimeOfDay }
import server/backend { Now, User }
import server/private_rows { Private }
import ./access
import ./state { State, Visit }
import ./visit_plan { is_allowed_by, Slot, Suggestion, Words }
import ./visits { Booking }

// This doesn't look for a clash, since a refusal would tell her of her coach's other visits.
export mutation make(
  user: User,
  edit db: State,
  now: Now,
  seen: Seen<Booking>,
  day: Date?,
  starts: TimeOfDay?,
  words: Words,
) {
  me = access.as_employee(db, user)
  saved = visits.open_to_her(db, me, now, seen, :she_suggests)
  slot: Slot? = match (day, starts) {
    (some(its_day), some(its_start)) => Slot { day: its_day, starts: its_start }
    (none, none) => none
    else => fail calls.invalid("Give both a day and a start, or leave both empty.")
  }

  if slot is some(wanted) {
    moved = saved.plan.moved_to(wanted)
    if moved.start() < me.clock(now) { fail calls.invalid("That time has already passed.") }
    if not moved.fits(me.schedule(db)) {
      fail calls.invalid(
        "That is outside your shift hours. The whole visit has to fit within one shift."
      )
    }
  }

  suggestion: Suggestion? = if slot is none and words.is_blank() {
    none
  } else {
    Suggestion { slot, words }
  }

  asked = Visit { ..saved, status: :other_time_wanted, suggestion }
  db.visits.put((me.id, seen.value.number), Private(me.id, asked))
}

// She isn't asked again, since any change to the plan that she saw would have dropped this.
export mutation accept(user: User, edit db: State, now: Now, seen: Seen<Booking>) {
  Booking { employee_id, number, .. } = seen.value
  coach = access.as_coach(db, user, employee_id)
  saved = visits.open_to_coach(db, coach, now, seen, :coach_takes_suggestion)
  slot = saved.suggestion?.slot else fail calls.invalid("No time is suggested for that visit.")
  plan = saved.plan.moved_to(slot)
  visits.check_plan(db, coach, plan, now, saved.plan.task_numbers)
  visits.check_is_free(db, user, employee_id, number, plan)
  agreed = Visit { ..saved, plan, status: :confirmed, suggestion: none }
  db.visits.put((employee_id, number), Private(employee_id, agreed))
  prove access.saved_visit(db, employee_id, number) is some(it)
    and is_allowed_by(access.saved_schedule(db, employee_id), it.plan)
    and db.people.row(employee_id) is some(her)
    and it.plan.end() > her.wall_clock(now)
}
