// What a coach plans for a visit, how it stands, and what she asks of them.
import time { Date, TimeOfDay }
import ../share/schedules { Schedule, Shift }

pub type Minutes = Int where 5 <= it <= 720, "Enter from 5 to 720 minutes."
pub type Message = Text where it.char_count() <= 1_000, "Keep this to 1,000 characters."
pub type Words = Text where it.char_count() <= 300, "Keep this to 300 characters."

// The day and the time are as the clock shows them at her workplace.
pub data Plan {
  day: Date,
  starts: TimeOfDay,
  minutes: Minutes,
  task_numbers: List<Int>,
  message: Message,
}

pub type Status = proposed | changed | confirmed | other_time_wanted | canceled

pub data Slot { day: Date, starts: TimeOfDay }

// What she adds when she asks for another time.
pub data Suggestion { slot: Slot?, words: Words }

// Her request for a visit, which is open until it has an answer.
pub data Request { asked_at: Moment, task_numbers: List<Int>, words: Words, answer: Words? }

pub fn Plan.moved_to(self, slot: Slot) -> Plan {
  Plan { ..self, day: slot.day, starts: slot.starts }
}

// These two are readings of that clock, to compare with `Person.wall_clock`.
pub fn Plan.start(self) -> Moment { @day.at(@starts) }
pub fn Plan.end(self) -> Moment { @start() + 1m * @minutes }

pub fn Plan.overlaps(self, other: Plan) -> Bool {
  @start() < other.end() and other.start() < @end()
}

pub fn Plan.fits(self, schedule: Schedule) -> Bool {
  claim result == is_allowed_by(schedule, self)

  that_day = schedule.starting_on(@day) else return true
  if that_day.any(shift => @is_within(shift, @day)) { return true }
  eve = @day.plus_days(-1) else return false
  night_before = schedule.starting_on(eve) else return false
  night_before.any(shift => @is_within(shift, eve))
}

fn Plan.is_within(self, shift: Shift, starts_on: Date) -> Bool {
  ends = starts_on.at(shift.ends) + if shift.is_overnight() { 24h } else { 0h }
  starts_on.at(shift.starts) <= @start() and @end() <= ends
}

pub spec fn is_allowed_by(schedule: Schedule, plan: Plan) -> Bool {
  opaque

  has_no_usual_week = every shifts in schedule.usual { shifts.is_empty() }
  (has_no_usual_week and not schedule.dates.has(plan.day))
    or has_shift_for(schedule, plan.day, plan)
    or (plan.day.plus_days(-1) is some(eve) and has_shift_for(schedule, eve, plan))
}

spec fn covers(shift: Shift, day: Date, plan: Plan) -> Bool {
  (starts, ends) = (day.at(shift.starts), day.at(shift.ends))
  visit_starts = plan.day.at(plan.starts)
  starts <= visit_starts
    and visit_starts + 1m * plan.minutes <= if ends < starts { ends + 24h } else { ends }
}

spec fn has_shift_for(schedule: Schedule, day: Date, plan: Plan) -> Bool {
  shifts = schedule.dates.get(day) else schedule.usual[day.weekday() - 1]
  any shift in shifts { covers(shift, day, plan) }
}
