// When an employee works, by the clock at her workplace.
import json { Json }
import time { Date, TimeOfDay }

pub const max_shifts_a_day = 2
pub const max_days_ahead = 366

// An end that's before its start is on the next day.
pub data Shift { starts: TimeOfDay, ends: TimeOfDay }
  where starts != ends, "A shift can't end at the time that it starts."

pub fn Shift.is_overnight(self) -> Bool { @ends.ms_since_midnight() < @starts.ms_since_midnight() }

// The shifts that start on one day. A day off has none.
pub type DayShifts = List<Shift>
  where it.size <= max_shifts_a_day, "A day can have up to two shifts."

// Monday is first.
pub type UsualWeek = List<DayShifts> where it.size == 7

// Each of `dates` replaces the usual shifts that start on it.
pub data Schedule {
  usual: UsualWeek = [[], [], [], [], [], [], []],
  dates: Map<Date, DayShifts> = Map(),
}

// All of it is meant for her and her coach.
pub Schedule is Json

pub fn Schedule.has_usual_week(self) -> Bool { @usual.any(shifts => not shifts.is_empty()) }

// This is none if she has said nothing about that day.
pub fn Schedule.starting_on(self, day: Date) -> DayShifts? {
  if @dates.get(day) is some(shifts) { return shifts }
  if @has_usual_week() { @usual[day.weekday() - 1] } else { none }
}
