// Her shifts, which she lists and her coach plans visits around.
import calls { Edit }
import time { Date }
import server/backend { Now, User }
import server/private_rows { Private }
import ../share/schedules { DayShifts, max_days_ahead, Schedule, UsualWeek }
import ./access { Employee }
import ./state { State }

pub data OwnShifts { schedule: Schedule, today: Date }

export query mine(user: User, db: State, now: Now) -> OwnShifts {
  me = access.as_employee(db, user)
  today = me.today(now)
  OwnShifts { schedule: without_old_dates(me.schedule(db), today), today }
}

export query of_client(user: User, db: State, now: Now, employee_id: Text) -> Schedule {
  coach = access.as_coach(db, user, employee_id)
  without_old_dates(coach.schedule(db), coach.employee_today(db, now))
}

// Yesterday stays, since its shift may run into today.
fn without_old_dates(take schedule: Schedule, today: Date) -> Schedule {
  schedule.dates.retain((day, _) => time.days_between(day, today) <= 1)
  schedule
}

export mutation set_week(user: User, edit db: State, edited: Edit<UsualWeek>) -> UsualWeek {
  me = access.as_employee(db, user)
  var schedule = me.schedule(db)
  schedule.usual = edited.over(schedule.usual)
  save(edit db, me, schedule)
  schedule.usual
}

export mutation set_date(user: User, edit db: State, now: Now, day: Date, shifts: DayShifts) {
  me = access.as_employee(db, user)
  if not (0 <= time.days_between(me.today(now), day) <= max_days_ahead) {
    fail calls.invalid("Choose a date from today to {max_days_ahead} days ahead.", field: "day")
  }

  var schedule = me.schedule(db)
  schedule.dates[day] = shifts
  save(edit db, me, schedule)
}

export mutation undo_date(user: User, edit db: State, now: Now, day: Date) {
  me = access.as_employee(db, user)
  if day < me.today(now) { fail calls.invalid("That date has already passed.") }
  var schedule = me.schedule(db)
  _ = schedule.dates.swap_remove(day)
  save(edit db, me, schedule)
}

fn save(edit db: State, me: Employee, schedule: Schedule) {
  db.schedules.put(me.id, Private(me.id, schedule))
}
