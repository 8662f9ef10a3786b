// What a coach sees of the employees that they support. It uses only shared entries, so no
// count or order can give away a private one.
import fields
import time { Date }
import server/backend { Now, User }
import ../share/marks { Mark }
import ../share/support { Support }
import ./access { Coach, DatedEntry }
import ./needs { Recent }
import ./pace { DayMark }
import ./state { State }
import ./visit_plan { Request }

pub data CoachedTask {
  key number: Int,
  name: Text,
  helps: Text,
  support: Support,
  reviewed_on: Date?,
  recent: Recent,
}

// Her tasks are in order of need. `today` is the day of her check-in, and `calendar_day` is the one
// that visits go by, which differs from midnight until her day ends.
pub data Client {
  key employee_id: Text,
  name: Text,
  today: Date,
  calendar_day: Date,
  tasks: List<CoachedTask>,
  request: Request?,
}

pub data SharedEntry { day: Date, task_number: Int, task_name: Text, mark: Mark, note: Text }

pub SharedEntry is fields.Fields

fn client(db: State, coach: Coach, now: Moment) -> Client {
  proved require coach.holds_seat(db)

  (teammate, today, shared) =
    (coach.as_teammate(), coach.employee_today(db, now), coach.entries(db))
  var tasks = teammate.current_tasks(db).map(((number, saved)) => {
    recent = needs.recent(marks_for(shared, number), today)
    CoachedTask {
      number,
      name: saved.name,
      helps: saved.helps,
      support: saved.support,
      reviewed_on: saved.reviewed_on,
      recent,
    }
  })

  tasks.sort_by(it => it.recent.urgency())
  Client {
    employee_id: coach.employee_id,
    name: teammate.employee_name(db),
    today,
    calendar_day: time.date(coach.employee_clock(db, now)),
    tasks,
    request: coach.request(db),
  }
}

// `shared` is in order of task, as `Coach.entries` claims.
fn marks_for(shared: [DatedEntry], number: Int) -> List<DayMark> {
  rest = shared[shared.partition_point(it => it.task_number < number)..]
  rest[..rest.partition_point(it => it.task_number == number)].map(it => DayMark {
    day: it.day,
    mark: it.entry.mark,
  })
}

export query clients(user: User, db: State, now: Now) -> List<Client> {
  access.teams_coached(db, user).map(coach => client(db, coach, now))
}

export query one_client(user: User, db: State, now: Now, employee_id: Text) -> Client {
  client(db, access.as_coach(db, user, employee_id), now)
}

export query shared_entries(user: User, db: State, employee_id: Text) -> List<SharedEntry> {
  coach = access.as_coach(db, user, employee_id)
  coach.entries(db).map(it => SharedEntry {
    day: it.day,
    task_number: it.task_number,
    task_name: coach.task(db, it.task_number).name,
    mark: it.entry.mark,
    note: it.entry.note,
  })
}
