// The support that's currently agreed. This is all that a supervisor is ever sent.
import time { Date }
import server/backend { User }
import ../share/support { Support }
import ./access { Teammate }
import ./state { State }

pub data AgreedTask { key name: Text, helps: Text, support: Support, reviewed_on: Date? }
pub data Agreement { key employee_id: Text, name: Text, tasks: List<AgreedTask> }

fn agreement(db: State, teammate: Teammate) -> Agreement {
  proved require teammate.is_let_in(db)

  Agreement {
    employee_id: teammate.employee_id,
    name: teammate.employee_name(db),
    tasks: teammate.current_tasks(db).map(((_, saved)) => AgreedTask {
      name: saved.name,
      helps: saved.helps,
      support: saved.support,
      reviewed_on: saved.reviewed_on,
    }),
  }
}

// One for each employee whose team the user is on.
export query for_my_teams(user: User, db: State) -> List<Agreement> {
  access.teams_joined(db, user).map(teammate => agreement(db, teammate))
}

// Lets an employee check exactly what her supervisor is sent.
export query preview(user: User, db: State) -> Agreement {
  agreement(db, access.as_employee(db, user).as_teammate())
}
