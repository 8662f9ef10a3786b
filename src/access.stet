// Who may see and do what. Queries and mutations get their rows from these functions, and don't
// test the user themselves.
import calls
import server/backend { User }
import ./state { Person, State, Task }

pub fn own_profile(db: State, user: User) -> Person {
  db.people.get(user.id) else panic("joining saves a profile")
}

// ## An employee

// An employee who is asking about her own rows. Only this module can make one.
pub check Employee { pub readonly id: Text, person: Person }

pub fn as_employee(db: State, user: User) -> Employee {
  claim if succeeds { result.id == user.id }

  person = own_profile(db, user)
  if person.role != :employee {
    fail calls.forbidden("This is only for an employee's account.")
  }

  Employee { id: user.id, person }
}

// Each task with its number, including those that she has put away.
pub fn Employee.tasks(self, db: State) -> List<(Int, Task)> {
  db.tasks.all().under(@id).map(row => (row.key().1, row.value()))
}

pub fn Employee.task(self, db: State, number: Int) -> Task {
  db.tasks.get((@id, number)) else fail calls.not_found("That task isn't on your list.")
}
