// Who may see and do what. Queries and mutations get their rows from these functions, and don't
// test the user themselves.
import server/backend { User }
import ./state { Person, State }

pub fn own_profile(db: State, user: User) -> Person {
  db.people.get(user.id) else panic("joining saves a profile")
}
