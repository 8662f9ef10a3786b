// How the saved data may change. Each function compares the State before a change with the State
// after it, and `State.rules` calls them all. `author` is the id of whoever made the change.
import ./state { State }

pub fn profiles_are_own(before: State, after: State, author: Str) -> Bool {
  after.people.all_changes(before.people, (id, _, _) => id == author)
}
