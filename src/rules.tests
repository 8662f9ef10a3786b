// These tests break each rule on purpose. The mutations never do, so nothing else would notice if
// one were weakened or removed.
import server/saved_state
import ../share/roles { Role }
import ./state { Person, Task }

fn person(name: Str, role: Role) -> Person {
  Person { name, email: "{name}@example.com", role, time_zone: "UTC" }
}

const till = Task { name: "Till", helps: "", support: :alongside }

fn sample_state() -> State {
  var sample = State {}
  sample.people.insert("maya", person("maya", :employee))
  sample.tasks.insert(("maya", 1), till)
  sample
}

fn is_allowed(author: Str, make_edit: fn(edit State)) -> Bool {
  before = sample_state()
  var after = copy before, tx = saved_state.fake_tx(author, Moment.epoch())
  make_edit(edit after)
  saved_state.run_rules(before, after, edit tx)
  tx.broken_rule is none
}

test "only they can change their own profile" {
  expect is_allowed("maya", db => db.people.put("maya", person("may", :employee)))
  expect not is_allowed("sam", db => db.people.put("maya", person("may", :employee)))
}

test "only she can change her tasks" {
  key: (Text, Int) = ("maya", each(1, 2))
  bins = Task { ..till, name: "Bins" }
  expect is_allowed("maya", db => db.tasks.put(key, bins))
  expect not is_allowed("sam", db => db.tasks.put(key, bins))
}

test "a task is never deleted" {
  expect not is_allowed("maya", db => db.tasks.remove(("maya", 1)))
}
