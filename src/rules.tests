// These tests break each rule on purpose. The mutations never do, so nothing else would notice if
// one were weakened or removed.
import server/private_rows { Private }
import server/saved_state
import ../share/marks { Mark }
import ../share/roles { Role }
import ../share/support { Support }
import ./check_in { nth_day }
import ./visit_plan { Status }
import ./visits { plan_at }
import ./state { Decision, Entry, Person, Task }

fn person(name: Str, role: Role) -> Person {
  Person { name, email: "{name}@example.com", role, time_zone: "UTC" }
}

const till = Task { name: "Till", helps: "", support: :alongside }

// Dana is Maya's coach, and Sam is invited to be her supervisor.
// Maya has a steady run at the till, and is one entry short of one at the bins.
fn sample_state() -> State {
  var sample = State {}
  sample.people.insert("maya", person("maya", :employee))
  sample.people.insert("dana", person("dana", :coach))
  sample.people.insert("sam", person("sam", :supervisor))
  sample.people.insert("mal", person("mal", :supervisor))
  sample.teams.insert("maya", Team {
    coach: :joined("dana"),
    supervisor: :invited("sam@example.com"),
  })

  sample.tasks.insert(("maya", 1), till)
  sample.tasks.insert(("maya", 2), Task { ..till, name: "Bins" })
  for offset in -5..0 { set_entry(edit sample, offset) }
  for offset in -4..0 { set_entry(edit sample, offset, number: 2) }
  set_visit(edit sample, :proposed)
  sample
}

fn set_entry(edit db: State, offset: Int, mark: Mark = :fine_alone, number: Int = 1) {
  db.entries.put(("maya", number, nth_day(offset)), Private("maya", Entry { mark }))
}

fn is_allowed(author: Str, make_edit: fn(edit State)) -> Bool {
  before = sample_state()
  var after = copy before, tx = saved_state.fake_tx(author, nth_day(0).start_of_day())
  make_edit(edit after)
  saved_state.run_rules(before, after, edit tx)
  tx.broken_rule is none
}

test "only they can change their own profile" {
  renamed = Person { ..person("maya", :employee), name: "May" }
  expect is_allowed("maya", db => db.people.put("maya", renamed))
  expect not is_allowed("sam", db => db.people.put("maya", renamed))
}

test "an address never changes, and nor does a role that's in use" {
  expect is_allowed("mal", db => db.people.put("mal", person("mal", :coach)))
  expect not is_allowed("mal", db => db.people.put("mal", person("sam", :supervisor)))
  id = each("maya", "dana")
  expect not is_allowed(id, db => db.people.put(id, person(id, :supervisor)))
}

fn may_seat(author: Str, seat: Seat, holder: Holder) -> Bool {
  is_allowed(author, db => db.teams.put("maya", db.team_of("maya").with_holder(seat, holder)))
}

test "someone joins her team only by accepting her invitation" {
  expect may_seat("sam", :supervisor, :joined("sam"))
  expect not may_seat(each("maya", "dana"), :supervisor, :joined("sam"))
  expect not may_seat(each("mal", "sam"), :supervisor, :joined("mal"))
  expect not may_seat("sam", :coach, :joined("sam"))
  expect not may_seat(each("mal", "sam"), :supervisor, :invited("mal@example.com"))
}

test "only she or its holder can empty a seat" {
  expect may_seat(each("maya", "dana"), :coach, :nobody)
  expect not may_seat("sam", :coach, :nobody)
  expect not is_allowed("dana", db => db.teams.remove("maya"))
}

test "each coach has a term of their own" {
  expect not is_allowed("maya", db => _ = db.teams.update("maya", team => { team.coach_term = 7 }))
}

test "only she can change her tasks" {
  key: (Text, Int) = ("maya", each(1, 3))
  bins = Task { ..till, name: "Bins" }
  expect is_allowed("maya", db => db.tasks.put(key, bins))
  expect not is_allowed("sam", db => db.tasks.put(key, bins))
}

test "a task is never deleted" {
  expect not is_allowed("maya", db => db.tasks.remove(("maya", 1)))
}

test "only she can change her entries" {
  offset = each(-1, 0)
  expect is_allowed("maya", db => set_entry(edit db, offset, :needed_help))
  expect not is_allowed("sam", db => set_entry(edit db, offset, :needed_help))
  expect not is_allowed("sam", db => db.entries.remove(("maya", 1, nth_day(-1))))

  given_away = Private("sam", Entry { mark: :fine_alone })
  expect not is_allowed("maya", db => db.entries.put(("maya", 1, nth_day(offset)), given_away))
}

test "an entry is for one of her tasks, on a day that has come" {
  expect not is_allowed("maya", db => set_entry(edit db, 1))
  expect not is_allowed("maya", db => set_entry(edit db, 0, number: 3))
}

test "an entry is shared only with the coach that she has now" {
  term = each(0, 1)
  shared = Private("maya", Entry { mark: :fine_alone, shared_in_term: term })
  expect is_allowed("maya", db => db.entries.put(("maya", 1, nth_day(0)), shared)) == (term == 0)
}

fn set_support(edit db: State, number: Int, support: Support) {
  _ = db.tasks.update(("maya", number), saved => { saved.support = support })
}

fn decide(edit db: State, number: Int, to: Support) {
  decision = Decision { day: nth_day(0), from: :alongside, to, next_run_starts: nth_day(0) }
  db.decisions.put(("maya", number), Private("maya", [decision]))
  set_support(edit db, number, to)
}

test "only she can answer an offer" {
  level = each(Support.alongside, Support.nearby)
  expect is_allowed("maya", db => decide(edit db, 1, level))
  expect not is_allowed("dana", db => decide(edit db, 1, level))
}

test "support goes down only to the level that she was offered" {
  expect not is_allowed("maya", db => decide(edit db, 1, :reminders))
  expect not is_allowed("maya", db => decide(edit db, 2, :nearby))
}

test "a change of support starts a new run" {
  expect not is_allowed("maya", db => set_support(edit db, 1, :nearby))
}

fn set_visit(edit db: State, status: Status, hour: Int = 10) {
  db.visits.put(("maya", 1), Private("maya", Visit { term: 0, plan: plan_at(1, hour), status }))
}

test "only her coach plans a visit, and only she replies to it" {
  expect is_allowed("dana", db => set_visit(edit db, :changed, hour: 11))
  expect not is_allowed(each("maya", "sam"), db => set_visit(edit db, :changed, hour: 11))
  expect is_allowed("maya", db => set_visit(edit db, :confirmed))
  expect not is_allowed("maya", db => set_visit(edit db, :confirmed, hour: 11))
  expect not is_allowed("dana", db => set_visit(edit db, :confirmed))
  expect not is_allowed("dana", db => db.visits.remove(("maya", 1)))
}
