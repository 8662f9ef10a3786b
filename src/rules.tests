// These tests break each rule on purpose. The mutations never do, so nothing else would notice if
// one were weakened or removed. Each names the rule that it expects to object, since another might
// happen to refuse the same change. They're in the order of rules.stet.
import server/private_rows { Private }
import server/saved_state
import ../share/marks { Mark }
import ../share/roles { Role }
import ../share/schedules { Schedule }
import ../share/support { Support }
import ./helpers { nth_day, plan_at }
import ./state { Decision, Entry, Person, SavedRequest, Task }
import ./visit_plan { Plan, Slot, Status, Suggestion, Words }

fn person(name: Str, role: Role) -> Person {
  Person { name, email: "{name}@example.com", role, time_zone: "UTC" }
}

const till = Task { name: "Till", helps: "", support: :alongside, reviewed_on: nth_day(0) }

// Dana is Maya's coach, and Sam is invited to be her supervisor.
// Maya has a steady run at the till, and is one entry short of one at the bins.
fn sample_state() -> State {
  var sample = State {}
  sample.people.insert("maya", person("maya", :employee))
  sample.people.insert("dana", person("dana", :coach))
  sample.people.insert("sam", person("sam", :supervisor))
  sample.people.insert("mal", person("mal", :supervisor))
  sample.teams.insert("maya", Team {
    coach: :joined("dana"),
    supervisor: :invited("sam@example.com"),
  })

  sample.tasks.insert(("maya", 1), till)
  sample.tasks.insert(("maya", 2), Task { ..till, name: "Bins" })
  for offset in -5..0 { set_entry(edit sample, offset) }
  for offset in -4..0 { set_entry(edit sample, offset, number: 2) }
  set_visit(edit sample, :proposed)
  sample
}

fn set_entry(edit db: State, offset: Int, mark: Mark = :fine_alone, number: Int = 1) {
  db.entries.put(("maya", number, nth_day(offset)), Private("maya", Entry { mark }))
}

fn leave_alone(edit _db: State) {}

// Returns the name of the first rule that the change breaks. `given` sets the scene for it.
fn objection(author: Str, make_edit: fn(edit State), given: fn(edit State) = leave_alone) -> Text? {
  var before = sample_state()
  given(edit before)
  var after = copy before, tx = saved_state.fake_tx(author, nth_day(0).start_of_day())
  make_edit(edit after)
  saved_state.run_rules(before, after, edit tx)
  broken = try tx.broken_rule
  "{broken.text()}"
}

// ## People

test "only they can change their own profile" {
  renamed = Person { ..person("maya", :employee), name: "May" }
  expect objection("maya", db => db.people.put("maya", renamed)) is none
  expect objection("sam", db => db.people.put("maya", renamed))
    == "only they can change their own profile"
}

test "an address never changes, and nor does a role that's in use" {
  rule = "an address never changes, and nor does a role that's in use"
  expect objection("mal", db => db.people.put("mal", person("mal", :coach))) is none
  expect objection("mal", db => db.people.put("mal", person("sam", :supervisor))) == rule
  expect objection("mal", db => db.people.remove("mal")) == rule
  id = each("maya", "dana")
  expect objection(id, db => db.people.put(id, person(id, :supervisor))) == rule
}

// ## Teams

fn set_seat(edit db: State, seat: Seat, holder: Holder) {
  db.teams.put("maya", db.team_of("maya").with_holder(seat, holder))
}

fn seating(author: Str, seat: Seat, holder: Holder) -> Text? {
  objection(author, db => set_seat(edit db, seat, holder))
}

const by_invitation = "someone joins her team only by accepting her invitation"

test "someone joins her team only by accepting her invitation" {
  expect seating("sam", :supervisor, :joined("sam")) is none
  expect seating(each("maya", "dana"), :supervisor, :joined("sam")) == by_invitation
  expect seating(each("mal", "sam"), :supervisor, :joined("mal")) == by_invitation
  expect seating("sam", :coach, :joined("sam")) == by_invitation
  expect seating(each("mal", "sam"), :supervisor, :invited("mal@example.com")) == by_invitation
}

test "a supervisor who is invited as her coach can't take that seat" {
  expect objection(
    "mal",
    db => set_seat(edit db, :coach, :joined("mal")),
    given: db => set_seat(edit db, :coach, :invited("mal@example.com")),
  ) == by_invitation
}

test "only she or its holder can empty a seat" {
  expect seating(each("maya", "dana"), :coach, :nobody) is none
  expect seating("sam", :coach, :nobody) == by_invitation
  expect objection("dana", db => db.teams.remove("maya")) == by_invitation
}

test "each coach has a term of their own" {
  rule = "each coach has a term of their own"
  expect objection("maya", db => _ = db.teams.update("maya", team => { team.coach_term = 7 }))
    == rule

  term = each(0, 1)
  coming_back = objection(
    "dana",
    db => db.teams.put("maya", Team {
      ..db.team_of("maya"),
      coach: :joined("dana"),
      coach_term: term,
    }),
    given: db => set_seat(edit db, :coach, :invited("dana@example.com")),
  )

  expect if term == 0 { coming_back == rule } else { coming_back is none }
}

// ## Tasks

test "only she can change her tasks" {
  key: (Text, Int) = ("maya", each(1, 3))
  bins = Task { ..till, name: "Bins" }
  expect objection("maya", db => db.tasks.put(key, bins)) is none
  expect objection("sam", db => db.tasks.put(key, bins)) == "only she can change her tasks"
}

test "a task is never deleted" {
  expect objection("maya", db => db.tasks.remove(("maya", 1))) == "a task is never deleted"
}

// ## Entries

test "only she can change her entries" {
  (rule, offset) = ("only she can change her entries", each(-1, 0))
  expect objection("maya", db => set_entry(edit db, offset, :needed_help)) is none
  expect objection("sam", db => set_entry(edit db, offset, :needed_help)) == rule
  expect objection("sam", db => db.entries.remove(("maya", 1, nth_day(-1)))) == rule

  given_away = Private("sam", Entry { mark: :fine_alone })
  expect objection("maya", db => db.entries.put(("maya", 1, nth_day(offset)), given_away)) == rule
}

test "an entry is for one of her tasks, on a day that has come" {
  rule = "an entry is for one of her tasks, on a day that has come"
  expect objection("maya", db => set_entry(edit db, 1)) == rule
  expect objection("maya", db => set_entry(edit db, 0, number: 3)) == rule
}

fn share(edit db: State, term: Int, offset: Int = -1, mark: Mark = :fine_alone, note: Str = "") {
  shared = Entry { mark, note, shared_in_term: term }
  db.entries.put(("maya", 1, nth_day(offset)), Private("maya", shared))
}

test "an entry is shared only with the coach that she has now" {
  rule = "an entry is shared only with the coach that she has now"
  expect objection("maya", db => share(edit db, 0)) is none
  expect objection("maya", db => share(edit db, 1)) == rule
  expect objection("maya", db => share(edit db, 0), given: db => set_seat(edit db, :coach, :nobody))
    == rule
}

test "an entry is private until she shares it" {
  rule = "an entry is private until she shares it"
  expect objection("maya", db => share(edit db, 0, offset: 0)) == rule
  expect objection("maya", db => share(edit db, 0, mark: :needed_help)) == rule
  expect objection("maya", db => share(edit db, 0, note: "Unseen")) == rule

  // Once it's shared, so are her corrections.
  expect objection(
    "maya",
    db => share(edit db, 0, mark: :needed_help),
    given: db => share(edit db, 0),
  ) is none
}

// ## Decisions

fn set_decisions(edit db: State, number: Int, history: List<Decision>) {
  db.decisions.put(("maya", number), Private("maya", history))
}

fn decision(from: Support, to: Support, starts: Int = 0) -> Decision {
  Decision { day: nth_day(0), from, to, next_run_starts: nth_day(starts) }
}

fn decide(edit db: State, number: Int, to: Support, starts: Int = 0) {
  set_decisions(edit db, number, [decision(:alongside, to, starts: starts)])
  set_support(edit db, number, to)
}

test "only she can answer an offer" {
  expect objection("maya", db => decide(edit db, 1, each(Support.alongside, Support.nearby)))
    is none
  expect objection("dana", db => decide(edit db, 1, :alongside)) == "only she can answer an offer"
  expect objection("dana", db => decide(edit db, 1, :nearby)) == "only she can change her tasks"
}

// With her decisions gone, the five entries that earned one step down would earn another.
test "her decisions are never changed or removed" {
  accepted = decision(:alongside, :nearby)
  backdated = decision(:alongside, :nearby, starts: -5)
  declined = decision(:nearby, :nearby)
  histories: List<List<Decision>> = [[], [backdated], [declined], [backdated, declined]]
  for history in histories {
    expect objection(
      "maya",
      db => set_decisions(edit db, 1, history),
      given: db => decide(edit db, 1, :nearby),
    ) == "her decisions are never changed or removed"
  }

  expect objection(
    "maya",
    db => set_decisions(edit db, 1, [accepted, declined]),
    given: db => decide(edit db, 1, :nearby),
  ) is none
}

test "every decision starts a new run" {
  (rule, level) = ("every decision starts a new run", each(Support.alongside, Support.nearby))

  // Her latest entry is yesterday's, and then today's.
  expect objection("maya", db => decide(edit db, 1, level, starts: -1)) == rule
  expect objection("maya", db => decide(edit db, 1, level), given: db => set_entry(edit db, 0))
    == rule
  expect objection(
    "maya",
    db => decide(edit db, 1, level, starts: 1),
    given: db => set_entry(edit db, 0),
  ) is none

  // She could still fill in yesterday.
  expect objection(
    "maya",
    db => decide(edit db, 2, :alongside, starts: -1),
    given: db => db.entries.remove(("maya", 2, nth_day(-1))),
  ) == rule

  // An earlier decision has already left today behind.
  earlier = decision(:alongside, :alongside, starts: 1)
  expect objection(
    "maya",
    db => set_decisions(edit db, 1, [earlier, decision(:alongside, :alongside)]),
    given: db => set_decisions(edit db, 1, [earlier]),
  ) == rule
}

// ## Support

fn set_support(edit db: State, number: Int, support: Support) {
  _ = db.tasks.update(("maya", number), saved => { saved.support = support })
}

test "support goes down only to the level that she was offered" {
  rule = "support goes down only to the level that she was offered"
  expect objection("maya", db => decide(edit db, 1, :reminders)) == rule
  expect objection("maya", db => decide(edit db, 2, :nearby)) == rule
}

test "a change of support starts a new run" {
  expect objection("maya", db => set_support(edit db, 1, :nearby))
    == "a change of support starts a new run"
}

test "a change of support is saved with its decision" {
  rule = "a change of support is saved with its decision"

  // This leaves no run for now, but she could correct that mark and have the same run back.
  expect objection("maya", db => {
    set_support(edit db, 1, :nearby)
    set_entry(edit db, -1, :needed_help)
  }) == rule

  mistaken = each(decision(:alongside, :alongside), decision(:reminders, :nearby))
  expect objection("maya", db => {
    set_support(edit db, 1, :nearby)
    set_decisions(edit db, 1, [mistaken])
  }) == rule
}

// ## Private changes leave no trace

// Each of these is a change that she could make by itself.
type Trace = helps | order | put_away | new_task | name | invitation | reply | day_off | request

fn leave_trace(edit db: State, shown: Trace) {
  match shown {
    :helps => _ = db.tasks.update(("maya", 1), saved => { saved.helps = "A reminder" })
    :order => _ = db.tasks.update(("maya", 2), saved => { saved.position = 9 })
    :put_away => _ = db.tasks.update(("maya", 1), saved => { saved.is_active = false })
    :new_task => db.tasks.put(("maya", 3), Task { ..till, name: "Mail" })
    :name => _ = db.people.update("maya", saved => { saved.name = "May" })
    :invitation => set_seat(edit db, :supervisor, :nobody)
    :reply => set_visit(edit db, :confirmed)
    :day_off => set_day_off(edit db)
    :request => set_request(edit db)
  }
}

fn change_entry(edit db: State, how: Str) {
  match how {
    "mark" => set_entry(edit db, 0, :with_reminder, number: 2)
    "share" => share(edit db, 0)
    else => db.entries.remove(("maya", 2, nth_day(-1)))
  }
}

test "a change to her entries changes nothing else" {
  (rule, how) = ("a change to her entries changes nothing else", each("mark", "share", "clear"))
  expect objection("maya", db => change_entry(edit db, how)) is none
  for shown in Trace.all {
    expect objection("maya", db => leave_trace(edit db, shown)) is none
    expect objection("maya", db => {
      change_entry(edit db, how)
      leave_trace(edit db, shown)
    }) == rule
  }

  // So a mark can't answer her offer for her, either way.
  level = each(Support.alongside, Support.nearby)
  expect objection("maya", db => {
    change_entry(edit db, how)
    decide(edit db, 1, level)
  }) == rule
}

const only_support = "a decision changes nothing but her support, and its review day with it"

test "a decision changes nothing but her support" {
  level = each(Support.alongside, Support.nearby)
  for shown in Trace.all {
    expect objection("maya", db => {
      decide(edit db, 1, level)
      leave_trace(edit db, shown)
    }) == only_support
  }
}

fn set_review_day(edit db: State, offset: Int?, number: Int = 1) {
  _ = db.tasks.update(("maya", number), saved => { saved.reviewed_on = offset.map(nth_day) })
}

fn deciding_with_review(level: Support, reviewed: Int) -> Text? {
  objection(
    "maya",
    db => {
      decide(edit db, 1, level)
      set_review_day(edit db, 0, number: reviewed)
    },
    given: db => set_review_day(edit db, -7, number: reviewed),
  )
}

test "a yes moves that task's review day, and a no moves none" {
  expect deciding_with_review(:nearby, 1) is none
  expect deciding_with_review(:nearby, 2) == only_support
  expect deciding_with_review(:alongside, each(1, 2)) == only_support
}

// ## Review days

// The till's review day goes from `was` to `now`, as she makes that change to it.
fn reviewing(was: Int?, now: Int?, changed: Task = till, author: Str = "maya") -> Text? {
  objection(
    author,
    db => {
      db.tasks.put(("maya", 1), changed)
      set_review_day(edit db, now)
    },
    given: db => set_review_day(edit db, was),
  )
}

test "only she can move a review day, and it never moves back" {
  renamed = Task { ..till, name: "Checkout" }
  expect reviewing(-7, 0, changed: renamed, author: each("dana", "sam"))
    == "only she can change her tasks"
  expect reviewing(1, 1, changed: renamed) is none
  expect reviewing(1, 0, changed: renamed) == "a review day never moves back"
  expect reviewing(0, none) == "a review day never moves back"
}

const by_review =
  "a review day moves to her today just when the task, its words or its level is new"

test "a review day moves to her today just when the task, its words or its level is new" {
  was = each(none, some(-7))
  for reworded in [Task { ..till, name: "Checkout" }, Task { ..till, helps: "A quiet lane" }] {
    expect reviewing(was, 0, changed: reworded) is none
    for day in [was, some(-1), some(1)] {
      expect reviewing(was, day, changed: reworded) == by_review
    }
  }

  for same in [till, Task { ..till, position: 9 }, Task { ..till, is_active: false }] {
    expect reviewing(was, was, changed: same) is none
    expect reviewing(was, 0, changed: same) == by_review
  }

  expect objection(
    "maya",
    db => decide(edit db, 1, :nearby),
    given: db => set_review_day(edit db, was),
  ) == by_review

  added = Task { ..till, name: "Mail", reviewed_on: was.map(nth_day) }
  expect objection("maya", db => db.tasks.put(("maya", 3), added)) == by_review
}

// ## Shifts

// This is the day of her visit.
fn set_day_off(edit db: State, owner: Str = "maya") {
  var schedule = Schedule {}
  schedule.dates[nth_day(1)] = []
  db.schedules.put("maya", Private(owner, schedule))
}

test "only she can change her shifts" {
  expect objection("maya", db => set_day_off(edit db)) is none
  (author, owner) = each(("dana", "maya"), ("dana", "dana"), ("maya", "sam"))
  expect objection(author, db => set_day_off(edit db, owner)) == "only she can change her shifts"
}

// ## Visits

fn set_visit(edit db: State, status: Status, hour: Int = 10, term: Int = 0) {
  db.visits.put(("maya", 1), Private("maya", Visit { term, plan: plan_at(1, hour), status }))
}

test "only her coach plans a visit, and only she replies to it" {
  rule = "only her coach plans a visit, and only she replies to it"
  expect objection("dana", db => set_visit(edit db, :changed, hour: 11)) is none
  expect objection(each("maya", "sam"), db => set_visit(edit db, :changed, hour: 11)) == rule
  expect objection("maya", db => set_visit(edit db, :confirmed)) is none
  expect objection("maya", db => set_visit(edit db, :confirmed, hour: 11)) == rule
  expect objection("dana", db => set_visit(edit db, :confirmed)) == rule
  expect objection("dana", db => db.visits.remove(("maya", 1))) == rule
  expect objection(
    "maya",
    db => set_visit(edit db, :confirmed),
    given: db => set_visit(edit db, :canceled),
  ) == rule

  // In her second term, Dana can't touch a visit from her first, or take it into this one.
  expect objection(
    "dana",
    db => set_visit(edit db, :changed, term: each(0, 1)),
    given: db => set_seat(edit db, :coach, :joined("dana")),
  ) == rule
}

// She suggests 11:00 in place of 10:00.
fn set_suggestion(edit db: State, status: Status = :other_time_wanted) {
  suggestion = Suggestion {
    slot: Slot { day: nth_day(1), starts: plan_at(1, 11).starts },
    words: "",
  }

  visit = Visit { term: 0, plan: plan_at(1, 10), status, suggestion }
  db.visits.put(("maya", 1), Private("maya", visit))
}

fn confirming_suggested(author: Str, plan: Plan) -> Text? {
  confirmed = Private("maya", Visit { term: 0, plan, status: :confirmed })
  objection(
    author,
    db => db.visits.put(("maya", 1), confirmed),
    given: db => set_suggestion(edit db),
  )
}

test "her coach can confirm a visit only with just what she suggested" {
  rule = "only her coach plans a visit, and only she replies to it"
  suggested = plan_at(1, 11)
  expect confirming_suggested("dana", suggested) is none
  expect confirming_suggested(each("maya", "sam"), suggested) == rule
  others = [
    plan_at(1, 10),
    plan_at(2, 11),
    Plan { ..suggested, minutes: 90 },
    Plan { ..suggested, task_numbers: [2] },
  ]
  for plan in others { expect confirming_suggested("dana", plan) == rule }
  expect objection("dana", db => set_suggestion(edit db)) == rule
}

test "a suggestion goes only with her asking for another time" {
  expect objection("maya", db => set_suggestion(edit db)) is none
  (author, status) =
    each(("maya", Status.confirmed), ("dana", Status.changed), ("dana", Status.canceled))
  expect objection(author, db => set_suggestion(edit db, status))
    == "a suggestion goes only with her asking for another time"
}

test "no visit is planned, moved or confirmed outside her shifts" {
  rule = "no visit is planned, moved or confirmed outside her shifts"
  expect on_her_day_off("dana", db => add_one(edit db, :visits)) == rule
  expect on_her_day_off("dana", db => set_visit(edit db, :changed, hour: 11)) == rule
  expect on_her_day_off("maya", db => set_visit(edit db, :confirmed)) == rule
  expect on_her_day_off("maya", db => set_visit(edit db, :other_time_wanted)) is none
  expect on_her_day_off("dana", db => set_visit(edit db, :canceled)) is none
}

fn on_her_day_off(author: Str, make_edit: fn(edit State)) -> Text? {
  objection(author, make_edit, given: db => set_day_off(edit db))
}

// These changes are made at the midnight that begins day 0.
test "a visit is never confirmed for a time that's over" {
  expect confirming(plan_at(-1, 23, 1)) is none
  expect confirming(plan_at(-1, each(10, 23)))
    == "a visit is never confirmed for a time that's over"
}

fn confirming(plan: Plan) -> Text? {
  asked = Visit { term: 0, plan, status: :other_time_wanted }
  objection(
    "maya",
    db => db.visits.put(("maya", 1), Private("maya", Visit { ..asked, status: :confirmed })),
    given: db => db.visits.put(("maya", 1), Private("maya", asked)),
  )
}

test "only she clears a visit away, once it's canceled, and for good" {
  rule = "only she clears a visit away, once it's canceled, and for good"
  expect objection("maya", db => clear_visit(edit db)) == rule
  expect objection(
    "maya",
    db => clear_visit(edit db),
    given: db => set_seat(edit db, :coach, :nobody),
  ) is none
  for author in ["maya", "dana"] {
    clearing =
      objection(author, db => clear_visit(edit db), given: db => set_visit(edit db, :canceled))
    expect if author == "maya" { clearing is none } else { clearing == rule }
  }

  expect objection("maya", db => db.cleared_visits.remove(("maya", 1)), given: db => {
    set_visit(edit db, :canceled)
    clear_visit(edit db)
  }) == rule
}

fn clear_visit(edit db: State) { db.cleared_visits.put(("maya", 1), ()) }

// ## Requests

fn set_request(edit db: State, answer: Words? = none, task_number: Int = 1, term: Int = 0) {
  request = Request {
    asked_at: nth_day(0).start_of_day(),
    task_numbers: [task_number],
    words: "",
    answer,
  }

  db.requests.put("maya", Private("maya", SavedRequest { term, request }))
}

fn once_she_has_asked(author: Str, make_edit: fn(edit State), term: Int = 0) -> Text? {
  objection(author, make_edit, given: db => set_request(edit db, term: term))
}

test "only she asks for a visit, and only the coach that she asked answers" {
  rule = "only she asks for a visit, and only the coach that she asked answers"
  expect objection("dana", db => set_request(edit db)) == rule
  expect objection("maya", db => set_request(edit db, term: 1)) == rule
  expect once_she_has_asked("maya", db => set_request(edit db, task_number: 2)) == rule

  expect once_she_has_asked("dana", db => set_request(edit db, answer: "Soon")) is none
  expect once_she_has_asked(each("maya", "sam"), db => set_request(edit db, answer: "Soon")) == rule
  expect once_she_has_asked("dana", db => set_request(edit db, answer: "Soon", task_number: 2))
    == rule
  expect once_she_has_asked("dana", db => set_request(edit db, answer: "Soon"), term: -1) == rule

  expect once_she_has_asked(each("maya", "dana"), db => db.requests.remove("maya")) is none
  expect once_she_has_asked("sam", db => db.requests.remove("maya")) == rule
}

// ## Limits

type Kept = tasks | entries | notes | visits

// Adds one more of them. Dana plans the visits.
fn add_one(edit db: State, kept: Kept) {
  match kept {
    :tasks => db.tasks.insert(("maya", db.tasks.size() + 1), till)
    :entries => set_entry(edit db, -db.entries.size())
    :notes => db.entries.insert(("maya", 1, nth_day(-db.entries.size())), Private("maya", Entry {
      mark: :fine_alone,
      note: "Quiet",
    }))
    :visits => db.visits.insert(("maya", db.visits.size() + 1), Private("maya", Visit {
      term: 0,
      plan: plan_at(1, 10),
      status: :proposed,
    }))
  }
}

test "nothing is added beyond a limit" {
  // The sample has two tasks, nine entries, no notes and one visit.
  (kept, room) =
    each((Kept.tasks, 198), (Kept.entries, 49_991), (Kept.notes, 5_000), (Kept.visits, 1_999))
  (author, spare) = (if kept == :visits { "dana" } else { "maya" }, each(1, 0, -1))
  fill = room - spare
  adding = objection(
    author,
    db => add_one(edit db, kept),
    given: db => for _ in 0..fill { add_one(edit db, kept) },
  )
  expect if spare > 0 { adding is none } else { adding == "nothing is added beyond a limit" }
}
