// These call the mutations on a State that's filled by hand, since a scene would take too long to
// reach a limit. test/full_account.py reaches an employee's on the built server.
import calls { Edit, Seen }
import tasks
import test_tabs { css }
import server/backend { User }
import server/private_rows { Private }
import server/scenarios
import ./check_in
import ./helpers { joined, nth_day, plan_at, small_state }
import ./main { play }
import ./offers
import ./series
import ./sharing { Sharing }
import ./shifts
import ./state { Entry, State, Task, Visit }
import ./task_list { Details }
import ./visit_plan
import ./visits

fn user(id: Str) -> User { backend.fake_user(id) }

fn now() -> backend.Now { backend.Now(nth_day(0).start_of_day()) }

// Her new tasks are put away.
fn fill_tasks(edit db: State, count: Int) {
  for number in 2..=count {
    put_away = Task { name: "{number}", helps: "", support: :nearby, is_active: false }
    db.tasks.insert(("maya", number), put_away)
  }
}

// They're all fine alone, and end yesterday. The latest have the notes.
fn fill_entries(edit db: State, count: Int, note_count: Int) {
  for back in 1..=count {
    entry = Entry { mark: :fine_alone, note: if back <= note_count { "Quiet" } else { "" } }
    db.entries.insert(("maya", 1, nth_day(-back)), Private("maya", entry))
  }
}

// They're all over, and every other one was canceled.
fn fill_visits(edit db: State, count: Int, term: Int = 2) {
  for _ in 0..count {
    number = db.visits.count_under("maya") + 1
    status: visit_plan.Status = if number % 2 == 0 { :canceled } else { :confirmed }
    db.visits.insert(("maya", number), Private("maya", Visit {
      term,
      plan: plan_at(-number, 10),
      status,
    }))
  }
}

fn add_task(edit db: State, id: Str, name: Str) {
  _ = task_list.add(user(id), edit db, now(), Details { name, helps: "" }, :nearby)
}

fn mark(edit db: State, id: Str, offset: Int) {
  check_in.mark(user(id), edit db, now(), 1, nth_day(offset), :fine_alone)
}

fn write(edit db: State, id: Str, offset: Int, was: Str, note: Str) {
  _ = check_in.write_note(
    user(id),
    edit db,
    1,
    nth_day(offset),
    Edit.of(state.Note(was), state.Note(note)),
  )
}

fn plan(edit db: State, id: Str, hour: Int) {
  visits.add(user("dana"), edit db, now(), id, plan_at(1, hour))
}

test "she may keep 200 tasks, counting those that are put away" {
  var db = small_state()
  fill_tasks(edit db, 199)
  add_task(edit db, "maya", "Bins")
  expect add_task(edit db, "maya", "Mail") fails calls.CallError(e)
    and e.message.contains("200 tasks")
  add_task(edit db, "leo", "Mail")
}

test "she may keep 50,000 entries, and clearing one makes room" {
  var db = small_state()
  fill_entries(edit db, 49_999, 0)
  mark(edit db, "maya", 0)
  expect mark(edit db, "maya", -50_000) fails calls.CallError(e)
    and e.message.contains("50,000 entries")
  mark(edit db, "leo", 0)
  check_in.clear(user("maya"), edit db, Seen.of(latest_entry(db)))
  mark(edit db, "maya", -50_000)
}

fn latest_entry(db: State) -> check_in.OwnEntry {
  lines = check_in.on_day(user("maya"), db, now(), nth_day(-1)).lines
  lines.first_where(it => it.task_number == 1)?.entry else panic("she marked it")
}

fn share_latest(edit db: State) {
  coach = sharing.my_coach(user("maya"), db) else panic("she has one")
  sharing.share(user("maya"), edit db, Seen.of(Sharing { coach, entries: [latest_entry(db)] }))
}

fn accept_offer(edit db: State) {
  offer = copy offers.open(user("maya"), db)[0]
  offers.answer(user("maya"), edit db, now(), Seen.of(offer), true)
}

test "with 5,000 notes she can do all but add another, until she empties one" {
  var db = small_state()
  fill_entries(edit db, 5_000, 5_000)
  mark(edit db, "maya", 0)
  expect write(edit db, "maya", 0, "", "Loud") fails calls.CallError(e)
    and e.message.contains("5,000 entries")
  write(edit db, "maya", -1, "Quiet", "Very quiet")
  share_latest(edit db)
  accept_offer(edit db)
  offers.choose_more(user("maya"), edit db, now(), 1, :alongside)
  write(edit db, "maya", -2, "Quiet", each("", " \n"))
  write(edit db, "maya", 0, "", "Loud")
}

test "a coach may plan 2,000 visits for her, counting from when they joined" {
  var db = small_state()
  fill_visits(edit db, 2_000, term: 1)
  fill_visits(edit db, 1_999)
  plan(edit db, "maya", 10)

  // If this made room, the coach could tell that she had done it.
  visits.clear_away(user("maya"), edit db, now(), [2_002])
  expect plan(edit db, "maya", 12) fails calls.CallError(e) and e.message.contains("2,000 visits")
  plan(edit db, "leo", 12)
}

test "a series is refused whole if the weeks that fit would pass the limit" {
  var db = small_state()
  fill_visits(edit db, 1_998)
  expect series.add(user("dana"), edit db, now(), "maya", plan_at(1, 10), 3) fails calls.CallError(
    e
  ) and e.message.contains("2,000 visits")
  expect db.visits.size() == 1_998

  has_day_off = each(false, true)
  if has_day_off {
    shifts.set_date(user("maya"), edit db, now(), nth_day(8), [])
  }

  _ = series.add(
    user("dana"),
    edit db,
    now(),
    "maya",
    plan_at(1, 10),
    if has_day_off { 3 } else { 2 },
  )
  expect db.visits.size() == 2_000
}

test "at or over every limit, whatever adds nothing still works" {
  var db = small_state()
  excess = each(0, 3)
  fill_tasks(edit db, 200 + excess)
  fill_entries(edit db, 50_000 + excess, 5_000 + excess)
  fill_visits(edit db, 1_999 + excess)
  number = 2_000 + excess
  db.visits.insert(("maya", number), Private("maya", Visit {
    term: 2,
    plan: plan_at(1, 10),
    status: :proposed,
  }))

  (maya, dana) = (user("maya"), user("dana"))
  renaming = Edit.of(Details { name: "2", helps: "" }, Details { name: "Bins", helps: "Gloves" })
  _ = task_list.describe(maya, edit db, now(), 2, renaming)
  task_list.set_active(maya, edit db, 2, true)
  task_list.move(maya, edit db, 2, 1)

  check_in.mark(maya, edit db, now(), 1, nth_day(-6_000), :needed_help)
  write(edit db, "maya", -6_000, "", " ")
  write(edit db, "maya", -1, "Quiet", "Very quiet")
  share_latest(edit db)
  sharing.make_private(maya, edit db, 1, nth_day(-1))
  accept_offer(edit db)
  offers.choose_more(maya, edit db, now(), 1, :alongside)

  _ = visits.change(dana, edit db, now(), "maya", number, Edit.of(plan_at(1, 10), plan_at(1, 11)))
  visits.reply(maya, edit db, now(), Seen.of(visits.mine(maya, db, now())[0].booking), true)
  visits.cancel(dana, edit db, now(), Seen.of(visits.mine(maya, db, now())[0].booking))
  visits.clear_away(maya, edit db, now(), [number])
  write(edit db, "maya", -1, "Very quiet", "")
  check_in.clear(maya, edit db, Seen.of(latest_entry(db)))
}

test "she's told the limit on the page" with scenarios, test_tabs {
  play(() => {
    maya = joined("maya")
    for number in 1..=200 { _ = helpers.add_task(maya, "Task {number}") }
    tab = maya.open_tab("/new-task")
    tab.type("Task", "Till")
    tab.click(css("input[value=nearby]"))
    tab.click("Add task")
    expect tab.has_text(css("form"), "You can keep up to 200 tasks")
  })
}

test "of several tasks that are added at once, only one takes the last place" with scenarios {
  play(() => {
    maya = joined("maya")
    for number in 1..200 { _ = helpers.add_task(maya, "Task {number}") }
    statuses = tasks.map_index(3, i => {
      maya.post_call(Server.task_list.add(Details { name: "Last {i}", helps: "" }, :nearby))
        .status()
    })

    expect statuses.sorted() == [200, 400, 400] and maya.send(Server.task_list.all()).size == 200
  })
}
