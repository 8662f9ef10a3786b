import calls { Edit, Seen }
import server/access_test { Customer }
import server/request_search
import server/scenarios { TestClient }
import ../share/marks { Mark }
import ../share/support { Support }
import ./coaching
import ./helpers {
  add_note, add_task, add_to_team, answer_offer, ask_for_visit, five_days, her_request, joined,
  mark_days, next_visit, nth_day, plan_at, send_invitation, set_usual_week, share_days, shift,
  suggest, supervisor_of, take_day_off,
}
import ./main { play }
import ./offers
import ./requests
import ./series
import ./sharing
import ./shifts
import ./suggestions
import ./task_list { Details }
import ./team
import ./visit_plan { Plan }
import ./visits

// This fails if a user can see or change what's another's. It finds each export by itself.
test "each route keeps users apart" with scenarios {
  set_time_limit(5m)
  access_test.run(play, set_up_users, [
    :shared("/_calls/account/join"),
    :shared("/_calls/reset/*"),
  ])
}

// A generated seed would mean 128 searches in a thorough run, which takes over ten minutes.
test "no request breaks a rule or panics" with scenarios {
  set_time_limit(20m)
  request_search.run(play, each(1, 2, 3, 4, 5, 6, 7, 8), set_up_users, except: searched_below)
}

// A search starts from the rows that its set-up leaves, where the set-up's own answer and share are
// out of date. So these calls get searches whose set-ups leave them ready to save.
const searched_below: List<Str> = [
  "POST /_calls/offers/answer",
  "POST /_calls/sharing/share",
  "POST /_calls/check_in/clear",
  "POST /_calls/visits/change",
]

test "no request breaks a rule or panics while she has offers and entries to share" with scenarios {
  set_time_limit(20m)
  request_search.run(play, each(1, 2, 3, 4), set_up_offers, except: not_about_offers)
}

const not_about_offers: List<Str> = [
  "POST /_calls/requests/answer",
  "POST /_calls/requests/remove",
  "POST /_calls/reset/set_password",
  "POST /_calls/series/add",
  "POST /_calls/series/cancel_from",
  "POST /_calls/series/confirm_all",
  "POST /_calls/suggestions/accept",
  "POST /_calls/suggestions/make",
  "POST /_calls/team/leave",
  "POST /_calls/team/respond",
  "POST /_calls/visits/add",
  "POST /_calls/visits/cancel",
  "POST /_calls/visits/change",
  "POST /_calls/visits/clear_away",
  "POST /_calls/visits/reply",
]

// An answer can't be undone, so her twin gives the examples, for offers that are just like hers.
fn set_up_offers(name: Str) -> Customer {
  (employee, twin, coach) = (joined(name), joined("twin-{name}"), joined("coach-{name}", :coach))
  _ = add_to_team(employee, :coach, "coach-{name}", coach)
  for (task_name, accepts) in [("Till", true), ("Bins", false)] {
    number = add_task(employee, task_name, :nearby)
    mark_days(employee, number, five_days)
    mark_days(twin, add_task(twin, task_name, :nearby), five_days)
    answer_offer(twin, accepts)
    share_days(employee, number, [-1, 0])
    for offset in [-1, 0] {
      employee.send(Server.sharing.make_private(number, nth_day(offset)))
    }
  }

  Customer { people: [employee, twin] }
}

test "no request breaks a rule or panics while she has visits to move" with scenarios {
  set_time_limit(20m)
  request_search.run(play, each(1, 2), set_up_visits, except: not_about_visits)
}

const not_about_visits: List<Str> = [
  "POST /_calls/check_in/clear",
  "POST /_calls/check_in/write_note",
  "POST /_calls/offers/answer",
  "POST /_calls/offers/choose_more",
  "POST /_calls/reset/set_password",
  "POST /_calls/sharing/make_private",
  "POST /_calls/sharing/share",
]

fn set_up_visits(name: Str) -> Customer {
  (employee, coach) = (joined(name), joined("coach-{name}", :coach))
  _ = (add_to_team(employee, :coach, "coach-{name}", coach), add_task(employee, "Till"))

  // A replay can still find her id here, when her invitation is gone.
  id = copy coach.send(Server.coaching.clients())[0].employee_id
  for day in [6, 7] { coach.send(Server.visits.add(id, plan_at(day, 10))) }
  for (from, to) in [(10, 11), (11, 10)] {
    _ = coach.send(Server.visits.change(id, 2, Edit.of(plan_at(7, from), plan_at(7, to))))
  }

  coach.send(Server.visits.add(id, plan_at(5, 10)))
  coach.send(Server.visits.cancel(Seen.of(next_visit(employee))))
  employee.send(Server.visits.clear_away([3]))

  // She ends where her second reply began, so that it can be saved again.
  for suits_her in [true, false, true] {
    employee.send(Server.visits.reply(Seen.of(next_visit(employee)), suits_her))
  }

  Customer { people: [employee, coach] }
}

// These list what each may use after `except`, so that a route that's added later is refused too.
const not_for_supervisors = """
  /_calls/* except /_calls/account/* /_calls/reset/* /_calls/session /_calls/sign_out
  /_calls/team/invitations /_calls/team/respond /_calls/team/leave /_calls/agreed/for_my_teams
  """

const not_for_coaches: Text = not_for_supervisors + " " + """
  /_calls/coaching/* /_calls/visits/agenda /_calls/visits/plan_of /_calls/visits/add
  /_calls/visits/change /_calls/visits/cancel /_calls/shifts/of_client /_calls/series/add
  /_calls/series/cancel_from /_calls/suggestions/accept /_calls/requests/answer
  """

// This is called for each of two employees, on one server.
fn set_up_users(name: Str) -> Customer {
  (employee, signed_out) = (joined(name), joined("old-{name}"))
  expect signed_out.post("/_calls/sign_out", "").status() == 204
  coach = joined("coach-{name}", :coach)
  id = add_to_team(employee, :coach, "coach-{name}", coach)
  coach.send(Server.team.leave(id))
  _ = add_to_team(employee, :coach, "coach-{name}", coach)
  supervisor = supervisor_of(employee, name: "boss-{name}")
  _ = add_task(employee, "{name}'s visited task")
  add_shifts(employee)
  add_visits(employee, coach, id, name)
  add_requests(employee, coach, id, name)
  add_records(employee, name)
  newcomer = joined("new-{name}")
  send_invitation(newcomer, :coach, "coach-{name}")
  Customer {
    people: [employee, copy coach, copy supervisor],
    refused: [
      (signed_out, "/_calls/account/profile"),
      (copy supervisor, not_for_supervisors),
      (copy coach, not_for_coaches),
    ],
  }
}

fn add_records(employee: TestClient, name: Str) {
  (answered, open) =
    (add_task(employee, "{name}'s first task"), add_task(employee, "{name}'s task"))
  details = Details { name: "{name}'s task", helps: "" }
  _ = employee.send(Server.task_list.describe(open, Edit.of(details, Details {
    ..details,
    helps: "{name}'s help",
  })))

  mark_days(employee, answered, five_days)
  answer_offer(employee, true)
  for how in [Mark.with_reminder, Mark.needed_help] { mark_days(employee, open, [-6], how) }
  mark_days(employee, open, five_days)
  add_note(employee, open, 0, "{name}'s note")
  share_days(employee, open, [-1, 0])
  employee.send(Server.sharing.make_private(open, nth_day(-1)))
  for level in [Support.reminders, Support.nearby] {
    number = add_task(employee, "{name} {level.name}", :independent)
    employee.send(Server.offers.choose_more(number, level))
  }
}

fn add_shifts(employee: TestClient) {
  set_usual_week(employee, List.filled(7, [shift(8, 18)]))
  employee.send(Server.shifts.set_date(nth_day(2), [shift(8, 12), shift(22, 2)]))
  take_day_off(employee, 3)
  employee.send(Server.shifts.undo_date(nth_day(3)))
}

fn add_visits(employee: TestClient, coach: TestClient, id: Str, name: Str) {
  for day in [6, 7] { coach.send(Server.visits.add(id, plan_at(day, 10))) }
  coach.send(Server.visits.cancel(Seen.of(next_visit(employee))))
  with_message = Plan { ..plan_at(7, 10), message: "{name}'s visit" }
  _ = coach.send(Server.visits.change(id, 2, Edit.of(plan_at(7, 10), with_message)))
  changed = copy employee.send(Server.visits.mine())[1].booking
  employee.send(Server.visits.reply(Seen.of(changed), false))
  employee.send(Server.visits.clear_away([1]))
  _ = coach.send(Server.series.add(id, plan_at(8, 10), 2))
  weeks = employee.send(Server.visits.mine())[1..].map(it => it.booking)
  _ = employee.send(Server.series.confirm_all(Seen.of([weeks[0]])))
  coach.send(Server.series.cancel_from(Seen.of(weeks[1])))
  suggest(employee, 7, 11, "{name}'s first suggestion")
  coach.send(Server.suggestions.accept(Seen.of(next_visit(employee))))
  suggest(employee, 7, 12, "{name}'s suggestion")
}

fn add_requests(employee: TestClient, coach: TestClient, id: Str, name: Str) {
  first = ask_for_visit(employee, [1], "{name}'s first request")
  coach.send(Server.requests.answer(id, first, "{name}'s answer"))
  employee.send(Server.requests.remove(her_request(employee)))
  _ = ask_for_visit(employee, [1], "{name}'s request")
}
