import calls { Edit, Seen }
import server/access_test { Customer }
import server/scenarios { TestClient }
import ../share/support { Support }
import ./account { joined }
import ./check_in { add_note, mark_days }
import ./main { play }
import ./offers { answer_offer, five_days }
import ./sharing { share_days }
import ./task_list { add_task }
import ./team { add_to_team, send_invitation }
import ./visit_plan { Plan }
import ./visits { next_visit, plan_at }

// This fails if a user can see or change what's another's. It finds each export by itself.
test "each route keeps users apart" with scenarios {
  set_time_limit(5m)
  access_test.run(play, set_up_users, [
    :shared("/_calls/account/join"),
    :shared("/_calls/reset/*"),
  ])
}

// This is called for each of two employees, on one server.
fn set_up_users(name: Str) -> Customer {
  (employee, signed_out) = (joined(name), joined("old-{name}"))
  expect signed_out.post("/_calls/sign_out", "").status() == 204
  (coach, supervisor) = (joined("coach-{name}", :coach), joined("boss-{name}", :supervisor))
  id = add_to_team(employee, :coach, "coach-{name}", coach)
  coach.send(Server.team.leave(id))
  _ = add_to_team(employee, :coach, "coach-{name}", coach)
  _ = add_to_team(employee, :supervisor, "boss-{name}", supervisor)
  add_records(employee, name)
  add_visits(employee, coach, id, name)
  newcomer = joined("new-{name}")
  send_invitation(newcomer, :coach, "coach-{name}")
  Customer {
    people: [employee, coach, supervisor],
    refused: [(signed_out, "/_calls/account/profile")],
  }
}

fn add_records(employee: TestClient, name: Str) {
  (answered, open) =
    (add_task(employee, "{name}'s first task"), add_task(employee, "{name}'s task"))
  mark_days(employee, answered, five_days)
  answer_offer(employee, true)
  mark_days(employee, open, five_days)
  add_note(employee, open, 0, "{name}'s note")
  share_days(employee, open, [0])
  for level in [Support.reminders, Support.nearby] {
    number = add_task(employee, "{name} {level.name}", :independent)
    employee.send(Server.offers.choose_more(number, level))
  }
}

fn add_visits(employee: TestClient, coach: TestClient, id: Str, name: Str) {
  for day in [6, 7] { coach.send(Server.visits.add(id, plan_at(day, 10))) }
  employee.send(Server.visits.reply(Seen.of(next_visit(employee)), false))
  coach.send(Server.visits.cancel(Seen.of(next_visit(employee))))
  with_message = Plan { ..plan_at(7, 10), message: "{name}'s visit" }
  _ = coach.send(Server.visits.change(id, 2, Edit.of(plan_at(7, 10), with_message)))
}
