import server/access_test { Customer }
import server/scenarios
import ../share/support { Support }
import ./account { joined }
import ./check_in { add_note, mark_days }
import ./main { play }
import ./offers { answer_offer, five_days }
import ./task_list { add_task }

// This fails if a user can see or change what's another's. It finds each export by itself.
test "each route keeps users apart" with scenarios {
  set_time_limit(5m)
  access_test.run(play, set_up_users, [
    :shared("/_calls/account/join"),
    :shared("/_calls/reset/*"),
  ])
}

// This is called for each of two users, on one server.
fn set_up_users(name: Str) -> Customer {
  (user, signed_out) = (joined(name), joined("old-{name}"))
  expect signed_out.post("/_calls/sign_out", "").status() == 204
  (answered, number) = (add_task(user, "{name}'s first task"), add_task(user, "{name}'s task"))
  mark_days(user, answered, five_days)
  answer_offer(user, true)
  mark_days(user, number, five_days)
  add_note(user, number, 0, "{name}'s note")
  for level in [Support.reminders, Support.nearby] {
    user.send(Server.offers.choose_more(add_task(user, "{name} {level.name}", :independent), level))
  }

  Customer { people: [user], refused: [(signed_out, "/_calls/account/profile")] }
}
