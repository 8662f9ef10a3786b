import tasks
import server/scenarios { TestClient, kill, start }
import ./account { joined }
import ./coaching { coached, Scene }
import ./main { play }
import ./series
import ./task_list
import ./team { add_to_team, dismiss }
import ./visits { plan_at }

with scenarios

fn her_coach(employee: TestClient) -> Seen<CurrentCoach> {
  Seen.of(employee.send(Server.sharing.my_coach()) else panic("she has one"))
}

pub fn ask_for_visit(
  employee: TestClient,
  task_numbers: List<Int>,
  words: Words = "The new compactor scares me",
) -> Seen<Request> {
  employee.send(Server.requests.ask(her_coach(employee), task_numbers, words))
  her_request(employee)
}

pub fn her_request(employee: TestClient) -> Seen<Request> {
  Seen.of(employee.send(Server.requests.mine()) else panic("she has asked"))
}

fn shown_to(coach: TestClient, id: Str) -> Request? {
  coach.send(Server.coaching.one_client(id)).request
}

test "a request needs the coach that she saw, and some of her current tasks" {
  play(() => {
    Scene { maya, .. } = coached()
    maya.send(Server.task_list.set_active(2, false))
    choices: List<List<Int>> = [[], [1, 2], [9]]
    for chosen in choices {
      expect ask_for_visit(maya, chosen) fails e and e.kind is :invalid
    }

    asking_dana = Server.requests.ask(her_coach(maya), [1], "")
    dismiss(maya, :coach)
    expect maya.send(asking_dana) fails e and e.message.contains("no job coach")
    _ = add_to_team(maya, :coach, "noor", joined("noor", :coach))
    expect maya.send(asking_dana) fails e and e.code == "changed_elsewhere"
    expect ask_for_visit(maya, [3, 1, 3]).value.task_numbers == [1, 3]
  })
}

test "she has one open request at a time, even if she sends several together" {
  play(() => {
    Scene { maya, dana, id } = coached()
    coach = her_coach(maya)
    statuses =
      tasks.map_index(3, i => maya.post_call(Server.requests.ask(coach, [i + 1], "")).status())
    expect statuses.sorted() == [200, 400, 400]
    maya.send(Server.requests.remove(her_request(maya)))
    expect shown_to(dana, id) is none
    expect ask_for_visit(maya, [4]).value == shown_to(dana, id)
  })
}

test "she has an answer until she dismisses it or asks again" {
  play(() => {
    Scene { maya, dana, id } = coached()
    (seen, words) = (ask_for_visit(maya, [2]), Words(each("I'm away this week", "")))
    dana.send(Server.requests.answer(id, seen, words))
    kill()
    start([])

    // A late press of Withdraw can't take an answer that she hasn't read.
    expect maya.send(Server.requests.remove(seen)) fails e and e.code == "changed_elsewhere"
    expect her_request(maya).value.answer == words and shown_to(dana, id) is none
    if each(true, false) {
      maya.send(Server.requests.remove(her_request(maya)))
      expect maya.send(Server.requests.mine()) is none
    } else {
      expect ask_for_visit(maya, [1]).value.answer is none
    }
  })
}

test "a request is closed only by a visit that's planned from it, and saved" {
  play(() => {
    Scene { maya, dana, id } = coached()
    withdrawn = ask_for_visit(maya, [1])
    maya.send(Server.requests.remove(withdrawn))
    seen = ask_for_visit(maya, [2])
    expect dana.send(
      Server.visits.add(id, plan_at(1, 10), planned_from: Seen.of(some(withdrawn.value)))
    ) fails _
    expect dana.send(Server.requests.answer(id, withdrawn, "No")) fails _
    expect dana.send(
      Server.visits.add(id, plan_at(-1, 10), planned_from: Seen.of(some(seen.value)))
    ) fails _
    dana.send(Server.visits.add(id, plan_at(1, 10)))
    expect shown_to(dana, id) == seen.value

    if each(true, false) {
      dana.send(Server.visits.add(id, plan_at(2, 10), planned_from: Seen.of(some(seen.value))))
    } else {
      _ = dana.send(
        Server.series.add(id, plan_at(2, 10), 2, planned_from: Seen.of(some(seen.value)))
      )
    }

    expect shown_to(dana, id) is none and maya.send(Server.requests.mine()) is none
  })
}

test "a request and its answer end when that coach goes, even if they come back" {
  play(() => {
    Scene { maya, dana, id } = coached()
    seen = ask_for_visit(maya, [2])
    if each(true, false) { dana.send(Server.requests.answer(id, seen, "Soon")) }
    dismiss(maya, :coach)
    expect maya.send(Server.requests.mine()) is none
    expect shown_to(dana, id) fails e and e.kind is :not_found

    name = each("dana", "noor")
    next = if name == "dana" { dana } else { joined(name, :coach) }
    _ = add_to_team(maya, :coach, name, next)
    expect shown_to(next, id) is none and maya.send(Server.requests.mine()) is none
    expect next.send(Server.requests.answer(id, seen, "")) fails e
      and e.message.contains("no longer open")
    _ = ask_for_visit(maya, [1])
  })
}
