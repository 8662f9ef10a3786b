import tasks
import test_tabs { css }
import server/scenarios { TestClient, kill, start, wait }
import ./coaching
import ./helpers {
  add_to_team, also_coach_leo, ask_for_visit, box_for, coached, dismiss, her_coach, her_request,
  joined, mark_and_share, mark_days, plan_at, Scene, ticked_tasks,
}
import ./main { play }
import ./series
import ./task_list
import ./visits

with scenarios

fn shown_to(coach: TestClient, id: Str) -> Request? {
  coach.send(Server.coaching.one_client(id)).request
}

test "a request needs the coach that she saw, and some of her current tasks" {
  play(() => {
    Scene { maya, .. } = coached()
    maya.send(Server.task_list.set_active(2, false))
    choices: List<List<Int>> = [[], [1, 2], [9]]
    for chosen in choices {
      expect ask_for_visit(maya, chosen) fails e and e.kind is :invalid
    }

    asking_dana = Server.requests.ask(her_coach(maya), [1], "")
    dismiss(maya, :coach)
    expect maya.send(asking_dana) fails e and e.message.contains("no job coach")
    _ = add_to_team(maya, :coach, "noor", joined("noor", :coach))
    expect maya.send(asking_dana) fails e and e.code == "changed_elsewhere"
    expect ask_for_visit(maya, [3, 1, 3]).value.task_numbers == [1, 3]
  })
}

test "she has one open request at a time, even if she sends several together" {
  play(() => {
    Scene { maya, dana, id } = coached()
    coach = her_coach(maya)
    statuses =
      tasks.map_index(3, i => maya.post_call(Server.requests.ask(coach, [i + 1], "")).status())
    expect statuses.sorted() == [200, 400, 400]
    maya.send(Server.requests.remove(her_request(maya)))
    expect shown_to(dana, id) is none
    expect ask_for_visit(maya, [4]).value == shown_to(dana, id)
  })
}

test "she has an answer until she dismisses it or asks again" {
  play(() => {
    Scene { maya, dana, id } = coached()
    (seen, words) = (ask_for_visit(maya, [2]), Words(each("I'm away this week", "")))
    dana.send(Server.requests.answer(id, seen, words))
    kill()
    start([])

    // A late press of Withdraw can't take an answer that she hasn't read.
    expect maya.send(Server.requests.remove(seen)) fails e and e.code == "changed_elsewhere"
    expect her_request(maya).value.answer == words and shown_to(dana, id) is none
    if each(true, false) {
      maya.send(Server.requests.remove(her_request(maya)))
      expect maya.send(Server.requests.mine()) is none
    } else {
      expect ask_for_visit(maya, [1]).value.answer is none
    }
  })
}

test "a request is closed only by a visit that's planned from it, and saved" {
  play(() => {
    Scene { maya, dana, id } = coached()
    withdrawn = ask_for_visit(maya, [1])
    maya.send(Server.requests.remove(withdrawn))
    seen = ask_for_visit(maya, [2])
    expect dana.send(
      Server.visits.add(id, plan_at(1, 10), planned_from: Seen.of(some(withdrawn.value)))
    ) fails _
    expect dana.send(Server.requests.answer(id, withdrawn, "No")) fails _
    expect dana.send(
      Server.visits.add(id, plan_at(-1, 10), planned_from: Seen.of(some(seen.value)))
    ) fails _
    dana.send(Server.visits.add(id, plan_at(1, 10)))
    expect shown_to(dana, id) == seen.value

    if each(true, false) {
      dana.send(Server.visits.add(id, plan_at(2, 10), planned_from: Seen.of(some(seen.value))))
    } else {
      _ = dana.send(
        Server.series.add(id, plan_at(2, 10), 2, planned_from: Seen.of(some(seen.value)))
      )
    }

    expect shown_to(dana, id) is none and maya.send(Server.requests.mine()) is none
  })
}

test "a request and its answer end when that coach goes, even if they come back" {
  play(() => {
    Scene { maya, dana, id } = coached()
    seen = ask_for_visit(maya, [2])
    if each(true, false) { dana.send(Server.requests.answer(id, seen, "Soon")) }
    dismiss(maya, :coach)
    expect maya.send(Server.requests.mine()) is none
    expect shown_to(dana, id) fails e and e.kind is :not_found

    name = each("dana", "noor")
    next = if name == "dana" { dana } else { joined(name, :coach) }
    _ = add_to_team(maya, :coach, name, next)
    expect shown_to(next, id) is none and maya.send(Server.requests.mine()) is none
    expect next.send(Server.requests.answer(id, seen, "")) fails e
      and e.message.contains("no longer open")
    _ = ask_for_visit(maya, [1])
  })
}

// ## Through the page

test "she asks with nothing ticked, and her coach's plan starts with her current choices"
    with test_tabs {
  play(() => {
    Scene { maya, dana, .. } = coached()
    mark_and_share(also_coach_leo(dana).0, 1, [0], :needed_help)
    mark_days(maya, 1, [0], :needed_help)
    mark_and_share(maya, 3, [0], :with_reminder)
    hers = maya.open_tab("/visits")
    hers.click("Ask for a visit")
    expect ticked_tasks(hers).is_empty()
    hers.click("Send my request")
    expect hers.is_visible("Choose at least one task.")
    for number in [2, 4] { hers.click(box_for(number)) }
    hers.type("A few words (optional)", "x".repeat(301))
    hers.click("Send my request")
    expect hers.is_visible("Keep this to 300 characters.")
    hers.type("A few words (optional)", "The new compactor scares me")
    hers.click("Send my request")
    expect hers.texts(css(".request p")) == ["Bins", "Carts", "The new compactor scares me"]
    expect not hers.is_visible("Ask for a visit")
    maya.send(Server.task_list.set_active(4, false))

    theirs = dana.open_tab("/employees")
    expect theirs.texts(css(".cards h2")) == ["maya", "leo"]
    theirs.click(each("Plan from this request: maya", "Plan a visit with maya"))
    expect theirs.texts(css(".request p")) == ["Bins", "The new compactor scares me"]
    expect ticked_tasks(theirs) == [2]
    theirs.click("Plan this visit")
    wait(4s)
    expect hers.count(css(".request")) == 0 and hers.count(css(".visit")) == 1
  })
}

test "a coach's list has the oldest request first, until it's withdrawn or closed" with test_tabs {
  play(() => {
    Scene { maya, dana, .. } = coached()
    (leo, _) = also_coach_leo(dana)
    mark_and_share(leo, 1, [0], :needed_help)
    _ = ask_for_visit(maya, [2])
    wait(1s)
    _ = ask_for_visit(leo, [1])
    (hers, theirs) = (maya.open_tab("/visits"), dana.open_tab("/employees"))
    expect theirs.texts(css(".cards h2")) == ["maya", "leo"]

    if each(true, false) {
      hers.click("Withdraw my request")
    } else {
      theirs.click("Close without a visit: maya")
      theirs.type("A few words for maya (optional)", "I'm away this week")
      theirs.click("Close the request")
      wait(4s)
      expect hers.texts(css(".request p")) == ["I'm away this week"]
      hers.click("Dismiss")
    }

    wait(4s)
    expect theirs.texts(css(".cards h2")) == ["leo", "maya"] and hers.count(css(".request")) == 0
  })
}

type Meanwhile = she_asks | she_asks_anew | coach_unticks

test "a plan leaves open a request that came later, or that her coach unticks" with test_tabs {
  play(() => {
    Scene { maya, dana, id } = coached()
    meanwhile = Meanwhile.all[each(0..3)]
    if meanwhile != :she_asks { _ = ask_for_visit(maya, [1]) }
    tab = dana.open_tab("/employees/{id}/new-visit")
    tab.click(box_for(3))
    if meanwhile == :she_asks_anew { maya.send(Server.requests.remove(her_request(maya))) }
    if meanwhile == :coach_unticks {
      tab.click("Close this request when I save")
    } else {
      _ = ask_for_visit(maya, [2])
    }

    wait(4s)
    tab.click("Plan this visit")
    if meanwhile == :she_asks_anew {
      // The first press is stopped, since she may no longer want that visit.
      expect tab.is_visible("The request that this plan began with is no longer open.")
      tab.click("Plan this visit")
    }

    expect maya.send(Server.visits.mine()).size == 1 and shown_to(dana, id) is not none
  })
}
