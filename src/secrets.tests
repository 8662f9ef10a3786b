// Each of these plays a scene twice, with a secret and without it. The outsiders then try every
// route, and the test fails if any reply differs.
import calls { Edit, Seen }
import server/scenarios { TestClient, anonymous, wait }
import server/two_worlds
import ./check_in
import ./helpers {
  add_note, add_task, add_to_team, also_coach_leo, answer_offer, ask_for_visit, coached, dismiss,
  five_days, joined, mark_and_share, mark_days, mayas_week, nth_day, on_shifts, plan_at, Scene,
  send_invitation, set_usual_week, suggest, supervisor_of,
}
import ./main { play }
import ./offers
import ./sharing
import ./shifts
import ./task_list
import ./team
import ./visits

with scenarios

// The test can't make up these calls by itself.
fn plan_and_cancel(coach: TestClient, id: Str) {
  coach.send(Server.visits.add(id, plan_at(1, 10)))
  _ = coach.send(Server.visits.change(id, 1, Edit.of(plan_at(1, 10), plan_at(2, 10))))
  coach.send(Server.visits.cancel(Seen.of(coach.send(Server.visits.agenda())[0].booking)))
}

test "her supervisor can't tell that she has any entries, shared or not, or any visits" {
  set_time_limit(5m)
  two_worlds.run(play, worlds => {
    Scene { maya, dana, id } = coached()
    outsiders = [supervisor_of(maya), joined("leo"), joined("noor", :coach), anonymous()]
    _ = worlds.secretly(owner: maya, outsiders: outsiders, () => {
      mark_and_share(maya, 1, five_days, :fine_alone)
      add_note(maya, 1, 0, "A secret")
      dana.send(Server.visits.add(id, plan_at(1, 10)))
      maya.post_call(Server.check_in.mark(2, nth_day(0), :needed_help))
    })
  })
}

test "putting a task away and bringing it back shows nothing of its entries" {
  set_time_limit(5m)
  two_worlds.run(play, worlds => {
    Scene { maya, dana, id } = coached()
    _ = worlds.secretly(owner: maya, outsiders: [supervisor_of(maya), copy dana], () => {
      mark_days(maya, 1, [0], :needed_help)
      maya.post_call(
        Server.check_in.write_note(1, nth_day(0), Edit.of("", "I cried in the stockroom"))
      )
    })

    for is_active in [false, true] { maya.send(Server.task_list.set_active(1, is_active)) }
    plan_and_cancel(dana, id)
  })
}

test "her coach can't tell that she has entries that she hasn't shared" {
  set_time_limit(5m)
  two_worlds.run(play, worlds => {
    Scene { maya, dana, id } = coached()
    mark_and_share(maya, 1, [-9, -2], :fine_alone)
    _ = worlds.secretly(owner: maya, outsiders: [copy dana], () => {
      mark_days(maya, 2, five_days)
      maya.post_call(Server.check_in.mark(1, nth_day(0), :needed_help))
    })

    plan_and_cancel(dana, id)
  })
}

test "her coach can't tell that she has cleared a visit away" {
  set_time_limit(5m)
  two_worlds.run(play, worlds => {
    Scene { maya, dana, id } = coached()
    plan_and_cancel(dana, id)
    _ = worlds.secretly(
      owner: maya,
      outsiders: [copy dana],
      () => maya.post_call(Server.visits.clear_away([1])),
    )
  })
}

test "nobody can tell that she declined an offer" {
  set_time_limit(5m)
  two_worlds.run(play, worlds => {
    Scene { maya, dana, id } = coached()
    outsiders = [supervisor_of(maya), copy dana]
    mark_and_share(maya, 1, five_days, :fine_alone)
    wait(24h)  // so that it would show if her no moved the review day
    declining = Server.offers.answer(Seen.of(maya.send(Server.offers.open())[0]), false)
    _ = worlds.secretly(owner: maya, outsiders: outsiders, () => maya.post_call(declining))
    plan_and_cancel(dana, id)
  })
}

test "her coach can't tell an entry that was made private again from one that was never made" {
  set_time_limit(5m)
  two_worlds.run(play, worlds => {
    Scene { maya, dana, id } = coached()
    mark_and_share(maya, 1, [-2], :fine_alone)
    _ = worlds.secretly(owner: maya, outsiders: [copy dana], () => {
      mark_and_share(maya, 1, [0], :needed_help)
      add_note(maya, 1, 0, "A secret")
      maya.post_call(Server.sharing.make_private(1, nth_day(0)))
    })

    plan_and_cancel(dana, id)
  })
}

test "no coach can tell what she shared in an earlier term, not even the same one" {
  set_time_limit(5m)
  next_name = each("dana", "noor")
  two_worlds.run(play, worlds => {
    (Scene { maya, dana, id }, noor) = (coached(), joined("noor", :coach))
    _ = worlds.secretly(owner: maya, outsiders: [copy dana, copy noor], () => {
      mark_and_share(maya, 1, five_days, :needed_help)
      maya.post_call(Server.check_in.write_note(1, nth_day(0), Edit.of("", "A secret")))
    })

    dismiss(maya, :coach)
    next = if next_name == "dana" { dana } else { noor }
    _ = add_to_team(maya, :coach, next_name, next)
    plan_and_cancel(next, id)
  })
}

test "a coach who has gone learns nothing more of her tasks, entries, visits or next coach" {
  set_time_limit(5m)
  is_removed = each(true, false)
  two_worlds.run(play, worlds => {
    (Scene { maya, dana, id }, noor) = (coached(), joined("noor", :coach))
    mark_and_share(maya, 1, five_days, :fine_alone)
    plan_and_cancel(dana, id)
    if is_removed { dismiss(maya, :coach) } else { dana.send(Server.team.leave(id)) }
    _ = worlds.secretly(owner: maya, outsiders: [copy dana], () => {
      answer_offer(maya, true)
      add_note(maya, 1, 0, "A secret")
      _ = add_to_team(maya, :coach, "noor", noor)
      mark_and_share(maya, add_task(maya, "A secret task"), [0], :needed_help)
      noor.post_call(Server.visits.add(id, plan_at(1, 10)))
    })
  })
}

test "her tasks are hidden from strangers, a former supervisor and someone who is only invited" {
  set_time_limit(5m)

  // Accepting her invitation is meant to show them.
  two_worlds.run(play, except: ["POST /_calls/team/respond"], worlds => {
    (maya, leo, noor) = (joined("maya"), joined("leo"), joined("noor", :coach))
    (till, _, sam) = (add_task(maya, "Till", :nearby), add_task(leo, "Till"), supervisor_of(maya))
    dismiss(maya, :supervisor)
    send_invitation(maya, :coach, "noor")
    _ = worlds.secretly(owner: maya, outsiders: [leo, noor, sam, anonymous()], () => {
      _ = add_task(maya, "A secret task")
      maya.post_call(Server.offers.choose_more(till, :alongside))
    })
  })
}

test "her supervisor and a former coach can't tell that she has shifts, a request or a suggestion" {
  set_time_limit(5m)
  two_worlds.run(play, worlds => {
    (Scene { maya, dana, id }, noor) = (coached(), joined("noor", :coach))
    dismiss(maya, :coach)
    _ = add_to_team(maya, :coach, "noor", noor)
    _ = worlds.secretly(owner: maya, outsiders: [supervisor_of(maya), dana], () => {
      set_usual_week(maya, mayas_week())
      _ = ask_for_visit(maya, [2])
      noor.send(Server.visits.add(id, plan_at(1, 10)))
      suggest(maya, 3, 11)
      maya.post_call(Server.shifts.set_date(nth_day(8), []))
    })
  })
}

test "suggesting a time doesn't tell her that her coach has another visit then" {
  set_time_limit(5m)
  two_worlds.run(play, worlds => {
    Scene { maya, dana, id } = on_shifts()
    (_, leos_id) = also_coach_leo(dana)
    dana.send(Server.visits.add(id, plan_at(1, 10)))
    with_leo = Server.visits.add(leos_id, plan_at(3, 11))
    _ = worlds.secretly(owner: dana, outsiders: [copy maya], () => dana.post_call(with_leo))
    suggest(maya, 3, 11)
  })
}
