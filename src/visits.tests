import tasks
import test_tabs { BrowserTab, css }
import server/scenarios { TestClient, kill, start, wait }
import ./helpers {
  add_task, add_to_team, also_coach_leo, box_for, cancel_visit, coached, dismiss, expect_top_line,
  joined, mark_and_share, next_visit, plan_at, Scene, supervisor_of, ticked_tasks, weekdays,
}
import ./main { play }
import ./task_list

with scenarios

test "she replies to a visit, and is asked again when it's moved" {
  play(() => {
    Scene { maya, dana, id } = coached()
    dana.send(Server.visits.add(id, plan_at(2, 10)))
    maya.send(Server.visits.reply(Seen.of(next_visit(maya)), true))
    _ = dana.send(Server.visits.change(id, 1, Edit.of(plan_at(2, 10), plan_at(2, 10))))
    seen = next_visit(maya)
    expect seen.status == :confirmed

    _ = dana.send(Server.visits.change(id, 1, Edit.of(plan_at(2, 10), plan_at(2, 10, 30))))
    expect maya.send(Server.visits.reply(Seen.of(seen), true)) fails e
      and e.code == "changed_elsewhere"
    expect next_visit(maya).status == :changed
  })
}

test "a visit needs a time that's still to come where she works, and some of her current tasks" {
  play(() => {
    Scene { maya, dana, id } = coached()
    maya.send(Server.task_list.set_active(2, false))
    expect dana.send(Server.visits.add(id, plan_at(0, 8))) fails e and e.message.contains("passed")
    choices: List<List<Int>> = [[], [2], [9], [1, 1]]
    for task_numbers in choices {
      plan = Plan { ..plan_at(1, 10), task_numbers }
      expect dana.send(Server.visits.add(id, plan)) fails e and e.kind is :invalid
    }

    kai = joined("kai", time_zone: "Pacific/Honolulu")
    _ = add_task(kai, "Till")
    dana.send(Server.visits.add(add_to_team(kai, :coach, "dana", dana), plan_at(0, 8)))
  })
}

test "a coach can't be in two places at once, even by sending both together" {
  play(() => {
    simulate(only: [], () => {
      Scene { maya, dana, id } = coached()
      ids = [copy id, also_coach_leo(dana).1]
      replies =
        tasks.map_index(2, i => dana.post_call(Server.visits.add(ids[i], plan_at(1, 10, 30 * i))))
      expect replies.count(reply => reply.status() == 200) == 1
      dana.send(Server.visits.add(id, plan_at(1, 9)))
      dana.send(Server.visits.cancel(Seen.of(next_visit(maya))))
      dana.send(Server.visits.add(id, plan_at(1, 9)))
    })
  })
}

test "a visit that's canceled or over can't be answered or changed" {
  play(() => {
    Scene { maya, dana, id } = coached()
    dana.send(Server.visits.add(id, plan_at(0, 10)))
    seen = Seen.of(next_visit(maya))
    reason = each("canceled", "over")
    if reason == "over" { wait(2h) } else { dana.send(Server.visits.cancel(seen)) }
    expect maya.send(Server.visits.reply(seen, true)) fails e and e.message.contains(reason)
    moving = Server.visits.change(id, 1, Edit.of(plan_at(0, 10), plan_at(1, 10)))
    expect dana.send(moving) fails e and e.message.contains(reason)
    expect maya.send(Server.visits.mine()).is_empty() == (reason == "over")
  })
}

test "only her coach plans her visits, and they're off when that coach goes" {
  play(() => {
    Scene { maya, dana, id } = coached()
    (sam, noor) = (supervisor_of(maya), joined("noor", :coach))
    dana.send(Server.visits.add(id, plan_at(1, 10)))
    seen = Seen.of(next_visit(maya))
    expect dana.send(Server.visits.reply(seen, true)) fails e and e.kind is :forbidden
    dismiss(maya, :coach)
    for caller in [copy maya, dana, sam, copy noor] {
      expect caller.send(Server.visits.add(id, plan_at(2, 10))) fails e and e.kind is :not_found
    }

    _ = add_to_team(maya, :coach, "noor", noor)
    expect next_visit(maya).status == :canceled and noor.send(Server.visits.agenda()).is_empty()
    expect noor.send(Server.visits.plan_of(id, 1)) fails e and e.kind is :not_found
  })
}

// ## Through the page

test "a coach plans a visit around the tasks that need one, and moves it when she asks"
    with test_tabs {
  play(() => {
    Scene { maya, dana, .. } = coached()
    mark_and_share(maya, 1, [0], :fine_alone)
    mark_and_share(maya, 2, [0], :with_reminder)
    mark_and_share(maya, 3, [0], :needed_help)
    theirs = dana.open_tab("/")
    theirs.click("Plan a visit with maya")
    expect theirs.value("Day") == "2027-03-02"
    theirs.type("Day", "2027-02-26")
    theirs.click("Plan this visit")
    expect theirs.is_visible("That time has already passed.")
    theirs.type("Day", "2027-03-04")
    theirs.type("Minutes", "90")
    theirs.click("Plan this visit")

    hers = maya.open_tab("/visits")
    expect hers.texts(css(".facts > *"))
      == ["Thursday, March 4, 2027", "10:00 AM to 11:30 AM", "Mail", "Bins"]
    hers.click("Ask for another time: Thursday, Mar 4 at 10:00 AM")
    wait(4s)
    expect theirs.texts(css(".visit .badge")) == ["Asked for another time"]
    theirs.click("Change: Thursday, Mar 4 at 10:00 AM")
    theirs.type("Starts at", "14:00")
    theirs.click(box_for(2))
    theirs.click("Save changes")

    hers.visit("/check-in")
    expect hers.texts(css(".visit .badge")) == ["Changed. Does this work?"]
    hers.click("That works: Thursday, Mar 4 at 2:00 PM")
    theirs.visit("/employees")
    expect theirs.texts(css(".needs small")) == ["Visit on Thursday, Mar 4", "No visit planned yet"]
  })
}

test "a coach's agenda is in order of time, and she sees a visit that's canceled" with test_tabs {
  play(() => {
    Scene { maya, dana, id } = coached()
    for offset in [3, 0] { dana.send(Server.visits.add(id, plan_at(offset, 10))) }
    dana.send(Server.visits.add(also_coach_leo(dana).1, plan_at(2, 10)))
    mark_and_share(maya, 1, [0], :needed_help)
    wait(3h)
    tab = dana.open_tab("/agenda")
    expect tab.texts(css("main > .tiles h3"))
      == ["Wednesday, March 3, 2027", "Thursday, March 4, 2027"]
    expect tab.is_visible("Earlier visits (1)")
    tab.click("Cancel: Thursday, Mar 4 at 10:00 AM")
    tab.click("Cancel the visit")
    expect maya.open_tab("/visits").texts(css(".visit .badge")) == ["Canceled"]

    // A visit that's over, one that's canceled and Leo's all leave her task without one.
    tab.click("Employees")
    expect tab.texts(css(".needs small")) == ["No visit planned yet"]
    tab.click("maya")
    expect tab.texts(css(".visit h3")) == ["Thursday, March 4, 2027"]
  })
}

test "a task that she puts away while her coach is planning drops out of the plan" with test_tabs {
  play(() => {
    Scene { maya, dana, id } = coached()
    for number in [1, 2] { mark_and_share(maya, number, [0], :needed_help) }
    tab = dana.open_tab("/employees/{id}/new-visit")
    tab.type("Minutes", "30")
    maya.send(Server.task_list.set_active(1, false))
    wait(4s)
    tab.click("Plan this visit")
    expect next_visit(maya).plan.task_numbers == [2]
  })
}

test "her check-in shows her next two visits, and her coach's list shows her reply" with test_tabs {
  play(() => {
    Scene { maya, dana, id } = coached()
    mark_and_share(maya, 1, [0], :needed_help)
    for offset in [4, 1, 2] { dana.send(Server.visits.add(id, plan_at(offset, 10))) }
    tab = maya.open_tab("/check-in")
    expect tab.texts(css(".visit h3")) == ["Tuesday, March 2, 2027", "Wednesday, March 3, 2027"]
    tab.click("Ask for another time: Tuesday, Mar 2 at 10:00 AM")
    expect dana.open_tab("/").texts(css(".needs small")) == ["Asked for another time"]
  })
}

test "a task that she puts away while her coach is changing a visit doesn't stop the change"
    with test_tabs {
  play(() => {
    Scene { maya, dana, id } = coached()
    dana.send(Server.visits.add(id, plan_at(2, 10)))
    tab = dana.open_tab("/employees/{id}/visits/1")
    tab.click(box_for(2))
    tab.type("Minutes", "30")
    maya.send(Server.task_list.set_active(2, false))
    wait(4s)
    tab.click("Save changes")
    expect next_visit(maya).plan == Plan { ..plan_at(2, 10), minutes: 30 }
  })
}

test "her coach can take a task out of a visit after she has put it away" with test_tabs {
  play(() => {
    Scene { maya, dana, id } = coached()
    dana.send(Server.visits.add(id, plan_at(2, 10)))
    maya.send(Server.task_list.set_active(1, false))
    tab = dana.open_tab("/employees/{id}/visits/1")
    tab.click(box_for(2))
    expect tab.count(css(".options input")) == 4
    tab.click("Till Put away")
    tab.click("Save changes")
    expect next_visit(maya).plan.task_numbers == [2]
  })
}

type TaskNumber = Int where 1 <= it <= 3
type FormStep = tick(TaskNumber) | put_away(TaskNumber) | bring_back(TaskNumber)
type FormSteps = List<FormStep> where 2 <= it.size <= 5

test "either form saves just the tasks whose boxes are ticked" (is_new: Bool, steps: FormSteps)
    with test_tabs {
  set_time_limit(5m)
  play(() => {
    Scene { maya, dana, id } = coached()
    mark_and_share(maya, 1, [0], :needed_help)
    if not is_new { dana.send(Server.visits.add(id, plan_at(2, 10))) }
    tab = dana.open_tab("/employees/{id}/{if is_new { "new-visit" } else { "visits/1" }}")
    for step in steps {
      match step {
        :tick(number) => if tab.count(box_for(number)) == 1 { tab.click(box_for(number)) }
        :put_away(number) => maya.send(Server.task_list.set_active(number, false))
        :bring_back(number) => maya.send(Server.task_list.set_active(number, true))
      }

      wait(4s)
    }

    ticked = ticked_tasks(tab)
    tab.click(if is_new { "Plan this visit" } else { "Save changes" })
    if ticked.is_empty() {
      expect tab.is_visible("Choose at least one task for the visit.")
    } else {
      expect tab.address() == "/employees/{id}"
      expect next_visit(maya).plan.task_numbers.sorted() == ticked
    }
  })
}

// ## Canceled visits

fn cards_on(tab: BrowserTab) -> List<(Text, Bool)> {
  (days, badges) = (tab.texts(css(".visit h3")), tab.texts(css(".visit .badge")))
  List.filled_by(days.size, at => (copy days[at], badges[at] == "Canceled"))
}

// Dana planned March 2 and 3 and was removed, and Noor has planned March 4.
fn with_new_coach() -> (TestClient, TestClient) {
  (Scene { maya, dana, id }, noor) = (coached(), joined("noor", :coach))
  for offset in [1, 2] { dana.send(Server.visits.add(id, plan_at(offset, 10))) }
  dismiss(maya, :coach)
  noor.send(Server.visits.add(add_to_team(maya, :coach, "noor", noor), plan_at(3, 10)))
  (maya, noor)
}

test "a removed coach's visits are listed below her new coach's" with test_tabs {
  play(() => {
    (maya, _) = with_new_coach()
    expect cards_on(maya.open_tab("/check-in")) == [
      ("Thursday, March 4, 2027", false),
      ("Tuesday, March 2, 2027", true),
      ("Wednesday, March 3, 2027", true),
    ]
  })
}

test "her check-in shows her next visit even if she has put every task away" with test_tabs {
  play(() => {
    Scene { maya, dana, id } = coached()
    dana.send(Server.visits.add(id, plan_at(1, 10)))
    for number in 1..=4 { maya.send(Server.task_list.set_active(number, false)) }
    expect cards_on(maya.open_tab("/check-in")) == [("Tuesday, March 2, 2027", false)]
  })
}

test "she clears canceled visits away for good, and her coach sees no difference" with test_tabs {
  play(() => {
    (maya, noor) = with_new_coach()
    tab = maya.open_tab(each("/check-in", "/visits"))
    if each(true, false) {
      tab.click("Clear away all canceled visits")
    } else {
      tab.click("Clear away: Wednesday, Mar 3 at 10:00 AM")
      expect cards_on(tab).sorted()
        == [("Thursday, March 4, 2027", false), ("Tuesday, March 2, 2027", true)]
      tab.click("Clear away: Tuesday, Mar 2 at 10:00 AM")
    }

    kill()
    start([])
    for screen in ["/check-in", "/visits"] {
      tab.visit(screen)
      expect cards_on(tab) == [("Thursday, March 4, 2027", false)]
      expect not tab.has_text(css("main"), "Clear away")
    }

    expect maya.send(Server.visits.clear_away([3])) fails e
      and e.message.contains("hasn't been canceled")
    cancel_visit(noor, 3)
    agenda = noor.send(Server.visits.agenda())
    maya.send(Server.visits.clear_away([3]))
    expect maya.send(Server.visits.mine()).is_empty()
    expect noor.send(Server.visits.agenda()) == agenda
    expect cards_on(noor.open_tab("/agenda")) == [("Thursday, March 4, 2027", true)]
  })
}

test "clearing all leaves a visit that was canceled after she pressed" with test_tabs {
  play(() => {
    (maya, noor) = with_new_coach()
    tab = maya.open_tab("/check-in")
    tab.set_network(:late_request(1s))
    tab.click("Clear away all canceled visits")
    cancel_visit(noor, 3)
    wait(5s)
    expect cards_on(tab) == [("Thursday, March 4, 2027", true)]
  })
}

test "only she clears her visits away, and nothing is cleared if one of them can't be" {
  play(() => {
    (maya, noor) = with_new_coach()
    expect noor.send(Server.visits.clear_away([1])) fails e and e.kind is :forbidden
    expect joined("leo").send(Server.visits.clear_away([1])) fails e and e.kind is :not_found
    expect maya.send(Server.visits.clear_away([1, each(3, 4)])) fails _
    expect maya.send(Server.visits.mine()).size == 3
  })
}

type Fate = stands | canceled | coach_goes
type DaysAhead = Int where 0 <= it <= 6
type Plans = List<(DaysAhead, Fate)> where 3 <= it.size <= 8

test "her check-in has her next two visits that stand, and then those that are canceled" (
  plans: Plans,
  has_tasks: Bool,
) with test_tabs {
  set_time_limit(5m)
  play(() => {
    Scene { maya, dana, id } = coached()

    // Each has an hour of its own, so that none overlap.
    var standing = List<Plan>(), canceled = List<Plan>()
    for at, (offset, fate) in plans {
      plan = plan_at(offset, 10 + at)
      dana.send(Server.visits.add(id, plan))
      if fate == :canceled { cancel_visit(dana, at + 1) }
      if fate == :stands { standing.push(plan) } else { canceled.push(plan) }
      if fate == :coach_goes {
        dismiss(maya, :coach)
        _ = add_to_team(maya, :coach, "dana", dana)
        canceled.append(replace(edit standing, []))
      }
    }

    for number in 1..=4 { maya.send(Server.task_list.set_active(number, has_tasks)) }
    wait(3h + 30m)  // Today's first two are then over, and its third has begun.
    next = as_cards(standing, false)
    tab = maya.open_tab("/check-in")
    expect cards_on(tab) == next[..min(2, next.size)] + as_cards(canceled, true)
    expect_top_line(tab, next.size, as_cards(canceled, true).size)
  })
}

fn as_cards(plans: [Plan], is_canceled: Bool) -> List<(Text, Bool)> {
  plans
    .filter(it => it.day.day > 1 or it.starts.hour >= 12)
    .sorted_by(it => (it.day.day, it.starts.hour))
    .map(it => ("{weekdays[it.day.day - 1]}, March {it.day.day}, 2027", is_canceled))
}
