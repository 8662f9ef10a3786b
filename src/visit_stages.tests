// What each screen shows of a visit, and what each person can do with it, as time passes.
import calls { Seen }
import test_tabs { css }
import server/scenarios { wait }
import ./helpers {
  cancel_visit, dismiss, mark_and_share, next_visit, on_shifts, plan_at, Scene, suggest,
  until_march,
}
import ./main { play }
import ./visit_plan { Plan }
import ./visits

with scenarios

test "a visit that's under way can be confirmed or left as it is, but not reworded" with test_tabs {
  play(() => {
    Scene { maya, dana, id } = on_shifts()
    dana.send(Server.visits.add(id, plan_at(1, 10)))
    wait(until_march(2, 10) + 30m)
    hers = maya.open_tab("/check-in")
    expect hers.texts(css(".waiting > *")) == ["For you:", "1 visit"]
    hers.click("That works: Tuesday, Mar 2 at 10:00 AM")

    theirs = dana.open_tab("/agenda")
    expect theirs.texts(css(".visit :is(.badge, button, .button)"))
      == ["Confirmed", "Change", "Cancel"]
    theirs.click("Change: Tuesday, Mar 2 at 10:00 AM")
    theirs.click("Save changes")
    expect theirs.address() == "/employees/{id}" and next_visit(maya).status == :confirmed
    theirs.click("Change: Tuesday, Mar 2 at 10:00 AM")
    theirs.type("What to expect (optional)", "Running late")
    theirs.click("Save changes")
    expect theirs.is_visible("That time has already passed.")

    expect hers.texts(css(".visit .badge")) == ["You said this works"]
    wait(31m)
    expect hers.count(css(".visit")) == 0
  })
}

test "a visit outlasts an earlier time that she suggested, and she can keep the planned one"
    with test_tabs {
  play(() => {
    Scene { maya, dana, id } = on_shifts()
    dana.send(Server.visits.add(id, plan_at(8, 10)))
    suggest(maya, 3, 11)
    wait(until_march(5, 12))
    (hers, theirs) = (maya.open_tab("/check-in"), dana.open_tab("/agenda"))
    expect hers.texts(css(".visit .badge")) == ["You asked for another time"]
    expect hers.texts(css(".waiting")) == ["Nothing is waiting for you."]
    theirs.click("Take this time: Thursday, Mar 4 at 11:00 AM")
    expect theirs.is_visible("That time has already passed.")

    hers.click("Keep the planned time: Tuesday, Mar 9 at 10:00 AM")
    kept = next_visit(maya)
    expect kept.plan == plan_at(8, 10) and kept.status == :confirmed and kept.suggestion is none
  })
}

test "her coach's earlier visits are newest first, with no buttons and none that was canceled"
    with test_tabs {
  play(() => {
    Scene { maya, dana, id } = on_shifts()
    for plan in [plan_at(1, 9), plan_at(1, 11), plan_at(3, 10)] {
      dana.send(Server.visits.add(id, plan))
    }

    maya.send(Server.visits.reply(Seen.of(next_visit(maya)), true))
    cancel_visit(dana, 2)
    wait(until_march(5, 12))
    (hers, theirs) = (maya.open_tab("/visits"), dana.open_tab("/agenda"))
    for tab in [hers, theirs] { expect tab.is_visible("No visits are planned.") }
    theirs.click("Earlier visits (2)")
    expect theirs.texts(css("details :is(.badge, h3)"))
      == ["Waiting for a reply", "Thursday, March 4, 2027", "Confirmed", "Tuesday, March 2, 2027"]
    expect theirs.count(css("details :is(button, .button)")) == 0
  })
}

test "a visit that only her suggestion kept open shows under its task, and ends when her coach goes"
    with test_tabs {
  play(() => {
    Scene { maya, dana, id } = on_shifts()
    for number in [1, 2] { mark_and_share(maya, number, [0], :needed_help) }
    dana.send(Server.visits.add(id, plan_at(1, 10)))
    suggest(maya, 3, 11)
    dana.send(Server.visits.add(id, Plan { ..plan_at(8, 10), task_numbers: [2] }))
    wait(until_march(2, 12))
    expect dana.open_tab("/employees").texts(css(".needs li > div"))
      == ["Till Asked for another time", "Bins Visit on Tuesday, Mar 9"]

    dismiss(maya, :coach)
    hers = maya.open_tab("/check-in")
    expect hers.texts(css(".waiting > *")) == ["For you:", "1 canceled"]
    hers.visit("/visits")
    expect hers.texts(css(".visit :is(.badge, h3)")) == ["Canceled", "Tuesday, March 9, 2027"]
  })
}
