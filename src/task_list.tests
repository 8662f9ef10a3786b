import calls { Seen }
import test_tabs { css }
import server/scenarios { anonymous, wait }
import ./helpers {
  add_task, ask_for_visit, five_days, joined, mark_days, next_visit, on_shifts, plan_at, Scene,
}
import ./main { play }
import ./visit_plan { Plan }
import ./visits

with scenarios

test "an employee adds a task, edits it, puts it away and brings it back" with test_tabs {
  play(() => {
    tab = joined("maya").open_tab("/tasks")
    expect tab.has_text(css(".empty"), "You have no tasks yet.")
    tab.click("Add a task")
    tab.type("Task", "Till")
    tab.click(css("input[value=nearby]"))
    tab.type("What helps (optional)", "A quiet lane")
    tab.click("Add task")
    expect tab.texts(css(".current-tasks .support-level")) == ["Coach nearby"]
    expect tab.texts(css(".helps")) == ["What helps: A quiet lane"]

    tab.click("Till")
    tab.click("Edit")
    tab.type("Task", " ")
    tab.click("Save")
    expect tab.is_visible("Name the task in up to 80 characters.")
    tab.type("Task", "Checkout")
    tab.click("Save")
    tab.click("Put away")
    tab.click("All my tasks")
    expect tab.count(css(".current-tasks li")) == 0
    tab.click("Bring back Checkout")
    expect tab.texts(css(".current-tasks h2")) == ["Checkout"]
  })
}

test "two of her tasks can't have the same name" {
  play(() => {
    maya = joined("maya")
    (till, bins) = (add_task(maya, "Till"), add_task(maya, "Bins"))
    expect add_task(maya, " TILL") fails e and e.message.contains("already have a task")
    renaming = Edit.of(Details { name: "Bins", helps: "" }, Details { name: "till", helps: "" })
    expect maya.send(Server.task_list.describe(bins, renaming)) fails e and e.kind is :invalid
    maya.send(Server.task_list.set_active(till, false))
    expect add_task(maya, "Till") fails e and e.message.contains("bring it back")
    expect add_task(joined("leo"), "Till") == 1
  })
}

test "an edit from a screen that's out of date is refused" {
  play(() => {
    maya = joined("maya")
    (till, was) = (add_task(maya, "Till"), Details { name: "Till", helps: "" })
    _ = maya.send(Server.task_list.describe(till, Edit.of(was, Details { ..was, helps: "Quiet" })))
    stale = Edit.of(was, Details { ..was, name: "Checkout" })
    expect maya.send(Server.task_list.describe(till, stale)) fails _
    expect maya.send(Server.task_list.one(till)).details.helps == "Quiet"
  })
}

test "only an employee has tasks, and only her own" {
  play(() => {
    till = add_task(joined("maya"), "Till")
    expect add_task(joined("dana", :coach), "Till") fails e and e.kind is :forbidden
    expect joined("leo").send(Server.task_list.one(till)) fails e and e.kind is :not_found
    expect anonymous().send(Server.task_list.all()) fails e and e.kind is :signed_out
  })
}

test "she puts her tasks in the order of her shift, and the check-in follows it" with test_tabs {
  play(() => {
    maya = joined("maya")
    for name in ["Till", "Bins", "Mail"] { _ = add_task(maya, name) }
    tab = maya.open_tab("/tasks")
    tab.focus("Move Mail")
    for key in ["space", "up", "up", "space"] { tab.press(key) }
    expect tab.texts(css(".current-tasks h2")) == ["Mail", "Till", "Bins"]
    maya.send(Server.task_list.move(1, none))
    _ = add_task(maya, "Carts")
    tab.visit("/check-in")
    expect tab.texts(css(".cards h2")) == ["Mail", "Bins", "Till", "Carts"]
  })
}

test "an offer, a visit and a request follow a task that she renames and then puts away"
    with test_tabs {
  play(() => {
    Scene { maya, dana, id } = on_shifts()
    mark_days(maya, 2, five_days)
    dana.send(Server.visits.add(id, Plan { ..plan_at(1, 10), task_numbers: [2] }))
    maya.send(Server.visits.reply(Seen.of(next_visit(maya)), true))
    _ = ask_for_visit(maya, [2], "")
    was = Details { name: "Bins", helps: "" }
    _ = maya.send(Server.task_list.describe(2, Edit.of(was, Details { ..was, name: "Recycling" })))
    (hers, theirs) = (maya.open_tab("/check-in"), dana.open_tab("/employees/{id}"))
    visit: List<Text> = ["Confirmed", "10:00 AM to 11:00 AM", "Recycling"]
    expect hers.texts(css(".offer h2")) == ["Less support for Recycling?"]
    expect theirs.texts(css(".request p")) == ["Recycling"]
    expect theirs.texts(css(".visit :is(.badge, p)")) == visit

    maya.send(Server.task_list.set_active(2, false))
    wait(4s)
    expect hers.count(css(".offer")) == 0
    expect theirs.texts(css(".request p"))
      == ["They have since put away the tasks that they chose."]
    expect theirs.texts(css(".visit :is(.badge, p)")) == visit
  })
}
