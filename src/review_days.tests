// The day on which each task was last reviewed. Day 0 is March 1, 2027.
import calls { Edit }
import test_tabs { css }
import server/backend
import server/scenarios { TestClient, kill, start, wait }
import ./agreed
import ./coaching
import ./helpers {
  add_task, add_to_team, answer_offer, coached, dismiss, five_days, joined, mark_days, nth_day,
  plan_at, Scene, set_profile, supervisor_of, take_day_off,
}
import ./main { play }
import ./offers
import ./state { Person, State, Task }
import ./task_list { Details }
import ./visits

with scenarios

const task_names: [Str] = ["Till", "Bins"]
const till = 1
const bins = 2

// The day of March on which that task was reviewed, which all four lists have to agree on.
fn Scene.reviewed(self, sam: TestClient, name: Str) -> Int? {
  own = @maya.send(Server.task_list.all()).first_where(it => it.details.name == name)
    else panic("she has no such task")
  preview = @maya.send(Server.agreed.preview())
  expect sam.send(Server.agreed.for_my_teams()) == [preview]
  expect preview.tasks.filter(it => it.name == name).map(it => it.reviewed_on) == [own.reviewed_on]
  coached = @dana.send(Server.coaching.one_client(@id)).tasks
  expect coached.filter(it => it.name == name).map(it => it.reviewed_on) == [own.reviewed_on]

  day = try own.reviewed_on
  expect (day.year, day.month) == (2027, 3)
  Int(day.day)
}

fn Scene.describe(self, number: Int, name: Str, helps: Str) {
  was = @maya.send(Server.task_list.one(number)).details
  _ = @maya.send(Server.task_list.describe(number, Edit.of(was, Details { name, helps })))
}

test "a yes and a choice of more support move that task's day, which lasts through a restart" {
  play(() => {
    scene = coached(task_names)
    sam = supervisor_of(scene.maya)
    for day in 0..5 {
      mark_days(scene.maya, till, [day])
      wait(24h)
    }

    wait(48h)
    expect scene.reviewed(sam, "Till") == 1
    answer_offer(scene.maya, true)
    expect sam.send(Server.agreed.for_my_teams())[0].tasks[0].support == :nearby
    expect scene.reviewed(sam, "Till") == 8 and scene.reviewed(sam, "Bins") == 1
    wait(48h)
    scene.maya.send(Server.offers.choose_more(till, :alongside))
    expect scene.reviewed(sam, "Till") == 10
    kill()
    start([])
    expect scene.reviewed(sam, "Till") == 10 and scene.reviewed(sam, "Bins") == 1
  })
}

// Having marked today, she starts her next run tomorrow, which the review day mustn't give away.
test "a yes moves the day to her today, and a no leaves it alone" {
  play(() => {
    (scene, accepts) = (coached(task_names), each(true, false))
    sam = supervisor_of(scene.maya)
    wait(96h)
    mark_days(scene.maya, till, [0, 1, 2, 3, 4])
    answer_offer(scene.maya, accepts)
    expect scene.maya.send(Server.offers.past_decisions(till)).map(it => it.day) == [nth_day(4)]
    expect scene.reviewed(sam, "Till") == if accepts { 5 } else { 1 }
  })
}

test "new words or a new name move the day, and her other changes don't" {
  play(() => {
    scene = coached(task_names)
    sam = supervisor_of(scene.maya)
    wait(48h)
    scene.describe(bins, "Bins", "Gloves")
    expect scene.reviewed(sam, "Bins") == 3

    wait(24h)
    scene.describe(bins, "Bins", "Gloves")
    scene.maya.send(Server.task_list.move(bins, till))
    for is_active in [false, true] {
      scene.maya.send(Server.task_list.set_active(bins, is_active))
    }

    take_day_off(scene.maya, 9)
    scene.dana.send(Server.visits.add(scene.id, plan_at(8, 10)))
    expect scene.reviewed(sam, "Bins") == 3

    wait(24h)
    expect scene.describe(bins, "Till", "Gloves") fails e and e.kind is :invalid
    expect scene.reviewed(sam, "Bins") == 3
    scene.describe(bins, "Recycling", "Gloves")
    expect scene.reviewed(sam, "Recycling") == 5 and scene.reviewed(sam, "Till") == 1
  })
}

test "the day goes by her today, and stays if a new hour or time zone makes that earlier" {
  play(() => {
    scene = coached(task_names)
    sam = supervisor_of(scene.maya)
    wait(41h)
    scene.describe(till, "Till", "A quiet lane")
    expect scene.reviewed(sam, "Till") == 3
    if each(true, false) {
      set_profile(scene.maya, day_ends_at: 4)
    } else {
      set_profile(scene.maya, time_zone: "America/New_York")
    }

    wait(10m)
    scene.describe(till, "Till", "The end lane")
    scene.describe(bins, "Bins", "Gloves")
    _ = add_task(scene.maya, "Mail")
    expect scene.reviewed(sam, "Till") == 3
      and scene.reviewed(sam, "Bins") == 2
      and scene.reviewed(sam, "Mail") == 2

    mark_days(scene.maya, till, five_days)
    answer_offer(scene.maya, true)
    expect scene.reviewed(sam, "Till") == 3
  })
}

test "rewording a task leaves its level, its run and its offer alone" {
  play(() => {
    scene = coached(task_names)
    sam = supervisor_of(scene.maya)
    mark_days(scene.maya, till, five_days)
    before = scene.maya.send(Server.task_list.one(till))
    wait(48h)
    scene.describe(till, "Till", "A quiet lane")
    after = scene.maya.send(Server.task_list.one(till))
    expect scene.reviewed(sam, "Till") == 3 and after.offer is not none
    expect (after.support, after.run, after.offer) == (before.support, before.run, before.offer)
  })
}

test "a task from before there were review days has none, until something moves it" {
  var db = State {}
  db.people.insert("maya", Person { name: "maya", email: "", role: :employee, time_zone: "UTC" })
  db.tasks.insert(("maya", 1), Task { name: "Mail", helps: "", support: :reminders })
  (maya, now) = (backend.fake_user("maya"), backend.Now(nth_day(1).start_of_day()))
  same = Details { name: "Mail", helps: "" }
  _ = task_list.describe(maya, edit db, now, 1, Edit.of(same, same))
  for is_active in [false, true] { task_list.set_active(maya, edit db, 1, is_active) }
  expect agreed.preview(maya, db).tasks[0].reviewed_on is none
  expect task_list.one(maya, db, 1).reviewed_on is none

  offers.choose_more(maya, edit db, now, 1, :nearby)
  expect agreed.preview(maya, db).tasks[0].reviewed_on == nth_day(1)
}

// ## Through the page

test "each screen shows the days beside the levels, and so does a new coach's" with test_tabs {
  play(() => {
    Scene { maya, dana, id } = coached(task_names)
    sam = supervisor_of(maya)
    first = "Coach alongside Reviewed March 1, 2027"
    for tab in [sam.open_tab("/"), maya.open_tab("/team"), dana.open_tab("/employees/{id}")] {
      expect tab.texts(css(".level-line")) == [first, first]
    }

    for number in [till, bins] {
      own = maya.open_tab("/tasks/{number}")
      expect own.texts(css(".ladder [aria-current] .level-line")) == [first]
      expect own.count(css(".reviewed")) == 1
    }

    wait(48h)
    dismiss(maya, :coach)
    noor = joined("noor", :coach)
    _ = add_to_team(maya, :coach, "noor", noor)
    expect noor.open_tab("/employees/{id}").texts(css(".level-line")) == [first, first]
  })
}

test "she rewords a task, and its new day is on every screen and the printout" with test_tabs {
  play(() => {
    Scene { maya, dana, id } = coached(task_names)
    sam = supervisor_of(maya)
    wait(48h)
    (hers, sams) = (maya.open_tab("/tasks/{bins}"), sam.open_tab("/"))
    hers.click("Edit")
    hers.click("Save")
    expect hers.texts(css(".reviewed")) == ["Reviewed March 1, 2027"]
    hers.click("Edit")
    hers.type("What helps (optional)", "Gloves")
    hers.click("Save")
    expect hers.texts(css(".reviewed")) == ["Reviewed March 3, 2027"]

    wait(4s)
    days: List<Text> = ["Reviewed March 1, 2027", "Reviewed March 3, 2027"]
    for tab in [sams, maya.open_tab("/team"), dana.open_tab("/employees/{id}")] {
      expect tab.texts(css(".reviewed")) == days
    }

    sams.set_printing(true)
    expect days.all(it => sams.is_visible(it)) and not sams.is_visible("Print")
  })
}
