// The day on which each task was last reviewed. Day 0 is March 1, 2027.
import calls { Edit }
import test_tabs { css }
import server/backend
import server/scenarios { TestClient, kill, start, wait }
import ./agreed
import ./coaching
import ./helpers {
  add_task, add_to_team, answer_offer, coached, dismiss, five_days, joined, mark_days, nth_day,
  plan_at, set_day_end, set_time_zone, take_day_off,
}
import ./main { play }
import ./offers
import ./state { Person, State, Task }
import ./task_list { Details }
import ./visits

with scenarios

const till = 1
const bins = 2

data Cast { maya: TestClient, dana: TestClient, sam: TestClient, id: Text }

// It's just after 09:00 on March 1. Dana is Maya's coach, and Sam is her supervisor.
fn Cast.new() -> Cast {
  (maya, dana, sam) = (joined("maya"), joined("dana", :coach), joined("sam", :supervisor))
  for name in ["Till", "Bins"] { _ = add_task(maya, name) }
  _ = add_to_team(maya, :supervisor, "sam", sam)
  id = add_to_team(maya, :coach, "dana", dana)
  Cast { maya, dana, sam, id }
}

// The day of March on which that task was reviewed, which all four lists have to agree on.
fn Cast.reviewed(self, name: Str) -> Int? {
  own = @maya.send(Server.task_list.all()).first_where(it => it.details.name == name)
    else panic("she has no such task")
  preview = @maya.send(Server.agreed.preview())
  expect @sam.send(Server.agreed.for_my_teams()) == [preview]
  expect preview.tasks.filter(it => it.name == name).map(it => it.reviewed_on) == [own.reviewed_on]
  coached = @dana.send(Server.coaching.one_client(@id)).tasks
  expect coached.filter(it => it.name == name).map(it => it.reviewed_on) == [own.reviewed_on]

  day = try own.reviewed_on
  expect (day.year, day.month) == (2027, 3)
  Int(day.day)
}

fn Cast.describe(self, number: Int, name: Str, helps: Str) {
  was = @maya.send(Server.task_list.one(number)).details
  _ = @maya.send(Server.task_list.describe(number, Edit.of(was, Details { name, helps })))
}

test "a yes and a choice of more support move that task's day, which lasts through a restart" {
  play(() => {
    cast = Cast()
    for day in 0..5 {
      mark_days(cast.maya, till, [day])
      wait(24h)
    }

    wait(48h)
    expect cast.reviewed("Till") == 1
    answer_offer(cast.maya, true)
    expect cast.sam.send(Server.agreed.for_my_teams())[0].tasks[0].support == :nearby
    expect cast.reviewed("Till") == 8 and cast.reviewed("Bins") == 1
    wait(48h)
    cast.maya.send(Server.offers.choose_more(till, :alongside))
    expect cast.reviewed("Till") == 10
    kill()
    start([])
    expect cast.reviewed("Till") == 10 and cast.reviewed("Bins") == 1
  })
}

// Having marked today, she starts her next run tomorrow, which the review day mustn't give away.
test "a yes moves the day to her today, and a no leaves it alone" {
  play(() => {
    (cast, accepts) = (Cast(), each(true, false))
    wait(96h)
    mark_days(cast.maya, till, [0, 1, 2, 3, 4])
    answer_offer(cast.maya, accepts)
    expect cast.maya.send(Server.offers.past_decisions(till)).map(it => it.day) == [nth_day(4)]
    expect cast.reviewed("Till") == if accepts { 5 } else { 1 }
  })
}

test "new words or a new name move the day, and her other changes don't" {
  play(() => {
    cast = Cast()
    wait(48h)
    cast.describe(bins, "Bins", "Gloves")
    expect cast.reviewed("Bins") == 3

    wait(24h)
    cast.describe(bins, "Bins", "Gloves")
    cast.maya.send(Server.task_list.move(bins, till))
    for is_active in [false, true] { cast.maya.send(Server.task_list.set_active(bins, is_active)) }
    take_day_off(cast.maya, 9)
    cast.dana.send(Server.visits.add(cast.id, plan_at(8, 10)))
    expect cast.reviewed("Bins") == 3

    wait(24h)
    expect cast.describe(bins, "Till", "Gloves") fails e and e.kind is :invalid
    expect cast.reviewed("Bins") == 3
    cast.describe(bins, "Recycling", "Gloves")
    expect cast.reviewed("Recycling") == 5 and cast.reviewed("Till") == 1
  })
}

test "the day goes by her today, and stays if a new hour or time zone makes that earlier" {
  play(() => {
    cast = Cast()
    wait(41h)
    cast.describe(till, "Till", "A quiet lane")
    expect cast.reviewed("Till") == 3
    if each(true, false) {
      set_day_end(cast.maya, 4)
    } else {
      set_time_zone(cast.maya, "America/New_York")
    }

    wait(10m)
    cast.describe(till, "Till", "The end lane")
    cast.describe(bins, "Bins", "Gloves")
    _ = add_task(cast.maya, "Mail")
    expect cast.reviewed("Till") == 3 and cast.reviewed("Bins") == 2 and cast.reviewed("Mail") == 2

    mark_days(cast.maya, till, five_days)
    answer_offer(cast.maya, true)
    expect cast.reviewed("Till") == 3
  })
}

test "rewording a task leaves its level, its run and its offer alone" {
  play(() => {
    cast = Cast()
    mark_days(cast.maya, till, five_days)
    before = cast.maya.send(Server.task_list.one(till))
    wait(48h)
    cast.describe(till, "Till", "A quiet lane")
    after = cast.maya.send(Server.task_list.one(till))
    expect cast.reviewed("Till") == 3 and after.offer is not none
    expect (after.support, after.run, after.offer) == (before.support, before.run, before.offer)
  })
}

test "a task from before there were review days has none, until something moves it" {
  var db = State {}
  db.people.insert("maya", Person { name: "maya", email: "", role: :employee, time_zone: "UTC" })
  db.tasks.insert(("maya", 1), Task { name: "Mail", helps: "", support: :reminders })
  (maya, now) = (backend.fake_user("maya"), backend.Now(nth_day(1).start_of_day()))
  same = Details { name: "Mail", helps: "" }
  _ = task_list.describe(maya, edit db, now, 1, Edit.of(same, same))
  for is_active in [false, true] { task_list.set_active(maya, edit db, 1, is_active) }
  expect agreed.preview(maya, db).tasks[0].reviewed_on is none
  expect task_list.one(maya, db, 1).reviewed_on is none

  offers.choose_more(maya, edit db, now, 1, :nearby)
  expect agreed.preview(maya, db).tasks[0].reviewed_on == nth_day(1)
}

// ## Through the page

test "each screen shows the days beside the levels, and so does a new coach's" with test_tabs {
  play(() => {
    Cast { maya, dana, sam, id } = Cast()
    first = "Coach alongside Reviewed March 1, 2027"
    for tab in [sam.open_tab("/"), maya.open_tab("/team"), dana.open_tab("/employees/{id}")] {
      expect tab.texts(css(".level-line")) == [first, first]
    }

    for number in [till, bins] {
      own = maya.open_tab("/tasks/{number}")
      expect own.texts(css(".ladder [aria-current] .level-line")) == [first]
      expect own.count(css(".reviewed")) == 1
    }

    wait(48h)
    dismiss(maya, :coach)
    noor = joined("noor", :coach)
    _ = add_to_team(maya, :coach, "noor", noor)
    expect noor.open_tab("/employees/{id}").texts(css(".level-line")) == [first, first]
  })
}

test "she rewords a task, and its new day is on every screen and the printout" with test_tabs {
  play(() => {
    Cast { maya, dana, sam, id } = Cast()
    wait(48h)
    (hers, sams) = (maya.open_tab("/tasks/{bins}"), sam.open_tab("/"))
    hers.click("Edit")
    hers.click("Save")
    expect hers.texts(css(".reviewed")) == ["Reviewed March 1, 2027"]
    hers.click("Edit")
    hers.type("What helps (optional)", "Gloves")
    hers.click("Save")
    expect hers.texts(css(".reviewed")) == ["Reviewed March 3, 2027"]

    wait(4s)
    days: List<Text> = ["Reviewed March 1, 2027", "Reviewed March 3, 2027"]
    for tab in [sams, maya.open_tab("/team"), dana.open_tab("/employees/{id}")] {
      expect tab.texts(css(".reviewed")) == days
    }

    sams.set_printing(true)
    expect days.all(it => sams.is_visible(it)) and not sams.is_visible("Print")
  })
}
