import test_tabs { becomes_true, css, role }
import server/private_rows
import server/scenarios { TestClient }
import ./agreed
import ./check_in
import ./helpers {
  add_note, add_task, add_to_team, coached, dismiss, joined, mark_and_share, mark_days, nth_day,
  Scene, share_days, supervisor_of, ticked_tasks,
}
import ./journal
import ./main { play }
import ./needs { Need }
import ./offers
import ./sharing
import ./task_list

with scenarios

fn days_seen(coach: TestClient, id: Str) -> List<Date> {
  coach.send(Server.coaching.shared_entries(id)).map(entry => entry.day)
}

test "her coach sees an entry only while it's shared" {
  play(() => {
    Scene { maya, dana, id } = coached()
    mark_days(maya, 1, [-2, -1, 0])
    expect days_seen(dana, id).is_empty()
    share_days(maya, 1, [-2, 0])
    expect days_seen(dana, id) == [nth_day(-2), nth_day(0)]
    maya.send(Server.sharing.make_private(1, nth_day(0)))
    expect days_seen(dana, id) == [nth_day(-2)]
  })
}

test "a new coach starts with nothing, and so does one who comes back" {
  play(() => {
    Scene { maya, dana, id } = coached()
    mark_and_share(maya, 1, [0], :needed_help)
    dismiss(maya, :coach)
    expect days_seen(dana, id) fails e and e.kind is :not_found
    name = each("dana", "noor")
    next = if name == "dana" { copy dana } else { joined(name, :coach) }
    _ = add_to_team(maya, :coach, name, next)
    expect days_seen(next, id).is_empty()
  })
}

test "her supervisor and another coach are both refused" {
  play(() => {
    Scene { maya, id, .. } = coached()
    mark_and_share(maya, 1, [0], :needed_help)
    (sam, noor) = (supervisor_of(maya), joined("noor", :coach))
    for outsider in [sam, noor] {
      expect days_seen(outsider, id) fails e and e.kind is :not_found
      expect outsider.send(Server.coaching.one_client(id)) fails e and e.kind is :not_found
    }
  })
}

test "tasks are in order of need, by the last 14 days' shared entries" {
  play(() => {
    Scene { maya, dana, id } = coached()
    mark_and_share(maya, 1, [-14], :needed_help)
    mark_and_share(maya, 1, [0], :fine_alone)
    mark_days(maya, 2, [-1, 0], :needed_help)
    mark_and_share(maya, 3, [-2, -1, 0], :with_reminder)
    mark_and_share(maya, 4, [-13], :needed_help)
    tasks = dana.send(Server.coaching.one_client(id)).tasks
    expect tasks.map(it => it.name) == ["Carts", "Mail", "Bins", "Till"]
    expect tasks.map(it => it.recent.need) == Need.all
  })
}

test "a task is fine alone once its latest five shared entries are, and no sooner" {
  play(() => {
    Scene { maya, dana, id } = coached()
    mark_and_share(maya, 1, [0], :fine_alone)
    mark_and_share(maya, 2, [-13], each(Mark.needed_help, Mark.with_reminder))
    mark_and_share(maya, 2, [-12, -9, -7, -4, -3], :fine_alone)
    mark_and_share(maya, 3, [-4], :with_reminder)
    mark_and_share(maya, 3, [-6, -5, -3, -2, -1, 0], :fine_alone)
    mark_and_share(maya, 4, [-13], :needed_help)
    mark_and_share(maya, 4, [-4, -3, -2, -1], :fine_alone)
    mark_days(maya, 4, [0])

    // Bins doesn't come before Till for what it once needed.
    tasks = dana.send(Server.coaching.one_client(id)).tasks
    expect tasks.map(it => "{it.name} {it.recent.need.name}")
      == ["Carts help", "Mail reminders", "Till steady", "Bins steady"]
  })
}

// ## Through the page

test "a task that has gone well since it needed help drops down the list, and starts unticked"
    with test_tabs {
  play(() => {
    Scene { maya, dana, id } = coached()
    mark_and_share(maya, 2, [-13], :needed_help)
    mark_and_share(maya, 2, [-12, -11, -10, -7, -6, -5, -4, -3], :fine_alone)
    tab = dana.open_tab("/")
    expect tab.is_visible("The latest entries shared about their current tasks were fine alone.")

    mark_and_share(maya, 3, [-3, 0], :with_reminder)
    before = dana.send(Server.coaching.one_client(id))
    mark_days(maya, 2, [0], :needed_help)
    expect dana.send(Server.coaching.one_client(id)) == before
    tab.visit("/employees/{id}")
    expect tab.texts(css("#coached-tasks h2")) == ["Mail", "Till", "Carts", "Bins"]
    expect tab.texts(css("#coached-tasks .mark-badge"))[3] == "Fine alone"
    tab.click("Plan a visit")
    expect tab.count(css(".options input")) == 4 and ticked_tasks(tab) == [3]

    share_days(maya, 2, [0])
    tab.visit("/employees/{id}")
    expect tab.texts(css("#coached-tasks h2"))[0] == "Bins"
    expect tab.texts(css("#coached-tasks .mark-badge"))[0] == "Needed help on 2 days"
  })
}

test "a coach's list begins with whoever has needed help, and says who has shared nothing"
    with test_tabs {
  play(() => {
    (Scene { maya, dana, .. }, ada, leo) = (coached(), joined("ada"), joined("leo"))
    for employee in [copy ada, leo] {
      _ = (add_task(employee, "Till"), add_to_team(employee, :coach, "dana", dana))
    }

    mark_and_share(maya, 2, [0], :needed_help)
    mark_and_share(ada, 1, [0], :fine_alone)
    tab = dana.open_tab("/")
    expect tab.texts(css(".cards h2")) == ["maya", "leo", "ada"]
    expect tab.texts(css(".cards p")) == [
      "Nothing has been shared lately about their current tasks.",
      "Everything that was shared lately about their current tasks was fine alone.",
    ]
  })
}

test "a coach's list doesn't speak for a task that she has put away" with test_tabs {
  play(() => {
    Scene { maya, dana, .. } = coached()
    mark_and_share(maya, 1, [0], each(Mark.needed_help, Mark.with_reminder))
    if each(true, false) { mark_and_share(maya, 2, [0], :fine_alone) }
    maya.send(Server.task_list.set_active(1, false))
    expect dana.open_tab("/").has_text(css(".cards p"), "about their current tasks")
  })
}

test "a coach reads each task's need, its days and the shared notes" with test_tabs {
  play(() => {
    Scene { maya, dana, .. } = coached()
    mark_and_share(maya, 1, [-1], :fine_alone)
    mark_and_share(maya, 2, [-13], :needed_help)
    mark_and_share(maya, 3, [-4, -3], :needed_help)
    mark_and_share(maya, 3, [0], :with_reminder)
    mark_days(maya, 2, [-2, -1, 0], :needed_help)
    add_note(maya, 3, 0, "The franker jammed")
    add_note(maya, 2, 0, "A secret")

    tab = dana.open_tab("/")
    expect tab.texts(css(".needs li")) == [
      "Mail No visit planned yet Needed help on 2 days",
      "Bins No visit planned yet Needed help on 1 day",
    ]
    tab.click("maya")
    expect tab.texts(css("#coached-tasks h2")) == ["Mail", "Bins", "Carts", "Till"]
    expect tab.texts(css("#coached-tasks .mark-badge"))[2..]
      == ["Nothing shared lately", "Fine alone"]
    expect tab.texts(css(".strip li:has([data-mark=needed_help]) small")) == ["25", "26", "16"]
    expect tab.texts(css(".strip li:has([data-mark=with_reminder]) small")) == ["1"]
    expect tab.texts(css("tbody tr")) == [
      "Mar 1, 2027 Mail Fine with a reminder The franker jammed",
      "Feb 28, 2027 Till Fine alone",
      "Feb 26, 2027 Mail Needed help",
      "Feb 25, 2027 Mail Needed help",
      "Feb 16, 2027 Bins Needed help",
    ]
    tab.hover(role(:img, "Monday, Mar 1: Fine with a reminder"))
    expect becomes_true(
      1s,
      () => tab.texts(role(:tooltip)) == ["Monday, Mar 1: Fine with a reminder"],
    )
    expect not tab.received_text().contains("A secret")

    maya.send(Server.sharing.make_private(3, nth_day(0)))
    expect becomes_true(5s, () => not tab.has_text(css("main"), "franker"))
  })
}

test "a coach who leaves her team is taken back to their own list" with test_tabs {
  play(() => {
    Scene { dana, id, .. } = coached()
    tab = dana.open_tab("/employees/{id}")
    tab.click("Leave maya's team")
    tab.click("Leave")
    expect tab.address() == "/employees" and tab.has_text(css(".empty"), "anyone's team")
  })
}

test "more reminders come first, and each task shows its own level" with test_tabs {
  play(() => {
    Scene { maya, dana, id } = coached()
    post = add_task(maya, "Post", :reminders)
    mark_and_share(maya, 1, [0], :with_reminder)
    mark_and_share(maya, post, [-1, 0], :with_reminder)
    tab = dana.open_tab("/employees/{id}")
    expect tab.texts(css("#coached-tasks .mark-badge"))[..2]
      == ["A reminder on 2 days", "A reminder on 1 day"]
    expect tab.texts(css(".support-level"))[..2] == ["Reminders only", "Coach alongside"]
    expect tab.count(css(".bars .agreed")) == 5
      and tab.count(css(".bars .agreed:nth-child(3)")) == 1
  })
}

// ## At size

// Anyone can build this up, with an employee's account and a coach's.
test "no list goes through all of her entries for each of her tasks" {
  var db = State {}
  db.people.insert("mal", state.Person {
    name: "mal",
    email: "",
    role: :employee,
    time_zone: "UTC",
  })

  db.people.insert("dana", state.Person { name: "dana", email: "", role: :coach, time_zone: "UTC" })
  db.teams.insert("mal", state.Team { coach: :joined("dana") })
  for number in 1..=40_000 {
    db.tasks.insert(("mal", number), state.Task {
      name: "{number}",
      helps: "",
      support: :alongside,
    })

    for offset in -4..=0 {
      entry = state.Entry { mark: :needed_help, shared_in_term: 0 }
      db.entries.insert(("mal", number, nth_day(offset)), private_rows.Private("mal", entry))
    }
  }

  (mal, dana, now) =
    (backend.fake_user("mal"), backend.fake_user("dana"), nth_day(0).start_of_day())
  expect clients(dana, db, now)[0].tasks.count(it => it.recent.help_count == 5) == 40_000
  expect one_client(dana, db, now, "mal").tasks.size == 40_000
  expect shared_entries(dana, db, "mal").size == 200_000
  expect agreed.for_my_teams(dana, db)[0].tasks.size == 40_000
  expect journal.rows(mal, db).size == 200_000
  expect check_in.on_day(mal, db, now, none).lines.size == 40_000
  expect task_list.all(mal, db).size == 40_000 and offers.open(mal, db).is_empty()
}
