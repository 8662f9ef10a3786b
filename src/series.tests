import calls { Edit }
import tasks
import test_tabs { css }
import server/scenarios { TestClient, kill, start, wait }
import ./helpers { also_coach_leo, box_for, nth_day, on_shifts, plan_at, Scene, take_day_off }
import ./main { play }

with scenarios

// Each visit's day of the month, and its status.
fn her_list(employee: TestClient) -> List<Text> {
  employee.send(Server.visits.mine())
    .map(it => "{it.booking.plan.day.day} {it.booking.status.name}")
}

test "nothing is saved if no week fits, or if one that fits is refused" {
  play(() => {
    Scene { maya, dana, id } = on_shifts()
    dana.send(Server.visits.add(also_coach_leo(dana).1, plan_at(17, 10, 30)))
    refusals: List<(Plan, Text)> = [
      (plan_at(3, 10), "March 18, 2027. You already have a visit with leo"),
      (plan_at(-4, 9), "February 25, 2027. That time has already passed."),
      (plan_at(2, 10), "every week from March 3, 2027 to March 24, 2027"),
      (Plan { ..plan_at(1, 10), task_numbers: [] }, "Choose at least one task"),
      (Plan { ..plan_at(1, 10), day: Date { year: 9999, month: 12, day: 28 } }, "too far ahead"),
    ]

    for (plan, words) in refusals {
      expect dana.send(Server.series.add(id, plan, 4)) fails e and e.message.contains(words)
    }

    expect her_list(maya).is_empty()
  })
}

test "the first week can be skipped too" {
  play(() => {
    Scene { maya, dana, id } = on_shifts()
    take_day_off(maya, 1)
    expect dana.send(Server.series.add(id, plan_at(1, 10), 26)) == [nth_day(1)]
    saved = maya.send(Server.visits.mine()).map(it => it.booking.plan)
    expect saved == List.filled_by(25, week => plan_at(8 + 7 * week, 10))
  })
}

test "of two series that clash in one week and are sent together, just one is saved, whole" {
  play(() => {
    Scene { dana, id, .. } = on_shifts()
    ids = [copy id, also_coach_leo(dana).1]
    statuses = tasks.map_index(2, i => {
      dana.post_call(Server.series.add(ids[i], plan_at(1 + 14 * i, 10), 3)).status()
    })

    expect statuses.sorted() == [200, 400] and dana.send(Server.visits.agenda()).size == 3
  })
}

fn bookings(employee: TestClient) -> List<Booking> {
  employee.send(Server.visits.mine()).map(it => it.booking)
}

test "her yes to all leaves out one that doesn't fit, and one that she has asked to move" {
  play(() => {
    Scene { maya, dana, id } = on_shifts()
    _ = dana.send(Server.series.add(id, plan_at(1, 10), 4))
    _ = dana.send(Server.visits.change(id, 4, Edit.of(plan_at(22, 10), plan_at(22, 11))))
    maya.send(Server.visits.reply(Seen.of(bookings(maya)[0]), false))
    take_day_off(maya, 8)
    confirming = Server.series.confirm_all(Seen.of(bookings(maya)))
    expect dana.send(confirming) fails e and e.kind is :forbidden
    expect maya.send(confirming) == 2
    expect her_list(maya) == ["2 other_time_wanted", "9 proposed", "16 confirmed", "23 confirmed"]
  })
}

test "the later ones are those of that series that now start later, and no other visit" {
  play(() => {
    Scene { maya, dana, id } = on_shifts()
    (leo, leos_id) = also_coach_leo(dana)
    _ = dana.send(Server.series.add(leos_id, plan_at(9, 10), 2))
    _ = dana.send(Server.series.add(id, plan_at(1, 10), 4))
    _ = dana.send(Server.series.add(id, plan_at(10, 10), 2))
    for hour in [22, 23] { dana.send(Server.visits.add(id, plan_at(27, hour))) }
    _ = dana.send(Server.visits.change(id, 1, Edit.of(plan_at(1, 10), plan_at(29, 10))))
    _ = dana.send(Server.visits.change(id, 3, Edit.of(plan_at(15, 10), plan_at(3, 10))))
    dana.send(Server.visits.cancel(Seen.of(bookings(maya)[4])))
    for at in [1, 5] {
      dana.send(Server.series.cancel_from(Seen.of(bookings(maya)[at])))
    }

    expect her_list(maya) == [
      "4 changed", "9 canceled", "11 proposed", "18 proposed", "23 canceled", "28 canceled",
      "28 proposed", "30 canceled",
    ]
    expect her_list(leo) == ["10 proposed", "17 proposed"]
  })
}

// ## Through the page

test "a coach plans four weeks around her day off, she confirms them, and the later ones are canceled"
    with test_tabs {
  play(() => {
    Scene { maya, dana, id } = on_shifts()
    take_day_off(maya, 15)
    theirs = dana.open_tab("/employees/{id}/new-visit")
    theirs.click(box_for(1))
    theirs.click("Repeat every week")
    theirs.type("Number of weeks, counting the first", each("1", "27"))
    theirs.click("Plan these visits")
    expect theirs.is_visible("Enter from 2 to 26 weeks.")
    theirs.type("Number of weeks, counting the first", "4")
    theirs.click("Plan these visits")
    wait(1m)
    expect theirs.has_text(css(".toast"), "Skipped, as outside shift hours: Tuesday, Mar 16.")
    expect her_list(maya) == ["2 proposed", "9 proposed", "23 proposed"]

    hers = maya.open_tab("/check-in")
    hers.click("See all your weekly visits")
    expect hers.texts(css(".series li")) == [2, 9, 23].map(day => "Tuesday, Mar {day} at 10:00 AM")
    hers.click("Yes, all 3 work")
    expect her_list(maya) == ["2 confirmed", "9 confirmed", "23 confirmed"]
    kill()
    start([])

    expect not theirs.is_visible("Cancel with later weeks: Tuesday, Mar 23 at 10:00 AM")
    theirs.reload()
    theirs.click("Cancel with later weeks: Tuesday, Mar 9 at 10:00 AM")
    theirs.click("Cancel these visits")
    kill()
    start([])
    expect her_list(maya) == ["2 confirmed", "9 canceled", "23 canceled"]
  })
}

test "her yes to all doesn't confirm one that was moved while her screen showed its old time"
    with test_tabs {
  play(() => {
    Scene { maya, dana, id } = on_shifts()
    _ = dana.send(Server.series.add(id, plan_at(1, 10), 3))
    tab = maya.open_tab("/visits")
    tab.set_network(:late_request(1s))
    tab.click("Yes, all 3 work")
    _ = dana.send(Server.visits.change(id, 2, Edit.of(plan_at(8, 10), plan_at(8, 11))))
    wait(5s)
    expect her_list(maya) == ["2 confirmed", "9 changed", "16 confirmed"]
    expect tab.has_text(css(".toast"), "Your yes left out 1 visit that had changed.")
  })
}

test "her yes to all isn't asked about a week that has become her day off" with test_tabs {
  play(() => {
    Scene { maya, dana, id } = on_shifts()
    _ = dana.send(Server.series.add(id, plan_at(1, 10), 3))
    take_day_off(maya, 8)
    tab = maya.open_tab("/visits")
    expect tab.is_visible("Do these 2 weekly visits work?")
    expect tab.texts(css(".series li")) == [2, 16].map(day => "Tuesday, Mar {day} at 10:00 AM")
    tab.click("Yes, all 2 work")
    expect her_list(maya) == ["2 confirmed", "9 proposed", "16 confirmed"]
    expect tab.count(css(".toast")) == 0
    expect tab.texts(css(".visit:nth-child(2) .badge"))
      == ["Needs another time", "Outside shift hours"]
    tab.visit("/check-in")
    expect tab.texts(css(".waiting > *")) == ["For you:", "1 visit"]
  })
}
