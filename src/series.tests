import tasks
import test_tabs { css }
import server/scenarios { TestClient, wait }
import ./account { joined }
import ./check_in { nth_day }
import ./coaching { Scene }
import ./main { play }
import ./shifts { on_shifts, take_day_off }
import ./task_list { add_task }
import ./team { add_to_team }
import ./visits { plan_at }

with scenarios

// Returns Leo, who has one task and no shifts, and his id.
pub fn also_coach_leo(dana: TestClient) -> (TestClient, Text) {
  leo = joined("leo")
  _ = add_task(leo, "Till")
  id = add_to_team(leo, :coach, "dana", dana)
  (leo, id)
}

// Each visit's day of the month, and its status.
fn her_list(employee: TestClient) -> List<Text> {
  employee.send(Server.visits.mine())
    .map(it => "{it.booking.plan.day.day} {it.booking.status.name}")
}

test "nothing is saved if no week fits, or if one that fits is refused" {
  play(() => {
    Scene { maya, dana, id } = on_shifts()
    dana.send(Server.visits.add(also_coach_leo(dana).1, plan_at(17, 10, 30)))
    refusals: List<(Plan, Text)> = [
      (plan_at(3, 10), "March 18, 2027. You already have a visit with leo"),
      (plan_at(-4, 9), "February 25, 2027. That time has already passed."),
      (plan_at(2, 10), "every week from March 3, 2027 to March 24, 2027"),
      (Plan { ..plan_at(1, 10), task_numbers: [] }, "Choose at least one task"),
      (Plan { ..plan_at(1, 10), day: Date { year: 9999, month: 12, day: 28 } }, "too far ahead"),
    ]

    for (plan, words) in refusals {
      expect dana.send(Server.series.add(id, plan, 4)) fails e and e.message.contains(words)
    }

    expect her_list(maya).is_empty()
  })
}

test "the first week can be skipped too" {
  play(() => {
    Scene { maya, dana, id } = on_shifts()
    take_day_off(maya, 1)
    expect dana.send(Server.series.add(id, plan_at(1, 10), 26)) == [nth_day(1)]
    saved = maya.send(Server.visits.mine()).map(it => it.booking.plan)
    expect saved == List.filled_by(25, week => plan_at(8 + 7 * week, 10))
  })
}

test "of two series that clash in one week and are sent together, just one is saved, whole" {
  play(() => {
    Scene { dana, id, .. } = on_shifts()
    ids = [copy id, also_coach_leo(dana).1]
    statuses = tasks.map_index(2, i => {
      dana.post_call(Server.series.add(ids[i], plan_at(1 + 14 * i, 10), 3)).status()
    })

    expect statuses.sorted() == [200, 400] and dana.send(Server.visits.agenda()).size == 3
  })
}

// ## Through the page

test "a coach plans four weeks around her day off" with test_tabs {
  play(() => {
    Scene { maya, dana, id } = on_shifts()
    take_day_off(maya, 15)
    theirs = dana.open_tab("/employees/{id}/new-visit")
    theirs.click(css(".options input[value='1']"))
    theirs.click("Repeat every week")
    theirs.type("Number of weeks, counting the first", each("1", "27"))
    theirs.click("Plan these visits")
    expect theirs.is_visible("Enter from 2 to 26 weeks.")
    theirs.type("Number of weeks, counting the first", "4")
    theirs.click("Plan these visits")
    wait(1m)
    expect theirs.has_text(css(".toast"), "Skipped, as outside shift hours: Tuesday, Mar 16.")
    expect her_list(maya) == ["2 proposed", "9 proposed", "23 proposed"]
  })
}
