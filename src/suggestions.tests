import calls { Edit }
import tasks
import test_tabs { css }
import server/scenarios { kill, start, wait }
import ./helpers {
  add_to_team, also_coach_leo, clock_at, coached, dismiss, expect_top_line, mark_and_share,
  next_visit, nth_day, on_shifts, plan_at, Scene, suggest, take_day_off, until_march, weekdays,
}
import ./main { play }
import ./series
import ./task_list
import ./visit_plan { Plan }

with scenarios

// Dana has planned March 2 at 10:00, and Maya has suggested March 4 at 11:00.
fn with_suggestion() -> Scene {
  scene = on_shifts()
  scene.dana.send(Server.visits.add(scene.id, plan_at(1, 10)))
  suggest(scene.maya, 3, 11)
  scene
}

test "a suggestion has to fit at the visit's length, which it keeps along with its tasks" {
  play(() => {
    Scene { maya, dana, id } = on_shifts()
    plan = Plan { ..plan_at(1, 10), minutes: 120, task_numbers: [3, 2], message: "Gloves" }
    dana.send(Server.visits.add(id, plan))
    expect suggest(maya, 3, 12) fails e and e.message.contains("outside your shift hours")
    expect suggest(maya, -4, 10) fails e and e.message.contains("passed")
    half = Server.suggestions.make(Seen.of(next_visit(maya)), nth_day(3), none, "")
    expect maya.send(half) fails e and e.message.contains("both a day and a start")
    suggest(maya, 3, 11)
    maya.send(Server.task_list.set_active(3, false))

    taking = Server.suggestions.accept(Seen.of(next_visit(maya)))
    expect maya.send(taking) fails e and e.kind is :not_found
    dana.send(taking)
    moved = next_visit(maya)
    expect moved.plan == Plan { ..plan, day: nth_day(3), starts: clock_at(11) }
    expect moved.status == :confirmed and moved.suggestion is none
  })
}

test "a suggestion can't be taken once she has changed it, or if it would fail as a change" {
  play(() => {
    Scene { maya, dana, id } = on_shifts()
    dana.send(Server.visits.add(id, plan_at(8, 10)))
    suggest(maya, 3, 11)
    taking = Server.suggestions.accept(Seen.of(next_visit(maya)))
    reason = each("changed", "outside their shift hours", "passed")
    match reason {
      "changed" => suggest(maya, 3, 9)
      "passed" => wait(76h)
      else => take_day_off(maya, 3)
    }

    expect dana.send(taking) fails e and e.message.contains(reason)
    expect next_visit(maya).plan == plan_at(8, 10)
  })
}

test "words alone reach her coach, and leave nothing to take" {
  play(() => {
    Scene { maya, dana, .. } = with_suggestion()
    maya.send(Server.suggestions.make(Seen.of(next_visit(maya)), none, none, "Too early"))
    shown = copy dana.send(Server.visits.agenda())[0].booking
    expect shown.suggestion == Suggestion { slot: none, words: "Too early" }
    expect dana.send(Server.suggestions.accept(Seen.of(shown))) fails e and e.kind is :invalid
  })
}

type Afterwards = yes | another_time | change | cancellation | coach_comes_back

test "a later reply, change or cancellation drops a suggestion, and so does her coach's leaving" {
  play(() => {
    Scene { maya, dana, id } = with_suggestion()
    (seen, reworded) = (Seen.of(next_visit(maya)), Plan { ..plan_at(1, 10), message: "Gloves" })
    match Afterwards.all[each(0..5)] {
      :yes => maya.send(Server.visits.reply(seen, true))
      :another_time => maya.send(Server.visits.reply(seen, false))
      :change => _ = dana.send(Server.visits.change(id, 1, Edit.of(plan_at(1, 10), reworded)))
      :cancellation => dana.send(Server.visits.cancel(seen))
      :coach_comes_back => {
        dismiss(maya, :coach)
        _ = add_to_team(maya, :coach, "dana", dana)
      }
    }

    expect next_visit(maya).suggestion is none
    expect not dana.post_call(Server.visits.agenda()).body.contains("delivery")
    expect dana.send(Server.suggestions.accept(seen)) fails _
  })
}

test "if she changes her suggestion as her coach takes it, just one of them is saved" {
  play(() => {
    simulate(only: [], () => {
      Scene { maya, dana, .. } = with_suggestion()
      seen = Seen.of(next_visit(maya))
      replies = tasks.map_index(2, i => match i {
        0 => dana.post_call(Server.suggestions.accept(seen))
        else => maya.post_call(Server.suggestions.make(seen, nth_day(3), clock_at(9), ""))
      })

      expect replies.count(it => it.status() == 200) == 1
      visit = next_visit(maya)
      if replies[0].status() == 200 {
        expect visit.plan == plan_at(3, 11) and visit.status == :confirmed
      } else {
        expect visit.plan == plan_at(1, 10) and visit.suggestion?.slot?.starts == clock_at(9)
      }
    })
  })
}

// ## Through the page

test "she suggests a time, and her coach takes it once they're free" with test_tabs {
  play(() => {
    Scene { maya, dana, id } = on_shifts()
    dana.send(Server.visits.add(id, plan_at(1, 10)))
    dana.send(Server.visits.add(also_coach_leo(dana).1, plan_at(3, 11)))
    hers = maya.open_tab(each("/check-in", "/visits"))
    hers.click("Ask for another time: Tuesday, Mar 2 at 10:00 AM")
    hers.type("Day", "2027-03-03")
    hers.type("Starts at", "09:00")
    hers.type("A few words", "Tuesday is delivery day")
    hers.click("Send to my job coach")
    expect hers.has_text(css(".visit"), "That is outside your shift hours.")
    hers.type("Day", "2027-03-04")
    expect hers.is_visible("Shifts on Thursday, Mar 4: 9:00 AM to 1:00 PM.")
    hers.click("Send to my job coach")
    hers.click("Change my suggestion: Tuesday, Mar 2 at 10:00 AM")
    hers.type("Starts at", "11:00")
    hers.click("Send to my job coach")

    theirs = dana.open_tab("/agenda")
    for tab in [hers, theirs] {
      expect tab.texts(css(".suggestion p"))
        == ["Suggested: Thursday, March 4, 2027 at 11:00 AM", "Tuesday is delivery day"]
    }

    taking = "Take this time: Thursday, Mar 4 at 11:00 AM"
    theirs.click(taking)
    expect theirs.screen().contains("You already have a visit with leo at that time.")
    theirs.click("Cancel: Thursday, Mar 4 at 11:00 AM")
    theirs.click("Cancel the visit")
    theirs.click(taking)
    wait(4s)
    expect hers.texts(css(".visit .badge, .facts > *, .suggestion"))
      == ["You said this works", "Thursday, March 4, 2027", "11:00 AM to 12:00 PM", "Till"]
  })
}

test "once she has asked for another time, her yes says that it keeps the planned one"
    with test_tabs {
  play(() => {
    Scene { maya, dana, id } = on_shifts()
    dana.send(Server.visits.add(id, plan_at(1, 10)))
    hers = maya.open_tab(each("/check-in", "/visits"))
    expect hers.texts(css(".visit button")) == ["That works", "Ask for another time"]
    hers.click("Ask for another time: Tuesday, Mar 2 at 10:00 AM")
    hers.reload()
    expect hers.texts(css(".visit button")) == ["Keep the planned time", "Suggest a time"]
    hers.click("Suggest a time: Tuesday, Mar 2 at 10:00 AM")
    hers.type("Day", "2027-03-04")
    hers.type("Starts at", "11:00")
    hers.click("Send to my job coach")
    expect hers.is_visible("Suggested: Thursday, March 4, 2027 at 11:00 AM")
    expect hers.texts(css(".visit button")) == ["Keep the planned time", "Change my suggestion"]

    hers.click("Keep the planned time: Tuesday, Mar 2 at 10:00 AM")
    kept = next_visit(maya)
    expect kept.plan == plan_at(1, 10) and kept.status == :confirmed and kept.suggestion is none
  })
}

// ## Once the planned time has passed

const planned_time_passed = "The planned time has passed"
const asked_badge = css(".cards .badge", text: "Asked for another time")

test "her suggestion outlasts the planned time, and her coach can still take it" with test_tabs {
  play(() => {
    Scene { maya, dana, id } = with_suggestion()
    seen = Seen.of(next_visit(maya))
    is_told_at_once = dana.open_tab("/employees").is_visible(asked_badge)
    wait(until_march(2, 12))
    if each(false, true) {
      kill()
      start([])
    }

    (hers, theirs) = (maya.open_tab("/visits"), dana.open_tab(each("/agenda", "/employees/{id}")))
    for tab in [hers, theirs] {
      expect tab.is_visible("Suggested: Thursday, March 4, 2027 at 11:00 AM")
      expect tab.is_visible(planned_time_passed) and not tab.is_visible("No visits are planned.")
    }

    expect is_told_at_once and dana.open_tab("/employees").is_visible(asked_badge)
    expect hers.texts(css(".visit button")) == ["Change my suggestion"]
    expect theirs.texts(css(".visit :is(button, .button)")) == ["Take this time", "Change"]
    expect maya.send(Server.visits.reply(seen, true)) fails e
      and e.message.contains(planned_time_passed)

    theirs.click("Take this time: Thursday, Mar 4 at 11:00 AM")
    hers.visit("/check-in")
    expect hers.texts(css(".visit .badge, .facts > *, .suggestion"))
      == ["You said this works", "Thursday, March 4, 2027", "11:00 AM to 12:00 PM", "Till"]
    expect not dana.open_tab("/employees").is_visible(asked_badge)
  })
}

test "she can still change her suggestion, and her coach can move the visit to a time that's to come"
    with test_tabs {
  play(() => {
    Scene { maya, dana, .. } = with_suggestion()
    wait(until_march(2, 12))
    hers = maya.open_tab("/visits")
    hers.click("Change my suggestion: Tuesday, Mar 2 at 10:00 AM")
    hers.type("Starts at", "09:00")
    hers.click("Send to my job coach")
    theirs = dana.open_tab("/agenda")
    expect theirs.is_visible("Suggested: Thursday, March 4, 2027 at 9:00 AM")

    theirs.click("Change: Tuesday, Mar 2 at 10:00 AM")
    theirs.type("What to expect (optional)", each("", "Gloves"))
    theirs.click("Save changes")
    expect theirs.is_visible("That time has already passed.")
    theirs.type("Day", "2027-03-10")
    theirs.click("Save changes")
    expect theirs.has_text(css("form"), "outside their shift hours")
    theirs.type("Day", "2027-03-09")
    theirs.click("Save changes")
    wait(4s)
    expect hers.texts(css(".visit .badge, .visit h3, .suggestion"))
      == ["Changed. Does this work?", "Tuesday, March 9, 2027"]
  })
}

test "it never hides her next visits, and is over once the suggested start has passed"
    with test_tabs {
  play(() => {
    Scene { maya, dana, id } = with_suggestion()
    for offset in [8, 10] { dana.send(Server.visits.add(id, plan_at(offset, 10))) }
    mark_and_share(maya, 1, [0], :needed_help)
    later: List<Text> = ["Tuesday, March 9, 2027", "Thursday, March 11, 2027"]
    wait(until_march(2, 12))
    hers = maya.open_tab("/check-in")
    expect hers.texts(css(".visit h3")) == later and hers.texts(css(".waiting a")) == ["2 visits"]
    hers.click("2 visits")
    expect hers.texts(css(".visit h3")) == ["Tuesday, March 2, 2027", later[0], later[1]]
    hers.close()

    wait(46h + 59m)
    theirs = dana.open_tab("/employees")
    expect theirs.is_visible(asked_badge)
    expect theirs.texts(css(".needs small")) == ["Visit on Tuesday, Mar 9"]
    taking = Server.suggestions.accept(Seen.of(next_visit(maya)))
    wait(2m)
    expect maya.open_tab("/visits").texts(css(".visit h3")) == later
    expect not theirs.is_visible(asked_badge)
    theirs.click("Visits")
    theirs.click("Earlier visits (1)")
    expect theirs.texts(css("details h3")) == ["Tuesday, March 2, 2027"]
    expect theirs.count(css("details button")) == 0 and not theirs.is_visible(planned_time_passed)
    expect dana.send(taking) fails e and e.message.contains("already over")
  })
}

test "past its planned time, a visit can't be canceled or replied to, even in a series"
    with test_tabs {
  play(() => {
    Scene { maya, dana, id } = on_shifts()
    _ = dana.send(Server.series.add(id, plan_at(1, 10), 2))
    suggest(maya, 3, 11)
    wait(until_march(2, 12))
    take_day_off(maya, 1)
    before = maya.send(Server.visits.mine())
    seen = Seen.of(next_visit(maya))
    for reply in [
      dana.post_call(Server.visits.cancel(seen)),
      dana.post_call(Server.series.cancel_from(seen)),
      maya.post_call(Server.visits.reply(seen, false)),
    ] {
      expect reply.status() == 400 and reply.contains(planned_time_passed)
    }

    expect maya.send(Server.series.confirm_all(Seen.of([next_visit(maya)]))) == 1
    expect maya.send(Server.visits.mine()) == before
    theirs = dana.open_tab("/agenda")
    expect theirs.texts(css(".visit button")) == ["Take this time", "Cancel"]
    expect not theirs.is_visible("Outside shift hours")
  })
}

test "past its planned time, a visit is over if she takes her time out, or her coach leaves"
    with test_tabs {
  play(() => {
    Scene { maya, dana, .. } = with_suggestion()
    wait(until_march(2, 12))
    hers = maya.open_tab("/visits")
    if each(true, false) {
      hers.click("Change my suggestion: Tuesday, Mar 2 at 10:00 AM")
      expect hers.is_visible("If you take out the day and the start, this visit will be over.")
      for field in ["Day", "Starts at"] { hers.type(field, "") }
      hers.click("Send to my job coach")
    } else {
      dismiss(maya, :coach)
      wait(4s)
    }

    expect hers.is_visible("No visits are planned.")
    expect dana.send(Server.visits.agenda()).all(it => it.is_over)
  })
}

type DaysAhead = Int where 0 <= it <= 3
type Answer = awaited | yes | words_alone | suggests(DaysAhead) | canceled
type Diary = List<(DaysAhead, Answer)> where 3 <= it.size <= 6

// Its times are in hours from the midnight that began March 1.
data PlainVisit { starts: Int, answer: Answer }

const suggested_hour = 20

fn PlainVisit.is_past(self, hour: Int) -> Bool { @starts < hour }

fn PlainVisit.is_listed(self, hour: Int) -> Bool {
  not @is_past(hour) or (@answer is :suggests(day) and 24 * day + suggested_hour > hour)
}

fn headings(planned: [PlainVisit]) -> List<Text> {
  planned.map(it => "{weekdays[it.starts / 24]}, March {it.starts / 24 + 1}, 2027")
}

// Each has an hour of its own, so that none overlap.
fn plan_diary(scene: Scene, diary: Diary) -> List<PlainVisit> {
  var planned = List<PlainVisit>()
  for at, (offset, answer) in diary {
    scene.dana.send(Server.visits.add(scene.id, plan_at(offset, 10 + at)))
    added = scene.maya.send(Server.visits.mine()).first_where(it => it.booking.number == at + 1)
    seen = Seen.of(added?.booking else panic("it was just planned"))
    match answer {
      :awaited => {}
      :yes => scene.maya.send(Server.visits.reply(seen, true))
      :words_alone => scene.maya.send(Server.suggestions.make(seen, none, none, "Too early"))
      :suggests(day) => {
        scene.maya.send(Server.suggestions.make(seen, nth_day(day), clock_at(suggested_hour), ""))
      }
      :canceled => scene.dana.send(Server.visits.cancel(seen))
    }

    planned.push(PlainVisit { starts: 24 * offset + 10 + at, answer })
  }

  planned.sorted_by(it => it.starts)
}

// It's half past `hour`.
fn check_screens(scene: Scene, planned: [PlainVisit], hour: Int) {
  listed = planned.filter(it => it.is_listed(hour))
  (hers, theirs) = (scene.maya.open_tab("/visits"), scene.dana.open_tab("/agenda"))
  for tab in [hers, theirs] {
    expect tab.texts(css("main > .tiles h3")) == headings(listed)
    expect tab.count(css(".badge", text: planned_time_passed))
      == listed.count(it => it.is_past(hour))
  }

  theirs.visit("/employees/{scene.id}")
  expect theirs.texts(css(".visit h3")) == headings(listed)
  theirs.visit("/employees")
  expect theirs.is_visible(asked_badge)
    == listed.any(it => it.answer is :words_alone | :suggests(_))

  hers.visit("/check-in")
  standing = planned.filter(it => not it.is_past(hour) and it.answer is not :canceled)
  expect hers.texts(css(".visit:not(.canceled) h3")) == headings(standing[..min(2, standing.size)])
  expect_top_line(
    hers,
    standing.count(it => it.answer is :awaited),
    listed.count(it => it.answer is :canceled),
  )
  hers.close()
  theirs.close()
}

test "as days pass, each screen lists the visits whose planned or suggested time is still to come" (
  diary: Diary,
) with test_tabs {
  set_time_limit(5m)
  play(() => {
    scene = coached()
    planned = plan_diary(scene, diary)
    wait(3h + 30m)
    for hour in [12, 28, 44, 60, 76, 92] {
      check_screens(scene, planned, hour)
      wait(16h)
    }
  })
}
