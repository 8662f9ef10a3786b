import calls { Edit, Seen }
import test_tabs { BrowserTab, css }
import server/scenarios { TestClient, kill, start, wait }
import ../share/schedules
import ./helpers {
  add_task, add_to_team, box_for, coached, dismiss, five_days, joined, mark_days, mayas_week,
  next_visit, nth_day, on_shifts, plan_at, Scene, set_profile, shift, supervisor_of, take_day_off,
}
import ./main { play }
import ./offers
import ./visit_plan { Plan }
import ./visits

with scenarios

test "her shifts are kept, and are shown to her coach of the time and nobody else" {
  play(() => {
    Scene { maya, dana, id } = on_shifts()
    (sam, noor) = (supervisor_of(maya), joined("noor", :coach))
    take_day_off(maya, 1)
    maya.send(Server.shifts.set_date(nth_day(2), [shift(14, 18)]))
    maya.send(Server.shifts.undo_date(nth_day(1)))
    kill()
    start([])

    var expected = Schedule { usual: mayas_week() }
    expected.dates[nth_day(2)] = [shift(14, 18)]
    expect maya.send(Server.shifts.mine()).schedule == expected
    expect dana.send(Server.shifts.of_client(id)) == expected
    dismiss(maya, :coach)
    _ = add_to_team(maya, :coach, "noor", noor)
    expect noor.send(Server.shifts.of_client(id)) == expected
    for outsider in [dana, sam] {
      expect outsider.send(Server.shifts.of_client(id)) fails e and e.kind is :not_found
    }
  })
}

// The types rule these out, so they have to be sent as text.
test "a shift that ends when it starts is refused, and so is a third on one day" {
  play(() => {
    leo = joined("leo")
    (one, empty) = (`{"starts":"09:00","ends":"10:00"}`, `{"starts":"09:00","ends":"09:00"}`)
    tries: List<(Text, Int)> = [
      ("[{empty}]", 400),
      ("[{one},{one},{one}]", 400),
      ("[{one},{one}]", 200),
    ]
    for (shifts, status) in tries {
      dated: Text = "\{\"day\":\"2027-03-04\",\"shifts\":{shifts}}"
      expect leo.post("/_calls/shifts/set_date", dated).status() == status
      rest = "[],[],[],[],[],[]"
      week: Text = "\{\"edited\":\{\"was\":[[],{rest}],\"now\":[{shifts},{rest}]}}"
      expect leo.post("/_calls/shifts/set_week", week).status() == status
    }
  })
}

test "she can set a date from her today to 366 days ahead" {
  play(() => {
    maya = joined("maya")
    for offset in [0, 366] { take_day_off(maya, offset) }
    for offset in [-1, 367] {
      expect take_day_off(maya, offset) fails e and e.message.contains("366 days")
    }

    // It's 09:00, so this makes it yesterday for her.
    set_profile(maya, day_ends_at: 10)
    take_day_off(maya, -1)
    expect take_day_off(maya, 366) fails _
    maya.send(Server.shifts.undo_date(nth_day(366)))
    set_profile(maya, day_ends_at: 0)
    expect maya.send(Server.shifts.undo_date(nth_day(-1))) fails e and e.message.contains("passed")
    wait(24h)
    expect maya.send(Server.shifts.mine()).schedule.dates.keys() == [nth_day(0)]
  })
}

test "an entry on a day off counts toward her run" {
  play(() => {
    Scene { maya, .. } = on_shifts()
    take_day_off(maya, 0)
    mark_days(maya, 1, five_days)
    expect maya.send(Server.offers.open()).size == 1
  })
}

// ## Visits

fn can_plan(coach: TestClient, id: Str, plan: Plan) -> Bool {
  coach.send(Server.visits.add(id, plan)) catch e {
    expect e.message.contains("outside their shift hours")
    return false
  }

  true
}

test "a visit that's planned or changed has to lie within one shift" {
  play(() => {
    Scene { maya, dana, id } = on_shifts()
    for plan in [
      plan_at(1, 12, 1), plan_at(1, 8, 59), plan_at(2, 10), plan_at(7, 1, 1), plan_at(6, 0, 30),
    ] {
      expect not can_plan(dana, id, plan)
    }

    for plan in [plan_at(1, 12), plan_at(1, 9), plan_at(7, 0, 30), plan_at(6, 23, 30)] {
      expect can_plan(dana, id, plan)
    }

    moving = Server.visits.change(id, 1, Edit.of(plan_at(1, 12), plan_at(1, 12, 1)))
    expect dana.send(moving) fails e and e.message.contains("outside their shift hours")
    maya.send(Server.shifts.set_date(nth_day(3), [shift(14, 16), shift(16, 18)]))
    expect [plan_at(3, 10), plan_at(3, 15, 30), plan_at(3, 16)].map(it => can_plan(dana, id, it))
      == [false, false, true]
  })
}

test "with no usual week, only the dates that he has set rule a visit out" {
  play(() => {
    (leo, dana) = (joined("leo"), joined("dana", :coach))
    (_, id) = (add_task(leo, "Till"), add_to_team(leo, :coach, "dana", dana))
    take_day_off(leo, 2)
    leo.send(Server.shifts.set_date(nth_day(3), [shift(14, 18)]))
    for plan in [plan_at(2, 0), plan_at(2, 14), plan_at(3, 10)] {
      expect not can_plan(dana, id, plan)
    }

    for plan in [plan_at(1, 19), plan_at(1, 23, 30), plan_at(3, 14)] {
      expect can_plan(dana, id, plan)
    }
  })
}

// ## Through the page

test "a day off marks a visit as outside shift hours for both, until she undoes it" with test_tabs {
  play(() => {
    Scene { maya, dana, id } = on_shifts()
    theirs = dana.open_tab("/employees/{id}/new-visit")
    expect theirs.count(css("#shifts li")) == 3
    expect theirs.is_visible("Shifts on Tuesday, Mar 2: 9:00 AM to 1:00 PM.")
    theirs.type("Day", "2027-03-08")
    expect theirs.is_visible(
      "Shifts on Monday, Mar 8: Day off. From the day before: 10:00 PM to 2:00 AM the next day."
    )
    theirs.type("Starts at", "00:30")
    theirs.click(box_for(1))
    theirs.click("Plan this visit")

    planned = next_visit(maya)
    take_day_off(maya, 7)
    hers = maya.open_tab("/check-in")
    expect not hers.is_visible("Outside shift hours")
    take_day_off(maya, 6)
    wait(4s)
    expect hers.is_visible("Outside shift hours") and theirs.is_visible("Outside shift hours")
    yes = "That works: Monday, Mar 8 at 12:30 AM"
    expect next_visit(maya) == planned and not hers.is_visible(yes)
    expect maya.send(Server.visits.reply(Seen.of(planned), true)) fails e
      and e.message.contains("outside your shift hours")

    maya.send(Server.shifts.undo_date(nth_day(6)))
    wait(4s)
    hers.click(yes)
    expect next_visit(maya).status == :confirmed and not theirs.is_visible("Outside shift hours")

    // Her yes stands, and the words go once the visit is off.
    take_day_off(maya, 6)
    expect next_visit(maya).status == :confirmed
    dana.send(Server.visits.cancel(Seen.of(next_visit(maya))))
    expect not maya.send(Server.visits.mine())[0].is_outside_shifts
  })
}

test "a visit that she can't say yes to needs another time, until it fits again" with test_tabs {
  play(() => {
    Scene { maya, dana, id } = on_shifts()
    dana.send(Server.visits.add(id, plan_at(8, 10)))
    is_changed = each(false, true)
    if is_changed {
      _ = dana.send(Server.visits.change(id, 1, Edit.of(plan_at(8, 10), plan_at(8, 11))))
    }

    take_day_off(maya, 8)
    (hers, theirs) = (maya.open_tab(each("/check-in", "/visits")), dana.open_tab("/agenda"))
    expect hers.texts(css(".visit .badge")) == ["Needs another time", "Outside shift hours"]
    expect theirs.texts(css(".visit .badge")) == ["Waiting for a reply", "Outside shift hours"]

    maya.send(Server.shifts.undo_date(nth_day(8)))
    wait(4s)
    question = if is_changed { "Changed. Does this work?" } else { "Does this time work?" }
    expect hers.texts(css(".visit .badge")) == [question]

    // One that she has answered still shows her answer.
    suits_her = each(true, false)
    maya.send(Server.visits.reply(Seen.of(next_visit(maya)), suits_her))
    take_day_off(maya, 8)
    wait(4s)
    answer = if suits_her { "You said this works" } else { "You asked for another time" }
    expect hers.texts(css(".visit .badge")) == [answer, "Outside shift hours"]
  })
}

fn add_shift(tab: BrowserTab, day_name: Str, number: Int, starts: Str, ends: Str) {
  tab.click("Add a shift: {day_name}")
  tab.type("Starts: {day_name}, shift {number}", starts)
  tab.type("Ends: {day_name}, shift {number}", ends)
}

test "she lists her usual week, and her coach reads it" with test_tabs {
  play(() => {
    Scene { maya, dana, id } = coached()
    (hers, theirs) = (maya.open_tab("/visits"), dana.open_tab("/employees/{id}"))
    expect theirs.is_visible("They haven't listed a usual week.")
    hers.click("My shifts")
    add_shift(hers, "Tuesday", 1, "15:00", "17:30")
    add_shift(hers, "Tuesday", 2, "09:00", "09:00")
    expect not hers.is_visible("Add a shift: Tuesday")
    add_shift(hers, "Sunday", 1, "22:00", "02:00")
    hers.click("Save my usual week")
    expect hers.has_text(css("main"), "A shift can't end at the time that it starts.")
    hers.type("Ends: Tuesday, shift 2", "13:00")
    hers.click("Save my usual week")
    wait(4s)
    expect theirs.texts(css("#shifts li")) == [
      "Tuesdays 9:00 AM to 1:00 PM, and 3:00 PM to 5:30 PM",
      "Sundays 10:00 PM to 2:00 AM the next day",
    ]

    hers.reload()
    hers.click("Remove: Tuesday, shift 1")
    hers.click("Save my usual week")
    expect maya.send(Server.shifts.mine()).schedule.usual[1] == [shift(9, 13)]
  })
}

test "she makes one date a day off, gives another a shift, and undoes the first" with test_tabs {
  play(() => {
    Scene { maya, dana, id } = coached()
    tab = maya.open_tab("/visits/shifts")
    tab.type("Date", "2027-03-04")
    add_shift(tab, "That date", 1, "14:00", "18:00")
    tab.click("Save these shifts")
    tab.type("Date", "2027-03-03")
    tab.click("Make it a day off")
    expect dana.open_tab("/employees/{id}").texts(css("#shifts li"))
      == ["Wednesday, March 3, 2027 Day off", "Thursday, March 4, 2027 2:00 PM to 6:00 PM"]
    tab.click("Undo: Wednesday, March 3, 2027")
    expect tab.texts(css("#set-dates li > div")) == ["Thursday, March 4, 2027 2:00 PM to 6:00 PM"]
  })
}
