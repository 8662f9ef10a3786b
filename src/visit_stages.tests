// What each screen shows of a visit, and what each person can do with it, as time passes.
import calls { Edit, Seen }
import test_tabs { css }
import server/backend
import server/private_rows { Private }
import server/scenarios { wait }
import ./helpers {
  cancel_visit, clock_at, dismiss, mark_and_share, next_visit, nth_day, on_shifts, plan_at, Scene,
  small_state, suggest, until_march,
}
import ./main { play }
import ./state { State, Visit }
import ./suggestions
import ./visit_plan { Plan, Slot, Suggestion }
import ./visits

with scenarios

test "a visit that's under way can be confirmed or left as it is, but not reworded" with test_tabs {
  play(() => {
    Scene { maya, dana, id } = on_shifts()
    dana.send(Server.visits.add(id, plan_at(1, 10)))
    wait(until_march(2, 10) + 30m)
    hers = maya.open_tab("/check-in")
    expect hers.texts(css(".waiting > *")) == ["For you:", "1 visit"]
    hers.click("That works: Tuesday, Mar 2 at 10:00 AM")

    theirs = dana.open_tab("/agenda")
    expect theirs.texts(css(".visit :is(.badge, button, .button)"))
      == ["Confirmed", "Change", "Cancel"]
    theirs.click("Change: Tuesday, Mar 2 at 10:00 AM")
    theirs.click("Save changes")
    expect theirs.address() == "/employees/{id}" and next_visit(maya).status == :confirmed
    theirs.click("Change: Tuesday, Mar 2 at 10:00 AM")
    theirs.type("What to expect (optional)", "Running late")
    theirs.click("Save changes")
    expect theirs.is_visible("That time has already passed.")

    expect hers.texts(css(".visit .badge")) == ["You said this works"]
    wait(31m)
    expect hers.count(css(".visit")) == 0
  })
}

test "a visit outlasts an earlier time that she suggested, and she can keep the planned one"
    with test_tabs {
  play(() => {
    Scene { maya, dana, id } = on_shifts()
    dana.send(Server.visits.add(id, plan_at(8, 10)))
    suggest(maya, 3, 11)
    wait(until_march(5, 12))
    (hers, theirs) = (maya.open_tab("/check-in"), dana.open_tab("/agenda"))
    expect hers.texts(css(".visit .badge")) == ["You asked for another time"]
    expect hers.texts(css(".waiting")) == ["Nothing is waiting for you."]
    theirs.click("Take this time: Thursday, Mar 4 at 11:00 AM")
    expect theirs.is_visible("That time has already passed.")

    hers.click("Keep the planned time: Tuesday, Mar 9 at 10:00 AM")
    kept = next_visit(maya)
    expect kept.plan == plan_at(8, 10) and kept.status == :confirmed and kept.suggestion is none
  })
}

test "her coach's earlier visits are newest first, with no buttons and none that was canceled"
    with test_tabs {
  play(() => {
    Scene { maya, dana, id } = on_shifts()
    for plan in [plan_at(1, 9), plan_at(1, 11), plan_at(3, 10)] {
      dana.send(Server.visits.add(id, plan))
    }

    maya.send(Server.visits.reply(Seen.of(next_visit(maya)), true))
    cancel_visit(dana, 2)
    wait(until_march(5, 12))
    (hers, theirs) = (maya.open_tab("/visits"), dana.open_tab("/agenda"))
    for tab in [hers, theirs] { expect tab.is_visible("No visits are planned.") }
    theirs.click("Earlier visits (2)")
    expect theirs.texts(css("details :is(.badge, h3)"))
      == ["Waiting for a reply", "Thursday, March 4, 2027", "Confirmed", "Tuesday, March 2, 2027"]
    expect theirs.count(css("details :is(button, .button)")) == 0
  })
}

test "a visit that only her suggestion kept open shows under its task, and ends when her coach goes"
    with test_tabs {
  play(() => {
    Scene { maya, dana, id } = on_shifts()
    for number in [1, 2] { mark_and_share(maya, number, [0], :needed_help) }
    dana.send(Server.visits.add(id, plan_at(1, 10)))
    suggest(maya, 3, 11)
    dana.send(Server.visits.add(id, Plan { ..plan_at(8, 10), task_numbers: [2] }))
    wait(until_march(2, 12))
    expect dana.open_tab("/employees").texts(css(".needs li > div"))
      == ["Till Asked for another time", "Bins Visit on Tuesday, Mar 9"]

    dismiss(maya, :coach)
    hers = maya.open_tab("/check-in")
    expect hers.texts(css(".waiting > *")) == ["For you:", "1 canceled"]
    hers.visit("/visits")
    expect hers.texts(css(".visit :is(.badge, h3)")) == ["Canceled", "Tuesday, March 9, 2027"]
  })
}

// ## Each call in each stage
// These call the mutations on a State, since a scene can't stop the clock at an exact moment.

type Call = reply | suggest | clear_away | change | take_suggestion | cancel

const suggested = Slot { day: nth_day(3), starts: clock_at(11) }
const planned_end = nth_day(1).at(clock_at(11))
const suggested_start = nth_day(3).at(clock_at(11))

// Dana planned March 2 from 10:00 to 11:00. Maya has suggested March 4 at 11:00, unless it's
// canceled.
fn with_visit(is_canceled: Bool) -> State {
  var db = small_state()
  visit = Visit {
    term: 2,
    plan: plan_at(1, 10),
    status: if is_canceled { :canceled } else { :other_time_wanted },
    suggestion: if is_canceled { none } else { Suggestion { slot: suggested, words: "" } },
  }

  db.visits.insert(("maya", 1), Private("maya", visit))
  db
}

// Returns "saved", or the refusal. A stale screen shows another message than the visit has.
fn outcome(before: State, clock: Moment, call: Call, is_stale: Bool) -> Text {
  (maya, dana, now) = (backend.fake_user("maya"), backend.fake_user("dana"), backend.Now(clock))
  var db = copy before
  var shown = copy visits.agenda(dana, db, now)[0].booking
  if is_stale { shown.plan.message = "Gloves" }
  (seen, moving) = (Seen.of(shown), Edit.of(shown.plan, plan_at(8, 10)))
  {
    match call {
      :reply => visits.reply(maya, edit db, now, seen, true)
      :suggest => suggestions.make(maya, edit db, now, seen, nth_day(8), clock_at(10), "")
      :clear_away => visits.clear_away(maya, edit db, now, [1])
      :change => _ = visits.change(dana, edit db, now, "maya", 1, moving)
      :take_suggestion => suggestions.accept(dana, edit db, now, seen)
      :cancel => visits.cancel(dana, edit db, now, seen)
    }
  } catch calls.CallError(refusal) {
    return if refusal.code == "changed_elsewhere" { "stale" } else { refusal.message }
  }

  "saved"
}

// Her coach's list has these two flags for it.
fn flags(db: State, clock: Moment) -> (Bool, Bool) {
  shown = copy visits.agenda(backend.fake_user("dana"), db, backend.Now(clock))[0]
  (shown.is_past_planned_time, shown.is_over)
}

const not_canceled = "That visit hasn't been canceled, so it can't be cleared away."

test "until its planned end, a visit takes every call but clearing it away" {
  (db, clock) = (with_visit(false), planned_end - 1ms)
  expect flags(db, clock) == (false, false)
  for call in Call.all {
    expect outcome(db, clock, call, false)
      == if call is :clear_away { not_canceled } else { "saved" }
    expect outcome(db, clock, call, true)
      == if call is :clear_away { not_canceled } else { "stale" }
  }
}

test "from its planned end through her suggested start, a visit can only be moved" {
  (db, clock) = (with_visit(false), each(planned_end, suggested_start))
  expect flags(db, clock) == (true, false)
  for call in Call.all {
    expect outcome(db, clock, call, false) == match call {
      :suggest | :change | :take_suggestion => "saved"
      :reply | :cancel => "The planned time has passed, so that visit can only be moved."
      :clear_away => not_canceled
    }

    expect outcome(db, clock, call, true)
      == if call is :clear_away { not_canceled } else { "stale" }
  }
}

test "after her suggested start, every screen is told that the visit is over" {
  (db, clock, is_stale) = (with_visit(false), suggested_start + 1ms, each(false, true))
  expect flags(db, clock) == (true, true)
  for call in Call.all {
    expect outcome(db, clock, call, is_stale)
      == if call is :clear_away { not_canceled } else { "That visit is already over." }
  }
}

test "a canceled visit can only be cleared away, before its planned end or after" {
  (db, is_past, is_stale) = (with_visit(true), each(false, true), each(false, true))
  clock = if is_past { planned_end } else { planned_end - 1ms }
  expect flags(db, clock) == (is_past, is_past)
  for call in Call.all {
    expect outcome(db, clock, call, is_stale)
      == if call is :clear_away { "saved" } else { "That visit has been canceled." }
  }
}
