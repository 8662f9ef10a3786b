import test_tabs { css }
import server/scenarios { wait }
import ./helpers { add_note, add_task, chosen_marks, entry_on, joined, mark_days, nth_day }
import ./main { play }
import ./task_list

with scenarios

test "she marks a task, adds a note, corrects the mark and clears it" with test_tabs {
  play(() => {
    maya = joined("maya")
    tab = maya.open_tab("/")
    expect tab.is_visible("Add my first task")
    _ = (add_task(maya, "Till"), add_task(maya, "Bins"))
    tab.reload()
    tab.click("Bins: Needed help")
    tab.click("Add a note: Bins")
    tab.type("Note", "The lid was stuck")
    tab.click("Save note")
    tab.click("Bins: Fine with a reminder")
    expect tab.texts(chosen_marks) == ["Fine with a reminder"]
    expect tab.name_of(chosen_marks) == "Bins: Fine with a reminder"
    expect tab.is_visible("The lid was stuck") and tab.is_visible("1 of 2 tasks marked and saved.")

    tab.click("Clear: Bins")
    tab.click("Keep")
    expect tab.count(chosen_marks) == 1
    tab.click("Clear: Bins")
    tab.click("Clear")
    expect tab.is_visible("0 of 2 tasks marked and saved.")
  })
}

test "she fills in a day that has passed, and the week shows which days she marked" with test_tabs {
  play(() => {
    maya = joined("maya")
    (till, bins) = (add_task(maya, "Till"), add_task(maya, "Bins"))
    mark_days(maya, till, [-3, -5])
    mark_days(maya, bins, [-3])
    tab = maya.open_tab("/check-in")
    expect tab.count(css("a.day")) == 1 and not tab.is_visible("The week after")
    tab.click("The week before")
    expect tab.is_visible("Sunday, February 28, 2027")
      and tab.is_visible("Friday, Feb 26, 2 marked")
    tab.click("Saturday, Feb 27, 0 marked")
    tab.click("Till: Needed help")
    expect tab.texts(css(".day:has(.filled) b")) == ["24", "26", "27"]
    tab.click("The week after")
    expect tab.is_visible("How did today go?") and tab.count(chosen_marks) == 0
  })
}

test "today is the day in her own time zone, and she can't mark a later one" {
  play(() => {
    (maya, kai) = (joined("maya"), joined("kai", time_zone: "Pacific/Honolulu"))
    expect mark_days(maya, add_task(maya, "Till"), [1]) fails e and e.message.contains("come yet")
    till = add_task(kai, "Till")
    expect kai.send(Server.check_in.on_day(none)).today == nth_day(-1)
    expect mark_days(kai, till, [0]) fails e and e.kind is :invalid
    wait(1h)
    mark_days(kai, till, [0])
  })
}

test "the calendar's first day can be shown" {
  play(() => {
    first = Date { year: 0, month: 1, day: 1 }
    expect joined("maya").send(Server.check_in.on_day(first)).week.size == 2
  })
}

test "a task that's put away takes no new entries, and keeps its old ones" {
  play(() => {
    maya = joined("maya")
    till = add_task(maya, "Till")
    mark_days(maya, till, [-1])
    maya.send(Server.task_list.set_active(till, false))
    expect maya.send(Server.check_in.on_day(none)).lines.is_empty()
    expect mark_days(maya, till, [0]) fails e and e.message.contains("put that task away")
    expect mark_days(maya, till + 1, [0]) fails e and e.kind is :not_found
    expect entry_on(maya, till, -1).mark == :fine_alone
  })
}

test "a screen that's out of date can't clear a note that it hasn't shown" {
  play(() => {
    maya = joined("maya")
    till = add_task(maya, "Till")
    mark_days(maya, till, [0])
    seen = entry_on(maya, till, 0)
    add_note(maya, till, 0, "From my phone")
    expect maya.send(Server.check_in.clear(Seen.of(seen))) fails e and e.code == "changed_elsewhere"
  })
}
