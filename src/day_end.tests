// Which day is today for her, and what becomes of her check-in when that changes.
import test_tabs { css }
import time
import server/scenarios { wait }
import ../share/marks { Mark }
import ./check_in
import ./coaching
import ./helpers {
  add_task, answer_offer, coached, entry_on, joined, mark_and_share, mark_days, marks_by_day,
  nth_day, plan_at, Scene, set_profile,
}
import ./main { play }
import ./offers
import ./state
import ./task_list
import ./visits

with scenarios

// ## A screen that's left open overnight

test "a check-in that was left open overnight doesn't replace yesterday's mark" with test_tabs {
  play(() => {
    maya = joined("maya")
    till = add_task(maya, "Till")
    tab = maya.open_tab("/check-in")
    tab.click("Till: Needed help")
    tab.hide()
    wait(24h)
    tab.set_network(:offline)
    tab.show()
    expect tab.is_visible("How did today go?")
    tab.click("Till: Fine alone")
    tab.set_network(:ok)
    wait(10s)
    expect entry_on(maya, till, 0).mark == :needed_help
    expect tab.has_text(css("body"), "The day has changed")
  })
}

test "a press is saved for the day that the heading speaks of, or she's told that it wasn't"
    with test_tabs {
  set_time_limit(5m)
  play(() => {
    maya = joined("maya")
    mark_days(maya, add_task(maya, "Till"), each([-1][..], [-1, 0][..]), :needed_help)
    (shown, days_away) = (each(-1, 0), each(0, 1))
    tab = maya.open_tab("/check-in?day={nth_day(shown)}")
    tab.hide()
    wait(15h * days_away)  // That's just past midnight.
    tab.set_network(each(:ok, :offline))
    tab.show()

    meant = nth_day(if tab.is_visible("How did today go?") { days_away } else { shown })
    before = marks_by_day(maya)
    tab.click("Till: Fine alone")
    tab.set_network(:ok)
    wait(10s)
    after = marks_by_day(maya)
    expect after.filter(it => it.0 != meant) == before.filter(it => it.0 != meant)
    is_refused = tab.has_text(css("body"), "The day has changed")
    expect after.has((meant, :fine_alone)) != is_refused
    expect not is_refused or meant != nth_day(shown)
  })
}

// ## The hour at which her day ends

test "a shift that ends after midnight has one entry" with test_tabs {
  play(() => {
    Scene { maya, dana, id } = coached()
    tab = maya.open_tab("/account")
    tab.type("My day ends at", "4")
    tab.click("Save profile")
    dana.send(Server.visits.add(id, plan_at(0, 22)))
    tab.hide()
    wait(14h + 50m)
    tab.show()
    tab.visit("/check-in")
    tab.click("Till: Fine alone")
    wait(40m)
    expect tab.texts(css("hgroup > *")) == ["How did today go?", "Monday, March 1, 2027"]
    tab.click("Till: Needed help")
    expect marks_by_day(maya) == [(nth_day(0), Mark.needed_help)]
    expect tab.count(css(".visit")) == 0 and dana.send(Server.visits.agenda())[0].is_over
  })
}

test "she chooses any whole hour from midnight to noon, and it moves no entry" with test_tabs {
  play(() => {
    Scene { maya, dana, .. } = coached()
    mark_days(maya, 1, [-1, 0])
    tab = maya.open_tab("/account")
    hours = tab.texts(css("option"))
    expect hours.size == 13 and [hours[0], hours[4], hours[12]] == ["Midnight", "4:00 AM", "Noon"]
    expect tab.value("My day ends at") == "0"
    tab.type("My day ends at", "12")
    tab.click("Save profile")
    expect maya.send(Server.check_in.on_day(none)).today == nth_day(-1)
    expect marks_by_day(maya).map(it => it.0) == [nth_day(-1), nth_day(0)]
    expect not dana.open_tab("/account").is_visible("My day ends at")
  })
}

test "her day ends by her own clock, on the nights when that changes too" {
  maya = state.Person {
    name: "maya",
    email: "",
    role: :employee,
    time_zone: "America/New_York",
    day_ends_at: 4,
  }

  for (ends, day) in [("2027-03-14T08:00:00Z", 14), ("2027-11-07T09:00:00Z", 7)] {
    moment = time.parse(ends) else panic("that's a time")
    expect maya.today(moment - 1s).day == day - 1 and maya.today(moment).day == day
  }
}

test "until her day ends, her decisions and her coach's 14 days go by the day before, and visits don't"
    with test_tabs {
  play(() => {
    Scene { maya, dana, id } = coached()
    set_profile(maya, day_ends_at: 12)
    mark_and_share(maya, 1, [-14], :needed_help)
    expect dana.send(Server.coaching.one_client(id)).tasks[0].recent.days[0] == :needed_help

    post = add_task(maya, "Post", :nearby)
    maya.send(Server.offers.choose_more(post, :alongside))
    mark_days(maya, post, [-1])
    expect maya.send(Server.offers.past_decisions(post))[0].day == nth_day(-1)
    expect maya.send(Server.task_list.one(post)).run == 1

    expect dana.open_tab("/employees/{id}/new-visit").value("Day") == "2027-03-02"
    expect dana.send(Server.visits.add(id, plan_at(0, 8))) fails e and e.message.contains("passed")
  })
}

// ## An entry that's later than today

test "after she moves her time zone west, she can open, correct and clear the entry that's now tomorrow's"
    with test_tabs {
  play(() => {
    Scene { maya, .. } = coached()
    for number in [1, 3] { mark_days(maya, number, [0]) }
    set_profile(maya, time_zone: "Pacific/Honolulu")
    tab = maya.open_tab("/history")
    tab.click(css("tbody tr:first-child a"))
    expect tab.texts(css(".cards h2")) == ["Till", "Mail"]
    tab.click("Clear: Mail")
    expect tab.has_text(css("main"), "This day hasn't come yet by your settings.")
    tab.click("Till: Needed help")
    expect marks_by_day(maya) == [(nth_day(0), Mark.needed_help)]
    tab.click("Clear: Till")
    expect marks_by_day(maya).is_empty() and tab.is_visible("How did today go?")
    expect mark_days(maya, 1, [0]) fails e and e.message.contains("come yet")
  })
}

test "moving her hour back a day leaves that day's entry in reach, and out of her next run"
    with test_tabs {
  play(() => {
    Scene { maya, .. } = coached()
    wait(16h)
    mark_days(maya, 1, [-3, -2, -1, 0, 1])
    answer_offer(maya, true)
    set_profile(maya, day_ends_at: 4)
    tab = maya.open_tab("/check-in")
    expect tab.texts(css("hgroup > *")) == ["How did today go?", "Monday, March 1, 2027"]
    tab.click("Tuesday, Mar 2, 1 marked")
    for title in ["Needed help", "Fine alone"] {
      tab.click("Till: {title}")
      expect entry_on(maya, 1, 1).mark.title == title
    }

    expect mark_days(maya, 2, [1]) fails e and e.message.contains("come yet")
    expect maya.send(Server.task_list.one(1)).run == 0
    wait(27h)
    mark_days(maya, 1, [2])
    expect maya.send(Server.task_list.one(1)).run == 1
  })
}
