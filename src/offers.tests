import tasks
import test_tabs { css }
import server/scenarios { TestClient, wait }
import ./check_in
import ./helpers {
  add_task, answer_offer, coached, entry_on, five_days, joined, mark_days, Scene, supervisor_of,
}
import ./main { play }
import ./task_list

with scenarios

fn support_of(employee: TestClient, number: Int) -> Support {
  employee.send(Server.task_list.one(number)).support
}

fn offered(employee: TestClient) -> List<Support> {
  employee.send(Server.offers.open()).map(offer => offer.to)
}

test "the fifth entry brings an offer for that task alone, whatever days lie between" {
  play(() => {
    maya = joined("maya")
    (till, bins) = (add_task(maya, "Till"), add_task(maya, "Bins", :nearby))
    mark_days(maya, till, [-9, -3], :needed_help)
    mark_days(maya, bins, [-1, -40, -7, -8])
    expect offered(maya).is_empty()
    mark_days(maya, bins, [-2])
    expect offered(maya) == [Support.reminders] and support_of(maya, bins) == :nearby
    answer_offer(maya, true)
    expect support_of(maya, bins) == :reminders and support_of(maya, till) == :alongside
  })
}

test "an offer closes if a harder day is added, even to the middle of the run" {
  play(() => {
    maya = joined("maya")
    till = add_task(maya, "Till")
    mark_days(maya, till, [-6, -5, -3, -2, -1])
    seen = Seen.of(maya.send(Server.offers.open())[0])
    day = each(-4, -2, 0)
    mark_days(maya, till, [day], :with_reminder)
    expect maya.send(Server.offers.answer(seen, true)) fails e and e.message.contains("no longer")
    expect support_of(maya, till) == :alongside
  })
}

test "after either answer, only five new entries bring another offer" {
  play(() => {
    (maya, accepts) = (joined("maya"), each(true, false))
    till = add_task(maya, "Till")
    mark_days(maya, till, five_days)
    first_offer = Seen.of(maya.send(Server.offers.open())[0])
    answer_offer(maya, accepts)

    // Neither filling in older days nor marking today afresh counts.
    maya.send(Server.check_in.clear(Seen.of(entry_on(maya, till, 0))))
    mark_days(maya, till, [-9, -8, -7, -6, -5, 0])
    wait(120h)
    mark_days(maya, till, [1, 2, 3, 4])
    expect offered(maya).is_empty()
    mark_days(maya, till, [5])
    expect offered(maya) == [if accepts { Support.reminders } else { Support.nearby }]
    expect maya.send(Server.offers.answer(first_offer, true)) fails e
      and e.code == "changed_elsewhere"
  })
}

test "a day that earned one offer doesn't count again after a second decision" {
  play(() => {
    maya = joined("maya")
    till = add_task(maya, "Till")
    mark_days(maya, till, five_days)
    answer_offer(maya, true)
    maya.send(Server.check_in.clear(Seen.of(entry_on(maya, till, 0))))
    maya.send(Server.offers.choose_more(till, :alongside))
    wait(120h)
    mark_days(maya, till, [0, 1, 2, 3, 4])
    expect offered(maya).is_empty()
    mark_days(maya, till, [5])
    expect offered(maya) == [Support.nearby]
  })
}

test "there's no offer for a task that's independent or put away" {
  play(() => {
    maya = joined("maya")
    (till, bins) = (add_task(maya, "Till", :independent), add_task(maya, "Bins"))
    for number in [till, bins] { mark_days(maya, number, five_days) }
    maya.send(Server.task_list.set_active(bins, false))
    expect offered(maya).is_empty()
  })
}

test "she can choose more support at any time, but not less" {
  play(() => {
    maya = joined("maya")
    till = add_task(maya, "Till", :reminders)
    mark_days(maya, till, five_days)
    not_more = each(Support.reminders, Support.independent)
    expect maya.send(Server.offers.choose_more(till, not_more)) fails e and e.kind is :invalid
    maya.send(Server.offers.choose_more(till, :alongside))
    expect support_of(maya, till) == :alongside and offered(maya).is_empty()
  })
}

test "of several answers that are sent at once, only one counts" {
  play(() => {
    simulate(only: [], () => {
      maya = joined("maya")
      till = add_task(maya, "Till")
      mark_days(maya, till, five_days)
      seen = Seen.of(maya.send(Server.offers.open())[0])
      replies = tasks.map_index(3, i => maya.post_call(Server.offers.answer(seen, i > 0)))
      expect replies.count(reply => reply.status() == 200) == 1
      expected: Support = if replies[0].status() == 200 { :alongside } else { :nearby }
      expect support_of(maya, till) == expected
    })
  })
}

test "an answer that's sent again after a crash is one step, and not two" {
  play(() => {
    maya = joined("maya")
    till = add_task(maya, "Till")
    mark_days(maya, till, five_days)
    accepting = Server.offers.answer(Seen.of(maya.send(Server.offers.open())[0]), true)
    same_call = maya.with_header("idempotency-key", "k1")
    _ = simulate(() => same_call.post_call(accepting))
    same_call.send(accepting)
    expect support_of(maya, till) == :nearby
    expect maya.send(Server.offers.past_decisions(till)).size == 1
  })
}

test "her coach and her supervisor can't answer her offer, even knowing all of it" {
  play(() => {
    Scene { maya, dana, .. } = coached()
    sam = supervisor_of(maya)
    mark_days(maya, 1, five_days)
    answering = Server.offers.answer(Seen.of(maya.send(Server.offers.open())[0]), each(true, false))
    for caller in [dana, sam] {
      expect caller.send(answering) fails e and e.kind is :forbidden
    }

    expect joined("leo").send(answering) fails e and e.kind is :not_found
    expect offered(maya) == [Support.nearby]
  })
}

// ## Through the page

test "her fifth mark brings an offer, which she accepts and later takes back" with test_tabs {
  play(() => {
    maya = joined("maya")
    till = add_task(maya, "Till")
    mark_days(maya, till, [-7, -5, -4, -3])
    tab = maya.open_tab("/check-in")
    expect tab.count(css(".offer")) == 0
    tab.click("Till: Fine alone")
    expect tab.texts(css(".offer .support-level")) == ["Coach alongside", "Coach nearby"]
    tab.click("Yes, less support for Till")
    expect tab.is_visible("Your support for Till is now: Coach nearby.")
    expect tab.count(css(".offer")) == 0

    tab.visit("/tasks/{till}")
    expect tab.texts(css(".ladder [aria-current] .support-level")) == ["Coach nearby"]
    expect tab.is_visible("0 of 5 fine alone in a row")
    tab.click("I want more support")
    expect tab.count(css(".options input")) == 1
    tab.click(css("input[value=alongside]"))
    tab.click("Change my support")
    expect tab.texts(css("#decisions li"))
      == ["Chose more: Coach alongside Mar 1, 2027", "Chose less: Coach nearby Mar 1, 2027"]
    expect not tab.is_visible("I want more support")
  })
}

test "her list shows each run, and she declines an offer" with test_tabs {
  play(() => {
    maya = joined("maya")
    (till, bins) = (add_task(maya, "Till"), add_task(maya, "Bins"))
    for number in [till, bins] { mark_days(maya, number, five_days) }
    mark_days(maya, bins, [-2], :with_reminder)
    tab = maya.open_tab("/tasks")
    expect tab.texts(css(".run")) == ["5 of 5 fine alone in a row", "2 of 5 fine alone in a row"]
    expect tab.count(css(".taken")) == 7 and tab.count(css(".badge")) == 1
    tab.click("Till")
    tab.click("No, keep it for Till")
    expect tab.texts(css("#decisions li")) == ["Kept: Coach alongside Mar 1, 2027"]
    expect support_of(maya, till) == :alongside
  })
}

test "an answer that arrives after the offer has closed is refused in words" with test_tabs {
  play(() => {
    maya = joined("maya")
    till = add_task(maya, "Till")
    mark_days(maya, till, five_days)
    tab = maya.open_tab("/check-in")
    tab.set_network(:late_request(2s))
    tab.click("Yes, less support for Till")
    mark_days(maya, till, [0], :needed_help)
    wait(5s)
    expect tab.has_text(css("body"), "That offer is no longer open")
    expect support_of(maya, till) == :alongside
  })
}
