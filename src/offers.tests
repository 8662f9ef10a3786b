import tasks
import server/scenarios { TestClient, wait }
import ./account { joined }
import ./check_in { entry_on, mark_days }
import ./main { play }
import ./task_list { add_task }

with scenarios

pub const five_days: [Int] = [-4, -3, -2, -1, 0]

pub fn answer_offer(employee: TestClient, accepts: Bool) {
  offer = copy employee.send(Server.offers.open())[0]
  employee.send(Server.offers.answer(Seen.of(offer), accepts))
}

pub fn support_of(employee: TestClient, number: Int) -> Support {
  employee.send(Server.task_list.one(number)).support
}

fn offered(employee: TestClient) -> List<Support> {
  employee.send(Server.offers.open()).map(offer => offer.to)
}

test "the fifth entry brings an offer for that task alone, whatever days lie between" {
  play(() => {
    maya = joined("maya")
    (till, bins) = (add_task(maya, "Till"), add_task(maya, "Bins", :nearby))
    mark_days(maya, till, [-9, -3], :needed_help)
    mark_days(maya, bins, [-1, -40, -7, -8])
    expect offered(maya).is_empty()
    mark_days(maya, bins, [-2])
    expect offered(maya) == [Support.reminders] and support_of(maya, bins) == :nearby
    answer_offer(maya, true)
    expect support_of(maya, bins) == :reminders and support_of(maya, till) == :alongside
  })
}

test "an offer closes if a harder day is added, even to the middle of the run" {
  play(() => {
    maya = joined("maya")
    till = add_task(maya, "Till")
    mark_days(maya, till, [-6, -5, -3, -2, -1])
    seen = Seen.of(maya.send(Server.offers.open())[0])
    day = each(-4, -2, 0)
    mark_days(maya, till, [day], :with_reminder)
    expect maya.send(Server.offers.answer(seen, true)) fails e and e.message.contains("no longer")
    expect support_of(maya, till) == :alongside
  })
}

test "after either answer, only five new entries bring another offer" {
  play(() => {
    (maya, accepts) = (joined("maya"), each(true, false))
    till = add_task(maya, "Till")
    mark_days(maya, till, five_days)
    first_offer = Seen.of(maya.send(Server.offers.open())[0])
    answer_offer(maya, accepts)

    // Neither filling in older days nor marking today afresh counts.
    maya.send(Server.check_in.clear(Seen.of(entry_on(maya, till, 0))))
    mark_days(maya, till, [-9, -8, -7, -6, -5, 0])
    wait(120h)
    mark_days(maya, till, [1, 2, 3, 4])
    expect offered(maya).is_empty()
    mark_days(maya, till, [5])
    expect offered(maya) == [if accepts { Support.reminders } else { Support.nearby }]
    expect maya.send(Server.offers.answer(first_offer, true)) fails e
      and e.code == "changed_elsewhere"
  })
}

test "there's no offer for a task that's independent or put away" {
  play(() => {
    maya = joined("maya")
    (till, bins) = (add_task(maya, "Till", :independent), add_task(maya, "Bins"))
    for number in [till, bins] { mark_days(maya, number, five_days) }
    maya.send(Server.task_list.set_active(bins, false))
    expect offered(maya).is_empty()
  })
}

test "she can choose more support at any time, but not less" {
  play(() => {
    maya = joined("maya")
    till = add_task(maya, "Till", :reminders)
    mark_days(maya, till, five_days)
    not_more = each(Support.reminders, Support.independent)
    expect maya.send(Server.offers.choose_more(till, not_more)) fails e and e.kind is :invalid
    maya.send(Server.offers.choose_more(till, :alongside))
    expect support_of(maya, till) == :alongside and offered(maya).is_empty()
  })
}

test "of several answers that are sent at once, only one counts" {
  play(() => {
    simulate(only: [], () => {
      maya = joined("maya")
      till = add_task(maya, "Till")
      mark_days(maya, till, five_days)
      seen = Seen.of(maya.send(Server.offers.open())[0])
      replies = tasks.map_index(3, i => maya.post_call(Server.offers.answer(seen, i > 0)))
      expect replies.count(reply => reply.status() == 200) == 1
      expected: Support = if replies[0].status() == 200 { :alongside } else { :nearby }
      expect support_of(maya, till) == expected
    })
  })
}

test "an answer that's sent again after a crash is one step, and not two" {
  play(() => {
    maya = joined("maya")
    till = add_task(maya, "Till")
    mark_days(maya, till, five_days)
    accepting = Server.offers.answer(Seen.of(maya.send(Server.offers.open())[0]), true)
    same_call = maya.with_header("idempotency-key", "k1")
    _ = simulate(() => same_call.post_call(accepting))
    same_call.send(accepting)
    expect support_of(maya, till) == :nearby
    expect maya.send(Server.offers.past_decisions(till)).size == 1
  })
}
