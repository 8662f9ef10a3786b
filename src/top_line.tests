// The line at the top of her check-in, which says what awaits her. The drawn tests in visits.tests
// and suggestions.tests also compare its counts with her visits.
import calls { Seen }
import test_tabs { css }
import server/scenarios { wait }
import ./helpers {
  ask_for_visit, cancel_visit, coached, five_days, mark_days, next_visit, on_shifts, plan_at, Scene,
}
import ./main { play }
import ./requests
import ./visits

with scenarios

test "the top of her check-in points to her offers, each visit that awaits her, and an answer"
    with test_tabs {
  play(() => {
    Scene { maya, dana, id } = coached()
    asked = ask_for_visit(maya, [1])
    tab = maya.open_tab("/check-in")
    tab.resize(390, 700)
    expect tab.texts(css(".waiting")) == ["Nothing is waiting for you."]

    // Only the last awaits her, and her check-in doesn't show that one.
    for offset in [1, 2, 3] { dana.send(Server.visits.add(id, plan_at(offset, 10))) }
    for at, visit in maya.send(Server.visits.mine())[..2] {
      maya.send(Server.visits.reply(Seen.of(visit.booking), at == 0))
    }

    dana.send(Server.requests.answer(id, asked, ""))
    for number in [1, 2] { mark_days(maya, number, five_days) }
    wait(4s)
    expect tab.texts(css(".waiting a")) == ["2 offers", "1 visit", "1 answer"]
    expect tab.bounding_boxes(css(".offer"))[0].y > 700.0
    tab.click("2 offers")
    wait(1s)
    expect 50.0 < tab.bounding_boxes(css(".offer"))[0].y < 200.0
    tab.click(each("1 visit", "1 answer"))
    expect tab.is_visible("That works: Thursday, Mar 4 at 10:00 AM")
    expect tab.is_visible("Your job coach closed your request")
  })
}

test "the top of her check-in counts a canceled visit until she clears it away or its time passes"
    with test_tabs {
  play(() => {
    Scene { maya, dana, id } = on_shifts()
    dana.send(Server.visits.add(id, plan_at(1, 10)))
    maya.send(Server.visits.reply(Seen.of(next_visit(maya)), true))
    cancel_visit(dana, 1)
    clears_it = each(true, false)
    if not clears_it { wait(26h + 59m) }
    tab = maya.open_tab("/check-in")
    expect tab.texts(css(".waiting > *")) == ["For you:", "1 canceled"]
    if clears_it {
      tab.click("1 canceled")
      expect tab.address() == "/visits"
      tab.click("Clear away: Tuesday, Mar 2 at 10:00 AM")
      tab.click("Check in")
    } else {
      wait(2m)
    }

    expect tab.texts(css(".waiting")) == ["Nothing is waiting for you."]
  })
}
