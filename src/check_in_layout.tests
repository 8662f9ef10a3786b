// Measures her check-in in Chromium. A button that moved as she reached for it could save the wrong
// mark.
import calls
import test_tabs { BoundingBox, BrowserTab, css }
import server/scenarios { wait }
import ../share/marks { Mark }
import ./helpers { ask_for_visit, cancel_visit, coached, mark_days, plan_at, Scene, set_profile }
import ./main { play }
import ./requests
import ./visits

with scenarios

test "on a phone the cards are short" with test_tabs {
  play(() => {
    tab = coached().maya.open_tab("/check-in")
    tab.resize(each(320, 390), 700)
    expect tab.bounding_boxes(css(".cards > li"))[0].height < 170.0
  })
}

// These include both sides of each width at which the layout changes.
const widths: [Int] = [
  320, 360, 390, 480, 639, 640, 767, 768, 959, 960, 1024, 1151, 1160, 1280, 1920,
]

// The marks' buttons, and the column that they're in. If that shrank while she was at the foot of
// the page, they would all slide down.
fn layout_of(tab: BrowserTab) -> List<BoundingBox> {
  top = tab.bounding_box(css("h1")).y
  boxes = tab.bounding_boxes(css(".marks button, .with-aside > div"))
  boxes.map(it => BoundingBox { ..it, y: it.y - top })
}

fn layouts_of(tab: BrowserTab) -> List<List<BoundingBox>> {
  widths.map(width => {
    tab.resize(width, 768)
    layout_of(tab)
  })
}

fn expect_no_move(tab: BrowserTab, before: [List<BoundingBox>]) {
  for at, width in widths {
    tab.resize(width, 768)
    expect (width, layout_of(tab)) == (width, before[at])
    expect not tab.overflows_horizontally(css("html, .waiting, .cards > li"))
    line = tab.bounding_box(css(".waiting"))
    for part in tab.bounding_boxes(css(".waiting > *")) {
      expect line.y <= part.y and part.y + part.height <= line.y + line.height
    }
  }
}

test "at any width and with any coach, no mark, share or change to the top line moves a button"
    with test_tabs {
  set_time_limit(5m)
  play(() => {
    task_names: [Str] = ["Till", "Collect the carts from outside", "Mail", "Bins"]
    Scene { maya, dana, id } = coached(task_names)
    name = each(
      "Dana Whitfield",
      "Alexandra Montgomery-Hughes",
      "dana-with-a-name-that-is-too-long-for-one-line",
      "W".repeat(100),
    )

    set_profile(dana, name: name)
    tab = maya.open_tab("/check-in")
    before = layouts_of(tab)

    tab.set_network(:offline)
    for mark in Mark.all { tab.click("{task_names[Int(mark)]}: {mark.title}") }

    wait(1s)
    expect_no_move(tab, before)
    tab.set_network(:ok)
    wait(10s)
    expect_no_move(tab, before)

    mark_days(maya, 1, [-4, -3, -2, -1])
    wait(4s)
    expect tab.count(css(".offer")) == 1
    expect_no_move(tab, before)
    for button in ["Share: Till", "Share this day with {name}"] {
      tab.click(button)
      expect_no_move(tab, before)
    }

    dana.send(Server.requests.answer(id, ask_for_visit(maya, [1]), "See you soon"))
    for offset in [1, 3] { dana.send(Server.visits.add(id, plan_at(offset, 10))) }
    wait(4s)
    expect tab.count(css(".waiting a")) == 3
    expect_no_move(tab, before)
    cancel_visit(dana, 1)
    wait(4s)
    expect tab.texts(css(".waiting a")) == ["1 offer", "1 visit", "1 answer", "1 canceled"]
    expect_no_move(tab, before)

    // An open note makes its card taller, but who can see it doesn't.
    tab.click("Add a note: Till")
    while_writing = layouts_of(tab)
    for button in ["Make private: Till", "Share: Till"] {
      tab.click(button)
      expect_no_move(tab, while_writing)
    }
  })
}
