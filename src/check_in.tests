import test_server { NetworkMode }
import test_tabs { BoundingBox, BrowserTab, css, role }
import server/scenarios { TestClient, kill, start, wait }
import ./coaching
import ./helpers {
  add_note, add_task, add_to_team, answer_offer, ask_for_visit, coached, entry_on, five_days,
  joined, mark_and_share, mark_days, next_visit, nth_day, plan_at, Scene, set_profile, share_days,
}
import ./journal
import ./main { play }
import ./offers
import ./requests
import ./task_list
import ./visits

with scenarios

const chosen = "button[aria-pressed=true]"

test "she marks a task, adds a note, corrects the mark and clears it" with test_tabs {
  play(() => {
    maya = joined("maya")
    tab = maya.open_tab("/")
    expect tab.is_visible("Add my first task")
    _ = (add_task(maya, "Till"), add_task(maya, "Bins"))
    tab.reload()
    tab.click("Bins: Needed help")
    tab.click("Add a note: Bins")
    tab.type("Note", "The lid was stuck")
    tab.click("Save note")
    tab.click("Bins: Fine with a reminder")
    expect tab.texts(css(chosen)) == ["Fine with a reminder"]
    expect tab.name_of(css(chosen)) == "Bins: Fine with a reminder"
    expect tab.is_visible("The lid was stuck") and tab.is_visible("1 of 2 tasks marked and saved.")

    tab.click("Clear: Bins")
    tab.click("Keep")
    expect tab.count(css(chosen)) == 1
    tab.click("Clear: Bins")
    tab.click("Clear")
    expect tab.is_visible("0 of 2 tasks marked and saved.")
  })
}

test "she fills in a day that has passed, and the week shows which days she marked" with test_tabs {
  play(() => {
    maya = joined("maya")
    (till, bins) = (add_task(maya, "Till"), add_task(maya, "Bins"))
    mark_days(maya, till, [-3, -5])
    mark_days(maya, bins, [-3])
    tab = maya.open_tab("/check-in")
    expect tab.count(css("a.day")) == 1 and not tab.is_visible("The week after")
    tab.click("The week before")
    expect tab.is_visible("Sunday, February 28, 2027")
      and tab.is_visible("Friday, Feb 26, 2 marked")
    tab.click("Saturday, Feb 27, 0 marked")
    tab.click("Till: Needed help")
    expect tab.texts(css(".day:has(.filled) b")) == ["24", "26", "27"]
    tab.click("The week after")
    expect tab.is_visible("How did today go?") and tab.count(css(chosen)) == 0
  })
}

test "today is the day in her own time zone, and she can't mark a later one" {
  play(() => {
    (maya, kai) = (joined("maya"), joined("kai", time_zone: "Pacific/Honolulu"))
    expect mark_days(maya, add_task(maya, "Till"), [1]) fails e and e.message.contains("come yet")
    till = add_task(kai, "Till")
    expect kai.send(Server.check_in.on_day(none)).today == nth_day(-1)
    expect mark_days(kai, till, [0]) fails e and e.kind is :invalid
    wait(1h)
    mark_days(kai, till, [0])
  })
}

test "the calendar's first day can be shown" {
  play(() => {
    first = Date { year: 0, month: 1, day: 1 }
    expect joined("maya").send(Server.check_in.on_day(first)).week.size == 2
  })
}

test "a task that's put away takes no new entries, and keeps its old ones" {
  play(() => {
    maya = joined("maya")
    till = add_task(maya, "Till")
    mark_days(maya, till, [-1])
    maya.send(Server.task_list.set_active(till, false))
    expect maya.send(Server.check_in.on_day(none)).lines.is_empty()
    expect mark_days(maya, till, [0]) fails e and e.message.contains("put that task away")
    expect mark_days(maya, till + 1, [0]) fails e and e.kind is :not_found
    expect entry_on(maya, till, -1).mark == :fine_alone
  })
}

test "a screen that's out of date can't clear a note that it hasn't shown" {
  play(() => {
    maya = joined("maya")
    till = add_task(maya, "Till")
    mark_days(maya, till, [0])
    seen = entry_on(maya, till, 0)
    add_note(maya, till, 0, "From my phone")
    expect maya.send(Server.check_in.clear(Seen.of(seen))) fails e and e.code == "changed_elsewhere"
  })
}

test "a mark lasts through a lost reply and a restart" with test_tabs {
  play(() => {
    maya = joined("maya")
    till = add_task(maya, "Till")
    tab = maya.open_tab("/check-in")
    tab.set_network(each(:lost_request(1), :lost_reply(1)))
    tab.click("Till: Needed help")
    wait(45s)
    expect tab.texts(css(chosen)) == ["Needed help"]
    kill()
    start([])
    expect entry_on(maya, till, 0).mark == :needed_help
  })
}

test "a check-in that was left open overnight doesn't replace yesterday's mark" with test_tabs {
  play(() => {
    maya = joined("maya")
    till = add_task(maya, "Till")
    tab = maya.open_tab("/check-in")
    tab.click("Till: Needed help")
    tab.hide()
    wait(24h)
    tab.set_network(:offline)
    tab.show()
    expect tab.is_visible("How did today go?")
    tab.click("Till: Fine alone")
    tab.set_network(:ok)
    wait(10s)
    expect entry_on(maya, till, 0).mark == :needed_help
    expect tab.has_text(css("body"), "The day has changed")
  })
}

fn marks_by_day(employee: TestClient) -> List<(Date, Mark)> {
  employee.send(Server.journal.rows()).map(it => (it.day, it.mark))
}

test "a press is saved for the day that the heading speaks of, or she's told that it wasn't"
    with test_tabs {
  set_time_limit(5m)
  play(() => {
    maya = joined("maya")
    mark_days(maya, add_task(maya, "Till"), each([-1][..], [-1, 0][..]), :needed_help)
    (shown, days_away) = (each(-1, 0), each(0, 1))
    tab = maya.open_tab("/check-in?day={nth_day(shown)}")
    tab.hide()
    wait(15h * days_away)  // That's just past midnight.
    tab.set_network(each(:ok, :offline))
    tab.show()

    meant = nth_day(if tab.is_visible("How did today go?") { days_away } else { shown })
    before = marks_by_day(maya)
    tab.click("Till: Fine alone")
    tab.set_network(:ok)
    wait(10s)
    after = marks_by_day(maya)
    expect after.filter(it => it.0 != meant) == before.filter(it => it.0 != meant)
    is_refused = tab.has_text(css("body"), "The day has changed")
    expect after.has((meant, :fine_alone)) != is_refused
    expect not is_refused or meant != nth_day(shown)
  })
}

// ## On a poor connection

test "her last mark is saved, though she pressed the same one two seconds before" with test_tabs {
  play(() => {
    Scene { maya, .. } = coached()
    mark_days(maya, 1, [-4, -3, -2, -1])
    (last, slip) = each((Mark.needed_help, Mark.fine_alone), (Mark.fine_alone, Mark.needed_help))
    tab = maya.open_tab("/check-in")
    tab.set_network(each(:offline, :late_request(3s), :late_reply(3s)))
    for pressed in [last, slip, last] {
      tab.click("Till: {pressed.title}")
      wait(900ms)
    }

    tab.set_network(:ok)
    wait(10s)
    expect entry_on(maya, 1, 0).mark == last and tab.texts(css(chosen)) == [last.title]
    expect tab.count(css(".offer")) == if last == :fine_alone { 1 } else { 0 }
  })
}

type Connection = ok | offline | late_request | late_reply | repeat | lost_replies

table mode_of(connection: Connection) -> NetworkMode {
  :ok           => :ok
  :offline      => :offline
  :late_request => :late_request(3s)
  :late_reply   => :late_reply(3s)
  :repeat       => :repeat(3s)
  :lost_replies => :lost_reply(test_server.every_time)
}

// None stands for Clear.
const presses: List<Mark?> = [Mark.fine_alone, Mark.needed_help, none]

fn every_three_presses() -> List<List<Mark?>> {
  presses.flat_map(a => presses.flat_map(b => presses.map(c => [a, b, c])))
}

fn button_for(press: Mark?) -> Text { press.map(it => "Till: {it.title}") else "Clear: Till" }

fn todays_mark(employee: TestClient) -> Mark? {
  employee.send(Server.check_in.on_day(none)).lines[0].entry?.mark
}

// Starts from Fine alone. Clear isn't there to press once her screen has no entry.
fn press_in_turn(tab: BrowserTab, connection: Connection, series: [Mark?], pause: Duration) {
  tab.click("Till: Fine alone")
  wait(1s)
  for press in series {
    tab.set_network(mode_of(connection), optional: true)
    if press is not none or tab.is_visible("Clear: Till") { tab.click(button_for(press)) }
    wait(pause)
  }
}

test "until it's saved, the mark that she pressed last shows as busy, and not as chosen"
    with test_tabs {
  play(() => {
    tab = coached().maya.open_tab("/check-in")
    tab.set_network(:offline)
    for button in ["Till: Fine alone", "Bins: Fine alone", "Till: Needed help"] {
      tab.click(button)
    }

    busy = css("button[aria-busy]")
    expect tab.texts(busy) == ["Needed help", "Fine alone"] and tab.count(css(chosen)) == 0
    tab.set_network(:ok)
    wait(10s)
    expect tab.texts(css(chosen)) == ["Needed help", "Fine alone"] and tab.count(busy) == 0
  })
}

test "whatever she pressed before it, her last press is what's saved" with test_tabs {
  set_time_limit(5m)
  play(() => {
    Scene { maya, .. } = coached()
    tab = maya.open_tab("/check-in")
    (connection, pause) = (each(Connection.all), each(100ms, 900ms))
    for series in every_three_presses() {
      press_in_turn(tab, connection, series, pause)
      tab.set_network(:ok)
      wait(10s)
      expect (series, todays_mark(maya)) == (series, series[2])
      expect tab.texts(css(chosen)).first() == series[2]?.title
      expect tab.count(role(:alert)) == 0
    }
  })
}

test "if a long outage loses her last press, she's told, and can press it again" with test_tabs {
  set_time_limit(5m)
  play(() => {
    Scene { maya, .. } = coached()
    tab = maya.open_tab("/check-in")
    connection: Connection = each(:offline, :lost_replies)
    for series in every_three_presses() {
      tab.reload()
      press_in_turn(tab, connection, series, 1s)
      wait(2m)
      tab.set_network(:ok)
      wait(10s)
      if todays_mark(maya) != series[2] {
        expect tab.count(role(:alert)) > 0
        tab.click(button_for(series[2]))
      }

      expect (series, todays_mark(maya)) == (series, series[2])
    }
  })
}

// ## When her day ends

test "a shift that ends after midnight has one entry" with test_tabs {
  play(() => {
    Scene { maya, dana, id } = coached()
    tab = maya.open_tab("/account")
    tab.type("My day ends at", "4")
    tab.click("Save profile")
    dana.send(Server.visits.add(id, plan_at(0, 22)))
    tab.hide()
    wait(14h + 50m)
    tab.show()
    tab.visit("/check-in")
    tab.click("Till: Fine alone")
    wait(40m)
    expect tab.texts(css("hgroup > *")) == ["How did today go?", "Monday, March 1, 2027"]
    tab.click("Till: Needed help")
    expect marks_by_day(maya) == [(nth_day(0), Mark.needed_help)]
    expect tab.count(css(".visit")) == 0 and dana.send(Server.visits.agenda())[0].is_over
  })
}

test "she chooses any whole hour from midnight to noon, and it moves no entry" with test_tabs {
  play(() => {
    Scene { maya, dana, .. } = coached()
    mark_days(maya, 1, [-1, 0])
    tab = maya.open_tab("/account")
    hours = tab.texts(css("option"))
    expect hours.size == 13 and [hours[0], hours[4], hours[12]] == ["Midnight", "4:00 AM", "Noon"]
    expect tab.value("My day ends at") == "0"
    tab.type("My day ends at", "12")
    tab.click("Save profile")
    expect maya.send(Server.check_in.on_day(none)).today == nth_day(-1)
    expect marks_by_day(maya).map(it => it.0) == [nth_day(-1), nth_day(0)]
    expect not dana.open_tab("/account").is_visible("My day ends at")
  })
}

test "her day ends by her own clock, on the nights when that changes too" {
  maya = state.Person {
    name: "maya",
    email: "",
    role: :employee,
    time_zone: "America/New_York",
    day_ends_at: 4,
  }

  for (ends, day) in [("2027-03-14T08:00:00Z", 14), ("2027-11-07T09:00:00Z", 7)] {
    moment = time.parse(ends) else panic("that's a time")
    expect maya.today(moment - 1s).day == day - 1 and maya.today(moment).day == day
  }
}

test "until her day ends, her decisions and her coach's 14 days go by the day before, and visits don't"
    with test_tabs {
  play(() => {
    Scene { maya, dana, id } = coached()
    set_profile(maya, day_ends_at: 12)
    mark_and_share(maya, 1, [-14], :needed_help)
    expect dana.send(Server.coaching.one_client(id)).tasks[0].recent.days[0] == :needed_help

    post = add_task(maya, "Post", :nearby)
    maya.send(Server.offers.choose_more(post, :alongside))
    mark_days(maya, post, [-1])
    expect maya.send(Server.offers.past_decisions(post))[0].day == nth_day(-1)
    expect maya.send(Server.task_list.one(post)).run == 1

    expect dana.open_tab("/employees/{id}/new-visit").value("Day") == "2027-03-02"
    expect dana.send(Server.visits.add(id, plan_at(0, 8))) fails e and e.message.contains("passed")
  })
}

test "a note that she began before her day ended stays open, and saves to that day" with test_tabs {
  play(() => {
    maya = joined("maya")
    till = add_task(maya, "Till")
    set_profile(maya, day_ends_at: 4)
    wait(18h + 59m)
    tab = maya.open_tab("/check-in")
    tab.click("Till: Needed help")
    tab.click("Add a note: Till")
    tab.type(css("textarea"), "The scanner")
    wait(1m + 5s)
    expect tab.texts(css("hgroup > *")) == ["How did today go?", "Tuesday, March 2, 2027"]
    expect tab.value(css("textarea")) == "The scanner" and tab.is_focused(css("textarea"))
    tab.type("Note for Monday, Mar 1", "The scanner broke")
    tab.click("Save note")
    expect tab.is_visible("Your note for Monday, Mar 1 has been saved.")
    expect entry_on(maya, till, 0).note == "The scanner broke" and marks_by_day(maya).size == 1
    expect tab.count(css("textarea")) == 0
  })
}

type DayChange = clock | while_hidden | while_offline | her_hour | her_zone

fn change_the_day(maya: TestClient, tab: BrowserTab, how: DayChange) {
  match how {
    :clock => wait(2m)
    :while_hidden => {
      tab.hide()
      wait(48h)
      tab.show()
    }
    :while_offline => {
      tab.set_network(:offline)
      wait(2m)
      tab.set_network(:ok)
    }
    :her_hour => set_profile(maya, day_ends_at: 12)
    :her_zone => set_profile(maya, time_zone: "Pacific/Honolulu")
  }

  wait(10s)
}

test "however the day changes, each open note stays and saves to its own entry" with test_tabs {
  set_time_limit(5m)
  (how, is_put_away) = (each(DayChange.all), each(false, true))
  play(() => {
    maya = joined("maya")
    (till, bins) = (add_task(maya, "Till"), add_task(maya, "Bins"))
    wait(if how is :her_hour | :her_zone { 0s } else { 14h + 59m })
    for number in [till, bins] {
      mark_days(maya, number, [-1, 0])
      if is_put_away { maya.send(Server.task_list.set_active(number, false)) }
    }

    tab = maya.open_tab("/check-in")
    for index, name in ["Till", "Bins"] {
      tab.click("Add a note: {name}")
      tab.type(css(".cards > :nth-child({index + 1}) textarea"), "About {name}")
    }

    change_the_day(maya, tab, how)
    expect not tab.is_visible("Monday, March 1, 2027") and tab.count(css("textarea")) == 2
    for _ in 0..2 {
      tab.click(css(".cards > :nth-child(1 of :has(form)) button", text: "Save note"))
      wait(1s)
    }

    expect maya.send(Server.journal.rows()).map(it => it.note)
      == ["", "About Till", "", "About Bins"]
  })
}

test "an open note follows its entry, keeps its day when she opens another, and closes if she clears it"
    with test_tabs {
  play(() => {
    Scene { maya, .. } = coached()
    mark_days(maya, 1, [-1, 0])
    tab = maya.open_tab("/check-in")
    tab.click("Add a note: Till")
    tab.type("Note", "Loud")
    tab.click("The week before")
    share_days(maya, 1, [0])
    wait(4s)
    expect tab.value("Note for Monday, Mar 1") == "Loud"
    expect tab.has_text(css("form"), "This entry is shared")

    tab.click("Add a note: Till")
    expect tab.count(css("textarea")) == 2
    tab.click("Clear: Till")
    expect tab.count(css("textarea")) == 1
    tab.click("Save note")
    expect maya.send(Server.journal.rows()).map(it => (it.day, it.note)) == [(nth_day(0), "Loud")]
  })
}

// ## An entry that's later than today

test "after she moves her time zone west, she can open, correct and clear the entry that's now tomorrow's"
    with test_tabs {
  play(() => {
    Scene { maya, .. } = coached()
    for number in [1, 3] { mark_days(maya, number, [0]) }
    set_profile(maya, time_zone: "Pacific/Honolulu")
    tab = maya.open_tab("/history")
    tab.click(css("tbody tr:first-child a"))
    expect tab.texts(css(".cards h2")) == ["Till", "Mail"]
    tab.click("Clear: Mail")
    expect tab.has_text(css("main"), "This day hasn't come yet by your settings.")
    tab.click("Till: Needed help")
    expect marks_by_day(maya) == [(nth_day(0), Mark.needed_help)]
    tab.click("Clear: Till")
    expect marks_by_day(maya).is_empty() and tab.is_visible("How did today go?")
    expect mark_days(maya, 1, [0]) fails e and e.message.contains("come yet")
  })
}

test "moving her hour back a day leaves that day's entry in reach, and out of her next run"
    with test_tabs {
  play(() => {
    Scene { maya, .. } = coached()
    wait(16h)
    mark_days(maya, 1, [-3, -2, -1, 0, 1])
    answer_offer(maya, true)
    set_profile(maya, day_ends_at: 4)
    tab = maya.open_tab("/check-in")
    expect tab.texts(css("hgroup > *")) == ["How did today go?", "Monday, March 1, 2027"]
    tab.click("Tuesday, Mar 2, 1 marked")
    for title in ["Needed help", "Fine alone"] {
      tab.click("Till: {title}")
      expect entry_on(maya, 1, 1).mark.title == title
    }

    expect mark_days(maya, 2, [1]) fails e and e.message.contains("come yet")
    expect maya.send(Server.task_list.one(1)).run == 0
    wait(27h)
    mark_days(maya, 1, [2])
    expect maya.send(Server.task_list.one(1)).run == 1
  })
}

// ## On a phone

test "the top of her check-in points to her offers, each visit that awaits her, and an answer"
    with test_tabs {
  play(() => {
    Scene { maya, dana, id } = coached()
    asked = ask_for_visit(maya, [1])
    tab = maya.open_tab("/check-in")
    tab.resize(390, 700)
    expect tab.texts(css(".waiting")) == ["Nothing is waiting for you."]

    // Only the last awaits her, and her check-in doesn't show that one.
    for offset in [1, 2, 3] { dana.send(Server.visits.add(id, plan_at(offset, 10))) }
    for at, visit in maya.send(Server.visits.mine())[..2] {
      maya.send(Server.visits.reply(Seen.of(visit.booking), at == 0))
    }

    dana.send(Server.requests.answer(id, asked, ""))
    for number in [1, 2] { mark_days(maya, number, five_days) }
    wait(4s)
    expect tab.texts(css(".waiting a")) == ["2 offers", "1 visit", "1 answer"]
    expect tab.bounding_boxes(css(".offer"))[0].y > 700.0
    tab.click("2 offers")
    wait(1s)
    expect 50.0 < tab.bounding_boxes(css(".offer"))[0].y < 200.0
    tab.click(each("1 visit", "1 answer"))
    expect tab.is_visible("That works: Thursday, Mar 4 at 10:00 AM")
    expect tab.is_visible("Your job coach closed your request")
  })
}

// How far each mark's button is below the heading, which doesn't depend on scrolling.
fn button_places(tab: BrowserTab) -> List<F64> {
  top = tab.bounding_box(css("h1")).y
  tab.bounding_boxes(css(".marks button")).map(it => it.y - top)
}

test "on a phone the cards are short, and no mark, share, offer or visit moves a button"
    with test_tabs {
  play(() => {
    (maya, name) = (joined("maya"), "dana-with-a-name-that-is-too-long-for-one-line")
    dana = joined(name, :coach)
    id = add_to_team(maya, :coach, name, dana)
    for task_name in ["Till", "Collect the carts from outside", "Mail"] {
      _ = add_task(maya, task_name)
    }

    mark_days(maya, 1, [-4, -3, -2, -1])
    tab = maya.open_tab("/check-in")
    tab.resize(each(320, 390), 700)
    before = button_places(tab)
    expect tab.bounding_boxes(css(".cards > li"))[0].height < 170.0

    tab.click("Till: Fine alone")
    tab.click("Share: Till")
    tab.click("Collect the carts from outside: Needed help")
    dana.send(Server.requests.answer(id, ask_for_visit(maya, [1]), ""))
    dana.send(Server.visits.add(id, plan_at(1, 10)))
    wait(4s)
    expect tab.count(css(".waiting a")) == 3 and button_places(tab) == before
    for part in ["html", ".waiting", ".cards > li:nth-child(1)", ".cards > li:nth-child(2)"] {
      expect not tab.overflows_horizontally(css(part))
    }
  })
}

// ## At any width

test "on a tablet, a mark doesn't move the next task's buttons" with test_tabs {
  play(() => {
    Scene { maya, dana, .. } = coached()
    set_profile(dana, name: "Dana Whitfield")
    tab = maya.open_tab("/check-in")
    tab.resize(each(1024, 960), 768)
    before = button_places(tab)
    tab.click("Till: Fine alone")
    expect button_places(tab) == before
  })
}

// These include both sides of each width at which the layout changes.
const widths: [Int] = [
  320, 360, 390, 480, 639, 640, 767, 768, 959, 960, 1024, 1151, 1160, 1280, 1920,
]

// The marks' buttons, and the column that they're in. If that shrank while she was at the foot of
// the page, they would all slide down.
fn layout_of(tab: BrowserTab) -> List<BoundingBox> {
  top = tab.bounding_box(css("h1")).y
  boxes = tab.bounding_boxes(css(".marks button, .with-aside > div"))
  boxes.map(it => BoundingBox { ..it, y: it.y - top })
}

fn layouts_of(tab: BrowserTab) -> List<List<BoundingBox>> {
  widths.map(width => {
    tab.resize(width, 768)
    layout_of(tab)
  })
}

fn expect_no_move(tab: BrowserTab, before: [List<BoundingBox>]) {
  for at, width in widths {
    tab.resize(width, 768)
    expect (width, layout_of(tab)) == (width, before[at])
    expect not tab.overflows_horizontally(css("html, .waiting, .cards > li"))
    line = tab.bounding_box(css(".waiting"))
    for part in tab.bounding_boxes(css(".waiting > *")) {
      expect line.y <= part.y and part.y + part.height <= line.y + line.height
    }
  }
}

test "at any width and with any coach, no mark, share or change to the top line moves a button"
    with test_tabs {
  set_time_limit(5m)
  play(() => {
    Scene { maya, dana, id } = coached()
    name = each("Dana Whitfield", "Alexandra Montgomery-Hughes", "W".repeat(100))
    set_profile(dana, name: name)
    mark_days(maya, 1, [-4, -3, -2, -1])
    tab = maya.open_tab("/check-in")
    before = layouts_of(tab)

    tab.set_network(:offline)
    for mark in Mark.all {
      tab.click("{["Till", "Bins", "Mail"][Int(mark)]}: {mark.title}")
    }

    wait(1s)
    expect_no_move(tab, before)
    tab.set_network(:ok)
    wait(10s)
    expect_no_move(tab, before)
    for button in ["Share: Till", "Share this day with {name}"] {
      tab.click(button)
      expect_no_move(tab, before)
    }

    dana.send(Server.requests.answer(id, ask_for_visit(maya, [1]), "See you soon"))
    for offset in [1, 3] { dana.send(Server.visits.add(id, plan_at(offset, 10))) }
    dana.send(Server.visits.cancel(Seen.of(next_visit(maya))))
    wait(4s)
    expect tab.texts(css(".waiting a")) == ["1 offer", "1 visit", "1 answer", "1 canceled"]
    expect_no_move(tab, before)

    // An open note makes its card taller, but who can see it doesn't.
    tab.click("Add a note: Till")
    while_writing = layouts_of(tab)
    for button in ["Make private: Till", "Share: Till"] {
      tab.click(button)
      expect_no_move(tab, while_writing)
    }
  })
}
