// Her marks and Clear, on a connection that's slow or broken.
import test_server { NetworkMode }
import test_tabs { BrowserTab, css, role }
import server/scenarios { TestClient, kill, start, wait }
import ../share/marks { Mark }
import ./check_in
import ./coaching
import ./helpers {
  add_task, chosen_marks, coached, entry_on, five_days, joined, mark_days, on_shifts, Scene,
}
import ./main { play }

with scenarios

test "a mark lasts through a lost reply and a restart" with test_tabs {
  play(() => {
    maya = joined("maya")
    till = add_task(maya, "Till")
    tab = maya.open_tab("/check-in")
    tab.set_network(each(:lost_request(1), :lost_reply(1)))
    tab.click("Till: Needed help")
    wait(45s)
    expect tab.texts(chosen_marks) == ["Needed help"]
    kill()
    start([])
    expect entry_on(maya, till, 0).mark == :needed_help
  })
}

test "her last mark is saved, though she pressed the same one two seconds before" with test_tabs {
  play(() => {
    Scene { maya, .. } = coached()
    mark_days(maya, 1, [-4, -3, -2, -1])
    (last, slip) = each((Mark.needed_help, Mark.fine_alone), (Mark.fine_alone, Mark.needed_help))
    tab = maya.open_tab("/check-in")
    tab.set_network(each(:offline, :late_request(3s), :late_reply(3s)))
    for pressed in [last, slip, last] {
      tab.click("Till: {pressed.title}")
      wait(900ms)
    }

    tab.set_network(:ok)
    wait(10s)
    expect entry_on(maya, 1, 0).mark == last and tab.texts(chosen_marks) == [last.title]
    expect tab.count(css(".offer")) == if last == :fine_alone { 1 } else { 0 }
  })
}

type Connection = ok | offline | late_request | late_reply | repeat | lost_replies

table mode_of(connection: Connection) -> NetworkMode {
  :ok           => :ok
  :offline      => :offline
  :late_request => :late_request(3s)
  :late_reply   => :late_reply(3s)
  :repeat       => :repeat(3s)
  :lost_replies => :lost_reply(test_server.every_time)
}

// None stands for Clear.
const presses: List<Mark?> = [Mark.fine_alone, Mark.needed_help, none]

fn every_three_presses() -> List<List<Mark?>> {
  presses.flat_map(a => presses.flat_map(b => presses.map(c => [a, b, c])))
}

fn button_for(press: Mark?) -> Text { press.map(it => "Till: {it.title}") else "Clear: Till" }

fn todays_mark(employee: TestClient) -> Mark? {
  employee.send(Server.check_in.on_day(none)).lines[0].entry?.mark
}

// Starts from Fine alone. Clear isn't there to press once her screen has no entry.
fn press_in_turn(tab: BrowserTab, connection: Connection, series: [Mark?], pause: Duration) {
  tab.click("Till: Fine alone")
  wait(1s)
  for press in series {
    tab.set_network(mode_of(connection), optional: true)
    if press is not none or tab.is_visible("Clear: Till") { tab.click(button_for(press)) }
    wait(pause)
  }
}

test "until it's saved, the mark that she pressed last shows as busy, and not as chosen"
    with test_tabs {
  play(() => {
    tab = coached().maya.open_tab("/check-in")
    tab.set_network(:offline)
    for button in ["Till: Fine alone", "Bins: Fine alone", "Till: Needed help"] {
      tab.click(button)
    }

    busy = css("button[aria-busy]")
    expect tab.texts(busy) == ["Needed help", "Fine alone"] and tab.count(chosen_marks) == 0
    tab.set_network(:ok)
    wait(10s)
    expect tab.texts(chosen_marks) == ["Needed help", "Fine alone"] and tab.count(busy) == 0
  })
}

test "whatever she pressed before it, her last press is what's saved" with test_tabs {
  set_time_limit(5m)
  play(() => {
    Scene { maya, .. } = coached()
    tab = maya.open_tab("/check-in")
    (connection, pause) = (each(Connection.all), each(100ms, 900ms))
    for series in every_three_presses() {
      press_in_turn(tab, connection, series, pause)
      tab.set_network(:ok)
      wait(10s)
      expect (series, todays_mark(maya)) == (series, series[2])
      expect tab.texts(chosen_marks).first() == series[2]?.title
      expect tab.count(role(:alert)) == 0
    }
  })
}

test "if a long outage loses her last press, she's told, and can press it again" with test_tabs {
  set_time_limit(5m)
  play(() => {
    Scene { maya, .. } = coached()
    tab = maya.open_tab("/check-in")
    connection: Connection = each(:offline, :lost_replies)
    for series in every_three_presses() {
      tab.reload()
      press_in_turn(tab, connection, series, 1s)
      wait(2m)
      tab.set_network(:ok)
      wait(10s)
      if todays_mark(maya) != series[2] {
        expect tab.count(role(:alert)) > 0
        tab.click(button_for(series[2]))
      }

      expect (series, todays_mark(maya)) == (series, series[2])
    }
  })
}

// Each request takes three seconds. She doesn't wait for one before she presses the next.
fn press_slowly(tab: BrowserTab, buttons: [Str]) {
  for button in buttons {
    tab.set_network(:late_request(3s))
    tab.click(button)
  }

  wait(20s)
}

test "Share is refused if a mark that's on its way changes the entry first" with test_tabs {
  play(() => {
    Scene { maya, dana, id } = on_shifts()
    mark_days(maya, 1, [0])
    tab = maya.open_tab("/check-in")
    press_slowly(tab, ["Till: Needed help", "Share: Till"])
    entry = entry_on(maya, 1, 0)
    expect entry.mark == :needed_help and not entry.is_shared
    expect tab.has_text(role(:alert), "this has changed since you saw it")
    expect dana.send(Server.coaching.shared_entries(id)).is_empty()

    press_slowly(tab, ["Share: Till"])
    expect dana.send(Server.coaching.shared_entries(id)).map(it => it.mark) == [Mark.needed_help]
  })
}

test "a mark that she pressed with no connection is saved after she has left her check-in"
    with test_tabs {
  play(() => {
    Scene { maya, .. } = on_shifts()
    mark_days(maya, 1, five_days)
    tab = maya.open_tab("/check-in")
    tab.set_network(:offline)
    tab.click("Till: Needed help")
    tab.click("My tasks")
    wait(3s)
    tab.set_network(:ok)
    wait(10s)
    expect todays_mark(maya) == :needed_help and tab.address() == "/tasks"
    expect tab.texts(css(".run"))[0] == "0 of 5 fine alone in a row"
    expect not tab.is_visible("An offer is waiting")
    expect tab.count(role(:alert)) == 0 and tab.count(css(".toast")) == 0
  })
}
