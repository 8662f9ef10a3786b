import time { TimeOfDay }
import server/scenarios { TestClient, kill, start, wait }
import ../share/schedules { Shift }
import ./account { joined, set_day_end, set_time_zone }
import ./check_in { mark_days, nth_day }
import ./coaching { coached, Scene }
import ./main { play }
import ./offers { five_days }
import ./team { add_to_team, dismiss }

with scenarios

pub fn clock_at(hour: Int, minute: Int = 0) -> TimeOfDay {
  TimeOfDay.of(hour, minute, 0) else panic("that's a time")
}

pub fn shift(from: Int, to: Int) -> Shift { Shift { starts: clock_at(from), ends: clock_at(to) } }

// Tuesday and Thursday mornings, and Sunday night.
pub fn mayas_week() -> UsualWeek {
  [[], [shift(9, 13)], [], [shift(9, 13)], [], [], [shift(22, 2)]]
}

pub fn set_usual_week(employee: TestClient, week: UsualWeek) {
  was = employee.send(Server.shifts.mine()).usual
  _ = employee.send(Server.shifts.set_week(Edit.of(was, week)))
}

pub fn take_day_off(employee: TestClient, offset: Int) {
  employee.send(Server.shifts.set_date(nth_day(offset), []))
}

// As `coached`, but Maya has her usual week, and it's 08:00 where she works.
pub fn on_shifts() -> Scene {
  scene = coached()
  set_time_zone(scene.maya, "Atlantic/Cape_Verde")
  set_usual_week(scene.maya, mayas_week())
  scene
}

test "her shifts are kept, and are shown to her coach of the time and nobody else" {
  play(() => {
    Scene { maya, dana, id } = on_shifts()
    (sam, noor) = (joined("sam", :supervisor), joined("noor", :coach))
    _ = add_to_team(maya, :supervisor, "sam", sam)
    take_day_off(maya, 1)
    maya.send(Server.shifts.set_date(nth_day(2), [shift(14, 18)]))
    maya.send(Server.shifts.undo_date(nth_day(1)))
    kill()
    start([])

    var expected = Schedule { usual: mayas_week() }
    expected.dates[nth_day(2)] = [shift(14, 18)]
    expect maya.send(Server.shifts.mine()) == expected
    expect dana.send(Server.shifts.of_client(id)) == expected
    dismiss(maya, :coach)
    _ = add_to_team(maya, :coach, "noor", noor)
    expect noor.send(Server.shifts.of_client(id)) == expected
    for outsider in [dana, sam] {
      expect outsider.send(Server.shifts.of_client(id)) fails e and e.kind is :not_found
    }
  })
}

// The types rule these out, so they have to be sent as text.
test "a shift that ends when it starts is refused, and so is a third on one day" {
  play(() => {
    leo = joined("leo")
    (one, empty) = (`{"starts":"09:00","ends":"10:00"}`, `{"starts":"09:00","ends":"09:00"}`)
    tries: List<(Text, Int)> = [
      ("[{empty}]", 400),
      ("[{one},{one},{one}]", 400),
      ("[{one},{one}]", 200),
    ]
    for (shifts, status) in tries {
      dated: Text = "\{\"day\":\"2027-03-04\",\"shifts\":{shifts}}"
      expect leo.post("/_calls/shifts/set_date", dated).status() == status
      rest = "[],[],[],[],[],[]"
      week: Text = "\{\"edited\":\{\"was\":[[],{rest}],\"now\":[{shifts},{rest}]}}"
      expect leo.post("/_calls/shifts/set_week", week).status() == status
    }
  })
}

test "she can set a date from her today to 366 days ahead" {
  play(() => {
    maya = joined("maya")
    for offset in [0, 366] { take_day_off(maya, offset) }
    for offset in [-1, 367] {
      expect take_day_off(maya, offset) fails e and e.message.contains("366 days")
    }

    // It's 09:00, so this makes it yesterday for her.
    set_day_end(maya, 10)
    take_day_off(maya, -1)
    expect take_day_off(maya, 366) fails _
    maya.send(Server.shifts.undo_date(nth_day(366)))
    set_day_end(maya, 0)
    expect maya.send(Server.shifts.undo_date(nth_day(-1))) fails e and e.message.contains("passed")
    wait(24h)
    expect maya.send(Server.shifts.mine()).dates.keys() == [nth_day(0)]
  })
}

test "an entry on a day off counts toward her run" {
  play(() => {
    Scene { maya, .. } = on_shifts()
    take_day_off(maya, 0)
    mark_days(maya, 1, five_days)
    expect maya.send(Server.offers.open()).size == 1
  })
}
