// What the tests share. A helper that two files of tests use goes here, so that none of them has to
// import another. A scene starts on Monday, March 1, 2027, just after 09:00 UTC.
import calls { Edit, Seen }
import test_tabs { BrowserTab, css }
import time { Date, TimeOfDay }
import server/scenarios {
  Checkpoint, Reply, TestClient, anonymous, as_user, becomes_true, checkpoint, last_as_reply,
}
import ../share/marks { Mark }
import ../share/roles { Role, Seat }
import ../share/schedules { Shift, UsualWeek }
import ../share/support { Support }
import ./account { Profile }
import ./check_in { OwnEntry }
import ./journal
import ./offers
import ./requests
import ./sharing { CurrentCoach, Sharing }
import ./shifts
import ./state { DayEnd, Note, Person, State, Task, Team }
import ./suggestions
import ./task_list { Details }
import ./team { Place }
import ./visit_plan { Plan, Request, Words }
import ./visits { Booking }

// ## Scenes to start from

pub data Scene { maya: TestClient, dana: TestClient, id: Text }

// Dana coaches Maya, whose tasks are numbered from 1 as they're listed.
pub fn coached(task_names: [Str] = ["Till", "Bins", "Mail", "Carts"]) -> Scene {
  (maya, dana) = (joined("maya"), joined("dana", :coach))
  for name in task_names { _ = add_task(maya, name) }
  id = add_to_team(maya, :coach, "dana", dana)
  Scene { maya, dana, id }
}

// As `coached`, but Maya has her usual week, and it's 08:00 where she works.
pub fn on_shifts() -> Scene {
  scene = coached()
  set_profile(scene.maya, time_zone: "Atlantic/Cape_Verde")
  set_usual_week(scene.maya, mayas_week())
  scene
}

// Returns Leo, who has one task and no shifts, and his id.
pub fn also_coach_leo(dana: TestClient) -> (TestClient, Text) {
  leo = joined("leo")
  _ = add_task(leo, "Till")
  id = add_to_team(leo, :coach, "dana", dana)
  (leo, id)
}

// Has Sam join, and become her supervisor.
pub fn supervisor_of(
  employee: TestClient,
  name: Str = "sam",
  time_zone: Str = "UTC",
) -> TestClient {
  supervisor = joined(name, :supervisor, time_zone: time_zone)
  _ = add_to_team(employee, :supervisor, name, supervisor)
  supervisor
}

// Dana coaches Maya and Leo, who each have one task. This is for a test that calls the
// mutations itself, with no server.
pub fn small_state() -> State {
  var db = State {}
  for (name, role) in [("maya", Role.employee), ("leo", Role.employee), ("dana", Role.coach)] {
    db.people.insert(name, Person { name, email: "{name}@example.com", role, time_zone: "UTC" })
  }

  for name in ["maya", "leo"] {
    db.teams.insert(name, Team { coach: :joined("dana"), coach_term: 2 })
    db.tasks.insert((name, 1), Task { name: "Till", helps: "", support: :nearby })
  }

  db
}

// ## Days and times

// Day 0 is the day that a scene starts on, and -1 is the day before.
pub fn nth_day(offset: Int) -> Date {
  Date { year: 2027, month: 3, day: 1 }.plus_days(offset) else panic("that's out of range")
}

pub const five_days: [Int] = [-4, -3, -2, -1, 0]

pub fn clock_at(hour: Int, minute: Int = 0) -> TimeOfDay {
  TimeOfDay.of(hour, minute, 0) else panic("that's a time")
}

// How long a scene `on_shifts` has to wait, from its start, for that day and hour by her clock.
pub fn until_march(day: Int, hour: Int) -> Duration { 24h * (day - 1) + 1h * (hour - 8) }

pub const weekdays: [Str] = [
  "Monday", "Tuesday", "Wednesday", "Thursday", "Friday", "Saturday", "Sunday",
]

// ## Accounts

// `Server.FILE.NAME(…)` makes the call that the page would. A client's `send` sends it and returns
// the result, or fails as it would on the page. `post_call` returns the whole reply.
pub fn joined(name: Str, role: Role = :employee, time_zone: Str = "UTC") -> TestClient {
  profile = Profile { name, role, time_zone }
  since = checkpoint()
  _ = post_join(profile, none)
  as_user(name).with_login(post_join(profile, mailed_code(name, since)))
}

pub fn post_join(profile: Profile, code: Text?, domain: Str = "example.com") -> Reply {
  address: Text = "{profile.name}@{domain}"
  anonymous().post_call(Server.account.join(profile, address, "a-password", code))
}

// Returns the code in the newest mail to them, which starts with that or with a link that ends in
// it.
pub fn mailed_code(name: Str, since: Checkpoint, domain: Str = "example.com") -> Text {
  to_them: Text = "MAIL {name.lower_ascii()}@{domain.lower_ascii()}"
  expect becomes_true(20s, () => not since.outgoing_calls(to_them).is_empty())
  line = copy last_as_reply(since.outgoing_calls(to_them)).body.lines()[0]
  Text(line.cut('#').1 else line)
}

// A new session for someone who has joined.
pub fn signed_in(name: Str, password: Str = "a-password") -> TestClient {
  signing_in = Server.account.sign_in("{name}@example.com", password)
  as_user(name).with_login(anonymous().post_call(signing_in))
}

pub fn sign_in_by_form(tab: BrowserTab, name: Str, password: Str) {
  tab.type("Email", "{name}@example.com")
  tab.type("Password", password)
  tab.click("Sign in")
}

// Changes just the parts that are given.
pub fn set_profile(
  client: TestClient,
  name: Text? = none,
  time_zone: Text? = none,
  day_ends_at: DayEnd? = none,
) {
  was = client.send(Server.account.profile())
  _ = client.send(Server.account.update(Edit.of(was, Profile {
    ..was,
    name: name else was.name,
    time_zone: time_zone else was.time_zone,
    day_ends_at: day_ends_at else was.day_ends_at,
  })))
}

// ## Teams

pub fn send_invitation(employee: TestClient, seat: Seat, name: Str) {
  employee.send(Server.team.invite(seat, "{name}@example.com"))
}

// Has someone accept her invitation, and returns her id.
pub fn add_to_team(employee: TestClient, seat: Seat, name: Str, invitee: TestClient) -> Text {
  send_invitation(employee, seat, name)
  employee_id = copy invitee.send(Server.team.invitations())[0].employee_id
  invitee.send(Server.team.respond(employee_id, seat, true))
  employee_id
}

pub fn place_of(employee: TestClient, seat: Seat) -> Place {
  copy employee.send(Server.team.places())[Int(seat)]
}

pub fn dismiss(employee: TestClient, seat: Seat) {
  employee.send(Server.team.remove(Seen.of(place_of(employee, seat))))
}

// ## Tasks, entries and offers

pub fn add_task(employee: TestClient, name: Str, support: Support = :alongside) -> Int {
  employee.send(Server.task_list.add(Details { name, helps: "" }, support))
}

pub fn mark_days(employee: TestClient, number: Int, offsets: [Int], how: Mark = :fine_alone) {
  for offset in offsets {
    employee.send(Server.check_in.mark(number, nth_day(offset), how))
  }
}

pub fn entry_on(employee: TestClient, number: Int, offset: Int) -> OwnEntry {
  lines = employee.send(Server.check_in.on_day(nth_day(offset))).lines
  lines.first_where(line => line.task_number == number)?.entry else panic("it has no entry")
}

pub fn marks_by_day(employee: TestClient) -> List<(Date, Mark)> {
  employee.send(Server.journal.rows()).map(it => (it.day, it.mark))
}

pub fn add_note(employee: TestClient, number: Int, offset: Int, note: Note) {
  _ = employee.send(Server.check_in.write_note(number, nth_day(offset), Edit.of("", note)))
}

pub fn sharing_of(employee: TestClient, number: Int, offsets: [Int]) -> Seen<Sharing> {
  coach = employee.send(Server.sharing.my_coach()) else panic("she has no coach")
  Seen.of(Sharing { coach, entries: offsets.map(offset => entry_on(employee, number, offset)) })
}

pub fn share_days(employee: TestClient, number: Int, offsets: [Int]) {
  employee.send(Server.sharing.share(sharing_of(employee, number, offsets)))
}

pub fn mark_and_share(employee: TestClient, number: Int, offsets: [Int], how: Mark) {
  mark_days(employee, number, offsets, how)
  share_days(employee, number, offsets)
}

pub fn answer_offer(employee: TestClient, accepts: Bool) {
  offer = copy employee.send(Server.offers.open())[0]
  employee.send(Server.offers.answer(Seen.of(offer), accepts))
}

// ## Shifts

pub fn shift(from: Int, to: Int) -> Shift { Shift { starts: clock_at(from), ends: clock_at(to) } }

// Tuesday and Thursday mornings, and Sunday night.
pub fn mayas_week() -> UsualWeek {
  [[], [shift(9, 13)], [], [shift(9, 13)], [], [], [shift(22, 2)]]
}

pub fn set_usual_week(employee: TestClient, week: UsualWeek) {
  was = employee.send(Server.shifts.mine()).schedule.usual
  _ = employee.send(Server.shifts.set_week(Edit.of(was, week)))
}

pub fn take_day_off(employee: TestClient, offset: Int) {
  employee.send(Server.shifts.set_date(nth_day(offset), []))
}

// ## Visits and requests

// An hour's visit about her first task.
pub fn plan_at(offset: Int, hour: Int, minute: Int = 0) -> Plan {
  starts = clock_at(hour, minute)
  Plan { day: nth_day(offset), starts, minutes: 60, task_numbers: [1], message: "" }
}

pub fn next_visit(employee: TestClient) -> Booking {
  copy employee.send(Server.visits.mine())[0].booking
}

pub fn cancel_visit(coach: TestClient, number: Int) {
  visit = coach.send(Server.visits.agenda()).first_where(it => it.booking.number == number)
    else panic("they planned it")
  coach.send(Server.visits.cancel(Seen.of(visit.booking)))
}

// This is about her next visit.
pub fn suggest(
  employee: TestClient,
  offset: Int,
  hour: Int,
  words: Words = "Tuesday is delivery day",
) {
  seen = Seen.of(next_visit(employee))
  employee.send(Server.suggestions.make(seen, nth_day(offset), clock_at(hour), words))
}

pub fn her_coach(employee: TestClient) -> Seen<CurrentCoach> {
  Seen.of(employee.send(Server.sharing.my_coach()) else panic("she has one"))
}

pub fn ask_for_visit(
  employee: TestClient,
  task_numbers: List<Int>,
  words: Words = "The new compactor scares me",
) -> Seen<Request> {
  employee.send(Server.requests.ask(her_coach(employee), task_numbers, words))
  her_request(employee)
}

pub fn her_request(employee: TestClient) -> Seen<Request> {
  Seen.of(employee.send(Server.requests.mine()) else panic("she has asked"))
}

// ## On the page

pub const chosen_marks = css("button[aria-pressed=true]")

// A task's box, in the form for a visit or a request.
pub fn box_for(number: Int) -> Text { css(".options input[type=checkbox][value='{number}']") }

pub fn ticked_tasks(tab: BrowserTab) -> List<Int> {
  [1, 2, 3, 4].filter(it => tab.count(box_for(it)) == 1 and tab.is_checked(box_for(it)))
}

// She has no offer and no answer.
pub fn expect_top_line(tab: BrowserTab, awaiting_reply: Int, canceled: Int) {
  var links = List<Text>()
  if awaiting_reply > 0 { links.push(awaiting_reply.with_noun("visit", "visits")) }
  if canceled > 0 { links.push("{canceled} canceled") }
  expect tab.texts(css(".waiting a[href='/visits']")) == links
  expect tab.is_visible("Nothing is waiting for you.") == links.is_empty()
}
