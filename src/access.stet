// Who may see and do what. Queries and mutations get their rows from these functions, and don't
// test the user themselves.
import calls
import time { Date }
import server/backend { User }
import server/private_rows { Private, Reader }
import ../share/roles { Seat }
import ../share/schedules { Schedule }
import ../share/support { Support }
import ./pace { DayMark }
import ./runs
import ./state { Decision, Entry, Person, State, Task, Team, Visit }
import ./visit_plan { Request }

pub fn own_profile(db: State, user: User) -> Person { profile_of(db, user.id) }

fn profile_of(db: State, id: Str) -> Person {
  db.people.get(id) else panic("joining saves a profile")
}

// Each task with its number, in her own order, including those that she has put away.
fn tasks_of(db: State, employee_id: Str) -> List<(Int, Task)> {
  claim every it in result { db.tasks.row((employee_id, it.0)) == it.1 }
  claim every number: Int {
    if db.tasks.row((employee_id, number)) is not none {
      any it in result { it.0 == number }
    }
  }

  claim result.strictly_sorted(is_listed_before)

  rows = db.tasks.all().under(employee_id).to_list()
  numbered = rows.map(((key, saved)) => (key.1, saved))
  prove every j in 0..numbered.size {
    every i in 0..j { numbered[i].0 < numbered[j].0 }
  }

  numbered.sorted_by(it => it.1.position)
}

pub spec fn is_listed_before(a: (Int, Task), b: (Int, Task)) -> Bool {
  (a.1.position, a.0) < (b.1.position, b.0)
}

fn visits_of(db: State, reader: Reader) -> List<(Int, Visit)> {
  db.visits.all()
    .under(reader.owner)
    .to_list()
    .map(((key, stored)) => (key.1, opened(stored, reader)))
}

fn visit_of(db: State, reader: Reader, number: Int) -> Visit {
  opened(db.visits.get((reader.owner, number)) else fail no_such_visit(), reader)
}

fn schedule_of(db: State, reader: Reader) -> Schedule {
  opened(db.schedules.get(reader.owner) else return Schedule {}, reader)
}

// A request and its answer end with their coach's term.
fn request_of(db: State, reader: Reader) -> Request? {
  saved = opened(try db.requests.get(reader.owner), reader)
  if db.team_of(reader.owner).current_term() == saved.term { saved.request } else { none }
}

fn opened<T: Copy>(stored: Private<T>, reader: Reader) -> T {
  stored.read(reader) else panic("a row's owner is in its key")
}

fn no_such_visit() -> calls.CallError { calls.not_found("There is no such visit.") }

// ## An employee

// An employee who is asking about her own rows. Only this module can make one.
pub check Employee { user: User, pub readonly id: Text, person: Person, reader: Reader }
  where user.id == id and reader.owner == id

pub fn as_employee(db: State, user: User) -> Employee {
  claim if succeeds { result.id == user.id and result.reader.owner == user.id }

  person = own_profile(db, user)
  if person.role != :employee {
    fail calls.forbidden("This is only for an employee's account.")
  }

  Employee { user, id: user.id, person, reader: private_rows.read_as(user.id) }
}

pub fn Employee.today(self, now: Moment) -> Date { @person.today(now) }

pub fn Employee.clock(self, now: Moment) -> Moment { @person.wall_clock(now) }

pub fn Employee.team(self, db: State) -> Team { db.team_of(@id) }

// Whoever has accepted that seat on her team.
pub fn Employee.teammate(self, db: State, seat: Seat) -> Person? {
  :joined(person_id) = @team(db).holder(seat) else return none
  db.people.get(person_id)
}

pub fn Employee.tasks(self, db: State) -> List<(Int, Task)> { tasks_of(db, @id) }

pub fn Employee.task(self, db: State, number: Int) -> Task {
  db.tasks.get((@id, number)) else fail calls.not_found("That task isn't on your list.")
}

pub fn Employee.entry(self, db: State, number: Int, day: Date) -> Entry? {
  stored = try db.entries.get((@id, number, day))
  stored.read(@reader)
}

pub fn Employee.entry_count(self, db: State) -> Int { db.entries.count_under(@id) }

pub fn Employee.note_count(self, db: State) -> Int { db.entries.count_by(it => it.with_note, @id) }

pub fn Employee.days_marked(self, db: State, number: Int) -> List<Date> {
  db.entries.all().under((@id, number)).keys().map(key => key.2)
}

pub fn Employee.latest_marks(self, db: State, number: Int) -> List<DayMark> {
  runs.latest_marks(db, @reader, number)
}

pub fn Employee.decisions(self, db: State, number: Int) -> List<Decision> {
  runs.decisions(db, @reader, number)
}

pub fn Employee.run(self, db: State, number: Int) -> Int { runs.length(db, @reader, number) }

pub fn Employee.offer(self, db: State, number: Int) -> Support? { runs.offer(db, @reader, number) }

pub spec fn saved_visit(db: State, employee_id: Str, number: Int) -> Visit? {
  db.visits.row((employee_id, number))?.read(private_rows.read_as(employee_id))
}

pub fn Employee.visits(self, db: State) -> List<(Int, Visit)> {
  claim every it in result { saved_visit(db, @id, it.0) == it.1 }
  claim every number: Int {
    if saved_visit(db, @id, number) is not none {
      any it in result { it.0 == number }
    }
  }

  visits_of(db, @reader)
}

pub fn Employee.visit(self, db: State, number: Int) -> Visit { visit_of(db, @reader, number) }

pub fn Employee.has_cleared(self, db: State, number: Int) -> Bool {
  db.cleared_visits.has((@id, number))
}

pub fn Employee.schedule(self, db: State) -> Schedule {
  claim identical(result, saved_schedule(db, @id))

  schedule_of(db, @reader)
}

pub fn Employee.request(self, db: State) -> Request? { request_of(db, @reader) }

// ## Someone who is invited

// All that an invitation tells them about her.
pub data Invitation { key employee_id: Text, name: Text, email: Text, seat: Seat }

pub fn invitations(db: State, user: User) -> List<Invitation> {
  email = own_profile(db, user).email
  db.teams.all_with_key(it => it.invited, email).keys().map(employee_id => {
    inviter = profile_of(db, employee_id)
    seat: Seat = if db.team_of(employee_id).coach == :invited(email) { :coach } else { :supervisor }
    Invitation { employee_id, name: inviter.name, email: inviter.email, seat }
  })
}

pub fn check_invited(db: State, user: User, employee_id: Str, seat: Seat) {
  if db.team_of(employee_id).holder(seat) != :invited(own_profile(db, user).email) {
    fail calls.not_found("That invitation is no longer open.")
  }
}

// ## Someone on her team

pub fn seat_held(db: State, user: User, employee_id: Str) -> Seat {
  team = db.team_of(employee_id)
  if team.coach == :joined(user.id) { return :coach }
  if team.supervisor == :joined(user.id) { return :supervisor }
  fail calls.not_found("You aren't on that person's team.")
}

// Someone who may see her name and her agreed support. It has no Reader, so it opens nothing
// private.
pub check Teammate { user: User, pub readonly employee_id: Text }

pub spec fn is_on_team(db: State, user: User, employee_id: Str) -> Bool {
  db.teams.row(employee_id) is some(team)
    and (team.coach == :joined(user.id) or team.supervisor == :joined(user.id))
}

// She counts too, since she can preview what her supervisor sees.
pub spec fn Teammate.is_let_in(self, db: State) -> Bool {
  @user.id == @employee_id or is_on_team(db, @user, @employee_id)
}

pub spec fn Teammate.is_for(self, user: User) -> Bool { @user.id == user.id }

pub fn teams_joined(db: State, user: User) -> List<Teammate> {
  claim succeeds == (db.people.row(user.id)?.role != :employee)
  claim if succeeds {
    every it in result { it.is_for(user) and is_on_team(db, user, it.employee_id) }
  }

  claim if succeeds {
    every id: Text {
      if is_on_team(db, user, id) {
        any it in result { it.employee_id == id }
      }
    }
  }

  if own_profile(db, user).role == :employee {
    fail calls.forbidden("This is only for a job coach or a supervisor.")
  }

  db.teams
    .all_with_key(it => it.joined, user.id)
    .keys()
    .map(id => Teammate { user, employee_id: id })
}

pub fn Employee.as_teammate(self) -> Teammate { Teammate { user: @user, employee_id: @id } }

pub fn Teammate.employee_name(self, db: State) -> Text {
  proved require @is_let_in(db)

  profile_of(db, @employee_id).name
}

pub fn Teammate.current_tasks(self, db: State) -> List<(Int, Task)> {
  proved require @is_let_in(db)
  claim every it in result {
    db.tasks.row((@employee_id, it.0)) == it.1 and it.1.is_active
  }

  claim every number: Int {
    if db.tasks.row((@employee_id, number))?.is_active == true {
      any it in result { it.0 == number }
    }
  }

  claim result.strictly_sorted(is_listed_before)

  tasks_of(db, @employee_id).filter(((_, saved)) => saved.is_active)
}

// ## Her coach

// It has no Reader. Her rows are opened for it only by the methods that main.stet lists, and each
// of those claims exactly what comes out.
pub check Coach { user: User, pub readonly employee_id: Text, pub readonly term: Int }

pub spec fn Coach.is_for(self, user: User) -> Bool { @user.id == user.id }

pub spec fn Coach.holds_seat(self, db: State) -> Bool {
  db.teams.row(@employee_id) is some(team)
    and team.coach == :joined(@user.id)
    and team.coach_term == @term
}

pub fn as_coach(db: State, user: User, employee_id: Str) -> Coach {
  spec team = db.team_of(employee_id)
  claim succeeds == (team.coach == :joined(user.id))
  claim if succeeds {
    result.is_for(user) and result.employee_id == employee_id and result.holds_seat(db)
  }

  claim if team.supervisor == :joined(user.id) { fails }

  saved = db.team_of(employee_id)
  if saved.coach != :joined(user.id) { fail calls.not_found("You aren't that person's job coach.") }
  Coach { user, employee_id, term: saved.coach_term }
}

pub fn teams_coached(db: State, user: User) -> List<Coach> {
  claim if succeeds {
    every it in result { it.is_for(user) and it.holds_seat(db) }
  }

  if own_profile(db, user).role != :coach { fail calls.forbidden("This is only for a job coach.") }
  teams_joined(db, user).map(teammate => as_coach(db, user, teammate.employee_id))
}

pub fn Coach.as_teammate(self) -> Teammate { Teammate { user: @user, employee_id: @employee_id } }

pub fn Coach.employee_clock(self, db: State, now: Moment) -> Moment {
  profile_of(db, @employee_id).wall_clock(now)
}

pub fn Coach.employee_today(self, db: State, now: Moment) -> Date {
  profile_of(db, @employee_id).today(now)
}

pub fn Coach.task(self, db: State, number: Int) -> Task {
  proved require @holds_seat(db)

  db.tasks.get((@employee_id, number)) else fail calls.not_found("That task isn't on their list.")
}

pub data DatedEntry { task_number: Int, day: Date, entry: Entry }

// Her entry for that task and day, if it's shared in that term.
pub spec fn shared_entry(db: State, employee_id: Str, term: Int, number: Int, day: Date) -> Entry? {
  entry = try db.entries.row((employee_id, number, day))?.read(private_rows.read_as(employee_id))
  if entry.shared_in_term == term { entry } else { none }
}

pub spec fn comes_before(a: DatedEntry, b: DatedEntry) -> Bool {
  (a.task_number, a.day) < (b.task_number, b.day)
}

pub fn Coach.entries(self, db: State) -> List<DatedEntry> {
  proved require @holds_seat(db)
  claim every it in result {
    shared_entry(db, @employee_id, @term, it.task_number, it.day) == it.entry
  }

  claim every number: Int, day: Date {
    if shared_entry(db, @employee_id, @term, number, day) is not none {
      any it in result { it.task_number == number and it.day == day }
    }
  }

  claim result.strictly_sorted(comes_before)

  reader = private_rows.read_as(@employee_id)
  rows = db.entries.all_with_key(it => it.shared, (@employee_id, @term)).to_list()
  prove every number: Int, day: Date {
    if shared_entry(db, @employee_id, @term, number, day) is not none {
      any row in rows { row.0 == (@employee_id, number, day) }
    }
  }

  shared = rows.filter(
    ((key, stored)) => key.0 == @employee_id and stored.read(reader)?.shared_in_term == @term
  )
  prove every j in 0..shared.size {
    every i in 0..j { shared[i].0 < shared[j].0 }
  }

  shared.map(((key, stored)) => {
    DatedEntry { task_number: key.1, day: key.2, entry: opened(stored, reader) }
  })
}

// Her visit with that number, if it was planned in that term. An earlier coach's visits are left
// out, since they were planned around what that coach was shown.
pub spec fn planned_visit(db: State, employee_id: Str, term: Int, number: Int) -> Visit? {
  visit = try db.visits.row((employee_id, number))?.read(private_rows.read_as(employee_id))
  if visit.term == term { visit } else { none }
}

pub fn Coach.visits(self, db: State) -> List<(Int, Visit)> {
  proved require @holds_seat(db)
  claim every it in result { planned_visit(db, @employee_id, @term, it.0) == it.1 }
  claim every number: Int {
    if planned_visit(db, @employee_id, @term, number) is not none {
      any it in result { it.0 == number }
    }
  }

  visits_of(db, private_rows.read_as(@employee_id)).filter(((_, saved)) => saved.term == @term)
}

pub fn Coach.visit_count(self, db: State) -> Int {
  db.visits.count_by(it => it.in_term, (@employee_id, @term))
}

pub fn Coach.visit(self, db: State, number: Int) -> Visit {
  proved require @holds_seat(db)
  claim succeeds == (planned_visit(db, @employee_id, @term, number) is not none)
  claim if succeeds { planned_visit(db, @employee_id, @term, number) == result }

  saved = visit_of(db, private_rows.read_as(@employee_id), number)
  if saved.term != @term { fail no_such_visit() }
  saved
}

pub spec fn saved_schedule(db: State, employee_id: Str) -> Schedule {
  db.schedules.row(employee_id)?.read(private_rows.read_as(employee_id)) else Schedule {}
}

pub fn Coach.schedule(self, db: State) -> Schedule {
  proved require @holds_seat(db)
  claim identical(result, saved_schedule(db, @employee_id))

  schedule_of(db, private_rows.read_as(@employee_id))
}

// Her request, if it was made in that term and is open. One that's answered is left out, so that
// her coach can't tell when she dismisses it.
pub spec fn open_request(db: State, employee_id: Str, term: Int) -> Request? {
  saved = try db.requests.row(employee_id)?.read(private_rows.read_as(employee_id))
  if saved.term == term and saved.request.answer is none { saved.request } else { none }
}

pub fn Coach.request(self, db: State) -> Request? {
  proved require @holds_seat(db)
  claim result == open_request(db, @employee_id, @term)

  request = try request_of(db, private_rows.read_as(@employee_id))
  if request.answer is none { request } else { none }
}
