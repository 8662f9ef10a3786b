// What the server saves. rules.stet says how it may change, and access.stet says who may see it.
import time { Date }
import tzdata
import server/members
import server/private_rows { Private }
import server/saved_state
import server/store
import ../share/marks { Mark }
import ../share/roles { Role, Seat }
import ../share/schedules { Schedule }
import ../share/support { Support }
import ./promises/over_time
import ./rules
import ./visit_plan { Plan, Request, Status, Suggestion }

// A form shows the message that follows each `where`.
pub type UserName = Text
  where not it.is_blank() and it.char_count() <= 100, "Enter a name of up to 100 characters."

pub type TaskName = Text
  where not it.is_blank() and it.char_count() <= 80, "Name the task in up to 80 characters."

pub type HelpNote = Text where it.char_count() <= 300, "Keep this to 300 characters."
pub type Note = Text where it.char_count() <= 1_000, "Keep the note to 1,000 characters."

pub type DayEnd = Int where 0 <= it <= 12, "Choose a whole hour from midnight to noon."

// The address is in lower case, as an invitation's is. The time zone and the hour at which their
// day ends decide which day is today for them.
pub data Person {
  name: UserName,
  email: Text,
  role: Role,
  time_zone: Text,
  day_ends_at: DayEnd = 0,
}

// What their clock shows, as the Moment at which a clock in UTC would show the same.
pub fn Person.wall_clock(self, now: Moment) -> Moment {
  zone = tzdata.load(@time_zone) else return now
  local = zone.to_local(now)
  local.date.at(local.time)
}

pub fn Person.today(self, now: Moment) -> Date { day_at(@wall_clock(now), @day_ends_at) }

pub fn day_at(clock: Moment, ends_at: DayEnd) -> Date { time.date(clock - 1h * ends_at) }

// All of this is the agreed support, which her whole team may see.
pub data Task {
  name: TaskName,
  helps: HelpNote,
  support: Support,
  position: Int = 0,
  is_active: Bool = true,
  reviewed_on: Date? = none,  // none for a task from before there were review days
}

// A new hour or time zone can make her today earlier than the review day, which then stays.
pub fn Task.reviewed(self, today: Date) -> Task {
  Task { ..self, reviewed_on: max(today, @reviewed_on else today) }
}

// How one task went on one day. A day without the task has no entry. It's shared with the coach of
// one term, so a later coach starts with nothing.
pub data Entry { mark: Mark, note: Note = "", shared_in_term: Int? = none }

pub data EntryIndexes {
  // An employee and a coach's term. With this, nothing that's done for a coach walks a private
  // entry.
  shared: store.Index<(Text, Int)>,
  with_note: store.Index<Text>,  // by employee
}

pub EntryIndexes is store.Indexes<(Text, Int, Date), Private<Entry>> {
  fn add_keys(edit self, key: (Text, Int, Date), stored: Private<Entry>) {
    term = stored.read_for_index(@shared).shared_in_term
    if term is some(number) { @shared.add((stored.owner, number)) }
    if not stored.read_for_index(@with_note).note.is_empty() { @with_note.add(key.0) }
  }
}

// Her answer to an offer, or her choice of more support. `from` and `to` are equal if she declined.
pub data Decision { day: Date, from: Support, to: Support, next_run_starts: Date }

pub type Holder = nobody | invited(email: Text) | joined(person_id: Text)

// Nobody is both her coach and her supervisor. Each time that a coach joins, a new term begins.
pub data Team { coach: Holder = :nobody, supervisor: Holder = :nobody, coach_term: Int = 0 }
  where coach == :nobody or coach != supervisor

pub fn Team.holder(self, seat: Seat) -> Holder {
  if seat == :coach { @coach } else { @supervisor }
}

pub fn Team.with_holder(self, seat: Seat, holder: Holder) -> Team {
  if seat == :supervisor { return Team { ..self, supervisor: holder } }
  coach_term = if holder is :joined(_) { @coach_term + 1 } else { @coach_term }
  Team { ..self, coach: holder, coach_term }
}

// The term that's running, or none if she has no coach.
pub fn Team.current_term(self) -> Int? {
  if @coach is :joined(_) { @coach_term } else { none }
}

pub data TeamIndexes { invited: store.Index<Text>, joined: store.Index<Text> }

pub TeamIndexes is store.Indexes<Text, Team> {
  fn add_keys(edit self, _employee_id: Text, team: Team) {
    if team.coach is :invited(email) { @invited.add(email) }
    if team.supervisor is :invited(email) { @invited.add(email) }
    if team.coach is :joined(id) { @joined.add(id) }
    if team.supervisor is :joined(id) { @joined.add(id) }
  }
}

// `term` is that of the coach who planned it. `series` is the number of the first of its weekly
// visits.
pub data Visit {
  term: Int,
  plan: Plan,
  status: Status,
  series: Int? = none,
  suggestion: Suggestion? = none,
}

pub data VisitIndexes { in_term: store.Index<(Text, Int)> }  // by employee and term

pub VisitIndexes is store.Indexes<(Text, Int), Private<Visit>> {
  fn add_keys(edit self, key: (Text, Int), stored: Private<Visit>) {
    @in_term.add((key.0, stored.read_for_index(@in_term).term))
  }
}

pub type VisitTable = store.Table<(Text, Int), Private<Visit>, store.InMemory, VisitIndexes>

// `term` is that of the coach whom she asked.
pub data SavedRequest { term: Int, request: Request }

// An employee's rows have her id first in their keys. She has her own numbering, from 1, since ids
// that the whole server shared would show how many hidden rows came between two visible ones.
pub type State {
  pub people: store.Table<Text, Person> = store.Table(),  // by account id
  pub teams: store.Table<Text, Team, store.InMemory, TeamIndexes> = store.Table(),
  pub tasks: store.Table<(Text, Int), Task> = store.Table(),
  // by task and day
  pub entries: store.Table<(Text, Int, Date), Private<Entry>, store.InMemory, EntryIndexes> =
    store.Table(),
  pub decisions: store.Table<(Text, Int), Private<List<Decision>>> = store.Table(),  // by task
  pub visits: VisitTable = store.Table(),
  // These are kept apart from the visits, so that a coach can't tell which she has cleared away.
  pub cleared_visits: store.Table<(Text, Int), ()> = store.Table(),
  pub schedules: store.Table<Text, Private<Schedule>> = store.Table(),
  pub requests: store.Table<Text, Private<SavedRequest>> = store.Table(),
}

pub State is store.Tables

pub fn State.team_of(self, employee_id: Str) -> Team { @teams.get(employee_id) else Team {} }

// Whether they have begun to use their role, by listing a task, or by having or joining a team.
pub fn State.is_role_in_use(self, id: Str) -> Bool {
  team = @team_of(id)
  @tasks.count_under(id) > 0
    or team.coach != :nobody
    or team.supervisor != :nobody
    or @teams.count_by(it => it.joined, id) > 0
}

pub const database = saved_state.Database<State>.new()

// Users sign in with an email address that they've shown is theirs. Their session is in a cookie.
pub const store_options: saved_state.Options = saved_state.Options {
  members: members.Options { token_transport: :cookie, names: :confirmed_emails },
}

pub State is saved_state.Stored {
  keeps_members = true
  keeps_jobs = true

  // This runs after every change, whichever mutation made it. If a rule is broken, nothing is
  // saved.
  fn rules(before: State, after: State, edit tx: saved_state.Tx) {
    // A new table won't compile until it's listed here.
    State {
      people: _,
      teams: _,
      tasks: _,
      entries: _,
      decisions: _,
      visits: _,
      cleared_visits: _,
      schedules: _,
      requests: _,
    } = after

    rules.check_people(before, after, edit tx)
    rules.check_teams(before, after, edit tx)
    rules.check_tasks(before, after, edit tx)
    rules.check_entries(before, after, edit tx)
    rules.check_decisions(before, after, edit tx)
    rules.check_support(before, after, edit tx)
    rules.check_traces(before, after, edit tx)
    rules.check_review_days(before, after, edit tx)
    rules.check_shifts(before, after, edit tx)
    rules.check_visits(before, after, edit tx)
    rules.check_requests(before, after, edit tx)
    rules.check_limits(before, after, edit tx)

    // promises/over_time.stet builds on these. The `if` leaves out the tests that break a rule on
    // purpose.
    if not tx.skips_proof {
      proved require over_time.uses_up_runs(before, after)
      proved require over_time.starts_coaches_afresh(before, after)
    }
  }
}
