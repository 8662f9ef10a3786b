// How the saved data may change. Each rule compares the State before a change with the State after
// it, and `author` is whoever made the change. Each subject begins with a function that names its
// rules, which `State.rules` calls. There `keeps_rule` checks a rule on every change, and
// `proved require` has `stet prove` show that no mutation ever breaks it. rules.tests breaks each
// one on purpose, in the same order.
import server/private_rows { Private, Reader }
import server/saved_state { Tx }
import ../share/roles { Seat }
import ../share/schedules { Schedule }
import ./limits
import ./runs
import ./state { Decision, Entry, Holder, State, Task, Team, Visit }
import ./visit_plan { Plan, Request }

// ## People

pub fn check_people(before: State, after: State, edit tx: Tx) {
  kept_own_profile = tx.keeps_rule(
    "only they can change their own profile",
    profiles_are_own(before, after, tx.user_id),
  )
  proved require kept_own_profile

  kept_identities = tx.keeps_rule(
    "an address never changes, and nor does a role that's in use",
    identities_stay(before, after),
  )
  proved require kept_identities
}

fn profiles_are_own(before: State, after: State, author: Str) -> Bool {
  after.people.all_changes(before.people, (id, _, _) => id == author)
}

fn identities_stay(before: State, after: State) -> Bool {
  after.people.all_changes(before.people, (id, old_person, new_person) => {
    was = old_person else return true
    now = new_person else return false
    now.email == was.email and (now.role == was.role or not before.is_role_in_use(id))
  })
}

// ## Teams

pub fn check_teams(before: State, after: State, edit tx: Tx) {
  kept_invitations = tx.keeps_rule(
    "someone joins her team only by accepting her invitation",
    team_changes_are_agreed(before, after, tx.user_id),
  )
  proved require kept_invitations

  kept_terms = tx.keeps_rule("each coach has a term of their own", terms_are_new(before, after))
  proved require kept_terms
}

fn team_changes_are_agreed(before: State, after: State, author: Str) -> Bool {
  after.teams.all_changes(before.teams, (employee_id, old_team, new_team) => {
    (was, now) = (old_team else Team {}, new_team else Team {})
    may_change_seat(before, author, employee_id, :coach, was.coach, now.coach)
      and may_change_seat(before, author, employee_id, :supervisor, was.supervisor, now.supervisor)
  })
}

fn may_change_seat(
  db: State,
  author: Str,
  employee_id: Str,
  seat: Seat,
  was: Holder,
  now: Holder,
) -> Bool {
  if was == now { return true }
  person = db.people.get(author)
  is_invitee = was is :invited(email) and person?.email == email
  match now {
    :invited(_) => author == employee_id
    :joined(id) => id == author and is_invitee and person?.role == seat.role
    :nobody => author == employee_id or is_invitee or was == :joined(author)
  }
}

fn terms_are_new(before: State, after: State) -> Bool {
  after.teams.all_changes(before.teams, (_, old_team, new_team) => {
    (was, now) = (old_team else Team {}, new_team else Team {})
    has_new_coach = now.coach is :joined(_) and now.coach != was.coach
    if has_new_coach { now.coach_term > was.coach_term } else { now.coach_term == was.coach_term }
  })
}

// ## Tasks

pub fn check_tasks(before: State, after: State, edit tx: Tx) {
  kept_own_tasks =
    tx.keeps_rule("only she can change her tasks", tasks_are_own(before, after, tx.user_id))
  proved require kept_own_tasks

  kept_tasks = tx.keeps_rule("a task is never deleted", tasks_stay(before, after))
  proved require kept_tasks
}

fn tasks_are_own(before: State, after: State, author: Str) -> Bool {
  after.tasks.all_changes(before.tasks, (key, _, _) => key.0 == author)
}

// Otherwise its number would be given to another task, along with its entries.
fn tasks_stay(before: State, after: State) -> Bool {
  after.tasks.all_changes(before.tasks, (_, _, new_task) => new_task is not none)
}

// ## Entries

pub fn check_entries(before: State, after: State, edit tx: Tx) {
  reader = private_rows.read_as(tx.user_id)

  kept_own_entries =
    tx.keeps_rule("only she can change her entries", entries_are_own(before, after, tx.user_id))
  proved require kept_own_entries

  kept_real_entries = tx.keeps_rule(
    "an entry is for one of her tasks, on a day that has come",
    new_entries_are_real(before, after, tx.now),
  )
  proved require kept_real_entries

  kept_sharing = tx.keeps_rule(
    "an entry is shared only with the coach that she has now",
    sharing_is_current(before, after, reader),
  )
  proved require kept_sharing

  kept_private = tx.keeps_rule(
    "an entry is private until she shares it",
    only_saved_entries_are_shared(before, after, reader),
  )
  proved require kept_private
}

fn entries_are_own(before: State, after: State, author: Str) -> Bool {
  after.entries.all_changes(before.entries, (key, _, new_entry) => {
    key.0 == author and (new_entry is none or new_entry?.owner == author)
  })
}

fn new_entries_are_real(before: State, after: State, now: Moment) -> Bool {
  after.entries.all_changes(before.entries, (key, old_entry, _) => {
    if old_entry is not none { return true }
    (employee, number, day) = key
    person = after.people.get(employee) else return false
    after.tasks.has((employee, number)) and day <= person.today(now)
  })
}

fn sharing_is_current(before: State, after: State, author: Reader) -> Bool {
  after.entries.all_changes(before.entries, (key, old_entry, new_entry) => {
    term = new_entry?.read(author)?.shared_in_term else return true
    old_entry?.read(author)?.shared_in_term == term or after.team_of(key.0).current_term() == term
  })
}

// Sharing is a step of its own, so a mark or a note can't be shared just by being saved.
fn only_saved_entries_are_shared(before: State, after: State, author: Reader) -> Bool {
  after.entries.all_changes(before.entries, (_, old_entry, new_entry) => {
    now = new_entry?.read(author) else return true
    if now.shared_in_term is none { return true }
    was = old_entry?.read(author) else return false
    was.shared_in_term == now.shared_in_term or (was.mark == now.mark and was.note == now.note)
  })
}

// ## Decisions

pub fn check_decisions(before: State, after: State, edit tx: Tx) {
  reader = private_rows.read_as(tx.user_id)

  kept_own_answers =
    tx.keeps_rule("only she can answer an offer", decisions_are_own(before, after, tx.user_id))
  proved require kept_own_answers

  kept_decisions = tx.keeps_rule(
    "her decisions are never changed or removed",
    decisions_stay(before, after, reader),
  )
  proved require kept_decisions

  kept_starts = tx.keeps_rule(
    "every decision starts a new run",
    decisions_start_new_runs(before, after, reader, tx.now),
  )
  proved require kept_starts
}

fn decisions_are_own(before: State, after: State, author: Str) -> Bool {
  after.decisions.all_changes(before.decisions, (key, _, new_row) => {
    key.0 == author and new_row?.owner == author
  })
}

// Her last decision is what keeps a run from being used twice, so a change may only add one.
fn decisions_stay(before: State, after: State, author: Reader) -> Bool {
  after.decisions.all_changes(before.decisions, (_, old_row, new_row) => {
    (was, now) = (history(old_row, author), history(new_row, author))
    now.size == was.size + 1 and now[..was.size] == was
  })
}

fn history(row: Private<List<Decision>>?, author: Reader) -> List<Decision> {
  row?.read(author) else []
}

// This covers a decline too. No day that has passed, that she has marked or that an earlier
// decision left behind can count toward the next offer.
fn decisions_start_new_runs(before: State, after: State, author: Reader, now: Moment) -> Bool {
  after.decisions.all_changes(before.decisions, (key, _, _) => {
    start = runs.start(after, author, key.1) else return false
    person = before.people.get(author.owner) else return false
    latest_entry = runs.latest_marks(before, author, key.1).first()
    start >= person.today(now)
      and start >= (runs.start(before, author, key.1) else start)
      and (if latest_entry is some(entry) { start > entry.day } else { true })
  })
}

// ## Support

pub fn check_support(before: State, after: State, edit tx: Tx) {
  reader = private_rows.read_as(tx.user_id)

  kept_offers = tx.keeps_rule(
    "support goes down only to the level that she was offered",
    less_support_was_offered(before, after, reader),
  )
  proved require kept_offers

  kept_new_run = tx.keeps_rule(
    "a change of support starts a new run",
    new_support_has_no_run(before, after, reader),
  )
  proved require kept_new_run

  kept_decided = tx.keeps_rule(
    "a change of support is saved with its decision",
    new_support_is_decided(before, after, reader),
  )
  proved require kept_decided
}

fn less_support_was_offered(before: State, after: State, author: Reader) -> Bool {
  after.tasks.all_changes(before.tasks, (key, old_task, new_task) => {
    (some(was), some(now)) = (old_task?.support, new_task?.support) else return true
    if not now.is_less_than(was) { return true }
    key.0 == author.owner and runs.offer(before, author, key.1) == now
  })
}

// Otherwise one run could take her down two levels.
fn new_support_has_no_run(before: State, after: State, author: Reader) -> Bool {
  after.tasks.all_changes(before.tasks, (key, old_task, new_task) => {
    old_task is none
      or old_task?.support == new_task?.support
      or runs.length(after, author, key.1) == 0
  })
}

fn new_support_is_decided(before: State, after: State, author: Reader) -> Bool {
  after.tasks.all_changes(before.tasks, (key, old_task, new_task) => {
    (some(was), some(now)) = (old_task?.support, new_task?.support) else return true
    if was == now { return true }
    decisions = history(after.decisions.get(key), author)
    decisions.size > history(before.decisions.get(key), author).size
      and decisions.last() is some(latest)
      and (latest.from, latest.to) == (was, now)
  })
}

// ## Private changes leave no trace

pub fn check_traces(before: State, after: State, edit tx: Tx) {
  kept_entries_hidden = tx.keeps_rule(
    "a change to her entries changes nothing else",
    entries_change_alone(before, after),
  )
  proved require kept_entries_hidden

  kept_decisions_hidden = tx.keeps_rule(
    "a decision changes nothing but her support, and its review day with it",
    decisions_change_only_support(before, after),
  )
  proved require kept_decisions_hidden
}

// Her team sees her tasks, so a mark that moved or reworded one would give itself away.
fn entries_change_alone(before: State, after: State) -> Bool {
  after.entries.all_changes(before.entries, (_, _, _) => false)
    or (other_shown_tables_stay(before, after)
      and after.tasks.all_changes(before.tasks, (_, _, _) => false)
      and after.decisions.all_changes(before.decisions, (_, _, _) => false))
}

// A decline leaves her support as it was, so it then changes nothing that anyone else sees.
fn decisions_change_only_support(before: State, after: State) -> Bool {
  after.decisions.all_changes(before.decisions, (_, _, _) => false)
    or (other_shown_tables_stay(before, after)
      and after.tasks.all_changes(before.tasks, (_, old_task, new_task) => {
        (some(was), some(now)) = (old_task, new_task) else return false
        if now.support == was.support { return now == was }
        now == Task { ..was, support: now.support, reviewed_on: now.reviewed_on }
      }))
}

// Besides her tasks and her entries, these are all the tables that anyone else is shown.
fn other_shown_tables_stay(before: State, after: State) -> Bool {
  after.people.all_changes(before.people, (_, _, _) => false)
    and after.teams.all_changes(before.teams, (_, _, _) => false)
    and after.visits.all_changes(before.visits, (_, _, _) => false)
    and after.schedules.all_changes(before.schedules, (_, _, _) => false)
    and after.requests.all_changes(before.requests, (_, _, _) => false)
}

// ## Review days

pub fn check_review_days(before: State, after: State, edit tx: Tx) {
  kept_review_days =
    tx.keeps_rule("a review day never moves back", review_days_never_go_back(before, after))
  proved require kept_review_days

  kept_reviews = tx.keeps_rule(
    "a review day moves to her today just when the task, its words or its level is new",
    review_days_follow_changes(before, after, tx.now),
  )
  proved require kept_reviews
}

fn review_days_never_go_back(before: State, after: State) -> Bool {
  after.tasks.all_changes(before.tasks, (_, old_task, new_task) => {
    was = old_task?.reviewed_on else return true
    new_task?.reviewed_on is some(now) and now >= was
  })
}

// It moves just when her team can see that the task has changed, so it tells them nothing more than
// the day.
fn review_days_follow_changes(before: State, after: State, now: Moment) -> Bool {
  after.tasks.all_changes(before.tasks, (key, old_task, new_task) => {
    saved = new_task else return true
    if old_task is some(was)
        and (was.name, was.helps, was.support) == (saved.name, saved.helps, saved.support) {
      return saved.reviewed_on == was.reviewed_on
    }

    today = before.people.get(key.0)?.today(now) else return false
    saved.reviewed_on == max(today, old_task?.reviewed_on else today)
  })
}

// ## Shifts

pub fn check_shifts(before: State, after: State, edit tx: Tx) {
  kept_own_shifts =
    tx.keeps_rule("only she can change her shifts", schedules_are_own(before, after, tx.user_id))
  proved require kept_own_shifts
}

fn schedules_are_own(before: State, after: State, author: Str) -> Bool {
  after.schedules.all_changes(before.schedules, (id, _, new_row) => {
    id == author and (new_row is none or new_row?.owner == author)
  })
}

// ## Visits

pub fn check_visits(before: State, after: State, edit tx: Tx) {
  reader = private_rows.read_as(tx.user_id)

  kept_visits = tx.keeps_rule(
    "only her coach plans a visit, and only she replies to it",
    visit_changes_are_allowed(before, after, tx.user_id),
  )
  proved require kept_visits

  kept_suggestions = tx.keeps_rule(
    "a suggestion goes only with her asking for another time",
    suggestions_are_fresh(before, after),
  )
  proved require kept_suggestions

  kept_within_shifts = tx.keeps_rule(
    "no visit is planned, moved or confirmed outside her shifts",
    visits_are_within_shifts(before, after),
  )
  proved require kept_within_shifts

  kept_in_time = tx.keeps_rule(
    "a visit is never confirmed for a time that's over",
    confirmed_visits_are_not_over(before, after, tx.now),
  )
  proved require kept_in_time

  kept_clearing = tx.keeps_rule(
    "only she clears a visit away, once it's canceled, and for good",
    cleared_visits_are_canceled(before, after, reader),
  )
  proved require kept_clearing
}

fn visit_changes_are_allowed(before: State, after: State, author: Str) -> Bool {
  after.visits.all_changes(before.visits, (key, old_row, new_row) => {
    reader = private_rows.read_as(key.0)
    was = old_row?.read(reader)
    now = new_row?.read(reader) else return false
    if now.status is :confirmed | :other_time_wanted {
      earlier = was else return false
      if author == key.0 and is_reply(earlier, now) { return true }
      if not takes_her_suggestion(earlier, now) { return false }
    }

    team = before.team_of(key.0)
    team.coach == :joined(author)
      and now.term == team.coach_term
      and (was?.term else now.term) == now.term
  })
}

fn is_reply(was: Visit, now: Visit) -> Bool {
  was.status != :canceled and was.term == now.term and was.plan == now.plan
}

fn takes_her_suggestion(was: Visit, now: Visit) -> Bool {
  slot = was.suggestion?.slot else return false
  was.status != :canceled
    and now.status == :confirmed
    and now.plan == Plan { ..was.plan, day: slot.day, starts: slot.starts }
}

// Only she can ask for another time, so a suggestion is always hers, and for the plan that she saw.
fn suggestions_are_fresh(before: State, after: State) -> Bool {
  after.visits.all_changes(before.visits, (key, _, new_row) => {
    now = new_row?.read(private_rows.read_as(key.0)) else return true
    now.suggestion is none or now.status == :other_time_wanted
  })
}

// A visit that no longer fits can still be canceled, and she can ask for another time.
fn visits_are_within_shifts(before: State, after: State) -> Bool {
  after.visits.all_changes(before.visits, (key, old_row, new_row) => {
    reader = private_rows.read_as(key.0)
    now = new_row?.read(reader) else return true
    if old_row?.read(reader)?.plan == now.plan and now.status != :confirmed { return true }
    now.plan.fits(after.schedules.get(key.0)?.read(reader) else Schedule {})
  })
}

// Her suggestion can keep a visit open after its planned time, but only so that it can be moved.
fn confirmed_visits_are_not_over(before: State, after: State, now: Moment) -> Bool {
  after.visits.all_changes(before.visits, (key, _, new_row) => {
    visit = new_row?.read(private_rows.read_as(key.0)) else return true
    if visit.status != :confirmed { return true }
    clock = before.people.get(key.0)?.wall_clock(now) else return false
    visit.plan.end() > clock
  })
}

fn cleared_visits_are_canceled(before: State, after: State, author: Reader) -> Bool {
  after.cleared_visits.all_changes(before.cleared_visits, (key, _, new_row) => {
    visit = before.visits.get(key)?.read(author) else return false
    is_canceled = visit.status == :canceled or before.team_of(key.0).current_term() != visit.term
    key.0 == author.owner and is_canceled and new_row is not none
  })
}

// ## Requests

pub fn check_requests(before: State, after: State, edit tx: Tx) {
  kept_requests = tx.keeps_rule(
    "only she asks for a visit, and only the coach that she asked answers",
    request_changes_are_allowed(before, after, tx.user_id),
  )
  proved require kept_requests
}

fn request_changes_are_allowed(before: State, after: State, author: Str) -> Bool {
  after.requests.all_changes(before.requests, (id, old_row, new_row) => {
    (reader, team) = (private_rows.read_as(id), before.team_of(id))
    was = old_row?.read(reader)
    was_open = was is some(it) and team.current_term() == it.term and it.request.answer is none
    may_close = was_open and team.coach == :joined(author)
    if new_row is none { return author == id or may_close }

    now = new_row?.read(reader) else return false
    if team.current_term() != now.term { return false }
    if now.request.answer is none { return author == id and not was_open }
    may_close and was?.request == Request { ..now.request, answer: none }
  })
}

// ## Limits

pub fn check_limits(before: State, after: State, edit tx: Tx) {
  kept_limits =
    tx.keeps_rule("nothing is added beyond a limit", additions_are_within_limits(before, after))
  proved require kept_limits
}

// This only looks at what's added, since an account may be over a limit from before there was one.
fn additions_are_within_limits(before: State, after: State) -> Bool {
  after.tasks.all_changes(before.tasks, (key, old_task, _) => {
    old_task is not none or after.tasks.count_under(key.0) <= limits.max_tasks
  })
    and after.entries.all_changes(before.entries, (key, old_entry, _) => {
      old_entry is not none or after.entries.count_under(key.0) <= limits.max_entries
    })
    and after.entries.all_changes(before.entries, (key, old_entry, new_entry) => {
      has_note(old_entry, key.0)
        or not has_note(new_entry, key.0)
        or after.entries.count_by(it => it.with_note, key.0) <= limits.max_notes
    })
    and after.visits.all_changes(before.visits, (key, old_row, _) => {
      term = before.team_of(key.0).coach_term
      old_row is not none
        or after.visits.count_by(it => it.in_term, (key.0, term)) <= limits.max_visits
    })
}

fn has_note(row: Private<Entry>?, owner: Str) -> Bool {
  row?.read(private_rows.read_as(owner)) is some(entry) and not entry.note.is_empty()
}
