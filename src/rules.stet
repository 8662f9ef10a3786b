// How the saved data may change. Each function compares the State before a change with the State
// after it, and `State.rules` calls them all. `author` is the id of whoever made the change.
import server/private_rows { Private, Reader }
import ../share/roles { Seat }
import ../share/schedules { Schedule }
import ./limits
import ./runs
import ./state { Decision, Entry, Holder, State, Task, Team, Visit }
import ./visit_plan { Plan, Request }

pub fn profiles_are_own(before: State, after: State, author: Str) -> Bool {
  after.people.all_changes(before.people, (id, _, _) => id == author)
}

pub fn identities_stay(before: State, after: State) -> Bool {
  after.people.all_changes(before.people, (id, old_person, new_person) => {
    was = old_person else return true
    now = new_person else return false
    now.email == was.email and (now.role == was.role or not before.is_role_in_use(id))
  })
}

pub fn team_changes_are_agreed(before: State, after: State, author: Str) -> Bool {
  after.teams.all_changes(before.teams, (employee_id, old_team, new_team) => {
    (was, now) = (old_team else Team {}, new_team else Team {})
    may_change_seat(before, author, employee_id, :coach, was.coach, now.coach)
      and may_change_seat(before, author, employee_id, :supervisor, was.supervisor, now.supervisor)
  })
}

fn may_change_seat(
  db: State,
  author: Str,
  employee_id: Str,
  seat: Seat,
  was: Holder,
  now: Holder,
) -> Bool {
  if was == now { return true }
  person = db.people.get(author)
  is_invitee = was is :invited(email) and person?.email == email
  match now {
    :invited(_) => author == employee_id
    :joined(id) => id == author and is_invitee and person?.role == seat.role
    :nobody => author == employee_id or is_invitee or was == :joined(author)
  }
}

pub fn terms_are_new(before: State, after: State) -> Bool {
  after.teams.all_changes(before.teams, (_, old_team, new_team) => {
    (was, now) = (old_team else Team {}, new_team else Team {})
    has_new_coach = now.coach is :joined(_) and now.coach != was.coach
    if has_new_coach { now.coach_term > was.coach_term } else { now.coach_term == was.coach_term }
  })
}

pub fn tasks_are_own(before: State, after: State, author: Str) -> Bool {
  after.tasks.all_changes(before.tasks, (key, _, _) => key.0 == author)
}

// Otherwise its number would be given to another task, along with its entries.
pub fn tasks_stay(before: State, after: State) -> Bool {
  after.tasks.all_changes(before.tasks, (_, _, new_task) => new_task is not none)
}

pub fn review_days_never_go_back(before: State, after: State) -> Bool {
  after.tasks.all_changes(before.tasks, (_, old_task, new_task) => {
    was = old_task?.reviewed_on else return true
    new_task?.reviewed_on is some(now) and now >= was
  })
}

// It moves just when her team can see that the task has changed, so it tells them nothing more than
// the day.
pub fn review_days_follow_changes(before: State, after: State, now: Moment) -> Bool {
  after.tasks.all_changes(before.tasks, (key, old_task, new_task) => {
    saved = new_task else return true
    if old_task is some(was)
        and (was.name, was.helps, was.support) == (saved.name, saved.helps, saved.support) {
      return saved.reviewed_on == was.reviewed_on
    }

    today = before.people.get(key.0)?.today(now) else return false
    saved.reviewed_on == max(today, old_task?.reviewed_on else today)
  })
}

pub fn entries_are_own(before: State, after: State, author: Str) -> Bool {
  after.entries.all_changes(before.entries, (key, _, new_entry) => {
    key.0 == author and (new_entry is none or new_entry?.owner == author)
  })
}

pub fn new_entries_are_real(before: State, after: State, now: Moment) -> Bool {
  after.entries.all_changes(before.entries, (key, old_entry, _) => {
    if old_entry is not none { return true }
    (employee, number, day) = key
    person = after.people.get(employee) else return false
    after.tasks.has((employee, number)) and day <= person.today(now)
  })
}

pub fn sharing_is_current(before: State, after: State, author: Reader) -> Bool {
  after.entries.all_changes(before.entries, (key, old_entry, new_entry) => {
    term = new_entry?.read(author)?.shared_in_term else return true
    old_entry?.read(author)?.shared_in_term == term or after.team_of(key.0).current_term() == term
  })
}

// Sharing is a step of its own, so a mark or a note can't be shared just by being saved.
pub fn only_saved_entries_are_shared(before: State, after: State, author: Reader) -> Bool {
  after.entries.all_changes(before.entries, (_, old_entry, new_entry) => {
    now = new_entry?.read(author) else return true
    if now.shared_in_term is none { return true }
    was = old_entry?.read(author) else return false
    was.shared_in_term == now.shared_in_term or (was.mark == now.mark and was.note == now.note)
  })
}

pub fn decisions_are_own(before: State, after: State, author: Str) -> Bool {
  after.decisions.all_changes(before.decisions, (key, _, new_row) => {
    key.0 == author and new_row?.owner == author
  })
}

// Her last decision is what keeps a run from being used twice, so a change may only add one.
pub fn decisions_stay(before: State, after: State, author: Reader) -> Bool {
  after.decisions.all_changes(before.decisions, (_, old_row, new_row) => {
    (was, now) = (history(old_row, author), history(new_row, author))
    now.size == was.size + 1 and now[..was.size] == was
  })
}

fn history(row: Private<List<Decision>>?, author: Reader) -> List<Decision> {
  row?.read(author) else []
}

// This covers a decline too. No day that has passed, that she has marked or that an earlier
// decision left behind can count toward the next offer.
pub fn decisions_start_new_runs(before: State, after: State, author: Reader, now: Moment) -> Bool {
  after.decisions.all_changes(before.decisions, (key, _, _) => {
    start = runs.start(after, author, key.1) else return false
    person = before.people.get(author.owner) else return false
    latest_entry = runs.latest_marks(before, author, key.1).first()
    start >= person.today(now)
      and start >= (runs.start(before, author, key.1) else start)
      and (if latest_entry is some(entry) { start > entry.day } else { true })
  })
}

pub fn less_support_was_offered(before: State, after: State, author: Reader) -> Bool {
  after.tasks.all_changes(before.tasks, (key, old_task, new_task) => {
    (some(was), some(now)) = (old_task?.support, new_task?.support) else return true
    if not now.is_less_than(was) { return true }
    key.0 == author.owner and runs.offer(before, author, key.1) == now
  })
}

// Otherwise one run could take her down two levels.
pub fn new_support_has_no_run(before: State, after: State, author: Reader) -> Bool {
  after.tasks.all_changes(before.tasks, (key, old_task, new_task) => {
    old_task is none
      or old_task?.support == new_task?.support
      or runs.length(after, author, key.1) == 0
  })
}

pub fn new_support_is_decided(before: State, after: State, author: Reader) -> Bool {
  after.tasks.all_changes(before.tasks, (key, old_task, new_task) => {
    (some(was), some(now)) = (old_task?.support, new_task?.support) else return true
    if was == now { return true }
    decisions = history(after.decisions.get(key), author)
    decisions.size > history(before.decisions.get(key), author).size
      and decisions.last() is some(latest)
      and (latest.from, latest.to) == (was, now)
  })
}

// Her team sees her tasks, so a mark that moved or reworded one would give itself away.
pub fn entries_change_alone(before: State, after: State) -> Bool {
  after.entries.all_changes(before.entries, (_, _, _) => false)
    or (people_and_visits_stay(before, after)
      and after.tasks.all_changes(before.tasks, (_, _, _) => false)
      and after.decisions.all_changes(before.decisions, (_, _, _) => false))
}

// A decline leaves her support as it was, so it then changes nothing that anyone else sees.
pub fn decisions_change_only_support(before: State, after: State) -> Bool {
  after.decisions.all_changes(before.decisions, (_, _, _) => false)
    or (people_and_visits_stay(before, after)
      and after.tasks.all_changes(before.tasks, (_, old_task, new_task) => {
        (some(was), some(now)) = (old_task, new_task) else return false
        if now.support == was.support { return now == was }
        now == Task { ..was, support: now.support, reviewed_on: now.reviewed_on }
      }))
}

fn people_and_visits_stay(before: State, after: State) -> Bool {
  after.people.all_changes(before.people, (_, _, _) => false)
    and after.teams.all_changes(before.teams, (_, _, _) => false)
    and after.visits.all_changes(before.visits, (_, _, _) => false)
    and after.schedules.all_changes(before.schedules, (_, _, _) => false)
    and after.requests.all_changes(before.requests, (_, _, _) => false)
}

pub fn schedules_are_own(before: State, after: State, author: Str) -> Bool {
  after.schedules.all_changes(before.schedules, (id, _, new_row) => {
    id == author and (new_row is none or new_row?.owner == author)
  })
}

pub fn visit_changes_are_allowed(before: State, after: State, author: Str) -> Bool {
  after.visits.all_changes(before.visits, (key, old_row, new_row) => {
    reader = private_rows.read_as(key.0)
    was = old_row?.read(reader)
    now = new_row?.read(reader) else return false
    if now.status is :confirmed | :other_time_wanted {
      earlier = was else return false
      if author == key.0 and is_reply(earlier, now) { return true }
      if not takes_her_suggestion(earlier, now) { return false }
    }

    team = before.team_of(key.0)
    team.coach == :joined(author)
      and now.term == team.coach_term
      and (was?.term else now.term) == now.term
  })
}

fn is_reply(was: Visit, now: Visit) -> Bool {
  was.status != :canceled and was.term == now.term and was.plan == now.plan
}

fn takes_her_suggestion(was: Visit, now: Visit) -> Bool {
  slot = was.suggestion?.slot else return false
  was.status != :canceled
    and now.status == :confirmed
    and now.plan == Plan { ..was.plan, day: slot.day, starts: slot.starts }
}

// Only she can ask for another time, so a suggestion is always hers, and for the plan that she saw.
pub fn suggestions_are_fresh(before: State, after: State) -> Bool {
  after.visits.all_changes(before.visits, (key, _, new_row) => {
    now = new_row?.read(private_rows.read_as(key.0)) else return true
    now.suggestion is none or now.status == :other_time_wanted
  })
}

// A visit that no longer fits can still be canceled, and she can ask for another time.
pub fn visits_are_within_shifts(before: State, after: State) -> Bool {
  after.visits.all_changes(before.visits, (key, old_row, new_row) => {
    reader = private_rows.read_as(key.0)
    now = new_row?.read(reader) else return true
    if old_row?.read(reader)?.plan == now.plan and now.status != :confirmed { return true }
    now.plan.fits(after.schedules.get(key.0)?.read(reader) else Schedule {})
  })
}

// Her suggestion can keep a visit open after its planned time, but only so that it can be moved.
pub fn confirmed_visits_are_not_over(before: State, after: State, now: Moment) -> Bool {
  after.visits.all_changes(before.visits, (key, _, new_row) => {
    visit = new_row?.read(private_rows.read_as(key.0)) else return true
    if visit.status != :confirmed { return true }
    clock = before.people.get(key.0)?.wall_clock(now) else return false
    visit.plan.end() > clock
  })
}

pub fn cleared_visits_are_canceled(before: State, after: State, author: Reader) -> Bool {
  after.cleared_visits.all_changes(before.cleared_visits, (key, _, new_row) => {
    visit = before.visits.get(key)?.read(author) else return false
    is_canceled = visit.status == :canceled or before.team_of(key.0).current_term() != visit.term
    key.0 == author.owner and is_canceled and new_row is not none
  })
}

pub fn request_changes_are_allowed(before: State, after: State, author: Str) -> Bool {
  after.requests.all_changes(before.requests, (id, old_row, new_row) => {
    (reader, team) = (private_rows.read_as(id), before.team_of(id))
    was = old_row?.read(reader)
    was_open = was is some(it) and team.current_term() == it.term and it.request.answer is none
    may_close = was_open and team.coach == :joined(author)
    if new_row is none { return author == id or may_close }

    now = new_row?.read(reader) else return false
    if team.current_term() != now.term { return false }
    if now.request.answer is none { return author == id and not was_open }
    may_close and was?.request == Request { ..now.request, answer: none }
  })
}

// This only looks at what's added, since an account may be over a limit from before there was one.
pub fn additions_are_within_limits(before: State, after: State) -> Bool {
  after.tasks.all_changes(before.tasks, (key, old_task, _) => {
    old_task is not none or after.tasks.count_under(key.0) <= limits.max_tasks
  })
    and after.entries.all_changes(before.entries, (key, old_entry, _) => {
      old_entry is not none or after.entries.count_under(key.0) <= limits.max_entries
    })
    and after.entries.all_changes(before.entries, (key, old_entry, new_entry) => {
      has_note(old_entry, key.0)
        or not has_note(new_entry, key.0)
        or after.entries.count_by(it => it.with_note, key.0) <= limits.max_notes
    })
    and after.visits.all_changes(before.visits, (key, old_row, _) => {
      term = before.team_of(key.0).coach_term
      old_row is not none
        or after.visits.count_by(it => it.in_term, (key.0, term)) <= limits.max_visits
    })
}

fn has_note(row: Private<Entry>?, owner: Str) -> Bool {
  row?.read(private_rows.read_as(owner)) is some(entry) and not entry.note.is_empty()
}
