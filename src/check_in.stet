// An employee's check-in, where she marks how each task went on one day.
import calls { Edit, Seen }
import time { Date }
import server/backend { Now, User }
import server/private_rows { Private }
import ../share/marks { Mark }
import ./access { Employee }
import ./limits
import ./state { Entry, State }

pub type Note = state.Note

pub data OwnEntry { task_number: Int, day: Date, mark: Mark, note: Note, is_shared: Bool }
pub data Line { key task_number: Int, task_name: Text, entry: OwnEntry? }
pub data WeekDay { key day: Date, entry_count: Int }
pub data CheckIn { day: Date, today: Date, week: List<WeekDay>, lines: List<Line> }

pub fn own_entry(db: State, me: Employee, task_number: Int, day: Date) -> OwnEntry? {
  saved = try me.entry(db, task_number, day)
  is_shared = saved.shared_in_term is some(term) and me.team(db).current_term() == term
  OwnEntry { task_number, day, mark: saved.mark, note: saved.note, is_shared }
}

// With no day, this gives today's. A later day can have entries, if she has since changed her hour
// or her time zone.
export query on_day(user: User, db: State, now: Now, day: Date?) -> CheckIn {
  me = access.as_employee(db, user)
  today = me.today(now)
  shown = day else today
  lines = lines_on(db, me, shown, today)
  if lines.is_empty() { check_has_come(shown, today) }
  week = week_of(shown).map(date => WeekDay {
    day: date,
    entry_count: lines_on(db, me, date, today).count(line => line.entry is not none),
  })

  CheckIn { day: shown, today, week, lines }
}

export query entry(user: User, db: State, number: Int, day: Date) -> OwnEntry? {
  own_entry(db, access.as_employee(db, user), number, day)
}

// A task has a line if she has marked it on that day, or still can.
fn lines_on(db: State, me: Employee, day: Date, today: Date) -> List<Line> {
  var lines = List<Line>()
  for (number, saved) in me.tasks(db) {
    entry = own_entry(db, me, number, day)
    if (saved.is_active and day <= today) or entry is not none {
      lines.push(Line { task_number: number, task_name: saved.name, entry })
    }
  }

  lines
}

fn week_of(day: Date) -> List<Date> {
  [1, 2, 3, 4, 5, 6, 7].filter_map(weekday => day.plus_days(weekday - day.weekday()))
}

// A task has one entry a day, so marking it again corrects that entry, and keeps the rest.
// `is_for_today` says that her screen called that day today, as one that's left open overnight may.
export mutation mark(
  user: User,
  edit db: State,
  now: Now,
  number: Int,
  day: Date,
  mark: Mark,
  is_for_today: Bool = false,
) {
  me = access.as_employee(db, user)
  earlier = me.entry(db, number, day)
  if earlier is none { check_has_come(day, me.today(now)) }
  if is_for_today and day != me.today(now) {
    fail calls.invalid(
      "The day has changed, so that wasn't saved. Check the day, and mark it again."
    )
  }

  if not me.task(db, number).is_active and earlier is none {
    fail calls.invalid("You have put that task away. Bring it back to mark it.")
  }

  if earlier is none { limits.check_room_for_entry(me.entry_count(db)) }
  var entry = earlier else Entry { mark }
  entry.mark = mark
  db.entries.put((me.id, number, day), Private(me.id, entry))
}

export mutation write_note(
  user: User,
  edit db: State,
  number: Int,
  day: Date,
  change: Edit<Note>,
) -> Note {
  me = access.as_employee(db, user)
  var entry = me.entry(db, number, day) else fail entry_is_gone()
  typed = change.over(entry.note)

  // The page shows a blank note as none, so it mustn't take up room.
  note: Note = if typed.is_blank() { "" } else { typed }
  if entry.note.is_empty() and not note.is_empty() { limits.check_room_for_note(me.note_count(db)) }
  entry.note = note
  db.entries.put((me.id, number, day), Private(me.id, entry))
  entry.note
}

// Makes it a day without that task again.
export mutation clear(user: User, edit db: State, seen: Seen<OwnEntry>) {
  me = access.as_employee(db, user)
  (number, day) = (seen.value.task_number, seen.value.day)
  current = own_entry(db, me, number, day) else return
  seen.check_unchanged(current)
  db.entries.remove((me.id, number, day))
}

fn check_has_come(day: Date, today: Date) {
  if day > today {
    fail calls.invalid("That day hasn't come yet. You can check in on the day.")
  }
}

fn entry_is_gone() -> calls.CallError {
  calls.not_found("That task has no entry on that day. Mark how it went first.")
}
