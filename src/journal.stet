// All of an employee's entries in one place, with who can see each.
import fields
import time { Date }
import server/backend { User }
import ../share/marks { Mark }
import ./access
import ./check_in
import ./state { Note, State }

pub data JournalRow {
  day: Date,
  task_number: Int,
  task_name: Text,
  mark: Mark,
  note: Note,
  is_shared: Bool,
}

pub JournalRow is fields.Fields

export query rows(user: User, db: State) -> List<JournalRow> {
  me = access.as_employee(db, user)
  var found = List<JournalRow>()
  for (number, saved) in me.tasks(db) {
    for day in me.days_marked(db, number) {
      entry = check_in.own_entry(db, me, number, day) else panic("she marked that day")
      found.push(JournalRow {
        day,
        task_number: number,
        task_name: saved.name,
        mark: entry.mark,
        note: entry.note,
        is_shared: entry.is_shared,
      })
    }
  }

  found
}
