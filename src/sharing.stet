// An employee's choice of which entries her coach sees. An entry is private until she shares it.
import calls { Seen }
import time { Date }
import server/backend { User }
import server/private_rows { Private }
import ./access { Employee }
import ./check_in { OwnEntry }
import ./state { Entry, State }

pub data CurrentCoach { name: Text, term: Int }

// What she saw when she chose to share: who would read it, and what it said.
pub data Sharing { coach: CurrentCoach, entries: List<OwnEntry> }

pub fn current_coach(db: State, me: Employee) -> CurrentCoach? {
  person = try me.teammate(db, :coach)
  CurrentCoach { name: person.name, term: me.team(db).coach_term }
}

export query my_coach(user: User, db: State) -> CurrentCoach? {
  current_coach(db, access.as_employee(db, user))
}

export mutation share(user: User, edit db: State, seen: Seen<Sharing>) {
  me = access.as_employee(db, user)
  coach = current_coach(db, me)
    else fail calls.invalid("You have no job coach now, so nothing was shared.")
  entries = seen.value.entries.filter_map(it => check_in.own_entry(db, me, it.task_number, it.day))
  seen.check_unchanged(Sharing { coach, entries })
  for done, entry in entries {
    // So far, this has shared the entries that it has come to, and changed nothing else.
    invariant db.entries.has_same_origin(old db.entries)
    invariant every key: (Text, Int, Date) {
      (was, now) = ((old db.entries).row(key), db.entries.row(key))
      if is_among(entries[..done], me.id, key) {
        is_shared_copy(now, was, me.id, coach.term)
      } else {
        identical(now, was)
      }
    }

    set_sharing(edit db, me, entry.task_number, entry.day, coach.term)
  }
}

// This takes no `Seen`, since making an entry private should never be refused.
export mutation make_private(user: User, edit db: State, number: Int, day: Date) {
  me = access.as_employee(db, user)
  set_sharing(edit db, me, number, day, none)
}

fn set_sharing(edit db: State, me: Employee, number: Int, day: Date, term: Int?) {
  entry = me.entry(db, number, day) else return
  db.entries.put((me.id, number, day), Private(me.id, Entry { ..entry, shared_in_term: term }))
}

pub spec fn is_among(entries: [OwnEntry], owner: Str, key: (Text, Int, Date)) -> Bool {
  key.0 == owner and any it in entries { it.task_number == key.1 and it.day == key.2 }
}

pub spec fn is_shared_copy(
  now: Private<Entry>?,
  was: Private<Entry>?,
  owner: Str,
  term: Int,
) -> Bool {
  reader = private_rows.read_as(owner)
  was?.read(reader) is some(entry) and now?.read(reader) == Entry { ..entry, shared_in_term: term }
}
