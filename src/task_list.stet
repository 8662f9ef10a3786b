// An employee's list of the regular tasks of her job.
import calls { Edit }
import time { Date }
import unicode
import server/backend { Now, User }
import server/store
import ../share/support { Support }
import ./access { Employee }
import ./limits
import ./offers { Offer }
import ./state { HelpNote, State, Task, TaskName }

pub data Details { name: TaskName, helps: HelpNote }

pub data OwnTask {
  key number: Int,
  details: Details,
  support: Support,
  reviewed_on: Date?,
  is_active: Bool,
  run: Int,
  offer: Offer?,
}

fn Details.new(saved: Task) -> Details { Details { name: saved.name, helps: saved.helps } }

fn OwnTask.new(db: State, me: Employee, number: Int, saved: Task) -> OwnTask {
  OwnTask {
    number,
    details: Details(saved),
    support: saved.support,
    reviewed_on: saved.reviewed_on,
    is_active: saved.is_active,
    run: me.run(db, number),
    offer: offers.offer_for(db, me, number, saved),
  }
}

export query all(user: User, db: State) -> List<OwnTask> {
  me = access.as_employee(db, user)
  me.tasks(db).map(((number, saved)) => OwnTask(db, me, number, saved))
}

export query one(user: User, db: State, number: Int) -> OwnTask {
  me = access.as_employee(db, user)
  OwnTask(db, me, number, me.task(db, number))
}

// Returns the new task's number.
export mutation add(
  user: User,
  edit db: State,
  now: Now,
  details: Details,
  support: Support,
) -> Int {
  me = access.as_employee(db, user)
  count = db.tasks.count_under(me.id)
  limits.check_room_for_task(count)
  number = count + 1
  check_name_is_free(me.tasks(db), number, details.name)
  db.tasks.insert((me.id, number), Task {
    name: details.name,
    helps: details.helps,
    support,
    position: number,
    reviewed_on: me.today(now),
  })

  number
}

export mutation describe(
  user: User,
  edit db: State,
  now: Now,
  number: Int,
  change: Edit<Details>,
) -> Details {
  me = access.as_employee(db, user)
  saved = me.task(db, number)
  details = change.over(Details(saved))
  check_name_is_free(me.tasks(db), number, details.name)
  (today, described) = (me.today(now), Task { ..saved, name: details.name, helps: details.helps })
  db.tasks.put((me.id, number), if described == saved { saved } else { described.reviewed(today) })
  details
}

// A task that she no longer does is put away and not deleted, so that its entries keep their
// meaning.
export mutation set_active(user: User, edit db: State, number: Int, is_active: Bool) {
  me = access.as_employee(db, user)
  db.tasks.put((me.id, number), Task { ..me.task(db, number), is_active })
}

// Puts a task just before another, or else last, so that her list can follow the order of a shift.
export mutation move(user: User, edit db: State, number: Int, before: Int?) {
  me = access.as_employee(db, user)
  _ = me.task(db, number)  // This refuses a number that isn't one of hers.
  if before == number { return }
  var order = me.tasks(db).map(it => it.0).filter(it => it != number)
  order.insert(order.find_where(it => it == before) else order.size, number)
  put_in_order(edit db.tasks, me.id, order)
}

fn put_in_order(edit tasks: store.Table<(Text, Int), Task>, employee_id: Str, order: [Int]) {
  for position, placed in order {
    // For the proof of `State.rules`: so far, this has only edited her tasks, and only their
    // positions.
    invariant tasks.has_same_origin(old tasks)
    invariant every key: (Text, Int) {
      (was, now) = ((old tasks).row(key), tasks.row(key))
      if key.0 == employee_id and was is some(saved) {
        now is some(moved) and identical(moved, Task { ..saved, position: moved.position })
      } else {
        identical(now, was)
      }
    }

    _ = tasks.update((employee_id, placed), saved => { saved.position = position })
  }
}

fn check_name_is_free(tasks: [(Int, Task)], number: Int, name: Str) {
  (_, other) = tasks.first_where(
    it => it.0 != number and unicode.name_key(it.1.name) == unicode.name_key(name)
  ) else return
  if other.is_active {
    fail calls.invalid("You already have a task with that name.")
  }

  fail calls.invalid("You put away a task with that name. You can bring it back from My tasks.")
}
