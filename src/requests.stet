// She asks for a visit. Her coach plans one from that, or closes it with an answer.
import calls { Seen }
import server/backend { Now, User }
import server/private_rows { Private }
import ./access
import ./sharing { CurrentCoach }
import ./state { SavedRequest, State }
import ./visit_plan { Request, Words }

// ## Her side

export query mine(user: User, db: State) -> Request? { access.as_employee(db, user).request(db) }

// `seen` is the coach that her screen named, so that her words can't go to the next one.
export mutation ask(
  user: User,
  edit db: State,
  now: Now,
  seen: Seen<CurrentCoach>,
  task_numbers: List<Int>,
  words: Words,
) {
  me = access.as_employee(db, user)
  coach = sharing.current_coach(db, me) else fail calls.invalid("You have no job coach to ask.")
  seen.check_unchanged(coach)
  if me.request(db) is some(earlier) and earlier.answer is none {
    fail calls.invalid("You have already asked for a visit. Withdraw that request first.")
  }

  current = me.as_teammate().current_tasks(db).map(it => it.0)
  if task_numbers.is_empty() { fail calls.invalid("Choose at least one task.") }
  if not task_numbers.all(number => current.has(number)) {
    fail calls.invalid("One of those tasks is no longer on your list.")
  }

  chosen = current.filter(number => task_numbers.has(number))
  request = Request { asked_at: now, task_numbers: chosen, words, answer: none }
  db.requests.put(me.id, Private(me.id, SavedRequest { term: coach.term, request }))
}

// Withdraws her request, or dismisses its answer.
export mutation remove(user: User, edit db: State, seen: Seen<Request>) {
  me = access.as_employee(db, user)
  seen.check_unchanged(me.request(db) else fail no_longer_open())
  db.requests.remove(me.id)
}

fn no_longer_open() -> calls.CallError { calls.invalid("That request is no longer open.") }

// ## Her coach's side

export mutation answer(
  user: User,
  edit db: State,
  employee_id: Text,
  seen: Seen<Request>,
  words: Words,
) {
  coach = access.as_coach(db, user, employee_id)
  open = coach.request(db) else fail no_longer_open()
  seen.check_unchanged(open)
  request = Request { ..open, answer: words }
  db.requests.put(employee_id, Private(employee_id, SavedRequest { term: coach.term, request }))
}

// `planned_from` is the request that a new visit answers, if there is one.
pub fn close(user: User, edit db: State, employee_id: Text, planned_from: Seen<Request?>) {
  if planned_from.value is none { return }
  open = access.as_coach(db, user, employee_id).request(db) else fail no_longer_open()
  planned_from.check_unchanged(open)
  db.requests.remove(employee_id)
}
