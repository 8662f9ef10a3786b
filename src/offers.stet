// An employee's decisions about her support: answering an offer of less, and choosing more.
import calls { Seen }
import time { Date }
import server/backend { Now, User }
import server/private_rows { Private }
import ../share/support { Support }
import ./access { Employee }
import ./pace
import ./runs
import ./state { Decision, State, Task }

// `round` counts her earlier decisions, so that an answer can't be taken for a later offer's.
pub data Offer { key task_number: Int, task_name: Text, from: Support, to: Support, round: Int }

// `from` and `to` are the same if she declined.
pub data PastDecision { day: Date, from: Support, to: Support }

pub fn offer_for(db: State, me: Employee, number: Int, saved: Task) -> Offer? {
  Offer {
    task_number: number,
    task_name: saved.name,
    from: saved.support,
    to: try me.offer(db, number),
    round: me.decisions(db, number).size,
  }
}

export query open(user: User, db: State) -> List<Offer> {
  // She's sent each offer that runs.stet finds for her, and no other.
  claim succeeds == is_employee(db, user)
  claim if succeeds {
    every it in result { level_offered(db, user, it.task_number) == it.to }
  }

  claim if succeeds {
    every number: Int {
      if level_offered(db, user, number) is not none {
        any it in result { it.task_number == number }
      }
    }
  }

  me = access.as_employee(db, user)
  me.tasks(db).filter_map(((number, saved)) => offer_for(db, me, number, saved))
}

// Newest first.
export query past_decisions(user: User, db: State, number: Int) -> List<PastDecision> {
  decisions = access.as_employee(db, user).decisions(db, number)
  decisions.reversed().map(it => PastDecision { day: it.day, from: it.from, to: it.to })
}

export mutation answer(user: User, edit db: State, now: Now, seen: Seen<Offer>, accepts: Bool) {
  me = access.as_employee(db, user)
  number = seen.value.task_number
  offer = offer_for(db, me, number, me.task(db, number))
    else fail calls.invalid("That offer is no longer open, so this hasn't changed your support.")
  seen.check_unchanged(offer)
  decide(edit db, me, me.today(now), number, if accepts { offer.to } else { offer.from })
}

// She needs no run and nobody's approval for this.
export mutation choose_more(user: User, edit db: State, now: Now, number: Int, support: Support) {
  me = access.as_employee(db, user)
  if not me.task(db, number).support.is_less_than(support) {
    fail calls.invalid("That isn't more support than you have now.")
  }

  decide(edit db, me, me.today(now), number, support)
}

// Every decision starts a new run.
fn decide(edit db: State, me: Employee, today: Date, number: Int, support: Support) {
  saved = me.task(db, number)
  var decisions = me.decisions(db, number)
  latest_entry = me.latest_marks(db, number).first()?.day
  last_start = decisions.last()?.next_run_starts
  next_run_starts = pace.next_start(today, latest_entry, last_start)
  decisions.push(Decision { day: today, from: saved.support, to: support, next_run_starts })
  db.decisions.put((me.id, number), Private(me.id, decisions))

  // Her team sees the review day, so moving it for a no would tell them of her run and her answer.
  if support != saved.support {
    db.tasks.put((me.id, number), Task { ..saved.reviewed(today), support })
  }

  // For the proof of `State.rules`: the new run has no entries yet.
  spec reader = private_rows.read_as(me.id)
  prove runs.start(db, reader, number) == next_run_starts
  prove runs.start(old db, reader, number) == last_start
  prove runs.latest_marks(old db, reader, number).first()?.day == latest_entry
  prove every it in runs.latest_marks(db, reader, number) { it.day < next_run_starts }
  prove runs.length(db, reader, number) == 0
}

pub spec fn is_employee(db: State, user: User) -> Bool { db.people.row(user.id)?.role == :employee }

spec fn level_offered(db: State, user: User, number: Int) -> Support? {
  runs.offer(db, private_rows.read_as(user.id), number)
}
