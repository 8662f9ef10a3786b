// Proves that a change of hers can't copy a note, a mark, a day or a count out of her entries.
// `State.rules` can't say that, since it doesn't know where a saved value came from. So most of
// these make the real call on two States that differ in her private rows, and compare what others
// can see. Nothing calls them. her_changes.tests fails if there's a route that they don't account
// for.
import calls { Edit, Seen }
import time { Date, TimeOfDay }
import server/backend { Now, User }
import ../../share/marks { Mark }
import ../../share/roles { Seat }
import ../../share/schedules { DayShifts, UsualWeek }
import ../../share/support { Support }
import ../access
import ../account { Profile }
import ../check_in { OwnEntry }
import ../limits
import ../offers { Offer }
import ../requests
import ../series
import ../sharing { CurrentCoach, Sharing }
import ../shifts
import ../state { Entry, Note, State, Task }
import ../suggestions
import ../task_list { Details }
import ../team { Place }
import ../visit_plan { Request, Words }
import ../visits { Booking }

// A refusal saves nothing, so others could notice one that depended on an entry.
fn saved_by<E>(db: State, change: fn(edit State) fails E) -> State {
  var draft = copy db
  change(edit draft) catch _ { return copy db }
  draft
}

// These tables and her shared entries are all that anyone else is shown (privacy.stet).
spec fn look_alike(db: State, other: State) -> Bool {
  identical(db.people.contents(), other.people.contents())
    and identical(db.teams.contents(), other.teams.contents())
    and identical(db.tasks.contents(), other.tasks.contents())
    and identical(db.visits.contents(), other.visits.contents())
    and identical(db.schedules.contents(), other.schedules.contents())
    and identical(db.requests.contents(), other.requests.contents())
}

// Any caller at any time, and any other entries that she might have had.
pub data Trial { user: User, now: Now, db: State, other: State }

// Her other hidden rows are swapped too, so that nothing can get out by way of those.
fn Trial.swapped(self) -> State {
  State {
    ..copy @db,
    entries: copy @other.entries,
    decisions: copy @other.decisions,
    cleared_visits: copy @other.cleared_visits,
  }
}

// ## Changes that others may see

// What it saves is the same whatever her entries are, and it leaves those alone.
fn Trial.ignores_entries<E>(self, change: fn(edit State) fails E) -> ProofOnly<Bool> {
  (first, second) = (saved_by(@db, change), saved_by(@swapped(), change))
  proof_only(look_alike(first, second) and identical(first.entries, @db.entries))
}

pub fn add_task(it: Trial, details: Details, level: Support) -> ProofOnly<Bool> fails nothing {
  claim result

  it.ignores_entries((edit db) => _ = task_list.add(it.user, edit db, it.now, details, level))
}

pub fn describe(it: Trial, number: Int, edited: Edit<Details>) -> ProofOnly<Bool> fails nothing {
  claim result

  it.ignores_entries((edit db) => _ = task_list.describe(it.user, edit db, it.now, number, edited))
}

pub fn set_active(it: Trial, number: Int, is_active: Bool) -> ProofOnly<Bool> fails nothing {
  claim result

  it.ignores_entries((edit db) => task_list.set_active(it.user, edit db, number, is_active))
}

pub fn move(it: Trial, number: Int, before: Int?) -> ProofOnly<Bool> fails nothing {
  claim result

  it.ignores_entries((edit db) => task_list.move(it.user, edit db, number, before))
}

pub fn choose_more(it: Trial, number: Int, level: Support) -> ProofOnly<Bool> fails nothing {
  claim result

  it.ignores_entries((edit db) => offers.choose_more(it.user, edit db, it.now, number, level))
}

pub fn update_profile(it: Trial, edited: Edit<Profile>) -> ProofOnly<Bool> fails nothing {
  claim result

  it.ignores_entries((edit db) => _ = account.update(it.user, edit db, edited))
}

pub fn invite(it: Trial, seat: Seat, email: Text) -> ProofOnly<Bool> fails nothing {
  claim result

  it.ignores_entries((edit db) => team.invite(it.user, edit db, seat, email))
}

pub fn remove(it: Trial, seen: Seen<Place>) -> ProofOnly<Bool> fails nothing {
  claim result

  it.ignores_entries((edit db) => team.remove(it.user, edit db, seen))
}

pub fn respond(it: Trial, id: Text, seat: Seat, accepts: Bool) -> ProofOnly<Bool> fails nothing {
  claim result

  it.ignores_entries((edit db) => team.respond(it.user, edit db, id, seat, accepts))
}

pub fn leave(it: Trial, id: Text) -> ProofOnly<Bool> fails nothing {
  claim result

  it.ignores_entries((edit db) => team.leave(it.user, edit db, id))
}

pub fn reply(it: Trial, seen: Seen<Booking>, suits_her: Bool) -> ProofOnly<Bool> fails nothing {
  claim result

  it.ignores_entries((edit db) => visits.reply(it.user, edit db, it.now, seen, suits_her))
}

pub fn confirm_all(it: Trial, seen: Seen<List<Booking>>) -> ProofOnly<Bool> fails nothing {
  claim result

  it.ignores_entries((edit db) => _ = series.confirm_all(it.user, edit db, it.now, seen))
}

pub fn suggest(
  it: Trial,
  seen: Seen<Booking>,
  day: Date?,
  starts: TimeOfDay?,
  words: Words,
) -> ProofOnly<Bool> fails nothing {
  claim result

  it.ignores_entries(
    (edit db) => suggestions.make(it.user, edit db, it.now, seen, day, starts, words)
  )
}

pub fn clear_away(it: Trial, numbers: List<Int>) -> ProofOnly<Bool> fails nothing {
  claim result

  it.ignores_entries((edit db) => visits.clear_away(it.user, edit db, it.now, numbers))
}

pub fn ask(it: Trial, coach: Seen<CurrentCoach>, chosen: List<Int>, words: Words) -> ProofOnly<Bool>
    fails nothing {
  claim result

  it.ignores_entries((edit db) => requests.ask(it.user, edit db, it.now, coach, chosen, words))
}

pub fn remove_request(it: Trial, seen: Seen<Request>) -> ProofOnly<Bool> fails nothing {
  claim result

  it.ignores_entries((edit db) => requests.remove(it.user, edit db, seen))
}

pub fn set_week(it: Trial, edited: Edit<UsualWeek>) -> ProofOnly<Bool> fails nothing {
  claim result

  it.ignores_entries((edit db) => _ = shifts.set_week(it.user, edit db, edited))
}

pub fn set_date(it: Trial, day: Date, instead: DayShifts) -> ProofOnly<Bool> fails nothing {
  claim result

  it.ignores_entries((edit db) => shifts.set_date(it.user, edit db, it.now, day, instead))
}

pub fn undo_date(it: Trial, day: Date) -> ProofOnly<Bool> fails nothing {
  claim result

  it.ignores_entries((edit db) => shifts.undo_date(it.user, edit db, it.now, day))
}

// ## Changes to one entry

spec fn share_alike(db: State, other: State, her: Str, term: Int?) -> Bool {
  every number: Int, day: Date {
    if term is some(current) {
      identical(
        access.shared_entry(db, her, current, number, day),
        access.shared_entry(other, her, current, number, day),
      )
    }
  }
}

// It shows only in what she has shared, and there it's the same whatever her private entries are.
fn Trial.ignores_private_entries<E>(self, change: fn(edit State) fails E) -> ProofOnly<Bool> {
  (first, second) = (saved_by(@db, change), saved_by(@swapped(), change))
  (her, term) = (@user.id, @db.team_of(@user.id).current_term())
  proof_only(
    look_alike(first, @db)
      and if share_alike(@db, @other, her, term) { share_alike(first, second, her, term) }
  )
}

// Two runs of this take too long to compare, so this says just what it does to a shared entry.
pub fn mark(
  db: State,
  user: User,
  now: Now,
  number: Int,
  day: Date,
  how: Mark,
  is_for_today: Bool,
) -> ProofOnly<Bool> fails nothing {
  claim result

  me = access.as_employee(db, user) catch _ { return proof_only(true) }
  is_valid = db.tasks.has((me.id, number)) and (day == me.today(now) or not is_for_today)
  after = saved_by(db, (edit draft) => {
    check_in.mark(user, edit draft, now, number, day, how, is_for_today: is_for_today)
  })

  proof_only(
    look_alike(after, db) and every term: Int, its_number: Int,
    its_day: Date {
      was = access.shared_entry(db, me.id, term, its_number, its_day)
      is_marked = is_valid and its_number == number and its_day == day
      access.shared_entry(after, me.id, term, its_number, its_day)
        == if is_marked and was is some(entry) { some(Entry { ..entry, mark: how }) } else { was }
    },
  )
}

spec fn has_room_for_note(db: State, user: User) -> Bool {
  db.entries.rows_with(it => it.with_note, user.id).size() < limits.max_notes
}

// A new note on a shared entry has to show her coach that there was room for it, and shows no more.
pub fn write_note(it: Trial, number: Int, day: Date, edited: Edit<Note>) -> ProofOnly<Bool>
    fails nothing {
  proved require has_room_for_note(it.db, it.user) == has_room_for_note(it.other, it.user)
  claim result

  it.ignores_private_entries(
    (edit db) => _ = check_in.write_note(it.user, edit db, number, day, edited)
  )
}

pub fn clear(it: Trial, seen: Seen<OwnEntry>) -> ProofOnly<Bool> fails nothing {
  claim result

  it.ignores_private_entries((edit db) => check_in.clear(it.user, edit db, seen))
}

pub fn make_private(it: Trial, number: Int, day: Date) -> ProofOnly<Bool> fails nothing {
  claim result

  it.ignores_private_entries((edit db) => sharing.make_private(it.user, edit db, number, day))
}

// ## Changes that are meant to show something

// entry_promises.stet proves which entries it shares.
pub fn sharing_shows_nothing_else(db: State, user: User, seen: Seen<Sharing>) -> ProofOnly<Bool>
    fails nothing {
  claim result

  after = saved_by(db, (edit draft) => sharing.share(user, edit draft, seen))
  proof_only(look_alike(after, db))
}

// A yes shows as the level that she was offered, reviewed today, and a no doesn't show at all.
pub fn an_answer_shows_only_her_new_level(
  db: State,
  user: User,
  now: Now,
  seen: Seen<Offer>,
  accepts: Bool,
) -> ProofOnly<Bool> fails nothing {
  claim result

  after = saved_by(db, (edit draft) => offers.answer(user, edit draft, now, seen, accepts))
  offer = seen.value
  proof_only(
    identical(
      (after.people, after.teams, after.visits, after.schedules, after.requests, after.entries),
      (db.people, db.teams, db.visits, db.schedules, db.requests, db.entries),
    )
      and every key: (Text, Int) {
        (was, is_now) = (db.tasks.row(key), after.tasks.row(key))
        identical(is_now, was)
          or (accepts
            and key == (user.id, offer.task_number)
            and was is some(saved)
            and db.people.row(user.id) is some(her)
            and is_now == Task {
              ..saved,
              support: offer.to,
              reviewed_on: max(her.today(now), saved.reviewed_on else her.today(now)),
            })
      }
  )
}
