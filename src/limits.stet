// How much one account may save, so that it can't fill the server. Each limit counts only rows that
// whoever meets it can see, so a refusal gives nothing away.
import calls

pub const max_tasks = 200
pub const max_entries = 50_000
pub const max_notes = 5_000
pub const max_visits = 2_000  // for one employee, in one coach's term

pub fn check_room_for_task(count: Int) {
  if count >= max_tasks {
    fail calls.invalid(
      "You can keep up to {max_tasks} tasks, counting those that are put away. You can rename one instead."
    )
  }
}

pub fn check_room_for_entry(count: Int) {
  if count >= max_entries {
    fail calls.invalid(
      "You can keep up to {max_entries.with_commas()} entries. Clear an old one to make room."
    )
  }
}

pub fn check_room_for_note(count: Int) {
  if count >= max_notes {
    fail calls.invalid(
      "Up to {max_notes.with_commas()} entries can have a note. Empty an old note to make room."
    )
  }
}

pub fn check_room_for_visits(count: Int, more: Int) {
  if count > max_visits - more {
    fail calls.invalid(
      "You can plan up to {max_visits.with_commas()} visits for one person, counting those that are over or canceled."
    )
  }
}
