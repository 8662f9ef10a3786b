// How much one account may save, so that it can't fill the server.

pub const max_tasks = 200
pub const max_entries = 50_000
pub const max_notes = 5_000
pub const max_visits = 2_000  // for one employee, in one coach's term
