// How a task went on one day, in the employee's own judgment.
pub table Mark  | title: Str {
  fine_alone    | "Fine alone"
  with_reminder | "Fine with a reminder"
  needed_help   | "Needed help"
}

// How many days a coach's summary of a task covers, counting today.
pub const recent_days = 14
