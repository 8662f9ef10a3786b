// How a task went on one day, in the employee's own judgment.
pub table Mark  | title: Str {
  fine_alone    | "Fine alone"
  with_reminder | "Fine with a reminder"
  needed_help   | "Needed help"
}
