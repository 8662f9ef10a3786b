// What someone uses the app as. They choose when they join. A role opens nobody's records by
// itself.
pub table Role | title: Str   | purpose: Str {
  employee     | "Employee"   | "I check in about my own tasks."
  coach        | "Job coach"  | "I support employees, and plan visits."
  supervisor   | "Supervisor" | "I need to know what support is agreed."
}

// The two places on an employee's team, and the role that someone needs to take each.
pub table Seat | role: Role  | noun: Str {
  coach        | :coach      | "job coach"
  supervisor   | :supervisor | "supervisor"
}
