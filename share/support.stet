// The levels of support for a task, from the most to the least.
pub table Support | title: Str        | meaning: Str {
  alongside       | "Coach alongside" | "The job coach is there for the whole task."
  nearby          | "Coach nearby"    | "The job coach stays close by, and steps in when asked."
  reminders       | "Reminders only"  | "A prompt or a checklist, with no job coach present."
  independent     | "Independent"     | "No job coach and no reminders."
}

pub fn Support.is_less_than(self, other: Support) -> Bool { Int(self) > Int(other) }

// How many straight entries of fine alone it takes before less support is offered.
pub const steady_run = 5
