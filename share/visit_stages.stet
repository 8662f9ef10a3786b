// The stages of a visit, and who may do what in each. The server refuses by this, and the page
// draws its lists and its buttons by it.

// A visit is `planned` until its planned end, even while it's under way. After that it's `over`,
// unless a start that she has suggested is still to come, which makes it `to_be_moved`. One that's
// canceled stays on the lists until its planned end, so that it doesn't vanish without a word.
pub table Stage     | is_open: Bool | is_past_planned_time: Bool | is_over: Bool {
  planned           | true          | false                      | false
  to_be_moved       | true          | true                       | false
  over              | false         | true                       | true
  canceled          | false         | false                      | false
  canceled_and_over | false         | true                       | true
}

// The moments are all readings of the clock at her workplace.
pub fn stage_at(
  clock: Moment,
  is_canceled: Bool,
  planned_end: Moment,
  suggested_start: Moment?,
) -> Stage {
  is_past_planned_time = planned_end <= clock
  has_start_to_come = suggested_start is some(start) and start >= clock
  stage_from(is_canceled, is_past_planned_time, is_past_planned_time and not has_start_to_come)
}

// The page is sent these three facts about a visit, and finds its stage from them.
pub table stage_from(is_canceled: Bool, is_past_planned_time: Bool, is_over: Bool) -> Stage {
  false | false | _     => :planned
  false | true  | false => :to_be_moved
  false | true  | true  => :over
  true  | false | _     => :canceled
  true  | true  | _     => :canceled_and_over
}

// Her reply is a yes, or the one press that asks for another time.
pub type Action =
  | she_replies
  | she_suggests
  | she_clears_away
  | coach_changes
  | coach_takes_suggestion
  | coach_cancels

// An action can still be refused for what it would save, such as a time outside her shifts.
pub table Stage.allows(self, action: Action) -> Bool {
  :planned                        | :she_replies or :coach_cancels            => true
  :planned or :to_be_moved        | :she_suggests                             => true
  :planned or :to_be_moved        | :coach_changes or :coach_takes_suggestion => true
  :canceled or :canceled_and_over | :she_clears_away                          => true
  _                               | _                                         => false
}
