// What the service has to say about a phrase: why it's held, or what was assumed in reading it.
import ./pieces { Span }

pub type Problem =
  | unknown_words
  | not_understood
  | missing_days
  | missing_hours
  | unclear_time
  | impossible_date
  | wrong_weekday
  | hours_for_a_range
  | ambiguous
  | conflict
  | too_many_rules
  | cannot_restate
  | hours_after_a_list
  | unclear_holidays

// Two kinds of ambiguity have advice of their own.
pub fn Problem.code(self) -> Text {
  if self is :hours_after_a_list | :unclear_holidays { "ambiguous" } else { @name }
}

// `marks` are the parts of the phrase that are at fault, in order.
pub data Hold { problem: Problem, marks: List<Span> }

pub type Assumption =
  | am_or_pm
  | lunch_hour
  | next_such_date
  | except_means_closed
  | every_day
  | replaces_usual_hours
  | shared_break
  | holiday_any_weekday
