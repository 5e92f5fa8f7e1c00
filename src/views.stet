// How schedules, readings and periods look in JSON.
import json { Json }
import time { Date }
import ./minutes { Period }
import ./phrase/explain { explain_assumption, explain_problem, with_marks }
import ./phrase/parse { Reading }
import ./phrase/restate { restate }
import ./phrase/vocabulary { Language }
import ./schedule { Days, Hours, minutes_per_day, Nth, Schedule, Weekday }

// It has `weekdays`, perhaps with `nth`, or else two dates, or `holidays`. With no `from` and `to`,
// it's all day.
pub data RuleView {
  weekdays: List<Text>? = none,
  nth: Nth? = none,
  first_date: Date? = none,
  last_date: Date? = none,
  holidays: Bool? = none,
  from: Text? = none,
  to: Text? = none,
  ends_next_day: Bool? = none,
}

pub data Restatement { en: Text, fr: Text }
pub data ScheduleView { restatement: Restatement, open: List<RuleView>, closed: List<RuleView> }

pub fn view_schedule(schedule: Schedule) -> ScheduleView {
  ScheduleView {
    restatement: Restatement { en: restate(schedule, :en), fr: restate(schedule, :fr) },
    open: schedule.openings.map(opening => view_rule(opening.days, opening.hours)),
    closed: schedule.closures.map(closure => view_rule(closure.days, closure.hours)),
  }
}

fn view_rule(days: Days, hours: Hours?) -> RuleView {
  var view = match days {
    :weekly(weekdays) => RuleView { weekdays: weekdays.map(weekday_code) }
    :monthly(nth, weekday) => RuleView { weekdays: [weekday_code(weekday)], nth }
    :dated(first, last) => RuleView { first_date: first, last_date: last }
    :holidays => RuleView { holidays: true }
  }

  if hours is some(Hours { start, end }) {
    ends_next_day = end > minutes_per_day
    view.from = clock_text(start)
    view.to = clock_text(if ends_next_day { end - minutes_per_day } else { end })
    view.ends_next_day = ends_next_day
  }

  view
}

fn weekday_code(weekday: Weekday) -> Text { Language.en.weekday_name(weekday).lower_ascii() }

fn clock_text(minute: Int) -> Text { "{(minute / 60).zero_pad(2)}:{(minute % 60).zero_pad(2)}" }

pub data Remark { code: Text, message: Text }
pub data HoldView { code: Text, message: Text, words: List<Text>, marked: Text }

// It has either `schedule` or `held`.
pub data ReadingView is Json {
  language: Language,
  schedule: ScheduleView? = none,
  assumptions: List<Remark> = [],
  held: HoldView? = none,
}

pub fn view_reading(phrase: Str, reading: Reading) -> ReadingView {
  language = reading.language
  match reading.outcome {
    :clear(clear) => ReadingView {
      language,
      schedule: view_schedule(clear.schedule),
      assumptions: clear.assumptions.map(assumption => {
        Remark { code: assumption.name, message: explain_assumption(assumption, language) }
      }),
    }
    :held(hold) => ReadingView {
      language,
      held: HoldView {
        code: hold.problem.code(),
        message: explain_problem(hold.problem, language),
        words: hold.marks.map(mark => phrase[mark.start..mark.end]),
        marked: with_marks(phrase, hold.marks),
      },
    }
  }
}

// The times are local, as in 2027-03-01T09:00, and `to` is the first minute after the period.
pub data PeriodView { from: Text, to: Text, minutes: Int }

pub fn view_period(period: Period) -> PeriodView {
  PeriodView {
    from: minute_text(period.start),
    to: minute_text(period.end),
    minutes: period.end - period.start,
  }
}

fn minute_text(minute: Int) -> Text {
  date = Date.from_day_number(minute.floor_div(minutes_per_day))
  "{date}T{clock_text(minute.floor_mod(minutes_per_day))}"
}

// A field that's none is left out of JSON, but one that's `some(none)` is null.
pub type DateOrNull = Date??
