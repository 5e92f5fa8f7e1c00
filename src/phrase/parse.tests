import /src/calendar { open_minutes, Window }
import /src/minutes { Period }

const today = Date { year: 2027, month: 1, day: 6 }

fn day_of(date: Str) -> Int {
  (Date.parse("2027-{date}") else panic("it's a date")).day_number()
}

// Shows the open hours in some days of 2027, as in "Fr 22-26", where an end over 24 is on a later
// day. The holidays are Thursday July 1, September 6, which is the first Monday, and Saturday
// December 25. For a held phrase, it shows the problem and the marks.
fn hours_from(phrase: Str, date: Str, days: Int = 1) -> Text {
  match parse(phrase, today).outcome {
    :held(hold) =>
      "{hold.problem.code()}: {hold.marks.map(it => phrase[it.start..it.end]).join(" | ")}"
    :clear(clear) => {
      holidays = Set.of(["07-01", "09-06", "12-25"].map(it => day_of(it)))
      window = Window { first: day_of(date), last: day_of(date) + days - 1 }
      open_minutes(clear.schedule, holidays, window).periods.map(show_period).join(", ")
    }
  }
}

fn show_period(period: Period) -> Text {
  day = period.start / 1440
  name = ["Mo", "Tu", "We", "Th", "Fr", "Sa", "Su"][Date.from_day_number(day).weekday() - 1]
  "{name} {period.start / 60 - day * 24}-{period.end / 60 - day * 24}"
}

// The same, for the week of Monday, March 1, which is the first Monday.
fn week(phrase: Str) -> Text { hours_from(phrase, "03-01", days: 7) }

fn clear_of(phrase: Str) -> Clear {
  :clear(clear) = parse(phrase, today).outcome else panic("it was held")
  clear
}

test "the spec's example, in both languages" {
  phrase = each(
    "weekdays 9 to 5, closed for lunch, except the first Monday",
    "en semaine de 9 à 5, fermé pour le dîner, sauf le premier lundi",
  )
  expect week(phrase)
    == "Tu 9-12, Tu 13-17, We 9-12, We 13-17, Th 9-12, Th 13-17, Fr 9-12, Fr 13-17"
  expect clear_of(phrase).assumptions == [:am_or_pm, :lunch_hour, :except_means_closed]
}

test "unknown words hold a phrase, however clear the rest is" {
  expect week("Mon 9-5, not in summer") == "unknown_words: not | in | summer"
}

test "a dated closure beats hours that run past midnight, in whichever order they're written" {
  expect week("Fri-Sat 10pm-2am") == "Fr 22-26, Sa 22-26"
  expect week(each("Fri-Sat 10pm-2am, closed March 6", "closed March 6. Fri-Sat 10pm-2am"))
    == "Fr 22-24"
  expect week("24/7 except March 3") == "Mo 0-48, Th 0-96"
}

test "a range that may be a slip of am and pm is held and marked, open or closed" {
  (day, range) = each(
    ("Mon", "9am-5am"),
    ("Mon", "9pm-5pm"),
    ("lundi", "13h-5h"),
    ("Fri", "6pm-8am"),
    ("Mon", "12am-5pm"),
    ("Sat", "9am-12am"),
    ("Sat", "9-12am"),
    ("Sat", "8:30-12:30am"),
  )
  closed = if day == "lundi" { "fermé" } else { "closed" }
  expect week(each("{day} {range}", "24/7, {closed} {day} {range}")) == "unclear_time: {range}"
}

test "a closed weekday leaves the night before it alone" {
  expect week("weekends 10pm-2am, closed Sunday") == "Sa 22-26"
}

test "later hours for fewer days replace those that they overlap, and add to others" {
  expect week("Mon-Tue 9-5, Tue 9-12") == "Mo 9-17, Tu 9-12"
  expect week("Mon-Tue 9-12, Mon-Tue 1-5, Tue 10-12") == "Mo 9-12, Mo 13-17, Tu 10-12"
  expect week("Mon-Tue 9-5, Tue 6pm-9pm") == "Mo 9-17, Tu 9-17, Tu 18-21"
  expect week("Mon-Tue 9-5 except open Tue 6pm-9pm") == "Mo 9-17, Tu 18-21"
  expect week("Mon 9-5, closed Sundays except open March 7 10-2") == "Mo 9-17, Su 10-14"
}

test "later hours that overlap some of a weekday's hours replace the rest too" {
  expect hours_from("Mon-Sat 9am-5pm; Mon-Fri 6pm-9pm; Fri 6pm-8pm", "01-08") == "Fr 18-20"
}

test "a reading lists only what it had to assume" {
  expect clear_of("open 24 hours").assumptions == [:every_day]
  expect clear_of("24/7").assumptions.is_empty()
  expect clear_of("Mon-Fri 9am-5pm, Wed 9am-noon").assumptions == [:replaces_usual_hours]
  expect clear_of("Mon-Fri 9am-5pm, Wed 6pm-9pm").assumptions.is_empty()
}

test "a break cuts the hours that were written before it" {
  expect week("Mon 9-5, closed 1-2. Sat 10-3") == "Mo 9-13, Mo 14-17, Sa 10-15"
  expect week("Mon 9-12 and 1-5, closed for lunch") == "Mo 9-12, Mo 13-17"
  expect week("daily 10pm-6am, closed 2am-3am").starts_with("Mo 0-2, Mo 3-6, Mo 22-26, Tu 3-6")
  expect week("Fri 10pm-6am, closed 2am-3am") == "ambiguous: Fri 10pm-6am | closed 2am-3am"
  expect week("Mon 9-12, closed for lunch, 1-5") == "ambiguous: closed for lunch, 1-5"
}

test "hours after a list of closed days are held" {
  closure = each(
    "closed Dec 25 and Dec 31 12-5",
    "closed Dec 24 and 31 12-5",
    "closed Sundays and Dec 24 12-5",
    "closed Sunday and Wednesday 1-5",
    "closed Mon-Wed and Fri 1-5",
    "closed the first and third Monday 1-5",
    "closed Sat and Sun for lunch",
  )
  expect week("daily 9-5, {closure}") == "ambiguous: {closure}"
  expect week("tous les jours 9h-17h, fermé le dimanche et le mercredi de 13 h à 17 h")
    == "ambiguous: fermé le dimanche et le mercredi de 13 h à 17 h"
}

test "closed hours are read before a list, or after one day, one range or one word" {
  expect week(
    each(
      "daily 9-5, closed 1-5 on Sunday and Wednesday",
      "daily 9-5, Sunday and Wednesday closed 1-5",
    )
  ) == "Mo 9-17, Tu 9-17, We 9-13, Th 9-17, Fr 9-17, Sa 9-17, Su 9-13"
  expect week("Fri-Sun 9-5, closed weekends 12-1")
    == "Fr 9-17, Sa 9-12, Sa 13-17, Su 9-12, Su 13-17"
  expect week("Mon-Wed 9-5, closed March 1-2 12-5") == "Mo 9-12, Tu 9-12, We 9-17"
  expect week("Mon-Wed 9-5, closed Monday, March 1 12-5") == "Mo 9-12, Tu 9-17, We 9-17"
  expect week("Mon-Wed 9-5, closed March 1; closed March 3 12-5") == "Tu 9-17, We 9-12"
}

test "an exception to a closure is held" {
  expect week("Mon-Fri 9-5, closed for lunch except Wed")
    == "ambiguous: closed for lunch | except Wed"
  expect week("24/7, closed Mar 1-5 except Mar 3") == "ambiguous: closed Mar 1-5 | except Mar 3"
}

test "an exception that may be to one clause or to them all is held" {
  expect week("Mon-Fri 9-5, Sat 9-1 except July 1 to August 31")
    == "ambiguous: Mon-Fri 9-5 | except July 1 to August 31"
  expect week("sam 9h-13h (fermé du 1er juillet au 31 août), lun-ven 9h-17h")
    == "ambiguous: fermé du 1er juillet au 31 août | lun-ven 9h-17h"
  expect week("weekdays 9-5, weekdays 6pm-9pm except Friday")
    == "ambiguous: weekdays 9-5 | except Friday"
  expect week("Mon 9-5, Mon 6pm-9pm except the first Monday")
    == "ambiguous: Mon 9-5 | except the first Monday"
}

test "an exception is read if it closes the same days either way, or can only be to all clauses" {
  expect week("Mon 9-5, Sat 9-1 except the first Saturday") == "Mo 9-17"
  expect week("Mon 9-5, Sat 9-1, except March 1 and 6") == ""
  expect week("Mon 9-5, Sat 9-1, closed March 1-6") == ""
  expect week("weekends 9-5 except Sunday; first Sunday 10-2") == "Sa 9-17, Su 10-14"
}

test "a season that follows some hours isn't taken for the start of a closure" {
  expect week("Mon 9-5; Sat 9-1 Sept 1 to June 30, Dec 25 closed")
    == "ambiguous: Sat 9-1 Sept 1 to June 30"
  expect week("sam 9h-13h (du 1er sept. au 30 juin) 25 déc. fermé")
    == "ambiguous: sam 9h-13h (du 1er sept. au 30 juin)"
  expect week(each("Mon-Thu 9-5, Mar 1-3 closed", "Mon-Thu 9-5 (Mar 1-3 closed)")) == "Th 9-17"
}

test "hours that have their own break don't get a later clause's too" {
  expect week("Mon 9-5, closed 12-1, Tue 9-5, closed 1-2") == "Mo 9-12, Mo 13-17, Tu 9-13, Tu 14-17"
  expect week("Mon 9-5, Tue 9-2, closed 12-1, closed 3-4")
    == "Mo 9-12, Mo 13-15, Mo 16-17, Tu 9-12, Tu 13-14"
}

test "a break that names no days says so if it cuts the hours of several clauses" {
  expect week("Mon-Fri 9-5; Sat 9-3 (closed 12-1)")
    == "Mo 9-12, Mo 13-17, Tu 9-12, Tu 13-17, We 9-12, We 13-17, Th 9-12, Th 13-17, "
      + "Fr 9-12, Fr 13-17, Sa 9-12, Sa 13-15"
  phrase = each(
    "Mon-Fri 9-5; Sat 9-3 (closed 12-1)",
    "lun-ven 9h-17h, sam 9h-15h, fermé pour le dîner",
    "Mon 9-12; Tue 1-5, closed 10-11 and 2-3",
    "Mon-Fri 9-5, closed 12-1; Dec 24 9-3",
    "Mon-Fri 9-5, closed 12-1; first Monday 9-3",
    "daily 10pm-6am, closed 2am-3am; Dec 24 8pm-4am",
    "Mon 6am-5pm, closed 7am-8am; Sun 10pm-8am",
  )
  expect clear_of(phrase).assumptions.has(:shared_break)
}

test "a break that cuts one clause's hours, or names its days, isn't shared" {
  phrase = each(
    "Mon-Fri 9-5, closed 12-1; Sat 9-3",
    "Mon-Fri 9-5; Sat 9-12, closed for lunch",
    "Mon and Dec 24 9-12:30 and 12:45-5, closed 12-1",
    "Mon 9-5, closed 12-1, Tue 9-5, closed 12-1",
    "Mon-Fri 9-5; Sat 9-3; closed Mon-Sat 12-1",
    "Mon-Fri 9-5, closed 12-1; Wed 10-3",
    "Mon-Fri 9-5, closed 12-1; Dec 25 9-3",
    "Dec 24 9-3, closed 12-1; Mon-Fri 9-5",
    "Mon 6am-5pm, closed 7am-8am; Sat 10pm-8am",
  )
  expect not clear_of(phrase).assumptions.has(:shared_break)
}

test "clauses that contradict each other are held" {
  expect week("Mon 9-5, closed Mondays") == "conflict: Mon 9-5 | closed Mondays"
  expect week("Mon-Fri 9-5, Fri-Sat 9-1") == "conflict: Mon-Fri 9-5 | Fri-Sat 9-1"
  expect week("Mon-Fri 9-5, 24/7") == "conflict: Mon-Fri 9-5 | 24/7"
  expect week("closed Mar 1-5; Mar 3 9-12") == "conflict: closed Mar 1-5 | Mar 3 9-12"
  expect week("Mon 9-5, July 1 to Aug 31 9-12") == "hours_for_a_range: July 1 to Aug 31 9-12"
}

test "a weekday of the month isn't taken for one more date" {
  expect week("Mon-Tue 9-5, closed Dec 25 and the first Monday") == "Tu 9-17"
  expect week("Mon-Tue 9-5, Dec 7, the third Monday closed") == "missing_hours: Dec 7,"
  expect week("Mon-Tue 9-5, closed March 9, the second Monday closed") == "Mo 9-17, Tu 9-17"
  expect week("Mon 9-5, closed March 1, 2nd Monday closed") == "ambiguous: , 2nd"
}

test "a month between two ranges is held if either may be its days" {
  expect week("24/7, closed 1-3 March 4-6") == "ambiguous: 1-3 March 4-6"
  expect week("Mon 9-5, closed 1-3 March 2-4pm") == "Mo 9-14, Mo 16-17"
  expect week("Mon 9-5, closed 1-3 March 11-2") == "Mo 9-11, Mo 14-17"
}

test "a day's number that may belong to the words beside it is held" {
  expect week("lun-ven 9h-17h 24 et 25 décembre fermé") == "ambiguous: 9h-17h 24"
  expect week("daily 9-5, closed Dec 25, 2 Jan 9-12") == "ambiguous: , 2"
  expect week("7j/7 9h-17h, fermé les 31 et 1er janvier") == "ambiguous: les 31 et 1er janvier"
}

test "minutes before a date are read if they can't be one of its days" {
  phrase = each(
    "lun 9h-17h24, 25 déc. fermé",
    "lun 9 h à 17 h 30, 25 déc. fermé",
    "lun 9 h-17 h 00, 2 mai fermé",
  )
  expect week(phrase) == "Mo 9-17"
}

test "only a phrase that just says closed is never open" {
  expect week("Closed.") == ""
  expect week(each("", " , ")) == "missing_hours: "
  expect week("closed Sundays") == "missing_hours: closed Sundays"
  expect week("Mon 9-5, closed") == "missing_days: closed"
}

fn with_closed_dates(count: Int) -> Text {
  "Mon 9-5, closed " + List.filled_by(count, i => "{2030 + i}-01-01").join(", ")
}

test "a phrase has at most 64 rules" {
  expect week(with_closed_dates(63)) == "Mo 9-17"
  expect week(with_closed_dates(64)) == "too_many_rules: "
}

test "a clinic is closed on the listed dates if it says so, and otherwise keeps its hours" {
  phrase = each(
    "Mon-Fri 9-5, closed statutory holidays",
    "weekdays 9-5 except holidays",
    "lun-ven 9h-17h, fermé les jours fériés",
    "Mon-Fri 9-5 (public holidays: closed)",
    "Mon-Fri 9-5, closed on the stat holidays",
    "en semaine sauf congés fériés, 9h-17h",
    "lun-ven 9h-17h; fermé tous les jours fériés",
  )
  expect clear_of(phrase).schedule == clear_of("Mon-Fri 9-5, closed holidays").schedule
  expect hours_from(phrase, each("07-01", "09-06")) == ""
  expect hours_from(phrase, "07-02") == "Fr 9-17"
  expect hours_from("Mon-Fri 9-5", "07-01") == "Th 9-17"
}

test "holiday hours replace the week's" {
  phrase = each(
    "Monday to Friday 8am-8pm, weekends and holidays 9am-4pm",
    "Du lundi au vendredi de 8 h à 20 h; samedi, dimanche et jours fériés de 9 h à 16 h",
  )
  expect hours_from(phrase, "07-01") == "Th 9-16"
  expect not clear_of(phrase).assumptions.has(:holiday_any_weekday)
}

test "holiday hours apply on a closed weekday, and the reading says so" {
  phrase = each("Mon-Fri 9-5; closed Sat; holidays 10-2", "daily 9-5 except Sat; holidays 10-2")
  expect hours_from(phrase, "12-25") == "Sa 10-14"
  expect clear_of(phrase).assumptions.has(:holiday_any_weekday)
  expect not clear_of("Mon-Fri 9-5, closed holidays").assumptions.has(:holiday_any_weekday)
}

test "a closed holiday loses both of its nights, and holiday hours only the one that starts on it" {
  expect hours_from("daily 8pm-8am, closed holidays", "06-30", days: 3)
    == "We 0-8, We 20-24, Fr 20-24"
  expect hours_from("daily 8pm-8am; holidays 9am-4pm", "06-30", days: 3)
    == "We 0-8, We 20-32, Th 9-16, Fr 20-24"
}

test "a date that has its own hours is no holiday" {
  phrase = each(
    "daily 9-5; closed holidays; July 1 10am-2pm",
    "daily 9-5 except holidays; July 1 10am-2pm",
    "daily 9-5, closed holidays except open July 1 10am-2pm",
  )
  expect hours_from(phrase, "07-01") == "Th 10-14"
  expect hours_from(phrase, "09-06") == ""
  expect hours_from("holidays 9-5, closed 12-1; July 1 10-2", "07-01") == "Th 10-14"
}

test "holiday hours beat a month's hours, but not a closed date or day of the month" {
  expect hours_from("daily 9-5; first Monday 1pm-8pm; holidays 10-2", "09-06") == "Mo 10-14"
  (phrase, date) = each(
    ("Monday to Friday 8am-8pm, weekends and holidays 9am-4pm; closed Dec 25", "12-25"),
    ("daily 9-5; holidays 10-2; closed the first Monday", "09-06"),
    ("daily 9-5 except the first Monday; holidays 10-2", "09-06"),
    ("holidays 10-2 except Dec 25", "12-25"),
  )
  expect hours_from(phrase, date) == ""
}

test "words that may not mean all of the listed dates are held" {
  expect week("daily 9-5, closed on the holidays") == "ambiguous: the holidays"
  expect week("daily 9-5, closed Monday holidays") == "ambiguous: Monday holidays"
  expect week("daily 9-5, weekend public holidays 10-2") == "ambiguous: weekend public holidays"
  expect week("tous les jours 9h-17h, fermé les lundis fériés") == "ambiguous: lundis fériés"
  expect week("daily 9-5, closed Christmas") == "unknown_words: Christmas"
  expect week("daily 9-5, closed for the holidays") == "unknown_words: for"
}

test "holidays aren't read in a range" {
  expect week("Friday to holidays 9-5") == "missing_hours: Friday"
  expect week("holidays-Monday 9-5") == "missing_hours: holidays-"
  expect week("daily 9-5, closed Dec 20 to holidays") == "not_understood: to"
}

test "holiday hours and a closed holiday contradict each other" {
  expect week("daily 9-5; holidays 10-2; closed holidays")
    == "conflict: holidays 10-2 | closed holidays"
  expect week("Mon 9-5, Sat 9-1 except holidays; holidays 10-2")
    == "conflict: except holidays | holidays 10-2"
}

test "in a list, holidays go as dates do" {
  expect week("daily 9-5, closed Sundays and holidays 12-5")
    == "ambiguous: closed Sundays and holidays 12-5"
  expect week("daily 9-5, closed Dec 24, holidays 12-5")
    == "ambiguous: closed Dec 24, holidays 12-5"
  expect week("daily 9-5, closed Sundays, holidays") == "missing_hours: holidays"
  expect hours_from("daily 9-5, closed holidays, July 2", "07-01", days: 2) == ""
  expect hours_from("Mon-Fri 9-5, closed holidays, Sat 9-1", "07-01", days: 3) == "Fr 9-17, Sa 9-13"
}

test "it takes 'and' to join holidays to weekdays" {
  expect week("Sat, Sun, holidays 9-4") == "missing_hours: Sat, Sun,"
  expect week("Sat, Sun and holidays 9-4") == "Sa 9-16, Su 9-16"
  expect hours_from("Sat, Sun and holidays 9-4", "07-01") == "Th 9-16"
  expect hours_from("daily 9-5, closed weekends and holidays", "07-01", days: 4) == "Fr 9-17"
}

test "an exception that may be to just the holidays, or to just some of them, is held" {
  expect week("Mon-Fri 9-5, Sat 9-1 except holidays") == "ambiguous: Mon-Fri 9-5 | except holidays"
  expect week("daily 9-5; holidays 10-2 except Dec 25") == "ambiguous: daily 9-5 | except Dec 25"
  expect week("daily 9-5; holidays 10-2 (closed Sun)") == "ambiguous: daily 9-5 | closed Sun"
  expect week("holidays 10-2 except Sundays") == "ambiguous: holidays 10-2 | except Sundays"
  exception = each("except Sundays", "except open Sundays 12-2")
  expect week("Mon 9-5; holidays 10-2 {exception}") == "ambiguous: holidays 10-2 | {exception}"
}

test "a break cuts holiday hours as it does a date's" {
  phrase = "Mon-Fri 9-5, closed 12-1; holidays 10-2"
  expect hours_from(phrase, "07-01") == "Th 10-12, Th 13-14"
  expect hours_from(phrase, "12-25") == "Sa 10-14"
  expect clear_of(phrase).assumptions.has(:shared_break)
  expect not clear_of("holidays 10-2, closed 12-1; Mon-Fri 9-5; Dec 24 9-3").assumptions
    .has(:shared_break)
}

fn after_usual_hours(rest: Str) -> Text {
  if language_of(rest) is :fr { "lun-ven 9h-17h, {rest}" } else { "Mon-Fri 9am-5pm, {rest}" }
}

fn is_ambiguous(phrase: Str) -> Bool { week(phrase).starts_with("ambiguous: ") }

test "hours that may be a second closure's are held" {
  rest = each(
    "closed Dec 24 1pm-5pm and Dec 31 1pm-5pm",
    "closed Dec 24 1pm-5pm, Dec 31 1pm-5pm",
    "closed Dec 24 1pm-5pm; Dec 31 1pm-5pm",
    "fermé le 24 décembre de 13h à 17h et le 31 décembre de 13h à 17h",
    "closed 1pm-5pm on Dec 24 and 2pm-5pm on Dec 31",
    "closed for lunch 12-1 Mon-Thu and 12-2 Fri",
    "closed weekends and 1pm-5pm on Wednesdays",
    "fermé le midi et le mercredi de 13h à 17h",
    "closed for lunch (Fridays 12-2)",
    "closed Dec 25 24 hours; Dec 26 24 hours",
  )
  expect is_ambiguous(after_usual_hours(rest))
}

test "hours that may be those of the closure before them are held" {
  rest = each(
    "closed Dec 24 (Friday) from 1pm to 5pm",
    "July 1 to August 31: closed Fridays 1pm-5pm",
    "fermé du 1er juillet au 31 août le vendredi de 13h à 17h",
    "fermé les vendredis 2 et 9 juillet de 13h à 17h",
    "closed Thu-Fri, July 1 and 2, 1pm-5pm",
    "closed Sundays/holidays 12-5",
    "closed Dec 24, 1pm-5pm, Dec 25 and Dec 26",
  )
  expect is_ambiguous(after_usual_hours(rest))
  expect is_ambiguous("daily 9-5, closed holidays/Sundays 12-5")
}

test "a phrase with hours straight after a closure is held for any plainer fault that it has" {
  (rest, held) = each(
    ("closed July 1-31 1pm-5pm and Aug 1-31 1pm-5pm", "hours_for_a_range: Aug 1-31 1pm-5pm"),
    ("closed Dec 24 1pm-5pm and Mon-Fri 3pm-4pm", "conflict: Mon-Fri 9am-5pm | Mon-Fri 3pm-4pm"),
    ("closed Dec 24 1pm-5pm and Dec 31 1pm-5pm, closed Feb 30", "impossible_date: Feb 30"),
  )
  expect week(after_usual_hours(rest)) == held
}

test "hours after a closure are read if they say open or closed, or are set apart from it" {
  (rest, date, hours) = each(
    ("closed Dec 24 1pm-5pm and closed Dec 31 1pm-5pm", "12-24", "Fr 9-13"),
    ("closed Dec 24 1pm-5pm and closed Dec 31 1pm-5pm", "12-31", "Fr 9-13"),
    ("closed Dec 24 1pm-5pm and open Dec 31 9am-noon", "12-24", "Fr 9-13"),
    ("closed Dec 24 1pm-5pm and open Dec 31 9am-noon", "12-31", "Fr 9-12"),
    ("closed Dec 24 1pm-5pm. Dec 31 9am-noon", "12-24", "Fr 9-13"),
    ("closed Dec 24 1pm-5pm. Dec 31 9am-noon", "12-31", "Fr 9-12"),
    ("closed Dec 25; Dec 24 9am-noon", "12-24", "Fr 9-12"),
    ("Sun closed, Dec 24 9am-noon", "12-24", "Fr 9-12"),
    ("closed for lunch, Fri 9am-3pm", "01-08", "Fr 9-15"),
    ("closed Wed 1pm-5pm, Sat 9am-1pm", "01-09", "Sa 9-13"),
    ("closed Wed 1pm-5pm, Sat 9am-1pm", "01-13", "We 9-13"),
  )
  expect hours_from(after_usual_hours(rest), date) == hours
}

test "each kind of closure is ended by just its own signs" {
  (closure, enough) = each(
    ("closed Dec 24 1pm-5pm", "."),
    ("Dec 24: closed 1pm-5pm", "."),
    ("closed for lunch on the first Monday", "."),
    ("closed Dec 24 24 hours", "."),
    ("closed holidays", ".;"),
    ("except the first Monday", ".;"),
    ("holidays closed all day", ".;"),
    ("holidays closed", ".;,\n"),
    ("closed for lunch", ".;,\n"),
    ("closed 12pm-1pm", ".;,\n"),
  )
  sign = each(".", ";", ",", "\n", "/", "(", ")")
  phrase = after_usual_hours("{closure}{sign} Fri 9am-3pm")
  expect week(phrase)
    == if enough.contains(sign) {
      week(after_usual_hours("{closure}. Open Fri 9am-3pm"))
    } else {
      "ambiguous: {closure} | Fri 9am-3pm"
    }

  plain = each("open Fri 9am-3pm", "Fri open 9am-3pm", "open 9am-3pm Fri", "Sat 9am-3pm")
  expect parse(after_usual_hours("{closure}{sign} {plain}"), today).outcome is :clear(_)
}

test "without a sign or 'open', hours after a closure are only read for weekdays that have none" {
  closed = "closed Dec 24 1pm-5pm and"
  hours = each("Fri-Sat", "Sat and holidays", "the first Saturday", "July 3", "hours: Fri")
  expect is_ambiguous("Mon-Fri 9am-5pm, {closed} {hours} 6pm-9pm")
  expect week("Mon 9-5, {closed} weekends 6pm-9pm") == "Mo 9-17, Sa 18-21, Su 18-21"
  expect week("{closed} Mon 9-5, Mon 6pm-9pm") == "Mo 9-17, Mo 18-21"
  expect week("first Monday 9-5, {closed} Mon-Tue 1-5") == "Mo 9-17, Tu 13-17"
}

test "one sign between a closure and hours is enough, but not an abbreviation's period" {
  expect week("Mon-Tue 9-5 (closed for lunch), Tue 9-3") == "Mo 9-12, Mo 13-17, Tu 9-15"
  expect is_ambiguous("Mon-Fri 9-5, closed Dec 24 1 p.m.-5 p.m. Dec 31 1 p.m.-5 p.m.")
}

test "an exception inside a clause isn't a closure that the next clause's hours follow" {
  expect week("weekends except Sunday 9-5, March 1 9-12") == "Mo 9-12, Sa 9-17"
}

test "a weekday in brackets after a closed date doesn't start opening hours" {
  rest = each(
    "closed July 3 (Saturday) 9am-noon",
    "fermé le 3 juillet (samedi) de 9h à 12h",
    "closed July 3 (Saturday 9am-noon)",
    "closed July 3 (Saturday) open 9am-noon",
    "closed July 3-4, (Sat-Sun) 9am-noon",
    "July 3 closed (Saturday) 9am-noon",
  )
  expect is_ambiguous(after_usual_hours(rest))
}

test "a weekday starts opening hours if it's outside the brackets, or doesn't follow a date" {
  rest = each(
    "(closed July 3) Sat 9am-noon",
    "closed July 3. (Sat 9am-noon)",
    "closed July 3 (open Sat 9am-noon)",
    "closed July 2 1pm-5pm (Sat 9am-noon)",
    "closed July 3 and holidays (Sat 9am-noon)",
  )
  expect hours_from(after_usual_hours(rest), "01-09") == "Sa 9-12"
}

test "a bare range after a closed date isn't read as opening hours" {
  rest = each(
    "closed July 5-9, 12-16, Aug 2",
    "closed July 5-9, 12-16, weekends",
    "closed July 1, 19-23, weekends",
    "closed July 5-9 and 12 to 16, weekends",
    "closed July 19-23\n12-16, weekends",
    "fermé du 5 au 9 juillet, du 12 au 16, la fin de semaine",
    "weekends except July 5-9, 12-16",
  )
  expect is_ambiguous(after_usual_hours(rest))
}

test "ranges of closed dates are read if each has its month" {
  phrase = after_usual_hours("closed July 5-9, July 12-16, Aug 2")
  expect hours_from(phrase, each("07-12", "08-02")) == ""
  expect hours_from(phrase, "07-19") == "Mo 9-17"
}

test "a range after a closed date is read if it can't be days, or is set apart" {
  rest = each(
    "closed July 5-9, 12-4, weekends",
    "closed July 5-9, 12:00-16:00, weekends",
    "closed July 5-9, open 12-16, weekends",
    "closed July 5-9; 12-16, weekends",
    "closed July 5-9, weekends 12-16",
    "July 5-9 closed, 12-16, weekends",
    "closed holidays, 12-16, weekends",
    "fermé du 5 au 9 juillet, de 12 à 16 h, la fin de semaine",
  )
  expect hours_from(after_usual_hours(rest), "01-09") == "Sa 12-16"
}

test "an exception to closed dates or holidays is held, unless it names only dates" {
  rest = each(
    "closed July 1 to July 31, except open Saturdays 9am-noon",
    "fermé du 1er au 31 juillet sauf ouvert le mercredi de 9h à 12h",
    "closed holidays except open Saturdays 9am-noon",
    "closed July 1-31. Except Saturdays open 9am-noon",
    "closed July 1-31 except open the first Saturday 9am-noon",
    "closed July 1-31 except open holidays 9am-noon",
    "closed Sundays and holidays except open Saturdays and Dec 27 9am-noon",
  )
  expect is_ambiguous(after_usual_hours(rest))
  expect hours_from(after_usual_hours("closed holidays except open Dec 27 10am-2pm"), "12-27")
    == "Mo 10-14"
  expect week("Mon 9-5, closed Sundays except open the first Sunday 10-2") == "Mo 9-17, Su 10-14"
}
