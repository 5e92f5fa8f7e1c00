import ./checks { hours_from, today, week }
import ./parse { parse }
import ./tokens { language_of }

fn after_usual_hours(rest: Str) -> Text {
  if language_of(rest) is :fr { "lun-ven 9h-17h, {rest}" } else { "Mon-Fri 9am-5pm, {rest}" }
}

fn is_ambiguous(phrase: Str) -> Bool { week(phrase).starts_with("ambiguous: ") }

test "hours that may be a second closure's are held" {
  rest = each(
    "closed Dec 24 1pm-5pm and Dec 31 1pm-5pm",
    "closed Dec 24 1pm-5pm, Dec 31 1pm-5pm",
    "closed Dec 24 1pm-5pm; Dec 31 1pm-5pm",
    "fermé le 24 décembre de 13h à 17h et le 31 décembre de 13h à 17h",
    "closed 1pm-5pm on Dec 24 and 2pm-5pm on Dec 31",
    "closed for lunch 12-1 Mon-Thu and 12-2 Fri",
    "closed weekends and 1pm-5pm on Wednesdays",
    "fermé le midi et le mercredi de 13h à 17h",
    "closed for lunch (Fridays 12-2)",
    "closed Dec 25 24 hours; Dec 26 24 hours",
  )
  expect is_ambiguous(after_usual_hours(rest))
}

test "hours that may be those of the closure before them are held" {
  rest = each(
    "closed Dec 24 (Friday) from 1pm to 5pm",
    "July 1 to August 31: closed Fridays 1pm-5pm",
    "fermé du 1er juillet au 31 août le vendredi de 13h à 17h",
    "fermé les vendredis 2 et 9 juillet de 13h à 17h",
    "closed Thu-Fri, July 1 and 2, 1pm-5pm",
    "closed Sundays/holidays 12-5",
    "closed Dec 24, 1pm-5pm, Dec 25 and Dec 26",
  )
  expect is_ambiguous(after_usual_hours(rest))
  expect is_ambiguous("daily 9-5, closed holidays/Sundays 12-5")
}

test "a phrase with hours straight after a closure is held for any plainer fault that it has" {
  (rest, held) = each(
    ("closed July 1-31 1pm-5pm and Aug 1-31 1pm-5pm", "hours_for_a_range: Aug 1-31 1pm-5pm"),
    ("closed Dec 24 1pm-5pm and Mon-Fri 3pm-4pm", "conflict: Mon-Fri 9am-5pm | Mon-Fri 3pm-4pm"),
    ("closed Dec 24 1pm-5pm and Dec 31 1pm-5pm, closed Feb 30", "impossible_date: Feb 30"),
  )
  expect week(after_usual_hours(rest)) == held
}

test "hours after a closure are read if they say open or closed, or are set apart from it" {
  (rest, date, hours) = each(
    ("closed Dec 24 1pm-5pm and closed Dec 31 1pm-5pm", "12-24", "Fr 9-13"),
    ("closed Dec 24 1pm-5pm and closed Dec 31 1pm-5pm", "12-31", "Fr 9-13"),
    ("closed Dec 24 1pm-5pm and open Dec 31 9am-noon", "12-24", "Fr 9-13"),
    ("closed Dec 24 1pm-5pm and open Dec 31 9am-noon", "12-31", "Fr 9-12"),
    ("closed Dec 24 1pm-5pm. Dec 31 9am-noon", "12-24", "Fr 9-13"),
    ("closed Dec 24 1pm-5pm. Dec 31 9am-noon", "12-31", "Fr 9-12"),
    ("closed Dec 25; Dec 24 9am-noon", "12-24", "Fr 9-12"),
    ("Sun closed, Dec 24 9am-noon", "12-24", "Fr 9-12"),
    ("closed for lunch, Fri 9am-3pm", "01-08", "Fr 9-15"),
    ("closed Wed 1pm-5pm, Sat 9am-1pm", "01-09", "Sa 9-13"),
    ("closed Wed 1pm-5pm, Sat 9am-1pm", "01-13", "We 9-13"),
  )
  expect hours_from(after_usual_hours(rest), date) == hours
}

test "each kind of closure is ended by just its own signs" {
  (closure, enough) = each(
    ("closed Dec 24 1pm-5pm", "."),
    ("Dec 24: closed 1pm-5pm", "."),
    ("closed for lunch on the first Monday", "."),
    ("closed Dec 24 24 hours", "."),
    ("closed holidays", ".;"),
    ("except the first Monday", ".;"),
    ("holidays closed all day", ".;"),
    ("holidays closed", ".;,\n"),
    ("closed for lunch", ".;,\n"),
    ("closed 12pm-1pm", ".;,\n"),
  )
  sign = each(".", ";", ",", "\n", "/", "(", ")")
  phrase = after_usual_hours("{closure}{sign} Fri 9am-3pm")
  expect week(phrase)
    == if enough.contains(sign) {
      week(after_usual_hours("{closure}. Open Fri 9am-3pm"))
    } else {
      "ambiguous: {closure} | Fri 9am-3pm"
    }

  plain = each("open Fri 9am-3pm", "Fri open 9am-3pm", "open 9am-3pm Fri", "Sat 9am-3pm")
  expect parse(after_usual_hours("{closure}{sign} {plain}"), today).outcome is :clear(_)
}

test "without a sign or 'open', hours after a closure are only read for weekdays that have none" {
  closed = "closed Dec 24 1pm-5pm and"
  hours = each("Fri-Sat", "Sat and holidays", "the first Saturday", "July 3", "hours: Fri")
  expect is_ambiguous("Mon-Fri 9am-5pm, {closed} {hours} 6pm-9pm")
  expect week("Mon 9-5, {closed} weekends 6pm-9pm") == "Mo 9-17, Sa 18-21, Su 18-21"
  expect week("{closed} Mon 9-5, Mon 6pm-9pm") == "Mo 9-17, Mo 18-21"
  expect week("first Monday 9-5, {closed} Mon-Tue 1-5") == "Mo 9-17, Tu 13-17"
}

test "one sign between a closure and hours is enough, but not an abbreviation's period" {
  expect week("Mon-Tue 9-5 (closed for lunch), Tue 9-3") == "Mo 9-12, Mo 13-17, Tu 9-15"
  expect is_ambiguous("Mon-Fri 9-5, closed Dec 24 1 p.m.-5 p.m. Dec 31 1 p.m.-5 p.m.")
}

test "an exception inside a clause isn't a closure that the next clause's hours follow" {
  expect week("weekends except Sunday 9-5, March 1 9-12") == "Mo 9-12, Sa 9-17"
}

test "a weekday in brackets after a closed date doesn't start opening hours" {
  rest = each(
    "closed July 3 (Saturday) 9am-noon",
    "fermé le 3 juillet (samedi) de 9h à 12h",
    "closed July 3 (Saturday 9am-noon)",
    "closed July 3 (Saturday) open 9am-noon",
    "closed July 3-4, (Sat-Sun) 9am-noon",
    "July 3 closed (Saturday) 9am-noon",
  )
  expect is_ambiguous(after_usual_hours(rest))
}

test "a weekday starts opening hours if it's outside the brackets, or doesn't follow a date" {
  rest = each(
    "(closed July 3) Sat 9am-noon",
    "closed July 3. (Sat 9am-noon)",
    "closed July 3 (open Sat 9am-noon)",
    "closed July 2 1pm-5pm (Sat 9am-noon)",
    "closed July 3 and holidays (Sat 9am-noon)",
  )
  expect hours_from(after_usual_hours(rest), "01-09") == "Sa 9-12"
}

test "a bare range after a closed date isn't read as opening hours" {
  rest = each(
    "closed July 5-9, 12-16, Aug 2",
    "closed July 5-9, 12-16, weekends",
    "closed July 1, 19-23, weekends",
    "closed July 5-9 and 12 to 16, weekends",
    "closed July 19-23\n12-16, weekends",
    "fermé du 5 au 9 juillet, du 12 au 16, la fin de semaine",
    "weekends except July 5-9, 12-16",
  )
  expect is_ambiguous(after_usual_hours(rest))
}

test "ranges of closed dates are read if each has its month" {
  phrase = after_usual_hours("closed July 5-9, July 12-16, Aug 2")
  expect hours_from(phrase, each("07-12", "08-02")) == ""
  expect hours_from(phrase, "07-19") == "Mo 9-17"
}

test "a range after a closed date is read if it can't be days, or is set apart" {
  rest = each(
    "closed July 5-9, 12-4, weekends",
    "closed July 5-9, 12:00-16:00, weekends",
    "closed July 5-9, open 12-16, weekends",
    "closed July 5-9; 12-16, weekends",
    "closed July 5-9, weekends 12-16",
    "July 5-9 closed, 12-16, weekends",
    "closed holidays, 12-16, weekends",
    "fermé du 5 au 9 juillet, de 12 à 16 h, la fin de semaine",
  )
  expect hours_from(after_usual_hours(rest), "01-09") == "Sa 12-16"
}

test "an exception to closed dates or holidays is held, unless it names only dates" {
  rest = each(
    "closed July 1 to July 31, except open Saturdays 9am-noon",
    "fermé du 1er au 31 juillet sauf ouvert le mercredi de 9h à 12h",
    "closed holidays except open Saturdays 9am-noon",
    "closed July 1-31. Except Saturdays open 9am-noon",
    "closed July 1-31 except open the first Saturday 9am-noon",
    "closed July 1-31 except open holidays 9am-noon",
    "closed Sundays and holidays except open Saturdays and Dec 27 9am-noon",
  )
  expect is_ambiguous(after_usual_hours(rest))
  expect hours_from(after_usual_hours("closed holidays except open Dec 27 10am-2pm"), "12-27")
    == "Mo 10-14"
  expect week("Mon 9-5, closed Sundays except open the first Sunday 10-2") == "Mo 9-17, Su 10-14"
}
