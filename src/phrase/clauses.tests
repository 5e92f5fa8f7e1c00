import ./checks { week }
import ./tokens { language_of, tokenize }

// Shows each clause as its effect, its weekdays or kind of day, and its whole hours.
fn read(phrase: Str) -> Text {
  tokens = tokenize(phrase, language_of(phrase))
  var cursor = Cursor { tokens }
  clauses = read_clauses(edit cursor, Date { year: 2027, month: 1, day: 6 }) catch hold {
    return "{hold.problem.code()}: {phrase[hold.marks[0].start..hold.marks[0].end]}"
  }

  clauses
    .map(clause => {
      days = clause.days.map(each => match each {
        :weekly(weekdays) => " " + weekdays.map(day => "{day}").join("")
        :monthly(_, _) => " monthly"
        :dated(_, _) => " dated"
        :holidays => " holidays"
      })

      hours = clause.hours.map(each => " {each.start / 60}-{each.end / 60}")
      "{clause.effect.name}{days.join("")}{hours.join("")}"
    })
    .join("; ")
}

test "days and hours come in either order, with or without signs between" {
  phrase = each(
    "Mon-Fri 9-5, Sat 10-2",
    "Hours: weekdays: 9-5 Saturday - 10-2",
    "9-5 weekdays and 10-2 on Saturdays",
    "Mon, Tue, Wed/Thu & Fri, 9-5\nSat open 10-2.",
  )
  expect read(phrase) == "opens 12345 9-17; opens 6 10-14"
  expect read("lun 9h-12h, 13h-17h, 24-26 déc. fermé") == "opens 1 9-12 13-17; closes dated"
}

test "closures, with and without hours" {
  expect read(each("closed Sat, Sun", "weekends: closed", "closed all day weekends")) == "closes 67"
  expect read(each("closed Wed 1-3", "Wed closed 1-3", "closed 1-3 on Wed")) == "closes 3 13-15"
  expect read(each("closed for lunch", "lunch 12-1", "closed for lunch (12-1)")) == "closes 12-13"
  expect read("Mon 9-5 (lunch: 1-2)") == "opens 1 9-17; closes 13-14"
  expect read("closed Dec 25, Sat 9-1") == "closes dated; opens 6 9-13"
  expect read("closed Sundays and the last Friday") == "closes 7 monthly"
  expect read(each("closed", "fermé définitivement")) == "closes_for_good"
}

test "round the clock" {
  phrase =
    each("24/7", "open 24 hours", "24 hours a day, 7 days a week", "ouvert 24 h tous les jours")
  expect read(phrase) == "opens 1234567 0-24"
}

test "an exception comes before the hours or after them" {
  phrase = each("daily 9-5 except Sunday", "tous les jours sauf le dimanche, de 9 h à 17 h")
  expect read(phrase) == "opens 1234567 9-17; excepts 7"
  expect read(each("except 12-1", "except over lunch")) == "excepts 12-13"
  expect read("except over lunch on Wed") == "excepts 3 12-13"
  expect read("except Wed open 1-3") == "opens_instead 3 13-15"
}

test "words that fit together in two ways are held" {
  expect read("closed Sunday, Saturday 9-1") == "ambiguous: closed Sunday, Saturday 9-1"
  expect read("daily 9-5 except Wed 12-2") == "ambiguous: except Wed 12-2"
  expect read("weekdays 9-5 except 9-12 on Fridays") == "ambiguous: except 9-12 on Fridays"
  expect read("daily 9-5 except 24 hours on Saturday") == "ambiguous: except 24 hours on Saturday"
  expect read("9-5 Mon-Fri, Sat 10-2") == "ambiguous: 9-5 Mon-Fri, Sat 10-2"
  expect read("closed for lunch, 2-4 Sat") == "ambiguous: closed for lunch, 2-4 Sat"
  expect read("daily Mon-Fri 9-5") == "ambiguous: daily Mon-Fri"
}

test "clauses that can be cut apart in two ways are held" {
  phrase = each(
    "Mon 9-12, 1-5 Tue, Wed 8-4",
    "closed Thursday, Sat, 24 hours",
    "closed 12-1, 8-12 and 1-8 Sat",
    "closed 12-1 Friday closed Sat 8-5",
    "except Thu closed May 14 9-1",
    "except May 1 open 8-5 Sat Mon-Fri 9-5",
    "Tue closed 11-3, 11-5 weekdays, except Sun, Sat 9-12",
    "closed Dec 25 and Wed closed 1-3",
    "9-5 Mon-Fri\nSat, 9-1\nJune 20 closed 3-6",
    "Fri 9-12\n1-5 Mon closed May 10 1-3",
    "lun-sam 9h-12h, 13h-17h dimanche\nmardi : fermé",
    "fermé le 17 août 7h-14h du lun au sam fermé le 22 juillet 22h-3h",
  )
  expect read(phrase).starts_with("ambiguous: ")
}

test "a list isn't cut in one place if it could be cut in another" {
  phrase = each(
    "Mon-Fri 9-5, closed Wed, Sat and Sun 10-2",
    "Mon-Fri 9-5 (closed Wed) Sat and Sun 10-2",
    "Wed-Sat 9-5. Closed Sun. Mon and Tue 10-4.",
    "daily 9-5 except Wed\nSat and Sun open 10-2",
    "daily 9-5\nclosed Monday\nMarch 1 9-5",
    "Closed Dec 25, Sat and Sun\nMon-Fri 9-5",
    "Mon-Sat 9-5, closed Sundays, Dec 25, Jan 1\nDec 24 9-12",
    "closed the first Saturday and Sunday, Mon-Fri 9-5",
    "closed the first Saturday and Sunday 9-1",
    "closed Sundays, Dec 25, open 24 hours",
    "en tout temps du lundi au vendredi, samedi 9h-17h",
  )
  expect read(phrase).starts_with("ambiguous: ")
}

test "clauses that run together are read if there's just one way to cut them" {
  expect read("Mon 9-12, 1-5 Sat 9-1 Sun closed") == "opens 1 9-12 13-17; opens 6 9-13; closes 7"
  expect read("Mon 9-12, 1-5\nSat, Sun 9-1") == "opens 1 9-12 13-17; opens 67 9-13"
  expect read("closed Sat and Sun closed Dec 25") == "closes 67; closes dated"
  expect read("closed Dec 25, Jan 1, open 24 hours") == "closes dated dated; opens 1234567 0-24"
  expect read("9-5 Mon-Fri closed for lunch") == "opens 12345 9-17; closes 12-13"
}

test "a word that fits nowhere isn't skipped" {
  expect read("9 to 5") == "missing_days: 9 to 5"
  expect read("closed Fridays, July 1 to Aug 31") == "missing_hours: July 1 to Aug 31"
  expect read("closed the first Saturday and Sunday") == "missing_hours: Sunday"
  expect read("closed until March 3") == "not_understood: until"
  expect read("closed Dec 20 -") == "not_understood: -"
  expect read("open Sat, Sun closed") == "missing_hours: open Sat, Sun closed"
  expect read("Hours: Sat, Sun closed") == "closes 67"
  expect read("Sat 9-1, open for lunch") == "not_understood: open"
  expect read("open Sat 9-5 and over lunch") == "missing_hours: over lunch"
  expect read("closed May 1 24 hours and 22-2") == "conflict: closed May 1 24 hours and 22-2"
}

test "hours after a list of closed days are held" {
  closure = each(
    "closed Dec 25 and Dec 31 12-5",
    "closed Dec 24 and 31 12-5",
    "closed Sundays and Dec 24 12-5",
    "closed Sunday and Wednesday 1-5",
    "closed Mon-Wed and Fri 1-5",
    "closed the first and third Monday 1-5",
    "closed Sat and Sun for lunch",
  )
  expect week("daily 9-5, {closure}") == "ambiguous: {closure}"
  expect week("tous les jours 9h-17h, fermé le dimanche et le mercredi de 13 h à 17 h")
    == "ambiguous: fermé le dimanche et le mercredi de 13 h à 17 h"
}

test "closed hours are read before a list, or after one day, one range or one word" {
  expect week(
    each(
      "daily 9-5, closed 1-5 on Sunday and Wednesday",
      "daily 9-5, Sunday and Wednesday closed 1-5",
    )
  ) == "Mo 9-17, Tu 9-17, We 9-13, Th 9-17, Fr 9-17, Sa 9-17, Su 9-13"
  expect week("Fri-Sun 9-5, closed weekends 12-1")
    == "Fr 9-17, Sa 9-12, Sa 13-17, Su 9-12, Su 13-17"
  expect week("Mon-Wed 9-5, closed March 1-2 12-5") == "Mo 9-12, Tu 9-12, We 9-17"
  expect week("Mon-Wed 9-5, closed Monday, March 1 12-5") == "Mo 9-12, Tu 9-17, We 9-17"
  expect week("Mon-Wed 9-5, closed March 1; closed March 3 12-5") == "Tu 9-17, We 9-12"
}

test "a season that follows some hours isn't taken for the start of a closure" {
  expect week("Mon 9-5; Sat 9-1 Sept 1 to June 30, Dec 25 closed")
    == "ambiguous: Sat 9-1 Sept 1 to June 30"
  expect week("sam 9h-13h (du 1er sept. au 30 juin) 25 déc. fermé")
    == "ambiguous: sam 9h-13h (du 1er sept. au 30 juin)"
  expect week(each("Mon-Thu 9-5, Mar 1-3 closed", "Mon-Thu 9-5 (Mar 1-3 closed)")) == "Th 9-17"
}
