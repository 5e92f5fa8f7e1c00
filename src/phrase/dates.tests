import ./checks { week }
import ./findings { Hold }
import ./tokens { language_of, tokenize }

// Today is Wednesday 2027-01-06.
fn read(phrase: Str) -> Text {
  tokens = tokenize(phrase, language_of(phrase))
  var cursor = Cursor { tokens }
  dates = read_dates(edit cursor, Date { year: 2027, month: 1, day: 6 }) else return "no date"
  shown = dates.map(days => {
    :dated(first, last) = days else panic("not a date")
    if first == last { "{first}" } else { "{first}..{last}" }
  })

  "{shown.join(" ")}{if cursor.is_done() { "" } else { " and more" }}"
}

test "a date can be written in many ways" {
  expect read(each("Dec. 24", "December 24th, 2027", "on the 24th of December")) == "2027-12-24"
  expect read(each("2027-12-24", "le vendredi 24 déc. 2027", "Friday, Dec 24")) == "2027-12-24"
  expect read(each("le 1er juillet", "le premier juillet")) == "2027-07-01"
}

test "lists and ranges share a month and a year" {
  expect read(each("Dec 24 and 26, 2028", "les 24 et 26 décembre 2028")) == "2028-12-24 2028-12-26"
  expect read(each("Dec 24-26", "du 24 au 26 déc. inclusivement")) == "2027-12-24..2027-12-26"
  expect read(each("Dec 24 to Jan 2, 2029", "from Dec 24, 2028 to Jan 2"))
    == "2028-12-24..2029-01-02"
}

test "a date with no year is the next one, and a range that has begun still counts" {
  expect read("Jan 6") == "2027-01-06"
  expect read("Jan 5") == "2028-01-05"
  expect read("Feb 29, 2028") == "2028-02-29"
  expect read("Dec 24 to Jan 8") == "2026-12-24..2027-01-08"
}

test "hours beside a date aren't taken for more dates" {
  expect read(each("Dec 24, 9-12", "Dec 24 - 9am to noon", "24 Dec 9-12")) == "2027-12-24 and more"
  expect read("9-12 Dec 24") == "no date"
}

test "a date that can't be right is held" {
  phrase = each("Feb 30", "Feb 29", "March 10 to March 3", "Dec 24 0900", "Dec 24, 9999 to Jan 2")
  expect read(phrase) fails Hold { problem: :impossible_date, .. }
  expect read("Monday, Dec 24") fails Hold { problem: :wrong_weekday, .. }
}

test "a start with no end, or a month alone, isn't a date" {
  expect read(each("from March 3", "March", "12/25", "Mondays March 1")) == "no date"
}

test "a weekday of the month isn't taken for one more date" {
  expect week("Mon-Tue 9-5, closed Dec 25 and the first Monday") == "Tu 9-17"
  expect week("Mon-Tue 9-5, Dec 7, the third Monday closed") == "missing_hours: Dec 7,"
  expect week("Mon-Tue 9-5, closed March 9, the second Monday closed") == "Mo 9-17, Tu 9-17"
  expect week("Mon 9-5, closed March 1, 2nd Monday closed") == "ambiguous: , 2nd"
}

test "a month between two ranges is held if either may be its days" {
  expect week("24/7, closed 1-3 March 4-6") == "ambiguous: 1-3 March 4-6"
  expect week("Mon 9-5, closed 1-3 March 2-4pm") == "Mo 9-14, Mo 16-17"
  expect week("Mon 9-5, closed 1-3 March 11-2") == "Mo 9-11, Mo 14-17"
}

test "a day's number that may belong to the words beside it is held" {
  expect week("lun-ven 9h-17h 24 et 25 décembre fermé") == "ambiguous: 9h-17h 24"
  expect week("daily 9-5, closed Dec 25, 2 Jan 9-12") == "ambiguous: , 2"
  expect week("7j/7 9h-17h, fermé les 31 et 1er janvier") == "ambiguous: les 31 et 1er janvier"
}

test "minutes before a date are read if they can't be one of its days" {
  phrase = each(
    "lun 9h-17h24, 25 déc. fermé",
    "lun 9 h à 17 h 30, 25 déc. fermé",
    "lun 9 h-17 h 00, 2 mai fermé",
  )
  expect week(phrase) == "Mo 9-17"
}
