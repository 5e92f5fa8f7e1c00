import ./findings { Hold }
import ./tokens { language_of, tokenize }

// Today is Wednesday 2027-01-06.
fn read(phrase: Str) -> Text {
  tokens = tokenize(phrase, language_of(phrase))
  var cursor = Cursor { tokens }
  dates = read_dates(edit cursor, Date { year: 2027, month: 1, day: 6 }) else return "no date"
  shown = dates.map(days => {
    :dated(first, last) = days else panic("not a date")
    if first == last { "{first}" } else { "{first}..{last}" }
  })

  "{shown.join(" ")}{if cursor.is_done() { "" } else { " and more" }}"
}

test "a date can be written in many ways" {
  expect read(each("Dec. 24", "December 24th, 2027", "on the 24th of December")) == "2027-12-24"
  expect read(each("2027-12-24", "le vendredi 24 déc. 2027", "Friday, Dec 24")) == "2027-12-24"
  expect read(each("le 1er juillet", "le premier juillet")) == "2027-07-01"
}

test "lists and ranges share a month and a year" {
  expect read(each("Dec 24 and 26, 2028", "les 24 et 26 décembre 2028")) == "2028-12-24 2028-12-26"
  expect read(each("Dec 24-26", "du 24 au 26 déc. inclusivement")) == "2027-12-24..2027-12-26"
  expect read(each("Dec 24 to Jan 2, 2029", "from Dec 24, 2028 to Jan 2"))
    == "2028-12-24..2029-01-02"
}

test "a date with no year is the next one, and a range that has begun still counts" {
  expect read("Jan 6") == "2027-01-06"
  expect read("Jan 5") == "2028-01-05"
  expect read("Feb 29, 2028") == "2028-02-29"
  expect read("Dec 24 to Jan 8") == "2026-12-24..2027-01-08"
}

test "hours beside a date aren't taken for more dates" {
  expect read(each("Dec 24, 9-12", "Dec 24 - 9am to noon", "24 Dec 9-12")) == "2027-12-24 and more"
  expect read("9-12 Dec 24") == "no date"
}

test "a date that can't be right is held" {
  phrase = each("Feb 30", "Feb 29", "March 10 to March 3", "Dec 24 0900", "Dec 24, 9999 to Jan 2")
  expect read(phrase) fails Hold { problem: :impossible_date, .. }
  expect read("Monday, Dec 24") fails Hold { problem: :wrong_weekday, .. }
}

test "a start with no end, or a month alone, isn't a date" {
  expect read(each("from March 3", "March", "12/25", "Mondays March 1")) == "no date"
}
