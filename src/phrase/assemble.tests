import ./checks { clear_of, hours_from, week }

fn with_closed_dates(count: Int) -> Text {
  "Mon 9-5, closed " + List.filled_by(count, i => "{2030 + i}-01-01").join(", ")
}

test "a closed weekday leaves the night before it alone" {
  expect week("weekends 10pm-2am, closed Sunday") == "Sa 22-26"
}

test "only a phrase that just says closed is never open" {
  expect week("Closed.") == ""
  expect week(each("", " , ")) == "missing_hours: "
  expect week("closed Sundays") == "missing_hours: closed Sundays"
  expect week("Mon 9-5, closed") == "missing_days: closed"
}

test "a phrase has at most 64 rules" {
  expect week(with_closed_dates(63)) == "Mo 9-17"
  expect week(with_closed_dates(64)) == "too_many_rules: "
}

test "holiday hours apply on a closed weekday, and the reading says so" {
  phrase = each("Mon-Fri 9-5; closed Sat; holidays 10-2", "daily 9-5 except Sat; holidays 10-2")
  expect hours_from(phrase, "12-25") == "Sa 10-14"
  expect clear_of(phrase).assumptions.has(:holiday_any_weekday)
  expect not clear_of("Mon-Fri 9-5, closed holidays").assumptions.has(:holiday_any_weekday)
}
