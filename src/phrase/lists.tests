import ./checks { hours_from, week }

test "in a list, holidays go as dates do" {
  expect week("daily 9-5, closed Sundays and holidays 12-5")
    == "ambiguous: closed Sundays and holidays 12-5"
  expect week("daily 9-5, closed Dec 24, holidays 12-5")
    == "ambiguous: closed Dec 24, holidays 12-5"
  expect week("daily 9-5, closed Sundays, holidays") == "missing_hours: holidays"
  expect hours_from("daily 9-5, closed holidays, July 2", "07-01", days: 2) == ""
  expect hours_from("Mon-Fri 9-5, closed holidays, Sat 9-1", "07-01", days: 3) == "Fr 9-17, Sa 9-13"
}

test "it takes 'and' to join holidays to weekdays" {
  expect week("Sat, Sun, holidays 9-4") == "missing_hours: Sat, Sun,"
  expect week("Sat, Sun and holidays 9-4") == "Sa 9-16, Su 9-16"
  expect hours_from("Sat, Sun and holidays 9-4", "07-01") == "Th 9-16"
  expect hours_from("daily 9-5, closed weekends and holidays", "07-01", days: 4) == "Fr 9-17"
}
