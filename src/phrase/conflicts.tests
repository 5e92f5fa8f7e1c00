import ./checks { week }

test "clauses that contradict each other are held" {
  expect week("Mon 9-5, closed Mondays") == "conflict: Mon 9-5 | closed Mondays"
  expect week("Mon-Fri 9-5, Fri-Sat 9-1") == "conflict: Mon-Fri 9-5 | Fri-Sat 9-1"
  expect week("Mon-Fri 9-5, 24/7") == "conflict: Mon-Fri 9-5 | 24/7"
  expect week("closed Mar 1-5; Mar 3 9-12") == "conflict: closed Mar 1-5 | Mar 3 9-12"
  expect week("Mon 9-5, July 1 to Aug 31 9-12") == "hours_for_a_range: July 1 to Aug 31 9-12"
}

test "holiday hours and a closed holiday contradict each other" {
  expect week("daily 9-5; holidays 10-2; closed holidays")
    == "conflict: holidays 10-2 | closed holidays"
  expect week("Mon 9-5, Sat 9-1 except holidays; holidays 10-2")
    == "conflict: except holidays | holidays 10-2"
}
