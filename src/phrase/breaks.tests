import ./checks { clear_of, hours_from, week }

test "a break cuts the hours that were written before it" {
  expect week("Mon 9-5, closed 1-2. Sat 10-3") == "Mo 9-13, Mo 14-17, Sa 10-15"
  expect week("Mon 9-12 and 1-5, closed for lunch") == "Mo 9-12, Mo 13-17"
  expect week("daily 10pm-6am, closed 2am-3am").starts_with("Mo 0-2, Mo 3-6, Mo 22-26, Tu 3-6")
  expect week("Fri 10pm-6am, closed 2am-3am") == "ambiguous: Fri 10pm-6am | closed 2am-3am"
  expect week("Mon 9-12, closed for lunch, 1-5") == "ambiguous: closed for lunch, 1-5"
}

test "hours that have their own break don't get a later clause's too" {
  expect week("Mon 9-5, closed 12-1, Tue 9-5, closed 1-2") == "Mo 9-12, Mo 13-17, Tu 9-13, Tu 14-17"
  expect week("Mon 9-5, Tue 9-2, closed 12-1, closed 3-4")
    == "Mo 9-12, Mo 13-15, Mo 16-17, Tu 9-12, Tu 13-14"
}

test "a break that names no days says so if it cuts the hours of several clauses" {
  expect week("Mon-Fri 9-5; Sat 9-3 (closed 12-1)")
    == "Mo 9-12, Mo 13-17, Tu 9-12, Tu 13-17, We 9-12, We 13-17, Th 9-12, Th 13-17, "
      + "Fr 9-12, Fr 13-17, Sa 9-12, Sa 13-15"
  phrase = each(
    "Mon-Fri 9-5; Sat 9-3 (closed 12-1)",
    "lun-ven 9h-17h, sam 9h-15h, fermé pour le dîner",
    "Mon 9-12; Tue 1-5, closed 10-11 and 2-3",
    "Mon-Fri 9-5, closed 12-1; Dec 24 9-3",
    "Mon-Fri 9-5, closed 12-1; first Monday 9-3",
    "daily 10pm-6am, closed 2am-3am; Dec 24 8pm-4am",
    "Mon 6am-5pm, closed 7am-8am; Sun 10pm-8am",
  )
  expect clear_of(phrase).assumptions.has(:shared_break)
}

test "a break that cuts one clause's hours, or names its days, isn't shared" {
  phrase = each(
    "Mon-Fri 9-5, closed 12-1; Sat 9-3",
    "Mon-Fri 9-5; Sat 9-12, closed for lunch",
    "Mon and Dec 24 9-12:30 and 12:45-5, closed 12-1",
    "Mon 9-5, closed 12-1, Tue 9-5, closed 12-1",
    "Mon-Fri 9-5; Sat 9-3; closed Mon-Sat 12-1",
    "Mon-Fri 9-5, closed 12-1; Wed 10-3",
    "Mon-Fri 9-5, closed 12-1; Dec 25 9-3",
    "Dec 24 9-3, closed 12-1; Mon-Fri 9-5",
    "Mon 6am-5pm, closed 7am-8am; Sat 10pm-8am",
  )
  expect not clear_of(phrase).assumptions.has(:shared_break)
}

test "a break cuts holiday hours as it does a date's" {
  phrase = "Mon-Fri 9-5, closed 12-1; holidays 10-2"
  expect hours_from(phrase, "07-01") == "Th 10-12, Th 13-14"
  expect hours_from(phrase, "12-25") == "Sa 10-14"
  expect clear_of(phrase).assumptions.has(:shared_break)
  expect not clear_of("holidays 10-2, closed 12-1; Mon-Fri 9-5; Dec 24 9-3").assumptions
    .has(:shared_break)
}
