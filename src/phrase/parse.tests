import ./checks { clear_of, week }

test "the spec's example, in both languages" {
  phrase = each(
    "weekdays 9 to 5, closed for lunch, except the first Monday",
    "en semaine de 9 à 5, fermé pour le dîner, sauf le premier lundi",
  )
  expect week(phrase)
    == "Tu 9-12, Tu 13-17, We 9-12, We 13-17, Th 9-12, Th 13-17, Fr 9-12, Fr 13-17"
  expect clear_of(phrase).assumptions == [:am_or_pm, :lunch_hour, :except_means_closed]
}

test "unknown words hold a phrase, however clear the rest is" {
  expect week("Mon 9-5, not in summer") == "unknown_words: not | in | summer"
}

test "a reading lists only what it had to assume" {
  expect clear_of("open 24 hours").assumptions == [:every_day]
  expect clear_of("24/7").assumptions.is_empty()
  expect clear_of("Mon-Fri 9am-5pm, Wed 9am-noon").assumptions == [:replaces_usual_hours]
  expect clear_of("Mon-Fri 9am-5pm, Wed 6pm-9pm").assumptions.is_empty()
}

test "a dated closure beats hours that run past midnight, in whichever order they're written" {
  expect week("Fri-Sat 10pm-2am") == "Fr 22-26, Sa 22-26"
  expect week(each("Fri-Sat 10pm-2am, closed March 6", "closed March 6. Fri-Sat 10pm-2am"))
    == "Fr 22-24"
  expect week("24/7 except March 3") == "Mo 0-48, Th 0-96"
}
