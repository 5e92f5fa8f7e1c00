fn words(phrase: Str) -> List<Word> { tokenize(phrase, language_of(phrase)).map(it => it.word) }

fn unknown(phrase: Str) -> List<Text> {
  unknown_spans(tokenize(phrase, language_of(phrase))).map(span => phrase[span.start..span.end])
}

test "the longest spelling wins" {
  expect words("Every day") == [:daily]
  expect words("every Mon.") == [:every, :weekday(1)]
  expect words("24 hours 24") == [:all_hours, :number(value: 24, digits: 2)]
  expect words("09:30 p.m.") == [:clock(hour: 9, minute: 30, digits: 2), :pm]
}

test "the other words decide whether mar is March or mardi" {
  expect words("closed mar") == [:closed, :month(3)]
  expect words("fermé mar") == [:closed, :weekday(2)]
  expect words(each("mar 9h-17h", "mar 24h/24"))[0] == :weekday(2)
}

test "each unknown word is found as it was written" {
  expect unknown("weekdays 9ish to 5, By Appointment*") == ["ish", "By", "Appointment", "*"]
  expect unknown("fermé les jours chômés") == ["jours", "chômés"]
  expect unknown("lundi de 9 h à 17 h, closed") == ["closed"]
  expect unknown("closed 2027-02-30 123456 ９") == ["2027-02-30", "123456", "９"]
}

test "the start of a longer spelling isn't a word" {
  expect unknown("closed until further") == ["further"]
}
