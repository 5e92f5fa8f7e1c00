import ./checks { week }
import ./tokens { language_of, tokenize }

fn read(phrase: Str) -> List<Days>? {
  tokens = tokenize(phrase, language_of(phrase))
  var cursor = Cursor { tokens }
  read_recurring_days(edit cursor)
}

test "weekdays come singly, in ranges and by name" {
  expect read(each("Mon-Fri", "M-F", "on weekdays", "du lun. au ven."))
    == [:weekly([1, 2, 3, 4, 5])]
  expect read(each("every weekend", "la fin de semaine")) == [:weekly([6, 7])]
  expect read(each("Sundays", "tous les dimanches")) == [:weekly([7])]
  expect read("Friday through Monday") == [:weekly([1, 5, 6, 7])]
}

test "a weekday of the month" {
  expect read(each("the first Monday", "le 1er lundi du mois")) == [:monthly(:first, 1)]
  expect read("2nd and last Fridays") == [:monthly(:second, 5), :monthly(:last, 5)]
  expect read("every second Monday of the month") == [:monthly(:second, 1)]
}

test "days that may mean something else aren't read" {
  expect read(each("every second Monday", "from Monday", "Mon to Mon", "the 6th Monday")) is none
}

test "words that may not mean all of the listed dates are held" {
  expect week("daily 9-5, closed on the holidays") == "ambiguous: the holidays"
  expect week("daily 9-5, closed Monday holidays") == "ambiguous: Monday holidays"
  expect week("daily 9-5, weekend public holidays 10-2") == "ambiguous: weekend public holidays"
  expect week("tous les jours 9h-17h, fermé les lundis fériés") == "ambiguous: lundis fériés"
  expect week("daily 9-5, closed Christmas") == "unknown_words: Christmas"
  expect week("daily 9-5, closed for the holidays") == "unknown_words: for"
}

test "holidays aren't read in a range" {
  expect week("Friday to holidays 9-5") == "missing_hours: Friday"
  expect week("holidays-Monday 9-5") == "missing_hours: holidays-"
  expect week("daily 9-5, closed Dec 20 to holidays") == "not_understood: to"
}
