// What a phrase that mentions holidays means on the listed dates.
import ./checks { clear_of, hours_from }

test "a clinic is closed on the listed dates if it says so, and otherwise keeps its hours" {
  phrase = each(
    "Mon-Fri 9-5, closed statutory holidays",
    "weekdays 9-5 except holidays",
    "lun-ven 9h-17h, fermé les jours fériés",
    "Mon-Fri 9-5 (public holidays: closed)",
    "Mon-Fri 9-5, closed on the stat holidays",
    "en semaine sauf congés fériés, 9h-17h",
    "lun-ven 9h-17h; fermé tous les jours fériés",
  )
  expect clear_of(phrase).schedule == clear_of("Mon-Fri 9-5, closed holidays").schedule
  expect hours_from(phrase, each("07-01", "09-06")) == ""
  expect hours_from(phrase, "07-02") == "Fr 9-17"
  expect hours_from("Mon-Fri 9-5", "07-01") == "Th 9-17"
}

test "holiday hours replace the week's" {
  phrase = each(
    "Monday to Friday 8am-8pm, weekends and holidays 9am-4pm",
    "Du lundi au vendredi de 8 h à 20 h; samedi, dimanche et jours fériés de 9 h à 16 h",
  )
  expect hours_from(phrase, "07-01") == "Th 9-16"
  expect not clear_of(phrase).assumptions.has(:holiday_any_weekday)
}

test "a closed holiday loses both of its nights, and holiday hours only the one that starts on it" {
  expect hours_from("daily 8pm-8am, closed holidays", "06-30", days: 3)
    == "We 0-8, We 20-24, Fr 20-24"
  expect hours_from("daily 8pm-8am; holidays 9am-4pm", "06-30", days: 3)
    == "We 0-8, We 20-32, Th 9-16, Fr 20-24"
}

test "a date that has its own hours is no holiday" {
  phrase = each(
    "daily 9-5; closed holidays; July 1 10am-2pm",
    "daily 9-5 except holidays; July 1 10am-2pm",
    "daily 9-5, closed holidays except open July 1 10am-2pm",
  )
  expect hours_from(phrase, "07-01") == "Th 10-14"
  expect hours_from(phrase, "09-06") == ""
  expect hours_from("holidays 9-5, closed 12-1; July 1 10-2", "07-01") == "Th 10-14"
}

test "holiday hours beat a month's hours, but not a closed date or day of the month" {
  expect hours_from("daily 9-5; first Monday 1pm-8pm; holidays 10-2", "09-06") == "Mo 10-14"
  (phrase, date) = each(
    ("Monday to Friday 8am-8pm, weekends and holidays 9am-4pm; closed Dec 25", "12-25"),
    ("daily 9-5; holidays 10-2; closed the first Monday", "09-06"),
    ("daily 9-5 except the first Monday; holidays 10-2", "09-06"),
    ("holidays 10-2 except Dec 25", "12-25"),
  )
  expect hours_from(phrase, date) == ""
}
