import /src/schedule { Opening }
import ./assemble { max_rules }
import ./checks { expect_reads_back, read_checked, said, today }

test "the spec's example is restated plainly" {
  phrase = "weekdays 9 to 5, closed for lunch, except the first Monday"
  expect said(phrase, :en)
    == "Open Monday to Friday from 9 am to 5 pm. "
      + "Closed Monday to Friday from noon to 1 pm. Closed the first Monday of each month."
  expect said(phrase, :fr)
    == "Ouvert du lundi au vendredi de 9 h à 17 h. "
      + "Fermé du lundi au vendredi de midi à 13 h. Fermé le premier lundi de chaque mois."
}

test "nights, dates and lists are restated plainly" {
  phrase = "lun, mer, jeu 8h30-12h et 22h-2h; 1er juillet 24 h; fermé du 24 déc au 2 janv"
  expect said(phrase, :en)
    == "Open Monday, Wednesday and Thursday from 8:30 am to noon and "
      + "from 10 pm to 2 am the next day. Open on July 1, 2027 around the clock instead of the "
      + "usual hours. Closed from December 24, 2027 through January 2, 2028."
  expect said(phrase, :fr)
    == "Ouvert le lundi, le mercredi et le jeudi de 8 h 30 à midi et "
      + "de 22 h à 2 h du matin le lendemain. Ouvert le 1er juillet 2027 24 heures sur 24 au lieu "
      + "des heures habituelles. Fermé du 24 décembre 2027 au 2 janvier 2028."
  expect said("permanently closed", :fr) == "Fermé."
}

test "a closure's hours come before a list of days, so that they're plainly for them all" {
  phrase = "Mon, Wed and Fri 9-5, closed for lunch"
  expect said(phrase, :en).ends_with("Closed from noon to 1 pm on Monday, Wednesday and Friday.")
  expect said(phrase, :fr).ends_with("Fermé de midi à 13 h le lundi, le mercredi et le vendredi.")

  pair = "daily 9-5, closed 1-5 on Sunday and Wednesday"
  expect said(pair, :en).ends_with("Closed from 1 pm to 5 pm on Wednesday and Sunday.")
  expect said(pair, :fr).ends_with("Fermé de 13 h à 17 h le mercredi et le dimanche.")
}

test "holidays are restated plainly" {
  open = "Mon-Fri 9-5; stat holidays 10-2, closed 12-1"
  expect said(open, :en).contains("Open on holidays from 10 am to 2 pm instead of the usual hours.")
  expect said(open, :fr).ends_with("Fermé les jours fériés de midi à 13 h.")
  expect said("24/7 except holidays", :en) == "Open every day around the clock. Closed on holidays."
}

test "long hours that aren't slips are clear, and read back" {
  (phrase, start, end) = each(
    ("Fri 8pm-8am", 20 * 60, 32 * 60),
    ("Fri 6pm-8am the next day", 18 * 60, 32 * 60),
    ("ven 18h-8h le lendemain", 18 * 60, 32 * 60),
    ("Fri 9pm-12am", 21 * 60, 24 * 60),
    ("Mon 21:00-12am", 21 * 60, 24 * 60),
    ("Mon 12am-8am", 0, 8 * 60),
    ("Mon 12am-12am", 0, 24 * 60),
    ("Mon 9am-midnight", 9 * 60, 24 * 60),
    ("lun 8h-24h", 8 * 60, 24 * 60),
    ("lun 0h30-17h", 30, 17 * 60),
    ("lun de 9 h à 0 h du matin le lendemain", 9 * 60, 24 * 60),
    ("Mon 09:00-12:30am the next day", 9 * 60, 24 * 60 + 30),
  )
  :clear(clear) = read_checked(phrase, today).outcome else panic("it was held")
  expect clear.schedule.openings.map(opening => opening.hours) == [Hours { start, end }]
  expect_reads_back(clear.schedule)
}

test "every range of half hours, and every set of weekdays, reads back" {
  for start in 0..48 {
    for length in 1..=48 {
      hours = Hours { start: start * 30, end: (start + length) * 30 }
      set = (start * 48 + length) % 127 + 1
      var weekdays = List<Weekday>()
      for day in 1..=7 {
        if (set >> (day - 1)) % 2 == 1 { weekdays.push(day) }
      }

      days = Days.weekly(weekdays)
      closures: List<Closure> = if hours == whole_day { [] } else { [Closure { days, hours }] }
      expect_reads_back(Schedule { openings: [Opening { days, hours }], closures })
    }
  }
}

test "hours that start and end on any minute read back" (hours: Hours) {
  expect_reads_back(Schedule { openings: [Opening { days: :weekly([2]), hours }] })
}

test "the wordiest schedule that's allowed can be uploaded again" {
  hours = Hours { start: 5 * 60 + 59, end: 29 * 60 + 58 }
  is_all_weekly = each(false, true)
  closures = List.filled_by(max_rules - 1, i => {
    first = Date { year: 2030 + i, month: 9, day: 30 }
    dates = Days.dated(first, Date { ..first, year: first.year + 1 })
    Closure {
      days: if i % 2 == 0 or is_all_weekly { :weekly([1, 2, 4, 5, 7]) } else { dates },
      hours: Hours { ..hours, start: hours.start - i, end: hours.end - i },
    }
  })

  expect_reads_back(Schedule { openings: [Opening { days: :weekly([1]), hours }], closures })
}
