// Says a schedule in plain sentences, which leave nothing to assume when they're read back.
import time { Date }
import /src/schedule { Closure, Days, Hours, minutes_per_day, Schedule, Weekday, whole_day }
import ./vocabulary { Language }

pub fn restate(schedule: Schedule, language: Language) -> Text {
  if schedule.openings.is_empty() { return language.choose("Closed.", "Fermé.") }

  var sentences = List<Text>()
  for openings in schedule.openings.chunks_by(opening => opening.days) {
    days = openings[0].days
    hours = say_hours(openings.map(opening => opening.hours), language)
    is_special = schedule.openings.any(other => other.days.rank() < days.rank())
    instead = language.choose(" instead of the usual hours", " au lieu des heures habituelles")
    ending = if is_special { instead } else { "" }
    sentences.push(
      "{language.choose("Open", "Ouvert")} {say_days(days, language)} {hours}{ending}."
    )
  }

  for closures in schedule.closures.chunks_by(closure => (closure.days, closure.hours is none)) {
    hours = closures.filter_map(closure => closure.hours)
    sentences.push(say_closed(closures[0].days, hours, language))
  }

  sentences.join(" ")
}

fn say_closed(days: Days, hours: [Hours], language: Language) -> Text {
  (closed, when) = (language.choose("Closed", "Fermé"), say_days(days, language))
  if hours.is_empty() { return "{closed} {when}." }
  is_list = when.contains(language.choose(" and ", " et "))
  if not is_list { return "{closed} {when} {say_hours(hours, language)}." }

  // "Closed Monday and Friday from noon to 1 pm" may close all of Monday.
  on = language.choose("on ", "")
  hours.map(times => "{closed} {say_hours([times], language)} {on}{when}.").join(" ")
}

fn say_days(days: Days, language: Language) -> Text {
  match days {
    :weekly(weekdays) => say_weekdays(weekdays, language)
    :monthly(nth, weekday) => {
      day = "{language.nth_name(nth)} {language.weekday_name(weekday)}"
      language.choose("the {day} of each month", "le {day} de chaque mois")
    }
    :dated(first, last) => {
      (from, to) = (say_date(first, language), say_date(last, language))
      if first == last { return language.choose("on {from}", "le {from}") }
      language.choose("from {from} through {to}", "du {from} au {to}")
    }
    :holidays => language.choose("on holidays", "les jours fériés")
  }
}

// Three or more days in a row are said as a range.
fn say_weekdays(weekdays: [Weekday], language: Language) -> Text {
  if weekdays.size == 7 { return language.choose("every day", "tous les jours") }

  var parts = List<Text>(), at = 0
  while at < weekdays.size {
    var end = at + 1
    while end < weekdays.size and weekdays[end] == weekdays[end - 1] + 1 { end += 1 }
    first = language.weekday_name(weekdays[at])
    if end - at >= 3 {
      last = language.weekday_name(weekdays[end - 1])
      parts.push(language.choose("{first} to {last}", "du {first} au {last}"))
      at = end
    } else {
      parts.push(language.choose(first, "le {first}"))
      at += 1
    }
  }

  say_list(parts, language)
}

fn say_date(date: Date, language: Language) -> Text {
  month = language.month_name(date.month)
  match language {
    :en => "{month} {date.day}, {date.year}"
    :fr => "{date.day}{if date.day == 1 { "er" } else { "" }} {month} {date.year}"
  }
}

fn say_hours(all: [Hours], language: Language) -> Text {
  if all == [whole_day] {
    return language.choose("around the clock", "24 heures sur 24")
  }

  ranges = all.map(hours => {
    (start, end) =
      (say_time(hours.start, language), say_time(hours.end % minutes_per_day, language))
    range = language.choose("from {start} to {end}", "de {start} à {end}")
    if hours.end <= minutes_per_day {
      range
    } else {
      range + language.choose(" the next day", " le lendemain")
    }
  })

  say_list(ranges, language)
}

fn say_time(time_of_day: Int, language: Language) -> Text {
  if time_of_day == 0 { return language.choose("midnight", "minuit") }
  if time_of_day == 12 * 60 { return language.choose("noon", "midi") }
  (hour, minute) = (time_of_day / 60, time_of_day % 60)
  minutes = if minute == 0 { "" } else { language.choose(":", " ") + minute.zero_pad(2) }
  match language {
    :en => "{(hour + 11) % 12 + 1}{minutes} {if hour < 12 { "am" } else { "pm" }}"
    // A bare "2 h" is often written for the afternoon.
    :fr => "{hour} h{minutes}{if 1 <= hour <= 5 { " du matin" } else { "" }}"
  }
}

fn say_list(items: [Text], language: Language) -> Text {
  (most, last) = (items[..items.size - 1].join(", "), items[items.size - 1])
  if most.is_empty() { last } else { "{most} {language.choose("and", "et")} {last}" }
}
