// The words that the service knows. Add one only if the grammar gives it its full meaning: a word
// that's skipped, such as "not" or "alternate", would turn a held phrase into a wrong schedule.
import time
import /src/schedule { Nth, Weekday }
import ./pieces

pub type Language = en | fr

pub type Word =
  | weekday(Weekday)
  | plural_weekday(Weekday)
  | workweek
  | weekend
  | daily
  | holidays
  | the_holidays
  | month(time.Month)
  | iso_date(time.Date)
  | ordinal(Int)
  | last
  | of_month
  | number(value: Int, digits: Int)
  | clock(hour: Int, minute: Int, digits: Int)
  | am
  | pm
  | morning
  | evening
  | hour_sign
  | noon
  | midnight
  | next_day
  | all_hours
  | all_day
  | always
  | open
  | heading
  | closed
  | closed_for_good
  | except
  | instead
  | lunch
  | pause
  | the
  | every
  | of
  | from
  | between
  | to
  | inclusive
  | also
  | dash
  | colon
  | comma
  | stop
  | unknown

// Each line lists its spellings, with | between them. Case, accents and spaces don't matter.
const signs: List<(Text, Word)> = [
  (",|/|(|)|\n", :comma),
  (".|;", :stop),
  (":", :colon),
  ("-|–|—|‑|−", :dash),
  ("&|+", :also),
  ("am|a.m|a.m.", :am),
  ("pm|p.m|p.m.", :pm),
  ("h", :hour_sign),
  ("24/7|24h/7", :always),
]

const english: List<(Text, Word)> = [
  ("weekdays|weekday|week days|m-f", :workweek),
  ("weekends|weekend|week-ends|week-end", :weekend),
  ("daily|every day|everyday|each day|7 days a week|seven days a week", :daily),
  ("holidays|statutory holidays|stat holidays|public holidays", :holidays),
  ("the holidays", :the_holidays),
  ("last", :last),
  ("of the month|of each month|of every month|each month|every month", :of_month),
  ("noon|12 noon|midday", :noon),
  ("midnight|12 midnight", :midnight),
  ("next day|the next day", :next_day),
  ("24 hours|24 hrs|24 hours a day|around the clock", :all_hours),
  ("all day", :all_day),
  ("always open", :always),
  ("open", :open),
  ("hours|opening hours", :heading),
  ("closed", :closed),
  ("closed permanently|permanently closed|closed until further notice", :closed_for_good),
  ("except|except for|excluding|but not", :except),
  ("instead|instead of the usual hours", :instead),
  ("lunch|for lunch|at lunch|during lunch|over lunch|lunch break|for lunch break", :lunch),
  ("break", :pause),
  ("the|on", :the),
  ("every|each", :every),
  ("of", :of),
  ("from", :from),
  ("between", :between),
  ("to|till|til|until|through|thru", :to),
  ("inclusive", :inclusive),
  ("and", :also),
]

const french: List<(Text, Word)> = [
  ("en semaine|la semaine|jours de semaine", :workweek),
  ("fin de semaine|fins de semaine|week-end|week-ends|weekend|weekends", :weekend),
  ("tous les jours|chaque jour|7 jours sur 7|sept jours sur sept|7 jours/7|7j/7|7/7", :daily),
  ("fériés|jours fériés|congés fériés|tous les jours fériés", :holidays),
  ("dernier", :last),
  ("du mois|de chaque mois|chaque mois", :of_month),
  ("du matin", :morning),
  ("de l'après-midi", :pm),
  ("du soir", :evening),
  ("heure|heures", :hour_sign),
  ("midi", :noon),
  ("minuit", :midnight),
  ("le lendemain", :next_day),
  ("24 heures sur 24|24 h sur 24|24h/24|24/24|jour et nuit", :all_hours),
  ("toute la journée", :all_day),
  ("en tout temps|toujours ouvert", :always),
  ("ouvert|ouverte", :open),
  ("horaire|horaires|heures d'ouverture", :heading),
  ("fermé|fermée|fermés|fermeture", :closed),
  ("fermé définitivement|fermée définitivement|définitivement fermé", :closed_for_good),
  ("fermé jusqu'à nouvel ordre|fermée jusqu'à nouvel ordre", :closed_for_good),
  ("sauf|excepté", :except),
  ("au lieu des heures habituelles", :instead),
  ("dîner|pour le dîner|pour dîner|pendant le dîner|pause dîner|pour le lunch", :lunch),
  ("à l'heure du dîner|sur l'heure du dîner|le midi|sur l'heure du midi|pause du midi", :lunch),
  ("pause", :pause),
  ("le|la|les", :the),
  ("chaque|tous les|toutes les", :every),
  ("de|du", :from),
  ("entre", :between),
  ("à|au|jusqu'à|jusqu'au", :to),
  ("inclusivement|inclus", :inclusive),
  ("et", :also),
]

// The full name comes first, and then its abbreviations.
const english_weekdays: [Str; 7] = [
  "Monday|mon", "Tuesday|tue|tues", "Wednesday|wed|weds", "Thursday|thu|thur|thurs", "Friday|fri",
  "Saturday|sat", "Sunday|sun",
]

const french_weekdays: [Str; 7] = [
  "lundi|lun", "mardi|mar", "mercredi|mer", "jeudi|jeu", "vendredi|ven", "samedi|sam",
  "dimanche|dim",
]

const english_months: [Str; 12] = [
  "January|jan", "February|feb", "March|mar", "April|apr", "May", "June|jun", "July|jul",
  "August|aug", "September|sep|sept", "October|oct", "November|nov", "December|dec",
]

const french_months: [Str; 12] = [
  "janvier|janv|jan", "février|févr|fév", "mars", "avril|avr", "mai", "juin", "juillet|juil|juill",
  "août", "septembre|sept", "octobre|oct", "novembre|nov", "décembre|déc",
]

const english_ordinals: [Str; 5] = ["first", "second", "third", "fourth", "fifth"]
const french_ordinals: [Str; 5] = ["premier", "deuxième", "troisième", "quatrième", "cinquième"]

fn Language.weekdays(self) -> [Str; 7] {
  if self is :en { english_weekdays } else { french_weekdays }
}

fn Language.months(self) -> [Str; 12] {
  if self is :en { english_months } else { french_months }
}

fn Language.ordinals(self) -> [Str; 5] {
  if self is :en { english_ordinals } else { french_ordinals }
}

pub fn Language.weekday_name(self, day: Weekday) -> Text { @weekdays()[day - 1].cut('|').0 }

pub fn Language.month_name(self, month: time.Month) -> Text { @months()[month - 1].cut('|').0 }

pub fn Language.nth_name(self, nth: Nth) -> Text {
  if nth is :last { @choose("last", "dernier") } else { @ordinals()[Int(nth)] }
}

pub fn Language.choose(self, in_english: Str, in_french: Str) -> Text {
  if self is :en { in_english } else { in_french }
}

// A key is the keys of a spelling's pieces, each followed by a space. The start of a longer
// spelling is listed too, as `:unknown`, so that a search knows when to stop.
pub type Lexicon = Map<Text, Word>

pub const english_lexicon: Lexicon = build_lexicon(:en, english, ["st", "nd", "rd", "th"])
pub const french_lexicon: Lexicon = build_lexicon(:fr, french, ["er", "e", "ème", "ième"])

fn build_lexicon(language: Language, lines: [(Text, Word)], ordinal_endings: [Str]) -> Lexicon {
  var lexicon = Map<Text, Word>()
  for (spellings, word) in signs + lines {
    for spelling in spellings.split('|') { add(edit lexicon, spelling, word) }
  }

  for at, names in language.weekdays() {
    add_names(edit lexicon, names, :weekday(at + 1))
    add(edit lexicon, "{names.cut('|').0}s", :plural_weekday(at + 1))
  }

  for at, names in language.months() { add_names(edit lexicon, names, :month(at + 1)) }
  for at, name in language.ordinals() { add(edit lexicon, name, :ordinal(at + 1)) }
  for number in 1..=31 {
    for ending in ordinal_endings { add(edit lexicon, "{number}{ending}", :ordinal(number)) }
  }

  lexicon
}

// An abbreviation may end with a period.
fn add_names(edit lexicon: Lexicon, names: Str, word: Word) {
  for at, name in names.split('|').list() {
    add(edit lexicon, name, word)
    if at > 0 { add(edit lexicon, "{name}.", word) }
  }
}

fn add(edit lexicon: Lexicon, spelling: Str, word: Word) {
  var key = ""
  for piece in pieces.split(spelling) {
    key.add("{piece.key} ")
    if not lexicon.has(key) { lexicon[key] = :unknown }
  }

  if lexicon[key] is not :unknown { panic("a spelling is listed twice") }
  lexicon[key] = word
}
