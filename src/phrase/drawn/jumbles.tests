// Draws phrases from parts that needn't make sense together, so nothing says what they mean.
import random
import /src/phrase/vocabulary { Language }

pub const day_parts: List<Text> = [
  "Mon",
  "Tue-Thu",
  "Fri to Mon",
  "weekdays",
  "weekends",
  "daily",
  "Wed and Sat",
  "Sundays",
  "the first Monday",
  "2nd and last Friday",
  "Dec 24",
  "Dec 24 and 26",
  "24-26 Dec",
  "2027-03-01",
  "Dec 31 to Jan 2",
  "Sundays and Dec 25",
  "March 1, 2027",
  "Feb 29, 2028",
  "holidays",
  "weekends and stat holidays",
]

pub const hour_parts: List<Text> = [
  "9-5",
  "9-12, 1-5",
  "8:15am-12:45pm",
  "6pm-9pm",
  "10pm-2am",
  "24 hours",
  "12-1",
  "2am-3am",
  "8am to 8am next day",
  "18:00-24:00",
  "0:30-0:10",
  "0:30-0:10 the next day",
  "midnight to 6am",
  "11pm-1am and 3-4",
]

// D stands for days, and H for hours.
const clause_shapes: List<Text> = [
  "D H", "D H", "D H", "H D", "closed D", "closed D H", "D closed", "closed H", "closed for lunch",
  "except D", "except open D H", "D except D H", "except H", "D", "H", "closed", "24/7",
]

pub const french_day_parts: List<Text> = [
  "lun",
  "mar-jeu",
  "du ven. au lun.",
  "en semaine",
  "la fin de semaine",
  "7j/7",
  "le mercredi et le samedi",
  "les dimanches",
  "le premier lundi",
  "2e et dernier vendredi",
  "le 24 déc.",
  "les 24 et 26 décembre",
  "du 24 au 26 déc",
  "2027-03-01",
  "du 31 déc au 2 janv",
  "le dimanche et le 25 déc",
  "1er mars 2027",
  "29 février 2028",
  "les jours fériés",
  "samedi, dimanche et fériés",
]

pub const french_hour_parts: List<Text> = [
  "de 9 à 5",
  "9h-12h, 13h-17h",
  "de 8 h 15 à 12 h 45",
  "18h-21h",
  "22h-2h",
  "24 h sur 24",
  "de midi à 13 h",
  "de 2 h à 3 h du matin",
  "de 8 h à 8 h le lendemain",
  "de 18 h à 24 h",
  "0h30-0h10",
  "0h30-0h10 le lendemain",
  "entre minuit et 6 h",
  "23h-1h et 15h-16h",
]

const french_clause_shapes: List<Text> = [
  "D H",
  "D H",
  "D H",
  "H D",
  "fermé D",
  "fermé D H",
  "D fermé",
  "fermé H",
  "fermé pour le dîner",
  "sauf D",
  "sauf ouvert D H",
  "D sauf D H",
  "sauf H",
  "D",
  "H",
  "fermé",
  "en tout temps",
]

pub fn random_phrase(edit rng: random.Rng, language: Language) -> Text {
  (shapes, days, hours) = match language {
    :en => (clause_shapes[..], day_parts[..], hour_parts[..])
    :fr => (french_clause_shapes[..], french_day_parts[..], french_hour_parts[..])
  }

  var phrase = ""
  for at in 0..rng.below(5) + 1 {
    shape = if at == 0 { "D H" } else { pick(edit rng, shapes) }
    for word in shape.words() {
      part = if word == "D" {
        pick(edit rng, days)
      } else if word == "H" {
        pick(edit rng, hours)
      } else {
        copy word
      }

      phrase.add("{part} ")
    }

    phrase.add(pick(edit rng, [", ", ". ", "; ", language.choose("and ", "et "), ""]))
  }

  phrase
}

// A phrase that has this closure, before or after its other clauses.
pub fn random_phrase_with(edit rng: random.Rng, language: Language, closure: Str) -> Text {
  others = random_phrase(edit rng, language)
  if rng.below(2) == 0 { "{closure}; {others}" } else { "{others}; {closure}" }
}

pub fn pick(edit rng: random.Rng, choices: [Text]) -> Text { choices[rng.below(choices.size)] }
