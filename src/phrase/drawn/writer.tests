// Writes a plan as a clerk might, in English or French. It has its own words, and not the
// service's.
import random
import time { Date }
import ./plans { Plan, Rule, Times, When }

// A careful writer leaves nothing to guess. Any other also runs clauses together and leaves out am
// and pm, so that their phrase may be held.
pub data Writer { rng: random.Rng, is_french: Bool, is_careful: Bool }

// Picks one of the forms between the bars, and puts `a` and `b` in place of its $1 and $2.
pub fn Writer.say(edit self, english: Str, french: Str, a: Str = "", b: Str = "") -> Text {
  forms = (if @is_french { french } else { english }).split('|').list()
  forms[@rng.below(forms.size)].replace("$1", a).replace("$2", b)
}

fn Writer.is_hasty(edit self) -> Bool { not @is_careful and @rng.below(3) == 0 }

pub fn Writer.plan(edit self, plan: Plan) -> Text {
  var phrase = "", previous: Clause? = none

  // Among several openings, an exception may be to just the one before it.
  may_except = not @is_careful or plan.rules.count(rule => rule.opens) == 1
  for rule in plan.rules {
    clause = @clause(
      rule,
      follows_hours: may_except and previous?.rule.opens == true,
      says_open: @is_careful and previous?.rule.closes_some_hours() == true,
    )

    if previous is some(before) { phrase.add(@separator(before, clause)) }
    phrase.add(clause.text)
    previous = clause
  }

  phrase
}

// Hours that follow such a closure may be closed too, even across a semicolon.
fn Rule.closes_some_hours(self) -> Bool { not (@opens or @is_lunch or @times.is_empty()) }

pub data Clause { rule: Rule, shape: Text, text: Text }

fn Writer.separator(edit self, before: Clause, after: Clause) -> Text {
  if @is_careful { return "; " }
  if before.shape.ends_with("D")
      and after.shape.starts_with("D")
      and would_be_one_date(before.rule.when, after.rule.when) {
    return @say("; |\n", "; |\n")
  }

  // "Closed for lunch 12-2 Fridays" gives the hours of the lunch.
  if before.rule.is_lunch and not before.shape.ends_with("H") and after.shape.starts_with("H") {
    return ", "
  }

  // "And" between two days, or two ranges of hours, makes one list too.
  meets_its_kind = before.shape.last_bytes(1) == after.shape.first_bytes(1)
  if not meets_its_kind and @rng.below(6) == 0 { return @say(" and ", " et ") }
  @say(", |. |; |\n| ", ", |. |; |\n| ")
}

// On one line, they're word for word a date with its weekday: "closed Monday, March 1".
pub fn would_be_one_date(before: When, after: When) -> Bool {
  before is :weekdays(days) and after is :dates(first, _) and days.last() == first.weekday()
}

// D stands for the days, and H for the hours.
fn Writer.shape(edit self, rule: Rule, follows_hours: Bool, says_open: Bool) -> Text {
  if rule.is_lunch {
    @say("closed for lunch|closed H|lunch H", "fermé pour le dîner|fermé H|pause H")
  } else if rule.times.is_empty() {
    if follows_hours and @rng.below(3) == 0 { return @say("except D", "sauf D") }
    @say(
      "closed D|D: closed|closed all day D|D closed",
      "fermé D|D : fermé|fermé toute la journée D|D fermé",
    )
  } else if not rule.opens {
    if @is_hasty() { return @say("closed H D", "fermé H D") }
    @say("closed D H|D closed H", "fermé D H|D fermé H")
  } else if says_open {
    @say("open D H|D open H", "ouvert D H|D ouvert H")
  } else if @is_hasty() {
    @say("H D|open H D", "H D|ouvert H D")
  } else {
    @say("D H|D: H|open D H|D, H", "D H|D : H|ouvert D H|D, H")
  }
}

pub fn Writer.clause(
  edit self,
  rule: Rule,
  follows_hours: Bool = false,
  says_open: Bool = false,
) -> Clause {
  shape = @shape(rule, follows_hours, says_open)
  days = if rule.is_lunch { "" } else { @when(rule.when) }
  joiner = @say(" and |, | & ", " et |, ")
  hours = rule.times.map(times => @times(times)).join(joiner)
  form = shape.replace("D", "$1").replace("H", "$2")
  Clause { rule, shape, text: @say(form, form, days, hours) }
}

pub fn Writer.when(edit self, when: When) -> Text {
  match when {
    :weekdays(weekdays) => @weekdays(weekdays)
    :dates(first, last) => @dates(first, last)
    :holidays => @say(
      "holidays|on holidays|statutory holidays|stat holidays|Public Holidays",
      "fériés|jours fériés|les jours fériés|les congés fériés|jours feries",
    )
    :monthly(nth, weekday) => {
      (english, french) = ordinals[nth - 1]
      (ordinal, day) = (@say(english, french), @weekday(weekday))
      @say(
        "the $1 $2|$1 $2 of the month|every $1 $2 of the month",
        "le $1 $2|$1 $2 du mois|le $1 $2 de chaque mois",
        ordinal,
        day,
      )
    }
  }
}

fn Writer.weekdays(edit self, days: [Int]) -> Text {
  if @rng.below(2) == 0 {
    if days.size == 7 {
      return @say("daily|every day|7 days a week", "tous les jours|7j/7|7 jours sur 7")
    }

    if days == [1, 2, 3, 4, 5] {
      return @say("weekdays|M-F", "en semaine|les jours de semaine")
    }

    if days == [6, 7] {
      return @say("weekends|on the weekend", "la fin de semaine|le week-end")
    }
  }

  (first, last) = (@weekday(days[0]), @weekday(days[days.size - 1]))
  if days.size == 1 {
    return @say("$1|on $1|every $1", "$1|le $1|chaque $1", first)
  }

  if every at in 1..days.size { days[at] == days[at - 1] % 7 + 1 } {
    return @say("$1-$2|$1 to $2|from $1 through $2", "$1-$2|du $1 au $2|$1 à $2", first, last)
  }

  var most = first
  for day in days[1..days.size - 1] { most += @say(", |/", ", |/") + @weekday(day) }
  @say("$1 and $2|$1 & $2", "$1 et $2", most, last)
}

fn Writer.weekday(edit self, day: Int) -> Text {
  @say(weekday_names[day - 1].0, weekday_names[day - 1].1)
}

pub fn Writer.month(edit self, date: Date) -> Text {
  @say(month_names[date.month - 1].0, month_names[date.month - 1].1)
}

fn Writer.dates(edit self, first: Date, last: Date) -> Text {
  order = if @rng.below(2) == 0 { "$2 $1" } else { "$1 $2" }
  if first == last { return @say("$1|on $1", "$1|le $1", @date(first, order)) }
  if first.month == last.month and @rng.below(2) == 0 {
    days = @say("$1-$2|$1 to $2", "$1-$2|du $1 au $2", "{first.day}", "{last.day}")
    return @say(order, "$1 $2", days, @month(last)) + @say("| $1", "| $1", "{last.year}")
  }

  @say(
    "$1 to $2|from $1 through $2|$1 - $2",
    "du $1 au $2|du $1 au $2 inclus|$1 - $2",
    @date(first, order),
    @date(last, order),
  )
}

// `order` says whether an English date has its month first.
fn Writer.date(edit self, date: Date, order: Str) -> Text {
  if @rng.below(6) == 0 { return "{date}" }
  day = match date.day {
    1 => @say("1|1st", "1er")
    4..=20 => @say("$1|$1|$1th", "$1", "{date.day}")
    else => "{date.day}"
  }

  weekday = if @rng.below(6) == 0 { @weekday(date.weekday()) + " " } else { "" }
  weekday + @say(order, "$1 $2", day, @month(date)) + @say("|| $1|, $1", "| $1", "{date.year}")
}

pub fn Writer.times(edit self, times: Times) -> Text {
  Times { start, end } = times
  if end - start == 1440 {
    return @say("24 hours|around the clock|00:00-24:00", "24 h sur 24|24h/24|jour et nuit")
  }

  (from, to) = if 6 * 60 <= start and end <= 22 * 60 and @is_hasty() {
    (bare(start), bare(end))
  } else if @is_hasty() {
    if @rng.below(2) == 0 {
      (bare(start), @on_12_hours(end))
    } else {
      (@on_12_hours(start), bare(end))
    }
  } else if @rng.below(2) == 0 and not (@is_careful and start < 6 * 60) {
    (@on_24_hours(start), @on_24_hours(end))
  } else {
    (@on_12_hours(start), @on_12_hours(end))
  }

  @say(
    "$1-$2|$1 to $2|from $1 until $2|between $1 and $2|$1 – $2",
    "$1-$2|de $1 à $2|entre $1 et $2|$1 à $2",
    from,
    to,
  )
}

fn bare(minute: Int) -> Text {
  hour = (minute / 60 + 11) % 12 + 1
  if minute % 60 == 0 { "{hour}" } else { "{hour}:{minute % 60}" }
}

fn Writer.on_12_hours(edit self, minute: Int) -> Text {
  time_of_day = minute % 1440
  if time_of_day == 0 { return @say("midnight|12am", "minuit") }
  if time_of_day == 720 { return @say("noon|12pm|12 noon", "midi") }
  french = if minute % 60 == 0 { "{bare(minute)} h" } else { bare(minute).replace(":", " h ") }
  if time_of_day < 720 {
    // "12 h 30 du matin" may mean half past noon.
    morning = if @is_careful { french.replace("12 h", "0 h") } else { french }
    return @say("$1am|$1 AM|$1 a.m.", "$2 du matin", bare(minute), morning)
  }

  @say(
    "$1pm|$1 PM|$1 p.m.",
    if time_of_day < 1080 { "$2 de l’après-midi" } else { "$2 du soir" },
    bare(minute),
    french,
  )
}

fn Writer.on_24_hours(edit self, minute: Int) -> Text {
  (hour, minutes) = (minute / 60 % 24, (minute % 60).zero_pad(2))
  if not @is_french or @rng.below(4) == 0 {
    return @say("$1:$2|$1.$2", "$1:$2", hour.zero_pad(2), minutes)
  }

  @say(
    "",
    if minute % 60 == 0 { "$1h|$1 h|$1 heures|$1h00" } else { "$1h$2|$1 h $2" },
    "{hour}",
    minutes,
  )
}

const ordinals: List<(Text, Text)> = [
  ("first|1st", "premier|1er"),
  ("second|2nd", "deuxième|2e"),
  ("third|3rd", "troisième|3e"),
  ("fourth|4th", "quatrième|4ème"),
  ("fifth|5th", "cinquième|5e"),
  ("last", "dernier"),
]

const weekday_names: List<(Text, Text)> = [
  ("Monday|Mon", "lundi|lun"),
  ("Tuesday|Tue|Tues.", "mardi|mar"),
  ("Wednesday|Wed", "mercredi|mer."),
  ("Thursday|Thu|Thurs", "jeudi|jeu"),
  ("Friday|Fri.", "vendredi|ven"),
  ("Saturday|SAT", "samedi|sam"),
  ("Sunday|Sun", "dimanche|dim"),
]

const month_names: List<(Text, Text)> = [
  ("January|Jan", "janvier|janv."),
  ("February|Feb", "février|fevr"),
  ("March|Mar", "mars"),
  ("April|Apr.", "avril|avr"),
  ("May", "mai"),
  ("June|Jun", "juin"),
  ("July|Jul", "juillet|juil."),
  ("August|Aug", "août|aout"),
  ("September|Sep|Sept.", "septembre|sept"),
  ("October|Oct", "octobre|oct."),
  ("November|Nov", "novembre|nov"),
  ("December|Dec", "décembre|déc."),
]
