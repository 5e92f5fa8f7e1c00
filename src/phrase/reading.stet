// The way in for a clerk's phrase.
import time { Date }
import /src/schedule { Schedule }
import ./findings { Hold }
import ./parse { parse, Reading }
import ./restate { restate }
import ./vocabulary { Language }

// There's room for the longest restatement, so that a clerk can always upload one.
pub const max_phrase_bytes = 8_000

pub type Phrase = Text where it.size <= max_phrase_bytes

// Parses a phrase, and checks its restatements before anyone can rely on them.
pub fn read_phrase(phrase: Str, today: Date) -> Reading {
  // It's what the parser read, unless that was clear and one of its restatements doesn't read back.
  claim result == parse(phrase, today)
    or (result.outcome is :held(_)
      and parse(phrase, today).outcome is :clear(parsed)
      and not (reads_back(parsed.schedule, :en, today) and reads_back(parsed.schedule, :fr, today)))
  claim if result.outcome is :clear(clear) {
    every language: Language {
      parse(restate(clear.schedule, language), today).outcome is :clear(again)
        and again.schedule == clear.schedule
    }
  }

  held_unless_it_reads_back(parse(phrase, today), today)
}

// No phrase is known to be held here. If one is, that's our fault, and mustn't stop the other rows.
fn held_unless_it_reads_back(take reading: Reading, today: Date) -> Reading {
  :clear(clear) = reading.outcome else return reading
  if reads_back(clear.schedule, :en, today) and reads_back(clear.schedule, :fr, today) {
    return reading
  }

  Reading {
    language: reading.language,
    outcome: :held(Hold { problem: :cannot_restate, marks: [] }),
  }
}

fn reads_back(schedule: Schedule, language: Language, today: Date) -> Bool {
  said = restate(schedule, language)
  parse(said, today).outcome is :clear(again)
    and again.schedule == schedule
    and said.size <= max_phrase_bytes
}
