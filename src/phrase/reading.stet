// The way in for a clerk's phrase.
import time { Date }
import /src/schedule { Schedule }
import ./parse { parse, Reading }
import ./restate { restate }
import ./vocabulary { Language }

// There's room for the longest restatement, so that a clerk can always upload one.
pub const max_phrase_bytes = 8_000

pub type Phrase = Text where it.size <= max_phrase_bytes

// Parses a phrase, and checks its restatements before anyone can rely on them.
pub fn read_phrase(phrase: Str, today: Date) -> Reading {
  claim result == parse(phrase, today)
  claim if result.outcome is :clear(clear) {
    every language: Language {
      parse(restate(clear.schedule, language), today).outcome is :clear(again)
        and again.schedule == clear.schedule
    }
  }

  reading = parse(phrase, today)
  if reading.outcome is :clear(clear) {
    check_reads_back(clear.schedule, :en, today)
    check_reads_back(clear.schedule, :fr, today)
  }

  reading
}

fn check_reads_back(schedule: Schedule, language: Language, today: Date) {
  said = restate(schedule, language)
  reads_back = parse(said, today).outcome is :clear(again) and again.schedule == schedule
  if not reads_back or said.size > max_phrase_bytes { panic("a restatement doesn't read back") }
}
