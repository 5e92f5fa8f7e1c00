import random
import /src/schedule { Closure, Opening, whole_day }
import ./checks { expect_reads_back, read_checked, today }
import ./drawn/jumbles {
  day_parts, french_day_parts, french_hour_parts, hour_parts, pick, random_phrase,
}
import ./explain { with_marks }
import ./parse { Clear }
import ./vocabulary { english_lexicon, french_lexicon }

test "a schedule that doesn't read back is held" {
  // The parser never gives weekdays out of order, or closures with no openings.
  schedule = each(
    Schedule { openings: [Opening { days: :weekly([2, 1]), hours: whole_day }] },
    Schedule { closures: [Closure { days: :monthly(:first, 1) }] },
  )
  reading = Reading { language: :fr, outcome: :clear(Clear { schedule, assumptions: [] }) }
  expect held_unless_it_reads_back(reading, today).outcome
    is :held(Hold { problem: :cannot_restate, .. })
}

test "any text at all is read or held" (phrase: Text, day: Date) { _ = read_checked(phrase, day) }

test "whatever a phrase is made of, it reads back if it's clear, and can be marked if it's held" {
  language = each(Language.all)
  var rng = random.new(1), clear_count = 0
  for _ in 0..10_000 {
    phrase = random_phrase(edit rng, language)
    match read_checked(phrase, today).outcome {
      :clear(clear) => {
        expect_reads_back(clear.schedule)
        clear_count += 1
      }
      :held(hold) =>
        expect with_marks(phrase, hold.marks).replace("[[", "").replace("]]", "") == phrase
    }
  }

  expect clear_count > 3_000
}

test "known words in any order are read or held, with marks inside the phrase" (
  seed: u32,
  language: Language,
) {
  words = match language {
    :en => english_lexicon.keys() + day_parts + hour_parts
    :fr => french_lexicon.keys() + french_day_parts + french_hour_parts
  }

  spellings = words + [language.choose("closed", "fermé"), "1", "24", "9999", ","]
  var rng = random.new(seed)
  phrase = List.filled_by(rng.below(8), _ => pick(edit rng, spellings)).join(" ")
  if read_checked(phrase, today).outcome is :held(hold) {
    expect hold.marks.all(mark => phrase.slice(mark.start, mark.end) is not none)
  }
}

test "one unknown word, anywhere in any phrase, holds it and is marked" {
  language = each(Language.all)
  var rng = random.new(3)
  for _ in 0..5_000 {
    var words = random_phrase(edit rng, language).words().map(word => copy word)
    stranger =
      pick(edit rng, ["maybe", "not", "pas", "été", "férié", "*", "?", "🙂", "\u{200b}", "12345"])
    words.insert(rng.below(words.size + 1), stranger)
    phrase = words.join(" ")
    expect read_checked(phrase, today).outcome is :held(hold)
      and hold.problem is :unknown_words
      and with_marks(phrase, hold.marks).contains("[[{stranger}]]")
  }
}
