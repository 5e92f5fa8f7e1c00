// Turns a phrase into a schedule, or says why it's held.
import time { Date }
import /src/schedule { Schedule }
import ./assemble { assemble }
import ./clauses { read_clauses }
import ./closure_ends { check_closure_ends }
import ./cursor { Cursor }
import ./days { check_holidays_are_plain }
import ./findings { Assumption, Hold }
import ./pieces { split }
import ./tokens { is_recognized, language_of, Token, tokenize, unknown_spans }
import ./vocabulary { Language }

pub data Clear { schedule: Schedule, assumptions: List<Assumption> }
pub type Outcome = clear(Clear) | held(Hold)
pub data Reading { language: Language, outcome: Outcome }

// `today` only matters to a date that has no year.
pub fn parse(phrase: Str, today: Date) -> Reading {
  claim every token in tokenize(phrase, result.language) {
    if token.word is :unknown { marks_as_unknown(result.outcome, token) }
  }

  // The same, from the phrase itself. `split` claims that its pieces leave out only spaces.
  claim every at, piece in split(phrase) {
    is_recognized(split(phrase), at, result.language)
      or marks_as_unknown(result.outcome, Token { word: :unknown, span: piece.span })
  }

  language = language_of(phrase)
  tokens = tokenize(phrase, language)
  marks = unknown_spans(tokens)
  if not marks.is_empty() {
    return Reading { language, outcome: :held(Hold { problem: :unknown_words, marks }) }
  }

  clear = parse_known_words(tokens, today) catch hold {
    return Reading { language, outcome: :held(hold) }
  }

  Reading { language, outcome: :clear(clear) }
}

pub spec fn marks_as_unknown(outcome: Outcome, token: Token) -> Bool {
  outcome is :held(hold) and hold.problem is :unknown_words and hold.marks.has(token.span)
}

fn parse_known_words(tokens: [Token], today: Date) -> Clear {
  check_holidays_are_plain(tokens)
  var cursor = Cursor { tokens }
  clauses = read_clauses(edit cursor, today)
  var assumptions = copy cursor.assumptions
  schedule = assemble(clauses, edit assumptions)

  // This comes last, so that a phrase with a plainer fault is held for that.
  check_closure_ends(clauses)
  Clear { schedule, assumptions }
}
