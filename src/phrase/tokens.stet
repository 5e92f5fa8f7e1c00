// Finds the word that each part of a phrase stands for.
import time
import ./pieces { Piece, Span }
import ./vocabulary { english_lexicon, french_lexicon, Language, Lexicon, Word }

// A semicolon is read as a full stop, and the others as commas, but they differ in what they say
// about where a clause starts or ends.
pub type Edge = bracket_start | bracket_end | line_end | slash | semicolon

pub data Token { word: Word, span: Span, edge: Edge? = none }

// The part of the phrase that one or more words in a row were read from.
pub fn span_of(words: [Token]) -> Span {
  Span { start: words[0].span.start, end: words[words.size - 1].span.end }
}

// A piece is recognized if it's a number, or is part of a whole spelling in the vocabulary.
pub spec fn is_recognized(all: [Piece], at: Int, language: Language) -> Bool {
  (0 <= at < all.size and is_numeric(all[at].key)) or any first in 0..=at {
    any end in at + 1..=all.size { spells_a_word(all[first..end], lexicon_of(language)) }
  }
}

spec fn lexicon_of(language: Language) -> Lexicon {
  if language is :en { english_lexicon } else { french_lexicon }
}

spec fn is_numeric(key: [u8]) -> Bool {
  key.size > 0 and every byte in key { byte is '0'..='9' | ':' | '.' | '-' | '+' }
}

spec fn spells_a_word(run: [Piece], lexicon: Lexicon) -> Bool {
  opaque
  any key: Text {
    key == spelling_of(run) and lexicon.get(key) is some(word) and word is not :unknown
  }
}

spec fn spelling_of(run: [Piece]) -> [u8] { run.flat_map(piece => piece.key.bytes + [' ']) }

pub fn tokenize(phrase: Str, language: Language) -> List<Token> {
  claim every at, piece in pieces.split(phrase) {
    is_recognized(pieces.split(phrase), at, language)
      or result.has(Token { word: :unknown, span: piece.span })
  }

  all = pieces.split(phrase)
  var tokens = List<Token>(), at = 0
  while at < all.size {
    (word, size) = match language {
      :en => first_word(all[at..], english_lexicon)
      :fr => first_word(all[at..], french_lexicon)
    }

    span = Span { start: all[at].span.start, end: all[at + size - 1].span.end }
    tokens.push(Token {
      word,
      span,
      edge: if word is :comma | :stop { edge_of(all[at].key) } else { none },
    })

    at += size
  }

  tokens
}

table edge_of(key: Str) -> Edge? {
  "("  => :bracket_start
  ")"  => :bracket_end
  "\n" => :line_end
  "/"  => :slash
  ";"  => :semicolon
  else => none
}

// Returns the word with the longest spelling that `rest` starts with, and how many pieces it takes.
fn first_word(rest: [Piece], lexicon: Lexicon) -> (Word, Int) {
  proved require not rest.is_empty()
  claim is_first_word(rest, lexicon, result.0, result.1)

  var found = (number_word(rest[0].key) else Word.unknown, 1), key = ""
  for at, piece in rest {
    invariant key == spelling_of(rest[..at])

    key.add("{piece.key} ")
    word = lexicon.get(key) else break
    if word is not :unknown { found = (word, at + 1) }
  }

  found
}

spec fn is_first_word(rest: [Piece], lexicon: Lexicon, word: Word, size: Int) -> Bool {
  1 <= size <= rest.size
    and ((size == 1 and (word is :unknown or is_numeric(rest[0].key)))
      or (word is not :unknown and spells_a_word(rest[..size], lexicon)))
}

fn number_word(key: Str) -> Word? {
  claim if result is not none { is_numeric(key) }

  if time.Date.parse(key) is some(date) { return :iso_date(date) }
  (whole, minutes) = key.cut(if key.has(':') { ':' } else { '.' })
  if whole.size > 4 { return none }
  value = try whole.to_int()
  if minutes is some(digits) {
    :clock(hour: value, minute: try digits.to_int(), digits: whole.size)
  } else {
    :number(value: value, digits: whole.size)
  }
}

pub fn unknown_spans(tokens: [Token]) -> List<Span> {
  tokens.filter(token => token.word is :unknown).map(token => token.span)
}

// A phrase is in the language that knows more of its words. In a tie, as for "mar 9h-17h", only the
// French way of writing a time makes it French.
pub fn language_of(phrase: Str) -> Language {
  (english, french) = (tokenize(phrase, :en), tokenize(phrase, :fr))
  lead = unknown_spans(english).size - unknown_spans(french).size
  if lead > 0 or (lead == 0 and french.any(token => token.word is :hour_sign | :all_hours)) {
    :fr
  } else {
    :en
  }
}
