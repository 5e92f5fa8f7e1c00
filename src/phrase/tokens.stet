// Finds the word that each part of a phrase stands for.
import time
import ./pieces { Piece, Span }
import ./vocabulary { english_lexicon, french_lexicon, Language, Lexicon, Word }

pub data Token { word: Word, span: Span }

pub fn tokenize(phrase: Str, language: Language) -> List<Token> {
  all = pieces.split(phrase)
  var tokens = List<Token>(), at = 0
  while at < all.size {
    (word, size) = match language {
      :en => first_word(all[at..], english_lexicon)
      :fr => first_word(all[at..], french_lexicon)
    }

    span = Span { start: all[at].span.start, end: all[at + size - 1].span.end }
    tokens.push(Token { word, span })
    at += size
  }

  tokens
}

// Returns the word with the longest spelling that `rest` starts with, and how many pieces it takes.
fn first_word(rest: [Piece], lexicon: Lexicon) -> (Word, Int) {
  var found = (number_word(rest[0].key) else Word.unknown, 1), key = ""
  for at, piece in rest {
    key.add("{piece.key} ")
    word = lexicon.get(key) else break
    if word is not :unknown { found = (word, at + 1) }
  }

  found
}

fn number_word(key: Str) -> Word? {
  if time.Date.parse(key) is some(date) { return :iso_date(date) }
  (whole, minutes) = key.cut(if key.has(':') { ':' } else { '.' })
  if whole.size > 4 { return none }
  value = try whole.to_int()
  if minutes is some(digits) {
    :clock(hour: value, minute: try digits.to_int(), digits: whole.size)
  } else {
    :number(value: value, digits: whole.size)
  }
}

pub fn unknown_spans(tokens: [Token]) -> List<Span> {
  tokens.filter(token => token.word is :unknown).map(token => token.span)
}

// A phrase is in the language that knows more of its words. In a tie, as for "mar 9h-17h", only the
// French way of writing a time makes it French.
pub fn language_of(phrase: Str) -> Language {
  (english, french) = (tokenize(phrase, :en), tokenize(phrase, :fr))
  lead = unknown_spans(english).size - unknown_spans(french).size
  if lead > 0 or (lead == 0 and french.any(token => token.word is :hour_sign)) { :fr } else { :en }
}
