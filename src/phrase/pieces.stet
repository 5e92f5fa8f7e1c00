// Cuts a phrase into runs of letters, numbers and single signs. Only spaces are left out.
import unicode

// A part of a phrase, as offsets in bytes.
pub data Span { start: Size, end: Size }

// `key` is its text in lower case, without accents.
pub data Piece { key: Text, span: Span }

// A number with one of these shapes stays whole, so that "9.30" isn't the end of a sentence.
const number_shapes: List<Text> = ["####-##-##", "##:##", "#:##", "##.##", "#.##"]

pub fn split(phrase: Str) -> List<Piece> {
  // Every character but a space is in a piece.
  claim every at in 0..phrase.size {
    if starts_a_non_space(phrase, at) { is_in_a_piece(result, at) }
  }

  // A key is made from all of the text that its piece spans.
  claim every piece in result { piece.key == key_of(phrase, piece.span) }

  var pieces = List<Piece>(), start = 0
  while start < phrase.size {
    (first, size) = phrase.decode_char(start) else panic("a piece ends between two characters")

    // A line break separates, as a comma does.
    if first.is_space() and first != '\n' {
      start += size
      continue
    }

    span = Span { start, end: start + piece_size(phrase[start..], first) }
    pieces.push(Piece { key: key_of(phrase, span), span })
    start = span.end
  }

  pieces
}

pub spec fn starts_a_non_space(phrase: Str, at: Int) -> Bool {
  0 <= at < phrase.size and phrase.decode_char(at) is some((c, _)) and not c.is_space()
}

pub spec fn is_in_a_piece(pieces: [Piece], at: Int) -> Bool {
  any piece in pieces { piece.span.start <= at < piece.span.end }
}

fn key_of(phrase: Str, span: Span) -> Text { fold(phrase[span.start..span.end]) }

fn piece_size(rest: Str, first: Char) -> Size {
  if first.is_digit() { return number_size(rest.bytes) }
  if not unicode.is_letter(first) { return first.utf8_size() }
  unicode.split_prefix_where(rest, c => unicode.is_letter(c) or is_accent(c)).0.size
}

fn number_size(text: [u8]) -> Size {
  for shape in number_shapes {
    is_cut_short = text.get(shape.size) is some(next) and next.is_digit()
    if has_shape(text.first_items(shape.size), shape) and not is_cut_short { return shape.size }
  }

  text.find_where(byte => not byte.is_digit()) else text.size
}

// In a shape, # stands for a digit.
fn has_shape(text: [u8], shape: [u8]) -> Bool {
  if text.size != shape.size { return false }
  for at, wanted in shape {
    if not (if wanted == '#' { text[at].is_digit() } else { text[at] == wanted }) { return false }
  }

  true
}

// Only Latin accents, since another mark, such as a stroke through a word, may change its meaning.
fn is_accent(c: Char) -> Bool { c is '\u{300}'..='\u{308}' | '\u{327}' }

fn fold(text: Str) -> Text {
  if text.is_ascii() { return text.lower_ascii() }
  var folded = ""
  for c in unicode.nfd(unicode.lower(text)).chars {
    if not is_accent(c) {
      folded.push_char(if c == '’' { '\'' } else { c })
    }
  }

  folded
}
