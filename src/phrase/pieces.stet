// Cuts a phrase into runs of letters, numbers and single signs. Only spaces are left out.
import unicode

// A part of a phrase, as offsets in bytes.
pub data Span { start: Size, end: Size }

// `key` is its text in lower case, without accents.
pub data Piece { key: Text, span: Span }

// A number with one of these shapes stays whole, so that "9.30" isn't the end of a sentence.
const number_shapes: List<Text> = ["####-##-##", "##:##", "#:##", "##.##", "#.##"]

pub fn split(phrase: Str) -> List<Piece> {
  var pieces = List<Piece>(), start = 0
  while phrase[start..].decode_char(0) is some((first, size)) {
    rest = phrase[start..]
    text = if first.is_digit() {
      rest[..number_size(rest.bytes)]
    } else if unicode.is_letter(first) {
      unicode.split_prefix_where(rest, c => unicode.is_letter(c) or is_accent(c)).0
    } else {
      rest[..size]
    }

    // A line break separates, as a comma does.
    if first == '\n' or not first.is_space() {
      pieces.push(Piece { key: fold(text), span: Span { start, end: start + text.size } })
    }

    start += text.size
  }

  pieces
}

fn number_size(text: [u8]) -> Size {
  for shape in number_shapes {
    is_cut_short = text.get(shape.size) is some(next) and next.is_digit()
    if has_shape(text.first_items(shape.size), shape) and not is_cut_short { return shape.size }
  }

  text.find_where(byte => not byte.is_digit()) else text.size
}

// In a shape, # stands for a digit.
fn has_shape(text: [u8], shape: [u8]) -> Bool {
  if text.size != shape.size { return false }
  for at, wanted in shape {
    if not (if wanted == '#' { text[at].is_digit() } else { text[at] == wanted }) { return false }
  }

  true
}

// Only Latin accents, since another mark, such as a stroke through a word, may change its meaning.
fn is_accent(c: Char) -> Bool { c is '\u{300}'..='\u{308}' | '\u{327}' }

fn fold(text: Str) -> Text {
  if text.is_ascii() { return text.lower_ascii() }
  var folded = ""
  for c in unicode.nfd(unicode.lower(text)).chars {
    if not is_accent(c) {
      folded.push_char(if c == '’' { '\'' } else { c })
    }
  }

  folded
}
