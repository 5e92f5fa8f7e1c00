fn keys(phrase: Str) -> Text { split(phrase).map(piece => piece.key).join("|") }

expect keys("Mon-Fri 9am") == "mon|-|fri|9|am"
expect keys("FERMÉ jusqu’à 9\u{a0}h30") == "ferme|jusqu|'|a|9|h|30"
expect keys("ferme\u{301} en aou\u{302}t") == "ferme|en|aout"
expect keys("9.30 to 5. 10:15") == "9.30|to|5|.|10:15"
expect keys("2027-12-25 9:300") == "2027-12-25|9|:|300"
expect keys("a\r\nb") == "a|\n|b"

test "the pieces are the whole phrase, in order, but for its spaces" (phrase: Text) {
  var done = 0
  for piece in split(phrase) {
    expect done <= piece.span.start < piece.span.end
    expect phrase[done..piece.span.start].chars.all(c => c.is_space())
    done = piece.span.end
  }

  expect phrase[done..].chars.all(c => c.is_space())
}

// The claims take `fold` as it is.
test "no character of Unicode vanishes from a word, but for a space or a Latin accent" {
  for code in 0..0x11_0000 {
    c = Char.of(u32(code)) else continue
    may_vanish = c.is_space() or code is 0x300..=0x308 | 0x327
    expect (code, keys("a{c}") == "a") == (code, may_vanish and c != '\n')
  }
}
