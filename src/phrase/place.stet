// Where a clause is among its phrase's words.
import ./cursor { Cursor }
import ./lists { Run }
import ./pieces { Span }
import ./tokens { span_of, Token }

// The clause has the `tokens` from `start` up to `end`. `runs` are its lists, in order.
pub data Place { tokens: [Token], start: Int, end: Int, runs: List<Run> }

pub fn Place.words(self) -> [Token] { @tokens[@start..@end] }

// What a hold marks.
pub fn Place.span(self) -> Span { span_of(@words()) }

pub fn Place.is_in_brackets(self) -> Bool { @tokens.get(@start - 1)?.edge is some(:bracket_start) }

// The signs, and any "and", between this clause and the next.
pub fn Place.signs_until(self, next: Place) -> [Token] { @tokens[@end..next.start] }

pub fn Place.cursor_at(self, at: Int) -> Cursor { Cursor { tokens: @tokens, at } }

pub fn Place.cursor_after(self) -> Cursor { @cursor_at(@end) }
