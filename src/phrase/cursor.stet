// A position in a phrase's words, with what has been assumed so far.
import ./findings { Assumption, Hold, Problem }
import ./pieces { Span }
import ./tokens { Edge, span_of, Token }
import ./vocabulary { Word }

pub data Cursor { tokens: [Token], at: Int = 0, assumptions: List<Assumption> = [] }

pub fn Cursor.is_done(self) -> Bool { @at == @tokens.size }

pub fn Cursor.peek(self, ahead: Int = 0) -> Word? { @tokens.get(@at + ahead)?.word }

pub fn Cursor.edge(self, ahead: Int = 0) -> Edge? { @tokens.get(@at + ahead)?.edge }

// A cursor for looking ahead. What it reads or assumes leaves this one as it is.
pub fn Cursor.trial(self, ahead: Int = 0) -> Cursor { Cursor { tokens: @tokens, at: @at + ahead } }

// Whether `step` would find something here.
pub fn Cursor.is_at<T: Owned, E>(self, step: fn(edit Cursor) -> T? fails E) -> Bool {
  var trial = @trial()
  step(edit trial) is not none
}

pub fn Cursor.is_at_separator(self) -> Bool {
  @peek() is none | some(:comma | :stop | :also | :except)
}

// Moves past the next word if it's this one.
pub fn Cursor.skip(edit self, word: Word) -> Bool {
  if @peek() != word { return false }
  @at += 1
  true
}

pub fn Cursor.skip_any(edit self, words: [Word]) -> Bool {
  if not (@peek() is some(word) and words.has(word)) { return false }
  @at += 1
  true
}

// Moves past "open" or "hours".
pub fn Cursor.skip_open(edit self) -> Bool { @skip_any([:open, :heading]) }

// Moves past words such as "on the".
pub fn Cursor.skip_articles(edit self) {
  while @skip(:the) {}
}

// Runs `step`, and goes back to where it began if that finds nothing.
pub fn Cursor.attempt<T: Owned, E>(edit self, step: fn(edit Cursor) -> T? fails E) -> T? {
  first = @at
  found = step(edit self)
  if found is none { @at = first }
  found
}

pub fn Cursor.assume(edit self, assumption: Assumption) { _ = @assumptions.push_unique(assumption) }

// The words that have been read since position `first`, or the word there if none has.
pub fn Cursor.span_since(self, first: Int) -> Span { span_of(@tokens[first..max(first + 1, @at)]) }

pub fn Cursor.hold(self, problem: Problem, since: Int) -> Hold {
  Hold { problem, marks: [@span_since(since)] }
}
