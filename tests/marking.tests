// Marks up a page for the tests.

import proofmarks { HeldMark, Layout, Markup, MarkupOutcome, Point, Range, Replacement }
import unicode
import ./pen { caret, narrow }

pub data Sheet { markup: Markup, now: Duration = 0s }

pub fn Sheet.new(shown: Layout) -> Sheet { Sheet { markup: Markup.new(shown) } }

// Draws a stroke that takes 250ms, and doesn't wait for it.
pub fn Sheet.trace(edit self, points: [Point]) {
  @markup.pen_down(points[0], @now)
  for point in points[1..] { @markup.pen_move(point) }
  @markup.pen_up(@now + 250ms)
}

// Draws a stroke, and returns its outcome a second later.
pub fn Sheet.settle(edit self, points: [Point]) -> MarkupOutcome {
  @trace(points)
  @now += 1s
  @markup.poll(@now) else panic("the stroke didn't come back")
}

pub fn Sheet.draw(edit self, points: [Point]) -> Text { described(@settle(points)) }

pub fn Sheet.hold(edit self, points: [Point]) -> proofmarks.MarkId {
  outcome = @settle(points)
  :held(mark) = outcome else panic("{described(outcome)}")
  mark.id
}

pub fn Sheet.hold_with(edit self, points: [Point], text: Str, as_word: Bool = false) {
  @markup.set_text(@hold(points), text, as_word) catch e { panic("{e}") }
}

pub fn Sheet.hold_with_prefix(edit self, points: [Point], text: Str) {
  @markup.set_prefix(@hold(points), text) catch e { panic("{e}") }
}

// Returns every outcome that's ready at this time.
pub fn Sheet.settled(edit self, now: Duration) -> List<Text> {
  @now = now
  var outcomes = List<Text>()
  while @markup.poll(now) is some(outcome) { outcomes.push(described(outcome)) }
  outcomes
}

pub fn Sheet.ids(self) -> List<proofmarks.MarkId> { @markup.marks().map(mark => mark.id) }

// Returns the text that applying would give, or the positions in the list of the marks that it
// names.
pub fn Sheet.corrected(self) -> Text {
  @markup.preview_all().text catch refused {
    "refused: {refused.marks.filter_map(id => @ids().find(id))}"
  }
}

// Returns the text after a caret at the bar, which isn't part of it, is given a word or a prefix.
fn with_caret(pattern: Str, text: Str, as_prefix: Bool) -> Text {
  var sheet = Sheet.new(narrow(pattern.replace("|", "")))
  stroke = caret(F64(unicode.grapheme_count(pattern.cut('|').0)))
  if as_prefix {
    sheet.hold_with_prefix(stroke, text)
  } else {
    sheet.hold_with(stroke, text, as_word: true)
  }

  sheet.corrected()
}

pub fn with_word(pattern: Str, word: Str) -> Text { with_caret(pattern, word, as_prefix: false) }

pub fn with_prefix(pattern: Str, text: Str) -> Text { with_caret(pattern, text, as_prefix: true) }

pub fn change(start: Size, end: Size, replacement: Str) -> Replacement {
  Replacement { range: Range { start, end }, replacement }
}

pub fn described(outcome: MarkupOutcome) -> Text {
  match outcome {
    :held(mark) => "held: {mark.kind.name}"
    :selected(done) => "selected: {done.text[done.selection.start..done.selection.end]}"
    :ink(_, reason) => "ink: {reason.name}"
  }
}

// Returns every order of the numbers from 0 up to `size`.
pub fn orders(size: Size) -> List<List<Int>> {
  var all: List<List<Int>> = [[]]
  for next in 0..size {
    all = all.flat_map(order => List.filled_by(next + 1, at => order[..at] + [next] + order[at..]))
  }

  all
}
