// Draws strokes for the tests, over text on a grid. x counts columns and y counts rows, so (4, 0.5)
// is halfway down the first line, after its fourth character.

import math { tau }
import proofmarks { CharRect, Layout, Point, Proofreader, Rect }
import random
import unicode

pub const column_width = 10.0
pub const line_height = 20.0

pub fn grid(text: Str) -> Layout {
  Layout.monospace(text, column_width, line_height) catch e { panic("{e}") }
}

// A rectangle that's as tall as a line.
pub fn cell(column: F64, row: F64, width: F64 = 1.0) -> Rect {
  (from, to) = (at(column, row), at(column + width, row + 1.0))
  Rect { left: from.x, top: from.y, right: to.x, bottom: to.y }
}

// Puts the character at each position in its rectangle, or hides it if that's none.
pub fn laid_out(text: Str, rect_at: fn(Size) -> Rect?) -> Layout {
  var rects = List<CharRect>(), offset = 0
  for index, character in graphemes(text) {
    if rect_at(index) is some(rect) { rects.push(CharRect { offset, rect }) }
    offset += character.size
  }

  Layout.new(text, rects) catch e { panic("{e}") }
}

pub fn graphemes(text: Str) -> List<Text> {
  unicode.graphemes(text).map(character => copy character)
}

// Lays out one line, with each character in the column and of the width that's given for it.
pub fn placed(text: Str, columns: [(F64, F64)]) -> Layout {
  laid_out(text, index => cell(columns[index].0, 0.0, width: columns[index].1))
}

// Lays out one line, with every character one column wide.
pub fn narrow(text: Str) -> Layout { laid_out(text, index => cell(F64(index), 0.0)) }

// Lays out one line, a row further down than `narrow` does.
pub fn lowered(text: Str) -> Layout { laid_out(text, index => cell(F64(index), 1.0)) }

// Lays out lines of ASCII, with this many rows from the top of one to the top of the next.
pub fn spaced(text: Str, spacing: F64) -> Layout {
  laid_out(text, index => {
    line_start = (text[..index].find_last('\n') else -1) + 1
    cell(F64(index - line_start), spacing * F64(text[..index].count("\n")))
  })
}

// Lays out characters that are one column wide, and wraps once, after this many.
pub fn wrapped(text: Str, width: Size) -> Layout {
  laid_out(text, index => if index < width {
    cell(F64(index), 0.0)
  } else {
    cell(F64(index - width), 1.0)
  })
}

pub fn right_to_left(text: Str) -> Layout {
  count = unicode.grapheme_count(text)
  laid_out(text, index => cell(F64(count - 1 - index), 0.0))
}

pub fn at(column: F64, row: F64) -> Point {
  Point { x: column * column_width, y: row * line_height }
}

// Goes straight from each corner to the next.
pub fn through(corners: [Point]) -> List<Point> {
  var points: List<Point> = [corners[0]]
  for index in 1..corners.size {
    (from, to) = (corners[index - 1], corners[index])
    for step in 1..=12 {
      part = F64(step) / 12.0
      points.push(Point { x: from.x + (to.x - from.x) * part, y: from.y + (to.y - from.y) * part })
    }
  }

  points
}

// Where a stroke with this many legs turns, along an axis that it goes back and forth on.
pub fn alternating(legs: Size, first: F64, second: F64) -> List<F64> {
  List.filled_by(legs + 1, index => if index % 2 == 0 { first } else { second })
}

// Where it turns, along an axis that it advances on.
pub fn evenly(legs: Size, from: F64, to: F64) -> List<F64> {
  List.filled_by(legs + 1, index => from + (to - from) * F64(index) / F64(legs))
}

// Goes straight from each column and row to the next.
pub fn turning_at(columns: [F64], rows: [F64]) -> List<Point> {
  require columns.size == rows.size

  through(List.filled_by(rows.size, index => at(columns[index], rows[index])))
}

// Goes evenly across, and turns at each of these rows.
pub fn up_and_down(from: F64, to: F64, rows: [F64]) -> List<Point> {
  turning_at(evenly(rows.size - 1, from, to), rows)
}

// Goes back and forth between two columns, and turns at each of these rows.
pub fn side_to_side(from: F64, to: F64, rows: [F64]) -> List<Point> {
  turning_at(alternating(rows.size - 1, from, to), rows)
}

// An even scribble that goes up and down.
pub fn zigzag(
  from: F64,
  to: F64,
  top: F64 = 0.15,
  bottom: F64 = 0.85,
  legs: Size = 9,
) -> List<Point> {
  up_and_down(from, to, alternating(legs, bottom, top))
}

// An even scribble that goes from side to side.
pub fn scratch(
  from: F64,
  to: F64,
  top: F64 = 0.3,
  bottom: F64 = 0.7,
  legs: Size = 6,
) -> List<Point> {
  side_to_side(from, to, evenly(legs, top, bottom))
}

// Goes around an ellipse, starting from its top.
pub fn oval(
  from: F64,
  to: F64,
  top: F64 = -0.1,
  bottom: F64 = 1.1,
  turns: F64 = 1.05,
) -> List<Point> {
  List.filled_by(97, index => {
    angle = tau * turns * F64(index) / 96.0
    at(
      from + (to - from) * (1.0 - angle.sin()) / 2.0,
      top + (bottom - top) * (1.0 - angle.cos()) / 2.0,
    )
  })
}

pub fn slash(column: F64, lean: F64 = 0.0, top: F64 = -0.1, bottom: F64 = 1.1) -> List<Point> {
  through([at(column + lean, top), at(column - lean, bottom)])
}

pub fn caret(column: F64, tip: F64 = 0.7, height: F64 = 0.6) -> List<Point> {
  through([at(column - 0.7, tip + height), at(column, tip), at(column + 0.7, tip + height)])
}

// Arches over the first stretch and under the second, or the other way if `rise` is negative.
pub fn wave(from: F64, divide: F64, to: F64, middle: F64 = 0.5, rise: F64 = 0.55) -> List<Point> {
  List.filled_by(49, index => {
    part = F64(index) / 24.0
    column = if part <= 1.0 {
      from + (divide - from) * part
    } else {
      divide + (to - divide) * (part - 1.0)
    }

    at(column, middle - rise * (part * tau / 2.0).sin())
  })
}

// Returns a line's layout, and a wave over its first piece between bars and under its second, as in
// "the |cat| |black| sat". The bars aren't part of the line.
pub fn waved(pattern: Str) -> (Layout, List<Point>) {
  var text = "", columns = List<F64>()
  for part in pattern.split('|') {
    text.add(part)
    columns.push(F64(unicode.display_width(text.replace("\t", " "))))
  }

  (grid(text), wave(columns[0], (columns[1] + columns[2]) / 2.0, columns[3]))
}

// Returns the text after the wave that `waved` draws, or why that's ink.
pub fn swapped(pattern: Str) -> Text {
  (shown, points) = waved(pattern)
  match proofmarks.read_stroke(shown, points) {
    :ink(reason) => "ink: {reason.name}"
    :mark(mark) => mark.apply(shown).text catch e { panic("{e}") }
  }
}

// Redraws a stroke as a person might: slanted, a little out of place, with a tremor, at another
// sampling rate, and perhaps from its other end.
pub fn by_hand(points: [Point], seed: Int) -> List<Point> {
  var rng = random.new(seed)
  center_y = points.sum(point => point.y) / F64(points.size)
  slant = 0.3 * (rng.float() - 0.5)
  shift = Point { x: 2.0 * (rng.float() - 0.5), y: 2.0 * (rng.float() - 0.5) }
  step = rng.between(1, 3)
  var drawn = List<Point>()
  for index in 0..points.size by step {
    point = points[index]
    for _ in 0..rng.between(1, 2) {
      drawn.push(Point {
        x: point.x + shift.x + slant * (point.y - center_y) + 0.8 * (rng.float() - 0.5),
        y: point.y + shift.y + 0.8 * (rng.float() - 0.5),
      })
    }
  }

  if rng.chance(0.5) { drawn.reverse() }
  drawn
}

// Puts the pen down, and leaves it there at the stroke's end.
pub fn begin(edit reader: Proofreader, points: [Point], now: Duration) {
  reader.pen_down(points[0], now)
  for point in points[1..] { reader.pen_move(point) }
}

// A stroke takes 200ms.
pub fn draw(edit reader: Proofreader, points: [Point], now: Duration) {
  begin(edit reader, points, now)
  reader.pen_up(now + 200ms)
}

// Returns the text after a stroke's edit with its selection in brackets, or why the stroke is ink.
pub fn outcome(shown: Layout, points: [Point]) -> Text {
  match proofmarks.read_stroke(shown, points) {
    :ink(reason) => "ink: {reason.name}"
    :mark(mark) => {
      done = mark.apply(shown) catch e { panic("{e}") }
      (start, end) = (done.selection.start, done.selection.end)
      "{done.kind.name}: {done.text[..start]}[{done.text[start..end]}]{done.text[end..]}"
    }
  }
}

pub fn highlights(shown: Layout, points: [Point]) -> List<Rect> {
  :mark(mark) = proofmarks.read_stroke(shown, points) else return []
  mark.highlights
}
