// A text as it's shown: its characters, and the lines that their rectangles make.

import unicode
import ./characters { Characters, Span, is_right_to_left }
import ./geometry { Rect }

// Where the character at a UTF-8 byte offset is drawn. The rectangle should be as tall as the
// line's text, like one that highlights a selection.
pub data CharRect { offset: Int, rect: Rect }

// Each case holds the position of the faulty item in the caller's list.
pub type LayoutError = bad_offset(Int) | bad_rect(Int)

LayoutError is Shown {
  fn text(self) -> Text {
    match self {
      :bad_offset(index) => "rectangle {index} isn't at the start of a code point in the text"
      :bad_rect(index) => "rectangle {index} is inside out, or isn't finite"
    }
  }
}

// A character that's drawn and isn't blank. Spaces are just the gaps between cells.
pub data Cell { at: Size, rect: Rect }

pub spec fn Cell.fits(self, characters: Characters) -> Bool {
  @at < characters.count() and not characters.roles[@at].is_blank
}

// Consecutive characters that are side by side. The cells go from left to right, which is not the
// text's order in Arabic or Hebrew. A tab starts a new Line.
pub data Line { span: Span, bounds: Rect, cells: List<Cell> }

// A line has some of the text's characters, and none of them twice.
pub spec fn Line.fits(self, characters: Characters) -> Bool {
  @span.end <= characters.count()
    and not @cells.is_empty()
    and (every cell in @cells { @span.has(cell.at) and cell.fits(characters) })
    and every later in 0..@cells.size {
      every earlier in 0..later { @cells[earlier].at != @cells[later].at }
    }
}

spec fn Line.has_no_nan(self) -> Bool {
  @bounds.has_no_nan() and every cell in @cells { cell.rect.has_no_nan() }
}

pub fn Line.middle(self) -> F64 { @bounds.center().y }

pub fn Line.height(self) -> F64 { @bounds.height() }

// Returns a rectangle that's as tall as the line.
pub fn Line.stretch(self, from: F64, to: F64) -> Rect {
  Rect { ..@bounds, left: min(from, to), right: max(from, to) }
}

// Returns the positions of the characters whose centers are in a stretch, in the text's order.
pub fn Line.positions_between(self, left: F64, right: F64) -> List<Size> {
  claim result.is_sorted()
  claim every at in result { @cells.any(cell => cell.at == at) }

  @cells.filter(cell => left <= cell.rect.center().x <= right).map(cell => cell.at).sorted()
}

type Page { characters: Characters, lines: List<Line> }
  claim every line in @lines { line.fits(@characters) }

  // A NaN would make a layout differ from itself, and so outdate every mark that's made on it.
  claim every line in @lines { line.has_no_nan() }

  // The lines are in the text's order.
  claim every later in 0..@lines.size {
    every earlier in 0..later { @lines[earlier].span.end <= @lines[later].span.start }
  }

Page is Equal

// A layout never changes, and is cheap to copy. Two are equal if they show the same text in the
// same places.
pub type Layout { page: Frozen<Page> }

pub Layout is Equal

// The rectangles may come in any order, and those within one character are merged. A character
// that has none, or only one with no height, isn't on show. It's only marked as part of a
// word that mostly is, or as a sign or a space that goes with one.
pub fn Layout.new(text: Str, rects: [CharRect]) -> Layout fails LayoutError {
  claim if succeeds { result.text() == text }

  characters = Characters.new(text)
  var cells = List<Cell>()
  for index, CharRect { offset, rect } in rects {
    if offset >= text.size or not text.is_boundary(offset) { fail :bad_offset(index) }
    if not rect.is_valid() { fail :bad_rect(index) }
    at = characters.offsets.partition_point(start => start <= offset) - 1
    if rect.height() > 0.0 and not characters.roles[at].is_blank { cells.push(Cell { at, rect }) }
  }

  lines = into_lines(characters, one_for_each_character(cells))
  Layout { page: Frozen.of(Page { characters, lines }) }
}

// Lays a text out from the left on a grid, as a terminal does, with a corner at (0, 0). Lines break
// only at \n or \r\n, and a tab takes one column.
pub fn Layout.monospace(text: Str, column_width: F64, line_height: F64) -> Layout
    fails LayoutError {
  claim if succeeds { result.text() == text }

  var rects = List<CharRect>(), offset = 0, column = 0.0, row = 0
  for character in unicode.graphemes(text) {
    if character.ends_with("\n") {
      column = 0.0
      row += 1
    } else {
      left = column * column_width
      top = F64(row) * line_height
      column += if character == "\t" { 1.0 } else { F64(unicode.display_width(character)) }
      rect = Rect { left, top, right: column * column_width, bottom: top + line_height }
      rects.push(CharRect { offset, rect })
    }

    offset += character.size
  }

  Layout.new(text, rects)
}

pub fn Layout.text(self) -> Str { @page.characters.text }

internal fn Layout.characters(self) -> read Characters { @page.characters }

internal fn Layout.lines(self) -> [Line] { @page.lines }

// The character at this position is drawn, and isn't blank.
internal spec fn Layout.shows(self, at: Int) -> Bool {
  any line in @lines() {
    any cell in line.cells { cell.at == at }
  }
}

// Returns the height of the text nearest to a stroke, which is the unit that it's measured in.
internal fn Layout.line_height_near(self, bounds: Rect) -> F64? {
  center = bounds.center().as_rect()
  (try @lines().min_by(line => line.bounds.distance_to(center))).height()
}

// Returns a rectangle for each unbroken stretch of a span on a line.
internal fn Layout.rects_of(self, span: Span) -> List<Rect> {
  claim every at in span.start..span.end {
    if @shows(at) { not result.is_empty() }
  }

  var rects = List<Rect>()
  for index, line in @lines() {
    invariant not rects.is_empty() or every done in @lines()[..index] {
      every cell in done.cells { not span.has(cell.at) }
    }

    if line.span.end <= span.start or span.end <= line.span.start { continue }
    runs = line.cells.chunks_by(cell => span.has(cell.at))
    spec before = rects.size
    prove every cell in line.cells {
      any run in runs { span.has(run[0].at) == span.has(cell.at) }
    }

    for done, run in runs {
      invariant rects.size >= before
      invariant not rects.is_empty()
        or every skipped in runs[..done] { not span.has(skipped[0].at) }

      if span.has(run[0].at) {
        rects.push(line.stretch(run[0].rect.left, run[run.size - 1].rect.right))
      }
    }
  }

  rects
}

// Returns the edge at which a character starts, or none if it isn't on show.
internal fn Layout.leading_edge(self, at: Size) -> Rect? {
  line = try @lines().first_where(line => line.span.has(at))
  cell = try line.cells.first_where(cell => cell.at == at)

  // The direction shows in the side that the character before it is on, or else the one after it.
  x = cell.rect.center().x
  runs_left = if line.cells.filter(other => other.at < at).max_by(other => other.at)
      is some(before) {
    before.rect.center().x > x
  } else if line.cells.filter(other => other.at > at).min_by(other => other.at) is some(after) {
    after.rect.center().x < x
  } else {
    is_right_to_left(@characters().lead_at(at))
  }

  edge = if runs_left { cell.rect.right } else { cell.rect.left }
  line.stretch(edge, edge)
}

spec fn is_in_text_order(cells: [Cell]) -> Bool {
  every later in 0..cells.size {
    every earlier in 0..later { cells[earlier].at < cells[later].at }
  }
}

fn one_for_each_character(take cells: List<Cell>) -> List<Cell> {
  proved require every cell in cells { cell.rect.has_no_nan() }
  claim is_in_text_order(result) and every cell in result { cell.rect.has_no_nan() }
  claim every kept in result { (old cells).any(cell => cell.at == kept.at) }

  cells.sort_by_int(cell => cell.at)
  var merged = List<Cell>()
  for index, cell in cells {
    invariant every kept in merged { cells[..index].any(done => done.at == kept.at) }

    if edit merged.last() is some(last) and last.at == cell.at {
      last.rect = last.rect.union(cell.rect)
    } else {
      merged.push(cell)
    }
  }

  merged
}

fn into_lines(characters: Characters, cells: [Cell]) -> List<Line> {
  proved require is_in_text_order(cells)
  proved require every cell in cells { cell.fits(characters) and cell.rect.has_no_nan() }
  claim every line in result { line.fits(characters) and line.has_no_nan() }
  claim every later in 0..result.size {
    every earlier in 0..later { result[earlier].span.end <= result[later].span.start }
  }

  var lines = List<Line>(), start = 0
  for end in 1..=cells.size {
    invariant every line in lines { start > 0 and line.span.end <= cells[start - 1].at + 1 }

    if end == cells.size or not share_a_line(characters, cells[end - 1], cells[end]) {
      lines.push(line_of(cells[start..end]))
      start = end
    }
  }

  lines
}

fn share_a_line(characters: Characters, first: Cell, second: Cell) -> Bool {
  require first.at <= second.at <= characters.count()

  first.rect.is_level_with(second.rect)
    and not characters.roles[first.at..second.at].has(:hard_break)
}

// A line takes its height from its median cell, so that a drop cap or a superscript doesn't move
// it.
fn line_of(cells: [Cell]) -> Line {
  proved require not cells.is_empty() and is_in_text_order(cells)
  proved require every cell in cells { cell.at < Size.largest() and cell.rect.has_no_nan() }
  claim result.span.start == cells[0].at and result.span.end == cells[cells.size - 1].at + 1
  claim not result.cells.is_empty() and result.has_no_nan()
  claim every cell in result.cells {
    result.span.has(cell.at) and cells.any(given => given.at == cell.at)
  }

  claim every later in 0..result.cells.size {
    every earlier in 0..later { result.cells[earlier].at != result.cells[later].at }
  }

  typical = cells.sorted_by(cell => cell.rect.height())[cells.size / 2].rect
  var all = typical
  for cell in cells { all = all.union(cell.rect) }

  Line {
    span: Span { start: cells[0].at, end: cells[cells.size - 1].at + 1 },
    bounds: Rect { ..typical, left: all.left, right: all.right },
    cells: cells.sorted_by(cell => cell.rect.center().x),
  }
}
