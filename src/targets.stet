// Finds what a shape points at, from its position on the line and the words beneath it.

import ./changes { Request }
import ./characters { Span }
import ./gaps
import ./geometry { Point, Rect }
import ./layout { Layout, Line }
import ./legs { Legs }
import ./lobes
import ./words

// Why a stroke is ink and not a mark.
pub type Reason =
  | handwriting       // It doesn't have a mark's shape, or is one of a quick run of strokes.
  | off_text          // It has a mark's shape, but isn't where that mark would go.
  | ambiguous         // It could mean more than one thing.
  | breaks_character  // Its edit would fuse or regroup characters.
  | outdated          // The text changed or moved before it could be applied.
  | interrupted       // It was canceled, or the pen came down again without having lifted.
  | malformed         // It has no points, or one that isn't finite.
  | clash             // A markup holds another mark that's in its way.

pub data Target { request: Request, highlights: List<Rect> }

// What every target has to satisfy.
pub spec fn Target.fits(self, layout: Layout) -> Bool {
  changes.is_allowed(layout.characters(), @request) and is_shown_by(layout, @request, @highlights)
}

// A preview always has a highlight. If there's text to delete, select or move, it's on that text.
pub spec fn is_shown_by(layout: Layout, request: Request, highlights: [Rect]) -> Bool {
  not highlights.is_empty() and match request {
    :delete(span) | :select(span) => if layout.rects_of(span) returns rects {
      identical(highlights, rects)
    }
    :swap(first, second) => if layout.rects_of(first) returns one
        and layout.rects_of(second) returns other {
      identical(highlights, one + other)
    }
    :split(_) | :join(_) | :point_at(_) => true
  }
}

pub fn under_scribble(layout: Layout, points: [Point], bounds: Rect, line_height: F64) -> Target
    fails Reason {
  claim if succeeds { result.fits(layout) }

  var covered = List<Size>()
  for index, line in layout.lines() {
    invariant every at in covered { index > 0 and at < layout.lines()[index - 1].span.end }

    // A flat scribble may run along the letters without ever crossing their middle.
    is_along = (bounds.center().y - line.middle()).abs() <= 0.25 * line.height()
    if not (is_along or bounds.top <= line.middle() <= bounds.bottom) { continue }
    part = geometry.bounds_between(points, line.bounds.top, line.bounds.bottom) else continue
    covered.append(line.positions_between(part.left, part.right))
  }

  (span, highlights) = marked_text(layout, covered, bounds)
  legs = Legs.new(points, line_height)
  if not legs.are_enough_for(layout, covered, span, highlights) { fail :ambiguous }
  Target { request: :delete(span), highlights }
}

pub fn inside_loop(layout: Layout, points: [Point], bounds: Rect) -> Target fails Reason {
  require not points.is_empty()
  claim if succeeds { result.fits(layout) }

  closed = points + [points[0]]
  var covered = List<Size>()
  for index, line in layout.lines() {
    invariant every at in covered { index > 0 and at < layout.lines()[index - 1].span.end }

    if not (bounds.top < line.middle() < bounds.bottom) { continue }
    part = geometry.bounds_between(closed, line.middle(), line.middle()) else continue
    covered.append(line.positions_between(part.left, part.right))
  }

  (span, highlights) = marked_text(layout, covered, bounds)
  Target { request: :select(span), highlights }
}

// A slash splits characters that touch, and joins those that have spaces between them.
pub fn across_slash(layout: Layout, points: [Point], bounds: Rect) -> Target fails Reason {
  claim if succeeds { result.fits(layout) }

  (line, x) = only_crossing(layout, points, bounds)

  // An l or a 1 stops at the baseline, but a slash goes right through.
  reach = min(line.middle() - bounds.top, bounds.bottom - line.middle())
  if reach < 0.38 * line.height() { fail :handwriting }

  // A slash through a capital asks for lower case, and not for a join.
  if gaps.is_on_letter_by_space(layout.characters(), line, x) { fail :ambiguous }

  gap = gaps.nearest(layout.characters(), line, x) else fail :ambiguous
  if gap.is_line_end { fail :off_text }
  roles = layout.characters().roles[gap.blanks.start..gap.blanks.end]
  if not roles.has(:space) {
    Target {
      request: :split(gap.blanks.start),
      highlights: [line.stretch(gap.start_x, gap.start_x)],
    }
  } else if roles.all(role => role is :space) {
    Target { request: :join(gap.blanks), highlights: [line.stretch(gap.start_x, gap.end_x)] }
  } else {
    fail :ambiguous
  }
}

// Between two words, the insertion point is at the end of the first, where a comma would go.
pub fn above_caret(layout: Layout, points: [Point], bounds: Rect) -> Target fails Reason {
  require not points.is_empty()
  claim if succeeds { result.fits(layout) }

  apex = points.min_by(point => point.y) else never
  line = line_at_apex(layout, apex, bounds)
  gap = gaps.nearest(layout.characters(), line, apex.x) else fail :ambiguous
  Target {
    request: :point_at(gap.blanks.start),
    highlights: [line.stretch(gap.start_x, gap.start_x)],
  }
}

// A caret's tip is in the lower part of its line or just under it, and its feet are below the
// baseline, unlike those of an A.
fn line_at_apex(layout: Layout, apex: Point, bounds: Rect) -> read Line fails Reason {
  var nearby = List<(F64, Size)>()
  for index, line in layout.lines() {
    invariant every found in nearby { found.1 < index }

    tip = (apex.y - line.middle()) / line.height()
    feet = (bounds.bottom - line.middle()) / line.height()
    beside = max(max(line.bounds.left - apex.x, apex.x - line.bounds.right), 0.0) / line.height()
    if -0.2 <= tip <= 0.7 and feet >= 0.4 and beside <= 1.0 { nearby.push((beside, index)) }
  }

  nearby.sort()
  (distance, index) = nearby.first() else fail :off_text
  if nearby.get(1) is some(rival) and rival.0 - distance < 0.1 { fail :ambiguous }
  layout.lines()[index]
}

pub fn along_wave(layout: Layout, points: [Point], bounds: Rect) -> Target fails Reason {
  claim if succeeds { result.fits(layout) }

  (line, _) = only_crossing(layout, points, bounds)
  (left, right) = lobes.pair(points, line.middle()) else fail :off_text

  // Each arch has to clear its word.
  if min(left.bounds.height(), right.bounds.height()) < 0.25 * line.height() { fail :off_text }

  divide = (left.bounds.right + right.bounds.left) / 2.0
  on_left = positions_level_with(layout, line, left.bounds.left, divide)
  on_right = positions_level_with(layout, line, divide, right.bounds.right)
  if on_left.is_empty() or on_right.is_empty() { fail :off_text }
  (first, second) = words.pair_to_swap(layout.characters(), on_left, on_right) else fail :ambiguous
  highlights = layout.rects_of(first) + layout.rects_of(second)
  if not is_snug(bounds, highlights) { fail :ambiguous }
  Target { request: :swap(first, second), highlights }
}

// Returns the characters in a stretch of a line, and of those beside it, as beyond a tab.
fn positions_level_with(layout: Layout, level: Line, left: F64, right: F64) -> List<Size> {
  claim is_on_show(layout, result)

  var covered = List<Size>()
  for index, line in layout.lines() {
    invariant every at in covered { index > 0 and at < layout.lines()[index - 1].span.end }

    if line.bounds.top <= level.middle() <= line.bounds.bottom {
      covered.append(line.positions_between(left, right))
    }
  }

  covered
}

// Returns the line whose middle a stroke crosses, and where it does.
fn only_crossing(layout: Layout, points: [Point], bounds: Rect) -> (read Line, F64) fails Reason {
  claim if succeeds {
    any line in layout.lines() { identical(line, result.0) }
  }

  var crossings = List<(Size, F64)>()
  for index, line in layout.lines() {
    if not (bounds.top < line.middle() < bounds.bottom) { continue }
    part = geometry.bounds_between(points, line.middle(), line.middle()) else continue
    x = part.center().x
    if line.bounds.left <= x <= line.bounds.right { crossings.push((index, x)) }
  }

  match crossings {
    [] => fail :off_text
    [(index, x)] => (layout.lines()[index], x)
    else => fail :ambiguous
  }
}

spec fn is_on_show(layout: Layout, covered: [Size]) -> Bool {
  words.is_coverage(layout.characters(), covered) and every at in covered { layout.shows(at) }
}

fn marked_text(layout: Layout, covered: [Size], bounds: Rect) -> (Span, List<Rect>) fails Reason {
  proved require is_on_show(layout, covered)

  if covered.is_empty() { fail :off_text }
  span = words.words_or_letters(layout.characters(), covered) else fail :ambiguous
  highlights = layout.rects_of(span)
  if not is_snug(bounds, highlights) { fail :ambiguous }
  (span, highlights)
}

// A stroke that's much larger than the text that it touches is more likely a drawing.
fn is_snug(bounds: Rect, highlights: [Rect]) -> Bool {
  require not highlights.is_empty()

  var text = highlights[0]
  for rect in highlights { text = text.union(rect) }
  line_height = highlights[0].height()
  bounds.width() <= 2.0 * text.width() + 1.5 * line_height
    and bounds.height() <= text.height() + 2.0 * line_height
}
