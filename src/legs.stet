// Counts a scribble's legs, so that a stray one isn't enough to delete a word or a line. Legs are
// compared with the layout's rectangles, so they're in the page's units.

import ./characters { Span }
import ./geometry { Point, Rect }
import ./layout { Layout, Line }
import ./shapes

// One turn that strays has two legs, so it takes three to show that a place was meant.
fn are_more_than_strays(count: Int) -> Bool { count >= 3 }

// The stretch that each leg has along one axis. Both lists are in rising order.
type Stretches { starts: List<F64>, ends: List<F64> }

// Counts the legs that get to somewhere from `low` to `high`.
fn Stretches.count_reaching(self, low: F64, high: F64) -> Int {
  @starts.partition_point(start => start <= high) - @ends.partition_point(end => end < low)
}

pub type Legs { is_sideways: Bool, xs: Stretches, ys: Stretches }

pub fn Legs.new(points: [Point], line_height: F64) -> Legs {
  (is_sideways, turns) = shapes.scribble_turns(points, line_height)
  legs = List.filled_by(max(turns.size - 1, 0), index => {
    var bounds = points[turns[index]].as_rect()
    for point in points[turns[index]..=turns[index + 1]] { bounds = bounds.union(point.as_rect()) }
    bounds
  })

  Legs {
    is_sideways,
    xs: Stretches {
      starts: legs.map(leg => leg.left).sorted(),
      ends: legs.map(leg => leg.right).sorted(),
    },
    ys: Stretches {
      starts: legs.map(leg => leg.top).sorted(),
      ends: legs.map(leg => leg.bottom).sorted(),
    },
  }
}

// Returns false if only stray legs get to a part of what a scribble would delete. It's on the
// `covered` characters, which mean `span`, and `highlights` is where that is on the page.
pub fn Legs.are_enough_for(
  self,
  layout: Layout,
  covered: [Size],
  span: Span,
  highlights: [Rect],
) -> Bool {
  require span.end <= layout.characters().count()

  (not @is_sideways or @cross_each_word(layout, span))
    and @reach_each_line(layout, covered, span)
    and not @stay_beside_a_whole_line(layout, span, highlights)
}

// Enough legs pass the middle of some letter of each word.
fn Legs.cross_each_word(self, layout: Layout, span: Span) -> Bool {
  require span.end <= layout.characters().count()

  var is_crossed = List.filled(span.size(), false)
  for line in layout.lines() {
    if not line.span.overlaps(span) { continue }
    for cell in line.cells {
      if not span.has(cell.at) { continue }
      x = cell.rect.center().x
      is_crossed[cell.at - span.start] = are_more_than_strays(@xs.count_reaching(x, x))
    }
  }

  characters = layout.characters()
  var at = span.start
  while at < span.end {
    end = min(characters.word_at(at).end, span.end)
    is_reached = is_crossed[at - span.start..end - span.start].has(true)
    if characters.roles[at].is_word and not is_reached { return false }
    at = end
  }

  true
}

// A scribble has to reach each line that it would delete on, except that one on a single line
// takes the wrapped end of its word along.
fn Legs.reach_each_line(self, layout: Layout, covered: [Size], span: Span) -> Bool {
  is_on_several = @are_on_several_lines(layout, covered)
  layout.lines().all(line => {
    must_reach = line.span.overlaps(span) and (is_on_several or covers_some_of(covered, line))
    not must_reach or @reach(line)
  })
}

// A scribble is on each line that it covers a character of, and on each that it reaches, even
// beyond that line's end. Lines that are level, as on each side of a tab, count as one.
fn Legs.are_on_several_lines(self, layout: Layout, covered: [Size]) -> Bool {
  var first: Rect? = none
  for line in layout.lines() {
    if not (covers_some_of(covered, line) or @reach(line)) { continue }
    if first is some(other) and not other.is_level_with(line.bounds) { return true }
    first = first else line.bounds
  }

  false
}

fn covers_some_of(covered: [Size], line: Line) -> Bool {
  covered.get(covered.partition_point(at => at < line.span.start)) is some(at) and line.span.has(at)
}

// From side to side, enough legs enter the middle half of the line's height. Up and down, most of
// them get to its middle.
fn Legs.reach(self, line: Line) -> Bool {
  middle = line.middle()
  if @is_sideways {
    quarter = line.height() / 4.0
    are_more_than_strays(@ys.count_reaching(middle - quarter, middle + quarter))
  } else {
    @ys.count_reaching(middle, middle) > @ys.starts.size / 2
  }
}

// The span has a whole line, and the scribble is all to one side of it but for stray legs.
fn Legs.stay_beside_a_whole_line(self, layout: Layout, span: Span, highlights: [Rect]) -> Bool {
  far = F64.infinity()
  layout.lines().any(line => span.start <= line.span.start and line.span.end <= span.end)
    and (highlights.all(rect => not are_more_than_strays(@xs.count_reaching(-far, rect.right)))
      or highlights.all(rect => not are_more_than_strays(@xs.count_reaching(rect.left, far))))
}
