// Tells editing marks from handwriting by their turns and closure. A `path` and its `size` are in
// line heights, as the thresholds are, so a mark reads the same at any zoom. `points` are as they
// were drawn, in the page's units.

import ./geometry { Point, Rect }
import ./lobes

pub type Shape = scribble | loop_around | slash | caret | wave

// Returns each shape that a stroke could be. Handwriting has none.
pub fn shapes_of(points: [Point], bounds: Rect, line_height: F64) -> List<Shape> {
  path = normalized(points, bounds.center(), line_height)
  size = Extent { width: bounds.width() / line_height, height: bounds.height() / line_height }
  Shape.all.filter(shape => match shape {
    :scribble => is_scribble(path, size)
    :loop_around => is_loop(path, size)
    :slash => is_slash(path, size)
    :caret => is_caret(path, size)
    :wave => is_wave(path, size, points, line_height)
  })
}

type Extent { width: F64, height: F64 }

// Centers a stroke on (0, 0), and drops the points that a slow or resting pen piles up.
fn normalized(points: [Point], center: Point, line_height: F64) -> List<Point> {
  var path = List<Point>()
  for point in points {
    scaled = Point { x: (point.x - center.x) / line_height, y: (point.y - center.y) / line_height }
    if path.last() is some(last) and last.distance_to(scaled) < 0.05 { continue }
    path.push(scaled)
  }

  path
}

const fewest_flat_legs = 4

// A scribble goes up and down, or from side to side, more often than a letter does: Σ has four legs
// and m has six. No letter is as flat as a word, though, so four flat ones are enough.
fn is_scribble(path: [Point], size: Extent) -> Bool {
  fewest_sideways = if size.width >= 2.0 * size.height { fewest_flat_legs } else { 6 }
  is_zigzag(path, point => point.y, point => point.x, 7)
    or is_zigzag(path, point => point.x, point => point.y, fewest_sideways)
}

// Returns whether a scribble goes from side to side, and the positions at which its legs start and
// end. One that slants turns both ways, and goes by the way in which it doubles back further. One
// stray turn doesn't make it go up and down, however far it strays.
pub fn scribble_turns(points: [Point], line_height: F64) -> (Bool, List<Size>) {
  across = turns_along(points, point => point.x / line_height)
  down = turns_along(points, point => point.y / line_height)
  (xs, ys) = (across.map(turn => points[turn].x), down.map(turn => points[turn].y))
  is_sideways = across.size > fewest_flat_legs
    and (down.size <= fewest_flat_legs or doubling_back(xs) > doubling_back(ys))

  (is_sideways, if is_sideways { across } else { down })
}

fn doubling_back(places: [F64]) -> F64 {
  var forth = 0.0, back = 0.0
  for index in 1..places.size {
    step = places[index] - places[index - 1]
    if step > 0.0 { forth += step } else { back -= step }
  }

  min(forth, back)
}

// Joined-up writing goes up and down too. But a scribble repeats one motion, in legs that are tall,
// even and nearly straight, while letters have tall stems and change from one curve to another.
// The legs run along `axis`, and follow one another along `across`.
fn is_zigzag(
  path: [Point],
  axis: fn(Point) -> F64,
  across: fn(Point) -> F64,
  fewest_legs: Int,
) -> Bool {
  require fewest_legs >= 2

  turns = turns_along(path, axis)
  if turns.size <= fewest_legs { return false }
  legs = List.filled_by(turns.size - 1, index => path[turns[index]..=turns[index + 1]])

  swings = legs.map(leg => (axis(leg[leg.size - 1]) - axis(leg[0])).abs())
  typical = swings.sorted()[legs.size / 2]
  full_legs = swings.count(swing => swing >= 0.6 * typical)
  is_even = full_legs >= fewest_legs
    and full_legs * 4 >= legs.size * 3
    and swings.all(swing => swing <= 1.6 * typical)

  // A bend is how far a leg bows out on average, as a share of its length.
  bends = legs.map(leg => geometry.bulge_area(leg) / chord(leg).powi(2))
  bend = mean_size(bends)
  change = mean_size(List.filled_by(legs.size - 2, index => bends[index + 2] - bends[index]))
  is_taut = bend <= 0.055 and bend + change <= 0.07

  // The sides of a long, flat loop are taut as well. But they bow apart, and legs that follow the
  // arc of a wrist bow together, so that their bends cancel.
  is_hollow = (bends.sum() / F64(bends.size)).abs() * typical > 0.18
  typical >= 0.45 and is_even and is_taut and not is_hollow and is_steady(path.map(across), turns)
}

// A scribble advances by about as much on each swing there and back. If the pen runs on much
// further before, between or after the swings, there's no telling whether the words that it passes
// are meant. `places` has how far along each point is.
fn is_steady(places: [F64], turns: [Size]) -> Bool {
  require turns.size >= 3
  proved require turns.is_sorted() and turns.all(turn => turn < places.size)

  strides = List.filled_by(turns.size - 2, index => {
    start = if index == 0 { 0 } else { turns[index] }
    end = if index + 3 == turns.size { places.size - 1 } else { turns[index + 2] }
    swing = places[start..=end]
    (swing.max() else never) - (swing.min() else never)
  })

  typical = strides.sorted()[strides.size / 2]
  strides.all(stride => stride <= 1.5 * typical + 1.0)
}

fn mean_size(values: [F64]) -> F64 { values.sum(value => value.abs()) / F64(values.size) }

// A loop goes all the way around its center, once or a few times, and keeps clear of it. That rules
// out C, e and 8, and it's taller than an o.
fn is_loop(path: [Point], size: Extent) -> Bool {
  if not (size.height >= 0.8 and size.width >= 0.4) { return false }

  // Stretching the loop to a circle lets one test serve for a letter and for a whole line.
  round = path.map(point => Point { x: 2.0 * point.x / size.width, y: 2.0 * point.y / size.height })
  center = Point { x: 0.0, y: 0.0 }
  var swept = 0.0, least = 0.0, most = 0.0
  for index in 1..round.size {
    if center.distance_to_segment(round[index - 1], round[index]) < 0.45 { return false }
    swept += geometry.angle_at(center, round[index - 1], round[index])
    least = min(least, swept)
    most = max(most, swept)
  }

  doubled_back = most - least - swept.abs()
  swept.abs() >= 320.0 and doubled_back <= 45.0
}

// A slash may lean either way, by up to about 40 degrees.
fn is_slash(path: [Point], size: Extent) -> Bool {
  size.height >= 0.75
    and size.width <= 0.85 * size.height
    and turns_along(path, point => point.y).size == 2
    and is_straight(path)
}

// A caret is two straight legs of about the same height that meet at the top. That rules out v, n,
// a tick and a 7.
fn is_caret(path: [Point], size: Extent) -> Bool {
  [_, turn, _] = turns_along(path, point => point.y) else return false
  (first, apex, last) = (path[0], path[turn], path[path.size - 1])
  size.height <= 1.5
    and min(first.y, last.y) - apex.y >= 0.45 * size.height
    and (first.x < apex.x) != (last.x < apex.x)
    and 20.0 <= geometry.angle_at(apex, first, last).abs() <= 120.0
    and is_straight(path[..=turn])
    and is_straight(path[turn..])
}

// A wave is two arches side by side, one up and one down. That rules out S, N and a ruled line.
// A sloping line that wavers can pass for arches, so a wave also has to stray from its chord by a
// quarter of a line's height. That's measured on `points`, since `path` may have dropped the last
// one or the furthest, and the rule is about the stroke as it was drawn.
fn is_wave(path: [Point], size: Extent, points: [Point], line_height: F64) -> Bool {
  if not (size.height >= 0.65 and size.width >= size.height) { return false }
  (left, right) = lobes.pair(path, 0.0) else return false
  overlap = left.bounds.right - right.bounds.left
  overlap.abs() <= 0.5
    and [left, right].all(lobe => lobe.is_arched() and lobe.bounds.width() >= 0.35)
    and turns_along(path, point => point.y).size <= 4
    and not stays_near_chord(points, line_height / 4.0)
}

// This allows for a slight curve, and for the hook that a pen leaves as it lands or lifts.
fn is_straight(path: [Point]) -> Bool {
  require not path.is_empty()

  stays_near_chord(path, 0.05 + 0.06 * chord(path))
}

// The stroke never strays further than this, in its own units, from the line between its ends.
fn stays_near_chord(stroke: [Point], tolerance: F64) -> Bool {
  stroke.all(point => point.distance_to_segment(stroke[0], stroke[stroke.size - 1]) <= tolerance)
}

fn chord(path: [Point]) -> F64 {
  require not path.is_empty()

  path[0].distance_to(path[path.size - 1])
}

// Returns the positions at which a stroke starts, turns back along one axis, and ends. A turn
// counts once the pen has come back far enough that it can't be a tremor, so `axis` gives line
// heights.
fn turns_along(stroke: [Point], axis: fn(Point) -> F64) -> List<Size> {
  claim result.is_sorted() and result.all(turn => turn < stroke.size)

  var turns = List<Size>(), lowest = 0, highest = 0, is_rising: Bool? = none
  for index, point in stroke {
    invariant match is_rising {
      none => turns.is_empty()
      some(true) => highest < index and turns.all(turn => turn <= highest)
      some(false) => lowest < index and turns.all(turn => turn <= lowest)
    }

    if axis(point) < axis(stroke[lowest]) { lowest = index }
    if axis(point) > axis(stroke[highest]) { highest = index }
    if is_rising != true and axis(point) - axis(stroke[lowest]) >= 0.2 {
      turns.push(lowest)
      is_rising = true
      highest = index
    } else if is_rising != false and axis(stroke[highest]) - axis(point) >= 0.2 {
      turns.push(highest)
      is_rising = false
      lowest = index
    }
  }

  if is_rising is some(rising) {
    turns.push(if rising { highest } else { lowest })
  }

  turns
}
