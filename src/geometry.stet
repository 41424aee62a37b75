// Points and rectangles, in whatever unit the caller draws in. y grows downward.

pub data Point { x: F64, y: F64 }

internal fn Point.distance_to(self, other: Point) -> F64 { (other.x - @x).hypot(other.y - @y) }

internal fn Point.distance_to_segment(self, from: Point, to: Point) -> F64 {
  (across, down) = (to.x - from.x, to.y - from.y)
  along = ((@x - from.x) * across + (@y - from.y) * down) / (across * across + down * down)
  if not (along > 0.0) { return @distance_to(from) }  // A segment with no length gives NaN.
  if along >= 1.0 { return @distance_to(to) }
  @distance_to(Point { x: from.x + across * along, y: from.y + down * along })
}

pub data Rect { left: F64, top: F64, right: F64, bottom: F64 }

pub fn Rect.width(self) -> F64 { @right - @left }

pub fn Rect.height(self) -> F64 { @bottom - @top }

pub fn Rect.center(self) -> Point {
  Point { x: @left + @width() / 2.0, y: @top + @height() / 2.0 }
}

internal spec fn Rect.has_no_nan(self) -> Bool {
  not (@left.is_nan() or @top.is_nan() or @right.is_nan() or @bottom.is_nan())
}

// Returns false if a side is NaN or infinite, or the rectangle is inside out.
internal fn Rect.is_valid(self) -> Bool {
  claim if result { @has_no_nan() }

  [@width(), @height()].all(size => size.is_finite() and size >= 0.0)
}

internal fn Rect.union(self, other: Rect) -> Rect {
  Rect {
    left: min(@left, other.left),
    top: min(@top, other.top),
    right: max(@right, other.right),
    bottom: max(@bottom, other.bottom),
  }
}

// They share more than half of the shorter one's height.
internal fn Rect.is_level_with(self, other: Rect) -> Bool {
  min(@bottom, other.bottom) - max(@top, other.top) > min(@height(), other.height()) / 2.0
}

// Returns 0 if the rectangles touch.
internal fn Rect.distance_to(self, other: Rect) -> F64 {
  across = max(max(other.left - @right, @left - other.right), 0.0)
  down = max(max(other.top - @bottom, @top - other.bottom), 0.0)
  across.hypot(down)
}

internal fn Point.as_rect(self) -> Rect { Rect { left: @x, top: @y, right: @x, bottom: @y } }

pub spec fn is_well_formed(points: [Point]) -> Bool {
  not points.is_empty() and every point in points { point.x.is_finite() and point.y.is_finite() }
}

// Returns none if there are no points, or one of them isn't finite.
pub fn bounds_of(points: [Point]) -> Rect? {
  claim if result is not none { is_well_formed(points) }

  var bounds = (try points.first()).as_rect()
  for point in points {
    if not point.as_rect().is_valid() { return none }
    bounds = bounds.union(point.as_rect())
  }

  if bounds.is_valid() { bounds } else { none }
}

// Returns the bounds of the part of a path that lies between two heights.
pub fn bounds_between(path: [Point], top: F64, bottom: F64) -> Rect? {
  var inside = List<Point>()
  for index, point in path {
    if top <= point.y <= bottom { inside.push(point) }
    next = path.get(index + 1) else break
    for y in [top, bottom] {
      if (point.y < y) != (next.y < y) { inside.push(crossing(point, next, y)) }
    }
  }

  bounds_of(inside)
}

// Returns where a segment passes a height. Its ends have to be on opposite sides of it.
pub fn crossing(from: Point, to: Point, y: F64) -> Point {
  Point { x: from.x + (to.x - from.x) * ((y - from.y) / (to.y - from.y)), y }
}

// Returns the area between a path and the straight line that joins its ends, with a sign that
// tells which side it's on. Parts on opposite sides cancel, so a tremor adds almost nothing.
pub fn bulge_area(path: [Point]) -> F64 {
  var doubled = 0.0
  for index in 2..path.size { doubled += cross(path[0], path[index - 1], path[index]) }
  doubled / 2.0
}

// Returns the angle from one point to another as seen from a third, in degrees from -180 to 180.
pub fn angle_at(origin: Point, a: Point, b: Point) -> F64 {
  dot = (a.x - origin.x) * (b.x - origin.x) + (a.y - origin.y) * (b.y - origin.y)
  cross(origin, a, b).atan2(dot).to_degrees()
}

fn cross(origin: Point, a: Point, b: Point) -> F64 {
  (a.x - origin.x) * (b.y - origin.y) - (a.y - origin.y) * (b.x - origin.x)
}
