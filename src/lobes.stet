// Takes apart the wave that swaps two words, which goes over one of them and under the other.

import ./geometry { Point, Rect }

// A part of a path that stays on one side of a level line. `area` lies between the two.
pub data Lobe { is_above: Bool, bounds: Rect, area: F64 }

// A triangle fills half of its bounds, and an arch fills more.
pub fn Lobe.is_arched(self) -> Bool { @area >= 0.56 * @bounds.width() * @bounds.height() }

// Returns the left and right lobes of a path that's mostly one above the level and one below it.
// The rest is the curl at each end, where the pen comes around the word.
pub fn pair(path: [Point], level: F64) -> (Lobe, Lobe)? {
  lobes = cut_at(path, level).sorted_by(lobe => -lobe.area)
  [first, second, ..] = lobes else return none
  curls = lobes[2..].sum(lobe => lobe.area)
  if first.is_above == second.is_above or curls > 0.15 * (first.area + second.area) { return none }
  if first.bounds.left < second.bounds.left { (first, second) } else { (second, first) }
}

fn cut_at(path: [Point], level: F64) -> List<Lobe> {
  var lobes = List<Lobe>(), part = List<Point>()
  for point in path {
    if part.last() is some(last) and (last.y < level) != (point.y < level) {
      crossing = geometry.crossing(last, point, level)
      part.push(crossing)
      lobes.push(lobe_of(part, level))
      part = [crossing]
    }

    part.push(point)
  }

  if not part.is_empty() { lobes.push(lobe_of(part, level)) }
  lobes
}

fn lobe_of(part: [Point], level: F64) -> Lobe {
  require not part.is_empty()

  start = Point { x: part[0].x, y: level }
  end = Point { x: part[part.size - 1].x, y: level }
  var bounds = start.as_rect()
  for point in part { bounds = bounds.union(point.as_rect()) }
  Lobe {
    is_above: bounds.top < level,
    bounds,
    area: geometry.bulge_area([start] + part + [end]).abs(),
  }
}
