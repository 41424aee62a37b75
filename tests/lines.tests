// A scribble has to reach each line that it would delete on, so that no stray leg costs a line.

import proofmarks { Point }
import random
import ./pen {
  alternating, at, column_width, evenly, grid, line_height, outcome, placed, side_to_side, spaced,
  through, up_and_down, wrapped,
}

const doses = "take 2 tablets\nnever 4 a day\nend"
const list = "milk\neggs\nbread"

test "a scribble that goes up and down is ink if one leg strays onto another line" {
  var heights = alternating(19, 0.0, 1.05)
  expect outcome(grid(doses), up_and_down(0.0, 14.0, heights)) == "deletion: []\nnever 4 a day\nend"
  heights[19] = 1.55
  expect outcome(grid(doses), up_and_down(0.0, 14.0, heights)) == "ink: ambiguous"

  heights = alternating(9, 0.0, 1.05)
  heights[5] = 1.55
  expect outcome(grid(list), up_and_down(0.0, 4.0, heights)) == "ink: ambiguous"
  expect outcome(grid(list), up_and_down(0.0, 4.0, alternating(9, 0.15, 1.85)))
    == "deletion: []\nbread"
}

test "a scribble from side to side is ink if one leg strays onto another line" {
  heights = evenly(6, 0.3, 0.7)
  expect outcome(grid(list), side_to_side(0.0, 4.0, heights)) == "deletion: []\neggs\nbread"
  expect outcome(grid(list), side_to_side(0.0, 4.0, heights + [1.55])) == "ink: ambiguous"
  expect outcome(grid(list), side_to_side(0.0, 4.0, evenly(10, 0.2, 1.8))) == "deletion: []\nbread"
}

test "a narrow scribble from side to side still needs three legs if one turn strays far" {
  stroke = side_to_side(0.0, 1.0, [0.4, 0.4, 0.45, 2.4, 0.5, 0.55, 0.6, 0.6])
  expect outcome(grid("a\nI"), stroke) == "ink: ambiguous"
}

test "a stray leg deletes nothing from a scribble that's beyond the end of its own line" {
  stroke = up_and_down(6.0, 13.0, alternating(9, 0.0, 1.05) + [0.0, 1.55])
  expect outcome(grid("milk\nnever 4 a"), stroke) == "ink: ambiguous"
}

test "exactly half of the legs are too few, and each line is judged by its height alone" {
  expect outcome(
    grid(list),
    up_and_down(0.0, 4.0, alternating(4, 0.15, 1.55) + alternating(3, 1.45, 0.15)),
  ) == "ink: ambiguous"
  expect outcome(
    grid("take 2 tablets\na\nend"),
    up_and_down(0.0, 14.0, alternating(19, 0.15, 1.85)),
  ) == "deletion: []\nend"
}

test "a line that a stray leg deletes nothing on needn't be reached" {
  stroke = up_and_down(0.0, 14.0, alternating(18, 0.0, 1.05) + [1.55])
  expect outcome(grid("take 2 tablets\n{" ".repeat(15)}no"), stroke)
    == "deletion: []\n{" ".repeat(15)}no"
}

test "a scribble between two lines is ink if one leg strays onto either" {
  shown =
    each(grid("take 2 tablets\n\nnever 4 a day"), spaced("take 2 tablets\nnever 4 a day", 2.0))
  var heights = alternating(19, 1.0, 2.0)
  expect outcome(shown, up_and_down(0.0, 13.0, heights)) == "ink: off_text"
  (turn, y) = each((19, 2.55), (8, 0.45))
  heights[turn] = y
  expect outcome(shown, up_and_down(0.0, 13.0, heights)) == "ink: ambiguous"
}

test "a scribble above or below all the text is ink if one leg strays onto it" {
  shown = grid("take 2 tablets")
  (top, turn, y) = each((1.0, 8, 0.45), (-1.0, 9, 0.55))
  var heights = alternating(19, top, top + 1.0)
  heights[turn] = y
  expect outcome(shown, up_and_down(0.0, 13.0, heights)) == "ink: ambiguous"
  expect outcome(shown, up_and_down(0.0, 13.0, alternating(19, 0.0, 1.0))) == "deletion: []"
}

test "a scribble from side to side on an empty line is ink if one leg strays onto the next" {
  shown = grid("take 2 tablets\n\nnever 4 a day")
  heights = evenly(6, 1.3, 1.7)
  expect outcome(shown, side_to_side(0.0, 5.0, heights)) == "ink: off_text"
  expect outcome(shown, side_to_side(0.0, 5.0, heights + [2.75])) == "ink: ambiguous"
}

test "a scribble that's too low on its word to reach the line is ink" {
  (stroke, wanted) = each(
    (up_and_down(4.0, 7.0, alternating(10, 0.15, 0.85)), "deletion: the []cat sat"),
    (up_and_down(4.0, 7.0, alternating(10, 0.475, 0.975)), "deletion: the []cat sat"),
    (up_and_down(4.0, 7.0, alternating(10, 0.51, 0.98)), "ink: ambiguous"),
    (side_to_side(4.0, 7.0, evenly(4, 0.55, 0.7)), "deletion: the []cat sat"),
  )

  expect outcome(grid("the big cat sat"), stroke) == wanted
}

test "a scribble on one line has to reach it, even across a tab" {
  (stroke, wanted) = each(
    (up_and_down(0.0, 7.0, alternating(14, 0.475, 0.975)), "deletion: []\nsat"),
    (up_and_down(0.0, 7.0, alternating(14, 0.51, 0.98)), "ink: ambiguous"),
    (side_to_side(0.0, 7.0, evenly(5, 0.95, 0.65) + [0.45]), "deletion: []\nsat"),
    (side_to_side(0.0, 7.0, evenly(5, 0.95, 0.8) + [0.45]), "ink: ambiguous"),
  )

  expect outcome(grid("the{each(" ", "\t")}cat\nsat"), stroke) == wanted
}

test "a scribble on one line still takes the end of a word that wraps" {
  stroke = up_and_down(2.0, 9.0, alternating(9, 0.15, 0.85))
  expect outcome(wrapped("a wonderful day", 9), stroke) == "deletion: a []day"
}

// Goes either way. One that goes up and down runs on by `overhang` at each end, so that it covers
// the outer letters even on a line that its first or last leg doesn't get to.
fn scribble(
  is_sideways: Bool,
  from: F64,
  to: F64,
  heights: [F64],
  overhang: F64 = 0.0,
) -> List<Point> {
  if is_sideways {
    side_to_side(from, to, heights)
  } else {
    up_and_down(from - overhang, to + overhang, heights)
  }
}

// The lines differ in length, so a scribble may also be partly or wholly beyond the end of its own.
test "wherever one turn or end of a scribble strays to, it deletes on no other line" {
  rows = ["a", "I a", "be cat", "a dove flew", "so an eagle is"]
  var rng = random.new(21), deletions = 0
  for _ in 0..10_000 {
    lines = List.filled_by(5, _ => rows[rng.below(rows.size)])
    shown = grid(lines.join("\n"))
    left = F64(rng.below(6))
    right = left + F64(rng.between(1, 10))
    (legs, reach) = (rng.between(6, 20), rng.float())
    is_sideways = rng.chance(0.5)
    var heights = if is_sideways {
      evenly(legs, 2.4 - 0.5 * reach, 2.6 + 0.5 * reach)
    } else {
      alternating(legs, 2.2 - 0.6 * reach, 2.8 + 0.6 * reach)
    }

    heights[rng.below(heights.size)] = 0.5 + 4.0 * rng.float()
    stroke = scribble(is_sideways, left, right, heights)
    :mark(mark) = proofmarks.read_stroke(shown, stroke) else continue
    if mark.kind is not :deletion { continue }
    expect (lines, heights, mark.highlights.map(rect => rect.top)) == (lines, heights, [40.0])
    deletions += 1
  }

  expect deletions >= 1000
}

// Counts the legs that get to some height from `top` to `bottom`.
fn legs_within(heights: [F64], top: F64, bottom: F64) -> Int {
  List
    .filled_by(heights.size - 1, index => heights[index..=index + 1].sorted())
    .count(leg => leg[0] <= bottom and top <= leg[1])
}

fn reaches(is_sideways: Bool, heights: [F64], row: Int) -> Bool {
  middle = F64(row) + 0.5
  if is_sideways {
    legs_within(heights, middle - 0.25, middle + 0.25) >= 3
  } else {
    2 * legs_within(heights, middle, middle) > heights.size - 1
  }
}

// Up and down, the turns fall on either side of a middle, but the legs are even enough for a
// scribble.
test "a scribble over several lines deletes them just when enough of its legs reach each one" {
  is_sideways = each(false, true)
  shown = grid("the fox\n".repeat(4))
  var rng = random.new(22), deletions = 0, refusals = 0
  for _ in 0..2000 {
    last = rng.between(1, 3)
    (legs, bottom) = (rng.between(7, 16), F64(last) + 0.5)
    var heights = if is_sideways {
      evenly(legs, 0.5 * rng.float(), bottom + 0.5 * rng.float())
    } else {
      alternating(legs, 0.45, bottom + 0.05).map(y => y + 0.25 * (rng.float() - 0.5))
    }

    if not ((heights.min() else never) <= 0.5 and (heights.max() else never) >= bottom) { continue }

    if rng.chance(0.5) { heights.reverse() }
    stroke = scribble(is_sideways, 0.0, 7.0, heights, overhang: 0.5)
    is_clear = List.filled_by(last + 1, row => row).all(row => reaches(is_sideways, heights, row))
    wanted = if is_clear {
      "deletion: []\n" + "the fox\n".repeat(3 - last)
    } else {
      "ink: ambiguous"
    }

    expect (heights, outcome(shown, stroke)) == (heights, wanted)
    if is_clear { deletions += 1 } else { refusals += 1 }
  }

  expect deletions >= 200 and refusals >= 200
}

// The lines are single-spaced or further apart, and some are empty. The scribble may be on one of
// them, between two, or above or below them all.
test "wherever a scribble is, one stray turn or end deletes on no line that the rest is clear of" {
  rows = ["", "a", "be cat", "a dove flew", "so an eagle is"]
  var rng = random.new(25), deletions = 0, refusals = 0
  for _ in 0..20_000 {
    lines = List.filled_by(rng.between(1, 3), _ => rows[rng.below(rows.size)])
    spacing = [1.0, 1.5, 2.0, 3.0][rng.below(4)]
    left = F64(rng.below(3))
    right = left + F64(rng.between(1, 14))
    top = (spacing * F64(lines.size) + 1.0) * rng.float() - 1.5
    is_sideways = rng.chance(0.5)
    bottom = top + rng.float() + if is_sideways { 0.0 } else { 0.5 }
    legs = rng.between(6, 20)
    var heights = if is_sideways {
      evenly(legs, top, bottom)
    } else {
      alternating(legs, top, bottom)
    }

    heights[rng.below(heights.size)] += 3.0 * (rng.float() - 0.5)
    stroke = scribble(is_sideways, left, right, heights)
    reading = proofmarks.read_stroke(spaced(lines.join("\n"), spacing), stroke)
    if reading is :ink(:ambiguous) { refusals += 1 }
    :mark(mark) = reading else continue
    if mark.kind is not :deletion { continue }
    missed = mark.highlights
      .map(line => line.center().y / line_height)
      .filter(middle => bottom < middle - 0.25 or middle + 0.25 < top)
    expect (lines, spacing, heights, missed) == (lines, spacing, heights, [])
    deletions += 1
  }

  expect deletions >= 1000 and refusals >= 1000
}

// The scribble is high or low on its line and has uneven turns, but always gets to the middle.
test "a scribble on one line deletes it just when enough of its legs reach it" {
  is_sideways = each(false, true)
  shown = grid(each("the fox", "the\tfox"))
  var rng = random.new(26), deletions = 0, refusals = 0
  for _ in 0..2000 {
    legs = rng.between(7, 16)
    var heights = if is_sideways {
      evenly(legs - 1, 0.95, 0.65 + 0.2 * rng.float()) + [0.45]
    } else {
      alternating(legs, 0.5, 0.95).map(y => y + 0.09 * (rng.float() - 0.5) + 0.2 * (y - 0.5))
    }

    if (heights.min() else never) > 0.5 { continue }
    if rng.chance(0.5) { heights = heights.map(y => 1.0 - y) }
    stroke = scribble(is_sideways, 0.0, 7.0, heights, overhang: 0.5)
    is_clear = reaches(is_sideways, heights, 0)
    wanted = if is_clear { "deletion: []" } else { "ink: ambiguous" }
    expect (heights, outcome(shown, stroke)) == (heights, wanted)
    if is_clear { deletions += 1 } else { refusals += 1 }
  }

  expect deletions >= 200 and refusals >= 200
}

test "a scribble in the margin is ink if one leg strays back over a whole line" {
  inward = through([at(4.5, 0.85), at(1.2, 0.15)])
  stroke = up_and_down(10.0, 4.5, alternating(7, 0.15, 0.85)) + inward
  expect outcome(grid(list), each(stroke, stroke.reversed())) == "ink: ambiguous"
}

test "a scribble from side to side in the margin is ink if one leg strays over a wordless line" {
  stroke = side_to_side(4.0, 1.2, evenly(6, 0.3, 0.7)) + through([at(4.0, 0.7), at(0.2, 0.75)])
  expect outcome(grid("}\nend"), stroke) == "ink: ambiguous"
}

// The scribble is in either margin, and is level with one line or with two.
test "however far one turn or end strays in from the margin, no whole line is deleted" {
  rows = ["}", "a", "--", "so", "I a", "milk", "no, 4"]
  var rng = random.new(27), deletions = 0, refusals = 0
  for _ in 0..10_000 {
    lines = List.filled_by(2, _ => rows[rng.below(rows.size)])
    (legs, bottom) = (rng.between(7, 12), if rng.chance(0.7) { 0.85 } else { 1.85 })
    (gap, width) = (0.05 + 0.5 * rng.float(), 1.0 + 6.0 * rng.float())
    end = F64(max(lines[0].size, lines[1].size))
    (near, outward) = if rng.chance(0.5) { (end + gap, 1.0) } else { (-gap, -1.0) }
    (xs, ys) = if rng.chance(0.5) {
      (alternating(legs, near, near + outward * width), evenly(legs, 0.15, bottom))
    } else {
      (evenly(legs, near, near + outward * width), alternating(legs, 0.15, bottom))
    }

    var corners = List.filled_by(legs + 1, index => at(xs[index], ys[index]))
    corners[rng.below(3)].x -= outward * 5.0 * column_width * rng.float()
    if rng.chance(0.5) { corners.reverse() }
    shown = grid(lines.join("\n"))
    reading = proofmarks.read_stroke(shown, through(corners))
    if reading is :ink(:ambiguous) { refusals += 1 }
    :mark(mark) = reading else continue
    rest = mark.apply(shown).text
    expect (lines, corners, rest.lines().count(line => line != "")) == (lines, corners, 2)
    if mark.kind is :deletion { deletions += 1 }
  }

  expect deletions >= 100 and refusals >= 100
}

test "a scribble may still run into the margin from a narrow line, or from a line's last stop" {
  expect outcome(placed("I", [(0.0, 0.3)]), up_and_down(-1.2, 1.5, alternating(7, 0.15, 0.85)))
    == "deletion: []"
  expect outcome(grid("a\nend"), up_and_down(0.0, 3.0, alternating(7, 0.15, 0.85)))
    == "deletion: []\nend"
  expect outcome(grid("end."), up_and_down(3.4, 7.0, alternating(7, 0.15, 0.85)))
    == "deletion: end[]"
}
