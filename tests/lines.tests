// A scribble has to reach each line that it would delete on, so that no stray leg costs a line.

import proofmarks { Point }
import random
import ./pen { grid, outcome, placed, spaced, through, wrapped }

const doses = "take 2 tablets\nnever 4 a day\nend"
const list = "milk\neggs\nbread"

// Goes evenly from left to right, and turns at each of these heights.
fn up_and_down(left: F64, right: F64, heights: [F64]) -> List<Point> {
  through(List.filled_by(heights.size, index => {
    Point { x: left + (right - left) * F64(index) / F64(heights.size - 1), y: heights[index] }
  }))
}

// Turns at the left and the right by turns, at each of these heights.
fn side_to_side(left: F64, right: F64, heights: [F64]) -> List<Point> {
  through(List.filled_by(heights.size, index => {
    Point { x: if index % 2 == 0 { left } else { right }, y: heights[index] }
  }))
}

fn alternating(legs: Size, first: F64, second: F64) -> List<F64> {
  List.filled_by(legs + 1, index => if index % 2 == 0 { first } else { second })
}

fn descending(legs: Size, top: F64, bottom: F64) -> List<F64> {
  List.filled_by(legs + 1, index => top + (bottom - top) * F64(index) / F64(legs))
}

test "a scribble that goes up and down is ink if one leg strays onto another line" {
  var heights = alternating(19, 0.0, 21.0)
  expect outcome(grid(doses), up_and_down(0.0, 140.0, heights))
    == "deletion: []\nnever 4 a day\nend"
  heights[19] = 31.0
  expect outcome(grid(doses), up_and_down(0.0, 140.0, heights)) == "ink: ambiguous"

  heights = alternating(9, 0.0, 21.0)
  heights[5] = 31.0
  expect outcome(grid(list), up_and_down(0.0, 40.0, heights)) == "ink: ambiguous"
  expect outcome(grid(list), up_and_down(0.0, 40.0, alternating(9, 3.0, 37.0)))
    == "deletion: []\nbread"
}

test "a scribble from side to side is ink if one leg strays onto another line" {
  heights = descending(6, 6.0, 14.0)
  expect outcome(grid(list), side_to_side(0.0, 40.0, heights)) == "deletion: []\neggs\nbread"
  expect outcome(grid(list), side_to_side(0.0, 40.0, heights + [31.0])) == "ink: ambiguous"
  expect outcome(grid(list), side_to_side(0.0, 40.0, descending(10, 4.0, 36.0)))
    == "deletion: []\nbread"
}

test "a narrow scribble from side to side still needs three legs if one turn strays far" {
  stroke = side_to_side(0.0, 10.0, [8.0, 8.0, 9.0, 48.0, 10.0, 11.0, 12.0, 12.0])
  expect outcome(grid("a\nI"), stroke) == "ink: ambiguous"
}

test "a stray leg deletes nothing from a scribble that's beyond the end of its own line" {
  stroke = up_and_down(60.0, 130.0, alternating(9, 0.0, 21.0) + [0.0, 31.0])
  expect outcome(grid("milk\nnever 4 a"), stroke) == "ink: ambiguous"
}

test "exactly half of the legs are too few, and each line is judged by its height alone" {
  expect outcome(
    grid(list),
    up_and_down(0.0, 40.0, alternating(4, 3.0, 31.0) + alternating(3, 29.0, 3.0)),
  ) == "ink: ambiguous"
  expect outcome(
    grid("take 2 tablets\na\nend"),
    up_and_down(0.0, 140.0, alternating(19, 3.0, 37.0)),
  ) == "deletion: []\nend"
}

test "a line that a stray leg deletes nothing on needn't be reached" {
  stroke = up_and_down(0.0, 140.0, alternating(18, 0.0, 21.0) + [31.0])
  expect outcome(grid("take 2 tablets\n{" ".repeat(15)}no"), stroke)
    == "deletion: []\n{" ".repeat(15)}no"
}

test "a scribble between two lines is ink if one leg strays onto either" {
  shown =
    each(grid("take 2 tablets\n\nnever 4 a day"), spaced("take 2 tablets\nnever 4 a day", 2.0))
  var heights = alternating(19, 20.0, 40.0)
  expect outcome(shown, up_and_down(0.0, 130.0, heights)) == "ink: off_text"
  (turn, y) = each((19, 51.0), (8, 9.0))
  heights[turn] = y
  expect outcome(shown, up_and_down(0.0, 130.0, heights)) == "ink: ambiguous"
}

test "a scribble above or below all the text is ink if one leg strays onto it" {
  shown = grid("take 2 tablets")
  (top, turn, y) = each((20.0, 8, 9.0), (-20.0, 9, 11.0))
  var heights = alternating(19, top, top + 20.0)
  heights[turn] = y
  expect outcome(shown, up_and_down(0.0, 130.0, heights)) == "ink: ambiguous"
  expect outcome(shown, up_and_down(0.0, 130.0, alternating(19, 0.0, 20.0))) == "deletion: []"
}

test "a scribble from side to side on an empty line is ink if one leg strays onto the next" {
  shown = grid("take 2 tablets\n\nnever 4 a day")
  heights = descending(6, 26.0, 34.0)
  expect outcome(shown, side_to_side(0.0, 50.0, heights)) == "ink: off_text"
  expect outcome(shown, side_to_side(0.0, 50.0, heights + [55.0])) == "ink: ambiguous"
}

test "a scribble that's too low on its word to reach the line is ink" {
  (stroke, wanted) = each(
    (up_and_down(40.0, 70.0, alternating(10, 3.0, 17.0)), "deletion: the []cat sat"),
    (up_and_down(40.0, 70.0, alternating(10, 9.5, 19.5)), "deletion: the []cat sat"),
    (up_and_down(40.0, 70.0, alternating(10, 10.2, 19.6)), "ink: ambiguous"),
    (side_to_side(40.0, 70.0, descending(4, 11.0, 14.0)), "deletion: the []cat sat"),
  )

  expect outcome(grid("the big cat sat"), stroke) == wanted
}

test "a scribble on one line has to reach it, even across a tab" {
  (stroke, wanted) = each(
    (up_and_down(0.0, 70.0, alternating(14, 9.5, 19.5)), "deletion: []\nsat"),
    (up_and_down(0.0, 70.0, alternating(14, 10.2, 19.6)), "ink: ambiguous"),
    (side_to_side(0.0, 70.0, descending(5, 19.0, 13.0) + [9.0]), "deletion: []\nsat"),
    (side_to_side(0.0, 70.0, descending(5, 19.0, 16.0) + [9.0]), "ink: ambiguous"),
  )

  expect outcome(grid("the{each(" ", "\t")}cat\nsat"), stroke) == wanted
}

test "a scribble on one line still takes the end of a word that wraps" {
  stroke = up_and_down(20.0, 90.0, alternating(9, 3.0, 17.0))
  expect outcome(wrapped("a wonderful day", 9), stroke) == "deletion: a []day"
}

// The lines differ in length, so a scribble may also be partly or wholly beyond the end of its own.
test "wherever one turn or end of a scribble strays to, it deletes on no other line" {
  rows = ["a", "I a", "be cat", "a dove flew", "so an eagle is"]
  var rng = random.new(21), deletions = 0
  for _ in 0..10_000 {
    lines = List.filled_by(5, _ => rows[rng.below(rows.size)])
    shown = grid(lines.join("\n"))
    left = 10.0 * F64(rng.below(6))
    right = left + 10.0 * F64(rng.between(1, 10))
    (legs, reach) = (rng.between(6, 20), rng.float())
    is_sideways = rng.chance(0.5)
    var heights = if is_sideways {
      descending(legs, 48.0 - 10.0 * reach, 52.0 + 10.0 * reach)
    } else {
      alternating(legs, 44.0 - 12.0 * reach, 56.0 + 12.0 * reach)
    }

    heights[rng.below(heights.size)] = 10.0 + 80.0 * rng.float()
    stroke = if is_sideways {
      side_to_side(left, right, heights)
    } else {
      up_and_down(left, right, heights)
    }

    :mark(mark) = proofmarks.read_stroke(shown, stroke) else continue
    if mark.kind is not :deletion { continue }
    expect (lines, heights, mark.highlights.map(rect => rect.top)) == (lines, heights, [40.0])
    deletions += 1
  }

  expect deletions >= 1000
}

// Counts the legs that get to some height from `top` to `bottom`.
fn legs_within(heights: [F64], top: F64, bottom: F64) -> Int {
  List
    .filled_by(heights.size - 1, index => heights[index..=index + 1].sorted())
    .count(leg => leg[0] <= bottom and top <= leg[1])
}

// Up and down, the turns fall on either side of a middle, but the legs are even enough for a
// scribble.
test "a scribble over several lines deletes them just when enough of its legs reach each one" {
  is_sideways = each(false, true)
  shown = grid("the fox\n".repeat(4))
  var rng = random.new(22), deletions = 0, refusals = 0
  for _ in 0..2000 {
    last = rng.between(1, 3)
    (legs, bottom) = (rng.between(7, 16), 20.0 * F64(last) + 10.0)
    var heights = if is_sideways {
      descending(legs, 10.0 * rng.float(), bottom + 10.0 * rng.float())
    } else {
      alternating(legs, 9.0, bottom + 1.0).map(y => y + 5.0 * (rng.float() - 0.5))
    }

    if not ((heights.min() else never) <= 10.0 and (heights.max() else never) >= bottom) {
      continue
    }

    if rng.chance(0.5) { heights.reverse() }
    stroke = if is_sideways {
      side_to_side(0.0, 70.0, heights)
    } else {
      up_and_down(-5.0, 75.0, heights)
    }

    is_clear = List.filled_by(last + 1, row => 20.0 * F64(row) + 10.0).all(middle => {
      if is_sideways {
        legs_within(heights, middle - 5.0, middle + 5.0) >= 3
      } else {
        2 * legs_within(heights, middle, middle) > legs
      }
    })

    wanted = if is_clear {
      "deletion: []\n" + "the fox\n".repeat(3 - last)
    } else {
      "ink: ambiguous"
    }

    expect (heights, outcome(shown, stroke)) == (heights, wanted)
    if is_clear { deletions += 1 } else { refusals += 1 }
  }

  expect deletions >= 200 and refusals >= 200
}

// The lines are single-spaced or further apart, and some are empty. The scribble may be on one of
// them, between two, or above or below them all.
test "wherever a scribble is, one stray turn or end deletes on no line that the rest is clear of" {
  rows = ["", "a", "be cat", "a dove flew", "so an eagle is"]
  var rng = random.new(25), deletions = 0, refusals = 0
  for _ in 0..20_000 {
    lines = List.filled_by(rng.between(1, 3), _ => rows[rng.below(rows.size)])
    spacing = [1.0, 1.5, 2.0, 3.0][rng.below(4)]
    left = 10.0 * F64(rng.below(3))
    right = left + 10.0 * F64(rng.between(1, 14))
    top = 20.0 * (spacing * F64(lines.size) + 1.0) * rng.float() - 30.0
    is_sideways = rng.chance(0.5)
    bottom = top + 20.0 * rng.float() + if is_sideways { 0.0 } else { 10.0 }
    legs = rng.between(6, 20)
    var heights = if is_sideways {
      descending(legs, top, bottom)
    } else {
      alternating(legs, top, bottom)
    }

    heights[rng.below(heights.size)] += 60.0 * (rng.float() - 0.5)
    stroke = if is_sideways {
      side_to_side(left, right, heights)
    } else {
      up_and_down(left, right, heights)
    }

    reading = proofmarks.read_stroke(spaced(lines.join("\n"), spacing), stroke)
    if reading is :ink(:ambiguous) { refusals += 1 }
    :mark(mark) = reading else continue
    if mark.kind is not :deletion { continue }
    missed = mark.highlights.filter(line => bottom < line.top + 5.0 or line.bottom - 5.0 < top)
    expect (lines, spacing, heights, missed) == (lines, spacing, heights, [])
    deletions += 1
  }

  expect deletions >= 1000 and refusals >= 1000
}

// The scribble is high or low on its line and has uneven turns, but always gets to the middle.
test "a scribble on one line deletes it just when enough of its legs reach it" {
  is_sideways = each(false, true)
  shown = grid(each("the fox", "the\tfox"))
  var rng = random.new(26), deletions = 0, refusals = 0
  for _ in 0..2000 {
    legs = rng.between(7, 16)
    var heights = if is_sideways {
      descending(legs - 1, 19.0, 13.0 + 4.0 * rng.float()) + [9.0]
    } else {
      alternating(legs, 10.0, 19.0).map(y => y + 1.8 * (rng.float() - 0.5) + 0.2 * (y - 10.0))
    }

    if (heights.min() else never) > 10.0 { continue }
    if rng.chance(0.5) { heights = heights.map(y => 20.0 - y) }
    stroke = if is_sideways {
      side_to_side(0.0, 70.0, heights)
    } else {
      up_and_down(-5.0, 75.0, heights)
    }

    is_clear = if is_sideways {
      legs_within(heights, 5.0, 15.0) >= 3
    } else {
      2 * legs_within(heights, 10.0, 10.0) > legs
    }

    wanted = if is_clear { "deletion: []" } else { "ink: ambiguous" }
    expect (heights, outcome(shown, stroke)) == (heights, wanted)
    if is_clear { deletions += 1 } else { refusals += 1 }
  }

  expect deletions >= 200 and refusals >= 200
}

test "a scribble in the margin is ink if one leg strays back over a whole line" {
  inward = through([Point { x: 45.0, y: 17.0 }, Point { x: 12.0, y: 3.0 }])
  stroke = up_and_down(100.0, 45.0, alternating(7, 3.0, 17.0)) + inward
  expect outcome(grid(list), each(stroke, stroke.reversed())) == "ink: ambiguous"
}

test "a scribble from side to side in the margin is ink if one leg strays over a wordless line" {
  stroke = side_to_side(40.0, 12.0, descending(6, 6.0, 14.0))
    + through([Point { x: 40.0, y: 14.0 }, Point { x: 2.0, y: 15.0 }])
  expect outcome(grid("}\nend"), stroke) == "ink: ambiguous"
}

// The scribble is in either margin, and is level with one line or with two.
test "however far one turn or end strays in from the margin, no whole line is deleted" {
  rows = ["}", "a", "--", "so", "I a", "milk", "no, 4"]
  var rng = random.new(27), deletions = 0, refusals = 0
  for _ in 0..10_000 {
    lines = List.filled_by(2, _ => rows[rng.below(rows.size)])
    (legs, bottom) = (rng.between(7, 12), if rng.chance(0.7) { 17.0 } else { 37.0 })
    (gap, width) = (0.5 + 5.0 * rng.float(), 10.0 + 60.0 * rng.float())
    end = 10.0 * F64(max(lines[0].size, lines[1].size))
    (near, outward) = if rng.chance(0.5) { (end + gap, 1.0) } else { (-gap, -1.0) }
    (xs, ys) = if rng.chance(0.5) {
      (alternating(legs, near, near + outward * width), descending(legs, 3.0, bottom))
    } else {
      (descending(legs, near, near + outward * width), alternating(legs, 3.0, bottom))
    }

    var corners = List.filled_by(legs + 1, index => Point { x: xs[index], y: ys[index] })
    corners[rng.below(3)].x -= outward * 50.0 * rng.float()
    if rng.chance(0.5) { corners.reverse() }
    shown = grid(lines.join("\n"))
    reading = proofmarks.read_stroke(shown, through(corners))
    if reading is :ink(:ambiguous) { refusals += 1 }
    :mark(mark) = reading else continue
    rest = mark.apply(shown).text
    expect (lines, corners, rest.lines().count(line => line != "")) == (lines, corners, 2)
    if mark.kind is :deletion { deletions += 1 }
  }

  expect deletions >= 100 and refusals >= 100
}

test "a scribble may still run into the margin from a narrow line, or from a line's last stop" {
  expect outcome(placed("I", [(0.0, 0.3)]), up_and_down(-12.0, 15.0, alternating(7, 3.0, 17.0)))
    == "deletion: []"
  expect outcome(grid("a\nend"), up_and_down(0.0, 30.0, alternating(7, 3.0, 17.0)))
    == "deletion: []\nend"
  expect outcome(grid("end."), up_and_down(34.0, 70.0, alternating(7, 3.0, 17.0)))
    == "deletion: end[]"
}
