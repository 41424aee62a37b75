// A scribble that's on several lines has to reach each one that it would delete on.

import proofmarks { Point }
import ./pen { grid, outcome, through }

const doses = "take 2 tablets\nnever 4 a day\nend"
const list = "milk\neggs\nbread"

// Goes evenly from left to right, and turns at each of these heights.
fn up_and_down(left: F64, right: F64, heights: [F64]) -> List<Point> {
  through(List.filled_by(heights.size, index => {
    Point { x: left + (right - left) * F64(index) / F64(heights.size - 1), y: heights[index] }
  }))
}

// Turns at the left and the right by turns, at each of these heights.
fn side_to_side(left: F64, right: F64, heights: [F64]) -> List<Point> {
  through(List.filled_by(heights.size, index => {
    Point { x: if index % 2 == 0 { left } else { right }, y: heights[index] }
  }))
}

fn alternating(legs: Size, first: F64, second: F64) -> List<F64> {
  List.filled_by(legs + 1, index => if index % 2 == 0 { first } else { second })
}

fn descending(legs: Size, top: F64, bottom: F64) -> List<F64> {
  List.filled_by(legs + 1, index => top + (bottom - top) * F64(index) / F64(legs))
}

test "a scribble that goes up and down is ink if one leg strays onto another line" {
  var heights = alternating(19, 0.0, 21.0)
  expect outcome(grid(doses), up_and_down(0.0, 140.0, heights))
    == "deletion: []\nnever 4 a day\nend"
  heights[19] = 31.0
  expect outcome(grid(doses), up_and_down(0.0, 140.0, heights)) == "ink: ambiguous"

  heights = alternating(9, 0.0, 21.0)
  heights[5] = 31.0
  expect outcome(grid(list), up_and_down(0.0, 40.0, heights)) == "ink: ambiguous"
  expect outcome(grid(list), up_and_down(0.0, 40.0, alternating(9, 3.0, 37.0)))
    == "deletion: []\nbread"
}

test "a scribble from side to side is ink if one leg strays onto another line" {
  heights = descending(6, 6.0, 14.0)
  expect outcome(grid(list), side_to_side(0.0, 40.0, heights)) == "deletion: []\neggs\nbread"
  expect outcome(grid(list), side_to_side(0.0, 40.0, heights + [31.0])) == "ink: ambiguous"
  expect outcome(grid(list), side_to_side(0.0, 40.0, descending(10, 4.0, 36.0)))
    == "deletion: []\nbread"
}
