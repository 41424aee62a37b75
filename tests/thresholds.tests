// Each test has a stroke that's a mark, and one much like it that has to be ink. They keep the
// thresholds that tell the two apart from being dropped or loosened unnoticed.

import proofmarks { Point }
import ./pen {
  at, caret, grid, outcome, oval, placed, scratch, slash, through, up_and_down, wave, zigzag,
}

// Returns the kind of mark that a stroke is, or why it's ink.
fn reading(points: [Point], text: Str = "the little cat") -> Text {
  match proofmarks.read_stroke(grid(text), points) {
    :mark(mark) => mark.kind.name
    :ink(reason) => reason.name
  }
}

test "a scribble needs seven legs up and down, six from side to side, or four flat ones" {
  expect reading(zigzag(4.0, 10.0, legs: 7)) == "deletion"
  expect reading(zigzag(4.0, 10.0, legs: 6)) == "handwriting"
  expect reading(scratch(0.0, 3.0, 0.0, 1.0, legs: 6)) == "deletion"
  expect reading(scratch(0.0, 3.0, 0.0, 1.0, legs: 5)) == "handwriting"
  expect reading(scratch(0.0, 3.0, 0.2, 0.8, legs: 4)) == "deletion"
}

test "a zigzag with a tall stem or many short legs is handwriting" {
  expect reading(up_and_down(4.0, 10.0, [0.8, 0.2, 0.8, 0.2, 0.8, 0.0, 0.8, 0.2, 0.8, 0.2]))
    == "deletion"
  expect reading(up_and_down(4.0, 10.0, [0.8, 0.2, 0.8, 0.2, 0.8, -0.4, 0.8, 0.2, 0.8, 0.2]))
    == "handwriting"

  tall = [0.9, 0.1, 0.9, 0.1, 0.9, 0.1, 0.9, 0.1, 0.9]
  expect reading(up_and_down(4.0, 10.0, tall + [0.55, 0.9])) == "deletion"
  expect reading(up_and_down(4.0, 10.0, tall + [0.55, 0.9, 0.55, 0.9])) == "handwriting"
}

test "a loop that passes near its center, or goes back on itself, is handwriting" {
  corners = [at(3.5, 0.0), at(10.5, 0.0), at(10.5, 1.0), at(3.5, 1.0), at(3.5, 0.0)]
  expect reading(through(corners + [at(4.5, 0.0)])) == "selection"
  expect reading(through(corners + [at(7.0, 0.35)])) == "handwriting"

  around = oval(3.5, 10.5, turns: 1.3)
  expect reading(around + around[88..].reversed()) == "selection"
  expect reading(around + around[82..].reversed()) == "handwriting"
  expect reading((around + around[82..].reversed()).reversed()) == "handwriting"
}

test "a loop that's narrower than a letter is handwriting" {
  expect reading(oval(0.0, 1.0), "a cat") == "selection"
  expect reading(oval(0.2, 0.8), "a cat") == "handwriting"
}

test "a slash may lean by 40 degrees and curve a little" {
  expect reading(slash(6.0, lean: 1.0)) == "split"
  expect reading(slash(6.0, lean: 1.2)) == "handwriting"
  expect reading(through([at(5.9, -0.1), at(6.1, 0.5), at(5.9, 1.1)])) == "split"
  expect reading(through([at(5.8, -0.1), at(6.1, 0.5), at(5.8, 1.1)])) == "handwriting"
}

fn peak(half_width: F64, left_height: F64, right_height: F64) -> List<Point> {
  through([
    at(3.5 - half_width, 0.7 + left_height),
    at(3.5, 0.7),
    at(3.5 + half_width, 0.7 + right_height),
  ])
}

test "a caret isn't very tall, thin, flat or lopsided" {
  expect reading(
    each(peak(1.0, 1.4, 1.4), peak(0.3, 0.6, 0.6), peak(1.2, 0.4, 0.4), peak(0.7, 0.4, 0.8))
  ) == "insertion_point"
  expect reading(
    each(peak(1.0, 1.6, 1.6), peak(0.15, 0.6, 0.6), peak(1.6, 0.4, 0.4), peak(0.7, 0.3, 0.8))
  ) == "handwriting"
}

test "a caret's tip is low in its line, and its feet are below the baseline" {
  expect reading(caret(3.5, tip: 0.35, height: 0.6)) == "insertion_point"
  expect reading(caret(3.5, tip: 0.2, height: 0.8)) == "off_text"
  expect reading(caret(3.5, tip: 0.35, height: 0.45)) == "off_text"
}

test "a caret may be up to a line's height beyond either end of a line" {
  expect reading(caret(each(-1.9, 15.9))) == "insertion_point"
  expect reading(caret(each(-2.1, 16.1))) == "off_text"
}

test "a caret is ambiguous at the end of a line that changes direction" {
  mixed = placed("abאב", [(0.0, 1.0), (1.0, 1.0), (3.0, 1.0), (2.0, 1.0)])
  expect outcome(mixed, caret(0.0)) == "insertion_point: []abאב"
  expect outcome(mixed, caret(4.0)) == "ink: ambiguous"
}

test "a slash has to be clearly nearer to one gap" {
  expect reading(slash(6.42)) == "split"
  expect reading(slash(6.46)) == "ambiguous"
}

test "each arch of a wave has to clear its word" {
  expect reading(wave(0.0, 3.5, 7.0, middle: 0.25), "the cat") == "swap"
  expect reading(wave(0.0, 3.5, 7.0, middle: 0.15), "the cat") == "off_text"
}

test "a wave has one arch on each side of the line, and little else" {
  curve = wave(0.0, 3.5, 7.0)
  expect reading(curve + through([at(7.0, 0.5), at(7.2, 0.0), at(7.8, 0.0)]), "the cat") == "swap"
  expect reading(curve + through([at(7.0, 0.5), at(7.2, 0.0), at(9.0, 0.0)]), "the cat")
    == "handwriting"

  m = [at(0.0, 0.5), at(0.0, 0.0), at(3.4, 0.0), at(3.5, 1.0), at(3.6, 0.0), at(7.0, 0.0)]
  expect reading(through(m), "the cat") == "handwriting"
}

test "a mark that's far larger than its text is ambiguous" {
  expect reading(oval(-2.9, 5.9), "cat") == "selection"
  expect reading(oval(-3.1, 6.1), "cat") == "ambiguous"
  expect reading(oval(-1.0, 4.0, -0.9, 1.9), "cat") == "selection"
  expect reading(oval(-1.0, 4.0, -1.1, 2.1), "cat") == "ambiguous"

  step = [at(3.5, 0.0), at(3.5, 1.0)]
  expect reading(through([at(-4.9, 0.0)] + step + [at(11.9, 1.0)]), "the cat") == "swap"
  expect reading(through([at(-5.1, 0.0)] + step + [at(12.1, 1.0)]), "the cat") == "ambiguous"
}

// The longer a narrow scribble is, the more it looks like a slash that's drawn with a tremor.
test "a stroke that has the shapes of two marks is ambiguous" {
  column = "a\n".repeat(9)
  expect reading(scratch(0.0, 1.0, 0.0, 4.0, legs: 16), column) == "deletion"
  expect reading(scratch(0.0, 1.0, 0.0, 9.0, legs: 36), column) == "ambiguous"
}
