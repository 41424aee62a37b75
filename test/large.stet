// Lays out a book of a million characters, and marks it with short strokes and with huge ones.

import math { tau }
import proofmarks { Layout, Point }

fn check(layout: Layout, name: Str, points: [Point], removed: Int) {
  started = Clock.monotonic()
  :mark(mark) = proofmarks.read_stroke(layout, points) else panic("the stroke was read as ink")
  was_read = Clock.monotonic()
  if mark.apply(layout).text.size != layout.text().size - removed {
    panic("the wrong text was deleted")
  }

  Console.print("{name}: read in {was_read - started}, applied in {Clock.monotonic() - was_read}")
}

fn scribble(size: Size, turns: F64, right: F64, bottom: F64) -> List<Point> {
  List.filled_by(size + 1, index => {
    t = F64(index) / F64(size)
    Point { x: right * t, y: bottom * (0.5 + 0.5 * (turns * tau * t).cos()) }
  })
}

// Each of 200,000 words needs three of the 40,000 legs, which mustn't be tried one by one.
fn check_a_long_line_from_side_to_side() {
  layout = Layout.monospace("word ".repeat(200_000), 10.0, 20.0)
  points =
    scribble(1_000_000, 20_000.0, 20.0, 10_000_000.0).map(point => Point { x: point.y, y: point.x })
  check(layout, "a long line, from side to side", points, removed: 1_000_000)
}

// Goes over the first three columns, and under the three after the next.
fn wave() -> List<Point> {
  List.filled_by(49, index => {
    t = F64(index) / 48.0
    Point { x: 70.0 * t, y: 10.0 - 11.0 * (tau * t).sin() }
  })
}

// What ties the number is at the far end of its punctuation.
fn check_a_number_with_a_million_brackets() {
  layout = Layout.monospace("cat 500{")".repeat(1_000_000)}€", 10.0, 20.0)
  started = Clock.monotonic()
  if proofmarks.read_stroke(layout, wave()) is not :ink(:ambiguous) {
    panic("the number left its €")
  }

  Console.print("a million brackets: read in {Clock.monotonic() - started}")
}

// Waves over "cat" and under "dog", and doesn't reach the signs.
fn check_swap_with_a_million_signs() {
  signs = "+".repeat(1_000_000)
  layout = Layout.monospace("cat dog{signs}", 10.0, 20.0)
  started = Clock.monotonic()
  :mark(mark) = proofmarks.read_stroke(layout, wave()) else panic("the wave was read as ink")
  Console.print("a million signs: read in {Clock.monotonic() - started}")
  if mark.apply(layout).text != "dog{signs} cat" { panic("the signs didn't move with their word") }
}

// Whether a flag starts here depends on how many halves came before, which mustn't be counted anew.
fn check_a_million_flags() {
  started = Clock.monotonic()
  layout = Layout.monospace("🇸🇪".repeat(1_000_000), 10.0, 20.0)
  Console.print("a million flags: laid out in {Clock.monotonic() - started}")
  check(layout, "two flags", scribble(200, 5.0, 40.0, 20.0), removed: 16)
}

fn main() {
  text = "the quick brown fox jumps over the lazy dog again\n".repeat(20_000)
  started = Clock.monotonic()
  layout = Layout.monospace(text, 10.0, 20.0)
  Console.print("laid out in {Clock.monotonic() - started}")

  check(layout, "one word", scribble(200, 5.0, 30.0, 20.0), removed: 4)
  check(layout, "a million points", scribble(1_000_000, 20_000.0, 490.0, 20.0), removed: 49)
  check(layout, "the whole book", scribble(2000, 100.0, 490.0, 400_000.0), removed: text.size - 1)
  check_a_long_line_from_side_to_side()
  check_swap_with_a_million_signs()
  check_a_number_with_a_million_brackets()
  check_a_million_flags()
}
