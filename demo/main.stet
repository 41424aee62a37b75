// Corrects a sentence with a simulated pen, and prints what each stroke does. An editor would pass
// its real pen events, and the rectangles from its own text engine.

import math { tau }
import proofmarks { Layout, Point, Proofreader }

const column_width = 10.0
const line_height = 20.0

fn laid_out(text: Str) -> Layout { Layout.monospace(text, column_width, line_height) }

// Traces a curve, which gives a column and a height on the line for each t from 0 to 1.
fn traced(curve: fn(F64) -> (F64, F64)) -> List<Point> {
  List.filled_by(101, step => {
    (column, height) = curve(F64(step) / 100.0)
    Point { x: column * column_width, y: height * line_height }
  })
}

fn strokes() -> List<(Text, List<Point>)> {
  [
    (
      "scribble on the second 'the'",
      traced(t => (4.0 + 3.0 * t, 0.5 + 0.4 * (5.0 * tau * t).cos())),
    ),
    ("wave around 'cat black'", traced(t => (2.9 + 9.8 * t, 0.5 - 0.6 * (tau * t).sin()))),
    ("slash through 'saton'", traced(t => (17.3 - 0.6 * t, 1.2 * t - 0.1))),
    ("slash between 'door mat'", traced(t => (29.5, 1.2 * t - 0.1))),
    ("caret after 'the'", traced(t => (23.8 + 1.4 * t, 0.7 + 1.2 * (t - 0.5).abs()))),
    (
      "loop around 'black cat'",
      traced(t => (8.5 + 5.0 * (tau * t).cos(), 0.5 + 0.7 * (tau * t).sin())),
    ),
    ("scribble in the margin", traced(t => (40.0 + 3.0 * t, 0.5 + 0.4 * (5.0 * tau * t).cos()))),
    (
      "a letter c on 'sat'",
      traced(t => (15.0 - (5.0 * (t - 0.5)).cos(), 0.5 + 0.3 * (5.0 * (t - 0.5)).sin())),
    ),
  ]
}

fn main() {
  var text = "The the cat black saton the door mat.", now = 0s
  var reader = Proofreader.new(laid_out(text))
  Console.print(text)

  for (description, points) in strokes() {
    Console.print("\n{description}")
    reader.pen_down(points[0], now)
    for point in points[1..] { reader.pen_move(point) }
    now += 300ms
    reader.pen_up(now)

    // An editor would draw mark.highlights.
    if reader.preview() is some(mark) {
      Console.print("  preview: {mark.kind.name} of '{text[mark.range.start..mark.range.end]}'")
    }

    // It would also set a timer, for reader.time_to_next(now).
    now += 1s
    while reader.poll(now) is some(outcome) {
      match outcome {
        :edited(done) => {
          text = done.text
          reader.set_layout(laid_out(text))
          (start, end) = (done.selection.start, done.selection.end)
          Console.print("  {text[..start]}[{text[start..end]}]{text[end..]}")
        }
        :ink(_, reason) => Console.print("  ink: {reason.name}")
      }
    }
  }
}
