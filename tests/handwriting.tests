// Writes joined-up words across a page of text. Each is a single stroke, so timing can't help, and
// only its shape keeps it from being read as a mark.

import proofmarks { Point }
import ./pen { by_hand, grid, outcome }

// Each letter is a list of curves with a sharp turn between them, split by semicolons. A point is
// "x,y" in tenths of an x's height, up from the baseline.
table curves(letter: Char) -> Str {
  'a'  => "0,3 4,9 8,10; 8,10 4,9 2,4 4,0 7,3 9,10; 9,10 9,3 11,0 13,3"
  'c'  => "0,3 4,9 8,9; 8,9 5,10 2,5 4,0 9,3"
  'd'  => "0,3 4,9 8,10; 8,10 4,9 2,4 4,0 7,3 10,20; 10,20 9,3 11,0 13,3"
  'e'  => "0,3 5,7 5,10 2,8 2,3 5,0 8,3"
  'g'  => "0,3 4,9 8,10; 8,10 4,9 2,4 4,0 7,3 9,10; 9,10 8,-5 5,-9 4,-5 12,3"
  'h'  => "0,3 5,14 5,20 2,16 2,0; 2,0 4,8 7,10 9,7 9,2 11,0 13,3"
  'i'  => "0,3 2,7 3,10; 3,10 3,3 5,0 7,3"
  'l'  => "0,3 5,14 5,20 2,16 2,4 5,0 8,3"
  'm'  => "0,3 2,9 4,9 4,0; 4,0 6,8 9,10 10,7 10,0; 10,0 12,8 15,10 16,7 16,2 18,0 20,3"
  'n'  => "0,3 2,9 4,9 4,0; 4,0 6,8 9,10 10,7 10,2 12,0 14,3"
  'o'  => "0,3 3,9 6,10; 6,10 3,8 2,3 5,0 8,4 6,10; 6,10 8,7 11,5"
  'r'  => "0,3 2,8 3,11; 3,11 5,9 7,9; 7,9 7,3 9,0 11,3"
  's'  => "0,3 3,8 4,11; 4,11 7,4 5,0 2,1; 2,1 6,0 10,3"
  't'  => "0,3 3,10 4,16; 4,16 3,4 5,0 8,3"
  'u'  => "0,3 2,7 3,10; 3,10 3,3 5,0 8,3 9,10; 9,10 9,3 11,0 13,3"
  'w'  => "0,3 2,7 3,10; 3,10 3,3 5,0 8,3 9,10; 9,10 9,3 11,0 14,3 15,10; 15,10 16,7 19,5"
  'y'  => "0,3 2,7 3,10; 3,10 3,3 5,0 8,3 9,10; 9,10 8,-5 5,-9 4,-5 12,3"
  else => ""
}

fn knots_of(curve: Str) -> List<Point> {
  curve.words().map(word => {
    (x, y) = word.cut(',')
    Point { x: x.to_float() else panic("x"), y: y?.to_float() else panic("y") }
  })
}

// A Catmull-Rom spline, from b to c.
fn blend(a: F64, b: F64, c: F64, d: F64, t: F64) -> F64 {
  b + t * ((c - a) + t * ((2.0 * a - 5.0 * b + 4.0 * c - d) + t * (3.0 * (b - c) + d - a))) / 2.0
}

fn written(word: Str, origin: Point, x_height: F64) -> List<Point> {
  var points = List<Point>(), advance = 0.0
  for letter in word.chars {
    var width = 0.0
    for curve in curves(letter).split(';') {
      knots = knots_of(curve)
      for index in 1..knots.size {
        (a, b) = (knots[max(index - 2, 0)], knots[index - 1])
        (c, d) = (knots[index], knots[min(index + 1, knots.size - 1)])
        for step in 1..=4 {
          x = advance + blend(a.x, b.x, c.x, d.x, F64(step) / 4.0)
          y = blend(a.y, b.y, c.y, d.y, F64(step) / 4.0)
          points.push(Point {
            x: origin.x + x * x_height / 10.0,
            y: origin.y - y * x_height / 10.0,
          })
        }
      }

      width = knots[knots.size - 1].x
    }

    advance += width
  }

  points
}

const vocabulary = """
  a an and the in it is to on we me no so he all ill little minimum mum nun union museum summer
  will now own win wine when hello common element tell tilt eel see swim unit tutu yummy running
  aluminium immune willow
  """

// Returns what went wrong, in 30 tries at each of 7 sizes from the text's own to three times that.
fn misreadings(word: Str) -> List<Text> {
  page = grid("the quick brown fox jumps over the lazy dog and runs far away\n".repeat(5))
  var found = List<Text>()
  for x_height in [8.0, 9.0, 10.0, 12.0, 14.0, 16.0, 24.0] {
    for seed in 0..30 {
      origin = Point { x: 38.0 + F64(seed), y: 54.0 + F64(seed % 4) }
      reading = outcome(page, by_hand(written(word, origin, x_height), seed))
      if reading != "ink: handwriting" { found.push("{word} at {x_height}, seed {seed}") }
    }
  }

  found
}

test "a joined-up word that's written over the text is ink" {
  expect vocabulary.words().list().flat_map(word => misreadings(word)) == []
}

test "a run of one letter that's written over the text is ink" {
  expect misreadings(each("mmm", "uuu", "www", "eee", "lll")) == []
}
