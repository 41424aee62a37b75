// Applies 1,000 marks to 100,000 characters, which has to take under a second.

import math { tau }
import proofmarks { CharRect, Layout, MarkId, Markup, Point, Rect }
import unicode

type Shape = scribble | rewrite | slash | caret | prefix | wave

// Every character is one column wide, and a line wraps after 100.
fn laid_out(text: Str) -> Layout {
  var rects = List<CharRect>(), offset = 0
  for index, character in unicode.graphemes(text).list() {
    (left, top) = (10.0 * F64(index % 100), 20.0 * F64(index / 100))
    rects.push(CharRect {
      offset,
      rect: Rect { left, top, right: left + 10.0, bottom: top + 20.0 },
    })

    offset += character.size
  }

  Layout.new(text, rects)
}

// A scribble is on columns 10 to 13, a wave on 10 to 17, and a slash or a caret at 11.
fn stroke(shape: Shape, row: Int) -> List<Point> {
  List.filled_by(101, step => {
    t = F64(step) / 100.0
    (column, height) = match shape {
      :scribble | :rewrite => (10.0 + 3.0 * t, 0.5 + 0.4 * (5.0 * tau * t).cos())
      :slash => (11.0, 1.2 * t - 0.1)
      :caret | :prefix => (10.3 + 1.4 * t, 0.7 + 1.2 * (t - 0.5).abs())
      :wave => (10.0 + 7.0 * t, 0.5 - 0.55 * (tau * t).sin())
    }

    Point { x: 10.0 * column, y: 20.0 * (F64(row) + height) }
  })
}

fn hold(edit markup: Markup, points: [Point], now: Duration) -> MarkId {
  markup.pen_down(points[0], now)
  for point in points[1..] { markup.pen_move(point) }
  markup.pen_up(now)
  some(:held(mark)) = markup.poll(now + 1s) else panic("a mark wasn't held")
  mark.id
}

// Marks each of 1,000 copies of a line, with each of the shapes in turn.
fn check(name: Str, line: Str, shapes: [Shape], wanted: [Text]) {
  var markup = Markup.new(laid_out(line.repeat(1000)))
  for row in 0..1000 {
    shape = shapes[row % shapes.size]
    id = hold(edit markup, stroke(shape, row), 1s * row)
    if shape is :rewrite | :caret { markup.set_text(id, "x", as_word: true) }
    if shape is :prefix { markup.set_prefix(id, "un") }
  }

  started = Clock.monotonic()
  done = markup.apply()
  took = Clock.monotonic() - started
  Console.print("{name}: applied in {took}")
  if done.text != wanted.join("").repeat(1000 / wanted.size) { panic("the text is wrong") }
  if took >= 1s { panic("applying took too long") }
}

// One character over and over, with no space or line break to read from.
fn check_run(character: Str) {
  (head, tail) = (character.repeat(10), character.repeat(87))
  check("a run of {character}", character.repeat(100), [:rewrite], [head + "x" + tail])
}

// The other marks are tried again without a wave that has text against it, but not once for each.
// The text's caret is this many columns from the usual one.
fn check_refused_waves(name: Str, line: Str, shift: F64, text: Str) {
  var markup = Markup.new(laid_out(line.repeat(1000))), waves = List<MarkId>()
  for row in 0..1000 by 2 {
    waves.push(hold(edit markup, stroke(:wave, row), 1s * row))
    caret = stroke(:prefix, row).map(point => Point { ..point, x: point.x + 10.0 * shift })
    markup.set_prefix(hold(edit markup, caret, 1s * (row + 1)), text)
  }

  started = Clock.monotonic()
  _ = markup.apply() catch refused {
    took = Clock.monotonic() - started
    Console.print("{name}: refused in {took}")
    if refused.marks != waves { panic("the wrong marks were named") }
    if took >= 1s { panic("refusing took too long") }
    return
  }

  panic("the waves weren't refused")
}

fn main() {
  (head, tail) = ("there was ", " and so on".repeat(8) + ".  ")
  wanted = ["cat", "x cat", "b ig cat", "b x ig cat", "cat big"].map(words => head + words + tail)
  check("prose", head + "big cat" + tail, [:scribble, :rewrite, :slash, :caret, :wave], wanted)
  check_refused_waves("waves with prefixes", head + "big cat" + tail, -1.5, "un")
  check_refused_waves("waves with endings", head + "big cat" + "." + tail[..82], 6.0, "-ish")
  spaced = "it was very" + " ".repeat(83)
  check("prefixes", spaced + "happy ", [:prefix], [spaced + "unhappy "])
  for character in ["a", "猫", "🇸🇪", "👩‍👩‍👧", ")", ".", "-"] { check_run(character) }

  // Each mark reads the whole of a run of signs or quotation marks again, so these have an end.
  for sign in ["€", "\""] {
    check(
      "lines of {sign}",
      sign.repeat(99) + "a",
      [:rewrite],
      [sign.repeat(10) + "x" + sign.repeat(86) + "a"],
    )
  }
}
