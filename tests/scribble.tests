import math { pi }
import proofmarks { Outdated, Point, Range, Rect }
import random
import ./pen {
  alternating, at, by_hand, cell, column_width, evenly, grid, highlights, laid_out, line_height,
  outcome, right_to_left, scratch, through, turning_at, zigzag,
}

test "a scribble deletes the words under it, whoever draws it" {
  stroke =
    each(zigzag(4.0, 10.0), scratch(4.0, 10.0), scratch(4.5, 9.0, legs: 4), zigzag(3.0, 11.2))
  for seed in 0..200 {
    expect outcome(grid("the little cat"), by_hand(stroke, seed)) == "deletion: the []cat"
  }
}

// Swings like a wrist, with round turns, uneven legs and a path that's a little different each way.
fn hurried(from: F64, to: F64, seed: Int) -> List<Point> {
  var rng = random.new(seed), points = List<Point>()
  legs = rng.between(8, 16)
  is_sideways = rng.chance(0.5)
  reaches = List.filled_by(legs + 2, _ => 0.75 + 0.25 * rng.float())
  openness = 0.04 * rng.float()
  for step in 0..=legs * 12 {
    time = F64(step) / 12.0
    swing = reaches[(step + 6) / 12] * (time * pi).cos()
    progress = time / F64(legs) + openness * (time * pi).sin() * if is_sideways { 3.0 } else { 0.5 }
    points.push(
      if is_sideways {
        at((from + to + swing * (to - from)) / 2.0, 0.25 + 0.5 * progress)
      } else {
        at(from + (to - from) * progress, 0.5 + 0.42 * swing)
      }
    )
  }

  points
}

// The loosest of these have the shape of joined-up writing, and doubt has to leave the text alone.
test "a hurried scribble deletes 9 times in 10, and is otherwise ink" {
  outcomes = List.filled_by(
    1000,
    seed => outcome(grid("the little cat"), by_hand(hurried(4.0, 10.0, seed), seed)),
  )
  missed = outcomes.filter(reading => reading != "deletion: the []cat")
  expect missed.size <= 100 and missed.all(reading => reading == "ink: handwriting")
}

test "a long scribble may follow the arc of a wrist" {
  stroke = scratch(0.0, 28.0, top: 0.15, bottom: 0.5).map(point => {
    Point { x: point.x, y: point.y + 8.0 * (point.x / 280.0 * pi).sin() }
  })

  expect outcome(grid("every word of this goes away now"), stroke) == "deletion: []now"
}

test "a scribble can delete one narrow word, a few letters or several lines" {
  expect outcome(grid("not a cat"), scratch(3.8, 5.2)) == "deletion: not []cat"
  expect outcome(grid("walking home"), zigzag(4.0, 7.0)) == "deletion: walk[] home"
  expect outcome(grid("one\ntwo\nsix\nten"), zigzag(0.0, 3.0, 1.1, 2.9)) == "deletion: one\n[]\nten"
}

test "a deletion doesn't run the words beside it together" {
  expect outcome(grid("one—two"), zigzag(3.0, 4.0)) == "deletion: one []two"
  expect outcome(grid("red,green"), zigzag(3.0, 4.0)) == "deletion: red []green"
  expect outcome(grid("cat🙂dog"), zigzag(3.0, 5.0)) == "deletion: cat []dog"
  expect outcome(grid("50%—about—of it"), zigzag(3.0, 10.0)) == "deletion: 50% []of it"
  expect outcome(grid("see www.example.com"), zigzag(4.0, 7.0)) == "deletion: see [].example.com"
}

test "a deletion doesn't leave two words linked by a comma or an apostrophe" {
  expect outcome(grid("pay 5,$300"), zigzag(6.0, 7.0)) == "deletion: pay 5, []300"
  expect outcome(grid("the dogs'—cats"), zigzag(9.0, 10.0)) == "deletion: the dogs' []cats"
}

test "scribbling out either of two apostrophes or commas closes up" {
  second = each(0.0, 1.0)
  expect outcome(grid("don''t"), zigzag(3.0 + second, 4.0 + second)).replace("[]", "")
    == "deletion: don't"
  expect outcome(grid("1,,000"), zigzag(1.0 + second, 2.0 + second)).replace("[]", "")
    == "deletion: 1,000"
  expect outcome(grid("5,$300"), zigzag(2.0, 3.0)) == "deletion: 5, []300"
}

test "scribbling out a point closes up an abbreviation" {
  expect outcome(grid("a Ph.D in"), zigzag(4.0, 5.0)) == "deletion: a Ph[]D in"
  expect outcome(grid("the U.S. army"), zigzag(5.0, 6.0)) == "deletion: the U[]S. army"
}

test "a deletion keeps the space outside a quotation, and leaves none inside it" {
  expect outcome(grid("“up 50%”, he said"), zigzag(8.0, 9.0)) == "deletion: “up 50%”[] he said"
  expect outcome(grid("“I was going—” he"), zigzag(7.0, 13.0)) == "deletion: “I was[]” he"
  expect outcome(grid("said:“big cat”"), zigzag(6.0, 9.0)) == "deletion: said:“[]cat”"
}

// README.md gives these as limits.
test "a straight quotation mark after a comma closes, as does a deleted word's apostrophe" {
  expect outcome(grid("He said,\"very good\""), zigzag(9.0, 13.0))
    == "deletion: He said,\"[] good\""
  expect outcome(grid("the cats' bowl"), zigzag(4.0, 8.0)) == "deletion: the[]' bowl"
}

test "a scribble deletes whole characters" {
  expect outcome(grid("a cafe\u{301} 👩‍👩‍👧 b"), zigzag(2.0, 8.6)) == "deletion: a []b"
}

test "an emoji is a word of its own, even if it's built on a digit or a letter" {
  expect outcome(grid("1️⃣First step"), zigzag(2.0, 7.0)) == "deletion: 1️⃣[] step"
  expect outcome(grid("ℹ️Note this"), zigzag(2.0, 6.0)) == "deletion: ℹ️[] this"
  expect outcome(grid("1️⃣2️⃣3️⃣"), zigzag(0.0, 4.0)) == "deletion: []3️⃣"
}

test "a word that's partly hidden is deleted whole" {
  shown = laid_out("a wonderful day", index => if index < 8 { cell(F64(index), 0.0) } else { none })
  stroke = each(zigzag(2.0, 8.0), scratch(2.0, 8.0))
  expect outcome(shown, stroke) == "deletion: a []day"
}

test "a scribble leaves alone the lines that it only grazes" {
  expect outcome(grid("one\ntwo\nsix"), zigzag(0.0, 3.0, 0.7, 2.3)) == "deletion: one\n[]\nsix"
}

test "a scribble that misses the text is ink" {
  expect outcome(grid("the cat"), zigzag(9.0, 14.0)) == "ink: off_text"
  expect outcome(grid("the cat"), scratch(0.0, 7.0, 0.9, 1.1)) == "ink: off_text"
  expect outcome(grid("the      cat"), zigzag(4.0, 8.0)) == "ink: off_text"
  expect outcome(grid(""), zigzag(0.0, 3.0)) == "ink: off_text"
}

test "a scribble that has no clear range is ink" {
  expect outcome(grid("the little cat"), zigzag(0.0, 7.0)) == "ink: ambiguous"
  expect outcome(grid("one two\nsix ten"), zigzag(0.0, 3.0, 0.1, 1.9)) == "ink: ambiguous"
  expect outcome(grid("the cat"), zigzag(4.0, 30.0, legs: 40)) == "ink: ambiguous"
}

test "a scribble that trails off along the line is ink" {
  trailing = zigzag(4.0, 7.0, legs: 10) + through([at(7.0, 0.85), at(8.0, 0.95), at(15.0, 0.95)])
  expect outcome(grid("the big cat sat"), each(trailing, trailing.reversed())) == "ink: handwriting"
}

test "a scribble from side to side is ink if one swing runs on over another word" {
  turns =
    each([4.0, 12.0, 4.0, 16.0, 4.0, 12.0, 4.0, 12.0], [4.0, 12.0, 4.0, 12.0, 4.0, 12.0, 4.0, 16.0])

  expect outcome(grid("the very big cat is here"), turning_at(turns, evenly(7, 0.3, 0.7)))
    == "ink: ambiguous"
}

test "one swing may graze the next word" {
  stroke = turning_at([4.0, 12.0, 4.0, 14.0, 4.0, 12.0, 4.0, 12.0], evenly(7, 0.3, 0.7))
  expect outcome(grid("the very big cat is here"), stroke) == "deletion: the []cat is here"
}

test "a W, a Z and a straight line aren't scribbles" {
  stroke = each(
    zigzag(0.0, 3.0, legs: 4),
    scratch(0.0, 3.0, legs: 3),
    through([at(0.0, 0.5), at(3.0, 0.5)]),
  )
  expect outcome(grid("the cat"), stroke) == "ink: handwriting"
}

test "a stroke with no points, or one that isn't finite, is ink" {
  bad = Point { x: 5.0, y: each(F64.nan(), F64.infinity()) }
  expect outcome(grid("the cat"), zigzag(0.0, 3.0) + [bad]) == "ink: malformed"
  expect outcome(grid("the cat"), []) == "ink: malformed"
}

test "a preview shows the words, and its range has the spaces too" {
  :mark(mark) = proofmarks.read_stroke(grid("the big cat"), zigzag(4.0, 7.0)) else panic("no mark")
  expect mark.highlights == [Rect { left: 40.0, top: 0.0, right: 70.0, bottom: 20.0 }]
  expect mark.range == Range { start: 4, end: 8 } and mark.replacement == ""
  expect highlights(grid("one\ntwo"), zigzag(0.0, 3.0, 0.1, 1.9)).size == 2
}

test "a mark isn't applied once the text has changed or moved" {
  :mark(mark) = proofmarks.read_stroke(grid("the big cat"), zigzag(4.0, 7.0)) else panic("no mark")
  expect mark.apply(grid("the fat cat")) fails Outdated {}
  expect mark.apply(proofmarks.Layout.monospace("the big cat", 12.0, 20.0)) fails Outdated {}
  expect mark.apply(grid("the big cat")).text == "the cat"
}

// Scribbles over one or two stretches of a line. The pen comes in from afar, goes from one to the
// other and trails off, all without turning back.
test "a word that the pen only passes on its way to or from a scribble is never deleted" {
  words = ["ant", "bee", "cat", "dog", "eel", "fox", "gnu", "hen", "jay", "owl", "pig", "ram"]
  shown = grid(words.join(" "))
  var rng = random.new(6), deletions = 0
  for seed in 0..2000 {
    first = rng.below(words.size - 2)
    marked = [first, if rng.chance(0.3) { rng.between(first + 2, words.size - 1) } else { first }]
    (top, bottom) = (0.05 + 0.2 * rng.float(), 0.75 + 0.2 * rng.float())
    (before, after) = (any_run(edit rng), any_run(edit rng))
    var stroke = through([at(4.0 * F64(first) - before, bottom), at(4.0 * F64(first), bottom)])
    for index in Set.of(marked) {
      left = 4.0 * F64(index)
      stroke += through([stroke[stroke.size - 1], at(left, bottom)])
      stroke += zigzag(left, left + 3.0, top, bottom, legs: 2 * rng.between(4, 7))
    }

    end = 4.0 * F64(marked[1]) + 3.0
    stroke += through([at(end, bottom), at(end + after, bottom + 0.2 * (rng.float() - 0.5))])
    reading = proofmarks.read_stroke(shown, by_hand(stroke, seed))
    :mark(mark) = reading else continue
    rest = mark.apply(shown).text
    for index, word in words {
      expect (rest, rest.contains(word)) == (rest, not marked.has(index))
    }

    deletions += 1
  }

  expect deletions >= 500
}

// In columns. Most are just the flick of a pen that lands or lifts.
fn any_run(edit rng: random.Rng) -> F64 {
  rng.float() * if rng.chance(0.7) { 1.5 } else { 20.0 }
}

// Counts the legs that pass the middle of some letter of a word.
fn legs_on(turns: [F64], column: F64, letters: Size) -> Int {
  middles = List.filled_by(letters, index => column + F64(index) + 0.5)
  List
    .filled_by(turns.size - 1, index => turns[index..=index + 1].sorted())
    .count(leg => middles.any(middle => leg[0] <= middle <= leg[1]))
}

// The scribble is level or tilted, and has turns that fall short or run on. It's compared with an
// even one that's as wide.
test "a scribble from side to side deletes its words just when three legs reach each of them" {
  words = ["a", "be", "cat", "dove", "eagle", "flamingo", "42"]
  var rng = random.new(9), deletions = 0, refusals = 0
  for _ in 0..5000 {
    var order = copy words
    rng.shuffle(edit order)
    text = order.join(" ")
    is_mirrored = rng.chance(0.3)
    shown = if is_mirrored { right_to_left(text) } else { grid(text) }
    (from, width) = (16.0 * rng.float(), 6.0 + 8.0 * rng.float())
    turns = List.filled_by(rng.between(8, 11), index => {
      beyond = width * if rng.chance(0.15) { 0.5 * rng.float() } else { -0.1 * rng.float() }
      if index % 2 == 0 { from - beyond } else { from + width + beyond }
    })

    (left, right) = (turns.min() else never, turns.max() else never)
    :mark(even) = proofmarks.read_stroke(shown, scratch(left, right)) else continue
    tilt = if rng.chance(0.3) { 0.55 * line_height / (right - left) } else { 0.0 }
    stroke = turning_at(turns, evenly(turns.size - 1, 0.4, 0.6)).map(point => {
      Point { x: point.x, y: point.y + tilt * (point.x / column_width - (left + right) / 2.0) }
    })

    reading = outcome(shown, stroke)
    if reading == "ink: handwriting" { continue }
    rest = even.apply(shown).text
    var is_clear = true, start = 0
    for word in order {
      column = F64(if is_mirrored { text.size - start - word.size } else { start })
      if not rest.words().has(word) and legs_on(turns, column, word.size) < 3 { is_clear = false }
      start += word.size + 1
    }

    wanted = if is_clear { outcome(shown, scratch(left, right)) } else { "ink: ambiguous" }
    expect (text, turns, reading) == (text, turns, wanted)
    if is_clear { deletions += 1 } else { refusals += 1 }
  }

  expect deletions >= 500 and refusals >= 500
}

test "over several lines, only how far left and right a leg goes counts toward a word's three" {
  var turns = alternating(15, 0.0, 9.0)
  rows = evenly(15, 0.0, 3.0)
  expect outcome(grid("very big\nwonderful\nold red\nhen"), turning_at(turns, rows))
    == "deletion: []\nhen"

  shown = grid("very big\nwonderful\nold black hen")
  turns[13] = 13.0
  expect outcome(shown, turning_at(turns, rows)) == "ink: ambiguous"
  turns[1] = 13.0
  expect outcome(shown, turning_at(turns, rows)) == "deletion: []"
}

test "one swing may still take in the punctuation after a word" {
  stroke = turning_at([4.0, 12.0, 4.0, 13.0, 4.0, 12.0, 4.0, 12.0], evenly(7, 0.3, 0.7))
  expect outcome(grid("the very big, cat"), stroke) == "deletion: the []cat"
}

test "a scribble that goes up and down needs no three legs on a word, even if it slants" {
  slant = each(0.0, 0.5, 0.9)
  stroke = zigzag(4.0, 11.0, 0.05, 0.95, legs: 13)
    .map(point => { Point { x: point.x + slant * (point.y - 10.0), y: point.y } })

  expect outcome(grid("not a big X cat"), stroke) == "deletion: not []cat"
}
