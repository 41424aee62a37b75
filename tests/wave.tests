import math { tau }
import proofmarks { Layout, Point }
import random
import ./pen {
  at, by_hand, grid, highlights, narrow, outcome, right_to_left, swapped, through, wave,
}

test "a wave swaps two words, whoever draws it" {
  square = [at(3.6, 0.0), at(7.5, 0.0), at(7.5, 1.0), at(13.4, 1.0)]
  stroke = each(
    wave(4.0, 7.5, 13.0),
    wave(3.5, 7.5, 13.5, rise: -0.55),
    wave(4.4, 8.2, 12.0, rise: 0.42),
    through(square),
    through([at(3.6, 0.9)] + square + [at(13.4, 0.1)]),
    through([at(3.6, 0.1), at(7.8, 0.0), at(7.2, 1.0), at(13.4, 0.9)]),
  )

  for seed in 0..100 {
    expect outcome(grid("the cat black sat"), by_hand(stroke, seed)) == "swap: the black cat[] sat"
  }
}

test "a wave swaps short words, phrases and whole characters" {
  expect outcome(grid("a is"), wave(-0.2, 1.5, 4.0)) == "swap: is a[]"
  expect outcome(grid("to boldly go on"), wave(3.0, 9.5, 15.0)) == "swap: to go on boldly[]"
  expect outcome(grid("cafe\u{301} 🇸🇪"), wave(0.0, 4.5, 7.0)) == "swap: 🇸🇪 cafe\u{301}[]"
  expect outcome(right_to_left("אבג דה"), wave(0.0, 2.5, 6.0)) == "swap: דה אבג[]"
}

test "a swap leaves punctuation and spaces where they are" {
  expect outcome(grid("(red,  green)."), wave(0.0, 6.0, 14.0)) == "swap: (green,  red[])."
}

test "a swap that would run two words into one is ink" {
  expect swapped("hello|🙂| |world|") == "ink: ambiguous"
  expect swapped("|300||个|5") == "ink: ambiguous"
  expect swapped("hello |🙂| |world|") == "hello world 🙂"
}

test "a direction mark or a word joiner doesn't keep two words apart, but a zero-width space does" {
  hidden = each("\u{200e}", "\u{2060}\u{200f}")
  expect swapped("hello{hidden}|🙂| |world|") == "ink: ambiguous"
  expect swapped("|hello| |🙂|{hidden}world") == "ink: ambiguous"
  expect swapped("|hello🙂|{hidden}|猫cat|") == "ink: ambiguous"
  expect swapped("hello\u{200b}|🙂| |world|") == "hello\u{200b}world 🙂"
}

test "a word that only a direction mark parts from its neighbor can still be swapped" {
  expect swapped("|cat|\u{200e}|dog|") == "dog\u{200e}cat"
  expect swapped("un\u{200e}|cat| |dog|") == "un\u{200e}dog cat"
  expect swapped("|cat| |dog|\u{200e}ish") == "dog cat\u{200e}ish"
}

test "a phrase doesn't run into the other one, or into a word beside it" {
  expect swapped("|hello🙂||猫cat|") == "ink: ambiguous"
  expect swapped("|hello🙂|'|猫cat|") == "ink: ambiguous"
  expect swapped("|1st|.|B2|") == "ink: ambiguous"
  expect swapped("|$10|,|$20|") == "$20,$10"
  expect swapped("|10|,|$20|") == "ink: ambiguous"
}

test "a wave on a word that may be a plural possessive is ink" {
  expect swapped("the |dogs'| |big| bowl") == "ink: ambiguous"
  expect swapped("the |big| |dogs|’ bowl") == "ink: ambiguous"
  expect swapped("a '|black| |cats|' here") == "ink: ambiguous"
}

test "an apostrophe doesn't stop a swap unless it follows the final s of a word that moves" {
  expect swapped("a '|cat| |black|' here") == "a 'black cat' here"
  expect swapped("the |dog's| |big| bowl") == "the big dog's bowl"
  expect swapped("the dogs' |big| |red| bowl") == "the dogs' red big bowl"
}

test "a swap is refused exactly when it would part a final s from an apostrophe" {
  // Each ending, and whether it could be a plural's.
  endings = [
    ("s", true),
    ("S", true),
    ("ss", true),
    ("t", false),
    ("s\u{301}", false),
    ("s%", false),
  ]
  for (ending, is_plural) in endings {
    for mark in ["'", "’", "\"", "”", ".", " '", ""] {
      for start in ["dog", "old dog", "#dog", "1990"] {
        piece = start + ending
        is_possessive = is_plural and (mark == "'" or mark == "’")
        for (pattern, wanted) in [
          ("a |{piece}|{mark} |big| b", "a big{mark} {piece} b"),
          ("a |{piece}{mark}| |big| b", "a big{mark} {piece} b"),
          ("a |big| |{piece}|{mark} b", "a {piece} big{mark} b"),
          ("a |big| |{piece}{mark}|", "a {piece} big{mark}"),
        ] {
          expect (pattern, swapped(pattern))
            == (pattern, if is_possessive { "ink: ambiguous" } else { wanted })
        }
      }
    }
  }
}

test "a swap's preview shows each word" {
  rects = highlights(grid("one three"), wave(0.0, 3.5, 9.0))
  expect rects.map(rect => (rect.left, rect.right)) == [(0.0, 30.0), (40.0, 90.0)]
}

test "a wave that doesn't divide two words is ink" {
  expect outcome(grid("wonderful"), wave(0.0, 4.0, 9.0)) == "ink: ambiguous"
  expect outcome(grid("cats or dogs"), wave(0.0, 6.0, 12.0)) == "ink: ambiguous"
  expect outcome(grid("a (big) cat"), wave(0.0, 7.5, 11.0)) == "ink: ambiguous"
  expect outcome(grid("yes ... no"), wave(0.0, 3.5, 7.0)) == "ink: ambiguous"
}

test "a phrase with a comma or a quotation mark inside it doesn't move" {
  mark = each(",", ";", ":", "!", "?", "\"", "’", ")")
  expect swapped("|red{mark} blue| |green|") == "ink: ambiguous"
  expect swapped("|green| |red{mark} blue|") == "ink: ambiguous"
}

test "a wave that takes in words on both sides of a tab is ink" {
  expect swapped(each("|a\tbig| |cat|", "|big| |cat\tdog|")) == "ink: ambiguous"
}

test "a wave that misses a word is ink" {
  expect outcome(grid("the cat"), wave(4.0, 7.5, 10.0)) == "ink: off_text"
  expect outcome(grid("the cat"), wave(0.0, 3.5, 7.0, middle: 1.2)) == "ink: off_text"
}

test "an N, an S, a tilde and a sloping line aren't waves" {
  stroke = each(
    through([at(0.0, 1.0), at(2.0, 0.0), at(5.0, 1.0), at(7.0, 0.0)]),
    through([at(5.0, 0.0), at(2.0, 0.0), at(2.0, 0.5), at(5.0, 0.5), at(5.0, 1.0), at(2.0, 1.0)]),
    wave(0.0, 3.5, 7.0, rise: 0.15),
    through([at(0.0, 0.0), at(7.0, 1.0)]),
  )

  for seed in 0..100 {
    expect outcome(grid("the cat"), by_hand(stroke, seed)) == "ink: handwriting"
  }
}

// Goes from x = 40 to 110, over "big cat".
fn across(height: fn(F64) -> F64) -> List<Point> {
  List.filled_by(49, index => {
    t = F64(index) / 48.0
    Point { x: 40.0 + 70.0 * t, y: height(t) }
  })
}

test "crossing out words with a nearly straight line doesn't swap them" {
  stroke = each(
    across(t => 3.0 + 14.0 * t - 0.7 * (tau * t).sin()),
    through([at(4.0, 0.15), at(4.5, 0.15), at(10.5, 0.85), at(11.0, 0.85)]),
  )

  expect outcome(grid("the big cat sat"), stroke) == "ink: handwriting"
}

test "a wave may be low and round, or square" {
  stroke = each(
    across(t => 10.0 - 7.0 * (tau * t).sin()),
    through([at(4.0, 0.0), at(7.5, 0.0), at(7.5, 1.0), at(11.0, 1.0)]),
  )

  expect outcome(grid("the big cat sat"), stroke) == "swap: the cat big[] sat"
}

test "a line at any slope is ink, however it wavers within a quarter of a line's height" {
  var rng = random.new(23)
  for _ in 0..3000 {
    (from, to) = (20.0 * rng.float(), 20.0 * rng.float())
    sizes = List.filled_by(4, _ => 2.0 * rng.float() - 1.0)
    scale = 5.0 * rng.float() / sizes.sum(size => size.abs())
    var stroke = across(t => {
      waver = List.filled_by(4, index => sizes[index] * (F64(index + 1) * tau * t / 2.0).sin())
      from + (to - from) * t + scale * waver.sum()
    })

    if rng.chance(0.5) { stroke.reverse() }
    expect (sizes, outcome(grid("the big cat sat"), stroke)) == (sizes, "ink: handwriting")
  }
}

// The ends are 70 apart across and 20 down, and the corners are `strays` from the line between
// them.
test "two arches are a wave just when they stray over a quarter of a line's height from straight" {
  (strays, wanted) = each((4.95, "ink: handwriting"), (5.05, "swap: the cat big[] sat"))
  run = strays * 70.0.hypot(20.0) / 20.0
  corners = [(40.0, 0.0), (40.0 + run, 0.0), (110.0 - run, 20.0), (110.0, 20.0)]
  stroke = through(corners.map(((x, y)) => Point { x, y }))
  expect outcome(grid("the big cat sat"), each(stroke, stroke.reversed())) == wanted
}

test "how far a wave has to stray from straight is the same at any zoom" {
  zoom = each(1.0, 100.0, 0.01)
  (run, wanted) = each((18.0, "ink: handwriting"), (18.5, "swap: the cat big[] sat"))
  corners = [(40.0, 0.0), (40.0 + run, 0.0), (110.0 - run, 20.0), (110.0, 20.0)]
  stroke = through(corners.map(((x, y)) => Point { x: x * zoom, y: y * zoom }))
  expect outcome(Layout.monospace("the big cat sat", 10.0 * zoom, 20.0 * zoom), stroke) == wanted
}

// The gaps are spaces, tabs, or line breaks after which the text goes on in the next column.
test "every word that's wholly under a wave moves, or else the wave is ink" {
  var rng = random.new(7), swaps = 0
  for _ in 0..5000 {
    var words = ["a", "be", "cat", "dove", "eagle", "falcon"]
    rng.shuffle(edit words)
    text = words.map(word => word + [" ", " ", "\t", "\n"][rng.below(4)]).join("")
    shown = narrow(text)
    from = 20.0 * rng.float()
    divide = from + 2.0 + 6.0 * rng.float()
    to = divide + 2.0 + 6.0 * rng.float()
    :mark(mark) = proofmarks.read_stroke(shown, wave(from, divide, to)) else continue
    expect not mark.replacement.contains("\t") and not mark.replacement.contains("\n")
    swaps += 1

    var start = 0
    for word in words {
      if from <= F64(start) and F64(start + word.size) <= to {
        expect (text, mark.replacement.words().has(word)) == (text, true)
      }

      start += word.size + 1
    }
  }

  expect swaps >= 200
}

test "a wave may run a little way past a tab" {
  expect outcome(grid("big cat\twonderful"), wave(0.0, 3.5, 9.0)) == "swap: cat big[]\twonderful"
}
