// Tries the rules in NOTES.md on generated input, judging only from what a caller can see.

import proofmarks { CharRect, Edit, Kind, Layout, Point, Proofreader, Rect }
import random
import unicode
import ./pen { by_hand, caret, graphemes, grid, outcome, oval, scratch, slash, wave, zigzag }

// Besides words, there are pieces that fuse with their neighbors: accents, halves of flags, Korean
// jamo, joiners and an Arabic prefix.
const pieces: List<Text> = [
  " ",
  " ",
  " ",
  " ",
  " ",
  " ",
  "cat",
  "a",
  "little",
  "is",
  "don't",
  ",",
  ".",
  "(",
  ")",
  "\"",
  "-",
  "\n",
  "\r",
  "\t",
  "\u{a0}",
  "e\u{301}",
  "\u{301}",
  "🇸",
  "🇸🇪",
  "👩‍👩‍👧",
  "👩",
  "\u{200d}",
  "\u{200b}",
  "\u{1100}",
  "\u{1161}",
  "\u{600}",
  "猫",
  "क्षि",
]

fn without_spaces(text: Str) -> List<Text> {
  graphemes(text)
    .filter(character => not character.chars.all(c => c is ' ' | '\u{a0}' | '\u{200d}'))
}

fn any_mark(edit rng: random.Rng, from: F64, to: F64) -> List<Point> {
  match rng.below(6) {
    0 => zigzag(from, to)
    1 => scratch(from, to)
    2 => oval(from, to)
    3 => caret(from)
    4 => slash(from)
    else => wave(from, (from + to) / 2.0, to)
  }
}

fn expect_characters_intact(before: Str, done: Edit) {
  (head, tail) = (before[..done.range.start], before[done.range.end..])
  replaced = before[done.range.start..done.range.end]
  expect done.text == head + done.replacement + tail
  expect graphemes(before) == graphemes(head) + graphemes(replaced) + graphemes(tail)
  expect graphemes(done.text) == graphemes(head) + graphemes(done.replacement) + graphemes(tail)
  for at in [done.selection.start, done.selection.end] {
    expect unicode.grapheme_start(done.text, at) == at
  }

  match done.kind {
    :swap => expect graphemes(done.text).sorted() == graphemes(before).sorted()
    :split | :join =>
      expect without_spaces(done.text) == without_spaces(before) and done.text != before
    :selection | :insertion_point => expect done.text == before
    :deletion => {
      expect without_spaces(done.text).size < without_spaces(before).size
      expect done.text.size < before.size or (replaced.size == 1 and done.replacement == " ")
    }
  }
}

test "no mark on any text splits a character, and a swap keeps every letter" {
  var rng = random.new(1), kinds = Map<Kind, Int>()
  for _ in 0..30_000 {
    text = List.filled_by(10, _ => pieces[rng.below(pieces.size)]).join("")
    from = 12.0 * rng.float()
    stroke = any_mark(edit rng, from, from + 1.0 + 9.0 * rng.float())
    :mark(mark) = proofmarks.read_stroke(grid(text), stroke) else continue
    expect_characters_intact(text, mark.apply(grid(text)))
    kinds.increment(mark.kind)
  }

  expect Kind.all.all(kind => (kinds.get(kind) else 0) >= 50)
}

test "a scribble deletes no word that it doesn't touch, and none that it covers survives" {
  words = ["a", "be", "cat", "dove", "eagle", "flamingo"]
  var rng = random.new(2), deletions = 0
  for _ in 0..3000 {
    var order = copy words
    rng.shuffle(edit order)
    text = order.join(" ")
    from = 26.0 * rng.float() - 1.0
    to = from + 1.0 + 12.0 * rng.float()
    :mark(mark) = proofmarks.read_stroke(grid(text), scratch(from, to)) else continue
    after = mark.apply(grid(text)).text
    expect after == after.words().list().join(" ")
    deletions += 1

    var start = 0.0
    for word in order {
      end = start + F64(word.size)
      if end < from or start > to { expect after.words().has(word) }
      if from <= start and end <= to { expect not after.words().has(word) }
      start = end + 1.0
    }
  }

  expect deletions >= 1000
}

test "a mark reads the same at any zoom and scroll position" {
  zoom = each(0.001, 3.0, 1000.0)
  text = "the little cat sat down"
  rects = List.filled_by(text.size, offset => {
    (left, top) = ((F64(offset) * 10.0 - 7000.0) * zoom, 90_000.0 * zoom)
    CharRect {
      offset,
      rect: Rect { left, top, right: left + 10.0 * zoom, bottom: top + 20.0 * zoom },
    }
  })

  var rng = random.new(3)
  for seed in 0..500 {
    from = 20.0 * rng.float()
    stroke = by_hand(any_mark(edit rng, from, from + 1.0 + 9.0 * rng.float()), seed)
    moved =
      stroke.map(point => Point { x: (point.x - 7000.0) * zoom, y: (point.y + 90_000.0) * zoom })
    expect outcome(Layout.new(text, rects), moved) == outcome(grid(text), stroke)
  }
}

test "no numbers make it panic" (text: Text, rects: List<Rect>, points: List<Point>, zoom: F64) {
  placed =
    List.filled_by(min(rects.size, text.size), offset => CharRect { offset, rect: rects[offset] })
  var layouts: List<Layout> = [grid(text), grid("the cat sat")]
  _ = layouts.push(Layout.new(text, placed)) catch _ {}
  _ = layouts.push(Layout.monospace("the cat sat", 10.0 * zoom, 20.0 * zoom)) catch _ {}
  for layout in layouts {
    for stroke in [
      points,
      zigzag(0.0, 3.0),
      oval(0.0, 3.0),
      caret(3.5),
      slash(3.5),
      wave(0.0, 3.5, 7.0),
    ] {
      _ = outcome(layout, stroke)
      _ = outcome(layout, stroke.map(point => Point { x: point.x * zoom, y: point.y * zoom }))
    }
  }
}

// The pen, the editor and a timer all act on one Proofreader, in any order.
test "each stroke comes back once, as ink or as its preview on the layout that it was drawn on" {
  var edits = 0, outdated = 0
  for seed in 0..300 {
    var rng = random.new(seed), now = 0s
    var text = "the little cat sat on a very old mat", shown = copy text, changes = 0
    var reader = Proofreader.new(grid(shown))

    // Each stroke that's out, with the count of changes when it began. That's none if the screen
    // was already behind the text.
    var out = Deque<(List<Point>, Int?)>()
    for _ in 0..60 {
      now += Duration.from_ms(rng.below(400))
      match rng.below(10) {
        0..=1 => {
          from = 30.0 * rng.float()
          stroke = any_mark(edit rng, from, from + 2.0 + 6.0 * rng.float())
          pen.begin(edit reader, stroke, now)
          out.push_back((stroke, if shown == text { changes } else { none }))
        }
        2..=4 => reader.pen_up(now)
        5 => {
          if rng.chance(0.5) {
            text = "so " + text
            changes += 1
          }

          shown = text
          reader.set_layout(grid(shown))
        }
        else => {
          preview = reader.preview()
          settled = reader.poll(now) else continue
          (stroke, began) = out.pop_front() else panic("an outcome without a stroke")
          match settled {
            :ink(points, reason) => {
              expect points == stroke
              if reason is :outdated { outdated += 1 }
            }
            :edited(done) => {
              expect began == changes
              expect preview is some(mark) and mark.apply(grid(text)) == done
              expect proofmarks.read_stroke(grid(text), stroke) is :mark(mark)
                and mark.apply(grid(text)) == done
              if done.text != text { changes += 1 }
              text = done.text
              edits += 1
            }
          }
        }
      }
    }

    reader.pen_cancel()
    while reader.poll(now + 1s) is not none { expect out.pop_front() is not none }
    expect out.is_empty()
  }

  expect edits >= 200 and outdated >= 200
}
