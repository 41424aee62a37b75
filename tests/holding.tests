import proofmarks { Kind, Markup, Point, Range }
import random
import ./marking { Sheet, orders }
import ./pen { at, caret, grid, oval, slash, through, wave, zigzag }

const sentence = "the big cat sat on the very old mat"

test "two quick scribbles are both held, each after its own pause" {
  var sheet = Sheet.new(grid(sentence))
  sheet.trace(zigzag(4.0, 7.0))
  expect sheet.markup.preview()?.kind == :deletion and sheet.markup.time_to_next(300ms) == 450ms
  expect sheet.settled(600ms) == []
  sheet.trace(zigzag(23.0, 27.0))
  expect sheet.settled(749ms) == [] and sheet.settled(750ms) == ["held: deletion"]
  expect sheet.settled(1349ms) == [] and sheet.settled(1350ms) == ["held: deletion"]
  expect sheet.markup.marks().map(mark => mark.range)
    == [Range { start: 4, end: 8 }, Range { start: 23, end: 28 }]
}

test "marks are listed in the text's order, with their strokes and previews, and a loop selects" {
  shown = grid("a cat black satdown to day on teh mat")
  strokes = [wave(2.0, 5.5, 11.0), slash(15.0), slash(22.5), caret(29.5), zigzag(30.0, 33.0)]
  for order in orders(strokes.size) {
    var sheet = Sheet.new(shown)
    for index in order { _ = sheet.hold(strokes[index]) }
    expect sheet.draw(oval(33.5, 37.5)) == "selected: mat"
    listed = sheet.markup.marks()
    expect listed.map(mark => mark.kind) == [Kind.swap, :split, :join, :insertion_point, :deletion]
    for index, mark in listed {
      :mark(alone) = proofmarks.read_stroke(shown, strokes[index]) else panic("no mark")
      expect mark.points == strokes[index] and mark.highlights == alone.highlights
      expect mark.range == alone.range and mark.replacement == alone.replacement
    }
  }
}

test "handwriting, a miss and an interrupted stroke are ink, and aren't held" {
  var sheet = Sheet.new(grid(sentence))
  sheet.trace(caret(3.5))
  sheet.now = 600ms
  sheet.trace(through([at(3.1, 1.0), at(3.9, 1.0)]))
  expect sheet.settled(2s) == ["ink: handwriting", "ink: handwriting"]
  expect sheet.settle(zigzag(40.0, 44.0)) is :ink(points, :off_text)
    and points == zigzag(40.0, 44.0)
  sheet.markup.pen_down(at(4.0, 0.5), 3s)
  sheet.markup.pen_cancel()
  expect sheet.settled(4s) == ["ink: interrupted"] and sheet.ids() == []
}

test "any mark can be taken back, once, and its identity isn't used again" {
  var sheet = Sheet.new(grid(sentence))
  (big, very) = (sheet.hold(zigzag(4.0, 7.0)), sheet.hold(zigzag(23.0, 27.0)))
  expect sheet.markup.take_back(big)?.points == zigzag(4.0, 7.0)
  again = sheet.hold(zigzag(4.0, 7.0))
  expect sheet.markup.take_back(big) is none and sheet.ids() == [again, very]
}

test "a new layout drops every held mark for good, and the same one drops none" {
  var sheet = Sheet.new(grid(sentence))
  (very, big) = (sheet.hold(zigzag(23.0, 27.0)), sheet.hold(zigzag(4.0, 7.0)))
  expect sheet.markup.set_layout(grid(sentence)).is_empty() and sheet.ids() == [big, very]

  sheet.trace(zigzag(8.0, 11.0))
  dropped = sheet.markup.set_layout(each(pen.lowered(sentence), grid("so " + sentence)))
  expect dropped is [:ink(first, :outdated), :ink(second, :outdated)]
    and first == zigzag(23.0, 27.0)
    and second == zigzag(4.0, 7.0)

  expect sheet.markup.set_layout(grid(sentence)).is_empty()
  expect sheet.settled(9s) == ["ink: outdated"] and sheet.ids() == []
  _ = sheet.hold(zigzag(4.0, 7.0))
  expect sheet.markup.take_back(big) is none and sheet.markup.take_back(very) is none
}

// Returns a stroke for a random place in the first 30 columns.
fn any_mark(edit rng: random.Rng) -> List<Point> {
  from = F64(rng.below(30))
  match rng.below(4) {
    0 => zigzag(from, from + 3.0)
    1 => oval(from, from + 3.0)
    2 => caret(from)
    else => slash(from)
  }
}

// The pen, the editor and a timer all act on one Markup, in any order.
test "each stroke comes back once, and is only held or applied on the layout that it was drawn on" {
  var applied = 0, outdated = 0, dropped = 0, repeated = 0
  for seed in 0..300 {
    var rng = random.new(seed), now = 0s
    var text: Text = sentence, shown = copy text, changes = 0
    var markup = Markup.new(grid(shown)), holding = List<List<Point>>()

    // Each stroke that's out, with the count of changes when it began. That's none if the screen
    // was already behind the text.
    var out = Deque<(List<Point>, Int?)>()
    for _ in 0..100 {
      now += Duration.from_ms(rng.below(400))
      match rng.below(20) {
        0..=3 => {
          stroke = any_mark(edit rng)
          markup.pen_down(stroke[0], now)
          for point in stroke[1..] { markup.pen_move(point) }
          out.push_back((stroke, if shown == text { changes } else { none }))
        }
        4..=9 => markup.pen_up(now)
        10 => {
          if rng.chance(0.3) { text = "so " + text }
          inked = markup.set_layout(grid(text)).map(outcome => {
            :ink(points, :outdated) = outcome else panic("not outdated ink")
            points
          })

          if text != shown { changes += 1 }
          expect inked == if text == shown { [] } else { holding.take() }
          dropped += inked.size
          shown = text
        }
        11 if text != shown => {
          expect markup.preview_all() fails refused and refused.marks.is_empty()
          expect markup.apply() fails refused and refused.marks.is_empty()
          repeated += 1
        }
        11 => {
          preview = markup.preview_all()
          expect markup.apply() == preview
          applied += holding.take().size
          if preview.text != shown {
            text = preview.text
            changes += 1
          }
        }
        else => {
          outcome = markup.poll(now) else continue
          (stroke, began) = out.pop_front() else panic("an outcome without a stroke")
          match outcome {
            :ink(points, reason) => {
              expect points == stroke and (reason is not :outdated or began != changes)
              if reason is :outdated { outdated += 1 }
            }
            :selected(done) => expect began == changes and done.text == text
            :held(mark) => {
              expect began == changes and mark.points == stroke
              holding.push(stroke)
            }
          }
        }
      }

      listed = markup.marks().map(mark => mark.points)
      expect listed.size == holding.size and holding.all(points => listed.has(points))
    }

    markup.pen_cancel()
    while markup.poll(now + 1s) is not none { expect out.pop_front() is not none }
    expect out.is_empty()
  }

  expect applied >= 200 and outdated >= 200 and dropped >= 100 and repeated >= 50
}
