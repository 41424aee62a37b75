import proofmarks { Layout, Proofreader }
import random
import ./pen { at, begin, caret, draw, grid, oval, slash, through, zigzag }

const sentence = "the big cat sat on the old mat"

fn settled(edit reader: Proofreader, now: Duration) -> List<Text> {
  var outcomes = List<Text>()
  while reader.poll(now) is some(outcome) {
    outcomes.push(match outcome {
      :edited(done) => "{done.kind.name}: {done.text}"
      :ink(_, reason) => "ink: {reason.name}"
    })
  }

  outcomes
}

test "a mark is previewed as it's drawn, and applied after a pause" {
  var reader = Proofreader.new(grid(sentence))
  begin(edit reader, zigzag(4.0, 7.0), 0s)
  expect reader.preview()?.kind == :deletion and reader.time_to_next(100ms) is none

  reader.pen_up(200ms)
  expect reader.preview()?.kind == :deletion and reader.time_to_next(300ms) == 400ms
  expect settled(edit reader, 699ms) == []
  expect settled(edit reader, 700ms) == ["deletion: the cat sat on the old mat"]
  expect reader.preview() is none and reader.time_to_next(700ms) is none
}

test "the caller chooses the pause" {
  var reader = Proofreader.new(grid("the cat"), pause: 0s)
  draw(edit reader, zigzag(0.0, 3.0), 0s)
  expect settled(edit reader, 200ms) == ["deletion: cat"]
}

test "ink comes back at once, as it was drawn" {
  var reader = Proofreader.new(grid(sentence))
  draw(edit reader, zigzag(40.0, 44.0), 0s)
  expect reader.preview() is none
  expect reader.poll(200ms) is some(:ink(points, :off_text)) and points == zigzag(40.0, 44.0)
}

test "a caret that gets a crossbar is an A" {
  var reader = Proofreader.new(grid(sentence))
  draw(edit reader, caret(3.5), 0s)
  begin(edit reader, through([at(3.1, 1.0), at(3.9, 1.0)]), 600ms)
  expect settled(edit reader, 750ms) == ["ink: handwriting"]
  reader.pen_up(800ms)
  expect settled(edit reader, 2s) == ["ink: handwriting"]
}

test "a slash that gets a crossbar is a T, even if something touches the page in between" {
  var reader = Proofreader.new(grid(sentence))
  draw(edit reader, slash(5.0), 0s)
  reader.pen_down(at(20.0, 5.0), 250ms)
  if each(true, false) { reader.pen_up(260ms) } else { reader.pen_cancel() }
  draw(edit reader, through([at(4.0, -0.1), at(6.0, -0.1)]), 300ms)
  expect settled(edit reader, 2s)[0] == "ink: handwriting"
}

test "a loop that comes straight after a letter is an O, until the pen has paused" {
  var reader = Proofreader.new(grid(sentence))
  draw(edit reader, oval(1.0, 3.0, turns: 0.7), 0s)
  expect settled(edit reader, 200ms) == ["ink: handwriting"]
  draw(edit reader, oval(3.5, 7.5), 400ms)
  expect settled(edit reader, 1100ms) == ["ink: handwriting"]
  draw(edit reader, oval(3.5, 7.5), 1100ms)
  expect settled(edit reader, 2s) == ["selection: {sentence}"]
}

test "quick marks that are far apart are separate" {
  var reader = Proofreader.new(grid(sentence))
  draw(edit reader, oval(3.5, 7.5), 0s)
  draw(edit reader, zigzag(23.0, 26.0), 300ms)
  expect settled(edit reader, 1s)
    == ["selection: {sentence}", "deletion: the big cat sat on the mat"]
}

test "a second stroke is writing if it starts within one and a half line heights, in any direction" {
  (across, down) = each((1.0, 0.0), (-1.0, 0.0), (0.0, 1.0), (0.0, -1.0))
  (lines, wanted) = each((1.45, "ink: handwriting"), (1.55, "selection: {sentence}"))
  var reader = Proofreader.new(grid(sentence))
  draw(edit reader, oval(3.5, 7.5, 0.0, 1.0), 0s)
  reader.pen_down(at(5.5 + across * (2.0 + 2.0 * lines), 0.5 + down * (0.5 + lines)), 300ms)
  expect settled(edit reader, 1s) == [wanted]
}

test "a second stroke is writing until the very end of the pause" {
  (start, wanted) = each((699ms, "ink: handwriting"), (700ms, "selection: {sentence}"))
  var reader = Proofreader.new(grid(sentence))
  draw(edit reader, oval(3.5, 7.5), 0s)
  reader.pen_down(at(5.0, 0.5), start)
  expect settled(edit reader, 1s) == [wanted]
}

test "an edit of the text outdates the stroke under the pen, even if it's turned down" {
  var reader = Proofreader.new(grid(sentence))
  draw(edit reader, zigzag(4.0, 7.0), 0s)
  begin(edit reader, zigzag(23.0, 26.0), 300ms)
  expect settled(edit reader, 700ms) == ["deletion: the cat sat on the old mat"]
  reader.set_layout(grid(sentence))
  reader.pen_up(800ms)
  expect settled(edit reader, 2s) == ["ink: outdated"]
}

test "an edit of the text outdates the marks that are waiting behind it" {
  var reader = Proofreader.new(grid(sentence))
  draw(edit reader, zigzag(4.0, 7.0), 0s)
  draw(edit reader, zigzag(23.0, 26.0), 300ms)
  expect settled(edit reader, 1s) == ["deletion: the cat sat on the old mat", "ink: outdated"]
}

test "after an edit, marks wait for the new layout" {
  var reader = Proofreader.new(grid("a big old cat"))
  draw(edit reader, zigzag(2.0, 5.0), 0s)
  expect settled(edit reader, 1s) == ["deletion: a old cat"]

  begin(edit reader, zigzag(6.0, 9.0), 2s)
  reader.set_layout(grid("a old cat"))
  reader.pen_up(3s)
  expect settled(edit reader, 4s) == ["ink: outdated"]

  draw(edit reader, zigzag(2.0, 5.0), 5s)
  expect settled(edit reader, 6s) == ["deletion: a cat"]
}

test "a new layout outdates a mark, even if the old one comes back" {
  is_pen_down = each(true, false)
  var reader = Proofreader.new(grid(sentence))
  begin(edit reader, zigzag(4.0, 7.0), 0s)
  if not is_pen_down { reader.pen_up(200ms) }
  reader.set_layout(each(grid("so " + sentence), Layout.monospace(sentence, 11.0, 20.0)))
  if each(true, false) { reader.set_layout(grid(sentence)) }
  reader.pen_up(300ms)
  expect reader.preview() is none and settled(edit reader, 1s) == ["ink: outdated"]
}

test "laying out the same text in the same places outdates nothing" {
  var reader = Proofreader.new(grid("the cat"))
  draw(edit reader, zigzag(0.0, 3.0), 0s)
  reader.set_layout(grid("the cat"))
  expect settled(edit reader, 1s) == ["deletion: cat"]
}

test "a stroke that never ends is ink, and a hovering pen is ignored" {
  var reader = Proofreader.new(grid(sentence))
  reader.pen_move(at(1.0, 0.5))
  reader.pen_up(0s)
  begin(edit reader, zigzag(4.0, 7.0), 1s)
  begin(edit reader, zigzag(4.0, 7.0), 2s)
  reader.pen_cancel()
  expect settled(edit reader, 3s) == ["ink: interrupted", "ink: interrupted"]
}

// A loop around one of four words, which are too far apart for a stroke to continue another's.
data Looped { word: Int, start: Duration, is_canceled: Bool }

fn continues(later: Looped, earlier: Looped) -> Bool {
  later.word == earlier.word and not earlier.is_canceled and later.start < earlier.start + 1200ms
}

test "among any strokes, a mark is writing just when it and another are close in place and time" {
  var rng = random.new(8), marks = 0
  for _ in 0..500 {
    var reader = Proofreader.new(grid("cat       ".repeat(4)), pause: 1s)
    var strokes = List<Looped>(), outcomes = List<Text>(), now = 0s
    for _ in 0..8 {
      stroke = Looped { word: rng.below(4), start: now, is_canceled: rng.chance(0.2) }
      begin(edit reader, oval(10.0 * F64(stroke.word) - 0.5, 10.0 * F64(stroke.word) + 3.5), now)
      if stroke.is_canceled { reader.pen_cancel() } else { reader.pen_up(now + 200ms) }
      strokes.push(stroke)
      now += 100ms * rng.between(2, 8)
      if rng.chance(0.5) { outcomes += settled(edit reader, now) }
    }

    outcomes += settled(edit reader, now + 1s)
    for index, stroke in strokes {
      is_writing = strokes[..index].any(earlier => continues(stroke, earlier))
        or strokes[index + 1..].any(later => continues(later, stroke))
      if stroke.is_canceled {
        expect outcomes[index] == "ink: interrupted"
      } else if is_writing {
        expect outcomes[index] == "ink: handwriting"
      } else {
        expect outcomes[index].starts_with("selection")
        marks += 1
      }
    }
  }

  expect marks >= 1000
}
