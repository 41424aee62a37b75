import proofmarks { Kind, Point, Range }
import ./marking { Sheet, orders }
import ./pen { at, caret, grid, oval, slash, through, wave, zigzag }

const sentence = "the big cat sat on the very old mat"

test "two quick scribbles are both held, each after its own pause" {
  var sheet = Sheet.new(grid(sentence))
  sheet.trace(zigzag(4.0, 7.0))
  expect sheet.markup.preview()?.kind == :deletion and sheet.markup.time_to_next(300ms) == 450ms
  expect sheet.settled(600ms) == []
  sheet.trace(zigzag(23.0, 27.0))
  expect sheet.settled(749ms) == [] and sheet.settled(750ms) == ["held: deletion"]
  expect sheet.settled(1349ms) == [] and sheet.settled(1350ms) == ["held: deletion"]
  expect sheet.markup.marks().map(mark => mark.range)
    == [Range { start: 4, end: 8 }, Range { start: 23, end: 28 }]
}

test "marks are listed in the text's order, with their strokes and previews, and a loop selects" {
  shown = grid("a cat black satdown to day on teh mat")
  strokes = [wave(2.0, 5.5, 11.0), slash(15.0), slash(22.5), caret(29.5), zigzag(30.0, 33.0)]
  for order in orders(strokes.size) {
    var sheet = Sheet.new(shown)
    for index in order { _ = sheet.hold(strokes[index]) }
    expect sheet.draw(oval(33.5, 37.5)) == "selected: mat"
    listed = sheet.markup.marks()
    expect listed.map(mark => mark.kind) == [Kind.swap, :split, :join, :insertion_point, :deletion]
    for index, mark in listed {
      :mark(alone) = proofmarks.read_stroke(shown, strokes[index]) else panic("no mark")
      expect mark.points == strokes[index] and mark.highlights == alone.highlights
      expect mark.range == alone.range and mark.replacement == alone.replacement
    }
  }
}

test "handwriting, a miss and an interrupted stroke are ink, and aren't held" {
  var sheet = Sheet.new(grid(sentence))
  sheet.trace(caret(3.5))
  sheet.now = 600ms
  sheet.trace(through([at(3.1, 1.0), at(3.9, 1.0)]))
  expect sheet.settled(2s) == ["ink: handwriting", "ink: handwriting"]
  expect sheet.settle(zigzag(40.0, 44.0)) is :ink(points, :off_text)
    and points == zigzag(40.0, 44.0)
  sheet.markup.pen_down(at(4.0, 0.5), 3s)
  sheet.markup.pen_cancel()
  expect sheet.settled(4s) == ["ink: interrupted"] and sheet.ids() == []
}

test "any mark can be taken back, once, and its identity isn't used again" {
  var sheet = Sheet.new(grid(sentence))
  (big, very) = (sheet.hold(zigzag(4.0, 7.0)), sheet.hold(zigzag(23.0, 27.0)))
  expect sheet.markup.take_back(big)?.points == zigzag(4.0, 7.0)
  again = sheet.hold(zigzag(4.0, 7.0))
  expect sheet.markup.take_back(big) is none and sheet.ids() == [again, very]
}

test "a new layout drops every held mark for good, and the same one drops none" {
  var sheet = Sheet.new(grid(sentence))
  (very, big) = (sheet.hold(zigzag(23.0, 27.0)), sheet.hold(zigzag(4.0, 7.0)))
  expect sheet.markup.set_layout(grid(sentence)).is_empty() and sheet.ids() == [big, very]

  sheet.trace(zigzag(8.0, 11.0))
  dropped = sheet.markup.set_layout(each(pen.lowered(sentence), grid("so " + sentence)))
  expect dropped is [:ink(first, :outdated), :ink(second, :outdated)]
    and first == zigzag(23.0, 27.0)
    and second == zigzag(4.0, 7.0)

  expect sheet.markup.set_layout(grid(sentence)).is_empty()
  expect sheet.settled(9s) == ["ink: outdated"] and sheet.ids() == []
  _ = sheet.hold(zigzag(4.0, 7.0))
  expect sheet.markup.take_back(big) is none and sheet.markup.take_back(very) is none
}
