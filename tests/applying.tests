import proofmarks { Correction, Point, Refused }
import ./marking { Sheet, change, orders }
import ./pen { caret, grid, slash, wave, zigzag }

const sentence = "the big cat sat on the very old mat"

// Returns the text after some strokes, which has to be the same in whatever order they're drawn.
fn corrected(text: Str, strokes: [List<Point>]) -> Text {
  results = orders(strokes.size).map(order => {
    var sheet = Sheet.new(grid(text))
    for index in order { _ = sheet.hold(strokes[index]) }
    sheet.corrected()
  })

  if results.any(result => result != results[0]) { panic("the order mattered") }
  results[0]
}

test "applying gives the new text, a cursor and the changes, as previewed, and empties the markup" {
  var sheet = Sheet.new(grid(sentence))
  sheet.trace(zigzag(4.0, 7.0))
  sheet.now = 600ms
  sheet.trace(zigzag(23.0, 27.0))
  expect sheet.settled(2s) == ["held: deletion", "held: deletion"]

  wanted = Correction {
    text: "the cat sat on the old mat",
    cursor: 19,
    changes: [change(4, 8, ""), change(23, 28, "")],
  }

  expect sheet.markup.preview_all() == wanted and sheet.ids().size == 2
  expect sheet.markup.apply() == wanted and sheet.ids() == []
}

test "a mark that's taken back or dropped isn't applied" {
  var sheet = Sheet.new(grid(sentence))
  big = sheet.hold(zigzag(4.0, 7.0))
  _ = sheet.hold(zigzag(23.0, 27.0))
  _ = sheet.markup.take_back(big)
  expect sheet.corrected() == "the big cat sat on the old mat"

  _ = sheet.markup.set_layout(pen.lowered(sentence))
  _ = sheet.markup.set_layout(grid(sentence))
  expect sheet.markup.apply() == Correction { text: sentence, cursor: none, changes: [] }
}

test "every kind of mark is made, and a caret without text changes nothing" {
  strokes = [wave(2.0, 5.5, 11.0), slash(15.0), slash(22.5), caret(29.5), zigzag(30.0, 33.0)]
  expect corrected("a cat black satdown to day on teh mat", strokes)
    == "a black cat sat down today on mat"
}

test "each deletion is tidied in the text that the later ones leave" {
  expect corrected("it sat down here.", [zigzag(7.0, 11.0), zigzag(12.0, 16.0)]) == "it sat."
  strokes = [zigzag(7.0, 8.0), zigzag(9.0, 10.0), zigzag(13.0, 14.0)]
  expect corrected("a (cat), (dog) ran", strokes) == "a (cat) dog ran"
}

test "changes that touch come out as one" {
  var sheet = Sheet.new(grid("é sat down here. so"))
  for stroke in [zigzag(6.0, 10.0), zigzag(11.0, 15.0)] { _ = sheet.hold(stroke) }
  expect sheet.markup.apply()
    == Correction { text: "é sat. so", cursor: 6, changes: [change(6, 16, "")] }
}

test "scribbles that overlap or touch are one deletion, until one is taken back" {
  var sheet = Sheet.new(grid("the very big cat"))
  both = sheet.hold(zigzag(4.0, 12.0))
  _ = sheet.hold(zigzag(9.0, 12.0))
  expect sheet.corrected() == "the cat"
  _ = sheet.markup.take_back(both)
  expect sheet.corrected() == "the very cat"

  // One at a time, each of these would close up.
  expect corrected("one--two", [zigzag(3.0, 4.0), zigzag(4.0, 5.0)]) == "one two"
  expect corrected("a b c d e", [zigzag(0.0, 7.0), zigzag(2.0, 3.0), zigzag(6.0, 7.0)]) == "e"
}

test "one of two apostrophes or commas closes up in a markup too" {
  second = each(0.0, 1.0)
  expect corrected("don''t", [zigzag(3.0 + second, 4.0 + second)]) == "don't"
  expect corrected("1,,000", [zigzag(1.0 + second, 2.0 + second)]) == "1,000"
  expect corrected("5,$300", [zigzag(2.0, 3.0)]) == "5, 300"
}

test "marks that would fuse characters are named, and all stay held" {
  var sheet = Sheet.new(pen.narrow("🇺ab🇸 so"))
  (a, b) = (sheet.hold(zigzag(1.0, 2.0)), sheet.hold(zigzag(2.0, 3.0)))
  so = sheet.hold(zigzag(5.0, 7.0))
  sheet.trace(caret(4.5))
  expect sheet.markup.preview_all() fails refused and refused == Refused { marks: [a, b] }
  expect sheet.markup.apply() fails refused and refused == Refused { marks: [a, b] }
  expect sheet.ids() == [a, b, so] and sheet.settled(9s) == ["held: insertion_point"]

  for id in [b, so] { _ = sheet.markup.take_back(id) }
  expect sheet.markup.apply().text == "🇺b🇸 so"
}

test "a wave is refused if by its turn it would change an amount, cut a word or fuse two" {
  first_two = wave(0.0, 3.5, 7.0)
  expect corrected("cat 200 or €", [first_two, zigzag(8.0, 10.0)]) == "refused: [0]"
  expect corrected("cat dog-house", [first_two, zigzag(7.0, 8.0)]) == "refused: [0]"
  expect corrected("cat dog-s", [first_two, zigzag(7.0, 8.0)]) == "refused: [0]"
  expect corrected("cat 🙂🙂(x", [wave(0.0, 3.5, 8.0), zigzag(8.0, 9.0)]) == "refused: [0]"
  expect corrected("cat 200 or € cat 200 or €", [
    first_two,
    zigzag(8.0, 10.0),
    wave(13.0, 16.5, 20.0),
    zigzag(21.0, 23.0),
  ]) == "refused: [0, 2]"
}

test "a sign that ends up against a wave's word moves with it" {
  expect corrected("cat dog*# so", [wave(0.0, 3.5, 7.0), zigzag(7.0, 8.0)]) == "dog# cat so"
}

test "applying outdates the strokes that are out, and those before the next layout" {
  var sheet = Sheet.new(grid(sentence))
  _ = sheet.hold(zigzag(4.0, 7.0))
  sheet.trace(zigzag(23.0, 27.0))
  done = sheet.markup.apply()
  expect sheet.settled(2s) == ["ink: outdated"] and sheet.draw(zigzag(0.0, 3.0)) == "ink: outdated"
  expect sheet.markup.set_layout(grid(done.text)).is_empty()
  _ = sheet.hold(zigzag(0.0, 3.0))
  expect sheet.corrected() == "cat sat on the very old mat"
}

test "applying outdates nothing if the text stays the same" {
  var sheet = Sheet.new(grid("bye bye now"))
  _ = sheet.hold(each(caret(3.5), wave(0.0, 3.5, 7.0)))
  sheet.trace(zigzag(8.0, 11.0))
  expect sheet.markup.apply().text == "bye bye now" and sheet.ids() == []
  expect sheet.settled(9s) == ["held: deletion"]
}

test "once applying has changed the text, it's refused until the next layout" {
  var sheet = Sheet.new(grid("the big cat"))
  _ = sheet.hold(zigzag(4.0, 7.0))
  expect sheet.markup.apply().text == "the cat"
  expect sheet.markup.apply() fails refused and refused == Refused { marks: [] }
  expect sheet.markup.preview_all() fails refused
    and refused == Refused { marks: [] }
    and "{refused}" == "the markup has been applied, and no layout has been given since"

  // The caller takes the correction, or turns it down.
  text = each("the cat", "the big cat")
  _ = sheet.markup.set_layout(grid(text))
  unchanged = Correction { text, cursor: none, changes: [] }
  expect sheet.markup.preview_all() == unchanged and sheet.markup.apply() == unchanged
}

test "a markup that changes nothing can be applied twice" {
  var sheet = Sheet.new(grid("bye bye now"))
  if each(false, true) { _ = sheet.hold(wave(0.0, 3.5, 7.0)) }
  for _ in 0..2 { expect sheet.markup.apply().text == "bye bye now" }
}
