import proofmarks { Range }
import ./marking { Sheet, change, orders, with_word }
import ./pen { caret, grid, slash, wave, wrapped, zigzag }

test "a whole page is corrected alike, in whatever order it's marked" {
  strokes = [wave(2.0, 5.5, 11.0), slash(15.0), slash(22.5), zigzag(30.0, 33.0)]
  for order in orders(strokes.size) {
    var sheet = Sheet.new(grid("a cat black satdown to day on teh mat"))
    for index in order {
      id = sheet.hold(strokes[index])
      if index == 3 { sheet.markup.set_text(id, "the") }
    }

    expect sheet.markup.apply().text == "a black cat sat down today on the mat"
  }
}

test "a caret's text goes in exactly, or as a word" {
  var sheet = Sheet.new(grid("the cat sat."))
  sheet.hold_with(caret(3.5), "big", as_word: true)
  sheet.hold_with(caret(7.5), "s")
  sheet.hold_with(caret(11.0), "down", as_word: true)
  expect sheet.markup.marks().map(mark => mark.replacement) == [" big", "s", " down"]
  done = sheet.markup.apply()
  expect done.text == "the big cats sat down." and done.cursor == 21
}

test "a word gets a space on each side, but not at a blank, an end or punctuation that leans" {
  expect with_word("(|cat)", "big") == "(big cat)" and with_word("(cat|)", "nap") == "(cat nap)"
  expect with_word("|cat", "a") == "a cat" and with_word("cat|", "nap") == "cat nap"
  expect with_word("the|cat", "big") == "the big cat" and with_word("a,|(b)", "x") == "a, x (b)"
  expect with_word("a|\tb", "x") == "a x\tb" and with_word("a\t|b", "x") == "a\tx b"
  expect with_word("a|\u{200b}b", "x") == "a x\u{200b}b"
  expect with_word("|.NET", "use") == "use .NET"
  expect with_word("said:|\"no\"", "oh") == "said: oh \"no\""
}

test "a direction mark is no blank, and an empty quotation takes a word without a space" {
  expect with_word("one|\u{200e}two", "x") == "one x \u{200e}two"
  expect with_word("one|\u{200e}.", "x") == "one x\u{200e}."
  (open, close) = each(("\"", "\""), ("“", "”"), ("„", "“"), ("(", ")"))
  expect with_word("say {open}|{close} now", "hi") == "say {open}hi{close} now"
  expect with_word("\"|'no'\"", "oh") == "\"oh 'no'\""
}

test "a word on either side of a scribble takes its place" {
  var sheet = Sheet.new(grid("the big cat"))
  _ = sheet.hold(zigzag(4.0, 7.0))
  sheet.hold_with(caret(each(3.5, 7.5)), "small", as_word: true)
  expect sheet.corrected() == "the small cat"

  var quoted = Sheet.new(grid("a \"big\" cat"))
  _ = quoted.hold(zigzag(3.0, 6.0))
  quoted.hold_with(caret(each(3.0, 6.0)), "small", as_word: true)
  expect quoted.corrected() == "a \"small\" cat"
}

test "a scribble's text replaces just its characters, and can be changed or cleared" {
  var sheet = Sheet.new(grid("it  sat  down."))
  id = sheet.hold(zigzag(4.0, 7.0))
  sheet.markup.set_text(id, "lay")
  sheet.markup.set_text(id, "fell ", as_word: each(false, true))
  wanted = change(4, 7, "fell ")
  expect sheet.markup.preview_all().changes == [wanted]
  expect sheet.markup.marks() is [mark]
    and (mark.text, mark.range, mark.replacement) == ("fell ", wanted.range, "fell ")

  sheet.markup.set_text(id, "")
  expect sheet.corrected() == "it down."
  expect sheet.markup.marks() is [mark] and mark.range == Range { start: 3, end: 9 }
}

test "a scribble with text may touch another, but can't overlap one" {
  var sheet = Sheet.new(grid("the very big, cat"))
  (both, big) = (sheet.hold(zigzag(4.0, 12.0)), sheet.hold(zigzag(9.0, 12.0)))
  expect sheet.markup.set_text(each(both, big), "small") fails :overlaps_scribble
  expect sheet.markup.set_text(big, "") succeeds
  _ = sheet.markup.take_back(both)
  sheet.markup.set_text(big, "small")
  expect sheet.draw(zigzag(4.0, 12.0)) == "ink: clash"
  expect sheet.draw(zigzag(12.0, 13.0)) == "held: deletion"
  expect sheet.corrected() == "the very small cat"
}

test "text that would fuse with a neighbor is refused, and the mark stays as it was" {
  var sheet = Sheet.new(grid("cafe now"))
  id = sheet.hold(caret(4.5))
  expect sheet.markup.set_text(id, "\u{301}", as_word: each(false, true)) fails :breaks_character
  expect sheet.markup.marks() is [mark] and mark.text == "" and sheet.corrected() == "cafe now"
  sheet.markup.set_text(id, "s")
  expect sheet.markup.set_text(id, "\u{600}") fails :breaks_character
  expect sheet.corrected() == "cafes now"
}

test "texts that would only fuse with each other are refused in their turn" {
  var sheet = Sheet.new(grid("a b"))
  sheet.hold_with(zigzag(0.0, 1.0), "🇺")
  sheet.hold_with(caret(1.5), "🇸")
  expect sheet.corrected() == "refused: [0]"
}

test "only a scribble or a caret that's held takes text" {
  var sheet = Sheet.new(grid("to day is"))
  id = sheet.hold(each(slash(2.5), slash(4.0), wave(0.0, 2.5, 6.0)))
  expect sheet.markup.set_text(id, "x") fails :takes_no_text
  _ = sheet.markup.take_back(id)
  expect sheet.markup.set_text(id, "x") fails :not_held
}

test "a join and a caret put a hyphen in place of a space" {
  var sheet = Sheet.new(grid("to day is"))
  _ = sheet.hold(slash(2.5))
  sheet.hold_with(caret(2.5), "-")
  expect sheet.draw(caret(2.5)) == "ink: clash"
  expect sheet.markup.apply().text == "to-day is"
}

test "a caret between two scribbles that touch keeps its text, whichever is drawn last" {
  strokes = [zigzag(4.0, 7.0), caret(7.0), zigzag(7.0, 8.0)]
  for order in orders(strokes.size) {
    var sheet = Sheet.new(grid("the big, cat"))
    for index in order { _ = sheet.hold(strokes[index]) }
    sheet.markup.set_text(sheet.ids()[1], "old", as_word: each(false, true))
    expect sheet.corrected() == "the old cat"
  }
}

test "a caret at the start of a wrapped line outlasts the space before it" {
  var sheet = Sheet.new(wrapped("it sat here.", 7))
  _ = sheet.hold(zigzag(0.0, 4.0, 1.15, 1.85))
  sheet.hold_with(caret(0.0, tip: 1.7), "down", as_word: true)
  sheet.hold_with(caret(6.0), "right", as_word: true)
  expect sheet.corrected() == "it sat right down."
}

test "a wave is refused if a caret adds letters to its word, but not punctuation or a sign" {
  (text, wanted) = each(("s", "refused: [0]"), (",", "green red, so"), ("%", "green% red so"))
  var sheet = Sheet.new(grid("red green so"))
  _ = sheet.hold(wave(0.0, 3.5, 9.0))
  sheet.hold_with(caret(9.5), text)
  expect sheet.corrected() == wanted
}
