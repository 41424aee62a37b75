import proofmarks { Correction, Layout, Point, Range, Rect }
import unicode
import ./marking { Sheet, change, orders, with_prefix }
import ./pen {
  caret, cell, grid, laid_out, narrow, placed, right_to_left, slash, wave, wrapped, zigzag,
}

// The highlight of a place.
fn edge(column: F64, row: F64 = 0.0) -> List<Rect> { [cell(column, row, width: 0.0)] }

fn highlights_with_prefix(shown: Layout, points: [Point]) -> List<Rect> {
  var sheet = Sheet.new(shown)
  sheet.hold_with_prefix(points, "x")
  sheet.markup.marks()[0].highlights
}

test "a prefix goes at the start of the next word, and exact text at the end of the last" {
  var sheet = Sheet.new(grid("so happy now"))
  id = sheet.hold(caret(each(2.1, 2.5, 2.9)))
  sheet.markup.set_text(id, "un")
  expect sheet.corrected() == "soun happy now"
  sheet.markup.set_prefix(id, "un")
  expect sheet.markup.apply()
    == Correction { text: "so unhappy now", cursor: 5, changes: [change(3, 3, "un")] }
}

test "a prefix's preview and highlight move back when it's cleared, or given in another way" {
  var sheet = Sheet.new(grid("so happy now"))
  id = sheet.hold(caret(2.5))
  sheet.markup.set_prefix(id, "un")
  expect sheet.markup.marks() is [mark]
    and (mark.text, mark.as_prefix, mark.as_word) == ("un", true, false)
    and (mark.range, mark.replacement) == (Range { start: 3, end: 3 }, "un")
    and mark.highlights == edge(3.0)

  way = each(0..4)
  match way {
    0 => sheet.markup.set_text(id, "")
    1 => sheet.markup.set_prefix(id, "")
    else => sheet.markup.set_text(id, "un", as_word: way == 3)
  }

  expect sheet.markup.marks() is [mark]
    and not mark.as_prefix
    and mark.range == Range { start: 2, end: 2 }
    and mark.highlights == edge(2.0)
  expect sheet.corrected()
    == ["so happy now", "so happy now", "soun happy now", "so un happy now"][way]
}

test "a prefix's highlight is where the next word starts, on any line and in either direction" {
  expect highlights_with_prefix(grid("see  (big) cat"), caret(3.5)) == edge(5.0)
  expect highlights_with_prefix(right_to_left("אבג 5 דה"), caret(4.5)) == edge(4.0)
  expect highlights_with_prefix(wrapped("one two {each("three", "3")}", 8), caret(7.0))
    == edge(0.0, row: 1.0)

  // The end of this line runs from right to left, but the b is still reached from the left.
  mixed = placed("a bא", [(1.0, 1.0), (2.0, 1.0), (3.0, 1.0), (0.0, 1.0)])
  expect highlights_with_prefix(mixed, caret(2.5)) == edge(3.0)
}

test "a prefix's highlight is on the right of a wrapped line that runs from right to left" {
  (first, rest) = each(("ב", ""), ("ב", "ג"), ("5", "ג"))
  cells: List<Rect?> = [cell(4.0, 0.0), none, cell(4.0, 1.0), cell(3.0, 1.0)]
  shown = laid_out("א {first}{rest}", index => cells[index])
  expect highlights_with_prefix(shown, caret(4.0)) == edge(5.0, row: 1.0)
}

test "a prefix's highlight stays at the caret if the prefix does, or if the next word is hidden" {
  expect highlights_with_prefix(grid(each("two \nthree", "two\tthree", "twofold")), caret(3.0))
    == edge(3.0)

  var sheet = Sheet.new(laid_out("a cat", index => if index == 0 { cell(0.0, 0.0) } else { none }))
  sheet.hold_with_prefix(caret(1.0), "bob")
  expect sheet.markup.marks()[0].highlights == edge(1.0) and sheet.corrected() == "a bobcat"
}

test "a second caret in the same gap is a clash, with the prefix or without" {
  var sheet = Sheet.new(grid("so happy now"))
  sheet.hold_with_prefix(caret(2.5), each("un", ""))
  expect sheet.draw(caret(each(2.1, 2.5, 2.9))) == "ink: clash"
}

test "a prefix opens a quotation or gives an amount its sign" {
  for order in orders(2) {
    var sheet = Sheet.new(grid("he said yes to it"))
    for index in order {
      if index == 0 {
        sheet.hold_with_prefix(caret(7.5), "\"")
      } else {
        sheet.hold_with(caret(11.5), "\"")
      }
    }

    expect sheet.corrected() == "he said \"yes\" to it"
  }

  expect with_prefix("it costs| 50 now", "$") == "it costs $50 now"
}

test "a prefix passes over every space, and goes in just as it's given" {
  expect with_prefix("see|  (big) cat", "*") == "see  *(big) cat"
  expect with_prefix("so| , yes", "x") == "so x, yes" and with_prefix("a| b", " x ") == "a  x b"
  expect with_prefix("é|\u{a0}\u{3000}猫", "子") == "é\u{a0}\u{3000}子猫"
}

test "a prefix stays at the caret if no spaces lead from there to more of the line" {
  expect with_prefix("tomor|ow", "r") == "tomorrow" and with_prefix("|happy", "un") == "unhappy"
  rest = each("", "  ", "\tb", " \tb", "\t b", "\nb", " \n b", " \r\nb", " \u{2028}b")
  expect with_prefix("a|{rest}", "(") == "a({rest}"
}

test "nothing invisible parts a prefix from its word, or hides a space or a line break from it" {
  gap = each(" \u{200e}", "\u{200e} ", " \u{2060} ", "\u{200b}")
  expect with_prefix("so|{gap}happy", "un") == "so{gap}unhappy"
  expect with_prefix("so|{gap}\nhappy", "un") == "soun{gap}\nhappy"
  expect with_prefix("so|\u{200e}happy", "un") == "soun\u{200e}happy"
}

test "a prefix passes over the space where a line wraps, but not over a line break" {
  var sheet = Sheet.new(wrapped("one two three four", 8))
  sheet.hold_with_prefix(each(caret(7.0), caret(0.0, tip: 1.7)), "(")
  expect sheet.markup.apply()
    == Correction { text: "one two (three four", cursor: 9, changes: [change(8, 8, "(")] }

  var broken = Sheet.new(grid("one two \nthree four"))
  broken.hold_with_prefix(caret(7.0), "(")
  expect broken.corrected() == "one two( \nthree four"
}

test "a prefix at the end of a wrapped line goes before the text at the start of the next" {
  var sheet = Sheet.new(wrapped("one two three four", 8))
  (second, first) = (sheet.hold(caret(0.0, tip: 1.7)), sheet.hold(caret(7.0)))
  sheet.markup.set_prefix(first, "(")
  expect sheet.ids() == [first, second]
  sheet.markup.set_prefix(second, "[")
  expect sheet.corrected() == "one two ([three four"
  sheet.markup.set_text(second, "or", as_word: true)
  expect sheet.corrected() == "one two (or three four"
}

test "a prefix goes with a scribble on either side of it" {
  var before = Sheet.new(grid("a big cat"))
  _ = before.hold(zigzag(2.0, 5.0))
  before.hold_with_prefix(caret(5.5), "bob")
  expect before.corrected() == "a bobcat"

  (text, wanted) =
    each(("happy", "so unhappy now"), (" happy", "so  unhappy now"), ("", "so unnow"))
  var after = Sheet.new(grid("so sad now"))
  after.hold_with(zigzag(3.0, 6.0), text)
  after.hold_with_prefix(caret(2.5), "un")
  expect after.corrected() == wanted
}

test "a prefix passes over the spaces that a later mark leaves, and they aren't listed as changed" {
  var sheet = Sheet.new(grid("so, happy"))
  _ = sheet.hold(zigzag(2.0, 3.0))
  sheet.hold_with_prefix(caret(2.0), "un")
  expect sheet.markup.apply()
    == Correction { text: "so unhappy", cursor: 5, changes: [change(2, 3, ""), change(4, 4, "un")] }

  var dashed = Sheet.new(grid("so—happy"))
  _ = dashed.hold(zigzag(2.0, 3.0))
  dashed.hold_with_prefix(caret(2.0), "un")
  expect dashed.corrected() == "so unhappy"
}

test "a prefix stays at the caret if a join has taken its spaces" {
  var sheet = Sheet.new(grid("so sad."))
  _ = sheet.hold(slash(2.5))
  sheet.hold_with_prefix(caret(2.5), "un")
  expect sheet.corrected() == "sounsad."
}

test "a prefix is refused if a deletion has tidied away its spaces, but a word isn't" {
  stop = each(".", "")
  var sheet = Sheet.new(grid("so sad{stop}"))
  (id, sad) = (sheet.hold(caret(2.5)), sheet.hold(zigzag(3.0, 6.0)))
  sheet.markup.set_prefix(id, "un")
  expect sheet.markup.apply() fails refused and refused.marks == [id] and sheet.ids() == [id, sad]
  sheet.markup.set_text(id, "happy", as_word: true)
  expect sheet.corrected() == "so happy{stop}"
}

// The caret is at the end of the first word or, where the line wraps, at the start of the next.
test "whatever is scribbled out after a prefix, it's refused or stays apart from the word before" {
  gap = each(" ", "  ", "\u{a0}", "\u{200e} ", " \u{200e}", "\u{200b}")
  (is_wrapped, is_on_next_line) = each((false, false), (true, false), (true, true))
  width = 2 + unicode.grapheme_count(gap)
  (column, row) = if is_wrapped { (0.0, 1.0) } else { (F64(width), 0.0) }
  for rest in [
    "",
    ".",
    ", no",
    " ",
    " ,",
    " cat",
    " cat.",
    "-cat",
    ")",
    "\tx",
    " \nx",
    " \u{200e}",
  ] {
    for scribbles in [1, 2] {
      text = "so{gap}sad{rest}"
      var sheet = Sheet.new(if is_wrapped { wrapped(text, width) } else { narrow(text) })
      _ = sheet.hold(zigzag(column, column + 3.0, row + 0.15, row + 0.85))
      if scribbles == 2 {
        _ = sheet.draw(zigzag(column + 4.0, column + 7.0, row + 0.15, row + 0.85))
      }

      plain = sheet.corrected()
      sheet.hold_with_prefix(if is_on_next_line { caret(0.0, tip: 1.7) } else { caret(2.0) }, "un")
      done = sheet.corrected()
      seen = done.replace("\u{200e}", "")
      if done == "refused: [0]" {
        expect (text, plain.contains(" cat") or plain.contains("-cat")) == (text, false)
      } else {
        expect (text, seen.starts_with("soun"), done.replace("un", "")) == (text, false, plain)
      }
    }
  }
}

test "a prefix that no space parted from a word isn't refused, whatever is deleted after it" {
  (text, column, end, wanted) =
    each(("so, sad.", 2.0, 7.0, "soun."), ("  sad", 2.0, 5.0, "un"), ("a\t sad", 3.0, 6.0, "a\tun"))
  var sheet = Sheet.new(grid(text))
  _ = sheet.hold(zigzag(column, end))
  sheet.hold_with_prefix(caret(column), "un")
  expect sheet.corrected() == wanted
}

test "a prefix goes on to the next word if a deletion leaves it a space" {
  var sheet = Sheet.new(grid("so very happy"))
  _ = sheet.hold(zigzag(3.0, 7.0))
  sheet.hold_with_prefix(caret(2.5), "un")
  expect sheet.corrected() == "so unhappy"
}

test "a prefix after a wave stays where its preview is, and one before it refuses the wave" {
  (column, wanted) = each((2.5, "refused: [1]"), (9.5, "it 50 now $so"))
  var sheet = Sheet.new(grid("it now 50 so"))
  _ = sheet.hold(wave(3.0, 6.5, 9.0))
  sheet.hold_with_prefix(caret(column), "$")
  expect sheet.corrected() == wanted
}

test "a scribble's text is never a prefix, and other marks take none" {
  var sheet = Sheet.new(grid("so sad now"))
  id = sheet.hold(zigzag(3.0, 6.0))
  sheet.markup.set_prefix(id, "glad")
  expect sheet.markup.marks() is [mark] and not mark.as_prefix
  expect sheet.markup.preview_all().changes == [change(3, 6, "glad")]

  expect sheet.markup.set_prefix(sheet.hold(slash(8.0)), "x") fails :takes_no_text
  _ = sheet.markup.take_back(id)
  expect sheet.markup.set_prefix(id, "x") fails :not_held
}

test "a prefix is refused if it would fuse where it lands, whatever it would do at the caret" {
  var sheet = Sheet.new(narrow("a 🇸"))
  id = sheet.hold(caret(1.5))
  sheet.markup.set_text(id, "🇺")
  expect sheet.markup.set_prefix(id, each("🇺", "\u{301}")) fails :breaks_character
  expect sheet.markup.marks() is [mark] and not mark.as_prefix and sheet.corrected() == "a🇺 🇸"
  expect with_prefix("🇺| a", "🇸") == "🇺 🇸a"

  var later = Sheet.new(grid("a b"))
  later.hold_with(zigzag(2.0, 3.0), "🇸")
  later.hold_with_prefix(caret(1.5), "🇺")
  expect later.corrected() == "refused: [0]"
}
