import proofmarks { Correction, Range, Replacement }
import unicode
import ./marking { Sheet, orders }
import ./pen { caret, grid, narrow, slash, wave, wrapped, zigzag }

// Returns the text after a caret at the bar, which isn't part of it, is given a prefix.
fn with_prefix(pattern: Str, prefix: Str) -> Text {
  var sheet = Sheet.new(narrow(pattern.replace("|", "")))
  sheet.hold_with_prefix(caret(F64(unicode.grapheme_count(pattern.cut('|').0))), prefix)
  sheet.corrected()
}

fn change(start: Size, end: Size, replacement: Str) -> Replacement {
  Replacement { range: Range { start, end }, replacement }
}

test "a prefix goes at the start of the next word, and exact text at the end of the last" {
  var sheet = Sheet.new(grid("so happy now"))
  id = sheet.hold(caret(each(2.1, 2.5, 2.9)))
  sheet.markup.set_text(id, "un")
  expect sheet.corrected() == "soun happy now"
  sheet.markup.set_prefix(id, "un")
  expect sheet.markup.apply()
    == Correction { text: "so unhappy now", cursor: 5, changes: [change(3, 3, "un")] }
}

test "a prefix's preview moves back when its text is cleared, or given in another way" {
  var sheet = Sheet.new(grid("so happy now"))
  id = sheet.hold(caret(2.5))
  sheet.markup.set_prefix(id, "un")
  expect sheet.markup.marks() is [mark]
    and (mark.text, mark.as_prefix, mark.as_word) == ("un", true, false)
    and (mark.range, mark.replacement) == (Range { start: 3, end: 3 }, "un")

  way = each(0..4)
  match way {
    0 => sheet.markup.set_text(id, "")
    1 => sheet.markup.set_prefix(id, "")
    else => sheet.markup.set_text(id, "un", as_word: way == 3)
  }

  expect sheet.markup.marks() is [mark]
    and not mark.as_prefix
    and mark.range == Range { start: 2, end: 2 }
  expect sheet.corrected()
    == ["so happy now", "so happy now", "soun happy now", "so un happy now"][way]
}

test "a second caret in the same gap is a clash, with the prefix or without" {
  var sheet = Sheet.new(grid("so happy now"))
  sheet.hold_with_prefix(caret(2.5), each("un", ""))
  expect sheet.draw(caret(each(2.1, 2.5, 2.9))) == "ink: clash"
}

test "a prefix opens a quotation or gives an amount its sign" {
  for order in orders(2) {
    var sheet = Sheet.new(grid("he said yes to it"))
    for index in order {
      if index == 0 {
        sheet.hold_with_prefix(caret(7.5), "\"")
      } else {
        sheet.hold_with(caret(11.5), "\"")
      }
    }

    expect sheet.corrected() == "he said \"yes\" to it"
  }

  expect with_prefix("it costs| 50 now", "$") == "it costs $50 now"
}

test "a prefix passes over every space, and goes in just as it's given" {
  expect with_prefix("see|  (big) cat", "*") == "see  *(big) cat"
  expect with_prefix("so| , yes", "x") == "so x, yes" and with_prefix("a| b", " x ") == "a  x b"
  expect with_prefix("é|\u{a0}\u{3000}猫", "子") == "é\u{a0}\u{3000}子猫"
}

test "a prefix stays at the caret if no spaces lead from there to more of the line" {
  expect with_prefix("tomor|ow", "r") == "tomorrow" and with_prefix("|happy", "un") == "unhappy"
  rest = each("", "  ", "\tb", " \tb", "\t b", "\nb", " \n b", " \r\nb", " \u{2028}b")
  expect with_prefix("a|{rest}", "(") == "a({rest}"
}

test "nothing invisible parts a prefix from its word, or hides a space or a line break from it" {
  gap = each(" \u{200e}", "\u{200e} ", " \u{2060} ", "\u{200b}")
  expect with_prefix("so|{gap}happy", "un") == "so{gap}unhappy"
  expect with_prefix("so|{gap}\nhappy", "un") == "soun{gap}\nhappy"
  expect with_prefix("so|\u{200e}happy", "un") == "soun\u{200e}happy"
}

test "a prefix passes over the space where a line wraps, but not over a line break" {
  var sheet = Sheet.new(wrapped("one two three four", 8))
  sheet.hold_with_prefix(each(caret(7.0), caret(0.0, tip: 1.7)), "(")
  expect sheet.markup.apply()
    == Correction { text: "one two (three four", cursor: 9, changes: [change(8, 8, "(")] }

  var broken = Sheet.new(grid("one two \nthree four"))
  broken.hold_with_prefix(caret(7.0), "(")
  expect broken.corrected() == "one two( \nthree four"
}

test "a prefix at the end of a wrapped line goes before the text at the start of the next" {
  var sheet = Sheet.new(wrapped("one two three four", 8))
  (second, first) = (sheet.hold(caret(0.0, tip: 1.7)), sheet.hold(caret(7.0)))
  sheet.markup.set_prefix(first, "(")
  expect sheet.ids() == [first, second]
  sheet.markup.set_prefix(second, "[")
  expect sheet.corrected() == "one two ([three four"
  sheet.markup.set_text(second, "or", as_word: true)
  expect sheet.corrected() == "one two (or three four"
}

test "a prefix goes with a scribble on either side of it" {
  var before = Sheet.new(grid("a big cat"))
  _ = before.hold(zigzag(2.0, 5.0))
  before.hold_with_prefix(caret(5.5), "bob")
  expect before.corrected() == "a bobcat"

  (text, wanted) =
    each(("happy", "so unhappy now"), (" happy", "so  unhappy now"), ("", "so unnow"))
  var after = Sheet.new(grid("so sad now"))
  after.hold_with(zigzag(3.0, 6.0), text)
  after.hold_with_prefix(caret(2.5), "un")
  expect after.corrected() == wanted
}

test "a prefix passes over the spaces that a later mark leaves, and they aren't listed as changed" {
  var sheet = Sheet.new(grid("so, happy"))
  _ = sheet.hold(zigzag(2.0, 3.0))
  sheet.hold_with_prefix(caret(2.0), "un")
  expect sheet.markup.apply()
    == Correction { text: "so unhappy", cursor: 5, changes: [change(2, 3, ""), change(4, 4, "un")] }

  var dashed = Sheet.new(grid("so—happy"))
  _ = dashed.hold(zigzag(2.0, 3.0))
  dashed.hold_with_prefix(caret(2.0), "un")
  expect dashed.corrected() == "so unhappy"
}

test "a prefix stays at the caret if a later mark has taken its spaces" {
  (stroke, wanted) = each((slash(2.5), "sounsad."), (zigzag(3.0, 6.0), "soun."))
  var sheet = Sheet.new(grid("so sad."))
  _ = sheet.hold(stroke)
  sheet.hold_with_prefix(caret(2.5), "un")
  expect sheet.corrected() == wanted
}

test "a prefix beside a wave stays where its preview is, and is no part of the swap" {
  (column, wanted) = each((2.5, "it $50 now so"), (9.5, "it 50 now $so"))
  var sheet = Sheet.new(grid("it now 50 so"))
  _ = sheet.hold(wave(3.0, 6.5, 9.0))
  sheet.hold_with_prefix(caret(column), "$")
  expect sheet.corrected() == wanted
}

test "a scribble's text is never a prefix, and other marks take none" {
  var sheet = Sheet.new(grid("so sad now"))
  id = sheet.hold(zigzag(3.0, 6.0))
  sheet.markup.set_prefix(id, "glad")
  expect sheet.markup.marks() is [mark] and not mark.as_prefix
  expect sheet.markup.preview_all().changes == [change(3, 6, "glad")]

  expect sheet.markup.set_prefix(sheet.hold(slash(8.0)), "x") fails :takes_no_text
  _ = sheet.markup.take_back(id)
  expect sheet.markup.set_prefix(id, "x") fails :not_held
}

test "a prefix is refused if it would fuse where it lands, whatever it would do at the caret" {
  var sheet = Sheet.new(narrow("a 🇸"))
  id = sheet.hold(caret(1.5))
  sheet.markup.set_text(id, "🇺")
  expect sheet.markup.set_prefix(id, each("🇺", "\u{301}")) fails :breaks_character
  expect sheet.markup.marks() is [mark] and not mark.as_prefix and sheet.corrected() == "a🇺 🇸"
  expect with_prefix("🇺| a", "🇸") == "🇺 🇸a"

  var later = Sheet.new(grid("a b"))
  later.hold_with(zigzag(2.0, 3.0), "🇸")
  later.hold_with_prefix(caret(1.5), "🇺")
  expect later.corrected() == "refused: [0]"
}
