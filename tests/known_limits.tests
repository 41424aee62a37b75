// README.md gives each of these answers as a limit. If one of them changes, so must that page.

import ./marking { Sheet, with_word }
import ./pen {
  alternating, at, caret, cell, evenly, grid, narrow, outcome, placed, slash, swapped, through,
  turning_at, wave, zigzag,
}

test "one leg from the margin can take the last word of a longer line, but not a whole column" {
  stroke = turning_at(evenly(7, 14.0, 8.5) + [5.2], alternating(8, 0.15, 0.85))
  expect outcome(grid("buy milk\nend"), stroke) == "deletion: buy[]\nend"
  expect outcome(grid("buy\tmilk\nend"), stroke) == "ink: ambiguous"
}

test "a line that a scribble reaches by its height is deleted, though one leg passes over it" {
  stroke = turning_at([0.0] + evenly(18, 2.5, 14.0), alternating(19, 1.85, 0.15))
  expect outcome(grid("take 2 tablets\nno\nend"), stroke) == "deletion: []\nend"
}

test "text that's added beyond the punctuation after a wave stays in its place" {
  var sheet = Sheet.new(grid("a red green-"))
  _ = sheet.hold(wave(2.0, 5.5, 11.0))
  sheet.hold_with(caret(12.0), "ish")
  expect sheet.corrected() == "a green red-ish"
}

test "an underscore counts as a letter" {
  expect outcome(grid("Name__________ Date"), zigzag(4.0, 14.0)) == "deletion: []Date"
}

test "two thirds of a number takes in the rest, and a stray letter leaves a space in one" {
  expect outcome(grid("take 5.00 g"), zigzag(6.0, 9.0)) == "deletion: take []g"
  expect outcome(grid("1o,000"), zigzag(1.0, 2.0)) == "deletion: 1 [],000"
}

test "a unit that's one character is a word, and stays behind unless the wave reaches it" {
  expect outcome(grid("only 20℃ today"), wave(0.0, 4.5, 7.0)) == "swap: 20 only[]℃ today"
  expect outcome(grid("only 20℃ today"), wave(0.0, 4.5, 8.0)) == "swap: 20℃ only[] today"
}

test "a scribble's short tail can take a short word" {
  stroke = zigzag(0.0, 3.0) + through([at(3.0, 0.15), at(4.8, 0.15)])
  expect outcome(grid("big a cat"), stroke) == "deletion: []cat"
}

test "a slash may be of any length" {
  expect outcome(grid("thecat"), slash(3.0, top: -9.5, bottom: 10.5)) == "split: the []cat"
}

test "a soft hyphen counts as a letter, even if it has no width" {
  columns = [(0.0, 1.0), (1.0, 0.0), (1.0, 1.0), (2.0, 1.0), (3.0, 0.0), (3.0, 1.0)]
  shown = placed("i\u{ad}de\u{ad}a", columns)
  expect outcome(shown, each(slash(3.0), caret(3.0))) == "ink: ambiguous"
  expect outcome(shown, zigzag(1.0, 3.0)) == "deletion: []"
}

test "some scripts that are written without spaces are treated as if they had them" {
  expect outcome(grid("ｺｰﾋｰ"), zigzag(2.0, 3.0)) == "deletion: ｺｰ []ｰ"
  expect outcome(grid("ཀ་ཁ་ག"), zigzag(1.0, 2.0)) == "deletion: ཀ []ཁ་ག"
  expect outcome(grid("ꆈꌠꉙꁱꂷꄉ"), zigzag(0.0, 8.0)) == "deletion: []"
}

test "some full stops aren't known to close" {
  stop = each("۔", "։", "።", "॥", "．", "‼")
  expect outcome(narrow("it sat down{stop}"), zigzag(7.0, 11.0)) == "deletion: it sat []{stop}"
  expect with_word("cat|{stop}", "nap") == "cat nap {stop}"
  expect swapped("|red{stop} blue| |green|") == "green red{stop} blue"
}

test "a deletion can take a no-break space, or one of a pair of direction marks" {
  expect outcome(grid("le gros mot\u{a0}!"), zigzag(8.0, 11.0)) == "deletion: le gros []!"
  expect outcome(grid("a \u{2067}bc de\u{2069} fg hi"), zigzag(5.0, 10.0))
    == "deletion: a \u{2067}bc []hi"
}

test "a swap can still change some amounts" {
  expect swapped("a |6|\" |steel| pipe") == "a steel\" 6 pipe"
  expect swapped("|loss| (|20|)") == "20 (loss)"
  expect swapped("R$ |50| |now|") == "R$ now 50"
  expect swapped("|only| |10| 000 km") == "10 only 000 km"
  expect swapped("|约||5|万人") == "5约万人"
  expect swapped("|ราคา| |๑|,๐๐๐ บาท") == "๑ ราคา,๐๐๐ บาท"
  expect swapped("€ (|20|), £ (|15|)") == "€ (15), £ (20)"
  expect swapped("|50| ％ |only|") == "only ％ 50"
  expect swapped("<|½| |cup|") == "<cup ½"
  expect swapped("$ |only| |50|") == "$ 50 only"
}

test "a scribble with a caret beside it isn't a replacement" {
  (text, from, to, column, added, wanted) =
    each(("don;t", 3.0, 4.0, 4.0, "'", "don 't"), ("  foo", 2.0, 5.0, 2.0, "bar", "bar"))
  var sheet = Sheet.new(grid(text))
  _ = sheet.hold(zigzag(from, to))
  sheet.hold_with(caret(column), added)
  expect sheet.corrected() == wanted
}

test "a caret's word gets its spaces even in Chinese" {
  expect with_word("我|猫", "的") == "我 的 猫"
}

test "a scribble reports as_word, though its text gets no spaces" {
  var sheet = Sheet.new(grid("a (big) cat"))
  sheet.hold_with(zigzag(2.0, 3.0), "x", as_word: true)
  expect sheet.markup.marks()[0].as_word and sheet.corrected() == "a xbig) cat"
}

test "a prefix on a Hebrew word that follows Latin text is highlighted on its left" {
  var sheet = Sheet.new(grid("say ו now"))
  sheet.hold_with_prefix(caret(3.5), "x")
  expect sheet.markup.marks()[0].highlights == [cell(4.0, 0.0, width: 0.0)]
}
