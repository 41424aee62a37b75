// README.md gives each of these answers as a limit. If one of them changes, so must that page.

import ./marking { Sheet }
import ./pen { alternating, caret, evenly, grid, outcome, turning_at, wave, zigzag }

test "one leg from the margin can take the last word of a longer line, but not a whole column" {
  stroke = turning_at(evenly(7, 14.0, 8.5) + [5.2], alternating(8, 0.15, 0.85))
  expect outcome(grid("buy milk\nend"), stroke) == "deletion: buy[]\nend"
  expect outcome(grid("buy\tmilk\nend"), stroke) == "ink: ambiguous"
}

test "a line that a scribble reaches by its height is deleted, though one leg passes over it" {
  stroke = turning_at([0.0] + evenly(18, 2.5, 14.0), alternating(19, 1.85, 0.15))
  expect outcome(grid("take 2 tablets\nno\nend"), stroke) == "deletion: []\nend"
}

test "text that's added beyond the punctuation after a wave stays in its place" {
  var sheet = Sheet.new(grid("a red green-"))
  _ = sheet.hold(wave(2.0, 5.5, 11.0))
  sheet.hold_with(caret(12.0), "ish")
  expect sheet.corrected() == "a green red-ish"
}

test "an underscore counts as a letter" {
  expect outcome(grid("Name__________ Date"), zigzag(4.0, 14.0)) == "deletion: []Date"
}

test "two thirds of a number takes in the rest, and a stray letter leaves a space in one" {
  expect outcome(grid("take 5.00 g"), zigzag(6.0, 9.0)) == "deletion: take []g"
  expect outcome(grid("1o,000"), zigzag(1.0, 2.0)) == "deletion: 1 [],000"
}

test "a unit that's one character is a word, and stays behind unless the wave reaches it" {
  expect outcome(grid("only 20℃ today"), wave(0.0, 4.5, 7.0)) == "swap: 20 only[]℃ today"
  expect outcome(grid("only 20℃ today"), wave(0.0, 4.5, 8.0)) == "swap: 20℃ only[] today"
}
