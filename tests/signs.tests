// What becomes of the signs beside a word, such as € and %, when the word is marked.

import proofmarks { Range }
import ./pen { caret, grid, outcome, oval, scratch, slash, swapped, waved }

test "a sign moves with its word" {
  expect swapped("(|€20|, |£15|)") == "(£15, €20)"
  expect swapped("Sales rose |50%| |nearly|.") == "Sales rose nearly 50%."
  expect swapped("Tickets cost |$5| |only|.") == "Tickets cost only $5."
  expect swapped("learn |C++| |modern| now") == "learn modern C++ now"
  expect swapped("it was |-5| |only|") == "it was only -5"
}

test "a sign moves even if the wave doesn't reach it" {
  expect swapped("It is |only| |50|% done") == "It is 50% only done"
  expect swapped("It is |only| |50|° now") == "It is 50° only now"
}

test "a swap's preview takes in the signs" {
  (shown, points) = waved(each("(|€20|, |£15|)", "(€|20|, £|15|)"))
  :mark(mark) = proofmarks.read_stroke(shown, points) else panic("the wave was read as ink")
  expect mark.range == Range { start: 1, end: 12 }
  expect mark.highlights.map(rect => (rect.left, rect.right)) == [(10.0, 40.0), (60.0, 90.0)]
}

test "words that a sign ties together move together or not at all" {
  expect swapped("heat |to| |20|°C now") == "ink: ambiguous"
  expect swapped("heat |to| |20°|C now") == "ink: ambiguous"
  expect swapped("heat to 20°|C| |now|") == "ink: ambiguous"
  expect swapped("heat |to| |20°C| now") == "heat 20°C to now"
}

test "signs that touch both words stay between them" {
  expect swapped("so |cat|+|dog| here") == "so dog+cat here"
  expect swapped("so |cat|++|dog| here") == "so dog++cat here"
  expect swapped("so |$50|+|tax| here") == "so tax+$50 here"
}

test "a sign that touches no word is left as it is, and so is other punctuation" {
  expect swapped("|cat| + |dog|") == "dog + cat"
  expect swapped("|cat| |20| %") == "20 cat %"
  expect swapped("|cat| |°| dog") == "° cat dog"
  expect swapped("*|cat| |dog|&") == "*dog cat&"
  expect swapped("#️⃣|cat| |dog|") == "#️⃣dog cat"
  expect swapped("see |Dr|. |Jones|") == "see Jones. Dr"
}

test "other marks treat a sign as a character of its own" {
  expect outcome(grid("pay $500 now"), scratch(5.0, 8.0)) == "deletion: pay $[] now"
  expect outcome(grid("at 200°C now"), oval(3.0, 6.0)) == "selection: at [200]°C now"
  expect outcome(grid("pay $500 now"), caret(5.0)) == "insertion_point: pay $[]500 now"
  expect outcome(grid("only 50% now"), slash(7.0)) == "split: only 50 []% now"
}
