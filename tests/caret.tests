import proofmarks { Rect }
import ./pen {
  at, by_hand, caret, cell, grid, highlights, laid_out, outcome, right_to_left, through,
}

test "a caret under a space points at the end of the word before, whoever draws it" {
  stroke = caret(each(3.1, 3.5, 4.1), tip: each(0.45, 0.7, 1.05))
  for seed in 0..100 {
    expect outcome(grid("the cat\nsat down"), by_hand(stroke, seed))
      == "insertion_point: the[] cat\nsat down"
  }
}

test "a caret can point inside a word, or at either end of a line" {
  expect outcome(grid("litle"), caret(3.0)) == "insertion_point: lit[]le"
  expect outcome(grid("a\n  cat\nb"), caret(1.5, tip: 1.7)) == "insertion_point: a\n  []cat\nb"
  expect outcome(grid("a\n  cat\nb"), caret(6.0, tip: 1.7)) == "insertion_point: a\n  cat[]\nb"
  expect outcome(grid("a"), caret(0.0)) == "insertion_point: []a"
  expect outcome(grid("a"), caret(1.0)) == "insertion_point: a[]"
}

test "a caret in a tab goes to the nearer side" {
  expect outcome(grid("a\tb"), caret(1.1)) == "insertion_point: a[]\tb"
  expect outcome(grid("a\tb"), caret(1.9)) == "insertion_point: a\t[]b"
  expect outcome(grid("a\tb"), caret(1.5)) == "ink: ambiguous"
}

test "a caret follows text that runs from right to left" {
  layout = right_to_left("אבג דה")
  expect outcome(layout, caret(6.2)) == "insertion_point: []אבג דה"
  expect outcome(layout, caret(-0.2)) == "insertion_point: אבג דה[]"
  expect outcome(layout, caret(2.5)) == "insertion_point: אבג[] דה"
  expect highlights(layout, caret(2.5))
    == [Rect { left: 30.0, top: 0.0, right: 30.0, bottom: 20.0 }]
}

test "a caret on the left of a lone Hebrew letter points after it" {
  expect outcome(grid("א"), caret(0.0)) == "insertion_point: א[]"
}

test "a caret that misses the text is ink" {
  stroke = each(caret(10.0), caret(3.5, tip: 1.5), caret(3.5, tip: 0.1, height: 0.7))
  expect outcome(grid("the cat"), stroke) == "ink: off_text"
}

test "a caret in the middle of a letter, or on two lines at once, is ink" {
  expect outcome(grid("litle"), caret(2.5)) == "ink: ambiguous"

  overlapping = laid_out("ab", index => cell(0.0, 0.6 * F64(index)))
  expect outcome(overlapping, caret(1.0, tip: 1.0)) == "ink: ambiguous"
}

test "a v, a tick, an n and a 7 aren't carets" {
  stroke = each(
    caret(3.5, tip: 1.0, height: -0.6),
    through([at(3.0, 0.7), at(3.5, 1.0), at(5.0, 0.0)]),
    through([at(3.0, 1.3), at(3.0, 0.8), at(3.5, 0.7), at(4.0, 0.8), at(4.0, 1.3)]),
    through([at(3.0, 0.7), at(4.0, 0.65), at(3.3, 1.4)]),
  )

  expect outcome(grid("the cat"), stroke) == "ink: handwriting"
}

test "in any script, a line of one letter has the same ends as a longer one" {
  count = each(1, 2, 3)
  for letter in "אوܐހߊࠀࡀ𞤀𐴀".chars {
    text = "{letter}".repeat(count)
    expect outcome(right_to_left(text), caret(0.0)) == "insertion_point: {text}[]"
    expect outcome(right_to_left(text), caret(F64(count))) == "insertion_point: []{text}"
  }

  // Arabic digits go from left to right.
  for letter in "aжαक7٧?".chars {
    text = "{letter}".repeat(count)
    expect outcome(grid(text), caret(0.0)) == "insertion_point: []{text}"
    expect outcome(grid(text), caret(F64(count))) == "insertion_point: {text}[]"
  }
}
