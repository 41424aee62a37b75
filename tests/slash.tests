import proofmarks { Rect }
import ./pen {
  at, by_hand, caret, grid, highlights, outcome, placed, right_to_left, slash, through, wrapped,
}

test "a slash splits a word and joins across a space, whoever draws it" {
  lean = each(0.0, 0.6, -0.6)
  for seed in 0..200 {
    expect outcome(grid("thecat sat"), by_hand(slash(3.0, lean), seed)) == "split: the []cat sat"
    expect outcome(grid("to day is"), by_hand(slash(2.5, lean), seed)) == "join: to[]day is"
  }
}

test "a join takes out every space in the gap" {
  expect outcome(grid("to   day"), slash(2.2)) == "join: to[]day"
  expect highlights(grid("to   day"), slash(2.2))
    == [Rect { left: 20.0, top: 0.0, right: 50.0, bottom: 20.0 }]
}

test "a slash works on punctuation, and on the line that it crosses" {
  expect outcome(grid("one\nyes,please"), slash(4.0, top: 0.8, bottom: 2.2))
    == "split: one\nyes, []please"
  expect outcome(grid("yes , please"), slash(3.5)) == "join: yes[], please"
}

test "a slash splits between characters, and never inside one" {
  expect outcome(grid("e\u{301}🇸🇪🇳🇴"), slash(1.1)) == "split: e\u{301} []🇸🇪🇳🇴"
  expect outcome(grid("e\u{301}🇸🇪🇳🇴"), slash(2.0)) == "ink: ambiguous"
  expect outcome(grid("e\u{301}🇸🇪🇳🇴"), slash(2.6)) == "split: e\u{301}🇸🇪 []🇳🇴"
}

test "a join that would regroup flags is ink" {
  layout = placed("🇺 🇸🇪", [(0.0, 2.0), (2.0, 1.0), (3.0, 2.0)])
  expect outcome(layout, slash(2.5)) == "ink: breaks_character"
}

test "a slash on a narrow letter beside a space goes to the space" {
  layout = placed("a is", [(0.0, 1.0), (1.0, 0.5), (1.5, 0.5), (2.0, 1.0)])
  expect outcome(layout, slash(1.77)) == "join: a[]is"
  expect outcome(layout, slash(2.05)) == "split: a i []s"
}

test "a slash through the middle of a word's first or last letter doesn't join two words" {
  shown = grid("the Cat sat")
  expect outcome(shown, slash(4.5)) == "ink: ambiguous"
  expect outcome(grid("cats sat"), slash(3.5)) == "ink: ambiguous"
  expect outcome(shown, slash(each(3.5, 4.1))) == "join: the[]Cat sat"
  expect outcome(shown, slash(5.0)) == "split: the C []at sat"
  expect outcome(shown, caret(4.5)) == "insertion_point: the[] Cat sat"
}

// The character is on the left or the right of a wide space, in text that runs either way.
test "a slash on a letter beside a space joins, unless it's in the middle half of a wide one" {
  (character, is_letter) =
    each(("C", true), ("7", true), ("e\u{301}", true), ("ב", true), (",", false), ("🙂", false))
  (is_first, is_mirrored) = (each(false, true), each(false, true))
  text = if is_first { "m {character}m" } else { "m{character} m" }
  for width in [0.4, 0.79, 0.8, 1.0, 1.6] {
    columns: List<(F64, F64)> = [(-2.0, 1.0), (-1.0, 1.0), (0.0, width), (width, 2.0)]
    side = if is_first == is_mirrored { -1.0 } else { 1.0 }
    cells = (if is_first { columns } else { columns.reversed() }).map(((left, size)) => {
      (if side > 0.0 { left } else { -left - size }, size)
    })

    // This is how far into the character the slash is, from the space.
    for part in [0.05, 0.24, 0.26, 0.4, 0.5, 0.74] {
      is_struck = is_letter and width >= 0.8 and part > 0.25
      if part > 0.5 and not is_struck { continue }
      wanted = if is_struck { "ink: ambiguous" } else { "join: {text.replace(" ", "[]")}" }
      stroke = slash(side * part * width, lean: 0.3)
      expect (width, part, outcome(placed(text, cells), stroke)) == (width, part, wanted)
    }
  }
}

test "a direction mark doesn't hide the space beside a letter that's slashed" {
  expect outcome(grid("the \u{200e}Cat"), slash(4.72)) == "ink: ambiguous"
}

test "a slash follows text that runs from right to left" {
  expect outcome(right_to_left("אבג דה"), slash(5.0)) == "split: א []בג דה"
  expect outcome(right_to_left("אבג דה"), slash(2.5)) == "join: אבג[]דה"
}

test "a slash is ink if it has no one gap" {
  expect outcome(grid("thecat"), slash(2.5)) == "ink: ambiguous"
  expect outcome(grid("thecat\nthedog"), slash(3.0, bottom: 2.1)) == "ink: ambiguous"

  // The direction changes at this gap, so it's both after the b and after the ב.
  mixed = placed("abאב", [(0.0, 1.0), (1.0, 1.0), (3.0, 1.0), (2.0, 1.0)])
  expect outcome(mixed, slash(2.0)) == "ink: ambiguous"
}

test "a join never removes a direction mark or a zero-width space" {
  expect outcome(grid("to {each("\u{200e}", "\u{200b}")} day"), slash(3.0)) == "ink: ambiguous"
}

test "a join doesn't work where a line wraps" {
  expect outcome(wrapped("to a", 3), slash(each(1.9, 2.5))) == "ink: off_text"
}

test "a slash beside the text, or in a tab, is ink" {
  expect outcome(grid("the cat"), slash(each(-2.0, 0.1, 6.9, 9.0))) == "ink: off_text"
  expect outcome(grid("the\tcat"), slash(3.5)) == "ink: off_text"
}

test "an l, a bracket and a retraced line aren't slashes" {
  bracket = through([at(3.3, -0.1), at(2.7, 0.3), at(2.7, 0.7), at(3.3, 1.1)])
  retraced = through([at(3.0, -0.1), at(3.0, 1.1), at(3.0, -0.1), at(3.0, 1.1)])
  stroke = each(slash(3.0, top: 0.0, bottom: 0.8), bracket, retraced)
  expect outcome(grid("thecat"), stroke) == "ink: handwriting"
}
