import ./pen { at, by_hand, cell, grid, laid_out, outcome, oval, through }

test "a loop selects the words inside it, whoever draws it" {
  stroke = oval(each(3.5, 4.8, 2.2), 10.5, turns: each(0.95, 1.1, 2.2))
  for seed in 0..100 {
    expect outcome(grid("the little cat"), by_hand(stroke, seed)) == "selection: the [little] cat"
  }
}

test "going twice around a long phrase selects it, and doesn't scratch it out" {
  text = "all of the words on this rather long line are in the loop"
  stroke = oval(-0.5, 57.5, 0.05, 0.95, turns: each(2.0, 3.0))
  for seed in 0..100 {
    expect outcome(grid(text), by_hand(stroke, seed)) == "selection: [{text}]"
  }
}

test "a loop can select a few letters, or several lines" {
  expect outcome(grid("walking home"), oval(4.0, 7.2)) == "selection: walk[ing] home"
  expect outcome(grid("one\ntwo\nsix"), oval(-1.0, 4.0, -0.2, 2.2)) == "selection: [one\ntwo]\nsix"
}

test "a box is a loop" {
  box = through([at(3.5, 0.0), at(7.5, 0.0), at(7.5, 1.0), at(3.5, 1.0), at(3.5, 0.1)])
  expect outcome(grid("the big cat"), box) == "selection: the [big] cat"
}

test "an o, a C and an 8 aren't loops" {
  eight = through([at(4.0, 0.0), at(7.0, 1.0), at(4.0, 1.0), at(7.0, 0.0), at(4.0, 0.0)])
  stroke = each(oval(4.0, 5.0, 0.35, 0.8), oval(4.0, 7.0, turns: 0.75), eight)
  expect outcome(grid("the big cat"), stroke) == "ink: handwriting"
}

test "a loop around nothing is ink" {
  expect outcome(grid("the cat"), oval(9.0, 12.0)) == "ink: off_text"
  expect outcome(grid("the cat"), oval(0.0, 7.0, 0.8, 2.0)) == "ink: off_text"
}

test "a loop that has no clear range is ink" {
  expect outcome(grid("one two\nsix ten"), oval(-0.8, 3.8, -0.2, 2.2)) == "ink: ambiguous"
  expect outcome(grid("cat"), oval(-9.0, 12.0, -4.0, 5.0)) == "ink: ambiguous"
}

test "a loop doesn't reach across text that's hidden" {
  shown = laid_out("a fold b", index => match index {
    0 => cell(0.0, 0.0)
    7 => cell(2.0, 0.0)
    else => none
  })

  expect outcome(shown, oval(-0.5, 3.5)) == "ink: ambiguous"
}
