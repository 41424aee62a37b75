import proofmarks { Point }
import ./marking { Sheet }
import ./pen { caret, grid, oval, slash, wave, zigzag }

// Each stroke is a mark by itself, and the answer is the same whichever is drawn first.
fn clash(text: Str, one: [Point], other: [Point]) -> Bool {
  answers = [(one, other), (other, one)].map(((first, second)) => {
    var sheet = Sheet.new(grid(text))
    id = sheet.hold(first)
    match sheet.settle(second) {
      :held(_) => false
      :ink(points, :clash) if points == second and sheet.ids() == [id] => true
      else => panic("neither held nor a clash")
    }
  })

  if answers[0] != answers[1] { panic("the order mattered") }
  answers[0]
}

test "a wave has its two pieces and what's between them" {
  (text, red_green) = ("so red green now", wave(3.0, 6.5, 12.0))
  expect clash(text, red_green, zigzag(7.0, 12.0)) and clash(text, red_green, caret(6.5))
  expect clash(text, red_green, slash(6.5)) and clash(text, red_green, wave(7.0, 12.5, 16.0))
  expect not clash(text, red_green, zigzag(13.0, 16.0)) and not clash(text, red_green, caret(12.5))
  expect clash("so red, green", wave(3.0, 7.5, 13.0), zigzag(6.0, 7.0))
  expect clash("so red 500%%", wave(3.0, 6.5, 10.0), zigzag(11.0, 12.0))
}

test "a slash clashes with a scribble or a wave that it touches" {
  expect clash("to day is", slash(2.5), each(zigzag(3.0, 6.0), zigzag(0.0, 2.0)))
  expect clash("so red green now", each(slash(2.5), slash(12.5)), wave(3.0, 6.5, 12.0))
  expect clash("walking home", each(slash(4.0), slash(5.0)), zigzag(4.0, 7.0))
  expect not clash("walking home", slash(3.0), zigzag(4.0, 7.0))
  expect clash("(red green)", slash(1.0), wave(1.0, 4.5, 10.0))
}

test "a caret may touch any mark, and a wave may touch a scribble or a wave" {
  expect not clash("to day is", slash(2.5), caret(2.5))
  expect not clash("a (big) cat", each(caret(3.0), caret(6.0)), zigzag(3.0, 6.0))
  expect not clash("(red green)", each(zigzag(0.0, 1.0), caret(1.0)), wave(1.0, 4.5, 10.0))
  expect not clash("甲乙丙丁", wave(0.0, 2.0, 4.0), wave(4.0, 6.0, 8.0))
}

test "a place clashes with the same place, and with the characters on both sides of it" {
  expect clash("thecat", each(caret(3.0), slash(3.0)), each(caret(3.0), slash(3.0)))
  expect clash("to day is", slash(2.5), slash(2.5))
  expect clash("the big cat", caret(3.5), zigzag(0.0, 7.0))
  expect not clash("thecat", caret(3.0), slash(4.0))
}

test "scribbles that overlap or touch are all held" {
  expect not clash(
    "the very big cat",
    zigzag(4.0, 12.0),
    each(zigzag(9.0, 12.0), zigzag(4.0, 12.0)),
  )
  expect not clash("the big, cat", zigzag(4.0, 7.0), zigzag(7.0, 8.0))
}

test "a loop clashes with nothing, and nor does a mark that's been taken back" {
  var sheet = Sheet.new(grid("to day is"))
  joining = sheet.hold(slash(2.5))
  expect sheet.draw(oval(-0.5, 6.5)) == "selected: to day"
  expect sheet.draw(zigzag(3.0, 6.0)) == "ink: clash"
  _ = sheet.markup.take_back(joining)
  expect sheet.draw(zigzag(3.0, 6.0)) == "held: deletion"
}
