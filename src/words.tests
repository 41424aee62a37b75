// Each ~ in `mark` covers the character at the same position in `text`.
fn meant(text: Str, mark: Str) -> Text? {
  characters = Characters.new(text)
  var covered = List<Size>()
  for at, byte in mark.bytes {
    if byte == '~' and not characters.roles[at].is_blank { covered.push(at) }
  }

  copy characters.slice(try words_or_letters(characters, covered))
}

test "most of a word means all of it" {
  expect meant("the little cat", "     ~~~~") == "little"
  expect meant("the little cat", " ~~~~~~~~") == "the little"
  expect meant("the\nlittle cat", "~~~ ~~~~~~") == "the\nlittle"
}

test "a small part of one word means those letters" {
  expect meant("walking home", "    ~~~") == "ing"
  expect meant("a catt", "     ~") == "t"
}

test "running a little way into the next word doesn't mark it" {
  expect meant("the little cat", "  ~~~~~~~~~~") == "little"
  expect meant("cats are wonderful", "     ~~~~~") == "are"
}

test "an overshoot may be one letter, or a third of a word, and no more" {
  expect meant("wonderful of", "~~~~~~~~~~~") == "wonderful"
  expect meant("wonderful kitten", "~~~~~~~~~~~~") == "wonderful"
  expect meant("wonderful kitten", "~~~~~~~~~~~~~") is none
  expect meant("wonderful cat dog", "~~~~~~~~~~~   ~") is none
}

test "punctuation is marked only if it's covered" {
  expect meant("yes, please", "~~~") == "yes"
  expect meant("yes, please", "~~~~") == "yes,"
  expect meant("yes, please", "   ~") == ","
}

test "it's unclear what a mark on half of a second word means" {
  expect meant("the little cat", "~~~~~~~") is none
  expect meant("little kitten", "    ~~~~~") is none
  expect meant("walking, too", "      ~~") is none
}

test "a mark that skips something has no one range" {
  expect meant("one two three", "~~~     ~~~~~") is none
  expect meant("one seven three", "~~~ ~     ~~~~~") is none
  expect meant("wonderful", "~ ~") is none
}

expect meant("a   b", " ~~~") is none
