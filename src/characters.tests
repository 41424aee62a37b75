import random

fn words_of(text: Str) -> List<Text> {
  characters = Characters.new(text)
  var words = List<Text>(), at = 0
  while at < characters.count() {
    word = characters.word_at(at)
    if not characters.roles[at].is_blank { words.push(characters.slice(word)) }
    at = word.end
  }

  words
}

expect Characters.new("").offsets == [0]
expect Characters.new("e\u{301}🇸🇪👩‍👩‍👧\r\n").offsets == [0, 3, 11, 29, 31]

expect words_of("Don't pay 3.14, señor.") == ["Don't", "pay", "3.14", ",", "señor", "."]
expect words_of("don’t pay 1,000 to a_b") == ["don’t", "pay", "1,000", "to", "a_b"]
expect words_of("a.b 1, 2 a,1") == ["a", ".", "b", "1", ",", "2", "a", ",", "1"]
expect words_of("a well-known 'fact'") == ["a", "well", "-", "known", "'", "fact", "'"]
expect words_of("co\u{ad}op\u{200b}shop") == ["co\u{ad}op", "shop"]
expect words_of("猫がdog🙂 שלום") == ["猫", "が", "dog", "🙂", "שלום"]

test "a quotation mark opens or closes by its place" {
  text = each("\"a\"", "“a”", "„a“", "»a«")
  expect Characters.new(text).roles == [:opening, :letter, :closing]
}

test "the characters add up to the text" (text: Text) {
  characters = Characters.new(text)
  pieces = List.filled_by(characters.count(), at => characters.text_at(at))
  expect pieces == unicode.graphemes(text).list()
  expect pieces.join("") == text
}

test "looking past invisible characters stops at anything else, or beyond an end of the text" {
  characters = Characters.new("\u{200e}a\u{200e}\u{2060} \u{200e}")
  places = List.filled_by(7, at => at)
  expect places.map(at => characters.last_seen_before(at)) == [-1, -1, 1, 1, 1, 4, 4]
  expect places.map(at => characters.first_seen_from(at)) == [1, 1, 4, 4, 4, 6, 6]
}

// Where these end depends on their neighbors, and for flags and conjuncts, on more than one.
test "characters are found as they are in one pass over the whole text" {
  codes = ["a", "\r", "\n", "\u{301}", "🇸", "👩", "\u{200d}", "\u{1100}", "\u{600}", "क", "\u{94d}"]
  var texts: List<Text> = [""]
  for _ in 0..4 {
    texts = texts.flat_map(text => codes.map(code => text + code))
  }

  for text in texts {
    var offsets: List<Size> = [0]
    for character in unicode.graphemes(text) {
      offsets.push(offsets[offsets.size - 1] + character.size)
    }

    expect (text, Characters.new(text).offsets) == (text, offsets)
  }
}

// The proofs take a character's role on trust, so these lists are written out from Unicode's.
test "of all code points, just the spaces are spaces, and just tabs and line breaks are breaks" {
  var spaces = List<Int>(), breaks = List<Int>()
  for number in 0..=0x10ffff {
    match role_of(Char.of(u32(number)) else continue, none) {
      :space => spaces.push(number)
      :hard_break => breaks.push(number)
      else => {}
    }
  }

  typographic = List.filled_by(11, index => 0x2000 + index)
  expect spaces == [0x20, 0xa0, 0x1680] + typographic + [0x202f, 0x205f, 0x3000]
  expect breaks == [0x9, 0xa, 0xb, 0xc, 0xd, 0x85, 0x2028, 0x2029]
}

test "a space that's part of a visible character isn't a space" {
  character = each(" \u{301}", " \u{200d}\u{301}", "\u{a0}\u{20dd}", " \u{1f3fd}", "\u{d4e} ")
  expect Characters.new(character).roles is [role] and not role.is_blank
}

test "of all code points, just the listed ones are signs after a word" {
  set_time_limit(120s)
  for number in 0..=0x10ffff {
    code = Char.of(u32(number)) else continue
    is_listed = "%‰°#@+−".chars.has(code) or unicode.category(code) is :currency_symbol
    expect (number, Characters.new("5{code}").roles.has(:sign)) == (number, is_listed)
  }
}

fn with_property(name: Str) -> List<Char> {
  ranges = unicode.property_ranges(name) else panic("no such property")
  ranges.chunks(2).list().flat_map(range => {
    List
      .filled_by(range[1] - range[0] + 1, index => range[0] + index)
      .filter_map(number => Char.of(u32(number)))
  })
}

test "every emoji that Unicode has is a word by itself, whatever it touches" {
  var all = with_property("Emoji_Presentation").map(code => "{code}")
  for code in with_property("Emoji") { all.push("{code}\u{fe0f}") }
  for key in "#*0123456789".chars { all += ["{key}\u{fe0f}\u{20e3}", "{key}\u{20e3}"] }

  for emoji in all {
    expect (emoji, Characters.new(emoji).roles) == (emoji, [:standalone])

    // A skin tone is part of any character that it follows.
    if unicode.grapheme_count("a{emoji}") == 1 { continue }
    expect words_of("a{emoji}.5'{emoji}b") == ["a", emoji, ".", "5", "'", emoji, "b"]
  }
}

test "a stray emoji selector doesn't make an emoji" {
  expect Characters.new("$\u{fe0f}a\u{fe0f}b").roles == [:sign, :letter, :letter]
}

// A swap can't show this, since it refuses these numbers whichever role the hyphen has.
test "a hyphen is a sign after a quotation mark that opens, and not after what ends a word" {
  hyphen = each("-", "\u{2010}", "\u{2011}")
  expect Characters.new("t:\"{hyphen}50").roles.has(:sign)
  for head in ["30", "\"top\"", "(a)"] {
    expect not Characters.new("{head}{hyphen}50").roles.has(:sign)
  }
}

// These are the characters whose roles depend on their neighbors, and those that they depend on.
test "replacing a span gives the characters that reading the whole new text does" {
  alphabet = [
    "a",
    "1",
    "猫",
    " ",
    "\n",
    "(",
    ":",
    ".",
    ",",
    "'",
    "\"",
    "“",
    "”",
    "«",
    "-",
    "+",
    "$",
    "°",
    "\u{ad}",
    "\u{200e}",
    "\u{200b}",
    "#\u{fe0f}\u{20e3}",
  ]

  var rng = random.new(5)
  for _ in 0..100_000 {
    // With only a few kinds in a text, they often make runs.
    few = List.filled_by(rng.between(2, 6), _ => alphabet[rng.below(alphabet.size)])
    parts = [6, 2, 2, 6].map(most => {
      List.filled_by(rng.between(0, most), _ => few[rng.below(few.size)]).join("")
    })

    var characters = Characters.new(parts[0] + parts[1] + parts[3])
    start = unicode.grapheme_count(parts[0])
    characters.replace(Span { start, end: start + unicode.grapheme_count(parts[1]) }, parts[2])
    expect (parts, characters) == (parts, Characters.new(parts[0] + parts[2] + parts[3]))
  }
}
