// Reads a text in which each | is a position, and returns it without them.
fn parse(pattern: Str) -> (Characters, List<Size>) {
  var text = "", positions = List<Size>()
  for index, part in pattern.split('|').list() {
    if index > 0 { positions.push(unicode.grapheme_count(text)) }
    text.add(part)
  }

  (Characters.new(text), positions)
}

fn changed(characters: Characters, request: Request) -> Text? {
  change = try change_for(characters, request)
  characters.text[..change.range.start] + change.replacement + characters.text[change.range.end..]
}

fn deleted(pattern: Str) -> Text? {
  (characters, at) = parse(pattern)
  changed(characters, :delete(Span { start: at[0], end: at[1] }))
}

fn joined(pattern: Str) -> Text? {
  (characters, at) = parse(pattern)
  changed(characters, :join(Span { start: at[0], end: at[1] }))
}

fn split(pattern: Str) -> Text? {
  (characters, at) = parse(pattern)
  changed(characters, :split(at[0]))
}

fn swapped(pattern: Str) -> Text? {
  (characters, at) = parse(pattern)
  changed(characters, :swap(Span { start: at[0], end: at[1] }, Span { start: at[2], end: at[3] }))
}

test "a deletion leaves one space between words" {
  expect deleted("the |big| cat") == "the cat"
  expect deleted("the   |big|  cat") == "the cat"
  expect deleted("Hello|,| world") == "Hello world"
  expect deleted("one|, (|two") == "one two"
  expect deleted("one|—two—|three") == "one three"
  expect deleted("use |the| .NET") == "use .NET"
}

test "two words stay a space apart, with their signs, whatever is deleted from between them" {
  for before in ["one", "20", "50%", "C++"] {
    for after in ["two", "5", "$5", "#tag"] {
      for middle in ["—", "–", "/", ";", "(", "…", "--", "—so—", ", (", "/a b/"] {
        pattern = "{before}|{middle}|{after}"
        expect (pattern, deleted(pattern)) == (pattern, "{before} {after}")
      }
    }
  }
}

test "what was a space away from a word stays so, unless it's punctuation that closes" {
  for rest in ["two", "$5", "(a)", "-ish", "/or", ".txt", ".50"] {
    for marked in ["old", "$", "a b", "🙂"] { expect deleted("so |{marked}|{rest}") == "so {rest}" }
  }
}

test "a lone hyphen closes up, and so does a part of a word's signs" {
  expect deleted("to|{each("-", "\u{2010}", "\u{2011}")}|day") == "today"
  expect deleted("C|+|+") == "C+" and deleted("$|$|5") == "$5" and deleted("$|5,|k") == "$k"
}

expect deleted("to|-\u{301}|day") == "to day"

test "of all punctuation, just a lone hyphen or full stop closes up between letters or digits" {
  (before, after) = each(("Ph", "D"), ("v", "2"), ("2", "x"), ("т", "е"))
  for number in 0..=0x10ffff {
    code = Char.of(u32(number)) else continue
    if not unicode.is_punctuation_or_symbol(code) { continue }
    pattern = "{before}|{code}|{after}"
    if code == '|' or unicode.grapheme_count(pattern) != before.char_count() + 4 { continue }

    // The last three are part of the word already.
    filler = if code is '.' | '-' | '\u{2010}' | '\u{2011}' | '_' | '\'' | '’' { "" } else { " " }
    expect (pattern, deleted(pattern)) == (pattern, before + filler + after)
  }
}

test "a full stop leaves a space if more goes with it, or a sign is beside it" {
  expect deleted("one|{each("..", "...", ". ", ".,", ".a.")}|two") == "one two"
  expect deleted("50%|.|of") == "50% of" and deleted("one|.|$5") == "one $5"
}

test "one of two apostrophes or commas closes up, but not beside the other kind, or with more" {
  (one, other) = (each("'", "’"), each("'", "’"))
  expect deleted("don|{one}|{other}t") == "don{other}t"
  expect deleted("don{one}|{other}|t") == "don{one}t"
  expect deleted("don'|,|t") == "don' t" and deleted("1|'|,000") == "1 ,000"
  expect deleted("don|''|'t") == "don 't" and deleted("1|,,|000") == "1 000"
  expect deleted("1 |,|,000") == "1 ,000"
}

test "a deletion leaves no space inside punctuation" {
  expect deleted("it sat |down|.") == "it sat."
  expect deleted("a (|big| cat)") == "a (cat)"
  expect deleted("say \"hi |there|\" now") == "say \"hi\" now"
  expect deleted("say \"|oh| hi\" now") == "say \"hi\" now"
}

test "a deletion keeps line breaks, tabs and indentation" {
  expect deleted("|The| cat") == "cat"
  expect deleted("the |cat| ") == "the"
  expect deleted("one\n  |two| three") == "one\n  three"
  expect deleted("one |two|\r\nthree") == "one\r\nthree"
  expect deleted("one\n  |two| \nthree") == "one\n\nthree"
  expect deleted("a\t|b|\tc") == "a\t\tc"
}

test "a deletion keeps an accent that sits on a space" {
  expect deleted("the |big| \u{301} sign") == "the  \u{301} sign"
}

test "deleting part of a word leaves its spaces alone" {
  expect deleted("walk|ing| home") == "walk home"
  expect deleted("to |un|do") == "to do"
  expect deleted("ba|na|nana") == "banana"
  expect deleted("to|-|day") == "today"
  expect deleted("黒い|大きな|猫") == "黒い猫"
}

expect split("the|cat") == "the cat"
expect joined("to|  |day") == "today"
expect swapped("a |crème|, |👩‍👩‍👧| b") == "a 👩‍👩‍👧, crème b"

test "a change that would regroup characters is refused" {
  expect joined("🇺| |🇸🇪") is none
  expect joined("\u{1100}| |\u{1161}") is none
  expect deleted("a\r|b|\nc") is none
  expect swapped("|a| |🇺|b🇸🇪") == "🇺 ab🇸🇪"
  expect swapped("|🇺| |a|🇸🇪") is none
}

test "a deletion leaves no space before any closing punctuation" {
  for mark in ".,;:!?…،؛؟।。、，；：！？)]\}」".chars {
    expect deleted("it sat |down|{mark} so") == "it sat{mark} so"
  }
}

test "a deletion leaves no space after any opening punctuation" {
  for mark in "¿¡([\{「".chars { expect deleted("so {mark}|big| cat") == "so {mark}cat" }
}

test "a deletion leaves no space inside any kind of quotation mark" {
  for mark in "\"'“”‘’«»‹›".chars {
    expect deleted("so {mark}|big| cat") == "so {mark}cat"
    expect deleted("it sat |down|{mark} so") == "it sat{mark} so"
  }
}

test "a quotation is tidied alike, whatever it starts with, ends with or follows" {
  for (open, close) in [
    ("\"", "\""),
    ("'", "'"),
    ("“", "”"),
    ("„", "“"),
    ("«", "»"),
    ("»", "«"),
    ("\"'", "'\""),
  ] {
    for last in ["cat", "cat!", "50%", "C++", "cat—", "a*", "猫", "אב\u{200f}"] {
      for tail in [" so", ", so", ")", ""] {
        expect deleted("{open}up {last}{close}|;|{tail}") == "{open}up {last}{close}{tail}"
      }

      // A direction mark isn't drawn, so it can't end what's marked.
      if last.ends_with("\u{200f}") { continue }
      for tail in [" so", ", so", ")", ""] {
        expect deleted("{open}up |{last}|{close}{tail}") == "{open}up{close}{tail}"
      }
    }

    for head in ["", "so ", "(", "so—", "so:", "说："] {
      for first in ["big", "$5", "猫"] {
        expect deleted("{head}{open}|{first}| cat{close}") == "{head}{open}cat{close}"
      }
    }
  }
}

test "a mark that's shaped to open or close does so where its place leaves a doubt" {
  expect deleted("« oui »|,| dit") == "« oui » dit"
  expect deleted("dit |(|« oui »") == "dit « oui »"
  expect deleted("{each("说", "说，")}“|big| cat”")?.ends_with("“cat”") == true
  expect deleted("“如下：”|他| so") == "“如下：” so"
  expect deleted("Jr.'|s| hat") == "Jr.' hat"
}

// Every text of five characters, from letters, digits and all that can join or part them.
fn short_texts() -> List<Text> {
  alphabet = ["a", "1", "猫", " ", "'", ",", ".", "-", "\u{ad}"]
  var texts: List<Text> = [""]
  for _ in 0..5 {
    texts = texts.flat_map(text => alphabet.map(character => text + character))
  }

  texts
}

fn words_in(characters: Characters) -> List<Span> {
  List
    .filled_by(characters.count(), at => characters.word_at(at))
    .filter(word => characters.roles[word.start].is_word)
    .chunks_by(word => word.start)
    .map(run => run[0])
}

fn word_count(text: Str) -> Size { words_in(Characters.new(text)).size }

fn positions(span: Span) -> List<Size> { List.filled_by(span.size(), index => span.start + index) }

test "a swap is refused if it would leave fewer words, and else only for an amount or a sign" {
  var swaps = 0, fusions = 0
  for text in short_texts() {
    characters = Characters.new(text)
    found = words_in(characters)
    for index in 1..found.size {
      (one, other) = (found[index - 1], found[index])
      if words.pair_to_swap(characters, positions(one), positions(other)) is some((first, second)) {
        after = changed(characters, :swap(first, second)) else panic("these don't regroup")
        expect (text, after, word_count(after)) == (text, after, found.size)
        swaps += 1
      } else if not (text.has('-')
          or text.contains("\u{ad}")
          or amounts.could_change(characters, one, other)) {
        after = characters.slice(Span { start: 0, end: one.start })
          + characters.slice(other)
          + characters.slice(Span { start: one.end, end: other.start })
          + characters.slice(one)
          + characters.slice(Span { start: other.end, end: characters.count() })
        expect (text, after, word_count(after) < found.size) == (text, after, true)
        fusions += 1
      }
    }
  }

  expect swaps >= 10_000 and fusions >= 1000
}

// Returns true if replacing a span leaves a word that has letters from two of the old ones.
fn fuses(characters: Characters, removed: Span, filler: Str) -> Bool {
  head = Span { start: 0, end: removed.start }
  tail = Span { start: removed.end, end: characters.count() }
  after = Characters.new(characters.slice(head) + filler + characters.slice(tail))
  origins = positions(head) + List.filled(filler.size, removed.start) + positions(tail)
  words_in(after).any(word => {
    letters = origins[word.start..word.end].filter(at => characters.roles[at].is_word)
    letters.any(at => characters.word_at(at) != characters.word_at(letters[0]))
  })
}

test "a deletion makes one word of two only where rule 10 lets it, and adds no idle space" {
  for text in short_texts() {
    characters = Characters.new(text)
    for start in 1..4 {
      for end in start + 1..5 {
        marked = Span { start, end }
        if characters.roles[start].is_blank or characters.roles[end - 1].is_blank { continue }
        filler =
          change_for(characters, :delete(marked))?.replacement else panic("these don't regroup")
        removed = spacing.with_stranded_spaces(characters, marked)
        pairs = [Span { start: start - 1, end }, Span { start, end: end + 1 }]
        if removed == marked and pairs.any(pair => characters.slice(pair) is "''" | ",,") {
          expect (text, marked, filler) == (text, marked, "")
        } else if characters.slice(marked) is not "-" | "." {
          expect (text, marked, fuses(characters, removed, filler)) == (text, marked, false)
        }

        // A space also goes beside a sign, an invisible character or the point of a cut number.
        cuts_a_number = [start - 1, end].any(at => {
          characters.roles[at] is :letter and characters.lead_at(at) is '.' | ','
        })

        is_plain = not (cuts_a_number or characters.roles.any(role => role is :sign | :invisible))
        if filler == " " and is_plain {
          expect (text, marked, fuses(characters, removed, "")) == (text, marked, true)
        }
      }
    }
  }
}

test "a direction mark doesn't keep two words apart, or part the letters of one" {
  expect deleted("one\u{200e}|—|two") == "one\u{200e} two"
  expect deleted("one|—|\u{200e}two") == "one \u{200e}two"
  expect deleted("a\u{200e}|b|c") == "a\u{200e}c" and deleted("a\u{200e}|.|b") == "a\u{200e}b"
}
