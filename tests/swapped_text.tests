// Text that's put against either end of a wave may be meant for the word there or for its place.

import proofmarks { Refused }
import random
import unicode
import ./marking { Sheet }
import ./pen { caret, narrow, slash, wave, waved, zigzag }

// Returns a markup that holds the wave that `waved` draws.
fn with_wave(pattern: Str) -> Sheet {
  (shown, points) = waved(pattern)
  var sheet = Sheet.new(shown)
  _ = sheet.hold(points)
  sheet
}

fn expect_only_wave_refused(edit sheet: Sheet) {
  ids = sheet.ids()
  named = Refused {
    marks: sheet.markup.marks().filter(mark => mark.kind is :swap).map(mark => mark.id),
  }

  expect sheet.markup.preview_all() fails refused and refused == named
  expect sheet.markup.apply() fails refused and refused == named
  expect sheet.ids() == ids
}

test "a wave is refused if a prefix would go against its first word" {
  (pattern, column, prefix, alone) = each(
    ("it costs |50| |only|", 8.5, "$", "it costs $50 only"),
    ("pay |20| |30|", 3.5, "-", "pay -20 30"),
  )

  var sheet = with_wave(pattern)
  sheet.hold_with_prefix(caret(column), prefix)
  expect_only_wave_refused(edit sheet)
  _ = sheet.markup.take_back(sheet.ids()[1])
  expect sheet.corrected() == alone
}

test "a wave is refused if a caret's exact text or a scribble's would go against its first word" {
  (pattern, stroke, text) =
    each(("(|happy| |very|)", caret(1.0), "un"), ("(|red| |green|)", zigzag(0.0, 1.0), "$"))
  var sheet = with_wave(pattern)
  sheet.hold_with(stroke, text)
  expect_only_wave_refused(edit sheet)
}

test "a wave is refused if a deletion has closed up the way from a prefix to its first word" {
  var sheet = with_wave("it costs just |50| |only|")
  sheet.hold_with_prefix(caret(8.5), "$")
  expect sheet.corrected() == "it costs $just only 50"
  _ = sheet.hold(zigzag(9.0, 13.0))
  expect_only_wave_refused(edit sheet)
}

// Swapping the last two would put a 5 after the point, and so make the first wave's 2 into 2.5.
test "if text before a wave refuses it, the other marks are tried as if it had been left out" {
  var sheet = Sheet.new(narrow("a 2;b 5"))
  _ = sheet.hold(wave(0.0, 1.5, 3.0))
  _ = sheet.hold(wave(4.0, 5.5, 7.0))
  sheet.hold_with(zigzag(3.0, 4.0), ".")
  expect sheet.corrected() == "refused: [2]"
}

test "a quotation mark or a whole word may go before a wave" {
  var quoted = with_wave("he said |cat| |black|")
  quoted.hold_with_prefix(caret(7.5), "\"")
  quoted.hold_with(caret(17.0), "\"")
  expect quoted.corrected() == "he said \"black cat\""

  var worded = with_wave("(|happy| |very|)")
  worded.hold_with(caret(1.0), "so", as_word: true)
  expect worded.corrected() == "(so very happy)"
}

test "text may go against a wave just if it ends in something that's no part of a word" {
  // Each text, and whether it's allowed.
  texts = [
    ("so ", true),
    ("so\t", true),
    ("so\n", true),
    ("so\u{200b}", true),
    ("\u{200e}", true),
    ("(", true),
    ("x[", true),
    ("“", true),
    ("'", true),
    ("¿", true),
    ("said:\"", true),
    ("🙂", true),
    ("🇸🇪", true),
    ("1️⃣", true),
    ("猫", true),
    ("の", true),
    ("ก", true),
    ("(\u{200e}", true),
    ("un", false),
    ("5", false),
    ("é", false),
    ("l'", false),
    ("un-", false),
    ("$", false),
    ("#", false),
    ("°", false),
    ("№", false),
    ("៛", false),
    ("<", false),
    (".", false),
    (")", false),
    ("。", false),
    ("(x", false),
    ("$\u{200e}", false),
  ]

  gap = each("", "\u{2060}")
  (stroke, kept) = each((caret(3.0), "a ("), (zigzag(2.0, 3.0), "a "))
  for (text, is_allowed) in texts {
    var sheet = with_wave("a ({gap}|red| |green|)")
    sheet.hold_with(stroke, text)
    expect (text, sheet.corrected())
      == (text, if is_allowed { "{kept}{text}{gap}green red)" } else { "refused: [1]" })
  }
}

// Draws a caret at a column, or a scribble or a slash just before it. If that's held, it may be
// given one of the texts, in any way.
fn add_any_mark(edit sheet: Sheet, edit rng: random.Rng, column: F64, texts: [Str]) {
  stroke = [caret(column), zigzag(column - 1.0, column), slash(column - 0.5)][rng.below(3)]
  :held(mark) = sheet.settle(stroke) else return
  text = texts[rng.below(texts.size)]
  way = rng.below(4)
  _ = match way {
    0 => {}
    1 => sheet.markup.set_prefix(mark.id, text)
    else => sheet.markup.set_text(mark.id, text, as_word: way == 3)
  } catch _ {}
}

// The pieces are "red" and "green". What's before them has no q or $ until a mark adds one.
test "whatever marks come before a wave, nothing that they add ends up on its second word" {
  pieces = ["a", "so", " ", " ", "(", "-", "'", ",", "猫", "\u{200e}"]
  texts = ["q", "$", "q ", "(", "'", " ", "\u{200e}"]
  var rng = random.new(24), swaps = 0, refusals = 0
  for _ in 0..5000 {
    head = List.filled_by(rng.between(1, 4), _ => pieces[rng.below(pieces.size)]).join("")
    size = unicode.grapheme_count(head)
    var sheet = Sheet.new(narrow(head + "red green"))
    :held(swap) = sheet.settle(wave(F64(size), F64(size) + 3.5, F64(size) + 9.0)) else continue
    if swap.replacement != "green red" { continue }
    for _ in 0..4 {
      column = F64(rng.below(size + 1))
      add_any_mark(edit sheet, edit rng, column, texts)
    }

    done = sheet.markup.preview_all() catch refused {
      if refused.marks.has(swap.id) { refusals += 1 }
      continue
    }

    seen = done.text.replace("\u{200e}", "")
    is_wrong = seen.contains("qgreen") or seen.contains("$green") or done.text.contains("q'green")
    expect (head, done.text, is_wrong) == (head, done.text, false)
    swaps += 1
  }

  expect swaps >= 500 and refusals >= 100
}

test "a direction mark doesn't hide letters that are added to a wave's second word" {
  (rest, text) = each((")", "\u{200e}s"), ("\u{200e})", "s"), ("\u{2060})", "'s"))
  var sheet = with_wave("(|red| |green|{rest}")
  sheet.hold_with(zigzag(10.0, 11.0), text)
  expect sheet.corrected() == "refused: [0]"
}

test "a word that only a direction mark parted from a wave's end already doesn't refuse it" {
  expect with_wave("|cat| |dog|\u{200e}ish").corrected() == "dog cat\u{200e}ish"
}

test "a wave is refused if an ending would go against its second word" {
  (pattern, column, ending, alone) = each(
    ("a |red| |green| car", 11.5, "-ish", "a red green-ish car"),
    ("a |red| |green| car", 11.5, "(s)", "a red green(s) car"),
    ("a |red| |green| car", 11.5, "/blue", "a red green/blue car"),
    ("|now| |50| so", 6.5, "℃", "now 50℃ so"),
  )

  var sheet = with_wave(pattern)
  sheet.hold_with(caret(column), ending)
  expect_only_wave_refused(edit sheet)
  _ = sheet.markup.take_back(sheet.ids()[0])
  expect sheet.corrected() == alone
}

test "a wave is refused for a scribble's ending, or one that a deletion has closed up the way to" {
  var sheet = with_wave("a |red| |green|.")
  if each(false, true) {
    sheet.hold_with(zigzag(11.0, 12.0), "-ish")
  } else {
    _ = sheet.hold(zigzag(11.0, 12.0))
    sheet.hold_with(caret(12.0), "-ish")
  }

  expect_only_wave_refused(edit sheet)
}

test "a wave is refused if two marks make an ending between them" {
  var sheet = with_wave("a |red| |green|.")
  (first, second) = each(("-", "ish"), ("%", "-ish"))
  sheet.hold_with(caret(11.0), first)
  sheet.hold_with(zigzag(11.0, 12.0), second)
  expect_only_wave_refused(edit sheet)
}

test "punctuation, an emoji, a whole word or a sign may go after a wave" {
  (pattern, column, text, as_word, wanted) = each(
    ("a |red| |green| car", 11.5, ", and", false, "a green red, and car"),
    ("a |red| |green| car", 11.5, "*", false, "a green red* car"),
    ("a |red| |green| car", 11.5, "🙂", false, "a green red🙂 car"),
    ("a |red| |green| car", 11.5, "sports", true, "a green red sports car"),
    ("|now| |50| so", 6.5, "%", false, "50% now so"),
  )

  var sheet = with_wave(pattern)
  sheet.hold_with(caret(column), text, as_word)
  expect sheet.corrected() == wanted
}

test "an ending that was there already doesn't refuse a wave" {
  var sheet = with_wave("a |red| |green|-ish car")
  expect sheet.corrected() == "a green red-ish car"
  sheet.hold_with(zigzag(11.0, 12.0), "/")
  expect sheet.corrected() == "a green red/ish car"
}

test "text may go against a wave's end just if it has no word before its first blank" {
  // Each text, and whether it's allowed.
  texts = [
    (" so", true),
    (",\tso", true),
    (".\nSo", true),
    ("-\u{200b}ish", true),
    ("\u{200e} so", true),
    ("-", true),
    ("†", true),
    ("?!”", true),
    ("(%)", true),
    ("-🙂", true),
    ("🇸🇪", true),
    ("1️⃣", true),
    ("™", true),
    ("猫", true),
    ("(の)", true),
    ("ก so", true),
    ("-ish", false),
    ("-ish one", false),
    (",and", false),
    ("—é", false),
    ("[1]", false),
    ("℃", false),
    ("/№", false),
    ("(°)", false),
    ("🙂s", false),
    ("猫s", false),
    ("\u{200e}-ish", false),
    ("-\u{2060}ish", false),
  ]

  gap = each("", "\u{2060}")
  (is_caret, as_prefix) = each((false, false), (true, false), (true, true))
  for (text, is_allowed) in texts {
    var sheet = with_wave("(|red| |green|{gap})")
    stroke = if is_caret { caret(10.0) } else { zigzag(10.0, 11.0) }
    if as_prefix { sheet.hold_with_prefix(stroke, text) } else { sheet.hold_with(stroke, text) }
    rest = if is_caret { "{text}{gap})" } else { "{gap}{text}" }
    expect (text, sheet.corrected())
      == (text, if is_allowed { "(green red{rest}" } else { "refused: [0]" })
  }
}

// The pieces are "red" and "green". Only spaces and direction marks are both in what follows them
// and in what a mark adds.
test "whatever marks come after a wave, no letter or sign that they add ends up on its first word" {
  pieces = [",", ".", "!", "so", " ", " ", "\u{200e}"]
  texts = ["q", "-q", "(q)", "℃", "-", "/", "%", "🙂", " q", "- q", "\u{200e}"]
  var rng = random.new(28), swaps = 0, refusals = 0
  for _ in 0..5000 {
    tail = List.filled_by(rng.between(1, 4), _ => pieces[rng.below(pieces.size)]).join("")
    var sheet = Sheet.new(narrow("red green" + tail))
    :held(swap) = sheet.settle(wave(0.0, 3.5, 9.0)) else continue
    if swap.replacement != "green red" { continue }
    for _ in 0..4 {
      column = F64(9 + rng.below(unicode.grapheme_count(tail) + 1))
      add_any_mark(edit sheet, edit rng, column, texts)
    }

    done = sheet.markup.preview_all() catch refused {
      if refused.marks.has(swap.id) { refusals += 1 }
      continue
    }

    after = done.text.replace("\u{200e}", "").cut_text("red").1 else never
    added = after.split_in(ascii_set(",.!s ")).first() else ""
    is_wrong = added.contains("q") or added.contains("℃") or added.starts_with("%")
    expect (tail, done.text, is_wrong) == (tail, done.text, false)
    swaps += 1
  }

  expect swaps >= 500 and refusals >= 100
}

// Each of the waves has a word beside the gap at column 11.5.
fn with_two_waves() -> Sheet {
  var sheet = with_wave("a |red| |green| cat black so")
  _ = sheet.hold(wave(12.0, 15.5, 21.0))
  sheet
}

// The marks are listed as the first wave, the caret and the second wave.
test "text between two waves refuses just the one that it goes against" {
  var ended = with_two_waves(), prefixed = with_two_waves(), worded = with_two_waves()
  ended.hold_with(caret(11.5), "-ish")
  prefixed.hold_with_prefix(caret(11.5), "un")
  worded.hold_with(caret(11.5), "big", as_word: true)
  expect ended.corrected() == "refused: [0]" and prefixed.corrected() == "refused: [2]"
  expect worded.corrected() == "a green red big black cat so"
}

test "waves with text against their ends are named once each, in the text's order" {
  (column, ending, wanted) = each((11.5, "-ish", "refused: [1]"), (21.5, "(s)", "refused: [1, 2]"))
  var sheet = with_two_waves()
  sheet.hold_with_prefix(caret(1.5), "un")
  sheet.hold_with(caret(column), ending)
  expect sheet.corrected() == wanted
}

test "a wave and a prefix that are both refused are named, and the wave between them isn't" {
  var sheet = with_two_waves()
  sheet.hold_with(caret(11.5), "-ish")
  sheet.hold_with_prefix(caret(21.5), "un")
  _ = sheet.hold(zigzag(22.0, 24.0))
  expect sheet.corrected() == "refused: [0, 3]"
}
