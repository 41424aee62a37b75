// What becomes of the signs beside a word, such as € and %, when the word is marked.

import proofmarks { Range }
import random
import unicode
import ./pen { caret, grid, outcome, oval, right_to_left, scratch, slash, swapped, wave, waved }

test "a sign moves with its word" {
  expect swapped("(|€20|, |£15|)") == "(£15, €20)"
  expect swapped("Sales rose |50%| |nearly|.") == "Sales rose nearly 50%."
  expect swapped("Tickets cost |$5| |only|.") == "Tickets cost only $5."
  expect swapped("learn |C++| |modern| now") == "learn modern C++ now"
  expect swapped("it was |-5| |only|") == "it was only -5"
}

test "a sign moves even if the wave doesn't reach it" {
  expect swapped("It is |only| |50|% done") == "It is 50% only done"
  expect swapped("It is |only| |50|° now") == "It is 50° only now"
}

test "a swap's preview takes in the signs" {
  (shown, points) = waved(each("(|€20|, |£15|)", "(€|20|, £|15|)"))
  :mark(mark) = proofmarks.read_stroke(shown, points) else panic("the wave was read as ink")
  expect mark.range == Range { start: 1, end: 12 }
  expect mark.highlights.map(rect => (rect.left, rect.right)) == [(10.0, 40.0), (60.0, 90.0)]
}

test "words that a sign ties together move together or not at all" {
  expect swapped("heat |to| |20|°C now") == "ink: ambiguous"
  expect swapped("heat |to| |20°|C now") == "ink: ambiguous"
  expect swapped("heat to 20°|C| |now|") == "ink: ambiguous"
  expect swapped("heat |to| |20°C| now") == "heat 20°C to now"
}

test "signs that touch both words stay between them" {
  expect swapped("so |cat|+|dog| here") == "so dog+cat here"
  expect swapped("so |cat|++|dog| here") == "so dog++cat here"
  expect swapped("so |$50|+|tax| here") == "so tax+$50 here"
}

test "a sign between two words isn't handed from one to the other" {
  expect swapped(each("|50|%|左右|", "#|one|#|two|", "+|10|+|20|")) == "ink: ambiguous"
}

test "a plus stays between a word and a number" {
  expect swapped("so |cat|+|10| here") == "so 10+cat here"
}

test "it's unclear whose signs are whose when different ones touch both words" {
  expect swapped("so |€20|+|£15| here") == "ink: ambiguous"
  expect swapped("so |50%|+|20%| here") == "ink: ambiguous"
  expect swapped("so |@ann|+|@bob| here") == "ink: ambiguous"
  expect swapped("|so| |€20+£15| here") == "€20+£15 so here"
}

// Numbers are often formatted like this in Arabic and Hebrew.
test "a direction mark or a word joiner doesn't part a sign from its word" {
  hidden = each("\u{200e}", "\u{61c}\u{200f}", "\u{2060}")
  expect swapped("|50|{hidden}%{hidden} |only|") == "only{hidden} 50{hidden}%"
  expect swapped("|only| {hidden}${hidden}|50|") == "${hidden}50 {hidden}only"
  expect swapped("|to| |20|{hidden}°{hidden}C") == "ink: ambiguous"
  expect swapped("|cat|{hidden}+|dog|") == "dog{hidden}+cat"
}

test "a number can't be swapped away from a sign that a hyphen or a point holds it to" {
  expect swapped(each("|$-5|, |€-3|", "|$.50|, |€.75|", "$ .|50| |only|")) == "ink: ambiguous"
}

test "a zero-width space parts a sign from a word" {
  expect swapped("|50%|\u{200b}|off|") == "off\u{200b}50%"
}

test "a swap works the same from right to left" {
  expect outcome(right_to_left("אבג ₪20"), wave(0.0, 3.5, 7.0)) == "swap: ₪20 אבג[]"
}

test "a hyphen is a sign only where it starts a number" {
  (head, hyphen) =
    (each("", "a ", "a\u{200b}", "(", "a \"", "说“"), each("-", "\u{2010}", "\u{2011}"))
  expect swapped("{head}{hyphen}|50| |only|") == "{head}only {hyphen}50"
  expect swapped("t:\"{hyphen}|50| |only|") == "ink: ambiguous"
  expect swapped("pages 30{hyphen}|50| |only|") == "ink: ambiguous"
  expect swapped("the \"top\"{hyphen}|50| |only|") == "ink: ambiguous"
  expect swapped("(a){hyphen}|50| |only|") == "ink: ambiguous"
  expect swapped("run {hyphen}|all| |now|") == "run {hyphen}now all"
}

test "a sign that touches no word is left as it is, and so is other punctuation" {
  expect swapped("|cat| + |dog|") == "dog + cat"
  expect swapped("|cat| |dog| %") == "dog cat %"
  expect swapped("|cat| |20| #") == "20 cat #"
  expect swapped("|cat| |°| dog") == "° cat dog"
  expect swapped("*|cat| |dog|&") == "*dog cat&"
  expect swapped("#️⃣|cat| |dog|") == "#️⃣dog cat"
  expect swapped("see |Dr|. |Jones|") == "see Jones. Dr"
}

test "every mark but the wave treats a sign as a character of its own" {
  expect outcome(grid("pay $500 now"), scratch(5.0, 8.0)) == "deletion: pay $[] now"
  expect outcome(grid("at 200°C now"), oval(3.0, 6.0)) == "selection: at [200]°C now"
  expect outcome(grid("pay $500 now"), caret(5.0)) == "insertion_point: pay $[]500 now"
  expect outcome(grid("only 50% now"), slash(7.0)) == "split: only 50 []% now"
}

const words: List<Text> = ["20", "3.14", "٧٥", "cat", "Dove", "猫"]
const signs: List<Text> = ["$", "€", "£", "₹", "＄", "%", "‰", "°", "#", "@", "+", "−"]

fn any_signs(edit rng: random.Rng) -> Text {
  List.filled_by(max(rng.between(-1, 2), 0), _ => signs[rng.below(signs.size)]).join("")
}

// A word, with the signs that are written against it and no other word.
data Signed { before: Text, word: Text, after: Text }

fn Signed.text(self) -> Text { @before + @word + @after }

fn Signed.is_number(self) -> Bool { unicode.is_digit(@word.char_list()[0]) }

fn any_signed(edit rng: random.Rng, word: Str) -> Signed {
  is_negative = unicode.is_digit(word.char_list()[0]) and rng.chance(0.3)
  Signed {
    before: if is_negative { "-" } else { any_signs(edit rng) },
    word,
    after: any_signs(edit rng),
  }
}

// Marks a word for `waved`, with or without the signs on each side.
fn any_reach(edit rng: random.Rng, signed: Signed) -> Text {
  (if rng.chance(0.5) { "|{signed.before}" } else { "{signed.before}|" })
    + signed.word
    + (if rng.chance(0.5) { "{signed.after}|" } else { "|{signed.after}" })
}

test "two words change places with all of their signs, however far the wave reaches" {
  var rng = random.new(4)
  for _ in 0..3000 {
    (one, other) = (
      any_signed(edit rng, words[rng.below(words.size)]),
      any_signed(edit rng, words[rng.below(words.size)]),
    )
    (head, tail) =
      [("", ""), ("so ", " now"), ("(", ")."), ("a “", "”"), ("$ ", " %")][rng.below(5)]
    between = [" ", ", ", " ("][rng.below(3)]
    pattern = head + any_reach(edit rng, one) + between + any_reach(edit rng, other) + tail
    has_unit = head == "$ " and (one.is_number() or other.is_number())
    wanted = head + other.text() + between + one.text() + tail
    expect (pattern, swapped(pattern))
      == (pattern, if has_unit { "ink: ambiguous" } else { wanted })
  }
}

test "no wave takes a sign from its word, or parts two words that a sign ties" {
  var rng = random.new(5), swaps = 0
  for _ in 0..10_000 {
    var order = copy words
    rng.shuffle(edit order)

    // Each word is tied to the one before it by one sign, or else set apart from it.
    var text = "", units = List<Signed>(), ties = List<(Size, Text)>()
    for index, word in order {
      var signed = any_signed(edit rng, word)
      if edit units.last() is some(previous) {
        if rng.chance(0.25) {
          tie = signs[rng.below(signs.size)]
          (previous.after, signed.before) = ("", "")
          text.add(previous.text() + tie)
          ties.push((index, tie))
        } else {
          text.add(previous.text() + [" ", " ", ", ", " + ", " ("][rng.below(5)])
        }
      }

      units.push(signed)
    }

    text.add(units[units.size - 1].text())
    from = 25.0 * rng.float() - 1.0
    divide = from + 2.0 + 6.0 * rng.float()
    stroke = wave(from, divide, divide + 2.0 + 6.0 * rng.float())
    :mark(mark) = proofmarks.read_stroke(grid(text), stroke) else continue
    after = mark.apply(grid(text)).text
    swaps += 1

    for unit in units { expect after.contains(unit.text()) }
    for (index, tie) in ties {
      // Only a plus or a minus is ever untied, and only by swapping what's on its two sides.
      (left, right) = (units[index - 1].word, units[index].word)
      if after.contains(left + tie + right) { continue }
      expect tie is "+" | "−"
      at = (text.find_bytes(left + tie + right) else panic("the tie is in the text")) + left.size
      expect mark.range.start < at < mark.range.end
      expect mark.replacement
        == text[at + tie.size..mark.range.end] + tie + text[mark.range.start..at]
    }
  }

  expect swaps >= 1000
}

test "only a plus or a minus stays between two words, and only if neither has one of its own" {
  for link in signs.flat_map(sign => [sign, sign + sign, "+{sign}"]) {
    is_operator = link is "+" | "++" | "−" | "−−"
    for (one, other) in [("10", "20"), ("cat", "10"), ("10", "猫"), ("a+b", "c−d")] {
      for own in ["", "$", "+", "−", "$+", "+$", "−\u{200e}$"] {
        is_owned = link.chars.any(sign => own.chars.has(sign))
        for (pattern, wanted) in [
          ("so {own}|{one}|{link}|{other}| is", "so {other}{link}{own}{one} is"),
          ("so |{one}|{link}|{other}|{own} is", "so {other}{own}{link}{one} is"),
        ] {
          expect (pattern, swapped(pattern))
            == (pattern, if is_operator and not is_owned { wanted } else { "ink: ambiguous" })
        }
      }
    }
  }
}

test "however a sign is held to its number, a swap moves both or neither" {
  for sign in signs {
    for link in ["", "−", "-", "\u{2010}", "\u{2011}", ".", ",", "-.", "\u{200e}-", "-\u{200e}"] {
      for head in ["", "so ", "("] {
        amount = "{sign}{link}50"
        for pattern in [
          "{head}|{amount}| |only|",
          "{head}{sign}{link}|50| |only|",
          "{head}|only| |{amount}|",
          "{head}|only| {sign}{link}|50|",
        ] {
          after = swapped(pattern)
          expect (pattern, after.contains(amount) or after == "ink: ambiguous") == (pattern, true)
        }
      }
    }
  }
}

test "a hyphen or a point holds no sign that's another word's, or that isn't before a number" {
  expect swapped("|10%|-|20%|") == "20%-10%"
  expect swapped("$.|get| |all|") == "$.all get"
  expect swapped("|pay $-5| |now|") == "now pay $-5"
}
