// A swap mustn't leave a part of an amount behind, since the line would still look right.

import proofmarks
import random
import unicode
import ./pen { grid, outcome, swapped, wave }

test "two prices aren't swapped away from their minus or their currency" {
  pattern = each(
    "-|$50|, |$30|",
    "-.|50|, .|70|",
    "$(|50|), €(|30|)",
    "|20| €, |15| £",
    "|20|\u{a0}€, |15|\u{a0}£",
  )

  expect swapped(pattern) == "ink: ambiguous"
}

test "a number isn't swapped away from what's written with it" {
  pattern = each(
    "|50|％ |only|",
    "|50| % |only|",
    "±|50| |only|",
    "–|50| |only|",
    ".|50| |only|",
    "<|50| |only|",
    "at 10:|30| |today|",
    "|at| |10|:30 today",
    "at |10:30|, |11:45| or",
  )

  expect swapped(pattern) == "ink: ambiguous"
}

test "a number moves out of ordinary punctuation, and across a range or a sum" {
  expect swapped("(|€20|, |£15|)") == "(£15, €20)"
  expect swapped("pages |10|–|20| now") == "pages 20–10 now"
  expect swapped("so |12| + |34| is") == "so 34 + 12 is"
  expect swapped("it is |50|, |only|.") == "it is only, 50."
}

// N and M stand for numbers.
const forms: List<Text> = [
  "N",
  "$N",
  "N%",
  "-N",
  "-$N",
  "$-N",
  "−.N",
  "$(N)",
  "±N",
  "≤N",
  "N％",
  "N٪",
  "N*",
  "N €",
  "€ N",
  "€ -N",
  "N\u{a0}£",
  "N\u{202f}‰",
  "N \u{200f}₪",
  "N:M",
  "N/M",
  "N–M",
]

test "every amount on a line comes through any wave whole" {
  var rng = random.new(8), swaps = 0
  for _ in 0..10_000 {
    var text = "", amounts = List<(Text, Text)>()
    for index in 0..4 {
      (one, other) = ("{10 + index}", "{20 + index}")
      form = if rng.chance(0.3) { "cat" } else { forms[rng.below(forms.size)] }
      amount = form.replace("N", one).replace("M", other)
      text.add(amount + [" ", ", "][rng.below(2)])

      // An amount's two numbers may be what's swapped.
      amounts.push(
        (amount, if form.has('M') { form.replace("N", other).replace("M", one) } else { amount })
      )
    }

    from = 18.0 * rng.float() - 1.0
    divide = from + 2.0 + 5.0 * rng.float()
    stroke = wave(from, divide, divide + 2.0 + 5.0 * rng.float())
    :mark(mark) = proofmarks.read_stroke(grid(text), stroke) else continue
    after = mark.apply(grid(text)).text
    swaps += 1

    for (amount, turned) in amounts {
      expect (text, after, after.contains(amount) or after.contains(turned)) == (text, after, true)
    }
  }

  expect swaps >= 500
}

test "no symbol or dash that Unicode has is left behind by a number" {
  for number in 0..=0x10ffff {
    code = Char.of(u32(number)) else continue
    if unicode.category(code) is not :math_symbol | :currency_symbol | :dash_punctuation {
      continue
    }

    if code is '◽' | '◾' { continue }  // These are emoji, and so words.

    left = F64(unicode.char_width(code))
    for (after, whole) in [
      (outcome(grid("{code}50 only"), wave(left, left + 2.5, left + 7.0)), "only {code}50[]"),
      (outcome(grid("only 50{code}"), wave(0.0, 4.5, 7.0)), "50{code} only[]"),
    ] {
      if after != "ink: ambiguous" { expect after == "swap: {whole}" }
    }

    if unicode.category(code) is :currency_symbol {
      expect swapped("{code} |50| |only|") == "ink: ambiguous"
      expect swapped("|only| |50| {code}") == "ink: ambiguous"
    }
  }
}

// Each piece, and whether it has a number at its start and at its end.
const pieces: List<(Text, Bool, Bool)> = [
  ("50", true, true),
  ("٧٥", true, true),
  ("3rd", true, true),
  ("#50°", true, true),
  ("50 men", true, false),
  ("top 50", false, true),
  ("B52", false, false),
  ("a 50 b", false, false),
]

test "a swap is refused exactly when what comes before a number ties it" {
  tying = [
    "<",
    "a/",
    ".",
    "a,",
    ")",
    "t:\"",
    "*(",
    "€(",
    "1(",
    "1st(“",
    "€ ",
    "a % ",
    "‰\u{a0}",
    "<\u{200e}",
    "€\u{200f} \u{200f}",
    "€\u{200b}",
  ]
  harmless = [
    "",
    "so ",
    "(",
    "a (“",
    "'",
    "f(",
    "B1(",
    "1 ",
    "1, ",
    "1 (",
    "€  ",
    "€\t",
    "€ (",
    "1€ ",
    "+ ",
    "< ",
    "<\u{200b}",
  ]
  for (piece, is_number, _) in pieces {
    for head in tying[..] + harmless {
      is_tied = is_number and tying.has(head)
      for (pattern, wanted) in [
        ("{head}|{piece}| |only|", "{head}only {piece}"),
        ("|only| {head}|{piece}|", "{piece} {head}only"),
      ] {
        // Nothing swaps across a word or a tab.
        if pattern.starts_with("|only")
            and head.chars.any(c => c.is_digit() or unicode.is_letter(c) or c == '\t') {
          continue
        }

        expect (pattern, swapped(pattern))
          == (pattern, if is_tied { "ink: ambiguous" } else { wanted })
      }
    }
  }
}

test "a swap is refused exactly when what comes after a number ties it" {
  tying = [
    "％",
    "/a",
    "(",
    "—",
    ")*",
    ")€",
    ":30",
    ").5th",
    " €",
    " % a",
    "\u{a0}‰",
    "\u{200e}％",
    "\u{200f} \u{200f}₪",
    "\u{200b}€",
  ]
  harmless = [
    "",
    " so",
    ".",
    "”),",
    ":a",
    ":B1",
    " 1",
    ", 1",
    "  €",
    "\t€",
    ") €",
    " €1",
    " kg",
    " +",
    " <",
    "\u{200b}*",
  ]
  for (piece, _, is_number) in pieces {
    for tail in tying[..] + harmless {
      is_tied = is_number and tying.has(tail)
      for (pattern, wanted) in [
        ("|only| |{piece}|{tail}", "{piece} only{tail}"),
        ("|{piece}|{tail} |only|", "only{tail} {piece}"),
      ] {
        // Nothing swaps across a word or a tab.
        if pattern.ends_with("only|")
            and tail.chars.any(c => c.is_digit() or unicode.is_letter(c) or c == '\t') {
          continue
        }

        expect (pattern, swapped(pattern))
          == (pattern, if is_tied { "ink: ambiguous" } else { wanted })
      }
    }
  }
}

test "one character may stand between two numbers that change places, and between nothing else" {
  for link in ["–", "-", ":", "/", "×", "\u{2060}–\u{2060}"] {
    expect swapped("so |10|{link}|20| is") == "so 20{link}10 is"
    expect swapped("so |$10|{link}|$20| is") == "so $20{link}$10 is"
    for pattern in [
      "so |10|{link}{link}|20| is",
      "|so 10|{link}|20| is",
      "so |10|{link}|20 is|",
      "so |ten|{link}|20| is",
      "so |10|{link}|20|{link}30",
      "50{link}|10|{link}|20| is",
    ] {
      expect (pattern, swapped(pattern)) == (pattern, "ink: ambiguous")
    }
  }

  expect swapped("so |10|–|ten| is") == "ink: ambiguous"
}
