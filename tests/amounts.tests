// A swap mustn't leave a part of an amount behind, since the line would still look right.

import ./pen { swapped }

test "two prices aren't swapped away from their minus or their currency" {
  pattern = each(
    "-|$50|, |$30|",
    "-.|50|, .|70|",
    "$(|50|), €(|30|)",
    "|20| €, |15| £",
    "|20|\u{a0}€, |15|\u{a0}£",
  )

  expect swapped(pattern) == "ink: ambiguous"
}

test "a number isn't swapped away from what's written with it" {
  pattern = each(
    "|50|％ |only|",
    "|50| % |only|",
    "±|50| |only|",
    "–|50| |only|",
    ".|50| |only|",
    "<|50| |only|",
    "at 10:|30| |today|",
    "|at| |10|:30 today",
    "at |10:30|, |11:45| or",
  )

  expect swapped(pattern) == "ink: ambiguous"
}

test "a number moves out of ordinary punctuation, and across a range or a sum" {
  expect swapped("(|€20|, |£15|)") == "(£15, €20)"
  expect swapped("pages |10|–|20| now") == "pages 20–10 now"
  expect swapped("so |12| + |34| is") == "so 34 + 12 is"
  expect swapped("it is |50|, |only|.") == "it is only, 50."
}
