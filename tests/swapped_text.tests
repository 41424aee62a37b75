// Text that's put against the start of a wave's first piece may be meant for that word or for its
// place.

import proofmarks { Refused }
import ./marking { Sheet }
import ./pen { caret, waved, zigzag }

// Returns a markup that holds the wave that `waved` draws.
fn with_wave(pattern: Str) -> Sheet {
  (shown, points) = waved(pattern)
  var sheet = Sheet.new(shown)
  _ = sheet.hold(points)
  sheet
}

fn expect_only_wave_refused(edit sheet: Sheet) {
  ids = sheet.ids()
  named = Refused { marks: [ids[ids.size - 1]] }
  expect sheet.markup.preview_all() fails refused and refused == named
  expect sheet.markup.apply() fails refused and refused == named
  expect sheet.ids() == ids
}

test "a wave is refused if a prefix would go against its first word" {
  (pattern, column, prefix, alone) = each(
    ("it costs |50| |only|", 8.5, "$", "it costs $50 only"),
    ("pay |20| |30|", 3.5, "-", "pay -20 30"),
  )

  var sheet = with_wave(pattern)
  sheet.hold_with_prefix(caret(column), prefix)
  expect_only_wave_refused(edit sheet)
  _ = sheet.markup.take_back(sheet.ids()[1])
  expect sheet.corrected() == alone
}

test "so it is for a caret's exact text, and for a scribble's" {
  (pattern, stroke, text) =
    each(("(|happy| |very|)", caret(1.0), "un"), ("(|red| |green|)", zigzag(0.0, 1.0), "$"))
  var sheet = with_wave(pattern)
  sheet.hold_with(stroke, text)
  expect_only_wave_refused(edit sheet)
}

test "a quotation mark or a whole word may go before a wave" {
  var quoted = with_wave("he said |cat| |black|")
  quoted.hold_with_prefix(caret(7.5), "\"")
  quoted.hold_with(caret(17.0), "\"")
  expect quoted.corrected() == "he said \"black cat\""

  var worded = with_wave("(|happy| |very|)")
  worded.hold_with(caret(1.0), "so", as_word: true)
  expect worded.corrected() == "(so very happy)"
}
