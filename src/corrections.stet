// Makes a markup's marks one at a time, from the end of the text back to the start.

import ./characters { Characters }
import ./draft { Draft, Replacement }
import ./held { HeldMark, MarkId }
import ./refusals
import ./turns { Progress, Turn, turns_of }

// `changes` count in the old text, and are in order and apart. `text` is the whole new text, and
// `cursor` is where the last change ends in that, if there is one.
pub data Correction { text: Text, cursor: Size?, changes: List<Replacement> }

// The new text is the old one with just these changes, and the cursor is at the end of the last.
internal spec fn Correction.follows_from(self, original: Characters) -> Bool {
  old_text = original.text.bytes
  head = rewritten(old_text, @changes)
  draft.are_apart(original, @changes)
    and @text.bytes == head + (old_text.slice(end_of(@changes), old_text.size) else [])
    and if @cursor is some(cursor) {
      not @changes.is_empty() and cursor == head.size
    } else {
      @changes.is_empty()
    }
}

// The new text, as far as the end of the last change.
spec fn rewritten(old_text: [u8], made: [Replacement]) -> [u8] {
  last = made.last() else return []
  before = made[..made.size - 1]
  rewritten(old_text, before)
    + (old_text.slice(end_of(before), last.range.start) else [])
    + last.replacement.bytes
}

spec fn end_of(made: [Replacement]) -> Int { made.last()?.range.end else 0 }

// The marks that can't be made in their turn, in the text's order. There are none if the markup has
// already changed the text, and is waiting for a layout.
pub data Refused { marks: List<MarkId> }

Refused is Shown {
  fn text(self) -> Text {
    if @marks.is_empty() {
      return "the markup has been applied, and no layout has been given since"
    }

    "{@marks.size.with_noun("mark", "marks")} can't be made along with the others"
  }
}

// `marks` are in the text's order.
pub fn correct(original: Characters, marks: [HeldMark]) -> Correction fails Refused {
  claim if succeeds { result.follows_from(original) }

  var turns = turns_of(marks), refused = List<MarkId>()
  loop {
    decreases turns.size

    // Text lands on a wave's start after its turn, so the others are tried again without the wave.
    attempt = make_turns(original, turns)
    count = turns.size
    turns.retain(turn => not turn.marks.any(id => attempt.waves_with_text_before.has(id)))
    refused += attempt.waves_with_text_before
    if turns.size < count { continue }

    refused += attempt.refused
    if not refused.is_empty() {
      fail Refused { marks: marks.map(mark => mark.id).filter(id => refused.has(id)) }
    }

    return correction_of(original, attempt.edited.replacements())
  }
}

// `refused` were left out in their own turns. `waves_with_text_before` were made, and only refused
// once an earlier mark had put text against their start.
type Attempt { edited: Draft, refused: List<MarkId>, waves_with_text_before: List<MarkId> }

fn make_turns(original: Characters, turns: [Turn]) -> Attempt {
  claim identical(result.edited.original, original)

  var progress = Progress.new(original)
  var refused = List<MarkId>(), waves_with_text_before = List<MarkId>()
  for turn in reverse turns {
    change = refusals.change_in_turn(progress, turn) else {
      refused.extend(turn.marks)
      continue
    }

    landed = progress.make(turn, change)
    if turn.text != "" {
      waves_with_text_before += refusals.wave_refused_by(progress, landed)
    }
  }

  Attempt { edited: progress.edited, refused, waves_with_text_before }
}

fn correction_of(original: Characters, replacements: [Replacement]) -> Correction {
  proved require draft.are_apart(original, replacements)
  claim result.follows_from(original)

  old_text = original.text
  var text = "", done = 0
  for index, change in replacements {
    invariant done == end_of(replacements[..index]) and old_text.is_boundary(done)

    // The text so far has the changes so far, and the old text between them.
    invariant text.bytes == rewritten(old_text.bytes, replacements[..index])

    text.add(old_text[done..change.range.start])
    text.add(change.replacement)
    done = change.range.end
  }

  cursor: Size? = if replacements.is_empty() { none } else { text.size }
  text.add(old_text[done..])
  Correction { text, cursor, changes: replacements }
}
