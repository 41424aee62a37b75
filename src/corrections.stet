// Makes a markup's marks one at a time, from the end of the text back to the start.

import ./changes { Change }
import ./characters { Characters, Span }
import ./draft { Draft, Replacement }
import ./held { HeldMark, MarkId }
import ./spacing
import ./turns { Progress, Turn, turns_of }
import ./words

// `changes` count in the old text, and are in order and apart. `text` is the whole new text, and
// `cursor` is where the last change ends in that, if there is one.
pub data Correction { text: Text, cursor: Size?, changes: List<Replacement> }

// The new text is the old one with just these changes, and the cursor is at the end of the last.
internal spec fn Correction.follows_from(self, original: Characters) -> Bool {
  old_text = original.text.bytes
  head = rewritten(old_text, @changes)
  draft.are_apart(original, @changes)
    and @text.bytes == head + (old_text.slice(end_of(@changes), old_text.size) else [])
    and if @cursor is some(cursor) {
      not @changes.is_empty() and cursor == head.size
    } else {
      @changes.is_empty()
    }
}

// The new text, as far as the end of the last change.
spec fn rewritten(old_text: [u8], made: [Replacement]) -> [u8] {
  last = made.last() else return []
  before = made[..made.size - 1]
  rewritten(old_text, before)
    + (old_text.slice(end_of(before), last.range.start) else [])
    + last.replacement.bytes
}

spec fn end_of(made: [Replacement]) -> Int { made.last()?.range.end else 0 }

// The marks that can't be made in their turn, in the text's order. There are none if the markup has
// already changed the text, and is waiting for a layout.
pub data Refused { marks: List<MarkId> }

Refused is Shown {
  fn text(self) -> Text {
    if @marks.is_empty() {
      return "the markup has been applied, and no layout has been given since"
    }

    "{@marks.size.with_noun("mark", "marks")} can't be made along with the others"
  }
}

// `marks` are in the text's order.
pub fn correct(original: Characters, marks: [HeldMark]) -> Correction fails Refused {
  claim if succeeds { result.follows_from(original) }

  var turns = turns_of(marks), refused = List<MarkId>()
  loop {
    decreases turns.size

    // Text lands on a wave's start after its turn, so the others are tried again without the wave.
    attempt = make_turns(original, turns)
    count = turns.size
    turns.retain(turn => not turn.marks.any(id => attempt.waves_with_text_before.has(id)))
    refused += attempt.waves_with_text_before
    if turns.size < count { continue }

    refused += attempt.refused
    if not refused.is_empty() {
      fail Refused { marks: marks.map(mark => mark.id).filter(id => refused.has(id)) }
    }

    return correction_of(original, attempt.edited.replacements())
  }
}

// `refused` were left out in their own turns. `waves_with_text_before` were made, and only refused
// once an earlier mark had put text against their start.
type Attempt { edited: Draft, refused: List<MarkId>, waves_with_text_before: List<MarkId> }

fn make_turns(original: Characters, turns: [Turn]) -> Attempt {
  claim identical(result.edited.original, original)

  var progress = Progress.new(original)
  var refused = List<MarkId>(), waves_with_text_before = List<MarkId>()
  for turn in reverse turns {
    change = change_in_turn(progress.edited, turn) else {
      refused.extend(turn.marks)
      continue
    }

    if turn.manner is :as_prefix and has_lost_its_spaces(progress, turn, change) {
      refused.extend(turn.marks)
      continue
    }

    // An ending that was added to a wave's second word would be left on its first.
    if turn.request is :swap(_, _) and has_added_word_from(progress, change.span.end) {
      refused.extend(turn.marks)
      continue
    }

    landed = progress.make(turn, change)
    if turn.text != ""
        and progress.nearest_wave is some(wave)
        and words.is_added_to(
          progress.edited.characters,
          landed,
          progress.edited.position_of(wave.start),
        ) {
      waves_with_text_before.extend(wave.marks)
    }
  }

  Attempt { edited: progress.edited, refused, waves_with_text_before }
}

// Returns true if added text starts at this position, and has a word before its first blank. That
// text may come from several marks, and invisible characters are looked past.
fn has_added_word_from(progress: Progress, start: Size) -> Bool {
  characters = progress.edited.characters
  for at in start..characters.count() {
    if characters.roles[at] is :invisible { continue }
    if not progress.is_added(at) { return false }
    if characters.roles[at].is_word and not characters.needs_no_spaces(at) { return true }
  }

  false
}

// Returns true if deleting a prefix's word would leave it against the word before.
fn has_lost_its_spaces(progress: Progress, prefix: Turn, change: Change) -> Bool {
  require change.span.end <= progress.edited.characters.count()

  edited = progress.edited
  caret = min(prefix.request.extent().start, edited.untouched)
  progress.deleted_from is some(word)
    and spacing.prefix_place(edited.original, caret) == word
    and spacing.is_parted(edited.original, word)
    and not spacing.is_parted(edited.characters, change.span.start)
}

// Returns none if the mark is refused. The marks after it may have changed what's beside it, so
// it has to meet its conditions anew.
fn change_in_turn(edited: Draft, turn: Turn) -> Change? {
  claim if result is some(change) {
    change.span.end <= edited.characters.count()
      and (change.span.start <= edited.untouched
        or (turn.manner is :as_prefix and change.span.size() == 0))
  }

  // It changes no character but its own, the spaces that a deletion tidies and a swapped word's
  // signs.
  claim if result is some(change) {
    every at in change.span.start..change.span.end {
      role = edited.characters.roles[at]
      turn.request.extent().has(at)
        or (turn.request is :delete(_) and turn.text == "" and role is :space)
        or (turn.request is :swap(_, _) and role is :sign | :invisible)
    }
  }

  // A prefix adds its own text and nothing else. It never lands beyond a word, punctuation, a tab
  // or a line break that's after its caret.
  claim if turn.manner is :as_prefix
      and turn.request is :point_at(caret)
      and result is some(change) {
    change.replacement == turn.text
      and change.span.size() == 0
      and every at in min(caret, edited.untouched)..change.span.start {
        edited.characters.roles[at] is :space | :word_break | :invisible
      }
  }

  claim if turn.manner is :as_prefix
      and turn.request is :point_at(caret)
      and result is some(change) {
    spacing.is_prefix_place(
      edited.characters.roles,
      min(caret, edited.untouched),
      change.span.start,
    )
  }

  characters = edited.characters
  own = turn.request.extent()
  if turn.request is :point_at(_) {
    // A deletion may have tidied away the spaces before a caret at the start of a line.
    at = min(own.start, edited.untouched)
    return changes.adding_text(characters, Span { start: at, end: at }, turn.text, turn.manner)
  }

  if own.end > edited.untouched { return none }
  if turn.text != "" {
    return changes.adding_text(characters, own, turn.text, turn.manner)
  }

  // A word that's grown beyond a direction mark is longer too.
  if turn.request is :swap(_, _)
      and characters.run_together(own.end, own.end)
      and not edited.original.run_together(own.end, own.end) {
    return none
  }

  changes.change_for(characters, try changes.renewed(characters, turn.request))
}

fn correction_of(original: Characters, replacements: [Replacement]) -> Correction {
  proved require draft.are_apart(original, replacements)
  claim result.follows_from(original)

  old_text = original.text
  var text = "", done = 0
  for index, change in replacements {
    invariant done == end_of(replacements[..index]) and old_text.is_boundary(done)

    // The text so far has the changes so far, and the old text between them.
    invariant text.bytes == rewritten(old_text.bytes, replacements[..index])

    text.add(old_text[done..change.range.start])
    text.add(change.replacement)
    done = change.range.end
  }

  cursor: Size? = if replacements.is_empty() { none } else { text.size }
  text.add(old_text[done..])
  Correction { text, cursor, changes: replacements }
}
