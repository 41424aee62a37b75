// Makes a markup's marks one at a time, from the end of the text back to the start.

import ./changes { Change, Manner, Request }
import ./characters { Characters, Span }
import ./draft { Draft, Replacement }
import ./held { HeldMark, MarkId }
import ./spacing
import ./words

// `changes` count in the old text, and are in order and apart. `text` is the whole new text, and
// `cursor` is where the last change ends in that, if there is one.
pub data Correction { text: Text, cursor: Size?, changes: List<Replacement> }

// The new text is the old one with just these changes, and the cursor is at the end of the last.
internal spec fn Correction.follows_from(self, original: Characters) -> Bool {
  old_text = original.text.bytes
  head = rewritten(old_text, @changes)
  draft.are_apart(original, @changes)
    and @text.bytes == head + (old_text.slice(end_of(@changes), old_text.size) else [])
    and if @cursor is some(cursor) {
      not @changes.is_empty() and cursor == head.size
    } else {
      @changes.is_empty()
    }
}

// The new text, as far as the end of the last change.
spec fn rewritten(old_text: [u8], made: [Replacement]) -> [u8] {
  last = made.last() else return []
  before = made[..made.size - 1]
  rewritten(old_text, before)
    + (old_text.slice(end_of(before), last.range.start) else [])
    + last.replacement.bytes
}

spec fn end_of(made: [Replacement]) -> Int { made.last()?.range.end else 0 }

// The marks that can't be made in their turn, in the text's order. There are none if the markup has
// already changed the text, and is waiting for a layout.
pub data Refused { marks: List<MarkId> }

Refused is Shown {
  fn text(self) -> Text {
    if @marks.is_empty() {
      return "the markup has been applied, and no layout has been given since"
    }

    "{@marks.size.with_noun("mark", "marks")} can't be made along with the others"
  }
}

// One mark, or several scribbles that count as one deletion.
type Turn { request: Request, marks: List<MarkId>, text: Text = "", manner: Manner = :exactly }

// `marks` are in the text's order.
pub fn correct(original: Characters, marks: [HeldMark]) -> Correction fails Refused {
  claim if succeeds { result.follows_from(original) }

  var turns = turns_of(marks), refused = List<MarkId>()
  loop {
    decreases turns.size

    // Text lands on a wave's start after its turn, so the others are tried again without the wave.
    attempt = make_turns(original, turns)
    count = turns.size
    turns.retain(turn => not turn.marks.any(id => attempt.waves_with_text.has(id)))
    refused += attempt.waves_with_text
    if turns.size < count { continue }

    refused += attempt.refused
    if not refused.is_empty() {
      fail Refused { marks: marks.map(mark => mark.id).filter(id => refused.has(id)) }
    }

    return correction_of(original, attempt.edited.replacements())
  }
}

// `refused` were left out. `waves_with_text` were made, and then had text added to their start.
type Attempt { edited: Draft, refused: List<MarkId>, waves_with_text: List<MarkId> }

// A wave that's been made, and how many characters there are from its start to the end of the text.
// Editing what comes before it doesn't change that.
type Swapped { marks: List<MarkId>, following: Int }

// The characters that carets and scribbles have added, also counted from the end of the text.
// Blanks are left out, since a deletion may yet tidy them away, or a prefix go in after them.
type Written { places: Set<Int> = Set() }

fn Written.add(edit self, characters: Characters, added: Span) {
  require added.end <= characters.count()

  for at in added.start..added.end {
    if not characters.roles[at].is_blank { @places.add(characters.count() - at) }
  }
}

// Returns true if added text starts at this position, and has a word before its first blank. That
// text may come from several marks, and invisible characters are looked past.
fn Written.has_word_from(self, characters: Characters, start: Size) -> Bool {
  for at in start..characters.count() {
    if characters.roles[at] is :invisible { continue }
    if not @places.has(characters.count() - at) { return false }
    if characters.roles[at].is_word and not characters.needs_no_spaces(at) { return true }
  }

  false
}

fn make_turns(original: Characters, turns: [Turn]) -> Attempt {
  claim identical(result.edited.original, original)

  var edited = Draft.new(original), refused = List<MarkId>(), waves_with_text = List<MarkId>()
  var nearest: Swapped? = none, deleted_from: Size? = none, written = Written {}
  for turn in reverse turns {
    change = change_in_turn(edited, turn) else {
      refused.extend(turn.marks)
      continue
    }

    if turn.manner is :as_prefix and has_lost_its_spaces(edited, turn, change, deleted_from) {
      refused.extend(turn.marks)
      continue
    }

    // An ending that was added to a wave's second word would be left on its first.
    if turn.request is :swap(_, _) and written.has_word_from(edited.characters, change.span.end) {
      refused.extend(turn.marks)
      continue
    }

    following = edited.characters.count() - change.span.end
    if change.span.start > edited.untouched {
      edited.insert(change.span.start, change.replacement)
    } else {
      edited.replace(change.span, change.replacement)
    }

    count = edited.characters.count()
    if turn.request is :swap(_, _) {
      nearest = Swapped { marks: turn.marks, following: count - change.span.start }
    } else if turn.text == "" and turn.request is :delete(marked) {
      deleted_from = marked.start
    } else if turn.text != "" {
      added = Span { start: change.span.start, end: count - following }
      written.add(edited.characters, added)
      if nearest is some(wave)
          and words.is_added_to(edited.characters, added, count - wave.following) {
        waves_with_text.extend(wave.marks)
      }
    }
  }

  Attempt { edited, refused, waves_with_text }
}

// Returns true if deleting a prefix's word would leave it against the word before. `deleted_from`
// is where the nearest deletion after it starts.
fn has_lost_its_spaces(edited: Draft, prefix: Turn, change: Change, deleted_from: Size?) -> Bool {
  require change.span.end <= edited.characters.count()

  caret = min(prefix.request.extent().start, edited.untouched)
  deleted_from is some(word)
    and spacing.prefix_place(edited.original, caret) == word
    and spacing.is_parted(edited.original, word)
    and not spacing.is_parted(edited.characters, change.span.start)
}

fn turns_of(marks: [HeldMark]) -> List<Turn> {
  var deletions = List<Turn>(), others = List<Turn>()
  for mark in marks {
    match mark.request {
      :delete(span) if mark.text == "" => add_deletion(edit deletions, span, mark.id)
      :point_at(_) if mark.text == "" => {}
      else => others.push(Turn {
        request: mark.request,
        marks: [mark.id],
        text: mark.text,
        manner: mark.manner(),
      })
    }
  }

  // A caret between two scribbles that touch is inside their one deletion, so it goes to the end.
  for edit turn in others {
    :point_at(at) = turn.request else continue
    around = deletions.first_where(deletion => deletion.request.extent().has(at - 1)) else continue
    turn.request = :point_at(around.request.extent().end)
  }

  (deletions + others).sorted_by(turn => turn.request.text_order())
}

fn add_deletion(edit deletions: List<Turn>, span: Span, id: MarkId) {
  if edit deletions.last() is some(last) and last.request.extent().reaches(span) {
    last.request = :delete(last.request.extent().union(span))
    last.marks.push(id)
  } else {
    deletions.push(Turn { request: :delete(span), marks: [id] })
  }
}

// Returns none if the mark is refused. The marks after it may have changed what's beside it, so
// it has to meet its conditions anew.
fn change_in_turn(edited: Draft, turn: Turn) -> Change? {
  claim if result is some(change) {
    change.span.end <= edited.characters.count()
      and (change.span.start <= edited.untouched
        or (turn.manner is :as_prefix and change.span.size() == 0))
  }

  // It changes no character but its own, the spaces that a deletion tidies and a swapped word's
  // signs.
  claim if result is some(change) {
    every at in change.span.start..change.span.end {
      role = edited.characters.roles[at]
      turn.request.extent().has(at)
        or (turn.request is :delete(_) and turn.text == "" and role is :space)
        or (turn.request is :swap(_, _) and role is :sign | :invisible)
    }
  }

  // A prefix adds its own text and nothing else. It never lands beyond a word, punctuation, a tab
  // or a line break that's after its caret.
  claim if turn.manner is :as_prefix
      and turn.request is :point_at(caret)
      and result is some(change) {
    change.replacement == turn.text
      and change.span.size() == 0
      and every at in min(caret, edited.untouched)..change.span.start {
        edited.characters.roles[at] is :space | :word_break | :invisible
      }
  }

  claim if turn.manner is :as_prefix
      and turn.request is :point_at(caret)
      and result is some(change) {
    spacing.is_prefix_place(
      edited.characters.roles,
      min(caret, edited.untouched),
      change.span.start,
    )
  }

  characters = edited.characters
  own = turn.request.extent()
  if turn.request is :point_at(_) {
    // A deletion may have tidied away the spaces before a caret at the start of a line.
    at = min(own.start, edited.untouched)
    return changes.adding_text(characters, Span { start: at, end: at }, turn.text, turn.manner)
  }

  if own.end > edited.untouched { return none }
  if turn.text != "" {
    return changes.adding_text(characters, own, turn.text, turn.manner)
  }

  // A word that's grown beyond a direction mark is longer too.
  if turn.request is :swap(_, _)
      and characters.run_together(own.end, own.end)
      and not edited.original.run_together(own.end, own.end) {
    return none
  }

  changes.change_for(characters, try changes.renewed(characters, turn.request))
}

fn correction_of(original: Characters, replacements: [Replacement]) -> Correction {
  proved require draft.are_apart(original, replacements)
  claim result.follows_from(original)

  old_text = original.text
  var text = "", done = 0
  for index, change in replacements {
    invariant done == end_of(replacements[..index]) and old_text.is_boundary(done)

    // The text so far has the changes so far, and the old text between them.
    invariant text.bytes == rewritten(old_text.bytes, replacements[..index])

    text.add(old_text[done..change.range.start])
    text.add(change.replacement)
    done = change.range.end
  }

  cursor: Size? = if replacements.is_empty() { none } else { text.size }
  text.add(old_text[done..])
  Correction { text, cursor, changes: replacements }
}
