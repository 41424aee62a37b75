// Makes a markup's marks one at a time, from the end of the text back to the start.

import ./changes { Change, Request }
import ./characters { Characters, Span }
import ./draft { Draft, Replacement }
import ./held { HeldMark, MarkId }
import ./words

// `changes` count in the old text, and are in order and apart. `text` is the whole new text, and
// `cursor` is where the last change ends in that, if there is one.
pub data Correction { text: Text, cursor: Size?, changes: List<Replacement> }

// The marks that can't be made in their turn, in the text's order.
pub data Refused { marks: List<MarkId> }

Refused is Shown {
  fn text(self) -> Text {
    "{@marks.size.with_noun("mark", "marks")} can't be made along with the others"
  }
}

// One mark, or several scribbles that count as one deletion.
type Turn { request: Request, marks: List<MarkId>, text: Text = "", as_word: Bool = false }

// `marks` are in the text's order.
pub fn correct(original: Characters, marks: [HeldMark]) -> Correction fails Refused {
  var edited = Draft.new(original), refused = List<MarkId>()
  for turn in reverse turns_of(marks) {
    if change_in_turn(edited, turn) is some(change) {
      edited.replace(change.span, change.replacement)
    } else {
      refused.extend(turn.marks)
    }
  }

  if not refused.is_empty() {
    fail Refused { marks: marks.map(mark => mark.id).filter(id => refused.has(id)) }
  }

  correction_of(original.text, edited.replacements())
}

fn turns_of(marks: [HeldMark]) -> List<Turn> {
  var deletions = List<Turn>(), others = List<Turn>()
  for mark in marks {
    match mark.request {
      :delete(span) if mark.text == "" => add_deletion(edit deletions, span, mark.id)
      :point_at(_) if mark.text == "" => {}
      else => others.push(Turn {
        request: mark.request,
        marks: [mark.id],
        text: mark.text,
        as_word: mark.as_word,
      })
    }
  }

  // A caret between two scribbles that touch is inside their one deletion, so it goes to the end.
  for edit turn in others {
    :point_at(at) = turn.request else continue
    around = deletions.first_where(deletion => deletion.request.extent().has(at - 1)) else continue
    turn.request = :point_at(around.request.extent().end)
  }

  (deletions + others).sorted_by(turn => turn.request.text_order())
}

fn add_deletion(edit deletions: List<Turn>, span: Span, id: MarkId) {
  if edit deletions.last() is some(last) and last.request.extent().reaches(span) {
    last.request = :delete(last.request.extent().union(span))
    last.marks.push(id)
  } else {
    deletions.push(Turn { request: :delete(span), marks: [id] })
  }
}

// Returns none if the mark is refused. The marks after it may have changed what's beside it, so
// it has to meet its conditions anew.
fn change_in_turn(edited: Draft, turn: Turn) -> Change? {
  characters = edited.characters
  own = turn.request.extent()
  if turn.request is :point_at(_) {
    // A deletion may have tidied away the spaces before a caret at the start of a line.
    at = min(own.start, edited.untouched)
    return changes.writing(characters, Span { start: at, end: at }, turn.text, turn.as_word)
  }

  if own.end > edited.untouched { return none }
  if turn.text != "" {
    return changes.writing(characters, own, turn.text, turn.as_word)
  }

  request: Request = match turn.request {
    :swap(first, second) => :swap(first, try words.still_to_swap(characters, first, second))
    else => turn.request
  }

  changes.change_for(characters, request)
}

fn correction_of(old_text: Str, take replacements: List<Replacement>) -> Correction {
  var text = "", done = 0
  for change in replacements {
    text.add(old_text[done..change.range.start])
    text.add(change.replacement)
    done = change.range.end
  }

  cursor: Size? = if replacements.is_empty() { none } else { text.size }
  text.add(old_text[done..])
  Correction { text, cursor, changes: replacements }
}
