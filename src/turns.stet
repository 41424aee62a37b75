// Gives a markup's marks their turns, and keeps track of what the turns so far have done.

import ./changes { Change, Manner, Request }
import ./characters { Characters, Span }
import ./draft { Draft, Place }
import ./held { HeldMark, MarkId }

// One mark, or several scribbles that count as one deletion.
pub data Turn { request: Request, marks: List<MarkId>, text: Text = "", manner: Manner = :exactly }

// `marks` are in the text's order, and so are the turns, which are made from the last to the first.
pub fn turns_of(marks: [HeldMark]) -> List<Turn> {
  var deletions = List<Turn>(), others = List<Turn>()
  for mark in marks {
    match mark.request {
      :delete(span) if mark.text == "" => add_deletion(edit deletions, span, mark.id)
      :point_at(_) if mark.text == "" => {}
      else => others.push(Turn {
        request: mark.request,
        marks: [mark.id],
        text: mark.text,
        manner: mark.manner(),
      })
    }
  }

  // A caret between two scribbles that touch is inside their one deletion, so it goes to the end.
  for edit turn in others {
    :point_at(at) = turn.request else continue
    around = deletions.first_where(deletion => deletion.request.extent().has(at - 1)) else continue
    turn.request = :point_at(around.request.extent().end)
  }

  (deletions + others).sorted_by(turn => turn.request.text_order())
}

fn add_deletion(edit deletions: List<Turn>, span: Span, id: MarkId) {
  if edit deletions.last() is some(last) and last.request.extent().overlaps_or_touches(span) {
    last.request = :delete(last.request.extent().union(span))
    last.marks.push(id)
  } else {
    deletions.push(Turn { request: :delete(span), marks: [id] })
  }
}

// A wave that's been made.
pub data Swapped { marks: List<MarkId>, start: Place }

// The draft that the turns so far have made, and what else the remaining ones are judged by.
pub type Progress {
  pub readonly edited: Draft,
  pub readonly nearest_wave: Swapped? = none,
  pub readonly deleted_from: Size? = none,  // Where the nearest deletion starts, in the original.
  added: Set<Place> = Set(),
}

pub fn Progress.new(original: Characters) -> Progress { Progress { edited: Draft.new(original) } }

// Returns true if the character at this position is from a caret's or a scribble's text. Blanks
// don't count, since a deletion may yet tidy them away, or a prefix go in after them.
pub fn Progress.is_added(self, at: Size) -> Bool {
  require at < @edited.characters.count()

  @added.has(@edited.place_at(at))
}

// Makes a turn's change, and returns the span that its replacement has in the draft.
pub fn Progress.make(edit self, turn: Turn, change: Change) -> Span {
  require change.span.end <= @edited.characters.count()
  require change.span.start <= @edited.untouched or change.span.size() == 0
  claim result.end <= @edited.characters.count()
  claim identical(@edited.original, old @edited.original)

  end = @edited.place_at(change.span.end)
  if change.span.start > @edited.untouched {
    @edited.insert(change.span.start, change.replacement)
  } else {
    @edited.replace(change.span, change.replacement)
  }

  landed = Span { start: change.span.start, end: @edited.position_of(end) }
  if turn.text != "" {
    for at in landed.start..landed.end {
      if not @edited.characters.roles[at].is_blank { @added.add(@edited.place_at(at)) }
    }
  } else if turn.request is :swap(_, _) {
    @nearest_wave = Swapped { marks: turn.marks, start: @edited.place_at(landed.start) }
  } else if turn.request is :delete(marked) {
    @deleted_from = marked.start
  }

  landed
}
