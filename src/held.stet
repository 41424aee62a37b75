// A mark that a markup holds, and the part of the text that it has for itself.

import idmap { Id }
import ./changes { Kind, Range, Request }
import ./geometry { Point, Rect }
import ./layout { Layout }
import ./marks { Mark }

// It means something only to the markup that gave it.
pub type MarkId = Id<()>

// Why a mark can't have some text.
pub type TextError = not_held | takes_no_text | overlaps_scribble | breaks_character

TextError is Shown {
  fn text(self) -> Text {
    match self {
      :not_held => "the mark isn't held"
      :takes_no_text => "only a scribble or a caret can have text"
      :overlaps_scribble => "the scribble overlaps another"
      :breaks_character => "the text would fuse with a neighboring character"
    }
  }
}

// `range` and `replacement` preview what the mark would do if it were the only one. `kind` is what
// its stroke was read as, so a scribble is a `deletion` even if it has text.
pub type HeldMark {
  pub readonly id: MarkId,
  pub readonly points: List<Point>,
  pub readonly kind: Kind,
  pub readonly range: Range,
  pub readonly replacement: Text,
  pub readonly highlights: List<Rect>,
  pub readonly text: Text = "",  // Empty if it has none.
  pub readonly as_word: Bool = false,
  internal readonly layout: Layout,
  internal readonly request: Request,
}

internal fn HeldMark.new(id: MarkId, take points: List<Point>, mark: Mark) -> HeldMark {
  HeldMark {
    id,
    points,
    kind: mark.kind,
    range: mark.range,
    replacement: mark.replacement,
    highlights: mark.highlights,
    layout: mark.layout,
    request: mark.request,
  }
}

pub fn in_text_order(held: [HeldMark]) -> List<HeldMark> {
  held.sorted_by(mark => mark.request.text_order())
}

// Returns true if a new mark can't be held along with this one.
internal fn HeldMark.clashes_with(self, request: Request) -> Bool {
  (own, other) = (@request.extent(), request.extent())
  match (@request, request) {
    (:delete(_), :delete(_)) if @text == "" => false
    (:split(_) | :join(_), :delete(_) | :swap(_, _)) => own.reaches(other)
    (:delete(_) | :swap(_, _), :split(_) | :join(_)) => own.reaches(other)
    else => own.overlaps(other) or own == other
  }
}

// Empty text makes it a plain mark again. It's for the caller to rule out an overlap.
internal fn HeldMark.set_text(edit self, text: Str, as_word: Bool) fails TextError {
  if @request is not :delete(_) | :point_at(_) { fail :takes_no_text }
  characters = @layout.characters()
  found = if text == "" {
    changes.change_for(characters, @request)
  } else {
    changes.writing(characters, @request.extent(), text, as_word)
  }

  change = found else fail :breaks_character
  @range = change.range
  @replacement = change.replacement
  @text = text
  @as_word = as_word
}
