// A mark that a markup holds, and the part of the text that it has for itself.

import idmap { Id }
import ./changes { Kind, Manner, Range, Request }
import ./geometry { Point, Rect }
import ./layout { Layout }
import ./marks { Mark }

// It means something only to the markup that gave it.
pub type MarkId = Id<()>

// Why a mark can't have some text.
pub type TextError = not_held | takes_no_text | overlaps_scribble | breaks_character

TextError is Shown {
  fn text(self) -> Text {
    match self {
      :not_held => "the mark isn't held"
      :takes_no_text => "only a scribble or a caret can have text"
      :overlaps_scribble => "the scribble overlaps another"
      :breaks_character => "the text would fuse with a neighboring character"
    }
  }
}

// `range` and `replacement` preview what the mark would do if it were the only one. `kind` is what
// its stroke was read as, so a scribble is a `deletion` even if it has text. If its text is a
// prefix, `range` and `highlights` are where that goes.
pub type HeldMark {
  pub readonly id: MarkId,
  pub readonly points: List<Point>,
  pub readonly kind: Kind,
  pub readonly range: Range,
  pub readonly replacement: Text,
  pub readonly highlights: List<Rect>,
  pub readonly text: Text = "",  // Empty if it has none.
  pub readonly as_word: Bool = false,
  pub readonly as_prefix: Bool = false,  // True only for a caret that has text.
  internal readonly layout: Layout,
  internal readonly request: Request,
  own_highlights: List<Rect>,  // Those that it has without a prefix.
}
  claim changes.is_allowed(@layout.characters(), @request)

  // Only a caret's text is a prefix, and then its preview is where that goes.
  claim if @as_prefix {
    @request is :point_at(caret)
      and @text != ""
      and not @as_word
      and changes.adds_prefix(@layout.characters(), caret, @text, @range, @replacement)
  }

  // Any other caret's preview is at its own place.
  claim if not @as_prefix and @request is :point_at(caret) {
    @range.start == @range.end == @layout.characters().offsets[caret]
  }

  claim if not @as_prefix { identical(@highlights, @own_highlights) }

// `has_text` is true if either mark has some.
pub spec fn clash(one: Request, other: Request, has_text: Bool) -> Bool {
  if one is :delete(_) and other is :delete(_) and not has_text { return false }
  is_in_the_way(one, other) or is_in_the_way(other, one)
}

spec fn is_in_the_way(one: Request, other: Request) -> Bool {
  (own, its) = (one.extent(), other.extent())
  is_place = one is :split(_) | :point_at(_)
  (any at in own.start..own.end { its.has(at) })
    or (is_place and other is :split(_) | :point_at(_) and own.start == its.start)
    or (is_place and its.has(own.start - 1) and its.has(own.start))
    or (one is :split(_) | :join(_)
      and other is :delete(_) | :swap(_, _)
      and (own.end == its.start or its.end == own.start))
}

internal fn HeldMark.new(id: MarkId, take points: List<Point>, mark: Mark) -> HeldMark {
  HeldMark {
    id,
    points,
    kind: mark.kind,
    range: mark.range,
    replacement: mark.replacement,
    highlights: mark.highlights,
    layout: mark.layout,
    request: mark.request,
    own_highlights: mark.highlights,
  }
}

// The two flags are only for callers to read, and the package goes by this.
internal fn HeldMark.manner(self) -> Manner {
  if @as_prefix { :as_prefix } else if @as_word { :as_word } else { :exactly }
}

pub fn in_text_order(held: [HeldMark]) -> List<HeldMark> {
  held.sorted_by(mark => mark.request.text_order())
}

// Returns true if a new mark can't be held along with this one.
internal fn HeldMark.clashes_with(self, request: Request) -> Bool {
  proved require changes.is_allowed(@layout.characters(), request)
  claim result == clash(@request, request, @text != "")

  (own, other) = (@request.extent(), request.extent())
  match (@request, request) {
    (:delete(_), :delete(_)) if @text == "" => false
    (:split(_) | :join(_), :delete(_) | :swap(_, _)) => own.overlaps_or_touches(other)
    (:delete(_) | :swap(_, _), :split(_) | :join(_)) => own.overlaps_or_touches(other)
    else => own.overlaps(other) or own == other
  }
}

// Empty text makes it a plain mark again. It's for the caller to rule out an overlap.
internal fn HeldMark.set_text(edit self, text: Str, manner: Manner) fails TextError {
  claim if fails {
    identical(self, old self)
  } else {
    @text == text and @as_word == (manner is :as_word)
  }

  claim if succeeds {
    @as_prefix == (manner is :as_prefix and @request is :point_at(_) and text != "")
  }

  claim @id == old @id and @request == old @request
  claim identical(@layout, old @layout) and identical(@points, old @points)
  claim identical(@own_highlights, old @own_highlights)

  if @request is not :delete(_) | :point_at(_) { fail :takes_no_text }
  characters = @layout.characters()
  found = if text == "" {
    changes.change_for(characters, @request)
  } else {
    changes.adding_text(characters, @request.extent(), text, manner)
  }

  change = found else fail :breaks_character
  as_prefix = manner is :as_prefix and @request is :point_at(_) and text != ""
  has_moved = as_prefix and change.span != @request.extent()
  @highlights = if has_moved and @layout.leading_edge(change.span.start) is some(edge) {
    [edge]
  } else {
    @own_highlights
  }

  @range = change.range
  @replacement = change.replacement
  @text = text
  @as_word = manner is :as_word
  @as_prefix = as_prefix
}
