// A mark that a markup holds, and the part of the text that it has for itself.

import idmap { Id }
import ./changes { Kind, Range, Request }
import ./geometry { Point, Rect }
import ./layout { Layout }
import ./marks { Mark }

// It means something only to the markup that gave it.
pub type MarkId = Id<()>

// `range` and `replacement` preview what the mark would do if it were the only one.
pub type HeldMark {
  pub readonly id: MarkId,
  pub readonly points: List<Point>,
  pub readonly kind: Kind,
  pub readonly range: Range,
  pub readonly replacement: Text,
  pub readonly highlights: List<Rect>,
  internal readonly layout: Layout,
  internal readonly request: Request,
}

internal fn HeldMark.new(id: MarkId, take points: List<Point>, mark: Mark) -> HeldMark {
  HeldMark {
    id,
    points,
    kind: mark.kind,
    range: mark.range,
    replacement: mark.replacement,
    highlights: mark.highlights,
    layout: mark.layout,
    request: mark.request,
  }
}

pub fn in_text_order(held: [HeldMark]) -> List<HeldMark> {
  held.sorted_by(mark => mark.request.text_order())
}

// Returns true if a new mark can't be held along with this one.
internal fn HeldMark.clashes_with(self, request: Request) -> Bool {
  (own, other) = (@request.extent(), request.extent())
  match (@request, request) {
    (:delete(_), :delete(_)) => false
    (:split(_) | :join(_), :delete(_) | :swap(_, _)) => own.reaches(other)
    (:delete(_) | :swap(_, _), :split(_) | :join(_)) => own.reaches(other)
    else => own.overlaps(other) or own == other
  }
}
