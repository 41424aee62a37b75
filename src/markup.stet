// Holds the marks that a pen makes on one layout, so that a whole page can be marked before any of
// it changes.

import idmap { IdMap }
import ./changes { Manner }
import ./corrections { Correction, Refused }
import ./geometry { Point }
import ./held { HeldMark, MarkId, TextError }
import ./layout { Layout }
import ./marks { Edit, Mark }
import ./proofreader { Proofreader }
import ./targets { Reason }

// Each stroke has one outcome, and they come in the order that the strokes were drawn.
pub type MarkupOutcome = held(HeldMark) | selected(Edit) | ink(List<Point>, Reason)

// The pen and the time work as they do for a Proofreader.
pub type Markup {
  reader: Proofreader,
  held: List<HeldMark> = [],  // In the order drawn.
  ids: IdMap<()> = IdMap.new(),
}
  // No mark is held unless it was made against the layout that's on show, and that's current.
  claim every mark in @held {
    identical(mark.layout, @reader.shown()) and not @reader.is_behind()
  }

  // No two held marks clash, or have the same identity.
  claim every mark in @held { @ids.has(mark.id) }
  claim every later in 0..@held.size {
    every earlier in 0..later { go_together(@held[earlier], @held[later]) }
  }

  // The pen changes nothing that's held until its stroke settles.
  claim every pub method except [set_layout, poll, take_back, set_text, set_prefix, apply] {
    identical(@held, old @held)
  }

  // Once the text has changed, only the caller can say that the layout has caught up.
  claim every pub method except [set_layout] {
    if (old @reader).is_behind() { @reader.is_behind() }
  }

spec fn go_together(one: HeldMark, other: HeldMark) -> Bool {
  one.id != other.id
    and not held.clash(one.request, other.request, one.text != "" or other.text != "")
}

// `pause` is how long a mark is previewed before it's held.
pub fn Markup.new(shown: Layout, pause: Duration = 500ms) -> Markup {
  Markup { reader: Proofreader.new(shown, pause) }
}

// Call this whenever the text changes or moves. If the layout differs, every held mark is dropped,
// and their strokes are returned as outdated ink, in the order drawn.
pub fn Markup.set_layout(edit self, shown: Layout) -> List<MarkupOutcome> {
  claim not @reader.is_behind()
  claim if shown == (old @reader).shown() {
    identical(@held, old @held) and result.is_empty()
  } else {
    @held.is_empty()
      and (every index: Int { not @reader.may_edit(index) })
      and result.size == (old @held).size
      and every index, mark in old @held {
        result[index] is :ink(points, :outdated) and identical(points, mark.points)
      }
  }

  dropped: List<HeldMark> = if shown == @reader.layout { [] } else { @take_all() }
  @reader.set_layout(shown)
  dropped.map(mark => MarkupOutcome.ink(mark.points, :outdated))
}

pub fn Markup.pen_down(edit self, point: Point, now: Duration) { @reader.pen_down(point, now) }

pub fn Markup.pen_move(edit self, point: Point) { @reader.pen_move(point) }

pub fn Markup.pen_up(edit self, now: Duration) { @reader.pen_up(now) }

pub fn Markup.pen_cancel(edit self) { @reader.pen_cancel() }

// Returns the next mark to settle, or what the stroke under the pen would mean if it ended here.
// Whether it clashes is only decided when it settles.
pub fn Markup.preview(self) -> Mark? { @reader.preview() }

// Returns how long it is until `poll` has something, or none if no stroke is waiting.
pub fn Markup.time_to_next(self, now: Duration) -> Duration? { @reader.time_to_next(now) }

// Hands back the oldest stroke, once it's settled. Call it until it returns none.
pub fn Markup.poll(edit self, now: Duration) -> MarkupOutcome? {
  // An outcome is for the oldest stroke, and outdates no other.
  spec before = (old @reader).strokes()
  claim if result is none {
    identical(self, old self)
  } else {
    identical(@reader.strokes(), before[1..])
  }

  claim if result is some(:ink(points, _)) { identical(points, before[0]) }
  claim if result is not none {
    every index in 0..@reader.strokes().size {
      @reader.may_edit(index) == (old @reader).may_edit(index + 1)
    }
  }

  // A stroke that's been outdated is never held, and nothing else changes what's held.
  claim if result is some(:held(mark)) {
    (old @reader).may_edit(0)
      and identical(mark.points, before[0])
      and identical(@held, old @held + [mark])
  } else {
    identical(@held, old @held)
  }

  // The mark in the preview is held if it's no loop, unless it clashes.
  claim if result is some(outcome) and (old @reader).may_edit(0) {
    (old self).preview() is some(mark) and match outcome {
      :selected(_) => mark.kind is :selection
      :held(fresh) => mark.kind is not :selection and fresh.request == mark.request
      :ink(_, reason) => reason is :clash
        and mark.kind is not :selection
        and any other in @held { held.clash(other.request, mark.request, other.text != "") }
    }
  }

  (points, reading) = try @reader.take_settled(now)
  match reading {
    :ink(reason) => :ink(points, reason)
    :mark(mark) if mark.kind is :selection =>
      :selected(mark.apply(@reader.layout) catch _ { never })
    :mark(mark) if @held.any(other => other.clashes_with(mark.request)) => :ink(points, :clash)
    :mark(mark) => {
      fresh = HeldMark.new(@ids.add(()), points, mark)
      @held.push(fresh)
      :held(fresh)
    }
  }
}

// Returns the held marks in the text's order.
pub fn Markup.marks(self) -> List<HeldMark> { held.in_text_order(@held) }

// Removes a mark and returns it, or returns none if it isn't held.
pub fn Markup.take_back(edit self, id: MarkId) -> HeldMark? {
  claim if (old @held).find_where(mark => mark.id == id) is some(at) {
    identical(result, (old @held)[at]) and identical(@held, (old @held).without(at))
  } else {
    result is none and identical(self, old self)
  }

  index = try @held.find_where(mark => mark.id == id)
  _ = @ids.remove(id)
  @held.remove(index)
}

// Gives text to a scribble or a caret, or clears it if `text` is empty. A caret's goes in exactly,
// unless `as_word` asks for the spaces that a word needs. A failure changes nothing.
pub fn Markup.set_text(edit self, id: MarkId, text: Str, as_word: Bool = false) fails TextError {
  claim if fails { identical(@held, old @held) }
  claim @held.size == (old @held).size and every at, mark in old @held {
    if mark.id != id { identical(@held[at], mark) } else if succeeds { @held[at].text == text }
  }

  claim every mark in @held {
    if succeeds and mark.id == id { not mark.as_prefix }
  }

  @give_text(id, text, if as_word { :as_word } else { :exactly })
}

// Works like `set_text`, but a caret's text goes in after the spaces at the caret, against what
// follows them. A scribble's just replaces its characters.
pub fn Markup.set_prefix(edit self, id: MarkId, text: Str) fails TextError {
  claim if fails { identical(@held, old @held) }
  claim @held.size == (old @held).size and every at, mark in old @held {
    if mark.id != id { identical(@held[at], mark) } else if succeeds { @held[at].text == text }
  }

  claim every mark in @held {
    if succeeds and mark.id == id {
      mark.as_prefix == (mark.request is :point_at(_) and text != "")
    }
  }

  @give_text(id, text, :as_prefix)
}

fn Markup.give_text(edit self, id: MarkId, text: Str, manner: Manner) fails TextError {
  index = @held.find_where(mark => mark.id == id) else fail :not_held
  own = @held[index].request.extent()
  if text != "" and @held.any(other => other.id != id and other.request.extent().overlaps(own)) {
    fail :overlaps_scribble
  }

  @held[index].set_text(text, manner)
}

// Returns what `apply` would, and changes nothing.
pub fn Markup.preview_all(self) -> Correction fails Refused {
  claim if succeeds { result.follows_from(@reader.shown().characters()) }

  // No correction is ever made of a text that an earlier one has replaced.
  claim if @reader.is_behind() { fails Refused { marks } and marks.is_empty() }

  if not @reader.is_current { fail Refused { marks: [] } }
  corrections.correct(@reader.layout.characters(), @marks())
}

// Makes all of the held marks, or none. If that changes the text, it outdates every stroke that's
// waiting or being drawn, and any that starts before the next `set_layout`. Until then, it's
// refused, since it could only give the old text back.
pub fn Markup.apply(edit self) -> Correction fails Refused {
  // It does just what the preview showed, or else nothing.
  claim if (old self).preview_all() returns shown {
    succeeds and identical(result, shown)
  } else {
    fails
  }

  claim if fails { identical(self, old self) } else { @held.is_empty() }
  claim if (old @reader).is_behind() { fails }

  claim if succeeds and result.text != @reader.shown().text() {
    @reader.is_behind() and every index: Int { not @reader.may_edit(index) }
  } else {
    identical(@reader, old @reader)
  }

  correction = @preview_all()
  _ = @take_all()
  @reader.note_edit(correction.text)
  correction
}

fn Markup.take_all(edit self) -> List<HeldMark> {
  @ids.clear()
  @held.take()
}
