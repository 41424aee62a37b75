// Reads one stroke as a mark, and applies a mark to the layout that it was made against.

import ./amounts
import ./changes { Kind, Range, Request }
import ./geometry { Point, Rect }
import ./layout { Layout }
import ./shapes
import ./signs
import ./targets { Reason, Target }
import ./words

pub type Reading = mark(Mark) | ink(Reason)

// A preview of an edit: the bytes in `range` would become `replacement`. `highlights` shows where.
pub type Mark {
  pub readonly kind: Kind,
  pub readonly range: Range,
  pub readonly replacement: Text,
  pub readonly highlights: List<Rect>,
  internal readonly layout: Layout,
  internal readonly request: Request,
}
  claim changes.is_safe(@layout.characters(), @kind, @range, @replacement)
  claim changes.is_allowed(@layout.characters(), @request)
  claim changes.carries_out(@layout.characters(), @request, @kind, @range, @replacement)
  claim targets.is_shown_by(@layout, @request, @highlights)

// `range` counts in the old text. `text` is the whole new text, and `selection` counts in that. An
// empty selection is a cursor.
pub data Edit { kind: Kind, range: Range, replacement: Text, text: Text, selection: Range }

pub data Outdated {}

Outdated is Shown {
  fn text(self) -> Text { "the text has changed or moved since the mark was made" }
}

// Reads a stroke by itself, against the layout that was on show while it was drawn.
pub fn read_stroke(layout: Layout, points: [Point]) -> Reading {
  claim if result is :mark(mark) { identical(mark.layout, layout) }

  target = target_of(layout, points) catch reason { return :ink(reason) }
  change =
    changes.change_for(layout.characters(), target.request) else return :ink(:breaks_character)

  :mark(Mark {
    kind: change.kind,
    range: change.range,
    replacement: change.replacement,
    highlights: target.highlights,
    layout,
    request: target.request,
  })
}

fn target_of(layout: Layout, points: [Point]) -> Target fails Reason {
  claim if succeeds { result.fits(layout) }

  bounds = geometry.bounds_of(points) else fail :malformed
  line_height = layout.line_height_near(bounds) else fail :off_text
  match shapes.shapes_of(points, bounds, line_height) {
    [] => fail :handwriting
    [:scribble] => targets.under_scribble(layout, points, bounds, line_height)
    [:loop_around] => targets.inside_loop(layout, points, bounds)
    [:slash] => targets.across_slash(layout, points, bounds)
    [:caret] => targets.above_caret(layout, points, bounds)
    [:wave] => targets.along_wave(layout, points, bounds)
    else => fail :ambiguous
  }
}

// Returns the edit that this mark previews. `current` is the layout that's on show now.
pub fn Mark.apply(self, current: Layout) -> Edit fails Outdated {
  claim fails == (current != @layout)
  claim if identical(current, @layout) { succeeds }

  // The edit is the one that was previewed, and the rest of the text stays as it was.
  spec before = current.text().bytes
  claim if succeeds {
    result.kind == @kind and result.range == @range and result.replacement == @replacement
  }

  claim if succeeds {
    result.text.bytes == before[..@range.start] + @replacement.bytes + before[@range.end..]
  }

  // The selection is what was looped, or else a cursor at the end of what changed.
  claim if succeeds {
    result.selection.end == @range.start + @replacement.size
      and if @kind is :selection {
        result.selection == @range
      } else {
        result.selection.start == result.selection.end
      }
  }

  // It never starts or ends inside a character.
  spec starts = current.characters().offsets
  claim if succeeds {
    starts.has(result.range.start) and starts.has(result.range.end)
  }

  // A swap loses nothing and adds nothing, and pointing at text doesn't change it.
  claim if succeeds and @kind is :swap { is_permutation(result.text.bytes, before) }
  claim if succeeds and @kind is :selection | :insertion_point { result.text.bytes == before }

  // A split adds one space. A join removes some spaces, and never a letter, a tab or a line break.
  spec roles = current.characters().roles
  claim if succeeds and @kind is :split {
    result.text.bytes == before[..@range.start] + [' '] + before[@range.start..]
  }

  claim if succeeds and @kind is :join {
    @range.start < @range.end
      and result.text.bytes == before[..@range.start] + before[@range.end..]
      and every at, role in roles {
        role is :space or not (@range.start <= starts[at] < @range.end)
      }
  }

  // A deletion removes what was marked, and nothing else but spaces.
  claim if succeeds and @kind is :deletion {
    @request is :delete(marked)
      and changes.removes_with_spaces(current.characters(), marked, result.range)
      and (result.replacement == "" or result.replacement == " ")
  }

  // It doesn't run two words together.
  claim if succeeds and @kind is :deletion and result.replacement == "" {
    changes.joins_no_words(current.characters(), result.range)
  }

  // Taking letters from inside a word, or a hyphen or a full stop from between two, closes up.
  claim if succeeds and @request is :delete(marked) {
    if changes.closes_up(current.characters(), marked.start, marked.end) {
      result.replacement == ""
    }
  }

  // In a swap, two runs of whole words change places, and what's between them is left there.
  spec characters = current.characters()
  claim if succeeds and @kind is :swap {
    @request is :swap(first, second)
      and words.is_swappable(roles, first, second)
      and result.text.bytes
        == characters.bytes_of(0, first.start)
          + characters.bytes_of(second.start, second.end)
          + characters.bytes_of(first.end, second.start)
          + characters.bytes_of(first.start, first.end)
          + characters.bytes_of(second.end, roles.size)
  }

  // That doesn't run two words together.
  claim if succeeds and @kind is :swap {
    @request is :swap(first, second) and words.stay_separate(roles, first, second)
  }

  // Neither of them is cut off from a sign of its own, or takes one from another word.
  claim if succeeds and @kind is :swap {
    @request is :swap(first, second) and signs.strands_no_sign(characters, first, second)
  }

  // No number leaves behind a character that could be a part of its amount.
  claim if succeeds and @kind is :swap {
    @request is :swap(first, second) and amounts.leaves_nothing_behind(characters, first, second)
  }

  if current != @layout { fail Outdated {} }
  text = @layout.text()
  end = @range.start + @replacement.size
  Edit {
    kind: @kind,
    range: @range,
    replacement: @replacement,
    text: text[..@range.start] + @replacement + text[@range.end..],
    selection: Range { start: if @kind is :selection { @range.start } else { end }, end },
  }
}
