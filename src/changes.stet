// Turns what a mark asks for into a change of the text.

import unicode
import ./characters { Characters, Span }
import ./signs
import ./spacing

pub type Kind = deletion | selection | split | join | swap | insertion_point

// A range of UTF-8 bytes in a text. `end` is the first byte that's left out.
pub data Range { start: Size, end: Size } where start <= end

// What a mark asks for, counted in characters.
pub type Request =
  | delete(Span)
  | select(Span)
  | split(Size)  // The character before which a space goes.
  | join(Span)   // The spaces that go.
  | swap(Span, Span)
  | point_at(Size)

// Every kind of change replaces one range. A selection or an insertion point replaces it by itself.
pub data Change { kind: Kind, range: Range, replacement: Text }

// What every change has to satisfy.
pub spec fn is_safe(characters: Characters, kind: Kind, range: Range, replacement: Str) -> Bool {
  characters.offsets.has(range.start)
    and characters.offsets.has(range.end)
    and range.end <= characters.text.size
    and match kind {
      :deletion => replacement == "" or replacement == " "
      :split => range.start == range.end and replacement == " "
      :join => replacement == ""
      :swap => is_permutation(replacement.bytes, characters.text.bytes[range.start..range.end])
      :selection | :insertion_point =>
        replacement.bytes == characters.text.bytes[range.start..range.end]
    }
}

// What every request has to satisfy.
pub spec fn is_allowed(characters: Characters, request: Request) -> Bool {
  match request {
    :delete(span) | :select(span) | :join(span) => span.end <= characters.count()
    :split(at) | :point_at(at) => at <= characters.count()
    :swap(first, second) => first.end <= second.start
      and second.end <= characters.count()
      and signs.strands_no_sign(characters.roles, first, second)
  }
}

// Returns none if the change would fuse characters that are now separate, or regroup them, as when
// half of a flag ends up beside a whole one.
pub fn change_for(characters: Characters, request: Request) -> Change? {
  proved require is_allowed(characters, request)

  claim if result is some(change) {
    is_safe(characters, change.kind, change.range, change.replacement)
  }

  // A deletion takes what was marked and the spaces beside it, and nothing else.
  claim if request is :delete(marked) and result is some(change) {
    removed = spacing.with_stranded_spaces(characters, marked)
    change.range.start == characters.offsets[removed.start]
      and change.range.end == characters.offsets[removed.end]
  }

  (kind, span, pieces) = plan(characters, request)
  if not stay_apart(characters, span, pieces) { return none }
  range = Range { start: characters.offsets[span.start], end: characters.offsets[span.end] }
  Change { kind, range, replacement: pieces[0] + pieces[1] + pieces[2] }
}

// Returns the span to replace, and the pieces to put there.
fn plan(characters: Characters, request: Request) -> (Kind, Span, [Str; 3]) {
  proved require is_allowed(characters, request)

  match request {
    :delete(marked) => {
      removed = spacing.with_stranded_spaces(characters, marked)
      filler = if spacing.needs_a_space(characters, removed) { " " } else { "" }
      (:deletion, removed, [filler, "", ""])
    }
    :select(span) => (:selection, span, [characters.slice(span), "", ""])
    :split(at) => (:split, Span { start: at, end: at }, [" ", "", ""])
    :join(spaces) => (:join, spaces, ["", "", ""])
    :swap(first, second) => {
      between = Span { start: first.end, end: second.start }
      pieces = [characters.slice(second), characters.slice(between), characters.slice(first)]
      (:swap, Span { start: first.start, end: second.end }, pieces)
    }
    :point_at(at) => (:insertion_point, Span { start: at, end: at }, ["", "", ""])
  }
}

// One character on each side is enough to look at, since where a character ends never depends on
// the text before its start.
fn stay_apart(characters: Characters, replaced: Span, pieces: [Str]) -> Bool {
  require replaced.end <= characters.count()

  before = Span { start: max(replaced.start - 1, 0), end: replaced.start }
  after = Span { start: replaced.end, end: min(replaced.end + 1, characters.count()) }
  parts = [characters.slice(before)] + pieces + [characters.slice(after)]
  joined = parts.join("")
  unicode.graphemes(joined).list() == parts.flat_map(part => unicode.graphemes(part).list())
}
