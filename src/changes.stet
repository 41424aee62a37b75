// Turns what a mark asks for into a change of the text.

import unicode
import ./amounts
import ./characters { Characters, Span, is_whole_gap }
import ./signs
import ./spacing
import ./words

pub type Kind = deletion | selection | split | join | swap | insertion_point

// A range of UTF-8 bytes in a text. `end` is the first byte that's left out.
pub data Range { start: Size, end: Size } where start <= end

// What a mark asks for, counted in characters.
pub type Request =
  | delete(Span)
  | select(Span)
  | split(Size)  // The character before which a space goes.
  | join(Span)   // The spaces that go.
  | swap(Span, Span)
  | point_at(Size)

// The characters that a mark has for itself. For a split or a caret, that's an empty span.
pub fn Request.extent(self) -> Span {
  match self {
    :delete(span) | :select(span) | :join(span) => span
    :split(at) | :point_at(at) => Span { start: at, end: at }
    :swap(first, second) => first.union(second)
  }
}

// A place comes before the characters that start there, and after those that end there.
pub fn Request.text_order(self) -> (Size, Size) { (@extent().start, @extent().end) }

// Every kind of change replaces one range. A selection or an insertion point replaces it by itself.
// `span` is that range, counted in characters.
pub data Change { kind: Kind, span: Span, range: Range, replacement: Text }

// What every change has to satisfy.
pub spec fn is_safe(characters: Characters, kind: Kind, range: Range, replacement: Str) -> Bool {
  characters.offsets.has(range.start)
    and characters.offsets.has(range.end)
    and range.end <= characters.text.size
    and match kind {
      :deletion => replacement == "" or replacement == " "
      :split => range.start == range.end and replacement == " "
      :join => replacement == ""
      :swap => is_permutation(replacement.bytes, characters.text.bytes[range.start..range.end])
      :selection | :insertion_point =>
        replacement.bytes == characters.text.bytes[range.start..range.end]
    }
}

// What every request has to satisfy.
pub spec fn is_allowed(characters: Characters, request: Request) -> Bool {
  match request {
    :delete(span) | :select(span) => span.start < span.end <= characters.count()
    :split(at) => 0 < at < characters.count()
      and characters.roles[at] is not :space
      and characters.roles[at - 1] is not :space
    :join(spaces) => spaces.size() > 0
      and is_whole_gap(characters.roles, spaces)
      and every at in spaces.start..spaces.end { characters.roles[at] is :space }
    :point_at(at) => at <= characters.count()
    :swap(first, second) => words.is_swappable(characters.roles, first, second)
      and words.stay_separate(characters.roles, first, second)
      and signs.strands_no_sign(characters, first, second)
      and amounts.leaves_nothing_behind(characters, first, second)
  }
}

// A change does what a request asks for.
pub spec fn carries_out(
  characters: Characters,
  request: Request,
  kind: Kind,
  range: Range,
  replacement: Str,
) -> Bool {
  match request {
    :delete(marked) => kind is :deletion
      and removes_with_spaces(characters, marked, range)
      and (replacement == " " or joins_no_words(characters, range))
      and (if is_one_of_two(characters, marked)
          and is_range_of(characters, marked.start, marked.end, range) {
            replacement == ""
          })
      and if closes_up(characters, marked.start, marked.end) {
        replacement == "" and is_range_of(characters, marked.start, marked.end, range)
      }
    :select(span) => kind is :selection and is_range_of(characters, span.start, span.end, range)
    :split(at) => kind is :split and is_range_of(characters, at, at, range)
    :join(spaces) => kind is :join and is_range_of(characters, spaces.start, spaces.end, range)
    :swap(first, second) => kind is :swap
      and is_range_of(characters, first.start, second.end, range)
      and replacement.bytes == exchanged(characters, first, second)
    :point_at(at) => kind is :insertion_point and is_range_of(characters, at, at, range)
  }
}

spec fn is_range_of(characters: Characters, start: Int, end: Int, range: Range) -> Bool {
  characters.offsets.get(start) == range.start and characters.offsets.get(end) == range.end
}

// The second piece, then what's between the two, and then the first.
spec fn exchanged(characters: Characters, first: Span, second: Span) -> [u8] {
  characters.bytes_of(second.start, second.end)
    + characters.bytes_of(first.end, second.start)
    + characters.bytes_of(first.start, first.end)
}

// The range has every marked character, and no other that isn't a space.
pub spec fn removes_with_spaces(characters: Characters, marked: Span, range: Range) -> Bool {
  every at in 0..characters.count() {
    is_removed = range.start <= characters.offsets[at] < range.end
    if marked.has(at) { is_removed } else { not is_removed or characters.roles[at] is :space }
  }
}

// Taking out the range only brings two letters together where that's meant.
pub spec fn joins_no_words(characters: Characters, range: Range) -> Bool {
  roles = characters.roles
  every start in 1..roles.size {
    every end in start..roles.size {
      if is_range_of(characters, start, end, range)
          and roles[start - 1] is :letter
          and roles[end] is :letter {
        closes_up(characters, start, end)
      }
    }
  }
}

// There's a letter on each side, and they're in one word, or have just a hyphen or a full stop
// between them.
pub spec fn closes_up(characters: Characters, start: Int, end: Int) -> Bool {
  roles = characters.roles
  removed = characters.bytes_of(start, end)
  0 < start <= end < roles.size
    and roles[start - 1] is :letter
    and roles[end] is :letter
    and ((every at in start..end { roles[at] is :letter })
      or removed == "-".bytes
      or removed == "\u{2010}".bytes
      or removed == "\u{2011}".bytes
      or removed == ".".bytes)
}

// The span is an apostrophe or a comma, and the punctuation on one side of it is another.
spec fn is_one_of_two(characters: Characters, span: Span) -> Bool {
  has_twin_at(characters, span, span.start - 1) or has_twin_at(characters, span, span.end)
}

spec fn has_twin_at(characters: Characters, span: Span, at: Int) -> Bool {
  (own, twin) = (characters.bytes_of(span.start, span.end), characters.bytes_of(at, at + 1))
  characters.roles.get(at) is some(:opening | :closing)
    and ((own == ",".bytes and twin == own) or (is_apostrophe(own) and is_apostrophe(twin)))
}

spec fn is_apostrophe(bytes: [u8]) -> Bool { bytes == "'".bytes or bytes == "’".bytes }

// Returns none if the change would fuse characters that are now separate, or regroup them, as when
// half of a flag ends up beside a whole one.
pub fn change_for(characters: Characters, request: Request) -> Change? {
  proved require is_allowed(characters, request)

  claim if result is some(change) {
    is_safe(characters, change.kind, change.range, change.replacement)
      and carries_out(characters, request, change.kind, change.range, change.replacement)
      and is_range_of(characters, change.span.start, change.span.end, change.range)
  }

  // A deletion takes what was marked and the spaces beside it, and nothing else.
  claim if request is :delete(marked) and result is some(change) {
    removed = spacing.with_stranded_spaces(characters, marked)
    change.range.start == characters.offsets[removed.start]
      and change.range.end == characters.offsets[removed.end]
  }

  (kind, span, pieces) = plan(characters, request)
  if not stay_apart(characters, span, pieces) { return none }
  range = Range { start: characters.offsets[span.start], end: characters.offsets[span.end] }
  Change { kind, span, range, replacement: pieces[0] + pieces[1] + pieces[2] }
}

// The way that a caret's text goes in. A scribble's replaces just its characters, in any manner.
pub type Manner = exactly | as_word | as_prefix

// Puts in the text that the caller gave a caret or a scribble, whose extent is `own`. Returns none
// if it would fuse with a neighboring character.
pub fn adding_text(characters: Characters, own: Span, text: Str, manner: Manner) -> Change? {
  require own.end <= characters.count()

  if manner is :as_prefix and own.size() == 0 {
    prefixing(characters, own.start, text)
  } else {
    writing(characters, own, text, as_word: manner is :as_word)
  }
}

// Puts the caller's text in place of a span, with no tidying. Returns none if it would fuse with a
// neighboring character.
fn writing(characters: Characters, span: Span, text: Str, as_word: Bool) -> Change? {
  require span.end <= characters.count()

  // It replaces just the span, and adds nothing to the text but a word's spaces.
  claim if result is some(change) {
    change.span == span and is_range_of(characters, span.start, span.end, change.range)
  }

  claim if result is some(change) {
    change.replacement == text
      or (as_word
        and span.size() == 0
        and (change.replacement.bytes == [' '] + text.bytes
          or change.replacement.bytes == text.bytes + [' ']
          or change.replacement.bytes == [' '] + text.bytes + [' ']))
  }

  is_caret = span.size() == 0
  (before, after) = if is_caret and as_word {
    spacing.around_word(characters, span.start)
  } else {
    ("", "")
  }

  if not stay_apart(characters, span, [before, text, after]) { return none }
  Change {
    kind: if is_caret { :insertion_point } else { :deletion },
    span,
    range: Range { start: characters.offsets[span.start], end: characters.offsets[span.end] },
    replacement: before + text + after,
  }
}

// The change adds just this text, at a prefix's place, and removes nothing.
pub spec fn adds_prefix(
  characters: Characters,
  caret: Int,
  text: Str,
  range: Range,
  replacement: Str,
) -> Bool {
  replacement == text and any place in caret..=characters.count() {
    spacing.is_prefix_place(characters.roles, caret, place)
      and is_range_of(characters, place, place, range)
  }
}

// Puts the caller's text against what follows the spaces at a caret. Returns none if it would fuse
// with a neighboring character.
fn prefixing(characters: Characters, caret: Size, text: Str) -> Change? {
  require caret <= characters.count()
  claim if result is some(change) {
    adds_prefix(characters, caret, text, change.range, change.replacement)
      and change.span.size() == 0
      and spacing.is_prefix_place(characters.roles, caret, change.span.start)
  }

  at = spacing.prefix_place(characters, caret)
  writing(characters, Span { start: at, end: at }, text, as_word: false)
}

// Returns the span to replace, and the pieces to put there.
fn plan(characters: Characters, request: Request) -> (Kind, Span, [Str; 3]) {
  proved require is_allowed(characters, request)

  match request {
    :delete(marked) => {
      removed = spacing.with_stranded_spaces(characters, marked)
      filler = if spacing.needs_a_space(characters, removed) { " " } else { "" }
      (:deletion, removed, [filler, "", ""])
    }
    :select(span) => (:selection, span, [characters.slice(span), "", ""])
    :split(at) => (:split, Span { start: at, end: at }, [" ", "", ""])
    :join(spaces) => (:join, spaces, ["", "", ""])
    :swap(first, second) => {
      between = Span { start: first.end, end: second.start }
      pieces = [characters.slice(second), characters.slice(between), characters.slice(first)]
      (:swap, Span { start: first.start, end: second.end }, pieces)
    }
    :point_at(at) => (:insertion_point, Span { start: at, end: at }, ["", "", ""])
  }
}

// One character on each side is enough to look at, since where a character ends never depends on
// the text before its start.
fn stay_apart(characters: Characters, replaced: Span, pieces: [Str]) -> Bool {
  require replaced.end <= characters.count()

  before = Span { start: max(replaced.start - 1, 0), end: replaced.start }
  after = Span { start: replaced.end, end: min(replaced.end + 1, characters.count()) }
  parts = [characters.slice(before)] + pieces + [characters.slice(after)]
  joined = parts.join("")
  unicode.graphemes(joined).list() == parts.flat_map(part => unicode.graphemes(part).list())
}
