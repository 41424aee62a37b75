// Decides which of a markup's marks are refused. `change_in_turn` judges a mark by the ones after
// it in the text, which have been made already. The only refusal that comes later is that of a wave
// with text against its start, which is `wave_refused_by`.

import ./changes { Change, Request }
import ./characters { Characters, Span }
import ./held { MarkId }
import ./spacing
import ./turns { Progress, Turn }
import ./words

// Returns none if the mark is refused in its own turn. The marks after it may have changed what's
// beside it, so it has to meet its conditions anew.
pub fn change_in_turn(progress: Progress, turn: Turn) -> Change? {
  spec roles = progress.edited.characters.roles
  spec untouched = progress.edited.untouched
  claim if result is some(change) {
    change.span.end <= roles.size
      and (change.span.start <= untouched
        or (turn.manner is :as_prefix and change.span.size() == 0))
  }

  // It changes no character but its own, the spaces that a deletion tidies and a swapped word's
  // signs.
  claim if result is some(change) {
    every at in change.span.start..change.span.end {
      turn.request.extent().has(at)
        or (turn.request is :delete(_) and turn.text == "" and roles[at] is :space)
        or (turn.request is :swap(_, _) and roles[at] is :sign | :invisible)
    }
  }

  // A prefix adds its own text and nothing else, at its caret or where the spaces there lead. So it
  // never lands beyond a word, punctuation, a tab or a line break.
  claim if turn.manner is :as_prefix
      and turn.request is :point_at(caret)
      and result is some(change) {
    change.replacement == turn.text
      and change.span.size() == 0
      and spacing.is_prefix_place(roles, min(caret, untouched), change.span.start)
  }

  characters = progress.edited.characters
  own = turn.request.extent()
  if turn.request is :point_at(_) {
    // A deletion may have tidied away the spaces before a caret at the start of a line.
    at = min(own.start, progress.edited.untouched)
    change =
      try changes.adding_text(characters, Span { start: at, end: at }, turn.text, turn.manner)
    if turn.manner is :as_prefix and has_lost_its_spaces(progress, at, change.span.start) {
      return none
    }

    return change
  }

  if own.end > progress.edited.untouched { return none }
  if turn.text != "" {
    return changes.adding_text(characters, own, turn.text, turn.manner)
  }

  changes.change_for(characters, try renewed(progress, turn.request))
}

// Returns true if deleting a prefix's word would leave it against the word before. `at` is where
// the prefix would go in.
fn has_lost_its_spaces(progress: Progress, caret: Size, at: Size) -> Bool {
  require caret <= progress.edited.untouched and at <= progress.edited.characters.count()

  edited = progress.edited
  progress.deleted_from is some(word)
    and spacing.prefix_place(edited.original, caret) == word
    and spacing.is_parted(edited.original, word)
    and not spacing.is_parted(edited.characters, at)
}

// Returns the request as it stands once the text after it has changed, or none if it no longer
// meets its conditions.
fn renewed(progress: Progress, request: Request) -> Request? {
  require request.extent().end <= progress.edited.untouched
  claim if result is some(fresh) { changes.is_allowed(progress.edited.characters, fresh) }

  roles = progress.edited.characters.roles
  is_possible = match request {
    :swap(first, second) => return :swap(first, try second_piece(progress, first, second))
    :delete(span) | :select(span) => span.size() > 0
    :split(at) => 0 < at < roles.size and not roles[at - 1..=at].has(:space)
    :join(spaces) => 0 < spaces.start < spaces.end < roles.size
      and not (roles[spaces.start - 1].is_blank or roles[spaces.end].is_blank)
      and roles[spaces.start..spaces.end].all(role => role is :space)
    :point_at(_) => true
  }

  if is_possible { request } else { none }
}

// Text that's added against either end of a wave could be meant for the word there or for its
// place, so the wave is refused. This judges the end of its second piece. It returns that piece,
// with any signs that it has gained, or none if the same words can no longer change places.
fn second_piece(progress: Progress, first: Span, second: Span) -> Span? {
  require max(first.end, second.end) <= progress.edited.untouched

  // A direction mark ends a word, but isn't seen to, so one that's grown beyond it is longer too.
  characters = progress.edited.characters
  has_grown = characters.run_together(second.end, second.end)
    and not progress.edited.original.run_together(second.end, second.end)
  if has_grown { return none }

  (one, other) =
    try words.pair_to_swap(characters, visible(characters, first), visible(characters, second))
  if one != first or other.start != second.start { return none }
  gained = try characters.roles.slice(second.end, other.end)
  if gained.any(role => role is not :sign | :invisible) { return none }
  if has_ending(progress, other) { none } else { other }
}

// Returns true if added text follows a piece, and has a word before its first blank, as "-ish"
// does. That text may come from several marks, and invisible characters are looked past.
fn has_ending(progress: Progress, piece: Span) -> Bool {
  characters = progress.edited.characters
  for at in piece.end..characters.count() {
    if characters.roles[at] is :invisible { continue }
    if not progress.is_added(at) { return false }
    if characters.roles[at].is_word and not characters.needs_no_spaces(at) { return true }
  }

  false
}

// Judges the start of the nearest wave, once text has been added before it. Returns the wave if
// that text could be meant as a part of the word or the sign there, and otherwise no marks.
// Invisible characters neither end the text nor part it from the word.
pub fn wave_refused_by(progress: Progress, added: Span) -> [MarkId] {
  require added.end <= progress.edited.characters.count()

  wave = progress.nearest_wave else return []
  characters = progress.edited.characters
  roles = characters.roles
  start = progress.edited.position_of(wave.start)
  word_start = if roles.get(start) == :letter { characters.word_at(start).start } else { start }
  last = characters.last_seen_before(added.end)
  if last < added.start or characters.first_seen_from(added.end) < word_start { return [] }
  is_allowed = roles[last].is_blank or roles[last] is :opening or characters.needs_no_spaces(last)
  if is_allowed { [] } else { wave.marks }
}

// What a mark would cover if it were drawn exactly over a span.
fn visible(characters: Characters, span: Span) -> List<Size> {
  require span.end <= characters.count()
  claim words.is_coverage(characters, result)

  var covered = List<Size>()
  for at in span.start..span.end {
    if not characters.roles[at].is_blank { covered.push(at) }
  }

  covered
}
