// Decides which spaces go along with deleted text, so that what's left reads as if it were typed,
// which go along with a new word, and which a prefix passes over.

import ./characters { Characters, Role, Span, is_just_a_hyphen, is_quote }

// Returns the marked characters, together with the spaces that they would leave stranded.
pub fn with_stranded_spaces(characters: Characters, marked: Span) -> Span {
  require marked.end <= characters.count()

  // All that was marked goes, and nothing else but spaces.
  claim result.start <= marked.start and marked.end <= result.end <= characters.count()
  claim every at in result.start..result.end {
    marked.has(at) or characters.roles.get(at) == :space
  }

  spaced = characters.widen(marked, over: :space)
  has_space_before = spaced.start < marked.start
  has_space_after = spaced.end > marked.end
  previous = role_at(characters, spaced.start - 1)
  next = role_at(characters, spaced.end)

  if previous is :hard_break {
    // The line keeps its indentation, unless there's nothing left to indent.
    if next is :hard_break { spaced } else { Span { start: marked.start, end: spaced.end } }
  } else if has_space_before {
    if next is :hard_break or (closes(characters, spaced.end) and not has_space_after) {
      spaced
    } else if has_space_after {
      Span { start: spaced.start + 1, end: spaced.end }
    } else {
      marked
    }
  } else if previous is :opening {
    spaced
  } else {
    marked
  }
}

// Returns the spaces that a word needs before it and after it, if it goes in at this position.
pub fn around_word(characters: Characters, at: Size) -> (Str, Str) {
  require at <= characters.count()

  previous = role_at(characters, characters.last_seen_before(at))
  next = characters.first_seen_from(at)
  is_open = previous.is_blank or previous is :opening
  is_closed = role_at(characters, next).is_blank
    or closes(characters, next)
    or (previous is :opening and ends_empty_quotation(characters, next))
  (if is_open { "" } else { " " }, if is_closed { "" } else { " " })
}

// From the caret to `end` there's a space, and nothing else that shows or breaks the line. Then
// there's a word or punctuation.
spec fn spaces_lead_to(roles: [Role], caret: Int, end: Int) -> Bool {
  0 <= caret < end < roles.size
    and not roles[end].is_blank
    and (every at in caret..end { roles[at].is_blank and roles[at] is not :hard_break })
    and any at in caret..end { roles[at] is :space | :word_break }
}

// A prefix goes where the spaces at its caret lead, or at the caret if they lead nowhere.
pub spec fn is_prefix_place(roles: [Role], caret: Int, place: Int) -> Bool {
  spaces_lead_to(roles, caret, place)
    or (place == caret and every end in caret..roles.size { not spaces_lead_to(roles, caret, end) })
}

// Returns where a prefix goes, if its caret is at this position. It passes over invisible
// characters along with the spaces, so that nothing parts it from what it's put against.
pub fn prefix_place(characters: Characters, caret: Size) -> Size {
  require caret <= characters.count()
  claim caret <= result <= characters.count() and is_prefix_place(characters.roles, caret, result)

  var end = caret
  while role_at(characters, end) is :space | :word_break | :invisible { end += 1 }
  has_space = characters.roles[caret..end].any(role => role is not :invisible)
  if has_space and role_at(characters, end) is not :hard_break { end } else { caret }
}

// Returns true if spaces part this position from something before it, with no tab or line break.
pub fn is_parted(characters: Characters, at: Size) -> Bool {
  require at <= characters.count()

  var start = at
  while role_at(characters, start - 1) is :space | :word_break | :invisible { start -= 1 }
  has_space = characters.roles[start..at].any(role => role is not :invisible)
  has_space and role_at(characters, start - 1) is not :hard_break
}

// The second quotation mark of "" has the role of an opening one, but has nothing to open.
fn ends_empty_quotation(characters: Characters, at: Size) -> Bool {
  require at <= characters.count()

  end = characters.widen(Span { start: at, end: at }, over: :opening).end
  end > at
    and is_quote(characters.lead_at(at))
    and (role_at(characters, end).is_blank or closes(characters, end))
}

// The dot in ".txt" or ".50" closes nothing.
fn closes(characters: Characters, at: Size) -> Bool {
  role_at(characters, at) is :closing
    and not (role_at(characters, at + 1) is :letter and characters.text_at(at) == ".")
}

// Returns true if removing a span would run two words together. Removing letters from inside a
// word, one hyphen, the full stop in "Ph.D", or a comma from "1,,000", is meant to close up.
pub fn needs_a_space(characters: Characters, removed: Span) -> Bool {
  require removed.end <= characters.count()

  text = characters.slice(removed)
  if is_just_a_hyphen(text) or is_within_a_word(characters, removed) { return false }
  if is_doubled(characters, removed) { return false }
  if characters.run_together(removed.start, removed.end) { return text != "." }

  is_word_edge(role_at(characters, removed.start - 1), role_at(characters, removed.start))
    and is_word_edge(role_at(characters, removed.end), role_at(characters, removed.end - 1))
    and characters.roles[removed.start..removed.end].any(role => role is not :letter)
}

// The span is one of two apostrophes or commas in a row.
fn is_doubled(characters: Characters, span: Span) -> Bool {
  require span.end <= characters.count()

  [span.start - 1, span.end].any(at => {
    if role_at(characters, at) is not :opening | :closing { return false }
    pair = (characters.slice(span), characters.text_at(at))
    pair is (",", ",") | ("'" | "’", "'" | "’")
  })
}

fn is_within_a_word(characters: Characters, span: Span) -> Bool {
  require span.end <= characters.count()

  characters.roles[span.start..span.end].all(role => role is :letter)
    and characters.run_together(span.start, span.start)
    and characters.run_together(span.end, span.end)
}

// The character that's kept is a letter, or the sign of a word on its far side.
fn is_word_edge(kept: Role, removed: Role) -> Bool {
  kept is :letter or (kept is :sign and removed is not :sign and not removed.is_word)
}

// Each end of the text counts as a line break.
fn role_at(characters: Characters, at: Int) -> Role { characters.roles.get(at) else :hard_break }
