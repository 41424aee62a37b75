// Decides which signs go along with swapped words, so that "€20, £15" becomes "£15, €20".

import unicode
import ./characters { Characters, Role, Span }

// Extends two runs of words over their signs, except for those that touch both. Returns none if
// signs tie either of them to some other word, or if it's unclear whose they are.
pub fn take_along(characters: Characters, first: Span, second: Span) -> (Span, Span)? {
  roles = characters.roles
  start = try start_with_signs(roles, first.start)
  end = try end_with_signs(roles, second.end)
  if roles[first.end..second.start].all(role => role is :sign) {
    if is_mixed(characters, Span { start: first.end, end: second.start }) { return none }
    return (Span { start, end: first.end }, Span { start: second.start, end })
  }

  (
    Span { start, end: try end_with_signs(roles, first.end) },
    Span { start: try start_with_signs(roles, second.start), end },
  )
}

// Where different signs run together, as in "€20+£15", some belong to one word and not to the gap.
// Leaving them all there would put the £ on the 20.
fn is_mixed(characters: Characters, signs: Span) -> Bool {
  Set.of(unicode.graphemes(characters.slice(signs)).list()).size > 1
}

// Returns none if the signs before a word also touch another word.
fn start_with_signs(roles: [Role], word_start: Size) -> Size? {
  var start = word_start
  while start > 0 {
    if roles[start - 1].is_word and start < word_start { return none }
    if roles[start - 1] is not :sign { break }
    start -= 1
  }

  start
}

// Returns none if the signs after a word also touch another word.
fn end_with_signs(roles: [Role], word_end: Size) -> Size? {
  var end = word_end
  while end < roles.size {
    if roles[end].is_word and end > word_end { return none }
    if roles[end] is not :sign { break }
    end += 1
  }

  end
}
