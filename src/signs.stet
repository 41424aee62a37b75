// Decides which signs go along with swapped words, so that "€20, £15" becomes "£15, €20".

import ./characters { Characters, Role, Span }

// Extends two runs of words over their signs, except for those that touch both. Returns none if
// signs tie either of them to some other word, or if it's unclear whose they are.
pub fn take_along(characters: Characters, first: Span, second: Span) -> (Span, Span)? {
  roles = characters.roles
  start = try start_with_signs(roles, first.start)
  end = try end_with_signs(roles, second.end)
  if roles[first.end..second.start].all(role => role is :sign | :invisible) {
    if is_mixed(characters, Span { start: first.end, end: second.start }) { return none }
    return (Span { start, end: first.end }, Span { start: second.start, end })
  }

  (
    Span { start, end: try end_with_signs(roles, first.end) },
    Span { start: try start_with_signs(roles, second.start), end },
  )
}

// Where different signs run together, as in "€20+£15", some belong to one word and not to the gap.
// Leaving them all there would put the £ on the 20.
fn is_mixed(characters: Characters, gap: Span) -> Bool {
  var signs = Set<Text>()
  for at in gap.start..gap.end {
    if characters.roles[at] is :sign {
      signs.add(characters.slice(Span { start: at, end: at + 1 }))
    }
  }

  signs.size > 1
}

// Returns none if the signs before a word also touch another word.
fn start_with_signs(roles: [Role], word_start: Size) -> Size? {
  var start = word_start
  for at in reverse 0..word_start {
    if roles[at].is_word and start < word_start { return none }
    if roles[at] is :sign { start = at } else if roles[at] is not :invisible { break }
  }

  start
}

// Returns none if the signs after a word also touch another word.
fn end_with_signs(roles: [Role], word_end: Size) -> Size? {
  var end = word_end
  for at in word_end..roles.size {
    if roles[at].is_word and end > word_end { return none }
    if roles[at] is :sign { end = at + 1 } else if roles[at] is not :invisible { break }
  }

  end
}
