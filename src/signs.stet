// Decides which signs go along with swapped words, so that "€20, £15" becomes "£15, €20".

import ./characters { Characters, Role, Span }

// A swap cuts the text in four places. It may only cut at a sign that the two pieces share.
pub spec fn strands_no_sign(characters: Characters, first: Span, second: Span) -> Bool {
  roles = characters.roles
  is_clean_cut(roles, first.start)
    and is_clean_cut(roles, second.end)
    and (is_shared(characters, first, second)
      or (is_clean_cut(roles, first.end) and is_clean_cut(roles, second.start)))
}

// The signs that reach from one piece to the other are all + or all −, as in "cat++dog".
spec fn is_shared(characters: Characters, first: Span, second: Span) -> Bool {
  roles = characters.roles
  0 < first.end <= second.start < second.end <= roles.size
    and roles[first.end - 1].is_word
    and roles[second.start].is_word
    and (every at in first.end..second.start { roles[at] is :sign | :invisible })
    and (only_links(characters, first, second, "+") or only_links(characters, first, second, "−"))
}

// This is the only sign between the pieces, and it isn't among those at their other ends.
spec fn only_links(characters: Characters, first: Span, second: Span, sign: Str) -> Bool {
  roles = characters.roles
  second.end <= roles.size and every at in first.start..second.end {
    is_it = characters.bytes_of(at, at + 1) == sign.bytes
    is_outermost = (every other in first.start..at { not roles[other].is_word })
      or every other in at..second.end { not roles[other].is_word }
    if roles[at] is :sign {
      if first.end <= at < second.start { is_it } else { not (is_it and is_outermost) }
    }
  }
}

// The cut doesn't part a sign from a word or a sign that it's seen to touch.
spec fn is_clean_cut(roles: [Role], cut: Int) -> Bool {
  every before in 0..min(cut, roles.size) {
    every after in max(cut, 0)..roles.size {
      if every at in before + 1..after { roles[at] is :invisible } {
        not holds_to(roles[before], roles[after]) and not holds_to(roles[after], roles[before])
      }
    }
  }
}

spec fn holds_to(role: Role, neighbor: Role) -> Bool {
  role is :sign and (neighbor is :sign or neighbor.is_word)
}

pub spec fn has_words_at_ends(roles: [Role], span: Span) -> Bool {
  span.start < span.end <= roles.size and roles[span.start].is_word and roles[span.end - 1].is_word
}

spec fn adds_only_signs(roles: [Role], words: Span, moved: Span) -> Bool {
  moved.start <= words.start and words.end <= moved.end and every at in moved.start..moved.end {
    words.has(at) or roles.get(at) is some(:sign | :invisible)
  }
}

// Extends two runs of words over their signs, except for those that touch both. Returns none if
// signs tie either of them to some other word, or if it's unclear whose they are.
pub fn take_along(characters: Characters, first: Span, second: Span) -> (Span, Span)? {
  proved require has_words_at_ends(characters.roles, first)
  proved require has_words_at_ends(characters.roles, second)
  proved require first.end <= second.start
  claim if result is some((one, other)) { strands_no_sign(characters, one, other) }
  claim if result is some((one, other)) {
    one.end <= other.start and other.end <= characters.count()
  }

  claim if result is some((one, other)) {
    adds_only_signs(characters.roles, first, one)
      and adds_only_signs(characters.roles, second, other)
  }

  roles = characters.roles
  start = try start_with_signs(roles, first.start)
  end = try end_with_signs(roles, second.end)
  if roles[first.end..second.start].all(role => role is :sign | :invisible) {
    (before, after) = (Span { start, end: first.start }, Span { start: second.end, end })
    between = Span { start: first.end, end: second.start }
    if not may_stay(characters, before, between, after) { return none }
    return (Span { start, end: first.end }, Span { start: second.start, end })
  }

  (
    Span { start, end: try end_with_signs(roles, first.end) },
    Span { start: try start_with_signs(roles, second.start), end },
  )
}

// Only a + or a − can be nobody's, as in "cat+dog". Even that may be the second word's if the first
// has one too, as in "+10+20". `before` and `after` have the signs at the outer ends.
fn may_stay(characters: Characters, before: Span, between: Span, after: Span) -> Bool {
  require max(max(before.end, between.end), after.end) <= characters.count()

  not characters.roles[between.start..between.end].has(:sign) or ["+", "−"].any(link => {
    not has_sign(characters, between, sign => sign != link)
      and not has_sign(characters, before, sign => sign == link)
      and not has_sign(characters, after, sign => sign == link)
  })
}

fn has_sign(characters: Characters, span: Span, is_wanted: pure fn(Str) -> Bool) -> Bool {
  require span.end <= characters.count()

  for at in span.start..span.end {
    if characters.roles[at] is :sign and is_wanted(characters.text_at(at)) { return true }
  }

  false
}

// Returns none if the signs before a word also touch another word.
fn start_with_signs(roles: [Role], word_start: Size) -> Size? {
  proved require word_start < roles.size and roles[word_start].is_word
  claim if result is some(cut) { is_clean_cut(roles, cut) }

  var start = word_start
  for at in reverse 0..word_start {
    invariant at <= start <= word_start and (start == word_start or roles[start] is :sign)
    invariant every skipped in at..start { roles[skipped] is :invisible }

    if roles[at].is_word and start < word_start { return none }
    if roles[at] is :sign { start = at } else if roles[at] is not :invisible { break }
  }

  start
}

// Returns none if the signs after a word also touch another word.
fn end_with_signs(roles: [Role], word_end: Size) -> Size? {
  proved require 0 < word_end <= roles.size and roles[word_end - 1].is_word
  claim if result is some(cut) { is_clean_cut(roles, cut) }

  var end = word_end
  for at in word_end..roles.size {
    invariant every skipped in end..at { roles[skipped] is :invisible }

    if roles[at].is_word and end > word_end { return none }
    if roles[at] is :sign { end = at + 1 } else if roles[at] is not :invisible { break }
  }

  end
}
