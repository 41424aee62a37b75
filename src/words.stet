// Works out which words were meant, from the characters that a mark happens to cover. A hand stops
// short of a word's end or runs past it, so the two are seldom the same.

import ./amounts
import ./characters { Characters, Role, Span, is_whole_word }
import ./signs

// A word, and how many of its characters are covered.
type Touched { span: Span, covered: Size }

fn Touched.size(self) -> Size { @span.size() }

fn Touched.is_meant(self) -> Bool { @covered * 3 >= @size() * 2 }

fn Touched.is_grazed(self) -> Bool { @covered == 1 or @covered * 3 <= @size() }

// What a mark covers: positions in the text, in rising order.
pub spec fn is_coverage(characters: Characters, covered: [Size]) -> Bool {
  covered.is_sorted() and every at in covered { at < characters.count() }
}

// A span has something that the mark covers, and no word that it missed.
pub spec fn has_only_touched_words(roles: [Role], covered: [Size], span: Span) -> Bool {
  span.end <= roles.size
    and (any at in covered { span.has(at) })
    and every at in span.start..span.end {
      roles[at].is_blank or any hit in covered { span.has(hit) and share_a_word(roles, at, hit) }
    }
}

spec fn share_a_word(roles: [Role], one: Int, other: Int) -> Bool {
  one == other or every at in min(one, other)..=max(one, other) { roles.get(at) == :letter }
}

// Two pieces can change places if they're in order, and no other word, tab or line break is between
// them.
pub spec fn is_swappable(roles: [Role], first: Span, second: Span) -> Bool {
  is_movable(roles, first)
    and is_movable(roles, second)
    and first.end <= second.start
    and every at in first.end..second.start {
      not roles[at].is_word and roles[at] is not :hard_break
    }
}

// Once the pieces have changed places, no letter is against one that it was apart from.
pub spec fn stay_separate(roles: [Role], first: Span, second: Span) -> Bool {
  not are_letters(roles, first.start - 1, second.start)
    and not are_letters(roles, first.end - 1, second.end)
    and (first.end < second.start or not are_letters(roles, second.end - 1, first.start))
}

spec fn are_letters(roles: [Role], one: Int, other: Int) -> Bool {
  roles.get(one) == :letter and roles.get(other) == :letter
}

// A piece has whole words, and no tab, line break, or mark that leans on a word, such as a comma.
spec fn is_movable(roles: [Role], piece: Span) -> Bool {
  piece.end <= roles.size
    and (any at in piece.start..piece.end { roles[at].is_word })
    and cuts_no_word(roles, piece)
    and every at in piece.start..piece.end { roles[at] is not :opening | :closing | :hard_break }
}

spec fn cuts_no_word(roles: [Role], span: Span) -> Bool {
  not (roles.get(span.start - 1) == :letter and roles.get(span.start) == :letter)
    and not (roles.get(span.end - 1) == :letter and roles.get(span.end) == :letter)
}

// Returns the words that were meant or, for a mark on a small part of one word, just those letters.
// `covered` has positions in rising order, and no blanks.
pub fn words_or_letters(characters: Characters, covered: [Size]) -> Span? {
  proved require is_coverage(characters, covered)
  claim if result is some(span) { has_only_touched_words(characters.roles, covered, span) }

  if whole_words(characters, covered) is some(words) { return words }
  letters = Span { start: try covered.first(), end: covered[covered.size - 1] + 1 }
  is_in_one_word = letters.end <= characters.word_at(letters.start).end
  if is_in_one_word and letters.size() == covered.size { letters } else { none }
}

// Returns none if it's unclear whether a word was meant, or if the words aren't consecutive.
pub fn whole_words(characters: Characters, covered: [Size]) -> Span? {
  proved require is_coverage(characters, covered)
  claim if result is some(span) { has_only_touched_words(characters.roles, covered, span) }
  claim if result is some(span) { cuts_no_word(characters.roles, span) }

  touched = touched_words(characters, covered)
  first = try touched.find_where(word => word.is_meant())
  last = try touched.find_last_where(word => word.is_meant())
  meant = touched[first..=last]
  span = Span { start: touched[first].span.start, end: touched[last].span.end }

  // Nothing in between was skipped, as hidden text or the rest of a line would be.
  var meant_size = meant[0].size()
  for index in 1..meant.size {
    invariant 0 <= meant_size <= meant[index - 1].span.end
    invariant every at in span.start..meant[index - 1].span.end {
      characters.roles[at].is_blank or any word in meant { word.span.has(at) }
    }

    between = characters.roles[meant[index - 1].span.end..meant[index].span.start]
    if not (meant[index].is_meant() and between.all(role => role.is_blank)) { return none }
    meant_size += meant[index].size()
  }

  // An overshoot is small beside the word that it runs into, and beside the words that were meant.
  for overshoot in [touched[..first], touched[last + 1..]] {
    if overshoot.size > 1 { return none }
    if overshoot.any(word => not word.is_grazed() or word.covered * 2 > meant_size) { return none }
  }

  span
}

// Returns the two runs of words to swap, with their signs, in the text's order. Other punctuation
// at their edges stays where it is, so "red, green" becomes "green, red".
pub fn pair_to_swap(characters: Characters, one: [Size], other: [Size]) -> (Span, Span)? {
  proved require is_coverage(characters, one) and is_coverage(characters, other)
  claim if result is some((first, second)) { signs.strands_no_sign(characters, first, second) }
  claim if result is some((first, second)) {
    amounts.leaves_nothing_behind(characters, first, second)
  }

  claim if result is some((first, second)) { is_swappable(characters.roles, first, second) }
  claim if result is some((first, second)) { stay_separate(characters.roles, first, second) }

  // No word moves that the wave missed.
  claim if result is some((first, second)) {
    every at, role in characters.roles {
      if (first.has(at) or second.has(at)) and not role.is_blank and role is not :sign {
        any hit in one + other { share_a_word(characters.roles, at, hit) }
      }
    }
  }

  claim if result is some((first, second)) {
    any at in one { first.has(at) or second.has(at) }
  }

  var first = try movable_words(characters, one), second = try movable_words(characters, other)
  if second.start < first.start { swap(edit first, edit second) }
  between = try characters.roles.slice(first.end, second.start)
  if between.any(role => role.is_word or role is :hard_break) { return none }
  (first, second) = try signs.take_along(characters, first, second)
  if amounts.could_change(characters, first, second) { return none }
  if would_fuse(characters, first, second) { return none }
  (first, second)
}

// Returns true if swapping two pieces would make one word out of two, where either of them lands.
fn would_fuse(characters: Characters, first: Span, second: Span) -> Bool {
  require first.end <= second.start and second.end <= characters.count()

  between = characters.roles[first.end..second.start]
  meet_in_middle = if between.all(role => role is :invisible) {
    characters.run_together(second.end, first.start)
  } else {
    between.size == 1 and characters.would_link(second.end - 1, first.end, first.start)
  }

  (characters.run_together(first.start, second.start)
      and not is_unseen_break(characters, first.start - 1))
    or (characters.run_together(first.end, second.end)
      and not is_unseen_break(characters, second.end))
    or (meet_in_middle and (between.is_empty() or not is_unseen_break(characters, first.end)))
}

// The words on each side of this character look like one already, so a swap makes that no worse.
fn is_unseen_break(characters: Characters, at: Int) -> Bool {
  characters.roles.get(at) == :invisible and characters.run_together(at, at)
}

// Words with punctuation among them can't move, or a bracket could end up past its partner.
// Nor can words with a tab among them, which would shift the columns.
fn movable_words(characters: Characters, covered: [Size]) -> Span? {
  proved require is_coverage(characters, covered)
  claim if result is some(words) { signs.has_words_at_ends(characters.roles, words) }
  claim if result is some(words) { has_only_touched_words(characters.roles, covered, words) }
  claim if result is some(words) { is_movable(characters.roles, words) }

  span = try whole_words(characters, covered)
  roles = characters.roles[span.start..span.end]
  first = try roles.find_where(role => role.is_word)
  last = try roles.find_last_where(role => role.is_word)
  if roles[first..last].any(role => role is :opening | :closing | :hard_break) { return none }
  words = Span { start: span.start + first, end: span.start + last + 1 }
  if may_be_possessive(characters, words) { none } else { words }
}

// The apostrophe in "dogs'" can't be told from a closing quotation mark, so there's no knowing
// whether it should move.
fn may_be_possessive(characters: Characters, words: Span) -> Bool {
  require words.size() > 0

  words.end < characters.count()
    and characters.text_at(words.end - 1) is "s" | "S"
    and characters.text_at(words.end) is "'" | "’"
}

spec fn are_in_order(words: [Touched]) -> Bool {
  every later in 0..words.size {
    every earlier in 0..later { words[earlier].span.end <= words[later].span.start }
  }
}

fn touched_words(characters: Characters, covered: [Size]) -> List<Touched> {
  proved require is_coverage(characters, covered)
  claim every word in result {
    is_whole_word(characters.roles, word.span) and any at in covered { word.span.has(at) }
  }

  claim are_in_order(result)

  var touched = List<Touched>()
  for index, at in covered {
    invariant every word in touched {
      is_whole_word(characters.roles, word.span)
        and word.covered <= index
        and any hit in covered[..index] { word.span.has(hit) }
    }

    if edit touched.last() is some(last) and last.span.has(at) {
      last.covered += 1
    } else {
      touched.push(Touched { span: characters.word_at(at), covered: 1 })
    }
  }

  touched
}
