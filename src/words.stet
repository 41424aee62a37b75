// Works out which words were meant, from the characters that a mark happens to cover. A hand stops
// short of a word's end or runs past it, so the two are seldom the same.

import ./characters { Characters, Span }
import ./signs

// A word, and how many of its characters are covered.
type Touched { span: Span, covered: Size }

fn Touched.size(self) -> Size { @span.size() }

fn Touched.is_meant(self) -> Bool { @covered * 3 >= @size() * 2 }

fn Touched.is_grazed(self) -> Bool { @covered == 1 or @covered * 3 <= @size() }

// Returns the words that were meant or, for a mark on a small part of one word, just those letters.
// `covered` has positions in rising order, and no blanks.
pub fn words_or_letters(characters: Characters, covered: [Size]) -> Span? {
  if whole_words(characters, covered) is some(words) { return words }
  letters = Span { start: try covered.first(), end: covered[covered.size - 1] + 1 }
  is_in_one_word = letters.end <= characters.word_at(letters.start).end
  if is_in_one_word and letters.size() == covered.size { letters } else { none }
}

// Returns none if it's unclear whether a word was meant, or if the words aren't consecutive.
pub fn whole_words(characters: Characters, covered: [Size]) -> Span? {
  touched = touched_words(characters, covered)
  first = try touched.find_where(word => word.is_meant())
  last = try touched.find_last_where(word => word.is_meant())
  meant = touched[first..=last]
  span = Span { start: touched[first].span.start, end: touched[last].span.end }

  // An overshoot is small beside the word that it runs into, and beside the words that were meant.
  meant_size = meant.sum(word => word.size())
  for overshoot in [touched[..first], touched[last + 1..]] {
    if overshoot.size > 1 { return none }
    if overshoot.any(word => not word.is_grazed() or word.covered * 2 > meant_size) { return none }
  }

  // Nothing in between was skipped, as hidden text or the rest of a line would be.
  for index in 1..meant.size {
    between = characters.roles[meant[index - 1].span.end..meant[index].span.start]
    if not (meant[index].is_meant() and between.all(role => role.is_blank)) { return none }
  }

  span
}

// Returns the two runs of words to swap, with their signs, in the text's order. Other punctuation
// at their edges stays where it is, so "red, green" becomes "green, red".
pub fn pair_to_swap(characters: Characters, one: [Size], other: [Size]) -> (Span, Span)? {
  claim if result is some((first, second)) {
    signs.strands_no_sign(characters.roles, first, second)
  }

  var first = try movable_words(characters, one), second = try movable_words(characters, other)
  if second.start < first.start { swap(edit first, edit second) }
  between = try characters.roles.slice(first.end, second.start)
  if between.any(role => role.is_word) { return none }
  signs.take_along(characters, first, second)
}

// Words with punctuation among them can't move, or a bracket could end up past its partner.
fn movable_words(characters: Characters, covered: [Size]) -> Span? {
  claim if result is some(words) { signs.has_words_at_ends(characters.roles, words) }

  span = try whole_words(characters, covered)
  roles = characters.roles[span.start..span.end]
  first = try roles.find_where(role => role.is_word)
  last = try roles.find_last_where(role => role.is_word)
  if roles[first..last].any(role => role is :opening | :closing) { return none }
  words = Span { start: span.start + first, end: span.start + last + 1 }
  if may_be_possessive(characters, words) { none } else { words }
}

// The apostrophe in "dogs'" can't be told from a closing quotation mark, so there's no knowing
// whether it should move.
fn may_be_possessive(characters: Characters, words: Span) -> Bool {
  words.end < characters.count()
    and characters.slice(Span { start: words.end - 1, end: words.end }) is "s" | "S"
    and characters.slice(Span { start: words.end, end: words.end + 1 }) is "'" | "’"
}

fn touched_words(characters: Characters, covered: [Size]) -> List<Touched> {
  var touched = List<Touched>()
  for at in covered {
    if edit touched.last() is some(last) and last.span.has(at) {
      last.covered += 1
    } else {
      touched.push(Touched { span: characters.word_at(at), covered: 1 })
    }
  }

  touched
}
