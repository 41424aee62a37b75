import random
import /tests/marking { change }

// Returns the changes to "abcd" once its b has become XY, and a + has been added.
fn with_plus(at: Size) -> List<Replacement> {
  var edited = Draft.new(Characters.new("abcd"))
  edited.replace(Span { start: 1, end: 2 }, "XY")
  edited.insert(at, "+")
  edited.replacements()
}

test "text that's added beyond an edit is a change of its own, unless it touches one" {
  expect with_plus(2) == [change(1, 2, "X+Y")] and with_plus(3) == [change(1, 2, "XY+")]
  expect with_plus(4) == [change(1, 2, "XY"), change(3, 3, "+")]
  expect with_plus(5) == [change(1, 2, "XY"), change(4, 4, "+")]
}

test "a place stays with its character when the text before it is edited" {
  var edited = Draft.new(Characters.new("abcd"))
  place = edited.place_at(2)
  edited.replace(Span { start: 0, end: 2 }, each("", "XYZ"))
  expect edited.characters.text_at(edited.position_of(place)) == "c"
}

const alphabet = "abcdefghijklmnopqrstuvwxyz"

// Each letter that's left of the alphabet says where it came from, and new text is in capitals.
fn changes_seen_in(text: Str) -> List<Replacement> {
  var found = List<Replacement>(), next = 0, added = ""
  for byte in text.bytes + ['$'] {
    if byte is 'A'..='Z' {
      added.push(byte)
      continue
    }

    at = alphabet.find(byte) else alphabet.size
    if at > next or added != "" { found.push(change(next, at, added)) }
    next = at + 1
    added = ""
  }

  found
}

test "after any edits, the changes are just what's gone and what's new" {
  var rng = random.new(3)
  for _ in 0..2000 {
    var edited = Draft.new(Characters.new(alphabet))
    for _ in 0..rng.below(12) {
      count = edited.characters.count()
      if edited.untouched < count and rng.chance(0.5) {
        edited.insert(rng.between(edited.untouched + 1, count), "N".repeat(rng.between(1, 2)))
      } else {
        start = max(edited.untouched - rng.below(5), 0)
        span = Span { start, end: min(start + rng.between(1, 4), count) }
        edited.replace(span, "R".repeat(rng.below(3)))
      }
    }

    expect edited.replacements() == changes_seen_in(edited.characters.text)
  }
}
