// Keeps a swap from moving a number away from the rest of its amount, as in "-$50" or "20 €".

import unicode
import ./characters { Characters, Role, Span }

// Of what's written against a number that moves, only punctuation that leans on it stays behind.
// The two pieces may also have shared signs between them, or one character of any kind.
pub spec fn leaves_nothing_behind(characters: Characters, first: Span, second: Span) -> Bool {
  roles = characters.roles
  is_clear_before(characters, first)
    and is_clear_after(characters, second)
    and ((is_clear_after(characters, first) and is_clear_before(characters, second))
      or (every at in first.end..second.start { roles.get(at) is some(:sign | :invisible) })
      or any one in first.end..second.start {
        every at in first.end..second.start { at == one or roles.get(at) == :invisible }
      })
}

spec fn is_clear_before(characters: Characters, piece: Span) -> Bool {
  roles = characters.roles
  piece.end <= roles.size and every word in piece.start..piece.end {
    if (every at in piece.start..word { not roles[at].is_word }) and characters.is_in_number(word) {
      every left in 0..piece.start {
        if every at in left..piece.start { not sets_apart(roles[at]) } {
          roles[left] is :opening | :invisible
        }
      }
    }
  }
}

spec fn is_clear_after(characters: Characters, piece: Span) -> Bool {
  roles = characters.roles
  piece.end <= roles.size and every word in piece.start..piece.end {
    if (every at in word + 1..piece.end { not roles[at].is_word })
        and characters.is_in_number(word) {
      every left in piece.end..roles.size {
        if every at in piece.end..=left { not sets_apart(roles[at]) } {
          roles[left] is :closing | :invisible
        }
      }
    }
  }
}

spec fn sets_apart(role: Role) -> Bool {
  role.is_word or (role.is_blank and role is not :invisible)
}

// Returns true if swapping two pieces, with their signs, could change an amount. This refuses all
// that isn't known to be harmless, since no list of signs is ever complete.
pub fn could_change(characters: Characters, first: Span, second: Span) -> Bool {
  require first.end <= second.start and second.end <= characters.count()
  claim if not result { leaves_nothing_behind(characters, first, second) }

  if is_tied_before(characters, first) or is_tied_after(characters, second) { return true }

  // Signs that the two share are no part of an amount, and nor is the dash in "10–20".
  between = characters.roles[first.end..second.start]
  if between.all(role => role is :sign | :invisible) { return false }
  if between.count(role => role is not :invisible) == 1
      and is_one_number(characters, first)
      and is_one_number(characters, second) {
    return false
  }

  is_tied_after(characters, first) or is_tied_before(characters, second)
}

fn is_one_number(characters: Characters, piece: Span) -> Bool {
  require piece.end <= characters.count()

  roles = characters.roles[piece.start..piece.end]
  first = piece.start + (roles.find_where(role => role.is_word) else return false)
  last = piece.start + (roles.find_last_where(role => role.is_word) else never)
  characters.is_in_number(first) and characters.word_at(first).has(last)
}

// Returns true if a piece starts with a number, and what comes before it may belong to that.
fn is_tied_before(characters: Characters, piece: Span) -> Bool {
  require piece.end <= characters.count()
  claim if not result { is_clear_before(characters, piece) }

  roles = characters.roles
  word = roles[piece.start..piece.end].find_where(role => role.is_word) else return false
  if not characters.is_in_number(piece.start + word) { return false }
  stop = roles[..piece.start].find_last_where(role => role is not :opening | :invisible)
    else return false
  beyond = characters.last_seen_before(stop)
  ties(characters, roles[stop + 1..piece.start].has(:opening), stop, beyond)
}

// Returns true if a piece ends with a number, and what comes after it may belong to that.
fn is_tied_after(characters: Characters, piece: Span) -> Bool {
  require piece.end <= characters.count()
  claim if not result { is_clear_after(characters, piece) }

  roles = characters.roles
  word = roles[piece.start..piece.end].find_last_where(role => role.is_word) else return false
  if not characters.is_in_number(piece.start + word) { return false }
  stop = piece.end
    + (roles[piece.end..].find_where(role => role is not :closing | :invisible) else return false)
  beyond = characters.first_seen_from(stop + 1)
  ties(characters, roles[piece.end..stop].has(:closing), stop, beyond)
}

// Going outward from a number, `stop` is the first character that isn't punctuation leaning on it,
// and `beyond` is the next one after that.
fn ties(characters: Characters, is_past_punctuation: Bool, stop: Size, beyond: Int) -> Bool {
  require stop < characters.count()

  match characters.roles[stop] {
    :letter | :standalone => is_past_punctuation and characters.is_in_number(stop)
    :space | :word_break => not is_past_punctuation and is_lone_unit(characters, beyond)
    :hard_break => false
    else => true
  }
}

// A currency symbol, % or ‰ that touches no word.
fn is_lone_unit(characters: Characters, at: Int) -> Bool {
  if characters.roles.get(at) != :symbol { return false }
  lead = characters.lead_at(at)
  lead is '%' | '‰' or unicode.category(lead) is :currency_symbol
}
