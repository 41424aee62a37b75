// Keeps a swap from moving a number away from the rest of its amount, as in "-$50" or "20 €".

import ./characters { Characters, Role, Span }

// Of what's written against a number that moves, only punctuation that leans on it stays behind.
// The two pieces may also have shared signs between them, or one character of any kind.
pub spec fn leaves_nothing_behind(characters: Characters, first: Span, second: Span) -> Bool {
  roles = characters.roles
  is_clear_before(characters, first)
    and is_clear_after(characters, second)
    and ((is_clear_after(characters, first) and is_clear_before(characters, second))
      or (every at in first.end..second.start { roles.get(at) is some(:sign | :invisible) })
      or any one in first.end..second.start {
        every at in first.end..second.start { at == one or roles.get(at) == :invisible }
      })
}

spec fn is_clear_before(characters: Characters, piece: Span) -> Bool {
  roles = characters.roles
  piece.end <= roles.size and every word in piece.start..piece.end {
    if (every at in piece.start..word { not roles[at].is_word }) and characters.is_in_number(word) {
      every left in 0..piece.start {
        if every at in left..piece.start { not sets_apart(roles[at]) } {
          roles[left] is :opening | :invisible
        }
      }
    }
  }
}

spec fn is_clear_after(characters: Characters, piece: Span) -> Bool {
  roles = characters.roles
  piece.end <= roles.size and every word in piece.start..piece.end {
    if (every at in word + 1..piece.end { not roles[at].is_word })
        and characters.is_in_number(word) {
      every left in piece.end..roles.size {
        if every at in piece.end..=left { not sets_apart(roles[at]) } {
          roles[left] is :closing | :invisible
        }
      }
    }
  }
}

spec fn sets_apart(role: Role) -> Bool {
  role.is_word or (role.is_blank and role is not :invisible)
}
