// Finds the gap between characters that a pen was aimed at.

import ./characters { Characters, Role, Span, is_right_to_left, is_whole_gap }
import ./layout { Cell, Line }

pub data Gap {
  blanks: Span,  // The blank characters in the gap. Inside a word there are none.
  start_x: F64,  // Where `blanks` starts on the page, which is on the right in Arabic or Hebrew.
  end_x: F64,
  is_line_end: Bool,
}

// Unless it's at the end of a line, a gap has all the blanks between two other characters.
pub spec fn Gap.fits(self, roles: [Role]) -> Bool {
  @blanks.end <= roles.size and (@is_line_end or is_whole_gap(roles, @blanks))
}

// `gap` is none for a place that isn't one position in the text.
type Candidate { gap: Gap?, distance: F64 }

// Both are in line heights. Most marks go between words, so those gaps count as a little nearer
// than they are.
const word_gap_pull = 0.1
const winning_margin = 0.06

// Returns none if two gaps are about equally near, or the nearest isn't one position in the text.
pub fn nearest(characters: Characters, line: Line, x: F64) -> Gap? {
  proved require line.fits(characters)
  claim if result is some(gap) { gap.fits(characters.roles) }

  var candidates = List<Candidate>()
  for index in 0..=line.cells.size {
    invariant every candidate in candidates {
      if candidate.gap is some(found) { found.fits(characters.roles) }
    }

    left = line.cells.get(index - 1)?.rect.right else -F64.infinity()
    right = line.cells.get(index)?.rect.left else F64.infinity()
    gap = gap_before(characters, line, index)
    is_in_word = gap is some(inner) and inner.blanks.size() == 0 and not inner.is_line_end
    distance = max(max(left - x, x - right), 0.0) / line.height()
    candidates.push(Candidate {
      gap,
      distance: if is_in_word { distance } else { distance - word_gap_pull },
    })
  }

  candidates.sort_by(candidate => candidate.distance)
  if candidates[1].distance - candidates[0].distance >= winning_margin {
    candidates[0].gap
  } else {
    none
  }
}

// Returns true if x is in the middle half of a wide letter that's beside a space. The pull of that
// space would hide that the letter itself was aimed at.
pub fn is_on_letter_by_space(characters: Characters, line: Line, x: F64) -> Bool {
  proved require line.fits(characters)

  roles = characters.roles
  line.cells.any(cell => {
    width = cell.rect.width()
    is_struck = (x - cell.rect.center().x).abs() <= width / 4.0 and width / line.height() >= 0.4
    if not (is_struck and roles[cell.at] is :letter) { return false }
    roles.get(characters.last_seen_before(cell.at)) == :space
      or roles.get(characters.first_seen_from(cell.at + 1)) == :space
  })
}

// Returns the gap on the left of a cell, or after the last one.
fn gap_before(characters: Characters, line: Line, index: Size) -> Gap? {
  require index <= line.cells.size
  proved require line.fits(characters)
  claim if result is some(gap) { gap.fits(characters.roles) }

  if index == 0 {
    return line_end(characters, line, line.cells[0], is_left: true)
  }

  if index == line.cells.size {
    return line_end(characters, line, line.cells[index - 1], is_left: false)
  }

  (left, right) = (line.cells[index - 1], line.cells[index])
  blanks = Span { start: min(left.at, right.at) + 1, end: max(left.at, right.at) }

  // Neighbors on the page are apart in the text where its direction changes, or some is hidden.
  if characters.roles[blanks.start..blanks.end].any(role => not role.is_blank) { return none }
  var start_x = left.rect.right, end_x = right.rect.left
  if left.at > right.at { swap(edit start_x, edit end_x) }
  Gap { blanks, start_x, end_x, is_line_end: false }
}

fn line_end(characters: Characters, line: Line, outermost: Cell, is_left: Bool) -> Gap? {
  require outermost.at < characters.count()

  is_first = outermost.at == line.span.start
  is_last = outermost.at + 1 == line.span.end
  if not (is_first or is_last) { return none }

  // A line of one character doesn't show its direction, so that's taken from the script.
  is_start = if is_first and is_last {
    is_left != is_right_to_left(characters.lead_at(outermost.at))
  } else {
    is_first
  }

  at = if is_start { line.span.start } else { line.span.end }
  x = if is_left { outermost.rect.left } else { outermost.rect.right }
  Gap { blanks: Span { start: at, end: at }, start_x: x, end_x: x, is_line_end: true }
}
