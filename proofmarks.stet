// Reads proofreading marks, drawn by pen over laid-out text, as edits.

pub module

must not panic
must terminate

import ./src/changes
import ./src/corrections
import ./src/draft
import ./src/geometry
import ./src/held
import ./src/layout
import ./src/marks
import ./src/markup
import ./src/proofreader
import ./src/targets

pub type Point = geometry.Point
pub type Rect = geometry.Rect

pub type CharRect = layout.CharRect
pub type Layout = layout.Layout
pub type LayoutError = layout.LayoutError

pub type Kind = changes.Kind
pub type Range = changes.Range
pub type Reason = targets.Reason
pub type Reading = marks.Reading
pub type Mark = marks.Mark
pub type Edit = marks.Edit
pub type Outdated = marks.Outdated

pub type Proofreader = proofreader.Proofreader
pub type Outcome = proofreader.Outcome

pub type Markup = markup.Markup
pub type MarkupOutcome = markup.MarkupOutcome
pub type HeldMark = held.HeldMark
pub type MarkId = held.MarkId
pub type TextError = held.TextError
pub type Correction = corrections.Correction
pub type Replacement = draft.Replacement
pub type Refused = corrections.Refused

// Reads a stroke by itself, against the layout that was on show while it was drawn.
pub fn read_stroke(shown: Layout, points: [Point]) -> Reading {
  claim identical(result, marks.read_stroke(shown, points))

  // A mark can be applied to the layout that it was read against, and to no other.
  claim if result is :mark(mark) { mark.apply(shown) succeeds }
  claim every other: Layout {
    if result is :mark(mark) and other != shown { mark.apply(other) fails _ }
  }

  // A stroke that has no points, or a point that's nowhere, is never a mark.
  claim if not geometry.is_well_formed(points) { result is :ink(:malformed) }

  marks.read_stroke(shown, points)
}
