// A text that's being edited from its end back to its start, and what's left of the original in it.

import ./changes { Range }
import ./characters { Characters, Span }

// The bytes of the old text in `range` become `replacement`.
pub data Replacement { range: Range, replacement: Text }

// A run of the original's characters, and how many characters follow it in the draft. Editing what
// comes before it changes neither.
type Kept { span: Span, following: Size }

pub type Draft {
  original: Characters,
  pub readonly characters: Characters,
  pub readonly untouched: Size,  // This many characters at the start are as they were.
  kept: List<Kept> = [],         // The runs after those, from the last to the first.
}

pub fn Draft.new(original: Characters) -> Draft {
  Draft { original, characters: original, untouched: original.count() }
}

// The span may reach into what's been edited already, as when a deletion tidies it.
pub fn Draft.replace(edit self, span: Span, replacement: Str) {
  require span.start <= @untouched and span.end <= @characters.count()

  count = @characters.count()
  following = count - span.end
  @kept.push(Kept { span: Span { start: 0, end: @untouched }, following: count - @untouched })
  while @kept.last() is some(run) and run.following >= following { @kept.pop() }
  if edit @kept.last() is some(run) {
    size = min(run.span.size(), following - run.following)
    run.span = Span { start: run.span.end - size, end: run.span.end }
  }

  @untouched = span.start
  @characters.replace(span, replacement)
}

// Returns what differs from the original, in order. Edits that touch come out as one.
pub fn Draft.replacements(self) -> List<Replacement> {
  count = @characters.count()
  var found = List<Replacement>(), old_start = @untouched, new_start = @untouched
  for run in reverse @kept {
    new_end = count - run.following - run.span.size()
    found.push(@replacement(old_start, run.span.start, new_start, new_end))
    old_start = run.span.end
    new_start = count - run.following
  }

  if old_start < @original.count() or new_start < count {
    found.push(@replacement(old_start, @original.count(), new_start, count))
  }

  found
}

fn Draft.replacement(
  self,
  old_start: Size,
  old_end: Size,
  new_start: Size,
  new_end: Size,
) -> Replacement {
  Replacement {
    range: Range { start: @original.offsets[old_start], end: @original.offsets[old_end] },
    replacement: @characters.slice(Span { start: new_start, end: new_end }),
  }
}
