// A text that's being edited from its end back to its start, and what's left of the original in it.

import ./changes { Range }
import ./characters { Characters, Span }

// The bytes of the old text in `range` become `replacement`.
pub data Replacement { range: Range, replacement: Text }

// A place in a draft, by how many characters follow it. Unlike a position, it stays the same when
// what comes before it is edited.
pub data Place { following: Size }

// A run of the original's characters, and how many characters follow it in the draft. Editing what
// comes before it changes neither.
type Kept { span: Span, following: Size }

pub type Draft {
  pub readonly original: Characters,
  pub readonly characters: Characters,
  pub readonly untouched: Size,  // This many characters at the start are as they were.
  kept: List<Kept> = [],         // The runs after those, from the last to the first.
}
  claim @untouched <= min(@original.count(), @characters.count())
  claim every run in @kept {
    @untouched <= run.span.start < run.span.end <= @original.count()
      and @untouched + run.span.size() + run.following <= @characters.count()
  }

  claim every earlier in 0..@kept.size {
    every later in 0..earlier { comes_before(@kept[earlier], @kept[later]) }
  }

spec fn comes_before(earlier: Kept, later: Kept) -> Bool {
  earlier.span.end <= later.span.start and earlier.following >= later.span.size() + later.following
}

// Each change is of whole characters, and some text that's kept is between any two.
pub spec fn are_apart(original: Characters, found: [Replacement]) -> Bool {
  (every change in found {
    original.offsets.has(change.range.start) and original.offsets.has(change.range.end)
  })
    and every later in 0..found.size {
      every earlier in 0..later { found[earlier].range.end < found[later].range.start }
    }
}

pub fn Draft.new(original: Characters) -> Draft {
  Draft { original, characters: original, untouched: original.count() }
}

pub fn Draft.place_at(self, at: Size) -> Place {
  require at <= @characters.count()

  Place { following: @characters.count() - at }
}

pub fn Draft.position_of(self, place: Place) -> Int { @characters.count() - place.following }

// The span may reach into what's been edited already, as when a deletion tidies it.
pub fn Draft.replace(edit self, span: Span, replacement: Str) {
  require span.start <= @untouched and span.end <= @characters.count()
  claim @characters.count() >= (old @characters).count() - span.size()

  count = @characters.count()
  following = count - span.end
  @kept.push(Kept { span: Span { start: 0, end: @untouched }, following: count - @untouched })
  while @kept.last() is some(run) and run.following >= following { @kept.pop() }
  if edit @kept.last() is some(run) {
    size = min(run.span.size(), following - run.following)
    run.span = Span { start: run.span.end - size, end: run.span.end }
  }

  @untouched = span.start
  @characters.replace(span, replacement)
}

// Adds text beyond the start of what's been edited already, as when a prefix passes over the spaces
// that a deletion left.
pub fn Draft.insert(edit self, at: Size, text: Str) {
  require @untouched < at <= @characters.count()
  claim @characters.count() >= (old @characters).count()
  claim @characters.text.bytes
    == (old @characters).bytes_of(0, at)
      + text.bytes
      + (old @characters).bytes_of(at, (old @characters).count())

  count = @characters.count()
  @characters.replace(Span { start: at, end: at }, text)
  added = @characters.count() - count

  // What's kept before the place has more following it now.
  var kept = List<Kept>()
  for run in @kept {
    after = (count - at - run.following).clamp(0, run.span.size())
    cut = run.span.end - after
    if after > 0 {
      kept.push(Kept { ..run, span: Span { start: cut, end: run.span.end } })
    }

    if cut > run.span.start {
      kept.push(Kept {
        span: Span { start: run.span.start, end: cut },
        following: run.following + after + added,
      })
    }
  }

  @kept = kept
}

// Returns what differs from the original, in order. Edits that touch come out as one.
pub fn Draft.replacements(self) -> List<Replacement> {
  claim are_apart(@original, result)

  count = @characters.count()
  var found = List<Replacement>(), old_start = @untouched, new_start = @untouched
  for run in reverse @kept {
    invariant every change in found { change.range.end < @original.offsets[old_start] }

    new_end = count - run.following - run.span.size()
    found.push(@replacement(old_start, run.span.start, new_start, new_end))
    old_start = run.span.end
    new_start = count - run.following
  }

  if old_start < @original.count() or new_start < count {
    found.push(@replacement(old_start, @original.count(), new_start, count))
  }

  found
}

fn Draft.replacement(
  self,
  old_start: Size,
  old_end: Size,
  new_start: Size,
  new_end: Size,
) -> Replacement {
  require old_start <= old_end <= @original.count() and new_start <= new_end <= @characters.count()

  Replacement {
    range: Range { start: @original.offsets[old_start], end: @original.offsets[old_end] },
    replacement: @characters.slice(Span { start: new_start, end: new_end }),
  }
}
