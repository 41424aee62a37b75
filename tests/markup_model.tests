// Compares a Markup with a slow, plain version of the rules in NOTES.md, on crowded lines. Each
// character is one column wide, so a mark's highlights say which characters it has.

import proofmarks { Correction, HeldMark, Kind, Layout, MarkId, Markup, Point, Replacement }
import random
import unicode
import /src/changes
import /src/characters { Characters, Span }
import /src/spacing
import /src/words
import ./marking { Sheet }
import ./pen { caret, column_width, graphemes, narrow, slash, wave, zigzag }

const plain_pieces: List<Text> = [" ", " ", " ", " ", " ", "cat", "a", "so", "20", "5", "猫", "é"]

const punctuation: List<Text> = [
  ",", ".", "(", ")", "\"", "'", "“", "”", ":", "-", "$", "+", "°", "—",
]

const odd_pieces: List<Text> = [
  "🇸",
  "🇸🇪",
  "👩",
  "\u{200d}",
  "\u{301}",
  "\u{200e}",
  "\u{200b}",
  "\u{ad}",
  "\u{600}",
]

fn any_text(edit rng: random.Rng, size: Size) -> Text {
  List
    .filled_by(size, _ => {
      pieces = match rng.below(10) {
        0 => odd_pieces
        1..=3 => punctuation
        else => plain_pieces
      }

      pieces[rng.below(pieces.size)]
    })
    .join("")
}

// Few waves happen to fit their words, so a line starts with many. Later strokes often start just
// where a held mark ends.
fn any_stroke(
  edit rng: random.Rng,
  shown: Layout,
  listed: [HeldMark],
  is_early: Bool,
) -> List<Point> {
  from = if rng.chance(0.3) and rng.choice(listed) is some(mark) {
    F64(marked_by(shown, mark).end)
  } else {
    F64(rng.below(unicode.grapheme_count(shown.text()) + 1))
  }

  (one, other) = (F64(rng.between(1, 3)), F64(rng.between(1, 3)))
  match if is_early { 5 } else { rng.below(6) } {
    0..=1 => zigzag(from, from + one)
    2..=3 => caret(from)
    4 => slash(from + if rng.chance(0.5) { 0.5 } else { 0.0 })
    else => wave(from, from + one + 0.5, from + one + 1.0 + other)
  }
}

data Marked {
  kind: Kind,
  start: Int,
  end: Int,
  pieces: List<Span>,
  text: Text,
  as_word: Bool,
  as_prefix: Bool = false,
  needs_a_space: Bool = false,  // It's a prefix after a space, whose word has been deleted.
  indexes: List<Int>,
}

fn marked(kind: Kind, highlights: [proofmarks.Rect]) -> Marked {
  column = [highlights.map(rect => rect.left), highlights.map(rect => rect.right)].map(
    edges => edges.map(x => (x / column_width).round().to_int() else never)
  )
  pieces = List.filled_by(highlights.size, at => Span { start: column[0][at], end: column[1][at] })
  Marked {
    kind,
    start: pieces[0].start,
    end: pieces[pieces.size - 1].end,
    pieces,
    text: "",
    as_word: false,
    indexes: [],
  }
}

// A prefix's highlight may not be at its own place, so that's taken from its stroke.
fn marked_by(shown: Layout, mark: HeldMark) -> Marked {
  highlights = if mark.as_prefix { pen.highlights(shown, mark.points) } else { mark.highlights }
  Marked {
    ..marked(mark.kind, highlights),
    text: mark.text,
    as_word: mark.as_word,
    as_prefix: mark.as_prefix,
  }
}

fn Marked.has(self, at: Int) -> Bool { @start <= at < @end }

fn Marked.is_place(self) -> Bool { @kind is :split | :insertion_point }

fn Marked.is_plain_scribble(self) -> Bool { @kind is :deletion and @text == "" }

fn share_a_character(one: Marked, other: Marked) -> Bool {
  List.filled_by(one.end - one.start, index => one.start + index).any(at => other.has(at))
}

fn clash(one: Marked, other: Marked) -> Bool {
  if one.is_plain_scribble() and other.is_plain_scribble() { return false }
  share_a_character(one, other) or [(one, other), (other, one)].any(((a, b)) => {
    (a.is_place() and b.is_place() and a.start == b.start)
      or (a.is_place() and b.has(a.start - 1) and b.has(a.start))
      or (a.kind is :split | :join
        and b.kind is :deletion | :swap
        and (a.end == b.start or b.end == a.start))
  })
}

// Returns where a prefix goes. These lines have no tabs or line breaks.
fn after_spaces(text: Str, caret_at: Int) -> Int {
  rest = graphemes(text)[caret_at..].map(character => Characters.new(character).roles[0])
  next = rest.find_where(role => not role.is_blank) else return caret_at
  if rest[..next].has(:space) or rest[..next].has(:word_break) { caret_at + next } else { caret_at }
}

// Returns the text after one mark, read afresh from end to end, and the characters it replaced.
fn made(text: Str, mark: Marked) -> (Text, Span)? {
  characters = Characters.new(text)
  shift = if mark.as_prefix { after_spaces(text, mark.start) - mark.start } else { 0 }
  span = Span { start: mark.start + shift, end: mark.end + shift }
  if mark.needs_a_space and shift == 0 { return none }
  if mark.text != "" {
    is_word = mark.as_word and mark.is_place()
    (before, after) = if is_word { spacing.around_word(characters, span.start) } else { ("", "") }
    all = graphemes(text)
    parts = all[..span.start]
      + graphemes(before)
      + graphemes(mark.text)
      + graphemes(after)
      + all[span.end..]
    return if graphemes(parts.join("")) == parts { (parts.join(""), span) } else { none }
  }

  change = try changes.change_for(characters, match mark.kind {
    :deletion => :delete(span)
    :split => :split(span.start)
    :join => :join(span)
    else => {
      covered = mark.pieces.map(piece => {
        List
          .filled_by(piece.size(), index => Size(piece.start + index))
          .filter(at => not characters.roles[at].is_blank)
      })

      (first, second) = try words.pair_to_swap(characters, covered[0], covered[1])
      moved = List.filled_by(second.end - first.start, index => first.start + index)
      if covered.flatten().any(at => not first.has(at) and not second.has(at)) { return none }
      if moved.any(at => characters.roles[at].is_word and not mark.has(at)) { return none }
      :swap(first, second)
    }
  })

  (text[..change.range.start] + change.replacement + text[change.range.end..], change.span)
}

// Returns what `Sheet.corrected` should.
fn one_at_a_time(shown: Layout, listed: [HeldMark]) -> Text {
  var turns = List<Marked>()
  for index, held in listed {
    mark = Marked { ..marked_by(shown, held), indexes: [index] }
    if mark.kind is :insertion_point and mark.text == "" { continue }
    touched = turns.find_where(
      other => mark.is_plain_scribble() and other.is_plain_scribble() and mark.start <= other.end
    )
    if touched is some(at) {
      turns[at].end = max(turns[at].end, mark.end)
      turns[at].indexes.push(index)
      for inside in at + 1..turns.size {
        turns[inside] = Marked { ..turns[inside], start: turns[at].end, end: turns[at].end }
      }
    } else {
      turns.push(mark)
    }
  }

  var text: Text = shown.text(), refused = List<Int>()
  var is_added = List.filled(graphemes(text).size, false)
  while turns.pop() is some(mark) {
    (after, replaced) = made(text, mark) else {
      refused += mark.indexes
      continue
    }

    runs_on = [shown.text(), text].map(whole => {
      mark.kind is :swap and Characters.new(whole).run_together(mark.end, mark.end)
    })

    if runs_on == [false, true]
        or (mark.kind is :swap and gains_an_ending(text, is_added, replaced.end))
        or (mark.kind is :swap and gains_text(shown.text(), after, replaced.start, turns)) {
      refused += mark.indexes
      continue
    }

    size = graphemes(after).size - (is_added.size - replaced.size())
    is_added.replace_range(replaced.start, replaced.end, List.filled(size, mark.text != ""))
    text = after
    follow(edit turns, shown.text(), mark, replaced.start)
  }

  if refused.is_empty() { text } else { "refused: {refused.sorted()}" }
}

// Tells the earlier marks of one that's been made, and whose change began at `start`.
fn follow(edit turns: List<Marked>, original: Str, mark: Marked, start: Int) {
  for edit earlier in turns {
    if earlier.as_prefix and mark.is_plain_scribble() and earlier.start < mark.start {
      earlier.needs_a_space = after_spaces(original, earlier.start) == mark.start
    }

    if earlier.kind is :insertion_point and earlier.start > start {
      earlier = Marked { ..earlier, start, end: start }
    }
  }
}

fn is_emoji_or_chinese(character: Str) -> Bool {
  ["猫", "🇸", "🇪", "👩"].any(whole => character.contains(whole))
}

// Returns true if there's added text at the end of a wave, with a word before its first blank.
fn gains_an_ending(text: Str, is_added: [Bool], wave_end: Int) -> Bool {
  (all, roles) = (graphemes(text), Characters.new(text).roles)
  seen =
    List.filled_by(all.size, at => at).filter(at => at >= wave_end and roles[at] is not :invisible)
  size = seen.find_where(at => roles[at].is_blank or not is_added[at]) else seen.size
  seen[..size].any(at => roles[at].is_word and not is_emoji_or_chinese(all[at]))
}

// Makes the marks before a wave, to see whether one adds text to the word that it has put first.
fn gains_text(original: Str, swapped: Str, wave_start: Int, take turns: List<Marked>) -> Bool {
  var text: Text = swapped
  following = graphemes(text).size - wave_start
  while turns.pop() is some(mark) and mark.kind is not :swap {
    (after, Span { start, .. }) = made(text, mark) else continue
    (all, roles) = (graphemes(after), Characters.new(after).roles)
    end = all.size - (graphemes(text).size - start - (mark.end - mark.start))
    text = after
    follow(edit turns, original, mark, start)
    if mark.text == "" { continue }

    last = start + (roles[start..end].find_last_where(role => role is not :invisible) else continue)
    next = end + (roles[end..].find_where(role => role is not :invisible) else never)
    first = all.size - following
    is_against = next == first or roles[next..=first].all(role => role is :letter)
    is_allowed = roles[last].is_blank
      or roles[last] is :opening
      or (roles[last] is :standalone and is_emoji_or_chinese(all[last]))
    if is_against and not is_allowed { return true }
  }

  false
}

// The changes are in order and apart, make the new text, and leave every other character whole.
fn expect_sound(original: Str, done: Correction) {
  var parts = List<Text>(), kept_from = 0
  for index, change in done.changes {
    expect index == 0 or kept_from < change.range.start
    for at in [change.range.start, change.range.end] {
      expect unicode.grapheme_start(original, at) == at
    }

    parts += graphemes(original[kept_from..change.range.start]) + graphemes(change.replacement)
    kept_from = change.range.end
  }

  expect done.cursor == if done.changes.is_empty() { none } else { some(parts.join("").size) }
  expect graphemes(done.text) == parts + graphemes(original[kept_from..])
}

// A character that's in a change, but that no mark has, is a space or what a wave took for a sign.
fn expect_nothing_else_changed(shown: Layout, listed: [HeldMark], done: Correction) {
  characters = Characters.new(shown.text())
  marks = listed.map(mark => marked_by(shown, mark))
  for at, role in characters.roles {
    offset = characters.offsets[at]
    if marks.any(mark => mark.has(at)) or role is :space { continue }
    if done.changes.any(change => change.range.start <= offset < change.range.end) {
      expect marks.any(mark => mark.kind is :swap)
      expect role is :invisible or characters.lead_at(at) is '$' | '+' | '°'
    }
  }
}

// By itself, a prefix is one change that adds its text, just where its preview and highlight are.
fn expect_as_previewed(shown: Layout, mark: HeldMark) {
  var alone = Sheet.new(shown)
  alone.hold_with_prefix(mark.points, mark.text)
  expect alone.markup.apply().changes == [Replacement { range: mark.range, replacement: mark.text }]

  column = after_spaces(shown.text(), marked_by(shown, mark).start)
  offset = graphemes(shown.text())[..column].join("").size
  expect (mark.range.start, mark.range.end, mark.replacement) == (offset, offset, mark.text)
  expect marked(mark.kind, mark.highlights).pieces == [Span { start: column, end: column }]
}

fn give(edit markup: Markup, id: MarkId, text: Str, as_word: Bool, as_prefix: Bool) {
  if as_prefix { markup.set_prefix(id, text) } else { markup.set_text(id, text, as_word) }
}

test "a markup holds and applies marks as the plain version does, however it came by them" {
  set_time_limit(120s)
  has_prefixes = each(false, true)
  var rng = random.new(17), seen = Map<Text, Int>()
  for _ in 0..2500 {
    text = any_text(edit rng, 14)
    shown = narrow(text)
    var sheet = Sheet.new(shown)
    for attempt in 0..40 {
      stroke = any_stroke(edit rng, shown, sheet.markup.marks(), attempt < 20)
      :mark(mark) = proofmarks.read_stroke(shown, stroke) else continue
      fresh = marked(mark.kind, mark.highlights)
      is_clash = sheet.markup.marks().any(other => clash(fresh, marked_by(shown, other)))
      outcome = sheet.draw(stroke)
      expect (text, outcome)
        == (text, if is_clash { "ink: clash" } else { "held: {mark.kind.name}" })
      seen.increment(outcome)

      id = sheet.ids()[rng.below(sheet.ids().size)]
      match rng.below(8) {
        0 => _ = sheet.markup.take_back(id)
        1..=4 => _ = give(
          edit sheet.markup,
          id,
          any_text(edit rng, rng.below(3)),
          as_word: rng.chance(0.5),
          as_prefix: has_prefixes and rng.chance(0.6),
        ) catch e {
          seen.increment(e.name)
        }
        else => {}
      }
    }

    listed = sheet.markup.marks()
    result = sheet.corrected()
    expect (text, result) == (text, one_at_a_time(shown, listed))
    for mark in listed.filter(held => held.as_prefix) {
      expect_as_previewed(shown, mark)
      has_moved = mark.highlights != pen.highlights(shown, mark.points)
      seen.increment(if has_moved { "prefix after spaces" } else { "prefix at the caret" })
    }

    // The same marks, drawn in another order and with none taken back.
    var again = Sheet.new(shown), shuffled = copy listed
    rng.shuffle(edit shuffled)
    for mark in shuffled {
      id = again.hold(mark.points)
      if mark.text != "" {
        give(edit again.markup, id, mark.text, mark.as_word, mark.as_prefix)
      }
    }

    expect (text, again.corrected()) == (text, result)
    done = sheet.markup.apply() catch _ {
      seen.increment("refused")
      expect sheet.ids() == listed.map(mark => mark.id)
      continue
    }

    expect done.text == result and done == again.markup.preview_all()
    expect_sound(text, done)
    expect_nothing_else_changed(shown, listed, done)
  }

  expect seen.size == if has_prefixes { 12 } else { 10 }
  for name, count in seen { expect (name, count, count >= 50) == (name, count, true) }
}
