// Divides a text into the characters that a person sees (Unicode's grapheme clusters). The rest of
// the package counts in these characters and not in bytes, so it has no way to name half of one.

import unicode

// A run of characters, by their positions in the text. `end` is the first one that's left out.
pub data Span { start: Size, end: Size } where start <= end

pub fn Span.size(self) -> Size { @end - @start }

pub fn Span.has(self, at: Int) -> Bool { @start <= at < @end }

// They share a character, or one is empty and has the other's characters on both sides of it.
pub fn Span.overlaps(self, other: Span) -> Bool { @start < other.end and other.start < @end }

pub fn Span.overlaps_or_touches(self, other: Span) -> Bool {
  @start <= other.end and other.start <= @end
}

pub fn Span.union(self, other: Span) -> Span {
  Span { start: min(@start, other.start), end: max(@end, other.end) }
}

// The part that a character plays in finding words and tidying spaces.
pub table Role | is_blank: Bool | is_word: Bool {
  space        | true           | false
  hard_break   | true           | false  // A line break or a tab, which is never tidied away.
  word_break   | true           | false  // A zero-width space.
  invisible    | true           | false  // A direction mark or a word joiner.
  letter       | false          | true   // Also a digit, _, or the apostrophe in "don't".
  standalone   | false          | true   // A word by itself, such as an ideograph or an emoji.
  opening      | false          | false  // Punctuation that leans on the next word.
  closing      | false          | false  // Punctuation that leans on the previous word.
  sign         | false          | false  // Belongs to a word that it touches, as in "$5" or "C++".
  symbol       | false          | false
}

// `offsets` has the byte offset at which each character starts, and then the size of the text.
pub type Characters {
  pub readonly text: Text,
  pub readonly offsets: List<Size>,
  pub readonly roles: List<Role>,
}
  // The characters follow one another, none is empty, and together they're the whole text.
  claim @offsets.size == @roles.size + 1 and @offsets[0] == 0
  claim @offsets[@roles.size] == @text.size
  claim every later in 0..@offsets.size {
    every earlier in 0..later { @offsets[earlier] < @offsets[later] }
  }

  claim every offset in @offsets { @text.is_boundary(offset) }

pub Characters is Equal

pub fn Characters.new(text: Str) -> Characters {
  claim result.text == text

  var offsets: List<Size> = [0], leads = List<Char>(), end = 0
  while end < text.size {
    character = unicode.first_graphemes(text[end..], 1)
    leads.push(lead_of(character))
    end += character.size
    offsets.push(end)
  }

  Characters { text, offsets, roles: roles_of(leads) }
}

// Gives what `Characters.new` would for the edited text, so long as the replacement fuses with
// neither neighbor. That would be far slower, since this only reads the text near the edit again.
pub fn Characters.replace(edit self, span: Span, replacement: Str) {
  require span.end <= @count()
  claim @count() >= (old self).count() - span.size()
  claim @text.bytes
    == (old self).bytes_of(0, span.start)
      + replacement.bytes
      + (old self).bytes_of(span.end, (old self).count())

  // The character beside the edit is no anchor, since what follows it may change.
  var start = max(span.start - 2, 0), end = span.end
  while start > 0 and not @is_anchor(start) { start -= 1 }
  while end < @count() and not @is_anchor(end) { end += 1 }
  end = min(end + 1, @count())

  added = Characters.new(replacement)
  leads = @leads_in(Span { start, end: span.start })
    + added.leads_in(Span { start: 0, end: added.count() })
    + @leads_in(Span { start: span.end, end })
  @roles.replace_range(start, end, roles_of(leads))

  (from, to) = (@offsets[span.start], @offsets[span.end])
  for edit offset in @offsets[span.end..] { offset = offset - to + from + replacement.size }
  @offsets.replace_range(
    span.start,
    span.end,
    added.offsets[..added.count()].map(offset => from + offset),
  )
  @text.replace_range(from, to, replacement)
}

// An anchor has the role that it would have by itself, and no role on one side of it depends on
// what's on the other. This has to keep step with `roles_of`.
fn Characters.is_anchor(self, at: Size) -> Bool {
  require at < @count()

  lead = @lead_at(at)
  if is_hyphen(lead) or lead is '.' | ',' {
    return at + 1 == @count() or not unicode.is_digit(@lead_at(at + 1))
  }

  not (is_quote(lead) or is_listed_sign(lead) or role_of(lead, none) is :invisible)
}

fn Characters.leads_in(self, span: Span) -> List<Char> {
  require span.end <= @count()

  List.filled_by(span.size(), index => @lead_at(span.start + index))
}

pub fn Characters.count(self) -> Size { @roles.size }

pub fn Characters.slice(self, span: Span) -> Str {
  require span.end <= @count()

  @text[@offsets[span.start]..@offsets[span.end]]
}

pub fn Characters.text_at(self, at: Size) -> Str {
  require at < @count()

  @slice(Span { start: at, end: at + 1 })
}

// Returns the code point that decides the role of the character at this position.
pub fn Characters.lead_at(self, at: Size) -> Char {
  require at < @count()

  lead_of(@text_at(at))
}

// The bytes from one character up to another.
pub spec fn Characters.bytes_of(self, start: Int, end: Int) -> [u8] {
  if 0 <= start <= end <= @count() { @text.bytes[@offsets[start]..@offsets[end]] } else { [] }
}

// A whole run of letters, or one character of any other kind.
pub spec fn is_whole_word(roles: [Role], span: Span) -> Bool {
  span.start < span.end <= roles.size
    and if roles[span.start] is :letter {
      (every at in span.start..span.end { roles[at] is :letter })
        and roles.get(span.start - 1) != :letter
        and roles.get(span.end) != :letter
    } else {
      span.end == span.start + 1
    }
}

// All the blanks between two characters that aren't blank. Inside a word there are none.
pub spec fn is_whole_gap(roles: [Role], span: Span) -> Bool {
  0 < span.start
    and span.end < roles.size
    and not roles[span.start - 1].is_blank
    and not roles[span.end].is_blank
    and every at in span.start..span.end { roles[at].is_blank }
}

// Returns the word that has the character at this position. Anything but a letter stands alone.
pub fn Characters.word_at(self, at: Size) -> Span {
  require at < @count()
  claim result.has(at) and is_whole_word(@roles, result)

  itself = Span { start: at, end: at + 1 }
  if @roles[at] is :letter { @widen(itself, over: :letter) } else { itself }
}

// A number is a word that starts with a digit.
pub fn Characters.is_in_number(self, at: Size) -> Bool {
  require at < @count()

  @roles[at].is_word and unicode.is_digit(@lead_at(@word_at(at).start))
}

// An emoji, or a character of a script that's written without spaces. № and ℃ are words by
// themselves too, but belong with a number.
pub fn Characters.needs_no_spaces(self, at: Size) -> Bool {
  require at < @count()

  lead = @lead_at(at)
  @roles[at] is :standalone and (has_emoji_form(lead) or is_written_without_spaces(lead))
}

// Returns true if a word would run on from the text before `end` into the text from `start`, were
// the two put together. Invisible characters where they meet wouldn't be seen to part them.
pub fn Characters.run_together(self, end: Size, start: Size) -> Bool {
  require max(end, start) <= @count()

  (last, first) = (@last_seen_before(end), @first_seen_from(start))
  (@roles.get(last) == :letter and @roles.get(first) == :letter)
    or @would_link(last - 1, last, first)
    or @would_link(last, first, first + 1)
}

// Returns true if these three characters in a row would be like the "n't" of "don't", or like
// "3.1".
pub fn Characters.would_link(self, before: Int, link: Int, after: Int) -> Bool {
  min(min(before, link), after) >= 0
    and max(max(before, link), after) < @count()
    and is_inside_word([@lead_at(before), @lead_at(link), @lead_at(after)], 1)
}

// Looks back past invisible characters, and returns the position of the first that isn't one. That
// may be a space, and is -1 if there's none.
pub fn Characters.last_seen_before(self, end: Size) -> Int {
  require end <= @count()
  claim -1 <= result < end and @roles.get(result) != :invisible
  claim every at in result + 1..end { @roles[at] is :invisible }

  var at = end - 1
  while at >= 0 and @roles[at] is :invisible { at -= 1 }
  at
}

// Looks ahead in the same way, and returns the count of characters if there's none.
pub fn Characters.first_seen_from(self, start: Size) -> Size {
  require start <= @count()
  claim start <= result <= @count() and @roles.get(result) != :invisible
  claim every at in start..result { @roles[at] is :invisible }

  var at = start
  while at < @count() and @roles[at] is :invisible { at += 1 }
  at
}

// Extends a span in both directions, for as long as the characters have the given role.
pub fn Characters.widen(self, span: Span, over: Role) -> Span {
  require span.end <= @count()
  claim result.start <= span.start and span.end <= result.end <= @count()
  claim @roles.get(result.start - 1) != over and @roles.get(result.end) != over
  claim every at in result.start..result.end { span.has(at) or @roles.get(at) == over }

  var start = span.start, end = span.end
  while start > 0 and @roles[start - 1] == over { start -= 1 }
  while end < @roles.size and @roles[end] == over { end += 1 }
  Span { start, end }
}

// Returns the code point that decides a character's role. That's the first one that isn't blank, so
// that an accent which sits on a space isn't tidied away with it. One emoji stands in for those
// whose first code point would mislead.
fn lead_of(character: Str) -> Char {
  require not character.is_empty()

  var rest = character
  first = rest.next_char() else never
  if rest.is_empty() { return first }

  // An emoji such as 1️⃣, #️⃣ or ℹ️ isn't the digit, sign or letter that it's built on.
  if rest.next_char() is some('\u{fe0f}' | '\u{20e3}') and has_emoji_form(first) { return '🙂' }
  character.char_list().first_where(code => not role_of(code, none).is_blank) else first
}

// The first and last code point of each range.
const emoji_ranges = unicode.property_ranges("Emoji") else panic("Unicode has this property")

fn has_emoji_form(code: Char) -> Bool {
  emoji_ranges.chunks(2).any(range => range is [first, last] and first <= Int(code) <= last)
}

fn roles_of(leads: [Char]) -> List<Role> {
  claim result.size == leads.size

  var roles = List<Role>()
  for at, lead in leads {
    roles.push(if is_inside_word(leads, at) { :letter } else { role_of(lead, roles.last()) })
  }

  mark_signs(leads, edit roles)
  settle_quotes(leads, edit roles)
  roles
}

// Finds the punctuation that doesn't end a word, as in "don't" and "3.14", and soft hyphens.
fn is_inside_word(leads: [Char], at: Size) -> Bool {
  before = leads.get(at - 1) else return false
  after = leads.get(at + 1) else return false
  match leads[at] {
    '\'' | '’' | '\u{ad}' => is_letter(before) and is_letter(after)
    '.' | ',' => unicode.is_digit(before) and unicode.is_digit(after)
    else => false
  }
}

// Gives the role of a sign to each run of signs that touches a word, or would but for invisible
// characters. Any other keeps the role that it has, so a ° by itself is still a word.
fn mark_signs(leads: [Char], edit roles: List<Role>) {
  require roles.size == leads.size
  claim roles.size == leads.size

  var start = 0
  while start < roles.size {
    var end = start
    while end < roles.size and (roles[end] is :invisible or is_sign(leads, roles, end)) { end += 1 }
    if end > start and (is_word_at(roles, start - 1) or is_word_at(roles, end)) {
      for edit role in roles[start..end] {
        if role is not :invisible { role = :sign }
      }
    }

    start = end + 1
  }
}

fn is_word_at(roles: [Role], at: Int) -> Bool { roles.get(at) is some(role) and role.is_word }

fn is_sign(leads: [Char], roles: [Role], at: Size) -> Bool {
  require at < roles.size and roles.size == leads.size

  if roles[at] is not :symbol | :standalone { return false }
  if is_hyphen(leads[at]) { is_minus(leads, roles, at) } else { is_listed_sign(leads[at]) }
}

fn is_listed_sign(lead: Char) -> Bool {
  lead is '%' | '‰' | '°' | '#' | '@' | '+' | '−' or unicode.category(lead) is :currency_symbol
}

fn is_hyphen(lead: Char) -> Bool { lead is '-' | '\u{2010}' | '\u{2011}' }

// A hyphen with an accent on it, or with any other text, isn't just a hyphen.
pub fn is_just_a_hyphen(text: Str) -> Bool {
  var rest = text
  rest.next_char() is some(code) and is_hyphen(code) and rest.is_empty()
}

// Tells the hyphen in "-5" from those in "3-5" and "-v".
fn is_minus(leads: [Char], roles: [Role], at: Size) -> Bool {
  require at < roles.size and roles.size == leads.size

  next = leads.get(at + 1) else return false
  if not unicode.is_digit(next) { return false }
  if at == 0 or roles[at - 1].is_blank or roles[at - 1] is :opening { return true }

  // A quotation mark has the role of a closing one after a colon or an ideograph, where it may well
  // open.
  leads[at - 1] is '"' | '\'' | '“' | '‘' | '«' | '‹' and roles.get(at - 2) != :letter
}

fn is_letter(lead: Char) -> Bool { role_of(lead, none) is :letter }

fn role_of(lead: Char, previous: Role?) -> Role {
  match lead {
    'a'..='z' | 'A'..='Z' | '0'..='9' | '_' => return :letter
    '\t'..='\r' | '\u{85}' | '\u{2028}' | '\u{2029}' => return :hard_break
    _ if is_quote(lead) => return quote_role(previous)
    '\u{200b}' => return :word_break
    '◽' | '◾' | '\u{1f3fb}'..='\u{1f3ff}' => return :standalone  // Emoji in other categories.
    '¿' | '¡' => return :opening
    '.' | ',' | ';' | ':' | '!' | '?' | '…' | '،' | '؛' | '؟' | '।' => return :closing
    '。' | '、' | '，' | '；' | '：' | '！' | '？' => return :closing
    else => {}
  }

  match unicode.category(lead) {
    :space_separator => :space
    :control | :format => :invisible
    :open_punctuation => :opening
    :close_punctuation => :closing
    :other_symbol => :standalone
    :uppercase_letter | :lowercase_letter | :titlecase_letter | :modifier_letter | :other_letter
      | :decimal_number | :letter_number | :other_number
      | :spacing_mark => if is_written_without_spaces(lead) { :standalone } else { :letter }
    else => :symbol
  }
}

pub fn is_quote(lead: Char) -> Bool {
  lead is '"' | '\'' | '“' | '”' | '‘' | '’' | '«' | '»' | '‹' | '›'
}

// Languages disagree about which quotation mark opens, so that's first judged by what comes before
// it.
fn quote_role(previous: Role?) -> Role {
  if previous is some(:letter | :standalone | :closing) { :closing } else { :opening }
}

// Corrects each run of quotation marks by what comes after it, as in `50%" so` and `said:"big`.
fn settle_quotes(leads: [Char], edit roles: List<Role>) {
  require roles.size == leads.size
  claim roles.size == leads.size

  var start = 0
  while start < roles.size {
    var end = start
    while end < roles.size and (roles[end] is :invisible or is_quote(leads[end])) { end += 1 }
    (before, after) = (roles.get(start - 1) else Role.space, roles.get(end) else Role.space)
    could_close = not before.is_blank and before is not :opening
    could_open = not after.is_blank and after is not :closing
    starts_word = before is not :letter and (after.is_word or after is :sign)
    follows_colon = leads.get(start - 1) is some(':' | '：')
    for at in start..end {
      if roles[at] is not :opening | :closing { continue }
      if not could_open and (could_close or leads[at] is '”' | '’' | '»' | '›') {
        roles[at] = :closing
      } else if starts_word and leads[at] is '“' | '‘' | '«' | '‹' {
        roles[at] = :opening
      } else if starts_word and follows_colon and leads[at] is not '”' | '’' {
        roles[at] = :opening
      }
    }

    start = end + 1
  }
}

// Words in these scripts can't be found without a dictionary, so each character counts as one.
fn is_written_without_spaces(lead: Char) -> Bool {
  lead == 'ー'
    or unicode.script(lead) is :han | :hiragana | :katakana | :thai | :lao | :khmer | :myanmar
}

// Knows the letters of the scripts that are in use today.
pub fn is_right_to_left(lead: Char) -> Bool {
  unicode.is_letter(lead)
    and unicode.script(lead) is :hebrew | :arabic | :syriac | :thaana | :nko | :samaritan | :mandaic
      | :adlam | :hanifi_rohingya
}
