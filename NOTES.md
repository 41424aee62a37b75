# Notes

## Rules that must always hold
These go by what the package takes for a mark, a word or a number. README.md gives the limits of that.

1. A stroke that's handwriting, is ambiguous or misses the text changes nothing, and I get it back as I drew it.
2. No edit or markup ever splits a character, be it an accented letter, a flag or a joined emoji.
3. One stray leg never costs me a line, wherever the rest of the scribble is.
4. A mark that I made against an outdated layout is never applied, by itself or in a markup.
5. An edit or a markup changes only what I marked and the spaces beside it, and in a swap, the signs of the words that I marked. A prefix adds its own text, and nothing else.
6. The edit or the correction that I get is the one that its preview showed, down to where a prefix goes.
7. A swap keeps every letter and sign. It never takes a sign away from its word and leaves it on another, or on none, and never leaves letters or signs that I added to one word on another.
8. A swap never changes an amount that the rule on numbers below covers.
9. A swap never makes one word out of two.
10. A deletion makes one word out of two only when I scribbled out just the hyphen or the full stop between them, or one of two apostrophes or commas in a row.
11. Applying a markup makes all of its marks or none, and applying again never undoes my corrections.
12. A markup's result depends only on the held marks and their text, never on the order in which I drew them or on marks that I took back.

## Other rules

### Characters and words
- A character is a Unicode grapheme cluster. A word is a run of letters, digits and underscores, and takes in a soft hyphen and the punctuation in "don't" and "3.14". A hyphen ends it. Each emoji is a word, and so is a symbol such as `℃` or `№`, and each letter or digit of the scripts that README.md lists as written without spaces. A number is a word that starts with a digit.
- Opening punctuation is an opening bracket or quotation mark, `¿` or `¡`. Closing punctuation is a closing bracket or quotation mark, or one of `. , ; : ! ? … ، ؛ ؟ । 。 、 ， ； ： ！ ？`. A quotation mark opens or closes by what's on each side of it, and by its shape where that leaves a doubt.
- A sign is any currency symbol, or one of `% ‰ ° # @ + −`. So is a hyphen (also U+2010 or U+2011) that has a digit after it, and before it a blank, opening punctuation or the start of the text. For this, a quotation mark opens unless it follows a letter or a digit, or is a `”`, `’`, `»` or `›` that follows a word or closing punctuation.
- A sign belongs to a word that it touches, and only a wave moves the two together. A direction mark or a word joiner doesn't part them, but a zero-width space does. A sign that touches no word is like any other punctuation, except that such a `°` is a word.

### Strokes
- A stroke that starts within an earlier one's pause, and within one and a half line heights of it, makes both of them ink, whatever was drawn in between. So wait for a caret to settle before writing the missing word. A stroke that was interrupted has no pause.
- Covering two thirds of a word marks all of it, even if the rest is hidden. Covering less of a single word scribbles out or selects just those letters. Running a letter or up to a third of the way into the next word is ignored, if that's small beside the marked words. Going further, but not two thirds, is ambiguous.
- A scribble or a loop may cover several lines, but is ambiguous if it skips a word on the way, even a hidden one, or is far larger than the text that it covers. One that covers no text is `off_text`.

### Scribbles
- A scribble needs seven legs up and down, or six from side to side, or four if it's flat. One that slants is from side to side if it doubles back further that way than up and down, or has fewer than four legs up and down. A coil is handwriting, and so is a scribble that jumps ahead by more than about a line's height in one swing, or has a lead-in or a tail that long.
- A scribble from side to side is ambiguous if it would delete a word, or letters of one, that fewer than three of its legs reach. A leg reaches a word if it passes the middle of any of its letters, and only how far left and right it goes counts. Punctuation and signs need no three legs.
- A scribble is ambiguous unless it reaches each line that it would delete on. Going up and down, more than half of its legs have to get to that line's middle. From side to side, three have to enter the middle half of its height. Only how high and low a leg goes counts.
- The exception is the wrapped end of a word, if the scribble is on just one line. It's on each line that it covers a character of, and on each that it reaches, even beyond that line's end. Lines that are level, as on each side of a tab, are one.
- A scribble that would delete a whole line, or all that's between two tabs, is ambiguous if it's to one side of all the text that it would delete, and fewer than three of its legs get as far as that text.

### Deletions
- A deletion leaves one space between words, and none before closing punctuation, after opening punctuation or at the end of a line. A dot with a letter or a digit straight after it, as in `.txt`, closes nothing. Indentation stays unless the line is left empty, and so do tabs and line breaks that aren't between the deleted words.
- Tidying removes only the spaces that a deletion strands. It leaves those that already followed a word that stays, or came before punctuation, and those beyond a direction mark.
- Deleting letters from a word closes up. So does deleting a lone hyphen, a lone full stop from between two letters or digits, as in `Ph.D`, or one of two apostrophes (`'` or `’`) or two commas in a row. Deleting anything else from between two words leaves a space, so `one—two` becomes `one two`. So does a deletion that would leave two words linked by an apostrophe, by a point or a comma between digits, or by just a direction mark, as with the `$` in `5,$300`. No space is added beside an emoji or a character of a script that's written without spaces.

### Carets and slashes
- A caret points up. It may be up to a line's height beyond either end of a line, and a line with nothing on it takes no marks. A line of one character goes from left to right, unless that's a letter of a living right-to-left script.
- A slash has to go right through one line, which an l doesn't. A join never removes a tab or a line break, and doesn't work where a line wraps.
- A slash or a caret is ambiguous in the middle of a letter that's inside a word, and where the text changes direction. On a character that's beside a space, it goes to that space.
- The exception is a slash that asks for lower case, as in `the Cat`. It's ambiguous if, where it crosses the line's middle, it's in the middle half of a letter or digit that's beside a space and at least 0.4 of a line's height wide. Direction marks and word joiners are looked past, and a character of a script that's written without spaces is no letter here.

### Waves
- A stroke that never strays more than a quarter of a line's height from the straight line between its ends isn't a wave. So crossing out words with a straight or sloping line is `handwriting`.
- A wave swaps whole words or phrases on one line, and never letters. A phrase with opening or closing punctuation inside it is ambiguous. A wave that takes in words on both sides of a tab, or in two columns, is ink.
- A swap that would make one word out of two, as with the last two of `hello🙂 world`, is ambiguous, even if both are numbers. That includes words that an apostrophe, or a point or a comma between digits, would link, and those that only a direction mark or a word joiner would part, unless it had a word on each side already.
- Signs that are written against just one word move with it, whether or not the wave reaches them, and the preview takes them in. Those that touch both of the things being swapped stay between them only if they're all `+` or all `−`, as in `cat+dog`, and neither has that sign among those at its other end. Otherwise the wave is ambiguous, as in `50%左右`, `+10+20` or `€20+£15`. So it is if signs tie a word that would move to one that wouldn't, as in `20°C`.
- At each end of a swapped piece that has a number there, look outward, past the signs that move with it, as far as the next blank or word. The wave is ambiguous if anything but opening punctuation comes before the number, or anything but closing punctuation after it, as in `-$50`, `.50`, `<50` or `50％`, or if that punctuation leads straight on to another number, as in `10:30`. So it is if a currency symbol, `%` or `‰` that's no word's sign is one space away, with nothing else between, as in `20 €`. Any kind of space counts, even a zero-width one, and direction marks and word joiners are looked past.
- That rule on numbers passes over the signs that stay between the two pieces. It also passes over one character that's all that stands between them, if each is one number with any signs of its own, as in `10–20` or `$10–$20`.

### Holding marks
- A mark is held, or found to clash, when `poll` hands it back. Until then its preview shows even if it will clash. A loop never clashes.
- A scribble marks what it highlights, with any hidden end of a word. A wave marks its two pieces and what's between, a join its spaces, and a split or a caret one place. Marks are listed by where they start, and then by where they end. A markup never uses an identity again.
- A new mark clashes with a held one if they share a character or a place, or one is a place that has the other's characters on both sides of it. So it does if they touch, and one is a slash and the other a scribble or a wave.
- Scribbles without text may overlap or touch, and are then one deletion. A caret between two that touch clashes with neither, and counts as being at the end of that deletion.

### A mark's text
- Text is checked against the text on show when it's given, whatever else is held. It mustn't fuse with a neighboring character, or a word with the spaces that it gets. A scribble that overlaps another takes no text. Only a caret's text goes in as a word or a prefix, so for a scribble `set_prefix` is the same as `set_text`.
- A word gets a space on each side that has no blank, except after opening punctuation, before closing punctuation, or at an end of the text. Direction marks and word joiners are looked past, the dot of `.txt` closes nothing, and the second quotation mark of `""` closes. What the word itself starts or ends with doesn't matter.
- A prefix goes in just as it's given, after the spaces at its caret, even where a line wraps. It goes in at the caret if there are none, or they lead to a tab, a line break or the end of the text. Any kind of space counts, even a zero-width one, and direction marks and word joiners before, among or after them are passed over too.
- A caret with a prefix has `as_prefix`, and its `range` and `highlights` are where the text will go, until that's cleared or `set_text` is called. The highlight is at the edge where the next character starts, which is on the right in a line of Arabic or Hebrew. It stays at the caret if that character isn't on show.
- A caret with a prefix is listed, clashes and has its turn at its own place. The end of a wrapped line and the start of the next are two places, so a prefix at the first goes before any text at the second.

### Applying a markup
- In its turn, each mark follows the rules above on the text as it is by then, and is refused if it would fuse characters or is a swap that's no longer allowed. A caret whose place was tidied away goes to where those spaces were. Marks whose changes touch give one change.
- Every mark that would be refused is named, and the others are tried as if it had been left out.
- A prefix goes against whatever the marks after it have left, so `un` on a scribbled-out `very` makes `so very happy` into `so unhappy`. It's refused if a deletion has tidied away all the spaces that parted it from the word or punctuation before, as with `sad` in `so sad.` So it is if its word is deleted and the spaces that are left, such as a zero-width one, lead nowhere. Indentation parts it from nothing, and a join there doesn't refuse it.
- A wave is refused if a later mark has made its second word longer, as an `s` after `red green` does, even beyond a direction mark or a word joiner. A sign that ends up against that word moves with it.
- A wave is also refused if a caret's or a scribble's text would go straight against either of its ends, as below. The text is taken with any spaces that it gets, and a deletion may have closed up the way. Direction marks and word joiners are looked past, and `№` and `℃` are words and not emoji.
  - Against the start of its first piece, or in one word with it, as `l` is before `'homme`, text is only allowed if it ends in a blank, opening punctuation, an emoji or a character of a script that's written without spaces. That's judged in the text's turn.
  - Against the end of its second piece, or of the signs that it has gained, text is only allowed if it has no word before its first blank, which rules out `-ish` and `(s)`. Emoji and the characters of a script that's written without spaces don't count, and texts that end up against each other count as one.
