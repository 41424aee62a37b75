# Reviews

## 2027-01-09, at 8483c40
I read all of the code, and drove the package through a caller that isn't committed.
- **By hand:** uneven scribbles over short lines, slashes and carets across a word, amounts and units, the punctuation of other scripts, marks that meet in a markup, a stale mark's identity, and the gaps that README.md and NOTES.md name.
- **15,000 random markups,** with wraps, signs, invisible characters and all three kinds of text, each drawn again in another order. The order never mattered, nothing but spaces was ever lost or added, and each of the 3,983 lone marks, prefixes too, did just what it previewed. In 400,000 random edits, reading only the text near the edit gave the same as reading it all.
- **Size:** up to a million letters, accents, quotation marks or direction marks in a row, and 300,000 or more flags, tabs or lines, each took under a second. Applying 10,000 marks to a million characters took about 4 s.

Below, the layout is `Layout.monospace(text, 10.0, 20.0)`, and `zigzag`, `wave`, `slash` and `caret` are those of tests/pen.tests.

### Bugs, worst first
1. **One long leg of an up-and-down scribble deletes the whole of the next line.**
   - Input: `take 2 tablets\nnever 4 a day\nend`. Scribble out the first line, in straight legs between the points (140 × i / 19, y) for i from 0 to 19. y is 0 for even i and 21 for odd i, but the last leg runs on to y = 31. That leg is beyond the end of the second line, and the others dip just 1 into its 20 of height.
   - Right: only the first line goes, as it does if the last leg stops at 21, or the stroke is `ambiguous`. SPEC.md says that an ambiguous stroke edits nothing, and rule 5 that an edit changes only what I marked. No leg comes near the middle of any letter of the second line.
   - Got: a deletion of bytes 0 to 28, which leaves `\nend`.
   - It's the same for an item of a list. In `milk\neggs\nbread`, nine legs from x = 0 to 40 that turn at y = 0 and 21, but once at 31, delete `milk` and `eggs`. So does a scribble on `eggs` with one leg that goes up to y = 9.
2. **A swap takes a number away from a unit that's one character, such as `℃`.**
   - Input: `only 20℃ today`, with `wave(0.0, 4.5, 7.0)`, which stops at the end of `20`.
   - Right: `ambiguous`, as for `20°C` and `50％`. README.md says that, of what's written against a number, only opening and closing punctuation may stay behind, and rule 8 that such an amount never changes. By NOTES.md, `℃` is no word, since it's no letter, digit or emoji.
   - Got: `20 only℃ today`. `℉` and `㎏` do the same, and `wave(4.0, 5.5, 9.0)` makes `in №5 now` into `in №now 5`.
   - README.md's words also rule out `约5万人` (about 50,000 people) becoming `5约万人`, as it does with `wave(0.0, 2.0, 3.0)`. NOTES.md allows that one, since `万` is a word, so the owner has to say which is meant.
3. **A slash through the middle of a word's first or last letter joins that word to its neighbor.**
   - Input: `the Cat sat`, with `slash(4.5)`, right through the middle of the `C`. That's how a proofreader asks for lower case, or strikes out a letter.
   - Right: `ambiguous`. NOTES.md says "A slash or a caret is ambiguous in the middle of a letter", as it is for the `a`. A test expects a join on a narrow letter, but these are of full width.
   - Got: a join, `theCat sat`. `slash(3.5)` on `cats sat` gives `catssat`. A caret under the middle of those letters is taken for the gap too.
4. **The full stops of Urdu, Armenian and Amharic aren't treated as closing punctuation.**
   - Input: `Սա մեծ տուն։`, which ends in U+0589, with `zigzag(7.0, 11.0)` on its last word.
   - Right: `Սա մեծ։`. NOTES.md says that a deletion leaves no space before closing punctuation, and none is left before `.`, `؟` or `।`.
   - Got: `Սա մեծ ։`. The space is also left before `۔` (U+06D4), `።`, `॥`, `．` and `‼`. A caret's word gets a space before `։` too, and a wave moves a phrase that has `۔` or the comma `፣` inside it, which NOTES.md calls ambiguous.
5. **Two small slips in what a held mark reports.** The text comes out right in both.
   - After `set_text(id, "x", as_word: true)` on a scribble, the mark has `as_word` true. NOTES.md says that only a caret's text can be a word.
   - In `say ו now`, a prefix on `caret(3.5)` is highlighted at x = 40, on the left of the Hebrew letter. NOTES.md puts it on the right, at 50.

### For the owner to decide
These follow the rules as written, and I saw each of them. They could still hurt a user.
- **A scribble's tail can delete a word.** Six legs from side to side on `milk` in `milk\neggs\nbread`, and then one straight down to y = 31, delete `eggs` too, since only how far left and right a leg goes counts. In `big a cat`, `zigzag(0.0, 3.0)` with a tail to x = 48 deletes the `a` too.
- **Taking out a stray letter can split a number.** Scribbling out the `o` of `1o,000` gives `1 ,000`, and of `1o.5` gives `1 .5`.
- **A scribble with a caret beside it isn't a replacement.** In a markup, scribbling out the `;` of `don;t`, with exactly `'` at a caret after it, gives `don 't`, and `1;000` becomes `1 ,000` in the same way. Giving the text to the scribble works.
- **A prefix can land on the wrong word** (the two open questions in NOTES.md). `$` before a swapped `50 now` gives `pay $now 50`. `so sad.` with `sad` scribbled out and the prefix `happy` gives `sohappy.` Only `preview_all` shows that, and not the held mark.
- **Swaps can still change an amount.** `R$ 50 now` becomes `R$ now 50`, `€ (20), £ (15)` becomes `€ (15), £ (20)`, `50 ％ only` becomes `only ％ 50`, and `$ only 50` becomes `$ 50 only`. `Dr. Who` becomes `Who. Dr`.
- **A slash may be of any length.** A ruled line 20 lines long that crosses just one line of text splits `thecat`, though a scribble or a loop that's far larger than its text is ink.
- **A caret's word gets spaces even in Chinese,** so `的` in `我猫` gives `我 的 猫`, though a deletion adds none there.
- **Rewriting a whole line with a scribble and a caret loses its indentation.** `  foo` with `bar` at a caret before it gives `bar`.

## 2027-01-09, at 6c0ad6e
The code hasn't changed since the review above, so its five bugs still stand. I read all of it, and looked where that review didn't, through tests and a caller that aren't committed.
- **Strokes that aren't marks:** 8,000 sloping lines with a slight waver, and 70,000 joined-up words in narrower, wider and slanted hands. Of 20,000 loops that drift and go round up to four times, just 2 were deletions, and both were very long and flat.
- **30,000 marks built from a known answer,** in a proportional font, wrapped, in both directions, with overlapping or wide-set lines, at any zoom and far from the origin. None made a wrong edit. Some scribbles from side to side and some waves were left as handwriting.
- **By hand:** underscores, soft hyphens, Thai digits, more scripts without spaces, no-break spaces, paired direction marks, and applying twice.
- **A preview after every move of the pen,** on a million characters, took about 0.3 ms a call. It took 3 ms if they were all on one line, and 11 ms in a table of 500,000 cells.

The layout and the strokes are as above. `through` and `at` are also in tests/pen.tests, and `written` is in tests/handwriting.tests.

### Bugs, worst first
1. **Crossing out words with one sloping line can swap them.**
   - Input: `the big cat sat`, with a line through `big cat` that's never more than 0.7 from straight. Its 49 points are (40 + 70t, 3 + 14t − 0.7 sin 2πt), for t from 0 to 1.
   - Right: ink, as it is without the 0.7. NOTES.md says "A straight line through a word is ink", and this one is off by a thirtieth of a line's height. It goes through the letters, and not over one word and under the next.
   - Got: a swap, `the cat big sat`. The same line from x = 0 to 270 makes `dog bites man and runs off home` into `and runs off dog bites man home`.
   - So does a ruled line with short, level ends, `through([at(4.0, 0.15), at(4.5, 0.15), at(10.5, 0.85), at(11.0, 0.85)])`. With a random, smooth waver of about 1 in place of the 0.7, 144 of 2,000 lines were swaps.
2. **A joined-up word in a narrow or slanted hand deletes the text under it.**
   - Input: `the quick brown fox`, with `written("minimum", Point { x: 0.0, y: 16.0 }, 10.0)`, and each x changed to 40 + 0.6x + 0.4(16 − y). That's the tests' own handwriting, at 60% of its width and leaning by 22°.
   - Right: `handwriting`, as it is at full width. Rule 1 says that handwriting changes nothing. README.md only vouches for the tests' strokes, but this is an ordinary hand, and the word is one stroke, so the pause can't help.
   - Got: a deletion, `the brown fox`. So with `mum`, `win` and `ruin`, and with `win` at full width if it leans by 35°.
   - At 70% and 22°, with `by_hand`'s tremor, `nun` deleted text in 36 of 180 tries, and `win` in 28.
3. **Scribbling out a blank of underscores deletes the word beside it.**
   - Input: `Name__________ Date`, with `zigzag(4.0, 14.0)`, which covers the ten underscores and no letter.
   - Right: `Name Date`, as with ten hyphens. NOTES.md says that a word is a run of letters and digits, and rule 5 that an edit changes only what I marked.
   - Got: `Date`. In the same way, `zigzag(4.0, 12.0)` on `the customer_id is` takes the `_id` too, and scribbling out the `_` of `big_cat` gives `bigcat`, against rule 10.
   - A unit test has `a_b` as one word, so those two may be meant. If so, NOTES.md should say it.
4. **A swap cuts a number in Thai digits at its point or its comma.**
   - Input: `ราคา ๑,๐๐๐ บาท` (price 1,000 baht), with `wave(0.0, 4.5, 6.0)`, which stops after the first digit.
   - Right: `ambiguous`, as for `ราคา 1,000 บาท`. If `๑,๐๐๐` is one word, a wave never swaps letters. If each digit is a word, README.md says that a swap can't leave a second number behind, and `๑๐:๓๐` is indeed refused.
   - Got: `๑ ราคา,๐๐๐ บาท`. `wave(0.0, 4.5, 7.0)` makes `เวลา ๑๐.๓๐ น.` (10.30 o'clock) into `๑๐ เวลา.๓๐ น.`, and `ราคา ๕๐๐ บาท` (500) into `๕๐ ราคา๐ บาท` (50).
5. **Some scripts that are written without spaces are treated as if they had them.**
   - Input: the half-width Japanese `ｺｰﾋｰ`, with `zigzag(2.0, 3.0)` on its third character.
   - Right: `ｺｰｰ`, just as `コーヒー` gives `コーー`. README.md says that no space is added in such a script, and NOTES.md that each of its characters is a word.
   - Got: `ｺｰ ｰ`. Scribbling out the first dot of the Tibetan `ཀ་ཁ་ག` adds a space too.
   - In Yi and Javanese, a whole run is one word. `zigzag(0.0, 8.0)` covers four of the six characters of `ꆈꌠꉙꁱꂷꄉ` and deletes them all, where Chinese keeps the other two.

### For the owner to decide
These follow the rules as written, and I saw each of them.
- **Applying a markup twice gives the old text back.** After `apply` has made `the big cat` into `the cat`, and until `set_layout`, both `apply` and `preview_all` succeed with `the big cat` and no changes. If an editor lays out later and takes `text` as it comes, a double tap on Apply undoes the whole markup, and its marks are gone.
- **Two thirds of a word takes in its apostrophe or its point.** Scribbling out just the `.00` of `take 5.00 g` gives `take g`. So the `'ll` of `I'll` takes the `I`, the `John` of `John's` the `'s`, and the `homme` of `l'homme` the `l'`.
- **More swaps that change an amount.** `only 10 000 km` becomes `10 only 000 km`, even if that space is the narrow no-break one. `a 6" steel pipe` becomes `a steel" 6 pipe`, `loss (20)` becomes `20 (loss)`, and `<½ cup` becomes `<cup ½`.
- **A soft hyphen that isn't on show still counts as a letter.** With one in `in·to` (shown here as a dot), a slash or a caret exactly there is `ambiguous`. If they have rectangles of no width, scribbling out just the `de` of `i·de·a` deletes the whole word.
- **Tidying can swap a no-break space for a plain one.** In the French `le gros mot !`, with a no-break space before the `!`, deleting `mot` keeps the plain space, so the `!` can wrap by itself.
- **A deletion can take one of a pair of direction marks.** If `bc de` is between U+2067 and U+2069 in `a bc de fg hi`, deleting `de fg` leaves the first unclosed, and it then governs the rest of the paragraph.
