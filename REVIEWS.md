# Reviews

## 2027-01-09, at 8483c40
I read all of the code, and drove the package through a caller that isn't committed.
- **By hand:** uneven scribbles over short lines, slashes and carets across a word, amounts and units, the punctuation of other scripts, marks that meet in a markup, a stale mark's identity, and the gaps that README.md and NOTES.md name.
- **15,000 random markups,** with wraps, signs, invisible characters and all three kinds of text, each drawn again in another order. The order never mattered, nothing but spaces was ever lost or added, and each of the 3,983 lone marks, prefixes too, did just what it previewed. In 400,000 random edits, reading only the text near the edit gave the same as reading it all.
- **Size:** up to a million letters, accents, quotation marks or direction marks in a row, and 300,000 or more flags, tabs or lines, each took under a second. Applying 10,000 marks to a million characters took about 4 s.

Below, the layout is `Layout.monospace(text, 10.0, 20.0)`, and `zigzag`, `wave`, `slash` and `caret` are those of tests/pen.tests.

### Bugs, worst first
1. **One long leg of an up-and-down scribble deletes the whole of the next line.**
   - Input: `take 2 tablets\nnever 4 a day\nend`. Scribble out the first line, in straight legs between the points (140 × i / 19, y) for i from 0 to 19. y is 0 for even i and 21 for odd i, but the last leg runs on to y = 31. That leg is beyond the end of the second line, and the others dip just 1 into its 20 of height.
   - Right: only the first line goes, as it does if the last leg stops at 21, or the stroke is `ambiguous`. SPEC.md says that an ambiguous stroke edits nothing, and rule 5 that an edit changes only what I marked. No leg comes near the middle of any letter of the second line.
   - Got: a deletion of bytes 0 to 28, which leaves `\nend`.
   - It's the same for an item of a list. In `milk\neggs\nbread`, nine legs from x = 0 to 40 that turn at y = 0 and 21, but once at 31, delete `milk` and `eggs`. So does a scribble on `eggs` with one leg that goes up to y = 9.
2. **A swap takes a number away from a unit that's one character, such as `℃`.**
   - Input: `only 20℃ today`, with `wave(0.0, 4.5, 7.0)`, which stops at the end of `20`.
   - Right: `ambiguous`, as for `20°C` and `50％`. README.md says that, of what's written against a number, only opening and closing punctuation may stay behind, and rule 8 that such an amount never changes. By NOTES.md, `℃` is no word, since it's no letter, digit or emoji.
   - Got: `20 only℃ today`. `℉` and `㎏` do the same, and `wave(4.0, 5.5, 9.0)` makes `in №5 now` into `in №now 5`.
   - README.md's words also rule out `约5万人` (about 50,000 people) becoming `5约万人`, as it does with `wave(0.0, 2.0, 3.0)`. NOTES.md allows that one, since `万` is a word, so the owner has to say which is meant.
3. **A slash through the middle of a word's first or last letter joins that word to its neighbor.**
   - Input: `the Cat sat`, with `slash(4.5)`, right through the middle of the `C`. That's how a proofreader asks for lower case, or strikes out a letter.
   - Right: `ambiguous`. NOTES.md says "A slash or a caret is ambiguous in the middle of a letter", as it is for the `a`. A test expects a join on a narrow letter, but these are of full width.
   - Got: a join, `theCat sat`. `slash(3.5)` on `cats sat` gives `catssat`. A caret under the middle of those letters is taken for the gap too.
4. **The full stops of Urdu, Armenian and Amharic aren't treated as closing punctuation.**
   - Input: `Սա մեծ տուն։`, which ends in U+0589, with `zigzag(7.0, 11.0)` on its last word.
   - Right: `Սա մեծ։`. NOTES.md says that a deletion leaves no space before closing punctuation, and none is left before `.`, `؟` or `।`.
   - Got: `Սա մեծ ։`. The space is also left before `۔` (U+06D4), `።`, `॥`, `．` and `‼`. A caret's word gets a space before `։` too, and a wave moves a phrase that has `۔` or the comma `፣` inside it, which NOTES.md calls ambiguous.
5. **Two small slips in what a held mark reports.** The text comes out right in both.
   - After `set_text(id, "x", as_word: true)` on a scribble, the mark has `as_word` true. NOTES.md says that only a caret's text can be a word.
   - In `say ו now`, a prefix on `caret(3.5)` is highlighted at x = 40, on the left of the Hebrew letter. NOTES.md puts it on the right, at 50.

### For the owner to decide
These follow the rules as written, and I saw each of them. They could still hurt a user.
- **A scribble's tail can delete a word.** Six legs from side to side on `milk` in `milk\neggs\nbread`, and then one straight down to y = 31, delete `eggs` too, since only how far left and right a leg goes counts. In `big a cat`, `zigzag(0.0, 3.0)` with a tail to x = 48 deletes the `a` too.
- **Taking out a stray letter can split a number.** Scribbling out the `o` of `1o,000` gives `1 ,000`, and of `1o.5` gives `1 .5`.
- **A scribble with a caret beside it isn't a replacement.** In a markup, scribbling out the `;` of `don;t`, with exactly `'` at a caret after it, gives `don 't`, and `1;000` becomes `1 ,000` in the same way. Giving the text to the scribble works.
- **A prefix can land on the wrong word** (the two open questions in NOTES.md). `$` before a swapped `50 now` gives `pay $now 50`. `so sad.` with `sad` scribbled out and the prefix `happy` gives `sohappy.` Only `preview_all` shows that, and not the held mark.
- **Swaps can still change an amount.** `R$ 50 now` becomes `R$ now 50`, `€ (20), £ (15)` becomes `€ (15), £ (20)`, `50 ％ only` becomes `only ％ 50`, and `$ only 50` becomes `$ 50 only`. `Dr. Who` becomes `Who. Dr`.
- **A slash may be of any length.** A ruled line 20 lines long that crosses just one line of text splits `thecat`, though a scribble or a loop that's far larger than its text is ink.
- **A caret's word gets spaces even in Chinese,** so `的` in `我猫` gives `我 的 猫`, though a deletion adds none there.
- **Rewriting a whole line with a scribble and a caret loses its indentation.** `  foo` with `bar` at a caret before it gives `bar`.
