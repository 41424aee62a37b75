# Notes

## Open questions
- SPEC.md names four shapes and six results, and doesn't pair them. Here a scribble deletes, a loop selects, a caret gives an insertion point, and a slash splits a word or joins across a space. A swap has no shape in SPEC.md, so it's the proofreader's wave, over one word and under the next.
- Should a straight line through a word delete it? SPEC.md doesn't list one, and it's hard to tell from a dash or an underline, so it stays ink.

## Rules that must always hold
1. A stroke that's handwriting, is ambiguous or misses the text changes nothing, and I get it back as I drew it.
2. An edit never splits a character, be it an accented letter, a flag or a joined emoji.
3. Swapping two words keeps every letter.
4. A mark that I made against an outdated layout is never applied.
5. An edit changes only what I marked and the spaces beside it.
6. The edit that I get is the one that its preview showed.
