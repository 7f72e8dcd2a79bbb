# Notes

## Open questions about the spec
- **Does "every remaining reading" cover the neighbors too?** We take it that it does. A rule that
  asks for a mutation may only rest on what's certain, so `ei cath` is left alone while `ei` could
  be either "his" or "her", though it's wrong both ways.
- **What if two rules ask for different spellings of one reading?** Neither wins, and nothing is
  suggested.
- **Where do two characters count as one letter?** In finding a word's first letter, for the table
  and for the rules. A report's columns count characters, as a text editor does.
- **Can a word begin or end with an apostrophe?** Today that's always a quotation mark. So the spoken
  `'y nghath` (my cat) is read as `y nghath`, and corrected to `gath`. Listing `'y` could override
  that, but would then hide the slip in a quoted `'y cath'`.
- **Should a sentence have a longest length?** It has none, so no rule is ever cut short. But time
  grows with the square of a run of words that a rule skips or settles one by one, and with the cube
  if both happen. With the sample grammar, 20,000 adjectives in a row take 3 seconds.

## Rules that must always hold
1. A word never loses its last reading.
2. A correction is suggested only when every remaining reading calls for that same correction.
3. A word that isn't in the word list is left alone, and nothing is concluded from it.
4. Two characters that the alphabet lists as a letter are never split: `chwaer` doesn't begin with `c`.
5. A correction changes only the start of a word, and only as the editors' table says.
6. The rules are applied until none can remove anything more, and that always comes to an end.

## Other rules that a user would notice
- No rule looks past `.`, `!`, `?`, `…` or a blank line. A single line break is just a space, so a
  headline needs a blank line after it.
- In every file, a line ends with LF, CR LF, CR, U+0085, U+2028 or U+2029. That last one ends a
  paragraph, as a blank line does. A form feed or a vertical tab is just a space.
- Case is ignored, but a word that's listed with a capital is only found where it has one.
- Accents matter, but not how they were typed. Nor do curly apostrophes, or invisible characters such
  as a soft hyphen inside a line.
- A suggestion keeps the writer's capitals, and all after the listed word's first letter as it was
  typed. If a capital would make it another word, as `SS` for `ß`, it's printed in lower case.
- Letters that are joined by one `-`, `.` or `_` are one word. So are letters that are joined by any
  ASCII marks, if `@` or `/` is among those, so addresses are left alone.
- A word that ends its line with a hyphen goes on in the word that starts the next. The hyphen stays
  unless it's a soft one, so `pêl-` and `droed` make `pêl-droed`, and `cath-` and `od` are unknown.
  If no word starts the next line, the first half is unknown.
- A word with an apostrophe is only split if it's unknown as a whole and its ending is listed.
- If `skipping` meets a word that only may match, `is` and `cannot be` have to hold whether or not
  it's skipped, and `may be` one way or the other. An unknown word is never skipped.
- A mutation never drops a word's only letter.
- The names of tags, mutations, sets and rules are compared exactly, so `Fixed` isn't `fixed`.
- A grammar's file can't be a link that leads out of its folder.
- A rule that names a tag, word, letter or mutation that the other files lack is a mistake.
- A run stops at the first mistake in the grammar, or the first article that it can't read.
- `check` ends with a count of suggestions, words and unknown words, on standard error.
