# Notes

## Open questions about the spec
- **Does an address go on if the line after its hyphen starts with one of its marks,** as with
  `papur.cymru/stori-` above `?tud=a`? No word starts that line, which would leave two unknown halves
  and then an `a` to correct. But rule 11 asks for the same corrections as on one line, so we join the
  lines wherever the hyphen would be inside a word on one line. So `Rhondd-` above `(post@bro.cymru)`
  is one unknown word too, and not two, and `mae` with a soft hyphen above `'r` is `mae'r`.

## Rules that must always hold
1. A word never loses its last reading.
2. A correction is suggested only when every remaining reading calls for that same correction.
3. A word that isn't in the word list is left alone, and nothing is concluded from it.
4. Two characters that the alphabet lists as a letter are never split: `chwaer` doesn't begin with `c`.
5. A reading is only swapped for a listed word with the same tags, which a rule names. Any other
   correction changes only the start of a word, and only as the editors' table says.
6. The rules are applied until none can remove anything more, and that always comes to an end.
7. Each `begins` behind a suggestion is true of the text once all the suggestions are taken.
8. A grammar with no `write` rule gives the same reports as it did before there were such rules.
9. Without `--without`, every report is as it was before there was such an option.
10. Each reading that `--without` removes has the tag that it's put down to.
11. Text that's wrapped at a hyphen inside a word or an address gets the same corrections as it does
    on one line.
12. Neither a comment at the end of a grammar's line, nor how a name's accents were typed, changes a
    report.
13. No article can put a control character or a direction mark into a report.

## Other rules that a user would notice
- A correction only rests on what's certain of the neighbors too, so `ei cath` is left alone while
  `ei` could be either "his" or "her", though it's wrong both ways.
- If two rules ask for different spellings of one reading, or name different words for it, nothing
  is suggested. A `write` rule that names the reading's own word counts, and is cited.
- Two characters count as one letter only in finding a word's first letter. A report's columns count
  characters, as a text editor does, and so does the rule for capitals.
- No rule looks past `.`, `!`, `?`, `…` or a blank line. A single line break is just a space, so a
  headline needs a blank line after it.
- In every file, a line ends with LF, CR LF, CR, U+0085, U+2028 or U+2029. That last one ends a
  paragraph, as a blank line does. A form feed or a vertical tab is just a space.
- Case is ignored, but a word that's listed with a capital is only found where it has one.
- Accents matter, but not how they were typed. Nor do curly apostrophes, or invisible characters such
  as a soft hyphen inside a line.
- A report keeps the invisible characters inside a word, apart from direction marks. It prints U+FFFD
  for a control character, and for a direction mark in a file's name or a rule's reason.
- A suggestion that swaps no reading for another word keeps the writer's capitals, and all after the
  listed word's first letter as it was typed. One that swaps any takes only its capitals from the
  article. If a capital would make either another word, as `SS` for `ß`, it's printed in lower case.
- For a swap, "a single capital" is a word with one capital and no small letter, such as `'R`. The
  next word's capitals are those that it was written with, whether or not it's listed.
- A tag that's repeated on a line of the word list counts once.
- Letters that are joined by one `-`, `.` or `_` are one word. So are letters that are joined by any
  ASCII marks, if `@` or `/` is among those, so addresses are left alone.
- Where a word goes on in the next line after a hyphen, the text has the same words as on one line,
  and each is reported at the line and column where it starts. The hyphen stays unless it's a soft
  one, so `pêl-` and `droed` make `pêl-droed`, and `cath-` and `od` are unknown.
- If a line ends in half a word that doesn't go on at the start of the next, that half is unknown. So
  is the same article's next word, whatever marks or blank lines come first. Each is shown and counted
  like any unknown word, and neither is split at an ending.
- A word with an apostrophe is only split if it's unknown as a whole and its ending is listed.
- If `skipping` meets a word that only may match, `is` and `cannot be` have to hold whether or not
  it's skipped, and `may be` one way or the other. An unknown word is never skipped.
- A mutation never drops a word's only letter.
- A report prints a name with each accent joined to its letter, and a rule's reason as it was typed.
  In a name, any letter may have any accent, but a digit or a hyphen may not.
- A grammar's file can't be a link that leads out of its folder.
- A rule that names a tag, word, letter or mutation that the other files lack is a mistake.
- A word that keeps its readings because they all have the tag of a `--without` is still known, can
  still be corrected, and still counts as a neighbor.
- `--without` only takes `fixed` or `punctuation` if a line of the word list has it, though a rule
  may always name them.
- A run stops at the first mistake in the grammar, or else the first unlisted tag of a `--without`,
  or else the first article that it can't read.
- `check` ends with a count of suggestions, words and unknown words, on standard error.
