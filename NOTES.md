# Notes

## Rules that must always hold
1. A word never loses its last reading.
2. A correction is suggested only when every remaining reading calls for that same correction.
3. A word that isn't in the word list is left alone. Nothing is concluded from it, and no rule skips it.
4. Two characters that the alphabet lists as a letter are never split: `chwaer` doesn't begin with `c`.
5. A reading is only swapped for a listed word with the same tags, which a rule names. Any other
   correction changes only the start of a word, and only as the editors' table says.
6. The rules are applied until none can remove anything more, and that always comes to an end.
7. Each `begins` behind a suggestion is true of the text once all the suggestions are taken.
8. Each reading that `--without` removes has the tag that it's put down to.
9. Text that's wrapped at a hyphen has the same words, and gets the same corrections, as on one line.
   Lines are joined wherever the hyphen would be inside a word or an address on one line, even if a
   mark starts the next line, as with `papur.cymru/stori-` above `?tud=a`. The hyphen stays unless it's
   a soft one, so `pêl-` and `droed` make `pêl-droed`, and `cath-` and `od` make the unknown `cath-od`.
10. Neither a comment at the end of a grammar's line, nor how a name's accents were typed, changes a
    report.
11. No article can put a control character or a direction mark into a report.

## Other rules that a user would notice

### Reading an article
- No rule looks past `.`, `!`, `?`, `…` or a blank line. A single line break is just a space, so a
  headline needs a blank line after it.
- In every file, a line ends with LF, CR LF, CR, U+0085, U+2028 or U+2029. That last one ends a
  paragraph, as a blank line does. A form feed or a vertical tab is just a space.
- Letters that are joined by one `-`, `.` or `_` are one word. So are letters that are joined by any
  ASCII marks, if `@` or `/` is among those, which makes them an address.
- Each half of a broken word is shown and counted like any unknown word, and isn't split at an ending.
  The second half is the same article's next word, whatever marks or blank lines come first.
- Case is ignored, but a word that's listed with a capital is only found where it has one.
- A word's accents matter, but not how they were typed. Nor do curly apostrophes, or invisible
  characters such as a soft hyphen inside a line.

### Suggesting a correction
- A correction only rests on what's certain of the neighbors too, so `ei cath` is left alone while
  `ei` could be either "his" or "her", though it's wrong both ways.
- A `write` rule that names the reading's own word counts like any other, and is cited.
- A word that keeps its readings because they all have the tag of a `--without` is still known, can
  still be corrected, and still counts as a neighbor.
- A suggestion that swaps no reading for another word keeps the writer's capitals, and all after the
  listed word's first letter as it was typed. One that swaps any takes only its capitals from the
  article. If a capital would make either another word, as `SS` for `ß`, it's printed in lower case.
- Capitals are counted in characters, and not in the alphabet's letters. For a swap, "a single
  capital" is a word with one capital and no small letter, such as `'R`. The next word's capitals are
  those that it was written with, whether or not it's listed.

### Printing a report
- A word is reported at the line and column where it starts. Columns count characters, as a text
  editor does, and not the alphabet's letters.
- A report keeps the invisible characters inside a word, apart from direction marks. It prints U+FFFD
  for a control character, and for a direction mark in a file's name or a rule's reason.
- A report prints a name with each accent joined to its letter, and a rule's reason as it was typed.
- `check` ends with a count of suggestions, words and unknown words, on standard error.

### Reading the grammar and the command line
- In a name, any letter may have any accent, but a digit or a hyphen may not.
- A tag that's repeated on a line of the word list counts once.
- A grammar's file can't be a link that leads out of its folder.
- A rule that names a tag, word, letter or mutation that the other files lack is a mistake. It may
  always name `fixed` and `punctuation`, though `--without` only takes those if they're listed.
- A run stops at the first mistake in the grammar, or else the first unlisted tag of a `--without`,
  or else the first article that it can't read.
