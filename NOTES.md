# Notes

## Open questions about the spec
- **Does "every remaining reading" cover the neighbors too?** We take it that it does. A rule that
  asks for a mutation may only rest on what's certain, so `ei cath` is left alone while `ei` could
  be either "his" or "her", though it's wrong both ways.
- **What if two rules ask for different spellings of one reading?** Neither wins, and nothing is
  suggested.
- **Where do two characters count as one letter?** In finding a word's first letter, for the table
  and for the rules. A report's columns count characters, as a text editor does.

## Rules that must always hold
1. A word never loses its last reading.
2. A correction is suggested only when every remaining reading calls for that same correction.
3. A word that isn't in the word list is left alone, and nothing is concluded from it.
4. Two characters that the alphabet lists as a letter are never split: `chwaer` doesn't begin with `c`.
5. A correction changes only the start of a word, and only as the editors' table says.
6. The rules are applied until none can remove anything more, and that always comes to an end.
