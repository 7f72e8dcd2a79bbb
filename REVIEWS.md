# Reviews

## 2027-01-08, at 5cd90cc

One small bug. None was found in `--without`, or in which words get a correction.

### Bug: an invisible direction mark garbles the suggestion
- **Input:** `printf 'y ca\342\200\216th\n' | tmp/main check welsh`. That's *y cath* with a
  left-to-right mark (U+200E) inside the word, as pasted text can have.
- **Right answer:** a suggestion that reads *gath*. NOTES.md says that invisible characters don't
  matter, and that a correction changes only the start of a word (rule 5).
- **What it did:** it printed `stdin:1:3: ca�th -> ga�th`, with a visible U+FFFD. A writer who copies
  that gets two unknown words, *ga* and *th*. U+200F, U+202A, U+202C, U+2066 and U+2069 do the same.
  So does U+202C just before an ending, where *Mae’r cath’n cysgu* gets `gath�`. Soft hyphens and
  zero-width spaces come out right.

### For the owner to decide
These follow the written rules, but could mislead a writer. Each was seen with welsh/.
- **`--without` can turn a right word into a slip.** Add `ban noun fem literary` and `man noun masc`.
  *y fan* passes, but with `--without literary` it gets `fan -> man`, even in a quoted verse.
- **A word that's only literary is still corrected** under `--without literary`. This is the open
  question in NOTES.md. It also makes the options' order matter: with `tâl noun masc rare` and
  `tâl verb literary`, *dwy tâl* gets `dâl` with `--without literary --without rare`, and nothing
  the other way round.
- **The second half of a broken word is read as a whole word** if a mark or a blank line comes between
  the halves, as in quoted mail. The lines `> o'r Rhondd-` and `> a i Fangor` get `a -> ac`.
- **U+001F, which some word processors use for an optional hyphen, splits a word.** *y cathod* with
  one after *cath* gets `cath -> gath`.
- **A headline with no blank line after it runs on.** `Y DREF` above `Da iawn` gets `Da -> Dda`.
- **A slip beside `/`, or before a full stop with no space, is missed:** *y cath/ci*, *Mae'r cath.Daeth*.
- **UTF-16 with no byte-order mark and only ASCII characters isn't refused.** *y cath* saved that way
  gets no suggestion, and exit code 0.
- The limits that the owner has already accepted are as README.md gives them: *'y nghath* gets `gath`,
  `'r -> yr` says nothing of the space, and 20,000 adjectives in a row take 6.5 s.

### What was tried
- The 23 given cases of the spec, this ticket and the one before. All pass.
- `--without` in each position, with empty, unlisted and odd tags, and on a word's last readings. On
  1,500 random word lists and articles, both reports matched those from a `discard` rule for each tag
  at the top of rules.txt, and every line and column pointed at its word.
- Capitals, accents, endings, addresses, broken words, each kind of line ending, and swaps that rest
  on a mutation.
- 4,000 grammars with one field changed or a file cut short. None crashed.
- Links, named pipes, a missing article among good ones, the same article twice, a full disk, and the
  report piped back in.
- Size: 20,000 small articles take 0.4 s, and one of 18 million words 34 s. A word list of a million
  lines with 2,000 more rules checks 90,000 words in 13 s.

### What's called proved
README.md said that each condition is proved to mean what its table says, and that a word is corrected
exactly when the rules call for it. For `begins`, it isn't proved that it holds whenever it should. In a
scratch copy where it never held before a corrected word, as it must in *yn Caerdydd*, all 107 claims
were still proved, though the tests failed. README.md now names that gap.
