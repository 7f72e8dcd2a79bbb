# Reviews

## 2027-01-08, at 5cd90cc

One small bug. None was found in `--without`, or in which words get a correction.

### Bug: an invisible direction mark garbles the suggestion
- **Input:** `printf 'y ca\342\200\216th\n' | tmp/main check welsh`. That's *y cath* with a
  left-to-right mark (U+200E) inside the word, as pasted text can have.
- **Right answer:** a suggestion that reads *gath*. NOTES.md says that invisible characters don't
  matter, and that a correction changes only the start of a word (rule 5).
- **What it did:** it printed `stdin:1:3: ca�th -> ga�th`, with a visible U+FFFD. A writer who copies
  that gets two unknown words, *ga* and *th*. U+200F, U+202A, U+202C, U+2066 and U+2069 do the same.
  So does U+202C just before an ending, where *Mae’r cath’n cysgu* gets `gath�`. Soft hyphens and
  zero-width spaces come out right.

### For the owner to decide
These follow the written rules, but could mislead a writer. Each was seen with welsh/.
- **`--without` can turn a right word into a slip.** Add `ban noun fem literary` and `man noun masc`.
  *y fan* passes, but with `--without literary` it gets `fan -> man`, even in a quoted verse.
- **A word that's only literary is still corrected** under `--without literary`. This is the open
  question in NOTES.md. It also makes the options' order matter: with `tâl noun masc rare` and
  `tâl verb literary`, *dwy tâl* gets `dâl` with `--without literary --without rare`, and nothing
  the other way round.
- **The second half of a broken word is read as a whole word** if a mark or a blank line comes between
  the halves, as in quoted mail. The lines `> o'r Rhondd-` and `> a i Fangor` get `a -> ac`.
- **U+001F, which some word processors use for an optional hyphen, splits a word.** *y cathod* with
  one after *cath* gets `cath -> gath`.
- **A headline with no blank line after it runs on.** `Y DREF` above `Da iawn` gets `Da -> Dda`.
- **A slip beside `/`, or before a full stop with no space, is missed:** *y cath/ci*, *Mae'r cath.Daeth*.
- **UTF-16 with no byte-order mark and only ASCII characters isn't refused.** *y cath* saved that way
  gets no suggestion, and exit code 0.
- The limits that the owner has already accepted are as README.md gives them: *'y nghath* gets `gath`,
  `'r -> yr` says nothing of the space, and 20,000 adjectives in a row take 6.5 s.

### What was tried
- The 23 given cases of the spec, this ticket and the one before. All pass.
- `--without` in each position, with empty, unlisted and odd tags, and on a word's last readings. On
  1,500 random word lists and articles, both reports matched those from a `discard` rule for each tag
  at the top of rules.txt, and every line and column pointed at its word.
- Capitals, accents, endings, addresses, broken words, each kind of line ending, and swaps that rest
  on a mutation.
- 4,000 grammars with one field changed or a file cut short. None crashed.
- Links, named pipes, a missing article among good ones, the same article twice, a full disk, and the
  report piped back in.
- Size: 20,000 small articles take 0.4 s, and one of 18 million words 34 s. A word list of a million
  lines with 2,000 more rules checks 90,000 words in 13 s.

### What's called proved
README.md said that each condition is proved to mean what its table says, and that a word is corrected
exactly when the rules call for it. For `begins`, it isn't proved that it holds whenever it should. In a
scratch copy where it never held before a corrected word, as it must in *yn Caerdydd*, all 107 claims
were still proved, though the tests failed. README.md now names that gap.

## 2027-01-08, at 812cf51

A second look at the same code, where the review above didn't go. Three small bugs, worst first.

### Bug: part of a link is "corrected" if the link wraps at a hyphen
- **Input:** `printf 'https://papur.cymru/stori-\nnewydd?tud=a yn\n' | tmp/main check welsh`.
- **Right answer:** no suggestion, as when the link is on one line. NOTES.md says that a word that ends
  its line with a hyphen goes on in the next, and that an address is one word and is left alone.
- **What it did:** it printed `stdin:2:12: a -> ac`, which would break the link, and exited with 1.
  With `newydd#tref da` as the second line, it takes *tref* for a noun and suggests `da -> dda`.

### Bug: a name is refused if its accent is typed as a separate character
- **Input:** in a copy of welsh/, `printf 'ar-o\314\202l-y: keep noun\n  if -1 is article\n' >> rules.txt`,
  and then check *y cath*. That's the name *ar-ôl-y*, with `o` and U+0302 for `ô`.
- **Right answer:** `cath -> gath`, as when `ô` is one character. NOTES.md says that it doesn't matter
  how accents were typed. Names are compared exactly, but this one is only written once.
- **What it did:** it exited with 2, saying `'ar-ôl-y' can't be a name; use letters and digits, joined
  by hyphens`, which is just what the editor sees there. A tag such as `llên` is refused in the same way.

### Bug: `#` doesn't start a comment unless it begins the line or follows a space
- **Input:** add `desg noun fem# desk` to words.txt, and check *y desg*.
- **Right answer:** `desg -> ddesg`. README.md says that `#` starts a comment, and neither it nor
  NOTES.md asks for a space.
- **What it did:** it exited with 2, saying `'fem#' can't be a name`. In a rule, the line
  `because See this.# private remark` is accepted, and the remark is printed in the report.

### For the owner to decide
These follow the written rules, or are left open by them. Each was seen with welsh/ or a copy of it.
- **Some slips in a grammar change the answers with no warning.**
  - A phrase in the word list is read as its first word, with the rest as tags. Add `yn ôl prep fixed`,
    and *yn Nghaerdydd* no longer gets `yng`.
  - If only a rule's heading is commented out, its conditions join the rule above. Put `#` before
    `after-his:`, and *fy cath* no longer gets `nghath`.
- **A headline can get a small letter.** *I FANGOR A I'R DREF* gets `A -> Ac`, not `AC`, since the next
  word is taken to be the single capital *I*.
- **A label or an abbreviation is read as a word.** *tîm A yn* gets `A -> Ac`, and *Dewi Jones AC
  Bangor* gets `AC -> A`.
- **The sample grammar gives some wrong Welsh.** The correct *y ferch na ddaeth* gets `na -> dda`, and
  *ac na* gets `ac -> a`, since *na* isn't listed. *dod yn mam* gets `yn -> ym`, not `mam -> fam`.
- **A slip is missed after a stand-in apostrophe, or inside emphasis:** `Mae´r cath`, `y *cath*`.
- **The cubic case that README.md names can be slow at 1,000 words.** Add `keep adj` with `if +1 is adj`,
  and `discard noun` with `if -1 may be verb skipping adj`. Then *glas* 1,000 times before *da* takes
  9 s, and 2,000 times over a minute. No real sentence looks like that.
- **A very large set is slow to load.** One of 10,000 words that 20 rules name takes 3 s, and one of
  30,000 takes 29 s.

### What else was tried, with nothing wrong
- 100,000 random sentences of the sample's words. They got the same 39,804 suggestions, apart from how
  those were typed, in capitals, with separate accents, curly apostrophes, no-break spaces or soft
  hyphens, all on one line, and with a word on each line. The same text twice gave them twice.
- Taking all those suggestions, and checking again. 129 sentences needed a second round (*ym da*, *yn
  da*, *yn dda*), and none a third.
- File and folder names with spaces, line breaks, a leading `-` or bytes that aren't UTF-8; `.` and `..`
  as the grammar; closed standard streams; and 3,000 articles with only 64 open files allowed.
- The largest positions in a condition, and an empty rules.txt.
- A pasted 10 MB image, a word broken over 500,000 lines, 400,000 accents on one letter, 3 million
  dashes, and 800,000 words with no full stop each took under 4 s. The dashes took 1.5 GB of memory.
  5.6 million words on one line took 9 s.
