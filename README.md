# treiglo

Checks the initial mutations in Welsh articles against the editors' own rules. It gives each word
every reading that the word list allows, removes the unlikely ones by their neighbors, and suggests
a correction where all that remain call for it. It never changes a file.

    stet build                                # writes tmp/main
    tmp/main check welsh sample.txt           # suggests corrections
    echo "i'r gân" | tmp/main readings welsh  # shows each word's readings, and what removed any

Both commands take a grammar folder, and then UTF-8 text files or else standard input. Here's one of
the sample's four slips, with the rule that asks for the change and the one that settled the reading:

    sample.txt:3:7: cân -> gân
      Mae'r [cân] newydd yn dda,
      feminine-noun (rules.txt:37): A feminine singular noun softens after the article.
      cân is not "cân" verb, by noun-after-article (rules.txt:8)

Both reports leave out invisible direction marks (U+061C, U+200E, U+200F, U+202A to U+202E, and U+2066
to U+2069) where they quote an article or give a suggestion. Columns still count them.

The exit code is 1 if there are suggestions, 2 if a file can't be read or the grammar or command line
has a mistake, and otherwise 0.

It has these limits:
- An apostrophe at a word's edge is always a quotation mark, or the title *'Y Gath'* would be read as
  "my cat". So the spoken *'y nghath* is read as *y nghath*, and wrongly corrected to *gath*.
- A link or a mail address is left alone, even if it wraps at its hyphens. One that's broken anywhere
  else, or has a blank line or a quoted mail's `> ` after the hyphen, stays in pieces, and a piece may
  be wrongly corrected.
- If a line ends in half a word that doesn't go on at the start of the next, as in quoted mail, both
  that half and the article's next word are unknown. So a writer who ends a line with a hyphen for a
  dash may miss a suggestion.
- Very long sentences are slow. Time grows with the square of a run of words that a rule skips or
  settles one by one, and with the cube if both happen. With the sample grammar, 20,000 adjectives in
  a row take several seconds.

## Leaving readings out

One word list can serve both the news and the poetry page. If it has `cân verb literary` beside the
noun, that verb hides the slip in *dwy cân*. So both commands take `--without TAG`:

    tmp/main check --without literary our-grammar news.txt

It removes the readings that have the tag, in every article, before any rule is tried. The rules work
on what's left, for neighbors too, and may still name the tag. Both reports show these removals where
they'd show a rule's, and before the word's others:

    cân is not "cân" verb literary, by --without literary

A word never loses its last reading, so if all that it has left have the tag, it keeps them all.

You can give the option several times. They act in that order, and repeating a tag changes nothing.
A tag that's on no line of the word list is a mistake, and no report is printed.

## Writing a grammar

A grammar is a folder of four files, in which `#` starts a comment wherever it stands, even between
quotation marks. [welsh/](welsh) is a small one to copy and add to. It's only a sample, which no Welsh
editor has reviewed.

The name of a tag, mutation, set or rule is the same however its accents were typed, in these files and
after `--without`. But capitals matter, and `llen` isn't `llên`.

**alphabet.txt** lists the letters, as in `a b c ch d dd`. With `ch` there, *chwaer* doesn't begin
with `c`.

**mutations.txt** says what a first letter becomes. You name the columns, and `.` means no change.

    letter  soft    nasal  aspirate
    c       g       ngh    ch
    g       (drop)  ng     .

**words.txt** has a line for each reading: the unmutated word, and then tags of your choosing. The
tag `fixed` means that it never mutates. An ending such as `'r` is split off the word before it.

    cân   noun fem
    cân   verb
    gêm   noun fem fixed
    coch  adj
    'r    article

If a word looks like another's mutation, list it too. With *te* (tea) but no *de* (south), *y de*
would be taken for a slip.

**rules.txt** has the rules. Each has a name, an action and any number of conditions, which must all
hold. What follows `because` is printed with the rule.

    set resistant = ll- rh-

    noun-after-article: keep noun
      if -1 is article
    feminine-noun: expect soft on noun fem not resistant
      if -1 is article
      because A feminine singular noun softens after the article.
    feminine-adjective: expect soft on adj
      if -1 is noun fem skipping adj

| Action | What it does |
|-|-|
| `keep PATTERN` | removes the word's other readings |
| `discard PATTERN` | removes the readings that match |
| `expect MUTATION on PATTERN` | asks for that mutation of the readings that match, or with `radical`, for none |
| `write "WORD" for PATTERN` | asks for WORD in place of each reading that matches, if it's listed with exactly that reading's tags, in any order |

The `keep` and `discard` rules run in order, each from left to right, again and again until nothing
changes. One that would leave a word with no reading does nothing. Then the `write` and `expect`
rules are tried, which remove no reading.

| Condition | When it holds |
|-|-|
| `if -1 is PATTERN` | all of that word's remaining readings match |
| `if -1 may be PATTERN` | at least one does (not allowed in a `write` or `expect` rule) |
| `if -1 cannot be PATTERN` | none does, or the sentence has no word there |
| `if +1 begins PATTERN` | the next word begins with such a letter, once it's corrected (only in a `write` rule) |

`-1` is the word before, `+2` the second after, and `0` the word itself. Add `skipping PATTERN` to
look on past any words that match it. No condition holds of an unknown word.

A pattern is one or more of these, all of which must match. `a|b` is either, and `not a|b` neither.

| Part | What it matches |
|-|-|
| `noun` | a tag. Every mark counts as a word, with the tag `punctuation` |
| `"cân"` | a listed word, under any mutation |
| `ll-` | the listed word's first letter |
| `soft`, `radical` | the mutation that shows in the word as it's written |
| `resistant` | any member of a set that's defined above |

### Choosing a word's form

    in-ng: write "yng" for prep "yn"|"ym"
      if +1 begins ng-

With that, *yn Caerdydd* gets two suggestions, which make *yng Nghaerdydd*. The first ends with the
line `with Caerdydd -> Nghaerdydd`, since it rests on the second.

`begins` looks at the first letter of the next word's suggestion, or of that word as written if it has
none. Other conditions see words as written. Its position is always `+1`, with no `skipping`, and its
pattern has only letters and sets of letters. Even with `not`, it doesn't hold before an unknown word,
a mark, the sentence's end, or a word that begins with no letter of the alphabet, such as `'r`.

A reading's form is the word that its `write` rules name, or its own if none applies. If they name
different words, nothing is suggested. Each `expect` rule that applies to the reading asks for its
mutation of that form, so *am deg munud* can become *am ddeng munud* by one suggestion. If only `write`
rules apply, the form takes the reading's own mutation.

A swapped word is in capitals if the written word has two or more and no small letter. So it is if the
written word is a single capital and the next is in capitals: *Y GARDD* gives *YR*, but *Y gardd* gives
*Yr*. Otherwise it begins with a capital if the written word has one, or if it's only listed with one.

A `write` rule may swap an ending for a whole word, or the reverse, as `write "yr" for article` does in
*mae'r afal*. The report only says `'r -> yr`, so the writer then has to mend the space.

## What's proved, and what's tested

These are proved for every grammar and sentence, in runs that don't crash or run out of memory. They're
about the grammar and the words as the program has read them. Reading the files and printing the report
are mostly only tested, as the last list says.

**Finding readings**
- A word starts with every reading that the word list and the table allow, and no others. It's only
  split at an ending if it's unknown as a whole.
- What was found to be half a word gets no readings, and is never split or corrected.
- A word's first letter is the longest in the alphabet that it begins with. A mutation changes that
  letter as the table says, unless the word is `fixed` or nothing would be left of it.
- In reading a row of the table, no cell but `(drop)` is taken to drop the letter.

**Removing readings**
- A pattern combines its parts as described above, and `is`, `may be` and `cannot be` hold just when
  the table of conditions says. With `skipping`, `may be` needs a match under some choice of the
  neighbors' readings, and the other two have to hold under every choice.
- Before any rule, each `--without` in turn removes just the readings that have its tag, unless the
  word has no others. Repeating a tag removes nothing more. If the option isn't given, the rules start
  from every reading.
- The `keep` and `discard` rules run in the order given above. Each removes just the readings that its
  action says, and only where its conditions hold. They always stop, and only when none can remove
  anything more.
- A word never loses its last reading, and never gains a reading. Each one that it loses is put down
  to a rule that rejects it, or to a `--without` tag that it has.

**Suggesting corrections**
- A word gets a correction exactly when every remaining reading calls for the same new spelling. A
  reading calls for a spelling if some `write` or `expect` rule applies to it, and all that apply agree
  on the word and on that spelling. An unknown word never gets a correction.
- Each `is` and `cannot be` behind a correction holds whichever of the remaining readings are right.
- Each `begins` behind a correction is about a listed word, and is true of that word's first letter
  once all the suggestions are taken. That a `begins` holds whenever it should, so that no swap is
  missed, is only tested.
- A reading is only swapped for a listed word with the same tags, which a rule names.
- A correction is the reading's own word or the one swapped in, either as it's listed or with its first
  letter changed as the table says. With no `write` rule, nothing is swapped, and the `expect` rules
  alone decide.
- The rules that are picked to explain a correction are just those that ask for it. There's always one.
- The count of suggestions goes up by one for each corrected word.

**Checked on every call:** giving a suggestion the writer's capitals and accents doesn't make it another
word. If it would, the plain spelling is used. This check comes before printing, and doesn't cover it.

**Only tested:**
- Splitting the four files into lines and fields, and reading the alphabet, the rules with their sets,
  and the table, apart from `(drop)`. Nothing proves that a good file is accepted.
- Splitting an article into sentences and words, joining a broken word or address, finding the halves
  that can't be joined, and where an ending begins.
- Which ways of typing count as the same word or name, what counts as a capital, that a mark has the tag
  `punctuation`, and what one part of a pattern matches. The proofs take these from the code.
- That a suggestion keeps the writer's capitals, and the rest of the word as it was typed.
- A swapped word's capitals, and that the word after a `begins` is still known once it's corrected.
- Reading `--without` from the command line, using it for every article, and refusing an unlisted tag.
- The text of the report, which removals and `with` line it shows, and the exit code.
- That no article can put a control character or a direction mark into a report.

src/model.tests compares both commands' reports with a separate slow model's, on thousands of random
alphabets, tables, word lists, rules, options and articles. Those have every kind of line ending,
broken words, invisible characters, comments, and names whose accents are typed in several ways.
src/tokens.tests wraps random words and addresses at their hyphens, and expects the same words as on
one line. test/run.sh runs the built tool on large inputs.
