# treiglo

treiglo is a command that proofreads Welsh articles for a community paper. In Welsh, a word's first
letter can change depending on what comes before it, so that *cath* (cat) becomes *y gath* (the cat).
Such a change is called a **mutation**, and it's easy to get wrong. treiglo checks an article's mutations
against the editors' own rules, and prints the corrections that it suggests. It never changes a file.

The right mutation often depends on which word is meant. A **reading** is one way to understand a written
word: a word from the editors' list, its tags (such as `noun`), and the mutation that it shows. For
example, *cân* has two readings, since it can be a noun (song) or a verb (sings). treiglo gives each word
all of its readings, and then removes those that the rules find unlikely beside its neighbors. It only
suggests a correction if every reading that remains calls for it, and it leaves unknown words alone.

## Checking an article

Run `stet build` in this folder, which writes the program to tmp/main. Then give the `check` command a
grammar and any number of articles. A **grammar** is a folder that holds the editors' alphabet, table of
mutations, word list and rules. An article is a plain text file in UTF-8, and standard input is read if
you name none. This example checks [sample.txt](sample.txt) with the sample grammar in [welsh/](welsh):

    $ tmp/main check welsh sample.txt
    sample.txt:1:10: BANGOR -> FANGOR
      CROESO I [BANGOR]
      after-preposition (rules.txt:50): This preposition takes the soft mutation.
      I is not "i" pronoun fixed, by prep-before-place (rules.txt:15)
    sample.txt:3:7: cân -> gân
      Mae'r [cân] newydd yn dda,
      feminine-noun (rules.txt:37): A feminine singular noun softens after the article.
      cân is not "cân" verb, by noun-after-article (rules.txt:8)
    sample.txt:4:14: Llanelli -> Lanelli
      Daeth Mair o [Llanelli] gyda'i tad hi
      after-preposition (rules.txt:50): This preposition takes the soft mutation.
      o is not "o" pronoun masc fixed, by prep-before-place (rules.txt:15)
    sample.txt:4:30: tad -> thad
      o Llanelli gyda'i [tad] hi a'i chwaer
      after-her (rules.txt:66): "Ei" (her) takes the aspirate mutation.
      'i is not "'i" his fixed, by her-with-echo (rules.txt:31)
    4 suggestions in 30 words (1 unknown)

Each suggestion begins with its file, line and column, and quotes the words around it. Then it gives the
rules that ask for the change, and any readings that were removed on the way.

The exit code is 1 if there are suggestions. It's 2 if a file can't be read, or if the grammar or the
command line has a mistake. Otherwise it's 0.

## Seeing how words are read

The `readings` command takes the same arguments. It shows the readings that each word kept, and what
removed the others, which helps when a suggestion is wrong or missing.

    $ echo "i'r gân heno" | tmp/main readings welsh
    stdin:1:1: i
      "i" prep fixed
      "i" pronoun fixed
    stdin:1:2: 'r
      "'r" article fixed
    stdin:1:5: gân
      "cân" noun fem soft
      not "cân" verb soft, by noun-after-article (rules.txt:8)
    stdin:1:9: heno
      unknown

## Leaving readings out

A rare reading can hide a slip. *Dwy cân* (two songs) should be *dwy gân*, but it's left alone while *cân*
might be a verb. So both commands take `--without TAG`, which removes the readings that have that tag.

    $ echo "dwy cân" | tmp/main check welsh
    0 suggestions in 2 words (0 unknown)
    $ echo "dwy cân" | tmp/main check --without verb welsh
    stdin:1:5: cân -> gân
      dwy [cân]
      after-two (rules.txt:79): "Dau", "dwy" and "neu" take the soft mutation.
      cân is not "cân" verb, by --without verb
    1 suggestion in 2 words (0 unknown)

In this way, one word list can serve both the news and the poetry page. Give the poets' readings a tag
such as `literary`, and check the news with `--without literary`.

The option acts in every article, before any rule is tried. The rules work on what's left, for neighbors
too, and may still name the tag. Both reports show these removals where they'd show a rule's, and before
the word's others. A word never loses its last reading, so if all that it has left have the tag, it keeps
them all.

You can give the option several times. The tags act in that order, and repeating one changes nothing.
A tag that's on no line of the word list is a mistake, and no report is printed.

## Writing a grammar

A grammar is a folder of four files, in which `#` starts a comment wherever it stands, even between
quotation marks. [welsh/](welsh) is a small one to copy and add to. It's only a sample, which no Welsh
editor has reviewed.

The name of a tag, mutation, set or rule is the same however its accents were typed, in these files and
after `--without`. But capitals matter, and `llen` isn't `llên`.

**alphabet.txt** lists the letters, as in `a b c ch d dd`. With `ch` there, *chwaer* doesn't begin
with `c`.

**mutations.txt** says what a first letter becomes. You name the columns, and `.` means no change.
A `(drop)` removes the letter, unless it's the word's only one.

    letter  soft    nasal  aspirate
    c       g       ngh    ch
    g       (drop)  ng     .

**words.txt** has a line for each reading: the unmutated word, and then tags of your choosing. The
tag `fixed` means that it never mutates. A listed ending such as `'r` is split off a word that's
unknown as a whole.

    cân   noun fem
    cân   verb
    gêm   noun fem fixed
    coch  adj
    'r    article

If a word looks like another's mutation, list it too. With *te* (tea) but no *de* (south), *y de*
would be taken for a slip.

**rules.txt** has the rules. Each has a name, an action and any number of conditions, which must all
hold. What follows `because` is printed with the rule.

    set resistant = ll- rh-

    noun-after-article: keep noun
      if -1 is article
    feminine-noun: expect soft on noun fem not resistant
      if -1 is article
      because A feminine singular noun softens after the article.
    feminine-adjective: expect soft on adj
      if -1 is noun fem skipping adj

| Action | What it does |
|-|-|
| `keep PATTERN` | removes the word's other readings |
| `discard PATTERN` | removes the readings that match |
| `expect MUTATION on PATTERN` | asks for that mutation of the readings that match, or with `radical`, for none |
| `write "WORD" for PATTERN` | asks for WORD in place of each reading that matches, if it's listed with exactly that reading's tags, in any order |

The `keep` and `discard` rules run in order, each from left to right, again and again until nothing
changes. One that would leave a word with no reading does nothing. Then the `write` and `expect`
rules are tried, which remove no reading. If two of those ask for different spellings of one reading,
nothing is suggested.

| Condition | When it holds |
|-|-|
| `if -1 is PATTERN` | all of that word's remaining readings match |
| `if -1 may be PATTERN` | at least one does (not allowed in a `write` or `expect` rule) |
| `if -1 cannot be PATTERN` | none does, or the sentence has no word there |
| `if +1 begins PATTERN` | the next word begins with such a letter, once it's corrected (only in a `write` rule) |

`-1` is the word before, `+2` the second after, and `0` the word itself. Add `skipping PATTERN` to
look on past any words that match it. If a word only may match, `is` and `cannot be` have to hold
whether or not it's skipped, and `may be` one way or the other. No condition holds of an unknown word.

A pattern is one or more of these, all of which must match. `a|b` is either, and `not a|b` neither.

| Part | What it matches |
|-|-|
| `noun` | a tag. Every mark counts as a word, with the tag `punctuation` |
| `"cân"` | a listed word, under any mutation |
| `ll-` | the listed word's first letter |
| `soft`, `radical` | the mutation that shows in the word as it's written |
| `resistant` | any member of a set that's defined above |

### Choosing a word's form

    in-ng: write "yng" for prep "yn"|"ym"
      if +1 begins ng-

With that, *yn Caerdydd* gets two suggestions, which make *yng Nghaerdydd*. The first ends with the
line `with Caerdydd -> Nghaerdydd`, since it rests on the second.

`begins` looks at the first letter of the next word's suggestion, or of that word as written if it has
none. Other conditions see words as written. Its position is always `+1`, with no `skipping`, and its
pattern has only letters and sets of letters. Even with `not`, it doesn't hold before an unknown word,
a mark, the sentence's end, or a word that begins with no letter of the alphabet, such as `'r`.

A reading's form is the word that its `write` rules name, or its own if none applies. If they name
different words, nothing is suggested. Each `expect` rule that applies to the reading asks for its
mutation of that form, so *am deg munud* can become *am ddeng munud* by one suggestion. If only `write`
rules apply, the form takes the reading's own mutation.

A swapped word is in capitals if the written word has two or more and no small letter. So it is if the
written word is a single capital and the next is in capitals: *Y GARDD* gives *YR*, but *Y gardd* gives
*Yr*. Otherwise it begins with a capital if the written word has one, or if it's only listed with one.

A `write` rule may swap an ending for a whole word, or the reverse, as `write "yr" for article` does in
*mae'r afal*. The report only says `'r -> yr`, so the writer then has to mend the space.

## Invisible characters

Text that's pasted from mail or the web can have invisible marks that set the direction of writing
(U+061C, U+200E, U+200F, U+202A to U+202E, and U+2066 to U+2069). Both reports leave them out where they
quote an article or give a suggestion. Columns still count them. [NOTES.md](NOTES.md) has the finer rules
on these and other characters.

## Limits

Some things in an article lead to a wrong suggestion, or hide a slip.
- A label is read as a word, so the *A* of *tîm A yn* is taken for "and", and wrongly corrected to *Ac*.
- A slip beside `/` is missed, as in `y cath/ci`, because the two words are taken for an address. So is
  a slip inside `*…*`, as in `y *cath*`, because the mark stands between the word and its neighbor.
- An apostrophe at a word's edge is always a quotation mark, or the title *'Y Gath'* would be read as
  "my cat". So the spoken *'y nghath* is read as *y nghath*, and wrongly corrected to *gath*.
- A link or a mail address is left alone, even if it wraps at its hyphens. If it has a line break anywhere
  else, or a blank line or a quoted mail's `> ` after the hyphen, it stays in pieces, and a piece may be
  wrongly corrected.
- A word is broken if it ends a line with a hyphen and doesn't go on at the start of the next, as in
  quoted mail. Both that half and the article's next word are then unknown. So a writer who ends a line
  with a hyphen for a dash may miss a suggestion.

Two slips in a grammar change the answers with no warning.
- A phrase in the word list, such as `yn ôl prep`, is read as its first word, with the rest as tags.
- If you comment out only a rule's heading, its conditions join the rule above.

The option `--without` can mislead in two ways.
- It can make a right word look like a slip. If the list has `ban noun fem literary` and `man noun masc`,
  *y fan* passes, but with `--without literary` it gets `fan -> man`.
- The options' order can matter, since a word keeps its last reading. If *tâl* is listed only as
  `tâl noun masc rare` and `tâl verb literary`, then *dwy tâl* gets `tâl -> dâl` with
  `--without literary --without rare`, and nothing the other way round.

Very long sentences are slow. Time grows with the square of a run of words that a rule skips or settles
one by one, and with the cube if both happen. With the sample grammar, 20,000 adjectives in a row take
several seconds.

## What's proved, and what's tested

Stet's compiler proves the statements in the next three lists for every grammar and sentence, in runs
that don't crash or run out of memory. They're about the grammar and the words as the program has read
them. Reading the files and printing the report are mostly only tested, as the last list says. You can
check the proofs with `stet prove`, and run the tests with `stet test --scripts`.

**Finding readings**
- A word starts with every reading that the word list and the table allow, and no others. It's only
  split at an ending if it's unknown as a whole.
- What was found to be half a word gets no readings, and is never split or corrected.
- A word's first letter is the longest in the alphabet that it begins with. A mutation changes that
  letter as the table says, unless the word is `fixed` or nothing would be left of it.
- In reading a row of the table, no cell but `(drop)` is taken to drop the letter.

**Removing readings**
- A pattern combines its parts as described above, and `is`, `may be` and `cannot be` hold just when
  the table of conditions says. With `skipping`, `may be` needs a match under some choice of the
  neighbors' readings, and the other two have to hold under every choice.
- Before any rule, each `--without` in turn removes just the readings that have its tag, unless the
  word has no others. Repeating a tag removes nothing more. If the option isn't given, the rules start
  from every reading.
- The `keep` and `discard` rules run in the order given above. Each removes just the readings that its
  action says, and only where its conditions hold. They always stop, and only when none can remove
  anything more.
- A word never loses its last reading, and never gains a reading. Each one that it loses is put down
  to a rule that rejects it, or to a `--without` tag that it has.

**Suggesting corrections**
- A word gets a correction exactly when every remaining reading calls for the same new spelling. A
  reading calls for a spelling if some `write` or `expect` rule applies to it, and all that apply agree
  on the word and on that spelling. An unknown word never gets a correction.
- Each `is` and `cannot be` behind a correction holds whichever of the remaining readings are right.
- Each `begins` behind a correction is about a listed word, and is true of that word's first letter
  once all the suggestions are taken. That a `begins` holds whenever it should, so that no swap is
  missed, is only tested.
- A reading is only swapped for a listed word with the same tags, which a rule names.
- A correction is the reading's own word or the one swapped in, either as it's listed or with its first
  letter changed as the table says. With no `write` rule, nothing is swapped, and the `expect` rules
  alone decide.
- The rules that are picked to explain a correction are just those that ask for it. There's always one.
- The count of suggestions goes up by one for each corrected word.

**Checked on every call**

The program checks that giving a suggestion the writer's capitals and accents doesn't make it another
word. If it would, the plain spelling is used. This check comes before printing, and doesn't cover it.

**Only tested**
- The four files are divided into the right lines and fields. The alphabet, the rules with their sets,
  and the table are read as described above, of which only `(drop)` is proved. Nothing proves that a good
  file is accepted.
- An article is divided into the right sentences and words. That includes joining a wrapped word or
  address, finding the halves of a broken word, and finding where an ending begins.
- The program knows which ways of typing are the same word or name, what a capital is, that a mark has
  the tag `punctuation`, and what one part of a pattern matches. The proofs take these from the code.
- A suggestion keeps the writer's capitals, and the rest of the word as it was typed.
- A swapped word gets the right capitals, and the word after a `begins` is still known once it's corrected.
- `--without` is read from the command line and used for every article, and an unlisted tag is refused.
- A report has the right text, with the right removals and `with` line, and the exit code is right.
- No article can put a control character or a direction mark into a report.

The tests in src/commands/ run both commands, and have a file for each subject. Those in src/model/ compare
both reports with a separate slow model's, on thousands of random alphabets, tables, word lists, rules,
options and articles. These have every kind of line ending, wrapped and broken words, invisible characters,
comments, and names whose accents are typed in several ways. src/tokens.tests wraps random words and
addresses at their hyphens, and expects the same words as on one line. test/run.sh runs the built tool on
large inputs.
