// These tests run the real main on a simulated machine.
import server/scenarios { CommandResult, run_command, start_command, write_file }
import ./commands/grammars { Files }

// Runs a scene on a machine that has this grammar in the folder cy, and a short article called in.
pub fn with_grammar(grammar: Files, scene: fn()) {
  files: List<(Str, Str)> = [
    ("cy/alphabet.txt", grammar.alphabet),
    ("cy/mutations.txt", grammar.mutations),
    ("cy/words.txt", grammar.words),
    ("cy/rules.txt", grammar.rules),
    ("in", "Mae’r cân\n  heno.\n"),
  ]
  scenarios.run(main, autostart: false, files: files.map(x => (x.0, x.1.bytes)), scene)
}

fn refusal(message: Str) -> CommandResult {
  CommandResult { exit_code: 2, stderr: "treiglo: {message}\n" }
}

test "check prints each correction with the rules behind it" with scenarios {
  with_grammar(grammars.basic, () => {
    stdout = """
      in:1:7: cân -> gân
        Mae’r [cân] heno.
        feminine (rules.txt:3): A feminine noun softens after the article.
        cân is not "cân" verb, by after-article (rules.txt:1)

      """
    stderr = "1 suggestion in 4 words (1 unknown)\n"
    expect run_command("check cy in") == CommandResult { exit_code: 1, stdout, stderr }
  })
}

test "a rule that settled a neighbor is named too" with scenarios {
  with_grammar(grammars.basic, () => {
    expect run_command("check cy", input: "un dau y gân fach Du").stdout == """
      stdin:1:19: Du -> Ddu
        dau y gân fach [Du]
        adjective (rules.txt:7)
        gân is not "cân" verb soft, by after-article (rules.txt:1)

      """
  })
}

test "a reason is given once, even if one of its words is broken" with scenarios {
  files = Files { ..grammars.basic, rules: "a: keep adj\nb: expect soft on adj\nif -1 is adj" }
  with_grammar(files, () => {
    expect run_command("check cy", input: "glas gl\u{ad}\nas").stdout.count("as is not") == 1
  })
}

test "a suggestion changes nothing after the first letter" with scenarios {
  files = Files { ..grammars.basic, words: grammars.basic.words + "\nCDau noun fem" }
  with_grammar(files, () => {
    lines = run_command("check cy", input: "y CDau. y CHath").stdout.lines()
    expect lines.filter(line => line.starts_with("stdin:"))
      == ["stdin:1:3: CDau -> GDau", "stdin:1:11: CHath -> Gath"]
  })
}

test "an article with no slips exits with 0" with scenarios {
  with_grammar(grammars.basic, () => {
    expect run_command("check cy", input: "Y llong, y chwaer, y cathod, y. Cath")
      == CommandResult { stderr: "0 suggestions in 8 words (1 unknown)\n" }
    expect run_command("check cy", input: "")
      == CommandResult { stderr: "0 suggestions in 0 words (0 unknown)\n" }
  })
}

test "each article is checked by itself" with scenarios {
  with_grammar(grammars.basic, () => {
    write_file("a", "y cath, y")
    write_file("b", "cath")
    result = run_command("check cy a b")
    expect result.stdout
      == "a:1:3: cath -> gath\n  y [cath], y\n"
        + "  feminine (rules.txt:3): A feminine noun softens after the article.\n"
    expect (result.exit_code, result.stderr) == (1, "1 suggestion in 4 words (0 unknown)\n")
  })
}

test "an invisible character doesn't hide a space from the excerpt" with scenarios {
  with_grammar(grammars.basic, () => {
    expect run_command("check cy", input: "y \u{200b}cath").stdout.lines()[1] == "  y [cath]"
  })
}

test "an article's control characters don't reach the terminal" with scenarios {
  with_grammar(grammars.basic, () => {
    expect run_command("check cy", input: "y cath \u{1b}c").stdout.lines()[1]
      == "  y [cath] \u{fffd}c"
  })
}

test "nor do those in its name" with scenarios {
  with_grammar(grammars.basic, () => {
    write_file("a\u{1b}c", "y cath")
    expect run_command("{each("check", "readings")} cy a\u{1b}c").stdout
      .starts_with("a\u{fffd}c:1:")
  })
}

test "a direction mark in a file's name isn't left out, but replaced" with scenarios {
  with_grammar(grammars.basic, () => {
    write_file("a\u{202e}c", "y cath")
    expect run_command("{each("check", "readings")} cy a\u{202e}c").stdout
      .starts_with("a\u{fffd}c:1:")
  })
}

test "the grammar's files may type a letter in any way" with scenarios {
  typed = each("ŵ", "Ŵ", "w\u{302}")
  files = Files {
    alphabet: "h y {typed}",
    mutations: "letter h\n{typed} h{typed}",
    words: "w\u{302}y noun",
    rules: "a: expect h on {typed}- \"{typed}y\"",
  }

  with_grammar(files, () => {
    stdout = """
      stdin:1:1: ŵy -> hŵy
        [ŵy] Ŵy
        a (rules.txt:1)
      stdin:1:4: Ŵy -> Hŵy
        ŵy [Ŵy]
        a (rules.txt:1)

      """
    stderr = "2 suggestions in 2 words (0 unknown)\n"
    expect run_command("check cy", input: "ŵy Ŵy") == CommandResult { exit_code: 1, stdout, stderr }
  })
}

test "readings lists every word" with scenarios {
  with_grammar(grammars.basic, () => {
    stdout = """
      in:1:1: Mae
        "mae" verb fixed
      in:1:4: ’r
        "'r" article
      in:1:7: cân
        "cân" noun fem
        not "cân" verb, by after-article (rules.txt:1)
      in:2:3: heno
        unknown

      """
    expect run_command("readings cy in") == CommandResult { stdout }
  })
}

test "standard input is read, and a byte-order mark takes no column" with scenarios {
  files = Files {
    ..grammars.basic,
    mutations: "\u{feff}" + grammars.basic.mutations.replace("\n", "\r\n"),
  }

  with_grammar(files, () => {
    expect run_command("readings cy", input: "\u{feff}gi")
      == CommandResult { stdout: "stdin:1:1: gi\n  \"ci\" noun masc soft\n" }
  })
}

test "a grammar that's saved with CR line endings keeps its rules" with scenarios {
  files = Files {
    ..grammars.basic,
    rules: "# Our rules\r" + grammars.basic.rules.replace("\n", "\r"),
  }

  with_grammar(files, () => {
    expect run_command("check cy in").stderr == "1 suggestion in 4 words (1 unknown)\n"
  })
}

test "input that can't be used is reported" with scenarios {
  with_grammar(grammars.basic, () => {
    expect run_command("check cy x") == refusal(`"x": no such file or folder`)
    expect run_command("check x in") == refusal(`"x/alphabet.txt": no such file or folder`)

    latin_1: List<u8> = ['c', 0xe2, 'n']
    write_file("old", latin_1)
    expect run_command("readings cy old") == refusal("old: save this as plain text in UTF-8")

    write_file("cy/rules.txt", "a: keep nuon")
    expect run_command("readings cy in")
      == refusal("cy/rules.txt:1: 'nuon' isn't a tag, a mutation or an earlier set")

    write_file("cy/words.txt", "\ncath")
    expect run_command("readings cy/ in")
      == refusal("cy/words.txt:2: 'cath' needs a tag, as in: cath noun")
  })
}

test "the command line is checked" with scenarios {
  with_grammar(grammars.basic, () => {
    expect run_command("--help").stdout.contains("usage")
    expect run_command("readings").exit_code == 2
  })
}

test "a reader that goes away ends the tool with 141" with scenarios {
  with_grammar(grammars.basic, () => {
    process = start_command("readings cy in")
    process.close_output()
    expect process.wait_for_exit(1m) == 141
  })
}

const welsh_alphabet: Str = embed "../welsh/alphabet.txt"
const welsh_mutations: Str = embed "../welsh/mutations.txt"
const welsh_words: Str = embed "../welsh/words.txt"
const welsh_rules: Str = embed "../welsh/rules.txt"

const welsh = Files {
  alphabet: welsh_alphabet,
  mutations: welsh_mutations,
  words: welsh_words,
  rules: welsh_rules,
}

// What the grammar that comes with the tool suggests for a text, without the explanations.
fn expect_in_welsh(text: Str, expected: Str) {
  with_grammar(welsh, () => {
    result = run_command("check cy", input: text)
    headings = result.stdout.lines().filter(line => line.starts_with("stdin:"))
    expect headings.filter_map(line => line.cut(' ').1).join(", ") == expected
    expect result.exit_code == if expected.is_empty() { 0 } else { 1 }
  })
}

table Slip    | text: Str       | wrong: Str | right: Str {
  feminine    | "mae'r _"       | "cân"      | "gân"
  dropped_g   | "yr _"          | "gardd"    | "ardd"
  ll_resists  | "y _"           | "long"     | "llong"
  masculine   | "y _"           | "gi"       | "ci"
  adjective   | "y gath fawr _" | "du"       | "ddu"
  preposition | "mynd i _"      | "cysgu"    | "gysgu"
  in_place    | "yng _"         | "Gaerdydd" | "Nghaerdydd"
  predicate   | "mae'n _"       | "da"       | "dda"
  my          | "fy _"          | "brawd"    | "mrawd"
  his         | "ei _ newydd e" | "rhaglen"  | "raglen"
  her         | "ei _ hi"       | "car"      | "char"
  her_vowel   | "ei _ hi"       | "afal"     | "hafal"
  our         | "ein _"         | "Ysgol"    | "Hysgol"
  conjunction | "te a _"        | "coffi"    | "choffi"
  two         | "dwy _"         | "merch"    | "ferch"
}

test "the Welsh grammar corrects common slips, and accepts its own corrections" with scenarios {
  slip = each(Slip.all)
  expect_in_welsh(
    "{slip.text.replace("_", slip.wrong)}. {slip.text.replace("_", slip.right)}.",
    "{slip.wrong} -> {slip.right}",
  )
}

test "the Welsh grammar leaves good Welsh alone" with scenarios {
  expect_in_welsh(
    "Croeso i chi. Gwn y cân hi. Mae'r gêm yn braf. Roedd y neuadd yn llawn. Gan Dewi. "
      + "Dy chwaer. Yn y de. Ar y dde. Gwelodd ei fam hi. Mae'n byw ym Mangor. Y cathod du.",
    "",
  )
}

test "the Welsh grammar doesn't guess" with scenarios {
  // These could be "llaw" (hand) or "glaw" (rain), and his cat or hers.
  expect_in_welsh("Y law. Ei cath.", "")
}

table Swap  | wrong: Str    | right: Str       | suggested: Str {
  to_yng    | "yn Caerdydd" | "yng Nghaerdydd" | "yn -> yng, Caerdydd -> Nghaerdydd"
  ym_to_yng | "ym Ngwynedd" | "yng Ngwynedd"   | "ym -> yng"
  to_ym     | "yn Bangor"   | "ym Mangor"      | "yn -> ym, Bangor -> Mangor"
  yng_to_ym | "yng pentref" | "ym mhentref"    | "yng -> ym, pentref -> mhentref"
  from_ym   | "ym Llanelli" | "yn Llanelli"    | "ym -> yn"
  from_yng  | "yng tŷ"      | "yn nhŷ"         | "yng -> yn, tŷ -> nhŷ"
  to_yr     | "y gardd"     | "yr ardd"        | "y -> yr, gardd -> ardd"
  from_yr   | "yr cath"     | "y gath"         | "yr -> y, cath -> gath"
  to_ac     | "a afal"      | "ac afal"        | "a -> ac"
  from_ac   | "ac coffi"    | "a choffi"       | "ac -> a, coffi -> choffi"
  in_a_row  | "a yn Cymru"  | "ac yng Nghymru" | "a -> ac, yn -> yng, Cymru -> Nghymru"
}

test "the Welsh grammar chooses a word's form, and accepts its own choice" with scenarios {
  slip = each(Swap.all)
  expect_in_welsh("{slip.wrong}. {slip.right}.", slip.suggested)
}

test "the Welsh grammar leaves a form alone where the next letter doesn't settle it"
    with scenarios {
  expect_in_welsh(
    "Ac mae. Ac roedd. Ac ni ddaeth. Ac wrth. Y Wynedd. Yr Wynedd. Y ci a aeth. A yr ysgol. "
      + "Yn mynd. Dod yn fam.",
    "",
  )
}

test "no rule looks from a headline into its story, however the lines end" with scenarios {
  expect_in_welsh("Croeso i{each("\r\r", "\u{2028}\u{2028}", "\u{2029}")}Caerdydd yn ennill", "")
}

test "the second half of a broken word isn't taken for a word" with scenarios {
  // "Gwely" (bed) doesn't end in the article, nor "rhoddi" (to give) in a preposition.
  line_break = each("-\n", "\u{ad}\n", "- \r\n  ")
  expect_in_welsh("Dyma wel{line_break}y mam. Mae'n rhodd{line_break}i Cymru ar y map.", "")
}

test "invisible characters don't cut a word in two" with scenarios {
  word = each("cath\u{ad}\u{200b}od", "cath-\u{ad}fach", "cath-\u{200b}\nod", "cath\u{ad}-\nod")
  expect_in_welsh("i'r {word}", "")
  expect_in_welsh("Mae\u{ad}'r cân", "cân -> gân")
}

test "no part of an address is corrected, or taken for a neighbor" with scenarios {
  expect_in_welsh("Anfonwch at {each("mam+clwb@post.cymru", "mam_@post.cymru")}", "")
  expect_in_welsh("Mae https://papur.cymru/?iaith=y cath", "")
}

test "a swap is reported with the suggestion that it rests on" with scenarios {
  with_grammar(grammars.swaps, () => {
    input = "yn Caerdydd.\nyn Mangor.\nym Tywyn.\nyng Caerdydd.\nym Mangor.\n"
    stdout = """
      stdin:1:1: yn -> yng
        [yn] Caerdydd.
        in-ng (rules.txt:12): It is "yng" before ng.
        yn is not "yn" predicate fixed, by in-place (rules.txt:2)
        with Caerdydd -> Nghaerdydd
      stdin:1:4: Caerdydd -> Nghaerdydd
        yn [Caerdydd].
        after-in (rules.txt:8)
        yn is not "yn" predicate fixed, by in-place (rules.txt:2)
      stdin:2:1: yn -> ym
        [yn] Mangor.
        in-m (rules.txt:15)
        yn is not "yn" predicate fixed, by in-place (rules.txt:2)
      stdin:3:1: ym -> yn
        [ym] Tywyn.
        in-plain (rules.txt:17)
        with Tywyn -> Nhywyn
      stdin:3:4: Tywyn -> Nhywyn
        ym [Tywyn].
        after-in (rules.txt:8)
      stdin:4:5: Caerdydd -> Nghaerdydd
        yng [Caerdydd].
        after-in (rules.txt:8)

      """
    stderr = "6 suggestions in 10 words (0 unknown)\n"
    expect run_command("check cy", input: input) == CommandResult { exit_code: 1, stdout, stderr }
  })
}

test "a swap takes the article's capitals" with scenarios {
  with_grammar(grammars.swaps, () => {
    input = "Y GARDD\n\nY gardd. YR CATH. Yr gath. y YSGOL.\n"
    stdout = """
      stdin:1:1: Y -> YR
        [Y] GARDD
        the-vowel (rules.txt:19)
        with GARDD -> ARDD
      stdin:1:3: GARDD -> ARDD
        Y [GARDD]
        feminine (rules.txt:10)
      stdin:3:1: Y -> Yr
        [Y] gardd.
        the-vowel (rules.txt:19)
        with gardd -> ardd
      stdin:3:3: gardd -> ardd
        Y [gardd].
        feminine (rules.txt:10)
      stdin:3:10: YR -> Y
        [YR] CATH.
        the-plain (rules.txt:21)
        with CATH -> GATH
      stdin:3:13: CATH -> GATH
        YR [CATH].
        feminine (rules.txt:10)
      stdin:3:19: Yr -> Y
        [Yr] gath.
        the-plain (rules.txt:21)
      stdin:3:28: y -> yr
        [y] YSGOL.
        the-vowel (rules.txt:19)

      """
    stderr = "8 suggestions in 10 words (0 unknown)\n"
    expect run_command("check cy", input: input) == CommandResult { exit_code: 1, stdout, stderr }
  })
}

test "a swap and a mutation make one suggestion" with scenarios {
  with_grammar(grammars.swaps, () => {
    input = "am deg munud.\nam ddeg munud.\nDdeg munud.\nam deg afal.\n"
    stdout = """
      stdin:1:4: deg -> ddeng
        am [deg] munud.
        ten-m (rules.txt:27)
        after-am (rules.txt:29)
      stdin:2:4: ddeg -> ddeng
        am [ddeg] munud.
        ten-m (rules.txt:27)
        after-am (rules.txt:29)
      stdin:3:1: Ddeg -> Ddeng
        [Ddeg] munud.
        ten-m (rules.txt:27)
      stdin:4:4: deg -> ddeg
        am [deg] afal.
        after-am (rules.txt:29)

      """
    stderr = "4 suggestions in 11 words (0 unknown)\n"
    expect run_command("check cy", input: input) == CommandResult { exit_code: 1, stdout, stderr }
  })
}

test "a swap is never a guess" with scenarios {
  with_grammar(grammars.swaps, () => {
    input = "a aeth. yn mawr. ym Xyz. y eliffant. yr, cath. ac'r gath. a afal. ym\n"
    stdout = """
      stdin:1:59: a -> ac
        [a] afal.
        and-vowel (rules.txt:23)
        a is not "a" particle fixed, by and-noun (rules.txt:6)

      """
    stderr = "1 suggestion in 16 words (2 unknown)\n"
    expect run_command("check cy", input: input) == CommandResult { exit_code: 1, stdout, stderr }
  })
}

test "a swap can rest on another, unless the rules name different words" with scenarios {
  files = Files {
    ..grammars.swaps,
    words: """
      a conj fixed
      ac conj fixed
      mewn prep fixed
      yn prep fixed
      ym prep fixed
      yng prep fixed
      Caerdydd place
      Bangor place
      """,
    rules: """
      and-vowel: write "ac" for "a"
        if +1 begins y-
      in-ng: write "yng" for prep
        if +1 begins ng-
      in-m: write "ym" for prep
        if +1 begins m-
      in-plain: write "yn" for prep
        if +1 begins not ng-
      after-in: expect nasal on place
        if -1 is prep
      """,
  }

  with_grammar(files, () => {
    input = "a mewn Caerdydd.\nyng Mangor.\n"
    stdout = """
      stdin:1:1: a -> ac
        [a] mewn Caerdydd.
        and-vowel (rules.txt:1)
        with mewn -> yng
      stdin:1:3: mewn -> yng
        a [mewn] Caerdydd.
        in-ng (rules.txt:3)
        with Caerdydd -> Nghaerdydd
      stdin:1:8: Caerdydd -> Nghaerdydd
        a mewn [Caerdydd].
        after-in (rules.txt:9)

      """
    stderr = "3 suggestions in 5 words (0 unknown)\n"
    expect run_command("check cy", input: input) == CommandResult { exit_code: 1, stdout, stderr }
  })
}

test "a mistake in a write rule or a 'begins' is reported with its line" with scenarios {
  with_grammar(grammars.swaps, () => {
    heading = `the-vowel: write "yr" for "y"`
    write_file("cy/rules.txt", "{heading}\nif +1 begins y-\nwith-vowel: write \"gydag\" for prep")
    expect run_command("check cy in") == refusal(`cy/rules.txt:3: "gydag" isn't in the word list`)

    write_file("cy/rules.txt", "set mixed = y- noun\n{heading}\nbecause So.\nif +1 begins mixed")
    expect run_command("check cy in")
      == refusal("cy/rules.txt:4: 'begins' takes only letters, such as ng-, and sets of letters")

    ten = "ten: expect soft on number\nif -1 is \"am\"\nif +1 begins m-"
    write_file("cy/rules.txt", "{heading}\nif +1 begins y-\n{ten}")
    expect run_command("check cy in")
      == refusal("cy/rules.txt:5: only a 'write' rule can use 'begins'")
  })
}

test "--without uncovers a slip that a literary reading hid" with scenarios {
  with_grammar(grammars.literary, () => {
    expect run_command("check cy", input: "dwy cân. cân mawr. a afal.\n")
      == CommandResult { stderr: "0 suggestions in 6 words (0 unknown)\n" }

    stdout = """
      stdin:1:5: cân -> gân
        dwy [cân].
        after-two (rules.txt:7): "Dwy" takes the soft mutation.
        cân is not "cân" verb literary, by --without literary

      """
    stderr = "1 suggestion in 4 words (0 unknown)\n"
    expect run_command("check --without literary cy", input: "dwy cân. dwy gân.\n")
      == CommandResult { exit_code: 1, stdout, stderr }
  })
}

test "--without acts in every article, and on neighbors too" with scenarios {
  with_grammar(grammars.literary, () => {
    write_file("one.txt", "cân glas.\n")
    write_file("two.txt", "a afal.\n")
    stdout = """
      one.txt:1:5: glas -> las
        cân [glas].
        feminine-adjective (rules.txt:10)
        glas is not "glas" verb literary, by --without literary
        glas is not "glas" noun masc, by after-noun (rules.txt:3)
        cân is not "cân" verb literary, by --without literary
      two.txt:1:1: a -> ac
        [a] afal.
        and-vowel (rules.txt:12)
        a is not "a" particle literary fixed, by --without literary

      """
    stderr = "2 suggestions in 4 words (0 unknown)\n"
    expect run_command("check --without literary cy one.txt two.txt")
      == CommandResult { exit_code: 1, stdout, stderr }
  })
}

test "readings shows what --without removed before what a rule did" with scenarios {
  with_grammar(grammars.literary, () => {
    stdout = """
      stdin:1:1: y
        "y" article fixed
      stdin:1:3: tâl
        "tâl" noun masc
        not "tâl" verb literary, by --without literary
        not "tâl" noun rare literary, by --without literary
        not "tâl" adj rare, by after-article (rules.txt:1)
      stdin:1:7: xyz
        unknown

      """
    expect run_command("readings --without literary cy", input: "y tâl xyz.\n")
      == CommandResult { stdout }
  })
}

test "repeating a --without changes nothing" with scenarios {
  with_grammar(grammars.literary, () => {
    stdout = """
      stdin:1:1: tâl
        "tâl" noun masc
        not "tâl" noun rare literary, by --without rare
        not "tâl" adj rare, by --without rare
        not "tâl" verb literary, by --without literary

      """
    options = "--without rare --without literary" + each("", " --without rare")
    expect run_command("readings {options} cy", input: "tâl\n") == CommandResult { stdout }
  })
}

test "each --without acts in the order given" with scenarios {
  with_grammar(grammars.literary, () => {
    stdout = """
      stdin:1:1: tâl
        "tâl" noun masc
        not "tâl" verb literary, by --without literary
        not "tâl" noun rare literary, by --without literary
        not "tâl" adj rare, by --without rare
      stdin:1:6: a
        "a" conj fixed
        not "a" particle literary fixed, by --without literary
      stdin:1:8: cân
        "cân" noun fem
        not "cân" verb literary, by --without literary

      """
    expect run_command("readings --without literary --without rare cy", input: "tâl. a cân\n")
      == CommandResult { stdout }
  })
}

test "a word that's only literary is still known, corrected and looked at" with scenarios {
  files = Files { ..grammars.literary, words: grammars.literary.words + "\nbun noun fem literary" }
  with_grammar(files, () => {
    stdout = """
      stdin:1:5: bun -> fun
        dwy [bun] mawr
        after-two (rules.txt:7): "Dwy" takes the soft mutation.
      stdin:1:9: mawr -> fawr
        dwy bun [mawr]
        feminine-adjective (rules.txt:10)

      """
    stderr = "2 suggestions in 3 words (0 unknown)\n"
    expect run_command("check --without literary cy", input: "dwy bun mawr")
      == CommandResult { exit_code: 1, stdout, stderr }
  })
}

test "--without refuses a tag that's on no line of the word list" with scenarios {
  with_grammar(grammars.literary, () => {
    tag = each("Rare", "punctuation", "soft", "rare|verb")
    command = "{each("check", "readings")} --without literary --without {tag} cy"
    expect run_command(command, input: each("dwy cân\n", ""))
      == refusal("--without: no line of the word list has the tag '{tag}'")
  })
}

test "a rule may always name a built-in tag, but --without only if it's listed" with scenarios {
  with_grammar(grammars.basic, () => {
    tag = each("fixed", "punctuation")
    write_file("cy/rules.txt", "a: discard {tag}")
    write_file("cy/words.txt", "ci noun")
    expect run_command("check cy in").exit_code == 0
    expect run_command("check --without {tag} cy in")
      == refusal("--without: no line of the word list has the tag '{tag}'")

    write_file("cy/words.txt", "ci noun {tag}")
    expect run_command("check --without {tag} cy in").exit_code == 0
  })
}

test "the help describes --without" with scenarios {
  with_grammar(grammars.basic, () => {
    help = run_command(each("--help", "check --help", "readings --help"))
    expect help.stdout.contains("--without TAG")
  })
}

test "no part of a link that wraps at a hyphen is corrected" with scenarios {
  with_grammar(grammars.pasted, () => {
    link = "https://papur.cymru/stori-\nnewydd"
    stdout = """
      stdin:2:19: cath -> gath
        https://papur.cymru/stori-newydd?tud=a yn y [cath].
        feminine-noun (rules.txt:1)

      """
    stderr = "1 suggestion in 6 words (2 unknown)\n"
    expect run_command("check cy", input: "{link}?tud=a yn y cath.\n{link}#tref da.\n")
      == CommandResult { exit_code: 1, stdout, stderr }
  })
}

test "an address is one word, whichever of its lines has the @" with scenarios {
  with_grammar(grammars.pasted, () => {
    stdout = """
      stdin:1:1: i
        "i" prep fixed
      stdin:1:3: tref+post-y-papur@bro.cymru
        unknown
      stdin:3:17: yn
        "yn" prep fixed

      """
    expect run_command("readings cy", input: "i tref+post-\n  y-\npapur@bro.cymru yn\n")
      == CommandResult { stdout }
  })
}

test "half a word isn't corrected after a mark or a blank line" with scenarios {
  with_grammar(grammars.pasted, () => {
    write_file("one.txt", "> y Rhondd-\n> a i Fangor.\ny Rhondd-\n\na i'r cath. Rhondd-\n")
    write_file("two.txt", "a i\n")
    stdout = """
      one.txt:5:7: cath -> gath
        a i'r [cath].
        feminine-noun (rules.txt:1)
      two.txt:1:1: a -> ac
        [a] i
        and-vowel (rules.txt:7)

      """
    stderr = "2 suggestions in 14 words (6 unknown)\n"
    expect run_command("check cy one.txt two.txt") == CommandResult { exit_code: 1, stdout, stderr }
  })
}

test "a second half is shown as unknown, and isn't split at an ending" with scenarios {
  with_grammar(grammars.pasted, () => {
    stdout = """
      stdin:1:1: Rhondd-
        unknown
      stdin:2:3: a'r
        unknown
      stdin:2:7: dref
        "tref" noun fem soft

      """
    expect run_command("readings cy", input: "Rhondd\u{ad}\n> a'r dref\n")
      == CommandResult { stdout }
  })
}

test "# starts a comment straight after a word, in all four files" with scenarios {
  files = Files {
    alphabet: "{grammars.basic.alphabet}#the letters\n",
    mutations: "letter soft# one column\nd dd#as in ddesg\n",
    words: "y article fixed\ndesg noun fem# desk\n",
    rules: """
      feminine-noun: expect soft on noun fem#singular
        if -1 is article#y
        because See this.# private remark
      """,
  }

  with_grammar(files, () => {
    stdout = """
      stdin:1:3: desg -> ddesg
        y [desg]
        feminine-noun (rules.txt:1): See this.

      """
    stderr = "1 suggestion in 2 words (0 unknown)\n"
    expect run_command("check cy", input: "y desg\n")
      == CommandResult { exit_code: 1, stdout, stderr }
  })
}

test "a report leaves out direction marks, but its columns count them" with scenarios {
  with_grammar(grammars.pasted, () => {
    stdout = """
      stdin:1:1: yn -> yng
        [yn] Caerdydd.
        in-ng (rules.txt:9)
        with Caerdydd -> Nghaerdydd
      stdin:1:5: Caerdydd -> Nghaerdydd
        yn [Caerdydd].
        after-in (rules.txt:5)
      stdin:1:18: cath -> gath
        y [cath]
        feminine-noun (rules.txt:1)

      """
    stderr = "3 suggestions in 4 words (0 unknown)\n"
    expect run_command("check cy", input: "y\u{202c}n Caer\u{200e}dydd. y ca\u{2066}th\n")
      == CommandResult { exit_code: 1, stdout, stderr }
  })
}

// A grammar with these names for the tag of the verb "cân" and for its one rule.
fn grammar_naming(tag: Str, rule: Str) -> Files {
  Files {
    ..grammars.basic,
    words: "dwy number\ncân noun fem\ncân verb {tag}\n",
    rules: "{rule}: expect soft on noun\n  if -1 is number\n",
  }
}

test "a name's accent may be a separate character, and is printed joined" with scenarios {
  files = grammar_naming(each("lle\u{302}n", "llên"), each("ar-o\u{302}l-dwy", "ar-ôl-dwy"))
  with_grammar(files, () => {
    stdout = """
      stdin:1:5: cân -> gân
        dwy [cân]
        ar-ôl-dwy (rules.txt:1)
        cân is not "cân" verb llên, by --without llên

      """
    stderr = "1 suggestion in 2 words (0 unknown)\n"
    option = "--without {each("llên", "lle\u{302}n")}"
    expect run_command("check {option} cy", input: "dwy cân\n")
      == CommandResult { exit_code: 1, stdout, stderr }
    expect run_command("readings {option} cy", input: "cân\n").stdout.lines()
      == ["stdin:1:1: cân", `  "cân" noun fem`, `  not "cân" verb llên, by --without llên`]
  })
}

test "a name with other capitals or without its accent is another name" with scenarios {
  with_grammar(grammar_naming("lle\u{302}n", "a"), () => {
    tag = each("llen", "Llên", "llÊn", "llén")
    expect run_command("check --without {tag} cy in")
      == refusal("--without: no line of the word list has the tag '{tag}'")
  })
}

test "two rules can't have names that differ only in how they were typed" with scenarios {
  files = Files {
    ..grammars.basic,
    rules: "ar-ôl-dwy: keep noun\nar-o\u{302}l-dwy: expect soft on noun\n",
  }

  with_grammar(files, () => {
    expect run_command("check cy in")
      == refusal("cy/rules.txt:2: the rule on line 1 is already called 'ar-ôl-dwy'")
  })
}
