// The `write` rules, which swap a word for another form of it.
import server/scenarios { CommandResult, run_command, write_file }
import ../main { refusal, with_grammar }
import ./grammars { Files }

test "a swap is reported with the suggestion that it rests on" with scenarios {
  with_grammar(grammars.swaps, () => {
    input = "yn Caerdydd.\nyn Mangor.\nym Tywyn.\nyng Caerdydd.\nym Mangor.\n"
    stdout = """
      stdin:1:1: yn -> yng
        [yn] Caerdydd.
        in-ng (rules.txt:12): It is "yng" before ng.
        yn is not "yn" predicate fixed, by in-place (rules.txt:2)
        with Caerdydd -> Nghaerdydd
      stdin:1:4: Caerdydd -> Nghaerdydd
        yn [Caerdydd].
        after-in (rules.txt:8)
        yn is not "yn" predicate fixed, by in-place (rules.txt:2)
      stdin:2:1: yn -> ym
        [yn] Mangor.
        in-m (rules.txt:15)
        yn is not "yn" predicate fixed, by in-place (rules.txt:2)
      stdin:3:1: ym -> yn
        [ym] Tywyn.
        in-plain (rules.txt:17)
        with Tywyn -> Nhywyn
      stdin:3:4: Tywyn -> Nhywyn
        ym [Tywyn].
        after-in (rules.txt:8)
      stdin:4:5: Caerdydd -> Nghaerdydd
        yng [Caerdydd].
        after-in (rules.txt:8)

      """
    stderr = "6 suggestions in 10 words (0 unknown)\n"
    expect run_command("check cy", input: input) == CommandResult { exit_code: 1, stdout, stderr }
  })
}

test "a swap takes the article's capitals" with scenarios {
  with_grammar(grammars.swaps, () => {
    input = "Y GARDD\n\nY gardd. YR CATH. Yr gath. y YSGOL.\n"
    stdout = """
      stdin:1:1: Y -> YR
        [Y] GARDD
        the-vowel (rules.txt:19)
        with GARDD -> ARDD
      stdin:1:3: GARDD -> ARDD
        Y [GARDD]
        feminine (rules.txt:10)
      stdin:3:1: Y -> Yr
        [Y] gardd.
        the-vowel (rules.txt:19)
        with gardd -> ardd
      stdin:3:3: gardd -> ardd
        Y [gardd].
        feminine (rules.txt:10)
      stdin:3:10: YR -> Y
        [YR] CATH.
        the-plain (rules.txt:21)
        with CATH -> GATH
      stdin:3:13: CATH -> GATH
        YR [CATH].
        feminine (rules.txt:10)
      stdin:3:19: Yr -> Y
        [Yr] gath.
        the-plain (rules.txt:21)
      stdin:3:28: y -> yr
        [y] YSGOL.
        the-vowel (rules.txt:19)

      """
    stderr = "8 suggestions in 10 words (0 unknown)\n"
    expect run_command("check cy", input: input) == CommandResult { exit_code: 1, stdout, stderr }
  })
}

test "a swap and a mutation make one suggestion" with scenarios {
  with_grammar(grammars.swaps, () => {
    input = "am deg munud.\nam ddeg munud.\nDdeg munud.\nam deg afal.\n"
    stdout = """
      stdin:1:4: deg -> ddeng
        am [deg] munud.
        ten-m (rules.txt:27)
        after-am (rules.txt:29)
      stdin:2:4: ddeg -> ddeng
        am [ddeg] munud.
        ten-m (rules.txt:27)
        after-am (rules.txt:29)
      stdin:3:1: Ddeg -> Ddeng
        [Ddeg] munud.
        ten-m (rules.txt:27)
      stdin:4:4: deg -> ddeg
        am [deg] afal.
        after-am (rules.txt:29)

      """
    stderr = "4 suggestions in 11 words (0 unknown)\n"
    expect run_command("check cy", input: input) == CommandResult { exit_code: 1, stdout, stderr }
  })
}

test "a swap is never a guess" with scenarios {
  with_grammar(grammars.swaps, () => {
    input = "a aeth. yn mawr. ym Xyz. y eliffant. yr, cath. ac'r gath. a afal. ym\n"
    stdout = """
      stdin:1:59: a -> ac
        [a] afal.
        and-vowel (rules.txt:23)
        a is not "a" particle fixed, by and-noun (rules.txt:6)

      """
    stderr = "1 suggestion in 16 words (2 unknown)\n"
    expect run_command("check cy", input: input) == CommandResult { exit_code: 1, stdout, stderr }
  })
}

test "a swap can rest on another, unless the rules name different words" with scenarios {
  files = Files {
    ..grammars.swaps,
    words: """
      a conj fixed
      ac conj fixed
      mewn prep fixed
      yn prep fixed
      ym prep fixed
      yng prep fixed
      Caerdydd place
      Bangor place
      """,
    rules: """
      and-vowel: write "ac" for "a"
        if +1 begins y-
      in-ng: write "yng" for prep
        if +1 begins ng-
      in-m: write "ym" for prep
        if +1 begins m-
      in-plain: write "yn" for prep
        if +1 begins not ng-
      after-in: expect nasal on place
        if -1 is prep
      """,
  }

  with_grammar(files, () => {
    input = "a mewn Caerdydd.\nyng Mangor.\n"
    stdout = """
      stdin:1:1: a -> ac
        [a] mewn Caerdydd.
        and-vowel (rules.txt:1)
        with mewn -> yng
      stdin:1:3: mewn -> yng
        a [mewn] Caerdydd.
        in-ng (rules.txt:3)
        with Caerdydd -> Nghaerdydd
      stdin:1:8: Caerdydd -> Nghaerdydd
        a mewn [Caerdydd].
        after-in (rules.txt:9)

      """
    stderr = "3 suggestions in 5 words (0 unknown)\n"
    expect run_command("check cy", input: input) == CommandResult { exit_code: 1, stdout, stderr }
  })
}

test "a mistake in a write rule or a 'begins' is reported with its line" with scenarios {
  with_grammar(grammars.swaps, () => {
    heading = `the-vowel: write "yr" for "y"`
    write_file("cy/rules.txt", "{heading}\nif +1 begins y-\nwith-vowel: write \"gydag\" for prep")
    expect run_command("check cy in") == refusal(`cy/rules.txt:3: "gydag" isn't in the word list`)

    write_file("cy/rules.txt", "set mixed = y- noun\n{heading}\nbecause So.\nif +1 begins mixed")
    expect run_command("check cy in")
      == refusal("cy/rules.txt:4: 'begins' takes only letters, such as ng-, and sets of letters")

    ten = "ten: expect soft on number\nif -1 is \"am\"\nif +1 begins m-"
    write_file("cy/rules.txt", "{heading}\nif +1 begins y-\n{ten}")
    expect run_command("check cy in")
      == refusal("cy/rules.txt:5: only a 'write' rule can use 'begins'")
  })
}
