// The `keep`, `discard` and `expect` rules, and their conditions.
import server/scenarios { CommandResult, run_command }
import ../main { refusal, with_grammar }
import ./grammars { Files }

test "'skipping' looks past adjectives, but not past a mark or a word that's in doubt"
    with scenarios {
  files = Files {
    ..grammars.no_rules,
    rules: """
      adjective: expect soft on adj
        if -1 is noun fem skipping adj
      """,
  }

  with_grammar(files, () => {
    input = "cath mawr du. cath las du. cath xyz du. cath, du. ci mawr du.\n"
    stdout = """
      stdin:1:6: mawr -> fawr
        cath [mawr] du.
        adjective (rules.txt:1)
      stdin:1:11: du -> ddu
        cath mawr [du].
        adjective (rules.txt:1)

      """
    stderr = "2 suggestions in 14 words (1 unknown)\n"
    expect run_command("check cy", input: input) == CommandResult { exit_code: 1, stdout, stderr }
  })
}

test "the rules run again until none can remove a reading, and leave the last" with scenarios {
  files = Files {
    ..grammars.no_rules,
    rules: """
      before-noun: keep noun
        if +1 is noun
      last-word: discard noun
        if -1 may be noun
        if +1 cannot be noun
      """,
  }

  with_grammar(files, () => {
    input = "cân cân ci\n"
    stdout = """
      stdin:1:1: cân
        "cân" noun fem
        not "cân" verb, by before-noun (rules.txt:1)
      stdin:1:5: cân
        "cân" noun fem
        not "cân" verb, by before-noun (rules.txt:1)
      stdin:1:9: ci
        "ci" noun masc

      """
    expect run_command("readings cy", input: input) == CommandResult { stdout }
  })
}

test "a mutation goes by the whole first letter, and spares a fixed word" with scenarios {
  files = Files {
    ..grammars.no_rules,
    rules: """
      feminine: expect soft on noun fem not ll-
        if -1 is article
      resists: expect radical on noun ll-
        if -1 is article
      """,
  }

  with_grammar(files, () => {
    input = "y chwaer. y gêm. y llong. y long. i'r gardd. y chath.\n"
    stdout = """
      stdin:1:29: long -> llong
        y [long].
        resists (rules.txt:3)
      stdin:1:39: gardd -> ardd
        i'r [gardd].
        feminine (rules.txt:1)
      stdin:1:48: chath -> gath
        y [chath].
        feminine (rules.txt:1)

      """
    stderr = "3 suggestions in 13 words (0 unknown)\n"
    expect run_command("check cy", input: input) == CommandResult { exit_code: 1, stdout, stderr }
  })
}

test "nothing is suggested while a neighbor is in doubt, or where two rules disagree"
    with scenarios {
  files = Files {
    ..grammars.no_rules,
    rules: """
      echo: keep her
        if +2 is "hi"
      after-his: expect soft on noun
        if -1 is his
      after-her: expect aspirate on noun
        if -1 is her
      after-my: expect nasal on noun
        if -1 is my
      clash: expect soft on masc
        if -1 is my
      """,
  }

  with_grammar(files, () => {
    input = "ei cath. ei cân hi. fy ci. ei cath hi.\n"
    stdout = """
      stdin:1:31: cath -> chath
        ei [cath] hi.
        after-her (rules.txt:5)
        ei is not "ei" his fixed, by echo (rules.txt:1)

      """
    stderr = "1 suggestion in 10 words (0 unknown)\n"
    expect run_command("check cy", input: input) == CommandResult { exit_code: 1, stdout, stderr }
  })
}

test "an expect rule with 'may be' is refused" with scenarios {
  files = Files {
    ..grammars.no_rules,
    rules: """
      after-his: expect soft on noun
        if -1 may be his
      """,
  }

  with_grammar(files, () => {
    input = "ei cath\n"
    expect run_command("check cy", input: input)
      == refusal("cy/rules.txt:2: a correction can't rest on 'may be'; use 'is' or 'cannot be'")
  })
}
