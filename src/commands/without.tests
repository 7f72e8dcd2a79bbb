// The option --without.
import server/scenarios { CommandResult, run_command, write_file }
import ../main { refusal, with_grammar }
import ./grammars { Files }

test "--without uncovers a slip that a literary reading hid" with scenarios {
  with_grammar(grammars.literary, () => {
    expect run_command("check cy", input: "dwy cân. cân mawr. a afal.\n")
      == CommandResult { stderr: "0 suggestions in 6 words (0 unknown)\n" }

    stdout = """
      stdin:1:5: cân -> gân
        dwy [cân].
        after-two (rules.txt:7): "Dwy" takes the soft mutation.
        cân is not "cân" verb literary, by --without literary

      """
    stderr = "1 suggestion in 4 words (0 unknown)\n"
    expect run_command("check --without literary cy", input: "dwy cân. dwy gân.\n")
      == CommandResult { exit_code: 1, stdout, stderr }
  })
}

test "--without acts in every article, and on neighbors too" with scenarios {
  with_grammar(grammars.literary, () => {
    write_file("one.txt", "cân glas.\n")
    write_file("two.txt", "a afal.\n")
    stdout = """
      one.txt:1:5: glas -> las
        cân [glas].
        feminine-adjective (rules.txt:10)
        glas is not "glas" verb literary, by --without literary
        glas is not "glas" noun masc, by after-noun (rules.txt:3)
        cân is not "cân" verb literary, by --without literary
      two.txt:1:1: a -> ac
        [a] afal.
        and-vowel (rules.txt:12)
        a is not "a" particle literary fixed, by --without literary

      """
    stderr = "2 suggestions in 4 words (0 unknown)\n"
    expect run_command("check --without literary cy one.txt two.txt")
      == CommandResult { exit_code: 1, stdout, stderr }
  })
}

test "readings shows what --without removed before what a rule did" with scenarios {
  with_grammar(grammars.literary, () => {
    stdout = """
      stdin:1:1: y
        "y" article fixed
      stdin:1:3: tâl
        "tâl" noun masc
        not "tâl" verb literary, by --without literary
        not "tâl" noun rare literary, by --without literary
        not "tâl" adj rare, by after-article (rules.txt:1)
      stdin:1:7: xyz
        unknown

      """
    expect run_command("readings --without literary cy", input: "y tâl xyz.\n")
      == CommandResult { stdout }
  })
}

test "repeating a --without changes nothing" with scenarios {
  with_grammar(grammars.literary, () => {
    stdout = """
      stdin:1:1: tâl
        "tâl" noun masc
        not "tâl" noun rare literary, by --without rare
        not "tâl" adj rare, by --without rare
        not "tâl" verb literary, by --without literary

      """
    options = "--without rare --without literary" + each("", " --without rare")
    expect run_command("readings {options} cy", input: "tâl\n") == CommandResult { stdout }
  })
}

test "each --without acts in the order given" with scenarios {
  with_grammar(grammars.literary, () => {
    stdout = """
      stdin:1:1: tâl
        "tâl" noun masc
        not "tâl" verb literary, by --without literary
        not "tâl" noun rare literary, by --without literary
        not "tâl" adj rare, by --without rare
      stdin:1:6: a
        "a" conj fixed
        not "a" particle literary fixed, by --without literary
      stdin:1:8: cân
        "cân" noun fem
        not "cân" verb literary, by --without literary

      """
    expect run_command("readings --without literary --without rare cy", input: "tâl. a cân\n")
      == CommandResult { stdout }
  })
}

test "a word that's only literary is still known, corrected and looked at" with scenarios {
  files = Files { ..grammars.literary, words: grammars.literary.words + "\nbun noun fem literary" }
  with_grammar(files, () => {
    stdout = """
      stdin:1:5: bun -> fun
        dwy [bun] mawr
        after-two (rules.txt:7): "Dwy" takes the soft mutation.
      stdin:1:9: mawr -> fawr
        dwy bun [mawr]
        feminine-adjective (rules.txt:10)

      """
    stderr = "2 suggestions in 3 words (0 unknown)\n"
    expect run_command("check --without literary cy", input: "dwy bun mawr")
      == CommandResult { exit_code: 1, stdout, stderr }
  })
}

test "a word that two options would empty keeps the reading with the later tag" with scenarios {
  files = Files {
    ..grammars.no_rules,
    words: """
      i prep fixed
      bun noun fem literary
      tâl noun masc rare
      tâl verb literary
      """,
    rules: """
      after-i: expect soft on noun
        if -1 is prep
      """,
  }

  with_grammar(files, () => {
    input = "i bun. i tâl.\n"
    stdout = """
      stdin:1:3: bun -> fun
        i [bun].
        after-i (rules.txt:1)
      stdin:1:10: tâl -> dâl
        i [tâl].
        after-i (rules.txt:1)
        tâl is not "tâl" verb literary, by --without literary

      """
    stderr = "2 suggestions in 4 words (0 unknown)\n"
    expect run_command("check --without literary --without rare cy", input: input)
      == CommandResult { exit_code: 1, stdout, stderr }
  })
}

test "--without refuses a tag that's on no line of the word list" with scenarios {
  with_grammar(grammars.literary, () => {
    tag = each("Rare", "punctuation", "soft", "rare|verb")
    command = "{each("check", "readings")} --without literary --without {tag} cy"
    expect run_command(command, input: each("dwy cân\n", ""))
      == refusal("--without: no line of the word list has the tag '{tag}'")
  })
}

test "a rule may always name a built-in tag, but --without only if it's listed" with scenarios {
  with_grammar(grammars.basic, () => {
    tag = each("fixed", "punctuation")
    write_file("cy/rules.txt", "a: discard {tag}")
    write_file("cy/words.txt", "ci noun")
    expect run_command("check cy in").exit_code == 0
    expect run_command("check --without {tag} cy in")
      == refusal("--without: no line of the word list has the tag '{tag}'")

    write_file("cy/words.txt", "ci noun {tag}")
    expect run_command("check --without {tag} cy in").exit_code == 0
  })
}

test "the help describes --without" with scenarios {
  with_grammar(grammars.basic, () => {
    help = run_command(each("--help", "check --help", "readings --help"))
    expect help.stdout.contains("--without TAG")
  })
}
