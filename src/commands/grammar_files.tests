// The ways in which editors may type a grammar's lines, comments, letters and names.
import server/scenarios { CommandResult, run_command }
import ../main { refusal, with_grammar }
import ./grammars { Files }

test "a grammar that's saved with CR line endings keeps its rules" with scenarios {
  files = Files {
    ..grammars.basic,
    rules: "# Our rules\r" + grammars.basic.rules.replace("\n", "\r"),
  }

  with_grammar(files, () => {
    expect run_command("check cy in").stderr == "1 suggestion in 4 words (1 unknown)\n"
  })
}

test "# starts a comment straight after a word, in all four files" with scenarios {
  files = Files {
    alphabet: "{grammars.basic.alphabet}#the letters\n",
    mutations: "letter soft# one column\nd dd#as in ddesg\n",
    words: "y article fixed\ndesg noun fem# desk\n",
    rules: """
      feminine-noun: expect soft on noun fem#singular
        if -1 is article#y
        because See this.# private remark
      """,
  }

  with_grammar(files, () => {
    stdout = """
      stdin:1:3: desg -> ddesg
        y [desg]
        feminine-noun (rules.txt:1): See this.

      """
    stderr = "1 suggestion in 2 words (0 unknown)\n"
    expect run_command("check cy", input: "y desg\n")
      == CommandResult { exit_code: 1, stdout, stderr }
  })
}

test "the grammar's files may type a letter in any way" with scenarios {
  typed = each("ŵ", "Ŵ", "w\u{302}")
  files = Files {
    alphabet: "h y {typed}",
    mutations: "letter h\n{typed} h{typed}",
    words: "w\u{302}y noun",
    rules: "a: expect h on {typed}- \"{typed}y\"",
  }

  with_grammar(files, () => {
    stdout = """
      stdin:1:1: ŵy -> hŵy
        [ŵy] Ŵy
        a (rules.txt:1)
      stdin:1:4: Ŵy -> Hŵy
        ŵy [Ŵy]
        a (rules.txt:1)

      """
    stderr = "2 suggestions in 2 words (0 unknown)\n"
    expect run_command("check cy", input: "ŵy Ŵy") == CommandResult { exit_code: 1, stdout, stderr }
  })
}

// A grammar with these names for the tag of the verb "cân" and for its one rule.
fn grammar_naming(tag: Str, rule: Str) -> Files {
  Files {
    ..grammars.basic,
    words: "dwy number\ncân noun fem\ncân verb {tag}\n",
    rules: "{rule}: expect soft on noun\n  if -1 is number\n",
  }
}

test "a name's accent may be a separate character, and is printed joined" with scenarios {
  files = grammar_naming(each("lle\u{302}n", "llên"), each("ar-o\u{302}l-dwy", "ar-ôl-dwy"))
  with_grammar(files, () => {
    stdout = """
      stdin:1:5: cân -> gân
        dwy [cân]
        ar-ôl-dwy (rules.txt:1)
        cân is not "cân" verb llên, by --without llên

      """
    stderr = "1 suggestion in 2 words (0 unknown)\n"
    option = "--without {each("llên", "lle\u{302}n")}"
    expect run_command("check {option} cy", input: "dwy cân\n")
      == CommandResult { exit_code: 1, stdout, stderr }
    expect run_command("readings {option} cy", input: "cân\n").stdout.lines()
      == ["stdin:1:1: cân", `  "cân" noun fem`, `  not "cân" verb llên, by --without llên`]
  })
}

test "a name with other capitals or without its accent is another name" with scenarios {
  with_grammar(grammar_naming("lle\u{302}n", "a"), () => {
    tag = each("llen", "Llên", "llÊn", "llén")
    expect run_command("check --without {tag} cy in")
      == refusal("--without: no line of the word list has the tag '{tag}'")
  })
}

test "two rules can't have names that differ only in how they were typed" with scenarios {
  files = Files {
    ..grammars.basic,
    rules: "ar-ôl-dwy: keep noun\nar-o\u{302}l-dwy: expect soft on noun\n",
  }

  with_grammar(files, () => {
    expect run_command("check cy in")
      == refusal("cy/rules.txt:2: the rule on line 1 is already called 'ar-ôl-dwy'")
  })
}
