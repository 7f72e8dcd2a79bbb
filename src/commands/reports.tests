// What the two commands print.
import server/scenarios { CommandResult, run_command }
import ../main { with_grammar }
import ./grammars { Files }

test "check prints each correction with the rules behind it" with scenarios {
  with_grammar(grammars.basic, () => {
    stdout = """
      in:1:7: cân -> gân
        Mae’r [cân] heno.
        feminine (rules.txt:3): A feminine noun softens after the article.
        cân is not "cân" verb, by after-article (rules.txt:1)

      """
    stderr = "1 suggestion in 4 words (1 unknown)\n"
    expect run_command("check cy in") == CommandResult { exit_code: 1, stdout, stderr }
  })
}

test "a rule that settled a neighbor is named too" with scenarios {
  with_grammar(grammars.basic, () => {
    expect run_command("check cy", input: "un dau y gân fach Du").stdout == """
      stdin:1:19: Du -> Ddu
        dau y gân fach [Du]
        adjective (rules.txt:7)
        gân is not "cân" verb soft, by after-article (rules.txt:1)

      """
  })
}

test "a suggestion changes nothing after the first letter" with scenarios {
  files = Files { ..grammars.basic, words: grammars.basic.words + "\nCDau noun fem" }
  with_grammar(files, () => {
    lines = run_command("check cy", input: "y CDau. y CHath").stdout.lines()
    expect lines.filter(line => line.starts_with("stdin:"))
      == ["stdin:1:3: CDau -> GDau", "stdin:1:11: CHath -> Gath"]
  })
}

test "a suggestion keeps the writer's capitals and accents, and a place needs its capital"
    with scenarios {
  files = Files {
    ..grammars.no_rules,
    rules: """
      after-i: expect soft on noun|place
        if -1 is prep
      """,
  }

  with_grammar(files, () => {
    input = "i\r\nPen-y-Bont. i pen-y-bont. I TŶ. i ty\u{302}. i\r\n\r\ncath\r\n"
    stdout = """
      stdin:2:1: Pen-y-Bont -> Ben-y-Bont
        i [Pen-y-Bont].
        after-i (rules.txt:1)
      stdin:2:29: TŶ -> DŶ
        I [TŶ].
        after-i (rules.txt:1)
      stdin:2:35: ty\u{302} -> dy\u{302}
        i [ty\u{302}].
        after-i (rules.txt:1)

      """
    stderr = "3 suggestions in 10 words (1 unknown)\n"
    expect run_command("check cy", input: input) == CommandResult { exit_code: 1, stdout, stderr }
  })
}

test "an article with no slips exits with 0" with scenarios {
  with_grammar(grammars.basic, () => {
    expect run_command("check cy", input: "Y llong, y chwaer, y cathod, y. Cath")
      == CommandResult { stderr: "0 suggestions in 8 words (1 unknown)\n" }
    expect run_command("check cy", input: "")
      == CommandResult { stderr: "0 suggestions in 0 words (0 unknown)\n" }
  })
}

test "readings lists every word" with scenarios {
  with_grammar(grammars.basic, () => {
    stdout = """
      in:1:1: Mae
        "mae" verb fixed
      in:1:4: ’r
        "'r" article
      in:1:7: cân
        "cân" noun fem
        not "cân" verb, by after-article (rules.txt:1)
      in:2:3: heno
        unknown

      """
    expect run_command("readings cy in") == CommandResult { stdout }
  })
}
