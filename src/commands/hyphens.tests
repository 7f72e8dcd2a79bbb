// Words and addresses that are wrapped or broken at a hyphen that ends a line.
import server/scenarios { CommandResult, run_command, write_file }
import ../main { with_grammar }
import ./grammars { Files }
import ./welsh { expect_in_welsh }

test "the end of a wrapped word isn't taken for a word" with scenarios {
  // "Gwely" (bed) doesn't end in the article, nor "rhoddi" (to give) in a preposition.
  line_break = each("-\n", "\u{ad}\n", "- \r\n  ")
  expect_in_welsh("Dyma wel{line_break}y mam. Mae'n rhodd{line_break}i Cymru ar y map.", "")
}

test "a reason is given once, even if one of its words is wrapped" with scenarios {
  files = Files { ..grammars.basic, rules: "a: keep adj\nb: expect soft on adj\nif -1 is adj" }
  with_grammar(files, () => {
    expect run_command("check cy", input: "glas gl\u{ad}\nas").stdout.count("as is not") == 1
  })
}

test "no part of a link that wraps at a hyphen is corrected" with scenarios {
  with_grammar(grammars.pasted, () => {
    link = "https://papur.cymru/stori-\nnewydd"
    stdout = """
      stdin:2:19: cath -> gath
        https://papur.cymru/stori-newydd?tud=a yn y [cath].
        feminine-noun (rules.txt:1)

      """
    stderr = "1 suggestion in 6 words (2 unknown)\n"
    expect run_command("check cy", input: "{link}?tud=a yn y cath.\n{link}#tref da.\n")
      == CommandResult { exit_code: 1, stdout, stderr }
  })
}

test "an address is one word, whichever of its lines has the @" with scenarios {
  with_grammar(grammars.pasted, () => {
    stdout = """
      stdin:1:1: i
        "i" prep fixed
      stdin:1:3: tref+post-y-papur@bro.cymru
        unknown
      stdin:3:17: yn
        "yn" prep fixed

      """
    expect run_command("readings cy", input: "i tref+post-\n  y-\npapur@bro.cymru yn\n")
      == CommandResult { stdout }
  })
}

test "lines are joined at a hyphen even if a mark starts the next one" with scenarios {
  files = Files {
    ..grammars.no_rules,
    rules: """
      feminine: expect soft on noun fem
        if -1 is article
      and-vowel: write "ac" for "a"
        if +1 begins i-
      """,
  }

  with_grammar(files, () => {
    input = "papur.cymru/stori-\n?tud=a i hi. Mae\u{ad}\n'r cath\n"
    stdout = """
      stdin:3:4: cath -> gath
        Mae\u{ad}'r [cath]
        feminine (rules.txt:1)

      """
    stderr = "1 suggestion in 6 words (1 unknown)\n"
    expect run_command("check cy", input: input) == CommandResult { exit_code: 1, stdout, stderr }
  })
}

test "half a word isn't corrected after a mark or a blank line" with scenarios {
  with_grammar(grammars.pasted, () => {
    write_file("one.txt", "> y Rhondd-\n> a i Fangor.\ny Rhondd-\n\na i'r cath. Rhondd-\n")
    write_file("two.txt", "a i\n")
    stdout = """
      one.txt:5:7: cath -> gath
        a i'r [cath].
        feminine-noun (rules.txt:1)
      two.txt:1:1: a -> ac
        [a] i
        and-vowel (rules.txt:7)

      """
    stderr = "2 suggestions in 14 words (6 unknown)\n"
    expect run_command("check cy one.txt two.txt") == CommandResult { exit_code: 1, stdout, stderr }
  })
}

test "a second half is shown as unknown, and isn't split at an ending" with scenarios {
  with_grammar(grammars.pasted, () => {
    stdout = """
      stdin:1:1: Rhondd-
        unknown
      stdin:2:3: a'r
        unknown
      stdin:2:7: dref
        "tref" noun fem soft

      """
    expect run_command("readings cy", input: "Rhondd\u{ad}\n> a'r dref\n")
      == CommandResult { stdout }
  })
}
