// Invisible characters, direction marks and control characters.
import server/scenarios { CommandResult, run_command, write_file }
import ../main { with_grammar }
import ./grammars
import ./welsh { expect_in_welsh }

test "invisible characters don't make two words of one" with scenarios {
  word = each("cath\u{ad}\u{200b}od", "cath-\u{ad}fach", "cath-\u{200b}\nod", "cath\u{ad}-\nod")
  expect_in_welsh("i'r {word}", "")
  expect_in_welsh("Mae\u{ad}'r cân", "cân -> gân")
}

test "an invisible character doesn't hide a space from the excerpt" with scenarios {
  with_grammar(grammars.basic, () => {
    expect run_command("check cy", input: "y \u{200b}cath").stdout.lines()[1] == "  y [cath]"
  })
}

test "a report leaves out direction marks, but its columns count them" with scenarios {
  with_grammar(grammars.pasted, () => {
    stdout = """
      stdin:1:1: yn -> yng
        [yn] Caerdydd.
        in-ng (rules.txt:9)
        with Caerdydd -> Nghaerdydd
      stdin:1:5: Caerdydd -> Nghaerdydd
        yn [Caerdydd].
        after-in (rules.txt:5)
      stdin:1:18: cath -> gath
        y [cath]
        feminine-noun (rules.txt:1)

      """
    stderr = "3 suggestions in 4 words (0 unknown)\n"
    expect run_command("check cy", input: "y\u{202c}n Caer\u{200e}dydd. y ca\u{2066}th\n")
      == CommandResult { exit_code: 1, stdout, stderr }
  })
}

test "a direction mark in a file's name isn't left out, but replaced" with scenarios {
  with_grammar(grammars.basic, () => {
    write_file("a\u{202e}c", "y cath")
    expect run_command("{each("check", "readings")} cy a\u{202e}c").stdout
      .starts_with("a\u{fffd}c:1:")
  })
}

test "an article's control characters don't reach the terminal" with scenarios {
  with_grammar(grammars.basic, () => {
    expect run_command("check cy", input: "y cath \u{1b}c").stdout.lines()[1]
      == "  y [cath] \u{fffd}c"
  })
}

test "nor do those in its name" with scenarios {
  with_grammar(grammars.basic, () => {
    write_file("a\u{1b}c", "y cath")
    expect run_command("{each("check", "readings")} cy a\u{1b}c").stdout
      .starts_with("a\u{fffd}c:1:")
  })
}
