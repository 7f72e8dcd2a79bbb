// Where an article, a sentence and an address begin and end.
import server/scenarios { CommandResult, run_command, write_file }
import ../main { with_grammar }
import ./grammars { Files }
import ./welsh { expect_in_welsh }

test "each article is checked by itself" with scenarios {
  with_grammar(grammars.basic, () => {
    write_file("a", "y cath, y")
    write_file("b", "cath")
    result = run_command("check cy a b")
    expect result.stdout
      == "a:1:3: cath -> gath\n  y [cath], y\n"
        + "  feminine (rules.txt:3): A feminine noun softens after the article.\n"
    expect (result.exit_code, result.stderr) == (1, "1 suggestion in 4 words (0 unknown)\n")
  })
}

test "standard input is read, and a byte-order mark takes no column" with scenarios {
  files = Files {
    ..grammars.basic,
    mutations: "\u{feff}" + grammars.basic.mutations.replace("\n", "\r\n"),
  }

  with_grammar(files, () => {
    expect run_command("readings cy", input: "\u{feff}gi")
      == CommandResult { stdout: "stdin:1:1: gi\n  \"ci\" noun masc soft\n" }
  })
}

test "no rule looks from a headline into its story, however the lines end" with scenarios {
  expect_in_welsh("Croeso i{each("\r\r", "\u{2028}\u{2028}", "\u{2029}")}Caerdydd yn ennill", "")
}

test "no part of an address is corrected, or taken for a neighbor" with scenarios {
  expect_in_welsh("Anfonwch at {each("mam+clwb@post.cymru", "mam_@post.cymru")}", "")
  expect_in_welsh("Mae https://papur.cymru/?iaith=y cath", "")
}
