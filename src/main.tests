// These tests run the real main on a simulated machine.
import server/scenarios { CommandResult, run_command, start_command, write_file }
import ./samples

const rules_file = """
  after-article: keep noun
    if -1 is article
  """

fn with_tool(scene: fn()) {
  files = [
    ("cy/alphabet.txt", samples.alphabet_file),
    ("cy/mutations.txt", samples.mutations_file),
    ("cy/words.txt", samples.words_file),
    ("cy/rules.txt", rules_file),
    ("in", "Mae’r cân\n  heno.\n"),
  ]
  scenarios.run(main, autostart: false, files: files.map(x => (x.0, x.1.bytes)), scene)
}

fn refusal(message: Str) -> CommandResult {
  CommandResult { exit_code: 2, stderr: "treiglo: {message}\n" }
}

test "readings lists every word" with scenarios {
  with_tool(() => {
    stdout = """
      in:1:1: Mae
        "mae" verb fixed
      in:1:4: ’r
        "'r" article
      in:1:7: cân
        "cân" noun fem
        not "cân" verb, by after-article (rules.txt:1)
      in:2:3: heno
        unknown

      """
    expect run_command("readings cy in") == CommandResult { stdout }
  })
}

test "standard input is read, and a byte-order mark takes no column" with scenarios {
  with_tool(() => {
    write_file("cy/mutations.txt", "\u{feff}" + samples.mutations_file.replace("\n", "\r\n"))
    expect run_command("readings cy", input: "\u{feff}gi")
      == CommandResult { stdout: "stdin:1:1: gi\n  \"ci\" noun masc soft\n" }
  })
}

test "input that can't be used is reported" with scenarios {
  with_tool(() => {
    expect run_command("readings cy x") == refusal(`"x": no such file or folder`)
    expect run_command("readings x in") == refusal(`"x/alphabet.txt": no such file or folder`)

    latin_1: List<u8> = ['c', 0xe2, 'n']
    write_file("old", latin_1)
    expect run_command("readings cy old") == refusal("old: save this as plain text in UTF-8")

    write_file("cy/rules.txt", "a: keep nuon")
    expect run_command("readings cy in")
      == refusal("cy/rules.txt:1: 'nuon' isn't a tag, a mutation or an earlier set")

    write_file("cy/words.txt", "\ncath")
    expect run_command("readings cy/ in")
      == refusal("cy/words.txt:2: 'cath' needs a tag, as in: cath noun")
  })
}

test "the command line is checked" with scenarios {
  with_tool(() => {
    expect run_command("--help").stdout.contains("usage")
    expect run_command("readings").exit_code == 2
  })
}

test "a reader that goes away ends the tool with 141" with scenarios {
  with_tool(() => {
    process = start_command("readings cy in")
    process.close_output()
    expect process.wait_for_exit(1m) == 141
  })
}
