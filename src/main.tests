// Runs the real main on a simulated machine, and tests how it starts and fails. The folder
// commands/ has the other tests that do so, in a file for each subject.
import server/scenarios { CommandResult, run_command, start_command, write_file }
import ./commands/grammars { Files }

// Runs a scene on a machine that has this grammar in the folder cy, and a short article called in.
pub fn with_grammar(grammar: Files, scene: fn()) {
  files: List<(Str, Str)> = [
    ("cy/alphabet.txt", grammar.alphabet),
    ("cy/mutations.txt", grammar.mutations),
    ("cy/words.txt", grammar.words),
    ("cy/rules.txt", grammar.rules),
    ("in", "Mae’r cân\n  heno.\n"),
  ]
  scenarios.run(main, autostart: false, files: files.map(x => (x.0, x.1.bytes)), scene)
}

pub fn refusal(message: Str) -> CommandResult {
  CommandResult { exit_code: 2, stderr: "treiglo: {message}\n" }
}

test "input that can't be used is reported" with scenarios {
  with_grammar(grammars.basic, () => {
    expect run_command("check cy x") == refusal(`"x": no such file or folder`)
    expect run_command("check x in") == refusal(`"x/alphabet.txt": no such file or folder`)

    latin_1: List<u8> = ['c', 0xe2, 'n']
    write_file("old", latin_1)
    expect run_command("readings cy old") == refusal("old: save this as plain text in UTF-8")

    write_file("cy/rules.txt", "a: keep nuon")
    expect run_command("readings cy in")
      == refusal("cy/rules.txt:1: 'nuon' isn't a tag, a mutation or an earlier set")

    write_file("cy/words.txt", "\ncath")
    expect run_command("readings cy/ in")
      == refusal("cy/words.txt:2: 'cath' needs a tag, as in: cath noun")
  })
}

test "the command line is checked" with scenarios {
  with_grammar(grammars.basic, () => {
    expect run_command("--help").stdout.contains("usage")
    expect run_command("readings").exit_code == 2
  })
}

test "a reader that goes away ends the tool with 141" with scenarios {
  with_grammar(grammars.basic, () => {
    process = start_command("readings cy in")
    process.close_output()
    expect process.wait_for_exit(1m) == 141
  })
}
