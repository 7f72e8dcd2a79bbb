// These tests run the real main on a simulated machine.
import server/scenarios { CommandResult, run_command, start_command, write_file }
import ./samples

const rules_file = """
  after-article: keep noun
    if -1 is article
  feminine: expect soft on noun fem not ll-
    if -1 is article
    because A feminine noun softens
    because after the article.
  adjective: expect soft on adj
    if -1 is noun fem skipping adj
  """

fn with_tool(scene: fn()) {
  files = [
    ("cy/alphabet.txt", samples.alphabet_file),
    ("cy/mutations.txt", samples.mutations_file),
    ("cy/words.txt", samples.words_file),
    ("cy/rules.txt", rules_file),
    ("in", "Mae’r cân\n  heno.\n"),
  ]
  scenarios.run(main, autostart: false, files: files.map(x => (x.0, x.1.bytes)), scene)
}

fn refusal(message: Str) -> CommandResult {
  CommandResult { exit_code: 2, stderr: "treiglo: {message}\n" }
}

test "check prints each correction with the rules behind it" with scenarios {
  with_tool(() => {
    stdout = """
      in:1:7: cân -> gân
        Mae’r [cân] heno.
        feminine (rules.txt:3): A feminine noun softens after the article.
        cân is not "cân" verb, by after-article (rules.txt:1)

      """
    stderr = "1 suggestion in 4 words (1 unknown)\n"
    expect run_command("check cy in") == CommandResult { exit_code: 1, stdout, stderr }
  })
}

test "a rule that settled a neighbor is named too" with scenarios {
  with_tool(() => {
    expect run_command("check cy", input: "un dau y gân fach Du").stdout == """
      stdin:1:19: Du -> Ddu
        dau y gân fach [Du]
        adjective (rules.txt:7)
        gân is not "cân" verb soft, by after-article (rules.txt:1)

      """
  })
}

test "a reason is given once, even if one of its words is broken" with scenarios {
  with_tool(() => {
    write_file("cy/rules.txt", "a: keep adj\nb: expect soft on adj\nif -1 is adj")
    expect run_command("check cy", input: "glas gl\u{ad}\nas").stdout.count("as is not") == 1
  })
}

test "a suggestion changes nothing after the first letter" with scenarios {
  with_tool(() => {
    write_file("cy/words.txt", samples.words_file + "\nCDau noun fem")
    lines = run_command("check cy", input: "y CDau. y CHath").stdout.lines()
    expect lines.filter(line => line.starts_with("stdin:"))
      == ["stdin:1:3: CDau -> GDau", "stdin:1:11: CHath -> Gath"]
  })
}

test "an article with no slips exits with 0" with scenarios {
  with_tool(() => {
    expect run_command("check cy", input: "Y llong, y chwaer, y cathod, y. Cath")
      == CommandResult { stderr: "0 suggestions in 8 words (1 unknown)\n" }
    expect run_command("check cy", input: "")
      == CommandResult { stderr: "0 suggestions in 0 words (0 unknown)\n" }
  })
}

test "each article is checked by itself" with scenarios {
  with_tool(() => {
    write_file("a", "y cath, y")
    write_file("b", "cath")
    result = run_command("check cy a b")
    expect result.stdout
      == "a:1:3: cath -> gath\n  y [cath], y\n"
        + "  feminine (rules.txt:3): A feminine noun softens after the article.\n"
    expect (result.exit_code, result.stderr) == (1, "1 suggestion in 4 words (0 unknown)\n")
  })
}

test "an invisible character doesn't hide a space from the excerpt" with scenarios {
  with_tool(() => {
    expect run_command("check cy", input: "y \u{200b}cath").stdout.lines()[1] == "  y [cath]"
  })
}

test "an article's control characters don't reach the terminal" with scenarios {
  with_tool(() => {
    expect run_command("check cy", input: "y cath \u{1b}c").stdout.lines()[1]
      == "  y [cath] \u{fffd}c"
  })
}

test "nor do those in its name" with scenarios {
  with_tool(() => {
    write_file("a\u{1b}c", "y cath")
    expect run_command("{each("check", "readings")} cy a\u{1b}c").stdout
      .starts_with("a\u{fffd}c:1:")
  })
}

test "the grammar's files may type a letter in any way" with scenarios {
  with_tool(() => {
    typed = each("ŵ", "Ŵ", "w\u{302}")
    write_file("cy/alphabet.txt", "h y {typed}")
    write_file("cy/mutations.txt", "letter h\n{typed} h{typed}")
    write_file("cy/words.txt", "w\u{302}y noun")
    write_file("cy/rules.txt", "a: expect h on {typed}- \"{typed}y\"")
    stdout = """
      stdin:1:1: ŵy -> hŵy
        [ŵy] Ŵy
        a (rules.txt:1)
      stdin:1:4: Ŵy -> Hŵy
        ŵy [Ŵy]
        a (rules.txt:1)

      """
    stderr = "2 suggestions in 2 words (0 unknown)\n"
    expect run_command("check cy", input: "ŵy Ŵy") == CommandResult { exit_code: 1, stdout, stderr }
  })
}

test "readings lists every word" with scenarios {
  with_tool(() => {
    stdout = """
      in:1:1: Mae
        "mae" verb fixed
      in:1:4: ’r
        "'r" article
      in:1:7: cân
        "cân" noun fem
        not "cân" verb, by after-article (rules.txt:1)
      in:2:3: heno
        unknown

      """
    expect run_command("readings cy in") == CommandResult { stdout }
  })
}

test "standard input is read, and a byte-order mark takes no column" with scenarios {
  with_tool(() => {
    write_file("cy/mutations.txt", "\u{feff}" + samples.mutations_file.replace("\n", "\r\n"))
    expect run_command("readings cy", input: "\u{feff}gi")
      == CommandResult { stdout: "stdin:1:1: gi\n  \"ci\" noun masc soft\n" }
  })
}

test "a grammar that's saved with CR line endings keeps its rules" with scenarios {
  with_tool(() => {
    write_file("cy/rules.txt", "# Our rules\r" + rules_file.replace("\n", "\r"))
    expect run_command("check cy in").stderr == "1 suggestion in 4 words (1 unknown)\n"
  })
}

test "input that can't be used is reported" with scenarios {
  with_tool(() => {
    expect run_command("check cy x") == refusal(`"x": no such file or folder`)
    expect run_command("check x in") == refusal(`"x/alphabet.txt": no such file or folder`)

    latin_1: List<u8> = ['c', 0xe2, 'n']
    write_file("old", latin_1)
    expect run_command("readings cy old") == refusal("old: save this as plain text in UTF-8")

    write_file("cy/rules.txt", "a: keep nuon")
    expect run_command("readings cy in")
      == refusal("cy/rules.txt:1: 'nuon' isn't a tag, a mutation or an earlier set")

    write_file("cy/words.txt", "\ncath")
    expect run_command("readings cy/ in")
      == refusal("cy/words.txt:2: 'cath' needs a tag, as in: cath noun")
  })
}

test "the command line is checked" with scenarios {
  with_tool(() => {
    expect run_command("--help").stdout.contains("usage")
    expect run_command("readings").exit_code == 2
  })
}

test "a reader that goes away ends the tool with 141" with scenarios {
  with_tool(() => {
    process = start_command("readings cy in")
    process.close_output()
    expect process.wait_for_exit(1m) == 141
  })
}

const welsh = embed "../welsh/"

// What the grammar that comes with the tool suggests for a text, without the explanations.
fn expect_in_welsh(text: Str, expected: Str) {
  with_tool(() => {
    for (name, contents) in welsh { write_file("cy/{name}", contents) }
    result = run_command("check cy", input: text)
    headings = result.stdout.lines().filter(line => line.starts_with("stdin:"))
    expect headings.filter_map(line => line.cut(' ').1).join(", ") == expected
    expect result.exit_code == if expected.is_empty() { 0 } else { 1 }
  })
}

table Slip    | text: Str       | wrong: Str | right: Str {
  feminine    | "mae'r _"       | "cân"      | "gân"
  dropped_g   | "yr _"          | "gardd"    | "ardd"
  ll_resists  | "y _"           | "long"     | "llong"
  masculine   | "y _"           | "gi"       | "ci"
  adjective   | "y gath fawr _" | "du"       | "ddu"
  preposition | "mynd i _"      | "cysgu"    | "gysgu"
  in_place    | "yng _"         | "Gaerdydd" | "Nghaerdydd"
  predicate   | "mae'n _"       | "da"       | "dda"
  my          | "fy _"          | "brawd"    | "mrawd"
  his         | "ei _ newydd e" | "rhaglen"  | "raglen"
  her         | "ei _ hi"       | "car"      | "char"
  her_vowel   | "ei _ hi"       | "afal"     | "hafal"
  our         | "ein _"         | "Ysgol"    | "Hysgol"
  conjunction | "te a _"        | "coffi"    | "choffi"
  two         | "dwy _"         | "merch"    | "ferch"
}

test "the Welsh grammar corrects common slips, and accepts its own corrections" with scenarios {
  slip = each(Slip.all)
  expect_in_welsh(
    "{slip.text.replace("_", slip.wrong)}. {slip.text.replace("_", slip.right)}.",
    "{slip.wrong} -> {slip.right}",
  )
}

test "the Welsh grammar leaves good Welsh alone" with scenarios {
  expect_in_welsh(
    "Croeso i chi. Gwn y cân hi. Mae'r gêm yn braf. Roedd y neuadd yn llawn. Gan Dewi. "
      + "Dy chwaer. Yn y de. Ar y dde. Gwelodd ei fam hi. Mae'n byw ym Mangor. Y cathod du.",
    "",
  )
}

test "the Welsh grammar doesn't guess" with scenarios {
  // These could be "llaw" (hand) or "glaw" (rain), and his cat or hers.
  expect_in_welsh("Y law. Ei cath.", "")
}

test "no rule looks from a headline into its story, however the lines end" with scenarios {
  expect_in_welsh("Croeso i{each("\r\r", "\u{2028}\u{2028}", "\u{2029}")}Caerdydd yn ennill", "")
}

test "the second half of a broken word isn't taken for a word" with scenarios {
  // "Gwely" (bed) doesn't end in the article, nor "rhoddi" (to give) in a preposition.
  line_break = each("-\n", "\u{ad}\n", "- \r\n  ")
  expect_in_welsh("Dyma wel{line_break}y mam. Mae'n rhodd{line_break}i Cymru ar y map.", "")
}

test "invisible characters don't cut a word in two" with scenarios {
  word = each("cath\u{ad}\u{200b}od", "cath-\u{ad}fach", "cath-\u{200b}\nod", "cath\u{ad}-\nod")
  expect_in_welsh("i'r {word}", "")
  expect_in_welsh("Mae\u{ad}'r cân", "cân -> gân")
}

test "no part of an address is corrected, or taken for a neighbor" with scenarios {
  expect_in_welsh("Anfonwch at {each("mam+clwb@post.cymru", "mam_@post.cymru")}", "")
  expect_in_welsh("Mae https://papur.cymru/?iaith=y cath", "")
}
