import unicode
import ./drawn
import ./samples
import ./tokens

// Under these rules, the sample gets every kind of line that a report has.
const sample = "bach cân, mae'r ga\u{ad}\nrdd x-\n> y. "

const rules_file = """
  a: keep noun
  b: expect soft on noun
  c: write "du" for "bach"
    if +1 begins g-
  """

fn both_reports(grammar: Grammar, article: Str) -> Text {
  var output = "", totals = Totals {}
  tokens.each_sentence(article, written => {
    sentence = grammar.analyze(written)
    output += suggestions("in", sentence, grammar, edit totals)
    output += readings("in", sentence, grammar.rules)
  })

  output
}

fn is_harmful(char: Char) -> Bool {
  unicode.category(char) == :control or drawn.is_direction_mark(char)
}

test "no control character or direction mark gets into a report, from any place in an article" {
  grammar = samples.grammar_of(rules_file)
  for code in 0..=0x10ffff {
    char = Char.of(u32(code)) else continue
    if not is_harmful(char) { continue }
    for (at, _) in unicode.char_indices(sample) {
      output = both_reports(grammar, "{sample[..at]}{char}{sample[at..]}")
      expect not output.replace("\n", "").chars.any(is_harmful)
      expect output.lines().all(line => line.starts_with("in:") or line.starts_with("  "))
    }
  }
}

test "of the invisible characters, only direction marks are left out" {
  grammar = samples.grammar_of(rules_file)
  for hidden in drawn.invisibles + ["\u{200d}", "\u{2065}", "\u{206a}"] {
    lines = both_reports(grammar, "ca{hidden}{drawn.direction_marks}th").lines()
    expect lines[..2] == ["in:1:1: ca{hidden}th -> ga{hidden}th", "  [ca{hidden}th]"]
    expect lines[3] == "in:1:1: ca{hidden}th"
  }
}
