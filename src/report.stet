// What the commands print.
import printf
import ./rules { Rule }
import ./words { Removal, Word }

// Lists each word of a sentence with the readings that it kept and the ones that it lost.
pub fn readings(file: Str, sentence: [Word], all_rules: [Rule]) -> Text {
  var output = ""
  for word in sentence {
    if word.token.kind == :mark { continue }
    add_line(edit output, "{place(file, word)}: {word.token.text}")
    if word.is_unknown() { add_line(edit output, "  unknown") }
    for reading in word.readings { add_line(edit output, "  {reading.describe()}") }
    for removal in word.removed {
      add_line(edit output, "  {describe_removal(removal, all_rules)}")
    }
  }

  output
}

fn describe_removal(removal: Removal, all_rules: [Rule]) -> Text {
  "not {removal.reading.describe()}, by {cite(all_rules[removal.rule_index])}"
}

fn cite(rule: Rule) -> Text {
  source = "{rule.name} (rules.txt:{rule.line})"
  if rule.reason.is_empty() { source } else { "{source}: {rule.reason.join(" ")}" }
}

fn place(file: Str, word: Word) -> Text { "{file}:{word.token.line}:{word.token.column}" }

// Articles come from anyone, so they mustn't be able to send commands to the terminal.
fn add_line(edit output: Text, line: Str) { output.add(printf.replace_control_chars(line) + "\n") }
