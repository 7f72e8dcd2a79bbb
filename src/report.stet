// What the commands print.
import printf
import ./words { Word }

// Lists each word of a sentence with its readings.
pub fn readings(file: Str, sentence: [Word]) -> Text {
  var output = ""
  for word in sentence {
    if word.token.kind == :mark { continue }
    add_line(edit output, "{place(file, word)}: {word.token.text}")
    if word.is_unknown() { add_line(edit output, "  unknown") }
    for reading in word.readings { add_line(edit output, "  {reading.describe()}") }
  }

  output
}

fn place(file: Str, word: Word) -> Text { "{file}:{word.token.line}:{word.token.column}" }

// Articles come from anyone, so they mustn't be able to send commands to the terminal.
fn add_line(edit output: Text, line: Str) { output.add(printf.replace_control_chars(line) + "\n") }
