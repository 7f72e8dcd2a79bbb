// What the editors' files have in common: lines of fields, comments, and mistakes to report.
import unicode
import ./characters
import ./line_endings
import ./normalize

// Something that an editor has to mend in one of the files.
pub data Mistake { line: Int, message: Text }

// A line that isn't blank or just a comment.
pub data Line { number: Int, fields: List<Str> } where fields.size > 0

pub fn Line.mistake(self, message: Str) -> Mistake { Mistake { line: @number, message } }

// Reads the name of a tag, a mutation, a set or a rule, and refuses one that a rule could misread.
pub fn Line.name(self, field: Str) -> Text {
  claim if succeeds { result == normalize.name(field) }

  if field is "not" | "skipping" {
    fail @mistake("'{field}' is a keyword, so it can't be a name")
  }

  name = normalize.name(field)
  if not name.split('-').all(is_alphanumeric) {
    fail @mistake("'{field}' can't be a name; use letters and digits, joined by hyphens")
  }

  name
}

// An accent still follows its letter if no single character has both.
fn is_alphanumeric(text: Str) -> Bool {
  var is_in_letter = false
  for char in text.chars {
    is_in_letter = unicode.is_letter(char) or (is_in_letter and is_accent(char))
    if not (is_in_letter or char.is_digit()) { return false }
  }

  not text.is_empty()
}

fn is_accent(char: Char) -> Bool {
  unicode.category(char) == :nonspacing_mark and not characters.is_invisible(char)
}

// Splits each line at its spaces. A # starts a comment wherever it stands.
pub fn split(source: Str) -> List<Line> {
  var found = List<Line>()
  for index, text in line_endings.split_lines(source) {
    fields = unicode.words(text.cut('#').0)
    if not fields.is_empty() { found.push(Line { number: index + 1, fields }) }
  }

  found
}
