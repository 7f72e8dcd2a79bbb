// What the editors' files have in common: lines of fields, comments, and mistakes to report.
import unicode
import ./writing

// Something that an editor has to mend in one of the files.
pub data Mistake { line: Int, message: Text }

// A line that isn't blank or just a comment.
pub data Line { number: Int, fields: List<Str> } where fields.size > 0

pub fn Line.mistake(self, message: Str) -> Mistake { Mistake { line: @number, message } }

// Checks the name of a tag, a mutation, a set or a rule, so that a rule can't misread it.
pub fn Line.name(self, field: Str) -> Text {
  if field is "not" | "skipping" {
    fail @mistake("'{field}' is a keyword, so it can't be a name")
  }

  if not field.split('-').all(is_alphanumeric) {
    fail @mistake("'{field}' can't be a name; use letters and digits, joined by hyphens")
  }

  field
}

fn is_alphanumeric(text: Str) -> Bool {
  not text.is_empty() and text.char_list().all(char => unicode.is_letter(char) or char.is_digit())
}

// Splits each line at its spaces. A # starts a comment wherever it stands.
pub fn split(source: Str) -> List<Line> {
  var found = List<Line>()
  for index, text in writing.split_lines(source) {
    fields = unicode.words(text.cut('#').0)
    if not fields.is_empty() { found.push(Line { number: index + 1, fields }) }
  }

  found
}

test "comments and blank lines are dropped, but still counted" {
  expect split("# about\r\n\r\n a\tb # c\r\n\"#\"")
    == [Line { number: 3, fields: ["a", "b"] }, Line { number: 4, fields: ["\""] }]
}

test "a name can't look like another part of a rule" {
  line = Line { number: 1, fields: ["x"] }
  expect line.name("ôl-3") == "ôl-3"
  expect line.name(each("", "not", "skipping", "ll-", "a|b", "\"a\"", "noun,")) fails Mistake { .. }
}
