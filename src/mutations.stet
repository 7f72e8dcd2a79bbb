// The editors' table of mutations: how each one changes a word's first letter.
import ./alphabet { Alphabet }
import ./lines { Line, Mistake }
import ./normalize

// The name for no change at all. It can stand wherever one of the table's mutations can.
pub const radical = "radical"

const unchanged_cell = "."
const dropped_cell = "(drop)"
const cell_advice = "write {unchanged_cell} for no change, or {dropped_cell} to drop the letter"

pub type Table {
  pub readonly alphabet: Alphabet,
  pub readonly names: List<Text>,
  replacements: Map<Text, Map<Text, Text>>,  // by letter, and then by mutation
}
  // A cell is always under one of the table's headings, and "radical" isn't one of those.
  claim not @names.has(radical)
  claim every _, cells in @replacements { has_only_columns(cells, @names) }

spec fn has_only_columns(cells: Map<Text, Text>, names: [Text]) -> Bool {
  every mutation, _ in cells { names.has(mutation) }
}

// Reads a heading such as "letter soft nasal", and then a row for each letter that changes.
pub fn parse(source: Str, alphabet: Alphabet) -> Table {
  rows = lines.split(source)
  heading = rows.first() else fail Mistake { line: 1, message: "the table is empty" }
  names = parse_heading(heading)
  var replacements = Map<Text, Map<Text, Text>>()
  for row in rows[1..] {
    letter = normalize.spelling(row.fields[0])
    if not alphabet.has(letter) {
      fail row.mistake("'{letter}' isn't a letter of the alphabet")
    }

    if replacements.has(letter) { fail row.mistake("'{letter}' already has a row") }
    replacements[letter] = parse_cells(row, names, alphabet)
  }

  Table { alphabet, names, replacements }
}

fn parse_heading(heading: Line) -> List<Text> {
  if heading.fields is not ["letter", _, ..] {
    fail heading.mistake("expected a heading, as in: letter soft nasal aspirate")
  }

  var names = List<Text>()
  for field in heading.fields[1..] {
    name = heading.name(field)
    if name == radical or names.has(name) { fail heading.mistake("the name '{name}' is taken") }
    names.push(name)
  }

  names
}

fn parse_cells(row: Line, names: [Text], alphabet: Alphabet) -> Map<Text, Text> {
  // A letter is only dropped where the editors wrote that it is.
  claim if succeeds {
    every mutation, replacement in result {
      if replacement.is_empty() {
        any column in 0..names.size {
          names[column] == mutation and row.fields[column + 1] == dropped_cell
        }
      }
    }
  }

  cells = row.fields[1..]
  if cells.size != names.size {
    fail row.mistake("expected a cell for each of: {names.join(", ")}")
  }

  var by_mutation = Map<Text, Text>()
  for column, cell in cells {
    if cell == unchanged_cell { continue }
    replacement = if cell == dropped_cell { "" } else { normalize.spelling(cell) }
    if replacement.is_empty() and cell != dropped_cell {
      fail row.mistake("a cell has only invisible characters; {cell_advice}")
    }

    if not alphabet.can_spell(replacement) {
      fail row.mistake("'{cell}' isn't in the alphabet; {cell_advice}")
    }

    by_mutation[names[column]] = replacement
  }

  by_mutation
}

pub fn Table.has(self, mutation: Str) -> Bool { mutation == radical or @names.has(mutation) }

// How a word from the word list is spelled under a mutation.
pub fn Table.apply(self, mutation: Str, word: Str) -> Text {
  // Only the whole first letter is looked up, and the rest of the word stays as it is.
  claim if @alphabet.first_letter(word) is some(first)
      and @replacements.get(first) is some(cells)
      and cells.get(mutation) is some(cell) {
    result.bytes == cell.bytes + word.bytes[first.size..]
  } else {
    result == word
  }

  claim if mutation == radical or not @names.has(mutation) { result == word }
  claim result.ends_with(@stem(word))

  letter = @alphabet.first_letter(word) else return word
  row = @replacements.get(letter) else return word
  replacement = row.get(mutation) else return word
  replacement + word[letter.size..]
}

// All of a word from the word list but its first letter, which is the part that never changes.
pub fn Table.stem(self, word: Str) -> Str {
  from word
  claim if @alphabet.first_letter(word) is some(first) {
    first.bytes + result.bytes == word.bytes
  } else {
    result == word
  }

  letter = @alphabet.first_letter(word) else return word
  word[letter.size..]
}
