// The slow model's language and words, and how it finds a word's readings. Like checker.tests,
// which has the rest of the model, it calls nothing of the real code's.
import unicode

pub data Language {
  letters: List<Text>,
  mutations: List<Text>,
  cells: Map<(Text, Text), Text>,  // by letter and mutation
  entries: List<Entry>,
}

pub data Entry { word: Text, tags: List<Text>, needs_capital: Bool = false }

// One way to read a word.
pub data Reading { entry: Entry, mutation: Text }

// A word or a mark, and where it is in its article.
pub data Item {
  plain: Text,
  style: Style,
  is_mark: Bool,
  line: Int,
  column: Int,
  follows_space: Bool,
  is_half: Bool = false,  // of a word whose halves are apart
}

pub type Style = lower | capital | headline

// Tries every line of the word list under every mutation.
pub fn Language.readings(self, item: Item) -> List<Reading> {
  if item.is_half { return [] }
  if item.is_mark {
    return [
      Reading { entry: Entry { word: item.plain, tags: ["punctuation"] }, mutation: "radical" },
    ]
  }

  var found = List<Reading>()
  for entry in @entries.filter(entry => not entry.needs_capital or item.style != :lower) {
    if entry.word == item.plain {
      found.push_unique(Reading { entry, mutation: "radical" })
    } else {
      for mutation in @mutations.filter(mutation => @spelled(entry, mutation) == item.plain) {
        found.push_unique(Reading { entry, mutation })
      }
    }
  }

  found
}

pub fn Language.spelled(self, entry: Entry, mutation: Str) -> Text {
  if entry.tags.has("fixed") { entry.word } else { @mutated(entry.word, mutation) }
}

// What the table makes of a word, whether or not the word is fixed.
pub fn Language.mutated(self, word: Str, mutation: Str) -> Text {
  letter = @first_letter(word) else return word
  cell = @cells.get((letter, mutation)) else return word
  mutated = cell + word.trim_prefix(letter)
  if mutated.is_empty() { word } else { mutated }
}

pub fn Language.first_letter(self, word: Str) -> Text? {
  for size in [2, 1] {
    start = unicode.first_graphemes(word, size)
    if @letters.has(start) { return start }
  }

  none
}

pub fn Reading.shown(self) -> Text {
  "\"{@entry.word}\" {@entry.tags.join(" ")} {@mutation}".trim_suffix(" radical")
}

pub fn Item.typed(self) -> Text { @style.write(@plain) }

pub fn Style.write(self, plain: Str) -> Text {
  first = unicode.first_graphemes(plain, 1)
  styled: Text = match self {
    :lower => plain
    :capital => unicode.upper(first) + plain[first.size..]
    :headline => unicode.upper(plain)
  }

  styled.replace("'", "’")
}
