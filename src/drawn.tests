// Random languages and articles for the model's tests. Each is kept both as plain data, for the
// model, and as the text of its files, for the real code. Nothing here calls the real code.
import random { Rng }
import unicode
import ./model/lookup { Entry, Item, Language, Style }

pub data Article {
  line_end: Text,
  text: Text = "",
  sentences: List<List<Item>> = [],
  line: Int = 1,  // where the next character goes
  column: Int = 1,
  follows_space: Bool = true,
}

pub fn pick<T: Copy>(edit rng: Rng, items: [T]) -> T { items[rng.below(items.size)] }

pub fn line_end(edit rng: Rng) -> Text {
  pick(edit rng, ["\n", "\r\n", "\r", "\u{85}", "\u{2028}"])
}

// Its words are so alike that one's mutation is often another word, or another's mutation.
pub fn language(edit rng: Rng) -> Language {
  var letters: List<Text> = ["a", "c", "d", "g", "h", "l", "n", "ŵ"]
  for pair in ["ch", "dd", "ll", "ng"] {
    if rng.chance(0.5) { letters.push(pair) }
  }

  rng.shuffle(edit letters)
  names: List<Text> = ["soft", "nasal", "llaês"]
  mutations = rng.sample(names, 1 + rng.below(3))
  var cells = Map<(Text, Text), Text>()
  for letter in letters {
    for mutation in mutations {
      if rng.chance(0.75) {
        cells[(letter, mutation)] = pick(edit rng, ["", "g", "l", "ch", "dd", "ngh", "hŵ"])
      }
    }
  }

  Language { letters, mutations, cells, entries: entries(edit rng) }
}

fn entries(edit rng: Rng) -> List<Entry> {
  var found = List<Entry>()
  for _ in 0..2 + rng.below(4) {
    start = pick(edit rng, ["c", "ch", "g", "ng", "l", "ll", "d", "dd", "ŵ", "k"])
    word = start + pick(edit rng, ["an", "an", "lan", "an-lan", ""])
    for _ in 0..1 + rng.below(3) {
      found.push(Entry { word, tags: tags(edit rng), needs_capital: rng.chance(0.1) })
    }
  }

  for _ in 0..rng.below(3) { found.push(Entry { word: "'r", tags: tags(edit rng) }) }
  rng.shuffle(edit found)
  found
}

// Gives some words another form, which has most of their readings, with the tags in any order.
pub fn add_forms(edit rng: Rng, edit language: Language) {
  for _ in 0..1 + rng.below(4) {
    original = pick(edit rng, language.entries).word
    word: Text = pick(edit rng, ["a", "ac", "gan", "ngan", "chan", "dan-lan", "ŵn", "kan", "'r"])
    for entry in language.entries.filter(entry => entry.word == original) {
      var form = Entry { word, tags: entry.tags, needs_capital: word != "'r" and rng.chance(0.1) }
      rng.shuffle(edit form.tags)
      if rng.chance(0.9) { language.entries.push(form) }
    }
  }
}

fn tags(edit rng: Rng) -> List<Text> {
  var found: List<Text> = [pick(edit rng, ["noun", "verb", "adj"])]
  if rng.chance(0.4) { found.push("llên") }
  if rng.chance(0.1) { found.push("fixed") }
  found
}

pub fn alphabet_file(language: Language) -> Text { language.letters.join(" ") }

pub fn mutations_file(language: Language) -> Text {
  var file = "letter {language.mutations.join(" ")}\n"
  for letter in language.letters {
    row: List<Text> = language.mutations.map(
      mutation => match language.cells.get((letter, mutation)) {
        none => "."
        some(cell) => if cell.is_empty() { "(drop)" } else { "{cell}" }
      }
    )

    if row.any(cell => cell != ".") { file += "{letter} {row.join(" ")}\n" }
  }

  file
}

pub fn words_file(language: Language) -> Text {
  var file = ""
  for entry in language.entries {
    style: Style = if entry.needs_capital { :capital } else { :lower }
    file += "{style.write(entry.word)} {entry.tags.join(" ")}\n"
  }

  file
}

// One of a grammar's files as an editor might type it, with a comment at the end of any line, and
// a name's accents typed afresh wherever it stands.
pub fn as_edited(edit rng: Rng, file: Str, ending: Str) -> Text {
  var edited = ""
  for line in file.lines() {
    for char in line.chars { edited += retyped(edit rng, char) }
    while rng.chance(0.3) {
      edited += pick(edit rng, ["#", "#", " #", "\t#"])
      edited += pick(edit rng, ["", "c", " verb", "|noun", "\"", " a \"remark\", or two."])
    }

    edited += ending
  }

  edited
}

// Only names have these two letters.
fn retyped(edit rng: Rng, char: Char) -> Text {
  match char {
    'ê' => pick<Text>(edit rng, ["ê", "e\u{302}"])
    'ậ' => pick<Text>(edit rng, ["ậ", "â\u{323}", "a\u{302}\u{323}", "a\u{323}\u{302}"])
    else => "{char}"
  }
}

pub fn article(edit rng: Rng, language: Language) -> Article {
  var drawn = Article { line_end: line_end(edit rng) }
  for _ in 0..1 + rng.below(3) {
    drawn.sentences.push([])
    for _ in 0..1 + rng.below(7) {
      if rng.chance(0.04) { drawn.add_halves(edit rng, language) }
      drawn.add_word(edit rng, language)
      if rng.chance(0.1) {
        drawn.add(edit rng, pick(edit rng, [",", ";"]), is_mark: true)
      }

      drawn.write(edit rng, pick(edit rng, [" ", " ", "  ", "\n"]))
    }

    if rng.chance(0.25) {
      drawn.write(edit rng, pick(edit rng, ["\n\n", "\n \n", "\u{2029}"]))
    } else {
      drawn.add(edit rng, pick(edit rng, [".", "!", "?", "…"]), is_mark: true)
      drawn.write(edit rng, " ")
    }
  }

  drawn
}

// A word that's broken once or twice, with marks or blank lines in each break. Each part looks like
// a word.
fn Article.add_halves(edit self, edit rng: Rng, language: Language) {
  for _ in 0..1 + rng.below(2) {
    @add_word(edit rng, language, is_half: true)
    @last_item().plain += "-"
    @write(edit rng, pick(edit rng, ["-\n", "- \n", "\u{ad}\n"]))
    var is_line_blank = true
    for _ in 0..1 + rng.below(3) {
      gap: Text = pick(edit rng, [">", ">", "(", "“", "!", "\n", " \n", "\u{2029}"])
      is_mark = not unicode.trim(gap).is_empty()
      if is_mark { @add(edit rng, gap, is_mark: true) } else { @write(edit rng, gap) }
      ends_sentence = gap is "!" | "\u{2029}" or (is_line_blank and not is_mark)
      if ends_sentence and not @sentences[@sentences.size - 1].is_empty() { @sentences.push([]) }
      is_line_blank = not is_mark
      if rng.chance(0.5) { @write(edit rng, " ") }
    }
  }

  @add_word(edit rng, language, is_half: true)
  @write(edit rng, " ")
}

fn Article.last_item(self) -> edit Item {
  @sentences[@sentences.size - 1].last() else panic("the sentence has begun")
}

fn Article.add_word(edit self, edit rng: Rng, language: Language, is_half: Bool = false) {
  listed = pick(edit rng, language.entries.filter(entry => entry.word != "'r")).word
  mutation = pick(edit rng, language.mutations)
  plain: Text = match rng.below(12) {
    0 => pick<Text>(edit rng, ["xyz", "xyz-{listed}", "{listed}-{listed}"])
    1..=5 => listed
    else => language.mutated(listed, mutation)
  }

  var style = pick(edit rng, [Style.lower, :lower, :capital, :headline])
  if style == :headline and plain.char_count() == 1 { style = :capital }
  if not rng.chance(0.15) {
    @add(edit rng, plain, style)
  } else if not is_half and language.entries.any(entry => entry.word == "'r") {
    @add(edit rng, plain, style)
    @add(edit rng, "'r")
  } else {
    @add(edit rng, plain + "'r", style)
  }

  @last_item().is_half = is_half
}

fn Article.add(edit self, edit rng: Rng, plain: Str, style: Style = :lower, is_mark: Bool = false) {
  item = Item { plain, style, is_mark, line: @line, column: @column, follows_space: @follows_space }
  @write(edit rng, wrapped(edit rng, item.typed()))
  @sentences[@sentences.size - 1].push(item)
}

// A word may be wrapped after a hyphen, or between two letters with a soft one.
fn wrapped(edit rng: Rng, typed: Str) -> Text {
  var text = "", previous: Char = ' '
  for char in typed.chars {
    line_break = pick(edit rng, ["\n", " \n", "\n  "])
    if previous == '-' {
      if rng.chance(0.5) { text += line_break }
    } else if unicode.is_letter(previous) and unicode.is_letter(char) and rng.chance(0.1) {
      text += "\u{ad}{line_break}"
    }

    text.push_char(char)
    previous = char
  }

  text
}

// A soft hyphen, three characters that have no width, and a mark and a letter that don't show.
pub const invisibles: List<Text> = [
  "\u{ad}",
  "\u{200b}",
  "\u{2060}",
  "\u{feff}",
  "\u{34f}",
  "\u{3164}",
]

// These are invisible too, but a report has to leave them out.
pub const direction_marks = "\u{61c}\u{200e}\u{200f}\u{202a}\u{202b}\u{202c}\u{202d}\u{202e}"
  + "\u{2066}\u{2067}\u{2068}\u{2069}"

pub fn is_direction_mark(char: Char) -> Bool { direction_marks.chars.has(char) }

// A report quotes a word with any other invisible characters, which the model doesn't keep.
pub fn visible(text: Str) -> Text {
  var shown: Text = text
  for hidden in invisibles { shown = shown.replace(hidden, "") }
  shown
}

// Each LF stands for the article's own way of ending a line. Invisible characters go anywhere, but
// for a soft hyphen after a word, which could mean that it's broken.
fn Article.write(edit self, edit rng: Rng, text: Str) {
  for at, char in text.char_list() {
    @text += if char == '\n' { @line_end } else { "{char}" }
    @follows_space = char.is_space()
    if char is '\n' | '\u{2029}' {
      @line += 1
      @column = 1
    } else {
      @column += 1
    }

    while rng.chance(0.1) {
      hidden = pick(edit rng, invisibles)
      if hidden == "\u{ad}" and at == text.char_count() - 1 and not char.is_space() { continue }
      @text += hidden
      @column += 1
    }

    while rng.chance(0.05) {
      @text.push_char(pick(edit rng, direction_marks.char_list()))
      @column += 1
    }
  }
}
