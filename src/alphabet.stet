// The editors' alphabet, which says which runs of characters are one letter.
import unicode
import ./lines
import ./normalize

pub type Letter = Text where it.size > 0

pub type Alphabet { pub readonly letters: List<Letter> }

// Reads letters that are separated by spaces or line breaks.
pub fn parse(source: Str) -> Alphabet {
  var letters = List<Letter>()
  for line in lines.split(source) {
    for field in line.fields {
      letter = normalize.spelling(field)
      if letter.is_empty() or not letter.char_list().all(char => unicode.is_letter(char)) {
        fail line.mistake("'{field}' isn't a letter; put only spaces between letters")
      }

      letters.push_unique(letter)
    }
  }

  Alphabet { letters }
}

pub fn Alphabet.has(self, text: Str) -> Bool { @letters.any(letter => letter == text) }

// The longest letter that the word begins with, or none if it begins with no letter of the
// alphabet.
pub fn Alphabet.first_letter(self, word: Str) -> Letter? {
  claim (result is none) == every letter in @letters { not word.starts_with(letter) }
  claim if result is some(first) { @letters.has(first) and word.starts_with(first) }

  // No letter is cut short, in whatever order the alphabet lists them.
  claim if result is some(first) {
    every letter in @letters {
      if word.starts_with(letter) { letter.size <= first.size }
    }
  }

  @letters.filter(letter => word.starts_with(letter)).max_by(letter => letter.size)
}

// Whether the text is made only of the alphabet's letters.
pub fn Alphabet.can_spell(self, text: Str) -> Bool {
  var rest = text
  while @first_letter(rest) is some(letter) { rest = rest[letter.size..] }
  rest.is_empty()
}
