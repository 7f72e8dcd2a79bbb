// Keeps track of where each character was typed, to give a token its text, line and column.
part of tokens

// A line of an article, or several in a row that are read as one. Only the characters that show
// decide where a token ends. Its text keeps the others that are inside it.
type Passage {
  first_line: Int,
  typed: Text = "",
  shown: List<Char> = [],
  places: List<Place> = [],      // one for each character that's shown
  line_starts: List<Size> = [],  // how many characters are shown before each line
}

// Where a character is: at which byte of its passage, and in which column of its line.
data Place { byte: Size, column: Int }

// The empty passage that starts on the line after this one's last.
fn Passage.following(self) -> Passage { Passage { first_line: @first_line + @line_starts.size } }

// Adds what's written on the next line, after an indent of so many characters.
fn Passage.add_line(edit self, written: Str, indent: Size) {
  @line_starts.push(@shown.size)
  var place = Place { byte: @typed.size, column: indent + 1 }
  for char in written.chars {
    if not characters.is_invisible(char) {
      @shown.push(char)
      @places.push(place)
    }

    place.byte += char.utf8_size()
    place.column += 1
  }

  @typed += written
}

// Adds something that a token only keeps if it goes on in the next line.
fn Passage.add_invisible(edit self, invisible: Str) { @typed += invisible }

fn Passage.token(self, span: Span, kind: Kind) -> Token {
  Token {
    text: @text(span),
    kind,
    line: @first_line + @line_index(span.start),
    column: @places[span.start].column,
    follows_space: @follows_space(span.start),
    wraps: @wraps(span),
  }
}

fn Passage.text(self, span: Span) -> Str {
  last = span.end - 1
  @typed[@places[span.start].byte..@places[last].byte + @shown[last].utf8_size()]
}

// A line break counts as a space.
fn Passage.follows_space(self, at: Size) -> Bool {
  at == @line_starts[@line_index(at)] or @shown[at - 1].is_space()
}

fn Passage.wraps(self, span: Span) -> List<Wrap> {
  var found = List<Wrap>()
  for index in @line_index(span.start) + 1..@line_starts.size {
    if @line_starts[index] >= span.end { break }
    place = @places[@line_starts[index]]
    at = place.byte - @places[span.start].byte
    found.push(Wrap { at, line: @first_line + index, column: place.column })
  }

  found
}

// Which of the lines shows a character.
fn Passage.line_index(self, at: Size) -> Int {
  @line_starts.partition_point(start => start <= at) - 1
}
