// What an editor is told about a file that's read in this way.
pub fn mistake_in<T: Owned>(parse: fn(Str) -> T fails Mistake, source: Str) -> Text {
  _ = parse(source) catch mistake { return "{mistake.line}: {mistake.message}" }
  "accepted"
}

test "comments and blank lines are dropped, but still counted" {
  expect split("# about\r\n\r\n a\tb # c\r\n\"#\"")
    == [Line { number: 3, fields: ["a", "b"] }, Line { number: 4, fields: ["\""] }]
}

test "a name can't look like another part of a rule" {
  line = Line { number: 1, fields: ["x"] }
  expect line.name("ôl-3") == "ôl-3"
  expect line.name(each("", "not", "skipping", "ll-", "a|b", "\"a\"", "noun,")) fails Mistake { .. }
}

test "any letter is the same name when it's typed in parts" {
  line = Line { number: 1, fields: ["x"] }
  for code in 0..=0x10ffff {
    letter = Char.of(u32(code)) else continue
    if unicode.is_letter(letter) {
      expect line.name(unicode.nfd("{letter}")) == line.name("{letter}")
    }
  }
}

test "a name's accent can go on any letter, but has to show" {
  line = Line { number: 1, fields: ["x"] }
  expect line.name("n\u{308}-w\u{302}\u{301}") == "n\u{308}-ŵ\u{301}"
  expect line.name(
    each("\u{302}a", "a-\u{302}", "a3\u{302}", "a\u{34f}", "a\u{fe0f}", "a\u{ad}b")
  ) fails Mistake { .. }
}
