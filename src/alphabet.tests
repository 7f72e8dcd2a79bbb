test "two characters are one letter where the alphabet says so" {
  alphabet = parse(each("a c ch h", "CH h\nc a"))
  expect alphabet.first_letter("chwaer") == "ch"
  expect alphabet.first_letter("cath") == "c"
}

test "two characters are two letters where it doesn't" {
  expect parse("a c h").first_letter("chwaer") == "c"
}

test "a word may begin with no letter of the alphabet" {
  expect parse("a c").first_letter(each("kilo", "'r", "â", "")) is none
}

test "only listed letters can be spelled with" {
  alphabet = parse("ng h")
  expect alphabet.can_spell("ngh")
  expect not alphabet.can_spell(each("nh", "ngx", "-"))
}

test "anything but letters is refused" {
  expect parse("a\n" + each("b, c", "1", "\u{ad}")) fails lines.Mistake { line: 2, .. }
}
