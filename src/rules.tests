import ./lines { mistake_in }
import ./samples { rules_of }

const sample = """
  set nominal = noun place

  after-article: keep nominal  # a comment
    if -1 is article
    if +1 cannot be verb
  no-names: discard place
  after-fy: expect nasal on nominal
    because "Fy" takes
    if -1 is my
    because   the nasal mutation.
  """

test "each line belongs to the rule above it" {
  found = rules_of(sample)
  expect found.map(rule => "{rule.name}:{rule.line}")
    == ["after-article:3", "no-names:6", "after-fy:7"]
  expect found.map(rule => rule.action) == [:keep, :discard, :expect_mutation("nasal")]
  expect found.map(rule => rule.conditions.size) == [2, 0, 1]
  expect found[2].reason == [`"Fy" takes`, "the nasal mutation."]
}

test "a rule fits only where all of its conditions hold" {
  found = rules_of(sample)
  expect found[0].fits(samples.sentence("y gân"), 1)
  expect not found[0].fits(samples.sentence(each("y gân mae", "ei gân")), 1)
  expect found[1].fits(samples.sentence("gân"), 0)
}

test "mistakes in the rules are explained" {
  expect mistake_in(rules_of, "if -1 is noun") == "1: 'if' needs a rule above it"
  expect mistake_in(rules_of, "keep noun")
    == "1: expected 'if', 'because', 'set', or a rule's name and a colon"
  expect mistake_in(rules_of, each("a:", "a: select noun", "a: expect soft noun"))
    == `1: expected 'keep', 'discard' or 'expect MUTATION on' after the name, or 'write "WORD" for'`
  expect mistake_in(rules_of, "a: keep") == "1: expected something to match, such as a tag"
  expect mistake_in(rules_of, "a: expect hard on noun") == "1: 'hard' isn't in the table"
  expect mistake_in(rules_of, "a: keep noun\na: keep verb")
    == "2: the rule on line 1 is already called 'a'"
  expect mistake_in(rules_of, "a: keep noun\nbecause") == "2: expected a reason after 'because'"
}

test "a correction can't rest on a guess about a neighbor" {
  expect mistake_in(
    rules_of,
    each("a: expect soft on noun", `a: write "ci" for noun`) + "\nif -1 may be his",
  ) == "2: a correction can't rest on 'may be'; use 'is' or 'cannot be'"
}

test "a write rule names one listed word, however it's typed" {
  expect rules_of(`a: write "’R" for article`)[0].action == :write("'r")
  expect mistake_in(rules_of, "a: write {each("ci", `"ci`, `"`, "noun")} for noun")
    == `1: the word to write needs quotes, as in: write "yr" for "y"`
  unlisted = each(`"gi"`, `""`, `"ci"|"cath"`)
  expect mistake_in(rules_of, "a: write {unlisted} for noun")
    == "1: {unlisted} isn't in the word list"
}

test "a write rule says what it's for" {
  expect mistake_in(
    rules_of,
    each("a: write", `a: write "ci"`, `a: write "ci" on noun`, "a: write for noun"),
  ) == `1: expected a word and 'for', as in: write "yr" for "y"`
  expect mistake_in(rules_of, `a: write "ci" for`)
    == "1: expected something to match, such as a tag"
}

test "'begins' is only for write rules" {
  expect mistake_in(
    rules_of,
    "a: {each("keep", "discard", "expect soft on")} noun\nif +1 begins m-",
  ) == "2: only a 'write' rule can use 'begins'"
}
