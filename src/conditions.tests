import ./lines { mistake_in }
import ./samples

fn condition_of(source: Str) -> Condition {
  parse(lines.split(source)[0], Vocabulary(samples.changes(), samples.word_list()))
}

// Tries the condition on the word "du".
fn holds_in(text: Str, source: Str) -> Bool {
  sentence = samples.sentence(text)
  at = sentence.find_where(word => word.token.text == "du") else panic("the test has that word")
  condition_of(source).holds(sentence, at)
}

test "an ambiguous neighbor only may be one of its readings" {
  expect holds_in("cân du", each("if -1 may be noun", "if -1 is noun|verb", "if -1 cannot be adj"))
  expect not holds_in("cân du", each("if -1 is noun", "if -1 cannot be noun", "if -1 may be adj"))
}

test "positions count words and marks, in both directions" {
  expect holds_in("y ci du, mae", each("if -2 is article", "if 0 is adj", "if +2 is verb"))
}

test "past the edge of a sentence, only 'cannot be' holds" {
  position = each("-1", "+1", "-2147483648", "2147483647")
  expect holds_in("du", "if {position} cannot be noun")
  expect not holds_in("du", "if {position} {each("is", "may be")} not noun")
}

test "nothing holds of an unknown word" {
  asked = "{each("is", "may be", "cannot be")} {each("noun", "not noun")}"
  expect not holds_in("cath xyz du", "if -1 {asked}")
  expect not holds_in("cath xyz bach du", "if -1 {asked} skipping not noun")
}

test "skipping looks past any number of words" {
  expect holds_in(each("cath du", "cath fach fach du"), "if -1 is fem skipping adj")
  expect holds_in("du bach cath", "if +1 is fem skipping adj")
  expect not holds_in(each("fach du", "cath, fach du"), "if -1 is fem skipping adj")
}

test "a word that may or may not be skipped is tried both ways" {
  expect not holds_in("cath las du", "if -1 is fem skipping adj")
  expect not holds_in("las du", "if -1 is noun skipping adj")
  expect holds_in("cath las du", "if -1 is noun skipping adj")
  expect holds_in("cath las du", "if -1 may be {each("fem", "masc")} skipping adj")
}

test "mistakes in a condition are explained" {
  expect mistake_in(condition_of, each("if", "if -1 noun", "if -1 may noun"))
    == "1: expected a position, and then 'is', 'may be' or 'cannot be', or '+1 begins'"
  expect mistake_in(condition_of, "if next is noun")
    == "1: 'next' isn't a position, such as -1 or +2"
  expect mistake_in(condition_of, "if 9999999999 is noun")
    == "1: '9999999999' isn't a position, such as -1 or +2"
  expect mistake_in(condition_of, "if 0 is noun skipping adj")
    == "1: position 0 is the word itself, so there's nothing to skip"
  expect mistake_in(condition_of, "if -1 is noun skipping")
    == "1: expected something to match, such as a tag"
}

test "'begins' is only about the next word, and only about letters" {
  expect mistake_in(condition_of, "if {each("+1", "1")} begins not ng-|m- not A-") == "accepted"
  elsewhere =
    each("if -1 begins m-", "if 0 begins m-", "if +2 begins m-", "if +1 begins m- skipping adj")
  expect mistake_in(condition_of, elsewhere)
    == "1: 'begins' only looks at the next word; use +1, without 'skipping'"
  expect mistake_in(
    condition_of,
    "if +1 begins {each("noun", `"ci"`, "soft", "m-|noun", "m- not noun")}",
  ) == "1: 'begins' takes only letters, such as ng-, and sets of letters"
  expect mistake_in(condition_of, "if +1 begins") == "1: expected something to match, such as a tag"
}
