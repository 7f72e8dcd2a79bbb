// The editors' rules, and the file that they're written in.
import ./alphabet { Letter }
import ./conditions { Condition }
import ./lexicon { Lexicon, Reading }
import ./lines { Line }
import ./mutations { Table }
import ./normalize
import ./patterns { Pattern, Vocabulary }
import ./words { Word }

pub data Rule {
  name: Text,
  line: Int,
  action: Action,
  target: Pattern,
  conditions: List<Condition> = [],
  reason: List<Text> = [],  // a piece for each of its "because" lines
}

pub type Action = keep | discard | expect_mutation(Text) | write(word: Text)

pub fn Rule.fits(self, sentence: [Word], at: Size, next_letter: Letter? = none) -> Bool {
  claim result == every condition in @conditions { condition.holds(sentence, at, next_letter) }

  @conditions.all(condition => condition.holds(sentence, at, next_letter))
}

// Whether the rule is against a reading, where its conditions hold.
pub spec fn Rule.rejects(self, reading: Reading) -> Bool {
  match @action {
    :keep => not @target.matches(reading)
    :discard => @target.matches(reading)
    :expect_mutation(_) | :write(_) => false
  }
}

// A rule that asks for a correction has only conditions that are certain.
pub spec fn Rule.never_guesses(self) -> Bool {
  @action is :keep | :discard or every condition in @conditions { condition.verb != :may_be }
}

// A rule is a heading, such as "after-fy: expect nasal on noun", and then any number of lines that
// begin with "if" or "because".
pub fn parse(source: Str, changes: Table, word_list: Lexicon) -> List<Rule> {
  claim if succeeds {
    every rule in result { rule.never_guesses() }
  }

  var vocabulary = Vocabulary(changes, word_list), found = List<Rule>()
  for line in lines.split(source) {
    keyword = line.fields[0]
    if keyword == "set" {
      vocabulary.define_set(line)
    } else if keyword is "if" | "because" {
      edit rule = found.last() else fail line.mistake("'{keyword}' needs a rule above it")
      rule.add_clause(line, vocabulary)
    } else {
      rule = parse_heading(line, changes, vocabulary)
      if found.first_where(other => other.name == rule.name) is some(earlier) {
        fail line.mistake("the rule on line {earlier.line} is already called '{rule.name}'")
      }

      found.push(rule)
    }
  }

  found
}

fn parse_heading(line: Line, changes: Table, vocabulary: Vocabulary) -> Rule {
  name = line.fields[0].strip_suffix(":")
    else fail line.mistake("expected 'if', 'because', 'set', or a rule's name and a colon")
  (action, target) = match line.fields {
    [_, "keep", ..] => (Action.keep, line.fields[2..])
    [_, "discard", ..] => (Action.discard, line.fields[2..])
    [_, "expect", written, "on", ..] => {
      mutation = normalize.name(written)
      if not changes.has(mutation) { fail line.mistake("'{mutation}' isn't in the table") }
      (Action.expect_mutation(mutation), line.fields[4..])
    }
    [_, "write", quoted, "for", ..] => {
      word = vocabulary.quoted_word(line, quoted)
        else fail line.mistake(`the word to write needs quotes, as in: write "yr" for "y"`)
      (Action.write(word), line.fields[4..])
    }
    [_, "write", ..] => fail line.mistake(`expected a word and 'for', as in: write "yr" for "y"`)
    else => fail line.mistake(
      `expected 'keep', 'discard' or 'expect MUTATION on' after the name, or 'write "WORD" for'`
    )
  }

  Rule {
    name: line.name(name),
    line: line.number,
    action,
    target: vocabulary.pattern(line, target),
  }
}

fn Rule.add_clause(edit self, line: Line, vocabulary: Vocabulary) {
  if line.fields[0] == "because" {
    if line.fields.size == 1 { fail line.mistake("expected a reason after 'because'") }
    @reason.push(line.fields[1..].join(" "))
    return
  }

  condition = conditions.parse(line, vocabulary)
  if @action is :expect_mutation(_) | :write(_) and condition.verb == :may_be {
    fail line.mistake("a correction can't rest on 'may be'; use 'is' or 'cannot be'")
  }

  if condition.verb == :begins and @action is not :write(_) {
    fail line.mistake("only a 'write' rule can use 'begins'")
  }

  @conditions.push(condition)
}
