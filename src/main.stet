// The command: reads the editors' folder and the articles, and prints a report on each.
import cli
import io
import system
import ./alphabet
import ./grammar { Grammar }
import ./lexicon
import ./lines { Mistake }
import ./mutations
import ./normalize
import ./report
import ./rules
import ./tokens
import ./words { Word }

// Checks the initial mutations in Welsh articles against the editors' own rules.
// Both commands take --without TAG, which leaves out the readings that have that tag.
type Command =
  | check(Inputs)     // suggest corrections, with the rules behind them
  | readings(Inputs)  // show how each word is read

data Inputs {
  grammar: cli.File,         // the folder with alphabet.txt, mutations.txt, words.txt and rules.txt
  articles: List<cli.File>,  // plain text in UTF-8; standard input if there are none
  without_tags: List<Text>,  // first remove the readings with this tag, unless a word has no others
}

Command is cli.Cli

Inputs is cli.Cli {
  grammar as "GRAMMAR", articles as "ARTICLE", without_tags as "--without TAG"
}

type BadInput { message: Text }

const suggestions_code: u8 = 1
const trouble_code: u8 = 2

fn decode(name: Str, bytes: [u8]) -> Text {
  text = bytes.utf8() else fail BadInput { message: "{name}: save this as plain text in UTF-8" }
  text.trim_prefix("\u{feff}")
}

fn parse_file<T: Owned>(folder: cli.File, name: Str, parse: fn(Str) -> T fails Mistake) -> T {
  shown = "{folder.text().trim_suffix("/")}/{name}"
  source = decode(shown, io.read("{folder.path()}/{name}"))
  parse(source) catch mistake {
    fail BadInput { message: "{shown}:{mistake.line}: {mistake.message}" }
  }
}

fn load_grammar(folder: cli.File) -> Grammar {
  letters = parse_file(folder, "alphabet.txt", alphabet.parse)
  changes = parse_file(folder, "mutations.txt", source => mutations.parse(source, letters))
  word_list = parse_file(folder, "words.txt", source => lexicon.parse(source, changes))
  all_rules = parse_file(folder, "rules.txt", source => rules.parse(source, changes, word_list))
  Grammar(changes, word_list, all_rules)
}

fn parse_without_tags(typed: [Text], grammar: Grammar) -> List<Text> {
  without_tags = typed.map(tag => normalize.name(tag))
  if without_tags.first_where(tag => not grammar.word_list.has_entry_tagged(tag))
      is some(unlisted) {
    fail BadInput { message: "--without: no line of the word list has the tag '{unlisted}'" }
  }

  without_tags
}

// Passes on each article's name and text.
fn each_article(articles: [cli.File], handle: fn(Str, Str) fails io.Error) {
  if articles.is_empty() { handle("stdin", decode("stdin", io.read_stdin())) }
  for file in articles {
    handle(file.text(), decode(file.text(), io.read(file.path())))
  }
}

// Loads the grammar, and prints what `describe` says of each sentence once the rules have run on
// it.
fn print_report(inputs: Inputs, describe: fn(Str, [Word], Grammar) -> Text) {
  grammar = load_grammar(inputs.grammar)
  without_tags = parse_without_tags(inputs.without_tags, grammar)
  io.with_stdout(print => each_article(inputs.articles, (name, article) => {
    tokens.each_sentence(article, written => {
      print(describe(name, grammar.analyze(written, without_tags), grammar))
    })
  }))
}

fn check(inputs: Inputs) -> u8 {
  var totals = report.Totals {}
  print_report(inputs, (name, sentence, grammar) => {
    report.suggestions(name, sentence, grammar, edit totals)
  })

  code: u8 = if totals.suggestions > 0 { suggestions_code } else { 0 }
  io.report(code, system.unquoted_line(totals.summary()))
}

fn show_readings(inputs: Inputs) -> u8 {
  print_report(inputs, (name, sentence, grammar) => report.readings(name, sentence, grammar.rules))
  0
}

fn run(command: Command) -> u8 {
  match command {
    :check(inputs) => check(inputs)
    :readings(inputs) => show_readings(inputs)
  }
}

fn main() -> u8 {
  command = cli.read<Command>("treiglo") catch e { return cli.report(e) }
  run(command) catch e {
    match e {
      BadInput(bad) => io.report(trouble_code, "treiglo: {system.unquoted_line(bad.message)}")
      io.Error(reason) => io.report(trouble_code, "treiglo: {reason}")
    }
  }
}
