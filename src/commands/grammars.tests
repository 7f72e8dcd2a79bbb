// The grammars that the tests of the commands share. Each gives all four of its files.
import ../samples

pub data Files { alphabet: Text, mutations: Text, words: Text, rules: Text }

const full_alphabet = "a b c ch d dd e f ff g ng h i j l ll m n o p ph r rh s t th u w y"

const table_without_ll = """
  letter soft nasal aspirate
  p b mh ph
  t d nh th
  c g ngh ch
  b f m .
  d dd n .
  g (drop) ng .
  m f . .
  """

// Softens a feminine noun after the article, and the adjectives after it.
pub const basic = Files {
  alphabet: samples.alphabet_file,
  mutations: samples.mutations_file,
  words: samples.words_file,
  rules: """
    after-article: keep noun
      if -1 is article
    feminine: expect soft on noun fem not ll-
      if -1 is article
      because A feminine noun softens
      because after the article.
    adjective: expect soft on adj
      if -1 is noun fem skipping adj
    """,
}

// Chooses between the forms of a word.
pub const swaps = Files {
  alphabet: full_alphabet,
  mutations: table_without_ll,
  words: """
    yn prep fixed
    yn predicate fixed
    ym prep fixed
    yng fixed prep
    y article fixed
    yr article fixed
    'r article fixed
    a conj fixed
    a particle fixed
    ac conj fixed
    am prep fixed
    deg number
    deng number
    munud noun
    gardd noun fem
    cath noun fem
    ysgol noun fem
    afal noun masc
    aeth verb
    mawr adj
    Caerdydd place
    Bangor place
    Tywyn place
    """,
  rules: """
    set vowel = a- e- i- o- u- y-
    in-place: keep prep
      if +1 is place
    yn-adj: keep predicate
      if +1 is adj
    and-noun: keep conj
      if +1 is noun
    after-in: expect nasal on place
      if -1 is prep "yn"|"ym"|"yng"
    feminine: expect soft on noun fem
      if -1 is article
    in-ng: write "yng" for "yn"|"ym"
      if +1 begins ng-
      because It is "yng" before ng.
    in-m: write "ym" for "yn"|"yng"
      if +1 begins m-
    in-plain: write "yn" for "ym"|"yng"
      if +1 begins not ng-|m-
    the-vowel: write "yr" for "y"
      if +1 begins vowel|h-
    the-plain: write "y" for "yr"
      if +1 begins not vowel|h-|w-
    and-vowel: write "ac" for "a"
      if +1 begins vowel
    and-plain: write "a" for "ac"
      if +1 begins not vowel
    ten-m: write "deng" for "deg"
      if +1 begins m-
    after-am: expect soft on number
      if -1 is "am"
    """,
}

// Serves both the news pages and the poetry page.
pub const literary = Files {
  alphabet: full_alphabet,
  mutations: table_without_ll,
  words: """
    dwy number
    y article fixed
    a conj fixed
    a particle literary fixed
    ac conj fixed
    cân noun fem
    cân verb literary
    tâl noun masc
    tâl verb literary
    tâl noun rare literary
    tâl adj rare
    glas noun masc
    glas adj
    glas verb literary
    mawr adj
    afal noun masc
    """,
  rules: """
    after-article: keep noun
      if -1 is article
    after-noun: keep adj
      if -1 is noun
    verse: keep literary
      if -1 is particle
    after-two: expect soft on noun
      if -1 is "dwy"
      because "Dwy" takes the soft mutation.
    feminine-adjective: expect soft on adj
      if -1 is noun fem
    and-vowel: write "ac" for "a"
      if +1 begins a-
    """,
}

// Corrects the short words that turn up inside text that was pasted from mail or the web.
pub const pasted = Files {
  alphabet: samples.alphabet_file,
  mutations: samples.mutations_file,
  words: """
    y article fixed
    'r article fixed
    a conj fixed
    ac conj fixed
    yn prep fixed
    yng prep fixed
    i prep fixed
    cath noun fem
    tref noun fem
    da adj
    Caerdydd place
    """,
  rules: """
    feminine-noun: expect soft on noun fem
      if -1 is article
    feminine-adjective: expect soft on adj
      if -1 is noun fem
    after-in: expect nasal on place
      if -1 is "yn"|"yng"
    and-vowel: write "ac" for "a"
      if +1 begins i-|y-
    in-ng: write "yng" for "yn"
      if +1 begins ng-
    """,
}

// Has words of many kinds, and leaves the rules to each test.
pub const no_rules = Files {
  alphabet: full_alphabet,
  mutations: table_without_ll + "\nll l . .",
  words: """
    y article fixed
    'r article fixed
    ei his fixed
    ei her fixed
    fy my fixed
    a conj fixed
    ac conj fixed
    i prep fixed
    hi pronoun fixed
    mae verb fixed
    cath noun fem
    chwaer noun fem
    llong noun fem
    gardd noun fem
    gêm noun fem fixed
    cân noun fem
    cân verb
    ci noun masc
    tŷ noun masc
    mawr adj
    du adj
    glas adj
    glas noun masc
    Pen-y-Bont place
    """,
  rules: "",
}
