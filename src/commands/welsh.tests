// The grammar that comes with the tool, in welsh/.
import server/scenarios { run_command }
import ../main { with_grammar }
import ./grammars { Files }

const welsh_alphabet: Str = embed "../../welsh/alphabet.txt"
const welsh_mutations: Str = embed "../../welsh/mutations.txt"
const welsh_words: Str = embed "../../welsh/words.txt"
const welsh_rules: Str = embed "../../welsh/rules.txt"

const welsh = Files {
  alphabet: welsh_alphabet,
  mutations: welsh_mutations,
  words: welsh_words,
  rules: welsh_rules,
}

// What the grammar that comes with the tool suggests for a text, without the explanations.
pub fn expect_in_welsh(text: Str, expected: Str) {
  with_grammar(welsh, () => {
    result = run_command("check cy", input: text)
    headings = result.stdout.lines().filter(line => line.starts_with("stdin:"))
    expect headings.filter_map(line => line.cut(' ').1).join(", ") == expected
    expect result.exit_code == if expected.is_empty() { 0 } else { 1 }
  })
}

table Slip    | text: Str       | wrong: Str | right: Str {
  feminine    | "mae'r _"       | "cân"      | "gân"
  dropped_g   | "yr _"          | "gardd"    | "ardd"
  ll_resists  | "y _"           | "long"     | "llong"
  masculine   | "y _"           | "gi"       | "ci"
  adjective   | "y gath fawr _" | "du"       | "ddu"
  preposition | "mynd i _"      | "cysgu"    | "gysgu"
  in_place    | "yng _"         | "Gaerdydd" | "Nghaerdydd"
  predicate   | "mae'n _"       | "da"       | "dda"
  my          | "fy _"          | "brawd"    | "mrawd"
  his         | "ei _ newydd e" | "rhaglen"  | "raglen"
  her         | "ei _ hi"       | "car"      | "char"
  her_vowel   | "ei _ hi"       | "afal"     | "hafal"
  our         | "ein _"         | "Ysgol"    | "Hysgol"
  conjunction | "te a _"        | "coffi"    | "choffi"
  two         | "dwy _"         | "merch"    | "ferch"
}

test "the Welsh grammar corrects common slips, and accepts its own corrections" with scenarios {
  slip = each(Slip.all)
  expect_in_welsh(
    "{slip.text.replace("_", slip.wrong)}. {slip.text.replace("_", slip.right)}.",
    "{slip.wrong} -> {slip.right}",
  )
}

test "the Welsh grammar leaves good Welsh alone" with scenarios {
  expect_in_welsh(
    "Croeso i chi. Gwn y cân hi. Mae'r gêm yn braf. Roedd y neuadd yn llawn. Gan Dewi. "
      + "Dy chwaer. Yn y de. Ar y dde. Gwelodd ei fam hi. Mae'n byw ym Mangor. Y cathod du.",
    "",
  )
}

test "the Welsh grammar doesn't guess" with scenarios {
  // These could be "llaw" (hand) or "glaw" (rain), and his cat or hers.
  expect_in_welsh("Y law. Ei cath.", "")
}

table Swap  | wrong: Str    | right: Str       | suggested: Str {
  to_yng    | "yn Caerdydd" | "yng Nghaerdydd" | "yn -> yng, Caerdydd -> Nghaerdydd"
  ym_to_yng | "ym Ngwynedd" | "yng Ngwynedd"   | "ym -> yng"
  to_ym     | "yn Bangor"   | "ym Mangor"      | "yn -> ym, Bangor -> Mangor"
  yng_to_ym | "yng pentref" | "ym mhentref"    | "yng -> ym, pentref -> mhentref"
  from_ym   | "ym Llanelli" | "yn Llanelli"    | "ym -> yn"
  from_yng  | "yng tŷ"      | "yn nhŷ"         | "yng -> yn, tŷ -> nhŷ"
  to_yr     | "y gardd"     | "yr ardd"        | "y -> yr, gardd -> ardd"
  from_yr   | "yr cath"     | "y gath"         | "yr -> y, cath -> gath"
  to_ac     | "a afal"      | "ac afal"        | "a -> ac"
  from_ac   | "ac coffi"    | "a choffi"       | "ac -> a, coffi -> choffi"
  in_a_row  | "a yn Cymru"  | "ac yng Nghymru" | "a -> ac, yn -> yng, Cymru -> Nghymru"
}

test "the Welsh grammar chooses a word's form, and accepts its own choice" with scenarios {
  slip = each(Swap.all)
  expect_in_welsh("{slip.wrong}. {slip.right}.", slip.suggested)
}

test "the Welsh grammar leaves a form alone where the next letter doesn't settle it"
    with scenarios {
  expect_in_welsh(
    "Ac mae. Ac roedd. Ac ni ddaeth. Ac wrth. Y Wynedd. Yr Wynedd. Y ci a aeth. A yr ysgol. "
      + "Yn mynd. Dod yn fam.",
    "",
  )
}
