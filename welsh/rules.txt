set nominal = noun place verbnoun
set softening-prep = "am" "ar" "at" "gan" "heb" "i" "o" "wrth"

# Which reading is meant? The surest rules come first.

article-before-noun: keep article
  if +1 is noun
noun-after-article: keep noun
  if -1 is article

yn-before-verbnoun: keep aspect
  if +1 is verbnoun
yn-before-adjective: keep predicate
  if +1 is adj
prep-before-place: keep prep
  if +1 is place
prep-after-motion: keep prep
  if -1 is "mynd"|"dod"|"croeso"
and-before-noun: keep conj
  if +1 is nominal
and-elsewhere: keep conj  # Not before "y" or "ei", where it's "a'r" or "a'i", and not "ac".
  if +1 is adj|pronoun|prep|predicate|aspect

his-before-soft: keep his
  if +1 is soft
her-before-aspirate: keep her
  if +1 is aspirate|h
his-with-echo: keep his
  if +1 is noun
  if +2 is pronoun masc skipping adj
her-with-echo: keep her
  if +1 is noun
  if +2 is pronoun fem skipping adj

# How should it be spelled? Here the order doesn't matter.

feminine-noun: expect soft on noun fem not ll-|rh-
  if -1 is article
  because A feminine singular noun softens after the article.
feminine-ll-rh: expect radical on noun fem ll-|rh-
  if -1 is article
  because Nouns that begin with ll or rh don't soften after the article.
masculine-noun: expect radical on noun masc
  if -1 is article
  because A masculine noun doesn't change after the article.
feminine-adjective: expect soft on adj not "bach"  # In the north, "bach" stays as it is.
  if -1 is noun fem skipping adj
  because Adjectives soften after a feminine singular noun.

after-preposition: expect soft on nominal
  if -1 is prep softening-prep
  because This preposition takes the soft mutation.
after-in: expect nasal on place
  if -1 is prep "yn"|"yng"|"ym"
  because "Yn" (in) takes the nasal mutation, and is "yng" before ng and "ym" before m.
after-predicate: expect soft on adj not ll-|rh-
  if -1 is predicate
  because An adjective softens after "yn".

after-my: expect nasal on nominal
  if -1 is my
  because "Fy" takes the nasal mutation.
after-his: expect soft on nominal
  if -1 is his|your
  because "Ei" (his) and "dy" take the soft mutation.
after-her: expect aspirate on nominal p-|t-|c-
  if -1 is her
  because "Ei" (her) takes the aspirate mutation.
h-after-her: expect h on nominal not p-|t-|c-
  if -1 is her
  because "Ei" (her) puts h before a vowel.
h-after-our: expect h on noun
  if -1 is our|their
  because "Ein" and "eu" put h before a vowel, and change nothing else.

after-and: expect aspirate on nominal
  if -1 is "a"|"ac"|"gyda"|"tri"|"chwe" not particle
  because "A" (and), "gyda", "tri" and "chwe" take the aspirate mutation.
after-two: expect soft on nominal
  if -1 is "dau"|"dwy"|"neu"
  because "Dau", "dwy" and "neu" take the soft mutation.
noun-after-in: expect nasal on noun  # Not after "yn", which needn't mean "in" before a noun.
  if -1 is "ym"|"yng"
  because "Ym" and "yng" take the nasal mutation.

# Which form of the word? "Begins" sees the next word as it will be once it's corrected.
# W can be a vowel ("yr wythnos") or a consonant ("y wal"), so it doesn't settle y/yr or a/ac.

set vowel = a- e- i- o- u- y- â- ê- î- ô- û- ŵ- ŷ-

in-before-ng: write "yng" for prep "yn"|"ym"
  if +1 begins ng-
  because "Yn" (in) is "yng" before ng.
in-before-m: write "ym" for prep "yn"|"yng"
  if +1 begins m-
  because "Yn" (in) is "ym" before m.
in-elsewhere: write "yn" for prep "ym"|"yng"
  if +1 begins not ng-|m-
  because "Yn" (in) only changes before ng and m.

yr-before-vowel: write "yr" for "y"
  if +1 begins vowel|h-
  because "Y" is "yr" before a vowel or h.
y-before-consonant: write "y" for "yr"
  if +1 begins not vowel|h-|w-
  because "Yr" is "y" before a consonant other than h.

ac-before-vowel: write "ac" for conj "a"
  if +1 begins vowel
  because "A" (and) is "ac" before a vowel.
a-before-consonant: write "a" for conj "ac"
  if +1 begins not vowel|w-
  if +1 cannot be "mae"|"roedd"|"ni"  # Add "fel", "mewn", "mor" and their like as you list them.
  because "Ac" is "a" before most consonants.
