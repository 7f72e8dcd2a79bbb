#!/bin/sh
# Tests the output and exit codes of the built program, $PROGRAM. It runs in an empty folder.
set -eu

# Runs a command, saves what it prints in the files out and err, and checks its exit code.
expect_exit() {
  expected_code=$1
  shift
  code=0
  "$@" > out 2> err || code=$?
  if [ "$code" != "$expected_code" ]; then
    echo "$*: expected exit code $expected_code, but got $code: $(cat err)"
    exit 1
  fi
}

expect_text() {
  grep -qF -- "$2" "$1" || { echo "expected '$2' in $1, but got: $(cat "$1")"; exit 1; }
}

project=$(dirname "$0")/..

expect_exit 1 "$PROGRAM" check "$project/welsh" "$project/sample.txt"
expect_text out 'sample.txt:3:7: cân -> gân'
expect_text err '4 suggestions in 30 words (1 unknown)'

echo 'y gath' | expect_exit 0 "$PROGRAM" readings "$project/welsh"
expect_text out '"cath" noun fem soft'

expect_exit 2 "$PROGRAM" check "$project/welsh" missing
expect_text err 'no such file or folder'

expect_exit 0 "$PROGRAM" --help
expect_text out usage

# A dictionary's worth of words, and a year's worth of articles.
cp -R "$project/welsh" large
awk 'BEGIN { for (i = 0; i < 100000; i++) print "cath" i " noun fem" }' >> large/words.txt
awk '{ text = text $0 "\n" } END { for (i = 0; i < 10000; i++) print text }' \
  "$project/sample.txt" > year
expect_exit 1 "$PROGRAM" check large year
expect_text err '40,000 suggestions in 300,000 words (10,000 unknown)'

# The same, with a literary reading that hides one of the sample's slips until it's left out.
echo 'cân noun masc literary' >> large/words.txt
expect_exit 1 "$PROGRAM" check large "$project/sample.txt"
expect_text err '3 suggestions in 30 words (1 unknown)'
expect_exit 1 "$PROGRAM" check --without literary large year
expect_text err '40,000 suggestions in 300,000 words (10,000 unknown)'

# Trying each of these apostrophes as the start of an ending would take minutes.
awk 'BEGIN { for (i = 0; i < 1000000; i++) printf "a\047" }' > apostrophes
expect_exit 0 timeout 30 "$PROGRAM" check "$project/welsh" apostrophes

# So would looking for an address from each of these words.
awk 'BEGIN { for (i = 0; i < 200000; i++) printf "a," }' > commas
expect_exit 0 timeout 30 "$PROGRAM" check "$project/welsh" commas
expect_text err '0 suggestions in 200,000 words (0 unknown)'

# So would going back over a word for each line that it wraps onto.
awk 'BEGIN { for (i = 0; i < 1000000; i++) print "a-" }' > wrapped
expect_exit 0 timeout 30 "$PROGRAM" check "$project/welsh" wrapped
expect_text err '0 suggestions in 1 word (1 unknown)'

# So would looking for an address again on each line, when only the last has its @.
awk 'BEGIN { for (i = 0; i < 500000; i++) print "a+a-"; print "a@b" }' > address
expect_exit 0 timeout 30 "$PROGRAM" check "$project/welsh" address
expect_text err '0 suggestions in 1 word (1 unknown)'

# So would trying each of these invisible characters as the end of a word's first letter.
awk 'BEGIN { printf "y n"; for (i = 0; i < 500000; i++) printf "\315\217"; print "ghath" }' > hidden
expect_exit 1 timeout 30 "$PROGRAM" check "$project/welsh" hidden
expect_text out 'ghath -> gath'

# So would working out each of these suggestions again for the word before it.
cp -R "$project/welsh" chained
printf 'a: write "am" for "heb"\nif +1 begins a-\n' > chained/rules.txt
awk 'BEGIN { for (i = 0; i < 200000; i++) printf "heb "; print "afal" }' > chain
expect_exit 1 timeout 30 "$PROGRAM" check chained chain
expect_text err '200,000 suggestions in 200,001 words (0 unknown)'
