#!/bin/sh
# Plays the built program, $PROGRAM, in an empty folder.
set -eu

export HOME="$PWD/home" TZ=UTC
unset XDG_STATE_HOME
mkdir "$HOME"

expect_text() {
  grep -qF -- "$1" out || { echo "expected '$1' in:"; cat out; exit 1; }
}

expect_verses() {
  sung=$(grep -c '^    ' out)
  [ "$sung" = "$1" ] || { echo "expected $1 lines of verse, but got $sung"; exit 1; }
}

# Printing a car's songs makes no file or folder.
"$PROGRAM" --songs 'ABC 123' > out
expect_text 'The meter has kept no songs for this car.'
[ -z "$(ls -A "$HOME")" ]

# A car is remembered from one run to the next, under the user's home.
printf 'ABC 123\na red van\nquarter\n' | "$PROGRAM" --date 2027-01-05 > out
expect_verses 10
printf 'abc123\n\nquarter\nleave\n' | "$PROGRAM" --date 2027-01-09 > out
expect_verses 5
expect_text 'Since Tuesday I have pined.'
[ -f "$HOME/.local/state/serenade/visits.json" ]
"$PROGRAM" --songs 'ABC 123' > out
expect_verses 15

# XDG_STATE_HOME has a memory of its own.
printf 'ABC 123\nred\n' | XDG_STATE_HOME="$PWD/state" "$PROGRAM" > out
expect_text 'never seen this car'
[ -f state/serenade/visits.json ]

# Days are local. These zones are 26 hours apart, so they never share a date.
printf 'FAR\nred\nnickel\n' | TZ=WEST+12 "$PROGRAM" --memory far.json > out
printf 'FAR\n\nnickel\n' | TZ=EAST-14 "$PROGRAM" --memory far.json > out
grep -qE '^    (You came just yesterday|Since [A-Za-z]*day)' out || { cat out; exit 1; }

# Eight runs share one memory at the same time.
for _ in 1 2 3 4 5 6 7 8; do
  printf 'BUSY\nblue\ndime\ndime\n' | "$PROGRAM" --memory shared.json > /dev/null &
done
wait
printf 'BUSY\n' | "$PROGRAM" --memory shared.json > out
expect_text '8 earlier visits, $1.60 paid, 64 lines sung'

# Fifty of the largest handfuls are sung to the last line.
{
  printf 'RICH\nan old rusty green wagon with chrome and fins\n'
  for _ in $(seq 50); do echo '99 dollars'; done
} | "$PROGRAM" --memory rich.json > out
expect_verses 198000
grep '^    ' out | tail -n 1 | grep -qiE 'farewell|goodbye|adieu'

# They're all kept, word for word.
grep '^    ' out > heard
"$PROGRAM" --memory rich.json --songs RICH > out
expect_text ', 198000 lines'
grep '^    ' out | cmp - heard
printf 'RICH\n\nread 1\n' | "$PROGRAM" --memory rich.json | grep '^    ' | cmp - heard

# The same car comes back for as many again, which are chosen against all that it has heard.
{
  printf 'RICH\n\n'
  for _ in $(seq 50); do echo '99 dollars'; done
} | "$PROGRAM" --memory rich.json > out
expect_verses 198000

# It discards the first of them, and keeps the second word for word.
grep '^    ' out > heard
printf 'RICH\n\ndiscard 1\n' | "$PROGRAM" --memory rich.json > out
expect_text 'Song 1 is discarded.'
"$PROGRAM" --memory rich.json --songs RICH > out
expect_text 'Song 2, '
grep '^    ' out | cmp - heard

# Of 400 couplets, eight runs at the same time discard all but one.
{
  printf 'TIDY\nred\n'
  yes nickel | head -n 400
} | "$PROGRAM" --memory tidy.json > out
for first in 1 2 3 4 5 6 7 8; do
  {
    printf 'TIDY\n\n'
    seq "$first" 8 400 | sed '/^200$/d; s/^/discard /'
  } | "$PROGRAM" --memory tidy.json > /dev/null &
done
wait
"$PROGRAM" --memory tidy.json --songs TIDY > out
expect_text 'Song 200, '
expect_verses 2

# Bytes that aren't text are only a remark that it doesn't understand.
printf 'X\n\377\376\ndime\n\377\n' | "$PROGRAM" --memory odd.json > out
expect_verses 4

# A terminal that's set to Latin-1 has two plates here, with an umlaut on the A and on the O.
printf '\304 1\nred\nnickel\n' | "$PROGRAM" --memory latin.json > out
printf '\326 1\n' | "$PROGRAM" --memory latin.json > out
expect_text 'never seen this car'
printf '\303\244 1\n' | "$PROGRAM" --memory latin.json > out
expect_text '1 earlier visit'
"$PROGRAM" --memory latin.json --songs "$(printf '\304 1')" > out
expect_verses 2
"$PROGRAM" --memory latin.json --songs "$(printf '\326 1')" > out
expect_text 'kept no songs'

# A very long description is read in one go.
{
  printf 'LONG\na '
  yes 'big,' | head -n 100000 | tr '\n' ' '
  printf 'red Dodge Ram. '
  yes 'It has a light, blue.' | head -n 20000 | tr '\n' ' '
  echo
} | timeout 30 "$PROGRAM" --memory long.json > out
expect_text 'The meter takes in: bulk, red paint.'

# So is a very long list in the meter's own words.
{
  printf 'LIST\n'
  yes 'a roar, bulk,' | head -n 100000 | tr '\n' ' '
  echo 'van.'
} | timeout 30 "$PROGRAM" --memory list.json > out
expect_text "The meter takes in: a roar, bulk, a van's build."

# So are very long runs of marks, before the description and after it.
{
  printf 'MARKS\nread '
  yes '.5' | head -n 100000 | tr '\n' ' '
  printf '\na van with no '
  yes '.' | head -n 100000 | tr '\n' ' '
  yes '*ex*-' | head -n 100000 | tr -d '\n'
  printf 'diesel or rust\ndollar\ngoodbye '
  yes 'my -love' | head -n 100000 | tr '\n' ' '
  printf 'later\n'
} | timeout 30 "$PROGRAM" --memory marks.json > out
expect_text 'Describe your car first'
expect_text "The meter takes in: a van's build."
expect_text 'Leaving when?'
expect_verses 40
