#!/bin/sh
# Runs the built program, $PROGRAM, in an empty folder.
set -eu

# Runs the program, saves what it prints in the files out and err, and checks its exit code.
expect_exit() {
  expected_code=$1
  shift
  code=0
  "$PROGRAM" "$@" > out 2> err || code=$?
  if [ "$code" != "$expected_code" ]; then
    echo "$*: expected exit code $expected_code, but got $code: $(cat err)"
    exit 1
  fi
}

expect_text() {
  grep -qF -- "$2" "$1" || { echo "expected '$2' in $1, but got: $(head -n 20 "$1")"; exit 1; }
}

expect_exit 0 --help
expect_text out usage

expect_exit 2 solve missing
expect_text err 'no such file or folder'

# Output that can't be written isn't a success.
if [ -w /dev/full ]; then
  code=0
  "$PROGRAM" make > /dev/full 2> err || code=$?
  [ "$code" = 3 ] || { echo "expected exit code 3 for a full disk, but got $code"; exit 1; }
  expect_text err 'the output is incomplete'

  # Nor are shapes printed whose seed couldn't be named.
  code=0
  "$PROGRAM" make --bare > out 2> /dev/full || code=$?
  [ "$code" = 3 ] || { echo "expected exit code 3 for a lost seed, but got $code"; exit 1; }
  [ ! -s out ] || { echo "shapes were printed without their seed"; exit 1; }
fi

# A run can be made again even if its reader stops early. This one prints more than a pipe holds.
"$PROGRAM" make --bare --count 2000 2> err | head -n 20 > first
expect_text err 'twins: seed '
expect_exit 0 make --bare --count 20 --seed "$(sed -n 's/^twins: seed //p' err)"
head -n 20 out | cmp - first

# A large puzzle goes through all four commands, and is found in a list.
expect_exit 0 make --squares 1000 --seed 1 --bare
mv out large
expect_exit 0 solve large
expect_text out 'Unique solution'
expect_exit 0 hint --level 3 large
expect_text out 'Hint 3'
expect_exit 0 book --bare large
cmp out large
expect_exit 1 book large --avoid large
expect_text err 'twins: large, line 1: published at large, line 1'

expect_exit 0 make --count 200 --grade hard --seed 1
[ "$(grep -c 'unique, hard' out)" = 200 ]

# A board of 10,000 squares has too many solutions to list, and none once its corner is chipped.
row=$(printf '%100s' '' | tr ' ' '#')
for _ in $(seq 99); do echo "$row"; done > board
cp board chipped
echo "$row" >> board
echo "${row#\#\#}" >> chipped
expect_exit 0 solve board
expect_text out 'More than 10 solutions'
expect_exit 1 solve chipped
expect_text out 'No solution'

# Hundreds of large shapes may be turned down before one has the right grade, and that mustn't take
# minutes. The limit is on the processor's seconds, so a busy machine doesn't count against it.
expect_quick() {
  (ulimit -t 60; expect_exit 0 make --grade "$1" --squares "$2" --count "$3" --seed "$4")
  [ "$(grep -c "unique, $1" out)" = "$3" ]
}

for grade in easy medium hard; do
  expect_quick $grade 200 4 2
  expect_quick $grade 600 1 2
done

expect_quick easy 1000 1 3

# A list that can't be read isn't taken for empty.
mkdir drafts
expect_exit 2 make --avoid drafts
expect_text err 'drafts'
expect_exit 2 book large - <&-
expect_text err 'standard input'

# The README's recipe for publishing works from nothing, and again for the next booklet.
for _ in 1 2; do
  touch published.txt
  "$PROGRAM" make --count 12 --bare --avoid published.txt > picks.txt 2> err
  "$PROGRAM" book picks.txt --avoid published.txt > booklet.txt
  "$PROGRAM" book picks.txt --bare >> published.txt
done
expect_exit 0 book published.txt
[ "$(grep -c ': unique, ' out)" = 24 ]

# Runs can be appended to the list that they avoid.
: > published
for _ in 1 2 3; do "$PROGRAM" make --seed 1 --count 50 --bare --avoid published >> published; done
expect_exit 0 make --seed 1 --count 200 --bare
mv out all
expect_exit 0 book --bare - - < all
cmp out all

# Avoiding 50,000 shapes of 24 squares takes seconds. Each of these is a path of 12 squares that
# runs right and down, with its twin below it. The published puzzles come last.
awk 'BEGIN {
  for (shape = 0; shape < 50000; shape++) {
    for (piece = 0; piece < 2; piece++) {
      row = substr("........................", 1, piece * int(shape / 2048)) "#"
      for (step = 0; step < 11; step++) {
        if (int(shape / 2 ^ step) % 2) {
          row = row "#"
        } else {
          print row
          row = substr("....................................", 1, length(row) - 1) "#"
        }
      }
      print row
    }
    print ""
  }
}' > archive
cat published >> archive
cp archive archive.before
(ulimit -t 20; expect_exit 0 make --seed 1 --count 50 --bare --avoid archive)
cat published out | cmp - all
(ulimit -t 20; expect_exit 1 book all --avoid archive)
[ ! -s out ]
[ "$(grep -c 'published at archive' err)" = 150 ]
cmp archive archive.before

# Damage is found even at the end of it.
{ cat archive; echo '###'; } > damaged
(ulimit -t 20; expect_exit 2 make --bare --avoid damaged)
[ ! -s out ]
echo "twins: damaged, line $(grep -c '' damaged): no solution, so the list may be damaged" | cmp - err

# However many shapes are unfit, each gets its line.
(ulimit -t 60; expect_exit 1 book archive --avoid archive)
[ "$(wc -l < err)" -eq 50150 ]

# Sizes that are too far apart for near copies have what each gives alone.
for size in 16 24 34 46 62 84 114; do
  "$PROGRAM" make --squares "$size" --count 4 --seed 1 --bare --avoid published
done > alone
expect_exit 0 make --squares 16,24,34,46,62,84,114 --count 4 --seed 1 --bare --avoid published
cmp out alone

# A booklet of fifty sizes is full, and the long list still takes seconds.
sizes=$(echo $(seq 16 2 114) | tr ' ' ,)
"$PROGRAM" make --squares "$sizes" --count 4 --seed 1 --bare --avoid published > fifty
[ "$(grep -c '^$' fifty)" = 200 ]
(ulimit -t 20; expect_exit 0 make --squares "$sizes" --count 4 --seed 1 --bare --avoid archive)
cmp out fifty

# A hundred of each of three close sizes takes seconds.
(ulimit -t 10; expect_exit 0 make --squares 24,26,28 --count 100 --seed 2)
[ "$(grep -c ': unique, ' out)" = 300 ]
