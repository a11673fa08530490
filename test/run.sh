#!/bin/sh
set -eu
# Plays the built program, $PROGRAM. It runs in an empty folder.

keep_founders='keep a b c d e f g h i j k l m'

expect_text() {
  grep -qF -- "$1" out || { echo "expected '$1', but got: $(tail out)"; exit 1; }
}

# The game ends by itself, even if the input doesn't.
yes close | "$PROGRAM" --seed 1 > out
expect_text 'Week 16, in the dark'
expect_text 'Final score'

# A very long line, and a very long week.
{
  printf 'give '
  yes a | head -n 200000 | tr '\n' ' '
  echo
  yes 'move b after c' | head -n 20000
  echo quit
} | "$PROGRAM" --seed 1 > out
expect_text 'You take Agnes to the charity shop. You have 2 pulls left.'
expect_text 'something jingles'

# An order can only be filled once, however often it's tried.
{
  echo close
  yes 'trade lionel with school' | head -n 10000
  yes 'trade edith with school' | head -n 10000
  echo close
} | "$PROGRAM" --seed 6 > out
[ "$(grep -c 'The school takes' out)" = 1 ] || { echo "expected just one trade"; exit 1; }
expect_text '* The school paid 4 points.'

# Sorting a full, tangled rail over and over costs no pull.
{
  echo "$keep_founders"
  yes close | head -n 3
  yes "$(printf 'sort width\nsort hook')" | head -n 10000
} | "$PROGRAM" --seed 3 > out
[ "$(grep -c 'Week 4 of 16 | 26 of 26 hangers | 3 pulls left' out)" = 10001 ] ||
  { echo "expected a full rail and three pulls after each sort"; exit 1; }

# An order marks a clump every time it's read, and a full rail has a new name for the trade.
{
  printf '%s\n' "$keep_founders" close 'give d u' close 'give t' close
  yes look | head -n 10000
  echo 'trade sybil with school'
} | "$PROGRAM" --seed 1017 > out
[ "$(grep -cF 'Sybil (clump of 2) would do.' out)" = 10003 ] ||
  { echo "expected Sybil's clump after each close and each look"; exit 1; }
expect_text 'Week 4 of 16 | 26 of 26 hangers'
expect_text 'The school takes Kitty and Sybil, and sends Keith:'
