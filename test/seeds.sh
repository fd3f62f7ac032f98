#!/bin/sh
# Sheets that were handed out carry their seeds, so each seed has to go on making the same puzzle.
# If a sum changes, compare the puzzles with the last release's, and only accept a change of wording.
set -eu

# The small tracks are often drawn again for a tie, and the last seed is the largest there is.
expect_sum() {
  for size in "2 --length 3" "4 --length 9" "7 --length 60" "12 --length 13" "12 --length 1000"; do
    for seed in 0 1 2 3 4 5 6 7 8 999999 72057594037927936; do
      "$PROGRAM" --ask "$1" --on "$2" --ants $size --seed "$seed"
    done
  done > puzzles
  sum=$(cksum < puzzles)
  test "$sum" = "$3" || { echo "the puzzles about $1 on a $2 have changed: $sum"; exit 1; }
}

expect_sum fates twig "2875247167 40280"
expect_sum fates hoop "2713635635 43849"
expect_sum directions twig "67179046 40673"
expect_sum directions hoop "2114392004 36943"
