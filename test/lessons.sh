#!/bin/sh
# Runs whole lessons through the built program.
set -eu

# Lessons that were handed out have to go on getting the same usual questions and observations.
# If the sum changes, compare the puzzles with the last release's, and only accept a change of wording.
for ants in "5R 12R 26L 31L 37R" "1L 2L 3L 4L" "9R 8L 7R 6L 5R 4L 50L"; do
  printf 'twig 60: %s\nhoop 60: %s\n' "$ants" "$ants"
  printf 'twig 60: %s\ndirections\nhoop 60: %s\ndirections\n' "$ants" "$ants"
done > own.txt
sum=$("$PROGRAM" --lesson own.txt | cksum)
test "$sum" = "777185837 7966" || { echo "the puzzles about my own ants have changed: $sum"; exit 1; }

# This has the most puzzles, ants and questions, asked as late as can be, on a hoop that takes as many
# laps as any to repeat. With 13 ants facing one way and 12 the other, that's 25.
ants=$(for mark in $(seq 0 2 22); do printf '%sR %sL ' "$mark" $((mark + 1)); done)
for _ in $(seq 12); do
  echo "hoop 1000: $ants 24R"
  for _ in $(seq 10); do echo "where Ada 1000000"; done
done > late.txt
"$PROGRAM" --lesson late.txt --answers --out late > answers
test "$(grep -c ' At 0 cm\.$' answers)" = 120
test "$(ls late | wc -l)" -eq 26

# The slowest puzzle hides 16 directions, and has only a late observation to rule the others out.
printf 'twig 1000: %s\ndirections\n' "$(printf '%sR ' $(seq 16))" > slow.txt
"$PROGRAM" --lesson slow.txt --answers | grep -q '^1\.1 Ada R, Bo R, .*, Pip R\.$'
