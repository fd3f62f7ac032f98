#!/bin/sh
# Tests the output and exit codes of the built program, $PROGRAM. It runs in an empty folder.
set -eu

"$PROGRAM" --help | grep -q usage

"$PROGRAM" --seed 5 --key > first
"$PROGRAM" --seed 5 --key > second
cmp first second
grep -q 'Who falls off last' first

code=0
"$PROGRAM" --ants 1 2> err || code=$?
test "$code" = 2
grep -q -e '--ants' err
