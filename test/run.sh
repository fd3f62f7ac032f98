#!/bin/sh
# Tests the output and exit codes of the built program, $PROGRAM. It runs in an empty folder.
set -eu

"$PROGRAM" --help | grep -q usage

"$PROGRAM" --seed 5 --key > first
"$PROGRAM" --seed 5 --key > second
cmp first second
grep -q 'Who falls off last' first

code=0
"$PROGRAM" --ants 1 2> err || code=$?
test "$code" = 2
grep -q -e '--ants' err

# New sheets get the usual permissions, and a key that was made private stays so.
umask 022
"$PROGRAM" --out week > printed
chmod 600 week/key.txt
"$PROGRAM" --out week > printed
test "$(ls -l week/puzzle.txt | cut -c 1-10)" = -rw-r--r--
test "$(ls -l week/key.txt | cut -c 1-10)" = -rw-------

# A sheet that's a link out of the folder is refused in the same words, with or without a lesson.
echo 'twig 9: 1R 4L' > lesson.txt
mkdir linked
ln -s ../first linked/key.txt
code=0
"$PROGRAM" --lesson lesson.txt --out linked 2> err || code=$?
test "$code" = 1
"$PROGRAM" --out linked 2>&1 | cmp - err
test "$(ls linked)" = key.txt

# A lesson is refused if it's reached by a link that leads out of --out, but its real path works.
mkdir spring
ln -s .. spring/lessons
code=0
"$PROGRAM" --lesson spring/lessons/lesson.txt --out spring 2> err || code=$?
test "$code" = 1
grep -q 'access is denied' err
"$PROGRAM" --lesson lesson.txt --out spring > printed
