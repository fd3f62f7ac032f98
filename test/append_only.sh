#!/bin/sh
# A sheet that may be written but not replaced stops a save, which leaves the folder as it was.
set -eu

"$PROGRAM" --seed 1 --out before > printed
cp -R before d
chattr +a d/key.txt 2> "$SKIP_FILE" || exit 0
rm "$SKIP_FILE"
trap 'chattr -a d/key.txt' EXIT

code=0
"$PROGRAM" --seed 2 --out d 2> err || code=$?
test "$code" = 1
test "$(cat err)" = 'ants: "d/key.txt": access is denied'
diff -rq before d
