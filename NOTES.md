# Notes

## Open questions
- The spec gives no sizes. A puzzle has 2 to 26 ants, one for each initial, on a track of up to
  1,000 cm. With hidden directions it has at most 16, because every choice of directions is tried,
  and 16 ants can already need 8 observations, where 7 ants need 2 to 4. Are those sizes enough, and
  is 8 still "a few"?
- The spec's last line mentions sound, but nothing in the puzzle makes any, so there is no WAV.
- `--out` writes its four files in full, and then renames them into place one by one. A kill, a power
  cut or a disk error in that moment can still leave a puzzle beside another's key, and the line under
  each title then shows which belong together. Is that enough, or should each puzzle get a new folder?
- The puzzle sheet shows its seed, so a pupil who has the program can print the key. Should the seed
  be on the key alone? A puzzle whose key wasn't kept could then never be made again.
- Two observations can be so close that one's ring in the key's chart clips the other's number, as in
  `--ask directions --seed 2390`. That's rare. Should numbers move off their spots to make room?

## Rules that must always hold
1. Meeting times are exact: nothing is rounded, and no meeting is missed or made up.
2. No ant ever passes another.
3. When directions are hidden, exactly one choice of them fits the observations.
4. I'm never asked who leaves first or last when there is a tie.
5. The key is right: its answers, its reasons and its picture all agree with what the ants do.
6. The puzzle that I hand out doesn't give the answers away.
7. The same options and seed make the same puzzle, so I can get its key later.

## Other rules
- Ants are points, start on different whole centimeters, and never start on a twig's end.
- Names run in alphabetical order from the left, or clockwise from a hoop's 0 mark.
- Starting marks are spread out enough to draw, the directions are well mixed, and there's always a
  meeting.
- A twig with a tie for first or last is drawn again, up to 50 times. If a tie remains, as it must
  for two ants on 3 cm, the tied question is left out.
- A hoop on which one lap brings every ant home is drawn again in the same way. Two ants always do.
- Nobody leaves a hoop, so its questions are about meetings, and where the ants are after whole laps.
- An observation is a sighting, a meeting or a fall. Where it can be, it's of an ant that has already
  turned. On a hoop it comes within the first half lap.
- Hidden directions can always be found without guessing, by following the observations back and
  counting, and that way needs every observation. A cleverer argument may need fewer.
- A sighting is never at a moment when that ant could be meeting another.
- A hoop's key draws and lists one lap, even if a question asks about more.
- If `--out` can't write one of its four files, it replaces none of them. That includes a file that's
  read-only or a symbolic link.
- Runs that save to the same folder take turns, unless its disk has no locks.
