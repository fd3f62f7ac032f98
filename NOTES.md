# Notes

## Open questions
None.

## Rules that must always hold
These hold for every puzzle, alone or in a lesson.

1. Meeting times are exact: nothing is rounded, and no meeting is missed or made up.
2. No ant ever passes another.
3. When directions are hidden, exactly one choice of them fits the observations.
4. I'm never asked who leaves first or last when there is a tie.
5. The key is right. Its answers, its reasons and its picture all agree with what the ants do, however late
   I ask, and my own ants are just as I wrote them, even if they're crowded, tie or never meet.
6. The puzzle that I hand out doesn't give its answers away.
7. I can always make a puzzle again, with the same ants, questions, observations and answers, even in a later
   release. It depends only on its options and seed, or on its own lines in a lesson, and the first line that
   a sheet shows does as well as the one that I wrote. Other puzzles change only its numbering, even if one
   gives its answer away.
8. A save that fails, or that I interrupt, never leaves old and new sheets mixed without telling me.
9. Each picture in an SVG, with its labels, lies wholly above 1,050 px, or wholly between 1,180 and
   2,100 px, so that no page break cuts it.

## Other rules
### Ants and questions
- Ants are points, start on different whole centimeters, and never start on a twig's end. A hoop with an ant
  on every mark is refused.
- Names run in alphabetical order from the left, or clockwise from a hoop's 0 mark.
- A seed's starting marks are spread out enough to draw, its directions are well mixed, and there's
  always a meeting.
- A seed's ants are drawn again, up to 50 times, if a twig has a tie for first or last, or if one lap of a
  hoop brings every ant home, as it always does for two. Questions of my own get those same ants.
  `directions` never draws again, so it can get others from the same seed.
- If a tie remains, as it must for two ants on 3 cm, or if my own ants tie, the usual questions leave out
  the tied one.
- Nobody leaves a hoop, so its usual questions are about meetings, and where the ants are after whole laps.
- The order in which I write my own ants doesn't change their usual questions or their observations.

### Hidden directions
- An observation is a sighting, a meeting or a fall. Where it can be, it's of an ant that has already
  turned. On a hoop it comes within the first half lap.
- Hidden directions can always be found without guessing, by following the observations back and
  counting, and that way needs every observation. A cleverer argument may need fewer. If that way can't
  settle my own ants, `directions` is an error.
- Sightings come only at whole seconds, and never when that ant could be meeting another. So some hoops
  refuse `directions`, as `hoop 12: 0R 2R 4R 6R 8R 10R` does.

### Sheets
- The key explains every answer by the trick, in sentences that stay true and natural when nobody meets
  or all face one way.
- A hoop's key draws and lists one lap, even if a question asks about more.
- Every name in a picture can be read. Ants that start closer than 1/54 of the track, which a seed's
  never do, are drawn spread out, each with a thread to its mark.
- Rings in the key's chart may hide each other's numbers, since the list below it has them all.
- An SVG is 800 px wide. A picture that would cross 1,050 px starts at 1,180 px instead, at its full size,
  and the text after it follows.
- A sheet's first line goes under `(ants --lesson FILE)`. Tidied, it has my own ants in order of their marks,
  no leading zeros, no space before the colon, and single spaces elsewhere.
- In text, that line breaks at the last space that fits in 78 characters, with no indent. In an SVG it's
  small and gray, has no parentheses, wraps if it must, stays on the page and touches nothing.

### Lesson files
- A lesson's words, names, R and L have to be in the case shown, and a comment needs a line of its own.
  A time may have extra zeros, like 17.50. A question may be asked twice.
- A lone carriage return doesn't end a lesson's line, and a no-break space isn't a space.
- The first bad line is the first that can't follow those above it, and its number counts blank lines and
  comments. A lesson with no puzzle is blamed on line 1.

### Saving
- `--out` refuses, with exit code 2, to save over the lesson's own file.
- A lesson is refused, with exit code 1, if it's reached by a link inside `--out` that leads out of that
  folder. Its real path works.
- A sheet that's read-only or a symbolic link makes a save fail, and a save that fails adds no sheet.
- If the old sheets can't be put back, they stay in the folder as `.ants-NUMBER-old-NAME~`. A kill or a power
  cut can leave such temporary files too. The next good save removes all that are named `.ants-…~`, unless
  the disk has no locks.
- Runs that save to the same folder take turns, unless its disk has no locks.
- Ctrl-C during a save lets it finish, and then ends the run, with nothing printed. If that save fails, it's
  reported as usual. A run that's still waiting for its turn ends at once.
- Printing comes after saving. If only the printing fails, the run exits with 1, and the sheets are all new.

### Warnings
- Warnings go to standard error, and only once a run has succeeded, which includes printing. It still exits
  with 0.
- One puzzle counts as showing what another hides just when the directions are the same, ant for ant, and so
  are the seeds or the starting marks, whatever the tracks and lengths. My own ants have no seed. The pairs
  come in order of the hiding puzzle and then the showing one.
- The warning about old sheets comes last. It names any of puzzle.svg, key.svg, puzzle-1.svg, key-1.svg and
  so on to key-12.svg that's there and that this run didn't save, in that order.
