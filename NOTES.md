# Notes

## Open questions
None.

## Rules that must always hold
1. Meeting times are exact: nothing is rounded, and no meeting is missed or made up.
2. No ant ever passes another.
3. When directions are hidden, exactly one choice of them fits the observations.
4. I'm never asked who leaves first or last when there is a tie.
5. The key is right: its answers, its reasons and its picture all agree with what the ants do.
6. The puzzle that I hand out doesn't give the answers away.
7. The same options and seed make the same puzzle, so I can get its key later.
8. Every answer in a lesson is what my ants, just as I wrote them, really do, however late I ask.
9. A lesson's puzzle depends only on its own lines. Rerunning the lesson, or adding, removing or moving
   other puzzles, changes only the numbering.
10. Any first line that a sheet shows, typed without its parentheses as one line of a new lesson, with
    the same questions, makes the same puzzle again.
11. A lesson's puzzle keeps the ants, questions, observations and answers that it has always had.
12. A save that fails, or that I interrupt, never leaves old and new sheets mixed without telling me.
13. Each picture in an SVG, with its labels, lies wholly above 1,050 px, or wholly between 1,180 and
    2,100 px, so that no page break cuts it.

Rules 1 to 7 hold for every puzzle of a lesson too. Where one puzzle gives another's answer away, rule 9
keeps both as they are, and I get a warning.

## Other rules
- Ants are points, start on different whole centimeters, and never start on a twig's end.
- Names run in alphabetical order from the left, or clockwise from a hoop's 0 mark.
- A track has more centimeters than ants, so a hoop with an ant on every mark is refused.
- A seed's starting marks are spread out enough to draw, its directions are well mixed, and there's
  always a meeting. My own ants are used as given, even if they're crowded, tie or never meet.
- A seed's twig with a tie for first or last is drawn again, up to 50 times. If a tie remains, as it
  must for two ants on 3 cm, or if my own ants tie, the usual questions leave out the tied one. Asking
  for it in a lesson is an error.
- A seed's hoop on which one lap brings every ant home is drawn again in the same way. Two ants always
  do.
- So a seed can give other ants with `directions`, which never draws again. With questions of my own,
  it gives the ants of `--ask fates`.
- Nobody leaves a hoop, so its usual questions are about meetings, and where the ants are after whole
  laps.
- My own ants always get the same usual questions and observations, in whatever order I write them.
- The key explains every answer by the trick, in sentences that stay true and natural when nobody meets
  or all face one way.
- Every name in a picture can be read. Ants that start closer than 1/54 of the track, which a seed's
  never do, are drawn spread out, each with a thread to its mark.
- An observation is a sighting, a meeting or a fall. Where it can be, it's of an ant that has already
  turned. On a hoop it comes within the first half lap.
- Hidden directions can always be found without guessing, by following the observations back and
  counting, and that way needs every observation. A cleverer argument may need fewer. If that way can't
  settle my own ants, `directions` is an error.
- A sighting is never at a moment when that ant could be meeting another.
- Sightings come only at whole seconds, so some hoops refuse `directions`, as `hoop 12: 0R 2R 4R 6R 8R 10R`
  does.
- Rings in the key's chart may hide each other's numbers, since the list below it has them all.
- An SVG is 800 px wide. A picture that would cross 1,050 px starts at 1,180 px instead, at its full size,
  and the text after it follows. Nothing else is moved for a page break.
- A hoop's key draws and lists one lap, even if a question asks about more.
- A lesson's words, names, R and L have to be in the case shown, and a comment needs a line of its own.
  A time may have extra zeros, like 17.50. A question may be asked twice.
- A lone carriage return doesn't end a lesson's line, and a no-break space isn't a space.
- A lesson's puzzles and keys show the puzzle's first line under `(ants --lesson FILE)`, except on a
  puzzle that hides my own ants' directions. It's tidied: my own ants in order of their marks, no leading
  zeros, no space before the colon, and single spaces elsewhere.
- In text, that line is in parentheses, and breaks at the last space that fits in 78 characters, with no
  indent. In an SVG it's small and gray, has no parentheses, wraps if it must, stays on the page and
  touches nothing.
- A bad lesson's message names the first line that can't follow those above it, counting blank lines and
  comments. A lesson with no puzzle is blamed on line 1.
- The warning that one puzzle shows what another hides comes just when the directions are the same, ant for
  ant, and so are the seeds or the starting marks, whatever the tracks and lengths. My own ants have no
  seed. Each pair gets a line, in order of the hiding puzzle and then the showing one.
- Warnings go to standard error, and only once a run has succeeded, which includes printing. They change
  neither the exit code nor what's printed or saved.
- A save that fails, at whatever step, exits with 1, leaves every sheet as it was and adds none. A sheet
  that's read-only or a symbolic link makes it fail. If the disk won't let the old sheets be put back, the
  message says "may be mixed", and they stay in the folder as `.ants-NUMBER-old-NAME~`.
- Ctrl-C during a save lets it finish, and then ends the run, with nothing printed. If that save fails, it's
  reported as usual. A run that's still waiting for its turn ends at once.
- A kill or a power cut can mix the sheets, and leave such temporary files. The next good save removes all
  that are named `.ants-…~`, unless the disk has no locks.
- `--out` leaves other files alone, even the last sheets of an earlier, longer lesson. It refuses, with
  exit code 2, to save over the lesson's own file.
- A lesson is refused, with exit code 1, if it's reached by a link inside `--out` that leads out of that
  folder. Its real path works.
- After a good save, one last warning names the old sheets: any of puzzle.svg, key.svg, puzzle-1.svg,
  key-1.svg and so on to key-12.svg that's there and that this run didn't save, in that order.
- Printing comes after saving. If only the printing fails, the run exits with 1, and the sheets are all new.
- Runs that save to the same folder take turns, unless its disk has no locks.
