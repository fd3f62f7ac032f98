# Notes

## Open questions
- A lesson keeps today's limit that a track has more centimeters than ants, so a hoop with an ant on
  every mark, like `hoop 3: 0R 1L 2R`, is refused. Should my own ants be allowed to fill a hoop?
- With `directions` and my own crowded ants, observations can be so close that their rings in the key's
  chart hide each other's numbers. The clipped number was accepted as rare, and here it's common, as with
  16 ants on neighboring marks of 1,000 cm. The list below the chart has them all. Is that fine too?

## Rules that must always hold
1. Meeting times are exact: nothing is rounded, and no meeting is missed or made up.
2. No ant ever passes another.
3. When directions are hidden, exactly one choice of them fits the observations.
4. I'm never asked who leaves first or last when there is a tie.
5. The key is right: its answers, its reasons and its picture all agree with what the ants do.
6. The puzzle that I hand out doesn't give the answers away.
7. The same options and seed make the same puzzle, so I can get its key later.
8. Every answer in a lesson is what my ants, just as I wrote them, really do, however late I ask.
9. A lesson's puzzle depends only on its own lines. Rerunning the lesson, or adding, removing or moving
   other puzzles, changes only the numbering.

Rules 1 to 7 hold for every puzzle of a lesson too.

## Other rules
- Ants are points, start on different whole centimeters, and never start on a twig's end.
- Names run in alphabetical order from the left, or clockwise from a hoop's 0 mark.
- A seed's starting marks are spread out enough to draw, its directions are well mixed, and there's
  always a meeting. My own ants are used as given, even if they're crowded, tie or never meet.
- A seed's twig with a tie for first or last is drawn again, up to 50 times. If a tie remains, as it
  must for two ants on 3 cm, or if my own ants tie, the usual questions leave out the tied one. Asking
  for it in a lesson is an error.
- A seed's hoop on which one lap brings every ant home is drawn again in the same way. Two ants always
  do.
- So a seed can give other ants with `directions`, which never draws again. With questions of my own,
  it gives the ants of `--ask fates`.
- Nobody leaves a hoop, so its usual questions are about meetings, and where the ants are after whole
  laps.
- My own ants always get the same usual questions and observations, in whatever order I write them.
- The key explains every answer by the trick, in sentences that stay true and natural when nobody meets
  or all face one way.
- Every name in a picture can be read. Ants that start closer than 1/54 of the track, which a seed's
  never do, are drawn spread out, each with a thread to its mark.
- An observation is a sighting, a meeting or a fall. Where it can be, it's of an ant that has already
  turned. On a hoop it comes within the first half lap.
- Hidden directions can always be found without guessing, by following the observations back and
  counting, and that way needs every observation. A cleverer argument may need fewer. If that way can't
  settle my own ants, `directions` is an error.
- A sighting is never at a moment when that ant could be meeting another.
- A hoop's key draws and lists one lap, even if a question asks about more.
- A lesson's words, names, R and L have to be in the case shown, and a comment needs a line of its own.
  A time may have extra zeros, like 17.50. A question may be asked twice.
- A bad lesson's message names the first line that can't follow those above it, counting blank lines and
  comments. A lesson with no puzzle is blamed on line 1.
- If `--out` can't write one of its files, it replaces none of them. That includes a file that's
  read-only or a symbolic link. A kill or a power cut while they're renamed into place can mix them.
- `--out` leaves other files alone, even the last sheets of an earlier, longer lesson. It refuses, with
  exit code 2, to save over the lesson's own file.
- Runs that save to the same folder take turns, unless its disk has no locks.
