# Reviews

## 2027-01-09, at 84afd9e
**One bug, in saving.** I looked where the review below didn't, and its five points still stand.

### Bug: a save that fails late replaces some sheets, and leaves a puzzle with the wrong key
**Input.** The disk takes a file's bytes, and only says that it's full when the file is synced, as a network
drive or a quota may. I had no such disk, so strace gave that answer for key.txt, the fifth sync:

    ants --seed 1 --out d
    strace -f -o /dev/null -e inject=fsync:error=ENOSPC:when=5 ants --seed 2 --out d
    grep -o -m1 'seed [0-9]*' d/*

**Right answer.** Exit 1, with all four sheets still seed 1's. NOTES.md says "If `--out` can't write one of
its files, it replaces none of them", and excepts only a kill or a power cut.

**What it did.** It said `ants: "d/key.txt": the disk is full` and exited with 1, but replaced the other
three sheets after that failure. So puzzle.txt was seed 2's and key.txt was seed 1's, and the old puzzle was
gone. The message doesn't say that anything was replaced. The same happens for each of the four files, for
a quota or an I/O error, and in a lesson, where puzzle-1.svg was new and key-1.svg old.

A sheet that may be written but not replaced leaves the same mix, and that needs no strace. Run
`chattr +a d/key.txt` between the two saves, and the second says "access is denied" and replaces the other
three. Both cases are rare: a disk that's full at the write itself leaves every old sheet alone.

### For the owner to decide
1. **One seed used twice in a lesson can give hidden directions away.** With `twig 60: 7 ants seed 1`, and
   then `twig 100: 7 ants seed 1` with `directions`, puzzle 1 shows R R L R L L R, which is puzzle 2's answer.
   That held for 180 of 200 seeds on those twigs, and for all 200 on two hoops. Rule 9 keeps a puzzle from
   looking at the others, but rule 6 is at stake. Should it warn, or README.md say to vary the seed?
2. **A linked lesson is refused if the link is inside `--out`.** With `lessons` a link to a folder
   elsewhere, `--lesson lessons/jan.txt` works, and adding `--out .` gives "access is denied", exit 1 and
   advice to edit package.stet. Stet does this on purpose, against planted links. Giving the lesson's real
   path works. Should README.md say so?
3. **A printed key can be cut through its chart.** An SVG is one tall page. Chromium prints the key of
   `--seed 1 --on hoop --ask directions` on two letter pages, and the break falls in the middle of the
   zigzags. The three puzzles that I printed took a page each. Is that fine?

### What I tried
- **Every small puzzle:** all 12,468 ways to place and face ants on 3 to 8 cm, against a walker of my own.
  I asked each question of each ant, at every half second of a lap and at the latest times: 1.2 million
  answers, all right. Every tie was refused, and each hidden puzzle had one fit among all the choices. The
  92 that refused `directions` were hoops whose ants all face one way, as in point 4 below.
- **Older builds:** about 4,000 seeds and 4,000 sets of my own ants, over every length from 3 to 1,000 cm.
  The seeds give the first version's puzzles, and the same keys and SVGs as before lessons. My own ants
  give the same text as before first lines, apart from that line.
- **Options and paths:** about 60 odd ones, such as repeats, huge seeds, empty names, `..`, links and
  /dev/stdin, and a full or closed output. Only point 2 was a surprise.
- **Saving:** a limit on file size, a hard link, and, by strace, a read-only sheet, a failed write, no locks,
  and a kill before the renames. None mixed the sheets, and the next run cleared the kill's hidden files.
- **Lesson text:** about 20 files with no-break spaces, control characters, commas or stray marks. Each was
  read rightly or refused, except that a lone CR doesn't end a comment.
- **Time:** the slowest of 200 crowded puzzles that hide 16 ants on 1,000 cm took 5.3 s.

## 2027-01-09, at b840e63
**No bug found.**

### For the owner to decide
1. **A key can be lost for good.** A sheet that hides your own ants' directions has no first line (the
   open question in NOTES.md). I saved `twig 60: 5R 12R 26L` with `directions`, rewrote week.txt, and saved
   to the same folder. The key was replaced without a warning, and no file had those directions any more.
   Should the sheet carry a code, or is a new folder each week enough?
2. **Ctrl-C during `--out` can leave a puzzle beside the wrong key.** NOTES.md allows this for a kill or a
   power cut. I pressed Ctrl-C, as a signal, at a random moment in each of 300 saves of 12 puzzles over 12
   others. 44 left old and new sheets mixed, and 27 of those had a puzzle and a key that didn't match. A
   kill did much the same. The save is over in a moment, and running it again mends the folder. Is that
   enough?
3. **Old sheets stay in a reused folder.** A lesson of 1 saved over one of 12 leaves puzzle-2.svg to
   puzzle-12.svg, as NOTES.md says, so printing the whole folder hands out last week's too. Their keys stay
   with them. Should it warn?
4. **Some hoops are refused that could be puzzles.** `hoop 12: 0R 2R 4R 6R 8R 10R` with `directions` gets
   "following observations back and counting can't settle these ants' directions". Yet "After 0.5 s, Ada
   is at 0.5 cm" settles Ada in just that way, and so on for the rest. Sightings only come at whole
   seconds, which NOTES.md doesn't say. Every such refusal that I saw was of a hoop whose ants all face
   one way. Is that fine?
5. **A hoop's usual questions can't all be typed back.** To get an old key, README.md says to add the same
   questions, but a lesson has no way to ask "Who is on Dot's starting mark after 1020 s?", as
   `hoop 60: 7 ants seed 3` does. The first line with no questions does give that key. Should README.md
   say so?

### What I tried
- **Answers, reasons and pictures:** about 70,000 random puzzles, each through one of eight checkers in
  test/, with my own inputs: 2 to 26 ants, up to 1,000 cm, full tracks, crowds at an end or across a hoop's
  0, ants that all face one way, and times at falls and whole laps. All agreed. I read seven keys by hand.
- **First lines:** about 1,500 untidy ones were tidied and wrapped as the ticket says, and made the same
  puzzle and key again. A seed gave the same puzzle in a lesson as with `--seed`.
- **Layout:** I measured 288 SVGs in Chromium, and looked at six more. No text left its page. Two pairs of
  labels overlapped, all of them bare numbers in a key, where rings may hide each other.
- **Lesson files:** a byte order mark, CRLF, tabs, UTF-16, no last newline, numbers at and past their limits,
  3 million comments, a pipe, the program's own output, and file names with markup, a newline or bad UTF-8.
  Each was read rightly or refused.
- **Saving:** a folder, a link or a pipe in place of the last sheet, too few open files, the lesson inside
  `--out` by four routes, and six runs at once. No sheets were mixed, and the lesson was never replaced.
  I couldn't try a read-only sheet, since my user may write any file.
- **Time:** the slowest of 110 puzzles that hide 16 ants on 1,000 cm was `1R 2R … 16R` on a twig. A lesson of
  12 of those took 47 s, which is within what README.md says. No seed's took a second.
