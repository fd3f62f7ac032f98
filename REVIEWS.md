# Reviews

## 2027-01-09, at b840e63
**No bug found.**

### For the owner to decide
1. **A key can be lost for good.** A sheet that hides your own ants' directions has no first line (the
   open question in NOTES.md). I saved `twig 60: 5R 12R 26L` with `directions`, rewrote week.txt, and saved
   to the same folder. The key was replaced without a warning, and no file had those directions any more.
   Should the sheet carry a code, or is a new folder each week enough?
2. **Ctrl-C during `--out` can leave a puzzle beside the wrong key.** NOTES.md allows this for a kill or a
   power cut. I pressed Ctrl-C, as a signal, at a random moment in each of 300 saves of 12 puzzles over 12
   others. 44 left old and new sheets mixed, and 27 of those had a puzzle and a key that didn't match. A
   kill did much the same. The save is over in a moment, and running it again mends the folder. Is that
   enough?
3. **Old sheets stay in a reused folder.** A lesson of 1 saved over one of 12 leaves puzzle-2.svg to
   puzzle-12.svg, as NOTES.md says, so printing the whole folder hands out last week's too. Their keys stay
   with them. Should it warn?
4. **Some hoops are refused that could be puzzles.** `hoop 12: 0R 2R 4R 6R 8R 10R` with `directions` gets
   "following observations back and counting can't settle these ants' directions". Yet "After 0.5 s, Ada
   is at 0.5 cm" settles Ada in just that way, and so on for the rest. Sightings only come at whole
   seconds, which NOTES.md doesn't say. Every such refusal that I saw was of a hoop whose ants all face
   one way. Is that fine?
5. **A hoop's usual questions can't all be typed back.** To get an old key, README.md says to add the same
   questions, but a lesson has no way to ask "Who is on Dot's starting mark after 1020 s?", as
   `hoop 60: 7 ants seed 3` does. The first line with no questions does give that key. Should README.md
   say so?

### What I tried
- **Answers, reasons and pictures:** about 70,000 random puzzles, each through one of eight checkers in
  test/, with my own inputs: 2 to 26 ants, up to 1,000 cm, full tracks, crowds at an end or across a hoop's
  0, ants that all face one way, and times at falls and whole laps. All agreed. I read seven keys by hand.
- **First lines:** about 1,500 untidy ones were tidied and wrapped as the ticket says, and made the same
  puzzle and key again. A seed gave the same puzzle in a lesson as with `--seed`.
- **Layout:** I measured 288 SVGs in Chromium, and looked at six more. No text left its page. Two pairs of
  labels overlapped, all of them bare numbers in a key, where rings may hide each other.
- **Lesson files:** a byte order mark, CRLF, tabs, UTF-16, no last newline, numbers at and past their limits,
  3 million comments, a pipe, the program's own output, and file names with markup, a newline or bad UTF-8.
  Each was read rightly or refused.
- **Saving:** a folder, a link or a pipe in place of the last sheet, too few open files, the lesson inside
  `--out` by four routes, and six runs at once. No sheets were mixed, and the lesson was never replaced.
  I couldn't try a read-only sheet, since my user may write any file.
- **Time:** the slowest of 110 puzzles that hide 16 ants on 1,000 cm was `1R 2R … 16R` on a twig. A lesson of
  12 of those took 47 s, which is within what README.md says. No seed's took a second.
