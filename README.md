# Ants on a Twig

Makes collision puzzles for a math circle. Named ants walk on a twig or a hoop at 1 cm a second, and
turn back whenever they meet. A puzzle either asks about their fates, such as who falls off last, or
hides which way they were facing and gives a few later observations. The key explains each answer,
lists every meeting, and draws the ants' colored zigzags beside the straight lines hidden in them.

## Running it
Build it with `stet build -o tmp/ants`. Then:

    tmp/ants                                     # a new puzzle about seven ants on a twig
    tmp/ants --seed 1 --key                      # a puzzle that you can make again, with its key
    tmp/ants --on hoop --ants 5 --length 24
    tmp/ants --ask directions --out tmp/week-1   # also saves sheets to print

| Option | Meaning | Default |
|-|-|-|
| `--ask fates` or `directions` | what becomes of the ants, or which way they were facing | `fates` |
| `--on twig` or `hoop` | what they walk on | `twig` |
| `--ants N` | from 2 to 26, or to 16 with hidden directions | 7 |
| `--length CM` | more than the number of ants, and at most 1000 | 60 |
| `--seed N` | which puzzle to make | a new one |
| `--lesson FILE` | makes a whole lesson, in place of the options above | |
| `--answers` | prints only a lesson's answers, for marking, and doesn't go with `--key` | |
| `--key` | prints the key after the puzzle | |
| `--out FOLDER` | saves puzzle.svg, puzzle.txt, key.svg and key.txt there, replacing any old ones | |

The line under each title has the options that make that puzzle again. The largest puzzles take about
a second. The exit code is 2 for a wrong option or a bad lesson, and 1 if something couldn't be read or
written.

A save that fails leaves every sheet as it was, and if the disk won't allow even that, it says that they
may be mixed. After Ctrl-C they're all old or all new. A kill or a power cut can still mix them. Old sheets
that a save doesn't replace stay in the folder, and a warning on standard error names them.

An SVG is one tall sheet, whose pictures keep clear of the page breaks on letter paper and A4. A page
break may still cut through text.

## Lessons
`tmp/ants --lesson week.txt` makes 1 to 12 puzzles from a file like this:

    # warm-up
    twig 100: 20R 50L 70L
    where Bo 17.5
    last

    hoop 60: 7 ants seed 3
    directions

Blank lines, extra spaces and lines that start with # are ignored. A puzzle starts with its track, its
length and its ants, within the limits above. Your own ants are different whole marks in any order, each
with R (right, or clockwise) or L, and are named Ada, Bo, Cleo and so on from the lowest mark. Up to 10
questions follow, one a line. With none, the puzzle gets the usual ones.

| Question | On | Asks |
|-|-|-|
| `first`, `last` | a twig | who falls off first or last, which is an error if it's a tie |
| `fall NAME` | a twig | which end that ant falls from, and when |
| `turns NAME` | a twig | how many times it turns back |
| `home` | a hoop | when a beetle that looks in every lap first finds each ant on its own mark |
| `meetings` | both | how many meetings there are, in the first lap on a hoop |
| `where NAME T` | both | where that ant is after T seconds, a whole or half number from 0.5 to 1000000 |
| `directions` | both | which way each ant was facing. It has to be the only question |

`--key` prints all the keys after all the puzzles. `--out` saves all the puzzles in puzzle.txt and all the
keys in key.txt, with puzzle-1.svg, key-1.svg and so on to hand out one at a time. A bad lesson prints and
saves nothing, and the message names its first bad line.

Each puzzle and key shows the puzzle's first line, tidied, like `(twig 100: 20R 50L 70L)`. To get an old
sheet's key, type that as one line of a new lesson, without the parentheses, and add the same questions.
If it had the usual questions, type its first line alone. A hoop's "Who is on Dot's starting mark" can't be
typed.
If you hide the directions of your own ants, that line is the answer, so only the key shows it. Keep
that key.

If you use a seed or a set of marks twice, one puzzle may show the very directions that another hides. The
lesson is still made, with a warning for each such pair.

The largest lesson of questions takes about a second. Hiding the directions of 16 of your own ants on
1,000 cm can take 7 seconds a puzzle, when the first observation comes late.

## What's proved
A lap is the time that it takes to walk the length of the twig or hoop.

- No ant ever passes another, on a twig or around a hoop. Each walks at the one speed, and turns just
  when it meets another.
- Meeting times are exact, since ants can only meet on a half second. Every meeting in the first lap is
  found, once and in order of time, and none is made up.
- Every ant falls off a twig within one lap, and never comes back or meets another.
- You're never asked who falls off first or last when it's a tie. Without a tie, a twig's usual questions
  always ask it, and the answer is the right ant.
- Every other answer about fates is what the ants do:
  - on a twig, when and at which end an ant falls, and how often it turns
  - on a hoop, who is where after whole laps, and the first lap that brings everyone home
  - on both, how many meetings there are in the first lap, and where an ant is at any time, however
    late, or that it has fallen by then
- Each observation is true: that ant is seen, meets its neighbor or falls off at that time and place.
- Sorting your own ants by their marks keeps each one's mark and direction, and adds none.
- A lesson's questions about fates keep their order, and each is answered for the ant and the time that
  you asked about. The calculation refuses one just when it's a tie or is for the other track.

The proofs cover the calculation, and not what comes before or after it. These are only tested:
- reading a lesson, holding it to its limits, and passing its ants and questions to the calculation
- putting the answers and observations into words and pictures
- the key's explanations, which are worked out separately from its answers
- that the calculation always finishes without crashing, and that a seed always gives a puzzle

## What's checked on every run
Exactly one choice of hidden directions fits the observations. Before a puzzle is shown, the ants are
walked for every choice, and the program stops if another fits. It's proved that this check can't be
skipped, and that it misses no choice that fits. That it never has to stop the program is only tested.

## What's only tested
Most scripts in test/ read the saved sheets, from 2 ants on 3 cm up to the largest puzzles, and
lessons whose ants are crowded, tie or never meet. They share no code with the program, and walk the ants
collision by collision in exact fractions.

| Script | What it checks |
|-|-|
| solve.py | The printed answers and meetings are right, and only the key's directions fit the printed observations. Above 8 ants, it only tries turning one ant at a time. |
| reasons.py | The names, numbers and directions in the reasons for the fates are right. |
| deductions.py | Each step of a deduction follows from those before it, and they end in the key's answer. |
| explanations.py | Each sentence of the key's paragraphs on the trick and on counting is true of the ants. |
| lineups.py | Each drawn ant has the right name, mark and direction, and a hidden direction isn't shown. |
| names.py | Each name in a picture is large enough, on the page and clear of other text, by estimated letter widths. |
| first_lines.py | A lesson's first line in an SVG is styled like the line above, on the page and clear of the rest, by estimated letter widths. |
| page_breaks.py | Each picture, with its labels, is above 1,050 px or between 1,180 and 2,100 px, and is only moved if it has to be. |
| paths.py | The key's zigzags, straight lines, dots and rings are where its axes say they should be. |
| words.py | A puzzle has its rules and its task and nothing else, and each SVG has its text's words. |
| seeds.sh | 220 sets of options still make the puzzles that they always have. |
| lessons.sh | So do 12 puzzles about a lesson's own ants, and the largest lesson of questions runs. |
| faults.py | A real save isn't mixed without a word when a write, a sync or a rename fails, or Ctrl-C comes during the renames. It needs strace. |
| append_only.sh | A sheet that can't be replaced leaves the folder as it was. It needs the right to run `chattr +a`. |

The tests in src/ compare the walks, answers and clues with a model that has no collisions. They also
cover the options, how scenes and observations are chosen, that the observations are few, and that a
seed's puzzle is always found. For lessons, they cover each error, that a puzzle is the same
whichever others are around it, that the first line on a sheet makes the same puzzle again, and that it's
left off a puzzle that hides your own ants' directions. Both warnings are checked on random lessons and
folders. Saving is tested with a full disk, read-only files, two runs at once, and a failure or Ctrl-C at
each call to a simulated disk.

Apart from the names, the first lines and the page breaks, nothing checks how the sheets look.
