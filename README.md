# Ants on a Twig

This program makes puzzles for a math circle, each with a key and with sheets to print. Named ants walk
on a twig or a hoop, and turn back whenever they meet. A puzzle either asks about their fates, such as who
falls off last, or hides which way they were facing and gives a few later observations.

The puzzles look laborious until someone sees the trick: two ants that turn back look just like two that
walk through each other. The key uses that to explain each answer. It also lists every meeting, and draws
the ants' colored zigzags beside the straight lines hidden in them.

## Making a puzzle
Build the program once, and then ask it for a puzzle:

    stet build -o tmp/ants
    tmp/ants --seed 1

It prints this:

    Ants on a Twig
    (ants --ask fates --on twig --ants 7 --length 60 --seed 1)

    7 ants stand on a twig that is 60 cm long, marked from its left end. They all
    set off at the same moment, and walk at 1 cm a second. Whenever two ants meet,
    both turn back at once. An ant that reaches an end falls off.

        Ada  at  12 cm, facing right
        Bo   at  16 cm, facing right
        Cleo at  25 cm, facing left
        Dot  at  31 cm, facing right
        Eli  at  36 cm, facing left
        Finn at  43 cm, facing left
        Gus  at  47 cm, facing right

    QUESTIONS

    1.  Who falls off first, and when?

    2.  Who falls off last, and when?

    3.  Which end does Cleo fall from, and when?

    4.  How many meetings are there in all?

    5.  How many times does Cleo turn back?

The line under the title has the options that make the same puzzle again, so you can get its key later by
adding `--key`. Leave out `--seed` to get a new puzzle each time. To get sheets to hand out, name a folder:

    tmp/ants --seed 1 --out tmp/week-1

That saves the puzzle and its key with pictures, as puzzle.svg and key.svg, and as plain text, in puzzle.txt
and key.txt. You can print an SVG from a browser. It's one tall sheet, whose pictures keep clear of the page
breaks on letter paper and A4. A page break may still cut through text.

These are all the options. Even the largest puzzle that they make takes only about a second.

| Option | Meaning | Default |
|-|-|-|
| `--ask fates` or `directions` | what becomes of the ants, or which way they were facing | `fates` |
| `--on twig` or `hoop` | what they walk on | `twig` |
| `--ants N` | from 2 to 26, or to 16 with hidden directions | 7 |
| `--length CM` | more than the number of ants, and at most 1000 | 60 |
| `--seed N` | which puzzle to make | a new one |
| `--lesson FILE` | makes a whole lesson, in place of the options above | |
| `--answers` | prints only a lesson's answers, for marking, and doesn't go with `--key` | |
| `--key` | prints the key after the puzzle | |
| `--out FOLDER` | saves puzzle.svg, puzzle.txt, key.svg and key.txt there, replacing any old ones | |

## Making a lesson
A lesson is a file of 1 to 12 puzzles, in which you can place the ants and choose the questions. Save this
as tmp/week.txt:

    # warm-up
    twig 100: 20R 50L 70L
    where Bo 17.5
    last

    hoop 60: 4 ants seed 3
    directions

Then `tmp/ants --lesson tmp/week.txt` prints both puzzles, and `tmp/ants --lesson tmp/week.txt --answers`
prints a list for marking:

    1.1 At 37.5 cm.
    1.2 Cleo, after 80 s.
    2.1 Ada R, Bo L, Cleo R, Dot R.

Blank lines, extra spaces and lines that start with # are ignored. A puzzle's first line gives its track,
its length and its ants, within the limits above. The ants can come from a seed, or be your own. Your own
ants are different whole marks in any order, each with R (right, or clockwise) or L, and are named Ada, Bo,
Cleo and so on from the lowest mark. Up to 10 questions follow, one a line. With none, the puzzle gets the
usual ones.

| Question | On | Asks |
|-|-|-|
| `first`, `last` | a twig | who falls off first or last, which is an error if it's a tie |
| `fall NAME` | a twig | which end that ant falls from, and when |
| `turns NAME` | a twig | how many times it turns back |
| `home` | a hoop | when a beetle that looks in every lap first finds each ant on its own mark |
| `meetings` | both | how many meetings there are, in the first lap on a hoop |
| `where NAME T` | both | where that ant is after T seconds, a whole or half number from 0.5 to 1000000 |
| `directions` | both | which way each ant was facing. It has to be the only question |

`--key` prints all the keys after all the puzzles. `--out` saves all the puzzles in puzzle.txt and all the
keys in key.txt, with puzzle-1.svg, key-1.svg and so on to hand out one at a time.

If you use a seed or a set of marks twice, one puzzle may show the very directions that another hides. The
lesson is still made, with a warning for each such pair.

The largest lesson of questions takes about a second. Hiding the directions of 16 of your own ants on
1,000 cm can take 7 seconds a puzzle, when the first observation comes late.

### Getting an old sheet's key
Each puzzle and key shows the puzzle's first line, tidied, like `(twig 100: 20R 50L 70L)`. Type that as one
line of a new lesson, without the parentheses, and add the same questions. If the sheet had the usual
questions, type its first line alone. A hoop's "Who is on Dot's starting mark" can't be typed as a question.

If you hide the directions of your own ants, the first line is the answer, so only the key shows it. Keep
that key.

## When something goes wrong
The exit code is 2 for a wrong option or a bad lesson, and 1 if something couldn't be read or written. A bad
lesson prints and saves nothing, and the message names its first bad line.

A save that fails leaves every sheet as it was, and if the disk won't allow even that, it says that they
may be mixed. After Ctrl-C they're all old or all new. A kill or a power cut can still mix them.

A save leaves the folder's other files alone. If some are old sheets, such as the last ones of a longer
lesson, a warning names them, so that you don't hand them out by mistake.

## What's proved
Stet's compiler proves the statements below for every puzzle, when you run `stet prove`. A lap is the time
that it takes to walk the length of the twig or hoop.

- No ant ever passes another, on a twig or around a hoop. Each walks at the one speed, and turns just
  when it meets another.
- Meeting times are exact, since ants can only meet on a half second. Every meeting in the first lap is
  found, once and in order of time, and none is made up.
- Every ant falls off a twig within one lap, and never comes back or meets another.
- You're never asked who falls off first or last when it's a tie. Without a tie, a twig's usual questions
  always ask it, and the answer is the right ant.
- Every other answer about fates is what the ants do. On a twig, that's when and at which end an ant falls,
  and how often it turns. On a hoop, it's who is where after whole laps, and the first lap that brings
  everyone home. On both, it's how many meetings there are in the first lap, and where an ant is at any
  time, however late, or that it has fallen by then.
- Each observation is true: that ant is seen, meets its neighbor or falls off at that time and place.
- Sorting your own ants by their marks keeps each one's mark and direction, and adds none.
- A lesson's questions about fates keep their order, and each is answered for the ant and the time that
  you asked about. The calculation refuses one just when it's a tie or is for the other track.

The proofs cover the calculation, and not what comes before or after it.

## What's checked on every run
Exactly one choice of hidden directions fits the observations. Before a puzzle is shown, the ants are
walked for every choice, and the program stops if another fits. It's proved that this check can't be
skipped, and that it misses no choice that fits. That it never has to stop the program is only tested.

## What's only tested
Reading a lesson, holding it to its limits, and passing its ants and questions to the calculation are only
tested. So are putting the answers and observations into words and pictures, saving the sheets, and the
key's explanations, which are worked out separately from its answers. It's also only tested that the
calculation always finishes without crashing, and that a seed always gives a puzzle. To run all the tests,
use `stet test --scripts`.

Most scripts in test/ read the saved sheets, from 2 ants on 3 cm up to the largest puzzles, and
lessons whose ants are crowded, tie or never meet. They share no code with the program, and walk the ants
collision by collision in exact fractions.

| Script | What it checks |
|-|-|
| solve.py | The printed answers and meetings are right, and only the key's directions fit the printed observations. Above 8 ants, it only tries turning one ant at a time. |
| reasons.py | The names, numbers and directions in the reasons for the fates are right. |
| deductions.py | Each step of a deduction follows from those before it, and they end in the key's answer. |
| explanations.py | Each sentence of the key's paragraphs on the trick and on counting is true of the ants. |
| lineups.py | Each drawn ant has the right name, mark and direction, and a hidden direction isn't shown. |
| names.py | Each name in a picture is large enough, on the page and clear of other text, by estimated letter widths. |
| first_lines.py | A lesson's first line in an SVG is styled like the line above, on the page and clear of the rest, by estimated letter widths. |
| page_breaks.py | Each picture, with its labels, is above 1,050 px or between 1,180 and 2,100 px, and is only moved if it has to be. |
| paths.py | The key's zigzags, straight lines, dots and rings are where its axes say they should be. |
| words.py | A puzzle has its rules and its task and nothing else, and each SVG has its text's words. |
| seeds.sh | 220 sets of options still make the puzzles that they always have. |
| lessons.sh | Twelve puzzles about a lesson's own ants are as they have always been, and the largest lesson of questions runs. |
| run.sh | The built program refuses a wrong option, keeps a sheet's permissions, and refuses links that lead out of `--out`. |
| faults.py | A real save isn't mixed without a word when a write, a sync or a rename fails, or Ctrl-C comes during the renames. It needs strace. |
| append_only.sh | A sheet that can't be replaced leaves the folder as it was. It needs the right to run `chattr +a`. |

The tests in src/ compare the walks, answers and clues with a model that has no collisions. They also
cover the options, how scenes and observations are chosen, that the observations are few, and that a
seed's puzzle is always found. For lessons, they cover each error, that a puzzle is the same
whichever others are around it, that the first line on a sheet makes the same puzzle again, and that it's
left off a puzzle that hides your own ants' directions. Both warnings are checked on random lessons and
folders. Saving is tested with a full disk, read-only files, two runs at once, and a failure or Ctrl-C at
each call to a simulated disk.

Apart from the names, the first lines and the page breaks, nothing checks how the sheets look.
