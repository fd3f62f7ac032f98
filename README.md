# Ants on a Twig

Makes collision puzzles for a math circle. Named ants walk on a twig or a hoop at 1 cm a second, and
turn back whenever they meet. A puzzle either asks about their fates, such as who falls off last, or
hides which way they were facing and gives a few later observations. The key explains each answer,
lists every meeting, and draws the ants' colored zigzags beside the straight lines hidden in them.

## Running it
Build it with `stet build -o tmp/ants`. Then:

    tmp/ants                                     # a new puzzle about seven ants on a twig
    tmp/ants --seed 1 --key                      # a puzzle that you can make again, with its key
    tmp/ants --on hoop --ants 5 --length 24
    tmp/ants --ask directions --out tmp/week-1   # also saves sheets to print

| Option | Meaning | Default |
|-|-|-|
| `--ask fates` or `directions` | what becomes of the ants, or which way they were facing | `fates` |
| `--on twig` or `hoop` | what they walk on | `twig` |
| `--ants N` | from 2 to 26, or to 16 with hidden directions | 7 |
| `--length CM` | more than the number of ants, and at most 1000 | 60 |
| `--seed N` | which puzzle to make | a new one |
| `--key` | prints the key after the puzzle | |
| `--out FOLDER` | saves puzzle.svg, puzzle.txt, key.svg and key.txt there, replacing any old ones | |

The line under each title has the options that make that puzzle again. The largest puzzles take about
a second. The exit code is 2 for a wrong option, and 1 if something couldn't be written.

## What's proved
- No ant ever passes another, on a twig or around a hoop. Each walks at the one speed, and turns just
  when it meets another.
- Meeting times are exact. Ants can only meet on a half second, and the meetings that are calculated
  are all of those in the first lap, and no others. That none is listed twice is only tested.
- A question about who falls off first or last is only asked if one ant does so alone, and that ant
  is the answer.

## What's checked on every run
Exactly one choice of hidden directions fits the observations. Before a puzzle is shown, the ants are
walked for every choice, and the program stops if another fits. It's proved that this check misses no
choice and can't be skipped. Comparing an observation with where the ants are is only tested.

## What's only tested
- The other answers, and the key's reasons and deductions, against a model that has no collisions.
- The printed questions, observations, answers and meetings. test/solve.py reads the sheets, solves
  them collision by collision in exact fractions, and compares the keys.
- The pictures, including that the zigzags and the straight lines make the same figure.
- That a puzzle is always found, that its sheet leaves out the answers, and that a seed repeats it.
