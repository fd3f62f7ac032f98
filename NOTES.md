# Notes

## Open questions
- The spec gives no sizes. A puzzle has 2 to 26 ants, one for each initial, on a track of up to
  1,000 cm. With hidden directions it has at most 16, because every choice of directions is tried,
  and more ants would need more than "a few" observations. Is that enough?
- The spec's last line mentions sound, but nothing in the puzzle makes any, so there is no WAV.

## Rules that must always hold
1. Meeting times are exact: nothing is rounded, and no meeting is missed or made up.
2. No ant ever passes another.
3. When directions are hidden, exactly one choice of them fits the observations.
4. I'm never asked who leaves first or last when there is a tie.
5. The key is right: its answers, its reasons and its picture all agree with what the ants do.
6. The puzzle that I hand out doesn't give the answers away.
7. The same options and seed make the same puzzle, so I can get its key later.
