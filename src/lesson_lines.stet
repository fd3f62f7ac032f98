// Reads the single lines of a lesson file.
import ./placing { Plan }
import ./scene { AntCount, Length, Track, max_ants }

// `number` counts from 1, and includes the lines that are ignored.
pub data Line { number: Int, text: Str }

pub data BadLine { number: Int, problem: Text }

pub fn Line.bad(self, problem: Str) -> BadLine { BadLine { number: @number, problem } }

// Returns the lines that aren't blank or comments.
pub fn lines_of(file: Str) -> List<Line> {
  var lines = List<Line>()
  for index, line in file.lines() {
    text = line.trim()
    if not text.is_empty() and not text.starts_with("#") {
      lines.push(Line { number: index + 1, text })
    }
  }

  lines
}

pub fn Line.starts_puzzle(self) -> Bool { Track.all.any(track => @text.starts_with(track.name)) }

pub type Ants = seeded(Plan, seed: Size)

// Reads the line that starts a puzzle.
pub fn Line.ants(self) -> Ants {
  form = "a puzzle starts like `twig 100: 20R 50L` or `hoop 60: 7 ants seed 3`"
  (before, some(after)) = @text.cut(':') else fail @bad(form)
  [kind, size] = before.words().list() else fail @bad(form)
  track = Track.from_name(kind) else fail @bad(form)
  length = Length.of(@whole_number(size)) else fail @bad("the length has to be from 3 to 1000 cm")

  [count, "ants", "seed", digits] = after.words().list() else fail @bad(form)
  plan = @plan(track, length, @whole_number(count))
  seed = Size.of(@whole_number(digits)) else fail @bad("the seed is too large")
  :seeded(plan, seed)
}

fn Line.plan(self, track: Track, length: Length, count: Int) -> Plan {
  ants = AntCount.of(count) else fail @bad("a puzzle has from 2 to {max_ants} ants")
  if ants >= length {
    fail @bad("the length has to be more than the number of ants")
  }

  Plan { track, ants, length }
}

fn Line.whole_number(self, word: Str) -> Int {
  word.parse_digits(10) else fail @bad("`{word}` isn't a whole number, or is far too large")
}
