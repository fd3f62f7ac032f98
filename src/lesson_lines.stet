// Reads the single lines of a lesson file, and writes a puzzle's first line back.
import ./cast
import ./fates { Request }
import ./frame { ticks_per_second }
import ./placing { Plan }
import ./puzzle { Ants }
import ./scene { AntCount, Heading, Length, Scene, Start, Track, first_mark, max_ants }

// `number` counts from 1, and includes the lines that are ignored.
pub data Line { number: Int, text: Str }

pub data BadLine { number: Int, problem: Text }

pub fn Line.bad(self, problem: Str) -> BadLine { BadLine { number: @number, problem } }

// Returns the lines that aren't blank or comments.
pub fn lines_of(file: Str) -> List<Line> {
  var lines = List<Line>()
  for index, line in file.lines() {
    text = line.trim()
    if not text.is_empty() and not text.starts_with("#") {
      lines.push(Line { number: index + 1, text })
    }
  }

  lines
}

pub fn Line.starts_puzzle(self) -> Bool { Track.all.any(track => @text.starts_with(track.name)) }

// Returns the tidy form of the line that starts a puzzle with these ants.
pub fn first_line_for(ants: Ants) -> Text {
  match ants {
    :own(Scene { layout, headings }) => {
      starts = List.filled_by(headings.size, ant => "{layout.marks[ant]}{headings[ant].letter}")
      "{layout.track} {layout.length}: {starts.join(" ")}"
    }
    :seeded(plan, seed) => "{plan.track} {plan.length}: {plan.ants} ants seed {seed}"
  }
}

// Reads the line that starts a puzzle.
pub fn Line.ants(self) -> Ants {
  form = "a puzzle starts like `twig 100: 20R 50L` or `hoop 60: 7 ants seed 3`"
  (before, some(after)) = @text.cut(':') else fail @bad(form)
  [kind, size] = before.words().list() else fail @bad(form)
  track = Track.from_name(kind) else fail @bad(form)
  length = Length.of(@whole_number(size)) else fail @bad("the length has to be from 3 to 1000 cm")

  words = after.words().list()
  if not words.has("ants") and not words.has("seed") {
    return :own(@scene(@plan(track, length, words.size), words))
  }

  [count, "ants", "seed", digits] = words else fail @bad(form)
  plan = @plan(track, length, @whole_number(count))
  seed = Size.of(@whole_number(digits)) else fail @bad("the seed is too large")
  :seeded(plan, seed)
}

fn Line.scene(self, plan: Plan, words: [Str]) -> Scene {
  first = first_mark(plan.track)
  var starts = List<Start>()
  for word in words {
    start = parse_start(word) else fail @bad("`{word}` isn't a whole mark with R or L, like 20R")
    if not first <= start.mark < plan.length {
      fail @bad("`{word}` has to be on a mark from {first} to {plan.length - 1}")
    }

    if starts.any(other => other.mark == start.mark) {
      fail @bad("two ants are on the mark {start.mark}")
    }

    starts.push(start)
  }

  Scene.of(plan.track, plan.length, starts)
}

fn parse_start(word: Str) -> Start? {
  heading = try Heading.all.first_where(way => word.ends_with(way.letter))
  Start { mark: try word.trim_suffix(heading.letter).parse_digits(10), heading }
}

fn Line.plan(self, track: Track, length: Length, count: Int) -> Plan {
  ants = AntCount.of(count) else fail @bad("a puzzle has from 2 to {max_ants} ants")
  if ants >= length {
    fail @bad("the length has to be more than the number of ants")
  }

  Plan { track, ants, length }
}

pub fn Line.hides_directions(self) -> Bool { @text == "directions" }

// Reads any other question, about a puzzle that has this many ants.
pub fn Line.request(self, ants: AntCount) -> Request {
  match @text.words().list() {
    ["first"] => :first_off
    ["last"] => :last_off
    ["fall", name] => :fall(@ant_named(name, ants))
    ["turns", name] => :turn_count(@ant_named(name, ants))
    ["meetings"] => :meeting_count
    ["where", name, time] => :place(@ant_named(name, ants), @ticks(time))
    ["home"] => :laps_until_home
    else => fail @bad(
      "this isn't a twig, a hoop or a question: first, last, fall NAME, turns NAME, meetings, home, where NAME T or directions"
    )
  }
}

fn Line.ant_named(self, name: Str, ants: AntCount) -> Int {
  for ant in 0..ants {
    if cast.name(ant) == name { return ant }
  }

  fail @bad("there's no `{name}` here: the ants run from {cast.name(0)} to {cast.name(ants - 1)}")
}

const max_seconds = 1_000_000

fn Line.ticks(self, word: Str) -> Size {
  parse_ticks(word)
    else fail @bad("`{word}` isn't a whole or half second from 0.5 to {max_seconds}")
}

fn parse_ticks(word: Str) -> Size? {
  (whole, fraction) = word.cut('.')
  half = if fraction is some(digits) { try parse_half(digits) } else { 0 }
  ticks = try whole.parse_digits_max(10, max_seconds) * ticks_per_second + half
  if 1 <= ticks <= max_seconds * ticks_per_second { ticks } else { none }
}

// Reads the digits after a point, as a number of halves.
fn parse_half(digits: Str) -> Int? {
  half = try "05".find(try digits.get(0))
  if digits.bytes[1..].all(digit => digit == '0') { half } else { none }
}

fn Line.whole_number(self, word: Str) -> Int {
  word.parse_digits(10) else fail @bad("`{word}` isn't a whole number, or is far too large")
}
