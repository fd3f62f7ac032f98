// Finds the starting directions as a solver with a pencil would, with no guessing.
import ./frame { steps_per_cm }
import ./observation { Observation }
import ./scene { Heading, Layout }

// What one observation says, when its straight lines are followed back to the start.
pub data Clue {
  observation: Observation,
  left_mark: Int,      // where a line that heads right through the observation begins
  right_mark: Int,     // and one that heads left
  left_ant: Int?,      // the ant at `left_mark`, which must have faced right
  right_ant: Int?,     // the ant at `right_mark`, which must have faced left
  between: List<Int>,  // the ants that start strictly between those marks
  // The ants from `left_mark` up to the observed one, which stay on its left. Just as many lines
  // from within reach pass on its left, and those belong to the ants in `between` that face left.
  on_left: List<Int>,
}

// Returns none if the observation could lie on either of two lines, or if its lines begin more than
// a hoop's length apart, where the counting breaks down.
pub fn trace_back(layout: Layout, observation: Observation) -> Clue? {
  claim if result is some(clue) { clue.observation == observation }

  is_hoop = layout.track is :hoop
  from = (observation.place - observation.time) / steps_per_cm
  to = (observation.place + observation.time) / steps_per_cm
  if is_hoop and to - from >= layout.length { return none }

  left_mark = wrapped(layout, from)
  right_mark = wrapped(layout, to)
  left_ant = layout.marks.find(left_mark)
  right_ant = layout.marks.find(right_mark)
  if observation.event is :seen and left_ant is not none and right_ant is not none { return none }

  offsets = layout.marks.map(mark => wrapped(layout, mark - from))
  in_reach = List
    .filled_by(layout.ant_count(), ant => ant)
    .filter(ant => 0 <= offsets[ant] <= to - from)
    .sorted_by(ant => offsets[ant])
  rank = in_reach.find(observation.ant) else panic("an ant is only seen where it can walk to")
  between = in_reach.filter(ant => left_ant != ant and right_ant != ant)
  Clue {
    observation,
    left_mark,
    right_mark,
    left_ant,
    right_ant,
    between,
    on_left: in_reach[..rank],
  }
}

fn wrapped(layout: Layout, mark: Int) -> Int {
  if layout.track is :hoop { mark.floor_mod(layout.length) } else { mark }
}

// A clue's count shows that the ants in `settled` all faced one way, because those in `opposed`
// are known to have faced the other.
pub data Count { clue: Int, settled: List<Int>, heading: Heading, opposed: List<Int> }

pub data Deduction { known: List<Heading?>, counts: List<Count> }

pub fn Deduction.open_count(self) -> Int { @known.count(heading => heading is none) }

pub fn deduce(layout: Layout, clues: [Clue]) -> Deduction {
  var known = List<Heading?>.filled(layout.ant_count(), none), counts = List<Count>()
  for clue in clues {
    if clue.left_ant is some(ant) { known[ant] = :right }
    if clue.right_ant is some(ant) { known[ant] = :left }
  }

  while next_count(clues, known) is some(count) {
    for ant in count.settled { known[ant] = count.heading }
    counts.push(count)
  }

  Deduction { known, counts }
}

fn next_count(clues: [Clue], known: [Heading?]) -> Count? {
  for index, clue in clues {
    open = clue.between.filter(ant => known[ant] is none)
    missing_lefts = clue.on_left.size - clue.between.count(ant => known[ant] == :left)
    if not open.is_empty() and (missing_lefts == 0 or missing_lefts == open.size) {
      heading: Heading = if missing_lefts == 0 { :right } else { :left }
      opposed = clue.between.filter(ant => known[ant] == heading.opposite())
      return Count { clue: index, settled: open, heading, opposed }
    }
  }

  none
}
