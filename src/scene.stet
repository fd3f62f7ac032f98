// Where the ants stand at the start, and which way they face.

pub const max_ants = 26      // Each ant has a name with its own initial.
pub const max_length = 1000  // in centimeters

pub type AntCount = Int where 2 <= it <= max_ants
pub type Length = Int where 3 <= it <= max_length

pub type Track = twig | hoop

// The marks rise to the right. On a hoop, right is clockwise.
pub table Heading | sign: Int | letter: Str {
  left            | -1        | "L"
  right           | 1         | "R"
}

pub fn Heading.opposite(self) -> Heading {
  if self is :left { :right } else { :left }
}

// All that a solver is told when the directions are hidden. An ant is known by its index in
// `marks`.
pub data Layout { track: Track, length: Length, marks: List<Int> }
  where 2 <= marks.size <= max_ants,
    every i in 1..marks.size { marks[i - 1] < marks[i] },
    every mark in marks { first_mark(track) <= mark < length }

pub data Scene { layout: Layout, headings: List<Heading> } where headings.size == layout.marks.size

pub data Start { mark: Int, heading: Heading }

// The ants may come in any order, but each needs a mark of its own on the track.
pub fn Scene.of(track: Track, length: Length, starts: [Start]) -> Scene {
  // No ant is moved, turned, lost or added.
  claim result.layout.track == track and result.layout.length == length
  claim result.layout.marks.size == starts.size
  claim every start in starts {
    any ant, mark in result.layout.marks {
      mark == start.mark and result.headings[ant] == start.heading
    }
  }

  in_order = starts.sorted_by(start => start.mark)
  Scene {
    layout: Layout { track, length, marks: in_order.map(start => start.mark) },
    headings: in_order.map(start => start.heading),
  }
}

// An ant can't start on the very end of a twig.
pub fn first_mark(track: Track) -> Int {
  if track is :twig { 1 } else { 0 }
}

pub fn Layout.ant_count(self) -> AntCount { @marks.size }

// Returns the next ant to the right. The last ant on a hoop is followed by the first.
pub fn Layout.after(self, ant: Int) -> Int {
  if ant == @marks.size - 1 { 0 } else { ant + 1 }
}
