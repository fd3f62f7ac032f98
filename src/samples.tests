// Scenes and helpers for tests, and a model of the ants that shares no code with the program.
import ./scene { Heading, Layout, Length, Scene, Track }

pub fn one_line(text: Str) -> Text { text.words().list().join(" ") }

// Reads a scene such as "1R 4L": an ant at 1 cm that faces right, and one at 4 cm that faces left.
pub fn scene_of(track: Track, length: Length, ants: Str) -> Scene {
  marks = ants.words().map(word => word.trim_chars(letters).to_int() else panic("bad mark"))
  headings =
    ants.words().map(word => if word.ends_with("R") { Heading.right } else { Heading.left })
  Scene { layout: Layout { track, length, marks }, headings }
}

const letters = ascii_set("LR")

// Small gaps make ties and simultaneous meetings common.
pub type Gap = Int where 1 <= it <= 4
pub type Others = List<(Gap, Heading)> where it.size <= 6

pub data Sketch {
  track: Track,
  first: (Gap, Heading),
  second: (Gap, Heading),
  others: Others,
  tail: Gap,
}

pub fn Sketch.scene(self) -> Scene {
  var marks = List<Int>(), headings = List<Heading>(), mark = if @track is :hoop { -1 } else { 0 }
  for (gap, heading) in concat_ants(@first, @second, @others) {
    mark += gap
    marks.push(mark)
    headings.push(heading)
  }

  Scene { layout: Layout { track: @track, length: max(mark + @tail, 3), marks }, headings }
}

fn concat_ants(
  first: (Gap, Heading),
  second: (Gap, Heading),
  others: Others,
) -> List<(Gap, Heading)> {
  var ants: List<(Gap, Heading)> = [first, second]
  ants.extend(others)
  ants
}

// Returns each ant's place in half centimeters after this many half seconds, by the trick and with
// no collisions: everyone walks straight on, and the names are then handed out in their old order.
pub fn model_places(scene: Scene, time: Int) -> List<Int> {
  count = scene.headings.size
  var places = List.filled_by(count, i => {
    2 * scene.layout.marks[i] + if scene.headings[i] is :right { time } else { -time }
  })

  if scene.layout.track is :twig { return places.sorted() }

  // Each line that crosses the 0 mark moves the names along by one.
  span = 2 * scene.layout.length
  crossings = places.sum(place => place.floor_div(span))
  places = places.map(place => place.floor_mod(span)).sorted()
  List.filled_by(count, i => places[(i + crossings).floor_mod(count)])
}
