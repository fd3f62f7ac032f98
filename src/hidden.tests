import random
import ./samples { Sketch, model_places }
import ./scene { Heading, Scene, Track }

type FewAnts = Int where 2 <= it <= 7
type Room = Int where 1 <= it <= 30

fn model_fits(scene: Scene, observation: Observation) -> Bool {
  places = model_places(scene, observation.time)
  places[observation.ant] == observation.place
    and (observation.event is not :meets
      or places[(observation.ant + 1) % places.size] == observation.place)
}

test "in the model, only the true directions fit" (
  track: Track,
  ants: FewAnts,
  room: Room,
  seed: u32,
) {
  var rng = random.new(seed)
  puzzle = random_hidden(edit rng, Plan { track, ants, length: ants + room })
  scene = puzzle.walk.scene
  for code in 0..(1 << ants) {
    headings =
      List.filled_by(ants, i => if ((code >> i) & 1) == 0 { Heading.left } else { Heading.right })
    other = Scene { layout: scene.layout, headings }
    expect puzzle.observations.all(seen => model_fits(other, seen)) == (headings == scene.headings)
  }
}

test "seven ants need only a few observations, and the deduction needs each" {
  var rng = random.new(each(0..40))
  puzzle = random_hidden(edit rng, Plan { track: each(Track.all), ants: 7, length: 60 })
  layout = puzzle.walk.scene.layout
  clues = puzzle.observations.filter_map(observation => trace_back(layout, observation))
  expect clues.size == puzzle.observations.size and clues.size <= 4
  expect deduce(layout, clues).open_count() == 0
  for index in 0..clues.size {
    expect deduce(layout, clues[..index] + clues[index + 1..]).open_count() > 0
  }
}

// An ant that has turned is behind where it would be alone.
fn has_turned(scene: Scene, ant: Int, time: Int) -> Bool {
  start = 2 * scene.layout.marks[ant]
  any moment in 0..=time {
    alone = if scene.headings[ant] is :right { start + moment } else { start - moment }
    (model_places(scene, moment)[ant] - alone) % (2 * scene.layout.length) != 0
  }
}

test "the observed ants have already turned, if such observations are enough" (
  track: Track,
  ants: FewAnts,
  room: Room,
  seed: u32,
) {
  var rng = random.new(seed)
  puzzle = random_hidden(edit rng, Plan { track, ants, length: ants + room })
  scene = puzzle.walk.scene
  subtle = all_in(puzzle.walk).filter(seen => has_turned(scene, seen.ant, seen.time))
  clues = subtle.filter_map(observation => trace_back(scene.layout, observation))
  if deduce(scene.layout, clues).open_count() == 0 {
    expect puzzle.observations.all(observation => subtle.has(observation))
  }

  expect puzzle.observations.map(observation => observation.time).is_sorted()
}

test "any ants are hidden unless all their clues together leave one open" (sketch: Sketch) {
  walk = Walk(sketch.scene())
  layout = walk.scene.layout
  clues = all_in(walk).filter_map(observation => trace_back(layout, observation))
  var rng = random.new(0)
  expect (hide(edit rng, walk) is none) == (deduce(layout, clues).open_count() > 0)
}
