import ./observation { all_in }
import ./samples { Sketch, scene_of }
import ./scene { Scene }
import ./walk { Walk }

fn clues_in(scene: Scene) -> List<Clue> {
  all_in(Walk(scene)).filter_map(observation => trace_back(scene.layout, observation))
}

test "a meeting gives two directions, and its count a third" {
  layout = scene_of(:twig, 10, "1R 5L 7L").layout
  clue = trace_back(layout, Observation { event: :meets, ant: 1, time: 6, place: 8 })
    else panic("no clue")
  expect clue.left_ant == 0 and clue.right_ant == 2 and clue.between == [1] and clue.on_left == [0]

  deduction = deduce(layout, [clue])
  expect deduction.known == [:right, :left, :left]
  expect deduction.counts == [Count { clue: 0, settled: [1], heading: :left, opposed: [] }]
}

test "a sighting that could be on either line is no clue" {
  layout = scene_of(:twig, 10, "1R 5R").layout
  expect trace_back(layout, Observation { event: :seen, ant: 0, time: 4, place: 6 }) is none
}

test "every clue is true of the scene" (sketch: Sketch) {
  scene = sketch.scene()
  for clue in clues_in(scene) {
    expect clue.left_ant is not none or clue.right_ant is not none
    if clue.left_ant is some(ant) { expect scene.headings[ant] == :right }
    if clue.right_ant is some(ant) { expect scene.headings[ant] == :left }
    expect clue.between.count(ant => scene.headings[ant] is :left) == clue.on_left.size
  }
}

test "what a few clues settle is right" (sketch: Sketch, picks: [u16; 3]) {
  scene = sketch.scene()
  clues = clues_in(scene)
  if clues.is_empty() { return }  // Ants that all march around a full hoop leave none.

  deduction = deduce(scene.layout, picks.map(pick => clues[Int(pick) % clues.size]))
  for ant, heading in deduction.known { expect heading is none or heading == scene.headings[ant] }
}

test "all the clues together settle any scene that has a meeting" (sketch: Sketch) {
  scene = sketch.scene()
  if Walk(scene).meetings().is_empty() { return }
  expect deduce(scene.layout, clues_in(scene)).open_count() == 0
}
