import random
import ./walk { Walk }

test "ants that face right and left by turns are lively, however many there are" {
  headings =
    List.filled_by(each(2..=26), i => if i % 2 == 0 { Heading.right } else { Heading.left })
  expect is_lively(each(Track.all), headings)
}

test "a march, a parting and one big clash are all dull" {
  expect not is_lively(:hoop, [:right, :right])
  expect not is_lively(:twig, [:left, :right])
  expect not is_lively(:twig, [:right, :right, :right, :left, :left, :left])
}

test "a scene is as planned, and has a meeting" (plan: Plan, seed: u32) {
  var rng = random.new(seed)
  scene = random_scene(edit rng, plan)
  expect scene.layout.track == plan.track and scene.layout.length == plan.length
  expect scene.layout.marks.size == plan.ants
  expect not Walk(scene).meetings().is_empty()
}

test "the ants can fill a twig" {
  var rng = random.new(1)
  expect random_scene(edit rng, Plan { track: :twig, ants: 4, length: 5 }).layout.marks
    == [1, 2, 3, 4]
}

test "neighbors start at least half of an even share apart" (plan: Plan, seed: u32) {
  var rng = random.new(seed)
  marks = random_scene(edit rng, plan).layout.marks
  stops = if plan.track is :twig {
    [0] + marks + [plan.length]
  } else {
    copy marks + [marks[0] + plan.length]
  }

  gaps = stops.size - 1
  for i in 0..gaps { expect 2 * gaps * (stops[i + 1] - stops[i]) >= plan.length }
}
