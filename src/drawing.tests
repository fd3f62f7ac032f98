import random
import ./placing { Plan, random_scene }
import ./samples { scene_of }

test "a seed's ants are never crowded, so their pictures stay as they were" (
  plan: Plan,
  seed: u32,
) {
  var rng = random.new(seed)
  expect not is_crowded(random_scene(edit rng, plan).layout)
}

test "a crowd is spread about its middle, and a lone ant stays put" {
  layout = scene_of(:twig, 100, "49R 50R 51R 90R").layout
  expect spread_along(layout, 10.0) == [40.0, 50.0, 60.0, 90.0]
}

test "a crowd stays between the ends, or spills over a hoop's 0 mark" {
  layout = scene_of(:hoop, 100, "0R 1R 99R").layout
  expect spread_along(layout, 10.0) == [0.0, 10.0, 99.0]
  expect spread_around(layout, 10.0) == [0.0, 10.0, 90.0]
}
