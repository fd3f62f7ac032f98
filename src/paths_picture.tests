import ./samples { Sketch, model_places, scene_of }

// Returns each piece of these paths that is one tick long, as its time and its two places.
fn pieces(paths: [List<Corner>], span: Int) -> List<(Int, Int, Int)> {
  var found = List<(Int, Int, Int)>()
  for path in paths {
    for i in 1..path.size {
      (from, to) = (path[i - 1], path[i])
      expect (to.at - from.at).abs() == to.time - from.time
      sign = (to.at - from.at).sign()
      for tick in 0..to.time - from.time {
        at = from.at + sign * tick
        found.push((from.time + tick, at.floor_mod(span), (at + sign).floor_mod(span)))
      }
    }
  }

  found.sorted()
}

test "the zigzags and the straight lines make the same figure" (sketch: Sketch) {
  walk = Walk(sketch.scene())
  span = walk.frames[0].span
  expect pieces(List.filled_by(walk.ant_count(), ant => zigzag(walk, ant)), span)
    == pieces(List.filled_by(walk.ant_count(), ant => straight(walk, ant)), span)
}

test "each corner of a zigzag is where the model has that ant" (sketch: Sketch) {
  scene = sketch.scene()
  walk = Walk(scene)
  for ant in 0..walk.ant_count() {
    for corner in zigzag(walk, ant) {
      expect (corner.at - model_places(scene, corner.time)[ant]) % (2 * scene.layout.length) == 0
    }
  }
}

test "a path is drawn in its ant's color, and an observation where it happened" {
  meeting = Observation { event: :meets, ant: 0, time: 4, place: 8 }
  svg = draw(Walk(scene_of(:twig, 10, "2R 6L")), [meeting]).body.into_text()
  expect svg.contains(`points="62,0 124,100 0,300" stroke="#d1342f"`)
  expect svg.contains(`points="62,0 310,400" stroke="#d1342f"`)
  expect svg.count(`<circle cx="124" cy="100" r="8"`) == 2
}
