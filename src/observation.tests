import ./samples { Sketch, model_places, scene_of }

test "one observation can settle three ants, or leave one open" {
  scene = scene_of(:twig, 10, "1R 5L 7L")
  expect is_only_fit(scene, [Observation { event: :meets, ant: 1, time: 6, place: 8 }])
  expect not is_only_fit(scene, [Observation { event: :meets, ant: 0, time: 4, place: 6 }])
  expect not is_only_fit(scene, [])
}

test "observations that only another scene fits are refused" {
  scene = scene_of(:twig, 10, "1R 5R 7L")
  expect not is_only_fit(scene, [Observation { event: :meets, ant: 1, time: 6, place: 8 }])
}

test "a meeting needs both ants, and a sighting only one" {
  Scene { layout, headings } = scene_of(:hoop, 10, "1L 7L")
  seen = Observation { event: :seen, ant: 1, time: 4, place: 10 }
  expect fits(layout, headings, [seen])
  expect not fits(layout, headings, [Observation { ..seen, event: :meets }])
}

test "the check agrees with a count of the model's fits" (sketch: Sketch, glances: [(u8, u8); 3]) {
  scene = sketch.scene()
  count = scene.headings.size
  observations = glances.map(((who, when)) => {
    (ant, time) = (Int(who) % count, Int(when) % 40)
    Observation { event: :seen, ant, time, place: model_places(scene, time)[ant] }
  })

  var fitting = 0
  for code in 0..(1 << count) {
    headings =
      List.filled_by(count, i => if ((code >> i) & 1) == 0 { Heading.left } else { Heading.right })
    other = Scene { layout: scene.layout, headings }
    if observations.all(seen => model_places(other, seen.time)[seen.ant] == seen.place) {
      fitting += 1
    }
  }

  expect is_only_fit(scene, observations) == (fitting == 1)
}
