import ./samples { Sketch, model_places, scene_of }

test "two ants meet on a half second, and turn back" {
  scene = scene_of(:twig, 10, "2R 5L")
  expect not frame_at(scene, 2).meets_next(0)
  expect frame_at(scene, 3).meets_next(0)
  expect frame_at(scene, 4).ants
    == [Walker { at: 6, heading: :left }, Walker { at: 8, heading: :right }]
}

test "ants meet across a hoop's 0 mark, but not across a twig's ends" {
  on_hoop = frame_at(scene_of(:hoop, 10, "1L 9R"), 2)
  expect on_hoop.meets_next(1) and on_hoop.place(0) == 0 and on_hoop.place(1) == 0
  expect on_hoop.ants.map(ant => ant.heading) == [:right, :left]

  on_twig = frame_at(scene_of(:twig, 10, "1L 9R"), 2)
  expect not on_twig.meets_next(1)
  expect on_twig.ants.map(ant => ant.heading) == [:left, :right]
}

test "the ants are always where the straight lines say" (sketch: Sketch) {
  scene = sketch.scene()
  var frame = Frame.start(scene)
  for time in 0..=3 * frame.span {
    expect List.filled_by(frame.ants.size, ant => frame.place(ant)) == model_places(scene, time)
    frame = frame.next()
  }
}
