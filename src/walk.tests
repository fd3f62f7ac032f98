import ./samples { Sketch, model_places, scene_of }

test "a worked example on a twig" {
  walk = Walk(scene_of(:twig, 10, "2R 5L 6R 8L"))
  expect walk.meetings()
    == [Meeting { time: 2, ant: 2 }, Meeting { time: 3, ant: 0 }, Meeting { time: 6, ant: 1 }]
  expect walk.turns(1) == [3, 6]
  expect walk.fall_times() == [10, 16, 16, 8]
  expect [0, 1, 2, 3].map(ant => walk.fall_end(ant)) == [:left, :left, :right, :right]
  expect walk.first_off() == 3 and walk.last_off() is none
}

test "a tie for first leaves a last, and two ants can tie for both" {
  tied_first = Walk(scene_of(:twig, 10, "1L 4R 9R"))
  expect tied_first.first_off() is none and tied_first.last_off() == 1

  mirrored = Walk(scene_of(:twig, 10, "3R 7L"))
  expect mirrored.first_off() is none and mirrored.last_off() is none
}

test "the meetings are the crossings of the straight lines" (sketch: Sketch) {
  scene = sketch.scene()
  Scene { layout, headings } = copy scene
  var crossings = List<(Int, Int)>()
  for i, from in layout.marks {
    for j, to in layout.marks {
      if headings[i] is :left or headings[j] is :right { continue }
      if layout.track is :hoop {
        distance = (to - from).floor_mod(layout.length)
        for time in [distance, distance + layout.length] {
          crossings.push((time, (2 * from + time) % (2 * layout.length)))
        }
      } else if from < to {
        crossings.push((to - from, from + to))
      }
    }
  }

  walk = Walk(scene)
  found =
    walk.meetings().map(meeting => (meeting.time, walk.frames[meeting.time].place(meeting.ant)))
  expect found.sorted() == crossings.sorted()
}

test "an ant falls when the model has it at an end" (sketch: Sketch) {
  scene = Sketch { ..sketch, track: :twig }.scene()
  walk = Walk(scene)
  for ant, time in walk.fall_times() {
    end = if walk.fall_end(ant) is :left { 0 } else { 2 * scene.layout.length }
    expect model_places(scene, time)[ant] == end
  }
}
