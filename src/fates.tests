import random
import ./samples { Sketch, model_places, scene_of }

fn questions_about(scene: Scene, seed: Int = 1) -> List<Question> {
  var rng = random.new(seed)
  Fates(edit rng, Walk(scene)).questions
}

test "a worked example on a twig" {
  expect questions_about(scene_of(:twig, 10, "1R 5L 6R 7L")) == [
    :first_off(Fall { ant: 3, end: :right, time: 8 }),
    :last_off(Fall { ant: 2, end: :right, time: 18 }),
    :fall(Fall { ant: 1, end: :left, time: 14 }),
    :meeting_count(3),
    :turn_count(1, 2),  // Ant 2 also turns twice, and the seed chooses between them.
  ]
}

test "a twig that always has ties is still a puzzle" {
  var rng = random.new(each(0..5))
  questions = random_fates(edit rng, Plan { track: :twig, ants: 2, length: 3 }).questions
  expect questions is [:fall(_), :meeting_count(1), :turn_count(_, 1)]
}

test "a roomy twig always asks who is first and who is last" {
  var rng = random.new(each(0..50))
  questions = random_fates(edit rng, Plan { track: :twig, ants: 7, length: 60 }).questions
  expect questions is [:first_off(_), :last_off(_), ..]
}

test "one lap doesn't bring everyone home, where a hoop has room to avoid it" {
  var rng = random.new(each(0..20))
  scene = random_fates(edit rng, Plan { track: :hoop, ants: each(4, 6), length: 12 }).walk.scene
  expect model_places(scene, 24) != model_places(scene, 0)
}

test "first and last are asked just when the straight lines have no tie" (sketch: Sketch) {
  scene = Sketch { ..sketch, track: :twig }.scene()
  lines = List
    .filled_by(scene.headings.size, i => {
      mark = scene.layout.marks[i]
      if scene.headings[i] is :left { mark } else { scene.layout.length - mark }
    })
    .sorted()

  questions = questions_about(scene)
  expect questions.any(question => question is :first_off(_)) == (lines[0] != lines[1])
  expect questions.any(question => question is :last_off(_))
    == (lines[lines.size - 1] != lines[lines.size - 2])
}

test "a hoop's answers match the model" (sketch: Sketch, seed: u8) {
  scene = Sketch { ..sketch, track: :hoop }.scene()
  lap = 2 * scene.layout.length
  home = model_places(scene, 0)
  rights = scene.headings.count(heading => heading is :right)

  [
    :meeting_count(count),
    :mark_after_lap(ant, mark),
    :visitor(host, laps, guest),
    :laps_until_home(laps_home),
  ] = questions_about(scene, seed) else panic("a hoop has these four questions")
  expect count == 2 * rights * (home.size - rights)
  expect model_places(scene, lap)[ant] == 2 * mark
  expect model_places(scene, laps * lap)[guest] == home[host]
  for k in 1..=laps_home {
    expect (model_places(scene, k * lap) == home) == (k == laps_home)
  }
}

type Tick = Int where 1 <= it <= 2_000_000

test "an ant is where the model has it, however late" (sketch: Sketch, late: Tick) {
  scene = sketch.scene()
  walk = Walk(scene)
  span = 2 * scene.layout.length
  for time in [late % span, late % (9 * span), late] {
    for ant, place in model_places(scene, time) {
      question = answered(walk, :place(ant, time))
      if scene.layout.track is :hoop or 0 < place < span {
        expect question == :place(ant, time, place)
      } else {
        expect question is :fallen(_, fall)
          and fall.ant == ant
          and (fall.end is :left) == (place <= 0)
      }
    }
  }
}
