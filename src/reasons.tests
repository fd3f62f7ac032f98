import random
import ./fates { Fates }
import ./samples { Sketch, scene_of }
import ./walk { Walk }

fn one_line(text: Str) -> Text { text.words().list().join(" ") }

test "a twig's overview says who leaves when" {
  expect one_line(overview(scene_of(:twig, 10, "1R 5L 7L"))) == one_line("""
    2 lines head left, and reach the end after 5 and 7 s. They carry the 2 leftmost ants: Ada and
    Bo, in that order. One line heads right, and reaches the end after 9 s. It carries the rightmost
    ant, Cleo.
    """)
}

test "a hoop's overview says how far a lap moves the names" {
  expect one_line(overview(scene_of(:hoop, 10, "1R 5L 7L"))).contains(
    "by 1 line going clockwise and by 2 going counterclockwise, so each lap moves every ant 1 place counterclockwise"
  )
}

test "each reason ends in the answer that the walk gave" (sketch: Sketch, seed: u8) {
  scene = sketch.scene()
  var rng = random.new(seed)
  for question in Fates(edit rng, Walk(scene)).questions {
    ending = match question {
      :first_off(fall) | :last_off(fall) =>
        " {fall.time / 2} s to reach the {fall.end} end. By then it carries {name(fall.ant)}."
      :fall(fall) => {
        expect one_line(reason(scene, question)).contains("reach the {fall.end} end")
        " {fall.time / 2} s."
      }
      :turn_count(_, count) | :meeting_count(count) => " {count}."
      :mark_after_lap(_, mark) => " {mark} cm."
      :visitor(_, _, guest) => " {name(guest)}."
      :laps_until_home(laps) => " {laps * scene.layout.length} s."
    }

    expect one_line(reason(scene, question)).ends_with(ending)
  }
}
