import random
import ./fates { Fates }
import ./samples { Sketch, one_line, scene_of }
import ./story
import ./walk { Walk }

test "a twig's overview says who leaves when" {
  expect one_line(overview(scene_of(:twig, 10, "1R 5L 7L"))) == one_line("""
    2 lines head left, and reach the end after 5 and 7 s. They carry the 2 leftmost ants: Ada and
    Bo, in that order. One line heads right, and reaches the end after 9 s. It carries the rightmost
    ant, Cleo.
    """)
}

test "a hoop's overview says how far a lap moves the names" {
  expect one_line(overview(scene_of(:hoop, 10, "1R 5L 7L"))).contains(
    "by 1 line going clockwise and by 2 going counterclockwise, so each lap moves every ant 1 place counterclockwise"
  )
}

test "ants that all face one way stay on their own lines" {
  expect one_line(overview(scene_of(:twig, 10, "1R 2R 9R"))) == one_line("""
    Every line heads right, so no lines cross, and each ant keeps to its line. The lines reach the end
    after 1, 8 and 9 s, carrying Cleo, Bo and Ada, in that order.
    """)

  hoop = scene_of(:hoop, 12, "0L 4L 8L")
  expect one_line(reason(hoop, :meeting_count(0)))
    == "Each meeting is a crossing of two lines. Every line heads counterclockwise, so no lines cross."
  expect one_line(reason(hoop, :mark_after_lap(1, 4)))
    == "Bo never turns, so one lap brings it back to its own mark at 4 cm."
  expect reason(hoop, :laps_until_home(1))
    == "Nobody turns, so every ant is home after 1 lap, or 12 s."
}

test "ants that walk apart never meet or turn" {
  scene = scene_of(:twig, 10, "3L 7R")
  expect one_line(reason(scene, :turn_count(0, 0)))
    == "Ada faces left, and no line ahead of it heads right, so it walks straight off the twig without turning."
  expect one_line(reason(scene, :meeting_count(0)))
    .ends_with("No ant that faces right has one ahead of it that faces left, so no lines cross.")
  expect story.meeting_list(Walk(scene))
    == [:heading("Every meeting"), :paragraph("No two ants ever meet.")]
}

test "each reason ends in the answer that the walk gave" (sketch: Sketch, seed: u8, late: u16) {
  scene = sketch.scene()
  var rng = random.new(seed)
  var fates = Fates(edit rng, Walk(scene))
  for ant in 0..scene.headings.size {
    fates.ask(:place(ant, 1 + rng.below(2 * scene.layout.length)))
    fates.ask(:place(ant, 1 + Int(late)))
  }

  for question in fates.questions {
    ending = match question {
      :first_off(fall) | :last_off(fall) =>
        " {fall.time / 2} s to reach the {fall.end} end. By then it carries {name(fall.ant)}."
      :fall(fall) => {
        expect one_line(reason(scene, question)).contains("reach the {fall.end} end")
        " {fall.time / 2} s."
      }
      :turn_count(_, 0) => " without turning."
      :meeting_count(0) => " so no lines cross."
      :turn_count(_, count) | :meeting_count(count) => " {count}."
      :mark_after_lap(_, mark) => " {mark} cm."
      :visitor(_, _, guest) => " {name(guest)}."
      :laps_until_home(laps) => " {laps * scene.layout.length} s."
      :place(_, _, place) => " {centimeters(place)}."
      :fallen(time, fall) => {
        expect one_line(reason(scene, question)).contains("reach the {fall.end} end")
        " {fall.time / 2} s. So by {seconds(time)}, {name(fall.ant)} has fallen off."
      }
    }

    expect one_line(reason(scene, question)).ends_with(ending)
  }
}
