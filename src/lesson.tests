import ./samples { Sketch, scene_of }
import ./scene { Scene }

// Returns what's wrong with a lesson, in which a slash stands for a line break.
fn problem_in(file: Str) -> Text {
  _ = read(file.replace("/", "\n")) catch e { return "{e.number}: {e.problem}" }
  "nothing"
}

const form = "a puzzle starts like `twig 100: 20R 50L` or `hoop 60: 7 ants seed 3`"

test "blank lines, comments, extra spaces and Windows line ends are ignored" {
  expect read("\u{feff}# twig 9\r\n\r\n \t\n  # more\n  hoop  60 :7   ants\tseed 3 \r\n")
    == read("hoop 60: 7 ants seed 3")
}

test "a lesson has from 1 to 12 puzzles" {
  expect problem_in(each("", "# soon//")) == "1: the lesson has no puzzles"
  expect read("twig 9: 3 ants seed 1\n".repeat(12)).size == 12
  expect problem_in("twig 9: 3 ants seed 1//".repeat(13)) == "25: a lesson has at most 12 puzzles"
}

test "a puzzle's first line has one form" {
  line = each("last", "twig", "twig 9", "twig: 3 ants seed 1", "twigs 9: 3 ants seed 1")
  expect problem_in("# first//{line}") == "3: {form}"
  expect problem_in("twig 9: 3 ants{each("", " seed", " seed 1 2")}") == "1: {form}"
}

test "a seeded puzzle has the limits of the options" {
  expect problem_in("twig 3: 2 ants seed 0/hoop 1000: 26 ants seed 72057594037927936") == "nothing"
  expect problem_in("twig {each(2, 1001)}: 2 ants seed 1")
    == "1: the length has to be from 3 to 1000 cm"
  expect problem_in("twig 60: {each(1, 27)} ants seed 1") == "1: a puzzle has from 2 to 26 ants"
  expect problem_in("hoop 9: 9 ants seed 1")
    == "1: the length has to be more than the number of ants"
  expect problem_in("twig 9: 3 ants seed 72057594037927937") == "1: the seed is too large"
  expect problem_in("twig 9: 3 ants seed -1") == "1: `-1` isn't a whole number, or is far too large"
}

fn scene_in(file: Str) -> Scene {
  match read(file)[0] {
    :fates(fates) => fates.walk.scene
    :directions(hidden) => hidden.walk.scene
  }
}

test "my own ants are used as written, in any order" (sketch: Sketch, seed: u8) {
  scene = sketch.scene()
  layout = scene.layout
  var words = List.filled_by(layout.ant_count(), ant => {
    "{layout.marks[ant]}{if scene.headings[ant] is :right { "R" } else { "L" }}"
  })

  in_order = "{layout.track} {layout.length}: {words.join(" ")}"
  if words.size == layout.length {
    expect problem_in(in_order) == "1: the length has to be more than the number of ants"
    return
  }

  var rng = random.new(seed)
  rng.shuffle(edit words)
  expect scene_in(in_order) == scene
  expect read("{layout.track} {layout.length}: {words.join(" ")}") == read(in_order)
}

test "my own ants need different marks on the track, and a direction each" {
  expect scene_in("hoop 9: 8L 0R") == scene_of(:hoop, 9, "0R 8L")
  expect problem_in("twig 9: 0R 4L") == "1: `0R` has to be on a mark from 1 to 8"
  expect problem_in("twig 9: 4R 9L") == "1: `9L` has to be on a mark from 1 to 8"
  expect problem_in("hoop 9: 4R 9L") == "1: `9L` has to be on a mark from 0 to 8"
  expect problem_in("hoop 9: 4R 2L 04L") == "1: two ants are on the mark 4"

  word = each("4", "R", "4r", "4RR", "4LR", "4.5R", "-4R", "4R,", "4é", "99999999999999999999R")
  expect problem_in("twig 9: 1R {word}") == "1: `{word}` isn't a whole mark with R or L, like 20R"
}

test "I can place from 2 to 26 ants" {
  count = each(0, 1, 2, 26, 27)
  ants = List.filled_by(count, ant => "{ant + 1}R").join(" ")
  expect problem_in("twig 30: {ants}")
    == if 2 <= count <= 26 { "nothing" } else { "1: a puzzle has from 2 to 26 ants" }
}

test "the usual questions leave out a tie among my own ants" {
  [:fates(fates)] = read("twig 10: 3R 7L") else panic("not one puzzle")
  expect fates.questions is [:fall(_), :meeting_count(1), :turn_count(_, 1)]
}
