// Returns what's wrong with a lesson, in which a slash stands for a line break.
fn problem_in(file: Str) -> Text {
  _ = read(file.replace("/", "\n")) catch e { return "{e.number}: {e.problem}" }
  "nothing"
}

const form = "a puzzle starts like `twig 100: 20R 50L` or `hoop 60: 7 ants seed 3`"

test "blank lines, comments, extra spaces and Windows line ends are ignored" {
  expect read("\u{feff}# twig 9\r\n\r\n \t\n  # more\n  hoop  60 :7   ants\tseed 3 \r\n")
    == read("hoop 60: 7 ants seed 3")
}

test "a lesson has from 1 to 12 puzzles" {
  expect problem_in(each("", "# soon//")) == "1: the lesson has no puzzles"
  expect read("twig 9: 3 ants seed 1\n".repeat(12)).size == 12
  expect problem_in("twig 9: 3 ants seed 1//".repeat(13)) == "25: a lesson has at most 12 puzzles"
}

test "a puzzle's first line has one form" {
  line = each("last", "twig", "twig 9", "twig: 3 ants seed 1", "twigs 9: 3 ants seed 1")
  expect problem_in("# first//{line}") == "3: {form}"
  expect problem_in("twig 9: 3 ants{each("", " seed", " seed 1 2")}") == "1: {form}"
}

test "a seeded puzzle has the limits of the options" {
  expect problem_in("twig 3: 2 ants seed 0/hoop 1000: 26 ants seed 72057594037927936") == "nothing"
  expect problem_in("twig {each(2, 1001)}: 2 ants seed 1")
    == "1: the length has to be from 3 to 1000 cm"
  expect problem_in("twig 60: {each(1, 27)} ants seed 1") == "1: a puzzle has from 2 to 26 ants"
  expect problem_in("hoop 9: 9 ants seed 1")
    == "1: the length has to be more than the number of ants"
  expect problem_in("twig 9: 3 ants seed 72057594037927937") == "1: the seed is too large"
  expect problem_in("twig 9: 3 ants seed -1") == "1: `-1` isn't a whole number, or is far too large"
}
