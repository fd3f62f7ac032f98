import random
import ./samples { Sketch, scene_of }
import ./scene { Scene }

// Returns what's wrong with a lesson, in which a slash stands for a line break.
fn problem_in(file: Str) -> Text {
  _ = read(file.replace("/", "\n")) catch e { return "{e.number}: {e.problem}" }
  "nothing"
}

const form = "a puzzle starts like `twig 100: 20R 50L` or `hoop 60: 7 ants seed 3`"

test "blank lines, comments, extra spaces and Windows line ends are ignored" {
  expect read("\u{feff}# twig 9\r\n\r\n \t\n  # more\n  hoop  60 :7   ants\tseed 3 \r\n")
    == read("hoop 60: 7 ants seed 3")
}

test "a lone carriage return doesn't end a line, and a no-break space isn't a space" {
  expect problem_in("# warm-up\rtwig 9: 1R 4L") == "1: the lesson has no puzzles"
  expect problem_in("twig\u{a0}9: 1R 4L") == "1: {form}"
}

test "a lesson has from 1 to 12 puzzles" {
  expect problem_in(each("", "# soon//")) == "1: the lesson has no puzzles"
  expect read("twig 9: 3 ants seed 1\n".repeat(12)).size == 12
  expect problem_in("twig 9: 3 ants seed 1//".repeat(13)) == "25: a lesson has at most 12 puzzles"
}

test "a puzzle's first line has one form" {
  line = each("last", "twig", "twig 9", "twig: 3 ants seed 1", "twigs 9: 3 ants seed 1")
  expect problem_in("# first//{line}") == "3: {form}"
  expect problem_in("twig 9: 3 ants{each("", " seed", " seed 1 2")}") == "1: {form}"
}

test "a seeded puzzle has the limits of the options" {
  expect problem_in("twig 3: 2 ants seed 0/hoop 1000: 26 ants seed 72057594037927936") == "nothing"
  expect problem_in("twig {each(2, 1001)}: 2 ants seed 1")
    == "1: the length has to be from 3 to 1000 cm"
  expect problem_in("twig 60: {each(1, 27)} ants seed 1") == "1: a puzzle has from 2 to 26 ants"
  expect problem_in("hoop 9: 9 ants seed 1")
    == "1: the length has to be more than the number of ants"
  expect problem_in("twig 9: 3 ants seed 72057594037927937") == "1: the seed is too large"
  expect problem_in("twig 9: 3 ants seed -1") == "1: `-1` isn't a whole number, or is far too large"
}

fn scene_in(file: Str) -> Scene { read(file)[0].puzzle.scene() }

test "my own ants are used as written, in any order" (sketch: Sketch, seed: u8) {
  scene = sketch.scene()
  layout = scene.layout
  var words = List.filled_by(layout.ant_count(), ant => {
    "{layout.marks[ant]}{if scene.headings[ant] is :right { "R" } else { "L" }}"
  })

  in_order = "{layout.track} {layout.length}: {words.join(" ")}"
  if words.size == layout.length {
    expect problem_in(in_order) == "1: the length has to be more than the number of ants"
    return
  }

  var rng = random.new(seed)
  rng.shuffle(edit words)
  expect scene_in(in_order) == scene
  expect read("{layout.track} {layout.length}: {words.join(" ")}") == read(in_order)
}

test "my own ants need different marks on the track, and a direction each" {
  expect scene_in("hoop 9: 8L 0R") == scene_of(:hoop, 9, "0R 8L")
  expect problem_in("twig 9: 0R 4L") == "1: `0R` has to be on a mark from 1 to 8"
  expect problem_in("twig 9: 4R 9L") == "1: `9L` has to be on a mark from 1 to 8"
  expect problem_in("hoop 9: 4R 9L") == "1: `9L` has to be on a mark from 0 to 8"
  expect problem_in("hoop 9: 4R 2L 04L") == "1: two ants are on the mark 4"

  word = each("4", "R", "4r", "4RR", "4LR", "4.5R", "-4R", "4R,", "4é", "99999999999999999999R")
  expect problem_in("twig 9: 1R {word}") == "1: `{word}` isn't a whole mark with R or L, like 20R"
}

test "I can place from 2 to 26 ants" {
  count = each(0, 1, 2, 26, 27)
  ants = List.filled_by(count, ant => "{ant + 1}R").join(" ")
  expect problem_in("twig 30: {ants}")
    == if 2 <= count <= 26 { "nothing" } else { "1: a puzzle has from 2 to 26 ants" }
}

test "the usual questions leave out a tie among my own ants" {
  [Entry { puzzle: :fates(fates), .. }] = read("twig 10: 3R 7L") else panic("not one puzzle")
  expect fates.questions is [:fall(_), :meeting_count(1), :turn_count(_, 1)]
}

fn answers(file: Str) -> Text {
  marking_list(handouts(read(file.replace("/", "\n")), "week.txt")).lines().join("/")
}

test "a twig's questions are answered in the order that they're asked" {
  expect answers("twig 100: 20R 50L 70L/last/first/fall Bo/turns  Bo/meetings")
    == "1.1 Cleo, after 80 s./1.2 Ada, after 50 s./1.3 The left end, after 70 s./1.4 2./1.5 2."
  expect answers("twig 10: 1R 2R 9R/meetings/turns Bo/first/last")
    == "1.1 0./1.2 0./1.3 Cleo, after 1 s./1.4 Ada, after 9 s."
  expect answers("twig 10: 3R 7L/fall Ada/fall Bo")
    == "1.1 The left end, after 7 s./1.2 The right end, after 7 s."
}

test "a hoop can be asked about meetings and home" {
  expect answers("hoop 20: 12R 0R 5L/meetings/home/hoop 12: 0L 4L 8L/meetings/home")
    == "1.1 4./1.2 After 60 s./2.1 0./2.2 After 12 s."
}

// Small tracks are often drawn again for a tie.
test "a seed gives the same ants with my questions as with the usual ones" {
  top = "{each("twig", "hoop")} 9: 4 ants seed {each(0..20)}"
  expect scene_in("{top}\nmeetings") == scene_in(top)
}

test "a seed's ants are drawn again for my questions, but not for hidden directions" {
  top = "twig 9: 4 ants seed 0"
  expect answers("{top}/first/last/where Ada 0.5/{top}/directions")
    == "1.1 Ada, after 3 s./1.2 Cleo, after 8 s./1.3 At 2.5 cm./2.1 Ada R, Bo R, Cleo L, Dot R."
}

test "a first line alone gets the usual questions, even those that can't be typed" {
  expect answers("hoop 60: 7 ants seed 3") == "1.1 24./1.2 At 40 cm./1.3 Gus./1.4 After 420 s."
  expect answers("twig 10: 3R 7L") == "1.1 The left end, after 7 s./1.2 1./1.3 1."
  expect answers("hoop 12: 0L 4L 8L") == "1.1 0./1.2 At 4 cm./1.3 Cleo./1.4 After 12 s."
}

test "only the tied one of first and last is refused" {
  expect problem_in("twig 10: 3R 5R 7L/first/last")
    == "3: `last` can't be asked, because it's a tie"
  expect problem_in("twig 10: 1L 5R 9R/last/first")
    == "3: `first` can't be asked, because it's a tie"
  expect problem_in("twig 3: 2 ants seed 1/last") == "2: `last` can't be asked, because it's a tie"
}

test "a question has to suit its track and its ants" {
  question = each("first", "last", "fall Bo", "turns Bo")
  expect problem_in("hoop 9: 1R 4L/{question}") == "2: `{question}` can't be asked on a hoop"
  expect problem_in("twig 9: 1R 4L/home") == "2: `home` can't be asked on a twig"

  name = each("Cleo", "bo", "B")
  expect problem_in("twig 9: 1R 4L/fall {name}")
    == "2: there's no `{name}` here: the ants run from Ada to Bo"
}

test "any other line is refused" {
  line = each("Last", "last Bo", "last # hard", "fall", "turns Ada Bo", "leaf 9: 1R 4L")
  expect problem_in("twig 9: 1R 4L/{line}")
    .starts_with("2: this isn't a twig, a hoop or a question")
}

test "a puzzle has at most 10 questions" {
  ten = "twig 9: 1R 4L{"/meetings".repeat(10)}"
  expect problem_in("{ten}/{ten}") == "nothing"
  expect problem_in("{ten}/meetings") == "12: a puzzle has at most 10 questions"
}

test "a tie is reported before a later line that can't be read" {
  expect problem_in("twig 10: 3R 7L//first/oops/twig 1").starts_with("3: ")
}

// Returns the answers to `where` for each of these ants and times.
fn places(top: Str, asked: Str) -> Text {
  file = "{top}\nwhere {asked.replace(", ", "\nwhere ")}"
  sheets_for(file).answers.join(" ")
}

test "an ant on a twig has a place until the moment that it falls" {
  expect places("twig 100: 20R 50L 70L", "Bo 17.5, Bo 15, Ada 49.5, Ada 50, Cleo 1000000")
    == "At 37.5 cm. At 35 cm. At 0.5 cm. Off the left end. Off the right end."
  expect answers("twig 60: 7 ants seed 1/turns Dot/where Eli 30/last")
    == "1.1 4./1.2 At 46 cm./1.3 Dot, after 48 s."
}

test "a place on a hoop is at least 0, and less than its length" {
  expect places("hoop 20: 12R 0R 5L", "Ada 2.5, Ada 5, Cleo 20, Bo 2027, Bo 999999.5, Ada 1000000")
    == "At 2.5 cm. At 0 cm. At 0 cm. At 19 cm. At 19.5 cm. At 12 cm."
  expect places("hoop 12: 0L 4L 8L", "Ada 0.5, Bo 4") == "At 11.5 cm. At 0 cm."
}

test "a time is a whole or half second, from 0.5 to 1000000" {
  expect places("twig 9: 1R 2R", "Ada 3.0, Ada 03.50") == "At 4 cm. At 4.5 cm."
  time = each(
    "0",
    "0.0",
    "1000000.5",
    "1000001",
    "2.25",
    "2.05",
    "2.55",
    "2.",
    ".5",
    "-1",
    "1e3",
    "2,5",
    "2.5.0",
    "2.é",
    "9223372036854775807",
  )
  expect problem_in("twig 9: 1R 2R/where Ada {time}")
    == "2: `{time}` isn't a whole or half second from 0.5 to 1000000"
}

test "the first bad line counts blank lines and comments" {
  expect problem_in("# three ants/hoop 20: 0R 5L 12R//home/where Dot 3/twig 10: 0R 4L")
    == "5: there's no `Dot` here: the ants run from Ada to Cleo"
}

test "my own ants' directions can be hidden" {
  expect answers("twig 60: 5R 12R 26L 31L 37R/directions")
    == "1.1 Ada R, Bo R, Cleo L, Dot L, Eli R."
  expect answers("hoop 12: 0L 4L 8L/directions") == "1.1 Ada L, Bo L, Cleo L."
}

test "directions stands alone" {
  pair = each("directions/last", "last/directions", "directions/directions")
  expect problem_in("twig 9: 1R 4L/{pair}")
    == "3: `directions` has to be its puzzle's only question"
  expect problem_in("twig 9: 1R 4L/directions/Twig 9: 1R 4L").starts_with("3: this isn't a twig")
}

test "directions takes at most 16 ants" {
  ants = each("17 ants seed 1", List.filled_by(17, ant => "{ant + 1}R").join(" "))
  expect problem_in("twig 30: {ants}/directions") == "2: `directions` takes at most 16 ants"
}

// Every sighting of these ants, at a whole second, could be on either of two lines.
test "directions that the deduction can't settle are refused, before any later line" {
  top = each("hoop 4: 0R 2R", "hoop 12: 0R 2R 4R 6R 8R 10R")
  expect problem_in("{top}/directions{each("", "/meetings")}")
    == "2: following observations back and counting can't settle these ants' directions"
}

const pieces = [
  "twig 20: 3 ants seed 5",
  "hoop 20: 4 ants seed 3\ndirections",
  "hoop 20: 12R 0R 5L 9R",
  "twig 30: 5R 12R 16L 21L 27R\ndirections",
  "twig 20: 2R 5L 7R 9L",
  "twig 20: 2R 5L\nwhere Bo 3\nlast",
]

test "a puzzle is the same whichever others are around it" {
  lesson = [each(pieces), each(pieces), pieces[2]]
  expect read(lesson.join("\n")) == lesson.map(piece => read(piece)[0])
}

fn sheets_for(file: Str) -> Handouts { handouts(read(file), "week.txt")[0] }

// Returns the lines between a sheet's `(ants --lesson week.txt)` and its first blank line.
fn first_line_rows(sheet: Text) -> List<Text> {
  sheet.cut_text("\n\n").0.lines()[2..].map(row => "{row}")
}

test "a first line of more than 78 characters breaks at the last space that fits" {
  fits = "hoop 1000: 0R 5L 9R 20L 30R 40L 100L 150R 200L 250R 300L 350R 400L 450R 500L"
  expect first_line_rows(sheets_for("{fits}\nhome").puzzle.to_text()) == ["({fits})"]
  expect first_line_rows(sheets_for("{fits.replace("9R", "10R")}\nhome").puzzle.to_text())
    == ["(hoop 1000: 0R 5L 10R 20L 30R 40L 100L 150R 200L 250R 300L 350R 400L 450R", "500L)"]

  longest = """
    twig 1000: 999R 950L 912R 870L 833R 790R 745L 700R 671L 630R 588R 540L 505R 470L 422R 390R 345L
    300R 261L 230R 188R 150L 105R 77L 40R 12R
    """
  sheets = sheets_for("{longest.replace("\n", " ")}\nmeetings")
  expect first_line_rows(each(sheets.puzzle, sheets.key).to_text()) == [
    "(twig 1000: 12R 40R 77L 105R 150L 188R 230R 261L 300R 345L 390R 422R 470L 505R",
    "540L 588R 630R 671L 700R 745L 790R 833R 870L 912R 950L 999R)",
  ]
}

test "the line on a sheet, with the same questions, makes the same puzzle and key again" {
  ants = each("21L  05R 27R 12R 16L", "04 ants  seed 03", "3 ants seed 72057594037927936")
  questions = each("", "where Bo 17.5\nmeetings", "directions")
  sheets = sheets_for(" {each("twig", "hoop")}  030 :{ants}\n{questions}")
  line = first_line_rows(sheets.key.to_text()).join(" ").trim_prefix("(").trim_suffix(")")
  expect sheets_for("{line}\n{questions}") == sheets

  is_answer = questions == "directions" and not ants.contains("seed")
  expect sheets.puzzle.header.first_line
    == if is_answer { none } else { sheets.key.header.first_line }
}
