// Makes the puzzles that a lesson file describes. Each line is judged in full before the next is
// looked at, so that a failure names the first bad one.
import ./fates { Fates }
import ./handouts { Handouts }
import ./hidden { Hidden, max_hidden_ants }
import ./lesson_lines { BadLine, Line, lines_of }
import ./puzzle { Ants, Puzzle }

pub const max_puzzles = 12
const max_questions = 10

// `ants` is what the puzzle's first line says.
pub data Entry { ants: Ants, puzzle: Puzzle }

pub fn read(file: Str) -> List<Entry> {
  lines = lines_of(file)
  if lines.is_empty() {
    fail BadLine { number: 1, problem: "the lesson has no puzzles" }
  }

  var entries = List<Entry>(), start = 0
  for end in 1..=lines.size {
    if end < lines.size and not lines[end].starts_puzzle() { continue }
    if entries.size == max_puzzles {
      fail lines[start].bad("a lesson has at most {max_puzzles} puzzles")
    }

    entries.push(read_entry(lines[start], lines[start + 1..end]))
    start = end
  }

  entries
}

// This is given nothing but the puzzle's own lines, so it can't depend on the rest of the lesson.
fn read_entry(top: Line, questions: [Line]) -> Entry uses nothing {
  ants = top.ants()
  puzzle: Puzzle = match questions {
    [] => :fates(ants.usual_fates())
    [line, ..] if line.hides_directions() =>
      :directions(read_directions(ants, line, questions[1..]))
    else => :fates(read_questions(ants, questions))
  }

  Entry { ants, puzzle }
}

const stands_alone = "`directions` has to be its puzzle's only question"

// `line` says `directions`, and `later` has any of the puzzle's lines that follow it.
fn read_directions(ants: Ants, line: Line, later: [Line]) -> Hidden {
  if ants.count() > max_hidden_ants {
    fail line.bad("`directions` takes at most {max_hidden_ants} ants")
  }

  hidden = ants.hidden_directions() else fail line.bad(
    "following observations back and counting can't settle these ants' directions"
  )
  if later.first() is some(extra) {
    if not extra.hides_directions() { _ = extra.request(ants.count()) }  // It may be a typo.
    fail extra.bad(stands_alone)
  }

  hidden
}

fn read_questions(ants: Ants, questions: [Line]) -> Fates {
  var fates = ants.fates_without_questions()
  track = fates.walk.scene.layout.track
  for index, line in questions {
    if line.hides_directions() { fail line.bad(stands_alone) }
    request = line.request(ants.count())
    if index == max_questions {
      fail line.bad("a puzzle has at most {max_questions} questions")
    }

    fates.ask(request) catch refusal {
      fail line.bad(match refusal {
        :wrong_track => "`{line.text}` can't be asked on a {track}"
        :tie => "`{line.text}` can't be asked, because it's a tie"
      })
    }
  }

  fates
}

pub fn handouts(entries: [Entry], file_name: Str) -> List<Handouts> {
  List.filled_by(entries.size, index => {
    Entry { ants, puzzle } = entries[index]
    Handouts(puzzle, :lesson(file_name, index + 1, entries.size, ants))
  })
}

// Returns a warning for each pair of puzzles in which one gives the other's answer away.
pub fn warnings(entries: [Entry]) -> List<Text> {
  var found = List<Text>()
  for i, hiding in entries {
    for j, showing in entries {
      if showing.gives_away(hiding) {
        found.push("puzzle {j + 1} shows the directions that puzzle {i + 1} hides")
      }
    }
  }

  found
}

// Directions that only match by chance are no clue, since nothing on the sheets links the two.
fn Entry.gives_away(self, other: Entry) -> Bool {
  (:fates(shown), :directions(hidden)) = (@puzzle, other.puzzle) else return false
  has_same_seed =
    @ants is :seeded(_, seed) and other.ants is :seeded(_, other_seed) and seed == other_seed
  has_same_marks = shown.walk.scene.layout.marks == hidden.walk.scene.layout.marks
  shown.walk.scene.headings == hidden.walk.scene.headings and (has_same_seed or has_same_marks)
}

pub fn marking_list(handouts: [Handouts]) -> Text {
  var list = ""
  for puzzle, sheets in handouts {
    for question, answer in sheets.answers { list.add("{puzzle + 1}.{question + 1} {answer}\n") }
  }

  list
}
