// Makes the puzzles that a lesson file describes. Each line is judged in full before the next is
// looked at, so that a failure names the first bad one.
import random { Rng }
import ./fates { Fates, random_fates }
import ./hidden { Hidden, hide, max_hidden_ants, random_hidden }
import ./lesson_lines { Ants, BadLine, Line, lines_of }
import ./page { Handouts }
import ./puzzle { Puzzle }
import ./walk { Walk }

pub const max_puzzles = 12
const max_questions = 10

// This makes the choices in a puzzle that has no seed. Changing it would change lessons that have
// been handed out.
const own_seed = 0

// `ants` is what the puzzle's first line says.
pub data Entry { ants: Ants, puzzle: Puzzle }

pub fn read(file: Str) -> List<Entry> {
  lines = lines_of(file)
  if lines.is_empty() {
    fail BadLine { number: 1, problem: "the lesson has no puzzles" }
  }

  var entries = List<Entry>(), start = 0
  for end in 1..=lines.size {
    if end < lines.size and not lines[end].starts_puzzle() { continue }
    if entries.size == max_puzzles {
      fail lines[start].bad("a lesson has at most {max_puzzles} puzzles")
    }

    entries.push(read_entry(lines[start], lines[start + 1..end]))
    start = end
  }

  entries
}

// This is given nothing but the puzzle's own lines, so it can't depend on the rest of the lesson.
fn read_entry(top: Line, questions: [Line]) -> Entry uses nothing {
  ants = top.ants()
  if questions.first() is some(line) and line.hides_directions() {
    hidden = hidden_puzzle(ants, line)
    if questions.get(1) is some(extra) {
      if not extra.hides_directions() { _ = extra.request(ants.count()) }  // It may be a typo.
      fail extra.bad(stands_alone)
    }

    return Entry { ants, puzzle: :directions(hidden) }
  }

  usual = usual_fates(ants)
  fates = if questions.is_empty() { usual } else { chosen_fates(usual.walk, questions) }
  Entry { ants, puzzle: :fates(fates) }
}

const stands_alone = "`directions` has to be its puzzle's only question"

fn hidden_puzzle(ants: Ants, line: Line) -> Hidden {
  if ants.count() > max_hidden_ants {
    fail line.bad("`directions` takes at most {max_hidden_ants} ants")
  }

  var rng = rng_for(ants)
  match ants {
    :seeded(plan, _) => random_hidden(edit rng, plan)
    :own(scene) => hide(edit rng, Walk(scene)) else fail line.bad(
      "following observations back and counting can't settle these ants' directions"
    )
  }
}

fn usual_fates(ants: Ants) -> Fates {
  var rng = rng_for(ants)
  match ants {
    :seeded(plan, _) => random_fates(edit rng, plan)
    :own(scene) => Fates(edit rng, Walk(scene))
  }
}

fn rng_for(ants: Ants) -> Rng {
  random.new(if ants is :seeded(_, seed) { seed } else { own_seed })
}

fn chosen_fates(walk: Walk, questions: [Line]) -> Fates {
  layout = walk.scene.layout
  var fates = Fates.without_questions(walk)
  for index, line in questions {
    if line.hides_directions() { fail line.bad(stands_alone) }
    request = line.request(layout.ant_count())
    if index == max_questions {
      fail line.bad("a puzzle has at most {max_questions} questions")
    }

    fates.ask(request) catch refusal {
      fail line.bad(match refusal {
        :wrong_track => "`{line.text}` can't be asked on a {layout.track}"
        :tie => "`{line.text}` can't be asked, because it's a tie"
      })
    }
  }

  fates
}

pub fn handouts(entries: [Entry], file_name: Str) -> List<Handouts> {
  List.filled_by(entries.size, index => {
    Entry { ants, puzzle } = entries[index]
    var sheets = puzzle.handouts("ants --lesson {file_name}")
    number = "Puzzle {index + 1} of {entries.size}: "
    sheets.puzzle.title.insert(0, number)
    sheets.key.title.insert(0, number)

    // My own ants' line says which way each faces, so if that's the question, only the key has it.
    is_answer = ants is :own(_) and puzzle is :directions(_)
    if not is_answer { sheets.puzzle.first_line = ants.to_line() }
    sheets.key.first_line = ants.to_line()
    sheets
  })
}

// Returns a warning for each pair of puzzles in which one gives the other's answer away.
pub fn warnings(entries: [Entry]) -> List<Text> {
  var found = List<Text>()
  for i, hiding in entries {
    for j, showing in entries {
      if showing.gives_away(hiding) {
        found.push("puzzle {j + 1} shows the directions that puzzle {i + 1} hides")
      }
    }
  }

  found
}

// Directions that only match by chance are no clue, since nothing on the sheets links the two.
fn Entry.gives_away(self, other: Entry) -> Bool {
  (:fates(shown), :directions(hidden)) = (@puzzle, other.puzzle) else return false
  has_same_seed =
    @ants is :seeded(_, seed) and other.ants is :seeded(_, other_seed) and seed == other_seed
  has_same_marks = shown.walk.scene.layout.marks == hidden.walk.scene.layout.marks
  shown.walk.scene.headings == hidden.walk.scene.headings and (has_same_seed or has_same_marks)
}

pub fn marking_list(handouts: [Handouts]) -> Text {
  var list = ""
  for puzzle, sheets in handouts {
    for question, answer in sheets.answers { list.add("{puzzle + 1}.{question + 1} {answer}\n") }
  }

  list
}
