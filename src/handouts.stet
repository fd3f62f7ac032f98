// Puts a puzzle's two sheets together, each with its whole header.
import ./fates_sheets
import ./hidden_sheets
import ./lesson_lines { first_line_for }
import ./placing { Plan }
import ./puzzle { Ants, Kind, Puzzle }
import ./scene { Track }
import ./sheet { Header, Sheet }

// `answers` has the bare answer to each question, for marking.
pub data Handouts { puzzle: Sheet, key: Sheet, answers: List<Text> }

// Where a puzzle came from. In a lesson, it's puzzle `number` of `count`.
pub type Source =
  | options(Kind, Plan, seed: Size)
  | lesson(file_name: Str, number: Int, count: Int, Ants)

table Role | title_ending: Str {
  puzzle   | ""
  key      | ": the key"
}

pub fn Handouts.new(puzzle: Puzzle, source: Source) -> Handouts {
  wording = match puzzle {
    :fates(fates) => fates_sheets.wording(fates)
    :directions(hidden) => hidden_sheets.wording(hidden)
  }

  Handouts {
    puzzle: Sheet { header: header(:puzzle, puzzle, source), blocks: wording.puzzle },
    key: Sheet { header: header(:key, puzzle, source), blocks: wording.key },
    answers: wording.answers,
  }
}

fn header(role: Role, puzzle: Puzzle, source: Source) -> Header {
  title = "{track_title(puzzle.scene().layout.track)}{role.title_ending}"
  match source {
    :options(kind, Plan { track, ants, length }, seed) => Header {
      title,
      recipe: "ants --ask {kind} --on {track} --ants {ants} --length {length} --seed {seed}",
    }
    :lesson(file_name, number, count, ants) => Header {
      title: "Puzzle {number} of {count}: {title}",
      recipe: "ants --lesson {file_name}",
      first_line: if shows_first_line(role, puzzle, ants) { first_line_for(ants) } else { none },
    }
  }
}

table track_title(track: Track) -> Str {
  :twig => "Ants on a Twig"
  :hoop => "Ants on a Hoop"
}

// My own ants' line says which way each faces, so if that's the question, only the key has it.
table shows_first_line(role: Role, puzzle: Puzzle, ants: Ants) -> Bool {
  :puzzle | :directions(_) | :own(_) => false
  _       | _              | _       => true
}

pub fn puzzles_text(handouts: [Handouts]) -> Text {
  handouts.map(sheets => sheets.puzzle.to_text()).join("\n\n")
}

pub fn keys_text(handouts: [Handouts]) -> Text {
  handouts.map(sheets => sheets.key.to_text()).join("\n\n")
}
