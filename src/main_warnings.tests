// The warnings: that one puzzle gives another's answer away, that old sheets are still in the
// folder, and when they're given.
import file_details
import io
import server/scenarios { CommandResult, read_file, run_command, start_command, write_file }
import ./main { run_lesson, with_tool }
import ./scene { Track }

fn gives_away(showing: Int, hiding: Int) -> Text {
  "ants: warning: puzzle {showing} shows the directions that puzzle {hiding} hides\n"
}

const one_seed_twice = "twig 60: 7 ants seed 1\nlast\n\ntwig 100: 7 ants seed 1\ndirections\n"

test "a seed that gives another puzzle's answer away gets a warning" with scenarios {
  with_tool(() => {
    expect run_lesson(one_seed_twice, "--answers") == CommandResult {
      stdout: "1.1 Dot, after 48 s.\n2.1 Ada R, Bo R, Cleo L, Dot R, Eli L, Finn L, Gus R.\n",
      stderr: gives_away(1, 2),
    }

    expect run_lesson(one_seed_twice, each("", "--key", "--out week")).stderr == gives_away(1, 2)
  })
}

test "so do the same marks, on any track" with scenarios {
  with_tool(() => {
    file = """
      twig 60: 5R 12R 26L
      directions
      twig 60: 6R 12R 26L
      meetings
      hoop 40: 26L 5R 12R
      meetings
      twig 60: 5R 12R 26L
      fall Bo
      """
    expect run_lesson(file, "--answers") == CommandResult {
      stdout: "1.1 Ada R, Bo R, Cleo L.\n2.1 2.\n3.1 4.\n4.1 The right end, after 55 s.\n",
      stderr: gives_away(3, 1) + gives_away(4, 1),
    }
  })
}

test "there's no warning if the directions differ, or both puzzles hide them" with scenarios {
  with_tool(() => {
    file = """
      twig 60: 5 ants seed 1
      meetings
      twig 60: 7 ants seed 1
      directions
      twig 100: 7 ants seed 1
      directions
      twig 60: 5R 12L 26L
      meetings
      twig 60: 5R 12R 26L
      directions
      """
    stdout = """
      1.1 3.
      2.1 Ada R, Bo R, Cleo L, Dot R, Eli L, Finn L, Gus R.
      3.1 Ada R, Bo R, Cleo L, Dot R, Eli L, Finn L, Gus R.
      4.1 2.
      5.1 Ada R, Bo R, Cleo L.

      """
    expect run_lesson(file, "--answers") == CommandResult { stdout }
  })
}

// With so few choices, puzzles often have their seeds, marks or directions in common.
table DraftAnts   | text: Str {
  two_of_seed_0   | "2 ants seed 0"
  three_of_seed_0 | "3 ants seed 0"
  two_of_seed_1   | "2 ants seed 1"
  three_of_seed_1 | "3 ants seed 1"
  close_pair      | "1R 2L"
  far_pair        | "3L 1R"
  parting_pair    | "1L 2R"
  by_turns        | "1R 2L 3R"
  two_on_one      | "1R 2R 3L"
}

data Draft { track: Track, is_long: Bool, ants: DraftAnts, is_hidden: Bool }
type Drafts = List<Draft> where 1 <= it.size <= 12

// What a reader finds on one printed puzzle or key. `faces_left` is empty if it doesn't say.
data Reading { seed: Text?, marks: List<Text>, faces_left: List<Bool> }

fn read_sheets(printed: Str) -> List<Reading> {
  var sheets = List<Reading>()
  for line in printed.lines() {
    words = line.words().list()
    if words is ["Puzzle", ..] {
      sheets.push(Reading { seed: none, marks: [], faces_left: [] })
    }

    edit sheet = sheets.last() else panic("a sheet starts with its title")
    match words {
      [_, _, _, "ants", "seed", seed] => sheet.seed = "{seed}"
      [_, "at", mark, "cm"] => sheet.marks.push(mark)
      [_, "at", mark, "cm,", "facing", way] => {
        sheet.marks.push(mark)
        sheet.faces_left.push(way is "left" | "counterclockwise")
      }
      else => {}
    }
  }

  sheets
}

test "the warnings name just the printed puzzles that give an answer away" (drafts: Drafts)
    with scenarios {
  with_tool(() => {
    file = drafts.map(draft => {
      question = if draft.is_hidden { "directions" } else { "meetings" }
      "{draft.track} {if draft.is_long { 9 } else { 4 }}: {draft.ants.text}\n{question}\n"
    })

    result = run_lesson(file.join(""), "--key")
    sheets = read_sheets(result.stdout)
    expect result.exit_code == 0 and sheets.size == 2 * drafts.size

    var warnings = ""
    for hiding, key in sheets[drafts.size..] {
      if not drafts[hiding].is_hidden { continue }
      for showing, puzzle in sheets[..drafts.size] {
        is_related = puzzle.marks == key.marks or (key.seed is not none and puzzle.seed == key.seed)
        if is_related and puzzle.faces_left == key.faces_left {
          warnings.add(gives_away(showing + 1, hiding + 1))
        }
      }
    }

    expect result.stderr == warnings
  })
}

fn still_there(names: Str) -> Text {
  "ants: warning: old sheets are still in the folder: {names}\n"
}

test "a shorter lesson leaves a longer one's last sheets, and names them" with scenarios {
  with_tool(() => {
    three =
      "twig 10: 2R 8L\nfall Ada\n\nhoop 12: 0R 9L\nwhere Ada 7\n\ntwig 100: 20R 50L 70L\nlast\n"
    expect run_lesson(three, "--answers --out d") == CommandResult {
      stdout: "1.1 The left end, after 8 s.\n2.1 At 2 cm.\n3.1 Cleo, after 80 s.\n",
    }

    expect run_lesson("twig 30: 4R 10R 25L\nfall Bo\n", "--answers --out d") == CommandResult {
      stdout: "1.1 The right end, after 26 s.\n",
      stderr: still_there("puzzle-2.svg, key-2.svg, puzzle-3.svg, key-3.svg"),
    }
  })
}

test "old sheets are named in order of their numbers, and other files aren't" with scenarios {
  with_tool(() => {
    names = "key-12.svg puzzle-10.svg key-3.svg puzzle.svg puzzle-1.svg puzzle-13.svg notes.txt"
    for name in names.words() { write_file("d/{name}", "old\n") }
    file = "twig 20: 3R 11L\nmeetings\n\nhoop 20: 0R 5L 12R\nhome\n"
    expect run_lesson(file, "--answers --out d") == CommandResult {
      stdout: "1.1 1.\n2.1 After 60 s.\n",
      stderr: still_there("puzzle.svg, key-3.svg, puzzle-10.svg, key-12.svg"),
    }
  })
}

test "a single puzzle names a lesson's old sheets too" with scenarios {
  with_tool(() => {
    for name in ["puzzle-1.svg", "key-1.svg", "key.svg"] { write_file("d/{name}", "old\n") }
    options = "--seed 5 --ants 3 --length 20"
    expect run_command("{options} --out d") == CommandResult {
      stdout: run_command(options).stdout,
      stderr: still_there("puzzle-1.svg, key-1.svg"),
    }
  })
}

// 0 stands for no number, and 13 is past the last that a lesson can have.
type SheetNumber = Int where 0 <= it <= 13

data Planted { number: SheetNumber, is_key: Bool }

fn Planted.name(self) -> Text {
  "{if @is_key { "key" } else { "puzzle" }}{if @number == 0 { "" } else { "-{@number}" }}.svg"
}

type PuzzleCount = Int where 0 <= it <= 12  // 0 stands for a single puzzle, with no lesson.

test "every sheet that a save leaves old is named" (planted: List<Planted>, puzzles: PuzzleCount)
    with scenarios {
  with_tool(() => {
    for sheet in planted { write_file("d/{sheet.name()}", "old") }
    result = if puzzles == 0 {
      run_command("--ants 2 --length 3 --out d")
    } else {
      run_lesson("twig 3: 1R 2L\nmeetings\n".repeat(puzzles), "--out d")
    }

    var left = planted
      .filter(sheet => sheet.number <= 12 and read_file("d/{sheet.name()}") == "old")
      .sorted_by(sheet => (sheet.number, sheet.is_key))
      .map(sheet => sheet.name())
    left.dedup()
    expect result.exit_code == 0
    expect result.stderr == if left.is_empty() { "" } else { still_there(left.join(", ")) }
    expect planted.all(sheet => io.exists("d/{sheet.name()}"))
  })
}

test "a run that fails gives no warning" with scenarios {
  with_tool(() => {
    write_file("d/key.txt/notes.txt", "a folder is in the way\n")
    expect run_lesson(one_seed_twice, "--answers --out d")
      == CommandResult { exit_code: 1, stderr: "ants: \"d/key.txt\": it's a folder\n" }
  })
}

test "old sheets are named after the other warnings, and only if the run succeeds" with scenarios {
  with_tool(() => {
    write_file("d/key.svg", "old\n")
    expect run_lesson(one_seed_twice, "--out d").stderr == gives_away(1, 2) + still_there("key.svg")

    unread = start_command("--lesson spring/week.txt --out d")
    unread.close_output()
    expect unread.wait_for_exit(1m) == 1 and not unread.stderr().contains("warning")

    file_details.chmod("d/key.txt", 0o444)
    expect run_lesson(one_seed_twice, "--out d")
      == CommandResult { exit_code: 1, stderr: "ants: \"d/key.txt\": access is denied\n" }
  })
}
