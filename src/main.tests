// These tests run the real main on a simulated machine. This file has the options for a single
// puzzle, and the helpers that the main_*.tests beside it share.
import server/scenarios { CommandResult, run_command, write_file }

pub fn with_tool(scene: fn()) { scenarios.run(main, autostart: false, scene) }

pub fn run_lesson(file: Str, options: Str = "") -> CommandResult {
  write_file("spring/week.txt", file)
  run_command("--lesson spring/week.txt {options}")
}

pub const two_puzzles = "twig 20: 3 ants seed 5\nhoop 60: 4 ants seed 3\n"

pub fn files_in(folder: Path) -> List<(Text, Text)> {
  io.list_names(folder).map(name => (name, io.read_text("{folder}/{name}")))
}

// Sheets that were handed out carry their seeds, so this shouldn't change lightly. README.md shows
// it.
test "a seed makes a known puzzle" with scenarios {
  with_tool(() => {
    stdout = """
      Ants on a Twig
      (ants --ask fates --on twig --ants 7 --length 60 --seed 1)

      7 ants stand on a twig that is 60 cm long, marked from its left end. They all
      set off at the same moment, and walk at 1 cm a second. Whenever two ants meet,
      both turn back at once. An ant that reaches an end falls off.

          Ada  at  12 cm, facing right
          Bo   at  16 cm, facing right
          Cleo at  25 cm, facing left
          Dot  at  31 cm, facing right
          Eli  at  36 cm, facing left
          Finn at  43 cm, facing left
          Gus  at  47 cm, facing right

      QUESTIONS

      1.  Who falls off first, and when?

      2.  Who falls off last, and when?

      3.  Which end does Cleo fall from, and when?

      4.  How many meetings are there in all?

      5.  How many times does Cleo turn back?

      """
    expect run_command("--seed 1") == CommandResult { stdout }
  })
}

test "a seed makes known observations" with scenarios {
  with_tool(() => {
    puzzle = run_command("--ask directions --on hoop --seed 1").stdout
    expect puzzle.lines().filter(line => line.contains(".  After"))
      == ["1.  After 15 s, Eli meets Finn at 27 cm.", "2.  After 15 s, Ada is at 2 cm."]
  })
}

test "without a seed, each run makes a new puzzle" with scenarios {
  with_tool(() => {
    expect Set.of(List.filled_by(3, _ => run_command("").stdout)).size > 1
  })
}

test "the line under the title makes the same puzzle again, and its key" with scenarios {
  with_tool(() => {
    puzzle = run_command(each("", "--on hoop --ants 5 --length 24", "--ask directions")).stdout
    recipe = puzzle.lines()[1].trim_prefix("(ants ").trim_suffix(")")
    expect run_command(recipe).stdout == puzzle
    expect not puzzle.contains("ANSWER")

    with_key = run_command("{recipe} --key").stdout
    expect with_key.starts_with(puzzle) and with_key.contains("ANSWER")
  })
}

test "options that are out of range are refused" with scenarios {
  with_tool(() => {
    result = run_command(
      each(
        "--ants 1",
        "--ants 27",
        "--length 2",
        "--length 1001",
        "--ants 9 --length 9",
        "--seed -1",
        "--on leaf",
        "--ask directions --ants 17",
      )
    )
    expect result.exit_code == 2 and result.stdout == "" and result.stderr != ""
  })
}
