// What --lesson and --answers print, and the options that they refuse.
import server/scenarios { CommandResult, read_file, run_command, write_file }
import ./main { run_lesson, two_puzzles, with_tool }

// Returns the puzzle and the key that these options make, as they'd be in a lesson.
fn retitled(options: Str, number: Str, first_line: Str) -> List<Text> {
  _ = run_command("{options} --out alone")
  ["puzzle", "key"].map(name => {
    lines =
      (read_file("alone/{name}.txt") else panic("not saved")).split('\n').map(line => "{line}")
    "Puzzle {number}: {lines[0]}\n(ants --lesson week.txt)\n({first_line})\n{lines[2..].join("\n")}"
  })
}

test "a lesson prints its seeds' own puzzles, and then all the keys" with scenarios {
  with_tool(() => {
    (ask, question) = each(("fates", ""), ("directions", "directions\n"))
    first = retitled("--on twig --length 20 --ants 3 --seed 5", "1 of 2", "twig 20: 3 ants seed 5")
    second = retitled(
      "--ask {ask} --on hoop --length 60 --ants 4 --seed 3",
      "2 of 2",
      "hoop 60: 4 ants seed 3",
    )
    file = "twig 20: 3 ants seed 5\nhoop 60: 4 ants seed 3\n{question}"
    expect run_lesson(file) == CommandResult { stdout: "{first[0]}\n\n{second[0]}" }
    expect run_lesson(file, "--key").stdout
      == [first[0], second[0], first[1], second[1]].join("\n\n")
  })
}

test "a lesson of my own ants and questions prints known sheets" with scenarios {
  with_tool(() => {
    file =
      "# warm-up\ntwig 100: 70L 20R  50L\n  where Bo 17.5\nlast\n\nhoop 24: 0R 9L\nhome\nmeetings\n"
    stdout = """
      Puzzle 1 of 2: Ants on a Twig
      (ants --lesson week.txt)
      (twig 100: 20R 50L 70L)

      3 ants stand on a twig that is 100 cm long, marked from its left end. They all
      set off at the same moment, and walk at 1 cm a second. Whenever two ants meet,
      both turn back at once. An ant that reaches an end falls off.

          Ada  at  20 cm, facing right
          Bo   at  50 cm, facing left
          Cleo at  70 cm, facing left

      QUESTIONS

      1.  Where is Bo after 17.5 s?

      2.  Who falls off last, and when?


      Puzzle 2 of 2: Ants on a Hoop
      (ants --lesson week.txt)
      (hoop 24: 0R 9L)

      2 ants stand on a hoop that is 24 cm around, marked clockwise from 0. They all
      set off at the same moment, and walk at 1 cm a second. Whenever two ants meet,
      both turn back at once.

          Ada  at   0 cm, facing clockwise
          Bo   at   9 cm, facing counterclockwise

      QUESTIONS

      1.  A beetle looks in every 24 s. When does it first find every ant back on
          its own mark?

      2.  How many meetings are there in the first 24 s?

      """
    expect run_lesson(file) == CommandResult { stdout }
  })
}

test "a comment needn't be UTF-8" with scenarios {
  with_tool(() => {
    write_file("week.txt", concat(["# caf", [0xe9], "\ntwig 20: 3 ants seed 5\n"]))
    expect run_command("--lesson week.txt").exit_code == 0
  })
}

test "a bad lesson exits with 2, and an unreadable one with 1" with scenarios {
  with_tool(() => {
    expect run_lesson("twig 20: 3 ants seed 5\n\nhoop 2: 2 ants seed 1\n") == CommandResult {
      exit_code: 2,
      stderr: "ants: line 3: the length has to be from 3 to 1000 cm\n",
    }

    path = each("missing.txt", "spring")
    result = run_command("--lesson {path}")
    expect result.exit_code == 1 and result.stdout == "" and result.stderr.contains(path)
  })
}

test "a hoop with an ant on every mark is refused" with scenarios {
  with_tool(() => {
    expect run_lesson("twig 10: 2R 8L\nhoop 3: 0R 1L 2R\n") == CommandResult {
      exit_code: 2,
      stderr: "ants: line 2: the length has to be more than the number of ants\n",
    }
  })
}

test "a lesson takes none of a single puzzle's options, even at their defaults" with scenarios {
  with_tool(() => {
    option = each("--ask fates", "--on twig", "--ants 7", "--length 60", "--length 3", "--seed 1")
    result = run_lesson("twig 20: 3 ants seed 5", option)
    expect result.exit_code == 2 and result.stdout == "" and result.stderr.contains("--lesson")
  })
}

test "--answers prints only a list for marking, and --out still saves the sheets" with scenarios {
  with_tool(() => {
    stdout = """
      1.1 Cleo, after 12 s.
      1.2 Bo, after 16 s.
      1.3 The left end, after 14 s.
      1.4 2.
      1.5 2.
      2.1 The left end, after 2 s.
      2.2 1.
      2.3 1.

      """
    file = "twig 20: 3 ants seed 5\ntwig 3: 2 ants seed 1"
    expect run_lesson(file, "--answers --out week") == CommandResult { stdout }
    expect read_file("week/puzzle.txt") == run_lesson(file).stdout
  })
}

test "the lesson in README.md has the answers that are shown there" with scenarios {
  with_tool(() => {
    file = """
      # warm-up
      twig 100: 20R 50L 70L
      where Bo 17.5
      last

      hoop 60: 4 ants seed 3
      directions
      """
    stdout = """
      1.1 At 37.5 cm.
      1.2 Cleo, after 80 s.
      2.1 Ada R, Bo L, Cleo R, Dot R.

      """
    expect run_lesson(file, "--answers") == CommandResult { stdout }
  })
}

test "--answers needs --lesson, and doesn't go with --key" with scenarios {
  with_tool(() => {
    write_file("week.txt", two_puzzles)
    result = run_command(each("--answers", "--answers --key --lesson week.txt"))
    expect result.exit_code == 2 and result.stdout == "" and result.stderr.contains("--answers")
  })
}
