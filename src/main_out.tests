// Which files --out saves, and what it refuses.
import io
import server/scenarios { CommandResult, read_file, run_command, write_file }
import ./main { files_in, run_lesson, two_puzzles, with_tool }

test "--out saves the puzzle and its key, as text and as SVG" with scenarios {
  with_tool(() => {
    result = run_command("--seed 3 --key --out week/1 --on {each("twig", "hoop")}")
    puzzle = read_file("week/1/puzzle.txt") else panic("no puzzle")
    key = read_file("week/1/key.txt") else panic("no key")
    expect result == CommandResult { stdout: "{puzzle}\n\n{key}" }
    expect read_file("week/1/puzzle.svg") is some(sheet)
      and sheet.contains(">Questions<")
      and not sheet.contains("Answers")
      and not sheet.contains("<polyline")
    expect read_file("week/1/key.svg") is some(picture)
      and picture.contains(">Answers<")
      and picture.contains("<polyline")
  })
}

test "--out saves a lesson's text together, and its pictures one at a time" with scenarios {
  with_tool(() => {
    _ = run_lesson("twig 9: 2 ants seed 1\n".repeat(3), "--out week")
    old_sheet = read_file("week/puzzle-3.svg")
    write_file("week/puzzle.svg", "mine")

    printed = run_lesson(two_puzzles, "--key --out week").stdout
    expect printed == "{io.read_text("week/puzzle.txt")}\n\n{io.read_text("week/key.txt")}"
    expect io.read_text("week/puzzle.txt") == run_lesson(two_puzzles).stdout
    for (name, title) in [
      ("puzzle-1", "1 of 2: Ants on a Twig"),
      ("puzzle-2", "2 of 2: Ants on a Hoop"),
      ("key-1", "1 of 2: Ants on a Twig: the key"),
      ("key-2", "2 of 2: Ants on a Hoop: the key"),
    ] {
      expect io.read_text("week/{name}.svg").contains("<title>Puzzle {title}</title>")
    }

    expect io.list_names("week").size == 9
    expect read_file("week/puzzle.svg") == "mine" and read_file("week/puzzle-3.svg") == old_sheet
  })
}

test "a folder that can't be made is reported" with scenarios {
  with_tool(() => {
    write_file("taken", "a file")
    result = run_command("--out taken")
    expect result.exit_code == 1 and result.stdout == "" and result.stderr.contains("taken")
  })
}

test "a bad lesson saves nothing" with scenarios {
  with_tool(() => {
    expect run_lesson("{two_puzzles}twig 2", "--out week").exit_code == 2 and not io.exists("week")
  })
}

test "a lesson isn't saved over its own file" with scenarios {
  with_tool(() => {
    name = each("puzzle.txt", "key.txt", "key-2.svg")
    write_file("week/{name}", two_puzzles)
    result = run_command("--lesson week/{name} --out ./week/")
    expect result == CommandResult {
      exit_code: 2,
      stderr: "ants: --out would save over the lesson's own file\n",
    }

    expect files_in("week") == [("{name}", "{two_puzzles}")]
  })
}
