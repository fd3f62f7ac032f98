// These tests run the real main on a simulated machine.
import file_details
import sim
import server/scenarios {
  CommandResult, check_concurrent, main_host, read_file, run_command, start_command, write_file,
}

fn with_tool(scene: fn()) { scenarios.run(main, autostart: false, scene) }

// Sheets that were handed out carry their seeds, so this shouldn't change lightly.
test "a seed makes a known puzzle" with scenarios {
  with_tool(() => {
    stdout = """
      Ants on a Twig
      (ants --ask fates --on twig --ants 7 --length 60 --seed 1)

      7 ants stand on a twig that is 60 cm long, marked from its left end. They all
      set off at the same moment, and walk at 1 cm a second. Whenever two ants meet,
      both turn back at once. An ant that reaches an end falls off.

          Ada  at  12 cm, facing right
          Bo   at  16 cm, facing right
          Cleo at  25 cm, facing left
          Dot  at  31 cm, facing right
          Eli  at  36 cm, facing left
          Finn at  43 cm, facing left
          Gus  at  47 cm, facing right

      QUESTIONS

      1.  Who falls off first, and when?

      2.  Who falls off last, and when?

      3.  Which end does Cleo fall from, and when?

      4.  How many meetings are there in all?

      5.  How many times does Cleo turn back?

      """
    expect run_command("--seed 1") == CommandResult { stdout }
  })
}

test "a seed makes known observations" with scenarios {
  with_tool(() => {
    puzzle = run_command("--ask directions --on hoop --seed 1").stdout
    expect puzzle.lines().filter(line => line.contains(".  After"))
      == ["1.  After 15 s, Eli meets Finn at 27 cm.", "2.  After 15 s, Ada is at 2 cm."]
  })
}

test "the line under the title makes the same puzzle again, and its key" with scenarios {
  with_tool(() => {
    puzzle = run_command(each("", "--on hoop --ants 5 --length 24", "--ask directions")).stdout
    recipe = puzzle.lines()[1].trim_prefix("(ants ").trim_suffix(")")
    expect run_command(recipe).stdout == puzzle
    expect not puzzle.contains("ANSWER")

    with_key = run_command("{recipe} --key").stdout
    expect with_key.starts_with(puzzle) and with_key.contains("ANSWER")
  })
}

test "options that are out of range are refused" with scenarios {
  with_tool(() => {
    result = run_command(
      each(
        "--ants 1",
        "--ants 27",
        "--length 2",
        "--length 1001",
        "--ants 9 --length 9",
        "--seed -1",
        "--on leaf",
        "--ask directions --ants 17",
      )
    )
    expect result.exit_code == 2 and result.stdout == "" and result.stderr != ""
  })
}

test "--out saves the puzzle and its key, as text and as SVG" with scenarios {
  with_tool(() => {
    result = run_command("--seed 3 --key --out week/1 --on {each("twig", "hoop")}")
    puzzle = read_file("week/1/puzzle.txt") else panic("no puzzle")
    key = read_file("week/1/key.txt") else panic("no key")
    expect result == CommandResult { stdout: "{puzzle}\n\n{key}" }
    expect read_file("week/1/puzzle.svg") is some(sheet)
      and sheet.contains(">Questions<")
      and not sheet.contains("Answers")
      and not sheet.contains("<polyline")
    expect read_file("week/1/key.svg") is some(picture)
      and picture.contains(">Answers<")
      and picture.contains("<polyline")
  })
}

test "a folder that can't be made is reported" with scenarios {
  with_tool(() => {
    write_file("taken", "a file")
    result = run_command("--out taken")
    expect result.exit_code == 1 and result.stdout == "" and result.stderr.contains("taken")
  })
}

test "without a seed, each run makes a new puzzle" with scenarios {
  with_tool(() => {
    expect Set.of(List.filled_by(3, _ => run_command("").stdout)).size > 1
  })
}

test "two runs that save in one folder leave a puzzle with its own key" with scenarios {
  with_tool(() => check_concurrent("--seed 1 --out week", "--seed 2 --out week"))
}

test "a disk that has no locks can still be saved to" with scenarios {
  with_tool(() => {
    main_host().edit_disk(disk => { disk.has_flock = false })
    expect run_command("--out week").exit_code == 0 and read_file("week/key.txt") is not none
  })
}

const sheet_names = ["puzzle.svg", "puzzle.txt", "key.svg", "key.txt"]

fn sheets_in(folder: Str) -> List<Text?> { sheet_names.map(name => read_file("{folder}/{name}")) }

// Saves a new puzzle over an old one, after `hinder` has run. Returns whether that worked.
fn replace_all_or_none(hinder: fn()) -> Bool {
  _ = run_command("--seed 2 --out wanted")
  _ = run_command("--seed 1 --out week")
  before = sheets_in("week")
  hinder()

  is_saved = run_command("--seed 2 --out week").exit_code == 0
  expect sheets_in("week") == if is_saved { sheets_in("wanted") } else { before }
  expect io.list_names("week").size == sheet_names.size
  is_saved
}

test "wherever the disk fills up, a run replaces all of the sheets or none" with scenarios {
  with_tool(() => {
    room = 1000 * each(0..42)
    is_saved = replace_all_or_none(() => main_host().edit_disk(disk => { disk.free_bytes = room }))
    if room >= 40_000 { expect is_saved }  // The new sheets take less than that.
  })
}

test "if any sheet is read-only, none is replaced" with scenarios {
  with_tool(() => {
    name = each(sheet_names)
    expect not replace_all_or_none(() => file_details.chmod("week/{name}", 0o444))
  })
}

test "a key that can't be saved leaves the old puzzle with its key" with scenarios {
  with_tool(() => {
    expect not replace_all_or_none(() => {
      main_host().edit_disk(disk => { disk.max_file_size = 17_000 })  // Only key.svg is larger.
    })
  })
}

test "a disk that fails only when key.txt is synced leaves the old sheets" with scenarios {
  with_tool(() => {
    expect not replace_all_or_none(() => main_host().set_disk_fault(:error_after(4)))
  })
}

test "sheets are replaced on a disk that can't link, sync a folder or keep modes" with scenarios {
  with_tool(() => {
    main_host().edit_disk(disk => {
      disk.supports_links = false
      disk.can_sync_folders = false
      disk.fixed_mode = 0o777
    })

    expect replace_all_or_none(() => {})
  })
}

fn run_lesson(file: Str, options: Str = "") -> CommandResult {
  write_file("spring/week.txt", file)
  run_command("--lesson spring/week.txt {options}")
}

// Returns the puzzle and the key that these options make, as they'd be in a lesson.
fn retitled(options: Str, number: Str, first_line: Str) -> List<Text> {
  _ = run_command("{options} --out alone")
  ["puzzle", "key"].map(name => {
    lines =
      (read_file("alone/{name}.txt") else panic("not saved")).split('\n').map(line => "{line}")
    "Puzzle {number}: {lines[0]}\n(ants --lesson week.txt)\n({first_line})\n{lines[2..].join("\n")}"
  })
}

test "a lesson prints its seeds' own puzzles, and then all the keys" with scenarios {
  with_tool(() => {
    (ask, question) = each(("fates", ""), ("directions", "directions\n"))
    first = retitled("--on twig --length 20 --ants 3 --seed 5", "1 of 2", "twig 20: 3 ants seed 5")
    second = retitled(
      "--ask {ask} --on hoop --length 60 --ants 4 --seed 3",
      "2 of 2",
      "hoop 60: 4 ants seed 3",
    )
    file = "twig 20: 3 ants seed 5\nhoop 60: 4 ants seed 3\n{question}"
    expect run_lesson(file) == CommandResult { stdout: "{first[0]}\n\n{second[0]}" }
    expect run_lesson(file, "--key").stdout
      == [first[0], second[0], first[1], second[1]].join("\n\n")
  })
}

test "a bad lesson exits with 2, and an unreadable one with 1" with scenarios {
  with_tool(() => {
    expect run_lesson("twig 20: 3 ants seed 5\n\nhoop 2: 2 ants seed 1\n") == CommandResult {
      exit_code: 2,
      stderr: "ants: line 3: the length has to be from 3 to 1000 cm\n",
    }

    path = each("missing.txt", "spring")
    result = run_command("--lesson {path}")
    expect result.exit_code == 1 and result.stdout == "" and result.stderr.contains(path)
  })
}

test "a comment needn't be UTF-8" with scenarios {
  with_tool(() => {
    write_file("week.txt", concat(["# caf", [0xe9], "\ntwig 20: 3 ants seed 5\n"]))
    expect run_command("--lesson week.txt").exit_code == 0
  })
}

test "a lesson takes none of a single puzzle's options, even at their defaults" with scenarios {
  with_tool(() => {
    option = each("--ask fates", "--on twig", "--ants 7", "--length 60", "--length 3", "--seed 1")
    result = run_lesson("twig 20: 3 ants seed 5", option)
    expect result.exit_code == 2 and result.stdout == "" and result.stderr.contains("--lesson")
  })
}

const two_puzzles = "twig 20: 3 ants seed 5\nhoop 60: 4 ants seed 3\n"

fn files_in(folder: Path) -> List<(Text, Text)> {
  io.list_names(folder).map(name => (name, io.read_text("{folder}/{name}")))
}

test "--out saves a lesson's text together, and its pictures one at a time" with scenarios {
  with_tool(() => {
    _ = run_lesson("twig 9: 2 ants seed 1\n".repeat(3), "--out week")
    old_sheet = read_file("week/puzzle-3.svg")
    write_file("week/puzzle.svg", "mine")

    printed = run_lesson(two_puzzles, "--key --out week").stdout
    expect printed == "{io.read_text("week/puzzle.txt")}\n\n{io.read_text("week/key.txt")}"
    expect io.read_text("week/puzzle.txt") == run_lesson(two_puzzles).stdout
    for (name, title) in [
      ("puzzle-1", "1 of 2: Ants on a Twig"),
      ("puzzle-2", "2 of 2: Ants on a Hoop"),
      ("key-1", "1 of 2: Ants on a Twig: the key"),
      ("key-2", "2 of 2: Ants on a Hoop: the key"),
    ] {
      expect io.read_text("week/{name}.svg").contains("<title>Puzzle {title}</title>")
    }

    expect io.list_names("week").size == 9
    expect read_file("week/puzzle.svg") == "mine" and read_file("week/puzzle-3.svg") == old_sheet
  })
}

test "if any of a lesson's files is read-only, none is replaced" with scenarios {
  with_tool(() => {
    _ = run_lesson("twig 9: 2 ants seed 1\n".repeat(2), "--out week")
    before = files_in("week")
    file_details.chmod("week/{before[each(0..6)].0}", 0o444)
    result = run_lesson(two_puzzles, "--out week")
    expect result.exit_code == 1 and result.stdout == "" and files_in("week") == before
  })
}

const old_lesson = "twig 3: 1R 2L\nmeetings\n"
const new_lesson = "twig 4: 1R 3L\nmeetings\ntwig 5: 1R 4L\nmeetings\n"

// Saves `new_lesson` in "wanted", and `old_lesson` in "week", which then lacks two of the new
// names.
fn prepare_lessons() {
  write_file("old.txt", old_lesson)
  write_file("new.txt", new_lesson)
  expect run_command("--lesson new.txt --out wanted").exit_code == 0
  expect run_command("--lesson old.txt --out week").exit_code == 0
}

fn visible_files_in(folder: Path) -> List<(Text, Text)> {
  files_in(folder).filter(((name, _)) => not name.starts_with("."))
}

const most_calls = 260

// Saves one lesson over another. After `calls` of its calls to the disk, the next `failures` fail.
fn save_with_failures(calls: Size, failures: Size, has_links: Bool) {
  prepare_lessons()
  before = files_in("week")
  main_host().edit_disk(disk => {
    disk.supports_links = has_links
    disk.failing_calls = [calls] + List.filled(failures - 1, 0)
  })

  result = run_command("--lesson new.txt --out week")
  unused = main_host().edit_disk(disk => replace(edit disk.failing_calls, []))
  if calls == most_calls { expect unused.size == failures }  // So no call was left out.

  after = visible_files_in("week")
  if result.exit_code == 0 {
    expect after == files_in("wanted") and result.stderr == ""
  } else {
    expect result.exit_code == 1 and result.stdout == ""
    if result.stderr.contains("may be mixed") {
      expect failures > 1
      contents = files_in("week").map(((_, text)) => text)
      expect before.all(((_, text)) => contents.has(text))  // No old sheet is lost.
    } else {
      expect after == before
    }
  }

  // Saving again mends the folder, and leaves nothing hidden in it.
  expect run_command("--lesson new.txt --out week").exit_code == 0
  expect files_in("week") == files_in("wanted")
}

test "whichever call to the disk fails, the sheets are all new or all as they were" with scenarios {
  set_time_limit(120s)
  with_tool(() => save_with_failures(each(0..=most_calls), 1, has_links: each(true, false)))
}

test "a disk that goes on failing never mixes the sheets without a word" with scenarios {
  set_time_limit(120s)
  with_tool(() => {
    save_with_failures(each(0..=most_calls), each(2, 1000), has_links: each(true, false))
  })
}

test "wherever Ctrl-C comes, the run ends and the sheets are all old or all new" with scenarios {
  set_time_limit(120s)
  with_tool(() => {
    prepare_lessons()
    before = files_in("week")
    operation = each(1..=most_calls)
    run = start_command("--lesson new.txt --out week")
    (exit_code, sent) =
      sim.pause_at_file_operation(operation, 1m, () => run.wait_for_exit(2m), _ => run.signal(:int))
    if operation == most_calls { expect sent is none }  // So no operation was left out.

    after = files_in("week")
    expect after == before or after == files_in("wanted")
    expect exit_code == (if sent is none { 0 } else { 130 }) and run.stderr() == ""
  })
}

test "a bad lesson saves nothing" with scenarios {
  with_tool(() => {
    expect run_lesson("{two_puzzles}twig 2", "--out week").exit_code == 2 and not io.exists("week")
  })
}

test "a lesson isn't saved over its own file" with scenarios {
  with_tool(() => {
    name = each("puzzle.txt", "key.txt", "key-2.svg")
    write_file("week/{name}", two_puzzles)
    result = run_command("--lesson week/{name} --out ./week/")
    expect result.exit_code == 2 and result.stdout == ""
    expect files_in("week") == [("{name}", "{two_puzzles}")]
  })
}

test "two lessons that are saved in one folder at once aren't mixed" with scenarios {
  with_tool(() => {
    write_file("one.txt", "twig 9: 2 ants seed 1\n".repeat(2))
    write_file("two.txt", two_puzzles)
    check_concurrent("--lesson one.txt --out week", "--lesson two.txt --out week")
  })
}

test "--answers prints only a list for marking, and --out still saves the sheets" with scenarios {
  with_tool(() => {
    stdout = """
      1.1 Cleo, after 12 s.
      1.2 Bo, after 16 s.
      1.3 The left end, after 14 s.
      1.4 2.
      1.5 2.
      2.1 The left end, after 2 s.
      2.2 1.
      2.3 1.

      """
    file = "twig 20: 3 ants seed 5\ntwig 3: 2 ants seed 1"
    expect run_lesson(file, "--answers --out week") == CommandResult { stdout }
    expect read_file("week/puzzle.txt") == run_lesson(file).stdout
  })
}

test "--answers needs --lesson, and doesn't go with --key" with scenarios {
  with_tool(() => {
    write_file("week.txt", two_puzzles)
    result = run_command(each("--answers", "--answers --key --lesson week.txt"))
    expect result.exit_code == 2 and result.stdout == "" and result.stderr.contains("--answers")
  })
}

test "a lesson of my own ants and questions is printed in today's words" with scenarios {
  with_tool(() => {
    file =
      "# warm-up\ntwig 100: 70L 20R  50L\n  where Bo 17.5\nlast\n\nhoop 24: 0R 9L\nhome\nmeetings\n"
    stdout = """
      Puzzle 1 of 2: Ants on a Twig
      (ants --lesson week.txt)
      (twig 100: 20R 50L 70L)

      3 ants stand on a twig that is 100 cm long, marked from its left end. They all
      set off at the same moment, and walk at 1 cm a second. Whenever two ants meet,
      both turn back at once. An ant that reaches an end falls off.

          Ada  at  20 cm, facing right
          Bo   at  50 cm, facing left
          Cleo at  70 cm, facing left

      QUESTIONS

      1.  Where is Bo after 17.5 s?

      2.  Who falls off last, and when?


      Puzzle 2 of 2: Ants on a Hoop
      (ants --lesson week.txt)
      (hoop 24: 0R 9L)

      2 ants stand on a hoop that is 24 cm around, marked clockwise from 0. They all
      set off at the same moment, and walk at 1 cm a second. Whenever two ants meet,
      both turn back at once.

          Ada  at   0 cm, facing clockwise
          Bo   at   9 cm, facing counterclockwise

      QUESTIONS

      1.  A beetle looks in every 24 s. When does it first find every ant back on
          its own mark?

      2.  How many meetings are there in the first 24 s?

      """
    expect run_lesson(file) == CommandResult { stdout }
  })
}

test "a puzzle and its key both show the tidied first line" with scenarios {
  with_tool(() => {
    file = "twig 10: 8L 2R\nfall Ada\n"
    stdout = """
      Puzzle 1 of 1: Ants on a Twig
      (ants --lesson week.txt)
      (twig 10: 2R 8L)

      2 ants stand on a twig that is 10 cm long, marked from its left end. They all
      set off at the same moment, and walk at 1 cm a second. Whenever two ants meet,
      both turn back at once. An ant that reaches an end falls off.

          Ada  at   2 cm, facing right
          Bo   at   8 cm, facing left

      QUESTIONS

      1.  Which end does Ada fall from, and when?


      Puzzle 1 of 1: Ants on a Twig: the key
      (ants --lesson week.txt)
      (twig 10: 2R 8L)

      THE TRICK

      When two ants turn back, it looks just as if they had walked through each
      other and swapped names. So ignore the meetings, and follow a straight line
      from each start: at every moment, there is an ant on each line. To put the
      names back, remember that no ant ever passes another, so they stay in their
      starting order.

      One line heads left, and reaches the end after 8 s. It carries the leftmost
      ant, Ada. One line heads right, and reaches the end after 8 s. It carries the
      rightmost ant, Bo.

      ANSWERS

      1.  Which end does Ada fall from, and when? The left end, after 8 s.
          Ada is number 1 from the left, so it leaves on line number 1 of those that
          reach the left end. That line starts at 8 cm, and takes 8 s.

      EVERY MEETING

          3 s: Ada and Bo at 5 cm

      """
    expect run_lesson(file, "--key") == CommandResult { stdout }
  })
}

test "each sheet has its own puzzle's line, and --answers has none" with scenarios {
  with_tool(() => {
    file = "  twig 030 :  25L   04R 010R\nfall Bo\n\nhoop 12: 9L 00R\nwhere Ada 7\n"
    expect run_lesson(file, "--answers --out week")
      == CommandResult { stdout: "1.1 The right end, after 26 s.\n2.1 At 2 cm.\n" }

    name = each("puzzle", "key")
    expect io.read_text("week/{name}.txt").lines().filter(line => line.starts_with("(")) == [
      "(ants --lesson week.txt)",
      "(twig 30: 4R 10R 25L)",
      "(ants --lesson week.txt)",
      "(hoop 12: 0R 9L)",
    ]
    expect io.read_text("week/{name}-1.svg").contains(">twig 30: 4R 10R 25L<")
    expect io.read_text("week/{name}-2.svg").contains(">hoop 12: 0R 9L<")
  })
}

test "only the key says which way my own hidden ants face" with scenarios {
  with_tool(() => {
    ants = ["5R", "12R", "26L", "31L", "37R"]
    line = "{each("twig", "hoop")} 60: {ants.map(ant => "{ant}").join(" ")}"
    printed = run_lesson("{line}\ndirections", "--out week").stdout
    expect printed.contains("(ants --lesson week.txt)\n\n5 ants stand")
    for sheet in [printed, io.read_text("week/puzzle.txt"), io.read_text("week/puzzle-1.svg")] {
      expect not ants.any(ant => sheet.contains(" {ant} "))
    }

    expect io.read_text("week/key.txt").contains("(ants --lesson week.txt)\n({line})\n\n")
    expect io.read_text("week/key-1.svg").contains(">{line}<")
  })
}

test "a hoop with an ant on every mark is refused" with scenarios {
  with_tool(() => {
    expect run_lesson("twig 10: 2R 8L\nhoop 3: 0R 1L 2R\n") == CommandResult {
      exit_code: 2,
      stderr: "ants: line 2: the length has to be more than the number of ants\n",
    }
  })
}

fn gives_away(showing: Int, hiding: Int) -> Text {
  "ants: warning: puzzle {showing} shows the directions that puzzle {hiding} hides\n"
}

const one_seed_twice = "twig 60: 7 ants seed 1\nlast\n\ntwig 100: 7 ants seed 1\ndirections\n"

test "a seed that gives another puzzle's answer away gets a warning" with scenarios {
  with_tool(() => {
    expect run_lesson(one_seed_twice, "--answers") == CommandResult {
      stdout: "1.1 Dot, after 48 s.\n2.1 Ada R, Bo R, Cleo L, Dot R, Eli L, Finn L, Gus R.\n",
      stderr: gives_away(1, 2),
    }

    expect run_lesson(one_seed_twice, each("", "--key", "--out week")).stderr == gives_away(1, 2)
  })
}

test "so do the same marks, on any track" with scenarios {
  with_tool(() => {
    file = """
      twig 60: 5R 12R 26L
      directions
      twig 60: 6R 12R 26L
      meetings
      hoop 40: 26L 5R 12R
      meetings
      twig 60: 5R 12R 26L
      fall Bo
      """
    expect run_lesson(file, "--answers") == CommandResult {
      stdout: "1.1 Ada R, Bo R, Cleo L.\n2.1 2.\n3.1 4.\n4.1 The right end, after 55 s.\n",
      stderr: gives_away(3, 1) + gives_away(4, 1),
    }
  })
}

test "there's no warning if the directions differ, or both puzzles hide them" with scenarios {
  with_tool(() => {
    file = """
      twig 60: 5 ants seed 1
      meetings
      twig 60: 7 ants seed 1
      directions
      twig 100: 7 ants seed 1
      directions
      twig 60: 5R 12L 26L
      meetings
      twig 60: 5R 12R 26L
      directions
      """
    stdout = """
      1.1 3.
      2.1 Ada R, Bo R, Cleo L, Dot R, Eli L, Finn L, Gus R.
      3.1 Ada R, Bo R, Cleo L, Dot R, Eli L, Finn L, Gus R.
      4.1 2.
      5.1 Ada R, Bo R, Cleo L.

      """
    expect run_lesson(file, "--answers") == CommandResult { stdout }
  })
}

test "a run that fails gives no warning" with scenarios {
  with_tool(() => {
    write_file("d/key.txt/notes.txt", "a folder is in the way\n")
    expect run_lesson(one_seed_twice, "--answers --out d")
      == CommandResult { exit_code: 1, stderr: "ants: \"d/key.txt\": it's a folder\n" }
  })
}

// With so few choices, puzzles often have their seeds, marks or directions in common.
table DraftAnts   | text: Str {
  two_of_seed_0   | "2 ants seed 0"
  three_of_seed_0 | "3 ants seed 0"
  two_of_seed_1   | "2 ants seed 1"
  three_of_seed_1 | "3 ants seed 1"
  close_pair      | "1R 2L"
  far_pair        | "3L 1R"
  parting_pair    | "1L 2R"
  by_turns        | "1R 2L 3R"
  two_on_one      | "1R 2R 3L"
}

data Draft { track: Track, is_long: Bool, ants: DraftAnts, is_hidden: Bool }
type Drafts = List<Draft> where 1 <= it.size <= 12

// What a reader finds on one printed puzzle or key. `faces_left` is empty if it doesn't say.
data Reading { seed: Text?, marks: List<Text>, faces_left: List<Bool> }

fn read_sheets(printed: Str) -> List<Reading> {
  var sheets = List<Reading>()
  for line in printed.lines() {
    words = line.words().list()
    if words is ["Puzzle", ..] {
      sheets.push(Reading { seed: none, marks: [], faces_left: [] })
    }

    edit sheet = sheets.last() else panic("a sheet starts with its title")
    match words {
      [_, _, _, "ants", "seed", seed] => sheet.seed = "{seed}"
      [_, "at", mark, "cm"] => sheet.marks.push(mark)
      [_, "at", mark, "cm,", "facing", way] => {
        sheet.marks.push(mark)
        sheet.faces_left.push(way is "left" | "counterclockwise")
      }
      else => {}
    }
  }

  sheets
}

test "the warnings name just the printed puzzles that give an answer away" (drafts: Drafts)
    with scenarios {
  with_tool(() => {
    file = drafts.map(draft => {
      question = if draft.is_hidden { "directions" } else { "meetings" }
      "{draft.track} {if draft.is_long { 9 } else { 4 }}: {draft.ants.text}\n{question}\n"
    })

    result = run_lesson(file.join(""), "--key")
    sheets = read_sheets(result.stdout)
    expect result.exit_code == 0 and sheets.size == 2 * drafts.size

    var warnings = ""
    for hiding, key in sheets[drafts.size..] {
      if not drafts[hiding].is_hidden { continue }
      for showing, puzzle in sheets[..drafts.size] {
        is_related = puzzle.marks == key.marks or (key.seed is not none and puzzle.seed == key.seed)
        if is_related and puzzle.faces_left == key.faces_left {
          warnings.add(gives_away(showing + 1, hiding + 1))
        }
      }
    }

    expect result.stderr == warnings
  })
}

fn still_there(names: Str) -> Text {
  "ants: warning: old sheets are still in the folder: {names}\n"
}

test "a shorter lesson leaves a longer one's last sheets, and names them" with scenarios {
  with_tool(() => {
    three =
      "twig 10: 2R 8L\nfall Ada\n\nhoop 12: 0R 9L\nwhere Ada 7\n\ntwig 100: 20R 50L 70L\nlast\n"
    expect run_lesson(three, "--answers --out d") == CommandResult {
      stdout: "1.1 The left end, after 8 s.\n2.1 At 2 cm.\n3.1 Cleo, after 80 s.\n",
    }

    expect run_lesson("twig 30: 4R 10R 25L\nfall Bo\n", "--answers --out d") == CommandResult {
      stdout: "1.1 The right end, after 26 s.\n",
      stderr: still_there("puzzle-2.svg, key-2.svg, puzzle-3.svg, key-3.svg"),
    }
  })
}

test "old sheets are named in order of their numbers, and other files aren't" with scenarios {
  with_tool(() => {
    names = "key-12.svg puzzle-10.svg key-3.svg puzzle.svg puzzle-1.svg puzzle-13.svg notes.txt"
    for name in names.words() { write_file("d/{name}", "old\n") }
    file = "twig 20: 3R 11L\nmeetings\n\nhoop 20: 0R 5L 12R\nhome\n"
    expect run_lesson(file, "--answers --out d") == CommandResult {
      stdout: "1.1 1.\n2.1 After 60 s.\n",
      stderr: still_there("puzzle.svg, key-3.svg, puzzle-10.svg, key-12.svg"),
    }
  })
}

test "a single puzzle names a lesson's old sheets too" with scenarios {
  with_tool(() => {
    for name in ["puzzle-1.svg", "key-1.svg", "key.svg"] { write_file("d/{name}", "old\n") }
    options = "--seed 5 --ants 3 --length 20"
    expect run_command("{options} --out d") == CommandResult {
      stdout: run_command(options).stdout,
      stderr: still_there("puzzle-1.svg, key-1.svg"),
    }
  })
}

test "old sheets are named after the other warnings, and only if the run succeeds" with scenarios {
  with_tool(() => {
    write_file("d/key.svg", "old\n")
    expect run_lesson(one_seed_twice, "--out d").stderr == gives_away(1, 2) + still_there("key.svg")

    unread = start_command("--lesson spring/week.txt --out d")
    unread.close_output()
    expect unread.wait_for_exit(1m) == 1 and not unread.stderr().contains("warning")

    file_details.chmod("d/key.txt", 0o444)
    expect run_lesson(one_seed_twice, "--out d")
      == CommandResult { exit_code: 1, stderr: "ants: \"d/key.txt\": access is denied\n" }
  })
}

// 0 stands for no number, and 13 is past the last that a lesson can have.
type SheetNumber = Int where 0 <= it <= 13

data Planted { number: SheetNumber, is_key: Bool }

fn Planted.name(self) -> Text {
  "{if @is_key { "key" } else { "puzzle" }}{if @number == 0 { "" } else { "-{@number}" }}.svg"
}

type PuzzleCount = Int where 0 <= it <= 12  // 0 stands for a single puzzle, with no lesson.

test "every sheet that a save leaves old is named" (planted: List<Planted>, puzzles: PuzzleCount)
    with scenarios {
  with_tool(() => {
    for sheet in planted { write_file("d/{sheet.name()}", "old") }
    result = if puzzles == 0 {
      run_command("--ants 2 --length 3 --out d")
    } else {
      run_lesson(old_lesson.repeat(puzzles), "--out d")
    }

    var left = planted
      .filter(sheet => sheet.number <= 12 and read_file("d/{sheet.name()}") == "old")
      .sorted_by(sheet => (sheet.number, sheet.is_key))
      .map(sheet => sheet.name())
    left.dedup()
    expect result.exit_code == 0
    expect result.stderr == if left.is_empty() { "" } else { still_there(left.join(", ")) }
    expect planted.all(sheet => io.exists("d/{sheet.name()}"))
  })
}
