// A save replaces all of a folder's sheets or none, whatever gets in its way.
import file_details
import io
import sim
import server/scenarios {
  check_concurrent, main_host, read_file, run_command, start_command, write_file,
}
import ./main { files_in, run_lesson, two_puzzles, with_tool }

// A save that replaces another's sheets, with the options of each. The longer lesson also has two
// sheets that the folder lacks.
table Resave    | old_options: Str     | new_options: Str {
  puzzle        | "--seed 1"           | "--seed 2"
  lesson        | "--lesson pair.txt"  | "--lesson other_pair.txt"
  longer_lesson | "--lesson short.txt" | "--lesson long.txt"
}

// Saves the old sheets in "week", and the new ones in "wanted". Returns the old ones.
fn Resave.prepare(self) -> List<(Text, Text)> {
  write_file("pair.txt", "twig 9: 2 ants seed 1\n".repeat(2))
  write_file("other_pair.txt", two_puzzles)
  write_file("short.txt", "twig 3: 1R 2L\nmeetings\n")
  write_file("long.txt", "twig 4: 1R 3L\nmeetings\ntwig 5: 1R 4L\nmeetings\n")
  expect run_command("{@new_options} --out wanted").exit_code == 0
  expect run_command("{@old_options} --out week").exit_code == 0
  files_in("week")
}

fn Resave.command(self) -> Text { "{@new_options} --out week" }

// Saves after `hinder` has run, and returns whether that worked. Either way, the folder has to be
// left with one whole set of sheets, and nothing else.
fn Resave.works_despite(self, hinder: fn()) -> Bool {
  before = @prepare()
  hinder()

  result = run_command(@command())
  is_saved = result.exit_code == 0
  expect is_saved or (result.exit_code == 1 and result.stdout == "")
  expect files_in("week") == if is_saved { files_in("wanted") } else { before }
  is_saved
}

test "wherever the disk fills up, a run replaces all of the sheets or none" with scenarios {
  with_tool(() => {
    room = 1000 * each(0..42)
    is_saved = Resave.puzzle.works_despite(() => {
      main_host().edit_disk(disk => { disk.free_bytes = room })
    })

    if room >= 40_000 { expect is_saved }  // The new sheets take less than that.
  })
}

test "if any sheet is read-only, none is replaced" with scenarios {
  with_tool(() => {
    name = each("puzzle.svg", "puzzle.txt", "key.svg", "key.txt")
    expect not Resave.puzzle.works_despite(() => file_details.chmod("week/{name}", 0o444))
  })
}

test "if any of a lesson's files is read-only, none is replaced" with scenarios {
  with_tool(() => {
    expect not Resave.lesson.works_despite(() => {
      file_details.chmod("week/{io.list_names("week")[each(0..6)]}", 0o444)
    })
  })
}

test "a key that can't be saved leaves the old puzzle with its key" with scenarios {
  with_tool(() => {
    expect not Resave.puzzle.works_despite(() => {
      main_host().edit_disk(disk => { disk.max_file_size = 17_000 })  // Only key.svg is larger.
    })
  })
}

test "a disk that fails only when key.txt is synced leaves the old sheets" with scenarios {
  with_tool(() => {
    expect not Resave.puzzle.works_despite(() => main_host().set_disk_fault(:error_after(4)))
  })
}

test "sheets are replaced on a disk that can't link, sync a folder or keep modes" with scenarios {
  with_tool(() => {
    main_host().edit_disk(disk => {
      disk.supports_links = false
      disk.can_sync_folders = false
      disk.fixed_mode = 0o777
    })

    expect Resave.puzzle.works_despite(() => {})
  })
}

fn visible_files_in(folder: Path) -> List<(Text, Text)> {
  files_in(folder).filter(((name, _)) => not name.starts_with("."))
}

const most_calls = 260

// Saves one lesson over another. After `calls` of its calls to the disk, the next `failures` fail.
fn save_with_failures(calls: Size, failures: Size, has_links: Bool) {
  resave = Resave.longer_lesson
  before = resave.prepare()
  main_host().edit_disk(disk => {
    disk.supports_links = has_links
    disk.failing_calls = [calls] + List.filled(failures - 1, 0)
  })

  result = run_command(resave.command())
  unused = main_host().edit_disk(disk => replace(edit disk.failing_calls, []))
  if calls == most_calls { expect unused.size == failures }  // So no call was left out.

  after = visible_files_in("week")
  if result.exit_code == 0 {
    expect after == files_in("wanted") and result.stderr == ""
  } else {
    expect result.exit_code == 1 and result.stdout == ""
    if result.stderr.contains("may be mixed") {
      expect failures > 1
      contents = files_in("week").map(((_, text)) => text)
      expect before.all(((_, text)) => contents.has(text))  // No old sheet is lost.
    } else {
      expect after == before
    }
  }

  // Saving again mends the folder, and leaves no temporary file in it.
  expect run_command(resave.command()).exit_code == 0
  expect files_in("week") == files_in("wanted")
}

test "whichever call to the disk fails, the sheets are all new or all as they were" with scenarios {
  set_time_limit(120s)
  with_tool(() => save_with_failures(each(0..=most_calls), 1, has_links: each(true, false)))
}

test "a disk that goes on failing never mixes the sheets without a word" with scenarios {
  set_time_limit(120s)
  with_tool(() => {
    save_with_failures(each(0..=most_calls), each(2, 1000), has_links: each(true, false))
  })
}

test "wherever Ctrl-C comes, the run ends and the sheets are all old or all new" with scenarios {
  set_time_limit(120s)
  with_tool(() => {
    resave = Resave.longer_lesson
    before = resave.prepare()
    operation = each(1..=most_calls)
    run = start_command(resave.command())
    (exit_code, sent) =
      sim.pause_at_file_operation(operation, 1m, () => run.wait_for_exit(2m), _ => run.signal(:int))
    if operation == most_calls { expect sent is none }  // So no operation was left out.

    after = files_in("week")
    expect after == before or after == files_in("wanted")
    expect exit_code == (if sent is none { 0 } else { 130 }) and run.stderr() == ""
  })
}

test "two runs that save in one folder leave a puzzle with its own key" with scenarios {
  with_tool(() => check_concurrent("--seed 1 --out week", "--seed 2 --out week"))
}

test "two lessons that are saved in one folder at once aren't mixed" with scenarios {
  with_tool(() => {
    write_file("one.txt", "twig 9: 2 ants seed 1\n".repeat(2))
    write_file("two.txt", two_puzzles)
    check_concurrent("--lesson one.txt --out week", "--lesson two.txt --out week")
  })
}

test "a disk that has no locks can still be saved to" with scenarios {
  with_tool(() => {
    main_host().edit_disk(disk => { disk.has_flock = false })
    expect run_command("--out week").exit_code == 0 and read_file("week/key.txt") is not none
  })
}
