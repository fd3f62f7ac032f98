// A save replaces all of a folder's sheets or none, whatever gets in its way.
import file_details
import io
import sim
import server/scenarios {
  check_concurrent, main_host, read_file, run_command, start_command, write_file,
}
import ./main { files_in, run_lesson, two_puzzles, with_tool }

const sheet_names = ["puzzle.svg", "puzzle.txt", "key.svg", "key.txt"]

fn sheets_in(folder: Str) -> List<Text?> { sheet_names.map(name => read_file("{folder}/{name}")) }

// Saves a new puzzle over an old one, after `hinder` has run. Returns whether that worked.
fn replace_all_or_none(hinder: fn()) -> Bool {
  _ = run_command("--seed 2 --out wanted")
  _ = run_command("--seed 1 --out week")
  before = sheets_in("week")
  hinder()

  is_saved = run_command("--seed 2 --out week").exit_code == 0
  expect sheets_in("week") == if is_saved { sheets_in("wanted") } else { before }
  expect io.list_names("week").size == sheet_names.size
  is_saved
}

test "wherever the disk fills up, a run replaces all of the sheets or none" with scenarios {
  with_tool(() => {
    room = 1000 * each(0..42)
    is_saved = replace_all_or_none(() => main_host().edit_disk(disk => { disk.free_bytes = room }))
    if room >= 40_000 { expect is_saved }  // The new sheets take less than that.
  })
}

test "if any sheet is read-only, none is replaced" with scenarios {
  with_tool(() => {
    name = each(sheet_names)
    expect not replace_all_or_none(() => file_details.chmod("week/{name}", 0o444))
  })
}

test "if any of a lesson's files is read-only, none is replaced" with scenarios {
  with_tool(() => {
    _ = run_lesson("twig 9: 2 ants seed 1\n".repeat(2), "--out week")
    before = files_in("week")
    file_details.chmod("week/{before[each(0..6)].0}", 0o444)
    result = run_lesson(two_puzzles, "--out week")
    expect result.exit_code == 1 and result.stdout == "" and files_in("week") == before
  })
}

test "a key that can't be saved leaves the old puzzle with its key" with scenarios {
  with_tool(() => {
    expect not replace_all_or_none(() => {
      main_host().edit_disk(disk => { disk.max_file_size = 17_000 })  // Only key.svg is larger.
    })
  })
}

test "a disk that fails only when key.txt is synced leaves the old sheets" with scenarios {
  with_tool(() => {
    expect not replace_all_or_none(() => main_host().set_disk_fault(:error_after(4)))
  })
}

test "sheets are replaced on a disk that can't link, sync a folder or keep modes" with scenarios {
  with_tool(() => {
    main_host().edit_disk(disk => {
      disk.supports_links = false
      disk.can_sync_folders = false
      disk.fixed_mode = 0o777
    })

    expect replace_all_or_none(() => {})
  })
}

const old_lesson = "twig 3: 1R 2L\nmeetings\n"
const new_lesson = "twig 4: 1R 3L\nmeetings\ntwig 5: 1R 4L\nmeetings\n"

// Saves `new_lesson` in "wanted", and `old_lesson` in "week", which then lacks two of the new
// names.
fn prepare_lessons() {
  write_file("old.txt", old_lesson)
  write_file("new.txt", new_lesson)
  expect run_command("--lesson new.txt --out wanted").exit_code == 0
  expect run_command("--lesson old.txt --out week").exit_code == 0
}

fn visible_files_in(folder: Path) -> List<(Text, Text)> {
  files_in(folder).filter(((name, _)) => not name.starts_with("."))
}

const most_calls = 260

// Saves one lesson over another. After `calls` of its calls to the disk, the next `failures` fail.
fn save_with_failures(calls: Size, failures: Size, has_links: Bool) {
  prepare_lessons()
  before = files_in("week")
  main_host().edit_disk(disk => {
    disk.supports_links = has_links
    disk.failing_calls = [calls] + List.filled(failures - 1, 0)
  })

  result = run_command("--lesson new.txt --out week")
  unused = main_host().edit_disk(disk => replace(edit disk.failing_calls, []))
  if calls == most_calls { expect unused.size == failures }  // So no call was left out.

  after = visible_files_in("week")
  if result.exit_code == 0 {
    expect after == files_in("wanted") and result.stderr == ""
  } else {
    expect result.exit_code == 1 and result.stdout == ""
    if result.stderr.contains("may be mixed") {
      expect failures > 1
      contents = files_in("week").map(((_, text)) => text)
      expect before.all(((_, text)) => contents.has(text))  // No old sheet is lost.
    } else {
      expect after == before
    }
  }

  // Saving again mends the folder, and leaves nothing hidden in it.
  expect run_command("--lesson new.txt --out week").exit_code == 0
  expect files_in("week") == files_in("wanted")
}

test "whichever call to the disk fails, the sheets are all new or all as they were" with scenarios {
  set_time_limit(120s)
  with_tool(() => save_with_failures(each(0..=most_calls), 1, has_links: each(true, false)))
}

test "a disk that goes on failing never mixes the sheets without a word" with scenarios {
  set_time_limit(120s)
  with_tool(() => {
    save_with_failures(each(0..=most_calls), each(2, 1000), has_links: each(true, false))
  })
}

test "wherever Ctrl-C comes, the run ends and the sheets are all old or all new" with scenarios {
  set_time_limit(120s)
  with_tool(() => {
    prepare_lessons()
    before = files_in("week")
    operation = each(1..=most_calls)
    run = start_command("--lesson new.txt --out week")
    (exit_code, sent) =
      sim.pause_at_file_operation(operation, 1m, () => run.wait_for_exit(2m), _ => run.signal(:int))
    if operation == most_calls { expect sent is none }  // So no operation was left out.

    after = files_in("week")
    expect after == before or after == files_in("wanted")
    expect exit_code == (if sent is none { 0 } else { 130 }) and run.stderr() == ""
  })
}

test "two runs that save in one folder leave a puzzle with its own key" with scenarios {
  with_tool(() => check_concurrent("--seed 1 --out week", "--seed 2 --out week"))
}

test "two lessons that are saved in one folder at once aren't mixed" with scenarios {
  with_tool(() => {
    write_file("one.txt", "twig 9: 2 ants seed 1\n".repeat(2))
    write_file("two.txt", two_puzzles)
    check_concurrent("--lesson one.txt --out week", "--lesson two.txt --out week")
  })
}

test "a disk that has no locks can still be saved to" with scenarios {
  with_tool(() => {
    main_host().edit_disk(disk => { disk.has_flock = false })
    expect run_command("--out week").exit_code == 0 and read_file("week/key.txt") is not none
  })
}
