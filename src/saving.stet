// The job of --out: saves a run's sheets in a folder, and warns about the old ones that stay there.
import io
import ./handouts { Handouts, keys_text, puzzles_text }
import ./lesson { max_puzzles }
import ./replacing { File, discard_leftovers, replace_all }
import ./sheet_svg { to_svg }

pub data WouldReplaceLesson {}

// Returns any warning. `lesson_file` is none for a single puzzle.
pub fn save(handouts: [Handouts], out: Path, lesson_file: Path?) -> List<Text> {
  files = files_for(handouts, is_lesson: lesson_file is not none)
  folder = io.Folder.open_or_create(out)
  if lesson_file is some(path) and would_replace(files, folder, path) { fail WouldReplaceLesson {} }

  // Runs take turns, or one's puzzle could get the other's key.
  lock: io.Lock? = folder.lock() catch io.Error { reason: :unsupported, .. } { none }

  // The folder is listed first, since a save that fails has to leave the old sheets.
  names = folder.list_names()
  replace_all(files, folder)

  // Without a lock, another run may still be using its temporary files.
  if lock is not none { discard_leftovers(folder, names) }

  left = old_sheets(names, files)
  if left.is_empty() { [] } else { ["old sheets are still in the folder: {left.join(", ")}"] }
}

fn files_for(handouts: [Handouts], is_lesson: Bool) -> List<File> {
  var files = List<File>()
  for index, sheets in handouts {
    number: Int? = if is_lesson { index + 1 } else { none }
    files.push(File { name: svg_name("puzzle", number), text: to_svg(sheets.puzzle) })
    files.push(File { name: svg_name("key", number), text: to_svg(sheets.key) })
  }

  files.push(File { name: "puzzle.txt", text: puzzles_text(handouts) })
  files.push(File { name: "key.txt", text: keys_text(handouts) })
  files
}

// Only a lesson's sheets have numbers.
fn svg_name(sheet: Str, number: Int?) -> Text {
  if number is some(n) { "{sheet}-{n}.svg" } else { "{sheet}.svg" }
}

fn would_replace(files: [File], folder: io.Folder, path: Path) -> Bool {
  kept = io.stat(path) else return false
  files.any(file => folder.stat(file.name) is some(found) and found.is_same_file(kept))
}

// Returns those of a folder's names that some run could have given an SVG, and that this run didn't
// save. They're in the order of a lesson.
fn old_sheets(names: [Text], saved: [File]) -> List<Text> {
  var sheets: List<Text> = [svg_name("puzzle", none), svg_name("key", none)]
  for number in 1..=max_puzzles {
    sheets.push(svg_name("puzzle", number))
    sheets.push(svg_name("key", number))
  }

  sheets.filter(sheet => names.has(sheet) and not saved.any(file => file.name == sheet))
}
