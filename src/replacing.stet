// Replaces a set of files in a folder, all of them or none. That takes two temporary files for
// each. Its draft has the new text until it's renamed into place, and its backup keeps the old text
// until every file has been replaced.
import file_changes
import file_details
import io
import sockets
import tasks

pub data File { name: Text, text: Text }

// `before` is what had the file's name. `draft` and `backup` name its two temporary files.
data Change { name: Str, text: Str, before: io.Stat?, draft: Text, backup: Text }

// A failure leaves every file as it was, or else this says that they may be mixed.
pub fn replace_all(files: [File], folder: io.Folder) {
  with_ctrl_c_put_off(() => apply_all(plan_changes(files, folder), folder))
}

// Removes those of these names that are temporary files, which a run that was killed leaves behind.
pub fn discard_leftovers(folder: io.Folder, names: [Text]) {
  discard(folder, names.filter(name => is_temporary_name(name)))
}

// Ctrl-C only ends the program once `work` is done, however often it's pressed. If `work` fails,
// it's dropped, so that the failure is still reported.
fn with_ctrl_c_put_off<E>(work: fn() fails E) {
  pressed = sockets.receive_signals([:int], signals => {
    work()
    signals.next(wait: 0s)
  })

  if pressed is some(signal) {
    Signals.exit_with_signal(signal)
    tasks.quit(signal.exit_code())
  }
}

fn plan_changes(files: [File], folder: io.Folder) -> List<Change> {
  run = Random.below(1_000_000_000)
  files.map(file => Change {
    name: file.name,
    text: file.text,
    before: folder.stat(file.name),
    draft: temporary_name(run, "new", file.name),
    backup: temporary_name(run, "old", file.name),
  })
}

fn apply_all(changes: [Change], folder: io.Folder) {
  temporaries: List<Text> =
    changes.map(change => change.draft) + changes.map(change => change.backup)

  var started = 0
  {
    for change in changes {
      change.write_draft(folder) catch e { fail folder.error(change.name, e.reason) }
    }

    for change in changes {
      started += 1
      change.apply(folder) catch e { fail folder.error(change.name, e.reason) }
    }

    folder.sync()
  } catch cause {
    if undo_all(changes[..started], folder) {
      discard(folder, temporaries)
    } else {
      // This is said here, while Ctrl-C is still put off. The backups stay, as the only copies.
      io.print_error("ants: a failed save couldn't be undone, so old and new sheets may be mixed")
    }

    fail cause
  }

  discard(folder, temporaries)
}

fn Change.write_draft(self, folder: io.Folder) {
  // This saves nothing, but refuses what any save would, such as a read-only file or a link.
  file_changes.with_uncommitted_file_in(folder, @name, file_changes.SaveOptions {}, _ => {})

  file = folder.create_new(@draft, replacing: @name)
  file.add(@text)
  file.sync() catch e {  // Some disks only say that they're full now.
    file.close() catch _ {}  // This repeats the failure, which would be logged if it were dropped.
    fail e
  }

  file.close()
}

fn Change.apply(self, folder: io.Folder) {
  if @before is not none {
    // With a link, the file is never missing, even after a kill. But some disks have no links.
    file_details.make_hard_link_in(folder, @name, @backup) catch _ {
      folder.rename(@name, @backup, durable: false)
    }
  }

  folder.rename(@draft, @name, durable: false)
}

// This looks at what's there, since a rename that failed may have happened anyway.
fn Change.undo(self, folder: io.Folder) {
  if folder.stat(@name) == @before { return }
  if @before is none {
    folder.remove(@name, durable: false)
  } else {
    folder.rename(@backup, @name, durable: false)
  }
}

// Puts back as many files as it can, and returns whether that's all of them.
fn undo_all(changes: [Change], folder: io.Folder) -> Bool {
  var is_undone = true
  for change in changes {
    change.undo(folder) catch _ { is_undone = false }
  }

  folder.sync() catch _ {}  // This only matters after a power cut, which may mix the files anyway.
  is_undone
}

fn temporary_name(run: Int, version: Str, name: Str) -> Text { ".ants-{run}-{version}-{name}~" }

fn is_temporary_name(name: Str) -> Bool { name.starts_with(".ants-") and name.ends_with("~") }

// A temporary file that can't be removed does no harm, and the next good save tries again.
fn discard(folder: io.Folder, names: [Text]) {
  for name in names {
    folder.remove(name, durable: false) catch _ {}
  }
}
