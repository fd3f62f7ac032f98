// Saves a set of sheets in a folder, all of them or none. Each new sheet is written under a hidden
// name, and each old one keeps a hidden name until the save has succeeded, so it can be put back.
import file_changes
import file_details
import io
import sockets
import tasks

// `before` is what had the sheet's name. `draft` and `backup` are the two hidden names.
data Change { name: Text, before: io.Stat?, draft: Text, backup: Text }

// `files` has each sheet's name and contents. A failure leaves every sheet as it was, or else this
// says that they may be mixed. Returns the names of the folder's other files.
pub fn save(files: [(Text, Text)], folder: io.Folder) -> List<Text> {
  // Runs take turns, or one's puzzle could get the other's key.
  lock: io.Lock? = folder.lock() catch io.Error { reason: :unsupported, .. } { none }
  names = folder.list_names()

  with_ctrl_c_put_off(() => replace_all(files, folder))

  // Earlier runs that couldn't clean up left these. But without a lock, a run may be using them.
  if lock is not none { discard(folder, names.filter(name => is_hidden_name(name))) }

  names.filter(name => not is_hidden_name(name) and not files.any(((saved, _)) => saved == name))
}

// Ctrl-C only ends the program once `work` is done, however often it's pressed. If `work` fails,
// it's dropped, so that the failure is still reported.
fn with_ctrl_c_put_off<E>(work: fn() fails E) {
  pressed = sockets.receive_signals([:int], signals => {
    work()
    signals.next(wait: 0s)
  })

  if pressed is some(signal) {
    Signals.exit_with_signal(signal)
    tasks.quit(signal.exit_code())
  }
}

fn replace_all(files: [(Text, Text)], folder: io.Folder) {
  run = Random.below(1_000_000_000)
  changes = files.map(((name, _)) => Change {
    name,
    before: folder.stat(name),
    draft: hidden_name(run, "new", name),
    backup: hidden_name(run, "old", name),
  })

  spares: List<Text> = changes.map(change => change.draft) + changes.map(change => change.backup)

  var started = 0
  {
    for index, change in changes {
      change.write_draft(folder, files[index].1) catch e {
        fail folder.error(change.name, e.reason)
      }
    }

    for change in changes {
      started += 1
      change.apply(folder) catch e { fail folder.error(change.name, e.reason) }
    }

    folder.sync()
  } catch cause {
    if undo_all(changes[..started], folder) {
      discard(folder, spares)
    } else {
      // This is said here, while Ctrl-C is still put off. The backups stay, as the only copies.
      io.print_error("ants: a failed save couldn't be undone, so old and new sheets may be mixed")
    }

    fail cause
  }

  discard(folder, spares)
}

fn Change.write_draft(self, folder: io.Folder, text: Str) {
  // This saves nothing, but refuses what any save would, such as a read-only sheet or a link.
  file_changes.with_uncommitted_file_in(folder, @name, file_changes.SaveOptions {}, _ => {})

  file = folder.create_new(@draft, replacing: @name)
  file.add(text)
  file.sync() catch e {  // Some disks only say that they're full now.
    file.close() catch _ {}  // This repeats the failure, which would be logged if it were dropped.
    fail e
  }

  file.close()
}

fn Change.apply(self, folder: io.Folder) {
  if @before is not none {
    // With a link, the sheet is never missing, even after a kill. But some disks have no links.
    file_details.make_hard_link_in(folder, @name, @backup) catch _ {
      folder.rename(@name, @backup, durable: false)
    }
  }

  folder.rename(@draft, @name, durable: false)
}

// This looks at what's there, since a rename that failed may have happened anyway.
fn Change.undo(self, folder: io.Folder) {
  if folder.stat(@name) == @before { return }
  if @before is none {
    folder.remove(@name, durable: false)
  } else {
    folder.rename(@backup, @name, durable: false)
  }
}

// Puts back as many sheets as it can, and returns whether that's all of them.
fn undo_all(changes: [Change], folder: io.Folder) -> Bool {
  var is_undone = true
  for change in changes {
    change.undo(folder) catch _ { is_undone = false }
  }

  folder.sync() catch _ {}  // This only matters after a power cut, which may mix the sheets anyway.
  is_undone
}

fn hidden_name(run: Int, version: Str, name: Str) -> Text { ".ants-{run}-{version}-{name}~" }

fn is_hidden_name(name: Str) -> Bool { name.starts_with(".ants-") and name.ends_with("~") }

// A hidden file that can't be removed does no harm, and the next good save tries again.
fn discard(folder: io.Folder, names: [Text]) {
  for name in names {
    folder.remove(name, durable: false) catch _ {}
  }
}
