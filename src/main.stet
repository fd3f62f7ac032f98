// The command: reads the options, makes one puzzle, and prints or saves it.
import cli
import file_changes
import io
import random
import ./fates
import ./fates_pages
import ./hidden { max_hidden_ants }
import ./hidden_pages
import ./page { Handouts }
import ./page_svg { to_svg }
import ./placing { Plan }
import ./scene { AntCount, Length, Track }

// Makes a puzzle about ants that turn back whenever they meet.
data Options {
  ask: Kind = :fates,   // what becomes of the ants, or which way they were facing
  on: Track = :twig,    // what the ants walk on
  ants: AntCount = 7,   // how many ants
  length: Length = 60,  // the length of the twig or hoop
  seed: Size?,          // which puzzle to make, or else a new one each time
  key: Bool,            // print the key after the puzzle
  out: cli.File?,       // also save the puzzle and its key in this folder, as SVG and as text
}
  where ants < length, "--length has to be more than --ants, so that each ant has its own mark",
    ask is :fates or ants <= max_hidden_ants, "--ask directions takes at most 16 ants"

Options is cli.Cli {
  ask as "--ask", on as "--on", length as "--length CM", out as "--out FOLDER"
}

type Kind = fates | directions

const fresh_seeds = 1_000_000  // This keeps a seed short enough to copy from a printed sheet.

fn make(options: Options, seed: Size) -> Handouts {
  plan = Plan { track: options.on, ants: options.ants, length: options.length }
  recipe = "ants --ask {options.ask} --on {plan.track} --ants {plan.ants} --length {plan.length} --seed {seed}"
  var rng = random.new(seed)
  match options.ask {
    :fates => fates_pages.handouts(fates.random_fates(edit rng, plan), recipe)
    :directions => hidden_pages.handouts(hidden.random_hidden(edit rng, plan), recipe)
  }
}

fn save(handouts: Handouts, path: Path) {
  sheets = [
    ("puzzle.svg", to_svg(handouts.puzzle)),
    ("puzzle.txt", handouts.puzzle.to_text()),
    ("key.svg", to_svg(handouts.key)),
    ("key.txt", handouts.key.to_text()),
  ]
  folder = io.Folder.open_or_create(path)

  // Runs take turns, or one's puzzle could get the other's key.
  _lock: io.Lock? = folder.lock() catch io.Error { reason: :unsupported, .. } { none }

  // No old sheet is replaced until all the new ones have been written.
  file_changes.save_many((edit batch) => {
    for (name, text) in sheets {
      batch.stage(folder, name, file_changes.SaveOptions { mode: 0o666 }, add => add(text))
    }
  })
}

fn main() -> u8 {
  options = cli.read<Options>("ants") catch e { return cli.report(e) }
  handouts = make(options, options.seed else Random.below(fresh_seeds))

  if options.out is some(folder) {
    save(handouts, folder.path()) catch e { return io.report(1, "ants: {e}") }
  }

  var text = handouts.puzzle.to_text()
  if options.key { text.add("\n\n{handouts.key.to_text()}") }
  io.write_stdout(text) catch e { return io.report(1, "ants: the output is incomplete: {e}") }

  0
}
