// The command: reads the options, makes one puzzle and prints it.
import cli
import io
import random
import ./fates
import ./fates_pages
import ./page { Handouts }
import ./placing { Plan }
import ./scene { AntCount, Length, Track }

// Makes a puzzle about ants that turn back whenever they meet.
data Options {
  on: Track = :twig,    // what the ants walk on
  ants: AntCount = 7,   // how many ants
  length: Length = 60,  // the length of the twig or hoop
  seed: Size?,          // which puzzle to make, or else a new one each time
  key: Bool,            // print the key after the puzzle
} where ants < length, "--length has to be more than --ants, so that each ant has its own mark"

Options is cli.Cli { on as "--on", length as "--length CM" }

const fresh_seeds = 1_000_000  // This keeps a seed short enough to copy from a printed sheet.

fn make(options: Options, seed: Size) -> Handouts {
  plan = Plan { track: options.on, ants: options.ants, length: options.length }
  recipe = "ants --on {plan.track} --ants {plan.ants} --length {plan.length} --seed {seed}"
  var rng = random.new(seed)
  fates_pages.handouts(fates.random_fates(edit rng, plan), recipe)
}

fn main() -> u8 {
  options = cli.read<Options>("ants") catch e { return cli.report(e) }
  handouts = make(options, options.seed else Random.below(fresh_seeds))

  var text = handouts.puzzle.to_text()
  if options.key { text.add("\n\n{handouts.key.to_text()}") }
  io.write_stdout(text) catch e { return io.report(1, "ants: the output is incomplete: {e}") }

  0
}
