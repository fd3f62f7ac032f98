// The command: reads the options, makes one puzzle or a whole lesson, and prints or saves it.
import cli
import io
import printf
import system
import ./handouts { Handouts, keys_text, puzzles_text }
import ./hidden { max_hidden_ants }
import ./lesson
import ./lesson_lines { BadLine }
import ./placing { Plan }
import ./puzzle { Ants, Kind, Puzzle }
import ./saving { WouldReplaceLesson }
import ./scene { AntCount, Length, Track }

// Makes a puzzle about ants that turn back whenever they meet.
data Options {
  ask: Kind?,         // what becomes of the ants, by default, or which way they were facing
  on: Track?,         // what the ants walk on, a twig by default
  ants: AntCount?,    // how many ants, 7 by default
  length: Length?,    // the length of the twig or hoop, 60 by default
  seed: Size?,        // which puzzle to make, or else a new one each time
  lesson: cli.File?,  // make the puzzles that this file describes, in place of the options above
  key: Bool,          // print the key after the puzzle
  answers: Bool,      // print only a lesson's answers, for marking
  out: cli.File?,     // also save the puzzle and its key in this folder, as SVG and as text
}
  where lesson is none
      or (ask is none and on is none and ants is none and length is none and seed is none),
    "--lesson can't be used with --ask, --on, --ants, --length or --seed",
    not answers or lesson is not none, "--answers needs --lesson",
    not (answers and key), "--answers can't be used with --key",
    (ants else usual_ants) < (length else usual_length),
    "--length has to be more than --ants, so that each ant has its own mark",
    ask != :directions or (ants else usual_ants) <= max_hidden_ants,
    "--ask directions takes at most 16 ants"

Options is cli.Cli {
  ask as "--ask",
  on as "--on",
  length as "--length CM",
  lesson as "--lesson FILE",
  out as "--out FOLDER"
}

const usual_ants = 7
const usual_length = 60
const fresh_seeds = 1_000_000  // This keeps a seed short enough to copy from a printed sheet.

fn make_puzzle(options: Options) -> Handouts {
  kind = options.ask else :fates
  plan = Plan {
    track: options.on else :twig,
    ants: options.ants else usual_ants,
    length: options.length else usual_length,
  }

  seed = options.seed else Random.below(fresh_seeds)
  ants = Ants.seeded(plan, seed)
  puzzle: Puzzle = match kind {
    :fates => :fates(ants.usual_fates())
    :directions => :directions(ants.hidden_directions() else panic("a seed always gives a puzzle"))
  }

  Handouts(puzzle, :options(kind, plan, seed))
}

// Also returns the warnings about the lesson.
fn make_lesson(file: cli.File) -> (List<Handouts>, List<Text>) {
  // A comment may be in any encoding, since it's ignored.
  entries = lesson.read(io.read(file.path()).utf8_lossy())
  name = file.text().cut_last('/').1 else file.text()
  (lesson.handouts(entries, printf.replace_control_chars(name)), lesson.warnings(entries))
}

// Returns the text to print, and the warnings. Any sheets have been saved by then.
fn make_and_save(options: Options) -> (Text, List<Text>) {
  var (handouts, warnings) = if options.lesson is some(file) {
    make_lesson(file)
  } else {
    ([make_puzzle(options)], [])
  }

  if options.out is some(out) {
    warnings.append(saving.save(handouts, out.path(), lesson_file: options.lesson?.path()))
  }

  var text = if options.answers { lesson.marking_list(handouts) } else { puzzles_text(handouts) }
  if options.key { text.add("\n\n{keys_text(handouts)}") }
  (text, warnings)
}

fn main() -> u8 {
  options = cli.read<Options>("ants") catch e { return cli.report(e) }
  (text, warnings) = make_and_save(options) catch e {
    return match e {
      BadLine(bad) => io.report(2, "ants: line {bad.number}: {system.unquoted_line(bad.problem)}")
      WouldReplaceLesson(_) => io.report(2, "ants: --out would save over the lesson's own file")
      io.Error(reason) => io.report(1, "ants: {reason}")
    }
  }

  io.write_stdout(text) catch e { return io.report(1, "ants: the output is incomplete: {e}") }

  // These come last, so that a run that fails has none.
  for warning in warnings { io.print_error("ants: warning: {warning}") }

  0
}
