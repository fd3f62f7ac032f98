// Words a puzzle with hidden directions, and its key.
import ./cast { name }
import ./deduction { Clue, Count, deduce, trace_back }
import ./hidden { Hidden }
import ./observation { Observation }
import ./phrases { centimeters, direction, names, seconds }
import ./scene { Heading, Layout }
import ./sheet { Block }
import ./story { Wording }

pub fn wording(puzzle: Hidden) -> Wording {
  Wording {
    puzzle: puzzle_blocks(puzzle.walk.scene.layout, puzzle.observations),
    key: key_blocks(puzzle),
    answers: [short_answer(puzzle.walk.scene.headings)],
  }
}

fn short_answer(headings: [Heading]) -> Text {
  List.filled_by(headings.size, ant => "{name(ant)} {headings[ant].letter}").join(", ") + "."
}

// This isn't given the directions, so it can't give them away.
fn puzzle_blocks(layout: Layout, observations: [Observation]) -> List<Block> {
  var blocks: List<Block> = [
    story.rules(layout),
    :lineup(layout, none),
    :paragraph("Nobody saw which way the ants were facing, but a beetle took these notes later."),
    :heading("Observations"),
  ]
  for index, observation in observations {
    blocks.push(:item(index + 1, describe(layout, observation)))
  }

  blocks.push(:heading("Question"))
  blocks.push(:paragraph("Which way was each ant facing at the start? There is only one answer."))
  blocks
}

fn describe(layout: Layout, observation: Observation) -> Text {
  when = "After {seconds(observation.time)}, {name(observation.ant)}"
  place = centimeters(observation.place)
  match observation.event {
    :seen => "{when} is at {place}."
    :meets => "{when} meets {name(layout.after(observation.ant))} at {place}."
    :falls => "{when} falls off the {if observation.place == 0 { "left" } else { "right" }} end."
  }
}

fn key_blocks(puzzle: Hidden) -> List<Block> {
  scene = puzzle.walk.scene
  layout = scene.layout
  clues = puzzle.observations.map(observation => {
    trace_back(layout, observation) else panic("each observation was chosen as a clue")
  })

  var blocks: List<Block> = [
    :heading("Answer"),
    :lineup(layout, scene.headings),
    :heading("The trick"),
    :paragraph(story.trick),
    :paths(puzzle.walk, puzzle.observations),
    :heading("Follow each observation back to the start"),
  ]
  for index, clue in clues {
    blocks.push(:item(index + 1, describe(layout, clue.observation)))
    blocks.push(:remark(explain_trace(layout, clue)))
  }

  counts = deduce(layout, clues).counts
  if not counts.is_empty() {
    blocks.push(:heading("Then count"))
    blocks.push(:paragraph(how_to_count(layout)))
    for count in counts {
      blocks.push(:paragraph(explain_count(layout, clues[count.clue], count)))
    }
  }

  blocks.extend(story.meeting_list(puzzle.walk))
  blocks
}

fn explain_trace(layout: Layout, clue: Clue) -> Text {
  marks = "{clue.left_mark} cm or {clue.right_mark} cm"
  match (clue.left_ant, clue.right_ant) {
    (some(left), some(right)) => """
      Two lines cross there, from {clue.left_mark} cm and {clue.right_mark} cm. So {name(left)} faced
      {direction(layout.track, :right)}, and {name(right)} faced {direction(layout.track, :left)}.
      """
    (some(ant), none) => """
      That line began at {marks}, and {rule_out(layout, clue.right_mark)}. So {name(ant)} faced
      {direction(layout.track, :right)}.
      """
    (none, some(ant)) => """
      That line began at {marks}, and {rule_out(layout, clue.left_mark)}. So {name(ant)} faced
      {direction(layout.track, :left)}.
      """
    (none, none) => panic("an observed ant is on some line")
  }
}

fn rule_out(layout: Layout, mark: Int) -> Text {
  if 0 <= mark <= layout.length {
    "nobody starts at {mark} cm"
  } else {
    "{mark} cm is off the twig"
  }
}

fn how_to_count(layout: Layout) -> Text {
  left = direction(layout.track, :left)
  endless = if layout.track is :twig { "twig going on past its ends" } else { "hoop unrolled" }
  """
    Picture the {endless}. Leave out any ant that starts too far away to reach an observation in
    time, since neither it nor its line gets to the spot. Of the rest, count the ants on the {left}
    side of the one that the observation names first. They stay on that side, so just as many of the
    remaining lines pass on the {left} side of the spot, whoever is on them by then. Those lines belong
    to the ants that faced {left} and started strictly between the observation's two marks.
    """
}

fn explain_count(layout: Layout, clue: Clue, count: Count) -> Text {
  left = direction(layout.track, :left)
  wanted = clue.on_left.size
  side = "on the {left} side of {name(clue.observation.ant)}"
  neighbors = match wanted {
    0 => "nobody within reach is {side}"
    1 => "only {names(clue.on_left)} is within reach {side}"
    else => "{names(clue.on_left)} are within reach {side}"
  }

  settled = "{names(count.settled)} faced {direction(layout.track, count.heading)}"
  conclusion = if count.opposed.is_empty() {
    "So {settled}."
  } else {
    opposed = "{names(count.opposed)} faced {direction(layout.track, count.heading.opposite())}"
    "So exactly {wanted} of {names(clue.between)} faced {left}. We know that {opposed}, so {settled}."
  }

  "In observation {count.clue + 1}, {neighbors}. {conclusion}"
}
