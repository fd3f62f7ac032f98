// The words that both kinds of puzzle use: the rules, the trick and the list of meetings.
import ./cast
import ./phrases { centimeters, seconds }
import ./scene { Layout }
import ./sheet { Block }
import ./walk { Walk }

// All that a puzzle and its key say below their headers. `answers` has the bare answer to each
// question, for marking.
pub data Wording { puzzle: List<Block>, key: List<Block>, answers: List<Text> }

pub fn rules(layout: Layout) -> Block {
  ants = "{layout.ant_count()} ants stand on a {layout.track} that is {layout.length} cm"
  walking = """
    They all set off at the same moment, and walk at 1 cm a second. Whenever two ants meet, both
    turn back at once.
    """
  :paragraph(match layout.track {
    :twig =>
      "{ants} long, marked from its left end. {walking} An ant that reaches an end falls off."
    :hoop => "{ants} around, marked clockwise from 0. {walking}"
  })
}

pub const trick = """
  When two ants turn back, it looks just as if they had walked through each other and swapped names.
  So ignore the meetings, and follow a straight line from each start: at every moment, there is an
  ant on each line. To put the names back, remember that no ant ever passes another, so they stay in
  their starting order.
  """

pub fn meeting_list(walk: Walk) -> List<Block> {
  layout = walk.scene.layout
  entries = walk.meetings().map(meeting => {
    pair = "{cast.name(meeting.ant)} and {cast.name(layout.after(meeting.ant))}"
    place = walk.frames[meeting.time].place(meeting.ant)
    "{seconds(meeting.time)}: {pair} at {centimeters(place)}"
  })

  span = if layout.track is :twig { "" } else { " in the first lap" }
  list: Block = if entries.is_empty() {
    :paragraph("No two ants ever meet.")
  } else {
    :columns(entries)
  }

  [:heading("Every meeting{span}"), list]
}
