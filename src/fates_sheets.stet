// Words a puzzle about the ants' fates, and its key.
import ./cast { name }
import ./fates { Fall, Fates, Question }
import ./phrases { centimeters, seconds }
import ./reasons
import ./scene { Layout }
import ./sheet { Block }
import ./story { Wording }

pub fn wording(fates: Fates) -> Wording {
  scene = fates.walk.scene
  layout = scene.layout
  var puzzle: List<Block> = [
    story.rules(layout),
    :lineup(layout, scene.headings),
    :heading("Questions"),
  ]
  var key: List<Block> = [
    :heading("The trick"),
    :paragraph(story.trick),
    :paths(fates.walk, []),
    :paragraph(reasons.overview(scene)),
    :heading("Answers"),
  ]
  for index, question in fates.questions {
    puzzle.push(:item(index + 1, ask(layout, question)))
    key.push(:item(index + 1, "{ask(layout, question)} {answer(layout, question)}"))
    key.push(:remark(reasons.reason(scene, question)))
  }

  key.extend(story.meeting_list(fates.walk))
  Wording { puzzle, key, answers: fates.questions.map(question => answer(layout, question)) }
}

fn ask(layout: Layout, question: Question) -> Text {
  lap = layout.length
  match question {
    :first_off(_) => "Who falls off first, and when?"
    :last_off(_) => "Who falls off last, and when?"
    :fall(fall) => "Which end does {name(fall.ant)} fall from, and when?"
    :turn_count(ant, _) => "How many times does {name(ant)} turn back?"
    :meeting_count(_) if layout.track is :twig => "How many meetings are there in all?"
    :meeting_count(_) => "How many meetings are there in the first {lap} s?"
    :mark_after_lap(ant, _) => "Where is {name(ant)} after {lap} s?"
    :visitor(host, laps, _) => "Who is on {name(host)}'s starting mark after {laps * lap} s?"
    :laps_until_home(_) =>
      "A beetle looks in every {lap} s. When does it first find every ant back on its own mark?"
    :place(ant, time, _) | :fallen(time, Fall { ant, .. }) =>
      "Where is {name(ant)} after {seconds(time)}?"
  }
}

fn answer(layout: Layout, question: Question) -> Text {
  match question {
    :first_off(fall) | :last_off(fall) => "{name(fall.ant)}, after {seconds(fall.time)}."
    :fall(fall) => "The {fall.end} end, after {seconds(fall.time)}."
    :turn_count(_, count) | :meeting_count(count) => "{count}."
    :mark_after_lap(_, mark) => "At {mark} cm."
    :visitor(_, _, guest) => "{name(guest)}."
    :laps_until_home(laps) => "After {laps * layout.length} s."
    :place(_, _, place) => "At {centimeters(place)}."
    :fallen(_, fall) => "Off the {fall.end} end."
  }
}
