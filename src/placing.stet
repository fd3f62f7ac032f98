// Chooses where the ants start and which way they face.
import random { Rng }
import ./scene { AntCount, Heading, Layout, Length, Scene, Track }

pub data Plan { track: Track, ants: AntCount, length: Length } where ants < length

pub fn random_scene(edit rng: Rng, plan: Plan) -> Scene {
  marks = random_marks(edit rng, plan)
  layout = Layout { track: plan.track, length: plan.length, marks }
  loop {
    var headings = List<Heading>()
    for _ in 0..plan.ants {
      headings.push(if rng.below(2) == 0 { :left } else { :right })
    }

    if is_lively(plan.track, headings) { return Scene { layout, headings } }
  }
}

// At least half of the track is shared out evenly, so that the ants don't overlap in a picture, and
// the rest at random.
fn random_marks(edit rng: Rng, plan: Plan) -> List<Int> {
  gaps = if plan.track is :twig { plan.ants + 1 } else { plan.ants }
  least_gap = plan.length.ceil_div(2 * gaps)
  slack = plan.length - gaps * least_gap
  first = if plan.track is :twig { least_gap } else { 0 }

  picks = rng.sample(List.filled_by(slack + plan.ants, i => i), plan.ants).sorted()
  List.filled_by(plan.ants, i => first + picks[i] + i * (least_gap - 1))
}

// A scene only looks laborious if the two directions are well mixed and there are many meetings.
// Ants that face right and left by turns always pass this, so a search for one ends.
fn is_lively(track: Track, headings: [Heading]) -> Bool {
  var rights = 0, changes = 0, twig_meetings = 0
  for i, heading in headings {
    if heading is :right { rights += 1 } else { twig_meetings += rights }
    if i > 0 and heading != headings[i - 1] { changes += 1 }
  }

  count = headings.size
  is_mixed = min(rights, count - rights) >= count / 3 and changes >= count / 2
  is_mixed and (track is :hoop or twig_meetings >= (count * count - 1).ceil_div(8))
}
