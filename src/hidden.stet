// Puzzles that hide which way the ants face, and give a few later observations.
import random { Rng }
import ./deduction { Clue, deduce, trace_back }
import ./observation {
  Event, Observation, all_in, all_true_of, is_only_fit, is_true_of, rules_out_others,
}
import ./placing { Plan, random_scene }
import ./scene { Layout }
import ./walk { Walk }

// The final check tries every choice of directions, so each further ant would double its time.
pub const max_hidden_ants = 16

pub type Hidden { pub readonly walk: Walk, pub readonly observations: List<Observation> }
  // The ants really do what was observed, and wouldn't with any other choice of directions.
  claim all_true_of(@walk, @observations) and rules_out_others(@walk.scene, @observations)

pub fn random_hidden(edit rng: Rng, plan: Plan) -> Hidden {
  require plan.ants <= max_hidden_ants

  walk = Walk(random_scene(edit rng, plan))
  hide(edit rng, walk) else panic("every line ends in a fall or crosses another")
}

// Returns none if the deduction can't settle these ants, whatever is observed.
pub fn hide(edit rng: Rng, take walk: Walk) -> Hidden? {
  require walk.ant_count() <= max_hidden_ants
  claim if result is some(hidden) { hidden.walk == old walk }

  observations = try choose_observations(edit rng, walk)

  // The deduction only proposes. This check knows nothing of the trick, and it decides.
  if not is_only_fit(walk.scene, observations) {
    panic("the deduction settled a puzzle that is open")
  }

  Hidden { walk, observations }
}

// Returns observations, in order of time, that let the deduction settle every ant.
fn choose_observations(edit rng: Rng, walk: Walk) -> List<Observation>? {
  claim if result is some(observations) { all_true_of(walk, observations) }

  layout = walk.scene.layout
  var clues = all_in(walk).filter_map(observation => trace_back(layout, observation))
  rng.shuffle(edit clues)
  first_turns = List.filled_by(walk.ant_count(), ant => walk.turns(ant).first())
  subtle = clues.filter(clue => {
    first_turns[clue.observation.ant] is some(time) and time < clue.observation.time
  })

  // The kinds of event take turns, or meetings would always win, as they give two directions each.
  var events = Event.all.filter(event => subtle.any(clue => clue.observation.event == event))
  rng.shuffle(edit events)

  var chosen = List<Clue>()
  while deduce(layout, chosen).open_count() > 0 {
    invariant every clue in chosen { is_true_of(walk, clue.observation) }

    wanted = subtle.filter(clue => clue.observation.event == events[chosen.size % events.size])
    next = most_helpful(layout, chosen, wanted)
      else most_helpful(layout, chosen, subtle)
      else most_helpful(layout, chosen, clues)
      else return none
    chosen.push(next)
  }

  without_spares(layout, chosen)
    .map(clue => clue.observation)
    .sorted_by(observation => observation.time)
}

// Returns the candidate that settles the most ants, or none if none of them settles any.
fn most_helpful(layout: Layout, chosen: [Clue], candidates: [Clue]) -> Clue? {
  claim if result is some(clue) { candidates.has(clue) }

  var trial = copy chosen, best: Clue? = none, least_open = deduce(layout, chosen).open_count()
  for candidate in candidates {
    trial.push(candidate)
    open = deduce(layout, trial).open_count()
    if open < least_open {
      best = candidate
      least_open = open
    }

    trial.truncate(chosen.size)
  }

  best
}

// Drops the clues that later ones have made unnecessary.
fn without_spares(layout: Layout, take clues: List<Clue>) -> List<Clue> {
  claim every clue in result { (old clues).has(clue) }

  for index in reverse 0..clues.size {
    clue = clues.remove(index)
    if deduce(layout, clues).open_count() > 0 { clues.insert(index, clue) }
  }

  clues
}
