// Turns a seed, or my own ants, into a puzzle of either kind. The options and a lesson both come
// here, so a seed makes the same puzzle in each.
import random { Rng }
import ./fates { Fates, random_fates, random_walk }
import ./hidden { Hidden, hide, random_hidden }
import ./placing { Plan }
import ./scene { AntCount, Scene }
import ./walk { Walk }

pub type Kind = fates | directions

pub type Puzzle = fates(Fates) | directions(Hidden)

pub fn Puzzle.scene(self) -> read Scene {
  match self {
    :fates(fates) => fates.walk.scene
    :directions(hidden) => hidden.walk.scene
  }
}

// What a puzzle is made from.
pub type Ants = own(Scene) | seeded(Plan, seed: Size)

pub fn Ants.count(self) -> AntCount {
  match self {
    :own(scene) => scene.layout.ant_count()
    :seeded(plan, _) => plan.ants
  }
}

// This makes the choices in a puzzle that has no seed. Changing it would change lessons that have
// been handed out.
const own_seed = 0

fn Ants.rng(self) -> Rng {
  random.new(if self is :seeded(_, seed) { seed } else { own_seed })
}

pub fn Ants.usual_fates(self) -> Fates {
  var rng = @rng()
  match self {
    :own(scene) => Fates(edit rng, Walk(scene))
    :seeded(plan, _) => random_fates(edit rng, plan)
  }
}

// Returns the ants of `usual_fates`, for questions that I choose. A seed's may have been drawn
// again, so they can differ from the ants of `hidden_directions`.
pub fn Ants.fates_without_questions(self) -> Fates {
  var rng = @rng()
  Fates.without_questions(match self {
    :own(scene) => Walk(scene)
    :seeded(plan, _) => random_walk(edit rng, plan)
  })
}

// Returns none if the deduction can't settle my own ants.
pub fn Ants.hidden_directions(self) -> Hidden? {
  var rng = @rng()
  match self {
    :own(scene) => hide(edit rng, Walk(scene))
    :seeded(plan, _) => random_hidden(edit rng, plan)
  }
}
