// A puzzle of either kind, which the options and a lesson make in the same way.
import random
import ./fates { Fates, random_fates }
import ./fates_pages
import ./hidden { Hidden, random_hidden }
import ./hidden_pages
import ./page { Handouts }
import ./placing { Plan }

pub type Kind = fates | directions

pub type Puzzle = fates(Fates) | directions(Hidden)

pub fn Puzzle.from_seed(kind: Kind, plan: Plan, seed: Size) -> Puzzle {
  var rng = random.new(seed)
  match kind {
    :fates => :fates(random_fates(edit rng, plan))
    :directions => :directions(random_hidden(edit rng, plan))
  }
}

pub fn Puzzle.handouts(self, recipe: Str) -> Handouts {
  match self {
    :fates(fates) => fates_pages.handouts(fates, recipe)
    :directions(hidden) => hidden_pages.handouts(hidden, recipe)
  }
}
