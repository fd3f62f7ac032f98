// Puzzles that show which way the ants face, and ask what becomes of them. Every answer here is
// read from the walk itself, and not worked out by the trick.
import random { Rng }
import ./frame { frame_at, steps_per_cm }
import ./placing { Plan, random_scene }
import ./scene { Heading, Scene }
import ./walk { Walk }

pub data Fall { ant: Int, end: Heading, time: Int }

// A question, with its answer.
pub type Question =
  | first_off(Fall)
  | last_off(Fall)
  | fall(Fall)
  | turn_count(ant: Int, count: Int)
  | meeting_count(count: Int)
  | mark_after_lap(ant: Int, mark: Int)
  | visitor(host: Int, laps: Int, guest: Int)  // who is on the host's starting mark
  | laps_until_home(laps: Int)

pub type Fates { pub readonly walk: Walk, pub readonly questions: List<Question> }
  // Nobody is asked who leaves first or last when there is a tie.
  claim every question in @questions { has_no_tie(@walk, question) }

spec fn has_no_tie(walk: Walk, question: Question) -> Bool {
  match question {
    :first_off(fall) => walk.is_first_off(fall.ant)
    :last_off(fall) => walk.is_last_off(fall.ant)
    else => true
  }
}

// Some small plans have no scene without a flaw, so the search has to give up at some point.
const attempts = 50

pub fn random_fates(edit rng: Rng, plan: Plan) -> Fates {
  var walk = Walk(random_scene(edit rng, plan))
  for _ in 1..attempts {
    if not is_flawed(walk) { break }
    walk = Walk(random_scene(edit rng, plan))
  }

  Fates(edit rng, walk)
}

// A tie costs a twig its best questions, and a hoop is dull if one lap brings everyone home.
fn is_flawed(walk: Walk) -> Bool {
  match walk.scene.layout.track {
    :twig => walk.first_off() is none or walk.last_off() is none
    :hoop => laps_until_home(walk.scene) == 1
  }
}

pub fn Fates.new(edit rng: Rng, take walk: Walk) -> Fates {
  questions = match walk.scene.layout.track {
    :twig => twig_questions(edit rng, walk)
    :hoop => hoop_questions(edit rng, walk)
  }

  Fates { walk, questions }
}

fn twig_questions(edit rng: Rng, walk: Walk) -> List<Question> {
  claim every question in result { has_no_tie(walk, question) }

  var questions = List<Question>()
  first = walk.first_off()
  last = walk.last_off()
  if first is some(ant) { questions.push(:first_off(fall_of(walk, ant))) }
  if last is some(ant) { questions.push(:last_off(fall_of(walk, ant))) }

  // The ants that turn most are the hardest to follow by hand.
  var busiest = List.filled_by(walk.ant_count(), ant => ant)
  rng.shuffle(edit busiest)
  busiest.sort_by(ant => -walk.turns(ant).size)
  if busiest.first_where(ant => first != ant and last != ant) is some(ant) {
    questions.push(:fall(fall_of(walk, ant)))
  }

  questions.push(:meeting_count(walk.meetings().size))
  questions.push(:turn_count(busiest[0], walk.turns(busiest[0]).size))
  questions
}

fn fall_of(walk: Walk, ant: Int) -> Fall {
  Fall { ant, end: walk.fall_end(ant), time: walk.fall_time(ant) }
}

fn hoop_questions(edit rng: Rng, walk: Walk) -> List<Question> {
  claim every question in result { has_no_tie(walk, question) }

  scene = walk.scene
  lap = walk.frames[0].span
  ant = rng.below(walk.ant_count())
  host = rng.below(walk.ant_count())
  laps_home = laps_until_home(scene)

  // Where it can, this avoids a time at which the ants stand as they did at 0 or 1 laps.
  laps = rng.between(1, 3) * laps_home
    + if laps_home > 2 { rng.between(2, laps_home - 1) } else { 1 }
  later = frame_at(scene, laps * lap)
  guest = List.filled_by(walk.ant_count(), i => later.place(i)).find(walk.frames[0].place(host))
    else panic("after whole laps, there's an ant on each starting mark")

  [
    :meeting_count(walk.meetings().size),
    :mark_after_lap(ant, walk.frames[lap].place(ant) / steps_per_cm),
    :visitor(host, laps, guest),
    :laps_until_home(laps_home),
  ]
}

// Returns the least number of whole laps after which each ant on a hoop is on its own mark.
fn laps_until_home(scene: Scene) -> Int {
  start = frame_at(scene, 0)
  var frame = copy start
  for laps in 1..=start.ants.size {
    for _ in 0..start.span { frame = frame.next() }
    if every ant in 0..start.ants.size { frame.place(ant) == start.place(ant) } { return laps }
  }

  panic("each lap moves the names along by the same number of places")
}
