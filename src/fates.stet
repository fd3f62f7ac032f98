// Puzzles that show which way the ants face, and ask what becomes of them. Every answer here is
// read from the walk itself, and not worked out by the trick.
import random { Rng }
import ./frame { Frame, after_ticks, frame_at, place_on_hoop, steps_per_cm }
import ./placing { Plan, random_scene }
import ./scene { Heading, Scene }
import ./walk { Walk }

pub data Fall { ant: Int, end: Heading, time: Int }

// A question, with its answer.
pub type Question =
  | first_off(Fall)
  | last_off(Fall)
  | fall(Fall)
  | turn_count(ant: Int, count: Int)
  | meeting_count(count: Int)
  | mark_after_lap(ant: Int, mark: Int)
  | visitor(host: Int, laps: Int, guest: Int)  // who is on the host's starting mark
  | laps_until_home(laps: Int)
  | place(ant: Int, time: Size, place: Int)  // where an ant is, in ticks and steps
  | fallen(time: Size, fall: Fall)           // the same question, for an ant that's off the twig

// A question that a lesson chooses, before it has an answer.
pub type Request =
  | first_off
  | last_off
  | fall(ant: Int)
  | turn_count(ant: Int)
  | meeting_count
  | laps_until_home
  | place(ant: Int, time: Size)

pub type Refusal = wrong_track | tie

pub type Fates { pub readonly walk: Walk, pub readonly questions: List<Question> }
  // Nobody is asked who leaves first or last when there is a tie.
  claim every question in @questions { has_no_tie(@walk, question) }
  // Each answer is what the ants really do.
  claim every question in @questions { is_right(@walk, question) }

spec fn has_no_tie(walk: Walk, question: Question) -> Bool {
  match question {
    :first_off(fall) => walk.is_first_off(fall.ant)
    :last_off(fall) => walk.is_last_off(fall.ant)
    else => true
  }
}

// The rules of Fates aren't kept by asking nothing.
spec fn asks_enough(walk: Walk, questions: [Question]) -> Bool {
  questions.size >= 2 and every ant in 0..walk.ant_count() {
    (not walk.is_first_off(ant) or any question in questions { question is :first_off(_) })
      and (not walk.is_last_off(ant) or any question in questions { question is :last_off(_) })
  }
}

spec fn is_right(walk: Walk, question: Question) -> Bool {
  scene = walk.scene
  match question {
    :first_off(fall) | :last_off(fall) | :fall(fall) =>
      walk.falls_off(fall.ant, fall.end, fall.time)
    :turn_count(ant, count) => 0 <= ant < walk.ant_count()
      and count == range_list(1, walk.frames.size).count(time => walk.frames[time].is_meeting(ant))
    :meeting_count(count) => count == walk.meeting_count()
    :mark_after_lap(ant, mark) => is_on_mark(scene, 1, ant, mark)
    :visitor(host, laps, guest) =>
      0 <= host < walk.ant_count() and is_on_mark(scene, laps, guest, scene.layout.marks[host])
    :laps_until_home(laps) => is_first_return(scene, laps)
    :place(ant, time, place) => is_at(scene, time, ant, place)
    :fallen(time, fall) => walk.falls_off(fall.ant, fall.end, fall.time) and fall.time <= time
  }
}

// Whether an ant is still on the track after so many ticks, and in this place.
spec fn is_at(scene: Scene, time: Int, ant: Int, place: Int) -> Bool {
  frame = after_ticks(Frame.start(scene), time)
  0 <= ant < frame.ants.size
    and frame.place(ant) == place
    and (frame.track is :hoop or 0 < place < frame.span)
}

// Whether an ant is on this mark of a hoop after so many whole laps.
spec fn is_on_mark(scene: Scene, laps: Int, ant: Int, mark: Int) -> Bool {
  frame = after_ticks(Frame.start(scene), laps * 2 * scene.layout.length)
  frame.track is :hoop and laps > 0 and 0 <= ant < frame.ants.size and frame.place(ant) == 2 * mark
}

spec fn is_everyone_home(scene: Scene, laps: Int) -> Bool {
  every ant, mark in scene.layout.marks { is_on_mark(scene, laps, ant, mark) }
}

spec fn is_first_return(scene: Scene, laps: Int) -> Bool {
  is_everyone_home(scene, laps) and every fewer in 1..laps { not is_everyone_home(scene, fewer) }
}

pub fn random_fates(edit rng: Rng, plan: Plan) -> Fates {
  claim asks_enough(result.walk, result.questions)

  walk = random_walk(edit rng, plan)
  Fates(edit rng, walk)
}

// Some small plans have no scene without a flaw, so the search has to give up at some point.
const attempts = 50

// Chooses ants whose fates are worth asking about.
pub fn random_walk(edit rng: Rng, plan: Plan) -> Walk {
  var walk = Walk(random_scene(edit rng, plan))
  for _ in 1..attempts {
    if not is_flawed(walk) { break }
    walk = Walk(random_scene(edit rng, plan))
  }

  walk
}

// A tie costs a twig its best questions, and a hoop is dull if one lap brings everyone home.
fn is_flawed(walk: Walk) -> Bool {
  match walk.scene.layout.track {
    :twig => walk.first_off() is none or walk.last_off() is none
    :hoop => laps_until_home(walk.scene) == 1
  }
}

// Asks the usual questions.
pub fn Fates.new(edit rng: Rng, take walk: Walk) -> Fates {
  claim result.walk == old walk and asks_enough(result.walk, result.questions)

  questions = match walk.scene.layout.track {
    :twig => twig_questions(edit rng, walk)
    :hoop => hoop_questions(edit rng, walk)
  }

  Fates { walk, questions }
}

pub fn Fates.without_questions(take walk: Walk) -> Fates { Fates { walk, questions: [] } }

pub fn Fates.ask(edit self, request: Request) {
  require names_an_ant(@walk, request)
  claim @walk == old @walk
  claim fails == not can_be_asked(@walk, request)
  claim if succeeds {
    asked = (old @questions).size
    @questions.size == asked + 1
      and @questions[..asked] == old @questions
      and is_for(@questions[asked], request)
  }

  @questions.push(answered(@walk, request))
}

fn names_an_ant(walk: Walk, request: Request) -> Bool {
  match request {
    :fall(ant) | :turn_count(ant) | :place(ant, _) => 0 <= ant < walk.ant_count()
    :first_off | :last_off | :meeting_count | :laps_until_home => true
  }
}

spec fn can_be_asked(walk: Walk, request: Request) -> Bool {
  match request {
    :first_off => any ant in 0..walk.ant_count() { walk.is_first_off(ant) }
    :last_off => any ant in 0..walk.ant_count() { walk.is_last_off(ant) }
    :fall(_) | :turn_count(_) => walk.scene.layout.track is :twig
    :laps_until_home => walk.scene.layout.track is :hoop
    :meeting_count | :place(_, _) => true
  }
}

// Whether this is the question that was requested, about the same ant and the same time.
spec fn is_for(question: Question, request: Request) -> Bool {
  match question {
    :first_off(_) => request is :first_off
    :last_off(_) => request is :last_off
    :fall(fall) => request == :fall(fall.ant)
    :turn_count(ant, _) => request == :turn_count(ant)
    :meeting_count(_) => request is :meeting_count
    :laps_until_home(_) => request is :laps_until_home
    :place(ant, time, _) | :fallen(time, Fall { ant, .. }) => request == :place(ant, time)
    :mark_after_lap(_, _) | :visitor(_, _, _) => false
  }
}

fn answered(walk: Walk, request: Request) -> Question {
  require names_an_ant(walk, request)
  claim fails == not can_be_asked(walk, request)
  claim if succeeds {
    is_for(result, request) and has_no_tie(walk, result) and is_right(walk, result)
  }

  is_twig = walk.scene.layout.track is :twig
  match request {
    :first_off if is_twig => :first_off(fall_of(walk, walk.first_off() else fail Refusal.tie))
    :last_off if is_twig => :last_off(fall_of(walk, walk.last_off() else fail Refusal.tie))
    :fall(ant) if is_twig => :fall(fall_of(walk, ant))
    :turn_count(ant) if is_twig => :turn_count(ant, walk.turns(ant).size)
    :laps_until_home if not is_twig => :laps_until_home(laps_until_home(walk.scene))
    :meeting_count => :meeting_count(walk.meetings().size)
    :place(ant, time) => whereabouts(walk, ant, time)
    else => fail Refusal.wrong_track
  }
}

fn whereabouts(walk: Walk, ant: Int, time: Size) -> Question {
  require 0 <= ant < walk.ant_count()
  claim is_for(result, :place(ant, time)) and is_right(walk, result)

  if walk.scene.layout.track is :hoop {
    return :place(ant, time, place_on_hoop(walk.scene, ant, time))
  }

  fall = fall_of(walk, ant)
  if fall.time <= time {
    :fallen(time, fall)
  } else {
    :place(ant, time, walk.frames[time].place(ant))
  }
}

fn twig_questions(edit rng: Rng, walk: Walk) -> List<Question> {
  require walk.scene.layout.track is :twig
  claim every question in result { has_no_tie(walk, question) and is_right(walk, question) }
  claim asks_enough(walk, result)

  var questions = List<Question>()
  first = walk.first_off()
  last = walk.last_off()
  if first is some(ant) { questions.push(:first_off(fall_of(walk, ant))) }
  if last is some(ant) { questions.push(:last_off(fall_of(walk, ant))) }

  // The ants that turn most are the hardest to follow by hand.
  var busiest = List.filled_by(walk.ant_count(), ant => ant)
  rng.shuffle(edit busiest)
  busiest.sort_by(ant => -walk.turns(ant).size)
  if busiest.first_where(ant => first != ant and last != ant) is some(ant) {
    questions.push(:fall(fall_of(walk, ant)))
  }

  questions.push(:meeting_count(walk.meetings().size))
  questions.push(:turn_count(busiest[0], walk.turns(busiest[0]).size))
  questions
}

fn fall_of(walk: Walk, ant: Int) -> Fall {
  Fall { ant, end: walk.fall_end(ant), time: walk.fall_time(ant) }
}

fn hoop_questions(edit rng: Rng, walk: Walk) -> List<Question> {
  require walk.scene.layout.track is :hoop
  claim every question in result { has_no_tie(walk, question) and is_right(walk, question) }
  claim asks_enough(walk, result)

  scene = walk.scene
  ant = rng.below(walk.ant_count())
  host = rng.below(walk.ant_count())
  laps_home = laps_until_home(scene)

  // Where it can, this avoids a time at which the ants stand as they did at 0 or 1 laps.
  laps = rng.between(1, 3) * laps_home
    + if laps_home > 2 { rng.between(2, laps_home - 1) } else { 1 }

  [
    :meeting_count(walk.meetings().size),
    :mark_after_lap(ant, mark_after_lap(walk, ant)),
    :visitor(host, laps, visitor(scene, host, laps)),
    :laps_until_home(laps_home),
  ]
}

fn mark_after_lap(walk: Walk, ant: Int) -> Int {
  require walk.scene.layout.track is :hoop, 0 <= ant < walk.ant_count()
  claim is_on_mark(walk.scene, 1, ant, result)

  lap = walk.frames[0].span
  walk.frames[lap].place(ant) / steps_per_cm
}

// Returns the ant that is on the host's starting mark after so many laps of a hoop.
fn visitor(scene: Scene, host: Int, laps: Int) -> Int {
  require scene.layout.track is :hoop, 0 <= host < scene.headings.size, laps > 0
  claim is_on_mark(scene, laps, result, scene.layout.marks[host])

  later = frame_at(scene, laps * scene.layout.length * steps_per_cm)
  places = List.filled_by(later.ants.size, ant => later.place(ant))
  places.find(scene.layout.marks[host] * steps_per_cm)
    else panic("after whole laps, there's an ant on each starting mark")
}

// Returns the least number of whole laps after which each ant on a hoop is on its own mark.
fn laps_until_home(scene: Scene) -> Int {
  require scene.layout.track is :hoop
  claim 1 <= result <= scene.headings.size and is_first_return(scene, result)

  start = frame_at(scene, 0)
  var frame = copy start
  for laps in 1..=start.ants.size {
    invariant frame == after_ticks(start, (laps - 1) * start.span)
    invariant every fewer in 1..laps { not is_everyone_home(scene, fewer) }

    for tick in 0..start.span {
      invariant frame == after_ticks(start, (laps - 1) * start.span + tick)

      frame = frame.next()
    }

    if every ant in 0..start.ants.size { frame.place(ant) == start.place(ant) } { return laps }
  }

  panic("each lap moves the names along by the same number of places")
}
