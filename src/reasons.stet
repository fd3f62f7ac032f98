// Explains each answer by the trick. This works from the starting scene alone, so it reaches the
// answer by a different way from the walk, and the tests compare the two.
import ./cast { name }
import ./fates { Question }
import ./phrases { direction, listed, names }
import ./scene { Heading, Scene }

// Returns what the straight lines say about the whole scene, which the single reasons build on.
pub fn overview(scene: Scene) -> Text {
  if scene.layout.track is :hoop { return hoop_overview(scene) }
  if shared_heading(scene) is some(end) { return march_overview(scene, end) }
  "{end_overview(scene, :left)} {end_overview(scene, :right)}"
}

pub fn reason(scene: Scene, question: Question) -> Text {
  match question {
    :first_off(_) => extreme_line(scene, "shortest", exits(scene).min_by(exit => exit.seconds))
    :last_off(_) => extreme_line(scene, "longest", exits(scene).max_by(exit => exit.seconds))
    :fall(fall) => fall_reason(scene, fall.ant)
    :turn_count(ant, _) => turns_reason(scene, ant)
    :meeting_count(_) if shared_heading(scene) is some(way) => """
      Each meeting is a crossing of two lines. Every line heads
      {direction(scene.layout.track, way)}, so no lines cross.
      """
    :meeting_count(_) if scene.layout.track is :twig => twig_meetings_reason(scene)
    :meeting_count(_) => hoop_meetings_reason(scene)
    :mark_after_lap(ant, _) => mark_reason(scene, ant)
    :visitor(host, laps, _) => visitor_reason(scene, host, laps)
    :laps_until_home(_) => home_reason(scene)
  }
}

fn facing(scene: Scene, heading: Heading) -> List<Int> {
  List.filled_by(scene.headings.size, ant => ant).filter(ant => scene.headings[ant] == heading)
}

// Returns the way that all the ants face, or none if they differ.
fn shared_heading(scene: Scene) -> Heading? {
  first = scene.headings[0]
  if scene.headings.has(first.opposite()) { none } else { first }
}

// An ant leaves a twig along the straight line that the ant `line` began.
data Exit { ant: Int, line: Int, end: Heading, seconds: Int }

// Returns each ant's exit, from the left.
fn exits(scene: Scene) -> List<Exit> {
  lines = facing(scene, :left) + facing(scene, :right)
  List.filled_by(lines.size, ant => {
    line = lines[ant]
    end = scene.headings[line]
    mark = scene.layout.marks[line]
    Exit { ant, line, end, seconds: if end is :left { mark } else { scene.layout.length - mark } }
  })
}

fn march_overview(scene: Scene, end: Heading) -> Text {
  leaving = exits(scene).sorted_by(exit => exit.seconds)
  """
    Every line heads {end}, so no lines cross, and each ant keeps to its line. The lines reach the end
    after {listed(leaving.map(exit => "{exit.seconds}"))} s, carrying
    {names(leaving.map(exit => exit.ant))}, in that order.
    """
}

fn end_overview(scene: Scene, end: Heading) -> Text {
  leaving = exits(scene).filter(exit => exit.end == end).sorted_by(exit => exit.seconds)
  times = listed(leaving.map(exit => "{exit.seconds}"))
  ants = names(leaving.map(exit => exit.ant))
  if leaving.size == 1 {
    return "One line heads {end}, and reaches the end after {times} s. It carries the {end}most ant, {ants}."
  }

  """
    {leaving.size} lines head {end}, and reach the end after {times} s. They carry the
    {leaving.size} {end}most ants: {ants}, in that order.
    """
}

fn extreme_line(scene: Scene, adjective: Str, extreme: Exit?) -> Text {
  exit = extreme else panic("a scene has ants")
  """
    The {adjective} line starts at {scene.layout.marks[exit.line]} cm, and takes {exit.seconds} s to
    reach the {exit.end} end. By then it carries {name(exit.ant)}.
    """
}

fn fall_reason(scene: Scene, ant: Int) -> Text {
  exit = exits(scene)[ant]
  rank = if exit.end is :left { ant + 1 } else { scene.headings.size - ant }
  """
    {name(ant)} is number {rank} from the {exit.end}, so it leaves on line number {rank} of those that
    reach the {exit.end} end. That line starts at {scene.layout.marks[exit.line]} cm, and takes
    {exit.seconds} s.
    """
}

fn turns_reason(scene: Scene, ant: Int) -> Text {
  end = exits(scene)[ant].end
  ridden = facing(scene, end.opposite()).filter(line => (line - ant) * end.sign >= 0)
  if ridden.is_empty() {
    return """
      {name(ant)} faces {end}, and no line ahead of it heads {end.opposite()}, so it walks straight
      off the twig without turning.
      """
  }

  marks = listed(ridden.map(line => "{scene.layout.marks[line]}"))
  sum = if ridden.has(ant) {
    ", except that it starts on one: 2 × {ridden.size} - 1 = {2 * ridden.size - 1}"
  } else {
    ": 2 × {ridden.size} = {2 * ridden.size}"
  }

  """
    On its way to the {end} end, {name(ant)} is carried back once by each line that heads
    {end.opposite()} from that stretch of the twig (from {marks} cm). It turns to get on each, and
    again to get off{sum}.
    """
}

fn twig_meetings_reason(scene: Scene) -> Text {
  lefts = facing(scene, :left)
  counts = facing(scene, :right).map(ant => lefts.count(other => other > ant))
  if counts.sum() == 0 {
    return """
      Each meeting is a crossing of two lines. No ant that faces right has one ahead of it that
      faces left, so no lines cross.
      """
  }

  sum = if counts.size > 1 { "{counts.map(count => "{count}").join(" + ")} = " } else { "" }
  """
    Each meeting is a crossing of two lines. For each ant that faces right, count the ants ahead of
    it that face left: {sum}{counts.sum()}.
    """
}

// Each lap moves every ant on a hoop along by this many starting marks, counted clockwise.
fn shift(scene: Scene) -> Int { scene.headings.sum(heading => heading.sign) }

fn moves(places: Int) -> Text {
  way = direction(:hoop, if places < 0 { :left } else { :right })
  if places == 0 { "0 places" } else { "{places.abs().with_noun("place", "places")} {way}" }
}

fn hoop_overview(scene: Scene) -> Text {
  if shared_heading(scene) is some(way) {
    return """
      Every line heads {direction(:hoop, way)}, so no lines cross, and each ant keeps to its line.
      After {scene.layout.length} s, every ant has made one lap, and is back on its starting mark.
      """
  }

  """
    After {scene.layout.length} s, every line has made one lap, so the starting marks are all filled
    again, but perhaps by other ants. On the way, the 0 mark was crossed by
    {facing(scene, :right).size.with_noun("line", "lines")} going clockwise and by
    {facing(scene, :left).size} going counterclockwise, so each lap moves every ant
    {moves(shift(scene))} along the ring of starting marks.
    """
}

fn hoop_meetings_reason(scene: Scene) -> Text {
  rights = facing(scene, :right).size
  lefts = facing(scene, :left).size
  """
    Each meeting is a crossing of two lines. In one lap, each clockwise line crosses each
    counterclockwise line twice: 2 × {rights} × {lefts} = {2 * rights * lefts}.
    """
}

fn mark_reason(scene: Scene, ant: Int) -> Text {
  if shared_heading(scene) is not none {
    return """
      {name(ant)} never turns, so one lap brings it back to its own mark at
      {scene.layout.marks[ant]} cm.
      """
  }

  owner = (ant + shift(scene)).floor_mod(scene.headings.size)
  """
    One lap moves {name(ant)} {moves(shift(scene))}, to {name(owner)}'s starting mark at
    {scene.layout.marks[owner]} cm.
    """
}

fn visitor_reason(scene: Scene, host: Int, laps: Int) -> Text {
  if shared_heading(scene) is not none {
    return "That is {laps} laps. Nobody turns, so after each lap that mark has its own ant, {name(host)}."
  }

  places = laps * shift(scene)
  guest = (host - places).floor_mod(scene.headings.size)
  """
    That is {laps} laps, which move every ant {moves(places)}. Counting back from {name(host)},
    around the ring of {scene.headings.size}, leads to {name(guest)}.
    """
}

fn home_reason(scene: Scene) -> Text {
  if shared_heading(scene) is not none {
    return "Nobody turns, so every ant is home after 1 lap, or {scene.layout.length} s."
  }

  count = scene.headings.size
  places = shift(scene).abs()
  laps = count / count.gcd(places)
  """
    The ants are home when they have moved a multiple of {count} places. At {places} a lap, that first
    happens after {laps.with_noun("lap", "laps")}, or {laps * scene.layout.length} s.
    """
}
