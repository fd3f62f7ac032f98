// Explains each answer by the trick. This works from the starting scene alone, so it reaches the
// answer by a different way from the walk, and the tests compare the two.
import ./cast { name }
import ./fates { Question }
import ./frame { steps_per_cm }
import ./phrases { centimeters, direction, halves, listed, names, seconds }
import ./scene { Heading, Scene }

// Returns what the straight lines say about the whole scene, which the single reasons build on.
pub fn overview(scene: Scene) -> Text {
  if scene.layout.track is :hoop { return hoop_overview(scene) }
  if shared_heading(scene) is some(end) { return march_overview(scene, end) }
  "{end_overview(scene, :left)} {end_overview(scene, :right)}"
}

pub fn reason(scene: Scene, question: Question) -> Text {
  match question {
    :first_off(_) => extreme_line(scene, "shortest", exits(scene).min_by(exit => exit.seconds))
    :last_off(_) => extreme_line(scene, "longest", exits(scene).max_by(exit => exit.seconds))
    :fall(fall) => fall_reason(scene, fall.ant)
    :turn_count(ant, _) => turns_reason(scene, ant)
    :meeting_count(_) if shared_heading(scene) is some(way) => """
      Each meeting is a crossing of two lines. Every line heads
      {direction(scene.layout.track, way)}, so no lines cross.
      """
    :meeting_count(_) if scene.layout.track is :twig => twig_meetings_reason(scene)
    :meeting_count(_) => hoop_meetings_reason(scene)
    :mark_after_lap(ant, _) => mark_reason(scene, ant)
    :visitor(host, laps, _) => visitor_reason(scene, host, laps)
    :laps_until_home(_) => home_reason(scene)
    :place(ant, time, _) if scene.layout.track is :twig => twig_place_reason(scene, ant, time)
    :place(ant, time, _) => hoop_place_reason(scene, ant, time)
    :fallen(time, fall) =>
      "{fall_reason(scene, fall.ant)} So by {seconds(time)}, {name(fall.ant)} has fallen off."
  }
}

fn facing(scene: Scene, heading: Heading) -> List<Int> {
  List.filled_by(scene.headings.size, ant => ant).filter(ant => scene.headings[ant] == heading)
}

// Returns the way that all the ants face, or none if they differ.
fn shared_heading(scene: Scene) -> Heading? {
  first = scene.headings[0]
  if scene.headings.has(first.opposite()) { none } else { first }
}

// An ant leaves a twig along the straight line that the ant `line` began.
data Exit { ant: Int, line: Int, end: Heading, seconds: Int }

// Returns each ant's exit, from the left.
fn exits(scene: Scene) -> List<Exit> {
  lines = facing(scene, :left) + facing(scene, :right)
  List.filled_by(lines.size, ant => {
    line = lines[ant]
    end = scene.headings[line]
    mark = scene.layout.marks[line]
    Exit { ant, line, end, seconds: if end is :left { mark } else { scene.layout.length - mark } }
  })
}

fn march_overview(scene: Scene, end: Heading) -> Text {
  leaving = exits(scene).sorted_by(exit => exit.seconds)
  """
    Every line heads {end}, so no lines cross, and each ant keeps to its line. The lines reach the end
    after {listed(leaving.map(exit => "{exit.seconds}"))} s, carrying
    {names(leaving.map(exit => exit.ant))}, in that order.
    """
}

fn end_overview(scene: Scene, end: Heading) -> Text {
  leaving = exits(scene).filter(exit => exit.end == end).sorted_by(exit => exit.seconds)
  times = listed(leaving.map(exit => "{exit.seconds}"))
  ants = names(leaving.map(exit => exit.ant))
  if leaving.size == 1 {
    return "One line heads {end}, and reaches the end after {times} s. It carries the {end}most ant, {ants}."
  }

  """
    {leaving.size} lines head {end}, and reach the end after {times} s. They carry the
    {leaving.size} {end}most ants: {ants}, in that order.
    """
}

fn extreme_line(scene: Scene, adjective: Str, extreme: Exit?) -> Text {
  exit = extreme else panic("a scene has ants")
  """
    The {adjective} line starts at {scene.layout.marks[exit.line]} cm, and takes {exit.seconds} s to
    reach the {exit.end} end. By then it carries {name(exit.ant)}.
    """
}

fn fall_reason(scene: Scene, ant: Int) -> Text {
  exit = exits(scene)[ant]
  rank = if exit.end is :left { ant + 1 } else { scene.headings.size - ant }
  """
    {name(ant)} is number {rank} from the {exit.end}, so it leaves on line number {rank} of those that
    reach the {exit.end} end. That line starts at {scene.layout.marks[exit.line]} cm, and takes
    {exit.seconds} s.
    """
}

fn turns_reason(scene: Scene, ant: Int) -> Text {
  end = exits(scene)[ant].end
  ridden = facing(scene, end.opposite()).filter(line => (line - ant) * end.sign >= 0)
  if ridden.is_empty() {
    return """
      {name(ant)} faces {end}, and no line ahead of it heads {end.opposite()}, so it walks straight
      off the twig without turning.
      """
  }

  marks = listed(ridden.map(line => "{scene.layout.marks[line]}"))
  sum = if ridden.has(ant) {
    ", except that it starts on one: 2 × {ridden.size} - 1 = {2 * ridden.size - 1}"
  } else {
    ": 2 × {ridden.size} = {2 * ridden.size}"
  }

  """
    On its way to the {end} end, {name(ant)} is carried back once by each line that heads
    {end.opposite()} from that stretch of the twig (from {marks} cm). It turns to get on each, and
    again to get off{sum}.
    """
}

fn twig_meetings_reason(scene: Scene) -> Text {
  lefts = facing(scene, :left)
  counts = facing(scene, :right).map(ant => lefts.count(other => other > ant))
  if counts.sum() == 0 {
    return """
      Each meeting is a crossing of two lines. No ant that faces right has one ahead of it that
      faces left, so no lines cross.
      """
  }

  sum = if counts.size > 1 { "{counts.map(count => "{count}").join(" + ")} = " } else { "" }
  """
    Each meeting is a crossing of two lines. For each ant that faces right, count the ants ahead of
    it that face left: {sum}{counts.sum()}.
    """
}

// Each lap moves every ant on a hoop along by this many starting marks, counted clockwise.
fn shift(scene: Scene) -> Int { scene.headings.sum(heading => heading.sign) }

fn moves(places: Int) -> Text {
  way = direction(:hoop, if places < 0 { :left } else { :right })
  if places == 0 { "0 places" } else { "{places.abs().with_noun("place", "places")} {way}" }
}

fn hoop_overview(scene: Scene) -> Text {
  if shared_heading(scene) is some(way) {
    return """
      Every line heads {direction(:hoop, way)}, so no lines cross, and each ant keeps to its line.
      After {scene.layout.length} s, every ant has made one lap, and is back on its starting mark.
      """
  }

  """
    After {scene.layout.length} s, every line has made one lap, so the starting marks are all filled
    again, but perhaps by other ants. On the way, the 0 mark was crossed by
    {facing(scene, :right).size.with_noun("line", "lines")} going clockwise and by
    {facing(scene, :left).size} going counterclockwise, so each lap moves every ant
    {moves(shift(scene))} along the ring of starting marks.
    """
}

fn hoop_meetings_reason(scene: Scene) -> Text {
  rights = facing(scene, :right).size
  lefts = facing(scene, :left).size
  """
    Each meeting is a crossing of two lines. In one lap, each clockwise line crosses each
    counterclockwise line twice: 2 × {rights} × {lefts} = {2 * rights * lefts}.
    """
}

fn mark_reason(scene: Scene, ant: Int) -> Text {
  if shared_heading(scene) is not none {
    return """
      {name(ant)} never turns, so one lap brings it back to its own mark at
      {scene.layout.marks[ant]} cm.
      """
  }

  owner = (ant + shift(scene)).floor_mod(scene.headings.size)
  """
    One lap moves {name(ant)} {moves(shift(scene))}, to {name(owner)}'s starting mark at
    {scene.layout.marks[owner]} cm.
    """
}

fn visitor_reason(scene: Scene, host: Int, laps: Int) -> Text {
  if shared_heading(scene) is not none {
    return "That is {laps} laps. Nobody turns, so after each lap that mark has its own ant, {name(host)}."
  }

  places = laps * shift(scene)
  guest = (host - places).floor_mod(scene.headings.size)
  """
    That is {laps} laps, which move every ant {moves(places)}. Counting back from {name(host)},
    around the ring of {scene.headings.size}, leads to {name(guest)}.
    """
}

fn home_reason(scene: Scene) -> Text {
  if shared_heading(scene) is not none {
    return "Nobody turns, so every ant is home after 1 lap, or {scene.layout.length} s."
  }

  count = scene.headings.size
  places = shift(scene).abs()
  laps = count / count.gcd(places)
  """
    The ants are home when they have moved a multiple of {count} places. At {places} a lap, that first
    happens after {laps.with_noun("lap", "laps")}, or {laps * scene.layout.length} s.
    """
}

// Returns where each ant's straight line is after so many ticks, in steps that don't wrap.
fn lines_at(scene: Scene, time: Int) -> List<Int> {
  List.filled_by(scene.headings.size, line => {
    scene.layout.marks[line] * steps_per_cm + scene.headings[line].sign * time
  })
}

fn places_listed(places: [Int]) -> Text { "{listed(places.map(place => halves(place)))} cm" }

fn twig_place_reason(scene: Scene, ant: Int, time: Size) -> Text {
  lines = lines_at(scene, time)
  places = lines.filter(at => 0 < at < scene.layout.length * steps_per_cm).sorted()
  subject = match places.size {
    count if count == lines.size => "the lines are"
    1 => "the only line still on the twig is"
    else => "the lines still on the twig are"
  }

  gone = lines.count(at => at <= 0)
  carried = "carried {names(List.filled_by(gone, other => other))} off the left end"
  order = match gone {
    0 => "No ant passes another, so {name(ant)} is still"
    1 => "One line has {carried}, so {name(ant)} is now"
    else => "{gone} lines have {carried}, so {name(ant)} is now"
  }

  """
    After {seconds(time)}, {subject} at {places_listed(places)}. {order} number {ant - gone + 1} from
    the left, at {centimeters(places[ant - gone])}.
    """
}

fn hoop_place_reason(scene: Scene, ant: Int, time: Size) -> Text {
  span = scene.layout.length * steps_per_cm
  (laps, rest) = (time / span, time % span)
  if shared_heading(scene) is some(way) {
    return """
      {name(ant)} never turns. It starts at {scene.layout.marks[ant]} cm, and walks
      {laps_and(laps, rest, "cm")} {direction(:hoop, way)}, to
      {centimeters(lines_at(scene, time)[ant].floor_mod(span))}.
      """
  }

  if laps == 0 {
    return "After {seconds(rest)}, {part_lap_reason(scene, ant, ant, rest)}"
  }

  owner = (ant + laps * shift(scene)).floor_mod(scene.headings.size)
  move = """
    {name(ant)} moves {moves(laps * shift(scene))} around the ring of {scene.headings.size}, to
    starting mark number {owner + 1}, at {scene.layout.marks[owner]} cm
    """
  if rest == 0 {
    return "That is {laps.with_noun("lap", "laps")}, in which {move}."
  }

  """
    That is {laps_and(laps, rest, "s")}. In {laps.with_noun("lap", "laps")}, {move}. After
    {seconds(rest)} more, {part_lap_reason(scene, ant, owner, rest)}
    """
}

fn laps_and(laps: Int, rest: Size, unit: Str) -> Text {
  var parts = List<Text>()
  if laps > 0 { parts.push(laps.with_noun("lap", "laps")) }
  if rest > 0 { parts.push("{halves(rest)} {unit}") }
  listed(parts)
}

// Follows an ant from the owner's starting mark for less than a lap. Lines are counted as they pass
// a point beside the 0 mark, since one may start or stop on the mark itself.
fn part_lap_reason(scene: Scene, ant: Int, owner: Int, time: Size) -> Text {
  span = scene.layout.length * steps_per_cm
  lines = lines_at(scene, time)
  places = lines.map(at => at.floor_mod(span)).sorted()
  (rights, lefts) = (lines.count(at => at >= span), lines.count(at => at < 0))
  var passers = List<Text>()
  if rights > 0 {
    passers.push("{rights.with_noun("line", "lines")} going clockwise")
  }

  if lefts > 0 {
    passers.push("{lefts.with_noun("line", "lines")} going counterclockwise")
  }

  subject = if passers.is_empty() { "no line" } else { listed(passers) }
  verb = if rights + lefts > 1 { "pass" } else { "passes" }

  rank = (owner + rights - lefts).floor_mod(places.size)
  order = if rank == owner { "is still" } else { "goes from number {owner + 1} to" }
  """
    the lines are at {places_listed(places)}. On the way, {subject} {verb} the point just
    counterclockwise of 0, so {name(ant)} {order} number {rank + 1} in that list, at
    {centimeters(places[rank])}.
    """
}
