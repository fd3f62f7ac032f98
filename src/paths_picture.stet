// Draws place against time twice, side by side: the ants' zigzags, and the straight lines that make
// up the same figure. A hoop is cut open at its 0 mark.
import markup
import ./cast
import ./drawing { Font, Picture, Point, disc, faint_ink, ink, label, line, paper, placed, px }
import ./frame { steps_per_cm, ticks_per_second }
import ./observation { Observation }
import ./walk { Walk }

const chart_width = 310.0
const chart_height = 400.0
const badge_size = 19.0
const crowd_lift = 24.0  // room for the stems of crowded ants to fan out
const grid_color = "#e9e3d5"

// A point of a path: a tick, and a place in steps that doesn't wrap.
data Corner { time: Int, at: Int }

// The chart is `span` steps wide, and `duration` ticks tall.
data Chart { walk: read Walk, span: Int, duration: Int }

fn Chart.point(self, time: Int, at: Int) -> Point {
  Point { x: chart_width * F64(at) / F64(@span), y: chart_height * F64(time) / F64(@duration) }
}

pub fn draw(walk: Walk, observations: [Observation]) -> Picture {
  span = walk.frames[0].span
  is_twig = walk.scene.layout.track is :twig
  duration = if is_twig { walk.fall_times().max() else panic("a scene has ants") } else { span }
  chart = Chart { walk, span, duration }

  zigzags = List.filled_by(walk.ant_count(), ant => zigzag(walk, ant))
  straights = List.filled_by(walk.ant_count(), ant => straight(walk, ant))
  left = Html.join([
    panel(chart, "What the ants do", zigzags),
    meeting_dots(chart),
    rings(chart, observations),
  ])
  right = Html.join([
    panel(chart, "If they walked through each other", straights),
    rings(chart, observations),
  ])

  top = header_height(chart) + 16.0
  caption = if is_twig {
    "Time runs down the page."
  } else {
    "Time runs down the page. The hoop is cut open at 0, so a path that leaves one side comes back on the other."
  }

  caption_at = Point { x: drawing.content_width / 2.0, y: top + chart_height + 35.0 }
  Picture {
    height: top + chart_height + 44.0,
    body: Html.join([
      placed(Point { x: 36.0, y: top }, 0.0, left),
      placed(Point { x: drawing.content_width - chart_width + 6.0, y: top }, 0.0, right),
      label(caption_at, caption, Font { size: 11.0, color: faint_ink, anchor: "middle" }),
    ]),
  }
}

// Returns the ant's own path: its start, each turn, and its fall or the end of the lap.
fn zigzag(walk: Walk, ant: Int) -> List<Corner> {
  end = if walk.scene.layout.track is :twig { walk.fall_time(ant) } else { walk.frames.size - 1 }
  times = [0] + walk.turns(ant) + [end]
  times.map(time => Corner { time, at: walk.frames[time].ants[ant].at })
}

// Returns the path that the ant would take if it were alone.
fn straight(walk: Walk, ant: Int) -> List<Corner> {
  span = walk.frames[0].span
  start = walk.frames[0].ants[ant]
  time = match (walk.scene.layout.track, start.heading) {
    (:hoop, _) => span
    (:twig, :left) => start.at
    (:twig, :right) => span - start.at
  }

  [Corner { time: 0, at: start.at }, Corner { time, at: start.at + start.heading.sign * time }]
}

fn panel(chart: Chart, title: Str, paths: [List<Corner>]) -> Html {
  // A path that leaves one side of a hoop's chart comes back as a copy of itself, a lap away.
  laps: List<Int> = if chart.walk.scene.layout.track is :hoop { [-1, 0, 1] } else { [0] }
  var strokes = List<Html>()
  for ant, path in paths {
    for lap in laps { strokes.push(stroke(chart, path, lap, cast.color(ant))) }
  }

  title_at = Point { x: chart_width / 2.0, y: -header_height(chart) }
  """
    {label(title_at, title, Font { size: 14.0, anchor: "middle", is_bold: true })}{grid(chart)}<svg width="{px(chart_width)}" height="{px(chart_height)}" fill="none" stroke-linejoin="round" stroke-linecap="round">
    {strokes}</svg>
    {badges(chart)}
    """
}

fn stroke(chart: Chart, path: [Corner], lap: Int, color: Str) -> Html {
  points = path.map(corner => {
    point = chart.point(corner.time, corner.at + lap * chart.span)
    "{px(point.x)},{px(point.y)}"
  })

  width = if chart.walk.ant_count() <= 12 { 2.8 } else { 1.8 }
  """
    <polyline points="{points.join(" ")}" stroke="{color}" stroke-width="{px(width)}"/>

    """
}

fn grid(chart: Chart) -> Html {
  font = Font { size: 10.0, color: faint_ink, anchor: "middle" }
  unit = chart.point(ticks_per_second, steps_per_cm)

  var parts = List<Html>()
  for mark in 0..=chart.span / steps_per_cm by drawing.round_step(unit.x, 36.0) {
    bottom = chart.point(chart.duration, mark * steps_per_cm)
    parts.push(line(Point { ..bottom, y: 0.0 }, bottom, grid_color, 1.0))
    parts.push(
      label(Point { ..bottom, y: bottom.y + 15.0 }, if mark == 0 { "0 cm" } else { "{mark}" }, font)
    )
  }

  for second in 0..=chart.duration / ticks_per_second by drawing.round_step(unit.y, 28.0) {
    edge = chart.point(second * ticks_per_second, chart.span)
    parts.push(line(Point { ..edge, x: 0.0 }, edge, grid_color, 1.0))
    parts.push(label(Point { x: -6.0, y: edge.y + 3.5 }, "{second} s", Font {
      ..font,
      anchor: "end",
    }))
  }

  parts.push("""
    <rect width="{px(chart_width)}" height="{px(chart_height)}" fill="none" stroke="#b9b09e"/>

    """)
  Html.join(parts)
}

fn Chart.is_crowded(self) -> Bool { drawing.is_crowded(@walk.scene.layout) }

// Ants that start close together take turns among several rows of badges. A crowd would need too
// many, so its badges are spread sideways too.
fn badge_rows(chart: Chart) -> Int {
  room = if chart.is_crowded() {
    chart_width / F64(chart.walk.ant_count())
  } else {
    chart.point(0, drawing.closest_gap(chart.walk.scene.layout) * steps_per_cm).x
  }

  (badge_size / room).ceil().to_int() else panic("ants start apart")
}

fn header_height(chart: Chart) -> F64 {
  F64(badge_rows(chart)) * badge_size + 14.0 + if chart.is_crowded() { crowd_lift } else { 0.0 }
}

// Returns the point that each ant's badge stands above.
fn badge_feet(chart: Chart) -> List<Point> {
  if not chart.is_crowded() {
    return chart.walk.frames[0].ants.map(walker => chart.point(0, walker.at))
  }

  pixels_per_cm = chart.point(0, steps_per_cm).x
  gap = badge_size / F64(badge_rows(chart)) / pixels_per_cm
  spots = drawing.spread_along(chart.walk.scene.layout, gap)
  spots.map(spot => Point { x: spot * pixels_per_cm, y: -crowd_lift })
}

// Marks each start with the ant's initial.
fn badges(chart: Chart) -> Html {
  rows = badge_rows(chart)
  font = Font { size: 11.0, color: paper, anchor: "middle", is_bold: true }
  var stems = List<Html>(), heads = List<Html>()
  for ant, foot in badge_feet(chart) {
    start = chart.point(0, chart.walk.frames[0].ants[ant].at)
    center = Point { ..foot, y: foot.y - 12.0 - F64(ant % rows) * badge_size }
    if chart.is_crowded() { stems.push(line(start, foot, cast.color(ant), 1.0)) }
    stems.push(line(foot, center, cast.color(ant), 1.0))
    heads.push(disc(center, 8.5, cast.color(ant)))
    heads.push(label(Point { ..center, y: center.y + 4.0 }, cast.name(ant)[..1], font))
  }

  Html.join(stems + heads)
}

fn meeting_dots(chart: Chart) -> Html {
  radius = if chart.walk.ant_count() <= 12 { 2.4 } else { 1.3 }
  Html.join(chart.walk.meetings().map(meeting => {
    place = chart.walk.frames[meeting.time].place(meeting.ant)
    disc(chart.point(meeting.time, place), radius, ink)
  }))
}

// Marks each observation with its number.
fn rings(chart: Chart, observations: [Observation]) -> Html {
  font = Font { size: 10.0, anchor: "middle", is_bold: true }
  var parts = List<Html>()
  for index, observation in observations {
    center = chart.point(observation.time, observation.place)
    parts.push(disc(center, 8.0, ink))
    parts.push(disc(center, 6.8, paper))
    parts.push(label(Point { ..center, y: center.y + 3.5 }, "{index + 1}", font))
  }

  Html.join(parts)
}
