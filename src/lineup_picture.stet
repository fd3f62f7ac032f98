// Draws the ants at the start, on their twig or hoop.
import markup
import math { tau }
import ./cast
import ./drawing { Font, Picture, Point, content_width, disc, faint_ink, label, line, placed, px }
import ./scene { Heading, Layout }

const bark = "#b08a5e"
const dark_bark = "#5c4326"
const hoop_radius = 150.0
const ant_room = 40.0     // what a full-sized ant and its upright name need along the track
const crowd_room = 640.0  // what all the ants may take up when they're spread out
const crowd_lift = 45.0

// Where a track lies in the picture. Each ant is drawn `lift` away from the track, at its place in
// `spots`. That's its own mark, unless the ants are crowded.
data Stage { layout: read Layout, origin: Point, pixels_per_cm: F64, spots: List<F64>, lift: F64 }

// Returns the point `height` above a twig's mark, or that far outside a hoop's.
fn Stage.point(self, mark: F64, height: F64) -> Point {
  if @layout.track is :twig {
    return Point { x: @origin.x + mark * @pixels_per_cm, y: @origin.y - height }
  }

  angle = @tilt(mark).to_radians()
  radius = hoop_radius + height
  Point { x: @origin.x + radius * angle.sin(), y: @origin.y - radius * angle.cos() }
}

// Returns the point `height` above where an ant is drawn.
fn Stage.above(self, ant: Int, height: F64) -> Point { @point(@spots[ant], @lift + height) }

// Returns how many degrees the track has turned by this mark.
fn Stage.tilt(self, mark: F64) -> F64 {
  if @layout.track is :twig { 0.0 } else { 360.0 * mark / F64(@layout.length) }
}

pub fn draw(layout: Layout, headings: List<Heading>?) -> Picture {
  is_crowded = drawing.is_crowded(layout)
  lift = if is_crowded { crowd_lift } else { 0.0 }
  (origin, extent, height) = match layout.track {
    :twig => (Point { x: 0.0, y: 125.0 + lift }, content_width, 170.0 + lift)
    :hoop =>
      (Point { x: content_width / 2.0, y: 270.0 + lift }, tau * hoop_radius, 540.0 + 2.0 * lift)
  }

  pixels_per_cm = extent / F64(layout.length)
  (spots, room) = if is_crowded {
    spread_out(layout)
  } else {
    (layout.marks.map(mark => F64(mark)), F64(drawing.closest_gap(layout)) * pixels_per_cm)
  }

  stage = Stage { layout, origin, pixels_per_cm, spots, lift }

  var parts: List<Html> = [wood(stage), scale(stage)]
  for ant in 0..layout.ant_count() {
    if is_crowded { parts.push(thread(stage, ant)) }
    parts.push(figure(stage, ant, headings.map(shown => shown[ant]), room))
    parts.push(name_tag(stage, ant, room))
  }

  Picture { height, body: Html.join(parts) }
}

// Returns where to draw crowded ants, and how many pixels that gives each.
fn spread_out(layout: Layout) -> (List<F64>, F64) {
  room = min(crowd_room / F64(layout.ant_count()), ant_room)
  length = F64(layout.length)
  spots = match layout.track {
    :twig => drawing.spread_along(layout, length * room / content_width)
    :hoop => drawing.spread_around(layout, length * room / (tau * (hoop_radius + crowd_lift)))
  }

  (spots, room)
}

const thread_pieces = 24

// Joins an ant to its mark. This bends with a hoop, the short way round.
fn thread(stage: Stage, ant: Int) -> Html {
  mark = F64(stage.layout.marks[ant])
  length = F64(stage.layout.length)
  var offset = stage.spots[ant] - mark
  if stage.layout.track is :hoop { offset -= (offset / length).round() * length }

  points = List.filled_by(thread_pieces + 1, piece => {
    part = F64(piece) / F64(thread_pieces)
    point = stage.point(mark + part * offset, part * stage.lift)
    "{px(point.x)} {px(point.y)}"
  })

  """
    <path d="M{points.join("L")}" fill="none" stroke="{cast.color(ant)}" stroke-width="0.8"/>

    """
}

fn wood(stage: Stage) -> Html {
  Point { x, y } = stage.origin
  if stage.layout.track is :hoop {
    return """
      <circle cx="{px(x)}" cy="{px(y)}" r="{px(hoop_radius - 6.0)}" fill="none" stroke="{bark}" stroke-width="12"/>

      """
  }

  // The leaf hangs between two numbers of the scale.
  number_gap = F64(number_step(stage)) * stage.pixels_per_cm
  leaf_x = ((0.75 * content_width / number_gap).floor() + 0.5) * number_gap
  leaf: Html = """
    <path d="M-6 8Q-4 28 6 35" fill="none" stroke="{bark}" stroke-width="4" stroke-linecap="round"/>
    <path d="M3 33Q24 25 42 42Q18 54 3 33Z" fill="#7aa65a"/>

    """
  Html.join([
    placed(Point { x: leaf_x, y }, 0.0, leaf),
    """
      <rect x="{px(x)}" y="{px(y)}" width="{px(content_width)}" height="12" rx="3" fill="{bark}"/>

      """,
  ])
}

fn number_step(stage: Stage) -> Int { drawing.round_step(stage.pixels_per_cm, 50.0) }

fn scale(stage: Stage) -> Html {
  notch_step = drawing.round_step(stage.pixels_per_cm, 5.0)
  is_twig = stage.layout.track is :twig
  font = Font { size: 11.0, color: faint_ink, anchor: "middle" }

  var parts = List<Html>()
  for mark in 0..=stage.layout.length by notch_step {
    // A hoop's last marks come round to its 0, where there's no room for a second number.
    has_room = is_twig or F64(stage.layout.length - mark) * stage.pixels_per_cm >= 30.0
    is_numbered = mark % number_step(stage) == 0 and has_room
    depth = if is_numbered { -12.0 } else { -5.0 }
    parts.push(line(stage.point(F64(mark), 0.0), stage.point(F64(mark), depth), dark_bark, 1.0))
    if is_numbered {
      at = stage.point(F64(mark), if is_twig { -21.0 } else { -27.0 })
      parts.push(label(Point { ..at, y: at.y + 4.0 }, "{mark}", font))
    }
  }

  Html.join(parts)
}

// This ant faces right.
const ant_shape: Html = """
  <ellipse cx="-9" rx="6.5" ry="4.2"/><ellipse cx="1" rx="4" ry="2.2"/><circle cx="8.5" r="3.2"/>
  <path fill="none" d="M-8 -10L-3 -6L0 0L-3 6L-8 10M0 -11L1.5 -6V6L0 11M8 -10L5 -5L2 0L5 5L8 10M16 -5L13 -4L10 0L13 4L16 5"/>
  """
const arrow_shape: Html = `<path d="M-10 0H10M5 -4L10 0L5 4" fill="none" stroke-width="2"/>`

// An ant whose direction is hidden faces away from the track, under a question mark.
fn figure(stage: Stage, ant: Int, heading: Heading?, room: F64) -> Html {
  color = cast.color(ant)
  tilt = stage.tilt(stage.spots[ant])
  size = ant_size(room)

  var parts: List<Html> = [disc(stage.point(F64(stage.layout.marks[ant]), 0.0), 2.5, color)]
  if heading is some(way) {
    turn = tilt + if way is :right { 0.0 } else { 180.0 }
    parts.push(placed(stage.above(ant, 14.0 * size), turn, painted(ant_shape, color, size)))
    arrow = painted(arrow_shape, color, min(room / 26.0, 1.0))
    parts.push(placed(stage.above(ant, 26.0 * size + 9.0), turn, arrow))
  } else {
    turn = tilt - 90.0
    parts.push(placed(stage.above(ant, 18.0 * size), turn, painted(ant_shape, color, size)))
    at = stage.above(ant, 34.0 * size + 8.0)
    font = Font { size: 13.0, color, anchor: "middle", is_bold: true }
    parts.push(label(Point { ..at, y: at.y + 4.5 }, "?", font))
  }

  Html.join(parts)
}

fn ant_size(room: F64) -> F64 { min(room / ant_room, 1.0) }

fn painted(shape: Html, color: Str, size: F64) -> Html {
  """
    <g transform="scale({px(size)})" fill="{color}" stroke="{color}" stroke-width="1.2" stroke-linecap="round">{shape}</g>

    """
}

// A name stands upright if there's room, and otherwise runs straight out from the track.
fn name_tag(stage: Stage, ant: Int, room: F64) -> Html {
  mark = stage.layout.marks[ant]
  font = Font { size: 13.0, color: cast.color(ant), anchor: "middle", is_bold: true }
  if room >= ant_room {
    at = stage.above(ant, if stage.layout.track is :twig { 66.0 } else { 72.0 })
    return Html.join([
      label(Point { ..at, y: at.y - 2.0 }, cast.name(ant), font),
      label(Point { ..at, y: at.y + 12.0 }, "{mark} cm", Font { size: 11.0, anchor: "middle" }),
    ])
  }

  tilt = stage.tilt(stage.spots[ant])
  (turn, anchor) = if tilt > 180.0 { (tilt + 90.0, "end") } else { (tilt - 90.0, "start") }
  text = label(Point { x: 0.0, y: 4.0 }, "{cast.name(ant)} {mark} cm", Font {
    ..font,
    size: 11.0,
    anchor,
  })

  placed(stage.above(ant, 34.0 * ant_size(room) + 17.0), turn, text)
}
