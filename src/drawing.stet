// Pieces of SVG that the pictures share. Lengths are in pixels.
import markup
import ./scene { Layout, max_ants }

pub const content_width = 700.0
pub const ink = "#26221c"
pub const faint_ink = "#70685c"
pub const paper = "#fffdf7"

// Its top left corner is at 0, 0, and it's `content_width` wide.
pub data Picture { height: F64, body: Html }

pub data Point { x: F64, y: F64 }

pub fn px(length: F64) -> Text { length.to_fixed(2).without_trailing_zeros() }

// `anchor` is SVG's: start, middle or end.
pub data Font { size: F64 = 15.0, color: Str = ink, anchor: Str = "start", is_bold: Bool = false }

pub fn label(at: Point, text: Str, font: Font) -> Html {
  weight = if font.is_bold { "bold" } else { "normal" }
  """
    <text x="{px(at.x)}" y="{px(at.y)}" font-size="{px(font.size)}" font-weight="{weight}" text-anchor="{font.anchor}" fill="{font.color}">{text}</text>

    """
}

pub fn line(from: Point, to: Point, color: Str, width: F64) -> Html {
  """
    <line x1="{px(from.x)}" y1="{px(from.y)}" x2="{px(to.x)}" y2="{px(to.y)}" stroke="{color}" stroke-width="{px(width)}"/>

    """
}

pub fn disc(center: Point, radius: F64, color: Str) -> Html {
  """
    <circle cx="{px(center.x)}" cy="{px(center.y)}" r="{px(radius)}" fill="{color}"/>

    """
}

// Turns `body` clockwise about its origin, and then moves that origin to `at`.
pub fn placed(at: Point, degrees: F64, body: Html) -> Html {
  """
    <g transform="translate({px(at.x)} {px(at.y)}) rotate({px(degrees)})">
    {body}</g>

    """
}

const round_steps = [1, 5, 10, 20, 50, 100, 200, 500]

// Returns the smallest round number of units that spans at least `room`.
pub fn round_step(unit: F64, room: F64) -> Int {
  round_steps.first_where(step => F64(step) * unit >= room) else panic("no track is that long")
}

// Returns the distance in centimeters between the two ants that start closest together.
pub fn closest_gap(layout: Layout) -> Int {
  marks = layout.marks
  var closest = layout.length
  if layout.track is :hoop { closest += marks[0] - marks[marks.size - 1] }
  for ant in 1..marks.size { closest = min(closest, marks[ant] - marks[ant - 1]) }
  closest
}

// Whether two ants start closer than a seed ever puts them, so that they can't be drawn in place.
pub fn is_crowded(layout: Layout) -> Bool {
  closest_gap(layout) * 2 * (max_ants + 1) < layout.length
}

// Moves rising places apart until neighbors are at least `gap` apart, but no further than needed.
fn spread(places: [F64], gap: F64) -> List<F64> {
  // With the gaps taken out, the places only have to rise.
  packed = List.filled_by(places.size, i => places[i] - F64(i) * gap)
  List.filled_by(places.size, i => {
    var highest = packed[i], lowest = packed[i]
    for earlier in packed[..i] { highest = max(highest, earlier) }
    for later in packed[i..] { lowest = min(lowest, later) }
    (highest + lowest) / 2.0 + F64(i) * gap
  })
}

// Returns a place for each ant that's near its mark, between the track's ends, and at least `gap`
// from the others. All are in centimeters.
pub fn spread_along(layout: Layout, gap: F64) -> List<F64> {
  places = spread(layout.marks.map(mark => F64(mark)), gap)
  List.filled_by(places.size, i => {
    places[i].clamp(F64(i) * gap, F64(layout.length) - F64(places.size - 1 - i) * gap)
  })
}

// This is the same for a hoop, where a crowd can spill over the 0 mark.
pub fn spread_around(layout: Layout, gap: F64) -> List<F64> {
  lap = F64(layout.length)
  count = layout.ant_count()
  three_laps = List.filled_by(3 * count, i => F64(layout.marks[i % count]) + F64(i / count) * lap)
  spread(three_laps, gap)[count..2 * count].map(place => place - (place / lap).floor() * lap)
}

expect px(2.0) == "2" and px(100.0) == "100" and px(1.0 / 3.0) == "0.33"
expect round_step(12.0, 50.0) == 5 and round_step(0.3, 30.0) == 100
