// Small pieces of English that all the sheets share.
import ./cast
import ./scene { Heading, Track }

pub fn seconds(ticks: Size) -> Text { "{halves(ticks)} s" }
pub fn centimeters(steps: Size) -> Text { "{halves(steps)} cm" }

pub fn halves(count: Size) -> Text {
  if count % 2 == 0 { "{count / 2}" } else { "{count / 2}.5" }
}

expect seconds(7) == "3.5 s" and seconds(1) == "0.5 s" and centimeters(40) == "20 cm"

pub table direction(track: Track, heading: Heading) -> Str {
  :twig | :left  => "left"
  :twig | :right => "right"
  :hoop | :left  => "counterclockwise"
  :hoop | :right => "clockwise"
}

pub fn listed(items: [Text]) -> Text {
  if items.size < 2 { return items.join("") }
  "{items[..items.size - 1].join(", ")} and {items[items.size - 1]}"
}

pub fn names(ants: [Int]) -> Text { listed(ants.map(ant => "{cast.name(ant)}")) }

expect names([0]) == "Ada" and names([0, 1]) == "Ada and Bo"
expect names([2, 0, 1]) == "Cleo, Ada and Bo"
