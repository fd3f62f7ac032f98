// The ants' names, which run in alphabetical order from the left, and their colors.
import ./scene { max_ants }

const names: [Str; max_ants] = [
  "Ada", "Bo", "Cleo", "Dot", "Eli", "Finn", "Gus", "Hana", "Ivy", "Jo", "Kit", "Lev", "Mia", "Ned",
  "Oz", "Pip", "Quin", "Ray", "Sam", "Tess", "Uma", "Vic", "Wren", "Xia", "Yan", "Zed",
]

// Neighbors differ most, and each is dark enough for text.
const colors: [Str; max_ants] = [
  "#d1342f", "#1f6fc4", "#d97a00", "#1f8f4e", "#8a3fc0", "#0097a7", "#d6338f", "#7d7a00", "#27348b",
  "#9a5422", "#4f9d1c", "#8c1843", "#47708a", "#e5552b", "#5a4fe0", "#b08900", "#00695c", "#b52fc4",
  "#444444", "#e0506e", "#0b8fe0", "#a82a00", "#3c6414", "#9467bd", "#12a082", "#5b1a78",
]

pub fn color(ant: Int) -> Str { colors[ant] }
pub fn name(ant: Int) -> Str { names[ant] }

test "the initials run from A to Z" {
  for ant in 0..max_ants { expect Int(name(ant)[0]) == 65 + ant }
}

test "no two ants share a color" {
  expect Set.of(colors.map(color => "{color}")).size == max_ants
}
