// The ants' names, which run in alphabetical order from the left.
import ./scene { max_ants }

const names: [Str; max_ants] = [
  "Ada", "Bo", "Cleo", "Dot", "Eli", "Finn", "Gus", "Hana", "Ivy", "Jo", "Kit", "Lev", "Mia", "Ned",
  "Oz", "Pip", "Quin", "Ray", "Sam", "Tess", "Uma", "Vic", "Wren", "Xia", "Yan", "Zed",
]

pub fn name(ant: Int) -> Str { names[ant] }

test "the initials run from A to Z" {
  for ant in 0..max_ants { expect Int(name(ant)[0]) == 65 + ant }
}
