import ./samples { Sketch }

fn ants_in(text: Str) -> Ants { Line { number: 1, text }.ants() }

fn tidied(text: Str) -> Text { first_line_for(ants_in(text)) }

test "a first line is tidied" {
  expect tidied("twig 030 :  25L   04R 010R") == "twig 30: 4R 10R 25L"
  expect tidied("hoop\t12:9L\t00R") == "hoop 12: 0R 9L"
  expect tidied("hoop 024:  03 ants  seed 007") == "hoop 24: 3 ants seed 7"
  expect tidied("twig 3:2 ants seed 000") == "twig 3: 2 ants seed 0"
}

test "a seed's line reads back as the same seed" (plan: Plan, seed: Size) {
  ants = Ants.seeded(plan, seed)
  expect ants_in(first_line_for(ants)) == ants
}

test "my own ants' line reads back as the same ants" (sketch: Sketch) {
  scene = sketch.scene()
  ants = Ants.own(scene)
  if ants.count() == scene.layout.length {
    expect ants_in(first_line_for(ants)) fails BadLine { .. }  // No lesson has a full hoop.
  } else {
    expect ants_in(first_line_for(ants)) == ants
  }
}
