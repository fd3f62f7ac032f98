import ./samples { Sketch }

fn ants_in(text: Str) -> Ants { Line { number: 1, text }.ants() }

test "a first line is tidied" {
  expect ants_in("twig 030 :  25L   04R 010R").to_line() == "twig 30: 4R 10R 25L"
  expect ants_in("hoop\t12:9L\t00R").to_line() == "hoop 12: 0R 9L"
  expect ants_in("hoop 024:  03 ants  seed 007").to_line() == "hoop 24: 3 ants seed 7"
  expect ants_in("twig 3:2 ants seed 000").to_line() == "twig 3: 2 ants seed 0"
}

test "a seed's line reads back as the same seed" (plan: Plan, seed: Size) {
  ants = Ants.seeded(plan, seed)
  expect ants_in(ants.to_line()) == ants
}

test "my own ants' line reads back as the same ants" (sketch: Sketch) {
  scene = sketch.scene()
  ants = Ants.own(scene)
  if ants.count() == scene.layout.length {
    expect ants_in(ants.to_line()) fails BadLine { .. }  // No lesson has a full hoop.
  } else {
    expect ants_in(ants.to_line()) == ants
  }
}
