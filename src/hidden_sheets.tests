import ./samples { one_line, scene_of }

fn clue_for(layout: Layout, observation: Observation) -> Clue {
  trace_back(layout, observation) else panic("not a clue")
}

test "each kind of observation is described and traced" {
  layout = scene_of(:twig, 10, "1R 4L 8L").layout
  meeting = Observation { event: :meets, ant: 1, time: 7, place: 9 }
  expect describe(layout, meeting) == "After 3.5 s, Bo meets Cleo at 4.5 cm."
  expect one_line(explain_trace(layout, clue_for(layout, meeting)))
    == "Two lines cross there, from 1 cm and 8 cm. So Ada faced right, and Cleo faced left."

  sighting = Observation { event: :seen, ant: 1, time: 4, place: 6 }
  expect describe(layout, sighting) == "After 2 s, Bo is at 3 cm."
  expect one_line(explain_trace(layout, clue_for(layout, sighting)))
    == "That line began at 1 cm or 5 cm, and nobody starts at 5 cm. So Ada faced right."

  fall = Observation { event: :falls, ant: 1, time: 16, place: 0 }
  expect describe(layout, fall) == "After 8 s, Bo falls off the left end."
  expect one_line(explain_trace(layout, clue_for(layout, fall)))
    == "That line began at -8 cm or 8 cm, and -8 cm is off the twig. So Cleo faced left."
}

test "a count says who is on the left, and what follows" {
  layout = scene_of(:twig, 10, "1R 4L 8L").layout
  fall = clue_for(layout, Observation { event: :falls, ant: 1, time: 16, place: 0 })
  expect explain_count(layout, fall, Count { clue: 1, settled: [1], heading: :left, opposed: [0] })
    == "In observation 2, only Ada is within reach on the left side of Bo. So exactly 1 of Ada and Bo faced left. We know that Ada faced right, so Bo faced left."
}

expect short_answer([:right, :left]) == "Ada R, Bo L."
