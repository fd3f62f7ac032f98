import ./samples { Sketch, scene_of }

test "an ant and its arrow point the way that it faces, along the track" {
  twig = scene_of(:twig, 10, "2R 5L")
  on_twig = draw(twig.layout, twig.headings).body.into_text()
  expect on_twig.contains("translate(140 111) rotate(0)")
    and on_twig.contains("translate(140 90) rotate(0)")
  expect on_twig.contains("translate(350 111) rotate(180)")
    and on_twig.contains("translate(350 90) rotate(180)")

  // A quarter of the way around, clockwise is straight down.
  hoop = scene_of(:hoop, 20, "0L 5R")
  expect draw(hoop.layout, hoop.headings).body.into_text().contains("translate(514 270) rotate(90)")
}

test "every ant has its name and mark, and a hidden one has no arrow" (sketch: Sketch) {
  layout = sketch.scene().layout
  svg = draw(layout, none).body.into_text()
  for ant, mark in layout.marks {
    expect svg.contains(">{cast.name(ant)}") and svg.contains("{mark} cm<")
  }

  expect svg.count(">?<") == layout.ant_count() and not svg.contains(arrow_shape.text())
}
