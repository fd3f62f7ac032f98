import ./samples { scene_of }

test "a line breaks before a number, and not before its unit" {
  expect wrap("it is at 12 cm, alone", 11) == ["it is at", "12 cm,", "alone"]
  expect wrap("", 11).is_empty()
}

test "each kind of block is printed" {
  scene = scene_of(:hoop, 20, "0R 12L")
  blocks: List<Block> = [
    :paragraph("Two ants."),
    :lineup(scene.layout, scene.headings),
    :lineup(scene.layout, none),
    :heading("Answers"),
    :item(1, "Ada."),
    :remark("It has to be."),
    :columns(["a", "b"]),
  ]
  header = Header { title: "Title", recipe: "ants" }
  expect Sheet { header, blocks }.to_text() == """
    Title
    (ants)

    Two ants.

        Ada  at   0 cm, facing clockwise
        Bo   at  12 cm, facing counterclockwise

        Ada  at   0 cm
        Bo   at  12 cm

    ANSWERS

    1.  Ada.
        It has to be.

        a
        b

    """
}
