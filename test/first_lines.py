#!/usr/bin/env python3
"""Checks that a lesson's first line is small, gray, on the page and clear of all else in each SVG."""
import shapes
from sheets import Lesson, by_turns


def corners(text):
    """This allows for a font as wide as Verdana."""
    width = sum(0.36 if letter == " " else 0.7 if letter.isupper() else 0.64 for letter in text.text)
    return text.corners(width, above=1, below=0.25)


def top(text):
    return min(corner.imag for corner in corners(text))


def bottom(text):
    return max(corner.imag for corner in corners(text))


def check_page(svg, line):
    """Returns how many rows the line takes. Only the header's texts are outside a block's group."""
    page = shapes.read(svg)
    _title, recipe, *rows = [shape for shape in page.children if shape.tag == "text"]
    assert " ".join(row.text for row in rows) == line
    for above, row in zip([recipe, *rows], rows):
        assert {**row.attributes, "y": 0} == {**recipe.attributes, "y": 0}
        assert bottom(above) < top(row)
        assert all(row["x"] <= corner.real < page["width"] - row["x"] for corner in corners(row))

    blocks = [shape for shape in page.children if shape.tag == "g"]
    assert all(bottom(rows[-1]) < block.origin.imag for block in blocks)
    assert all(bottom(rows[-1]) < top(text) for block in blocks for text in block.all("text"))
    return len(rows)


# The last of these is the longest line there is.
row_counts = set()
for track in ("twig", "hoop"):
    for count in range(2, 27):
        lesson = Lesson(track, 1000, by_turns(range(1000 - 33 * count, 1000, 33)), ["meetings"])
        row_counts |= {check_page(svg, lesson.first_line) for svg in (lesson.puzzle_svg, lesson.key_svg)}
assert row_counts == {1, 2}

# The key is the only sheet with the line when my own ants' directions are hidden.
for track in ("twig", "hoop"):
    lesson = Lesson(track, 1000, by_turns(range(984, 1000)), ["directions"])
    assert check_page(lesson.key_svg, lesson.first_line) == 1
