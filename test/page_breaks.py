#!/usr/bin/env python3
"""Checks that no picture in an SVG crosses the place where a printed page ends, on letter paper or A4."""
import itertools
import re

import shapes
from sheets import Lesson, by_turns, samples

PAGES = [(0, 1050), (1180, 2100)]


def heights(shape):
    """Yields heights on the page that this shape stays between. A letter is taken to be as wide as it's tall."""
    if shape.tag == "text":
        yield from (corner.imag for corner in shape.corners(len(shape.text), above=1, below=0.3))
        return
    if shape.tag in ("circle", "ellipse"):
        radius = max(shape["r"], shape["rx"], shape["ry"]) + shape["stroke-width"] / 2
        points = [(shape["cx"] + x, shape["cy"] + y) for x in (-radius, radius) for y in (-radius, radius)]
    elif shape.tag in ("rect", "svg"):  # An inner svg hides what's outside it.
        points = [(shape["x"], shape["y"]), (shape["x"] + shape["width"], shape["y"] + shape["height"])]
    elif shape.tag == "line":
        points = [(shape["x1"], shape["y1"]), (shape["x2"], shape["y2"])]
    elif shape.tag == "path":
        pairs = re.findall(r"(-?[\d.]+) (-?[\d.]+)", shape.attributes["d"])
        points = [(float(x), float(y)) for x, y in pairs]
    else:
        assert shape.tag == "g"
        for child in shape.children:
            yield from heights(child)
        return
    yield from (shape.point(x, y).imag for x, y in points)


def check_page(svg, picture_count):
    page = shapes.read(svg)
    assert page["width"] == 800
    pictures = shapes.pictures(page)
    assert len(pictures) == picture_count
    for picture in pictures:
        top, bottom = min(heights(picture)), max(heights(picture))
        assert any(start <= top and bottom <= end for start, end in PAGES), (top, bottom)
        assert picture.unit == 1 and bottom < page["height"]

        # A picture only leaves the first page if there's no room for it there.
        above = page.children[page.children.index(picture) - 1]
        assert bottom <= 1050 or max(heights(above)) + bottom - top > 1050


def tall_sheets():
    """Yields what pushes a picture down or makes it taller: a long first line, rows of badges and crowds."""
    for track, count, gap in itertools.product(("twig", "hoop"), (2, 9, 16, 17, 26), (1, 19, 21, 31, 38)):
        ants = by_turns(range(999 - gap * (count - 1), 1000, gap))
        yield Lesson(track, 1000, ants)
        if count <= 16:
            yield Lesson(track, 1000, ants, ["directions"])


for handouts in itertools.chain(samples(seeds=2), tall_sheets()):
    check_page(handouts.puzzle_svg, 1)
    check_page(handouts.key_svg, 1 + handouts.is_hidden)
