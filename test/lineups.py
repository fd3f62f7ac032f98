#!/usr/bin/env python3
"""Reads the ants off each SVG sheet by where they're drawn, and compares them with the text."""
import cmath
import math
import re

import shapes
from sheets import samples


class Track:
    """The drawn twig or hoop, as a ruler."""

    def __init__(self, lineup, sheet):
        self.sheet = sheet
        if sheet.is_hoop:
            [ring] = [circle for circle in lineup.all("circle") if circle.fill == "none"]
            self.origin = ring.center()
        else:
            [wood] = lineup.all("rect")
            self.origin, self.width = wood.point(wood["x"], wood["y"]), wood["width"]

    def outward(self, mark):
        """This is straight up on a twig, and at a hoop's 0 mark."""
        return -1j * cmath.rect(1, math.tau * mark / self.sheet.length if self.sheet.is_hoop else 0)

    def forward(self, mark):
        return self.outward(mark) * 1j

    def distance(self, point, mark):
        """Returns how many pixels a point is from the line that runs out from the track at a mark."""
        if not self.sheet.is_hoop:
            return abs((point - self.origin).real - self.width * mark / self.sheet.length)
        offset = (point - self.origin) / self.outward(mark)
        return abs(offset.imag) if offset.real > 0 else math.inf

    def place(self, point):
        offset = point - self.origin
        return self.sheet.length * (cmath.phase(offset * 1j) / math.tau if self.sheet.is_hoop else offset.real / self.width)


def spot_of(lineup, track, mark, color):
    """Returns the place that an ant is drawn at. A crowded one is at the end of a thread from its mark."""
    threads = [path for path in lineup.children if path.tag == "path" and path.stroke == color]
    assert len(threads) == (smallest_gap(track.sheet) * 54 < track.sheet.length)
    if not threads:
        return mark
    values = shapes.numbers(threads[0].attributes["d"])
    assert track.distance(threads[0].point(*values[:2]), mark) < 0.05
    return track.place(threads[0].point(*values[-2:]))


def smallest_gap(sheet):
    marks = sheet.marks + [sheet.marks[0] + sheet.length] * sheet.is_hoop
    return min(right - left for left, right in zip(marks, marks[1:]))


def points_along(tail, head, way):
    return abs(cmath.phase((head - tail) / way)) < 0.01


def arrow_ends(path):
    """An arrow is a shaft, and then two barbs that meet at its tip."""
    number = r"(-?[\d.]+)"
    form = rf"M{number} 0H{number}M{number} \S+L{number} 0L{number} \S+"
    start, end, barb, tip, other_barb = map(float, re.fullmatch(form, path.attributes["d"]).groups())
    assert tip == end and start < barb == other_barb < tip
    return path.point(start, 0), path.point(tip, 0)


def check_ant(lineup, track, spots, name, mark, sign, color):
    spot = spots[mark]

    def nearest_mark(point):
        return min(spots, key=lambda other: track.distance(point, spots[other]))

    def own(tag):
        return [shape for shape in lineup.all(tag) if shape.fill == color]

    dot, head = own("circle")
    abdomen = max(own("ellipse"), key=lambda ellipse: ellipse["rx"])
    assert track.distance(dot.center(), mark) < 0.05, name
    assert track.distance(head.origin, spot) < 0.05, name

    _legs, *arrows = [path for path in lineup.all("path") if path.stroke == color and path not in lineup.children]
    queries = [text for text in own("text") if text.text == "?"]
    if sign is None:
        assert points_along(abdomen.center(), head.center(), track.outward(spot)), name
        assert not arrows and [nearest_mark(query.center()) for query in queries] == [mark], name
    else:
        way = sign * track.forward(spot)
        assert len(arrows) == 1 and not queries, f"{name} has no arrow"
        assert points_along(abdomen.center(), head.center(), way), name
        assert points_along(*arrow_ends(arrows[0]), way), name
        assert track.distance(arrows[0].origin, spot) < 0.05, name

    tag = [text.text for text in lineup.all("text")
           if re.search("[a-z]", text.text) and nearest_mark(text.center()) == mark]
    assert " ".join(tag) == f"{name} {mark} cm", tag


def check_lineup(page, sheet, signs):
    [lineup] = shapes.lineups(page)
    track = Track(lineup, sheet)
    scale = [text for text in lineup.all("text") if text.text.isdigit()]
    assert len(scale) >= 2
    for number in scale:
        assert track.distance(number.center(), int(number.text)) < 0.5, number.text

    colors = shapes.colors(lineup, sheet.names)
    assert len(set(colors)) == len(colors)
    spots = {mark: spot_of(lineup, track, mark, color) for mark, color in zip(sheet.marks, colors)}
    for ant in zip(sheet.names, sheet.marks, signs, colors, strict=True):
        check_ant(lineup, track, spots, *ant)


for handouts in samples():
    check_lineup(shapes.read(handouts.puzzle_svg), handouts.sheet, handouts.sheet.signs)
    if handouts.is_hidden:
        check_lineup(shapes.read(handouts.key_svg), handouts.sheet, handouts.signs)
