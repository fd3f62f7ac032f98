#!/usr/bin/env python3
"""Reads the two charts in each SVG key by their own axes, and compares them with what the ants do.

Times are in half seconds here, and places in half centimeters.
"""
import re

import shapes
from sheets import samples


class Chart:
    """One chart, which is as wide as the track, and as tall as its time axis says."""

    def __init__(self, panel, sheet, duration):
        self.panel, self.span, self.duration = panel, 2 * sheet.length, duration
        [self.window] = panel.all("svg")  # This hides what's outside it.
        assert self.window["x"] == self.window["y"] == 0
        self.step, self.tick = self.window["width"] / self.span, self.window["height"] / duration

    def offset(self, point):
        return point - self.window.origin

    def read(self, point):
        """Returns the time and place that a point stands for, which must be exact."""
        offset = self.offset(point)
        time, place = round(offset.imag / self.tick), round(offset.real / self.step)
        assert abs(offset - complex(place * self.step, time * self.tick)) < 0.01
        return time, place

    def texts(self, form):
        return [text for text in self.panel.all("text") if re.fullmatch(form, text.text)]

    def is_below(self, text):
        return self.offset(text.center()).imag > self.window["height"] + 1

    def check_axes(self):
        times = self.texts(r"\d+ s")
        marks = [text for text in self.texts(r"\d+( cm)?") if self.is_below(text)]
        assert len(times) >= 2 and len(marks) >= 2
        for text in times:
            assert abs(self.offset(text.center()).imag - 2 * number(text) * self.tick) < 0.1, text.text
        for text in marks:
            assert abs(self.offset(text.center()).real - 2 * number(text) * self.step) < 0.1, text.text

    def strokes(self, color):
        """Returns what can be seen of one color, in pieces that each last a half second."""
        pieces = set()
        for line in self.window.all("polyline"):
            if line.stroke != color:
                continue
            values = shapes.numbers(line.attributes["points"])
            corners = [self.read(line.point(x, y)) for x, y in zip(values[::2], values[1::2])]
            for (start, here), (end, there) in zip(corners, corners[1:]):
                assert abs(there - here) == end - start
                sign = 1 if there > here else -1
                pieces |= {(start + i, here + sign * i, sign) for i in range(end - start)}
        return {(time, place, sign) for time, place, sign in pieces
                if time < self.duration and 0 < place + sign / 2 < self.span}

    def badge(self, name):
        """Returns the color of the disc that has an ant's initial, and the place that its stem leads to."""
        [initial] = self.texts(name[0])
        [disc] = [disc for disc in self.panel.all("circle") if abs(disc.center() - initial.center()) < 1]
        stem = {line.point(line["x2"], line["y2"]): line.point(line["x1"], line["y1"])
                for line in self.panel.all("line") if line.stroke == disc.fill}
        point = disc.center()
        while point in stem:
            point = stem.pop(point)
        time, place = self.read(point)
        assert time == 0 and not stem
        return place, disc.fill

    def dots(self):
        return sorted(self.read(disc.center()) for disc in self.panel.all("circle") if disc["r"] < 3)

    def rings(self):
        found = []
        for text in self.texts(r"\d+"):
            if not self.is_below(text):
                ring = min(self.panel.all("circle"), key=lambda disc: abs(disc.center() - text.center()))
                assert abs(ring.center() - text.center()) < 1
                found.append((number(text), *self.read(ring.center())))
        return found


def number(text):
    return int(text.text.split()[0])


def path(sheet, mark, sign, turns):
    """Returns the pieces of a walk that turns at these times, until it falls or a lap is over."""
    pieces, place, span = set(), 2 * mark, 2 * sheet.length
    for time in range(span):
        if time in turns:
            sign = -sign
        if sheet.is_hoop:
            place = place % span if sign > 0 else (place - 1) % span + 1
        elif place in (0, span):
            break
        pieces.add((time, place, sign))
        place += sign
    return pieces


def check(handouts):
    sheet = handouts.sheet
    _, meetings, falls = sheet.play(handouts.signs, sheet.length)
    duration = int(2 * (sheet.length if sheet.is_hoop else max(time for time, _ in falls.values())))
    [lineup] = shapes.lineups(shapes.read(handouts.puzzle_svg))
    colors = shapes.colors(lineup, sheet.names)

    [picture] = shapes.charts(shapes.read(handouts.key_svg))
    charts = [Chart(panel, sheet, duration) for panel in shapes.charts(picture)]
    [zigzags] = [chart for chart in charts if chart.texts("What the ants do")]
    [straights] = [chart for chart in charts if chart.texts("If they walked through each other")]
    assert abs(straights.offset(zigzags.window.origin).real) > zigzags.window["width"]

    for name, mark, sign, color in zip(sheet.names, sheet.marks, handouts.signs, colors, strict=True):
        turns = {2 * time for time, *pair, _ in meetings if name in pair}
        assert zigzags.strokes(color) == path(sheet, mark, sign, turns), f"{name}'s zigzag"
        assert straights.strokes(color) == path(sheet, mark, sign, set()), f"{name}'s straight line"
        assert zigzags.badge(name) == straights.badge(name) == (2 * mark, color), name

    assert zigzags.dots() == sorted((2 * time, 2 * place) for time, _, _, place in meetings)
    assert straights.dots() == []
    for chart in charts:
        chart.check_axes()
        assert {line.stroke for line in chart.window.all("polyline")} == set(colors)
        assert chart.rings() == [(index, 2 * seen.time, 2 * seen.place)
                                 for index, seen in enumerate(handouts.observations, 1)]


for handouts in samples():
    check(handouts)
