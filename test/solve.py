#!/usr/bin/env python3
"""Solves the built program's printed puzzles the laborious way, and compares each with its key.

It knows only what the sheet says. It jumps from collision to collision in exact fractions, so it
relies neither on the trick nor on the program's half-second ticks.
"""
import itertools
import os
import re
import subprocess
from fractions import Fraction
from xml.etree import ElementTree

NUMBER = r"(\d+(?:\.5)?)"
SIGNS = {"left": -1, "right": 1, "counterclockwise": -1, "clockwise": 1}


class Sheet:
    def __init__(self, text):
        self.text = " ".join(text.split())
        track, length = re.search(r"on a (twig|hoop) that is (\d+) cm", self.text).groups()
        self.is_hoop, self.length = track == "hoop", int(length)
        rows = re.findall(r"^    (\w+) +at +(\d+) cm(?:, facing (\w+))?$", text, re.M)
        self.names = [name for name, _, _ in rows]
        self.marks = [int(mark) for _, mark, _ in rows]
        self.signs = [SIGNS.get(facing) for _, _, facing in rows]

    def wrapped(self, place):
        return place % self.length if self.is_hoop else place

    def play(self, signs, until):
        """Returns each ant's place at that time, the meetings, and the falls as (time, side)."""
        places, signs, count = [Fraction(mark) for mark in self.marks], list(signs), len(signs)
        now, meetings, falls = Fraction(0), [], {}
        pairs = [(i, (i + 1) % count) for i in range(count if self.is_hoop else count - 1)]

        def gap(i, j):
            return places[j] - places[i] + (self.length if j == 0 else 0)

        while now < until:
            closing = [(i, j) for i, j in pairs if (signs[i], signs[j]) == (1, -1)]
            step = min([until - now] + [gap(i, j) / 2 for i, j in closing])
            for i, name in enumerate(self.names):
                to_end = places[i] if signs[i] < 0 else self.length - places[i]
                if not self.is_hoop and 0 < to_end <= step:
                    falls[name] = (now + to_end, "left" if signs[i] < 0 else "right")
                places[i] += signs[i] * step
            now += step
            for i, j in closing:
                if gap(i, j) == 0:
                    signs[i], signs[j] = -1, 1
                    meetings.append((now, self.names[i], self.names[j], self.wrapped(places[i])))
        return dict(zip(self.names, map(self.wrapped, places))), meetings, falls


def solve_fates(sheet, question):
    places, meetings, falls = sheet.play(sheet.signs, sheet.length)
    starts = dict(zip(sheet.names, sheet.marks))
    if found := re.fullmatch(r"Who falls off (first|last), and when\?", question):
        time = (min if found[1] == "first" else max)(time for time, _ in falls.values())
        [name] = [name for name in falls if falls[name][0] == time]  # A tie fails here.
        return f"{name}, after {time} s."
    if found := re.fullmatch(r"Which end does (\w+) fall from, and when\?", question):
        time, side = falls[found[1]]
        return f"The {side} end, after {time} s."
    if found := re.fullmatch(r"How many times does (\w+) turn back\?", question):
        return f"{sum(found[1] in meeting for meeting in meetings)}."
    if re.fullmatch(rf"How many meetings are there in (all|the first {sheet.length} s)\?", question):
        return f"{len(meetings)}."
    if found := re.fullmatch(r"Where is (\w+) after (\d+) s\?", question):
        return f"At {sheet.play(sheet.signs, int(found[2]))[0][found[1]]} cm."
    if found := re.fullmatch(r"Who is on (\w+)'s starting mark after (\d+) s\?", question):
        places = sheet.play(sheet.signs, int(found[2]))[0]
        [name] = [name for name in places if places[name] == starts[found[1]]]
        return f"{name}."
    every = int(re.match(r"A beetle looks in every (\d+) s", question)[1])
    times = itertools.count(every, every)
    return f"After {next(time for time in times if sheet.play(sheet.signs, time)[0] == starts)} s."


def fits(sheet, signs, observation):
    time, name, rest = re.fullmatch(rf"After {NUMBER} s, (\w+) (.*)\.", observation).groups()
    time = Fraction(time)
    places, meetings, falls = sheet.play(signs, time)
    if found := re.fullmatch(rf"is at {NUMBER} cm", rest):
        return places[name] == Fraction(found[1])
    if found := re.fullmatch(rf"meets (\w+) at {NUMBER} cm", rest):
        place = Fraction(found[2])
        return (time, name, found[1], place) in meetings or (time, found[1], name, place) in meetings
    return falls.get(name) == (time, re.fullmatch(r"falls off the (\w+) end", rest)[1])


def check(ask, track, ants, length, seed):
    options = f"--ask {ask} --on {track} --ants {ants} --length {length} --seed {seed}"
    print(options, flush=True)
    subprocess.run([os.environ["PROGRAM"], *options.split(), "--out", "made"], check=True,
                   stdout=subprocess.DEVNULL)
    puzzle_text, key_text = (open(f"made/{name}.txt").read() for name in ("puzzle", "key"))
    sheet, key = Sheet(puzzle_text), " ".join(key_text.split())
    items = [" ".join(item.split()) for item in re.findall(r"^\d+\. +(.*\n(?:    .*\n)*)", puzzle_text, re.M)]
    assert items and len(sheet.names) == ants

    if ask == "fates":
        signs = sheet.signs
        for number, question in enumerate(items, 1):
            assert f" {number}. {question} {solve_fates(sheet, question)} " in key, question
    else:
        assert sheet.signs == [None] * ants
        signs = [SIGNS[facing] for facing in re.findall(r" cm, facing (\w+)", key)]
        # Trying every choice in fractions is too slow for many ants, so those get single flips.
        flips = [signs[:i] + [-signs[i]] + signs[i + 1:] for i in range(ants)]
        choices = map(list, itertools.product((-1, 1), repeat=ants)) if ants <= 8 else [signs] + flips
        assert [choice for choice in choices if all(fits(sheet, choice, item) for item in items)] == [signs]

    listed = re.findall(rf"{NUMBER} s: (\w+) and (\w+) at {NUMBER} cm", key)
    assert [(Fraction(t), a, b, Fraction(x)) for t, a, b, x in listed] == sheet.play(signs, length)[1]

    # Each picture is well formed, and has the same questions or observations as the text.
    for name in ("puzzle", "key"):
        drawn = " ".join(" ".join(ElementTree.parse(f"made/{name}.svg").getroot().itertext()).split())
        assert all(item in drawn for item in items)


for ask, most_ants in (("fates", 26), ("directions", 16)):
    for track in ("twig", "hoop"):
        for ants, length in ((2, 3), (3, 4), (4, 9), (5, 24), (7, 60), (8, 9)):
            for seed in range(6):
                check(ask, track, ants, length, seed)
        check(ask, track, most_ants, most_ants + 1, 1)
        check(ask, track, most_ants, 1000, 1)
