#!/usr/bin/env python3
"""Follows the argument in each key with hidden directions, as a doubtful reader would.

Each step has to follow from the puzzle and the steps before it, and they have to end in the answer.
"""
import re

from sheets import SIGNS, samples


def names_in(text):
    return re.split(r", | and ", text)


class Reader:
    def __init__(self, sheet):
        self.sheet, self.known, self.kinds_of_step = sheet, {}, set()
        self.left, self.right = sheet.direction(-1), sheet.direction(1)

    def learn(self, name, sign):
        assert self.known.setdefault(name, sign) == sign, name

    def line_starts(self, observation):
        """Returns where the lines through an observation begin: heading right, and heading left."""
        return [self.sheet.wrapped(observation.place - sign * observation.time) for sign in (1, -1)]

    def follow_trace(self, observation, text):
        low, high = self.line_starts(observation)
        starters = dict(zip(self.sheet.marks, self.sheet.names))
        if observation.other:
            assert text == (f"Two lines cross there, from {low} cm and {high} cm. So {starters[low]} faced "
                            f"{self.right}, and {starters[high]} faced {self.left}."), text
            self.learn(starters[low], 1)
            self.learn(starters[high], -1)
            self.kinds_of_step.add("two lines")
            return

        start, empty, sign = (low, high, 1) if low in starters else (high, low, -1)
        assert empty not in starters, "the ant could be on either line"
        is_on_track = 0 <= empty <= self.sheet.length
        why = f"nobody starts at {empty} cm" if is_on_track else f"{empty} cm is off the twig"
        assert text == (f"That line began at {low} cm or {high} cm, and {why}. "
                        f"So {starters[start]} faced {self.sheet.direction(sign)}."), text
        self.learn(starters[start], sign)
        self.kinds_of_step.add(f"one line {sign} {is_on_track}")

    def within_reach(self, observation):
        """Returns the ants that could walk to an observation in time, and those with time to spare."""
        assert not self.sheet.is_hoop or 2 * observation.time < self.sheet.length
        laps = (-1, 0, 1) if self.sheet.is_hoop else (0,)
        offsets = sorted((mark + lap * self.sheet.length - observation.place, name)
                         for name, mark in zip(self.sheet.names, self.sheet.marks) for lap in laps)
        return ([name for offset, name in offsets if abs(offset) <= observation.time],
                [name for offset, name in offsets if abs(offset) < observation.time])

    def follow_count(self, observations, text):
        form = (rf"In observation (\d+), (?:nobody within reach is|only (\w+) is within reach|(.+) are within reach) "
                rf"on the {self.left} side of (\w+)\. "
                rf"(?:So exactly (\d+) of (.+) faced {self.left}\. We know that (.+) faced (\w+), so|So) "
                rf"(.+) faced (\w+)\.")
        found = re.fullmatch(form, text)
        assert found, text
        index, only, several, named, total, among, others, their_way, settled, way = found.groups()

        assert 1 <= int(index) <= len(observations), text
        observation = observations[int(index) - 1]
        reach, between = self.within_reach(observation)
        on_left = reach[:reach.index(observation.name)]
        assert named == observation.name, text
        assert (names_in(only or several) if only or several else []) == on_left, text

        # As many of `between` faced left as there are ants on the left, and that leaves no choice.
        unknown = [name for name in between if name not in self.known]
        missing = len(on_left) - sum(self.known.get(name) == -1 for name in between)
        assert names_in(settled) == unknown, text
        assert (way, missing) in ((self.right, 0), (self.left, len(unknown))), text

        opposed = [name for name in between if self.known.get(name) == -SIGNS[way]]
        assert bool(total) == bool(opposed), text
        if total:
            assert (int(total), names_in(among)) == (len(on_left), between), text
            assert (names_in(others), their_way) == (opposed, self.sheet.direction(-SIGNS[way])), text

        for name in unknown:
            self.learn(name, SIGNS[way])
        self.kinds_of_step |= {f"count {way} {bool(total)}", f"{min(len(on_left), 2)} on the left"}


def check(handouts):
    sheet, sections, reader = handouts.sheet, handouts.key_sections(), Reader(handouts.sheet)
    traces = sections["Follow each observation back to the start"]
    steps = zip(handouts.items, handouts.observations, traces, strict=True)
    for index, (item, observation, trace) in enumerate(steps, 1):
        assert trace.startswith(f"{index}. {item} "), trace
        reader.follow_trace(observation, trace.removeprefix(f"{index}. {item} "))

    if "Then count" in sections:
        method, *counts = sections["Then count"]
        assert {word for word in re.findall(r"\w+", method) if word in SIGNS} == {reader.left}
        for count in counts:
            reader.follow_count(handouts.observations, count)

    assert reader.known == dict(zip(sheet.names, handouts.signs, strict=True))
    return reader.kinds_of_step


# The samples have to reach every kind of step: 5 traces, 8 conclusions and 3 sizes of count.
kinds = set().union(*map(check, samples(["directions"], seeds=40)))
assert len(kinds) == 16, sorted(kinds)
