#!/usr/bin/env python3
"""Tries the key's general explanations on the ants themselves, one sentence at a time.

Each sentence is listed with what it says about them, so a new one needs its meaning written here.
"""
import re
from collections import namedtuple

from sheets import Handouts, samples

# Where an ant starts, and where it and its straight line are later, all measured from one spot.
Ant = namedtuple("Ant", "name sign start place line")


def ants_at(handouts, meetings, time, spot=0):
    """A twig goes on past its ends here, and a hoop is unrolled, so its ants repeat on each lap."""
    sheet, ants = handouts.sheet, []
    for name, mark, sign in zip(sheet.names, sheet.marks, handouts.signs):
        stops = [0, *(when for when, *pair, _ in meetings if name in pair and when < time), time]
        moved = sum(sign * (-1) ** leg * (stops[leg + 1] - stops[leg]) for leg in range(len(stops) - 1))
        for lap in (-1, 0, 1) if sheet.is_hoop else (0,):
            start = mark + lap * sheet.length - spot
            ants.append(Ant(name, sign, start, start + moved, start + sign * time))
    return sorted(ants, key=lambda ant: ant.start)


def trick_facts(handouts, meetings):
    """Paths only bend at meetings, so these moments stand for all the others."""
    sheet = handouts.sheet
    times = {0, sheet.length, *(time for time, *_ in meetings)}
    moments = {time: ants_at(handouts, meetings, time) for time in times}
    return {
        "When two ants turn back, it looks just as if they had walked through each other and swapped names.":
            all({ant.sign for ant in moments[time] if sheet.wrapped(ant.line) == place} == {-1, 1}
                for time, _, _, place in meetings),
        "So ignore the meetings, and follow a straight line from each start: at every moment, there is an ant "
        "on each line.":
            all(sorted(sheet.wrapped(ant.place) for ant in ants) == sorted(sheet.wrapped(ant.line) for ant in ants)
                for ants in moments.values()),
        "To put the names back, remember that no ant ever passes another, so they stay in their starting order.":
            all(ants == sorted(ants, key=lambda ant: ant.place) for ants in moments.values()),
    }


def counting_facts(handouts, meetings, observation):
    left = handouts.sheet.direction(-1)
    ants = ants_at(handouts, meetings, observation.time, observation.place)
    near = [ant for ant in ants if abs(ant.start) <= observation.time]
    [observed] = [ant for ant in near if ant.name == observation.name]
    on_left = [ant for ant in near if ant.start < observed.start]
    counted = [ant for ant in near if ant.sign < 0 and abs(ant.start) < observation.time]
    return {
        "Take the ants that start close enough to reach an observation in time.":
            observed.place == 0,
        f"Some of them are on the {left} side of the ant that it names first, and they stay there.":
            [ant for ant in near if ant.place < 0] == on_left,
        f"Each of those needs a line that passes on the {left} side of the spot, and such a line belongs to "
        f"an ant that faced {left} and started strictly between the observation's two marks.":
            all(any(ant.place == owner.line for owner in counted) for ant in on_left),
        "So the two numbers are equal.":
            len(counted) == len(on_left),
    }


def assert_true(paragraph, facts):
    for sentence in re.split(r"(?<=\.) ", paragraph):
        assert sentence in facts, f"nothing checks this: {sentence}"
        assert facts[sentence], f"this is false: {sentence}"


def check(handouts):
    sheet, sections = handouts.sheet, handouts.key_sections()
    meetings = sheet.play(handouts.signs, sheet.length)[1]
    assert_true(sections["The trick"][0], trick_facts(handouts, meetings))
    if "Then count" in sections:
        for observation in handouts.observations:
            assert_true(sections["Then count"][0], counting_facts(handouts, meetings, observation))


for handouts in samples():
    check(handouts)

# At observation 2, Dot is within reach, but is on the line of Ada, who isn't and who faced right.
check(Handouts("directions", "twig", 7, 60, 0))
