#!/usr/bin/env python3
"""Tries the key's general explanations on the ants themselves, one sentence at a time.

Each sentence is listed with what it says about them, so a new one needs its meaning written here.
"""
import re
from collections import namedtuple

from sheets import Seeded, samples

# Where an ant starts, and where it and its straight line are later, all measured from one spot.
Ant = namedtuple("Ant", "name sign start place line")


def ants_at(handouts, meetings, time, spot=0):
    """A twig goes on past its ends here, and a hoop is unrolled, so its ants repeat on each lap."""
    sheet, ants = handouts.sheet, []
    for name, mark, sign in zip(sheet.names, sheet.marks, handouts.signs):
        stops = [0, *(when for when, *pair, _ in meetings if name in pair and when < time), time]
        moved = sum(sign * (-1) ** leg * (stops[leg + 1] - stops[leg]) for leg in range(len(stops) - 1))
        for lap in (-1, 0, 1) if sheet.is_hoop else (0,):
            start = mark + lap * sheet.length - spot
            ants.append(Ant(name, sign, start, start + moved, start + sign * time))
    return sorted(ants, key=lambda ant: ant.start)


def trick_facts(handouts, meetings):
    """Paths only bend at meetings, so these moments stand for all the others."""
    sheet = handouts.sheet
    times = {0, sheet.length, *(time for time, *_ in meetings)}
    moments = {time: ants_at(handouts, meetings, time) for time in times}
    return {
        "When two ants turn back, it looks just as if they had walked through each other and swapped names.":
            all({ant.sign for ant in moments[time] if sheet.wrapped(ant.line) == place} == {-1, 1}
                for time, _, _, place in meetings),
        "So ignore the meetings, and follow a straight line from each start: at every moment, there is an ant "
        "on each line.":
            all(sorted(sheet.wrapped(ant.place) for ant in ants) == sorted(sheet.wrapped(ant.line) for ant in ants)
                for ants in moments.values()),
        "To put the names back, remember that no ant ever passes another, so they stay in their starting order.":
            all(ants == sorted(ants, key=lambda ant: ant.place) for ants in moments.values()),
    }


def counting_facts(handouts, meetings, observation):
    left, is_hoop = handouts.sheet.direction(-1), handouts.sheet.is_hoop
    ants = ants_at(handouts, meetings, observation.time, observation.place)
    near = [ant for ant in ants if abs(ant.start) <= observation.time]
    [observed] = [ant for ant in near if ant.name == observation.name]
    on_left = [ant for ant in near if ant.start < observed.start]
    passing_left = [ant for ant in near if ant.line < 0]
    return {
        "Picture the hoop unrolled." if is_hoop else "Picture the twig going on past its ends.":
            observed.place == 0,
        "Leave out any ant that starts too far away to reach an observation in time, since neither it nor its line "
        "gets to the spot.":
            all(ant.start * ant.place > 0 and ant.start * ant.line > 0 for ant in ants if ant not in near),
        f"Of the rest, count the ants on the {left} side of the one that the observation names first.":
            [ant for ant in near if ant.place < 0] == on_left,
        f"They stay on that side, so just as many of the remaining lines pass on the {left} side of the spot, "
        "whoever is on them by then.":
            len(passing_left) == len(on_left),
        f"Those lines belong to the ants that faced {left} and started strictly between the observation's two marks.":
            passing_left == [ant for ant in near if ant.sign < 0 and abs(ant.start) < observation.time],
    }


def assert_true(paragraph, facts):
    for sentence in re.split(r"(?<=\.) ", paragraph):
        assert sentence in facts, f"nothing checks this: {sentence}"
        assert facts[sentence], f"this is false: {sentence}"


def check(handouts):
    sheet, sections = handouts.sheet, handouts.key_sections()
    meetings = sheet.play(handouts.signs, sheet.length)[1]
    assert_true(sections["The trick"][0], trick_facts(handouts, meetings))
    if "Then count" in sections:
        for observation in handouts.observations:
            assert_true(sections["Then count"][0], counting_facts(handouts, meetings, observation))


for handouts in samples():
    check(handouts)

# At observation 2, Dot is within reach, but is on the line of Ada, who isn't and who faced right.
check(Seeded("directions", "twig", 7, 60, 0))
