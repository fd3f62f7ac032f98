#!/usr/bin/env python3
"""Solves the built program's printed puzzles the laborious way, and compares each with its key."""
import itertools
import re
from fractions import Fraction

from sheets import NUMBER, decimal, samples


def solve_fates(sheet, question):
    places, meetings, falls = sheet.play(sheet.signs, sheet.length)
    starts = dict(zip(sheet.names, sheet.marks))
    if found := re.fullmatch(r"Who falls off (first|last), and when\?", question):
        time = (min if found[1] == "first" else max)(time for time, _ in falls.values())
        [name] = [name for name in falls if falls[name][0] == time]  # A tie fails here.
        return f"{name}, after {time} s."
    if found := re.fullmatch(r"Which end does (\w+) fall from, and when\?", question):
        time, side = falls[found[1]]
        return f"The {side} end, after {time} s."
    if found := re.fullmatch(r"How many times does (\w+) turn back\?", question):
        return f"{sum(found[1] in meeting for meeting in meetings)}."
    if re.fullmatch(rf"How many meetings are there in (all|the first {sheet.length} s)\?", question):
        return f"{len(meetings)}."
    if found := re.fullmatch(rf"Where is (\w+) after {NUMBER} s\?", question):
        places, _, falls = sheet.play(sheet.signs, Fraction(found[2]))
        return f"Off the {falls[found[1]][1]} end." if found[1] in falls else f"At {decimal(places[found[1]])} cm."
    if found := re.fullmatch(r"Who is on (\w+)'s starting mark after (\d+) s\?", question):
        places = sheet.play(sheet.signs, int(found[2]))[0]
        [name] = [name for name in places if places[name] == starts[found[1]]]
        return f"{name}."
    every = int(re.fullmatch(r"A beetle looks in every (\d+) s\. "
                             r"When does it first find every ant back on its own mark\?", question)[1])
    times = itertools.count(every, every)
    return f"After {next(time for time in times if sheet.play(sheet.signs, time)[0] == starts)} s."


def fits(sheet, signs, observation):
    time, name, other, place = observation.time, observation.name, observation.other, observation.place
    places, meetings, falls = sheet.play(signs, time)
    if other:
        return (time, name, other, place) in meetings or (time, other, name, place) in meetings
    if observation.end:
        return falls.get(name) == (time, observation.end)
    return places[name] == place and name not in falls


def check(handouts):
    sheet, key, items, signs = handouts.sheet, handouts.key, handouts.items, handouts.signs
    ants = len(sheet.names)
    if handouts.is_hidden:
        # Trying every choice in fractions is too slow for many ants, so those get single flips.
        flips = [signs[:i] + [-signs[i]] + signs[i + 1:] for i in range(ants)]
        choices = map(list, itertools.product((-1, 1), repeat=ants)) if ants <= 8 else [signs] + flips
        fitting = [choice for choice in choices
                   if all(fits(sheet, choice, observation) for observation in handouts.observations)]
        assert fitting == [signs]
    else:
        for number, question in enumerate(items, 1):
            assert f" {number}. {question} {solve_fates(sheet, question)} " in key, question

    listed = re.findall(rf"{NUMBER} s: (\w+) and (\w+) at {NUMBER} cm", key)
    assert [(Fraction(t), a, b, Fraction(x)) for t, a, b, x in listed] == sheet.play(signs, sheet.length)[1]
    assert key.endswith(" No two ants ever meet.") == (not listed)


for handouts in samples():
    check(handouts)
