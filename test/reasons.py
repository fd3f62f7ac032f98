#!/usr/bin/env python3
"""Checks every name, number and direction in the reasons that a key gives for the ants' fates.

The key argues by the straight lines. This gets the same facts from the collisions.
"""
import itertools
import re
from fractions import Fraction

from sheets import NUMBER, SIGNS, decimal, samples


def assert_states(sheet, text, expected):
    """Compares the facts that a text states, in their order, and ignores the words around them."""
    words = [*sheet.names, "left", "right", "clockwise", "counterclockwise", "shortest", "longest", "One"]
    stated = re.findall(rf"\d+(?:\.5)?|[×+=-]|\b(?:{'|'.join(words)})(?=most|\b)", re.sub(r",(?=\d)", "", text))
    facts = [fact if isinstance(fact, str) else decimal(fact) for fact in expected]
    assert stated == facts, (text, facts)


class Twig:
    def __init__(self, sheet):
        self.sheet = sheet
        _, self.meetings, self.falls = sheet.play(sheet.signs, sheet.length)

    def leaving(self, end):
        return sorted((time, name) for name, (time, side) in self.falls.items() if side == end)

    def line_start(self, time, place, sign):
        """Follows a stretch of a path back to the ant that set off along the same line."""
        mark = place - sign * time
        assert (mark, sign) in zip(self.sheet.marks, self.sheet.signs)
        return mark

    def last_line(self, name):
        time, end = self.falls[name]
        return self.line_start(time, 0 if end == "left" else self.sheet.length, SIGNS[end])

    def overview(self):
        if len(set(self.sheet.signs)) == 1:
            end = self.sheet.direction(self.sheet.signs[0])
            times, names = zip(*self.leaving(end))
            yield from (end, *times, *names)
            return
        for end in ("left", "right"):
            times, names = zip(*self.leaving(end))
            if len(names) == 1:
                yield from ("One", end, *times, end, *names)
            else:
                yield from (len(names), end, *times, len(names), end, *names)

    def reason(self, question):
        if found := re.match(r"Who falls off (first|last)", question):
            choose, adjective = (min, "shortest") if found[1] == "first" else (max, "longest")
            name = choose(self.falls, key=self.falls.get)
            return [adjective, self.last_line(name), *self.falls[name], name]
        if found := re.match(r"Which end does (\w+)", question):
            name, (time, end) = found[1], self.falls[found[1]]
            rank = self.leaving(end).index((time, name)) + 1
            return [name, rank, end, rank, end, self.last_line(name), time]
        if found := re.match(r"How many times does (\w+)", question):
            return self.turns_reason(found[1])

        if not self.meetings:
            return [self.sheet.direction(sign) for sign in sorted(set(self.sheet.signs), reverse=True)]
        lines = [self.line_start(time, place, 1) for time, _, _, place in self.meetings]
        counts = [lines.count(mark) for mark, sign in zip(self.sheet.marks, self.sheet.signs) if sign > 0]
        terms = " + ".join(map(str, counts)).split() + ["="] if len(counts) > 1 else []
        return ["right", "left", *terms, len(self.meetings)]

    def where_reason(self, name, time):
        places, _, falls = self.sheet.play(self.sheet.signs, time)
        if name in falls:
            return [*self.reason(f"Which end does {name}"), time, name]
        left = sorted((place, other) for other, place in places.items() if other not in falls)
        gone = [other for other in self.sheet.names if other in falls and falls[other][1] == "left"]
        carried = ["One" if len(gone) == 1 else len(gone), *gone, "left"] if gone else []
        rank = left.index((places[name], name)) + 1
        return [time, *(place for place, _ in left), *carried, name, rank, "left", places[name]]

    def turns_reason(self, name):
        ant, end = self.sheet.names.index(name), self.falls[name][1]
        back = -SIGNS[end]
        corners = [(0, self.sheet.marks[ant])]
        corners += [(time, place) for time, *pair, place in self.meetings if name in pair]
        if len(corners) == 1:
            return [name, end, self.sheet.direction(back)]
        starts_back = self.sheet.signs[ant] == back
        ridden = sorted(self.line_start(*corner, back) for corner in corners[0 if starts_back else 1::2])
        total = [2, "×", len(ridden), *(["-", 1] if starts_back else []), "=", len(corners) - 1]
        return [end, name, self.sheet.direction(back), *ridden, *total]


class Hoop:
    def __init__(self, sheet):
        self.sheet, self.count = sheet, len(sheet.names)
        self.rights, self.lefts = sheet.signs.count(1), sheet.signs.count(-1)
        self.shift = self.rights - self.lefts
        self.meetings = sheet.play(sheet.signs, sheet.length)[1]
        assert self.owners(1) == [sheet.names[(ant + self.shift) % self.count] for ant in range(self.count)]

    def owners(self, laps):
        """Returns whose starting mark each ant is on after so many laps."""
        places = self.sheet.play(self.sheet.signs, laps * self.sheet.length)[0]
        return [self.sheet.names[self.sheet.marks.index(places[name])] for name in self.sheet.names]

    def moves(self, laps):
        return [laps * abs(self.shift), self.sheet.direction(self.shift)] if self.shift else [0]

    def overview(self):
        if not self.meetings:
            return [self.sheet.direction(self.shift), self.sheet.length]
        return [self.sheet.length, 0, self.rights, "clockwise", self.lefts, "counterclockwise", *self.moves(1)]

    def where_reason(self, name, time):
        sheet, ant = self.sheet, self.sheet.names.index(name)
        laps, rest = divmod(time, sheet.length)
        places = sheet.play(sheet.signs, time)[0]
        if not self.meetings:
            return [name, sheet.marks[ant], *filter(None, (laps, rest)), sheet.direction(self.shift), places[name]]

        owner = sheet.names.index(self.owners(laps)[ant])
        whole = [name, *self.moves(laps), self.count, owner + 1, sheet.marks[owner]]
        if not rest:
            return [laps, *whole]

        # The point beside 0 is a quarter of a centimeter short of it, where no line starts or stops.
        passing = [sign for mark, sign in zip(sheet.marks, sheet.signs)
                   if sheet.wrapped(sign * (Fraction(-1, 4) - mark)) < rest]
        passers = [fact for sign in (1, -1) if sign in passing for fact in (passing.count(sign), sheet.direction(sign))]
        in_order, rank = sorted(places.values()), (owner + sum(passing)) % self.count
        assert in_order[rank] == places[name]
        ranks = [rank + 1] if rank == owner else [owner + 1, rank + 1]
        return [*([laps, rest, laps, *whole] if laps else []),
                rest, *in_order, *passers, "counterclockwise", 0, name, *ranks, places[name]]

    def reason(self, question):
        sheet = self.sheet
        if found := re.match(r"Where is (\w+)", question):
            owner = self.owners(1)[sheet.names.index(found[1])]
            mark = sheet.marks[sheet.names.index(owner)]
            return ["One", found[1], *self.moves(1), owner, mark] if self.meetings else [owner, mark]
        if found := re.match(r"Who is on (\w+)'s starting mark after (\d+) s", question):
            laps = int(found[2]) // sheet.length
            guest = sheet.names[self.owners(laps).index(found[1])]
            return [laps, *self.moves(laps), found[1], self.count, guest] if self.meetings else [laps, guest]
        if question.startswith("A beetle"):
            laps = next(laps for laps in itertools.count(1) if self.owners(laps) == sheet.names)
            return [*([self.count, abs(self.shift)] if self.meetings else []), laps, laps * sheet.length]

        if not self.meetings:
            return [sheet.direction(self.shift)]
        return ["clockwise", "counterclockwise", 2, "×", self.rights, "×", self.lefts, "=", len(self.meetings)]


def check(handouts):
    sheet, sections = handouts.sheet, handouts.key_sections()
    track = Hoop(sheet) if sheet.is_hoop else Twig(sheet)
    _trick, overview = sections["The trick"]
    assert_states(sheet, overview, track.overview())
    for index, (question, entry) in enumerate(zip(handouts.items, sections["Answers"], strict=True), 1):
        _answer, reason = entry.removeprefix(f"{index}. {question} ").split(". ", 1)
        where = handouts.is_chosen and re.match(rf"Where is (\w+) after {NUMBER}", question)
        assert_states(sheet, reason,
                      track.where_reason(where[1], Fraction(where[2])) if where else track.reason(question))


for handouts in samples(["fates"]):
    check(handouts)
