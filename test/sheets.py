"""Makes puzzles with the built program, and reads them as a solver would. The scripts share this.

A sheet knows only what is printed on it. It jumps from collision to collision in exact fractions, so
it relies neither on the trick nor on the program's half-second ticks.
"""
import itertools
import os
import random
import re
import subprocess
from fractions import Fraction
from pathlib import Path

NUMBER = r"(\d+(?:\.5)?)"
SIGNS = {"left": -1, "right": 1, "counterclockwise": -1, "clockwise": 1}


class Sheet:
    def __init__(self, text):
        self.text = one_line(text)
        track, length = re.search(r"on a (twig|hoop) that is (\d+) cm", self.text).groups()
        self.is_hoop, self.length = track == "hoop", int(length)
        rows = re.findall(r"^    (\w+) +at +(\d+) cm(?:, facing (\w+))?$", text, re.M)
        self.names = [name for name, _, _ in rows]
        self.marks = [int(mark) for _, mark, _ in rows]
        self.signs = [SIGNS.get(facing) for _, _, facing in rows]

    def wrapped(self, place):
        return place % self.length if self.is_hoop else place

    def direction(self, sign):
        return (("left", "right"), ("counterclockwise", "clockwise"))[self.is_hoop][sign > 0]

    def play(self, signs, until):
        """Returns each ant's place at that time, the meetings, and the falls as (time, side)."""
        places, signs, count = [Fraction(mark) for mark in self.marks], list(signs), len(signs)
        now, meetings, falls = Fraction(0), [], {}
        pairs = [(i, (i + 1) % count) for i in range(count if self.is_hoop else count - 1)]

        def gap(i, j):
            return places[j] - places[i] + (self.length if j == 0 else 0)

        while now < until:
            closing = [(i, j) for i, j in pairs if (signs[i], signs[j]) == (1, -1)]
            step = min([until - now] + [gap(i, j) / 2 for i, j in closing])
            for i, name in enumerate(self.names):
                to_end = places[i] if signs[i] < 0 else self.length - places[i]
                if not self.is_hoop and 0 < to_end <= step:
                    falls[name] = (now + to_end, "left" if signs[i] < 0 else "right")
                places[i] += signs[i] * step
            now += step
            for i, j in closing:
                if gap(i, j) == 0:
                    signs[i], signs[j] = -1, 1
                    meetings.append((now, self.names[i], self.names[j], self.wrapped(places[i])))
        return dict(zip(self.names, map(self.wrapped, places))), meetings, falls


class Observation:
    """One printed observation. `other` is the ant that it meets, and `end` is where it falls."""

    def __init__(self, sheet, text):
        form = rf"After {NUMBER} s, (\w+) (?:(?:is|meets (\w+)) at {NUMBER} cm|falls off the (\w+) end)\."
        time, self.name, self.other, place, self.end = re.fullmatch(form, text).groups()
        self.time = Fraction(time)
        self.place = Fraction(place) if place else {"left": 0, "right": sheet.length}[self.end]


def decimal(number):
    return str(float(number)).removesuffix(".0")


def one_line(text):
    return " ".join(text.split())


class Handouts:
    """The four files of one puzzle. `signs` has the true directions, from the key if they're hidden."""

    def __init__(self, options, folder, svg_ending, is_hidden, track, ants, length):
        """Runs the program, which has to make a puzzle with this track, number of ants and length."""
        self.options, self.is_hidden = options, is_hidden
        subprocess.run([os.environ["PROGRAM"], *options.split(), "--out", folder], check=True,
                       stdout=subprocess.DEVNULL)
        self.puzzle_text, self.key_text, self.puzzle_svg, self.key_svg = (
            Path(folder, name).read_text()
            for name in ("puzzle.txt", "key.txt", f"puzzle{svg_ending}", f"key{svg_ending}"))

        self.sheet, self.key = Sheet(self.puzzle_text), one_line(self.key_text)
        self.items = [one_line(item) for item in re.findall(r"^\d+\. +(.*\n(?:    .*\n)*)", self.puzzle_text, re.M)]
        assert self.items and len(self.sheet.names) == ants
        assert (self.sheet.is_hoop, self.sheet.length) == (track == "hoop", length)

        self.signs, self.observations = self.sheet.signs, []
        if self.is_hidden:
            assert self.sheet.signs == [None] * ants
            self.signs = [SIGNS[facing] for facing in re.findall(r" cm, facing (\w+)", self.key)]
            self.observations = [Observation(self.sheet, item) for item in self.items]

    def key_sections(self):
        """Returns the paragraphs under each of the key's headings. An item's remark is part of it."""
        sections, paragraphs = {}, []
        for paragraph in map(one_line, self.key_text.split("\n\n")):
            if paragraph.isupper():
                paragraphs = sections[paragraph.capitalize()] = []
            else:
                paragraphs.append(paragraph)
        return sections


class Seeded(Handouts):
    """The files of a puzzle that's made from options."""

    def __init__(self, ask, track, ants, length, seed):
        options = f"--ask {ask} --on {track} --ants {ants} --length {length} --seed {seed}"
        print(options, flush=True)
        super().__init__(options, "made", ".svg", ask == "directions", track, ants, length)
        self.number, self.is_chosen, self.first_line = "", False, None


class Lesson(Handouts):
    """The files of a lesson that has one puzzle, with ants that are written like "7L 2R"."""

    def __init__(self, track, length, ants, questions=()):
        lines = [f"{track} {length}: {ants}", *questions]
        print(lines, flush=True)
        Path("week.txt").write_text("\n".join(lines))
        written = sorted((int(ant[:-1]), {"L": -1, "R": 1}[ant[-1]]) for ant in ants.split())
        super().__init__("--lesson week.txt", "lesson", "-1.svg", "directions" in questions, track, len(written), length)
        self.number, self.is_chosen = "Puzzle 1 of 1: ", bool(questions)
        self.first_line = f"{track} {length}: " + " ".join(f"{mark}{'LR'[sign > 0]}" for mark, sign in written)
        assert list(zip(self.sheet.marks, self.signs)) == written


def by_turns(marks):
    return " ".join(f"{mark}{'RL'[index % 2]}" for index, mark in enumerate(marks))


def own_ants():
    """Yields ants that tie, never meet, face one way or are crowded, and then others at random."""
    for track in ("twig", "hoop"):
        for ants in ("3R 7L", "3L 7R", "1R 2R 9R", "9L 1L", "1L 2L 8R 9R", "3R 5R 7L"):
            yield track, 10, ants
    yield "hoop", 12, "0L 4L 8L"
    yield "twig", 100, "20R 21L 22R 60L 99R"
    yield "hoop", 200, "0L 1R 199R 90L"
    yield "twig", 1000, by_turns(range(974, 1000))
    yield "hoop", 1000, by_turns([*range(20), *range(994, 1000)])
    chance = random.Random(1)
    for track in ("twig", "hoop") * 10:
        length = chance.randint(7, 30)
        marks = chance.sample(range(track == "twig", length), chance.randint(2, 6))
        yield track, length, " ".join(f"{mark}{chance.choice('LR')}" for mark in marks)


def samples(asks=("fates", "directions"), seeds=6):
    """Yields puzzles of each kind, from the smallest to the most crowded and the longest."""
    for ask, track in itertools.product(asks, ("twig", "hoop")):
        for ants, length in ((2, 3), (3, 4), (4, 9), (5, 24), (7, 60), (8, 9)):
            for seed in range(seeds):
                yield Seeded(ask, track, ants, length, seed)
        most_ants = 26 if ask == "fates" else 16
        yield Seeded(ask, track, most_ants, most_ants + 1, 1)
        yield Seeded(ask, track, most_ants, 1000, 1)
    for track, length, ants in own_ants():
        if "directions" in asks and len(ants.split()) <= 16:
            yield Lesson(track, length, ants, ["directions"])
        if "fates" in asks:
            yield Lesson(track, length, ants)
            for name in ("Ada", "Bo"):
                questions = [f"turns {name}", f"fall {name}"] if track == "twig" else ["home"]
                times = [0.5, 3, 7, length // 2 + 0.5, length - 1, length, 2 * length + 4]
                yield Lesson(track, length, ants, ["meetings", *questions, *(f"where {name} {t}" for t in times)])
    if "fates" in asks:
        yield Lesson("hoop", 997, "0L 5R 700L", ["where Bo 999999.5", "where Cleo 1000000"])
