#!/usr/bin/env python3
"""Checks that every name in a picture can be read: it's large enough, on the page and clear of other text.

A text's box is estimated from the widths of Helvetica's bold letters.
"""
import itertools
import random

import shapes
from sheets import Lesson, by_turns, samples

WIDTHS = {" ": 0.28, "i": 0.28, "l": 0.28, "t": 0.34, "r": 0.39, "m": 0.89, "I": 0.28, "M": 0.84, "W": 0.95}


def corners(text):
    width = sum(WIDTHS.get(letter, 0.78 if letter.isupper() else 0.56 if letter.isdigit() else 0.61)
                for letter in text.text)
    return text.corners(width, above=0.8, below=0.2)


def are_apart(first, second):
    """Two boxes are apart if all of one is beyond some side of the other."""
    return any(all(((point - box[side - 1]) / (box[side] - box[side - 1])).imag <= 0 for point in other)
               for box, other in ((first, second), (second, first)) for side in range(4))


def check_page(page, names, count):
    boxes = {text: corners(text) for text in page.all("text")}
    pictures = shapes.pictures(page)
    words = {*names, *(name[0] for name in names)}
    tags = [text for picture in pictures for text in picture.all("text") if text.text.split()[0] in words]
    assert len(tags) == count * len(names)
    for tag in tags:
        assert tag["font-size"] * abs(tag.unit) > 10.9, tag.text
        assert all(0 < point.real < page["width"] and 0 < point.imag < page["height"] for point in boxes[tag])
        for other, box in boxes.items():
            is_far = abs(box[0] - boxes[tag][0]) > 100 + abs(box[2] - box[0])
            assert other is tag or is_far or are_apart(boxes[tag], box), (tag.text, other.text)

    # No badge covers another, and they don't push the charts down the page.
    badges = [disc.center() for disc in page.all("circle") if disc["r"] == 8.5]
    assert all(abs(one - other) > 17 for one, other in itertools.combinations(badges, 2))
    assert len({badge.imag for badge in badges}) <= 4


def crowds():
    """Yields a huddle of each size, and bunches that are around as tight as ants can be drawn in place."""
    chance = random.Random(1)
    for track, count in itertools.product(("twig", "hoop"), range(2, 27)):
        for gaps in ([1], [1, 1, 1, 30], [18, 19], [19, 20]):
            marks = list(itertools.accumulate(chance.choices(gaps, k=count)))
            room = 999 - marks[-1]
            first = chance.choice([0, room, chance.randint(0, room)]) if track == "twig" else chance.randrange(1000)
            yield Lesson(track, 1000, by_turns((first + mark) % 1000 for mark in marks))


for handouts in itertools.chain(samples(seeds=1), crowds()):
    check_page(shapes.read(handouts.puzzle_svg), handouts.sheet.names, 1)
    check_page(shapes.read(handouts.key_svg), handouts.sheet.names, 2 + handouts.is_hidden)
