#!/usr/bin/env python3
"""Checks that a puzzle says what a solver needs and no more, and that each SVG has its text's words."""
import itertools
import re

import shapes
from sheets import one_line, samples

LINEUP_ROW = r"(?m)^    \w+ +at +\d+ cm.*$"


def check_puzzle(handouts):
    """solve.py reads each item to its end, so nothing can hide in those."""
    sheet = handouts.sheet
    walking = ("They all set off at the same moment, and walk at 1 cm a second. "
               "Whenever two ants meet, both turn back at once.")
    if sheet.is_hoop:
        title, rules = "Hoop", f"hoop that is {sheet.length} cm around, marked clockwise from 0. {walking}"
    else:
        title, rules = "Twig", (f"twig that is {sheet.length} cm long, marked from its left end. {walking} "
                                "An ant that reaches an end falls off.")

    rows = [f"{name} at {mark} cm" + ("" if handouts.is_hidden else f", facing {sheet.direction(sign)}")
            for name, mark, sign in zip(sheet.names, sheet.marks, sheet.signs)]
    items = [f"{index}. {item}" for index, item in enumerate(handouts.items, 1)]
    if handouts.is_hidden:
        task = ["Nobody saw which way the ants were facing, but a beetle took these notes later.",
                "OBSERVATIONS", *items,
                "QUESTION", "Which way was each ant facing at the start? There is only one answer."]
    else:
        task = ["QUESTIONS", *items]

    # A lesson's first line has the directions, so a puzzle that hides them mustn't show it.
    recipe = f"(ants {handouts.options})"
    in_full = f"{recipe} ({handouts.first_line})" if handouts.first_line else recipe
    assert sheet.text == " ".join([f"{handouts.number}Ants on a {title}", recipe if handouts.is_hidden else in_full,
                                   f"{len(rows)} ants stand on a {rules}", *rows, *task]), sheet.text
    assert one_line(handouts.key_text).startswith(
        f"{handouts.number}Ants on a {title}: the key {in_full} ")
    assert not shapes.read(handouts.puzzle_svg).all("polyline")


def check_drawn_words(text, svg):
    """lineups.py and paths.py read the words in the pictures."""
    page = shapes.read(svg)
    pictures = shapes.pictures(page)
    title, recipe, *labels = [label for block in page.children if block not in pictures
                              for label in block.all("text")]
    rows = list(itertools.takewhile(lambda label: label["font-size"] == recipe["font-size"], labels))
    first_line = f" ({' '.join(row.text for row in rows)})" if rows else ""
    body = " ".join(label.text.upper() if label["font-size"] == 18 else label.text for label in labels[len(rows):])
    assert f"{title.text} ({recipe.text}){first_line} {body}" == one_line(re.sub(LINEUP_ROW, "", text))

    # Nothing is written off the page or on top of something else, and the blocks run down the page.
    starts = [label.center() for label in labels]
    assert len(set(starts)) == len(starts)
    bottom = 0
    for block in page.children:
        centers = [label.center() for label in block.all("text")]
        if centers:
            assert all(0 < center.real < page["width"] and bottom < center.imag for center in centers)
            bottom = max(center.imag for center in centers) + 10
    assert bottom < page["height"]


for handouts in samples():
    check_puzzle(handouts)
    check_drawn_words(handouts.puzzle_text, handouts.puzzle_svg)
    check_drawn_words(handouts.key_text, handouts.key_svg)
