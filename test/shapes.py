"""Reads an SVG sheet as the shapes that end up on the page. A point is a complex number, x + yj."""
import cmath
import math
import re
from xml.etree import ElementTree


def numbers(text):
    return [float(number) for number in re.findall(r"-?[\d.]+", text)]


class Shape:
    """An element, with the colors that it inherits and the transforms of the groups around it."""

    def __init__(self, element, parent=None):
        self.tag, self.text = element.tag.split("}")[1], (element.text or "").strip()
        self.attributes = element.attrib
        self.fill = element.get("fill", parent and parent.fill)
        self.stroke = element.get("stroke", parent and parent.stroke)
        self.origin, self.unit = (parent.origin, parent.unit) if parent else (0j, 1)
        for name, arguments in re.findall(r"(\w+)\((.*?)\)", element.get("transform", "")):
            if name == "translate":
                self.origin = self.point(*numbers(arguments))
            elif name == "rotate":
                self.unit *= cmath.rect(1, math.radians(float(arguments)))
            else:
                assert name == "scale"
                self.unit *= float(arguments)
        self.children = [Shape(child, self) for child in element]

    def __getitem__(self, name):
        return float(self.attributes.get(name, 0))

    def point(self, x, y):
        return self.origin + self.unit * complex(x, y)

    def center(self):
        """For a text, this is at its anchor, and halfway up a capital."""
        if self.tag == "text":
            return self.point(self["x"], self["y"] - 0.35 * self["font-size"])
        return self.point(self["cx"], self["cy"])

    def corners(self, width, above, below):
        """Returns a text's box, clockwise from its top left. The caller estimates its width, and how far it
        reaches above and below its baseline, all in multiples of the font's size."""
        width, above, below = (self["font-size"] * length for length in (width, above, below))
        left = self["x"] - width * {"start": 0, "middle": 0.5, "end": 1}[self.attributes["text-anchor"]]
        right, top, bottom = left + width, self["y"] - above, self["y"] + below
        return [self.point(x, y) for x, y in ((left, top), (right, top), (right, bottom), (left, bottom))]

    def all(self, tag):
        """Returns the shapes of one kind in this one, in the order that they're drawn."""
        own = [self] if self.tag == tag else []
        return own + [shape for child in self.children for shape in child.all(tag)]


def read(svg):
    return Shape(ElementTree.fromstring(svg))


def blocks_with(page, tag):
    return [block for block in page.children if block.all(tag)]


def lineups(page):
    """Only an ant's body is drawn with ellipses."""
    return blocks_with(page, "ellipse")


def charts(page):
    """Only a path against time is drawn with polylines."""
    return blocks_with(page, "polyline")


def pictures(page):
    return lineups(page) + charts(page)


def colors(lineup, names):
    """Returns each ant's color, by the tag that has its name."""
    tags = {text.text.split()[0]: text for text in lineup.all("text")}
    return [tags[name].fill for name in names]
