"""Reads an SVG sheet as the shapes that end up on the page. A point is a complex number, x + yj."""
import cmath
import math
import re
from xml.etree import ElementTree


def numbers(text):
    return [float(number) for number in re.findall(r"-?[\d.]+", text)]


class Shape:
    """An element, with the colors that it inherits and the transforms of the groups around it."""

    def __init__(self, element, parent=None):
        self.tag, self.text = element.tag.split("}")[1], (element.text or "").strip()
        self.attributes = element.attrib
        self.fill = element.get("fill", parent and parent.fill)
        self.stroke = element.get("stroke", parent and parent.stroke)
        self.origin, self.unit = (parent.origin, parent.unit) if parent else (0j, 1)
        for name, arguments in re.findall(r"(\w+)\((.*?)\)", element.get("transform", "")):
            if name == "translate":
                self.origin = self.point(*numbers(arguments))
            elif name == "rotate":
                self.unit *= cmath.rect(1, math.radians(float(arguments)))
            else:
                assert name == "scale"
                self.unit *= float(arguments)
        self.children = [Shape(child, self) for child in element]

    def __getitem__(self, name):
        return float(self.attributes.get(name, 0))

    def point(self, x, y):
        return self.origin + self.unit * complex(x, y)

    def center(self):
        """For a text, this is at its anchor, and halfway up a capital."""
        if self.tag == "text":
            return self.point(self["x"], self["y"] - 0.35 * self["font-size"])
        return self.point(self["cx"], self["cy"])

    def all(self, tag):
        """Returns the shapes of one kind in this one, in the order that they're drawn."""
        own = [self] if self.tag == tag else []
        return own + [shape for child in self.children for shape in child.all(tag)]


def read(svg):
    return Shape(ElementTree.fromstring(svg))


def blocks_with(page, tag):
    return [block for block in page.children if block.all(tag)]


def colors(lineup, names):
    """Returns each ant's color, by the tag that has its name."""
    tags = {text.text.split()[0]: text for text in lineup.all("text")}
    return [tags[name].fill for name in names]
