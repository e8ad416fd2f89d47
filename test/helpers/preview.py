"""Reads the preview. src/preview.tests ties it to the layout. Lengths are in micrometers on the quilt."""
from dataclasses import dataclass
from xml.etree import ElementTree

from .geometry import box_around, in_micrometers


@dataclass
class Mark:
    """A line, or if it has a radius, a dot's spot."""
    color: tuple
    points: tuple
    radius: float = None


@dataclass
class Preview:
    view: tuple  # the box that the picture shows
    marks: list  # in the order that they're drawn
    copies: list  # the marks of each motif on the quilt

    def lines(self):
        return [(mark.color, mark.points) for mark in self.marks if mark.radius is None]

    def spots(self):
        return [mark for mark in self.marks if mark.radius is not None]


def read_preview(path):
    picture = ElementTree.parse(path).getroot()
    left, top, width, height = map(float, picture.get("viewBox").split())
    view = box_around(in_micrometers([(left, top), (left + width, top + height)]))
    groups = {"#" + group.get("id"): group for group in picture.find("{*}defs")}
    marks, copies = [], {}
    for item in picture.find("{*}g"):
        if name := item.get("href"):
            at = (float(item.get("x")), float(item.get("y")))
            placed = [read_mark(shape, at) for shape in groups[name]]
            marks += placed

            # A copy of figure 7 is "#f7" for its lines and later "#d7" for its dots, at the same point.
            copies.setdefault((name[2:], at), []).extend(placed)
        else:
            marks.append(read_mark(item, (0, 0)))
    return Preview(view, marks, list(copies.values()))


def read_mark(shape, at):
    if shape.tag.endswith("circle"):
        x, y, radius = (float(shape.get(name)) for name in ("cx", "cy", "r"))
        return Mark(read_color(shape.get("fill")), in_micrometers([(x, y)], at), 1000 * radius)

    points = [map(float, pair.split(",")) for pair in shape.get("points").split()]
    return Mark(read_color(shape.get("stroke")), in_micrometers(points, at))


def read_color(text):
    return tuple(byte / 255 for byte in bytes.fromhex(text[1:]))
