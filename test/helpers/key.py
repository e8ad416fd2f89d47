"""Reads the key to the threads."""
from dataclasses import dataclass

from .geometry import box_around
from .samples import BLACK


@dataclass
class Picture:
    box: tuple  # around its ink
    marks: list  # the color and the points of each line and dot


def are_apart(a, b):
    return a[2] < b[0] or b[2] < a[0] or a[3] < b[1] or b[3] < a[1]


def ink_box(points, width):
    left, top, right, bottom = box_around(points)
    return (left - width / 2, top - width / 2, right + width / 2, bottom + width / 2)


def read_pictures(sheet):
    """Gathers the lines and dots whose boxes touch, and checks that no gray is drawn over black."""
    marks = [((at, 1), line.color, line.points, line.width) for at, line in enumerate(sheet.lines) if line.width < 0.9]
    marks += [((spot.lines_below, 0), spot.color, [spot.at], spot.width) for spot in sheet.spots]
    pictures = []
    for _, color, points, width in sorted(marks, key=lambda mark: mark[0]):
        assert color == BLACK or (len(set(color)) == 1 and 0.65 < color[0] < 0.9)
        whole = Picture(ink_box(points, width), [(color, points)])
        for other in [other for other in pictures if not are_apart(whole.box, other.box)]:
            assert color == BLACK or all(below != BLACK for below, _ in other.marks)
            pictures.remove(other)
            corners = [whole.box[:2], whole.box[2:], other.box[:2], other.box[2:]]
            whole = Picture(box_around(corners), whole.marks + other.marks)
        pictures.append(whole)
    return pictures
