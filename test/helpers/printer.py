"""Reads a PDF as a printer would, and says what ends up on each sheet of paper.

Lengths are in millimeters from the sheet's top left. It refuses whatever it doesn't understand, so
that nothing can move, turn or hide a line without its knowing.
"""
import math
import re
from dataclasses import dataclass, replace

from .geometry import box_around, depth

MM_PER_POINT = 25.4 / 72
RESOURCES = r"/Resources << /Font << /F \d+ 0 R >> /XObject << (?P<stamps>(?:/S\d+ \d+ 0 R )*)>> >>"
PAGE = (
    r"<< /Type /Page /Parent \d+ 0 R /MediaBox \[0 0 (?P<width>\S+) (?P<height>\S+)\] "
    + RESOURCES
    + r" /Contents (?P<contents>\d+) 0 R >>"
)
FORM = r"<< /Type /XObject /Subtype /Form /BBox \[(?P<box>.*?)\] " + RESOURCES + r" /Length \d+ >>"


@dataclass(frozen=True)
class Pen:
    matrix: tuple
    color: tuple = (0, 0, 0)
    text_color: tuple = (0, 0, 0)
    width: float = 1
    is_dashed: bool = False
    is_round: bool = False
    clip: tuple = None  # left, top, right and bottom


@dataclass
class Line:
    points: list
    color: tuple
    width: float
    is_dashed: bool
    clip: tuple


@dataclass
class Spot:
    at: tuple
    color: tuple
    width: float
    clip: tuple
    lines_below: int  # how many of the sheet's lines were drawn before it


@dataclass
class Label:
    text: str
    at: tuple  # the left end of its baseline
    size: float
    color: tuple
    clip: tuple

    def box(self, count=None):
        """Returns a box that's sure to hold the first `count` characters, if all are Helvetica's widest."""
        x, y = self.at
        return (x, y - 0.8 * self.size, x + 1.015 * self.size * len(self.text[:count]), y + 0.25 * self.size)


@dataclass
class Sheet:
    size: tuple
    lines: list
    spots: list
    labels: list


def read_sheets(path):
    with open(path, encoding="ascii", newline="") as file:
        pdf = file.read()

    objects = read_objects(pdf)
    catalog, _ = objects[int(re.search(r"trailer\n.*/Root (\d+) 0 R", pdf)[1])]
    assert "/PrintScaling /None" in catalog, "a viewer would shrink the pages to fit"
    tree, _ = objects[int(re.search(r"/Pages (\d+) 0 R", catalog)[1])]
    count, kids = re.fullmatch(r"<< /Type /Pages /Count (\d+) /Kids \[([^]]*)\] >>", tree).groups()
    sheets = [read_sheet(objects, int(number)) for number in re.findall(r"(\d+) 0 R", kids)]
    assert len(sheets) == int(count)
    return sheets


def read_objects(pdf):
    """Follows the cross-reference table, and returns each object's dictionary and stream."""
    table = pdf[int(pdf.split()[-2]):].split("\n")
    objects = {}
    for number in range(1, int(table[1].split()[1])):
        start = int(table[2 + number][:10])
        heading = f"{number} 0 obj\n"
        assert pdf.startswith(heading, start)
        body = pdf[start + len(heading):pdf.index("\nendobj\n", start)]
        head, _, rest = body.partition("\nstream\n")
        stream = rest.removesuffix("\nendstream")
        assert not rest or f"/Length {len(stream)} " in head
        objects[number] = (head, stream)
    return objects


def read_sheet(objects, number):
    page = re.fullmatch(PAGE, objects[number][0])
    width, height = (float(page[side]) * MM_PER_POINT for side in ("width", "height"))
    sheet = Sheet((width, height), [], [], [])
    pen = Pen(matrix=(MM_PER_POINT, 0, 0, -MM_PER_POINT, 0, height))
    draw(sheet, objects, page["stamps"], objects[int(page["contents"])][1], pen)
    return sheet


def draw(sheet, objects, stamps, stream, pen):
    saved, values, paths = [], [], []
    for word in re.findall(r"\((?:\\.|[^\\()])*\)|\[.*?\]|\S+", stream):
        if not word[0].isalpha():
            values.append(word if word[0] in "/([" else float(word))
            continue
        if word == "q":
            saved.append(pen)
        elif word == "Q":
            pen = saved.pop()
        elif word == "cm":
            pen = replace(pen, matrix=combine(pen.matrix, values))
        elif word == "RG":
            pen = replace(pen, color=tuple(values))
        elif word == "rg":
            pen = replace(pen, text_color=tuple(values))
        elif word == "w":
            pen = replace(pen, width=values[0])
        elif word == "d":
            assert values[0] in ("[]", "[2 2]")
            pen = replace(pen, is_dashed=values[0] != "[]")
        elif word == "J":
            pen = replace(pen, is_round=values[0] == 1)
        elif word == "m":
            paths.append([place(pen.matrix, *values)])
        elif word == "l":
            paths[-1].append(place(pen.matrix, *values))
        elif word == "re":
            x, y, width, height = values
            corners = [(x, y), (x + width, y), (x + width, y + height), (x, y + height), (x, y)]
            paths.append([place(pen.matrix, *corner) for corner in corners])
        elif word == "W":
            assert pen.clip is None and len(paths) == 1
            pen = replace(pen, clip=box_around(paths[0]))
        elif word == "n":
            paths = []
        elif word == "S":
            for path in paths:
                stroke(sheet, path, pen)
            paths = []
        elif word == "Tf":
            font_size = values[1]
        elif word == "Tm":
            a, b, c, d, *baseline = combine(pen.matrix, values)
            assert a > 0 and d < 0 and b == c == 0, "a label is turned or mirrored"
        elif word == "Tj":
            text = re.sub(r"\\(.)", r"\1", values[0][1:-1])
            sheet.labels.append(Label(text, tuple(baseline), font_size * a, pen.text_color, pen.clip))
        elif word == "Do":
            draw_stamp(sheet, objects, int(re.search(values[0] + r" (\d+) 0 R", stamps)[1]), pen)
        else:
            assert word in ("j", "BT", "ET"), word
        values = []
    assert not saved and not paths


def stroke(sheet, path, pen):
    """A path that stays at one point is a solid circle, if the pen is round (ISO 32000, 8.5.3.2)."""
    assert len(path) > 1, "a lone move draws nothing"
    width = pen.width * math.hypot(*pen.matrix[:2])
    if len(set(path)) > 1:
        sheet.lines.append(Line(path, pen.color, width, pen.is_dashed, pen.clip))
    else:
        assert pen.is_round and not pen.is_dashed
        sheet.spots.append(Spot(path[0], pen.color, width, pen.clip, len(sheet.lines)))


def draw_stamp(sheet, objects, number, pen):
    head, stream = objects[number]
    form = re.fullmatch(FORM, head)
    x0, y0, x1, y1 = map(float, form["box"].split())
    left, top, right, bottom = box_around([place(pen.matrix, x0, y0), place(pen.matrix, x1, y1)])
    first_line, first_spot = len(sheet.lines), len(sheet.spots)
    draw(sheet, objects, form["stamps"], stream, pen)
    for line in sheet.lines[first_line:]:
        assert all(left < x < right and top < y < bottom for x, y in line.points), "it's cut off"
    for spot in sheet.spots[first_spot:]:
        assert depth(spot.at, (left, top, right, bottom)) >= spot.width / 2, "it's cut off"


def place(matrix, x, y):
    a, b, c, d, e, f = matrix
    return (a * x + c * y + e, b * x + d * y + f)


def combine(outer, inner):
    a, b, c, d, e, f = inner
    linear = (*outer[:4], 0, 0)
    return (*place(linear, a, b), *place(linear, c, d), *place(outer, e, f))
