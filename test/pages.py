#!/usr/bin/env python3
"""Reads the built program's PDF as a printer would, and measures the ink on its pages.

With the overlaps trimmed off, the pages have to hold exactly the lines that the estimate counts.
"""
import json
import math
import os
import re
import subprocess

PAPERS = {"a4": (210, 297), "a3": (297, 420), "letter": (215.9, 279.4)}
INKS = {(1, 0, 0): "red", (0, 0, 1): "blue"}
DESIGN = {
    "name": "Rings (and leaves)",
    "threads": {"red": {"color": "#ff0000"}, "blue": {"color": "#0000ff"}},
    "motifs": {
        "leaf": {
            "lines": {"blue": "M0 8 Q15 -8 30 8 Q15 24 0 8"},
            "stretch": {"min": 80, "max": 120},
        },
        "ring": {
            "lines": {"red": "M0 9 a9 9 0 0 1 18 0 a9 9 0 0 1 -18 0"},
            "scale": {"min": 100, "max": 1000},
        },
    },
    "margin": 12.3,
    "borders": [
        {"width": 31, "motif": "leaf", "gap": {"min": 0, "max": 0}, "corner": "ring", "rail": "red"}
    ],
    "center": {"motif": "ring", "share": 50},
    "scatter": {"motifs": ["leaf", "ring"], "spacing": 20},
}


def read_objects(pdf):
    """Follows the cross-reference table, and returns each object's dictionary and stream."""
    table = pdf[int(pdf.split()[-2]):].split("\n")
    objects = {}
    for number in range(1, int(table[1].split()[1])):
        start = int(table[2 + number][:10])
        assert pdf.startswith(f"{number} 0 obj\n", start)
        head, _, rest = pdf[start:pdf.index("\nendobj\n", start)].partition("\nstream\n")
        stream = rest.removesuffix("\nendstream")
        assert not rest or f"/Length {len(stream)} " in head
        objects[number] = (head, stream)
    return objects


def draw(objects, head, stream, state):
    """Yields each segment's color, ends and clipping box, in millimeters up from the bottom left."""
    def place(x, y):
        sx, sy, dx, dy = state["matrix"]
        return (x * sx + dx, y * sy + dy)

    def box(x0, y0, x1, y1):
        (x0, y0), (x1, y1) = place(x0, y0), place(x1, y1)
        return (min(x0, x1), min(y0, y1), max(x0, x1), max(y0, y1))

    saved, values = [], []
    for word in re.sub(r"BT .* ET|\[.*\] 0 d", "", stream).split():
        if not word[0].isalpha():
            values.append(word if word[0] == "/" else float(word))
            continue
        if word == "q":
            saved.append(dict(state))
        elif word == "Q":
            state = saved.pop()
        elif word == "cm":
            sx, sy, _, _ = state["matrix"]
            state["matrix"] = (sx * values[0], sy * values[3], *place(*values[4:]))
        elif word == "RG":
            state["color"] = tuple(values)
        elif word == "re":
            x, y, width, height = values
            rectangle = box(x, y, x + width, y + height)
        elif word == "W":
            state["clip"] = rectangle
        elif word in ("m", "l"):
            end = place(*values)
            if word == "l":
                yield state["color"], pen, end, state["clip"]
            pen = end
        elif word == "Do":
            form = objects[int(re.search(values[0] + r" (\d+) 0 R", head)[1])]
            bounds = box(*map(float, re.search(r"/BBox \[(.*?)\]", form[0])[1].split()))
            for segment in draw(objects, *form, dict(state)):
                x, y = segment[2]
                assert bounds[0] < x < bounds[2] and bounds[1] < y < bounds[3]
                yield segment
        else:
            assert word in ("S", "n", "w", "J", "j"), word
        values = []
    assert not saved


def segments(objects, page):
    head = objects[page][0]
    stream = objects[int(re.search(r"/Contents (\d+)", head)[1])][1]
    start = {"matrix": (25.4 / 72, 25.4 / 72, 0, 0), "color": None, "clip": None}
    return draw(objects, head, stream, start)


def length_inside(start, end, box):
    enter, leave = 0, 1
    for axis in (0, 1):
        low, high, move = box[axis] - start[axis], box[axis + 2] - start[axis], end[axis] - start[axis]
        if move != 0:
            enter = max(enter, min(low / move, high / move))
            leave = min(leave, max(low / move, high / move))
        elif not low <= 0 < high:
            return 0
    return max(0, leave - enter) * math.dist(start, end)


def check(paper, overlap):
    options = f"design.json -s 61x83cm --pages out.pdf --paper {paper} --overlap {overlap}"
    summary = subprocess.check_output([os.environ["PROGRAM"], *options.split()], text=True)
    with open("out.pdf", encoding="ascii", newline="") as file:
        objects = read_objects(file.read())

    # Each page is measured without its first overlap, and again without its last.
    trimmed = {name: [0, 0] for name in INKS.values()}
    count = 0
    for page in map(int, re.findall(r"(\d+) 0 R", objects[2][0])):
        size = re.search(r"/MediaBox \[0 0 (\S+) (\S+)\]", objects[page][0]).groups()
        assert math.dist([float(side) * 25.4 / 72 for side in size], PAPERS[paper]) < 0.001
        label = re.search(r"Row (\d+) of (\d+), column (\d+) of (\d+)", objects[page - 1][1])
        if not label:
            continue
        row, rows, column, columns = map(int, label.groups())
        assert (row - 1, column - 1) == divmod(count, columns)
        count += 1
        for color, start, end, clip in segments(objects, page):
            if color not in INKS:
                continue
            left, bottom, right, top = clip
            assert left > 5 and bottom > 5 and right < PAPERS[paper][0] - 5 and top < PAPERS[paper][1] - 5
            first = (left + overlap * (column > 1), bottom, right, top - overlap * (row > 1))
            last = (left, bottom + overlap * (row < rows), right - overlap * (column < columns), top)
            trimmed[INKS[color]][0] += length_inside(start, end, first)
            trimmed[INKS[color]][1] += length_inside(start, end, last)

    assert f"Tracing pages: {count} of" in summary
    for name, lengths in trimmed.items():
        # The summary is rounded to the nearest 10 mm.
        estimate = 1000 * float(re.search(name + r" +#\w+ +([\d.]+) m", summary)[1])
        assert estimate > 1000 and all(abs(length - estimate) < 5.5 for length in lengths), (name, lengths, estimate)


if __name__ == "__main__":
    with open("design.json", "w") as file:
        json.dump(DESIGN, file)
    for paper, overlap in [("a4", 15), ("a4", 100), ("a3", 1), ("letter", 25)]:
        check(paper, overlap)
