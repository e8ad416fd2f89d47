#!/usr/bin/env python3
"""Prints the built program's PDF, and measures the sheets as an embroiderer would."""
import json
import math
import os
import re
import subprocess

from printer import box_around, read_sheets

# From ISO 216 and ANSI Y14.1.
PAPERS = {
    "a4": (210, 297),
    "a3": (297, 420),
    "a2": (420, 594),
    "a1": (594, 841),
    "a0": (841, 1189),
    "letter": (8.5 * 25.4, 11 * 25.4),
    "tabloid": (11 * 25.4, 17 * 25.4),
}
INKS = {(1, 0, 0): "red", (0, 0, 1): "blue"}
DESIGN = {
    "name": "Rings (and leaves)",
    "threads": {"red": {"color": "#ff0000"}, "blue": {"color": "#0000ff"}},
    "motifs": {
        "leaf": {
            "lines": {"blue": "M0 8 Q15 -8 30 8 Q15 24 0 8"},
            "stretch": {"min": 80, "max": 120},
        },
        "ring": {
            "lines": {"red": "M0 9 a9 9 0 0 1 18 0 a9 9 0 0 1 -18 0"},
            "scale": {"min": 100, "max": 1000},
        },
    },
    "margin": 12.3,
    "borders": [
        {"width": 31, "motif": "leaf", "gap": {"min": 0, "max": 0}, "corner": "ring", "rail": "red"}
    ],
    "center": {"motif": "ring", "share": 50},
    "scatter": {"motifs": ["leaf", "ring"], "spacing": 20},
}


def is_near(these, those):
    return math.dist(these, those) < 0.001


def length_inside(start, end, box):
    enter, leave = 0, 1
    for axis in (0, 1):
        low, high, move = box[axis] - start[axis], box[axis + 2] - start[axis], end[axis] - start[axis]
        if move != 0:
            enter = max(enter, min(low / move, high / move))
            leave = min(leave, max(low / move, high / move))
        elif not low <= 0 < high:
            return 0
    return max(0, leave - enter) * math.dist(start, end)


def tracing_sheets(sheets):
    """Returns the sheets that are labeled with a row and a column, by those numbers from 0."""
    found, totals = {}, set()
    for sheet in sheets:
        for label in sheet.labels:
            if numbers := re.match(r"Row (\d+) of (\d+), column (\d+) of (\d+)", label.text):
                row, rows, column, columns = map(int, numbers.groups())
                assert (row - 1, column - 1) == divmod(len(found), columns)
                found[row - 1, column - 1] = sheet
                totals.add((rows, columns))

    [(rows, columns)] = totals
    assert len(found) == rows * columns
    return found


def check_ruler(sheet):
    """It's 100 mm long, as its label says, with a tick at every 10 mm."""
    [label] = [label for label in sheet.labels if "this is 100 mm long" in label.text]
    beside = [box_around(line.points) for line in sheet.lines if not line.clip]
    [ruler, *ticks] = [box for box in beside if abs(box[3] - label.at[1]) < 0.001]
    left, top, right, _ = ruler
    assert is_near(ruler, (left, top, left + 100, top)) and 5 < left and 5 < top and right < label.at[0]
    assert len(ticks) == 11
    for count, tick in enumerate(ticks):
        assert is_near(tick, (left + 10 * count, top - 2, left + 10 * count, top))


def check_estimate(sheets, overlap, summary):
    """With the overlaps trimmed off, the sheets hold exactly the lines that the estimate counts."""
    last_row, last_column = max(sheets)
    assert f"Tracing pages: {len(sheets)} of" in summary
    assert f"{last_column + 1} across and {last_row + 1} down" in summary

    # Each sheet is measured without its first overlap, and again without its last.
    trimmed = {name: [0, 0] for name in INKS.values()}
    for (row, column), sheet in sheets.items():
        for line in sheet.lines:
            if line.color not in INKS:
                continue
            left, top, right, bottom = line.clip
            assert left > 5 and top > 5 and right < sheet.size[0] - 5 and bottom < sheet.size[1] - 5
            first = (left + overlap * (column > 0), top + overlap * (row > 0), right, bottom)
            last = (left, top, right - overlap * (column < last_column), bottom - overlap * (row < last_row))
            for start, end in zip(line.points, line.points[1:]):
                trimmed[INKS[line.color]][0] += length_inside(start, end, first)
                trimmed[INKS[line.color]][1] += length_inside(start, end, last)

    for name, lengths in trimmed.items():
        # The summary is rounded to the nearest 10 mm.
        estimate = 1000 * float(re.search(name + r" +#\w+ +([\d.]+) m", summary)[1])
        assert estimate > 1000 and all(abs(length - estimate) < 5.5 for length in lengths), (name, lengths, estimate)


def check(size, paper, overlap):
    options = f"design.json -s {size[0]}x{size[1]}mm --pages out.pdf --paper {paper} --overlap {overlap}"
    print(options, flush=True)
    summary = subprocess.check_output([os.environ["PROGRAM"], *options.split()], text=True)
    printed = read_sheets("out.pdf")
    assert all(is_near(sheet.size, PAPERS[paper]) for sheet in printed)
    sheets = tracing_sheets(printed)
    for sheet in sheets.values():
        check_ruler(sheet)
    check_estimate(sheets, overlap, summary)


if __name__ == "__main__":
    with open("design.json", "w") as file:
        json.dump(DESIGN, file)
    for paper, overlap in [("a4", 15), ("a4", 100), ("a3", 1), ("letter", 25), ("tabloid", 7), ("a2", 40)]:
        check((610, 830), paper, overlap)

    # The largest papers need a larger quilt to have any joins.
    for paper in ["a1", "a0"]:
        check((910, 1250), paper, 15)
