#!/usr/bin/env python3
"""Prints the built program's PDF, and measures the sheets as an embroiderer would."""
import json
import math
import os
import re
import subprocess
from xml.etree import ElementTree

from printer import box_around, read_sheets

# From ISO 216 and ANSI Y14.1.
PAPERS = {
    "a4": (210, 297),
    "a3": (297, 420),
    "a2": (420, 594),
    "a1": (594, 841),
    "a0": (841, 1189),
    "letter": (8.5 * 25.4, 11 * 25.4),
    "tabloid": (11 * 25.4, 17 * 25.4),
}
INKS = {(1, 0, 0): "red", (0, 0, 1): "blue"}
GRAY = (0.5, 0.5, 0.5)
DESIGN = {
    "name": "Rings (and leaves)",
    "threads": {"red": {"color": "#ff0000"}, "blue": {"color": "#0000ff"}},
    "motifs": {
        "leaf": {
            "lines": {"blue": "M0 8 Q15 -8 30 8 Q15 24 0 8"},
            "stretch": {"min": 80, "max": 120},
        },
        "ring": {
            "lines": {"red": "M0 9 a9 9 0 0 1 18 0 a9 9 0 0 1 -18 0"},
            "scale": {"min": 100, "max": 1000},
        },
        "hut": {"lines": {"red": "M0 10 L7 0 L20 10 V24 H3"}, "upright": True},
    },
    "margin": 12.3,
    "borders": [
        {"width": 31, "motif": "leaf", "gap": {"min": 0, "max": 0}, "corner": "ring", "rail": "red"}
    ],
    "center": {"motif": "ring", "share": 50},
    "corners": {"motif": "hut", "share": 5},
    "scatter": {"motifs": ["leaf", "ring"], "spacing": 20},
}


def is_near(these, those):
    return math.dist(these, those) < 0.001


def length_inside(start, end, box):
    enter, leave = 0, 1
    for axis in (0, 1):
        low, high, move = box[axis] - start[axis], box[axis + 2] - start[axis], end[axis] - start[axis]
        if move != 0:
            enter = max(enter, min(low / move, high / move))
            leave = min(leave, max(low / move, high / move))
        elif not low <= 0 < high:
            return 0
    return max(0, leave - enter) * math.dist(start, end)


def tracing_sheets(sheets):
    """Returns the sheets that are labeled with a row and a column, by those numbers from 0."""
    found, totals = {}, set()
    for sheet in sheets:
        for label in sheet.labels:
            if numbers := re.match(r"Row (\d+) of (\d+), column (\d+) of (\d+)", label.text):
                row, rows, column, columns = map(int, numbers.groups())
                assert (row - 1, column - 1) == divmod(len(found), columns)
                found[row - 1, column - 1] = sheet
                totals.add((rows, columns))

    [(rows, columns)] = totals
    assert len(found) == rows * columns
    return found


def check_ruler(sheet):
    """It's 100 mm long, as its label says, with a tick at every 10 mm."""
    [label] = [label for label in sheet.labels if "this is 100 mm long" in label.text]
    beside = [box_around(line.points) for line in sheet.lines if not line.clip]
    [ruler, *ticks] = [box for box in beside if abs(box[3] - label.at[1]) < 0.001]
    left, top, right, _ = ruler
    assert is_near(ruler, (left, top, left + 100, top)) and 5 < left and 5 < top and right < label.at[0]
    assert len(ticks) == 11
    for count, tick in enumerate(ticks):
        assert is_near(tick, (left + 10 * count, top - 2, left + 10 * count, top))


def check_estimate(sheets, overlap, summary):
    """With the overlaps trimmed off, the sheets hold exactly the lines that the estimate counts."""
    last_row, last_column = max(sheets)
    assert f"Tracing pages: {len(sheets)} of" in summary
    assert f"{last_column + 1} across and {last_row + 1} down" in summary

    # Each sheet is measured without its first overlap, and again without its last.
    trimmed = {name: [0, 0] for name in INKS.values()}
    for (row, column), sheet in sheets.items():
        for line in sheet.lines:
            if line.color not in INKS:
                continue
            left, top, right, bottom = line.clip
            assert left > 5 and top > 5 and right < sheet.size[0] - 5 and bottom < sheet.size[1] - 5
            first = (left + overlap * (column > 0), top + overlap * (row > 0), right, bottom)
            last = (left, top, right - overlap * (column < last_column), bottom - overlap * (row < last_row))
            for start, end in zip(line.points, line.points[1:]):
                trimmed[INKS[line.color]][0] += length_inside(start, end, first)
                trimmed[INKS[line.color]][1] += length_inside(start, end, last)

    for name, lengths in trimmed.items():
        # The summary is rounded to the nearest 10 mm.
        estimate = 1000 * float(re.search(name + r" +#\w+ +([\d.]+) m", summary)[1])
        assert estimate > 1000 and all(abs(length - estimate) < 5.5 for length in lengths), (name, lengths, estimate)


def guides(sheet):
    """Returns the sheet's frame, the centers of its crosses, and the boxes of its dashed lines."""
    lines = [line for line in sheet.lines if not line.clip and line.width < 0.2]
    assert all(line.color == GRAY and line.width > 0.1 for line in lines)
    solid = [line.points for line in lines if not line.is_dashed]
    [frame] = [box_around(points) for points in solid if len(points) == 5]
    arms = [points for points in solid if len(points) == 2]
    level = sorted(((a[0] + b[0]) / 2, a[1]) for a, b in arms if a[1] == b[1] and a[0] != b[0])
    plumb = sorted((a[0], (a[1] + b[1]) / 2) for a, b in arms if a[0] == b[0] and a[1] != b[1])
    assert len(level) == 4 and all(any(is_near(one, other) for other in plumb) for one in level)
    return frame, level, [box_around(line.points) for line in lines if line.is_dashed]


def join(before, sheet, axis):
    """Lays a sheet's cut edge on a dashed line of the one before, so that their crosses match.

    Returns how far its frame is then from the other's, across if `axis` is 0 and down if it's 1.
    """
    frame, crosses, dashed = guides(before)
    next_frame, next_crosses, _ = guides(sheet)
    far = sorted(crosses, key=lambda cross: cross[axis])[2:]
    near = sorted(next_crosses, key=lambda cross: cross[axis])[:2]
    steps = []
    for box in dashed:
        shift = (box[0] - next_frame[0], box[1] - next_frame[1])
        laid = [(x + shift[0], y + shift[1]) for x, y in near]
        if box[axis] == box[axis + 2] and all(map(is_near, laid, far)):
            # Both sheets have to show the crosses, even after the cut.
            assert all(box[axis] < cross[axis] < frame[axis + 2] for cross in far)
            assert is_near([box[1 - axis], box[3 - axis]], [frame[1 - axis], frame[3 - axis]])
            steps.append(box[axis] - frame[axis])

    [step] = steps
    return step


def assemble(sheets, overlap):
    """Joins the sheets by their guides alone, and returns where each one's frame is on the quilt."""
    corners = {(0, 0): (0, 0)}
    for (row, column), sheet in sheets.items():
        frame, _, dashed = guides(sheet)
        neighbors = [(row, column - 1), (row - 1, column), (row, column + 1), (row + 1, column)]
        assert len(dashed) == sum(neighbor in sheets for neighbor in neighbors)
        for axis, before in enumerate(neighbors[:2]):
            if before in sheets:
                step = join(sheets[before], sheet, axis)
                assert is_near([frame[axis + 2] - frame[axis] - step], [overlap])
                x, y = corners[before]
                corner = (x + step, y) if axis == 0 else (x, y + step)
                assert is_near(corners.setdefault((row, column), corner), corner)
    return corners


def in_micrometers(points, shift=(0, 0)):
    return tuple((round(1000 * (x + shift[0])), round(1000 * (y + shift[1]))) for x, y in points)


def read_preview(path, has_dots=False):
    """Returns the color and the points of each line. src/preview.tests ties them to the layout."""
    picture = ElementTree.parse(path).getroot()
    groups = {"#" + group.get("id"): group for group in picture.find("{*}defs")}
    lines = []
    for item in picture.find("{*}g"):
        shift = (float(item.get("x", 0)), float(item.get("y", 0)))
        for line in groups[item.get("href")] if item.get("href") else [item]:
            if has_dots and line.tag.endswith("circle"):
                continue
            color = tuple(byte / 255 for byte in bytes.fromhex(line.get("stroke")[1:]))
            points = [map(float, pair.split(",")) for pair in line.get("points").split()]
            lines.append((color, in_micrometers(points, shift)))
    return lines


def check_pattern(sheets, corners, size, expected):
    """Each sheet has every line that crosses its frame, in its place to a micrometer, and no other."""
    boxes = {line: box_around(line[1]) for line in expected}
    traced = set()
    for place, sheet in sheets.items():
        frame, _, _ = guides(sheet)
        shift = (corners[place][0] - frame[0], corners[place][1] - frame[1])
        lines = [line for line in sheet.lines if line.clip]
        assert all(is_near(line.clip, frame) and not line.is_dashed and 0.3 < line.width < 0.4 for line in lines)
        found = [(line.color, in_micrometers(line.points, shift)) for line in lines]
        (left, top), (right, bottom) = in_micrometers([frame[:2], frame[2:]], shift)
        crossing = {
            line for line, box in boxes.items()
            if box[0] <= right and left <= box[2] and box[1] <= bottom and top <= box[3]
        }
        assert len(set(found)) == len(found) and crossing <= set(found) <= set(expected), place
        traced.update(found)

    # The last sheet reaches the quilt's far corner.
    assert right >= 1000 * size[0] and bottom >= 1000 * size[1]
    return traced


def check_huts(traced, size):
    """These are worked out by hand, so that the pages and the preview can't be wrong together."""
    inset = 12.3 + 31 + 4  # the margin, the border and the clearance
    hut = [(0, 10), (7, 0), (20, 10), (20, 24), (3, 24)]
    for left in (inset, size[0] - inset - 20):
        for top in (inset, size[1] - inset - 24):
            assert ((1, 0, 0), in_micrometers(hut, (left, top))) in traced


def check_map(sheet, corners, size, expected):
    """It's the whole pattern in miniature, with each sheet's row and column in that sheet's place."""
    lines = [line for line in sheet.lines if line.clip]
    [edge] = [box_around(line.points) for line in lines if line.color == GRAY]
    left, top, right, bottom = lines[0].clip
    assert 5 < left < edge[0] < edge[2] < right < sheet.size[0] - 5
    assert 5 < top < edge[1] < edge[3] < bottom < sheet.size[1] - 5
    scale = (edge[2] - edge[0]) / size[0]

    def enlarged(point):
        return ((point[0] - edge[0]) / scale, (point[1] - edge[1]) / scale)

    assert sorted((line.color, in_micrometers(map(enlarged, line.points))) for line in lines) == sorted(expected)
    frames = [box_around(line.points) for line in sheet.lines if line.is_dashed]
    for (row, column), corner in corners.items():
        [(x, y)] = [label.at for label in sheet.labels if label.text == f"{row + 1}-{column + 1}"]
        [frame] = [box for box in frames if box[0] < x < box[2] and box[1] < y < box[3]]
        assert math.dist(enlarged(frame), corner) * scale < 0.002


def read_key(sheets):
    """Returns each sample line's color, and the label that's beside it. test/key.py reads the rest."""
    key = []
    for sheet in sheets:
        if sheet.labels[0].text == "Threads":
            for line in (line for line in sheet.lines if line.width > 0.9):
                beside = min(sheet.labels, key=lambda label: abs(label.at[1] - line.points[0][1]))
                key.append((line.color, beside.text))
    return key


def check_labels(printed):
    """Every label starts where a printer can reach, and has a sensible size."""
    for sheet in printed:
        for label in sheet.labels:
            assert 5 < label.at[0] < sheet.size[0] - 5 and 5 < label.at[1] - label.size
            assert label.at[1] < sheet.size[1] - 5 and 0.5 < label.size < 6


def check_nothing_hidden(sheet):
    """No guide that's as wide as a thread's line runs along it, on top."""
    stitched = []
    for line in sheet.lines:
        boxes = [box_around(ends) for ends in zip(line.points, line.points[1:])]
        if line.color != GRAY:
            stitched += [(line, box) for box in boxes if box[0] == box[2] or box[1] == box[3]]
        elif not line.is_dashed:
            for guide in boxes:
                for below, box in stitched:
                    is_covered = below.clip == line.clip and below.width <= line.width
                    shared = [min(box[axis + 2], guide[axis + 2]) - max(box[axis], guide[axis]) for axis in (0, 1)]
                    assert not (is_covered and min(shared) > -0.0001 and max(shared) > 0), box


def check_footer(sheet, size):
    """It names the quilt, and is below the frame, so that it survives the cut and hides no line."""
    [footer] = [label for label in sheet.labels if label.text.startswith("Row ")]
    frame, _, _ = guides(sheet)
    assert footer.text.endswith(f" {size[0]} x {size[1]} mm, {DESIGN['name']}")
    assert footer.at[1] - footer.size > frame[3] and footer.at[0] > frame[0] - 0.001


def run(design, options):
    """Returns the summary and the printed sheets."""
    print(options, flush=True)
    with open("design.json", "w") as file:
        json.dump(design, file)
    arguments = f"design.json --pages out.pdf --preview out.svg {options}".split()
    summary = subprocess.check_output([os.environ["PROGRAM"], *arguments], text=True)
    printed = read_sheets("out.pdf")
    check_labels(printed)
    for sheet in printed:
        check_nothing_hidden(sheet)
    return summary, printed


def check_long_key():
    """The key goes on to more sheets, even of the shortest paper."""
    spare = {f"spare{number}": {"color": "#00ff00"} for number in range(3, 81)}
    _, printed = run({**DESIGN, "threads": DESIGN["threads"] | spare}, "-s 61x83cm --paper letter")
    assert read_key(printed)[2:] == [((0, 1, 0), f"{number} spare{number} #00ff00") for number in range(3, 81)]


def check_rail_on_edge():
    """With no margin, the outer rail is where the quilt's gray outline is, and has to be on top."""
    _, printed = run({**DESIGN, "margin": 0}, "-s 61x83cm --paper a0")
    [sheet] = tracing_sheets(printed).values()
    [edge] = [line for line in sheet.lines if line.clip and line.color == GRAY]
    assert [line.color for line in sheet.lines if line.points == edge.points] == [GRAY, (1, 0, 0)]


def check(size, paper, overlap):
    summary, printed = run(DESIGN, f"-s {size[0]}x{size[1]}mm --paper {paper} --overlap {overlap}")
    assert all(is_near(sheet.size, PAPERS[paper]) for sheet in printed)
    sheets = tracing_sheets(printed)
    for sheet in sheets.values():
        check_ruler(sheet)
        check_footer(sheet, size)
    check_estimate(sheets, overlap, summary)

    edge = [(0, 0), (size[0], 0), size, (0, size[1]), (0, 0)]
    expected = read_preview("out.svg") + [(GRAY, in_micrometers(edge))]
    corners = assemble(sheets, overlap)
    check_huts(check_pattern(sheets, corners, size, expected), size)
    check_map(printed[0], corners, size, expected)
    assert read_key(printed) == [((1, 0, 0), "1 red #ff0000"), ((0, 0, 1), "2 blue #0000ff")]


if __name__ == "__main__":
    check_long_key()
    check_rail_on_edge()
    for paper, overlap in [("a4", 15), ("a4", 100), ("a3", 1), ("letter", 25), ("tabloid", 7), ("a2", 40)]:
        check((610, 830), paper, overlap)

    # The largest papers need a larger quilt to have any joins.
    for paper in ["a1", "a0"]:
        check((910, 1250), paper, 15)

    # This quilt ends exactly at the frames of its last sheets, and this one fits on a single sheet.
    check((190 + 2 * 175, 265 + 2 * 250), "a4", 15)
    check((610, 830), "a0", 15)
