#!/usr/bin/env python3
"""Prints the built program's PDF, and measures the sheets as an embroiderer would."""
import re

from helpers.geometry import box_around, in_micrometers, is_near, length_inside
from helpers.key import read_key
from helpers.lines import check_map_lines, check_page_lines
from helpers.preview import read_preview
from helpers.program import run
from helpers.samples import DESIGN, GRAY, INKS, PAPERS
from helpers.tracing import assemble, guides, tracing_sheets


def check_ruler(sheet):
    """It's 100 mm long, as its label says, with a tick at every 10 mm."""
    [label] = [label for label in sheet.labels if "this is 100 mm long" in label.text]
    beside = [box_around(line.points) for line in sheet.lines if not line.clip]
    [ruler, *ticks] = [box for box in beside if abs(box[3] - label.at[1]) < 0.001]
    left, top, right, _ = ruler
    assert is_near(ruler, (left, top, left + 100, top)) and 5 < left and 5 < top and right < label.at[0]
    assert len(ticks) == 11
    for count, tick in enumerate(ticks):
        assert is_near(tick, (left + 10 * count, top - 2, left + 10 * count, top))


def check_estimate(sheets, overlap, summary):
    """With the overlaps trimmed off, the sheets hold exactly the lines that the estimate counts."""
    last_row, last_column = max(sheets)
    assert f"Tracing pages: {len(sheets)} of" in summary
    assert f"{last_column + 1} across and {last_row + 1} down" in summary

    # Each sheet is measured without its first overlap, and again without its last.
    trimmed = {name: [0, 0] for name in INKS.values()}
    for (row, column), sheet in sheets.items():
        for line in sheet.lines:
            if line.color not in INKS:
                continue
            left, top, right, bottom = line.clip
            assert left > 5 and top > 5 and right < sheet.size[0] - 5 and bottom < sheet.size[1] - 5
            first = (left + overlap * (column > 0), top + overlap * (row > 0), right, bottom)
            last = (left, top, right - overlap * (column < last_column), bottom - overlap * (row < last_row))
            for start, end in zip(line.points, line.points[1:]):
                trimmed[INKS[line.color]][0] += length_inside(start, end, first)
                trimmed[INKS[line.color]][1] += length_inside(start, end, last)

    for name, lengths in trimmed.items():
        # The summary is rounded to the nearest 10 mm.
        estimate = 1000 * float(re.search(name + r" +#\w+ +([\d.]+) m", summary)[1])
        assert estimate > 1000 and all(abs(length - estimate) < 5.5 for length in lengths), (name, lengths, estimate)


def check_huts(traced, size):
    """These are worked out by hand, so that the pages and the preview can't be wrong together."""
    inset = 12.3 + 31 + 4  # the margin, the border and the clearance
    hut = [(0, 10), (7, 0), (20, 10), (20, 24), (3, 24)]
    for left in (inset, size[0] - inset - 20):
        for top in (inset, size[1] - inset - 24):
            assert ((1, 0, 0), in_micrometers(hut, (left, top))) in traced


def key_headings(printed):
    """test/key.py checks the rest of the key."""
    return [heading for entry in read_key(printed).values() for heading in entry.headings]


def check_footer(sheet, size):
    """It names the quilt, and is below the frame, so that it survives the cut and hides no line."""
    [footer] = [label for label in sheet.labels if label.text.startswith("Row ")]
    frame, _, _ = guides(sheet)
    assert footer.text.endswith(f" {size[0]} x {size[1]} mm, {DESIGN['name']}")
    assert footer.at[1] - footer.size > frame[3] and footer.at[0] > frame[0] - 0.001


def check_long_key():
    """The key goes on to more sheets, even of the shortest paper."""
    spare = {f"spare{number}": {"color": "#00ff00"} for number in range(3, 81)}
    _, printed = run({**DESIGN, "threads": DESIGN["threads"] | spare}, "-s 61x83cm --paper letter")
    assert key_headings(printed)[2:] == [((0, 1, 0), f"{number} spare{number} #00ff00") for number in range(3, 81)]


def check_rail_on_edge():
    """With no margin, the outer rail is where the quilt's gray outline is, and has to be on top."""
    _, printed = run({**DESIGN, "margin": 0}, "-s 61x83cm --paper a0")
    [sheet] = tracing_sheets(printed).values()
    [edge] = [line for line in sheet.lines if line.clip and line.color == GRAY]
    assert [line.color for line in sheet.lines if line.points == edge.points] == [GRAY, (1, 0, 0)]


def check(size, paper, overlap):
    summary, printed = run(DESIGN, f"-s {size[0]}x{size[1]}mm --paper {paper} --overlap {overlap}")
    assert all(is_near(sheet.size, PAPERS[paper]) for sheet in printed)
    sheets = tracing_sheets(printed)
    for sheet in sheets.values():
        check_ruler(sheet)
        check_footer(sheet, size)
    check_estimate(sheets, overlap, summary)

    edge = [(0, 0), (size[0], 0), size, (0, size[1]), (0, 0)]
    preview = read_preview("out.svg")
    assert not preview.spots()
    expected = preview.lines() + [(GRAY, in_micrometers(edge))]
    pages = assemble(sheets, overlap)
    check_huts(check_page_lines(pages, size, expected), size)
    check_map_lines(printed[0], pages, size, expected)
    assert key_headings(printed) == [((1, 0, 0), "1 red #ff0000"), ((0, 0, 1), "2 blue #0000ff")]


if __name__ == "__main__":
    check_long_key()
    check_rail_on_edge()
    for paper, overlap in [("a4", 15), ("a4", 100), ("a3", 1), ("letter", 25), ("tabloid", 7), ("a2", 40)]:
        check((610, 830), paper, overlap)

    # The largest papers need a larger quilt to have any joins.
    for paper in ["a1", "a0"]:
        check((910, 1250), paper, 15)

    # This quilt ends exactly at the frames of its last sheets, and this one fits on a single sheet.
    check((190 + 2 * 175, 265 + 2 * 250), "a4", 15)
    check((610, 830), "a0", 15)
