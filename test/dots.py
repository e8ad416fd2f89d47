#!/usr/bin/env python3
"""Works out by hand where a design's dots belong, and looks for them in each of the outputs."""
import random
import re

from helpers.geometry import in_micrometers
from helpers.preview import read_preview
from helpers.program import run
from helpers.samples import DESIGN, INKS, PAPERS
from helpers.spots import check_map_spots, check_page_spots, check_preview_spots
from helpers.tracing import assemble, tracing_sheets

COLORS = {name: color for color, name in INKS.items()}
CLEARANCE = 0.001


def motif(side, dots, scale):
    """Returns a red square with these dots, each of which is a thread and a point."""
    lines = {name: "".join(f"M{x:.3f} {y:.3f} h0 " for thread, (x, y) in dots if thread == name) for name in COLORS}
    lines["red"] += f"M0 0 H{side} V{side} H0 Z"
    return {"lines": lines, "scale": {"min": scale, "max": scale}}


def dotted_quilt(rng, paper, overlap):
    """Returns a design, a size that takes four sheets, and the dots on that quilt.

    The corners are resized and turned, and have dots on the quilt's very edge. The center has them
    on each side of each frame where the four sheets meet.
    """
    window = (PAPERS[paper][0] - 20, PAPERS[paper][1] - 32)
    size = width, height = [round(2 * length - overlap, 3) for length in window]
    seams = [60 + side * overlap / 2 + off for side in (-1, 1) for off in (-0.95, -0.4, 0, 0.3, 0.85)]
    seams += [60]
    center = [(rng.choice(list(COLORS)), (x, y)) for x in seams for y in seams]
    corner = [("blue", (0, 0))] + [(rng.choice(list(COLORS)), (x, rng.randint(0, 10))) for x in range(1, 11)]
    scale = rng.choice([10, 100, 730])

    dots = [(thread, (width / 2 - 60 + x, height / 2 - 60 + y)) for thread, (x, y) in center]
    for thread, point in corner:
        x, y = (CLEARANCE + length * scale / 100 for length in point)
        dots += [(thread, at) for at in [(x, y), (width - y, x), (width - x, height - y), (y, height - x)]]

    design = {
        "name": "Dots",
        "threads": DESIGN["threads"],
        "motifs": {"center": motif(120, center, 100), "corner": motif(10, corner, scale)},
        "margin": 0,
        "clearance": CLEARANCE,
        "center": {"motif": "center", "share": 50},
        "corners": {"motif": "corner", "share": 10},
    }
    return design, size, sorted((COLORS[thread], *in_micrometers([at])) for thread, at in dots)


def check(rng, paper, overlap):
    design, size, dots = dotted_quilt(rng, paper, overlap)

    # With such a long stitch, each of the five red squares takes just one.
    options = f"-s {size[0]}x{size[1]}mm --paper {paper} --overlap {overlap}"
    summary, printed = run({**design, "stitching": {"stitch": 1000}}, options)
    for name, squares in [("red", 5), ("blue", 0)]:
        stitches = int(re.search(name + r" +#\w+ +[\d.]+ m +(\d+)", summary)[1])
        assert stitches == squares + sum(color == COLORS[name] for color, _ in dots)

    pages = assemble(tracing_sheets(printed), overlap)
    traced = {dot for page in pages.values() for dot in check_page_spots(page, dots)}
    assert len(pages) == 4 and sorted(traced) == dots
    check_map_spots(printed[0], size, dots)
    check_preview_spots(read_preview("out.svg"), dots)


def check_lone_knot():
    """A sheet shows the edge of a spot, even if its motif's box is wholly outside the frame."""
    design = {**DESIGN, "motifs": {"knot": {"lines": {"red": "M5 5 z"}}}, "center": {"motif": "knot", "share": 9}}
    design.update(borders=[], corners=None, scatter=None)
    for x, y in [(174.6, 265.4), (190.4, 249.6)]:
        _, printed = run(design, f"-s {2 * x}x{2 * y}mm")
        pages = assemble(tracing_sheets(printed), 15)
        spotted = [place for place, page in pages.items() if page.sheet.spots]
        assert spotted == [(0, 0), (0, 1), (1, 0), (1, 1)]
        for place in spotted:
            check_page_spots(pages[place], [(COLORS["red"], *in_micrometers([(x, y)]))])


if __name__ == "__main__":
    rng = random.Random(1)
    for paper in PAPERS:
        for overlap in (1, 15, 100):
            check(rng, paper, overlap)
    check_lone_knot()
