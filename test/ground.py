#!/usr/bin/env python3
"""Looks for the ground's runs on the printed sheets, and compares them with the summary's."""
import json
import math
import os
import re
import resource
import subprocess

from helpers.geometry import in_micrometers
from helpers.preview import read_preview
from helpers.program import run
from helpers.samples import DESIGN, GRAY
from helpers.tracing import assemble, tracing_sheets

PALE = (1, 1, 0.8)
THREADS = DESIGN["threads"] | {"cream": {"color": "#ffffcc"}}


def is_run(line):
    return line.clip and line.width < 0.3


def check_page_runs(page, runs):
    """It has just the runs that reach its frame, thin and darkened, and under every other line."""
    left, top, right, bottom = page.shown()
    edge, *lines = [line for line in page.sheet.lines if line.clip]
    found = [line for line in lines if is_run(line)]
    assert edge.color == GRAY and lines[:len(found)] == found
    assert all(line.width == edge.width for line in lines[len(found):])
    for line in found:
        assert 0.15 < line.width <= edge.width / 2 and line.clip == edge.clip and not line.is_dashed
        assert math.dist(line.color, [0.6135 * part for part in PALE]) < 0.001

    reaching = [(a, b) for a, b in runs if a[0] <= right and left <= b[0] and a[1] <= bottom and top <= b[1]]
    assert [in_micrometers(page.on_quilt(line.points)) for line in found] == reaching
    return reaching


def check(size, paper, overlap, direction, **changes):
    design = {**DESIGN, "threads": THREADS, **changes}
    options = f"-s {size[0]}x{size[1]}mm --paper {paper} --overlap {overlap}"
    _, plain = run(design, options)
    ground = {"thread": "cream", "spacing": 5, "direction": direction}
    summary, printed = run({**design, "ground": ground}, options)
    preview = read_preview("out.svg")
    assert not preview.spots()
    runs = [points for color, points in preview.lines() if color == PALE]
    count, meters = re.search(direction + r" +cream .* mm +([\d,]+) +([\d.]+) m", summary).groups()
    assert count == f"{len(set(runs)):,}" and len(set(runs)) == len(runs) > 100
    assert abs(sum(math.dist(*ends) for ends in runs) / 1e6 - float(meters)) <= 0.005

    pages = assemble(tracing_sheets(printed), overlap)
    traced = {ends for page in pages.values() for ends in check_page_runs(page, runs)}
    assert traced == set(runs)

    # The map has no runs, and nothing else on a tracing page has changed.
    assert printed[0].lines == plain[0].lines
    for place, sheet in tracing_sheets(plain).items():
        assert [line for line in pages[place].sheet.lines if not is_run(line)] == sheet.lines


def check_speed():
    """The example takes at most two seconds on a double bed's quilt, with rows 5 mm apart."""
    with open(os.path.join(os.path.dirname(__file__), "../examples/lotus-pond.json")) as file:
        design = json.load(file)
    with open("design.json", "w") as file:
        json.dump({**design, "ground": {"thread": "leaf", "spacing": 5}}, file)

    # Processor time doesn't depend on what else the machine is doing.
    before = sum(resource.getrusage(resource.RUSAGE_CHILDREN)[:2])
    arguments = "design.json -s 230x250cm --pages out.pdf --preview out.svg".split()
    subprocess.check_output([os.environ["PROGRAM"], *arguments])
    assert sum(resource.getrusage(resource.RUSAGE_CHILDREN)[:2]) - before < 2


if __name__ == "__main__":
    check_speed()
    for direction in ("across", "down"):
        for paper, overlap in [("a4", 15), ("letter", 100), ("a3", 1), ("a0", 15)]:
            check((610, 830), paper, overlap, direction)

        # Here rows lie exactly on the sheets' frames.
        check((540, 765), "a4", 15, direction, margin=10, clearance=5, borders=[])
