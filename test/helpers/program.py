"""Runs the built program, and checks what has to hold of every sheet that it prints."""
import json
import os
import subprocess

from .geometry import box_around
from .printer import read_sheets
from .samples import GRAY


def run(design, options):
    """Returns the summary and the printed sheets."""
    print(options, flush=True)
    with open("design.json", "w") as file:
        json.dump(design, file)
    arguments = f"design.json --pages out.pdf --preview out.svg {options}".split()
    summary = subprocess.check_output([os.environ["PROGRAM"], *arguments], text=True)
    printed = read_sheets("out.pdf")
    check_labels(printed)
    for sheet in printed:
        check_nothing_hidden(sheet)
    return summary, printed


def check_labels(printed):
    """Every label starts where a printer can reach, and has a sensible size."""
    for sheet in printed:
        for label in sheet.labels:
            assert 5 < label.at[0] < sheet.size[0] - 5 and 5 < label.at[1] - label.size
            assert label.at[1] < sheet.size[1] - 5 and 0.5 < label.size < 6


def check_nothing_hidden(sheet):
    """No guide that's as wide as a thread's line runs along it, on top."""
    stitched = []
    for line in sheet.lines:
        boxes = [box_around(ends) for ends in zip(line.points, line.points[1:])]
        if line.color != GRAY:
            stitched += [(line, box) for box in boxes if box[0] == box[2] or box[1] == box[3]]
        elif not line.is_dashed:
            for guide in boxes:
                for below, box in stitched:
                    is_covered = below.clip == line.clip and below.width <= line.width
                    shared = [min(box[axis + 2], guide[axis + 2]) - max(box[axis], guide[axis]) for axis in (0, 1)]
                    assert not (is_covered and min(shared) > -0.0001 and max(shared) > 0), box
