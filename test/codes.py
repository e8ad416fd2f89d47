#!/usr/bin/env python3
"""Changes a pattern in every way that matters, a little at a time, and reads the sheets' codes."""
import json
import os
import re
import subprocess

from helpers.labels import read_code
from helpers.printer import read_sheets
from helpers.samples import DESIGN, PAPERS

OPTIONS = "-s 200x300mm --paper a4 --overlap 15"
PATHS = ["M1 1 L7 3 L5 8 L9 9", "M2 6 z", "M1 2 L4 5 L8 7", "M6 3 z", "M3 3 L9 5"]
SOURCE = json.dumps({
    "name": "পদ্ম",
    "threads": {"white": {"color": "#ffffff", "strands": 1}, "cream": {"color": "#fffdf0"}},
    "motifs": {
        "fish": {"lines": {"white": PATHS[0], "cream": PATHS[1]}},
        "bud": {"lines": {"white": PATHS[2], "cream": PATHS[3]}},
        "seed": {"lines": {"cream": PATHS[4]}, "upright": False},
    },
    "margin": 15,
    "borders": [{"width": 20, "motif": "fish", "gap": {"min": 2, "max": 9}, "rail": "white"}],
    "center": {"motif": "bud", "share": 50},
    "scatter": {"motifs": ["seed"], "spacing": 20, "seed": 1},
}, ensure_ascii=False)


def code_for(source, options=OPTIONS, name="quilt"):
    """Prints the design's sheets, and returns their code."""
    with open(name + ".json", "w", encoding="utf-8") as file:
        file.write(source)
    subprocess.check_output([os.environ["PROGRAM"], *f"{name}.json --pages {name}.pdf {options}".split()])
    return read_code(read_sheets(name + ".pdf"))


def edits():
    """Yields a part of the design, and what to put in its place."""
    for path in PATHS:
        for number in re.finditer(r"\d", path):
            yield path, path[:number.end()] + ".002" + path[number.end():]
        yield path, path + " M4 4 z"
    yield "M2 6 z", "M2.001 6 z"
    yield "L5 8", "M5 8"
    yield '"cream": "M3', '"white": "M3'
    yield '", "cream": "M2 6', " M2 6"
    yield '"rail": "white"', '"rail": "cream"'
    yield ', "rail": "white"', ""
    yield "#ffffff", "#fefefe"
    yield "cream", "ঘিয়ে"
    yield '"strands": 1', '"strands": 2'
    yield '"margin": 15', '"margin": 15.001'
    yield "false", "true"
    yield "পদ্ম", "মাছ"
    for seed in range(2, 10):
        yield '"seed": 1', f'"seed": {seed}'


def with_ground(**changes):
    return json.dumps({**json.loads(SOURCE), "ground": {"thread": "cream", "spacing": 10, **changes}})


def check_changes():
    variants = [(SOURCE, OPTIONS)] + [(SOURCE.replace(*edit), OPTIONS) for edit in edits()]
    grounds = [{}, {"thread": "white"}, {"spacing": 9}, {"direction": "down"}, {"gap": 4.001}, {"stitch": 30}]
    variants += [(with_ground(**ground), OPTIONS) for ground in grounds]
    changes = [("200", "200.001"), ("300", "300.001"), ("15", "16")]
    changes += [("a4", paper) for paper in PAPERS if paper != "a4"]

    # On a bare quilt, there's no line for a change of size to move.
    bare = json.dumps({"name": "Bare", "threads": {}, "motifs": {}})
    variants += [(source, OPTIONS.replace(*change)) for source in (SOURCE, bare) for change in changes]
    seen = {}
    for variant in variants + [(bare, OPTIONS)]:
        code = code_for(*variant)
        assert code not in seen, (variant, seen[code])
        seen[code] = variant


def check_repeats():
    """The code doesn't depend on the files' names, or on how the design or the size is written."""
    design = json.loads(SOURCE)
    for motif in design["motifs"].values():
        motif["lines"] = dict(reversed(motif["lines"].items()))
    assert code_for(json.dumps(design, indent=2), "-s 20x30cm --preview a.svg", "other") == code_for(SOURCE)

    # Nor does it depend on what a ground costs, or on one that has no runs.
    assert code_for(with_ground(stitches_per_hour=1)) == code_for(with_ground())
    assert code_for(with_ground(stitch=1000)) == code_for(SOURCE)

    # Sheets that were printed before there were grounds still join with new ones.
    assert code_for(SOURCE) == "CJWMYGNI"


if __name__ == "__main__":
    check_changes()
    check_repeats()
    for paper in PAPERS:
        code_for(json.dumps({**DESIGN, "name": "W" * 500}), f"-s 61x83cm --paper {paper}")
