#!/usr/bin/env python3
"""Works out by hand where mirrored corners belong, and looks for them in each of the outputs."""
from helpers.geometry import in_micrometers
from helpers.key import key_sheets
from helpers.labels import read_code
from helpers.lines import check_map_lines, check_page_lines
from helpers.preview import read_preview
from helpers.program import run
from helpers.samples import DESIGN, GRAY
from helpers.spots import check_map_spots, check_page_spots, check_preview_spots
from helpers.tracing import assemble, tracing_sheets

RED, BLUE = (1, 0, 0), (0, 0, 1)
SIZE = WIDTH, HEIGHT = (300, 400)
OPTIONS = f"-s {WIDTH}x{HEIGHT}mm"
INSET = 15 + 4  # the margin and the clearance

# It's 80 by 44, counting the eye that is above its line.
HOOK = {"red": "M0 44 V3 H80 L60 21", "blue": "M9 0 z"}
LINE, EYE = [(0, 44), (0, 3), (80, 3), (60, 21)], (9, 0)


def hooks(is_upright, **more):
    return {
        "name": "Hooks",
        "threads": DESIGN["threads"],
        "motifs": {"hook": {"lines": HOOK, "upright": is_upright}},
        "corners": {"motif": "hook", "share": 30, **more},
    }


def in_each_corner(point, is_upright):
    x, y = INSET + point[0], INSET + point[1]
    below = HEIGHT - INSET - 44 + point[1] if is_upright else HEIGHT - y
    return [(x, y), (WIDTH - x, y), (WIDTH - x, below), (x, below)]


def key_of(printed):
    [key] = key_sheets(printed)
    return key.lines, key.spots


def check(is_upright):
    lines = [(RED, in_micrometers(line)) for line in zip(*(in_each_corner(point, is_upright) for point in LINE))]
    eyes = sorted((BLUE, at) for at in in_micrometers(in_each_corner(EYE, is_upright)))
    summary, printed = run(hooks(is_upright, mirror=True), OPTIONS)
    preview = read_preview("out.svg")
    assert preview.lines() == lines
    check_preview_spots(preview, eyes)

    lines.append((GRAY, in_micrometers([(0, 0), (WIDTH, 0), SIZE, (0, HEIGHT), (0, 0)])))
    pages = assemble(tracing_sheets(printed), 15)
    assert check_page_lines(pages, SIZE, lines) == set(lines)
    assert sorted(eye for page in pages.values() for eye in check_page_spots(page, eyes)) == eyes
    check_map_lines(printed[0], pages, SIZE, lines)
    check_map_spots(printed[0], SIZE, eyes)

    # The code changes, but the key and the summary don't.
    plain_summary, plain = run(hooks(is_upright), OPTIONS)
    assert read_code(printed) != read_code(plain)
    assert key_of(printed) == key_of(plain) and summary == plain_summary
    assert run(hooks(is_upright, mirror=False), OPTIONS) == (plain_summary, plain)
    return read_code(plain)


if __name__ == "__main__":
    # Sheets that were printed before corners could be mirrored still join with new ones.
    assert [check(is_upright) for is_upright in (False, True)] == ["7U7EVHIR", "GHX6GLXX"]
