#!/usr/bin/env python3
"""Makes up designs, and reads the thread of each line and dot from the key, without using color."""
import itertools
import math
import random
import re

from helpers.geometry import box_around
from helpers.key import read_key
from helpers.preview import read_preview
from helpers.program import run
from helpers.samples import BLACK, DESIGN, INKS, PAPERS


def shows(picture, strokes, thread):
    """The picture is of this motif, unturned and in proportion, with just this thread in black."""
    left, top, right, bottom = box_around([point for _, points in picture.marks for point in points])
    side, drawn = max(right - left, bottom - top), max(strokes[0][1][-1])
    scale = side / (drawn or 1)
    marks = list(picture.marks)
    for owner, points in strokes:
        places = [(left + x * scale, top + y * scale) for x, y in points]
        matches = [
            (color, seen) for color, seen in marks
            if (color == BLACK) == (owner == thread)
            and len(seen) == len(places) and max(map(math.dist, seen, places)) < 0.005
        ]
        if not matches:
            return False
        marks.remove(matches[0])
    return not marks and (side >= 30 or drawn == 0)


def make_strokes(rng, threads):
    """Returns a dot, or a motif of any proportions whose first line crosses its whole box."""
    width, height = rng.choice([(0, 0), (9, 0), (0, 7)] + [(rng.randint(1, 9), rng.randint(1, 9))] * 5)
    lines = [sorted({(0, 0), (width, height)})]
    for _ in range(rng.randint(0, 4) if width + height else 0):
        points = [(rng.randint(0, width), rng.randint(0, height)) for _ in range(rng.randint(1, 3))]
        lines.append(list(dict.fromkeys(points)))
    return [(rng.choice(threads), points) for points in lines]


def motif_json(rng, strokes):
    unit, scale = rng.choice([(0.001, 1000), (1, 100), (100, 1)])
    lines = {}
    for thread, points in strokes:
        lines[thread] = lines.get(thread, "") + "M" + " ".join(f"{x * unit} {y * unit}" for x, y in points) + " h0 "
    return {"lines": lines, "scale": {"min": scale, "max": scale}, "stretch": {"min": 50, "max": 200}}


def check(rng, paper, thread_count, border_count):
    threads = [rng.choice(["silk ", "সাদা", "@" * 130, "raw silk " * 9]) + str(at) for at in range(thread_count)]
    motifs = {f"motif {at}": make_strokes(rng, threads) for at in range(border_count + 4)}
    borders = [
        {"width": 10, "motif": rng.choice(list(motifs)), "gap": {"min": 50, "max": 200},
         "corner": rng.choice([None, *motifs]), "rail": rng.choice([None, *threads])}
        for _ in range(border_count)
    ]
    center, corners, scattered = (rng.choice(list(motifs)) for _ in range(3))
    design = {
        "name": "Key " * 99,
        "threads": {name: {"color": "#ffffff"} for name in threads},
        "motifs": {name: motif_json(rng, strokes) for name, strokes in motifs.items()},
        "clearance": 0.5,
        "borders": borders,
        "center": {"motif": center, "share": 9},
        "corners": {"motif": corners, "share": 9},
        "scatter": {"motifs": [scattered, scattered], "spacing": rng.choice([40, 900])},
    }

    # A ground with such a long stitch has no runs.
    quilted, stitch = rng.choice(threads), rng.choice([None, 5, 5, 9000])
    if stitch:
        design["ground"] = {"thread": quilted, "spacing": 30, "stitch": stitch}
    side = 300 + 20 * border_count
    _, printed = run(design, f"-s {side}x{side}mm --paper {paper}")

    # A scatter with such a wide spacing has no room, and so its motif isn't on the quilt.
    placed = {center, corners, scattered if design["scatter"]["spacing"] == 40 else None}
    placed |= {border[part] for border in borders for part in ("motif", "corner")}
    key = read_key(printed)
    assert list(key) == list(range(1, thread_count + 1))
    for (number, entry), thread in zip(key.items(), threads):
        words, pictures = entry.words, entry.pictures
        heading, _, rails = " ".join(words).partition("#ffffff")
        assert heading.replace(" ", "") == str(number) + (thread.replace(" ", "") if thread.isascii() else "")
        railed = [at + 1 for at, each in enumerate(borders) if each["rail"] == thread]
        assert sorted(map(int, re.findall(r"\d+", rails))) == railed
        assert words.count("Ground quilting") == (thread == quilted and stitch == 5)
        for name, strokes in motifs.items():
            if name in placed and any(owner == thread for owner, _ in strokes):
                matches = [picture for picture in pictures if shows(picture, strokes, thread)]
                assert matches, f"thread {number} has no picture of {strokes}"
                pictures.remove(matches[0])
        assert not pictures


def check_rails(rails):
    """The key's words give each rail on the quilt to its own thread, and to no other."""
    borders = [{"width": 30, "motif": "ring", "gap": {"min": 0, "max": 99}, "rail": rail} for rail in rails]
    design = {**DESIGN, "margin": 0, "borders": borders, "center": None, "corners": None, "scatter": None}
    _, printed = run(design, "-s 30x30cm --paper a2")
    preview = read_preview("out.svg")
    assert not preview.spots()

    # Line 0 is the first border's outer edge. Rails are the only squares here.
    stitched = [(points[0][0] // 30000, INKS[color]) for color, points in preview.lines() if len(points) == 5]
    listed = set()
    for entry, thread in zip(read_key(printed).values(), DESIGN["threads"]):
        for text in entry.words[1:]:
            kind, plural, numbers = re.fullmatch(r"(Rails|Inner rails?) of border(s?) ([\d, ]+)", text).groups()
            assert bool(plural) == ("," in numbers) and kind != ("Inner rail" if plural else "Inner rails")
            for border in map(int, numbers.split(",")):
                listed |= {(border, thread), (border - 1 if kind == "Rails" else border, thread)}
    assert sorted(listed) == sorted(stitched), rails
    assert any(rails) == any("numbered from the outside" in label.text for label in printed[1].labels)


if __name__ == "__main__":
    for rails in itertools.product([None, *DESIGN["threads"]], repeat=4):
        check_rails(rails)

    rng = random.Random(1)
    for paper in PAPERS:
        for thread_count, border_count in [(3, 0), (2, 2), (9, 6), (40, 12)]:
            check(rng, paper, thread_count, border_count)

    # Here one thread's pictures take more than a sheet, and its rails more than a row.
    for paper in ["a4", "letter"]:
        check(rng, paper, 1, 40)
