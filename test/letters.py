#!/usr/bin/env python3
"""Makes up quilts with look-alike motifs, and works out each copy's threads as a tracer would."""
import math
import random

from helpers.geometry import depth, gap_between, length_inside
from helpers.key import read_key
from helpers.labels import ink_of, is_letter
from helpers.preview import read_preview
from helpers.program import run
from helpers.tracing import assemble, tracing_sheets

ANGLES = [step * math.pi / 24 for step in range(49)]
RING = [(5 + 5 * math.cos(angle), 5 + 5 * math.sin(angle)) for angle in ANGLES]

# No two of these are alike, however they're turned or mirrored. Each is a list of lines.
SHAPES = {
    "knot": [[(0, 0)]],
    "streak": [[(0, 0), (4, 0), (10, 0)]],
    "ring": [RING],
    "eye": [RING, [(5, 5)]],
    "square": [[(0, 0), (10, 0), (10, 10), (0, 10), (0, 0)]],
    "window": [[(0, 0), (10, 0), (10, 10), (0, 10), (0, 0)], [(5, 0), (5, 10)], [(0, 5), (10, 5)]],
    "hook": [[(0, 10), (0, 0), (7, 0), (7, 3)]],
    "flag": [[(0, 10), (0, 0)], [(0, 0), (6, 2), (0, 4)]],
}


def redrawn(rng, shape, threads):
    """Returns the shape in another size, with its lines in another order, direction and number."""
    scale, angle = rng.uniform(1.5, 3), math.radians(rng.choice([0, 0, 45, 90]))
    cos, sin = scale * math.cos(angle), scale * math.sin(angle)
    lines = []
    for line in SHAPES[shape]:
        line = [(x * cos - y * sin, x * sin + y * cos) for x, y in line][::rng.choice([1, -1])]
        lines += [line[:2], line[1:]] if len(line) > 2 and rng.random() < 0.5 else [line]
    rng.shuffle(lines)
    paths = {}
    for at, line in enumerate(lines):
        thread = threads[at % len(threads)]
        paths[thread] = paths.get(thread, "") + "M" + " ".join(f"{x:.3f} {y:.3f}" for x, y in line) + " h0 "
    return {"lines": paths}


def design_of(motifs, **members):
    """Thread n has the color n, so that the preview says which thread a line really takes."""
    used = max(int(thread) for motif in motifs.values() for thread in motif["lines"])
    threads = {str(number): {"color": f"#{number:06x}"} for number in range(1, used + 1)}
    return {"name": "Letters", "threads": threads, "motifs": motifs, **members}


def threads_and_lines(marks):
    """Returns the numbers of a copy's threads, and its lines and dots in millimeters."""
    threads = {int.from_bytes(bytes(round(255 * part) for part in mark.color), "big") for mark in marks}
    return threads, [[(x / 1000, y / 1000) for x, y in mark.points] for mark in marks]


def threads_by_letter(printed):
    """Returns the numbers of the threads that have a picture with each letter."""
    threads = {}
    for number, entry in read_key(printed).items():
        for picture in entry.pictures:
            if picture.letter:
                threads.setdefault(picture.letter, set()).add(number)
    return threads


def read_page_letters(printed, overlap):
    """Returns each letter and its ink's box on the quilt. It's whole on every sheet that it reaches."""
    found, frames = {}, {}
    for place, page in assemble(tracing_sheets(printed), overlap).items():
        frames[place] = page.box_on_quilt(page.frame)
        for label in page.sheet.labels:
            assert label.color == ((0.5, 0.5, 0.5) if is_letter(label) else (0, 0, 0))
            if is_letter(label):
                assert 2 <= label.size <= 3 and label.clip is None and gap_between(ink_of(label), page.frame) < 3
                box = tuple(round(side, 4) for side in page.box_on_quilt(ink_of(label)))
                found.setdefault((label.text, tuple(round(side * 1000 + 0.25) for side in box)), (box, []))[1].append(place)
    for box, places in found.values():
        assert all(place in places for place, frame in frames.items() if gap_between(box, frame) == 0)
    return [(text, box) for (text, _), (box, _) in found.items()]


def lettered_threads(design, options, overlap=15):
    """Checks that each copy's letter leads to its threads, and returns those of the lettered ones."""
    _, printed = run(design, f"{options} --overlap {overlap}")
    copies = [threads_and_lines(marks) for marks in read_preview("out.svg").copies]
    key, letters = threads_by_letter(printed), {}
    for text, box in read_page_letters(printed, overlap):
        middle = ((box[0] + box[2]) / 2, (box[1] + box[3]) / 2)
        owner = min(range(len(copies)), key=lambda at: distance_to(copies[at][1], middle))
        threads, lines = copies[owner]
        assert distance_to(lines, middle) < 4 and owner not in letters and key[text] == threads
        for line in lines:
            assert not any(length_inside(start, end, box) for start, end in zip(line, line[1:]))
            assert len(line) > 1 or depth(line[0], box) < -0.9
        letters[owner] = text

    lettered = {thread for at in letters for thread in copies[at][0]}
    assert set(letters.values()) == set(key) and not any(map(is_letter, printed[0].labels))
    assert all((at in letters) == bool(threads & lettered) for at, (threads, _) in enumerate(copies))
    assert bool(key) == any("aren't traced" in label.text for sheet in printed for label in sheet.labels)
    return lettered


def distance_to(lines, point):
    least = math.inf
    for line in lines:
        for (x, y), (to_x, to_y) in zip(line, line[1:] or line):
            dx, dy = to_x - x, to_y - y
            along = min(1, max(0, ((point[0] - x) * dx + (point[1] - y) * dy) / (dx * dx + dy * dy or 1)))
            least = min(least, math.dist(point, (x + along * dx, y + along * dy)))
    return least


def check_made_up(rng):
    """Each motif has threads of its own, so it needs a letter just if another has its shape."""
    shapes = [rng.choice(list(SHAPES)) for _ in range(rng.randint(2, 7))]
    motifs = {
        f"{shape} {at}": redrawn(rng, shape, [str(2 * at + 1), str(2 * at + 2)][:rng.randint(1, 2)])
        for at, shape in enumerate(shapes)
    }
    first, *rest = motifs
    design = design_of(motifs, scatter={"motifs": rest, "spacing": 25})
    design.update(rng.choice([
        {"center": {"motif": first, "share": 20}},
        {"corners": {"motif": first, "share": 20, "mirror": rng.random() < 0.5}},
        {"borders": [{"width": 55, "motif": first, "gap": {"min": 20, "max": 90}, "corner": first}]},
    ]))
    alike = [motif for motif, shape in zip(motifs.values(), shapes) if shapes.count(shape) > 1]
    found = lettered_threads(design, "-s 50x60cm", rng.choice([1, 15]))
    assert found == {int(thread) for motif in alike for thread in motif["lines"]}, design


def check_pair(one, other, are_alike, is_upright=True, **members):
    motifs = {name: {"lines": lines, "upright": is_upright} for name, lines in [("one", one), ("other", other)]}
    design = design_of(motifs, **{"scatter": {"motifs": ["one", "other"], "spacing": 20}, **members})
    assert bool(lettered_threads(design, "-s 30x40cm")) == are_alike, (one, other)


def check_pairs():
    square, diamond, circle = "M0 0 H40 V40 H0 Z", "M0 10 L10 0 20 10 10 20 Z", "M0 0 a{0} {0} 0 1 1 0 0.001"
    check_pair({"1": "M0 20 L20 0 40 20 20 40 Z"}, {"2": diamond}, True)
    check_pair({"1": circle.format(3)}, {"2": circle.format(30)}, True)
    check_pair({"1": square, "2": "M10 10 L30 30"}, {"2": square, "1": "M10 10 L30 30"}, True)

    # A letter stays by its own lines, even if the next motif's are nearer to its middle.
    check_pair({"1": "M0 90 V0 H90"}, {"2": "M0 9 V0 H9"}, True, scatter={"motifs": ["one", "other"], "spacing": 5})

    # README.md says how near is the same.
    check_pair({"1": square}, {"2": "M0 0 H40 V39.2 H0 Z"}, True)
    check_pair({"1": square}, {"2": "M0 0 H40 V37 H0 Z"}, False)
    check_pair({"1": square}, {"2": square + " M20 0 h0"}, False)

    # These can't be given the wrong thread.
    check_pair({"1": square}, {"1": "M0 0 H20 V20 H0 Z"}, False)
    check_pair({"1": square, "2": diamond}, {"1": square, "2": diamond}, False)
    check_pair({"1": square}, {"2": "M0 0 H400 V400 H0 Z"}, False)

    # These are only alike once the quilt has turned or mirrored one of them.
    check_pair({"1": square}, {"2": diamond}, False)
    check_pair({"1": square}, {"2": diamond}, True, is_upright=False)
    for mirror in (False, True):
        corners, center = {"motif": "one", "share": 20, "mirror": mirror}, {"motif": "other", "share": 20}
        check_pair({"1": "M0 30 V0 H20"}, {"2": "M20 30 V0 H0"}, mirror, scatter=None, corners=corners, center=center)


def check_stretched():
    motifs = {"tile": {"lines": {"1": "M0 0 H20 V20 H0 Z"}, "stretch": {"min": 100, "max": 200}}}
    motifs["brick"] = {"lines": {"2": "M0 0 H30 V20 H0 Z"}}
    border = {"width": 30, "motif": "tile", "gap": {"min": 10, "max": 10}}
    design = design_of(motifs, borders=[border], center={"motif": "brick", "share": 20})
    assert lettered_threads(design, "-s 130x130mm") == {1, 2}
    assert lettered_threads(design, "-s 150x150mm") == set()


def check_many():
    """The letters go on past Z."""
    motifs = {str(number): {"lines": {str(number): "M0 0 h0"}} for number in range(1, 61)}
    design = design_of(motifs, scatter={"motifs": list(motifs), "spacing": 20})
    assert lettered_threads(design, "-s 30x40cm") == set(range(1, 61))


def check_edge():
    """A knot on the quilt's very edge has its letter too."""
    motifs = {name: {"lines": {name: "M0 0 h0"}} for name in "12"}
    features = {"center": {"motif": "1", "share": 9}, "corners": {"motif": "2", "share": 9}}
    assert lettered_threads(design_of(motifs, margin=0, clearance=0.001, **features), "-s 190x265mm") == {1, 2}


if __name__ == "__main__":
    rng = random.Random(1)
    for _ in range(40):
        check_made_up(rng)
    check_pairs()
    check_stretched()
    check_many()
    check_edge()
