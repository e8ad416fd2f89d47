"""Reads the key to the threads."""
import itertools
import re
from dataclasses import dataclass, field

from .geometry import are_apart, box_around, depth, gap_between
from .labels import ink_of, is_letter
from .samples import BLACK


@dataclass
class Picture:
    box: tuple  # around its ink
    marks: list  # the color and the points of each line and dot
    letter: str = None


@dataclass
class Entry:
    """What's under one thread's number."""
    words: list  # its rows of text, from its first heading on
    headings: list = field(default_factory=list)  # each one's sample color and text, a sheet at a time
    pictures: list = field(default_factory=list)


def key_sheets(printed):
    return [sheet for sheet in printed if sheet.labels[0].text == "Threads"]


def read_key(printed):
    """Returns the Entry for each thread's number, and checks that nothing is cut off or overlaps."""
    key = {}
    for sheet in key_sheets(printed):
        assert not any(mark.clip for mark in sheet.lines + sheet.spots)
        samples = [(ink_box(line.points, line.width), line.color) for line in sheet.lines if line.width > 0.9]
        pictures = read_pictures(sheet)
        items = [(label.box(), label) for label in sheet.labels] + [(each.box, each) for each in pictures]
        boxes = [box for box, _ in samples + items]
        assert all(depth(corner, (0, 0, *sheet.size)) > 5 for box in boxes for corner in (box[:2], box[2:]))
        assert all(are_apart(a, b) for a, b in itertools.combinations(boxes, 2))

        # Each sheet has to say for itself whose pictures it has. The last item is its footer.
        entry = None
        for box, item in sorted(items, key=lambda item: item[0][1])[:-1]:
            if isinstance(item, Picture):
                entry.pictures.append(item)
            elif is_letter(item):
                assert any("aren't traced" in label.text for label in sheet.labels)
                give_letter(item, pictures)
            elif samples and box[1] < samples[0][0][1] < box[3]:
                entry = key.setdefault(int(re.match(r"\d+", item.text)[0]), Entry([item.text]))
                entry.headings.append((samples.pop(0)[1], item.text))
            elif entry:
                entry.words.append(item.text)
        assert not samples, "a sample line has no heading beside it"
    return key


def give_letter(label, pictures):
    picture = min(pictures, key=lambda picture: gap_between(picture.box, ink_of(label)))
    assert gap_between(picture.box, ink_of(label)) < 3 and picture.letter is None
    picture.letter = label.text


def ink_box(points, width):
    left, top, right, bottom = box_around(points)
    return (left - width / 2, top - width / 2, right + width / 2, bottom + width / 2)


def read_pictures(sheet):
    """Gathers the lines and dots whose boxes touch, and checks that no gray is drawn over black."""
    marks = [((at, 1), line.color, line.points, line.width) for at, line in enumerate(sheet.lines) if line.width < 0.9]
    marks += [((spot.lines_below, 0), spot.color, [spot.at], spot.width) for spot in sheet.spots]
    pictures = []
    for _, color, points, width in sorted(marks, key=lambda mark: mark[0]):
        assert color == BLACK or (len(set(color)) == 1 and 0.65 < color[0] < 0.9)
        whole = Picture(ink_box(points, width), [(color, points)])
        for other in [other for other in pictures if not are_apart(whole.box, other.box)]:
            assert color == BLACK or all(below != BLACK for below, _ in other.marks)
            pictures.remove(other)
            corners = [whole.box[:2], whole.box[2:], other.box[:2], other.box[2:]]
            whole = Picture(box_around(corners), whole.marks + other.marks)
        pictures.append(whole)
    return pictures
