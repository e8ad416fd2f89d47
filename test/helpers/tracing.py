"""Finds the tracing pages among the printed sheets, and joins them as an embroiderer would."""
import re
from dataclasses import dataclass

from .geometry import box_around, in_micrometers, is_near
from .printer import Sheet
from .samples import GRAY


@dataclass
class Page:
    """A tracing sheet that's been joined to the rest. Its frame's top left is at `corner` on the quilt."""
    sheet: Sheet
    frame: tuple
    corner: tuple

    def on_quilt(self, points):
        return [(x + self.corner[0] - self.frame[0], y + self.corner[1] - self.frame[1]) for x, y in points]

    def box_on_quilt(self, box):
        return box_around(self.on_quilt([box[:2], box[2:]]))

    def shown(self):
        """Returns the part of the quilt that's in the frame, in micrometers."""
        return box_around(in_micrometers(self.on_quilt([self.frame[:2], self.frame[2:]])))


def tracing_sheets(sheets):
    """Returns the sheets that are labeled with a row and a column, by those numbers from 0."""
    found, totals = {}, set()
    for sheet in sheets:
        for label in sheet.labels:
            if numbers := re.match(r"Row (\d+) of (\d+), column (\d+) of (\d+)", label.text):
                row, rows, column, columns = map(int, numbers.groups())
                assert (row - 1, column - 1) == divmod(len(found), columns)
                found[row - 1, column - 1] = sheet
                totals.add((rows, columns))

    [(rows, columns)] = totals
    assert len(found) == rows * columns
    return found


def guides(sheet):
    """Returns the sheet's frame, the centers of its crosses, and the boxes of its dashed lines."""
    lines = [line for line in sheet.lines if not line.clip and line.width < 0.2]
    assert all(line.color == GRAY and line.width > 0.1 for line in lines)
    solid = [line.points for line in lines if not line.is_dashed]
    [frame] = [box_around(points) for points in solid if len(points) == 5]
    arms = [points for points in solid if len(points) == 2]
    level = sorted(((a[0] + b[0]) / 2, a[1]) for a, b in arms if a[1] == b[1] and a[0] != b[0])
    plumb = sorted((a[0], (a[1] + b[1]) / 2) for a, b in arms if a[0] == b[0] and a[1] != b[1])
    assert len(level) == 4 and all(any(is_near(one, other) for other in plumb) for one in level)
    return frame, level, [box_around(line.points) for line in lines if line.is_dashed]


def join(before, sheet, axis):
    """Lays a sheet's cut edge on a dashed line of the one before, so that their crosses match.

    Returns how far its frame is then from the other's, across if `axis` is 0 and down if it's 1.
    """
    frame, crosses, dashed = guides(before)
    next_frame, next_crosses, _ = guides(sheet)
    far = sorted(crosses, key=lambda cross: cross[axis])[2:]
    near = sorted(next_crosses, key=lambda cross: cross[axis])[:2]
    steps = []
    for box in dashed:
        shift = (box[0] - next_frame[0], box[1] - next_frame[1])
        laid = [(x + shift[0], y + shift[1]) for x, y in near]
        if box[axis] == box[axis + 2] and all(map(is_near, laid, far)):
            # Both sheets have to show the crosses, even after the cut.
            assert all(box[axis] < cross[axis] < frame[axis + 2] for cross in far)
            assert is_near([box[1 - axis], box[3 - axis]], [frame[1 - axis], frame[3 - axis]])
            steps.append(box[axis] - frame[axis])

    [step] = steps
    return step


def assemble(sheets, overlap):
    """Joins the sheets by their guides alone, and returns a Page for each row and column."""
    corners, pages = {(0, 0): (0, 0)}, {}
    for (row, column), sheet in sheets.items():
        frame, _, dashed = guides(sheet)
        neighbors = [(row, column - 1), (row - 1, column), (row, column + 1), (row + 1, column)]
        assert len(dashed) == sum(neighbor in sheets for neighbor in neighbors)
        for axis, before in enumerate(neighbors[:2]):
            if before in sheets:
                step = join(sheets[before], sheet, axis)
                assert is_near([frame[axis + 2] - frame[axis] - step], [overlap])
                x, y = corners[before]
                corner = (x + step, y) if axis == 0 else (x, y + step)
                assert is_near(corners.setdefault((row, column), corner), corner)
        pages[row, column] = Page(sheet, frame, corners[row, column])
    return pages
