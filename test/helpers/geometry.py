"""Points and boxes. A box is its left, top, right and bottom."""
import math


def box_around(points):
    xs, ys = zip(*points)
    return (min(xs), min(ys), max(xs), max(ys))


def depth(point, box):
    """Returns how far inside the box the point is, which is negative if it's outside."""
    return min(point[0] - box[0], point[1] - box[1], box[2] - point[0], box[3] - point[1])


def is_near(these, those):
    return math.dist(these, those) < 0.001


def length_inside(start, end, box):
    enter, leave = 0, 1
    for axis in (0, 1):
        low, high, move = box[axis] - start[axis], box[axis + 2] - start[axis], end[axis] - start[axis]
        if move != 0:
            enter = max(enter, min(low / move, high / move))
            leave = min(leave, max(low / move, high / move))
        elif not low <= 0 < high:
            return 0
    return max(0, leave - enter) * math.dist(start, end)


def in_micrometers(points, shift=(0, 0)):
    return tuple((round(1000 * (x + shift[0])), round(1000 * (y + shift[1]))) for x, y in points)


def are_apart(a, b):
    return a[2] < b[0] or b[2] < a[0] or a[3] < b[1] or b[3] < a[1]


def gap_between(a, b):
    return math.hypot(max(0, a[0] - b[2], b[0] - a[2]), max(0, a[1] - b[3], b[1] - a[3]))
