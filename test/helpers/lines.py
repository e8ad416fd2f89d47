"""Looks for the lines that a script expects, on the tracing pages and the map."""
import math

from .geometry import box_around, in_micrometers, is_near
from .samples import GRAY


def check_page_lines(pages, size, expected):
    """Each sheet has every line that crosses its frame, in its place to a micrometer, and no other."""
    boxes = {line: box_around(line[1]) for line in expected}
    traced = set()
    for place, page in pages.items():
        lines = [line for line in page.sheet.lines if line.clip]
        assert all(is_near(line.clip, page.frame) and not line.is_dashed and 0.3 < line.width < 0.4 for line in lines)
        found = [(line.color, in_micrometers(page.on_quilt(line.points))) for line in lines]
        left, top, right, bottom = page.shown()
        crossing = {
            line for line, box in boxes.items()
            if box[0] <= right and left <= box[2] and box[1] <= bottom and top <= box[3]
        }
        assert len(set(found)) == len(found) and crossing <= set(found) <= set(expected), place
        traced.update(found)

    # The last sheet reaches the quilt's far corner.
    assert right >= 1000 * size[0] and bottom >= 1000 * size[1]
    return traced


def check_map_lines(sheet, pages, size, expected):
    """It's the whole pattern in miniature, with each sheet's row and column in that sheet's place."""
    lines = [line for line in sheet.lines if line.clip]
    [edge] = [box_around(line.points) for line in lines if line.color == GRAY]
    left, top, right, bottom = lines[0].clip
    assert 5 < left < edge[0] < edge[2] < right < sheet.size[0] - 5
    assert 5 < top < edge[1] < edge[3] < bottom < sheet.size[1] - 5
    scale = (edge[2] - edge[0]) / size[0]

    def enlarged(point):
        return ((point[0] - edge[0]) / scale, (point[1] - edge[1]) / scale)

    assert sorted((line.color, in_micrometers(map(enlarged, line.points))) for line in lines) == sorted(expected)
    frames = [box_around(line.points) for line in sheet.lines if line.is_dashed]
    for (row, column), page in pages.items():
        [(x, y)] = [label.at for label in sheet.labels if label.text == f"{row + 1}-{column + 1}"]
        [frame] = [box for box in frames if box[0] < x < box[2] and box[1] < y < box[3]]
        assert math.dist(enlarged(frame), page.corner) * scale < 0.002
