"""Looks for the dots that a script expects, on the tracing pages, the map and the preview."""
from .geometry import box_around, depth, in_micrometers
from .samples import GRAY


def check_page_spots(page, dots):
    """It has each dot in its frame whole, any other that reaches into it, and no line over them."""
    sheet = page.sheet
    found = [(spot.color, *in_micrometers(page.on_quilt([spot.at]))) for spot in sheet.spots]
    [width] = {spot.width for spot in sheet.spots}
    shown = page.shown()
    reaching = {dot for dot in dots if depth(dot[1], shown) > -1000 * width / 2}
    assert 1 <= width <= 2
    assert len(set(found)) == len(found) and reaching <= set(found) <= set(dots)
    for spot in sheet.spots:
        assert spot.lines_below == len(sheet.lines)
        if depth(spot.at, page.frame) > -0.001:
            assert depth(spot.at, spot.clip) > width / 2 - 0.001
    return found


def check_map_spots(sheet, size, dots):
    [edge] = [box_around(line.points) for line in sheet.lines if line.clip and line.color == GRAY]
    scale = (edge[2] - edge[0]) / size[0]
    places = in_micrometers([(spot.at[0] - edge[0]) / scale, (spot.at[1] - edge[1]) / scale] for spot in sheet.spots)
    assert sorted(zip((spot.color for spot in sheet.spots), places)) == dots


def check_preview_spots(preview, dots):
    spots = preview.spots()
    assert preview.marks[len(preview.lines()):] == spots, "a line is over a dot"
    for spot in spots:
        assert 1000 <= 2 * spot.radius <= 2000 and depth(spot.points[0], preview.view) >= spot.radius
    assert sorted((spot.color, *spot.points) for spot in spots) == dots
