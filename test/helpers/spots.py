"""Looks for the dots that a script expects, on the tracing pages, the map and the preview."""
from xml.etree import ElementTree

from .geometry import box_around, depth, in_micrometers
from .samples import GRAY


def check_page_spots(page, dots):
    """It has each dot in its frame whole, any other that reaches into it, and no line over them."""
    sheet = page.sheet
    found = [(spot.color, *in_micrometers(page.on_quilt([spot.at]))) for spot in sheet.spots]
    [width] = {spot.width for spot in sheet.spots}
    shown = page.shown()
    reaching = {dot for dot in dots if depth(dot[1], shown) > -1000 * width / 2}
    assert 1 <= width <= 2
    assert len(set(found)) == len(found) and reaching <= set(found) <= set(dots)
    for spot in sheet.spots:
        assert spot.lines_below == len(sheet.lines)
        if depth(spot.at, page.frame) > -0.001:
            assert depth(spot.at, spot.clip) > width / 2 - 0.001
    return found


def check_map_spots(sheet, size, dots):
    [edge] = [box_around(line.points) for line in sheet.lines if line.clip and line.color == GRAY]
    scale = (edge[2] - edge[0]) / size[0]
    places = in_micrometers([(spot.at[0] - edge[0]) / scale, (spot.at[1] - edge[1]) / scale] for spot in sheet.spots)
    assert sorted(zip((spot.color for spot in sheet.spots), places)) == dots


def check_preview_spots(dots):
    picture = ElementTree.parse("out.svg").getroot()
    left, top, width, height = map(float, picture.get("viewBox").split())
    view = box_around(in_micrometers([(left, top), (left + width, top + height)]))
    groups = {"#" + group.get("id"): group for group in picture.find("{*}defs")}
    found = []
    for use in picture.iterfind("{*}g/{*}use"):
        assert not found or groups[use.get("href")].find("{*}polyline") is None, "a line is over a dot"
        for circle in groups[use.get("href")].iterfind("{*}circle"):
            x, y, radius = (float(circle.get(name)) for name in ("cx", "cy", "r"))
            [at] = in_micrometers([(x, y)], (float(use.get("x")), float(use.get("y"))))
            assert 1 <= 2 * radius <= 2 and depth(at, view) >= 1000 * radius
            found.append((tuple(byte / 255 for byte in bytes.fromhex(circle.get("fill")[1:])), at))
    assert sorted(found) == dots
