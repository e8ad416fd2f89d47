"""Reads the preview."""
from xml.etree import ElementTree

from .geometry import in_micrometers


def read_preview(path, has_dots=False):
    """Returns the color and the points of each line. src/preview.tests ties them to the layout."""
    picture = ElementTree.parse(path).getroot()
    groups = {"#" + group.get("id"): group for group in picture.find("{*}defs")}
    lines = []
    for item in picture.find("{*}g"):
        shift = (float(item.get("x", 0)), float(item.get("y", 0)))
        for line in groups[item.get("href")] if item.get("href") else [item]:
            if has_dots and line.tag.endswith("circle"):
                continue
            color = tuple(byte / 255 for byte in bytes.fromhex(line.get("stroke")[1:]))
            points = [map(float, pair.split(",")) for pair in line.get("points").split()]
            lines.append((color, in_micrometers(points, shift)))
    return lines
