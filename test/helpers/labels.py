"""Reads the letters and the pattern code, which are on the key and the tracing pages alike."""
import re

from .geometry import depth
from .tracing import guides, tracing_sheets


def is_letter(label):
    return re.fullmatch("[A-Z]+", label.text)


def ink_of(label):
    """Helvetica's capitals are about 0.7 of their size, both ways."""
    x, y = label.at
    return (x, y - 0.7 * label.size, x + 0.7 * label.size * len(label.text), y)


def read_code(printed):
    """Returns the code that's on every sheet, where neither the printer nor the cut takes it off."""
    frame, _, _ = guides(tracing_sheets(printed)[0, 0])
    codes = set()
    for sheet in printed:
        [label] = [label for label in sheet.labels if "Pattern " in label.text]
        code = re.search(r"Pattern ([A-Za-z0-9]{6,8})\b", label.text)
        left, top, right, bottom = label.box(code.end())
        assert left > frame[0] - 0.001 and top > frame[3] and depth((right, bottom), (0, 0, *sheet.size)) > 5
        codes.add(code[1])

    [code] = codes
    assert any(label.text == f"Pattern {code}" for label in printed[0].labels)
    return code
