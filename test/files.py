#!/usr/bin/env python3
"""Tries every pair of good and bad outputs, and looks at all that's in the folder afterward."""
import itertools
import json
import os
import subprocess
import tempfile
from pathlib import Path

from helpers.samples import DESIGN

# Each name, and the file that it leads to.
GOOD = {
    "new": "new", "./new": "new", "folder/../new": "new", "link to new": "new",
    "folder/new": "folder/new", "link to folder/new": "folder/new",
    "old": "old", "link to old": "old", "other": "other", "/dev/null": None,
}
DESIGNS = ["design.json", "link to design.json"]
UNWRITABLE = ["missing/new", "folder/missing/new", "/dev/missing/new", "old/new", "folder", "pipe", "n" * 300, "unmade/"]


def contents():
    return {str(path): path.read_bytes() if path.is_file() and not path.is_symlink() else None for path in Path().rglob("*")}


def check(pages, preview):
    Path("design.json").write_text(json.dumps(DESIGN))
    Path("old").write_text("kept")
    Path("other").write_text("kept")
    os.mkdir("folder")
    os.mkfifo("pipe")
    for name in ["new", "old", "folder", "design.json"]:
        os.symlink(name, "link to " + name)

    before = contents()
    arguments = ["design.json", "-s", "30x30cm", "--pages", pages, "--preview", preview]
    result = subprocess.run([os.environ["PROGRAM"], *arguments], capture_output=True)
    changed = {name: now for name, now in contents().items() if before.get(name, "missing") != now}
    assert before.keys() <= contents().keys()
    if pages in GOOD and preview in GOOD and GOOD[pages] != GOOD[preview]:
        written = {GOOD[pages]: b"%PDF", GOOD[preview]: b"<svg"}
        written.pop(None, None)
        assert result.returncode == 0 and {name: now[:4] for name, now in changed.items()} == written, arguments
    else:
        assert result.returncode != 0 and not result.stdout and not changed, arguments
    return result.returncode


if __name__ == "__main__":
    home = os.getcwd()
    for pages, preview in itertools.product([*GOOD, *DESIGNS, *UNWRITABLE], repeat=2):
        with tempfile.TemporaryDirectory(dir=home) as folder:
            os.chdir(folder)
            code = check(pages, preview)
            os.chdir(home)

        # If there's a fault of each kind, either may be the one that's reported.
        is_clash = pages in DESIGNS or preview in DESIGNS or GOOD.get(pages, pages) == GOOD.get(preview, preview)
        is_unwritable = pages in UNWRITABLE or preview in UNWRITABLE
        assert code in ([2] * is_clash + [3] * is_unwritable or [0]), (pages, preview, code)
