#!/usr/bin/env python3
"""Runs README.md's example, which has to print just the summary that's shown there."""
import os
import re
import subprocess
from pathlib import Path

PROJECT = Path(__file__).resolve().parent.parent

if __name__ == "__main__":
    readme = (PROJECT / "README.md").read_text(encoding="utf-8")
    [command] = re.findall(r"^tmp/main (.*)", readme, re.M)
    [summary] = re.findall(r"^```text\n(.*?)^```", readme, re.M | re.S)
    design, *options = command.split()
    assert subprocess.check_output([os.environ["PROGRAM"], PROJECT / design, *options], text=True) == summary
    assert Path("pages.pdf").read_bytes().startswith(b"%PDF") and Path("quilt.svg").read_bytes().startswith(b"<svg")
