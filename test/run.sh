#!/bin/sh
# Tests the output and exit codes of the built program, $PROGRAM. It runs in an empty folder.
set -eu

cat > design.json <<'END'
{
  "name": "Tiles",
  "threads": {"red": {"color": "#b22222"}},
  "motifs": {"tile": {"lines": {"red": "M0 0 h20 v20 h-20 z"}}},
  "borders": [{"width": 30, "motif": "tile", "gap": {"min": 5, "max": 15}}]
}
END

"$PROGRAM" design.json --size 39x69cm > out
grep -q 'top, bottom  *10  20.0 mm  10.0 mm' out
grep -q 'left, right  *20  20.0 mm  10.0 mm' out

code=0
"$PROGRAM" design.json --size 9x69cm 2> err || code=$?
test "$code" = 1
grep -q 'too small' err

"$PROGRAM" --help | grep -q usage
