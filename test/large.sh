#!/bin/sh
# Runs a quilt of 10 m a side, far larger than any bed, through every output.
set -eu

cat > design.json <<'END'
{
  "name": "Dots",
  "threads": {"red": {"color": "#b22222"}},
  "motifs": {"dot": {"lines": {"red": "M0 8 a8 8 0 0 1 16 0 a8 8 0 0 1 -16 0"}}},
  "borders": [{"width": 35, "motif": "dot", "gap": {"min": 2, "max": 6}, "corner": "dot"}],
  "scatter": {"motifs": ["dot"], "spacing": 20}
}
END

"$PROGRAM" design.json --size 1000x1000cm --pages pages.pdf --preview preview.svg > out
grep -q 'top, bottom  *495  16.0 mm  4.0 mm' out
grep -q 'Tracing pages: 2320 of a4' out
test "$(grep -c '(Row ' pages.pdf)" = 2320

scattered=$(awk '$1 == "scattered" { gsub(",", "", $4); print $4 }' out)
test "$scattered" -gt 30000
test "$(grep -c '<use ' preview.svg)" = $((scattered + 4 * 495 + 4))

# Thin streaks leave thousands of places to fill. These two look alike, and a third is too long.
cat > design.json <<'END'
{
  "name": "Rain",
  "threads": {"white": {"color": "#ffffff"}, "silver": {"color": "#c0c0c0"}},
  "motifs": {
    "long": {"lines": {"white": "M0 0 H200"}, "upright": true},
    "short": {"lines": {"silver": "M0 0 H150"}, "upright": true},
    "endless": {"lines": {"white": "M-100000 100000 L100000 -100000"}, "scale": {"min": 1000, "max": 1000}}
  },
  "scatter": {"motifs": ["long", "short", "endless"], "spacing": 5}
}
END

"$PROGRAM" design.json --size 1000x1000cm --pages pages.pdf --preview preview.svg > out
test "$(tail -n 1 out)" = 'Left out of the scatter: endless'
scattered=$(grep -c '<use ' preview.svg)
test "$scattered" -gt 40000
test "$(grep -c '([AB]) Tj' pages.pdf)" -gt "$scattered"

# The finest border of knots has 19,900 to a side, and each takes one stitch.
cat > design.json <<'END'
{
  "name": "Knots",
  "threads": {"red": {"color": "#b22222"}},
  "motifs": {"knot": {"lines": {"red": "M0 0 z"}}},
  "borders": [{"width": 10, "motif": "knot", "gap": {"min": 0.5, "max": 0.5}}]
}
END

"$PROGRAM" design.json --size 1000x1000cm --pages pages.pdf --preview preview.svg > out
grep -q 'Work: 79,600 stitches' out
test "$(grep -c "<use href='#d" preview.svg)" = 79600

# A ground may have a million runs. Here a fence of 999 posts cuts each of 1,000 rows into 1,000.
posts=$(seq 0 4 3992 | awk '{ printf "M%d 0 v1998 ", $1 }')
cat > design.json <<END
{
  "name": "Fence",
  "threads": {"red": {"color": "#b22222"}},
  "motifs": {"fence": {"lines": {"red": "$posts"}}},
  "margin": 0,
  "clearance": 0.5,
  "center": {"motif": "fence", "share": 100},
  "ground": {"thread": "red", "spacing": 2, "stitch": 3}
}
END

"$PROGRAM" design.json --size 4000x1999mm --pages pages.pdf --preview preview.svg > out
grep -q 'across  red  *1,000  2.0 mm  1,000,000  3000.00 m' out
test "$(grep -c "stroke-width='0.6'" preview.svg)" = 1000000

# One more row is too many.
code=0
"$PROGRAM" design.json --size 4000x1999.001mm 2> err || code=$?
test "$code" = 1
grep -q 'the ground would have over a million runs' err
