# kantha

Fits an embroiderer's motifs and borders to a quilt of any size. It chooses each border's repeats
and spacing, places the center and corners, and scatters small motifs through the open ground. It
writes full-size tracing pages, and prints the thread to buy and the stitches to pay for.

    stet build    # writes tmp/main
    tmp/main examples/lotus-pond.json --size 150x200cm --pages pages.pdf --preview quilt.svg

| Option | Meaning |
|-|-|
| `--size` | The finished quilt's width and height, in `mm`, `cm` or `in`, as in `60x80in` |
| `--pages FILE` | Writes a PDF with a map, a key to the threads and the tracing pages. Print it at actual size |
| `--paper` | `a4` (the default), `a3`, `a2`, `a1`, `a0`, `letter` or `tabloid` |
| `--overlap` | How many millimeters neighboring pages share, 15 by default |
| `--preview FILE` | Writes a picture of the whole quilt as SVG |

With only a size, it just prints the estimate, which is enough for a quote. It exits with 1 if the
design can't fit that size, 2 for a mistake in the design or the options, and 3 if a file can't be
read or written.

## Writing a design
A design is a JSON file, and all of its lengths are in millimeters.

```json
{
  "name": "Leaves",
  "threads": {"green": {"color": "#2f7a3d", "strands": 2}, "red": {"color": "#b3261e"}},
  "motifs": {
    "leaf": {
      "lines": {"green": "M0 8 Q15 -8 30 8 Q15 24 0 8 H22"},
      "stretch": {"min": 90, "max": 110}
    },
    "sun": {
      "lines": {"red": "M0 10 a10 10 0 0 1 20 0 a10 10 0 0 1 -20 0"},
      "scale": {"min": 80, "max": 1000}
    },
    "hut": {"lines": {"red": "M0 10 L10 0 L20 10 V24 H0 Z"}, "upright": true}
  },
  "borders": [
    {"width": 30, "motif": "leaf", "gap": {"min": 2, "max": 8}, "corner": "sun", "rail": "red"}
  ],
  "center": {"motif": "sun", "share": 40},
  "corners": {"motif": "sun", "share": 15},
  "scatter": {"motifs": ["leaf", "hut"], "spacing": 25}
}
```

Only `name`, `threads` and `motifs` are required at the top.

- **A motif** has `lines`, which gives SVG path data for each thread that it uses. `scale` is how
  far it may be resized in proportion, as a percentage of the drawing. `stretch` is how far it may
  then be lengthened or shortened along a border. Both are from 1 to 1000, and stay at 100 unless
  you say otherwise. An `upright` motif is never turned.
- **`borders`** go from the outside in. Draw a border's `motif` as it appears along the top, and its
  optional `corner` as it appears at the top left. `gap` is the space between repeats, so use 0 for
  a vine that has to join up. `rail` names a thread for a line along both of the border's edges.
- **`center` and `corners`** sit in the field inside the borders. `share` is the size to aim for, as
  a percentage of the field's shorter side. Draw the corner motif for the top left.
- **`scatter`** keeps its motifs at least `spacing` from every other. Change its `seed`, a whole
  number, for another arrangement.
- **`margin`** is the plain edge (15). **`clearance`** keeps motifs off the edges of their border or
  field (4). **`cloth`** is the preview's background color.
- **`stitching`** sets the estimate. It has `stitch`, from the start of one stitch to the next (5);
  the `thickness` of the layers (1.5); the `tail` that's used to start and end each line (60);
  `waste` as a percentage (10); and `stitches_per_hour` (600). Thread is the line's length, plus two
  thicknesses for each stitch and a tail for each line, times the thread's `strands`, plus waste.
  These defaults are guesses, so measure a sample before you set a price.

## What's proved, and what's tested
Proved:
- The repeats that are chosen for a border's sides are whole, keep to the limits on gaps, and fill
  each side to within a micrometer a repeat. At a given scale, a count is found whenever one exists.
- No two placed motifs overlap, and none leaves the quilt.
- The size that's chosen for every motif is within its limits of scale and stretch, and the angle
  that's chosen for an upright one is zero.
- The rows and the columns of pages each cover the whole quilt, neighbors share exactly the overlap,
  and the range of pages that's found for a motif leaves out none that shows it.

Checked on every run: a border, center or corner motif really has the space that was set aside for
it. If it didn't, the program would stop rather than write a bad pattern.

Only tested:
- Drawing the lines at the chosen sizes, angles and places, and so that opposite sides match.
  src/rules.tests measures the lines of generated designs.
- The PDF, and that overlaps count once. test/pages.py measures the ink on the pages, trims off the
  overlaps, and compares what's left with the estimate.
- Reading designs and outlines, the scatter's spacing and evenness, the preview and the estimate's
  totals.

With the example design, a bed quilt takes under 0.1 s, and one of 50 m a side takes about a minute.
