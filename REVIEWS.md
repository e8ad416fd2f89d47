# Reviews

## 2027-01-09, at 49ee8c4

### Tried
- 3,000 random designs, with borders, dots, upright and mirrored corners, scatters and grounds. 507
  were refused as misfits, and none panicked. For the rest, a separate script worked out the
  estimate from the preview, sampled the ground's rows against its rules, and found each line on its
  pages. All agreed. The PDF was read by test/printer.py, and not by a real viewer.
- Outputs that reach the design or each other through links, `..` and /dev/stdin. A design that's
  cut short, has a byte order mark or a repeated key, or is one of the program's own outputs.
- Bengali, markup and control characters in the design's name, odd sizes and path data, and extreme
  numbers.
- Quilts of 10 m a side and 100 m long, a motif of 100,000 points, and a scatter of 300 kinds.
- The lotus example from cushion size up, and scatters in narrow fields, which showed the one bug.

### Bug: the scatter leaves out motifs that there's room for
NOTES.md says "No border or motif is dropped", and README.md that the scatter fills the field evenly.
In a tight field neither holds. The program exits with 0, and the only sign is the summary's count.

**A motif is missing.** Run `tmp/main examples/lotus-pond.json --size 50x65cm`.
- Right: the quilt has all four of the scatter's motifs. They fit, since it does with `"seed": 3`.
- Seen: 1 bird, 1 tree, **0 flowers** and 3 stars. There's no flower at `45x75cm` either.

**A narrow field is nearly bare.** Run this with `--size 1500x95mm`.

```json
{"name": "Band", "threads": {"red": {"color": "#b22222"}},
 "motifs": {"hut": {"lines": {"red": "M0 20 L20 0 L40 20 V56 H0 Z"}, "upright": true}},
 "scatter": {"motifs": ["hut"], "spacing": 24}}
```

- Right: huts all along the band. Inside the clearance it's 1462 by 57 mm, which has room for 23.
- Seen: **2 huts,** with about 500 mm of bare cloth at each end. At `1500x96mm` there are 7, with a
  bare stretch of 445 mm. At `1500x94mm`, where they fit exactly, there's none, and it quotes 0 stitches.

### For the owner to decide
1. **Should a size be refused if a scattered motif has no room at all?** The lotus example at
   `50x50cm` has no scatter, and at `60x60cm` has only stars. Both exit with 0. A test expects this,
   but NOTES.md says that no motif is dropped, and a buyer gets a different design. Nor is a
   scattered motif shrunk to fit: one of 300 mm that may go down to 10% is left off a `30x100cm` quilt.
2. **Should a command that fails leave the old pages alone?** `--pages old.pdf --preview missing/q.svg`
   exits with 3 because the folder is missing, but has already replaced old.pdf. And
   `--pages q.svg --preview q.svg`, where q.svg is new, exits with 2 but leaves a PDF by that name.
3. **Should knots be refused if they're too close to tell apart?** A border of `M0 0 z` with a gap of
   1 mm is accepted, and every knot is priced. Their spots are 1.8 mm across, so they run together
   on the page, and a tracer can't see where each goes.
4. **Is the finest scatter too slow?** Single dots 2 mm apart at `230x250cm` took 117 s, just for the
   estimate (849,401 knots). README.md says a little over a minute. The lotus example with such
   dots 5 mm apart took 3.5 s.

## 2027-01-09, at 841864b

### Tried
- 4,000 random paths, with every command and terse spellings, against a separate reader of SVG paths.
  All agreed in their lines' lengths, boxes and ends.
- 4,000 random borders, against a search of every scale and count. None that fits was refused. 32
  differed, by one repeat or by taking up the micrometer a repeat that README.md allows.
- 3,000 crowded fields. None of the 765 that were refused would fit at 25 other pairs of scales.
  Both examples at 2,800 sizes each: neither panicked, or was refused with both sides over 60 cm.
- Reading the key as a tracer would, the code after redrawing a motif, and scatters of thin motifs.
  There's no PDF viewer here, so the sheets were again read by test/printer.py.
- Outputs that are pipes, folders or links, a full disk for the summary, and six runs that write one
  file at once. Nulls, fractions and misspelled members in a design, and odd options.
- Seed stitch, finely traced outlines and grounds on a double bed's quilt. None took over 2 s.

### Bug: the sheets don't always say which thread a line takes
README.md says "The key says which thread each line takes, even in black and white." In these two
cases it doesn't, and there's no warning, so a quilt can be stitched in the wrong thread.

**Motifs of one shape.** Run this with `--size 60x80cm --pages a.pdf`. Then swap the two motifs'
threads, and run it again.

```json
{"name": "Diamonds", "threads": {"white": {"color": "#ffffff"}, "silver": {"color": "#c0c0c0"}},
 "motifs": {"big": {"lines": {"white": "M0 20 L20 0 40 20 20 40 Z"}},
            "small": {"lines": {"silver": "M0 10 L10 0 20 10 10 20 Z"}}},
 "scatter": {"motifs": ["big", "small"], "spacing": 20}}
```

- Right: the sheets show whether the big diamonds are white or silver.
- Seen: **the two PDFs are the same, byte for byte, but for the pattern code.** The key has the same
  picture under both threads, and all 143 diamonds are in one gray, even on a color printer.

**A rail between two borders.** Run `tmp/main examples/lotus-pond.json --size 150x200cm --pages a.pdf`.
- Right: the key gives the line between borders 2 and 3 to indigo, as NOTES.md and the estimate do.
- Seen: it says "Rails of border 3" under madder, and "Rails of borders 1, 2" under indigo, so
  **both threads have that 6.2 m line.** No sheet says that the outer border's thread wins, or that
  borders are numbered from the outside. Only the ink's color tells, and two pale threads print alike.

### Bug: a scatter of thin motifs is patchy, even in a roomy field
This may be more of the last review's bug, but README.md says that a roomy field is filled evenly.
Run this with `--size 150x200cm`.

```json
{"name": "Rain", "threads": {"blue": {"color": "#24357a"}},
 "motifs": {"streak": {"lines": {"blue": "M0 0 H200"}, "upright": true}},
 "scatter": {"motifs": ["streak"], "spacing": 5}}
```

- Right: little room is left for more. With a 40 by 56 mm box and a spacing of 24, it's 3% more.
- Seen: 791 streaks, with **room between them for 934 more,** and bare patches 41 mm tall.

### For the owner to decide
1. **Should the code stay the same if a motif's lines are only written another way?** A center of
   `M0 0 H40 M0 9 H40` and one of `M0 9 H40 M0 0 H40` trace alike, but have different codes, though
   NOTES.md says that nothing else changes it. At worst, someone reprints sheets that would have joined.
