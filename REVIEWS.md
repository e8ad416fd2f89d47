# Reviews

## 2027-01-09, at 49ee8c4

### Tried
- 3,000 random designs, with borders, dots, upright and mirrored corners, scatters and grounds. 507
  were refused as misfits, and none panicked. For the rest, a separate script worked out the
  estimate from the preview, sampled the ground's rows against its rules, and found each line on its
  pages. All agreed. The PDF was read by test/printer.py, and not by a real viewer.
- Outputs that reach the design or each other through links, `..` and /dev/stdin. A design that's
  cut short, has a byte order mark or a repeated key, or is one of the program's own outputs.
- Bengali, markup and control characters in the design's name, odd sizes and path data, and extreme
  numbers.
- Quilts of 10 m a side and 100 m long, a motif of 100,000 points, and a scatter of 300 kinds.
- The lotus example from cushion size up, and scatters in narrow fields, which showed the one bug.

### Bug: the scatter leaves out motifs that there's room for
NOTES.md says "No border or motif is dropped", and README.md that the scatter fills the field evenly.
In a tight field neither holds. The program exits with 0, and the only sign is the summary's count.

**A motif is missing.** Run `tmp/main examples/lotus-pond.json --size 50x65cm`.
- Right: the quilt has all four of the scatter's motifs. They fit, since it does with `"seed": 3`.
- Seen: 1 bird, 1 tree, **0 flowers** and 3 stars. There's no flower at `45x75cm` either.

**A narrow field is nearly bare.** Run this with `--size 1500x95mm`.

```json
{"name": "Band", "threads": {"red": {"color": "#b22222"}},
 "motifs": {"hut": {"lines": {"red": "M0 20 L20 0 L40 20 V56 H0 Z"}, "upright": true}},
 "scatter": {"motifs": ["hut"], "spacing": 24}}
```

- Right: huts all along the band. Inside the clearance it's 1462 by 57 mm, which has room for 23.
- Seen: **2 huts,** with about 500 mm of bare cloth at each end. At `1500x96mm` there are 7, with a
  bare stretch of 445 mm. At `1500x94mm`, where they fit exactly, there's none, and it quotes 0 stitches.

### For the owner to decide
1. **Should a size be refused if a scattered motif has no room at all?** The lotus example at
   `50x50cm` has no scatter, and at `60x60cm` has only stars. Both exit with 0. A test expects this,
   but NOTES.md says that no motif is dropped, and a buyer gets a different design. Nor is a
   scattered motif shrunk to fit: one of 300 mm that may go down to 10% is left off a `30x100cm` quilt.
2. **Should a command that fails leave the old pages alone?** `--pages old.pdf --preview missing/q.svg`
   exits with 3 because the folder is missing, but has already replaced old.pdf. And
   `--pages q.svg --preview q.svg`, where q.svg is new, exits with 2 but leaves a PDF by that name.
3. **Should knots be refused if they're too close to tell apart?** A border of `M0 0 z` with a gap of
   1 mm is accepted, and every knot is priced. Their spots are 1.8 mm across, so they run together
   on the page, and a tracer can't see where each goes.
4. **Is the finest scatter too slow?** Single dots 2 mm apart at `230x250cm` took 117 s, just for the
   estimate (849,401 knots). README.md says a little over a minute. The lotus example with such
   dots 5 mm apart took 3.5 s.
