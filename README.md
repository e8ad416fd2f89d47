# kantha

A kantha is a quilt of layered cloth that's covered in running stitch. This program is for a workshop
whose buyers ask for familiar designs in new sizes. You give it a design and a size, and it fits the
one to the other. It writes full-size pages to trace onto the cloth, and prints the thread to buy and
the stitches to pay for.

A design is made of *motifs*, which are small drawings such as a fish or a lotus. Each *border* is a
band around the quilt that repeats one motif, and it may have *rails*, which are plain stitched lines
along its two edges. Inside the borders is the *field*. It may have a motif in the center, one in each
corner, and a *scatter* of small ones between them. The cloth that's left may be filled with rows of
running stitch, which are called the *ground*.

## Making a pattern
Run these commands in this folder. The first builds the program as tmp/main, and the second fits an
example design to a quilt that's 150 cm wide and 200 cm long.

```sh
stet build
tmp/main examples/lotus-pond.json --size 150x200cm --pages pages.pdf --preview quilt.svg
```

It writes the tracing pages to pages.pdf and a picture of the whole quilt to quilt.svg, and prints
this summary.

```text
Lotus pond, 1500 x 2000 mm

Border  Motif   Scale  Sides        Repeats   Length      Gap
1       temple   100%  top, bottom       59  24.0 mm   0.0 mm
                       left, right       80  23.9 mm   0.0 mm
2       vine     120%  top, bottom       14  93.0 mm   0.0 mm
                       left, right       19  94.8 mm   0.0 mm
3       fish     120%  top, bottom       13  79.2 mm  14.2 mm
                       left, right       18  79.2 mm  16.0 mm

Field      Motif   Scale  Count
center     lotus    221%      1
corners    kalka    235%      4
scattered  bird     100%     51
scattered  tree     100%     51
scattered  flower   100%     52
scattered  star     100%    123

Thread      Color       Line  Stitches  To buy
1 madder    #b3261e  59.12 m    11,723   180 m
2 indigo    #24357a  50.52 m    10,080   108 m
3 turmeric  #d9970b  21.01 m     4,280    70 m
4 leaf      #2f7a3d  25.20 m     5,023    61 m

Work: 31,106 stitches, or 51.8 hours at 600 an hour
Tracing pages: 72 of a4, 9 across and 8 down
```

- **The borders** are numbered from the outside in. The first has 59 temples along the top and the
  bottom, and 80 along each side. "Scale" is a motif's size as a percentage of its drawing, "Length" is
  how long each repeat is, and "Gap" is the space from one to the next.
- **The field** has a lotus in the center and a kalka in each corner, with four small motifs scattered
  around them. "Count" is how many copies there are of each.
- **The threads** each have a row. Madder has 59.12 m of line to follow, which takes 11,723 stitches.
  You need to buy 180 m, since thread also goes through the layers, into the tails at each line's
  ends, and to waste.
- **The work** is all of the stitches, and the hours that they take. The estimate covers just what's
  traced, so it includes the background quilting only if the design has a
  [ground](#quilting-the-ground). Its stitch length and speed are guesses until you
  [set your own](#writing-a-design).
- **The tracing pages** are 72 sheets of A4, which join up 9 across and 8 down.

Print the PDF at actual size. Its first sheet is a map that shows how to cut and join the pages, and
then comes a key to the threads. For a quote, leave out `--pages` and `--preview`, and the program
just prints the summary.

| Option | Meaning |
|-|-|
| `--size` | The finished quilt's width and height, in `mm`, `cm` or `in`, as in `60x80in` |
| `--pages FILE` | Writes a PDF with a map, a key to the threads and the tracing pages |
| `--paper` | `a4` (the default), `a3`, `a2`, `a1`, `a0`, `letter` or `tabloid` |
| `--overlap` | How many millimeters neighboring pages share, 15 by default |
| `--preview FILE` | Writes a picture of the whole quilt as SVG |

## How far to trust it
It's proved that every border holds a whole number of motifs, and that its opposite sides match. It's
also proved that no motif overlaps another or is resized beyond the designer's limits, that an upright
one is never turned, and that each line counts just once in the estimate.

Reading a design, measuring its lines, drawing the pages and the preview, and printing the summary are
only tested. The tests read the PDF with a reader of our own, and not a real viewer or printer.
[The full list](#whats-proved-and-whats-tested) is near the end.

## Reading the sheets
The key says which thread each line takes, even in black and white. Under each thread's number, it
shows each motif that uses that thread, with its part in black. It also lists the borders whose rails
the thread stitches, and says "Ground quilting" if it's the ground's. Look-alike motifs have letters,
and [their section](#motifs-that-look-alike) gives the limits of what the sheets can tell apart.

Where two railed borders meet, there's just one line, in the outer border's thread. If the inner
border's thread is a different one, the key lists only its other rail, as in "Inner rail of border 3".

Every sheet has a code at its foot, such as `Pattern K7QD2MXA`. Only join sheets that have the same
code. It changes with any line, dot, run or thread, and with the design's name, the size, the paper or
the overlap. Printing the same pattern again gives the same code.

## Writing a design
A design is a JSON file, and all of its lengths are in millimeters.

```json
{
  "name": "Leaves",
  "threads": {"green": {"color": "#2f7a3d", "strands": 2}, "red": {"color": "#b3261e"}},
  "motifs": {
    "leaf": {
      "lines": {"green": "M0 8 Q15 -8 30 8 Q15 24 0 8 H22"},
      "stretch": {"min": 90, "max": 110}
    },
    "sun": {
      "lines": {"red": "M0 10 a10 10 0 0 1 20 0 a10 10 0 0 1 -20 0"},
      "scale": {"min": 80, "max": 1000}
    },
    "hut": {"lines": {"red": "M0 10 L10 0 L20 10 V24 H0 Z"}, "upright": true}
  },
  "borders": [
    {"width": 30, "motif": "leaf", "gap": {"min": 2, "max": 8}, "corner": "sun", "rail": "red"}
  ],
  "center": {"motif": "sun", "share": 40},
  "corners": {"motif": "sun", "share": 15},
  "scatter": {"motifs": ["leaf", "hut"], "spacing": 25}
}
```

Only `name`, `threads` and `motifs` are required at the top.

- **A motif** has `lines`, which gives SVG path data for each thread that it uses. `scale` is how
  far it may be resized in proportion, as a percentage of the drawing. `stretch` is how far it may
  then be lengthened or shortened along a border. Both are from 1 to 1000, and stay at 100 unless
  you say otherwise. An `upright` motif is never turned.
- **A dot,** as for a French knot, is a move and then steps that stay at its point, such as `M5 5 h0`
  or `M5 5 z`. A motif may be a single dot. In the estimate it's a line of no length, and one stitch.
- **`borders`** go from the outside in. Draw a border's `motif` as it appears along the top, and its
  optional `corner` as it appears at the top left. `gap` is the space between repeats, so use 0 for
  a vine that has to join up. `rail` names a thread for a line along both of the border's edges.
- **`center` and `corners`** sit in the field inside the borders. `share` is the size to aim for, as
  a percentage of the field's shorter side. Draw the corner motif for the top left. It's turned a
  quarter from each corner to the next, like a pinwheel.
- **`mirror`** makes the field's corners face each other instead, as in
  `"corners": {"motif": "kalka", "share": 22, "mirror": true}`. The top left is as drawn, and the top
  right is its mirror image, flipped left to right. The bottom two are the top two, flipped top to
  bottom. An `upright` motif is only flipped left to right, so all four stay the right way up.
  Mirrored corners all lie the same way, so a long, low motif may suit a table runner, but shrink or
  be refused on a narrow quilt. `mirror` is `true` or `false` (the default), and only `corners` takes
  it. A border's corner motifs are still turned, and the key still shows the motif as drawn.
- **`scatter`** keeps its motifs at least `spacing` from every other. Change its `seed`, a whole
  number, for another arrangement. It leaves no place where one of them would fit unturned, with 1.5
  times the spacing plus 1 mm all around. Distances are measured between octagons: each motif takes
  up the smallest one around it whose sides are level, upright or at 45 degrees.
- **`margin`** is the plain edge (15). **`clearance`** keeps motifs off the edges of their border or
  field (4). **`cloth`** is the preview's background color.
- **`stitching`** sets the estimate. It has `stitch`, from the start of one stitch to the next (5);
  the `thickness` of the layers (1.5); the `tail` that's used to start and end each line (60);
  `waste` as a percentage (10); and `stitches_per_hour` (600). Thread is the line's length, plus two
  thicknesses for each stitch and a tail for each line, times the thread's `strands`, plus waste.
  These defaults are guesses, so measure a sample before you set a price.

## When a scattered motif has no room
A motif is left out only if no place is found for it beside the center, the corners and one each of
the scatter's other motifs. It isn't shrunk, and the size isn't refused. The command exits with 0,
and the summary ends with a line such as `Left out of the scatter: bird, tree`.

If the random spots miss a motif, one copy of each of the others is kept, and every place beside them
is tried, to the micrometer. Then the program tries other arrangements of those copies. That search
has limits:
- It gives up after moving motifs about 10,000 times in all, which can take several seconds. So it can
  miss an arrangement that's as tight as a jigsaw, above all with six motifs or more. Another `seed`
  may find it.
- A motif is only turned in steps of 15 degrees, and never goes in another's octagon. Its spacing has
  to be a straight strip that's level, upright or at 45 degrees.
- It never drops a motif that has a place to make room for others, and never moves or shrinks the
  center or corners.

## Motifs that look alike
If motifs on the quilt have the same picture in the key but for their threads, each gets its own
letter. It's under that motif's pictures, and in small gray type beside a line of each copy on the
tracing pages. Letters aren't traced, and they change no code, estimate, map or preview.

- **How alike.** Pictures are compared at their size in the key, 40 mm, line with line and dot with
  dot. They're the same if all of each is within 0.4 mm of the other, and differ if any part is 1.5 mm
  from it. In between, it may go either way. A motif's size doesn't matter, nor how its lines are
  ordered, directed or divided.
- **As they lie.** A copy that the quilt stretches, mirrors or turns is compared that way too, and a
  turned one at every step of 15 degrees. So a square and a diamond get letters if either is turned.
- **No need.** Two motifs don't count as a pair if both are all in the same one thread, or have the
  very same lines in the same threads.

A letter says which motif a copy is, and not which way it's turned. So if a motif's shape is
symmetrical but its threads aren't, only the ink's color or the preview tells its parts apart. Mark it
`upright`, or give it a line that breaks the symmetry. Where motifs are under about 5 mm apart, a letter
may be as near to a neighbor as to its own.

## Quilting the ground
To cover the cloth between the motifs in running stitch, add a `ground`, as
examples/quilted-river.json does.

```json
"ground": {"thread": "cream", "spacing": 6, "direction": "down", "gap": 3, "stitch": 8, "stitches_per_hour": 900}
```

| Member | Meaning |
|-|-|
| `thread` | One of the design's threads. Required |
| `spacing` | The most that the rows may be apart, which is at least 2. Required |
| `direction` | `across` (the default) or `down` |
| `gap` | How far the rows stay from motifs and rails, which is over 0. The `clearance` by default |
| `stitch`, `stitches_per_hour` | As in `stitching`, whose values are the defaults |

The rows fill the area inside the last border, or inside the margin if there's none, less the gap.
They're equally spaced from one edge of it to the other. A row skips whatever is nearer than the gap
to a motif's lines or dots, or is inside a motif. A point is inside if straight paths up, down, left
and right would all come nearer than the gap to that one motif. So rows enter the bays between
petals, but not a closed or nearly closed shape.

Each stretch that's left is a *run*, unless it's shorter than one stitch. A size is refused if the
area is under `spacing` either way, or would have over a million runs. A ground moves no motif.

Each run is priced as a line, with one tail, and is in the table of threads. The summary also has a
table for the ground. "Work:" covers the motifs and rails, "Ground:" has the runs at their own rate,
and "Total:" adds the two. The tracing pages and the preview show runs as thin lines, and the map
leaves them out.

## When a command fails
The program says why it failed. It exits with 1 if the design can't fit that size or is too fine to
trace, 2 for a mistake in the design or the options, and 3 if a file can't be read or written.

A command that fails makes or changes no file, even if the disk fills up while the outputs are written.
There are four limits:
- The preview takes its name just before the pages do. A crash or a failing disk in that instant
  leaves the new preview with the old pages. A crash may also leave a hidden, unfinished file.
- The summary is printed last. If it can't be, the command exits with 3, but both files are saved.
- Pages that went to a device, such as /dev/stdout, can't be taken back.
- On a disk that ignores case, two new outputs whose names differ only in case are refused with 2, but
  the preview is left there.

## What's proved, and what's tested
The proofs are about the layout, which is each line's place on the quilt, in micrometers. They start
from a design that has been read, and stop before anything is written out. They hold whenever the
program makes a pattern. What they say of lines holds of dots too. But they give a line no width and
a dot no size, so the printed spots of close dots can still run together.

### What's proved
- **Borders.** Each of the design's borders is on the quilt, just inside the one before. A whole
  number of evenly spaced repeats fills each side, to within a micrometer a repeat, with gaps that
  are within the limits. They face outward unless they're upright, have the largest scale that fits,
  and are at most one to each 0.5 mm. Each corner motif is in the middle of its square. They all keep
  the clearance from the border's inner and outer edges, and no other motif is in the border.
- **Opposite sides match,** point for point. One is the other turned half around the quilt's center,
  to within 2 micrometers, or for an upright motif is the other moved straight across.
- **The field.** The design's center and its four corners are on the quilt, and any other motif that
  isn't in a border is one of the scatter's.
- **The scatter.** Each of its motifs is either scattered or listed as left out, and never both. No
  place is left where one would fit unturned, with 1.5 times the spacing plus 1 mm between its octagon
  and every other motif's. The formula for that distance is only tested, and so are the search that
  keeps the list short and the summary's line that prints it.
- **Mirrored corners.** The top left is as drawn, in its corner of the field, at the clearance. The
  other three have each of its lines, in the same thread, and are its mirror images across the field,
  exactly. If it's upright, the bottom two are the top two moved straight down to their corners.
  Nothing else is mirrored, and without `mirror` nothing is.
- **Limits and upright motifs.** Every motif's lines are the designer's, resized within the limits of
  scale and stretch, and then perhaps mirrored, turned and moved, with each step rounded to
  micrometers. An upright one isn't turned, or flipped top to bottom.
- **Overlap.** No two motifs overlap, though they may touch: a straight line can be drawn between
  them. No motif leaves the quilt. Scattered motifs keep their spacing from every other.
- **The ground.** Each run is straight, in the ground's thread and direction, and at least a stitch
  long. It's at least the gap inside the last border or the margin. No part of it is inside a motif,
  or nearer than the gap to a motif or a rail. There are at most a million runs, and a design with no
  ground has none. That the rest of the ground is quilted is only tested.
- **Pages.** The pages cover the whole quilt, and neighbors share exactly the overlap. Each page is
  given every motif and run that reaches it, even by just the edge of a dot's spot. That it then
  draws them, at full size, is only tested.
- **The estimate.** Each rail, each run and each line of each placed motif counts exactly once, in
  its own thread, for the nearest whole number of stitches and at least one. A run has the ground's
  stitch. A dot has no length, and takes one stitch. Given those totals and a thread's strands, the
  meters to buy follow the formula under `stitching`, rounded up. Measuring each line is only tested.
- **The design file.** An output is never saved without first checking that it isn't the design.

### What's checked
When the program is built, it's checked that the sines and cosines that turn a motif change no length.

As each pattern is made, the program checks that a border, center or corner motif really has the space
that was set aside for it, and that a scattered one has the place that a search found. If it didn't,
the program would stop rather than write a bad pattern. A scatter's motifs are counted as they're
placed, and it's refused if there's more than one to each 2 mm square.

### What's only tested
- **The PDF.** test/pages.py reads it for every paper, and measures the sheets and their rulers. It
  joins them by their dashed lines and crosses, and compares each line with the preview's, point for
  point. It also trims off the overlaps and compares the ink with the estimate, and checks the map
  and the labels. It uses a reader of our own, and not a real viewer or printer.
- **The spots.** test/dots.py finds each dot whole on the pages and in the preview, even on the
  quilt's edge or where sheets join.
- **The rest of the ground.** src/quilting.tests compares it with a slow model on made-up quilts: the
  rows are in their places, no run is missing, short or repeated, and no motif or rail has moved.
  test/ground.py finds each run on the pages, and sees that nothing else on them has changed.
- **The rest of mirroring.** src/rules.tests sees that each mirrored corner measures the same, and so
  takes the same thread and stitches. test/mirror.py finds them on the pages, the map and the preview,
  and sees that the code changes and the key doesn't.
- **The pattern code.** test/codes.py reads it from every sheet, after each of many small changes.
- **The key.** test/key.py makes up designs, and reads each line's thread from their keys. It also
  finds each rail under just its own thread, for every way of railing four borders.
- **The letters.** test/letters.py makes up look-alikes, and follows each copy's letter to its threads.
  src/lookalikes.tests tries how alike is the same.
- **No motif is left out needlessly.** src/scatter.tests looks for a place for each missing one,
  and cuts fields into boxes that all have to go back in. src/room.tests compares the search for one
  place with trying every micrometer, and measuring with a ruler.
- **Old patterns stay the same.** A few are pinned by their codes, including both examples.
- **The preview.** src/preview.tests reads it back, and compares it with the layout.
- **The summary.** Tests compare its text and its hours with those of known designs. test/readme.py
  runs the example at the top of this page.
- **Reading.** Tests cover designs, sizes and outlines, including what's a dot and how curves are
  flattened.
- **A design that fits isn't refused.** src/rules.tests tries made-up borders that fit exactly.
- **A failure makes or changes no file.** test/files.py tries every pair of some twenty good and bad
  outputs, and src/main.tests fills up a simulated disk.
- **The rails, and the rest of the field.** Tests cover where the rails are and which thread each takes.
  They also cover the sizes of the field's motifs, their places and angles unless they're mirrored
  corners, that they aren't stretched, and that the scatter mixes its motifs.

## How long it takes
With the example design, a bed quilt takes under 0.1 s, and one of 50 m a side takes about a minute.
The finest scatter of single dots takes up to two minutes on a double bed's.
A ground of rows 5 mm apart brings the example to about 0.2 s on that quilt, with both files. A wide
gap is slower, since each motif then reaches more rows.

## Working on the program
`stet prove` proves the claims, and `stet test --scripts` runs the tests. NOTES.md has the rules that
must always hold, and the smaller ones that this page leaves out.

src/main.stet is the command, and does all of the reading and writing. It has design.stet read the
design, and layout.stet fit it to the quilt. Then sheets.stet, preview.stet and report.stet make the
three outputs.

The .tests files in src/ are named for their subjects. They share the designs in samples.tests, and run
the command through command.tests. The scripts in test/ run the built program, and share the readers in
test/helpers/.
