# Notes

## Rules that must always hold
1. Every border holds a whole number of motifs, and its opposite sides match.
2. No motif overlaps another, or leaves the quilt.
3. No motif is resized or stretched beyond the designer's limits.
4. A motif that's marked upright is never turned, or flipped top to bottom.
5. Every line, dot and run is on the tracing pages at full size, and neighboring pages overlap. Each
   counts just once in the estimates, however many pages show it.
6. A ground moves no motif or rail. None of its runs is inside a motif, or nearer than the gap to any
   motif or rail.
7. Only the field's corners are mirrored, and only if `mirror` is true. Each then has every line and
   dot of the top left one, at the same size, and takes the same thread and stitches.
8. Each of the scatter's motifs is scattered at least once, or the summary names it as left out.
9. No place is left in the field where a scattered motif would fit unturned, with 1.5 times the
   spacing plus 1 mm between its octagon and every other motif's, even a border's. That's measured
   the shortest way, in any direction.
10. The sheets give each line just one thread, even in black and white. The one limit is that a copy
    has no mark to show which way it lies. So if a motif's shape is symmetrical and its threads
    aren't, it takes the ink's color or the preview to tell its parts apart.
11. A command that's refused makes or changes no file.

## Other rules
These are the ones that neither SPEC.md nor README.md gives.

### The design
- No length may be over 100 m, which keeps the arithmetic exact.
- `mirror`, and a ground's `gap`, `stitch` and `stitches_per_hour`, can't be `null`. In `center`,
  `mirror` is a mistake even if it's false.
- A motif is measured by the box around its lines and dots, to a micrometer, and gaps are measured from
  that box. So a vine joins up if its ends are level with each other, and nothing sticks out past them.
- A dot's steps never leave its point, to the nearest micrometer, up to the next move or close. A lone
  move draws nothing, nor does an arc that ends where it starts. A step of no length within a longer
  line, or after a close, adds no dot. `M5 5 z h1` is a dot and then a line.
- A design is too fine to trace if a border's motif and gap come to under 0.5 mm, or the smallest
  scattered motif and its spacing to under 2 mm. A field is also refused if it has room for over
  5 million squares of that motif and its spacing.

### The layout
- The same design and size always give the same pattern, whatever the paper.
- A border's motif takes the largest whole percentage that fits the band and all four sides. The gaps
  then take up the slack, starting from the middle of their range, before the motif is stretched.
- Each end of a side has half a gap, and a vine needn't join around a corner. A border's corner motif
  has its own scale, and a border with no `corner` has plain corner squares.
- If the center and corners would crowd each other, they shrink together, each to its own limit.
- Scattered motifs are as near their drawn size as their limits allow. They're placed in equal numbers
  at first, and then whichever fits fills the gaps. A bare place is offered to the rarest first.
- A motif counts as scattered only if the scatter placed it, and not for being a center, a corner or
  in a border. If the scatter lists it twice, one copy is enough.
- The ground has the fewest rows that are at most `spacing` apart, each at the nearest micrometer. A
  run may be exactly the gap from a motif. Its ends may fall up to 0.01 mm short, and never long.

### The summary
- Each repeat of a vine is a line with its own tail, and so is a whole rail. A line that two touching
  motifs share counts twice.
- A thread that's in both the motifs and the ground is rounded up once, and "Total:" adds the hours
  before they're rounded.
- The summary counts every row of the ground, and has its table and lines even if there's no run.

### The sheets and the preview
- An output replaces an existing file, but never the design or the other output.
- Runs are half as wide as a motif's lines, and under them.
- A dot is a solid spot, 1.8 mm across at any scale, on top of every line. To be whole, a spot may
  stick out of a page's frame, or past the quilt's edge.
- Traced lines and dots have no numbers, just their thread's color, darkened if it's pale. The sheets
  leave out any name that isn't ASCII, such as a Bengali one, so the key numbers the threads as the
  summary does.
- The key shows only motifs that are on the quilt, and says "Ground quilting" only if there's a run.
  A motif is shown once under each of its threads, unturned and in its drawn proportions, with its
  other threads in light gray.
- Nothing in the key is cut off or overlaps, so a long name wraps, and a thread that runs on to
  another sheet has its number there too.
- Letters go from A to Z and on to AA, from the outer border inward. A copy has one, however many pages
  it spans, by the line that's nearest to its middle. It's whole on each page that shows any of it.
- The code follows the threads' order, names, colors and strands. Nothing changes it but what README.md
  lists, so a file's name, `cloth` and a ground with no runs don't. A stitch length changes it only
  by leaving out a run. Writing a motif's lines in another order may, even though they trace alike.
