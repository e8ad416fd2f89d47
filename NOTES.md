# Notes

## Open questions about the spec
- **Should a turned copy show which way it lies?** If a motif's shape is symmetrical but its threads
  aren't, as with petals in alternate colors, the black and white sheets can't say which petal is
  which. That falls short of rule 14. A letter wouldn't help, and the ticket gives other motifs none,
  so for now README.md warns of it. A small mark at each such copy's top would settle it.
- **Are letters right for motifs that are only alike as they lie?** A white square and a silver diamond
  have different pictures, so the ticket gives them no letters. But once they're turned, nothing else
  tells them apart, which rule 14 forbids. So for now they get letters.
- **Should look-alikes in the same thread get letters?** For now they don't, since nothing can go wrong.

## Rules that must always hold
1. Every border holds a whole number of motifs, and its opposite sides match.
2. No motif overlaps another, or leaves the quilt.
3. No motif is resized or stretched beyond the designer's limits.
4. A motif that's marked upright is never turned, or flipped top to bottom.
5. Every line and dot is on the tracing pages at full size, and neighboring pages overlap.
6. A line or a dot that's repeated on overlapping pages counts only once in the estimates.
7. No run of the ground is inside a motif, or nearer than the gap to any motif or rail.
8. Every run is on the tracing pages, and counts just once, however many pages show it.
9. Adding a ground moves no motif or rail, and nothing of the ground shows in a design without one.
10. A mirrored corner has every line and dot of the top left one, at the same size, and takes the same
    thread and stitches.
11. Nothing is mirrored but the field's corners, and those only if `mirror` is true.
12. No place is left in the field where a scattered motif would fit unturned, with 1.5 times the
    spacing plus 1 mm between its octagon and every other motif's.
13. Each of the scatter's motifs is scattered at least once, or the summary names it as left out.
14. The sheets give each line just one thread, even in black and white.
15. A command that's refused makes or changes no file.

## Other rules
- A size that a design can't fit is refused, with the reason. No border, center or corner is dropped.
  A scattered motif with no place is left out, and is never shrunk to fit.
- A motif counts as scattered only if the scatter placed it, and not for being a center, a corner or
  in a border. If the scatter lists it twice, one copy is enough.
- Motifs may touch where a border's gap may be 0, and a line that they share counts twice.
- A vine needn't join around a corner. A corner motif has its own scale, and keeps the clearance.
- Opposite sides match in count, size and position. One is the other turned half around, not its
  mirror image, and corner motifs are turned too, whatever `mirror` is.
- A border's motif takes the largest whole percentage that fits the band and all four sides. The gaps
  then take up the slack, starting from the middle of their range, before the motif is stretched.
- A motif is measured by the box around its lines, to a micrometer, and gaps are measured from that
  box. So a vine joins up if its ends are level with each other, and nothing sticks out past them.
- A dot is a move and then steps that never leave its point, to the nearest micrometer, up to the next
  move or close. A lone move draws nothing, nor does an arc that ends where it starts. A step of no
  length within a longer line, or after a close, adds no dot. `M5 5 z h1` is a dot and then a line.
- A dot is part of its motif. It counts in the box and the footprint, and is resized, turned and moved
  with the rest. A motif may be a single dot.
- Each end of a side has half a gap. A border with no `corner` has plain corner squares.
- Where two railed borders meet, there's one line, in the outer border's thread.
- If the center and corners would crowd each other, they shrink together, each to its own limit.
  Mirrored corners are judged as they lie once they're mirrored.
- `mirror` may be left out, but can't be `null`. In `center` it's a mistake even if it's false.
- A motif takes up the smallest octagon around it, so nothing is scattered in its hollows.
- Scattered motifs are as near their drawn size as their limits allow, and turn in steps of 15
  degrees. They're placed in equal numbers at first, and then whichever fits fills the gaps.
- Rule 12 measures the shortest way between two octagons, in any direction, and counts the borders'
  motifs too. A bare place is offered to the rarest motifs first.
- The same design and size always give the same pattern, whatever the paper. A scatter's random spots
  are only drawn again to let in a missing motif, so a pattern with no fault keeps its code.
- The ground's rows fill the area inside the last border, or the margin, less the gap. They're the
  fewest that are at most `spacing` apart, equally spaced to the nearest micrometer, from edge to edge.
- A row skips what's nearer than the gap to a motif's lines or dots, and exactly the gap is allowed.
  It also skips a point if paths up, down, left and right would all come that near to one placed motif.
- Each stretch that's left is a run, unless it's shorter than the ground's stitch. Its ends may fall
  up to 0.01 mm short, and never long.
- A size is refused if the ground's area is under `spacing` either way, or has over a million runs.
  Stretches that are too short to be runs don't count toward that.
- A ground's `gap`, `stitch` and `stitches_per_hour` may be left out, but can't be `null`.
- A run is a line in the estimate, at the ground's stitch length, and each thread is rounded up once.
  "Work:" covers the motifs and rails, "Ground:" the runs, and "Total:" adds their unrounded hours.
  The summary counts every row, and has the ground's table and lines even if there's no run.
- The pages and the preview show runs half as wide as a motif's lines, and under them. The map
  leaves them out. The key says "Ground quilting" under their thread, if there's any run.
- A line has one tail, however long it is. Each repeat of a vine is a line, and so is a whole rail.
- In the estimate, a dot is a line of no length: one stitch, two thicknesses and one tail.
- A line takes the nearest whole number of stitches, and at least one. Thread is rounded up to meters.
- The pages and the preview show a dot as a solid spot, 1.8 mm across at any scale, on top of every
  line. To be whole, a spot may stick out of a page's frame, or past the quilt's edge. Knots may be
  so close that their spots run together.
- Traced lines and dots have no numbers, just their thread's color, darkened if it's pale. The sheets
  leave out any name that isn't ASCII, such as a Bengali one, so the key numbers the threads as the
  printed summary does.
- Under each thread, the key lists the borders whose rails it stitches. It then shows once each motif
  on the quilt that uses it, unturned, in its drawn proportions and 40 mm along its longer side, with
  that thread black and the rest light gray. Nothing on it is cut off or overlaps, so a long name
  wraps, and a thread that runs on to another sheet has its number there too.
- Letters go from A to Z and on to AA, from the outer border inward. A copy has one, however many pages
  it spans, by the line that's nearest to its middle. It's whole on each page that shows any of it.
- Every sheet has the pattern's code at its foot. It follows from the lines, dots and runs on the
  quilt, the threads (their order, names, colors and strands), the design's name, and the size, paper
  and overlap. Nothing else changes it, such as a file's name, `cloth` or a ground with no runs. A
  stitch length changes it only by leaving out a run. Writing a motif's lines in another order may
  change it, even though they trace alike.
- A design that's too fine to trace is refused: a border's motif and gap have to come to 0.5 mm, and
  the smallest scattered motif and its spacing to 2 mm. So is a scatter of more than one motif to
  each 2 mm square, or a field with room for over 5 million squares of that motif and its spacing.
- No length may be over 100 m, which keeps the arithmetic exact.
- An output replaces an existing file, but never the design or the other output.
