# Notes

## Open questions about the spec
- **Does the estimate include the background quilting?** The spec speaks only of motifs and borders,
  so the estimate covers the traced lines. Rows of running stitch that fill the ground are extra.
- **May motifs touch?** A vine has to join end to end, so a border whose gap may be 0 lets its motifs
  touch. Nothing else touches.
- **What if a design can't fit a size within the designer's limits?** The size is refused, with the
  reason. No border or motif is dropped to make room.

## Rules that must always hold
1. Every border holds a whole number of motifs, and its opposite sides match.
2. No motif overlaps another, or leaves the quilt.
3. No motif is resized or stretched beyond the designer's limits.
4. A motif that's marked upright is never turned.
5. Every line is on the tracing pages at full size, and neighboring pages overlap.
6. A line that's repeated on overlapping pages counts only once in the estimates.
