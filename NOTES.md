# Notes

## Rules that must always hold
1. No line appears where two blocks merge into one flat face.
2. Every real edge is drawn: solid where I could see it, and dashed where I couldn't. Where the two
   coincide, only the solid line is drawn.
3. Every measurement that's drawn or listed is a whole number, and is true of the finished part and
   the section that's drawn, whatever the paper and scale. So a figure is the distance to the face
   that its leader lines up with, and the cut's line and `--section` both say where the section is.
4. The three views line up, and fit on the sheet at the scale that the title block states.
5. No slice at a quarter of a unit shows more cavities than the one that's drawn, each is counted
   once, only where it shows, and only cut material is hatched.
6. A mistake in my description is reported, and never turned into a drawing.
7. A cut is refused exactly when it removes nothing at its turn.
8. Along its own direction, a hole's mouth is within the finished part's overall size, ends
   included, and so is its bottom if its note says DEEP. Any other hole is refused.
9. Every inner level is on the sheet exactly once, and no figure is given for a face that the
   finished part doesn't have.
10. Measurements can be read. No figure overlaps other lettering or a view. The cut's line is inside
    the frame, and overlaps no lettering, line or view. Nothing is printed over an overall
    dimension's number.

## Other rules
These are the ones that neither SPEC.md nor README.md gives.

### The description and its mistakes
- A line ends at LF, CR LF, a lone CR, or any other of Unicode's line breaks.
- `units` and each title block field may be given once. A field that isn't given is left blank.
- A `cut` is judged against what the blocks above it have left, and holes play no part. Touching a
  face, an edge or a corner removes nothing. An `add` that adds nothing is allowed.
- A hole inside another is refused whichever way each runs. One that sticks out of the other only
  into the air keeps its note, since drilling it does no harm.
- A part with no material is refused. One that's in separate pieces is drawn.
- A part with no whole-number size is refused, as when a hole drills away a whole end and leaves a
  tip. A tip that's within 0.0001 of a whole number is at it.
- A refusal may have decimals, as in `from 0 to 37.3542`.
- Only one mistake is reported. They come in this order: a badly written line, the first cut that
  removes nothing, a hole that misses or is inside another, a part with no material or no
  whole-number size, the first hole that starts or ends outside it, and a scale that doesn't fit.

### The sheet and its file
- The views are in third-angle projection. The section is at the same scale, with no hidden lines.
- No line is drawn where a hole's wall runs smoothly into a flat face, as at the end of a slot.
- A cut face that's too small to catch the evenly spaced hatching gets one line of its own. Faces
  that touch at a point count as one.
- Whether a `--scale` fits depends on the views alone, and not on the figures or the cut's line.
- If the notes overflow, the sheet gets 90 mm longer for each extra column, and is marked LONG.
- A failed run leaves the output file as it was, and `-o` may not name an exact copy of the
  description. The shell's own `>` and `>>` can't be stopped.

### Holes
- A hole's note gives what the drill really cuts: THRU if it leaves no material beyond it, and
  otherwise the depth to the last material that it cut. Depth is measured before any other hole.
- Positions are printed from the finished part's left, front and bottom, not from 0 0 0. A hole that
  breaks out of a side may have its center outside the part, and so a position below 0.
- A tag points at a part of its hole's rim that's drawn, and a hole that has left no rim has a note
  but no tag.
- Tags keep clear of lines and of each other where there's room, so dense holes need larger paper.
  However crowded, a tag and its leader keep off the overall dimensions' numbers, the section's
  caption and the cut's line.
- Center lines stop 9 mm outside their view.

### Levels and their figures
- A face in a sealed void gives a level. A blind hole's bottom gives none, and nor does a face that
  holes have wholly taken away. A scrap under 0.005 of a unit wide may go either way.
- An inner level's figure is on a view where one of its faces shows as a solid line, or else on the
  section if one shows there, or else on a dashed line. A face that only lies behind a hole's solid
  line doesn't count as showing.
- Each row of figures has a 0, and none for the far end. Its leaders stop at the view's outline, so
  that none is taken for an edge.
- Close leaders jog apart, without crossing. The figures stay in order and full size, and keep clear
  of the overall dimensions, section marks, leaders and the frame. The views may move to make room.
- A leader may cross a section mark, whose letter then moves beside its arrow if that clears it. The
  letter also moves there to keep off an overall dimension's number.
- The directions with the fewest levels get room first. On A3 at the automatic scale, one with up to
  ten inner levels is never listed.

### Counting cavities
- A cavity is space that a slice shows and that can't be seen from either side of that slice: a
  pocket, a slot, a sealed void, or a hole that's cut along its length. So a slice across a plate's
  holes exposes none. An opening between blocks still counts if a hole lets me see into it.
- Each hole that a slice cuts along its length is one cavity, and a counterbore counts with its hole,
  even in a slice that misses the hole. Each separate opening between the blocks is one more, whether
  cuts or added blocks made it.
- Spaces that lie along one straight, unbroken edge of the sliced blocks, holes aside, are one
  opening. So slots in a tray's wall don't divide it, but two pockets in a channel's floor are two.
- The square that makes a cavity count is upright, and has hatching along one whole side.
- A hole's square has to be where the drill took material away. So a hole that nicks a pocket's wall
  by less than half a unit isn't a second cavity.

### Choosing the slice
- Of slices with as many cavities, the one along the most holes' axes wins, then one at a whole
  number that isn't a level, then the one that opens the most area, then one that's midway, then the
  one nearest the part's middle. After that the front comes before the right and the top, and the
  nearer slice before the farther. A part with no cavity still gets a section.
- The area is to the nearest square unit, and each counted hole and opening adds its own, even where
  they overlap. So a counterbore adds to its hole's whole length.
- A slice is midway at the middle of the part, of a hole, or of a stretch in which no block or hole
  starts or ends, such as a pocket. If that's between whole numbers, the two beside it are too,
  unless they're levels.
- A slice that would cut no material, or only slivers under 0.005 of a unit, is passed over,
  unless every slice would.

### The section's caption and the cut's line
- The line is centered under the caption, and lettered as large as the figures. It measures from
  `LEFT`, `FRONT` or `BOTTOM`, whichever way the arrows point.
- Figures keep clear of the line, so those beside a narrow section may need more room. A `BETWEEN`
  line and the caption go 30 mm lower if that saves figures from being listed.
- Where the line would reach the notes, the section moves left. It stops 9 mm short of the top view,
  and the caption and the line then move left without it. Where the line would come near the top
  view, both move down.
