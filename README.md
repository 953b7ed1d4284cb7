# three-view

Turns a part made of blocks and drilled holes into an SVG shop drawing: front, top and right views
with dashed hidden edges, a hatched section through the most cavities, hole notes, overall
dimensions, a figure for every step, pocket and wall, and a title block.

    stet build
    tmp/main examples/manifold.part -o manifold.svg
    tmp/main --paper a2 --scale 2:1 < examples/clevis.part > clevis.svg
    tmp/main examples/clevis.part --levels
    tmp/main examples/clevis.part --section

The paper is `a4` to `a0`, or else `a3`. Unless you give a scale, it's the largest standard one that
fits, or up to two steps less if that makes room for figures. It exits with 1 for a mistake in the
part or a scale that doesn't fit, 2 for a wrong option, unreadable input or an output that would
overwrite the description, and 3 if the drawing couldn't be written.

A *level* is a place along X, Y or Z where the finished part has a flat face that its blocks made,
measured from its left, front or bottom. Each one between the two ends gets an ordinate figure, above
or to the right of a view. If a direction's figures have no room, they're listed in the notes
instead, and larger paper or a smaller `--scale` may bring them back. `--levels` gives all the levels
in place of the drawing, with a line such as `Z: 0 8 16 40` for each direction.

The section is the slice that shows the most cavities, within two limits:
- Slices are taken only at whole quarters of a unit.
- A cavity counts only if the section shows a square of it, half a unit wide, that's beside hatching
  and in no other hole.

A line under the section's caption, such as `CUT 14 FROM FRONT`, says where it's cut, in the part's
units from its left, front or bottom. A whole number that isn't a level wins a tie. If the best slice
is between whole numbers, the line gives the nearest two, as in `CUT BETWEEN 18 AND 19 FROM FRONT`.
`--section` gives that line in place of the drawing, after the levels if you ask for both. The paper
and the scale make no difference to either.

## Describing a part

    title Sensor bracket
    units mm

    add 80 40 10 at 0 0 0        # width, depth and height, then its lowest X, Y and Z
    add 10 40 30 at 0 0 10
    cut 30 20 4 at 25 10 6

    drill 6 from top at 68 20 through
    drill 8 from left at 20 28 depth 6

X runs to the right, Y to the back and Z up. Numbers are whole, and at most 1,000,000 in size.

| Statement | Meaning |
|-|-|
| `add W D H at X Y Z`, `cut W D H at X Y Z` | Adds or removes a block. They apply in order, so a later `add` can fill a cut. A `cut` that removes nothing at its turn is refused. |
| `drill DIAMETER from SIDE at A B through` | Drills a hole, after all the blocks. `A B` is X Y from the `top` or `bottom`, X Z from the `front` or `back`, and Y Z from the `left` or `right`. |
| `drill DIAMETER from SIDE at A B depth N` | The same, to a flat bottom that's N below where the drill first touches. Two holes on one axis make a counterbore. |
| `units mm`, `units inch`, `units thou` | The default is mm. A thou is 0.001 inch. |
| `title`, `material`, `author`, `date`, `number` | The rest of the line, even a `#`, goes in the title block. |

Holes may cross, overlap and break out of a side. One that's wholly inside another is refused, but
one that several others swallow between them keeps its note, and may have no tag in the views.
If holes take off a whole end, so that one starts outside the finished part or has its bottom
outside it, that one is refused: trim the blocks to the finished size, and give its depth from there.
But if another arm of the part keeps the overall size, a hole whose face was drilled off is allowed.
Its mouth is listed where that face was, so its depth is partly air, though the two still locate its
bottom.
[NOTES.md](NOTES.md) says what counts as a cavity.

## How sure it is

The proofs cover single steps between the description and the sheet. Reading the description, with
its line numbers, and writing the SVG file are only tested. So is that a sound part gets its sheet,
with no crash or wrong refusal.

**Proved, of the lines**

A line is found by comparing two lines of sight, one on each side of a possible edge.
- The line is solid exactly when the two meet different surfaces first. There's none exactly when
  all their surfaces are the same. Otherwise it's dashed, and it's never both.
- Merged blocks leave no line, and nothing behind a flat face puts a solid line on it. There's a line
  wherever the two meet different material, and a step's is solid. This is proved for the three
  views, except where a hole lies across the view. There, and in the section, it's only tested.

That's for one place at a time. Turning the part into a view's shapes, choosing the places to look,
and finding where a hole's round wall lies are only tested.

**Proved, of the overall size and the holes**
- The three dimensions that are sent to be lettered are the measured width, height and depth,
  whatever the scale. Where they go on the sheet is only tested.
- The measured size ends exactly where the blocks' material does. That's proved for each end that
  has a unit cube of material clear of the holes, taking each hole as a square bar. So it covers
  every part with no holes. Any other end is read from the views, which is only tested.
- A hole starts where its drill first meets the blocks, and ends at the last material within its
  depth. It's THRU exactly when the drill would cut nothing more. Each hole is judged as if there
  were no others.
- A hole's note gives its diameter, and THRU or its depth. Each listed position is some hole's mouth,
  from the measured left, front and bottom. That each hole reaches the sheet once, under its own
  note, side and tag, is only tested.

**Proved, of the levels**
- Each inner level is inside the measured size, at a place where the blocks have a face, and none is
  found twice. That none is missed, and that a face which holes took away gives none, is only tested.
- When a direction's levels are shared out among the views, none is lost or given twice.
- The places that are worked out for a row's figures are in order and spaced apart, and each figure
  is lettered with the distance that it was given.

That the figures reach the sheet, line up with their faces and overlap nothing is only tested. So are
the lists of levels, in the notes and from `--levels`.

**Proved, of the section**
- Of the slices that the search puts forward, the one that's chosen has the highest count of
  cavities. That the search misses no better quarter, counting the cavities, breaking ties, passing
  over empty slices and drawing the section are only tested.
- Each sheet sends the `CUT` line to be lettered. It names the right side to measure from, and gives
  the whole number that the chosen slice is at, or else the two that it's between. That the section
  is drawn at that slice, and that `--section` prints the same line, are only tested.

**Proved, of the refusals**
- A cut is refused exactly when it removes nothing at its turn. The first such cut is the one that's
  named, whatever is wrong with the holes or with what's left.
- A hole is refused as a miss exactly when its drill would cut nothing.
- Along its own direction, no hole starts outside the measured size, and no blind hole ends outside
  it. That's checked on every run. The check is proved to refuse only such a hole, and to name the
  first.

The messages' words, and the order of the other refusals, are only tested.

**Proved, of the scale**
- The check that a scale fits is exact, given the views' lengths and the room for them. Working those
  out, choosing the largest scale, and drawing at the scale in the title block are only tested.

**Only tested**
- That every edge is drawn, and drawn once. Blocks are compared with a grid of cubes, and holes are
  checked on random parts: crowded ones, cross-drilled ones, and wide bores among small holes.
- That a hole is refused just when it's wholly inside another.
- That the printed positions and depths keep each hole, along its own direction, within the printed
  dimensions.
- The size of a part whose ends were drilled off, against slices through random parts.
- The levels of random drilled parts, against a slow search for their faces, and which view shows each
  one best, against a grid of cubes and a few drilled examples.
- That the SVG file has each inner level once, as a figure or in a list, that each leader lines up
  with its level, and that figures keep clear of lettering, lines, views and the frame.
- That the cut's line is centered under the caption, agrees with the cutting plane's marks, and keeps
  clear of lettering, lines, views, the notes and the frame, even when the views fill the sheet.
- That on A3 at the automatic scale, a direction with up to ten inner levels is never listed.
- That each counted cavity shows its square in the section and is counted once, and that no other
  quarter of a random part shows more, against a slow model. That the search finds the slice that
  judging every quarter would. That each cut face of a frame of thin bars is hatched.
- That no lettering or line is printed over an overall dimension's number, and that crowded holes
  keep their tags.
- That two rows of holes that cross, a few hundred in all, take under half a minute.
- The SVG file, which the tests read back as a viewer would: each line's place, curve and dashes,
  the hatching, the cutting plane, the center lines, the dimensions, notes and tags, and the title
  block. No test renders it, so how the lettering looks in a real font isn't checked.
- The alignment of the views, the reader and its messages, and that `-o` spares the description.

**Checked on every run:** that an end which is read from the views is within 0.0001 of a whole number.

Curves use floating point, and a line that's shorter than 0.005 of a unit is left out. Where two
curves graze, a speck of line may be in the wrong style.

## How long it takes

Hundreds of holes or blocks take seconds, unless many holes are nested in each other where they
cross. These times were measured on four cores. `--section` takes as long as `--levels`.

| Part | Drawing | `--levels` |
|-|-:|-:|
| 100 cuts and 300 holes, some of which cross | 5 s | 3 s |
| 500 scattered blocks | 6 s | 5 s |
| A plate with two rows of 150 holes that all cross | 6 s | 3 s |
| Two stepped tapers that meet, of 120 holes in all | 41 s | 40 s |
| 10,000 holes in a grid | 71 s | 2 s |
| 10,000 holes in a spiral | 120 s | 9 s |

With only one core, the crossing rows took 14 s, and the tapers 167 s.
[REVIEWS.md](REVIEWS.md) has the descriptions of the last four.
