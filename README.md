# three-view

Turns a part made of blocks and drilled holes into an SVG shop drawing: front, top and right views
with dashed hidden edges, a hatched section through the most cavities, hole notes, overall
dimensions, a figure for every step, pocket and wall, and a title block.

    stet build
    tmp/main examples/manifold.part -o manifold.svg
    tmp/main --paper a2 --scale 2:1 < examples/clevis.part > clevis.svg
    tmp/main examples/clevis.part --levels
    tmp/main examples/clevis.part --section

The paper is `a4` to `a0`, or else `a3`. Unless you give a scale, it's the largest standard one that
fits, or up to two steps less if that makes room for figures. It exits with 1 for a mistake in the
part or a scale that doesn't fit, 2 for a wrong option, unreadable input or an output that would
overwrite the description, and 3 if the drawing couldn't be written.

A *level* is a place along X, Y or Z where the finished part has a flat face that its blocks made,
measured from its left, front or bottom. Each one between the two ends gets an ordinate figure, above
or to the right of a view. If a direction's figures have no room, they're listed in the notes
instead, and larger paper or a smaller `--scale` may bring them back. `--levels` gives all the levels
in place of the drawing, with a line such as `Z: 0 8 16 40` for each direction.

A line under the section's caption, such as `CUT 14 FROM FRONT`, says where it's cut, in the part's
units from its left, front or bottom. The cut is often between whole numbers, so the line may have up
to four decimals, and is rounded if it would need more. `--section` gives that line in place of the
drawing, after the levels if you ask for both. The paper and the scale make no difference to either.

## Describing a part

    title Sensor bracket
    units mm

    add 80 40 10 at 0 0 0        # width, depth and height, then its lowest X, Y and Z
    add 10 40 30 at 0 0 10
    cut 30 20 4 at 25 10 6

    drill 6 from top at 68 20 through
    drill 8 from left at 20 28 depth 6

X runs to the right, Y to the back and Z up. Numbers are whole, and at most 1,000,000 in size.

| Statement | Meaning |
|-|-|
| `add W D H at X Y Z`, `cut W D H at X Y Z` | Adds or removes a block. They apply in order, so a later `add` can fill a cut. A `cut` that removes nothing at its turn is refused. |
| `drill DIAMETER from SIDE at A B through` | Drills a hole, after all the blocks. `A B` is X Y from the `top` or `bottom`, X Z from the `front` or `back`, and Y Z from the `left` or `right`. |
| `drill DIAMETER from SIDE at A B depth N` | The same, to a flat bottom that's N below where the drill first touches. Two holes on one axis make a counterbore. |
| `units mm`, `units inch`, `units thou` | The default is mm. A thou is 0.001 inch. |
| `title`, `material`, `author`, `date`, `number` | The rest of the line, even a `#`, goes in the title block. |

Holes may cross, overlap and break out of a side. One that's wholly inside another is refused, but
one that several others swallow between them keeps its note, and may have no tag in the views.
If holes take off a whole end, so that one starts outside the finished part or has its bottom
outside it, that one is refused: trim the blocks to the finished size, and give its depth from there.
But if another arm of the part keeps the overall size, a hole whose face was drilled off is allowed.
Its mouth is listed where that face was, so its depth is partly air, though the two still locate its
bottom.
[NOTES.md](NOTES.md) says what counts as a cavity.

## How sure it is

Lines are found by comparing two lines of sight, one on each side of a possible edge.

**Proved, of the lines**
- Take two lines of sight that stay clear of the section's cut and of any hole that lies across the
  view. There's a line between them exactly when they meet different material, however the blocks
  were arranged. If both meet material, the line is solid exactly when it starts at different
  depths. So merged blocks leave no line, and nothing behind a flat face puts a solid line on it.
- Between any two lines of sight, the line is solid exactly when their nearest surfaces differ, and
  there's none exactly when all their surfaces agree. Otherwise it's dashed. It's never both.

These start from a view's shapes, and end at the answer for one place. Turning the part into shapes,
choosing the places, and the depth of a round wall are only tested.

**Proved, of the figures**
- The three dimensions that are lettered are the measured width, height and depth, whatever the scale.
- Each end of those is exactly where the blocks' material ends, if at least one unit cube at that
  end is clear of the holes, counting each hole as the square bar around it. That covers every part
  with no holes, and measuring such a part fails only if it has no material.
- A hole starts where its drill first meets the blocks, and ends at the last material within its
  depth. It's THRU exactly when the drill would cut nothing more, and it's refused as a miss exactly
  when it would cut nothing at all. Each hole is judged as if there were no others.
- The wording that's made for a hole gives its diameter, and THRU or its depth. Each position that's
  listed is the mouth of one of the holes, from the measured left, front and bottom.

These start from the blocks and drills that were read. The three dimensions are proved as far as the
text that's passed to the SVG writer, but the hole notes aren't. That they reach the sheet, with each
hole listed once under its own wording, side and tag, is only tested. So is an end with no clear
cube, which is read from the views in floating point.

**Proved, of the levels**
- Given a layer of the blocks and the next one, the cubes that are found to be exposed are exactly
  the full ones with no neighbor there.
- Each inner level is inside the measured size, at a place where the blocks have a face, and none is
  found twice. That none is missed, and that a face which holes took away gives none, is only tested.
- When a direction's levels are shared out among the views, none is lost or given twice.
- The places that are worked out for a row's figures are in order, and at least 4 mm apart. Each
  figure is lettered with the distance that it was given.

Turning those into leaders and lettering on the sheet is only tested.

**Proved, of the cut's line**
- It names the left, the front or the bottom by the direction of the chosen slice.
- Each sheet passes it to the SVG writer, whatever the layout.

That its number is true of the section that's drawn, and that `--section` prints the same line, are
only tested.

**Proved, of the refusals**
- The blocks are refused exactly when a cut removes nothing at its turn. The first such cut's line is
  the one that's named, whatever is wrong with the holes or with what's left.
- No drawing has a hole that, along its own direction, starts outside the measured size, or is blind
  and ends outside it. That's checked on every run, by a check that's proved to refuse only such a
  hole, and to name the first.

These too start from what was read. The line numbers that the reader gives, the messages' words, and
the order of the other refusals are only tested.

**Also proved**
- Of the slices that are in the running, none has a higher count of cavities than the chosen one.
  Listing the slices, counting their cavities and passing over empty ones are only tested.
- The automatic scale fits the lengths that it's given into the room that it's given. Working out
  those lengths and that room is only tested.

**Only tested**
- That every edge is drawn, and drawn once. Blocks are compared with a grid of cubes, and holes are
  checked on random parts: crowded ones, cross-drilled ones, and wide bores among small holes.
- That a hole is refused just when it's wholly inside another.
- That the printed positions and depths keep each hole, along its own direction, within the printed
  dimensions.
- The size of a part whose ends were drilled off, against slices through random parts.
- The levels of random drilled parts, against a slow search for their faces, and which view shows each
  one best, against a grid of cubes and a few drilled examples.
- That the SVG file has each inner level once, as a figure or in a list, that each leader lines up
  with its level, and that figures keep clear of lettering, lines, views and the frame.
- That the cut's line is centered under the caption, agrees with the cutting plane's marks, and keeps
  clear of lettering, lines, views, the notes and the frame, even when the views fill the sheet.
- That on A3 at the automatic scale, a direction with up to ten inner levels is never listed.
- That each counted cavity has a line beside cut material in the section, and that no other slice
  of a random part shows more. That each cut face of a frame of thin bars is hatched.
- The SVG file, which the tests read back as a viewer would: each line's place, curve and dashes,
  the hatching, the cutting plane, the center lines, the dimensions, notes and tags, and the title
  block. No test renders it, so how the lettering looks in a real font isn't checked.
- The alignment of the views, the reader and its messages, and that `-o` spares the description.

**Checked on every run:** that an end which is read from the views is within 0.0001 of a whole number.

Curves use floating point, and a line that's shorter than 0.005 of a unit is left out. Where two
curves graze, a speck of line may be in the wrong style. Hundreds of holes or 200 blocks take seconds.
500 scattered blocks, or 10,000 holes, take up to about a minute.
