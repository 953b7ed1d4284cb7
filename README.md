# three-view

This command makes a drawing that you can hand to a machine shop. You describe a part as blocks that
are added or cut away, and holes that are drilled. It writes an SVG sheet with front, top and right
views, dashed hidden edges and a hatched section through the most cavities. The sheet also has hole
notes, overall dimensions, a figure for every step, pocket and wall, and a title block.

## Drawing a part

Run this from the project's folder, and then open tmp/bracket.svg in a browser.

```sh
stet build
cat > tmp/bracket.part <<'END'
title Sensor bracket
units mm

add 80 40 10 at 0 0 0        # width, depth and height, then its lowest X, Y and Z
add 10 40 30 at 0 0 10
cut 30 20 4 at 25 10 6

drill 6 from top at 68 20 through
drill 8 from left at 20 28 depth 6
END
tmp/main tmp/bracket.part -o tmp/bracket.svg
```

There are two larger parts to try, examples/clevis.part and examples/manifold.part.

### The description

Each line has one statement, and `#` starts a comment. X runs to the right, Y to the back and Z up.
Numbers are whole, and at most 1,000,000 in size.

| Statement | Meaning |
|-|-|
| `add W D H at X Y Z`, `cut W D H at X Y Z` | These add or remove a block. They apply in order, so a later `add` can fill a cut. A `cut` that removes nothing at its turn is refused. |
| `drill DIAMETER from SIDE at A B through` | This drills a hole, after all the blocks. `A B` is X Y from the `top` or `bottom`, X Z from the `front` or `back`, and Y Z from the `left` or `right`. |
| `drill DIAMETER from SIDE at A B depth N` | This drills to a flat bottom that's N below where the drill first touches. Two holes on one axis make a counterbore. |
| `units mm`, `units inch`, `units thou` | The default is mm. A thou is 0.001 inch. |
| `title`, `material`, `author`, `date`, `number` | The rest of the line, even a `#`, goes in the title block. |

Holes may cross, overlap and break out of a side. One that misses the part, or is wholly inside
another, is refused. One that several others swallow between them keeps its note, and may have no
tag in the views.

If holes take off a whole end, so that one starts outside the finished part or has its bottom
outside it, that one is refused. Trim the blocks to the finished size, and give its depth from there.
But if another arm of the part keeps the overall size, a hole whose face was drilled off is allowed.
Its mouth is listed where that face was, so its depth is partly air, though the two still locate its
bottom.

### The options

The command reads the file that you name, or else standard input.

| Option | Meaning |
|-|-|
| `-o FILE` | The output is saved there, and isn't printed. |
| `--paper a2` | The paper is one of `a4` to `a0`. The default is `a3`. |
| `--scale 2:1` | The views are drawn at this scale. The default is the largest standard one that fits, or up to two steps less if that makes room for figures. |
| `--levels` | The levels are given in place of the drawing, with a line such as `Z: 0 6 10 40` for each direction. |
| `--section` | The cut's line is given in place of the drawing, after the levels if you ask for both. |

The paper and the scale make no difference to `--levels` or `--section`.

The command exits with 1 for a mistake in the part or a scale that doesn't fit. It exits with 2 for a
wrong option, unreadable input or an output that would overwrite the description, and with 3 if the
drawing couldn't be written.

## Reading the sheet

A *level* is a place along X, Y or Z where the finished part has a flat face that its blocks made,
measured from its left, front or bottom. The two ends of the overall size always count as levels, and
those between them are *inner levels*. Each inner level gets a *figure*, which is an ordinate
dimension above or to the right of a view. If a direction's figures don't all have room, they're
listed in the notes instead, and larger paper or a smaller `--scale` may bring them back.

The section is the slice that shows the most cavities, within two limits:
- Slices are taken only at whole quarters of a unit.
- A cavity counts only if the section shows a square of it, half a unit wide, that's beside hatching
  and in no other hole.

The *cut's line*, such as `CUT 14 FROM FRONT`, is under the section's caption on every sheet. It says
where the part is cut, in the part's units from its left, front or bottom. If the slice is between
whole numbers, the line gives the nearest two, as in `CUT BETWEEN 18 AND 19 FROM FRONT`.

Curves use floating point, and a line that's shorter than 0.005 of a unit is left out. Where two
curves graze, a speck of line may be in the wrong style.

[NOTES.md](NOTES.md) has the finer rules, such as what counts as a cavity and how ties are broken.

## What is proved

The proofs cover single steps between the description and the sheet, and not the whole way from one
to the other. `stet prove` checks them.

**Lines.** The line at one place is found by comparing two lines of sight, one on each side of it.
- The line is solid exactly when the two meet different surfaces first. There's none exactly when
  all their surfaces are the same. Otherwise it's dashed, and it's never both.
- In the three views, except where a hole lies across the view, merged blocks leave no line, and
  nothing behind a flat face puts a solid line on it. There's a line wherever the two meet different
  material, and a step's is solid.

**The overall size**
- The three dimensions that are sent to be lettered are the measured width, height and depth,
  whatever the scale.
- The measured size ends exactly where the blocks' material does, at each end that has a unit cube
  of material clear of the holes, taking each hole as a square bar. That covers every part with no
  holes.

**Holes**
- A hole starts where its drill first meets the blocks, and ends at the last material within its
  depth. It's THRU exactly when the drill would cut nothing more. Each hole is judged as if there
  were no others.
- A hole's note gives its diameter, and THRU or its depth. Each listed position is some hole's mouth,
  from the measured left, front and bottom.

**Levels**
- Each inner level is inside the measured size, at a place where the blocks have a face, and none is
  found twice.
- When a direction's levels are shared out among the views, none is lost or given twice.
- The places that are worked out for a row's figures are in order and spaced apart, and each figure
  is lettered with the distance that it was given.

**The section**
- Of the slices that the search puts forward, the one that's chosen has the highest count of
  cavities.
- Each sheet sends the cut's line to be lettered. It names the right side to measure from, and gives
  the whole number that the chosen slice is at, or else the two that it's between.

**Refusals**
- A cut is refused exactly when it removes nothing at its turn. The first such cut is the one that's
  named, whatever is wrong with the holes or with what's left.
- A hole is refused as a miss exactly when its drill would cut nothing.
- Every run checks that no hole starts outside the measured size along its own direction, and that no
  blind hole ends outside it. That check refuses only such a hole, and names the first.

**The scale**
- The check that a scale fits is exact, given the views' lengths and the room for them.

## What is only tested

Everything else is only tested, and `stet test --scripts` runs those tests. That includes reading the
description, writing the SVG file, and giving a sound part its sheet with no crash or wrong refusal.

**Lines**
- Tests cover turning the part into a view's shapes, choosing the places to look, and finding where a
  hole's round wall lies. They also cover the lines of the section, and those where a hole lies
  across the view.
- They check that every edge is drawn, and drawn once. Blocks are compared with a grid of cubes, and
  holes are checked on random parts: crowded ones, cross-drilled ones, and wide bores among small
  holes.

**The overall size**
- An end that holes may have taken off is read from the views. Every run checks that it's within
  0.0001 of a whole number, and tests compare it with slices through random parts.
- Tests check where the dimensions go, and that no lettering or line is printed over their numbers.

**Holes**
- Tests check that each hole reaches the sheet once, under its own note, side and tag, and that
  crowded holes keep their tags.
- They check that the printed positions and depths keep each hole, along its own direction, within
  the printed dimensions.

**Levels**
- A slow search for the faces of random drilled parts checks that no level is missed, and that a face
  which holes took away gives none. A grid of cubes and a few drilled examples check which view shows
  each level best.
- Tests check `--levels`, and that the sheet has each inner level once, as a figure or in a list.
  They check that each leader lines up with its level, and that figures keep clear of lettering,
  lines, views and the frame.
- They check that on A3 at the automatic scale, a direction with up to ten inner levels is never
  listed.

**The section**
- A slow model checks that each counted cavity shows its square and is counted once, and that no
  other quarter of a random part shows more.
- Tests check that the search finds the slice that judging every quarter would, how it breaks ties,
  and that it passes over empty slices.
- They check that the section is drawn at the chosen slice, and that just its cut material is
  hatched, even in a frame of thin bars.
- They check that the cut's line is centered under the caption, and agrees with `--section` and the
  cutting plane's marks. They check that it keeps clear of lettering, lines, views, the notes and the
  frame, even when the views fill the sheet.

**Refusals**
- Tests check that a hole is refused as being inside another just when it is, and that `-o` spares
  the description. They also check the messages' words and line numbers, and the order of the
  refusals.

**The scale and the sheet**
- Tests cover working out the views' lengths and room, choosing the largest scale, lining the views
  up, and drawing at the scale in the title block.
- They read the SVG file back as a viewer would, for each line's place, curve and dashes, and for the
  hatching, cutting plane, center lines, dimensions, notes, tags and title block. No test renders it,
  so how the lettering looks in a real font isn't checked.

**Speed**
- A script checks that two rows of holes that cross, a few hundred in all, take under half a minute.

## How long it takes

Hundreds of holes or blocks take seconds, unless many holes are nested in each other where they
cross. These times were measured on four cores. `--section` takes as long as `--levels`.

| Part | Name | Drawing | `--levels` |
|-|-|-:|-:|
| 100 cuts and 300 holes, some of which cross | `mixed` | 5 s | 3 s |
| 500 scattered blocks | `scattered` | 6 s | 5 s |
| A plate with two rows of 150 holes that all cross | `crossing` | 6 s | 3 s |
| Two stepped tapers that meet, of 120 holes in all | `tapers` | 41 s | 40 s |
| 10,000 holes in a grid | `grid` | 71 s | 2 s |
| 10,000 holes in a spiral | `spiral` | 120 s | 9 s |

With only one core, the crossing rows took 14 s, and the tapers 167 s.

To time one yourself, give its name to the script that describes them:

```sh
python3 examples/timed_parts.py crossing > tmp/timed.part
time tmp/main tmp/timed.part -o tmp/timed.svg
```

The scattered blocks that were timed weren't kept, so the script makes others of the same kind, which
take about 10 s. Its other five parts are the ones that were timed.
