# Reviews

## 2027-01-07, of 26f7ac5

I found no wrong edge, size, level or hole note. There are two bugs, in lettering and in speed.

### What I tried
- 4,000 random drilled parts, with each sheet's lines, hatching, sizes and hole notes compared with
  a separate ray caster. 42 had differences. Those that I followed up were specks where two surfaces
  graze, or the checker's own. I didn't recount the cavities of other slices.
- The levels of 20,000 parts, against a search for their faces, and again after turning, mirroring,
  moving and enlarging each part.
- 2,500 parts on A4 to A2, measured with Helvetica's widths for lettering that overlaps. The levels'
  figures and the cut's line were always clear, and agreed with `--levels` and `--section`.
- 80,000 parts for crashes, half of them at the limits of size. None crashed.
- Odd text, a file cut short, a description given twice, the program's own output as input, links,
  a full disk, and twenty large parts. I looked at eight sheets in a browser.

### Bugs

**1. A hole's tag can be printed over an overall dimension, so that it can't be read.**

    (echo 'add 100 400 20 at 0 0 0'
     for x in $(seq 2 5 97); do echo "drill 3 from front at $x 10 through"; done) | tmp/main > plate.svg

The width, 100, should be legible. SPEC.md asks for overall dimensions, and this is the only place
where the sheet gives it. NOTES.md lets dense tags crowd lines and each other, but not a dimension.
The program prints `H18` on top of `100` under the front view, so neither can be read, and exits
with 0 and no warning. A2 is clear. On A4, `add 320 10 10 at 0 0 0` with `drill 6 from front at X 5
through` for X = 10, 30, … 310 has `H14` running into `320`.

**2. A plate with 10,000 holes can take three minutes.**

    python3 -c 'from math import *
    print("units thou\nadd 42000 42000 250 at 0 0 0")
    for i in range(10000): print("drill 125 from top at", *(round(21000 + 200 * i**.5 * f(i * 2.39996323)) for f in (cos, sin)), "through")' > screen.part
    tmp/main screen.part -o screen.svg

README.md says that 10,000 holes take up to about a minute. This spiral of holes, none of which
touch, took 178 s on an idle machine, and `--levels` took 23 s. A plain grid of 100 by 100 holes, Ø5
at a pitch of 10 in a plate of 1010 by 1010 by 3, took 95 s, and `--levels` under 2 s. Few users will
meet this, as the notes make such a sheet 27 m long.

### For the owner to decide
These keep to the written rules, but could mislead her or the shop. Lines are separated by `;` here.

- **A groove along an edge can take the section away from a pocket.** `add 60 40 20 at 0 0 0; cut 20
  20 10 at 20 10 0; drill 10 from left at 0 20 through` gives `CUT 19.995 FROM BOTTOM`. That section
  is just the top face, hatched, and the pocket isn't in it. The groove counts as a cavity and opens
  more area, though it's in plain sight. Should it count?
- **A counterbore that grazes a wall is measured from the top of the wall.** In `add 60 40 10 at 0 0
  0; add 20 40 40 at 0 0 0; drill 6 from top at 25 20 through; drill 11 from top at 25 20 depth 4`,
  the Ø11 only nicks the wall, from Z 40 to 36, and the flange gets no counterbore. The drawing is
  true to that, and there's no warning.
- **A depth may be mostly air,** as README.md allows. `add 60 40 10 at 0 0 0; add 10 40 30 at 0 0 10;
  add 10 10 10 at 40 15 10; drill 20 from top at 45 20 depth 10; drill 6 from top at 45 20 depth 14`
  notes `Ø6 DEEP 14` for a hole that's 4 deep in a plate of 10. Drilled from the real face, it goes
  through.
- **A slip that leaves a block floating is drawn with no warning:** `add 60 40 10 at 0 0 0; add 20 20
  10 at 0 0 11`.
- **A hole that two others swallow is in the notes, but its tag is in no view.** Try Ø20 holes at X 24
  and 36, with a Ø10 at 30.
- **A section mark's letter isn't kept off the overall dimensions.** With `add 100 60 20 at 0 0 0` and
  `drill 6 from front at X 10 through` for X = 20 and 80, an extension line strikes through the left
  `A`. On a thin strip, the `A` can touch the width. Both can still be read.
- **Long title block text shrinks without limit.** A title of 69 characters has a font size of 1.8 mm,
  which is smaller than its heading, and a material of 141 has 0.9 mm.

## 2027-01-07, second review, of 8f997d7

I looked mainly at the choice of section, which the first review left to the tests. There are three
bugs in it, and one more in speed. The first review's two bugs are still open.

### What I tried
- 7,616 random parts, recounting the cavities of slices a quarter of a unit apart with a separate
  counter. In 62 a slice showed more separate openings than the chosen one (bug 1). In 5 more, my
  count of the chosen slice fell short of another's. I drew three of those, and each had a cavity
  that showed only as a sliver (bug 2).
- 4,000 plain plates with up to five holes, for how wide each hole is in the section.
- 6,000 plates with patterns of holes, on A4 and A3. Each hole was listed once, with its diameter,
  side, position and count, and had one tag. Three had the first review's tag on a dimension.
- Large regular parts: pin fins, a grating, a waffle, a dome, chains of holes, stepped tapers and
  cross-drilled plates.
- Wrong and repeated options, odd numbers and titles, `-o` through a dangling link, and twelve runs
  that wrote one file at once. All were sound. I looked at eight sheets in a browser.

### Bugs

**1. One pocket with slots in its wall counts as several cavities, so the section misses real ones.**

    (echo 'add 120 80 30 at 0 0 0'; echo 'cut 110 30 25 at 5 5 5'
     for x in 15 50 85; do
       echo "cut 20 20 15 at $x 50 0"; echo "cut 4 5 25 at $((x + 8)) 0 5"
     done) | tmp/main --section

This is a tray with three slots in its front wall, and a row of three pockets underneath. The cut
should be `CUT 60 FROM FRONT`, through the three pockets. SPEC.md asks for the slice that exposes the
most cavities, and NOTES.md counts each separate opening once. The program gives `CUT 20 FROM FRONT`,
and that section is a plain U with one opening. The three pockets are left as dashed lines. Without
the slots, or if they stop 1 above the tray's floor, it gives 60.

**2. A slot that ends at a hole of its own width is counted in a section that doesn't show it.**

    add 100 60 20 at 0 0 0
    cut 10 30 8 at 65 10 12
    drill 10 from top at 70 40 through
    drill 10 from top at 20 40 through

The section should show the slot and both holes, as one at 37 from the front would. Rule 6 says that
no slice exposes more cavities, and that each one that's counted shows. The program gives `CUT 39.995
FROM FRONT`, and draws two plain holes. The slot's floor has no line there, and its walls have the
same coordinates in the SVG file as the hole's. So it shows two cavities of the three, and the shop
is given a cut that's 0.005 off the holes' axes.

**3. A few hundred holes take minutes if they cross each other.**

    (echo 'add 1510 1510 20 at 0 0 0'
     for x in $(seq 10 10 1500); do
       echo "drill 6 from left at $x 10 through"; echo "drill 6 from front at $x 10 through"
     done) | tmp/main > plate.svg

README.md says that hundreds of holes take seconds. These 300 took 152 s. The same pattern took 36 s
with 200 holes, and 3 s with 100. Two stepped tapers that meet, of 120 holes in all, took 93 s:

    (echo 'units thou'; echo 'add 2000 2000 1000 at 0 0 0'
     for i in $(seq 60); do
       echo "drill $((1500 - 20 * i)) from top at 1000 1000 depth $((10 * i))"
       echo "drill $((600 - 7 * i)) from left at 1000 650 depth $((20 * i))"
     done) | tmp/main > tapers.svg

Two or three runs shared four cores. Few users will meet this.

**4. A tie between slices can go to the one that opens less area.**

    add 100 60 10 at 0 0 0
    drill 6 from top at 30 15 through
    drill 11 from top at 30 15 depth 4
    drill 9 from top at 70 45 through

Each hole gives one cavity, along its axis, so by NOTES.md the most area wins. That's the Ø9, at 45
from the front, which opens 90. The program gives `CUT 15 FROM FRONT`, through the counterbore, which
opens 80. The drawing is true, and the owner may like it better, so the rule may be the thing to mend.

### For the owner to decide
- **The section can graze a hole, which then looks like a crack.** `add 100 60 20 at 0 0 0; drill 12
  from top at 30 28 through; drill 3 from top at 70 21 depth 8` gives `CUT 22.4995 FROM FRONT`. The
  Ø3 is 0.08 mm wide there, between lines of 0.6 mm, so it prints as one solid stroke. At 22.25 both
  holes would be open. This keeps to the rule of the most area, but should such a hole count as
  showing? Of the 4,000 plain plates, 50 had a hole that was cut less than 0.6 wide.
