# Notes

## Open questions
- **What is a cavity?** SPEC.md doesn't say. Here it's space that a slice shows and that can't be
  seen from either side of that slice: a pocket, a slot, a sealed void, or a hole that's cut along
  its length. So a slice across a plate's holes, which would repeat the top view, exposes none.
- **What if a hole drills away a whole end of the part,** and leaves a tip that isn't at a whole
  number? No true whole-number dimension exists, so the part is refused, and nothing is rounded.
- **Do blind holes end in a drill point?** Here they have flat bottoms.

## Rules that must always hold
1. No line appears where two blocks merge into one flat face.
2. Every real edge is drawn: solid where I could see it, and dashed where I couldn't.
3. Where a visible edge and a hidden edge coincide, only the solid line is drawn.
4. Every dimension printed equals the finished part's whole-number measurement, whatever the scale.
5. The three views line up, and fit on the sheet at the scale that the title block states.
6. No slice exposes more cavities than the one that's drawn, and only cut material is hatched.
7. A mistake in my description is reported, and never turned into a drawing.
