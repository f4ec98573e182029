# Reviews

## 2027-01-09, at 6e21863
Two small bugs, and no wrong point from ordinary pointing and typing.

**Tried,** from a separate program that imports the package:
- About 360,000 proposals against a version written afresh from README.md. They had lines, arcs,
  doubled shapes, references, a chosen base, steps, and nothing or one value typed, on turned grids
  and at coordinates up to 2e8. They differed only where a step stops at a drawn line's end (below).
- Odd and pasted text, negative zero, and pauses around `place`, `add_shape` and `set_shapes`.
- A million shapes (7 ms a proposal), a thousand copies of a line and a circle (0.2 s at worst), and
  the demo.

Below, the tolerance is the default, and `\n` is a line's end.

### Bugs
1. **Two pasted lines are read as one number, if the first ends in a space and the second is a
   fraction.** The reach is 2. Start from (0, 0), move to (50, 0), and call `type_keys("12 \n3/8")`.
   - Right: the length isn't a number. NOTES.md says that a line's end inside a number is reported,
     as `"12\n3/8"` and `"12\n 3/8"` are. See also its rule 7.
   - Seen: the point (12.375, 0), with no problem. `"10<22 \n1/2"` likewise gives 22.5 degrees, and
     `"x12 \n\n1/2y0"` gives (12.5, 0).
2. **After `place` and then `set_shapes`, the point under the pointer is adopted though the pointer
   never left it.** The reach is 2, and a line runs from (0, 0) to (40, 30). Start from (100, 0),
   move to (40.2, 30.2), type `10` and place. Call `set_shapes` with the same line, move to
   (40.3, 30.2), and tick a second later.
   - Right: no references, as without `set_shapes`. NOTES.md says that after `place` the pointer
     has to leave the point that it's over before that can be adopted.
   - Seen: (40, 30) is a reference. An editor that hands over its whole drawing after each click
     gets this whenever the hand rests on a corner and trembles.

### For the owner to decide
README.md or NOTES.md names each of these, so they aren't counted as bugs. The reach is 60 and the
start is (0, 0), unless it says otherwise.
1. **Should a step go on along a wall that's drawn in pieces?** With lines from (0, 0) to (1000, 0)
   and on to (6000, 0), and a step of 100, the pointer at (733, 10) gives 700 and at (8403.7, 10)
   gives 8400. But at (2403.7, 10) it gives 2403.7, though that's on the start's horizontal too.
   This is NOTES.md's first question, and it doesn't take a doorway. Only the missing clue shows it.
2. **Should a step stop at a drawn line's end, when a guide carries on along it?** With lines from
   (0, 0) to (2380, 0) and on to (6000, 0), and a step of 500, the pointer at (2300, 10) gives 2000.
   The ticket's nearest multiple is 2500, which is on the wall. With one line to (950, 0) and a step
   of 1000, the pointer at (880, 10) gives the base itself, so a click draws a line of no length.
3. **Should a typed zero offset meet a wall at the base?** With a line from (0, 0) to (6000, 200)
   and the pointer at (1000, 10), `<0` gives (1000, 0), but `y0` gives (0, 0). That follows from
   the margin playing no part beside an offset.
4. **Is a stall acceptable when zoomed far out?** With a reach of 500 and 100,000 short lines within
   it, all behind the base, `<0` took 21 s for each proposal. With nothing typed it took 20 ms.
5. **Should an offset get the allowance for large coordinates?** From (32500000000, 5400000000),
   which is a map's easting with its zone, in millimeters, `x450.1y300` is refused as out of range.
   `x450.3y300` is placed.

NOTES.md's second question was confirmed, and is harmless to a drafter. With a reach of 0.8, an arc
around (3, 0) of radius 6, from -120 to -60 degrees, meets `<-90` from (6.00000115, 0), with the
pointer at (3, -6.1). The last session saw this fail a generated test in a long run.

## 2027-01-09, second review, at 73e122b
One bug. The code hasn't changed since the review above, so its two bugs and its questions stand.

**Tried,** from a separate program that imports the package, where that review didn't look:
- 6,000 sessions of 40 mixed calls and keys, against a model of the references, the base, the timer
  and the fields, with other pauses, capacities, decimals and clocks.
- 147,000 pairs of typed values, in either order, against their known answers, at up to 5e9.
- 120,000 proposals on filleted parts, against the same part mirrored, reordered and drawn
  backward. None differed.
- As many on parts rounded to 3, 4 or 6 decimals, with README.md's tolerance. 31 were over 0.3 from
  the exact part's point, or over 1 at three decimals. I read the worst of each kind, and they
  looked like ties, or the edge of the reach or of question 2 below. On 60,000 more, the clues and
  the construction lines were true.
- An editor's calls around a click, very long lines, nearly straight arcs, Backspace on wide
  characters, a pasted megabyte, five hubs of 360 spokes (20 ms), and 30,000 hatch lines within
  reach (2.7 s).

### Bug
1. **After a line is drawn and the command is ended, its end is adopted though the pointer never
   left it, and steers the next point.** The reach is 2, the step is 10, and the drawing is empty.
   Start from (0, 0), move to (40, 30) and place. Add the line from (0, 0) to (40, 30), as the
   demo's click does, and call `start_from(none)`. Move to (40.1, 30), tick a second later, and move
   to (73, 52).
   - Right: no reference and no base, so the point is (73, 52), and typing `5` is reported as having
     nothing to measure from. NOTES.md says that after `start_from` or `forget_references` the
     pointer has to leave the point that it's over before that can be adopted. That's what happens
     if (40, 30) was an endpoint before the click.
   - Seen: (40, 30) is a reference and the base. The point is (73.282, 52.188), rounded from there,
     and `5` gives (44.160, 32.774).
   - It's like bug 2 above, but needs no `set_shapes`. It also happens with `forget_references`, and
     when zooming brought the endpoint within reach. With that line drawn, move to (43, 30), set the
     reach to 5, forget the references, move to (43.1, 30), and tick a second later.

### For the owner to decide
1. **Should rule 2 name an exception for a line that only just cuts a circle?** The tolerance is
   0.01 and the reach is 0.5. A circle around (0, 0) has radius 400, and a line runs from
   (-100, 399.991) to (100, 399.991). They cross at (2.683, 399.991), but the pointer at
   (2.7, 400.1) gets just the circle. They're taken to touch at (0, 399.991), which a rounded
   tangent needs, but neither README.md nor NOTES.md says that real crossings go for it.
2. **Is a wall that's exactly one degree from a typed angle "within a degree"?** Rounding decides,
   and the answers are far apart. The reach is 10. Draw a wall from (0, 100) with `9000<15`, start
   from (0, 0), and point at (483, 229). `<16` gives a length of 527.41, by the pointer. With
   `9000<20`, the pointer at (470, 271) and `<21`, it's 5384.32, on the wall. Of 720 such walls at
   whole degrees, 392 were met and 328 weren't.
3. **Do nearly straight arcs matter?** An import can make one from a line with a tiny bulge. A start
   on the end of an arc that's 1000 long lost its tangent in 5 of 70 directions at a radius of 1e10,
   and in 23 at 1e12. None was lost at 1e9.
