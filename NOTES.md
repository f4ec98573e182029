# Notes

## Rules that must always hold
1. If I type a length, an angle or an offset, the point has it, sign and all, wherever the pointer
   is and whatever is near. That's to within a millionth, whatever the tolerance or the step.
2. If two guides cross within reach of the pointer, I never get just one guide, unless a value that
   I typed passes that crossing over. A line or a circle that cuts a circle by no more than the
   tolerance is taken to touch it, and that one place counts as their crossing.
3. If no point can satisfy what I typed, I'm told why, and no point is placed.
4. The point that's placed is the one that I was shown.
5. The clues are true: the point is where they say, and nothing out of reach pulls on it. If they
   name the step, its distance from the base is a multiple of that, as exactly as a typed length is
   met.
6. Only an endpoint or a center that I moved onto and paused over becomes a reference.
7. A slip in my typing is never read as some other number. In the text of one call, a line's end
   inside a number is always reported.
8. If I type only an angle, I never get a point within a hundredth of the reach from the base.
9. A number that I type on returning to a field is never joined to the old one, unless I press
   Backspace first.
10. Once I've chosen a reference to measure from, no pointing, pausing or zooming moves the base.
11. A step never moves the point off an endpoint, a center or a crossing.

## Other rules
These are the ones that README.md doesn't give.

### Typing
- A character that belongs in no number, such as a comma, a unit or an exponent's "e", stays in the
  field and is reported. So does a `<` in an angle that's been begun and isn't selected.
- ASCII white space around a number is ignored, and a field with only that is blank. Only spaces may
  stand between a whole number and its fraction.
- An untyped offset is never shown as `-0.00`.

### Problems
- Text that isn't a number, a negative length, a zero length with an angle and a value with no base
  are reported before `too_many_values`, `angle_misses_offset` or `offset_exceeds_length`.
- Those last three mark every typed field as at fault. A zero length with an angle marks just those
  two, and `out_of_range` marks the typed length and offsets.
- An angle and an offset that meet within a millionth of the base are reported.

### References and the base
- A pause goes on while the same endpoint or center is the nearest within reach. `set_shapes` always
  ends it.
- Pausing over a reference again makes it the newest, and doesn't release it.
- After `place`, `start_from` or `forget_references`, the pointer has to leave the point that it's
  over before that can be adopted.
- With no start, typing pins the base to the newest reference, until Backspace or Escape leaves all
  four fields blank. A space that replaces the text and leaves them blank doesn't let go of it.
- A pinned or chosen base has no guides once its reference has been dropped or forgotten.

### Typed values
- A typed angle's point is never behind the base, so an endpoint, a center or a crossing that isn't
  ahead is passed over. With only the pointer to go by, the point is at least one reach out, and at
  least twice the tolerance. A step then rounds that distance, and may shorten it.
- An arc that passes within the margin of the base can meet a typed angle, or another such guide,
  again further on. That counts unless both also pass within the margin of the place halfway there.
- A typed length meets a guide only on the pointer's side of the base.
- A guide that lies exactly along a typed value, such as an arc of the typed length around the base,
  picks no place and is dropped.
- The whole ray of an angle only has an offset if that's exactly zero, and the angle is exactly
  along the other axis.
- An offset that's larger than the length by up to a millionth is met exactly, unless the length is
  zero, which gives the base. One that's smaller leaves two points, unless that's only by rounding.

### Shapes and guides
- A whole circle has no endpoints. A line no longer than the tolerance, or an arc of no more radius,
  can still be snapped to and adopted.
- A shape with a number that isn't finite, or a negative radius, is refused.
- An arc never counts beyond the tolerance from its drawn part, beside any typed value. A tangent or
  a perpendicular to it has to meet that part.
- Straight guides don't cross if moving their shapes' points by the tolerance could make them
  parallel.
- Guides or crossings whose distances from the pointer differ by less than the tolerance are tied.
  Of guides along one line, the clue names a shape of the drawing first, then a guide that a shape
  implies, then an axis. The start's guides come before a reference's.

### The step
- A guide lies along the one that's pointed at if they're too nearly parallel to cross, and it
  passes within the tolerance of the unrounded point.
- If the base is slightly off a guide, and keeping the point's direction would take it off that
  guide by more than the tolerance, the step takes the guide's own point at that distance.
