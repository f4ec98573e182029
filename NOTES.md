# Notes

## Open questions about the spec
- Should a step allow for a far piece's rounding? Carrying a short piece on multiplies its error, so
  in a rounded drawing it can miss the base by more than the tolerance. A point on it then isn't
  rounded, even if the base's own guide lies along it.
- Is a line's end inside a number if the number is split across calls? CR and LF at either end of
  what `type_keys` is given are still taken for Enter and ignored. So a caller that passes pasted
  text a line or a key at a time joins the lines, and README.md says to pass it in one call.

## Rules that must always hold
1. If I type a length or an angle, the point has it, wherever the pointer is and whatever is near.
   That's to within a millionth, whatever the tolerance.
2. If two guides cross within reach of the pointer, I never get just one guide, unless a value that
   I typed passes that crossing over. A line or a circle that cuts a circle by no more than the
   tolerance is taken to touch it, and that one place counts as their crossing.
3. If no point can satisfy what I typed, I'm told why, and no point is placed.
4. The point that's placed is the one that I was shown.
5. The clues are true: the point is where they say, with or without a step, and nothing out of reach
   pulls on it.
6. Only an endpoint or a center that I moved onto and paused over becomes a reference.
7. A slip in my typing is never read as some other number, and a line's end inside a number is
   always reported.
8. If I type only an angle, I never get a point within a hundredth of the reach from the base.
9. A number that I type on returning to a field is never joined to the old one, unless I press
   Backspace first.
10. If I type an offset, the point has it, sign and all, to within a millionth, or I'm told why and
    nothing is placed.
11. Once I've chosen a reference to measure from, no pointing, pausing or zooming moves the base.
12. If I never press `x` or `y` or choose a reference to measure from, neither feature changes any
    point.
13. If the clues name the step, the point's distance from the base is a multiple of it, as exactly
    as a typed length is met.
14. A step never changes a length or an offset that I typed, or moves the point off an endpoint, a
    center or a crossing.
15. With no step set, no proposal is changed by that feature, even if one was set before.

## Other rules
- No point satisfies a negative length, a length of zero with an angle, text that isn't a number, a
  value with nothing to measure from, or a length or an offset that the coordinates can't hold.
- All but the last of those are reported before three or four values, an angle that never reaches
  its offset, or an offset that's larger than the length. These three mark every typed field as at
  fault. A zero length with an angle marks just those two, and what the coordinates can't hold marks
  the typed length and offsets.
- A pause goes on while the same endpoint or center is the nearest within reach, even if the pointer
  trembles. Zooming or a new shape can end a pause, and `set_shapes` always does.
- A pause only begins when a move takes the pointer onto an endpoint or a center that it wasn't over
  just before. One that comes under it by a new shape, a new drawing or a zoom has to be left first.
- Pausing over a reference again makes it the newest, and doesn't release it. When there are too
  many, the oldest is dropped.
- Placing a point or calling `start_from` clears the fields and the references. `set_shapes` clears
  only the references.
- After `place`, `start_from` or `forget_references`, the pointer has to leave the point that it's
  over before that can be adopted.
- With no start, typing pins the base to the newest reference, until Backspace or Escape leaves
  all four fields blank. Replacing text never moves it, even if a space leaves them blank meanwhile.
- A reference that was chosen to measure from stays the base after `set_shapes` too. Once it's been
  dropped or forgotten it has no guides, as a pinned base has none.
- A typed length with the pointer on the base goes along the x axis. A length of zero gives the
  base, and one above zero but within a millionth is reported. The pointer is on the base if it's
  within the tolerance of it.
- A typed angle's point is never behind the base. With only the pointer to go by, it's at least one
  reach out, and at least twice the tolerance. A step then rounds that distance, and may shorten it.
- A step never rounds a typed angle's length to zero, which would break rules 1 and 8. The point is
  one step out instead.
- For a step, a guide lies along the one that's pointed at if they're too nearly parallel to cross,
  and it passes within the tolerance of the unrounded point.
- If the base is slightly off a guide, and keeping the point's direction would take it off that
  guide by more than the tolerance, the step takes the guide's own point at that distance.
- If the coordinates can't hold a step's multiple, the point isn't rounded and doesn't name the step.
- An endpoint, center or crossing is passed over if it isn't ahead along a typed angle.
- An arc that passes within the margin of the base can meet a typed angle, or another such guide,
  again further on. That counts unless both also pass within the margin of the place halfway there.
- A typed length meets a guide only on the pointer's side of the base.
- A straight guide within a degree of a typed angle, or of a typed offset's line, counts only if
  they meet within reach.
- The whole ray of an angle only has an offset if that's exactly zero, and the angle is exactly
  along the other axis. An angle and an offset that meet within a millionth of the base are
  reported.
- An offset that's larger than the length by up to a millionth is met exactly, unless the length is
  zero, which gives the base. One that's smaller leaves two points, unless that's only by rounding.
- An untyped offset is never shown as `-0.00`.
- A guide that lies exactly along a typed value, such as an arc of the typed length around the base,
  picks no place and is dropped.
- An arc never counts beyond the tolerance from its drawn part, beside any typed value.
- A tangent or a perpendicular to an arc has to meet the part that's drawn. A whole circle has no
  endpoints.
- Straight guides don't cross if moving their shapes' points by the tolerance could make them
  parallel. That's never taken to turn a guide by more than a thousandth of a radian.
- Guides or crossings whose distances from the pointer differ by less than the tolerance are tied.
- Of guides along one line, the clue names a shape of the drawing first, then a guide that a shape
  implies, then an axis. The start's guides come before a reference's.
- A character that belongs in no number, such as a comma, a unit or an exponent's "e", stays in the
  field and is reported. So does a `<` in an angle that's been begun and isn't selected, an `x` or
  a `y` in such a length or in its own such field, or a line's end inside a number. CR and LF at
  either end of what `type_keys` is given are ignored, and so is ASCII white space around a number.
  A field with only white space is blank.
- Only spaces may stand between a whole number and its fraction.
- A line no longer than the tolerance, or an arc of no more radius, can be snapped to and adopted,
  but gives no direction. A number that isn't finite, or a negative radius, is refused.
