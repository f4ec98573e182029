# Notes

## Open questions about the spec
- **Which typed values can no point satisfy?** A length and an angle from one point nearly always
  agree, and a guide that disagrees with them just loses. So these are taken as unsatisfiable: a
  negative length, a length of zero with an angle, text that isn't a number, a value with nothing to
  measure from, and a length that the coordinates can't hold. Some CAD programs read a negative
  length as "the other way". Here it's reported.
- **What are typed values measured from?** From the start point, which is the last point placed. If
  there's none, from the newest reference.
- **Are the drawing's own lines and arcs guides?** They're taken to be, so that a guide can be
  followed up to a wall.
- **Does an endpoint or a center beat a crossing?** It's taken to, even if the crossing is nearer.
- **Does anything turn a typed length while the pointer is on the base?** It's taken not to, even an
  endpoint or a crossing within reach, since the drafter hasn't pointed any way yet.
- **Should the caller set the tolerance?** It's fixed, and a drawing that was saved with six decimals
  or in 32-bit floats can be off by more. A guide that misses the base by a few millionths then
  really meets a typed angle there, which gives a line of almost no length, or turns a typed length.
  One that just misses a shape's end doesn't meet it. A setting would let importers avoid both.
- **Should there be a limit on the guides within reach?** There's none, so the answer is always the
  best one, but thousands of them make a proposal slow (see README.md). A limit would keep it quick,
  and could miss a crossing.
- **Should going back to a field replace its text?** It's taken to add to it, so `10`, Tab, `45`,
  Tab, `20` is a length of 1020, even if it's pasted. Many CAD programs replace the text.

## Rules that must always hold
1. If I type a length or an angle, the point has it, wherever the pointer is and whatever is near.
2. If two guides cross within reach of the pointer, I never get just one guide.
3. If no point can satisfy what I typed, I'm told why, and no point is placed.
4. The point that's placed is the one that I was shown.
5. The clues are true: the point is where they say, and nothing out of reach pulls on it.
6. Only an endpoint or a center that I paused over becomes a reference.
7. A slip in my typing is never read as some other number.

## Other rules
- A pause goes on while the same endpoint or center is the nearest within reach, even if the pointer
  trembles. Zooming or a new shape can end a pause, but only a move begins one.
- Pausing over a reference again makes it the newest, and doesn't release it. When there are too
  many, the oldest is dropped.
- Placing a point or calling `start_from` clears the fields and the references. `set_shapes` clears
  only the references.
- After `place`, `start_from` or `forget_references`, the pointer has to leave the point that it's
  over before that can be adopted.
- With no start, typing pins the base to the newest reference, until both fields are blank again.
- A typed length with the pointer on the base goes along the x axis. A length of zero gives the
  base, and one above zero but within the tolerance is reported.
- A typed angle's point is never behind the base. With only the pointer to go by, it's at least one
  reach out.
- An endpoint, center or crossing is passed over if it isn't ahead along a typed angle, or if it's at
  the base of a typed length.
- What passes within the tolerance of the base meets a typed angle or another such guide at the base
  itself, however shallow the angle between them. So that meeting doesn't steer a typed value.
- A typed length meets a guide only on the pointer's side of the base.
- A straight guide within a degree of a typed angle counts only if they meet within reach.
- A guide that lies exactly along a typed value, such as an arc of the typed length around the base,
  picks no place and is dropped.
- A tangent or a perpendicular to an arc has to meet the part that's drawn. A whole circle has no
  endpoints.
- Straight guides don't cross if moving their shapes' points by the tolerance could make them
  parallel. That's never taken to turn a guide by more than a thousandth of a radian.
- Of guides along one line, the clue names a shape of the drawing first, then a guide that a shape
  implies, then an axis. The start's guides come before a reference's.
- A character that belongs in no number, such as a comma, a unit or an exponent's "e", stays in the
  field and is reported. So does a `<` in an angle that's been begun, or a line's end inside a
  number. CR and LF at either end of what `type_keys` is given are ignored, and so is ASCII white
  space around a number. A field with only white space is blank.
- A line of no length, or an arc of no radius, can be snapped to and adopted, but gives no direction.
  A number that isn't finite, or a negative radius, is refused.
