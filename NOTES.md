# Notes

## Open questions about the spec
- **Which typed values can no point satisfy?** A length and an angle from one point nearly always
  agree, and a guide that disagrees with them just loses. So these are taken as unsatisfiable: a
  negative length, a length of zero with an angle, text that isn't a number, a value with nothing to
  measure from, and a length that the coordinates can't hold. Some CAD programs read a negative
  length as "the other way". Here it's reported.
- **What are typed values measured from?** From the start point, which is the last point placed. If
  there's none, from the newest reference.
- **Are the drawing's own lines and arcs guides?** They're taken to be, so that a guide can be
  followed up to a wall.
- **Does an endpoint or a center beat a crossing?** It's taken to, even if the crossing is nearer.

## Rules that must always hold
1. If I type a length or an angle, the point has it, wherever the pointer is and whatever is near.
2. If two guides cross within reach of the pointer, I never get just one guide.
3. If no point can satisfy what I typed, I'm told why, and no point is placed.
4. The point that's placed is the one that I was shown.
5. The clues are true: the point is where they say, and nothing out of reach pulls on it.
6. Only an endpoint or a center that I paused over becomes a reference.
7. A slip in my typing is never read as some other number.
