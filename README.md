# pointentry
This Stet package turns rough pointing and exact numbers into the next point of a technical drawing.
It's for a drawing editor whose user, the drafter, wants to point near a corner, type `50`, and get
a point that's exactly right.

You give it the drawing's lines and arcs, the pointer's movements and the typed characters. It gives
you the point, the clues that decided it, the construction lines to draw, and the text of the
length, angle, x and y fields beside the cursor. It draws nothing and reads no clock.

## Terms
- The *reach* is how near the pointer has to come to something to snap to it.
- The *start* is the point that the next one follows, such as the first end of the line that's being
  drawn. Each point that's placed becomes the next start.
- A *reference* is an endpoint or a center that the drafter has adopted, by pausing over it.
- A *guide* is a line or an arc that the point can snap to. The drawing's own shapes are guides, and
  the package extends others, such as parallels and tangents, from the start and the references.
- The *base* is the point that typed values are measured from. It's the start, or if there's none,
  the newest reference. The drafter can also choose a reference as the base.
- The *offsets*, x and y, are how far the point is from the base along each axis.
- A *clue* is something that decided the point, such as a typed length or a guide.

## Getting a point
Add the package with `stet add PATH/TO/THIS/FOLDER cad/pointentry`, and make one `Entry` for the
drawing. Pass it each move and key. Call `propose` to see what to show, and `place` when the drafter
clicks.

```stet
import cad/pointentry { Entry, Line, Point }

// Places the point, and says what decided it.
fn click(edit entry: Entry) {
  clues = entry.propose().clues.map(clue => "{clue}").join(" and ")
  point = entry.place() catch problem {
    Console.print("no point, since {problem}")
    return
  }

  Console.print("({point.x}, {point.y}) by {clues}")
}

fn main() {
  wall = Line { from: Point { x: 0.0, y: 0.0 }, to: Point { x: 40.0, y: 30.0 } }
  var entry = Entry.new([:line(wall)], reach: 2.0)
  entry.start_from(Point { x: 100.0, y: 0.0 })

  // Pause near the wall's end, point roughly parallel to the wall, and type a length.
  entry.move_pointer(Point { x: 40.5, y: 29.2 }, now: 0ms)
  entry.move_pointer(Point { x: 117.0, y: 11.5 }, now: 600ms)
  entry.type_keys("50")
  click(edit entry)

  // Pause near that end again, and place a hole 4.5 left of it and 3 below it.
  entry.move_pointer(Point { x: 40.5, y: 29.2 }, now: 1s)
  entry.tick(now: 1500ms)
  entry.measure_from_reference()
  entry.type_keys("x-4.5y-3")
  click(edit entry)

  // No point has this length.
  entry.type_keys("-5")
  click(edit entry)
}
```

The program prints this:

```text
(140, 30) by typed length and parallel
(35.5, 27) by typed x and typed y
no point, since a length can't be negative
```

The first pause makes the wall's end a reference, so a guide runs through the start, parallel to the
wall. The pointer is within reach of that guide, and the typed length says how far along it to go.

That program is demo/readme.stet. A longer one, demo/main.stet, draws a whole bracket, and you can
run it with `stet run demo/main.stet`.

## Calls
| Call | When to make it |
|-|-|
| `Entry.new(shapes, reach, settings)` | Call it once. The reach is in the drawing's units, and the settings are optional. |
| `move_pointer(to, now)` | The pointer moves. `now` is a Duration on any clock that doesn't go back. |
| `tick(now)` | Call it on each frame, or at the time that `next_tick()` gives, so that a pause is noticed. |
| `type_keys(keys)` | Characters are typed. Pass pasted text in one call. |
| `measure_from_reference()` | The drafter asks to measure from the newest reference, even if there's a start. It fails with `NoReference` if there's none. |
| `set_step(step)` | The drafter wants pointed lengths rounded to multiples of a *step*, or with `none`, no longer does. |
| `propose()` | You repaint. It returns `outcome` (a point or a problem), `clues`, `construction_lines`, `fields`, `references` and `base`. |
| `place()` | The drafter clicks or presses Enter. It returns the point, or fails with the problem. |
| `start_from(point)`, `forget_references()` | A command begins or is canceled. The point may be `none`. |
| `add_shape(shape)`, `set_shapes(shapes)`, `set_reach(reach)` | The drawing or the zoom changes. |

| Setting | Default | What it sets |
|-|-|-|
| `pause` | 400 ms | How long the pointer has to stay over a point to adopt it |
| `max_references` | 4 | How many references are kept before the oldest is dropped |
| `decimal_places` | 2 | How many decimals the fields show |
| `tolerance` | A millionth | How far apart two places can be, and still count as the same place |

## Typing
The drafter can type a length, an angle and the two offsets, as numbers such as `12.5`, `3/8` or
`1 3/8`. Angles are in degrees, from the x axis toward the y axis. An offset can be zero or
negative.

Typing begins in the length. The keys `<`, `x` and `y` go to the angle and the offsets, and Tab goes
between the length and the angle, or between x and y. Backspace deletes a character, and Escape
clears every field.

The keys `x` and `y` can be in either case. In a length or their own field that's been begun and
isn't selected, they stay in the text, so `1200x600` and `x1x2` are reported. To add an offset to a
length, press Tab first.

When a key goes to a field that isn't blank, its text is selected, and the field's `is_selected`
says to highlight it. The next character replaces it all. Backspace instead deletes its last
character and ends the selection. Changing field leaves the text as it was.

If no point can have what's typed, a problem is reported and nothing is placed. That's so for text
that isn't a number, a negative length, a length of zero with an angle, a value with no base, and a
length or an offset that the coordinates can't hold. A length of zero alone gives the base, and one
that's above zero but within a millionth is reported.

## References and the base
Moving onto an endpoint or a center and pausing there adopts it as a reference, even if the pointer
trembles. One that comes under the pointer by a new shape, a new drawing or a zoom has to be left
first. Zooming or a new shape can also end a pause.

`place` and `start_from` clear the fields and the references. `set_shapes` and `forget_references`
clear only the references.

`measure_from_reference` makes the newest reference the base, and keeps what's typed. That lasts
until Escape, `place`, `start_from` or the next such call, even if the fields are emptied, the
reference is dropped or forgotten, or the drawing is replaced. The start keeps its guides.

## How the point is chosen
Through the start and each reference run a horizontal, a vertical, and the parallels, perpendiculars
and tangents of every shape that ends or is centered at any of them. These and the drawing's own
shapes are the guides.

With no more than one value typed, the first of these that's within reach of the pointer supplies
the rest, and the nearest wins among its own kind:

| | With nothing typed, the point is | With one value typed, it has that value and is |
|-|-|-|
| 1. An endpoint or a center | there | as near to there as it can be |
| 2. A crossing of two guides | there | as near to there as it can be |
| 3. A guide | on it | on it. A guide that can't be met is dropped. |
| 4. The pointer | there | as near to there as it can be |

If only a length is typed, and the pointer is within the tolerance of the base, the point snaps to
nothing and goes along the x axis.

Two values don't snap, and three or four are reported as `too_many_values`, even if they agree.

| Typed | The point is |
|-|-|
| A length and an angle, or x and y | fixed by them. |
| An angle and an offset | where the angle reaches the offset. If that isn't ahead of the base, the problem is `angle_misses_offset`. If the whole ray has the offset, as in `<90x0`, it's as for the angle alone, and snaps. |
| A length and an offset | the one of two mirrored points that's on the pointer's side. If the pointer is within the tolerance of the axis between them, the other offset is positive. An offset as large as the length leaves one point. If it's larger by more than a millionth, the problem is `offset_exceeds_length`. |

### The tolerance and the precision
Places less than the *tolerance* apart are the same place. That's the setting, plus an allowance of
1e-14 of the larger coordinate. The setting's type only holds finite numbers of at least a
millionth, so check a user's own with `Tolerance.of`. No coordinate is rounded to it.

The tolerance never loosens what's typed. A typed value is met to the *precision*, which is always a
millionth plus the same allowance, and a length below the tolerance can be typed. If a guide only
comes within the tolerance of meeting a typed value, the point has the value, and is within the
tolerance of the guide. An offset doesn't even get the allowance, so beyond about 1e10, one that the
coordinates would round is `out_of_range`.

### Near the base
The *margin* is a hundredth of the reach, or the tolerance if that's more. With only a length or
only an angle typed, these are passed over, and the next best clue decides:
- an endpoint, center or crossing within the margin of the base
- the meeting there of guides that pass within the margin, however shallow their angle
- whatever would put a typed angle's point no further than the margin from the base.

So a real detail that's this near the base can't steer a value either, until you zoom in. And a
drawing that's off by more than the margin can still steer one by its rounding.

With only an offset typed, and that zero, a single guide's meeting within the margin of the base
counts only if it's within reach of the pointer. Otherwise the next best meeting or clue decides.
The margin plays no other part beside an offset alone.

### Rounding to a step
After `entry.set_step(100.0)`, a wall that's pointed 2403.7 long is 2400. The step is off at first,
`set_step(none)` turns it off again, and no other call changes it. Its type only holds finite
numbers of at least 0.001, so check a user's own with `Step.of`.

The point keeps its direction from the base, and its distance goes to the nearest multiple of the
step, at any zoom. Zero is a multiple, and a distance within a millionth of halfway goes to the
longer. That happens when there's a base, and:
- nothing is typed, and the pointer alone decides the point
- nothing is typed, and the point is on a single straight guide that passes within the tolerance of
  the base, or would if it were carried on, or
- only an angle is typed, or one whose whole ray has the typed offset, and the pointer supplies the
  length.

No other point is rounded, and the pointer itself still picks what's snapped to and adopted. A typed
angle's point stays at least one step out.

Along a guide, the nearest multiple is taken if it's on any guide within reach of the pointer that
lies along the same line. The clue names the first of those: a shape, then a guide that a shape
implies, then an axis. Otherwise the point goes to the nearest multiple in that direction that's on
the drawn line, other than the base. If there's none, it isn't rounded and doesn't name the step.

A rounded point has the clue `step`, with the step's size, just before its last clue, even if its
distance was a multiple already. The fields and the construction lines follow the rounded point.

### Drawings with rounded numbers
A drawing that was saved with few decimals needs a larger tolerance. Set it to 2 in the last decimal
place that was saved. If the arcs' angles were rounded too, add 1 in that place for every 50 units
of the largest radius.

| Decimals | With exact angles, or no arcs | With rounded angles, and radii up to 400 |
|-|-|-|
| 6 | 0.000002 | 0.00001 |
| 4 | 0.0002 | 0.001 |
| 3 | 0.002 | 0.01 |

A shape that's no bigger than the tolerance gives no direction. And a direction is never taken to be
off by more than a thousandth of a radian, so a piece of a wall that's shorter than 1,500 in the
last place (1.5 units at three decimals) can still seem to cross another.

## Limits
- A line or a circle that cuts a circle by no more than the tolerance is taken to touch it, in one
  place. Their two real crossings don't snap.
- A straight guide within a degree of a typed angle, or of a typed offset's line, counts only if
  they meet within reach. At exactly one degree, rounding decides whether it's within a degree.
- In a rounded drawing, a short, far piece of a wall may miss the base by more than the tolerance
  when it's carried on. A point on it then isn't rounded, and doesn't name the step, even if the
  base's own guide lies along it.
- A line's end (CR or LF) that's first or last in a call of `type_keys` is ignored. So a number
  that's split across calls there is joined: `"12\n"` and then `"5"` give 125.
- An arc with a radius above 1e9 can lose its tangent.
- A typed angle can take from seconds to minutes, with 20,000 to 100,000 lines within reach behind
  it.

## How sure it is
Stet's prover shows that these hold for every input:
- The point that's placed is the one that was shown. If a problem was shown, nothing is placed.
- Of what's found near the pointer, an endpoint or a center beats a crossing, and a crossing beats a
  single guide. With a value typed, that's among the clues that agree with it.
- Only an endpoint or a center of the drawing becomes a reference, and only after a pause over it.
- The reason that's given for a problem is true, unless it's `out_of_range`, which is only tested.

That a point has the length, angle and offsets that were typed is checked on every call, and it's
proved that no point gets past that check.

The geometry is only tested. So are the search for what's near the pointer, the fields, the
construction lines, that good values give a point, and that nothing panics. The rest of this section
gives the details.

### Proved
All of the rules below leave these four things to the tests:
- **The geometry.** The proofs take distances, directions and crossings as the code works them out,
  and don't show that a point is where its clue says.
- **What's found near the pointer.** The rules for snapping and pausing compare what the search
  found. They don't show that it finds everything, with the shapes and the reach that you gave.
- **That good values give a point.** The proofs would let any typed value be refused as
  `out_of_range`.
- **That nothing panics.** The proofs are about calls that return.

Rules about keys are proved for one key at a time. That `type_keys` presses just the keys that it's
given, apart from Enter, is only tested.

**Typing**

| Proved | Only tested |
|-|-|
| A key that doesn't delete or change field goes into the field in focus, and replaces any selected text. | What Backspace and Escape do to the text. |
| Changing field keeps the text, and selects it unless it's blank. While the offsets are empty, only `x` or `y` leads into them. | Which field each key goes to. |
| Text is never read as a number if it has anything but digits, spaces and `. / + -`, apart from white space around it. So a line's end inside a field's number is reported. | Where those characters may stand, and which number is read. |
| The code that reads a decimal only gives zero if all of its digits are 0. | That a tiny number is never zero by the time that it's used. |

**Typed values**

| Proved | Only tested |
|-|-|
| A length and an angle, or x and y, fix the point from the base, whatever else is near. | |
| A length of zero gives the base. A length alone, with the pointer on the base, goes along the x axis. | |
| Two values never snap, unless an angle's whole ray has the offset. | That such a ray snaps as the angle alone does. Which point a length and an offset give, and when they need the pointer. |
| There's no point for text that isn't a number, a negative length, a length above zero but within a millionth, a zero length with an angle, a value with no base, or three or four values. | |
| The reason that's given for a problem is true. | That it's true for `out_of_range`, and which of several reasons is given. |

**Snapping**

| Proved | Only tested |
|-|-|
| With nothing typed, the pointer always gives a point. Every point names a clue. | |
| An endpoint or a center beats a crossing, a crossing beats a single guide, and a guide beats the pointer. With a value typed, that's among the clues that agree with it. A typed length with the pointer on the base is the exception. | Which clues agree with a typed value. |
| The nearest endpoint or center wins. So does the nearest single guide, to within the tolerance, though a step may then name another that passes through its point. | That the nearest crossing wins. |
| The search for guides finds none that's out of reach, and misses no extended guide within reach. | Which guides are extended. |
| An endpoint or a center within a hundredth of the reach from the base is never the clue beside a typed length or angle. | The rest of the margin's rules. |

**The step**

| Proved | Only tested |
|-|-|
| The step is off at first, and only `set_step` changes it. That call changes nothing else. | |
| The clue `step` only appears while a step is set, and comes just before the last clue. | That a point is rounded whenever it should be, along which guides, to which multiple and in which direction. Which of the guides along a line is named. |
| It never appears beside an endpoint, a center, a crossing or a typed length. Nor does it beside an offset, unless an angle's whole ray has that. | |
| A point without that clue is the one that was chosen before any rounding. | That it's the same point as with no step, and so is the rest of its proposal. |

**References and the base**

| Proved | Only tested |
|-|-|
| Every reference is an endpoint or a center of the current drawing. There are never more than `max_references`. | That two within the tolerance are one reference. |
| A pause only begins when a move takes the pointer onto an endpoint or a center that it wasn't over just before. It's over the nearest one within reach. Typing, a tick or a tremble doesn't cut it short. | That zooming or a new shape can end a pause. |
| Only a finished pause adopts a point, which happens at the next tick or move. | That it adopts only once. |
| `place`, `start_from`, `set_shapes` and `forget_references` clear the references. | That a reference stays otherwise, even when another is adopted, until it's the oldest of too many. |
| Once something is typed and there's a base, only keys, `place`, `start_from` and `measure_from_reference` move that base. Replacing selected text doesn't move it. | |
| `measure_from_reference` makes the newest reference the base. If there's none, it fails and changes nothing. That base stays until Escape, `place`, `start_from` or the next such call. | |

**Proposing and placing**

| Proved | Only tested |
|-|-|
| Every proposal has the references and the base, even beside a problem. A problem has no clues or construction lines. | |
| `place` returns exactly the point that `propose` shows. If that shows a problem, `place` fails with it and changes nothing. | |
| `place` and `start_from` clear the fields, and set the new start. Only they and keys change what's typed. | |

### Checked on every call
Each point is checked before it's proposed, and it's proved that none gets past these checks:
- It's finite.
- It has each typed length or offset, and lies along a typed angle, to within a millionth of a unit,
  whatever the tolerance. A length or an angle also gets the allowance for large coordinates.
- With only an angle typed, it's more than a hundredth of the reach from the base.
- If it names the step, its distance from the base is a multiple of that, as exactly as a typed
  length is met.
- If it names the step and a guide, that guide is within reach of the pointer, and passes within the
  tolerance of the point.

If no multiple that the step may take passes these, the point is left unrounded and doesn't name the
step. Any other point that fails is reported as `out_of_range`.

### Only tested
Besides what's named above, the one-degree rule under Limits and which shapes are refused are only
tested. The tests include these:
- Snapping is compared with two plain versions, on generated drawings. One has lines, in whole
  numbers. The other has lines, arcs, a typed value and a step, and checks the clue too. A third
  works out a length or an angle with an offset.
- Pausing is compared with a plain version, on generated runs of moves, new shapes and zooms.
- Arcs that end just either side of the tolerance are tried beside each kind of typed value.
- Typed values and steps are tried at scales from 1e-4 to 1e14, and snapping is repeated at a
  surveyor's coordinates.
- Bases and shapes are moved by less than the tolerance, to see that this doesn't steer a typed
  value or make up a crossing. So are lines within the margin, at many zooms.
- A drawing that's enlarged along with its tolerance has to snap the same. The advice on decimals is
  tried on the corners of rounded arcs.
- Reading a number is compared with a plain reader, on every text of up to six characters from a set
  of ten.

## Speed
A move and a proposal together took about 1.3 ms with 100,000 shapes, and 15 ms with a million. The
guides within reach aren't limited, and the time grows with their square. It was 50 ms with 2,000.
With a typed length or angle, it took 0.7 s beside a start where 2,000 lines end, and 2.5 s with
20,000 lines within reach behind a typed angle.

## Where the code is
pointentry.stet has the public calls and their claims. entry/proposing.stet makes a proposal, and
the other files in entry/ define the terms that the claims use. core/ has a module for each job,
such as reading the keys or choosing the point. tests/ tests the whole package, with a file for each
subject, and test/large.stet times it. NOTES.md has the rules that a change has to keep.
