# pointentry
A Stet package that turns rough pointing and exact numbers into the next point of a technical
drawing. You give it lines and arcs, pointer movement and typed characters. It gives you the point,
the clues that decided it, construction lines, and the length and angle fields. It draws nothing and
reads no clock.

Add it with `stet add PATH/TO/THIS/FOLDER cad/pointentry`.

```stet
import cad/pointentry { Entry, Line, Point }

fn main() {
  wall = Line { from: Point { x: 0.0, y: 0.0 }, to: Point { x: 40.0, y: 30.0 } }
  var entry = Entry.new([:line(wall)], reach: 2.0)
  entry.start_from(Point { x: 100.0, y: 0.0 })

  entry.move_pointer(Point { x: 40.5, y: 29.2 }, now: 0ms)  // Pause over the wall's end.
  entry.move_pointer(Point { x: 117.0, y: 11.5 }, now: 600ms)  // Point roughly parallel to it.
  entry.type_keys("50")

  for clue in entry.propose().clues { Console.print("{clue}") }  // typed length, parallel
  point = entry.place() catch problem {
    Console.print("no point: {problem}")
    return
  }

  Console.print("{point.x}, {point.y}")  // 140, 30
}
```

demo/main.stet draws a whole bracket. Build it with `stet build demo/main.stet -o tmp/demo`.

## Calls
| Call | When |
|-|-|
| `Entry.new(shapes, reach, settings)` | Once. `reach` is the snapping distance in the drawing's units. The optional `Settings` has `pause` (400 ms), `max_references` (4) and `decimal_places` (2). |
| `move_pointer(to, now)` | The pointer moves. `now` is a Duration on any clock that doesn't go back. |
| `tick(now)` | On each frame, or at the time that `next_tick()` gives, so that a pause is noticed. |
| `type_keys(keys)` | Characters are typed. Tab changes field, `<` goes to the angle, Backspace deletes, and Escape clears. |
| `propose()` | You repaint. It returns `outcome` (a point or a problem), `clues`, `construction_lines`, `fields`, `references` and `base`. |
| `place()` | On a click or Enter. It returns the point, which becomes the next start, or fails with the problem. |
| `start_from(point)`, `forget_references()` | A command begins or is canceled. The point may be `none`. |
| `add_shape(shape)`, `set_shapes(shapes)`, `set_reach(reach)` | The drawing or the zoom changes. |

Angles are in degrees, from the x axis toward the y axis. Numbers can be typed as `12.5`, `3/8` or
`1 3/8`. They're measured from the start, or if there's none, from the newest reference.

## How the point is chosen
Pausing over an endpoint or a center adopts it as a reference. Through the start and each reference
run a horizontal, a vertical, and the parallels, perpendiculars and tangents of every shape that
ends or is centered at any of them. The drawing's own shapes are guides too.

A typed length and angle together fix the point. Otherwise the first of these that's within reach of
the pointer supplies the rest, and the nearest wins among its own kind:

| | With nothing typed, the point is | With one value typed, it has that value and is |
|-|-|-|
| 1. An endpoint or a center | there | as near to there as it can be |
| 2. A crossing of two guides | there | as near to there as it can be |
| 3. A guide | on it | on it. A guide that can't be met is dropped. |
| 4. The pointer | there | as near to there as it can be |

A typed length with the pointer on the base snaps to nothing, and goes along the x axis.

Places less than the *tolerance* apart are the same place. That's a millionth of a unit, plus 1e-14
of the larger coordinate.

## How sure it is
Proved, for calls that return:
- With both values typed, the point is worked out from them and the base alone.
- A single guide is chosen only if no two of the guides that were found cross within reach at a
  place that a typed value can be aimed at. So is the bare pointer, unless it's on the base of a
  typed length. Finding guides and their crossings is only tested.
- No point is proposed while a field holds text that isn't read as a number, a negative length, or a
  value with nothing to measure from. Reading the numbers is only tested.
- `place` returns exactly the point that `propose` shows. If that shows a problem, `place` fails with
  it and changes nothing.
- With nothing typed, a pointer at a finite place always gives a point.
- The point that the pointer is staying over is adopted when its pause is over, and no sooner.
  Following the pointer from one stay to the next is only tested.

Checked on every call, with a proof that nothing gets past the check: the point is finite, and has
each typed value to within the tolerance. A length that the coordinates can't hold is reported.

Only tested: all of the geometry, that typed values which can be satisfied do give a point, that the
nearest candidate wins, that the clues are true, the fields, the construction lines, and that nothing
panics. Snapping among lines is compared with a plain version, on generated drawings.

## Speed
A move and a proposal together took about 1.3 ms with 100,000 shapes, and 15 ms with a million. The
time also grows with the square of the number of guides within reach, and was 50 ms with 2,000.
