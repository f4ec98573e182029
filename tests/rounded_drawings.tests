// Drawings whose numbers were rounded, as a file with six decimals has them.

import pointentry { Entry, Guide, Point, Shape }
import ../core/helpers { arc_around, at, is_close, line_from }
import ./drafting { entry_on, pause_over, pointer_spiral, proposed }
import ./geometry { Degrees, Radius, along, size, tolerance, unit }

test "a typed angle leaves a wall that the base is on, and doesn't end at the base" {
  // The wall is at 30 degrees, and the base is on it, as nearly as six decimals can say.
  base = at(32.042940, 18.5)
  var entry = entry_on([line_from(at(0, 0), at(86.602540, 50))], reach: 1.0, start: base)
  pointer = base + unit(32.0) * 20.0
  entry.move_pointer(pointer, 0s)
  entry.type_keys("<32")
  expect entry.propose().clues == [:typed_angle(32), :pointer]
  expect is_close(entry.place(), pointer)
}

test "a typed length goes the way that the pointer does, from a base that's on a wall" {
  // This wall is at 5 degrees.
  base = at(36.859204, 3.224762)
  var entry = entry_on([line_from(at(0, 0), at(99.619470, 8.715574))], reach: 1.0, start: base)
  entry.move_pointer(base + at(0.5, 0), 0s)
  entry.type_keys("50")
  expect is_close(entry.place(), base + at(50, 0))
}

// A shape that passes through the origin at an angle, or ends there.
type Passing = wall(Degrees) | wall_end(Degrees) | circle(Degrees) | arc_end(Degrees)

fn Passing.shape(self) -> Shape {
  match self {
    :wall(n) => line_from(unit(F64(n)) * -70.0, unit(F64(n)) * 90.0)
    :wall_end(n) => line_from(unit(F64(n)) * 80.0, at(0, 0))
    :circle(n) => arc_around(unit(F64(n + 90)) * 30.0, 30)
    :arc_end(n) => arc_around(unit(F64(n + 90)) * 40.0, 40, F64(n - 90), 100)
  }
}

// Expects two entries to propose the same points. Rounding moves a shallow crossing a little, and
// with it the place where one clue gives way to another, so a pointer there may match its neighbor.
fn expect_alike(edit exact: Entry, edit rounded: Entry, pointers: [Point]) {
  for pointer in pointers {
    rounded.move_pointer(pointer, 0s)
    point = proposed(rounded) else panic("these values can be satisfied")
    expect [at(0, 0), at(1, 0), at(0, 1), at(-1, 0), at(0, -1)].any(step => {
      exact.move_pointer(pointer + step * 0.001, 0s)
      proposed(exact) is some(right) and size(point - right) < 0.01
    })
  }
}

test "a base within the tolerance of some shapes snaps as one that's exactly on them" (
  passing: [Passing; 2],
  nudge: Degrees,
  angle: Degrees?,
) {
  shapes = passing.map(item => item.shape())
  var exact = entry_on(shapes, reach: 1.0, start: at(0, 0))
  var rounded = entry_on(shapes, reach: 1.0, start: unit(F64(nudge)) * (0.9 * tolerance))
  keys = if angle is some(n) { "<{n}.5" } else { "25" }
  exact.type_keys(keys)
  rounded.type_keys(keys)
  expect_alike(edit exact, edit rounded, pointer_spiral(reach: 1.0))
}

test "two pieces of one wall don't cross in the gap between them, or hide a real crossing there" {
  // The wall is at 35 degrees.
  (left, right) = (at(16.383041, 11.471529), at(57.340643, 40.150351))
  shapes = [line_from(at(0, 0), left), line_from(right, at(81.915204, 57.357644))]
  var entry = entry_on(shapes, reach: 1.0)
  pause_over(edit entry, [left, right])
  entry.move_pointer(unit(35.0) * 40.1, 1s)
  expect entry.propose().clues is [:guide(:extension(..))]
  _ = entry.add_shape(line_from(at(33.2, 0), at(33.2, 50)))
  expect entry.place().x == 33.2
}

// A shape that lends a guide along an axis: a piece of that, a line square to it, or a circle
// that's centered on it or touches it.
type Lender = piece | square | centered | touching

// Returns the shape, and its point to pause over. Each point that defines it is moved by a nudge.
fn Lender.drawn(self, place: Point, axis: F64, extent: F64, nudges: [Point; 2]) -> (Shape, Point) {
  (ahead, aside) = (unit(axis) * extent, unit(axis + 90.0) * extent)
  key = place + nudges[0]
  match self {
    :piece => (line_from(key, place + ahead + nudges[1]), key)
    :square => (line_from(key, place + aside + nudges[1]), key)
    :centered => (arc_around(key, extent), key)
    :touching => (arc_around(key + aside, extent), key + aside)
  }
}

// Says whether a guide was extended to a point along an axis through the origin.
fn is_along(guide: Guide, point: Point, axis: F64) -> Bool {
  guide.origin() is some(origin)
    and size(point - origin) > 0.5
    and [origin, point].all(end => along(end, axis + 90.0).abs() < 0.001)
}

test "guides along one line don't cross, though their shapes are rounded within the tolerance" (
  lenders: [(Lender, Radius, Degrees, Degrees); 3],
  degrees: Degrees,
) {
  axis = F64(degrees)
  var shapes = List<Shape>(), keys = List<Point>()
  for i, (lender, radius, first, second) in lenders {
    nudges = [unit(F64(first)) * (0.9 * tolerance), unit(F64(second)) * (0.9 * tolerance)]
    (shape, key) = lender.drawn(unit(axis) * F64(i * 23), axis, F64(radius) + 0.37, nudges)
    shapes.push(shape)
    keys.push(key)
  }

  var entry = entry_on(shapes, reach: 1.0)
  pause_over(edit entry, keys)
  for step in -20..80 {
    entry.move_pointer(unit(axis) * F64(step), 0s)
    [:crossing(first, second)] = entry.propose().clues else continue
    point = proposed(entry) else panic("a crossing is a point")
    expect not (is_along(first, point, axis) and is_along(second, point, axis))
  }
}
