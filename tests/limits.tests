// The edges of the reach and of the precision, and very large and very small numbers.

import pointentry { Entry, Point, Shape, Step }
import ../core/helpers { Spot, arc_around, at, line_from }
import ./drafting { adopted, entry_on, pause_afresh_over, pointer_grid, proposed }
import ./geometry { Drawn, Twelfths, size, unit }

test "what's just at the reach is snapped to, and what's just beyond it isn't" {
  // The first place of each pair is the one that's snapped to.
  (target, away) = each(
    (at(0, 0), at(-1, 0)),    // An endpoint.
    (at(100, 50), at(0, 1)),  // A center.
    (at(20, 0), at(0, -1)),   // A line.
    (at(120, 50), at(1, 0)),  // An arc.
    (at(40, 0), at(1, 0)),    // A crossing.
  )

  shapes = [
    line_from(at(0, 0), at(60, 0)),
    line_from(at(40, -9), at(40, 9)),
    arc_around(at(100, 50), 20),
  ]
  var entry = entry_on(shapes, reach: 2.0)
  entry.move_pointer(target + away * 2.0, 0s)
  expect proposed(entry) == target
  entry.move_pointer(target + away * 2.001, 0s)
  expect proposed(entry) != target
}

test "a pause only adopts what's within reach" {
  var entry = entry_on([arc_around(at(0, 0), 9)], reach: 1.0)
  (pointer, count) = each((at(1, 0), 1), (at(1.001, 0), 0), (at(0.71, 0.71), 0))
  entry.move_pointer(pointer, 0s)
  entry.tick(1s)
  expect adopted(entry).size == count
}

type Power = Int where -4 <= it <= 14

fn ten_to(power: Int) -> F64 { (10.0).powi(power) }

// What README.md says that it is.
fn precision_near(point: Point) -> F64 { 1e-6 + 1e-14 * max(point.x.abs(), point.y.abs()) }

test "values that the coordinates can hold give a point that has them, at any scale" (
  drawn: [Drawn; 3],
  base: (Spot, Power),
  pointer: (Spot, Power),
  reach: Power,
  length: Power?,
  twelfths: Twelfths?,
) {
  start = base.0.point() * ten_to(base.1)
  var entry = entry_on(drawn.map(item => item.shape()), reach: ten_to(reach), start)
  entry.move_pointer(pointer.0.point() * ten_to(pointer.1), 0s)
  distance = length.map(power => max(ten_to(power), 2.0 * precision_near(start)).round_to(9))
  degrees = twelfths.map(n => F64(n * 31))
  if distance is some(value) { entry.type_keys(value.to_fixed(9)) }
  if degrees is some(value) { entry.type_keys("<{value}") }

  point = entry.place()
  (step, slack) = (point - start, 2.0 * max(precision_near(start), precision_near(point)))
  if distance is some(value) { expect size(step).is_near(value, slack) }
  if degrees is some(value) { expect size(step - unit(value) * size(step)) <= slack }
}

test "an offset is met to a millionth at any scale and tolerance, or else is too large to be" (
  drawn: [Drawn; 3],
  base: (Spot, Power),
  pointer: (Spot, Power),
  offsets: (Spot, Power),
  reach: Power,
) {
  (start, step) = (base.0.point() * ten_to(base.1), offsets.0.point() * ten_to(offsets.1) * 1.1)
  (x, y) = (step.x.to_fixed(9), step.y.to_fixed(9))
  keys = each(
    "x{x}",
    "y{y}",
    "x{x}y{y}",
    "{(size(step) + 1.0).to_fixed(9)}\ty{y}",
    "<{if step.x == 0.0 { 90 } else if step.x > 0.0 { -35 } else { 125 }}x{x}",
  )

  tolerance = each(1e-6, 0.1)
  var entry =
    entry_on(drawn.map(item => item.shape()), reach: ten_to(reach), start, tolerance: tolerance)
  entry.move_pointer(pointer.0.point() * ten_to(pointer.1), 0s)
  entry.type_keys(keys)
  point = entry.place() catch problem {
    expect problem == :out_of_range and size(start) + size(step) > 1e9
    return
  }

  if keys.has('x') {
    expect (point.x - start.x).is_near(x.to_float() else F64.nan(), 1e-6)
  }

  if keys.has('y') {
    expect (point.y - start.y).is_near(y.to_float() else F64.nan(), 1e-6)
  }
}

test "a pointed length goes to the nearest multiple that the coordinates can hold, at any scale" (
  base: (Spot, Power),
  pointer: (Spot, Power),
  power: Power,
  twelfths: Twelfths?,
) {
  (start, step) = (base.0.point() * ten_to(base.1), 11.0 * ten_to(power))
  var entry = entry_on([], reach: 1.0, start)
  entry.move_pointer(pointer.0.point() * ten_to(pointer.1) + start * each(0.0, 1.0), 0s)
  if twelfths is some(n) { entry.type_keys("<{n * 31}") }
  before = entry.propose()
  :point(pointed) = before.outcome else panic("these values can be satisfied")
  entry.set_step(Step.of(step))
  :point(point) = entry.propose().outcome else panic("a step never causes a problem")
  slack = max(precision_near(start), precision_near(point))
  if entry.propose().clues.has(:step(step)) {
    length = size(point - start)
    expect length.is_near((length / step).round() * step, slack)
    expect size(point - pointed) <= step / 2.0 + 2.0 * slack
      or (twelfths is not none and length.is_near(step, slack))
  } else {
    expect entry.propose() == before
    expect before.clues.last() is some(:crossing(..)) or size(pointed - start) < 2.0 * slack
  }
}

test "a point isn't rounded to a multiple that would overflow" {
  var entry = entry_on([], reach: 1.0, start: each(at(0, 0), at(-1e308, 0)))
  entry.set_step(1e308)
  entry.move_pointer(at(1.7e308, 5), 0s)
  expect proposed(entry) == at(1.7e308, 5) and entry.propose().clues == [:pointer]
}

test "a long way out from the origin, or back to it, is within the far end's precision" {
  for degrees in 1..90 {
    far = unit(F64(degrees)) * 1e13
    var entry = entry_on([], reach: 1.0, start: at(0, 0))
    entry.type_keys("10000000000000<{degrees}")
    expect size(entry.place() - far) <= 0.1
    entry.type_keys("10000000000000<{degrees + 180}")
    expect size(entry.place()) <= 0.1
  }
}

fn moved(shape: Shape, shift: Point) -> Shape {
  match shape {
    :line(line) => line_from(line.from + shift, line.to + shift)
    :arc(arc) => arc_around(arc.center + shift, arc.radius, arc.start, arc.sweep)
  }
}

// Starts from one place, and pauses over a point of each of the first three shapes.
fn session(drawn: [Drawn], start: Spot, shift: Point) -> Entry {
  shapes = drawn.map(item => moved(item.shape(), shift))
  var entry = entry_on(shapes, reach: 1.0, start: start.point() + shift)
  for item in drawn[..3] {
    point = match item {
      :line(from, _) => from.point()
      :arc(center, _, _, 12 | -12) => center.point()
      :arc(center, radius, from, _) => center.point() + unit(F64(from * 30)) * F64(radius)
    }

    pause_afresh_over(edit entry, [point + shift])
  }

  entry
}

test "a drawing snaps the same at a surveyor's coordinates" (drawn: [Drawn; 4], start: Spot) {
  shift = at(524_287.3, 4_194_303.7)
  var home = session(drawn, start, at(0, 0)), away = session(drawn, start, shift)
  for pointer in pointer_grid() {
    home.move_pointer(pointer, 0s)
    away.move_pointer(pointer + shift, 0s)
    expect proposed(home) is some(point)
      and proposed(away) is some(other)
      and size(other - shift - point) < 1e-5
  }
}
