// The caller's tolerance, for drawings that were saved with few decimals.

import pointentry { Arc, Entry, Point, Settings, Shape, Tolerance }
import ../core/helpers { Spot, arc_around, at, is_close, line_from }
import ./drafting {
  adopted, entry_on, pause_afresh_over, pause_over, pointer_grid, proposed, proposes, texts,
}
import ./geometry { Course, Degrees, Drawn, Radius, Twelfths, heading, size, unit }

test "the tolerance is a millionth by default, and can only be finite and at least that" {
  expect Settings {}.tolerance == 1e-6
  expect Tolerance.of(each(1e-6, 1e300)) is not none
  expect Tolerance.of(each(0.99e-6, 0.0, -1.0, F64.infinity(), F64.nan())) is none
}

test "a start on a line's end has the tangent of an arc that ends there, but for rounding" {
  corner = at(86.603, 50)
  shapes = [arc_around(at(0, 0), 100, 0, 30), line_from(corner, at(150, 50))]
  var entry = entry_on(shapes, reach: 2.0, start: corner, tolerance: 0.001)
  var strict = entry_on(shapes, reach: 2.0, start: corner, tolerance: 1e-6)
  entry.move_pointer(at(66.9, 84.8), 0s)
  entry.type_keys("40")
  expect proposes(entry, 66.603, 84.641)
  expect entry.propose().clues.last() == :guide(:tangent(corner, 0))
  entry.type_keys("\u{1b}0.0005<0")
  expect is_close(entry.place(), at(86.6035, 50))

  strict.move_pointer(at(66.9, 84.8), 0s)
  strict.type_keys("40")
  expect proposes(strict, 66.895, 84.808) and strict.propose().clues.last() == :pointer
}

test "two pieces of one wall don't cross at three decimals" {
  (end, start) = (at(17.321, 10), at(51.962, 30))
  shapes = [line_from(at(0, 0), end), line_from(start, at(77.942, 45))]
  var entry = entry_on(shapes, reach: 2.0, start, tolerance: 0.001)
  pause_over(edit entry, [end])
  entry.move_pointer(at(35.6, 20.6), 1s)
  expect entry.propose().clues is [:guide(_)]
  expect proposed(entry) is some(point) and size(point - at(35.620, 20.565)) <= 0.002
}

test "places within the tolerance are one reference and one pause, and aren't moved" {
  (first, second) = (at(10, 0), at(10.0004, 0.0003))
  shapes = [line_from(at(0, 0), first), line_from(second, at(30, 30))]
  var entry = entry_on(shapes, reach: 2.0, tolerance: 0.001)
  entry.set_shapes(shapes)
  entry.move_pointer(at(9.5, 0), 0s)
  entry.move_pointer(at(10.5, 0), 300ms)
  entry.tick(400ms)
  expect adopted(entry) == [first]
  pause_over(edit entry, [at(0, 0), second])
  expect adopted(entry) == [at(0, 0), second]
  expect entry.place() == second
}

test "a length below the tolerance follows a guide through the base, and is shown" {
  shape = each(line_from(at(0, -50), at(0, 50)), arc_around(at(-500, 0), 500))
  var entry = entry_on([shape], reach: 2.0, start: at(0, 0), tolerance: 0.001)
  entry.move_pointer(at(-0.4, 20), 0s)
  entry.type_keys("0.0005")
  expect proposed(entry) is some(point) and is_close(point, at(0, 0.0005))
  expect entry.propose().clues.last() == :guide(:on_shape(0))
  expect texts(entry) == ["0.0005", "90.00", "0.00", "0.00"]
  expect entry.propose().construction_lines.map(line => line.role) == [:typed]
}

test "a pointer within the tolerance of the base is on it" {
  shapes = [line_from(at(0, 0.0004), at(0, 0.0004))]
  var entry = entry_on(shapes, reach: 2.0, start: at(0, 0), tolerance: 0.001)
  entry.move_pointer(at(0, 0.0009), 0s)
  expect texts(entry) == ["0.00", "", "0.00", "0.00"]
  entry.type_keys("50")
  expect proposed(entry) == at(50, 0)
  entry.move_pointer(at(0, 0.0011), 0s)
  expect proposed(entry) == at(0, 50)
}

test "the margin is the tolerance, if that's more than a hundredth of the reach" {
  (x, counts) = each((0.099, false), (0.101, true))
  var entry = entry_on([line_from(at(x, 0), at(x, 0))], reach: 2.0, start: at(0, 0), tolerance: 0.1)
  entry.move_pointer(at(1, 0), 0s)
  entry.type_keys(each("20", "<0"))
  expect (entry.propose().clues is [_, :key_point(_)]) == counts
}

test "the pointer gives a typed angle at least twice the tolerance, if the reach is less" {
  var entry = entry_on([], reach: 0.01, start: at(0, 0), tolerance: 0.1)
  entry.type_keys("<90")
  (pointed, y) = each((-5.0, 0.2), (0.15, 0.2), (0.25, 0.25))
  entry.move_pointer(at(5, pointed), 0s)
  expect proposes(entry, 0, y) and entry.propose().clues.last() == :pointer
}

test "a line that cuts a circle by less than the tolerance touches it in one place" {
  line = line_from(at(-100, 399.991), at(100, 399.991))
  var entry = entry_on([arc_around(at(0, 0), 400), line], reach: 0.5, tolerance: 0.01)
  entry.move_pointer(at(0.1, 400.1), 0s)
  expect proposes(entry, 0, 399.991)
  expect entry.propose().clues == [:crossing(:on_shape(0), :on_shape(1))]
  entry.move_pointer(at(2.7, 400.1), 0s)
  expect proposes(entry, 2.699, 399.991) and entry.propose().clues == [:guide(:on_shape(0))]
}

type Decimals = Int where 2 <= it <= 6

fn rounded(point: Point, places: Decimals) -> Point {
  at(point.x.round_to(places), point.y.round_to(places))
}

test "README.md's tolerance keeps an arc's tangent at a corner, at any number of decimals" (
  places: Decimals,
  spot: Spot,
  from: Degrees,
  turn: Degrees,
  extent: Degrees,
) {
  (center, radius) = (spot.point() * 7.0.sqrt(), F64(extent + 20) * 2.0.sqrt())
  (start, sweep) = (F64(from) * 3.0.sqrt(), F64(turn + 20) * 0.6.sqrt())
  corner = rounded(center + unit(start + sweep) * radius, places)
  arc = arc_around(
    rounded(center, places),
    radius.round_to(places),
    start.round_to(places),
    sweep.round_to(places),
  )

  tolerance = (2.0 + radius / 50.0) / (10.0).powi(places)
  line = line_from(corner, rounded(corner + unit(start + sweep + 40.0) * 50.0, places))
  var entry = entry_on([arc, line], reach: 2.0, start: corner, tolerance: tolerance)

  // The pointer is right on the tangent, or an axis that's nearly along it could be nearer.
  entry.move_pointer(corner + unit(heading(corner - rounded(center, places)) + 90.0) * 500.0, 0s)
  expect entry.propose().clues == [:guide(:tangent(corner, 0))]
}

// A step of up to one and a half millionths.
data Nudge { degrees: Degrees, quarters: Radius }

fn Nudge.step(self) -> Point { unit(F64(@degrees)) * (F64(@quarters) * 0.243e-6) }

// Draws nudged shapes at a scale, starts on the first, and pauses over each of the others.
fn scaled_session(drawn: [(Drawn, Nudge)], scale: F64) -> Entry {
  var shapes = List<Shape>(), keys = List<Point>()
  for (item, nudge) in drawn {
    (shape, key) = match item.shape() {
      :line(line) => (line_from((line.from + nudge.step()) * scale, line.to * scale), line.from)
      :arc(arc) => (
        arc_around((arc.center + nudge.step()) * scale, arc.radius * scale, arc.start, arc.sweep),
        arc.center,
      )
    }

    shapes.push(shape)
    keys.push(key * scale)
  }

  var entry = entry_on(shapes, reach: 0.8123456 * scale, start: keys[0], tolerance: 1e-6 * scale)
  pause_afresh_over(edit entry, keys[1..])
  entry
}

test "a drawing that's enlarged along with its tolerance snaps the same" (
  drawn: [(Drawn, Nudge); 5],
  length: Radius,
  twelfths: Twelfths,
) {
  set_time_limit(120s)
  scale = 4096.0  // A power of two changes no rounding.
  var small = scaled_session(drawn, 1.0), large = scaled_session(drawn, scale)
  expect small.propose().references.size == large.propose().references.size
  (small_keys, large_keys) = each(
    ("", ""),
    ("{length + 1}", "{F64(length + 1) * scale}"),
    ("<{twelfths * 30}", "<{twelfths * 30}"),
    ("x{length - 3}", "x{F64(length - 3) * scale}"),
  )

  small.type_keys(small_keys)
  large.type_keys(large_keys)
  for pointer in pointer_grid() {
    small.move_pointer(pointer, 0s)
    large.move_pointer(pointer * scale, 0s)
    expect "{small.propose().clues}" == "{large.propose().clues}"
    expect proposed(small) is some(point)
      and proposed(large) is some(other)
      and size(other / scale - point) <= 2e-6
  }
}

type Power = Int where -5 <= it <= 1

test "whatever the tolerance, the point has what was typed, and is within it of its shape" (
  drawn: [(Drawn, Nudge); 4],
  power: Power,
  length: (Radius, Bool)?,
  twelfths: Twelfths?,
) {
  tolerance = (10.0).powi(power)
  courses = drawn.map(((item, nudge)) => {
    step = nudge.step() * (tolerance * 1e6)
    match item.shape() {
      :line(line) =>
        Course.line(line.from + step, heading(line.to - line.from), size(line.to - line.from))
      :arc(arc) => Course.arc(Arc { ..arc, center: arc.center + step })
    }
  })

  var entry = entry_on(courses.map(shape_of), reach: 2.0, start: at(0, 0), tolerance: tolerance)
  distance =
    length.map(((n, is_short)) => F64(n + 1) * if is_short { tolerance / 4.0 } else { 1.0 })
  degrees = twelfths.map(n => F64(n * 30))
  if distance is some(value) { entry.type_keys(value.to_fixed(12)) }
  if degrees is some(value) { entry.type_keys("<{value}") }
  for cell in 0..100 {
    entry.move_pointer(at(F64(cell % 10) - 4.5, F64(cell / 10) - 4.4) * 1.7, 0s)
    point = proposed(entry) else panic("these values can be satisfied")
    if distance is some(value) { expect size(point).is_near(value, 1.001e-6) }
    if degrees is some(value) { expect size(point - unit(value) * size(point)) <= 1.5e-6 }
    if degrees is not none and distance is none { expect size(point) > max(0.02, tolerance) }
    if entry.propose().clues.last() is some(:guide(:on_shape(i))) {
      expect courses[i].distance_to(point) <= tolerance * 1.001
    }
  }
}

fn shape_of(course: Course) -> Shape {
  match course {
    :line(from, degrees, length) => line_from(from, from + unit(degrees) * (length else 0.0))
    :arc(arc) => :arc(arc)
  }
}

test "a shape that comes within the tolerance of a typed value meets it, and no other does" {
  degrees = each(0..360)
  (gap, is_met) = each((0.0009, true), (0.0011, false))
  (turn, place) = (F64(degrees) + 0.5, unit(F64(degrees) + 0.5) * 50.0)
  (ahead, aside) = (unit(turn), unit(turn + 90.0))

  // Each of these comes nearest at `place`, by passing it or by ending there.
  (keys, shape, pointer) = each(
    (
      "50",
      line_from(place + ahead * gap - aside * 9.0, place + ahead * gap + aside * 9.0),
      place + aside * 5.0,
    ),
    ("50", arc_around(place + ahead * (10.0 + gap), 10), place + ahead * 10.0 + aside * 10.0),
    ("50", arc_around(place - ahead * (80.0 - gap), 80), place + (unit(turn + 4.0) - ahead) * 80.0),
    (
      "50",
      line_from(place + ahead * gap, place + unit(turn + 70.0) * 20.0),
      place + unit(turn + 70.0) * 9.0,
    ),
    ("<{turn}", arc_around(place + aside * (10.0 + gap), 10), place + aside * 10.0 + ahead * 10.0),
    (
      "<{turn}",
      line_from(place + aside * gap, place + unit(turn + 20.0) * 40.0),
      place + unit(turn + 20.0) * 20.0,
    ),
  )

  // The reach is too small to take in the start's axes.
  var entry = entry_on([shape], reach: 0.002, start: at(0, 0), tolerance: 0.001)
  entry.move_pointer(pointer, 0s)
  entry.type_keys(keys)
  expect (entry.propose().clues.last() == :guide(:on_shape(0))) == is_met
  if is_met {
    expect proposed(entry) is some(point) and size(point - place) <= 1e-6
  }
}

test "an arc that ends just over the tolerance short of a typed angle doesn't meet it" {
  (x, y, clue) = each((3.00000115, -4.0, "pointer"), (3.0000009, -5.196, "on shape"))
  shapes = [arc_around(at(x, 0), 6, -60, 30)]
  var entry = entry_on(shapes, reach: 1.0, start: at(6, 0), tolerance: 1e-6)
  entry.move_pointer(at(7.6, -4), 0s)
  entry.type_keys("<-90")
  expect proposes(entry, 6, y)
  expect entry.propose().clues is [_, last] and "{last}" == clue
}

type Slant = Int where 25 <= it <= 155

test "an arc's end meets any typed value if it's within the tolerance, and never otherwise" (
  degrees: Degrees,
  slant: Slant,
  radius: Radius,
) {
  (tolerance, excess) = (each(1e-6, 0.001), each(-0.05e-6, 0.05e-6, 0.5e-6))
  turn = F64(degrees) + 0.5

  // The arc ends just off a place that has the value, in the direction `away`.
  (keys, place, away) = each(
    ("50", unit(turn) * 50.0, turn),
    ("50", unit(turn) * 50.0, turn + 180.0),
    ("<{turn}", unit(turn) * 50.0, turn + 90.0),
    ("x30", at(30, 40), 0.0),
    ("y0", at(30, 0), -90.0),
  )

  sweep = each(10.0, -10.0)
  (end, start) = (place + unit(away) * (tolerance + excess), away - 90.0 + F64(slant) - sweep * 9.0)
  extent = F64(radius + 1) * 7.0
  arc = Arc { center: end - unit(start) * extent, radius: extent, start, sweep }
  reversed = Arc { ..arc, start: start + sweep, sweep: -sweep }

  shape: Shape = :arc(each(arc, reversed))

  // The reach is too small to take in the start's axes.
  var entry = entry_on([shape], reach: 0.002, start: at(0, 0), tolerance: tolerance)
  entry.move_pointer(arc.center + unit(start + sweep / 2.0) * extent, 0s)
  entry.type_keys(keys)
  expect (entry.propose().clues.last() == :guide(:on_shape(0))) == (excess < 0.0)
  if excess < 0.0 {
    expect proposed(entry) is some(point) and Course.arc(arc).distance_to(point) <= tolerance
  }
}
