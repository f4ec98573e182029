// An offset and another value, which don't snap.

import pointentry { Clue, FieldName, Outcome, Point, Problem }
import ../core/helpers { Coordinate, Spot, at, line_from }
import ./drafting { at_fault, entry_on, proposed, proposes, texts }
import ./geometry { Drawn, Radius, Twelfths, along, size, unit }

test "x and y fix the point, in whichever order they're typed" {
  keys = each("x30y-12 1/2", "y-12.5x30", "X30\t-12.5")
  var entry = entry_on([], reach: 2.0, start: at(10, 20), keys)
  if each(true, false) { entry.move_pointer(at(0, 0), 0s) }
  expect entry.propose().clues == [:typed_x(30), :typed_y(-12.5)]
  expect entry.place() == at(40, 7.5)
}

test "the length and angle measure typed offsets, and an offset can be typed over" {
  var entry = entry_on([], reach: 2.0, start: at(10, 20), keys: "x30y-12 1/2")
  entry.move_pointer(at(0, 0), 0s)
  expect texts(entry) == ["32.50", "337.38", "30", "-12 1/2"]
  entry.type_keys("x")
  expect entry.propose().fields.map(field => field.is_selected) == [false, false, true, false]
  entry.type_keys("5")
  expect proposed(entry) == at(15, 7.5)
}

test "two zeros give the base" {
  var entry = entry_on([], reach: 2.0, start: at(10, 20), keys: each("x0y0", "x-0y0/1"))
  entry.move_pointer(at(0, 0), 0s)
  expect entry.place() == at(10, 20)
}

test "x and y don't snap to an endpoint beside them" {
  shapes = [line_from(at(30.5, 40), at(90, 90))]
  var entry = entry_on(shapes, reach: 2.0, start: at(0, 0), keys: "x30y40")
  entry.move_pointer(at(30.5, 40), 0s)
  expect entry.place() == at(30, 40)
}

test "an angle and an offset give the point along the angle that has the offset" {
  (keys, x, y, clues) = each<(Str, F64, F64, List<Clue>)>(
    ("<35x3000", 3000, 2100.623, [:typed_angle(35), :typed_x(3000)]),
    ("y-10<210", -17.321, -10, [:typed_angle(210), :typed_y(-10)]),
    ("<-90y-7", 0, -7, [:typed_angle(-90), :typed_y(-7)]),
  )

  var entry = entry_on([], reach: 2.0, start: at(0, 0), keys)
  expect proposes(entry, x, y) and entry.propose().clues == clues
  _ = entry.add_shape(line_from(at(x + 1.0, y), at(0, 0)))
  entry.move_pointer(at(x + 1.0, y), 0s)
  expect proposes(entry, x, y) and entry.propose().clues == clues
}

test "an offset that an angle doesn't reach ahead of the base is reported" {
  keys = each("<30x-10", "<30x0", "<90x10", "<270x-10", "<90.001x0", "<90x0.0000001", "<180x1")
  var entry = entry_on([], reach: 2.0, start: at(0, 0), keys)
  expect entry.place() fails :angle_misses_offset
  expect at_fault(entry) == [:angle, :x]
}

test "an angle and an offset that meet within a millionth of the base are reported" {
  var entry = entry_on([], reach: 2.0, start: at(0, 0), keys: "<30y0.0000001")
  expect entry.place() fails :out_of_range
}

test "an offset that the whole ray has leaves the point to the pointer" {
  var entry = entry_on([], reach: 2.0, start: at(0, 0), keys: "<90x0")
  expect entry.place() fails :no_pointer
  entry.move_pointer(at(3, 40), 0s)
  expect proposed(entry) == at(0, 40)
  expect entry.propose().clues == [:typed_angle(90), :typed_x(0), :pointer]
  entry.move_pointer(at(3, -40), 0s)
  expect proposed(entry) == at(0, 2)
}

test "an offset that the whole ray has snaps as the angle alone does" (
  drawn: [Drawn; 4],
  start: Spot,
) {
  (angle, offset) = each(("<90", "x0"), ("<-90", "x-0"), ("<360", "y0"), ("<180", "y0"))
  shapes = drawn.map(item => item.shape())
  var alone = entry_on(shapes, reach: 2.0, start: start.point(), keys: angle)
  var paired = entry_on(shapes, reach: 2.0, start: start.point(), keys: angle + offset)
  for cell in 0..49 {
    pointer = at(F64(cell % 7) - 3.1, F64(cell / 7) - 2.9) * 2.3
    alone.move_pointer(pointer, 0s)
    paired.move_pointer(pointer, 0s)
    expect proposed(alone) is not none and proposed(paired) == proposed(alone)
    expect paired.propose().clues.last() == alone.propose().clues.last()
  }
}

test "a length and an offset give the point on the pointer's side" {
  var entry = entry_on([], reach: 2.0, start: at(0, 0), keys: "50\ty30")
  expect entry.place() fails :no_pointer
  (pointer, x) = each((at(-5, -70), -40.0), (at(5, -70), 40.0), (at(0, -70), 40.0))
  entry.move_pointer(pointer, 0s)
  expect entry.propose().clues == [:typed_length(50), :typed_y(30), :pointer]
  expect entry.place() == at(x, 30)
}

test "a pointer within the tolerance of the mirroring axis gives the positive side" {
  var entry = entry_on([], reach: 2.0, start: at(100, 200), tolerance: 0.01)
  entry.type_keys("50\tx-30")
  (y, expected) = each((199.991, 240.0), (199.989, 160.0))
  entry.move_pointer(at(700, y), 0s)
  expect entry.place() == at(70, expected)
}

test "a length and an offset don't snap, even to an endpoint on the other side" {
  shapes = [line_from(at(30, -0.5), at(30, -90))]
  var entry = entry_on(shapes, reach: 2.0, start: at(0, 0), keys: "50\tx30")
  entry.move_pointer(at(30, 0.5), 0s)
  expect entry.propose().clues.last() == :pointer
  expect entry.place() == at(30, 40)
}

test "an offset as large as the length leaves one point, and needs no pointer" {
  (keys, point) = each(
    ("50\tx-50", at(-50, 0)),
    ("5\ty5.000001", at(0, 5.000001)),
    ("1 14/100\tx1.14", at(1.14, 0)),
    ("0\tx0", at(0, 0)),
    ("0\ty0.0000005", at(0, 0)),
  )

  var entry = entry_on([], reach: 2.0, start: at(0, 0), keys)
  if each(true, false) { entry.move_pointer(at(-9, -9), 0s) }
  expect entry.propose().clues is [:typed_length(_), :typed_x(_) | :typed_y(_)]
  expect entry.place() == point
}

test "an offset that's just smaller than the length still leaves two points" {
  var entry = entry_on([], reach: 2.0, start: at(0, 0), keys: "50\tx49.9999995")
  entry.move_pointer(at(-9, -9), 0s)
  expect proposes(entry, 50, -0.007)
}

test "an offset that's larger than the length is reported, whatever the tolerance" {
  var entry = entry_on([], reach: 2.0, start: at(0, 0), tolerance: each(1e-6, 0.01))
  entry.type_keys(each("50\ty50.001", "50\ty-50.0000011", "0\ty1"))
  expect entry.place() fails :offset_exceeds_length
  expect at_fault(entry) == [:length, :y]
}

test "three or four values are reported, even if they agree" {
  (keys, fields) = each<(Str, List<FieldName>)>(
    ("5<0x5", [:length, :angle, :x]),
    ("5<90y5", [:length, :angle, :y]),
    ("5\tx3y4", [:length, :x, :y]),
    ("<45x1y1", [:angle, :x, :y]),
    ("5<0x5y0", [:length, :angle, :x, :y]),
  )

  var entry = entry_on([], reach: 2.0, start: at(0, 0), keys)
  entry.move_pointer(at(5, 5), 0s)
  expect entry.place() fails :too_many_values
  expect at_fault(entry) == fields
}

test "a fault in the values themselves, or having no base, is reported before their number" {
  (keys, problem, fields) = each<(Str, Problem, List<FieldName>)>(
    ("5<0x5y1,5", :not_a_number(:y), [:y]),
    ("-5<0x5", :negative_length, [:length]),
    ("0<0x5", :zero_length_with_angle, [:length, :angle]),
    ("5<0x5", :nothing_to_measure_from, [:length, :angle, :x]),
  )

  entry = entry_on([], reach: 2.0, keys: keys)
  expect entry.propose().outcome == :problem(problem)
  expect at_fault(entry) == fields
}

// These give the step from the base, worked out in angles. `axis` is the offset's own direction,
// and the other axis is positive at `90 - axis`.
fn plain_with_length(length: F64, axis: F64, offset: F64, pointer: Point) -> Outcome {
  if offset.abs() > length { return :problem(:offset_exceeds_length) }
  if length == 0.0 { return :point(at(0, 0)) }
  side = if along(pointer, 90.0 - axis) < -1e-6 { -1.0 } else { 1.0 }
  :point(unit(axis) * offset + unit(90.0 - axis) * (side * length * (offset / length).acos().sin()))
}

fn plain_with_angle(degrees: F64, axis: F64, offset: F64) -> Outcome {
  rate = (degrees - axis).to_radians().cos()
  if rate.abs() < 1e-9 or offset / rate <= 0.0 { return :problem(:angle_misses_offset) }
  :point(unit(degrees) * (offset / rate))
}

test "a length or an angle with an offset gives the plain version's answer, whatever is near" (
  drawn: [Drawn; 3],
  start: Spot,
  pointer: Spot,
  length: Radius,
  twelfths: Twelfths,
  offset: Coordinate,
) {
  (key, axis) = each(("x", 0.0), ("y", 90.0))
  degrees = twelfths * 30 + each(0, 1)
  is_along_ray = offset == 0 and (F64(degrees) - axis).floor_mod(180.0) == 90.0
  (keys, expected) = if is_along_ray or each(true, false) {
    (
      "{length}\t",
      plain_with_length(F64(length), axis, F64(offset), pointer.point() - start.point()),
    )
  } else {
    ("<{degrees}", plain_with_angle(F64(degrees), axis, F64(offset)))
  }

  shapes = drawn.map(item => item.shape())
  var entry = entry_on(shapes, reach: 2.0, start: start.point(), keys: "{keys}{key}{offset}")
  entry.move_pointer(pointer.point(), 0s)
  match expected {
    :point(step) => expect size(entry.place() - start.point() - step) < 1e-9
    :problem(_) => expect entry.propose().outcome == expected
  }
}
