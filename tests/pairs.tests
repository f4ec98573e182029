// An offset and another value, which don't snap.

import pointentry { Entry, FieldName, Problem }
import ../core/helpers { at, line_from }
import ./drafting { proposed, texts, typed_on }

fn at_fault(entry: Entry) -> List<FieldName> {
  entry.propose().fields.filter(field => field.is_at_fault).map(field => field.name)
}

test "x and y fix the point, in whichever order they're typed" {
  var entry = typed_on([], at(10, 20), each("x30y-12 1/2", "y-12.5x30", "X30\t-12.5"))
  if each(true, false) { entry.move_pointer(at(0, 0), 0s) }
  expect entry.propose().clues == [:typed_x(30), :typed_y(-12.5)]
  expect entry.place() == at(40, 7.5)
}

test "the length and angle measure typed offsets, and an offset can be typed over" {
  var entry = typed_on([], at(10, 20), "x30y-12 1/2")
  entry.move_pointer(at(0, 0), 0s)
  expect texts(entry) == ["32.50", "337.38", "30", "-12 1/2"]
  entry.type_keys("x")
  expect entry.propose().fields.map(field => field.is_selected) == [false, false, true, false]
  entry.type_keys("5")
  expect proposed(entry) == at(15, 7.5)
}

test "two zeros give the base" {
  var entry = typed_on([], at(10, 20), each("x0y0", "x-0y0/1"))
  entry.move_pointer(at(0, 0), 0s)
  expect entry.place() == at(10, 20)
}

test "x and y don't snap to an endpoint beside them" {
  var entry = typed_on([line_from(at(30.5, 40), at(90, 90))], at(0, 0), "x30y40")
  entry.move_pointer(at(30.5, 40), 0s)
  expect entry.place() == at(30, 40)
}

test "three or four values are reported, even if they agree" {
  (keys, fields) = each<(Str, List<FieldName>)>(
    ("5<0x5", [:length, :angle, :x]),
    ("5<90y5", [:length, :angle, :y]),
    ("5\tx3y4", [:length, :x, :y]),
    ("<45x1y1", [:angle, :x, :y]),
    ("5<0x5y0", [:length, :angle, :x, :y]),
  )

  var entry = typed_on([], at(0, 0), keys)
  entry.move_pointer(at(5, 5), 0s)
  expect entry.place() fails :too_many_values
  expect at_fault(entry) == fields
}

test "a fault in the values themselves, or having no base, is reported before their number" {
  (keys, problem, fields) = each<(Str, Problem, List<FieldName>)>(
    ("5<0x5y1,5", :not_a_number(:y), [:y]),
    ("-5<0x5", :negative_length, [:length]),
    ("0<0x5", :zero_length_with_angle, [:length, :angle]),
    ("5<0x5", :nothing_to_measure_from, [:length, :angle, :x]),
  )

  entry = typed_on([], none, keys)
  expect entry.propose().outcome == :problem(problem)
  expect at_fault(entry) == fields
}
