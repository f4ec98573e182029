// What a proposal shows: its fields, clues, construction lines and references.

import pointentry { Clue, ConstructionLine, Entry, Field, FieldName, KeyPoint, Point, Settings }
import ../core/helpers { arc_around, at, line_from }
import ./drafting { at_fault, entry_on, pause_over, texts }

test "the fields measure the proposed point, and not the pointer" {
  var entry = entry_on([], reach: 1.0, start: at(1, 1))
  entry.move_pointer(at(1.5, -9), 0s)
  expect texts(entry) == ["10.00", "270.00", "0.00", "-10.00"]
}

test "a typed field shows what was typed, and the others go on measuring" {
  var entry = entry_on([], reach: 1.0, start: at(0, 0))
  entry.move_pointer(at(30, 40), 0s)
  entry.type_keys("1 1/3\t")
  expect entry.propose().fields == [
    Field { name: :length, text: "1 1/3", is_typed: true, has_focus: false, is_at_fault: false },
    Field { name: :angle, text: "53.13", is_typed: false, has_focus: true, is_at_fault: false },
    Field { name: :x, text: "0.80", is_typed: false, has_focus: false, is_at_fault: false },
    Field { name: :y, text: "1.07", is_typed: false, has_focus: false, is_at_fault: false },
  ]
}

test "a field is empty when there's nothing to measure" {
  var entry = entry_on([], reach: 1.0)
  entry.move_pointer(at(3, 4), 0s)
  expect texts(entry) == ["", "", "", ""]
  _ = entry.place()
  expect texts(entry) == ["0.00", "", "0.00", "0.00"]
}

test "an angle just short of a whole turn is shown as zero" {
  var entry = Entry.new([], 1.0, Settings { decimal_places: 1 })
  entry.start_from(at(0, 0))
  entry.move_pointer(at(10000, -2), 0s)
  expect texts(entry) == ["10000.0", "0.0", "10000.0", "-2.0"]
}

test "an offset that rounds to zero is shown without a sign" {
  var entry = entry_on([], reach: 1.0, start: at(10, 20))
  entry.type_keys("100<90.001")
  expect texts(entry) == ["100", "90.001", "0.00", "100.00"]
}

test "an offset keeps its sign once it shows a digit, at any number of decimals" {
  (decimal_places, offset, text) = each(
    (2, -0.0, "0.00"),
    (2, -0.0049, "0.00"),
    (2, -0.0051, "-0.01"),
    (0, -0.4, "0"),
    (0, -0.5, "-1"),
    (15, -1e-16, "0.000000000000000"),
  )

  var entry = Entry.new([], 1e-20, Settings { decimal_places })
  entry.start_from(at(0, 0))
  entry.move_pointer(at(offset, offset), 0s)
  expect texts(entry)[2..] == [text, text]
}

test "the field that's at fault is marked" {
  var entry = entry_on([], reach: 1.0, start: at(0, 0))
  (keys, fields) = each<(Str, List<FieldName>)>(
    ("-5<30", [:length]),
    ("0.0000001<30", [:length]),
    ("5<3o", [:angle]),
    ("0<30", [:length, :angle]),
    ("5", []),
  )

  entry.type_keys(keys)
  expect at_fault(entry) == fields
}

test "each guide that decided the point is drawn from its origin, and so is a typed value" {
  var entry = entry_on([arc_around(at(30, 40), 2)], reach: 1.0, start: at(0, 0))
  pause_over(edit entry, [at(30, 40)])
  entry.move_pointer(at(0.5, 40.5), 1s)
  guides = [
    ConstructionLine { role: :guide(:vertical(at(0, 0))), from: at(0, 0), to: at(0, 40) },
    ConstructionLine { role: :guide(:horizontal(at(30, 40))), from: at(30, 40), to: at(0, 40) },
  ]

  expect entry.propose().construction_lines == guides
  entry.type_keys("25")
  expect entry.propose().construction_lines == [
    ConstructionLine { role: :typed, from: at(0, 0), to: at(0, 25) },
    guides[0],
    guides[1],
    ConstructionLine { role: :aim, from: at(0, 25), to: at(0, 40) },
  ]
}

test "an endpoint, a shape, the bare pointer and a problem have no construction lines" {
  var entry = entry_on([line_from(at(10, 20), at(30, 20))], reach: 1.0, start: at(0, 0))
  (pointer, keys) =
    each((at(10, 20.5), ""), (at(20, 20.5), ""), (at(70, 20), ""), (at(70, 0), "-1"))
  entry.move_pointer(pointer, 0s)
  entry.type_keys(keys)
  expect entry.propose().construction_lines.is_empty()
}

test "the base and the references are returned beside a point, and beside a problem" {
  (start, base) = each<(Point?, Point)>((at(1, 2), at(1, 2)), (none, at(30, 40)))
  shapes = [line_from(at(10, 20), at(50, 20)), arc_around(at(30, 40), 2)]
  var entry = entry_on(shapes, reach: 1.0, start)
  pause_over(edit entry, [at(50, 20), at(30, 40)])
  entry.type_keys(each("", "5", "<30", "5<30", "-5", "5<x"))
  expect entry.propose().base == base
  expect entry.propose().references == [
    KeyPoint { at: at(50, 20), kind: :endpoint, shape: 0 },
    KeyPoint { at: at(30, 40), kind: :center, shape: 1 },
  ]
}

test "a refused field keeps its text, and nothing is measured" {
  var entry = entry_on([], reach: 1.0, start: each<Point?>(at(0, 0), none))
  entry.move_pointer(at(3, 4), 0s)
  entry.type_keys("1,5\t")
  expect entry.propose().fields == [
    Field { name: :length, text: "1,5", is_typed: true, has_focus: false, is_at_fault: true },
    Field { name: :angle, text: "", is_typed: false, has_focus: true, is_at_fault: false },
    Field { name: :x, text: "", is_typed: false, has_focus: false, is_at_fault: false },
    Field { name: :y, text: "", is_typed: false, has_focus: false, is_at_fault: false },
  ]
}

test "every typed field is at fault when there's nothing to measure from" {
  var entry = entry_on([], reach: 1.0)
  (keys, fields) =
    each<(Str, List<FieldName>)>(("5", [:length]), ("<30", [:angle]), ("5<30", [:length, :angle]))
  entry.type_keys(keys)
  expect at_fault(entry) == fields
}

test "each clue has a label" {
  origin = at(0, 0)
  clues: List<Clue> = [
    :typed_length(1),
    :typed_angle(1),
    :key_point(KeyPoint { at: origin, kind: :center, shape: 0 }),
    :crossing(:horizontal(origin), :vertical(origin)),
    :guide(:extension(origin, 0)),
    :pointer,
  ]

  expect clues.map(clue => "{clue}")
    == ["typed length", "typed angle", "center", "horizontal × vertical", "extension", "pointer"]
}
