import pointentry { ConstructionLine, Entry, Field, Settings }
import ../core/helpers { arc_around, at, line_from }
import ./drafting { entry_on, pause_over, texts }

test "the fields measure the proposed point, and not the pointer" {
  var entry = entry_on([], at(1, 1))
  entry.move_pointer(at(1.5, -9), 0s)
  expect texts(entry) == ["10.00", "270.00"]
}

test "a typed field shows what was typed, and the other goes on measuring" {
  var entry = entry_on([], at(0, 0))
  entry.move_pointer(at(30, 40), 0s)
  entry.type_keys("1 1/3\t")
  expect entry.propose().fields == [
    Field { name: :length, text: "1 1/3", is_typed: true, has_focus: false, is_at_fault: false },
    Field { name: :angle, text: "53.13", is_typed: false, has_focus: true, is_at_fault: false },
  ]
}

test "a field is empty when there's nothing to measure" {
  var entry = entry_on([])
  entry.move_pointer(at(3, 4), 0s)
  expect texts(entry) == ["", ""]
  _ = entry.place()
  expect texts(entry) == ["0.00", ""]
}

test "an angle just short of a whole turn is shown as zero" {
  var entry = Entry.new([], 1.0, Settings { decimal_places: 1 })
  entry.start_from(at(0, 0))
  entry.move_pointer(at(10000, -2), 0s)
  expect texts(entry) == ["10000.0", "0.0"]
}

test "the field that's at fault is marked" {
  var entry = entry_on([], at(0, 0))
  (keys, marks) = each(
    ("-5<30", [true, false]),
    ("5<3o", [false, true]),
    ("0<30", [true, true]),
    ("5", [false, false]),
  )

  entry.type_keys(keys)
  expect entry.propose().fields.map(field => field.is_at_fault) == marks
}

test "each guide that decided the point is drawn from its origin, and so is a typed value" {
  var entry = entry_on([arc_around(at(30, 40), 2)], at(0, 0))
  pause_over(edit entry, [at(30, 40)])
  entry.move_pointer(at(0.5, 40.5), 1s)
  guides = [
    ConstructionLine { role: :guide(:vertical(at(0, 0))), from: at(0, 0), to: at(0, 40) },
    ConstructionLine { role: :guide(:horizontal(at(30, 40))), from: at(30, 40), to: at(0, 40) },
  ]

  expect entry.propose().construction_lines == guides
  entry.type_keys("25")
  expect entry.propose().construction_lines == [
    ConstructionLine { role: :typed, from: at(0, 0), to: at(0, 25) },
    guides[0],
    guides[1],
    ConstructionLine { role: :aim, from: at(0, 25), to: at(0, 40) },
  ]
}

test "an endpoint, a shape, the bare pointer and a problem have no construction lines" {
  var entry = entry_on([line_from(at(10, 20), at(30, 20))], at(0, 0))
  (pointer, keys) =
    each((at(10, 20.5), ""), (at(20, 20.5), ""), (at(70, 20), ""), (at(70, 0), "-1"))
  entry.move_pointer(pointer, 0s)
  entry.type_keys(keys)
  expect entry.propose().construction_lines.is_empty()
}
