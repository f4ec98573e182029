import pointentry { Entry, Field, Settings }
import ../core/helpers { at }
import ./drafting { entry_on }

fn texts(entry: Entry) -> List<Text> { entry.propose().fields.map(field => field.text) }

test "the fields measure the proposed point, and not the pointer" {
  var entry = entry_on([], at(1, 1))
  entry.move_pointer(at(1.5, -9), 0s)
  expect texts(entry) == ["10.00", "270.00"]
}

test "a typed field shows what was typed, and the other goes on measuring" {
  var entry = entry_on([], at(0, 0))
  entry.move_pointer(at(30, 40), 0s)
  entry.type_keys("1 1/3\t")
  expect entry.propose().fields == [
    Field { name: :length, text: "1 1/3", is_typed: true, has_focus: false, is_at_fault: false },
    Field { name: :angle, text: "53.13", is_typed: false, has_focus: true, is_at_fault: false },
  ]
}

test "a field is empty when there's nothing to measure" {
  var entry = entry_on([])
  entry.move_pointer(at(3, 4), 0s)
  expect texts(entry) == ["", ""]
  _ = entry.place()
  expect texts(entry) == ["0.00", ""]
}

test "an angle just short of a whole turn is shown as zero" {
  var entry = Entry.new([], 1.0, Settings { decimal_places: 1 })
  entry.start_from(at(0, 0))
  entry.move_pointer(at(10000, -2), 0s)
  expect texts(entry) == ["10000.0", "0.0"]
}

test "the field that's at fault is marked" {
  var entry = entry_on([], at(0, 0))
  (keys, marks) = each(
    ("-5<30", [true, false]),
    ("5<3o", [false, true]),
    ("0<30", [true, true]),
    ("5", [false, false]),
  )

  entry.type_keys(keys)
  expect entry.propose().fields.map(field => field.is_at_fault) == marks
}
