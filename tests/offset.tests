// One typed offset puts the point on a line.

import pointentry { ConstructionLine, FieldName }
import ../core/helpers { arc_around, at, line_from }
import ./drafting { at_fault, entry_on, pause_over, proposed, proposes, texts }

test "an endpoint, a guide or the pointer picks the place on an offset's line" {
  var entry = entry_on([line_from(at(0, 0), at(40, 30))], reach: 2.0, start: at(0, 0), keys: "x25")
  (pointer, y, clue) = each(
    (at(10, 8), 18.75, "on shape"),
    (at(39.5, 30.5), 30.0, "endpoint"),
    (at(0.3, 0.4), 0.0, "endpoint"),
    (at(0.5, 60), 60.0, "pointer"),
    (at(-50, 17), 17.0, "pointer"),
  )

  entry.move_pointer(pointer, 0s)
  expect proposes(entry, 25, y)
  expect entry.propose().clues.map(found => "{found}") == ["typed x", clue]
}

test "a crossing beats a single guide beside an offset, and is aimed at" {
  shapes = [line_from(at(30, 10), at(50, 30)), line_from(at(30, 30), at(50, 10))]
  var entry = entry_on(shapes, reach: 2.0, start: at(0, 0), keys: "y-5")
  entry.move_pointer(at(41, 21), 0s)
  expect proposes(entry, 40, -5)
  expect entry.propose().clues == [:typed_y(-5), :crossing(:on_shape(0), :on_shape(1))]
  expect entry.propose().construction_lines.map(line => line.role) == [:typed, :aim]
}

test "a guide within a degree of an offset's line only counts if they meet within reach" {
  shapes = [line_from(at(20, -100), at(21, 100))]
  var entry = entry_on(shapes, reach: 2.0, start: at(0, -200), keys: "x20.5")
  entry.move_pointer(at(20.6, 50), 0s)
  expect proposes(entry, 20.5, 50) and entry.propose().clues.last() == :pointer
  entry.move_pointer(at(20.6, 1), 0s)
  expect proposes(entry, 20.5, 0) and entry.propose().clues.last() == :guide(:on_shape(0))
}

test "a guide that's nearly along an offset's line stops counting just beyond the reach" {
  shapes = [line_from(at(20, -100), at(21, 100))]
  var entry = entry_on(shapes, reach: 2.0, start: at(0, -200), keys: "x20.5")
  (pointed, y, clue) = each((1.9, 0.0, "on shape"), (2.1, 2.1, "pointer"), (3.0, 3.0, "pointer"))
  entry.move_pointer(at(20.6, pointed), 0s)
  expect proposes(entry, 20.5, y)
  expect entry.propose().clues is [_, last] and "{last}" == clue
}

test "a guide along an offset's line is dropped" {
  shapes = [line_from(at(20, -100), at(20, 100))]
  var entry = entry_on(shapes, reach: 2.0, start: at(0, -200), keys: "x20")
  entry.move_pointer(at(20.6, 50), 0s)
  expect proposed(entry) == at(20, 50)
  expect entry.propose().clues == [:typed_x(20), :pointer]
}

test "an offset meets a circle at the place that's nearer to the pointer" {
  var entry = entry_on([arc_around(at(60, 0), 25)], reach: 2.0, start: at(0, 0), keys: "y15")
  (pointer, x) = each((at(84, 8), 80.0), (at(36, -8), 40.0))
  entry.move_pointer(pointer, 0s)
  expect proposes(entry, x, 15)
}

test "a wall through the base doesn't pull a zero offset back to it from afar" {
  (end, pointer, keys, point, clue) = each(
    (at(6000, 200), at(1000, 10), "y0", at(1000, 0), "pointer"),
    (at(6000, 200), at(1000, 10), "y-0.0", at(1000, 0), "pointer"),
    (at(6000, 200), at(1000, 10), "y30", at(900, 30), "on shape"),
    (at(6000, 200), at(1000, 10), "y0.001", at(0.03, 0.001), "on shape"),
    (at(6000, 200), at(30, 10), "y0", at(0, 0), "endpoint"),
    (at(200, 6000), at(10, 1000), "x0", at(0, 1000), "pointer"),
  )

  var entry = entry_on([line_from(at(0, 0), end)], reach: 60.0, start: at(0, 0), keys)
  entry.move_pointer(pointer, 0s)
  expect proposes(entry, point.x, point.y)
  expect entry.propose().clues is [_, last] and "{last}" == clue
}

test "a zero offset meets a line at the base if that's within reach" {
  var entry = entry_on([line_from(at(0, 0), at(0, -500))], reach: 60.0)
  pause_over(edit entry, [at(0, 0)])
  entry.measure_from_reference()
  entry.set_shapes([line_from(at(-1000, -1000), at(1000, 1000))])
  entry.type_keys("y0")
  entry.move_pointer(at(20, 22), 1s)
  expect proposes(entry, 0, 0) and entry.propose().clues.last() == :guide(:on_shape(0))
  entry.move_pointer(at(50, 52), 1s)
  expect proposes(entry, 50, 0) and entry.propose().clues.last() == :pointer
}

test "the start's own axes only pull a zero offset back to it from within reach" {
  var entry = entry_on([], reach: 60.0, start: at(0, 0), keys: "y0")
  entry.move_pointer(at(10, 1000), 0s)
  expect proposes(entry, 10, 0) and entry.propose().clues.last() == :pointer
  entry.move_pointer(at(10, 30), 0s)
  expect proposes(entry, 0, 0)
  expect entry.propose().clues.last() == :crossing(:horizontal(at(0, 0)), :vertical(at(0, 0)))
}

test "a zero offset passes over a meeting within the margin of the base, but not one beyond it" {
  (x, counts) = each((0.0199, false), (0.0201, true))
  shapes = [line_from(at(x - 50.0, -50), at(x + 50.0, 50))]
  var entry = entry_on(shapes, reach: 2.0, start: at(0, 0), keys: "y0")
  entry.move_pointer(at(30, 31), 0s)
  expect proposes(entry, if counts { x } else { 30.0 }, 0)
}

test "a zero offset takes a circle's other meeting, if the nearer one is the base" {
  var entry = entry_on([arc_around(at(40, 30), 50)], reach: 2.0, start: at(0, 0), keys: "y0")
  entry.move_pointer(at(-10.5, 30), 0s)
  expect proposes(entry, 80, 0) and entry.propose().clues.last() == :guide(:on_shape(0))
}

test "an endpoint within the margin counts beside an offset" {
  shapes = [line_from(at(0, 0.001), at(0, 0.001))]
  var entry = entry_on(shapes, reach: 2.0, start: at(0, 0), keys: "x0")
  entry.move_pointer(each(at(0, 0), at(0.5, 0.5)), 0s)
  expect proposed(entry) == at(0, 0.001)
  expect entry.propose().clues is [_, :key_point(_)]
}

test "an offset below the tolerance is met, sign and all, and is drawn" {
  shapes = [line_from(at(0, 9), at(0, 50))]
  var entry = entry_on(shapes, reach: 2.0, start: at(0, 0), tolerance: 0.01)
  entry.move_pointer(at(0.3, 30), 0s)
  entry.type_keys("x-0.005")
  expect proposed(entry) == at(-0.005, 30)
  expect entry.propose().construction_lines
    == [ConstructionLine { role: :typed, from: at(0, 0), to: at(-0.005, 30) }]
}

test "an offset alone needs a pointer, and something to measure from" {
  var entry = entry_on([], reach: 2.0, start: at(0, 0), keys: "x5")
  expect entry.place() fails :no_pointer
  entry = entry_on([], reach: 2.0, keys: "x5")
  entry.move_pointer(at(5, 5), 0s)
  expect entry.place() fails :nothing_to_measure_from
  expect at_fault(entry) == [:x]
}

test "an x or a y that stays in the text is reported" {
  (keys, field) = each(("1200x600", FieldName.length), ("x1x2", FieldName.x), ("y1Y2", FieldName.y))
  var entry = entry_on([], reach: 2.0, start: at(0, 0), keys)
  entry.move_pointer(at(5, 5), 0s)
  expect entry.propose().outcome == :problem(:not_a_number(field))
  expect at_fault(entry) == [field]
}

test "an offset that the coordinates would round or overflow is reported" {
  (x, amount) = each((1e20, "5"), (1e12, "0.1"), (1.7e308, "9".repeat(308)))
  var entry = entry_on([], reach: 2.0, start: at(x, 0), keys: "x{amount}")
  entry.move_pointer(at(x, 5), 0s)
  expect entry.place() fails :out_of_range
  expect at_fault(entry) == [:x]
}

test "a typed offset pins the base, until it's deleted" {
  var entry = entry_on([line_from(at(0, 0), at(100, 0))], reach: 1.0)
  pause_over(edit entry, [at(0, 0)])
  entry.type_keys("y5")
  pause_over(edit entry, [at(100, 0)])
  expect entry.propose().base == at(0, 0)
  expect texts(entry) == ["100.12", "2.86", "100.00", "5"]
  entry.type_keys(each("\u{8}", "\u{1b}"))
  expect entry.propose().base == at(100, 0)
}
