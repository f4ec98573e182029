// Snapping to a crossing of two guides.

import pointentry { Entry }
import ../core/helpers { arc_around, at, is_close, line_from }
import ./drafting { entry_on, pause_over, proposed }

// The start's vertical crosses the reference's horizontal at (0, 40).
fn corner() -> Entry {
  var entry = entry_on([arc_around(at(30, 40), 2)], reach: 1.0, start: at(0, 0))
  pause_over(edit entry, [at(30, 40)])
  entry
}

test "a crossing beats a guide that the pointer is exactly on" {
  var entry = corner()
  entry.move_pointer(at(1, 40), 1s)
  expect entry.propose().clues == [:crossing(:vertical(at(0, 0)), :horizontal(at(30, 40)))]
  expect proposed(entry) == at(0, 40)
}

test "a crossing that's out of reach doesn't count, though both its guides are in reach" {
  var entry = corner()
  entry.move_pointer(at(0.8, 40.9), 1s)
  expect proposed(entry) == at(0, 40.9)
}

test "an endpoint beats a nearer crossing" {
  var entry = corner()
  _ = entry.add_shape(line_from(at(0.5, 40.5), at(9, 90)))
  entry.move_pointer(at(0, 40), 1s)
  expect proposed(entry) == at(0.5, 40.5)
}

test "a typed value outranks a crossing, which still beats a single guide" {
  var entry = corner()
  entry.move_pointer(at(0.5, 40), 1s)
  (keys, point) = each(("50", at(0, 50)), ("<45", at(20, 20)))
  entry.type_keys(keys)
  expect entry.propose().clues is [_, :crossing(..)]
  expect is_close(entry.place(), point)
}

test "the nearest of several crossings wins" {
  shapes = [
    line_from(at(-9, 0), at(9, 0)),
    line_from(at(0, -9), at(0, 9)),
    line_from(at(0.5, -9), at(0.5, 9)),
  ]
  var entry = entry_on(shapes, reach: 1.0)

  entry.move_pointer(at(0.3, 0.1), 0s)
  expect entry.propose().clues == [:crossing(:on_shape(0), :on_shape(2))]
  expect entry.place() == at(0.5, 0)
}

test "a tangent from the start finds where it touches the circle" {
  var entry = entry_on([arc_around(at(0, 0), 15)], reach: 1.0, start: at(25, 0))
  pause_over(edit entry, [at(0, 0)])
  entry.move_pointer(at(9.5, 11.5), 1s)
  expect entry.propose().clues == [:crossing(:on_shape(0), :tangent(at(25, 0), 0))]
  expect is_close(entry.place(), at(9, 12))
}

test "a perpendicular from the start finds its foot, near the origin or far from it" {
  shift = each(at(0, 0), at(5e9, -4e9))
  var entry = entry_on([line_from(shift, at(60, 80) + shift)], reach: 1.0, start: at(25, 0) + shift)
  pause_over(edit entry, [shift])
  entry.move_pointer(at(9.5, 11.5) + shift, 1s)
  expect entry.propose().clues == [:crossing(:on_shape(0), :perpendicular(at(25, 0) + shift, 0))]
  expect is_close(entry.place(), at(9, 12) + shift)
}

test "parallels to two sides complete a parallelogram" {
  shapes = [line_from(at(0, 0), at(40, 10)), line_from(at(0, 0), at(7, 20))]
  var entry = entry_on(shapes, reach: 1.0, start: at(40, 10))
  pause_over(edit entry, [at(7, 20)])
  entry.move_pointer(at(47.4, 29.5), 1s)
  expect entry.propose().clues == [:crossing(:parallel(at(40, 10), 1), :parallel(at(7, 20), 0))]
  expect is_close(entry.place(), at(47, 30))
}

test "the nearer of one pair's two crossings wins" {
  // Each of these crosses the circle at (0.3, 0.4) and (-0.3, 0.4).
  other = each(line_from(at(-9, 0.4), at(9, 0.4)), arc_around(at(0, 4.4), 16.09.sqrt()))
  var entry = entry_on([arc_around(at(0, -3.6), 16.09.sqrt()), other], reach: 1.0)
  side = each(1.0, -1.0)
  entry.move_pointer(at(0.1 * side, 0.5), 0s)
  expect is_close(entry.place(), at(0.3 * side, 0.4))
}

test "two arcs of the drawing cross, whatever else is drawn between or around them" {
  (left, right) = (arc_around(at(0, 0), 5), arc_around(at(6, 0), 5, 90, each(90.0, 360.0)))
  ring = arc_around(at(0, 0), 50)
  var entry =
    entry_on(each([left, right, ring], [ring, right, left], [left, ring, right]), reach: 1.0)
  entry.move_pointer(at(3.2, 4.1), 0s)
  expect entry.propose().clues is [:crossing(:on_shape(_), :on_shape(_))]
  expect is_close(entry.place(), at(3, 4))
}

test "arcs don't cross where one of them isn't drawn" {
  var entry = entry_on([arc_around(at(0, 0), 5), arc_around(at(6, 0), 5, 0, 180)], reach: 1.0)
  entry.move_pointer(at(3.2, -4.1), 0s)
  expect entry.propose().clues == [:guide(:on_shape(0))]
}
