// Snapping to an endpoint, a center or a single guide.

import pointentry { KeyPoint }
import ../core/helpers { arc_around, at, is_close, line_from }
import ./drafting { entry_on, pause_over, proposed }

test "with nothing near, the point is the pointer's" {
  var entry = entry_on([line_from(at(0, 0), at(10, 0))], reach: 1.0)
  expect entry.place() fails :no_pointer
  entry.move_pointer(at(33.3, 44.4), 0s)
  expect entry.propose().clues == [:pointer]
  expect entry.place() == at(33.3, 44.4)
}

test "the nearest endpoint or center within reach is snapped to" {
  var entry = entry_on([line_from(at(0, 0), at(10, 0))], reach: 1.0)
  expect entry.add_shape(arc_around(at(10, 1), 5)) == 1
  entry.move_pointer(at(10.2, 0.4), 0s)
  expect proposed(entry) == at(10, 0)
  entry.move_pointer(at(10.2, 0.6), 0s)
  expect entry.propose().clues == [:key_point(KeyPoint { at: at(10, 1), kind: :center, shape: 1 })]
  entry.set_reach(0.25)
  expect proposed(entry) == at(10.2, 0.6)
}

test "the nearest guide within reach is snapped to" {
  var entry = entry_on([line_from(at(0, 10), at(-5, 11.5))], reach: 1.0)
  pause_over(edit entry, [at(0, 10), at(-5, 11.5)])
  entry.move_pointer(at(50, 10.7), 1s)
  expect proposed(entry) == at(50, 10)
  expect entry.propose().clues == [:guide(:horizontal(at(0, 10)))]
  entry.move_pointer(at(50, 10.8), 1s)
  expect proposed(entry) == at(50, 11.5)
  entry.move_pointer(at(50, 12.6), 1s)
  expect entry.propose().clues == [:pointer]
}

test "a line that starts at an arc's end can leave along its tangent" {
  var entry = entry_on([arc_around(at(0, 0), 10, 0, 60)], reach: 1.0, start: at(5, 75.0.sqrt()))
  entry.move_pointer(at(-12, 19), 0s)
  entry.type_keys("10")
  expect entry.propose().clues is [:typed_length(_), :guide(:tangent(_, 0))]
  expect is_close(entry.place(), at(5.0 - 75.0.sqrt(), 5.0 + 75.0.sqrt()))
}

test "guides along one line always give the same clue" {
  var entry = entry_on([line_from(at(0.1, 0.3), at(7.7, 9.1))], reach: 1.0)
  pause_over(edit entry, [at(0.1, 0.3), at(7.7, 9.1)])
  for step in 3..200 {
    entry.move_pointer(at(7.6, 8.8) * F64(step) + at(0.3, 0), 1s)
    expect entry.propose().clues == [:guide(:extension(at(7.7, 9.1), 0))]
  }
}

test "a typed value picks the place along the guide that the pointer is near" {
  var entry = entry_on([line_from(at(-100, 30), at(100, 30))], reach: 1.0, start: at(0, 0))
  entry.move_pointer(at(-12, 30.5), 0s)
  (keys, point) = each(("50", at(-40, 30)), ("<45", at(30, 30)))
  entry.type_keys(keys)
  expect entry.propose().clues is [_, :guide(:on_shape(0))]
  expect is_close(entry.place(), point)
}

test "a guide that a typed value can't meet is dropped" {
  var entry = entry_on([line_from(at(-100, 30), at(100, 30))], reach: 1.0, start: at(0, 0))
  entry.move_pointer(at(40, 30), 0s)
  (keys, point) =
    each(("5", at(4, 3)), ("500", at(400, 300)), ("<0", at(40, 0)), ("<-90", at(0, -1)))
  entry.type_keys(keys)
  expect entry.propose().clues is [_, :pointer]
  expect is_close(entry.place(), point)
}

test "a typed length doesn't turn back to stay on a line that's too short ahead" {
  var entry = entry_on([line_from(at(-300, -400), at(6, 8))], reach: 1.0, start: at(0, 0))
  entry.move_pointer(at(3, 4), 0s)
  entry.type_keys("50")
  expect is_close(entry.place(), at(30, 40))
}

test "a guide that runs along a typed angle doesn't throw the point far away" {
  // This wall is at 30 degrees, as nearly as six decimals can say.
  shapes = [line_from(at(0, 0), at(86.602540, 50))]
  var entry = entry_on(shapes, reach: 1.0, start: at(0, each(0.5, -0.5)))
  pause_over(edit entry, [at(0, 0)])
  entry.move_pointer(at(173.2, 100), 1s)
  entry.type_keys("<30")
  expect entry.propose().clues == [:typed_angle(30), :pointer]
  expect entry.place().distance_to(at(173.2, 100)) < 1.0
}

test "a shallow slope still meets a guide where the pointer is" {
  var entry = entry_on([line_from(at(-900, 0), at(900, 0))], reach: 1.0, start: at(0, 2))
  entry.move_pointer(at(458, 0.3), 0s)
  entry.type_keys("<-0.25")
  expect is_close(entry.place(), at(2.0 / 0.25.to_radians().tan(), 0))
}

test "a guide that's over a degree from a typed angle counts, however far away they meet" {
  var entry = entry_on([line_from(at(-900, 0), at(900, 0))], reach: 1.0, start: at(0, 2))
  entry.move_pointer(at(50, 0.3), 0s)
  degrees = each(-1.001, -5.0, -178.999)
  entry.type_keys("<{degrees}")
  expect entry.propose().clues == [:typed_angle(degrees), :guide(:on_shape(0))]
  expect is_close(entry.place(), at(-2.0 / degrees.to_radians().tan(), 0))
}

test "a guide within a degree of a typed angle doesn't count if they meet out of reach" {
  ends = each([at(-900, 0), at(900, 0)], [at(900, 0), at(-900, 0)])
  var entry = entry_on([line_from(ends[0], ends[1])], reach: 1.0, start: at(0, 2))

  // They meet at about (114.7, 0).
  entry.move_pointer(at(each(50.0, 113.6, 113.72), 0.3), 0s)
  entry.type_keys("<-0.999")
  expect entry.propose().clues == [:typed_angle(-0.999), :pointer]
}
