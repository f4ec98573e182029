// A typed length or angle outranks the pointer.

import ../core/helpers { arc_around, at, line_from }
import ./drafting { entry_on, proposed }

test "a length and an angle need no pointer, and each point starts the next" {
  var entry = entry_on([], reach: 1.0, start: at(1, 2))
  entry.type_keys("10<90")
  expect entry.propose().clues == [:typed_length(10), :typed_angle(90)]
  expect entry.place() == at(1, 12)
  entry.type_keys("2 1/2\t180")
  expect entry.place() == at(-1.5, 12)
}

test "a typed value outranks an endpoint under the pointer, which only supplies the rest" {
  var entry = entry_on([line_from(at(30, 40), at(90, 90))], reach: 1.0, start: at(0, 0))
  entry.move_pointer(at(30.3, 39.8), 0s)
  (keys, point) = each(("5", at(3, 4)), ("<90", at(0, 40)), ("5<180", at(-5, 0)), ("0", at(0, 0)))
  entry.type_keys(keys)
  expect entry.place() == point
}

test "a typed angle holds when the pointer is on the other side" {
  var entry = entry_on([line_from(at(30, -40), at(90, -90))], reach: 1.0, start: at(0, 0))
  entry.move_pointer(at(30, -40), 0s)
  entry.type_keys("<90")
  expect entry.propose().clues == [:typed_angle(90), :pointer]
  expect entry.place() == at(0, 1)
}

test "a typed length with the pointer on the base goes along the x axis, and not along a guide" {
  var entry = entry_on([line_from(at(0, 0), at(80, 60))], reach: 2.0)
  entry.move_pointer(at(80, 60), 0s)
  _ = entry.place()
  entry.type_keys("50")
  expect entry.propose().clues == [:typed_length(50), :pointer]
  expect entry.place() == at(130, 60)
}

test "rounding never turns that length to the left" {
  var entry = entry_on([], reach: 1.0)
  for step in 0..1000 {
    base = at(100.3, 30.2) + at(0.7, -1.3) * F64(step)
    entry.start_from(base)
    entry.move_pointer(base, 0s)
    entry.type_keys("50")
    expect entry.place() == base + at(50, 0)
  }
}

test "an endpoint, a center or a crossing beside the base only turns it once the pointer moves" {
  neighbor = each(
    line_from(at(0, 0), at(0, 0.5)),
    arc_around(at(0, 0.5), 9),
    line_from(at(-9, 0.5), at(9, 0.5)),
  )
  var entry = entry_on([neighbor], reach: 1.0, start: at(0, 0))
  entry.type_keys("50")
  entry.move_pointer(at(0, each(0.0, 1e-7)), 0s)
  expect proposed(entry) == at(50, 0)
  entry.move_pointer(at(0.001, 0), 0s)
  expect proposed(entry) == at(0, 50)
}

test "a length just above the precision gives a point" {
  var entry = entry_on([], reach: 1.0, start: at(0, 0))
  entry.type_keys("0.0000011<90")
  expect entry.place() == at(0, 1.1e-6)
}
