// What no point can satisfy is reported, and places nothing.

import pointentry { NotFinite, Problem }
import ../core/helpers { at, line_from }
import ./drafting { entry_on }

test "values that no point can satisfy are reported, and place nothing" {
  var entry = entry_on([], reach: 1.0, start: at(0, 0))
  entry.move_pointer(at(7, 5), 0s)
  (keys, problem) = each(
    ("-5", Problem.negative_length),
    ("0<30", Problem.zero_length_with_angle),
    ("1,5", Problem.not_a_number(:length)),
    ("5<3o", Problem.not_a_number(:angle)),
    ("0.00000001", Problem.out_of_range),
  )

  entry.type_keys(keys)
  expect entry.place() fails _
  expect entry.propose().outcome == :problem(problem) and entry.propose().clues.is_empty()
  expect entry.start == at(0, 0)
  entry.type_keys("\u{1b}")
  expect entry.place() == at(7, 5)
}

test "a length that's lost in the coordinates, or overflows them, is reported" {
  (x, length) = each((1e20, "5"), (1.7e308, "9".repeat(308)))
  var entry = entry_on([], reach: 1.0, start: at(x, 0))
  entry.type_keys("{length}<0")
  expect entry.place() fails :out_of_range
}

test "a point that isn't finite is refused" {
  var entry = entry_on([], reach: 1.0, start: at(1, 2))
  expect entry.move_pointer(at(F64.nan(), 0), 0s) fails NotFinite {}
  expect entry.start_from(at(0, F64.infinity())) fails NotFinite {}
  expect entry.start == at(1, 2)
}

test "a length within the precision is reported, even if a guide passes just beyond that" {
  var entry = entry_on([line_from(at(-5, 1.5e-6), at(5, 1.5e-6))], reach: 1.0, start: at(0, 0))
  entry.move_pointer(at(0, 1.5e-6), 0s)
  entry.type_keys("0.0000009")
  expect entry.place() fails :out_of_range
}

test "a length that's too small for a float is reported, and isn't taken for zero" {
  var entry = entry_on([], reach: 1.0, start: at(0, 0))
  entry.move_pointer(at(10, 10), 0s)
  entry.type_keys("0." + "0".repeat(400) + "1")
  expect entry.place() fails :out_of_range
}

test "a tiny length is reported for the same reason, however many zeros it has" {
  (before, after, problem) = each(
    ("0.", "1", Problem.out_of_range),
    (".", "70<30", Problem.out_of_range),
    ("-0.", "1", Problem.negative_length),
    ("0.", "<30", Problem.zero_length_with_angle),
  )

  for zeros in 6..500 {
    var entry = entry_on([], reach: 1.0, start: at(0, 0))
    entry.move_pointer(at(10, 10), 0s)
    entry.type_keys(before + "0".repeat(zeros) + after)
    expect entry.propose().outcome == :problem(problem)
  }
}

test "each problem says what's wrong" {
  (problem, text) = each(
    (Problem.not_a_number(:angle), "the angle isn't a number"),
    (Problem.negative_length, "a length can't be negative"),
    (Problem.zero_length_with_angle, "a length of zero has no angle"),
    (Problem.nothing_to_measure_from, "there's no start point or reference to measure from"),
    (
      Problem.out_of_range,
      "the length or offset is too small or too large for the coordinates to hold",
    ),
    (Problem.no_pointer, "the pointer hasn't been placed yet"),
    (Problem.not_a_number(:x), "the x isn't a number"),
    (Problem.too_many_values, "too many values are typed, since two fix a point"),
    (Problem.angle_misses_offset, "no point along that angle has that offset"),
    (Problem.offset_exceeds_length, "an offset can't be larger than the length"),
  )

  expect "{problem}" == text
}
