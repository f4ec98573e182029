import pointentry { FieldName, KeyPoint, NotFinite, Problem }
import ../core/helpers { arc_around, at, line_from }
import ./drafting { entry_on, proposed, texts }

test "with nothing near, the point is the pointer's" {
  var entry = entry_on([line_from(at(0, 0), at(10, 0))], reach: 1.0)
  expect entry.place() fails :no_pointer
  entry.move_pointer(at(33.3, 44.4), 0s)
  expect entry.propose().clues == [:pointer]
  expect entry.place() == at(33.3, 44.4)
}

test "the nearest endpoint or center within reach is snapped to" {
  var entry = entry_on([line_from(at(0, 0), at(10, 0))], reach: 1.0)
  expect entry.add_shape(arc_around(at(10, 1), 5)) == 1
  entry.move_pointer(at(10.2, 0.4), 0s)
  expect proposed(entry) == at(10, 0)
  entry.move_pointer(at(10.2, 0.6), 0s)
  expect entry.propose().clues == [:key_point(KeyPoint { at: at(10, 1), kind: :center, shape: 1 })]
  entry.set_reach(0.25)
  expect proposed(entry) == at(10.2, 0.6)
}

test "a length and an angle need no pointer, and each point starts the next" {
  var entry = entry_on([], reach: 1.0, start: at(1, 2))
  entry.type_keys("10<90")
  expect entry.propose().clues == [:typed_length(10), :typed_angle(90)]
  expect entry.place() == at(1, 12)
  entry.type_keys("2 1/2\t180")
  expect entry.place() == at(-1.5, 12)
}

test "a typed value outranks an endpoint under the pointer, which only supplies the rest" {
  var entry = entry_on([line_from(at(30, 40), at(90, 90))], reach: 1.0, start: at(0, 0))
  entry.move_pointer(at(30.3, 39.8), 0s)
  (keys, point) = each(("5", at(3, 4)), ("<90", at(0, 40)), ("5<180", at(-5, 0)), ("0", at(0, 0)))
  entry.type_keys(keys)
  expect entry.place() == point
}

test "a typed angle holds when the pointer is on the other side" {
  var entry = entry_on([line_from(at(30, -40), at(90, -90))], reach: 1.0, start: at(0, 0))
  entry.move_pointer(at(30, -40), 0s)
  entry.type_keys("<90")
  expect entry.propose().clues == [:typed_angle(90), :pointer]
  expect entry.place() == at(0, 1)
}

test "values that no point can satisfy are reported, and place nothing" {
  var entry = entry_on([], reach: 1.0, start: at(0, 0))
  entry.move_pointer(at(7, 5), 0s)
  (keys, problem) = each(
    ("-5", Problem.negative_length),
    ("0<30", Problem.zero_length_with_angle),
    ("1,5", Problem.not_a_number(:length)),
    ("5<3o", Problem.not_a_number(:angle)),
    ("0.00000001", Problem.out_of_range),
  )

  entry.type_keys(keys)
  expect entry.place() fails _
  expect entry.propose().outcome == :problem(problem) and entry.propose().clues.is_empty()
  expect entry.start == at(0, 0)
  entry.type_keys("\u{1b}")
  expect entry.place() == at(7, 5)
}

test "a length that's lost in the coordinates, or overflows them, is reported" {
  (x, length) = each((1e20, "5"), (1.7e308, "9".repeat(308)))
  var entry = entry_on([], reach: 1.0, start: at(x, 0))
  entry.type_keys("{length}<0")
  expect entry.place() fails :out_of_range
}

test "a point that isn't finite is refused" {
  var entry = entry_on([], reach: 1.0, start: at(1, 2))
  expect entry.move_pointer(at(F64.nan(), 0), 0s) fails NotFinite {}
  expect entry.start_from(at(0, F64.infinity())) fails NotFinite {}
  expect entry.start == at(1, 2)
}

test "a typed length with the pointer on the base goes along the x axis, and not along a guide" {
  var entry = entry_on([line_from(at(0, 0), at(80, 60))], reach: 2.0)
  entry.move_pointer(at(80, 60), 0s)
  _ = entry.place()
  entry.type_keys("50")
  expect entry.propose().clues == [:typed_length(50), :pointer]
  expect entry.place() == at(130, 60)
}

test "rounding never turns that length to the left" {
  var entry = entry_on([], reach: 1.0)
  for step in 0..1000 {
    base = at(100.3, 30.2) + at(0.7, -1.3) * F64(step)
    entry.start_from(base)
    entry.move_pointer(base, 0s)
    entry.type_keys("50")
    expect entry.place() == base + at(50, 0)
  }
}

test "an endpoint, a center or a crossing beside the base only turns it once the pointer moves" {
  neighbor = each(
    line_from(at(0, 0), at(0, 0.5)),
    arc_around(at(0, 0.5), 9),
    line_from(at(-9, 0.5), at(9, 0.5)),
  )
  var entry = entry_on([neighbor], reach: 1.0, start: at(0, 0))
  entry.type_keys("50")
  entry.move_pointer(at(0, each(0.0, 1e-7)), 0s)
  expect proposed(entry) == at(50, 0)
  entry.move_pointer(at(0.001, 0), 0s)
  expect proposed(entry) == at(0, 50)
}

test "a length within the tolerance is reported, even if a guide passes just beyond that" {
  var entry = entry_on([line_from(at(-5, 1.5e-6), at(5, 1.5e-6))], reach: 1.0, start: at(0, 0))
  entry.move_pointer(at(0, 1.5e-6), 0s)
  entry.type_keys("0.0000009")
  expect entry.place() fails :out_of_range
}

test "a length that's too small for a float is reported, and isn't taken for zero" {
  var entry = entry_on([], reach: 1.0, start: at(0, 0))
  entry.move_pointer(at(10, 10), 0s)
  entry.type_keys("0." + "0".repeat(400) + "1")
  expect entry.place() fails :out_of_range
}

test "a tiny length is reported for the same reason, however many zeros it has" {
  (before, after, problem) = each(
    ("0.", "1", Problem.out_of_range),
    (".", "70<30", Problem.out_of_range),
    ("-0.", "1", Problem.negative_length),
    ("0.", "<30", Problem.zero_length_with_angle),
  )

  for zeros in 6..500 {
    var entry = entry_on([], reach: 1.0, start: at(0, 0))
    entry.move_pointer(at(10, 10), 0s)
    entry.type_keys(before + "0".repeat(zeros) + after)
    expect entry.propose().outcome == :problem(problem)
  }
}

test "a length just above the tolerance gives a point" {
  var entry = entry_on([], reach: 1.0, start: at(0, 0))
  entry.type_keys("0.0000011<90")
  expect entry.place() == at(0, 1.1e-6)
}

test "each problem says what's wrong" {
  (problem, text) = each(
    (Problem.not_a_number(:angle), "the angle isn't a number"),
    (Problem.negative_length, "a length can't be negative"),
    (Problem.zero_length_with_angle, "a length of zero has no angle"),
    (Problem.nothing_to_measure_from, "there's no start point or reference to measure from"),
    (
      Problem.out_of_range,
      "the length or offset is too small or too large for the coordinates to hold",
    ),
    (Problem.no_pointer, "the pointer hasn't been placed yet"),
    (Problem.not_a_number(:x), "the x isn't a number"),
    (Problem.too_many_values, "too many values are typed, since two fix a point"),
    (Problem.angle_misses_offset, "no point along that angle has that offset"),
    (Problem.offset_exceeds_length, "an offset can't be larger than the length"),
  )

  expect "{problem}" == text
}

test "two pasted lines, or two angles, aren't run together into one number" {
  var entry = entry_on([], reach: 1.0, start: at(0, 0))
  (keys, field) = each(
    ("12\n5<0", FieldName.length),
    ("10<45\r\n20<90", FieldName.angle),
    ("25<30<45", FieldName.angle),
  )

  entry.type_keys(keys)
  expect entry.propose().outcome == :problem(:not_a_number(field))
}

test "a pasted line that ends in a space isn't added to a fraction on the next" {
  var entry = entry_on([], reach: 1.0, start: at(0, 0))
  entry.move_pointer(at(50, 0), 0s)
  (keys, field) = each(
    ("12 \n3/8", FieldName.length),
    ("12 \r\n3/8", FieldName.length),
    ("10<22 \n1/2", FieldName.angle),
    ("x12 \n\n1/2y0", FieldName.x),
  )

  entry.type_keys(keys)
  expect entry.propose().outcome == :problem(:not_a_number(field))
  entry.type_keys("\u{1b}12  3/8\r\n")
  expect entry.place() == at(12.375, 0)
}

test "Enter, or a line's end around what's pasted, leaves nothing in the field" {
  var entry = entry_on([], reach: 1.0, start: at(0, 0))
  for keys in ["\r", "\n25<", "90\r\n", "\n"] { entry.type_keys(keys) }
  expect texts(entry) == ["25", "90", "0.00", "25.00"]
  expect entry.place() == at(0, 25)
}

test "a number that's split across calls at a line's end is joined, but not within one call" {
  var entry = entry_on([], reach: 2.0, start: at(0, 0), keys: "12\n")
  entry.move_pointer(at(50, 0), 0s)
  entry.type_keys("5")
  expect proposed(entry) == at(125, 0)
  entry.type_keys("\u{1b}")
  entry.type_keys("12\n5")
  expect entry.propose().outcome == :problem(:not_a_number(:length))
}

test "no character between two digits is passed over" (drawn: Char) {
  key = each(drawn, Char(u8(each(0..128))))
  (before, joined) = each(("", "15"), ("<", "<15"))
  var entry = entry_on([], reach: 1.0, start: at(0, 0))
  entry.move_pointer(at(30, 40), 0s)
  var without = copy entry
  entry.type_keys("{before}1{key}5")
  without.type_keys(joined)
  expect proposed(entry) != proposed(without)
}
