import ./helpers { Spot, at, is_close }

fn typed(keys: Str, base: Point? = at(1, 2), reach: F64 = 0.5) -> Constraint {
  var typing = Typing.new()
  for key in keys.chars { typing.press(key) }
  read_constraint(typing, base, reach, 1e-6)
}

test "each field that isn't blank constrains the point" {
  expect typed(" <", none) == :free
  expect typed("5") == :length(Base { at: at(1, 2), margin: 0.005 }, 5)
  expect typed("<-30") == :angle(Base { at: at(1, 2), margin: 0.005 }, -30, none)
  expect typed("5<90").only_point() == at(1, 7)
  expect typed("0").only_point() == at(1, 2)
  expect typed("5").only_point() is none
}

test "values that no point can have are refused" {
  expect typed("-5") fails :negative_length
  expect typed("0<30") fails :zero_length_with_angle
  expect typed("5mm<30") fails :not_a_number(:length)
  expect typed("5<1/0") fails :not_a_number(:angle)
  expect typed(each("5", "<30", "5<30"), none) fails :nothing_to_measure_from
}

test "only a point with the typed values is allowed" {
  expect typed("5").allows(at(4, 6))
  expect not typed("5").allows(at(4, 6.00001))
  expect typed("<45").allows(at(3, 4))
  expect not typed("<45").allows(each(at(3, 4.00001), at(1, 2), at(-1, 0)))
  expect not typed("5<90").allows(each(at(1, 8), at(4, 6)))
  expect not typed("0.0000001").allows(at(1, 2))
  expect not typed("").allows(at(F64.nan(), 0))
}

test "a target supplies what wasn't typed" {
  expect typed("10").aim_at(at(4, 6)) is some(point) and is_close(point, at(7, 10))
  expect typed("<90").aim_at(at(30, 6)) == at(1, 6)
  expect typed("10").aim_at(at(1, 2)) is none
  expect typed("<90").aim_at(at(30, -6)) is none
}

test "any pointer leads to a point with the typed value" (base: Spot, pointer: Spot, value: u16) {
  for keys in ["{value}/7", "<{value}/7"] {
    constraint = typed(keys, base.point())
    expect constraint.allows(constraint.follow(pointer.point(), 0.5, 1e-6))
    zoomed_in = typed(keys, base.point(), 1e-9)
    expect zoomed_in.allows(zoomed_in.follow(base.point(), 1e-9, 1e-6))
  }
}
