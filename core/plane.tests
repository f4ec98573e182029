import ./helpers { at, is_close }

test "quarter turns are exact" {
  turns = 360.0 * F64(each(-2..3))
  expect direction_at(turns) == at(1, 0)
  expect direction_at(turns + 90.0) == at(0, 1)
  expect direction_at(turns + 180.0) == at(-1, 0)
  expect direction_at(turns + 270.0) == at(0, -1)
}

test "a direction has the angle that it was made from" {
  for whole in -400..400 {
    degrees = F64(whole) + 0.25
    direction = direction_at(degrees)
    expect is_close(direction, at(degrees.to_radians().cos(), degrees.to_radians().sin()))
    expect at(0, 0).angle_to(direction).is_near(degrees.floor_mod(360.0), 1e-9)
  }
}

test "places that differ only by rounding are the same, with no direction between them" {
  expect at(0.1 + 0.2, 0).is_at(at(0.3, 0))
  expect at(5e12, 0).is_at(at(5e12 + 0.001, 0))
  expect not at(0, 0).is_at(at(0.00001, 0))
  expect at(0.1 + 0.2, 0).direction_to(at(0.3, 0)) is none
  expect at(1, 2).direction_to(at(50, 2)) == at(1, 0)
}

test "the default tolerance is a millionth, plus 1e-14 of the larger coordinate" {
  expect at(0, 0).tolerance() == 1e-6
  expect at(0, 0).is_at(at(1e-6, 0)) and not at(0, 0).is_at(at(1.01e-6, 0))
  far = each(at(1e10, 5e9), at(-1e10, 5e9), at(5e9, 1e10), at(5e9, -1e10))
  expect far.tolerance().is_near(1.01e-4, 1e-12)
}

test "the precision is a millionth with the same allowance" {
  expect precision_at(at(0, 0)) == 1e-6
  expect precision_at(each(at(1e10, 5e9), at(5e9, -1e10))).is_near(1.01e-4, 1e-12)
}
