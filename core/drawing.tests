import ./helpers { Spot, arc_around, at, line_from }

test "an arc has two endpoints and a center, and a circle only a center" {
  drawing = Drawing.new([arc_around(at(0, 0), 5, 90, -90), arc_around(at(1, 1), 2)])
  expect drawing.key_points_near(at(0, 0), 10) == [
    KeyPoint { at: at(0, 5), kind: :endpoint, shape: 0 },
    KeyPoint { at: at(5, 0), kind: :endpoint, shape: 0 },
    KeyPoint { at: at(0, 0), kind: :center, shape: 0 },
    KeyPoint { at: at(1, 1), kind: :center, shape: 1 },
  ]
}

test "every endpoint within reach is found, and no other" (lines: List<(Spot, Spot)>, spot: Spot) {
  drawing = Drawing.new(lines.map(((a, b)) => line_from(a.point(), b.point())))
  var expected = List<Point>()
  for (a, b) in lines {
    for end in [a, b] {
      if (end.x - spot.x).pow(2) + (end.y - spot.y).pow(2) <= 25 { expected.push(end.point()) }
    }
  }

  expect drawing.key_points_near(spot.point(), 5).map(key => key.at) == expected
}

test "a dot has a place but no curve" {
  drawing = Drawing.new([each(line_from(at(1, 1), at(1, 1)), arc_around(at(1, 1), 0))])
  expect not drawing.key_points_near(at(1, 1), 0.5).is_empty()
  expect drawing.curve_of(0, 1e-6) is none
}

test "a bad shape is refused by its position" {
  good = line_from(at(0, 0), at(1, 0))
  bad = each(
    line_from(at(0, 0), at(F64.nan(), 0)),
    arc_around(at(0, F64.infinity()), 1),
    arc_around(at(0, 0), -1),
    arc_around(at(0, 0), 1, 0, F64.nan()),
  )

  expect Drawing.new([good, bad]) fails BadShape { shape: 1 }
  var drawing = Drawing.new([good])
  expect drawing.add(bad) fails BadShape { shape: 1 }
  expect drawing.add(good) == 1
}

test "an arc that's nearly a whole circle still has endpoints" {
  (sweep, count) = each((359.9, 3), (-359.9, 3), (360.0, 1), (-720.0, 1))
  expect Drawing.new([arc_around(at(0, 0), 5, 0, sweep)]).key_points_near(at(0, 0), 9).size == count
}
