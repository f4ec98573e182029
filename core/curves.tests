import ./helpers { Spot, at, is_close }

fn line(from: Point, to: Point) -> Curve {
  :straight(Straight { origin: from, direction: from.direction_to(to) else panic("no length") })
}

fn segment(from: Point, to: Point) -> Curve {
  direction = from.direction_to(to) else panic("no length")
  :straight(Straight { origin: from, direction, low: 0.0, high: from.distance_to(to) })
}

fn circle(center: Point, radius: F64) -> Curve { :round(Arc { center, radius }) }

test "the nearest point of a segment may be its end" {
  wall = segment(at(0, 0), at(10, 0))
  expect wall.nearest_to(at(4, 3)) == at(4, 0)
  expect wall.nearest_to(at(-4, 3)) == at(0, 0)
  expect wall.nearest_to(at(14, 3)) == at(10, 0)
}

test "an arc covers the same points whichever way it's drawn" {
  (start, sweep) = each((270.0, 180.0), (-90.0, 180.0), (90.0, -180.0))
  right_half: Curve = :round(Arc { center: at(0, 0), radius: 5.0, start, sweep })
  expect is_close(right_half.nearest_to(at(6, -8)), at(3, -4))
  expect right_half.nearest_to(at(-6, 1)) == at(0, 5)
  expect crossings(right_half, line(at(0, 3), at(1, 3)), 1e-6) == [at(4, 3)]
  expect crossings(right_half, line(at(0, 0), at(0, 1)), 1e-6) == [at(0, 5), at(0, -5)]
}

test "a crossing keeps the exact height of a horizontal line" {
  level = line(at(0.7, 0.1), at(1.7, 0.1))
  other = each(line(at(-31.3, -77.7), at(5.9, 13.1)), circle(at(3.3, -1.7), 9.1))
  points = crossings(level, other, 1e-6) + crossings(other, level, 1e-6)
  expect not points.is_empty() and points.all(point => point.y == 0.1)
}

test "segments cross only between their ends" {
  wall = segment(at(0, 0), at(10, 0))
  expect crossings(wall, segment(at(10, -1), at(10, 1)), 1e-6) == [at(10, 0)]
  expect crossings(wall, segment(at(11, -1), at(11, 1)), 1e-6).is_empty()
  expect crossings(wall, segment(at(5, 1), at(5, 2)), 1e-6).is_empty()
}

test "curves that run along each other don't cross" {
  expect crossings(line(at(0, 0), at(0.1, 0.3)), line(at(0.7, 2.1), at(0.3, 0.9)), 1e-6).is_empty()
  expect crossings(circle(at(1, 1), 2), circle(at(1, 1), 2), 1e-6).is_empty()
}

test "curves that touch meet once" {
  expect crossings(circle(at(0, 0.1), 0.2), line(at(5, 0.3), at(6, 0.3)), 1e-6) == [at(0, 0.3)]
  expect crossings(circle(at(0, 0), 2), circle(at(5, 0), 3), 1e-6) == [at(2, 0)]
  expect crossings(circle(at(0, 0), 5), circle(at(3, 0), 2), 1e-6) == [at(5, 0)]
}

test "a small circle meets a huge one precisely" {
  points = crossings(circle(at(0, -1e7), 1e7), circle(at(0, 0), 0.5), 1e-6)
  expect points.size == 2
  expect points.all(point => point.distance_to(at(0, 0)).is_near(0.5, 1e-12))
}

type Radius = Int where 1 <= it <= 8

test "two circles meet as often as whole numbers say" (a: Spot, r: Radius, b: Spot, s: Radius) {
  points = crossings(circle(a.point(), F64(r)), circle(b.point(), F64(s)), 1e-6)
  gap = (a.x - b.x).pow(2) + (a.y - b.y).pow(2)
  (least, most) = ((r - s).pow(2), (r + s).pow(2))
  expected = if gap == 0 or gap < least or gap > most {
    0
  } else if least < gap < most {
    2
  } else {
    1
  }

  expect points.size == expected
  for point in points {
    expect point.distance_to(a.point()).is_near(F64(r), 1e-9)
    expect point.distance_to(b.point()).is_near(F64(s), 1e-9)
  }
}

test "a line meets a circle as often as whole numbers say" (a: Spot, b: Spot, c: Spot, r: Radius) {
  if a == b { return }
  points = crossings(line(a.point(), b.point()), circle(c.point(), F64(r)), 1e-6)
  area = (b.x - a.x) * (c.y - a.y) - (b.y - a.y) * (c.x - a.x)
  room = r * r * ((b.x - a.x).pow(2) + (b.y - a.y).pow(2)) - area * area
  expect points.size == 1 + room.sign()
  for point in points {
    expect point.distance_to(c.point()).is_near(F64(r), 1e-9)
    expect cross(b.point() - a.point(), point - a.point()).is_near(0.0, 1e-9)
  }
}

test "a crossing keeps the exact place of an upright or a level line, whichever way they run" {
  for degrees in 0..360 {
    slant: Curve =
      :straight(Straight { origin: at(-31.3, -77.7), direction: direction_at(F64(degrees) + 0.5) })
    (upright, level) = (line(at(0.1, 0.7), at(0.1, 1.7)), line(at(0.7, 0.1), at(1.7, 0.1)))
    expect (crossings(upright, slant, 1e-6) + crossings(slant, upright, 1e-6)).map(point => point.x)
      == [0.1, 0.1]
    expect (crossings(level, slant, 1e-6) + crossings(slant, level, 1e-6)).map(point => point.y)
      == [0.1, 0.1]
  }
}

test "lines cross at a very shallow angle" {
  expect crossings(line(at(0, 0), at(1, 0)), line(at(0, 1), at(1e8, 0)), 1e-6) is [point]
    and point.is_at(at(1e8, 0))
}

test "a line's direction is as sure as the points that gave it are far apart" {
  (length, slope, count) = each(
    (1.0, 1.9e-6, 0),
    (1.0, 2.1e-6, 1),
    (100.0, 1.9e-8, 0),
    (100.0, 2.1e-8, 1),
    (2e-6, 0.0011, 1),
  )

  play = play_over(at(0, 0), length, 1e-6)
  guide: Curve = :straight(Straight { origin: at(0, 0), direction: at(1, 0), play })
  other = line(at(0, 1), at(1, 1.0 + slope))
  expect crossings(guide, other, 1e-6).size == count and crossings(other, guide, 1e-6).size == count
}

test "a segment that stops short by less than the tolerance still crosses, at either end" {
  wall = segment(at(0, 0), at(10, 0))
  (gap, count) = each((9e-7, 1), (1.1e-6, 0))
  expect crossings(wall, segment(at(5, gap), at(5, 2)), 1e-6).size == count
  expect crossings(wall, segment(at(5, 2), at(5, gap)), 1e-6).size == count
}
