import ./drawing { Shape }
import ./helpers { arc_around, at, line_from }

fn guides_at(pointer: Point, shapes: [Shape], origins: [Point]) -> List<Guide> {
  tracks_near(Drawing.new(shapes), origins, pointer, 1e-9, 1e-6).map(found => found.guide)
}

test "a line's end extends it, and has a perpendicular and the axes" {
  (shapes, end) = ([line_from(at(0, 0), at(3, 4))], at(3, 4))
  expect guides_at(at(6, 8), shapes, [end]) == [:extension(end, 0)]
  expect guides_at(at(-1, 7), shapes, [end]) == [:perpendicular(end, 0)]
  expect guides_at(at(-9, 4), shapes, [end]) == [:horizontal(end)]
  expect guides_at(at(3, -9), shapes, [end]) == [:vertical(end)]
  expect guides_at(at(1.5, 2), shapes, [end]) == [:on_shape(0), :extension(end, 0)]
}

test "a line lends its direction to other origins only if one of its ends is an origin" {
  (shapes, start) = ([line_from(at(0, 0), at(3, 4))], at(20, 0))
  expect guides_at(at(23, 4), shapes, [start]).is_empty()
  expect guides_at(at(23, 4), shapes, [start, at(0, 0)]) == [:parallel(start, 0)]
  expect guides_at(at(16, 3), shapes, [start, at(0, 0)]) == [:perpendicular(start, 0)]
}

test "every shape that meets at an origin counts, in spite of rounding" {
  corner = at(3, 4)
  shapes = [line_from(at(-1, 0), corner), arc_around(at(0, 0), 5, 0, at(0, 0).angle_to(corner))]
  expect guides_at(at(5, 6), shapes, [corner]) == [:extension(corner, 0)]
  expect guides_at(at(-1, 7), shapes, [corner]) == [:tangent(corner, 1)]
  expect guides_at(at(6, 8), shapes, [corner]) == [:perpendicular(corner, 1)]
}

test "tangents from outside touch the part of the arc that's drawn" {
  origins = [at(25, 0), at(0, 0)]
  (circle, upper_half) = (arc_around(at(0, 0), 15), arc_around(at(0, 0), 15, 0, 180))
  expect guides_at(at(17, each(6.0, -6.0)), [circle], origins) == [:tangent(at(25, 0), 0)]
  expect guides_at(at(17, 6), [upper_half], origins) == [:tangent(at(25, 0), 0)]
  expect guides_at(at(17, -6), [upper_half], origins).is_empty()
}

test "a point inside a circle has a perpendicular to it, but no tangent" {
  inside = at(3, 4)
  expect guides_at(inside, [arc_around(at(0, 0), 15)], [inside, at(0, 0)])
    == [:perpendicular(inside, 0), :horizontal(inside), :vertical(inside)]
}
