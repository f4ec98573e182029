// The caller's lines and arcs, and what lies near a point among them.

import ./curves { Arc, Curve, Straight, play_over }
import ./plane { Point, Tolerance, precision_at }

pub data Line { from: Point, to: Point }

pub type Shape = line(Line) | arc(Arc)

pub type KeyKind = endpoint | center

// A place that can be snapped to and adopted as a reference. `shape` is a position in the drawing.
pub data KeyPoint { at: Point, kind: KeyKind, shape: Size }

// The shape at this position has a number that isn't finite, or a negative radius.
pub data BadShape { shape: Size }

BadShape is Shown {
  fn text(self) -> Text {
    "shape {@shape} has a number that isn't finite, or a negative radius"
  }
}

type Bounds { low: Point, high: Point }

// The bounds have a list of their own, since every pointer movement scans them all.
pub type Drawing { shapes: List<Shape> = [], bounds: List<Bounds> = [] }
  where shapes.size == bounds.size
  claim every i, shape in @shapes { identical(@bounds[i], shape.bounds()) }

pub fn Drawing.new(shapes: [Shape]) -> Drawing fails BadShape {
  if shapes.find_where(shape => not shape.is_valid()) is some(shape) { fail BadShape { shape } }
  Drawing { shapes: copy shapes, bounds: shapes.map(shape => shape.bounds()) }
}

// Adds a shape, and returns its position.
pub fn Drawing.add(edit self, shape: Shape) -> Size fails BadShape {
  position = @shapes.size
  if not shape.is_valid() { fail BadShape { shape: position } }
  @shapes.push(shape)
  @bounds.push(shape.bounds())
  position
}

// Returns the positions of the shapes that may have a point or a center within reach, in order.
pub fn Drawing.shapes_around(self, point: Point, reach: F64) -> List<Size> {
  claim every position in result { position < @shapes.size }
  claim every position, shape in @shapes {
    result.has(position) == shape.bounds().is_within(reach + precision_at(point), point)
  }

  // The precision allows for rounding in the bounds. The tolerance never adds to the reach.
  margin = reach + precision_at(point)
  (left, right, bottom, top) =
    (point.x - margin, point.x + margin, point.y - margin, point.y + margin)
  var found = List<Size>()
  for position, box in @bounds {
    if box.low.x <= right and left <= box.high.x and box.low.y <= top and bottom <= box.high.y {
      found.push(position)
    }
  }

  found
}

spec fn Bounds.is_within(self, margin: F64, point: Point) -> Bool {
  @low.x <= point.x + margin
    and point.x - margin <= @high.x
    and @low.y <= point.y + margin
    and point.y - margin <= @high.y
}

// The key point is an end of the line or the arc that it names, or that arc's center.
pub spec fn Drawing.has_key_point(self, key: KeyPoint) -> Bool {
  key.shape < @shapes.size and match (@shapes[key.shape], key.kind) {
    (:line(line), :endpoint) => identical(key.at, line.from) or identical(key.at, line.to)
    (:line(_), :center) => false
    (:arc(arc), :endpoint) =>
      not arc.is_circle() and (identical(key.at, arc.from()) or identical(key.at, arc.to()))
    (:arc(arc), :center) => identical(key.at, arc.center)
  }
}

// Returns the endpoints and centers that are within reach of a point.
pub fn Drawing.key_points_near(self, point: Point, reach: F64) -> List<KeyPoint> {
  claim every key in result { @has_key_point(key) and point.distance_to(key.at) <= reach }

  @shapes_around(point, reach)
    .flat_map(position => @key_points_of(position))
    .filter(key => point.distance_to(key.at) <= reach)
}

pub fn Drawing.key_points_of(self, shape: Size) -> List<KeyPoint> {
  match @shapes[shape] {
    :line(line) => ends(line.from, line.to, shape)
    :arc(arc) => {
      center = KeyPoint { at: arc.center, kind: :center, shape }
      if arc.is_circle() { [center] } else { ends(arc.from(), arc.to(), shape) + [center] }
    }
  }
}

fn ends(from: Point, to: Point, shape: Size) -> List<KeyPoint> {
  [KeyPoint { at: from, kind: :endpoint, shape }, KeyPoint { at: to, kind: :endpoint, shape }]
}

// Returns none for a shape that's just a dot, as imported drawings often have. It has no direction.
pub fn Drawing.curve_of(self, shape: Size, tolerance: Tolerance) -> Curve? {
  match @shapes[shape] {
    :line(Line { from, to }) => {
      direction = try from.direction_to(to, tolerance)
      length = from.distance_to(to)
      play = play_over(from, length, tolerance)
      :straight(Straight { origin: from, direction, low: 0.0, high: length, play })
    }
    :arc(arc) => if arc.radius <= arc.center.tolerance(tolerance) { none } else { :round(arc) }
  }
}

fn Shape.is_valid(self) -> Bool {
  match self {
    :line(line) => line.from.is_finite() and line.to.is_finite()
    :arc(Arc { center, radius, start, sweep }) =>
      center.is_finite() and [radius, start, sweep].all(n => n.is_finite()) and radius >= 0.0
  }
}

// An arc gets its whole circle's bounds, which take in its center too.
fn Shape.bounds(self) -> Bounds {
  match self {
    :line(Line { from, to }) => Bounds {
      low: Point { x: min(from.x, to.x), y: min(from.y, to.y) },
      high: Point { x: max(from.x, to.x), y: max(from.y, to.y) },
    }
    :arc(arc) => {
      corner = Point { x: arc.radius, y: arc.radius }
      Bounds { low: arc.center - corner, high: arc.center + corner }
    }
  }
}
