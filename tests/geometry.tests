// Plain geometry for the tests. It shares no code with the package, and works in angles where the
// package works in vectors.

import pointentry { Arc, Point, Shape }
import ../core/helpers { Spot, arc_around, at, line_from }

pub const tolerance = 1e-6

pub type Radius = Int where 0 <= it <= 6
pub type Degrees = Int where 0 <= it < 360
pub type Twelfths = Int where -12 <= it <= 12
pub type Drawn = line(Spot, Spot) | arc(Spot, Radius, Twelfths, Twelfths)

pub fn Drawn.shape(self) -> Shape {
  match self {
    :line(from, to) => line_from(from.point(), to.point())
    :arc(center, radius, start, sweep) =>
      arc_around(center.point(), F64(radius), F64(start * 30), F64(sweep * 30))
  }
}

pub fn size(step: Point) -> F64 { (step.x * step.x + step.y * step.y).sqrt() }

pub fn unit(degrees: F64) -> Point { at(degrees.to_radians().cos(), degrees.to_radians().sin()) }

pub fn heading(step: Point) -> F64 { step.y.atan2(step.x).to_degrees() }

// Returns how far a step goes in the direction of an angle.
pub fn along(step: Point, degrees: F64) -> F64 {
  size(step) * (heading(step) - degrees).to_radians().cos()
}

pub fn ends_of(arc: Arc) -> List<Point> {
  if arc.sweep.abs() >= 360.0 { return [] }
  [arc.center + unit(arc.start) * arc.radius, arc.center + unit(arc.start + arc.sweep) * arc.radius]
}

// A line goes through a point at an angle. If it has a length, it's a segment that begins there.
pub type Course = line(Point, F64, F64?) | arc(Arc)

pub fn Course.nearest_to(self, point: Point) -> Point {
  match self {
    :line(from, degrees, length) => {
      foot = along(point - from, degrees)
      from + unit(degrees) * if length is some(end) { foot.clamp(0.0, end) } else { foot }
    }
    :arc(arc) => {
      toward = heading(point - arc.center)
      middle = arc.start + arc.sweep / 2.0
      turn = (toward - middle + 180.0).floor_mod(360.0) - 180.0
      half = arc.sweep.abs() / 2.0
      arc.center + unit(middle + turn.clamp(-half, half)) * arc.radius
    }
  }
}

pub fn Course.distance_to(self, point: Point) -> F64 { size(@nearest_to(point) - point) }

pub fn meetings(first: Course, second: Course) -> List<Point> {
  points: List<Point> = match (first, second) {
    (:line(a, p, _), :line(b, q, _)) => {
      sine = (p - q).to_radians().sin()
      if sine.abs() < 1e-9 { [] } else { [a + unit(p) * (along(b - a, q + 90.0) / sine)] }
    }
    (:line(from, degrees, _), :arc(arc)) | (:arc(arc), :line(from, degrees, _)) =>
      either_side(arc, degrees + 90.0, along(from - arc.center, degrees + 90.0))
    (:arc(a), :arc(b)) => {
      gap = size(b.center - a.center)
      if gap == 0.0 { return [] }
      chord = (gap * gap + a.radius * a.radius - b.radius * b.radius) / (2.0 * gap)
      either_side(a, heading(b.center - a.center), chord)
    }
  }

  points.filter(point => max(first.distance_to(point), second.distance_to(point)) <= tolerance)
}

// Returns the points of a circle that are `offset` from its center in the direction of an angle.
fn either_side(circle: Arc, degrees: F64, offset: F64) -> List<Point> {
  if offset.abs().is_near(circle.radius, tolerance) {
    return [circle.center + unit(degrees) * offset]
  }

  if offset.abs() > circle.radius { return [] }
  spread = (offset / circle.radius).acos().to_degrees()
  [
    circle.center + unit(degrees + spread) * circle.radius,
    circle.center + unit(degrees - spread) * circle.radius,
  ]
}
