// Straight and round curves: the nearest point on one, and the points where two of them meet.

import ./plane { Point, Tolerance, cross, direction_at, dot, precision, precision_at, quarter_turn }

pub type Curve = straight(Straight) | round(Arc)

// The points `origin + direction * t`, for t from `low` to `high`. The direction's length is 1.
pub data Straight {
  origin: Point,
  direction: Point,
  low: F64 = -F64.infinity(),
  high: F64 = F64.infinity(),
  // How far the direction may be off, in radians.
  play: F64 = least_play,
}

// Part of a circle. It begins at the angle `start` and turns through `sweep`, both in degrees. A
// negative sweep turns the other way, and one of 360 or more makes a whole circle.
pub data Arc { center: Point, radius: F64, start: F64 = 0.0, sweep: F64 = 360.0 }

// The least and the most that a direction is taken to be off by, in radians. The upper limit lets
// the guides of a shape that's hardly longer than the tolerance still cross others.
pub const least_play = 5e-10
const most_play = 1e-3

// Returns how far a line from `origin` to a point that's `length` away would turn, if both of those
// moved by the tolerance.
pub fn play_over(origin: Point, length: F64, tolerance: Tolerance) -> F64 {
  (2.0 * origin.tolerance(tolerance) / length).clamp(least_play, most_play)
}

pub fn Curve.nearest_to(self, point: Point) -> Point {
  match self {
    :straight(line) => line.nearest_to(point)
    :round(arc) => arc.nearest_to(point)
  }
}

// Returns the whole line or circle that the curve is part of.
pub fn Curve.whole(self) -> Curve {
  match self {
    :straight(Straight { origin, direction, play, .. }) =>
      :straight(Straight { origin, direction, play })
    :round(Arc { center, radius, .. }) => :round(Arc { center, radius })
  }
}

// Returns the points where two curves cross or touch. Curves that run along each other have none.
pub fn crossings(first: Curve, second: Curve, tolerance: Tolerance) -> List<Point> {
  var points = match (first, second) {
    (:straight(a), :straight(b)) => lines_meet(a, b)
    (:straight(line), :round(arc)) => line_meets_circle(line, arc, tolerance)
    (:round(arc), :straight(line)) => line_meets_circle(line, arc, tolerance)
    (:round(a), :round(b)) => if a.radius <= b.radius {
      circles_meet(a, b, tolerance)
    } else {
      circles_meet(b, a, tolerance)
    }
  }

  points.retain(point => first.spans(point, tolerance) and second.spans(point, tolerance))
  points
}

// Says whether two curves both pass within a margin of `from`, and haven't parted by the time that
// they cross at `to`. Then those are one meeting. At a shallow angle they can be many margins
// apart.
pub fn stay_together(first: Curve, second: Curve, from: Point, to: Point, margin: F64) -> Bool {
  [from, (from + to) / 2.0].all(
    point => first.passes(point, margin) and second.passes(point, margin)
  )
}

// Far from the origin, floats can be coarser than the margin, and then the precision takes over.
// Any tolerance is in the margin already.
pub fn Curve.passes(self, point: Point, margin: F64) -> Bool {
  point.distance_to(@nearest_to(point)) <= max(margin, precision_at(point))
}

// Says whether a point of the curve's whole line or circle is between the curve's ends.
pub fn Curve.spans(self, point: Point, tolerance: Tolerance) -> Bool {
  match self {
    :straight(line) => {
      slack = point.tolerance(tolerance)
      line.low - slack <= line.position_of(point) <= line.high + slack
    }
    :round(arc) => arc.spans(point, tolerance)
  }
}

fn Straight.position_of(self, point: Point) -> F64 { dot(point - @origin, @direction) }

// Returns the foot of the perpendicular from a point to the whole line.
pub fn Straight.foot_of(self, point: Point) -> Point {
  meeting_point(self, Straight { origin: point, direction: quarter_turn(@direction) })
}

fn Straight.nearest_to(self, point: Point) -> Point {
  position = @position_of(point)
  if position < @low { return @origin + @direction * @low }
  if position > @high { return @origin + @direction * @high }
  @foot_of(point)
}

pub fn Arc.is_circle(self) -> Bool { @sweep.abs() >= 360.0 }

pub fn Arc.point_at(self, degrees: F64) -> Point { @center + direction_at(degrees) * @radius }

pub fn Arc.from(self) -> Point { @point_at(@start) }

pub fn Arc.to(self) -> Point { @point_at(@start + @sweep) }

fn Arc.spans(self, point: Point, tolerance: Tolerance) -> Bool {
  @sweeps_over(point) or point.is_at(@from(), tolerance) or point.is_at(@to(), tolerance)
}

// Says whether the drawn part lies in a point's direction from the center.
fn Arc.sweeps_over(self, point: Point) -> Bool {
  if @is_circle() { return true }
  turned = ((@center.angle_to(point) - @start) * (1.0).copysign(@sweep)).floor_mod(360.0)
  turned <= @sweep.abs()
}

// This allows nothing past the ends, since its callers add the tolerance. Nor does it use that at
// the center, since a point that's only a little off it still has a nearest side.
fn Arc.nearest_to(self, point: Point) -> Point {
  direction = @center.direction_to(point, precision) else return @from()
  on_circle = @center + direction * @radius
  if @sweeps_over(on_circle) { return on_circle }
  if point.distance_to(@from()) <= point.distance_to(@to()) { @from() } else { @to() }
}

// Says whether two curves are lines that are too nearly parallel to cross.
pub fn are_parallel(first: Curve, second: Curve) -> Bool {
  (first, second) is (:straight(a), :straight(b)) and a.is_parallel_to(b)
}

// Lines that differ by less than their play are parallel. Otherwise rounding would make up a
// crossing for two guides that lie along one line.
fn Straight.is_parallel_to(self, other: Straight) -> Bool {
  cross(@direction, other.direction).abs() < @play + other.play
}

fn lines_meet(a: Straight, b: Straight) -> List<Point> {
  if a.is_parallel_to(b) { [] } else { [meeting_point(a, b)] }
}

// Returns the point that two lines share, if they aren't parallel. Each coordinate is taken from
// the line along which it changes less, so a point on a horizontal line has exactly that line's y.
fn meeting_point(a: Straight, b: Straight) -> Point {
  gap = b.origin - a.origin
  sine = cross(a.direction, b.direction)
  on_a = a.origin + a.direction * (cross(gap, b.direction) / sine)
  on_b = b.origin + b.direction * (cross(gap, a.direction) / sine)
  Point {
    x: if a.direction.x.abs() <= b.direction.x.abs() { on_a.x } else { on_b.x },
    y: if a.direction.y.abs() <= b.direction.y.abs() { on_a.y } else { on_b.y },
  }
}

fn line_meets_circle(line: Straight, circle: Arc, tolerance: Tolerance) -> List<Point> {
  foot = line.foot_of(circle.center)
  offset = foot.distance_to(circle.center)
  if touches(circle, offset, foot.tolerance(tolerance)) { return [foot] }
  chord_ends(foot, line.direction, offset, circle.radius)
}

// This works from the smaller circle, since rounding in the larger one's radius could swamp it.
fn circles_meet(small: Arc, large: Arc, tolerance: Tolerance) -> List<Point> {
  direction = small.center.direction_to(large.center, tolerance) else return []
  gap = small.center.distance_to(large.center)
  outside = gap - large.radius
  if touches(small, outside.abs(), small.center.tolerance(tolerance)) {
    return [small.center + direction * small.radius.copysign(outside)]
  }

  offset = ((gap - large.radius) * (gap + large.radius) + small.radius * small.radius) / (2.0 * gap)
  chord_ends(small.center + direction * offset, quarter_turn(direction), offset.abs(), small.radius)
}

// Says whether what passes `offset` from a circle's center just touches it. A typed length's circle
// can be smaller than the tolerance, and what goes through its center still cuts it twice.
fn touches(circle: Arc, offset: F64, slack: F64) -> Bool {
  offset.is_near(circle.radius, slack) and offset > min(circle.radius, slack)
}

// Returns the ends of the chord whose middle is `offset` from a circle's center, if that's inside.
fn chord_ends(middle: Point, direction: Point, offset: F64, radius: F64) -> List<Point> {
  if offset > radius { return [] }
  half = direction * ((radius - offset) * (radius + offset)).sqrt()
  [middle + half, middle - half]
}
