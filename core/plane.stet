// Points, directions and angles. Angles are in degrees, turning from the x axis toward the y axis.

// A place in the drawing, or the step from one place to another.
pub data Point { x: F64, y: F64 }

pub Point is vector

// Typed values are met to within this. It's fixed, and no setting loosens it.
pub const precision = 1e-6

// The drawing's setting: how far apart two places can be, and still count as the same place.
pub type Tolerance = F64 where it >= least_tolerance and it.is_finite()

// This is also the default.
pub const least_tolerance = precision

pub fn Point.is_finite(self) -> Bool { @x.is_finite() and @y.is_finite() }

pub fn Point.distance_to(self, other: Point) -> F64 { (other.x - @x).hypot(other.y - @y) }

// Far from the origin, floats are coarser than either the precision or the tolerance.
fn allowance_at(point: Point) -> F64 { 1e-14 * max(point.x.abs(), point.y.abs()) }

pub fn precision_at(point: Point) -> F64 { precision + allowance_at(point) }

// The package's users can call the next three methods too, and may leave out the tolerance to get
// the default one. Code in the package always passes the drawing's tolerance or `precision`.

// Returns the tolerance near this place.
pub fn Point.tolerance(self, setting: Tolerance = least_tolerance) -> F64 {
  setting + allowance_at(self)
}

pub fn Point.is_at(self, other: Point, tolerance: Tolerance = least_tolerance) -> Bool {
  @distance_to(other) <= @tolerance(tolerance)
}

// Returns the step of length 1 toward `other`, or none if that's the same place.
pub fn Point.direction_to(self, other: Point, tolerance: Tolerance = least_tolerance) -> Point? {
  if @is_at(other, tolerance) { none } else { (other - self) / @distance_to(other) }
}

// Returns the angle at which `other` lies, which is at least 0 and less than 360.
pub fn Point.angle_to(self, other: Point) -> F64 {
  (other.y - @y).atan2(other.x - @x).to_degrees().floor_mod(360.0)
}

pub fn dot(a: Point, b: Point) -> F64 { a.x * b.x + a.y * b.y }

pub fn cross(a: Point, b: Point) -> F64 { a.x * b.y - a.y * b.x }

pub fn quarter_turn(step: Point) -> Point { Point { x: -step.y, y: step.x } }

// Returns the step of length 1 at an angle. Whole quarter turns are taken out before the sine and
// cosine, so that a line at 90 degrees is exactly vertical.
pub fn direction_at(degrees: F64) -> Point {
  turn = degrees.floor_mod(360.0)
  radians = turn.floor_mod(90.0).to_radians()
  step = Point { x: radians.cos(), y: radians.sin() }
  if turn < 90.0 { return step }
  if turn < 180.0 { return quarter_turn(step) }
  if turn < 270.0 { -step } else { -quarter_turn(step) }
}
