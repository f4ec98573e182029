// Offsets from the base along the x and y axes.

import ./curves { Straight }
import ./plane { Point, Tolerance, precision }

pub type Axis = x | y

pub data Offset { axis: Axis, amount: F64 }

// Returns a point's coordinate on this axis.
pub fn Axis.along(self, point: Point) -> F64 {
  if self is :x { point.x } else { point.y }
}

// Returns a point's coordinate on the other axis.
pub fn Axis.across(self, point: Point) -> F64 {
  if self is :x { point.y } else { point.x }
}

fn Axis.point(self, along: F64, across: F64) -> Point {
  if self is :x { Point { x: along, y: across } } else { Point { x: across, y: along } }
}

// Returns the line of all the points that have this offset from the base.
pub fn Offset.line(self, base: Point) -> Straight {
  Straight { origin: @nearest_to(base, base), direction: @axis.point(0.0, 1.0) }
}

// Returns the point of that line that's nearest to `target`.
pub fn Offset.nearest_to(self, base: Point, target: Point) -> Point {
  @axis.point(@axis.along(base) + @amount, @axis.across(target))
}

// Returns the point with this offset on the line through the base in a direction, which has to
// cross the offset's own line.
pub fn Offset.toward(self, base: Point, direction: Point) -> Point {
  base + @axis.point(@amount, @amount / @axis.along(direction) * @axis.across(direction))
}

// Says whether this is larger than a length by more than the precision.
pub fn Offset.exceeds(self, length: F64) -> Bool {
  @amount.abs() - length > precision + rounding_of(length)
}

// Says whether this is as large as a length, and so leaves none of it for the other axis.
pub fn Offset.uses_up(self, length: F64) -> Bool { length - @amount.abs() <= rounding_of(length) }

// How far apart two ways of typing one number, such as "1.14" and "1 14/100", can be read.
fn rounding_of(number: F64) -> F64 { 2.0 * F64.epsilon() * number }

// Of the two points at a length from the base that have this offset, returns the one on the
// pointer's side. If the pointer is on the axis that mirrors them, that's the positive side.
pub fn Offset.at_length(
  self,
  base: Point,
  length: F64,
  pointer: Point,
  tolerance: Tolerance,
) -> Point {
  rest = ((length - @amount) * (length + @amount)).sqrt()
  is_negative = @axis.across(pointer - base) < -base.tolerance(tolerance)
  base + @axis.point(@amount, if is_negative { -rest } else { rest })
}

// There's no allowance for large coordinates here, so an offset that they'd round is reported.
pub fn Offset.is_met(self, base: Point, point: Point) -> Bool {
  @axis.along(point - base).is_near(@amount, precision)
}
