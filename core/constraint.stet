// What the typed values demand of the point, and why sometimes no point will do.

import ./curves { Arc, Curve, Straight, crossings, stay_together }
import ./offsets { Offset }
import ./plane { Point, Tolerance, cross, direction_at, dot, precision, precision_at }
import ./typing { FieldName, Typing, read_number }

// Why there's no point to place.
pub type Problem =
  | not_a_number(FieldName)
  | negative_length
  | zero_length_with_angle
  | nothing_to_measure_from
  | out_of_range
  | no_pointer
  | too_many_values
  | angle_misses_offset
  | offset_exceeds_length

Problem is Shown {
  fn text(self) -> Text {
    match self {
      :not_a_number(field) => "the {field.name} isn't a number"
      :negative_length => "a length can't be negative"
      :zero_length_with_angle => "a length of zero has no angle"
      :nothing_to_measure_from => "there's no start point or reference to measure from"
      :out_of_range => "the length or offset is too small or too large for the coordinates to hold"
      :no_pointer => "the pointer hasn't been placed yet"
      :too_many_values => "too many values are typed, since two fix a point"
      :angle_misses_offset => "no point along that angle has that offset"
      :offset_exceeds_length => "an offset can't be larger than the length"
    }
  }
}

// Each case begins with the base, which the values are measured from.
pub type Constraint =
  | free
  | length(Base, F64)
  // An offset here is one that the angle's whole ray has, so it decides nothing.
  | angle(Base, F64, Offset?)
  | offset(Base, Offset)
  // These leave two mirrored points, unless the offset is as large as the length.
  | length_and_offset(Base, F64, Offset)
  | fixed(Base, Pair)

// Two values that always leave just one point.
pub type Pair = length_and_angle(F64, F64) | angle_and_offset(F64, Offset) | x_and_y(Offset, Offset)

fn Pair.point_from(self, base: Point) -> Point {
  match self {
    :length_and_angle(length, degrees) => base + direction_at(degrees) * length
    :angle_and_offset(degrees, offset) => offset.toward(base, direction_at(degrees))
    :x_and_y(x, y) => base + Point { x: x.amount, y: y.amount }
  }
}

// What's within the margin of the base is too near to see apart from it, and may only be off it by
// rounding, so it mustn't supply the rest of a length or an angle.
pub data Base { at: Point, margin: F64 }

fn Base.new(at: Point, reach: F64, tolerance: Tolerance) -> Base {
  Base { at, margin: max(reach / 100.0, at.tolerance(tolerance)) }
}

fn Base.is_clear_of(self, point: Point) -> Bool { @at.distance_to(point) > @margin }

pub fn read_constraint(
  typing: Typing,
  measured_from: Point?,
  reach: F64,
  tolerance: Tolerance,
) -> Constraint fails Problem {
  length = read_field(typing, :length)
  angle = read_field(typing, :angle)
  x = read_field(typing, :x).map(amount => Offset { axis: :x, amount })
  y = read_field(typing, :y).map(amount => Offset { axis: :y, amount })
  if length is some(distance) {
    if distance < 0.0 { fail :negative_length }
    if distance == 0.0 and angle is not none { fail :zero_length_with_angle }
  }

  if typing.is_blank() { return :free }
  origin = measured_from else fail :nothing_to_measure_from
  base = Base.new(origin, reach, tolerance)
  match (length, angle, x, y) {
    (some(distance), none, none, none) => :length(base, distance)
    (none, some(degrees), none, none) => :angle(base, degrees, none)
    (none, none, some(offset), none) | (none, none, none, some(offset)) => :offset(base, offset)
    (some(distance), some(degrees), none, none) =>
      :fixed(base, :length_and_angle(distance, degrees))
    (some(distance), none, some(offset), none) | (some(distance), none, none, some(offset)) => {
      if offset.exceeds(distance) { fail :offset_exceeds_length }
      :length_and_offset(base, distance, offset)
    }
    (none, some(degrees), some(offset), none) | (none, some(degrees), none, some(offset)) =>
      angle_with_offset(base, degrees, offset)
    (none, none, some(across), some(up)) => :fixed(base, :x_and_y(across, up))
    else => fail :too_many_values
  }
}

fn angle_with_offset(base: Base, degrees: F64, offset: Offset) -> Constraint fails Problem {
  rate = offset.axis.along(direction_at(degrees))
  if rate == 0.0 and offset.amount == 0.0 { return :angle(base, degrees, offset) }
  is_ahead = (rate > 0.0 and offset.amount > 0.0) or (rate < 0.0 and offset.amount < 0.0)
  if not is_ahead { fail :angle_misses_offset }
  :fixed(base, :angle_and_offset(degrees, offset))
}

fn read_field(typing: Typing, field: FieldName) -> F64? fails Problem {
  text = try typing.text_of(field)
  read_number(text) else fail :not_a_number(field)
}

pub fn Constraint.base(self) -> Point? {
  match self {
    :free => none
    :length(base, _)
      | :angle(base, ..)
      | :offset(base, _)
      | :length_and_offset(base, ..)
      | :fixed(base, _) => base.at
  }
}

// Returns the point, if the typed values leave just one.
pub fn Constraint.only_point(self) -> Point? {
  match self {
    :fixed(base, pair) => pair.point_from(base.at)
    :length(base, length) | :length_and_offset(base, length, _) if length == 0.0 => base.at
    :length_and_offset(base, length, offset) if offset.uses_up(length) =>
      offset.nearest_to(base.at, base.at)
    else => none
  }
}

// Says whether only a length is typed, and the pointer is on its base.
pub fn Constraint.lacks_direction(self, pointer: Point, tolerance: Tolerance) -> Bool {
  self is :length(base, _) and base.at.is_at(pointer, tolerance)
}

// Says whether an endpoint, a center or a guide may supply what wasn't typed. On the base, the
// pointer is on all of the base's guides and favors neither end of any, so snapping would leave a
// length's direction to their order and to rounding.
pub fn Constraint.can_snap(self, pointer: Point, tolerance: Tolerance) -> Bool {
  self is not :length_and_offset(..) and not @lacks_direction(pointer, tolerance)
}

// Returns the point nearest to `target` that has the typed values. For a length or an angle, it's
// none if the target is within the margin of the base, or isn't more than that ahead for an angle.
pub fn Constraint.aim_at(self, target: Point) -> Point? {
  if self is :length(base, _) | :angle(base, ..) and not base.is_clear_of(target) { return none }
  @nearest_to(target)
}

fn Constraint.nearest_to(self, target: Point) -> Point? {
  point = match self {
    :free => target
    // A length can be shorter than the tolerance, and so a target that near still has a direction.
    :length(base, length) => base.at + (try base.at.direction_to(target, precision)) * length
    :angle(base, degrees, _) =>
      base.at + direction_at(degrees) * dot(target - base.at, direction_at(degrees))
    :offset(base, offset) => offset.nearest_to(base.at, target)
    :length_and_offset(..) | :fixed(..) => return none  // Two values don't snap.
  }

  if @allows(point) { point } else { none }
}

// Says whether the point can be aimed at a crossing of two curves. It can't if that's just where
// they meet at the base, since only rounding says which side of the base it's on.
pub fn Constraint.can_aim_at_crossing(self, first: Curve, second: Curve, crossing: Point) -> Bool {
  @aim_at(crossing) is not none and match self {
    :length(base, _) | :angle(base, ..) =>
      not stay_together(first, second, base.at, crossing, base.margin)
    :free | :offset(..) | :length_and_offset(..) | :fixed(..) => true
  }
}

// Returns the point of a curve that has the typed values and is nearest to the pointer, if any
// does.
pub fn Constraint.meet(
  self,
  curve: Curve,
  pointer: Point,
  reach: F64,
  tolerance: Tolerance,
) -> Point? {
  claim if result is some(point) { @allows(point) }

  points: List<Point> = match self {
    :free => [curve.nearest_to(pointer)]
    // A shape may only be long enough on the far side of the base, which isn't where the drafter
    // is pointing.
    :length(base, length) => @meetings(
      curve,
      :round(Arc { center: base.at, radius: length }),
      tolerance,
    ).filter(point => dot(point - base.at, pointer - base.at) >= 0.0)
    :angle(base, degrees, _) => {
      typed = Straight { origin: base.at, direction: direction_at(degrees) }
      @line_meetings(curve, typed, pointer, reach, tolerance)
        .filter(point => not stay_together(curve, :straight(typed), base.at, point, base.margin))
    }
    // Every guide through the base meets a zero offset there, wherever the drafter is pointing.
    :offset(base, offset) if offset.amount == 0.0 => {
      meetings = @line_meetings(curve, offset.line(base.at), pointer, reach, tolerance)
      meetings.filter(point => base.is_clear_of(point) or pointer.distance_to(point) <= reach)
    }
    :offset(base, offset) => @line_meetings(curve, offset.line(base.at), pointer, reach, tolerance)
    :length_and_offset(..) | :fixed(..) => []
  }

  points.filter(point => @allows(point)).min_by(point => pointer.distance_to(point))
}

// Returns where a curve meets `typed`, the curve of all the points that have the typed value. If it
// only comes within the tolerance, by passing or by ending there, the point is still on `typed`.
fn Constraint.meetings(self, curve: Curve, typed: Curve, tolerance: Tolerance) -> List<Point> {
  crossings(curve.whole(), typed, tolerance).filter_map(place => {
    if curve.spans(place, tolerance) and @allows(place) { return place }
    point = try @nearest_to(curve.nearest_to(place))
    if point.is_at(curve.nearest_to(point), tolerance) { point } else { none }
  })
}

// Returns the meetings with a typed angle's or offset's line. A straight guide within a degree of
// that only counts within reach. It was probably meant to be parallel, and then the two meet miles
// away, at a place that only rounding chose.
fn Constraint.line_meetings(
  self,
  curve: Curve,
  typed: Straight,
  pointer: Point,
  reach: F64,
  tolerance: Tolerance,
) -> List<Point> {
  var points = @meetings(curve, :straight(typed), tolerance)
  if is_within_a_degree(curve, typed.direction) {
    points.retain(point => pointer.distance_to(point) <= reach)
  }

  points
}

const sine_of_a_degree = direction_at(1.0).y

fn is_within_a_degree(curve: Curve, direction: Point) -> Bool {
  curve is :straight(line) and cross(line.direction, direction).abs() < sine_of_a_degree
}

// Like `aim_at`, but any pointer will do, since pointing badly mustn't overrule a typed value. With
// no direction, a length goes along the x axis. An angle's point is at least one reach out.
pub fn Constraint.follow(self, pointer: Point, reach: F64, tolerance: Tolerance) -> Point {
  match self {
    :free => pointer
    :length(base, length) =>
      base.at + (base.at.direction_to(pointer, tolerance) else Point { x: 1.0, y: 0.0 }) * length
    :angle(base, degrees, _) => {
      direction = direction_at(degrees)
      shortest = max(reach, 2.0 * base.margin)
      base.at + direction * max(dot(pointer - base.at, direction), shortest)
    }
    :offset(base, offset) => offset.nearest_to(base.at, pointer)
    :length_and_offset(base, length, offset) =>
      @only_point() else offset.at_length(base.at, length, pointer, tolerance)
    :fixed(base, pair) => pair.point_from(base.at)
  }
}

// Says whether a point has the typed values to the precision, whatever the tolerance, and for
// an angle alone, is beyond the margin. Every point has to pass this before it's proposed.
pub fn Constraint.allows(self, point: Point) -> Bool {
  point.is_finite() and match self {
    :free => true
    :length(base, length) => is_at_length(base.at, length, point)
    :angle(base, degrees, implied) => is_at_angle(base.at, degrees, point)
      and base.is_clear_of(point)
      and (implied.map(offset => offset.is_met(base.at, point)) else true)
    :offset(base, offset) => offset.is_met(base.at, point)
    :length_and_offset(base, length, offset) =>
      is_at_length(base.at, length, point) and offset.is_met(base.at, point)
    :fixed(base, :length_and_angle(length, degrees)) =>
      is_at_length(base.at, length, point) and is_at_angle(base.at, degrees, point)
    :fixed(base, :angle_and_offset(degrees, offset)) =>
      is_at_angle(base.at, degrees, point) and offset.is_met(base.at, point)
    :fixed(base, :x_and_y(x, y)) => x.is_met(base.at, point) and y.is_met(base.at, point)
  }
}

// The point is allowed, and is the only point if there's one.
pub spec fn Constraint.can_give(self, point: Point) -> Bool {
  @allows(point) and identical(point, @only_point() else point)
}

// A length within the precision can't be told from zero, so no point has it, not even the base.
pub fn is_at_length(base: Point, length: F64, point: Point) -> Bool {
  base.distance_to(point).is_near(length, max(precision_at(base), precision_at(point)))
    and (length == 0.0 or (length > precision_at(base) and not base.is_at(point, precision)))
}

fn is_at_angle(base: Point, degrees: F64, point: Point) -> Bool {
  direction = direction_at(degrees)
  dot(direction, point - base) > precision_at(base)
    and cross(direction, point - base).abs() <= max(precision_at(base), precision_at(point))
}
