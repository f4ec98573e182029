// Rounds a length that the pointer supplied to a multiple of the step.

import ./choice { Choice, Source, Surroundings, has_guide_in_reach }
import ./constraint { Constraint, is_at_length }
import ./curves { Arc, Curve, are_parallel, crossings }
import ./guides { Guide, Track }
import ./plane { Point, Tolerance, direction_at, dot, precision }

// What a pointed length is rounded to a multiple of, in the drawing's units.
pub type Step = F64 where it >= 0.001 and it.is_finite()

// Returns the choice with its distance from the base rounded. It's none if the step doesn't apply
// to such a choice, its guide has no multiple, or the coordinates can't hold the multiple.
pub fn round_to_step(
  constraint: Constraint,
  choice: Choice,
  base: Point,
  step: Step,
  near: Surroundings,
) -> Choice? {
  claim if result is some(rounded) {
    constraint.allows(rounded.point)
      and identical(rounded.rounded_to, some(step))
      and is_at_multiple(base, step, rounded.point)
      and match (choice.source, rounded.source) {
        (some(:pointer), some(:pointer)) => constraint is :free | :angle(..)
        (some(:guide(_)), some(:guide(_))) => constraint is :free
        else => false
      }
  }

  claim if has_guide_in_reach(choice, near)
      and result is some(rounded)
      and rounded.source is some(:guide(track)) {
    is_on_guide(rounded.point, track.guide, base, near)
      and (identical(rounded.source, choice.source)
        or is_on_guide(choice.point, track.guide, base, near))
  }

  outward = Ray.new(base, through: choice.point)
  step_count = ((base.distance_to(choice.point) + precision) / step).round()
  (point, source) = match (constraint, try choice.source) {
    (:free, :pointer) => (try outward.point_at(step_count * step), Source.pointer)
    (:free, :guide(pointed)) => {
      (on_guide, track) = try round_along(pointed, choice.point, outward, step_count, step, near)
      (on_guide, Source.guide(track))
    }
    // On the base, the point wouldn't have the angle.
    (:angle(_, degrees, _), :pointer) =>
      (base + direction_at(degrees) * (max(step_count, 1.0) * step), Source.pointer)
    else => return none
  }

  if not constraint.allows(point) or not is_at_multiple(base, step, point) { return none }
  Choice { point, source, rounded_to: step }
}

// Returns the rounded point, and the guide that it's on. That may be another one along the same
// line as the guide that's pointed at. `step_count` steps make the nearest multiple.
fn round_along(
  pointed: Track,
  unrounded: Point,
  outward: Ray,
  step_count: F64,
  step: Step,
  near: Surroundings,
) -> (Point, Track)? {
  slack = outward.base.tolerance(near.tolerance)
  if pointed.curve is :round(_) or not pointed.curve.whole().passes(outward.base, slack) {
    return none
  }

  for track in near.tracks {
    if are_parallel(track.curve, pointed.curve)
        and track.curve.passes(unrounded, slack)
        and outward.point_on(track.curve, step_count * step, near.tolerance) is some(point) {
      return (point, track)
    }
  }

  // That's past one end of the drawn line, so only the next one the other way can be nearest on it.
  other_count = if step_count * step > outward.base.distance_to(unrounded) {
    step_count - 1.0
  } else {
    step_count + 1.0
  }

  if other_count == 0.0 { return none }
  (try outward.point_on(pointed.curve, other_count * step, near.tolerance), pointed)
}

// The way from the base to the point. It has no direction if that's on the base, and then only a
// length of zero gives a point.
data Ray { base: Point, direction: Point? }

// Unlike `direction_to`, this gives a direction however near to the base the point is.
fn Ray.new(base: Point, through: Point) -> Ray {
  distance = base.distance_to(through)
  Ray { base, direction: if distance == 0.0 { none } else { (through - base) / distance } }
}

fn Ray.point_at(self, length: F64) -> Point? {
  if length == 0.0 { @base } else { @base + (try @direction) * length }
}

// Returns the point that's a length out, if it's on a straight guide. From a base that's slightly
// off the guide, the ray drifts away from it, and then the guide's own point is taken.
fn Ray.point_on(self, curve: Curve, length: F64, tolerance: Tolerance) -> Point? {
  slack = @base.tolerance(tolerance)
  on_ray = try @point_at(length)
  if curve.passes(on_ray, slack) { return on_ray }
  if length == 0.0 { return none }
  direction = try @direction
  crossings(curve, :round(Arc { center: @base, radius: length }), tolerance)
    .first_where(point => dot(point - @base, direction) > 0.0 and curve.passes(point, slack))
}

fn is_at_multiple(base: Point, step: Step, point: Point) -> Bool {
  is_at_length(base, (base.distance_to(point) / step).round() * step, point)
}

// The guide is within reach of the pointer, and passes within the tolerance of the point.
pub spec fn is_on_guide(point: Point, guide: Guide, base: Point, near: Surroundings) -> Bool {
  any track in near.tracks {
    identical(track.guide, guide) and track.curve.passes(point, base.tolerance(near.tolerance))
  }
}
