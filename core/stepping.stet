// Rounds a length that the pointer supplied to a multiple of the step.

import ./choice { Choice }
import ./constraint { Constraint, is_at_length }
import ./plane { Point, Tolerance, direction_at, least_tolerance }

// What a pointed length is rounded to a multiple of, in the drawing's units.
pub type Step = F64 where it >= 0.001 and it.is_finite()

// Returns the choice with its distance from the base rounded. It's none if the step doesn't apply
// to such a choice, or the coordinates can't hold the multiple.
pub fn round_to_step(
  constraint: Constraint,
  choice: Choice,
  base: Point,
  step: Step,
  tolerance: Tolerance,
) -> Choice? {
  claim if result is some(rounded) {
    constraint.allows(rounded.point)
      and is_at_multiple(base, step, rounded.point)
      and identical(rounded.inferred, choice.inferred)
      and (constraint, choice.inferred) is (:free, some(:pointer | :guide(_)))
        | (:angle(..), some(:pointer))
  }

  distance = base.distance_to(choice.point)
  outward = (choice.point - base) / distance
  nearest = ((distance + least_tolerance) / step).round()
  (direction, count) = match (constraint, choice.inferred) {
    (:free, some(:pointer)) => (outward, nearest)
    (:free, some(:guide(_))) => {
      curve = try choice.along
      if curve is :round(_) or not curve.passes(base, base.tolerance(tolerance)) { return none }

      // Past the end of a drawn line, the point wouldn't be where its clue says.
      fits = curve.spans(base + outward * (nearest * step), tolerance)
      (outward, if fits { nearest } else { (distance / step).floor() })
    }
    // On the base, the point wouldn't have the angle.
    (:angle(_, degrees, _), some(:pointer)) => (direction_at(degrees), max(nearest, 1.0))
    else => return none
  }

  // A point that's on the base has no direction.
  point = if count == 0.0 { base } else { base + direction * (count * step) }
  if not (constraint.allows(point) and is_at_multiple(base, step, point)) { return none }
  Choice { ..choice, point, target: point }
}

fn is_at_multiple(base: Point, step: Step, point: Point) -> Bool {
  is_at_length(base, (base.distance_to(point) / step).round() * step, point)
}
