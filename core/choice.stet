// Chooses the point. The pointer picks what to snap to, and the typed values have the last word.

import ./constraint { Constraint, Problem }
import ./curves { crossings }
import ./drawing { KeyPoint }
import ./guides { Guide, Track }
import ./offsets { Offset }
import ./plane { Point, Tolerance }

// Something that helped to decide the point. Beside a typed value, the point is aimed at a key
// point or a crossing, and needn't be on it.
pub type Clue =
  | typed_length(F64)
  | typed_angle(F64)
  | typed_x(F64)
  | typed_y(F64)
  // The distance from the base is a multiple of this. It comes just before the last clue.
  | step(F64)
  | key_point(KeyPoint)
  | crossing(Guide, Guide)
  | guide(Guide)
  | pointer

// A short label for a tooltip.
Clue is Shown {
  fn text(self) -> Text {
    match self {
      :typed_length(_) => "typed length"
      :typed_angle(_) => "typed angle"
      :typed_x(_) => "typed x"
      :typed_y(_) => "typed y"
      :step(_) => "step"
      :key_point(key) => key.kind.name
      :crossing(first, second) => "{first} × {second}"
      :guide(guide) => "{guide}"
      :pointer => "pointer"
    }
  }
}

// The pointer, and everything that's within its reach.
pub data Surroundings {
  pointer: Point,
  reach: F64,
  tolerance: Tolerance,
  key_points: List<KeyPoint>,
  tracks: List<Track>,
}

// What supplied the values that weren't typed.
pub type Source =
  | key_point(KeyPoint)
  // Two guides, and the place where they cross.
  | crossing(Guide, Guide, Point)
  // This has the guide's curve too, since its clue doesn't say which of two tangents it is.
  | guide(Track)
  | pointer

pub fn Source.clue(self) -> Clue {
  match self {
    :key_point(key) => :key_point(key)
    :crossing(first, second, _) => :crossing(first, second)
    :guide(track) => :guide(track.guide)
    :pointer => :pointer
  }
}

pub data Choice {
  point: Point,
  // It's none if the typed values were enough.
  source: Source?,
  // The step, if the point's distance from the base was rounded to one.
  rounded_to: F64? = none,
}

// Returns the key point or crossing that the point is aimed at, or else the point itself.
pub fn Choice.target(self) -> Point {
  match @source {
    some(:key_point(key)) => key.at
    some(:crossing(_, _, place)) => place
    some(:guide(_) | :pointer) | none => @point
  }
}

pub fn choose(constraint: Constraint, near: Surroundings?) -> Choice fails Problem {
  claim if succeeds {
    constraint.allows(result.point) and result.rounded_to is none
  }

  claim if succeeds and constraint.only_point() is some(only) { identical(result.point, only) }
  claim if succeeds and result.source is some(source) {
    near is some(around) and is_best_clue(constraint, around, source.clue())
  }

  claim if succeeds and near is some(around) { has_guide_in_reach(result, around) }
  claim if constraint is :free and near is some(around) and around.pointer.is_finite() { succeeds }

  choice = if constraint.only_point() is some(point) {
    Choice { point, source: none }
  } else {
    infer(constraint, near else fail :no_pointer)
  }

  if not constraint.allows(choice.point) { fail :out_of_range }
  choice
}

// If the source is a single guide, that's one of those within reach.
pub spec fn has_guide_in_reach(choice: Choice, near: Surroundings) -> Bool {
  some(:guide(track)) = choice.source else return true
  any found in near.tracks { identical(found, track) }
}

// Nothing that outranks this clue was passed over for it.
pub spec fn is_best_clue(constraint: Constraint, near: Surroundings, clue: Clue) -> Bool {
  match clue {
    :typed_length(_) | :typed_angle(_) | :typed_x(_) | :typed_y(_) | :step(_) => false
    :key_point(key) => is_nearest_key_point(constraint, near, key)
    :crossing(..) => has_no_key_point(constraint, near)
    :guide(guide) => has_no_key_point(constraint, near)
      and has_no_crossing(constraint, near)
      and is_nearest_guide(constraint, near, guide)
    :pointer => constraint.lacks_direction(near.pointer, near.tolerance)
      or (has_no_key_point(constraint, near)
        and has_no_crossing(constraint, near)
        and has_no_guide(constraint, near))
  }
}

// No two of the guides cross within reach of the pointer, at a place that the point can be aimed
// at.
pub spec fn has_no_crossing(constraint: Constraint, near: Surroundings) -> Bool {
  every i in 0..near.tracks.size { crosses_none_until(constraint, near, i, near.tracks.size) }
}

// Guide i has no such crossing with the guides that come after it and before `end`.
spec fn crosses_none_until(constraint: Constraint, near: Surroundings, i: Int, end: Int) -> Bool {
  every j in i + 1..end { stay_apart(constraint, near, near.tracks[i], near.tracks[j]) }
}

spec fn stay_apart(
  constraint: Constraint,
  near: Surroundings,
  first: Track,
  second: Track,
) -> Bool {
  every point in crossings(first.curve, second.curve, near.tolerance) {
    not (near.pointer.distance_to(point) <= near.reach
      and constraint.can_aim_at_crossing(first.curve, second.curve, point))
  }
}

// None of the endpoints and centers can be aimed at.
pub spec fn has_no_key_point(constraint: Constraint, near: Surroundings) -> Bool {
  every key in near.key_points { constraint.aim_at(key.at) is none }
}

// None of the guides can be met.
pub spec fn has_no_guide(constraint: Constraint, near: Surroundings) -> Bool {
  every track in near.tracks {
    constraint.meet(track.curve, near.pointer, near.reach, near.tolerance) is none
  }
}

// This is one of the endpoints and centers, and none that can be aimed at is nearer.
pub spec fn is_nearest_key_point(
  constraint: Constraint,
  near: Surroundings,
  key: KeyPoint,
) -> Bool {
  (any found in near.key_points { identical(found, key) }) and every other in near.key_points {
    constraint.aim_at(other.at) is none or not is_nearer(near.pointer, other.at, key.at)
  }
}

// This is one of the guides, and none that can be met is nearer by more than the tolerance.
spec fn is_nearest_guide(constraint: Constraint, near: Surroundings, guide: Guide) -> Bool {
  any chosen in near.tracks {
    identical(chosen.guide, guide) and every other in near.tracks {
      constraint.meet(other.curve, near.pointer, near.reach, near.tolerance) is none
        or not is_clearly_nearer(other, chosen.distance_to(near.pointer), near)
    }
  }
}

spec fn is_clearly_nearer(track: Track, distance: F64, near: Surroundings) -> Bool {
  track.distance_to(near.pointer) < distance - near.pointer.tolerance(near.tolerance)
}

pub spec fn is_nearer(pointer: Point, one: Point, other: Point) -> Bool {
  pointer.distance_to(one) < pointer.distance_to(other)
}

// Each kind of clue is tried only if no better kind agrees with the typed values.
fn infer(constraint: Constraint, near: Surroundings) -> Choice {
  claim if result.source is not some(:pointer) { constraint.allows(result.point) }
  claim result.source is some(source) and is_best_clue(constraint, near, source.clue())
  claim has_guide_in_reach(result, near) and result.rounded_to is none

  if constraint.can_snap(near.pointer, near.tolerance) {
    if nearest_key_point(constraint, near) is some(choice) { return choice }
    if nearest_crossing(constraint, near) is some(choice) { return choice }
    if nearest_guide(constraint, near) is some(choice) { return choice }
  }

  Choice { point: constraint.follow(near.pointer, near.reach, near.tolerance), source: :pointer }
}

fn nearest_key_point(constraint: Constraint, near: Surroundings) -> Choice? {
  claim match result {
    some(choice) => choice.source is some(:key_point(key))
      and choice.rounded_to is none
      and is_nearest_key_point(constraint, near, key)
      and identical(constraint.aim_at(key.at), some(choice.point))
    none => has_no_key_point(constraint, near)
  }

  usable = near.key_points.filter(key => constraint.aim_at(key.at) is not none)
  key = try usable.min_by(key => near.pointer.distance_to(key.at))
  Choice { point: try constraint.aim_at(key.at), source: :key_point(key) }
}

fn nearest_crossing(constraint: Constraint, near: Surroundings) -> Choice? {
  claim if result is some(choice) {
    choice.source is some(:crossing(..))
      and choice.rounded_to is none
      and constraint.allows(choice.point)
  } else {
    has_no_crossing(constraint, near)
  }

  // A crossing is no nearer than either of its guides, which rules out most pairs in a crowd.
  distances = near.tracks.map(track => track.distance_to(near.pointer))
  var best: Candidate? = none
  for i, first in near.tracks {
    if not improves(best, distances[i], near) { continue }
    for j in i + 1..near.tracks.size {
      invariant if best is some(found) {
        found.choice.source is some(:crossing(..)) and constraint.allows(found.choice.point)
      }

      invariant if best is none {
        every done in 0..i { crosses_none_until(constraint, near, done, near.tracks.size) }
      }

      invariant if best is none { crosses_none_until(constraint, near, i, j) }

      if not improves(best, distances[j], near) { continue }
      second = near.tracks[j]
      crossing = usable_crossing(constraint, near, first, second) else continue
      distance = near.pointer.distance_to(crossing)
      if not improves(best, distance, near) { continue }
      point = constraint.aim_at(crossing) else continue
      best = Candidate {
        choice: Choice { point, source: :crossing(first.guide, second.guide, crossing) },
        distance,
      }
    }
  }

  best?.choice
}

// Returns the nearest place within reach where two guides cross, of those that can be aimed at.
fn usable_crossing(
  constraint: Constraint,
  near: Surroundings,
  first: Track,
  second: Track,
) -> Point? {
  claim if result is some(point) {
    constraint.aim_at(point) is not none
  } else {
    stay_apart(constraint, near, first, second)
  }

  claim if result is some(point) {
    near.pointer.distance_to(point) <= near.reach
      and every other in crossings(first.curve, second.curve, near.tolerance) {
        not constraint.can_aim_at_crossing(first.curve, second.curve, other)
          or not is_nearer(near.pointer, other, point)
      }
  }

  crossings(first.curve, second.curve, near.tolerance)
    .filter(
      point => near.pointer.distance_to(point) <= near.reach
        and constraint.can_aim_at_crossing(first.curve, second.curve, point)
    )
    .min_by(point => near.pointer.distance_to(point))
}

fn nearest_guide(constraint: Constraint, near: Surroundings) -> Choice? {
  claim if result is some(choice) {
    choice.source is some(:guide(_))
      and choice.rounded_to is none
      and constraint.allows(choice.point)
  } else {
    has_no_guide(constraint, near)
  }

  claim if result is some(choice) and choice.source is some(:guide(track)) {
    is_nearest_guide(constraint, near, track.guide) and has_guide_in_reach(choice, near)
  }

  var best: Candidate? = none
  for i, track in near.tracks {
    invariant if best is some(found) {
      found.choice.source is some(:guide(followed)) and any chosen in near.tracks {
        identical(chosen, followed) and identical(chosen.distance_to(near.pointer), found.distance)
      }
    }

    invariant every done in 0..i {
      constraint.meet(near.tracks[done].curve, near.pointer, near.reach, near.tolerance) is none
        or (best is some(found) and not is_clearly_nearer(near.tracks[done], found.distance, near))
    }

    distance = track.distance_to(near.pointer)
    if not improves(best, distance, near) { continue }
    point = constraint.meet(track.curve, near.pointer, near.reach, near.tolerance) else continue
    best = Candidate { choice: Choice { point, source: :guide(track) }, distance }
  }

  best?.choice
}

// A choice, and how far the pointer is from what suggested it.
type Candidate { choice: Choice, distance: F64 }

// A tie goes to the earlier candidate, so rounding doesn't make the clue flicker between guides
// that lie along one line.
fn improves(best: Candidate?, distance: F64, near: Surroundings) -> Bool {
  if best is some(earlier) {
    distance < earlier.distance - near.pointer.tolerance(near.tolerance)
  } else {
    true
  }
}

// Returns the clues that decided a choice, strongest first.
pub fn clues_for(constraint: Constraint, choice: Choice) -> List<Clue> {
  claim if choice.source is some(source) {
    identical(result.last(), some(source.clue()))
  } else {
    constraint is :free
      or result.last() is some(:typed_length(_) | :typed_angle(_) | :typed_x(_) | :typed_y(_))
  }

  claim every i in 0..result.size - 1 {
    if result[i] is :step(step) {
      i == result.size - 2 and identical(choice.rounded_to, some(step))
    }
  }

  claim if choice.source is not none and choice.rounded_to is not none {
    result is [.., :step(_), _]
  }

  var clues: List<Clue> = match constraint {
    :free => []
    :length(_, length) => [:typed_length(length)]
    :angle(_, degrees, none) => [:typed_angle(degrees)]
    :angle(_, degrees, some(offset)) | :fixed(_, :angle_and_offset(degrees, offset)) => [
      :typed_angle(degrees),
      offset_clue(offset),
    ]
    :offset(_, offset) => [offset_clue(offset)]
    :length_and_offset(_, length, offset) => [:typed_length(length), offset_clue(offset)]
    :fixed(_, :length_and_angle(length, degrees)) => [:typed_length(length), :typed_angle(degrees)]
    :fixed(_, :x_and_y(x, y)) => [offset_clue(x), offset_clue(y)]
  }

  source = choice.source else return clues
  if choice.rounded_to is some(step) { clues.push(:step(step)) }
  clues.push(source.clue())
  clues
}

fn offset_clue(offset: Offset) -> Clue {
  if offset.axis is :x { :typed_x(offset.amount) } else { :typed_y(offset.amount) }
}
