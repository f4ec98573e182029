// Adopts the endpoints and centers that the pointer pauses over. All of the rules for pausing are
// here, and `Entry` only reports what happens.

import ./drawing { KeyPoint }
import ./plane { Point, Tolerance }
import ./scene { Scene }

pub type Capacity = Int where it >= 1

// One stay of the pointer over a key point. It's spent once it can't lead to an adoption.
pub data Stay { over: KeyPoint, since: Duration, is_spent: Bool = false }

pub type References {
  pub readonly pause: Duration,
  pub readonly capacity: Capacity,
  // The oldest is first.
  pub readonly adopted: List<KeyPoint> = [],
  pub readonly stay: Stay? = none,
}
  claim @adopted.size <= @capacity

pub fn References.new(pause: Duration, capacity: Capacity) -> References {
  References { pause, capacity }
}

// The pointer has been resting at `from` until now.
pub fn References.note_move(edit self, scene: Scene, from: Point?, to: Point, now: Duration) {
  claim @has_waited(old self, now)

  @wait_until(now, scene.tolerance)
  over = scene.key_point_under(to)
  @leave_unless_over(over, scene.tolerance)

  // Trembling over one place doesn't restart the pause, or scan the drawing a second time.
  if @stay is none and over is some(key) {
    // If the pointer was over the point already, a new shape or a zoom put it there, and it has to
    // be left before it can be adopted.
    is_spent = scene.key_point_under(from) is some(last) and key.at.is_at(last.at, scene.tolerance)
    @stay = Stay { over: key, since: now, is_spent }
  }
}

// A zoom ends a pause if its point is no longer under the pointer, and never begins one.
pub fn References.note_zoom(edit self, scene: Scene, pointer: Point?) {
  @leave_unless_over(scene.key_point_under(pointer), scene.tolerance)
}

// So does a new shape. Only that shape is looked at first, so that adding many doesn't scan the
// drawing for each.
pub fn References.note_new_shape(edit self, scene: Scene, shape: Size, position: Point?) {
  stay = @stay else return
  pointer = position else return
  distance = pointer.distance_to(stay.over.at)
  if scene.drawing.key_points_of(shape).any(key => pointer.distance_to(key.at) < distance) {
    @leave_unless_over(scene.key_point_under(pointer), scene.tolerance)
  }
}

// `forget` wouldn't do here, since it keeps the stay. That's over a point of the old drawing, and
// would hide a move onto a new point in the same place.
pub fn References.note_new_drawing(edit self) {
  @adopted.clear()
  @stay = none
}

fn References.leave_unless_over(edit self, over: KeyPoint?, tolerance: Tolerance) {
  stay = @stay else return
  if not (over is some(key) and key.at.is_at(stay.over.at, tolerance)) { @stay = none }
}

// Returns when the point under the pointer will be adopted, if the pointer stays there.
pub fn References.due(self) -> Duration? {
  stay = try @stay
  if stay.is_spent { none } else { stay.since + @pause }
}

// Adopts the point under the pointer if its pause is over. It becomes the newest reference, even if
// it was one already, and the oldest makes room for it.
pub fn References.wait_until(edit self, now: Duration, tolerance: Tolerance) {
  claim @has_waited(old self, now)

  stay = @stay else return
  if stay.is_spent or now < stay.since + @pause { return }
  @stay = Stay { ..stay, is_spent: true }
  @adopted.retain(key => not key.at.is_at(stay.over.at, tolerance))
  if @adopted.size >= @capacity { _ = @adopted.remove(0) }
  @adopted.push(stay.over)
}

// The pointer has to leave the point that it's over before that can be adopted again.
pub fn References.forget(edit self) {
  @adopted.clear()
  if edit @stay is some(stay) { stay.is_spent = true }
}

// The point under the pointer was adopted if its pause was over, and nothing else was.
pub spec fn References.has_waited(self, before: References, now: Duration) -> Bool {
  if before.stay is some(held) and not held.is_spent and now >= held.since + before.pause {
    identical(@adopted.last(), some(held.over)) and every key in @adopted {
      identical(key, held.over) or any earlier in before.adopted { identical(key, earlier) }
    }
  } else {
    identical(@adopted, before.adopted)
  }
}

// A stay over the same place has gone on, and one over any other place began just now. That's a
// pause unless the pointer was over the place already.
pub spec fn References.has_moved_over(
  self,
  before: References,
  over: KeyPoint?,
  was_over: KeyPoint?,
  now: Duration,
  tolerance: Tolerance,
) -> Bool {
  key = over else return @stay is none
  stay = @stay else return false
  if before.stay is some(held) and key.at.is_at(held.over.at, tolerance) {
    identical(stay.over, held.over)
      and stay.since == held.since
      and if now < held.since + before.pause { stay.is_spent == held.is_spent }
  } else {
    identical(stay.over, key)
      and stay.since == now
      and stay.is_spent == (was_over is some(last) and key.at.is_at(last.at, tolerance))
  }
}
