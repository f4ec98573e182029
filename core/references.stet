// Adopts the endpoints and centers that the pointer pauses over.

import ./drawing { KeyPoint }
import ./plane { Tolerance }

pub type Capacity = Int where it >= 1

// One stay of the pointer over a key point. It's spent once it can't lead to an adoption.
pub data Stay { over: KeyPoint, since: Duration, is_spent: Bool = false }

pub type References {
  pub readonly pause: Duration,
  pub readonly capacity: Capacity,
  pub readonly tolerance: Tolerance,
  // The oldest is first.
  pub readonly adopted: List<KeyPoint> = [],
  pub readonly stay: Stay? = none,
}
  claim @adopted.size <= @capacity

pub fn References.new(pause: Duration, capacity: Capacity, tolerance: Tolerance) -> References {
  References { pause, capacity, tolerance }
}

// Notes that a move has ended over a point. If the pointer was over that already, a new shape or a
// zoom put it there, and it has to be left before it can be adopted.
pub fn References.begin_stay(edit self, over: KeyPoint, was_over: KeyPoint?, now: Duration) {
  claim identical(@adopted, old @adopted)

  is_spent = was_over is some(key) and over.at.is_at(key.at, @tolerance)
  @stay = Stay { over, since: now, is_spent }
}

pub fn References.leave_unless_over(edit self, over: KeyPoint?) {
  stay = @stay else return
  if not (over is some(key) and key.at.is_at(stay.over.at, @tolerance)) { @stay = none }
}

// Returns when the point under the pointer will be adopted, if the pointer stays there.
pub fn References.due(self) -> Duration? {
  stay = try @stay
  if stay.is_spent { none } else { stay.since + @pause }
}

// Adopts the point under the pointer if its pause is over. It becomes the newest reference, even if
// it was one already, and the oldest makes room for it.
pub fn References.wait_until(edit self, now: Duration) {
  claim @has_waited(old self, now)

  stay = @stay else return
  if stay.is_spent or now < stay.since + @pause { return }
  @stay = Stay { ..stay, is_spent: true }
  @adopted.retain(key => not key.at.is_at(stay.over.at, @tolerance))
  if @adopted.size >= @capacity { _ = @adopted.remove(0) }
  @adopted.push(stay.over)
}

// The pointer has to leave the point that it's over before that can be adopted again.
pub fn References.forget(edit self) {
  @adopted.clear()
  if edit @stay is some(stay) { stay.is_spent = true }
}

// The point under the pointer was adopted if its pause was over, and nothing else was.
pub spec fn References.has_waited(self, before: References, now: Duration) -> Bool {
  if before.stay is some(held) and not held.is_spent and now >= held.since + before.pause {
    identical(@adopted.last(), some(held.over)) and every key in @adopted {
      identical(key, held.over) or any earlier in before.adopted { identical(key, earlier) }
    }
  } else {
    identical(@adopted, before.adopted)
  }
}

// A stay over the same place has gone on, and one over any other place began just now. That's a
// pause unless the pointer was over the place already.
pub spec fn References.has_moved_over(
  self,
  before: References,
  over: KeyPoint?,
  was_over: KeyPoint?,
  now: Duration,
) -> Bool {
  key = over else return @stay is none
  stay = @stay else return false
  if before.stay is some(held) and key.at.is_at(held.over.at, @tolerance) {
    identical(stay.over, held.over)
      and stay.since == held.since
      and if now < held.since + before.pause { stay.is_spent == held.is_spent }
  } else {
    identical(stay.over, key)
      and stay.since == now
      and stay.is_spent == (was_over is some(last) and key.at.is_at(last.at, @tolerance))
  }
}
