// The drawing as the pointer meets it.

import ./choice { is_nearer }
import ./drawing { Drawing, KeyPoint }
import ./plane { Point, Tolerance }

// How near the pointer has to come to something to snap to it, in the drawing's units.
pub type Reach = F64 where it > 0.0 and it.is_finite()

pub data Scene { drawing: Drawing, reach: Reach, tolerance: Tolerance }

// Returns the endpoint or center that a pointer is over, which is the nearest one within reach.
pub fn Scene.key_point_under(self, position: Point?) -> KeyPoint? {
  claim if result is some(key) {
    @drawing.has_key_point(key)
      and position is some(pointer)
      and @is_nearest_in_reach(pointer, key.at)
  } else {
    if position is some(pointer) { @drawing.key_points_near(pointer, @reach).is_empty() }
  }

  pointer = try position
  @drawing.key_points_near(pointer, @reach).min_by(key => pointer.distance_to(key.at))
}

// The place is within reach of the pointer, and no endpoint or center that was found is nearer.
spec fn Scene.is_nearest_in_reach(self, pointer: Point, place: Point) -> Bool {
  pointer.distance_to(place) <= @reach and every key in @drawing.key_points_near(pointer, @reach) {
    not is_nearer(pointer, key.at, place)
  }
}
