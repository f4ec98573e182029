// What the tests of the whole package share.

import pointentry { Entry, Point, Shape }
import ../core/helpers { at, line_from }

// A room that's 6000 by 4000.
pub const corners = [at(0, 0), at(6000, 0), at(6000, 4000), at(0, 4000)]

pub fn walls() -> List<Shape> {
  List.filled_by(4, i => line_from(corners[i], corners[(i + 1) % 4]))
}

// An entry with a reach of 1.
pub fn entry_on(shapes: [Shape], start: Point? = none) -> Entry {
  var entry = Entry.new(shapes, 1.0)
  entry.start_from(start)
  entry
}

// An entry with a reach of 2, and some keys typed.
pub fn typed_on(shapes: [Shape], start: Point?, keys: Str) -> Entry {
  var entry = Entry.new(shapes, 2.0)
  entry.start_from(start)
  entry.type_keys(keys)
  entry
}

pub fn proposed(entry: Entry) -> Point? {
  if entry.propose().outcome is :point(point) { point } else { none }
}

pub fn adopted(entry: Entry) -> List<Point> { entry.propose().references.map(key => key.at) }

pub fn texts(entry: Entry) -> List<Text> { entry.propose().fields.map(field => field.text) }

// Rests the pointer over each point in turn, for long enough to adopt it.
pub fn pause_over(edit entry: Entry, points: [Point]) {
  for point in points {
    entry.move_pointer(point, 0s)
    entry.tick(entry.next_tick() else panic("there's nothing to adopt there"))
  }
}

// Says whether the proposed point is this one, to three decimals.
pub fn proposes(entry: Entry, x: F64, y: F64) -> Bool {
  proposed(entry) is some(point) and point.x.is_near(x, 0.0005) and point.y.is_near(y, 0.0005)
}
