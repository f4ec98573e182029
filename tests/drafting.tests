// What the tests of the whole package share.

import pointentry { Entry, Point, Shape }

// An entry with a reach of 1.
pub fn entry_on(shapes: [Shape], start: Point? = none) -> Entry {
  var entry = Entry.new(shapes, 1.0)
  entry.start_from(start)
  entry
}

pub fn proposed(entry: Entry) -> Point? {
  if entry.propose().outcome is :point(point) { point } else { none }
}
