// What the tests of the whole package share.

import pointentry { Entry, FieldName, Point, Reach, Settings, Shape, Step, Tolerance }
import ../core/helpers { at, line_from }
import ./geometry { unit }

// A room that's 6000 by 4000.
pub const corners = [at(0, 0), at(6000, 0), at(6000, 4000), at(0, 4000)]

pub fn walls() -> List<Shape> {
  List.filled_by(4, i => line_from(corners[i], corners[(i + 1) % 4]))
}

// Builds an entry, and types some keys. The reach has no default, since it decides most answers.
pub fn entry_on(
  shapes: [Shape],
  reach: Reach,
  start: Point? = none,
  keys: Str = "",
  step: Step? = none,
  tolerance: Tolerance = Settings {}.tolerance,
) -> Entry {
  var entry = Entry.new(shapes, reach, Settings { tolerance })
  entry.set_step(step)
  entry.start_from(start)
  entry.type_keys(keys)
  entry
}

pub fn proposed(entry: Entry) -> Point? {
  if entry.propose().outcome is :point(point) { point } else { none }
}

pub fn adopted(entry: Entry) -> List<Point> { entry.propose().references.map(key => key.at) }

pub fn texts(entry: Entry) -> List<Text> { entry.propose().fields.map(field => field.text) }

pub fn at_fault(entry: Entry) -> List<FieldName> {
  entry.propose().fields.filter(field => field.is_at_fault).map(field => field.name)
}

// Rests the pointer over each point in turn, for long enough to adopt it.
pub fn pause_over(edit entry: Entry, points: [Point]) {
  for point in points {
    entry.move_pointer(point, 0s)
    entry.tick(entry.next_tick() else panic("there's nothing to adopt there"))
  }
}

// Like `pause_over`, for generated points. Two in a row may be the same, and a pause only begins on
// arriving, so this first moves the pointer far from any drawing.
pub fn pause_afresh_over(edit entry: Entry, points: [Point]) {
  for point in points {
    entry.move_pointer(at(1e9, 1e9), 0s)
    pause_over(edit entry, [point])
  }
}

// Pointers all over a generated drawing. They're irrational, so none is exactly on a boundary,
// where either answer would do.
pub fn pointer_grid() -> List<Point> {
  List.filled_by(144, cell => {
    (column, row) = (F64(cell % 12), F64(cell / 12))
    at((column - 5.5) * 2.63.sqrt(), (row - 5.4) * 2.51.sqrt())
  })
}

// Pointers that spiral out from within reach of the origin.
pub fn pointer_spiral(reach: F64) -> List<Point> {
  List.filled_by(100, i => unit(F64(i + 1) * 1409.0.sqrt()) * (0.3 * reach * 1.05.powi(i)))
}

// Says whether the proposed point is this one, to three decimals.
pub fn proposes(entry: Entry, x: F64, y: F64) -> Bool {
  proposed(entry) is some(point) and point.x.is_near(x, 0.0005) and point.y.is_near(y, 0.0005)
}
