// What each call clears, and what it leaves.

import pointentry { BadShape, Entry, Settings, Shape }
import ../core/helpers { arc_around, at, line_from }
import ./drafting { adopted, entry_on, pause_over, proposed, texts }

fn shapes() -> List<Shape> { [line_from(at(0, 0), at(10, 0)), arc_around(at(30, 30), 5)] }

// There's no start, so the typed values are pinned to the reference at (10, 0).
fn half_entered() -> Entry {
  var entry = entry_on(shapes(), reach: 1.0)
  pause_over(edit entry, [at(10, 0)])
  entry.type_keys("5<90")
  entry
}

test "starting from nowhere lets go of the pinned base" {
  var entry = half_entered()
  entry.start_from(none)
  expect entry.propose().base is none
  entry.type_keys("5<90")
  expect entry.place() fails :nothing_to_measure_from
  pause_over(edit entry, [at(30, 30)])
  expect entry.place() == at(30, 35)
}

test "placing or starting afresh clears the fields, the focus and the references" {
  var entry = half_entered()
  if each(true, false) { _ = entry.place() } else { entry.start_from(at(10, 5)) }
  expect adopted(entry).is_empty()
  expect entry.propose().fields.map(field => (field.is_typed, field.has_focus))
    == [(false, true), (false, false), (false, false), (false, false)]
  entry.type_keys("2<0")
  expect entry.place() == at(12, 5)
}

test "new shapes, or forgetting, clear the references and leave what's typed and its base" {
  var entry = half_entered()
  if each(true, false) { entry.set_shapes(shapes()) } else { entry.forget_references() }
  expect adopted(entry).is_empty()
  expect texts(entry) == ["5", "90", "0.00", "5.00"]
  expect entry.place() == at(10, 5)
}

test "new shapes take the place of the old, and leave the start and the settings" {
  var entry = Entry.new([arc_around(at(70, 70), 1)], 1.0, Settings { pause: 1s, max_references: 1 })
  entry.start_from(at(3, 4))
  entry.move_pointer(at(70.5, 70), 0s)
  entry.set_shapes(shapes())
  expect entry.start == at(3, 4) and proposed(entry) == at(70.5, 70)
  pause_over(edit entry, [at(0, 0)])
  entry.move_pointer(at(30, 30), 5s)
  expect entry.next_tick() == 6s
  entry.tick(6s)
  expect adopted(entry) == [at(30, 30)]
}

test "adding a shape, zooming, or a call that's refused clears nothing" {
  var entry = half_entered()
  before = entry.propose()
  bad = arc_around(at(0, 0), -1)
  expect entry.add_shape(bad) fails BadShape { shape: 2 }
  expect entry.set_shapes([bad]) fails BadShape { shape: 0 }
  expect entry.start_from(at(F64.nan(), 0)) fails _
  _ = entry.add_shape(arc_around(at(70, 70), 1))
  entry.set_reach(3.0)
  expect entry.propose() == before
}

test "the base stays pinned until every field is blank" {
  var entry = half_entered()
  pause_over(edit entry, [at(30, 30)])
  entry.type_keys("\u{8}\u{8}\t")
  expect entry.propose().base == at(10, 0)
  entry.type_keys("\u{8}7")
  expect entry.propose().base == at(30, 30)
}
