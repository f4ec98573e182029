// Only a move onto a point begins a pause over it.

import pointentry { Entry, Shape }
import ../core/helpers { at, line_from }
import ./drafting { adopted, proposed, typed_on }

fn wall() -> Shape { line_from(at(0, 0), at(40, 30)) }

test "the end of a line that's just been drawn isn't adopted until the pointer has left it" {
  var entry = typed_on([], at(0, 0), "")
  entry.set_step(10.0)
  entry.move_pointer(at(40, 30), 0s)
  _ = entry.place()
  _ = entry.add_shape(wall())
  entry.start_from(none)
  entry.move_pointer(at(40.1, 30), 0s)
  entry.tick(1s)
  entry.move_pointer(at(73, 52), 1s)
  expect adopted(entry).is_empty() and entry.propose().base is none
  expect proposed(entry) == at(73, 52)
  entry.type_keys("5")
  expect entry.place() fails :nothing_to_measure_from

  entry.type_keys("\u{1b}")
  entry.move_pointer(at(40.1, 30), 1s)
  entry.tick(2s)
  expect adopted(entry) == [at(40, 30)]
}

test "a tremble doesn't begin a pause again after the drawing is replaced" {
  var entry = typed_on([wall()], at(100, 0), "")
  entry.move_pointer(at(40.2, 30.2), 0s)
  if each(true, false) {
    entry.type_keys("10")
    _ = entry.place()
  }

  entry.set_shapes([wall()])
  entry.move_pointer(at(40.3, 30.2), 0s)
  entry.tick(1s)
  expect adopted(entry).is_empty()
}

test "a point that a zoom brings within reach isn't adopted by a tremble" {
  var entry = Entry.new([wall()], 2.0)
  entry.move_pointer(at(43, 30), 0s)
  entry.set_reach(5.0)
  if each(true, false) { entry.forget_references() }
  entry.move_pointer(at(43.1, 30), 0s)
  entry.tick(1s)
  expect adopted(entry).is_empty()
}

test "a pause goes on through a new shape and a zoom that leave its point under the pointer" {
  var entry = Entry.new([wall()], 2.0)
  entry.move_pointer(at(40.2, 30.2), 0s)
  _ = entry.add_shape(line_from(at(40, 30), at(90, 30)))
  entry.set_reach(3.0)
  entry.tick(1s)
  expect adopted(entry) == [at(40, 30)]
}
