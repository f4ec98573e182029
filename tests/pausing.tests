import pointentry { Entry, Settings, Shape }
import ../core/helpers { arc_around, at, line_from }
import ./drafting { adopted, entry_on, pause_over }

fn shapes() -> List<Shape> { [line_from(at(0, 0), at(10, 0)), arc_around(at(30, 30), 5)] }

test "a pause adopts the point, even if the hand trembles" {
  var entry = entry_on(shapes(), reach: 1.0)
  entry.move_pointer(at(10.3, 0.2), 1s)
  entry.move_pointer(at(9.8, -0.1), 1300ms)
  expect entry.next_tick() == 1400ms
  entry.tick(1399ms)
  expect adopted(entry).is_empty()
  entry.tick(1400ms)
  expect adopted(entry) == [at(10, 0)]
  expect entry.next_tick() is none
}

test "typing doesn't interrupt a pause" {
  var entry = entry_on(shapes(), reach: 1.0)
  entry.move_pointer(at(10.3, 0.2), 0s)
  entry.type_keys(each("5", "\t", "\u{1b}"))
  entry.tick(400ms)
  expect adopted(entry) == [at(10, 0)]
}

test "a pause counts when it's only noticed as the pointer moves on" {
  var entry = entry_on(shapes(), reach: 1.0)
  entry.move_pointer(at(30, 30), 0s)
  entry.move_pointer(at(0, 0), 2s)
  expect adopted(entry) == [at(30, 30)]
}

test "passing over points, or resting elsewhere, adopts nothing" {
  var entry = entry_on(shapes(), reach: 1.0)
  for step, point in [at(0, 0), at(10, 0), at(0, 0), at(5, 0), at(0, 0), at(35, 30)] {
    entry.move_pointer(point, 300ms * step)
  }

  entry.tick(1h)
  expect adopted(entry).is_empty()
}

test "a point that's no longer under the pointer isn't adopted" {
  var entry = entry_on(shapes(), reach: 1.0)
  entry.move_pointer(at(10.5, 0), 0s)
  if each(true, false) { entry.set_reach(0.1) } else { entry.set_shapes([]) }
  entry.tick(1s)
  expect adopted(entry).is_empty()
}

test "the reference that was paused over longest ago makes room" {
  var entry = Entry.new(shapes(), 1.0, Settings { pause: 1s, max_references: 2 })
  pause_over(edit entry, [at(0, 0), at(10, 0), at(0, 0)])
  expect adopted(entry) == [at(10, 0), at(0, 0)]
  pause_over(edit entry, [at(30, 30)])
  expect adopted(entry) == [at(0, 0), at(30, 30)]
}

test "forgotten references don't come back under a resting pointer" {
  var entry = entry_on(shapes(), reach: 1.0)
  pause_over(edit entry, [at(0, 0)])
  entry.move_pointer(at(10, 0), 1s)
  if each(true, false) { entry.forget_references() } else { _ = entry.place() }
  entry.tick(1h)
  expect adopted(entry).is_empty()
}

test "with no start, typed values are measured from the reference that was newest at the time" {
  var entry = entry_on(shapes(), reach: 1.0)
  pause_over(edit entry, [at(0, 0), at(10, 0)])
  entry.type_keys("5<90")
  pause_over(edit entry, [at(30, 30)])
  expect entry.propose().outcome == :point(at(10, 5))
  entry.type_keys("\u{1b}5<90")
  expect entry.place() == at(30, 35)
}

test "values that were typed too early are measured from the first reference" {
  var entry = entry_on(shapes(), reach: 1.0)
  entry.type_keys("5<90")
  expect entry.place() fails :nothing_to_measure_from
  pause_over(edit entry, [at(10, 0), at(0, 0)])
  expect entry.place() == at(10, 5)
}

test "the nearest of several points within reach is the one that's adopted" {
  var entry = entry_on([line_from(at(0, 0), at(0.6, 0)), arc_around(at(0.3, 0.5), 5)], reach: 1.0)
  (pointer, nearest) =
    each((at(0.1, 0), at(0, 0)), (at(0.5, 0), at(0.6, 0)), (at(0.3, 0.4), at(0.3, 0.5)))
  pause_over(edit entry, [pointer])
  expect adopted(entry) == [nearest]
}

test "the pause starts again when another point becomes the nearest" {
  var entry = entry_on([line_from(at(0, 0), at(0.6, 0))], reach: 1.0)
  entry.move_pointer(at(0.2, 0), 0s)
  entry.move_pointer(at(0.4, 0), 300ms)
  expect entry.next_tick() == 700ms
  entry.tick(700ms)
  expect adopted(entry) == [at(0.6, 0)]
}

test "a new shape ends a pause only if it has a point that's nearer to the pointer" {
  var entry = entry_on(shapes(), reach: 1.0)
  entry.move_pointer(at(10.5, 0), 0s)
  (end, is_adopted) = each((at(10.6, 0), false), (at(11.2, 0), true), (at(10, 0), true))
  _ = entry.add_shape(each(line_from(at(50, 50), end), arc_around(end, 9)))
  entry.tick(1s)
  expect adopted(entry) == if is_adopted { [at(10, 0)] } else { [] }
}
