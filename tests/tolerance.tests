// The caller's tolerance, for drawings that were saved with few decimals.

import pointentry { Entry, Point, Settings, Shape, Tolerance }
import ../core/helpers { arc_around, at, is_close, line_from }
import ./drafting { pause_over, proposed, proposes }
import ./geometry { size }

// An entry with a reach of 2.
fn entry_with(tolerance: Tolerance, shapes: [Shape], start: Point? = none) -> Entry {
  var entry = Entry.new(shapes, 2.0, Settings { tolerance })
  entry.start_from(start)
  entry
}

test "the tolerance is a millionth by default, and can only be finite and at least that" {
  expect Settings {}.tolerance == 1e-6
  expect Tolerance.of(each(1e-6, 1e300)) is not none
  expect Tolerance.of(each(0.99e-6, 0.0, -1.0, F64.infinity(), F64.nan())) is none
}

test "a start on a line's end has the tangent of an arc that ends there, but for rounding" {
  corner = at(86.603, 50)
  shapes = [arc_around(at(0, 0), 100, 0, 30), line_from(corner, at(150, 50))]
  var entry = entry_with(0.001, shapes, corner), strict = entry_with(1e-6, shapes, corner)
  entry.move_pointer(at(66.9, 84.8), 0s)
  entry.type_keys("40")
  expect proposes(entry, 66.603, 84.641)
  expect entry.propose().clues.last() == :guide(:tangent(corner, 0))
  entry.type_keys("\u{1b}0.0005<0")
  expect is_close(entry.place(), at(86.6035, 50))

  strict.move_pointer(at(66.9, 84.8), 0s)
  strict.type_keys("40")
  expect proposes(strict, 66.895, 84.808) and strict.propose().clues.last() == :pointer
}

test "two pieces of one wall don't cross at three decimals" {
  (end, start) = (at(17.321, 10), at(51.962, 30))
  var entry = entry_with(0.001, [line_from(at(0, 0), end), line_from(start, at(77.942, 45))], start)
  pause_over(edit entry, [end])
  entry.move_pointer(at(35.6, 20.6), 1s)
  expect entry.propose().clues is [:guide(_)]
  expect proposed(entry) is some(point) and size(point - at(35.620, 20.565)) <= 0.002
}
