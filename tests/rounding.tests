// Drawings whose numbers were rounded, as a file with six decimals has them.

import ../core/helpers { at, is_close, line_from }
import ./drafting { entry_on }
import ./geometry { unit }

test "a typed angle leaves a wall that the base is on, and doesn't end at the base" {
  // The wall is at 30 degrees, and the base is on it, as nearly as six decimals can say.
  base = at(32.042940, 18.5)
  var entry = entry_on([line_from(at(0, 0), at(86.602540, 50))], base)
  pointer = base + unit(32.0) * 20.0
  entry.move_pointer(pointer, 0s)
  entry.type_keys("<32")
  expect entry.propose().clues == [:typed_angle(32), :pointer]
  expect is_close(entry.place(), pointer)
}

test "a typed length goes the way that the pointer does, from a base that's on a wall" {
  // This wall is at 5 degrees.
  base = at(36.859204, 3.224762)
  var entry = entry_on([line_from(at(0, 0), at(99.619470, 8.715574))], base)
  entry.move_pointer(base + at(0.5, 0), 0s)
  entry.type_keys("50")
  expect is_close(entry.place(), base + at(50, 0))
}
