// What's right beside the base doesn't steer a typed value.

import pointentry { Entry }
import ../core/helpers { at, line_from }
import ./drafting { entry_on, pause_over, pointer_spiral, proposed, proposes }
import ./geometry { Degrees, size, unit }

// Two pieces of a wall at 60 degrees, saved with six decimals. The extension of the first misses
// the start, on the second, by a little more than the tolerance.
fn on_rounded_wall() -> Entry {
  (end, start) = (at(15, 25.980762), at(60, 103.923048))
  shapes = [line_from(at(0, 0), end), line_from(start, at(75, 129.903811))]
  var entry = entry_on(shapes, reach: 2.0, start)
  pause_over(edit entry, [end])
  entry
}

test "a guide that just misses the base doesn't end a typed angle there" {
  var entry = on_rounded_wall()
  entry.move_pointer(at(60.1, 106.5), 1s)
  entry.type_keys("<90")
  expect proposes(entry, 60, 106.5)
  expect entry.propose().clues.last() == :pointer
}

test "a guide that just misses the base doesn't turn a typed length off the wall" {
  var entry = on_rounded_wall()
  entry.move_pointer(at(60.6, 104.9), 1s)
  entry.type_keys("20")
  expect proposes(entry, 70, 121.244)
  expect entry.propose().clues.last() is some(:guide(_))
}

test "an endpoint that's nearly square to a typed angle is passed over" {
  var entry = entry_on([line_from(at(0, 0), at(-0.749, 1.299))], reach: 2.0, start: at(0, 0))
  entry.move_pointer(at(0.4, 1.2), 0s)
  entry.type_keys("<30")
  expect proposes(entry, 1.732, 1)
  expect entry.propose().clues.last() == :pointer
}

test "a crossing beside the base counts with nothing typed, or after zooming in" {
  var entry = entry_on([line_from(at(0.01, -50), at(0.01, 50))], reach: 2.0, start: at(0, 0))
  entry.move_pointer(at(0.1, 0.05), 0s)
  expect proposed(entry) == at(0.01, 0) and entry.propose().clues is [:crossing(..)]
  entry.type_keys("<0")
  expect proposed(entry) == at(2, 0) and entry.propose().clues is [_, :pointer]
  entry.set_reach(0.5)
  expect proposed(entry) == at(0.01, 0) and entry.propose().clues is [_, :crossing(..)]
}

test "what's just at the margin is passed over, and what's just beyond it isn't" {
  (x, counts) = each((1.0, false), (1.001, true))
  var entry = entry_on([line_from(at(x, 0), at(x, 0))], reach: 100.0, start: at(0, 0))
  entry.move_pointer(at(50, 0), 0s)
  entry.type_keys(each("20", "<0"))
  expect (entry.propose().clues is [_, :key_point(_)]) == counts
}

test "the margin doesn't limit a typed length, or put the pointer on the base" {
  var entry = entry_on([], reach: 2.0, start: at(0, 0))
  entry.move_pointer(at(0, 0.001), 0s)
  (keys, point) = each(("0.01", at(0, 0.01)), ("0.01<180", at(-0.01, 0)), ("50", at(0, 50)))
  entry.type_keys(keys)
  expect entry.place() == point
}

type Percent = Int where 0 <= it < 100
type Zoom = Int where -3 <= it <= 3

// A long line that passes a place within the margin of the origin, or ends there.
data Beside { bearing: Degrees, percent: Percent, degrees: Degrees, ends_there: Bool }

test "no lines within the margin of the base take a typed value away from the pointer" (
  lines: [Beside; 3],
  zoom: Zoom,
  angle: Degrees?,
) {
  reach = (10.0).powi(zoom)
  shapes = lines.map(line => {
    place = unit(F64(line.bearing)) * (F64(line.percent) * reach / 10_000.0)
    half = unit(F64(line.degrees)) * (reach * 500.0)
    line_from(if line.ends_there { place } else { place - half }, place + half)
  })

  var entry = entry_on(shapes, reach, start: at(0, 0))
  entry.type_keys(if angle is some(n) { "<{n}.25" } else { "{reach * 25.0}" })
  for pointer in pointer_spiral(reach) {
    entry.move_pointer(pointer, 0s)
    point = proposed(entry) else panic("these values can be satisfied")
    if angle is none {
      expect entry.propose().clues is [_, :guide(_) | :pointer]
    } else {
      expect entry.propose().clues is [_, :pointer] and size(point) > 0.999 * reach
    }
  }
}
