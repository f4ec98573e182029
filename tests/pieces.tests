// The step along a wall that's drawn in pieces.

import pointentry { Clue, Guide, Shape, Step }
import ../core/helpers { at, line_from }
import ./drafting { entry_on, proposes }

fn piece(from: F64, to: F64) -> Shape { line_from(at(from, 0), at(to, 0)) }

test "the nearest multiple is taken if any guide along the wall has it, and the first is named" {
  (first_extended, second) = (Guide.extension(at(0, 0), 0), Guide.on_shape(1))
  (shapes, step, pointed, x, guide) = each<(List<Shape>, F64, F64, F64, Guide)>(
    ([piece(0, 1000), piece(1000, 6000)], 100.0, 2403.7, 2400.0, second),
    ([piece(-3000, 0), piece(900, 4000)], 100.0, 2403.7, 2400.0, second),
    ([piece(-3000, 0), piece(900, 4000)], 800.0, 1000.0, 800.0, first_extended),
    ([piece(0, 2380), piece(2380, 6000)], 500.0, 2300.0, 2500.0, first_extended),
    ([piece(0, 950)], 1000.0, 880.0, 1000.0, first_extended),
    ([piece(0, 950), piece(500, 1500)], 1000.0, 880.0, 1000.0, second),
    ([piece(900, 4000)], 800.0, 1000.0, 800.0, :horizontal(at(0, 0))),
    ([piece(900, 4000)], 5000.0, 1000.0, 0.0, :horizontal(at(0, 0))),
  )

  var entry = entry_on(shapes, reach: 60.0, start: at(0, 0), step: Step.of(step))
  entry.move_pointer(at(pointed, 10), 0s)
  expect proposes(entry, x, 0) and entry.propose().clues == [:step(step), :guide(guide)]
  expect entry.propose().construction_lines.map(line => (line.role, line.to))
    == if guide is :on_shape(_) or x == 0.0 { [] } else { [(:guide(guide), at(x, 0))] }
}

test "otherwise it's the nearest multiple on the drawn line, other than the base" {
  (line, step, pointer, point) = each(
    (line_from(at(540, 720), at(2400, 3200)), 800.0, at(600, 800), at(960, 1280)),
    (line_from(at(540, 720), at(2400, 3200)), 3000.0, at(600, 800), at(1800, 2400)),
    (line_from(at(-300, -400), at(570, 760)), 500.0, at(528, 704), at(300, 400)),
  )

  var entry = entry_on([line], reach: 60.0, start: at(0, 0), step: Step.of(step))
  entry.move_pointer(pointer, 0s)
  expect proposes(entry, point.x, point.y)
  expect entry.propose().clues == [:step(step), :guide(:on_shape(0))]
}

test "if there's no such multiple, the point isn't rounded" {
  (line, step, pointer) = each(
    (line_from(at(540, 720), at(2400, 3200)), 5000.0, at(600, 800)),
    (line_from(at(-300, -400), at(570, 760)), 1000.0, at(528, 704)),
    (line_from(at(-900, -1200), at(570, 760)), 1000.0, at(528, 704)),
  )

  var entry = entry_on([line], reach: 60.0, start: at(0, 0), step: Step.of(step))
  entry.move_pointer(pointer, 0s)
  expect proposes(entry, pointer.x, pointer.y) and entry.propose().clues == [:guide(:on_shape(0))]
}

test "a guide that only runs near the wall doesn't carry the point past its end" {
  shapes = [line_from(at(-2380, -20), at(2380, 20))]
  var entry = entry_on(shapes, reach: 60.0, start: at(0, 0), step: 500.0)
  entry.move_pointer(at(2300, 25), 0s)
  expect proposes(entry, 1999.929, 16.806)
  expect entry.propose().clues == [:step(500.0), :guide(:on_shape(0))]
}

test "a point that's rounded a long way stays on a line that only just passes the base" {
  (ahead, aside) = (at(0.6, 0.8), at(-0.8, 0.6) * 0.009)
  line = line_from(ahead * 100.0 + aside, ahead * 6000.0 + aside)
  var entry = entry_on([line], reach: 60.0, start: at(0, 0), step: 5000.0, tolerance: 0.01)
  entry.move_pointer(ahead * 200.0, 0s)
  expect proposes(entry, 3000.0 + aside.x, 4000.0 + aside.y)
  expect entry.propose().clues == [:step(5000.0), :guide(:on_shape(0))]
}

test "a short, far piece isn't rounded along if it misses the base when it's carried on" {
  (end_y, x, y, clues) = each<(F64, F64, F64, List<Clue>)>(
    (-0.001, 3233, 0, [:guide(:on_shape(0))]),
    (0.001, 3200, 0.001, [:step(100.0), :guide(:on_shape(0))]),
  )

  line = line_from(at(3000, 0.001), at(3400, end_y))
  var entry = entry_on([line], reach: 60.0, start: at(0, 0), step: 100.0, tolerance: 0.002)
  entry.move_pointer(at(3233, 10), 0s)
  expect proposes(entry, x, y) and entry.propose().clues == clues
}
