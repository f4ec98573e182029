// Rounding a pointed length to a step, by itself, along a guide, or along a wall that's in pieces.

import pointentry { Clue, Entry, Guide, Shape, Step }
import ../core/helpers { arc_around, at, line_from }
import ./drafting { adopted, entry_on, pause_over, proposed, proposes, texts, walls }

fn post() -> Shape { line_from(at(1234, -500), at(1234, 777)) }

fn names_step(entry: Entry) -> Bool { entry.propose().clues.any(clue => clue is :step(_)) }

test "a step is finite and at least a thousandth" {
  expect Step.of(each(0.001, 0.125, F64.max_value())) is not none
  expect Step.of(each(0.0009, 0.0, -5.0, F64.infinity(), F64.nan())) is none
}

test "the pointer's distance is rounded, and the step is named even if it was a multiple" {
  var entry = entry_on([], reach: 60.0, start: at(15, 25), step: 100.0)
  entry.set_reach(each(60.0, 0.01, 500.0))
  entry.move_pointer(each(at(633, 849), at(615, 825)), 0s)
  expect proposes(entry, 615, 825)
  expect entry.propose().clues == [:step(100.0), :pointer]
  expect texts(entry) == ["1000.00", "53.13", "600.00", "800.00"]
  expect entry.propose().construction_lines.is_empty()
  expect "{Clue.step(100.0)}" == "step"
}

test "a distance within a millionth of halfway goes to the longer multiple" {
  var entry = entry_on([], reach: 60.0, start: at(15, 25), step: 100.0)
  entry.move_pointer(at(645, 865) - at(0.6, 0.8) * each(0.0, 0.99e-6), 0s)
  expect proposes(entry, 675, 905)
  entry.move_pointer(at(645, 865) - at(0.6, 0.8) * 1.01e-6, 0s)
  expect proposes(entry, 615, 825)
}

test "zero is a multiple, even with the pointer on a base that has no guides" {
  var entry = entry_on([post()], reach: 60.0, start: at(0, 0), step: 100.0)
  pause_over(edit entry, [at(1234, 777)])
  entry.measure_from_reference()
  entry.set_shapes([])
  entry.move_pointer(each(at(1234, 777), at(1260, 800)), 1s)
  expect proposed(entry) == at(1234, 777) and entry.propose().clues == [:step(100.0), :pointer]
  expect texts(entry) == ["0.00", "", "0.00", "0.00"]
}

test "the step is off at first, and outlasts every call but its own" {
  var entry = Entry.new([], 60.0)
  entry.start_from(at(0, 0))
  entry.move_pointer(at(618, 824), 0s)
  unrounded = entry.propose()
  expect unrounded.clues == [:pointer]
  entry.set_step(100.0)
  expect entry.place() == at(600, 800)
  entry.type_keys("5\u{1b}")
  entry.set_shapes([])
  entry.forget_references()
  entry.start_from(at(0, 0))
  expect proposed(entry) == at(600, 800)
  entry.set_step(none)
  expect entry.propose() == unrounded
}

test "an endpoint, a crossing and a line that misses the base aren't rounded" {
  var entry = entry_on([post()], reach: 60.0, start: at(0, 0), step: 100.0)
  entry.move_pointer(at(1240, 770), 0s)
  expect proposed(entry) == at(1234, 777) and entry.propose().clues is [:key_point(_)]
  entry.move_pointer(at(1240, 10), 0s)
  expect proposed(entry) == at(1234, 0) and entry.propose().clues is [:crossing(..)]
  entry.move_pointer(at(1240, 333), 0s)
  expect proposed(entry) == at(1234, 333) and entry.propose().clues == [:guide(:on_shape(0))]
}

test "a center isn't rounded, and nor is a point on an arc through the base" {
  var entry = entry_on([arc_around(at(333, 444), 555)], reach: 60.0, start: at(0, 0), step: 100.0)
  entry.move_pointer(at(340, 440), 0s)
  expect proposed(entry) == at(333, 444) and entry.propose().clues is [:key_point(_)]
  entry.move_pointer(at(900, 444), 0s)
  expect proposed(entry) == at(888, 444) and entry.propose().clues == [:guide(:on_shape(0))]
}

test "a point with a typed length or offset isn't rounded" {
  var entry = entry_on([], reach: 60.0, start: at(0, 0), step: 100.0)
  entry.move_pointer(at(618, 824), 0s)
  (keys, point) = each(
    ("1234", at(740.4, 987.2)),
    ("x130", at(130, 824)),
    ("x0", at(0, 824)),
    ("0", at(0, 0)),
    ("1234<90", at(0, 1234)),
    ("130\tx50", at(50, 120)),
    ("<45y130", at(130, 130)),
    ("x130y7", at(130, 7)),
  )

  entry.type_keys(keys)
  expect proposes(entry, point.x, point.y) and not names_step(entry)
}

test "with no start, nothing is rounded until there's a reference" {
  var entry = entry_on([post()], reach: 60.0, step: 100.0)
  entry.move_pointer(at(618, 824), 0s)
  expect proposed(entry) == at(618, 824) and not names_step(entry)
  pause_over(edit entry, [at(1234, 777)])
  entry.move_pointer(at(1234, 777) + at(618, 824), 1s)
  expect proposes(entry, 1834, 1577) and names_step(entry)
}

test "an endpoint that only the rounded point is near isn't snapped to or adopted" {
  shapes = [line_from(at(601, 800), at(900, 0))]
  var entry = entry_on(shapes, reach: 5.0, start: at(0, 0), step: 100.0)
  entry.move_pointer(at(618, 824), 0s)
  entry.tick(1s)
  expect proposes(entry, 600, 800) and entry.propose().clues == [:step(100.0), :pointer]
  expect adopted(entry).is_empty()
}

test "a point on a guide through the base is rounded, and its construction line follows" {
  var entry = entry_on(walls(), reach: 60.0, start: at(1500, 0), step: 100.0)
  entry.move_pointer(at(1512, 2403.7), 0s)
  expect entry.propose().clues == [:step(100.0), :guide(:vertical(at(1500, 0)))]
  expect entry.propose().construction_lines is [line]
    and (line.from, line.to) == (at(1500, 0), at(1500, 2400))
  expect proposed(entry) == at(1500, 2400)
  expect entry.place() == at(1500, 2400)

  entry.move_pointer(at(2741, 2410), 0s)
  expect proposed(entry) == at(2700, 2400)
  entry.type_keys("\u{1b}")
  expect proposed(entry) == at(2700, 2400)
  entry.set_step(250.0)
  expect proposed(entry) == at(2750, 2400) and entry.propose().clues.first() == :step(250.0)
  entry.set_step(none)
  expect proposed(entry) == at(2741, 2400)
}

test "only a guide through the chosen base is rounded along, and not the start's" {
  var entry = entry_on(walls(), reach: 60.0, start: at(1550, 0), step: 100.0)
  pause_over(edit entry, [at(6000, 4000)])
  entry.measure_from_reference()
  entry.move_pointer(at(5130, 4010), 1s)
  expect proposed(entry) == at(5100, 4000)
  expect entry.propose().clues == [:step(100.0), :guide(:on_shape(2))]
  entry.move_pointer(at(1562, 2403.7), 1s)
  expect proposed(entry) == at(1550, 2403.7) and not names_step(entry)
}

test "a step can be a fraction" {
  var entry = entry_on([], reach: 60.0, start: at(0, 0), step: 100.0)
  (step, x) = each((0.125, -3.375), (0.001, -3.4))
  entry.set_reach(0.5)
  entry.set_step(Step.of(step))
  entry.move_pointer(at(-3.4, 0.1), 0s)
  expect proposed(entry) == at(x, 0) and entry.propose().clues.first() == :step(step)
}

test "a guide has to pass within the tolerance of the base, which doesn't move halfway" {
  (y, x) = each((0.0099, 1000.0), (0.0101, 1049.999))
  shapes = [line_from(at(-9, y), at(5000, y))]
  var entry = entry_on(shapes, reach: 60.0, start: at(0, 0), step: 100.0, tolerance: 0.01)
  entry.move_pointer(at(1049.999, 20), 0s)
  expect proposes(entry, x, y) and entry.propose().clues.last() == :guide(:on_shape(0))
}

test "a drawn line that stops short of the base counts if it would pass it" {
  (y, x) = each((0.0, 2000.0), (0.99e-6, 2000.0), (1.01e-6, 2030.0))
  shapes = [line_from(at(900, y), at(5000, y))]
  var entry = entry_on(shapes, reach: 60.0, start: at(0, 0), step: 100.0)
  entry.move_pointer(at(2030, 10), 0s)
  expect proposes(entry, x, 0) and names_step(entry) == (x == 2000.0)
  expect entry.propose().clues.last() == :guide(:on_shape(0))
}

test "of two tangents from one point, only the one through the base is rounded along" {
  side = each(1.0, -1.0)
  base = at(-400, -300.0 * side)
  shapes = [arc_around(at(5000, 0), 3000), line_from(base, base)]
  var entry = entry_on(shapes, reach: 60.0, start: at(0, 0), step: 100.0)
  pause_over(edit entry, [base])
  entry.measure_from_reference()
  pause_over(edit entry, [at(5000, 0)])
  entry.move_pointer(at(824, 618.0 * side), 1s)
  expect proposes(entry, 800, 600.0 * side)
  expect entry.propose().clues == [:step(100.0), :guide(:tangent(at(0, 0), 0))]
  entry.move_pointer(at(824, -618.0 * side), 1s)
  expect entry.propose().clues == [:guide(:tangent(at(0, 0), 0))]
}

test "a point is rounded as far as the end of its drawn line, but never past it" {
  (end, length) = each((1500.0, 1500.0), (1499.99, 1000.0), (1400.0, 1000.0))
  way = at(0.6, 0.8) * each(1.0, -1.0)
  shapes = [line_from(at(0.6, 0.8) * -end, at(0.6, 0.8) * end)]
  var entry = entry_on(shapes, reach: 60.0, start: at(0, 0), step: 500.0)
  entry.move_pointer(way * 1300.0, 0s)
  expect proposes(entry, way.x * length, way.y * length)
  expect entry.propose().clues == [:step(500.0), :guide(:on_shape(0))]
}

test "the length that the pointer gives a typed angle is rounded" {
  var entry = entry_on([], reach: 60.0, start: at(0, 0), step: 100.0)
  entry.move_pointer(at(900, 500), 0s)
  entry.type_keys("<30")
  expect proposes(entry, 866.025, 500)
  expect entry.propose().clues == [:typed_angle(30.0), :step(100.0), :pointer]
  expect texts(entry) == ["1000.00", "30", "866.03", "500.00"]
  expect entry.propose().construction_lines is [line] and proposed(entry) == line.to
}

test "so is that of an angle whose whole ray has the typed offset" {
  var entry = entry_on([], reach: 60.0, start: at(0, 0), step: 100.0)
  entry.move_pointer(at(200, 470), 0s)
  entry.type_keys("<90x0")
  expect proposed(entry) == at(0, 500)
  expect entry.propose().clues == [:typed_angle(90.0), :typed_x(0.0), :step(100.0), :pointer]
}

test "the length that a guide, an endpoint or a crossing gives a typed angle isn't rounded" {
  var entry = entry_on([post()], reach: 60.0, start: at(0, 0), step: 100.0)
  entry.type_keys("<30")
  entry.move_pointer(at(1240, 600), 0s)
  expect proposes(entry, 1234, 712.450)
  expect entry.propose().clues == [:typed_angle(30.0), :guide(:on_shape(0))]
  entry.move_pointer(each(at(1240, 770), at(1240, 10)), 0s)
  stepped = entry.propose()
  entry.set_step(none)
  expect stepped == entry.propose() and stepped.clues is [_, :key_point(_) | :crossing(..)]
}

test "a typed angle's least length is rounded too, but never to zero" {
  var entry = entry_on([], reach: 60.0, start: at(0, 0), step: 100.0)
  (step, length) = each((50.0, 50.0), (25.0, 50.0), (100.0, 100.0), (121.0, 121.0), (1e9, 1e9))
  entry.set_step(Step.of(step))
  entry.move_pointer(each(at(0, 0), at(200, 30), at(200, -900)), 0s)
  entry.type_keys(each("<90", "<90x0"))
  expect proposed(entry) == at(0, length) and names_step(entry)
}

fn piece(from: F64, to: F64) -> Shape { line_from(at(from, 0), at(to, 0)) }

test "the nearest multiple is taken if any guide along the wall has it, and the first is named" {
  (first_extended, second) = (Guide.extension(at(0, 0), 0), Guide.on_shape(1))
  (shapes, step, pointed, x, guide) = each<(List<Shape>, F64, F64, F64, Guide)>(
    ([piece(0, 1000), piece(1000, 6000)], 100.0, 2403.7, 2400.0, second),
    ([piece(-3000, 0), piece(900, 4000)], 100.0, 2403.7, 2400.0, second),
    ([piece(-3000, 0), piece(900, 4000)], 800.0, 1000.0, 800.0, first_extended),
    ([piece(0, 2380), piece(2380, 6000)], 500.0, 2300.0, 2500.0, first_extended),
    ([piece(0, 950)], 1000.0, 880.0, 1000.0, first_extended),
    ([piece(0, 950), piece(500, 1500)], 1000.0, 880.0, 1000.0, second),
    ([piece(900, 4000)], 800.0, 1000.0, 800.0, :horizontal(at(0, 0))),
    ([piece(900, 4000)], 5000.0, 1000.0, 0.0, :horizontal(at(0, 0))),
  )

  var entry = entry_on(shapes, reach: 60.0, start: at(0, 0), step: Step.of(step))
  entry.move_pointer(at(pointed, 10), 0s)
  expect proposes(entry, x, 0) and entry.propose().clues == [:step(step), :guide(guide)]
  expect entry.propose().construction_lines.map(line => (line.role, line.to))
    == if guide is :on_shape(_) or x == 0.0 { [] } else { [(:guide(guide), at(x, 0))] }
}

test "otherwise it's the nearest multiple on the drawn line, other than the base" {
  (line, step, pointer, point) = each(
    (line_from(at(540, 720), at(2400, 3200)), 800.0, at(600, 800), at(960, 1280)),
    (line_from(at(540, 720), at(2400, 3200)), 3000.0, at(600, 800), at(1800, 2400)),
    (line_from(at(-300, -400), at(570, 760)), 500.0, at(528, 704), at(300, 400)),
  )

  var entry = entry_on([line], reach: 60.0, start: at(0, 0), step: Step.of(step))
  entry.move_pointer(pointer, 0s)
  expect proposes(entry, point.x, point.y)
  expect entry.propose().clues == [:step(step), :guide(:on_shape(0))]
}

test "if there's no such multiple, the point isn't rounded" {
  (line, step, pointer) = each(
    (line_from(at(540, 720), at(2400, 3200)), 5000.0, at(600, 800)),
    (line_from(at(-300, -400), at(570, 760)), 1000.0, at(528, 704)),
    (line_from(at(-900, -1200), at(570, 760)), 1000.0, at(528, 704)),
  )

  var entry = entry_on([line], reach: 60.0, start: at(0, 0), step: Step.of(step))
  entry.move_pointer(pointer, 0s)
  expect proposes(entry, pointer.x, pointer.y) and entry.propose().clues == [:guide(:on_shape(0))]
}

test "a guide that only runs near the wall doesn't carry the point past its end" {
  shapes = [line_from(at(-2380, -20), at(2380, 20))]
  var entry = entry_on(shapes, reach: 60.0, start: at(0, 0), step: 500.0)
  entry.move_pointer(at(2300, 25), 0s)
  expect proposes(entry, 1999.929, 16.806)
  expect entry.propose().clues == [:step(500.0), :guide(:on_shape(0))]
}

test "a point that's rounded a long way stays on a line that only just passes the base" {
  (ahead, aside) = (at(0.6, 0.8), at(-0.8, 0.6) * 0.009)
  line = line_from(ahead * 100.0 + aside, ahead * 6000.0 + aside)
  var entry = entry_on([line], reach: 60.0, start: at(0, 0), step: 5000.0, tolerance: 0.01)
  entry.move_pointer(ahead * 200.0, 0s)
  expect proposes(entry, 3000.0 + aside.x, 4000.0 + aside.y)
  expect entry.propose().clues == [:step(5000.0), :guide(:on_shape(0))]
}

test "a short, far piece isn't rounded along if it misses the base when it's carried on" {
  (end_y, x, y, clues) = each<(F64, F64, F64, List<Clue>)>(
    (-0.001, 3233, 0, [:guide(:on_shape(0))]),
    (0.001, 3200, 0.001, [:step(100.0), :guide(:on_shape(0))]),
  )

  line = line_from(at(3000, 0.001), at(3400, end_y))
  var entry = entry_on([line], reach: 60.0, start: at(0, 0), step: 100.0, tolerance: 0.002)
  entry.move_pointer(at(3233, 10), 0s)
  expect proposes(entry, x, y) and entry.propose().clues == clues
}
