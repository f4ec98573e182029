// Checks the rules all over generated drawings, with geometry that's worked out afresh here.

import pointentry { Clue, Guide, Point, Shape, Step }
import ../core/helpers { Spot, at, is_close }
import ./drafting { entry_on, pause_afresh_over }
import ./geometry { Drawn, Radius, Twelfths, size, unit }

fn normal(step: Point) -> Point { at(-step.y, step.x) }

fn off_line(point: Point, origin: Point, along: Point) -> F64 {
  (along.x * (point.y - origin.y) - along.y * (point.x - origin.x)).abs() / size(along)
}

// Returns how far a point is from being what a guide says that it is.
fn miss(shapes: [Shape], guide: Guide, point: Point) -> F64 {
  match guide {
    :horizontal(origin) => (point.y - origin.y).abs()
    :vertical(origin) => (point.x - origin.x).abs()
    :on_shape(i) => match shapes[i] {
      :line(line) => size(point - line.from)
        + size(line.to - point)
        - size(line.to - line.from)
        + off_line(point, line.from, line.to - line.from)
      :arc(arc) => {
        middle = arc.center + unit(arc.start + arc.sweep / 2.0) * arc.radius
        past_end = size(point - middle) - size(arc.center + unit(arc.start) * arc.radius - middle)
        max((size(point - arc.center) - arc.radius).abs(), past_end)
      }
    }
    :extension(_, i) if shapes[i] is :line(line) => off_line(point, line.from, line.to - line.from)
    :parallel(origin, i) if shapes[i] is :line(line) => off_line(point, origin, line.to - line.from)
    :perpendicular(origin, i) => match shapes[i] {
      :line(line) => off_line(point, origin, normal(line.to - line.from))
      :arc(arc) => off_line(point, origin, arc.center - origin)
    }
    :tangent(origin, _) if is_close(origin, point) => 0.0
    :tangent(origin, i) if shapes[i] is :arc(arc) =>
      (off_line(arc.center, origin, point - origin) - arc.radius).abs()
    else => F64.infinity()
  }
}

fn is_true(
  clue: Clue,
  shapes: [Shape],
  start: Point,
  point: Point,
  target: Point,
  pointer: Point,
) -> Bool {
  match clue {
    :typed_length(length) => size(point - start).is_near(length, 1e-9)
    :typed_angle(degrees) => is_close((point - start) / size(point - start), unit(degrees))
    :typed_x(x) => (point.x - start.x).is_near(x, 1e-9)
    :typed_y(y) => (point.y - start.y).is_near(y, 1e-9)
    :step(step) => size(point - start).is_near((size(point - start) / step).round() * step, 1e-9)
    :key_point(key) => is_close(key.at, target) and size(target - pointer) <= 1.0
    :crossing(a, b) => miss(shapes, a, target) < 1e-9
      and miss(shapes, b, target) < 1e-9
      and size(target - pointer) <= 1.0
    :guide(guide) => miss(shapes, guide, point) < 1e-9
    :pointer => true
  }
}

test "typed values hold and clues are true, wherever the pointer is" (
  drawn: [Drawn; 4],
  start: Spot,
  length: Radius?,
  twelfths: Twelfths?,
) {
  shapes = drawn.map(item => item.shape())
  var entry = entry_on(shapes, reach: 1.0, start: start.point())
  for hovered in drawn[..3] {
    (:line(spot, _) | :arc(spot, ..)) = hovered
    pause_afresh_over(edit entry, [spot.point()])
  }

  var typed = List<Clue>()
  if length is some(n) {
    entry.type_keys("{n}.5")
    typed.push(:typed_length(F64(n) + 0.5))
  }

  if twelfths is some(n) {
    entry.type_keys("<{n * 30}")
    typed.push(:typed_angle(F64(n * 30)))
  }

  for cell in 0..169 {
    pointer = at(F64(cell % 13) * 1.5 - 9.0, F64(cell / 13) * 1.25 - 7.0)
    entry.move_pointer(pointer, 0s)
    proposal = entry.propose()
    :point(point) = proposal.outcome else panic("these values can be satisfied")
    target = proposal.construction_lines.first_where(line => line.role is :aim)?.to else point
    expect proposal.clues[..typed.size] == typed
    expect proposal.clues.size == min(typed.size + 1, 2)
    for clue in proposal.clues {
      expect is_true(clue, shapes, start.point(), point, target, pointer)
    }

    var trial = copy entry
    expect trial.place() == point
  }
}

test "no finite numbers or keys cause a panic, or a point that isn't finite" (
  shapes: List<Shape>,
  start: Point,
  pointer: Point,
  keys: Text,
  step: Step,
) {
  var entry = entry_on([], reach: 1.0)
  entry.set_step(each<Step?>(none, step))
  for shape in shapes {
    _ = entry.add_shape(shape) catch _ { continue }
  }

  entry.start_from(start) catch _ { return }
  entry.move_pointer(pointer, 0s) catch _ { return }
  entry.tick(1s)
  expect entry.propose().outcome is :point(point) and point.is_finite()
  entry.type_keys(each(keys, "5", "<30", "x5", "y{keys}"))
  if entry.propose().outcome is :point(typed) { expect typed.is_finite() }
}
