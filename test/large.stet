// Snaps in very large and very crowded drawings, checks each answer, and prints how long one took.

import pointentry { Arc, Entry, Line, Point, Shape }

const moves = 20

fn at(x: Int, y: Int) -> Point { Point { x: F64(x), y: F64(y) } }

fn line(from: Point, to: Point) -> Shape { :line(Line { from, to }) }

// Moves the pointer to just beside each of a series of points, which it should snap to.
fn time_moves(
  name: Str,
  edit entry: Entry,
  expected_at: fn(Int) -> Point,
  miss: Point = Point { x: 0.0, y: 0.3 },
) {
  began = Clock.monotonic()
  for move in 0..moves {
    expected = expected_at(move)
    entry.move_pointer(expected + miss, 1h)
    if not (entry.propose().outcome is :point(point) and point.is_at(expected)) {
      panic("{name}: move {move} snapped to the wrong place")
    }
  }

  Console.print("{name}: {(Clock.monotonic() - began) / moves} for each move")
}

fn scattered(rows: Int) {
  shapes = List.filled_by(rows * 1000, i => {
    corner = at(i % 1000, i / 1000) * 100.0
    if i % 2 == 0 {
      line(corner, corner + at(30, 40))
    } else {
      :arc(Arc { center: corner, radius: 9.0, sweep: 200.0 })
    }
  })

  var entry = Entry.new(shapes, 1.0)
  entry.start_from(at(50, 70))
  for i in 0..4 { entry.move_pointer(at(i, i) * 100.0, 1s * i) }
  time_moves("{shapes.size} shapes and 4 references", edit entry, move => at(1055 + move * 100, 70))

  entry.set_step(100.0)
  time_moves(
    "{shapes.size} shapes and a step",
    edit entry,
    move => at(1050 + move * 100, 70),
    at(5, 0),
  )
  entry.set_step(none)

  // The newest reference is at (300, 300), and the start's horizontal supplies the y.
  entry.measure_from_reference()
  entry.type_keys("x755")
  time_moves("{shapes.size} shapes and an offset", edit entry, _ => at(1055, 70))
}

// The view is zoomed so far out that all of the lines are within reach.
fn crowded(name: Str, count: Int, is_grid: Bool) {
  var entry = Entry.new([], F64(count))
  for i in 0..count {
    _ = entry.add_shape(line(at(-100_000, i), at(100_000, i)))
    if is_grid { _ = entry.add_shape(line(at(i, -100_000), at(i, 100_000))) }
  }

  time_moves(name, edit entry, move => at(move, move) * F64(count / moves))

  entry.start_from(at(-50_000, -50_000))
  entry.type_keys("x50007")
  time_moves("{name}, and an offset", edit entry, move => at(7, move * (count / moves)))
}

// The nearest multiple is past the end of every copy of a wall, so each of them is tried.
fn copied_wall(count: Int) {
  var entry = Entry.new(List.filled(count, line(at(-300, -400), at(570, 760))), 1.0)
  entry.start_from(at(0, 0))
  entry.set_step(500.0)
  time_moves("{count} copies of a wall, and a step", edit entry, _ => at(300, 400), at(228, 304))
}

fn main() {
  scattered(100)
  scattered(1000)
  crowded("2000 crossing lines within reach", 1000, true)
  crowded("2000 parallel lines within reach", 2000, false)
  copied_wall(2000)
}
