import pointentry { Entry, Line, Point }

// Places the point, and says what decided it.
fn click(edit entry: Entry) {
  clues = entry.propose().clues.map(clue => "{clue}").join(" and ")
  point = entry.place() catch problem {
    Console.print("no point, since {problem}")
    return
  }

  Console.print("({point.x}, {point.y}) by {clues}")
}

fn main() {
  wall = Line { from: Point { x: 0.0, y: 0.0 }, to: Point { x: 40.0, y: 30.0 } }
  var entry = Entry.new([:line(wall)], reach: 2.0)
  entry.start_from(Point { x: 100.0, y: 0.0 })

  // Pause near the wall's end, point roughly parallel to the wall, and type a length.
  entry.move_pointer(Point { x: 40.5, y: 29.2 }, now: 0ms)
  entry.move_pointer(Point { x: 117.0, y: 11.5 }, now: 600ms)
  entry.type_keys("50")
  click(edit entry)

  // Pause near that end again, and place a hole 4.5 left of it and 3 below it.
  entry.move_pointer(Point { x: 40.5, y: 29.2 }, now: 1s)
  entry.tick(now: 1500ms)
  entry.measure_from_reference()
  entry.type_keys("x-4.5y-3")
  click(edit entry)

  // No point has this length.
  entry.type_keys("-5")
  click(edit entry)
}
