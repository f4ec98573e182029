// A drafter with an unsteady hand draws an exact bracket around a boss. In a real editor, the calls
// below would be in the handlers for the mouse, the keyboard and a timer.

import pointentry { Arc, Entry, Line, LineRole, Point, Proposal }

type Action = move(F64, F64) | pause_over(F64, F64) | keys(Text) | click | lift_pen

const actions: List<Action> = [
  // Begin at the end of the edge, and extend it by 60.
  :move(0.8, -0.5),
  :click,
  :move(30.0, 1.2),
  :keys("60"),
  :click,
  // Go up by 25, after a slip and Escape.
  :keys("-25"),
  :click,
  :keys("\u{1b}25<90"),
  :click,
  // Adopt the boss's center, and run a tangent to it.
  :pause_over(20.6, 44.1),
  :move(28.9, 55.4),
  :click,
  // Mark a hole below the boss, level with the corner.
  :lift_pen,
  :pause_over(59.3, 25.5),
  :pause_over(20.6, 44.1),
  :move(19.2, 25.7),
  :click,
]

fn shown(point: Point) -> Text { "({point.x.round_to(3)}, {point.y.round_to(3)})" }

fn role_name(role: LineRole) -> Text {
  match role {
    :typed => "typed"
    :guide(guide) => "{guide}"
    :aim => "aim"
  }
}

fn show(proposal: Proposal) {
  fields = proposal.fields.map(field => "{field.name.name} [{field.text}]").join(" ")
  clues = proposal.clues.map(clue => "{clue}").join(" and ")
  match proposal.outcome {
    :point(point) => Console.print("{shown(point)} by {clues}, {fields}")
    :problem(problem) => Console.print("no point, since {problem}, {fields}")
  }

  for line in proposal.construction_lines {
    Console.print("  {role_name(line.role)} line from {shown(line.from)} to {shown(line.to)}")
  }
}

// Places the point, and draws a line to it from the one before.
fn click(edit entry: Entry) {
  show(entry.propose())
  from = entry.start
  to = entry.place() catch _ { return }  // The problem has been shown, and can be typed over.
  if from is some(start) { _ = entry.add_shape(:line(Line { from: start, to })) }
}

fn main() {
  edge = Line { from: Point { x: 0.0, y: 0.0 }, to: Point { x: -20.0, y: 0.0 } }
  boss = Arc { center: Point { x: 20.0, y: 45.0 }, radius: 12.0 }
  var entry = Entry.new([:line(edge), :arc(boss)], reach: 2.0), now = 0s
  for action in actions {
    now += 100ms
    match action {
      :move(x, y) => entry.move_pointer(Point { x, y }, now)
      :pause_over(x, y) => {
        entry.move_pointer(Point { x, y }, now)
        now += 500ms
        entry.tick(now)
      }
      :keys(keys) => entry.type_keys(keys)
      :click => click(edit entry)
      :lift_pen => entry.start_from(none)
    }
  }
}
