// The temporary lines that show the drafter how the point was found.

import ./choice { Choice }
import ./constraint { Constraint }
import ./guides { Guide }
import ./plane { Point, Tolerance, precision }

pub type LineRole =
  // From the base to the point, along what was typed.
  | typed
  // From where a guide was extended to the point, or to the crossing that it's aimed at.
  | guide(Guide)
  // From the point to the key point or crossing that it's aimed at.
  | aim

pub data ConstructionLine { role: LineRole, from: Point, to: Point }

pub fn construction_lines(
  constraint: Constraint,
  choice: Choice,
  tolerance: Tolerance,
) -> List<ConstructionLine> {
  var lines = List<ConstructionLine>()
  if constraint.base() is some(base) {
    lines.push(ConstructionLine { role: :typed, from: base, to: choice.point })
  }

  guides: List<Guide> = match choice.source {
    some(:crossing(first, second, _)) => [first, second]
    some(:guide(track)) => [track.guide]
    else => []
  }

  for guide in guides {
    // A shape of the drawing has no origin, and is on the screen already.
    origin = guide.origin() else continue
    lines.push(ConstructionLine { role: :guide(guide), from: origin, to: choice.target() })
  }

  lines.push(ConstructionLine { role: :aim, from: choice.point, to: choice.target() })

  // A typed length can be shorter than the tolerance.
  lines.filter(
    line => not line.from.is_at(line.to, if line.role is :typed { precision } else { tolerance })
  )
}
