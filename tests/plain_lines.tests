// Compares the package with a plain version that only knows lines, with nothing typed. It finds
// every crossing from whole numbers, so rounding can't hide one.

import pointentry { Point }
import ../core/helpers { Spot, at, is_close, line_from }
import ./drafting { entry_on, pause_afresh_over }

// No whole-number drawing puts anything at just this distance from a pointer.
const reach = 0.7123456

// The line a x + b y = c, in whole numbers. A segment also has ends.
data Ruler { a: Int, b: Int, c: Int, ends: (Spot, Spot)? = none }

fn ruler(through: Spot, dx: Int, dy: Int) -> Ruler {
  Ruler { a: -dy, b: dx, c: dx * through.y - dy * through.x }
}

fn Ruler.holds(self, point: Point) -> Bool {
  (from, to) = @ends else return true
  F64(min(from.x, to.x)) - 1e-9 <= point.x <= F64(max(from.x, to.x)) + 1e-9
    and F64(min(from.y, to.y)) - 1e-9 <= point.y <= F64(max(from.y, to.y)) + 1e-9
}

fn rulers(lines: [(Spot, Spot)], origins: [Spot]) -> List<Ruler> {
  var all = origins.flat_map(origin => [ruler(origin, 1, 0), ruler(origin, 0, 1)])
  for (from, to) in lines {
    if from == to { continue }
    (dx, dy) = (to.x - from.x, to.y - from.y)
    all.push(Ruler { ..ruler(from, dx, dy), ends: (from, to) })
    if not origins.has(from) and not origins.has(to) { continue }
    for origin in origins { all.extend([ruler(origin, dx, dy), ruler(origin, -dy, dx)]) }
  }

  all
}

fn all_crossings(all: [Ruler]) -> List<Point> {
  var points = List<Point>()
  for i, p in all {
    for q in all[..i] {
      determinant = F64(p.a * q.b - p.b * q.a)
      if determinant == 0.0 { continue }
      point = at(F64(p.c * q.b - p.b * q.c) / determinant, F64(p.a * q.c - p.c * q.a) / determinant)
      if p.holds(point) and q.holds(point) { points.push(point) }
    }
  }

  points
}

fn all_feet(all: [Ruler], pointer: Point) -> List<Point> {
  all.filter_map(line => {
    (a, b) = (F64(line.a), F64(line.b))
    excess = (a * pointer.x + b * pointer.y - F64(line.c)) / (a * a + b * b)
    foot = at(pointer.x - a * excess, pointer.y - b * excess)
    if line.holds(foot) { foot } else { none }
  })
}

// Returns the points within reach that tie for nearest.
fn nearest(points: [Point], pointer: Point) -> List<Point> {
  close = points.filter(point => (point.x - pointer.x).hypot(point.y - pointer.y) <= reach)
  distances = close.map(point => (point.x - pointer.x).hypot(point.y - pointer.y))
  least = distances.min() else return []
  close.filter(point => (point.x - pointer.x).hypot(point.y - pointer.y) <= least + 2e-6)
}

test "the point is the plain version's, all over the drawing" (
  drawn: [(Spot, Spot); 4],
  start: Spot,
  hovered: [Bool; 3],
) {
  shapes = drawn.map(((from, to)) => line_from(from.point(), to.point()))
  var entry = entry_on(shapes, reach, start: start.point())
  var origins: List<Spot> = [start]
  for i, is_hovered in hovered {
    if not is_hovered { continue }
    origins.push(drawn[i].0)
    pause_afresh_over(edit entry, [drawn[i].0.point()])
  }

  all = rulers(drawn, origins)
  endpoints = drawn.flat_map(((from, to)) => [from.point(), to.point()])
  crossings = all_crossings(all)
  for cell in 0..144 {
    pointer = at(F64(cell % 12) * 1.63 - 9.01, F64(cell / 12) * 1.57 - 8.53)
    entry.move_pointer(pointer, 0s)
    proposal = entry.propose()
    ranked =
      [endpoints, crossings, all_feet(all, pointer), [pointer]].map(tier => nearest(tier, pointer))
    rank = ranked.find_where(tier => not tier.is_empty()) else panic("the pointer is within reach")
    expect proposal.outcome is :point(point) and ranked[rank].any(best => is_close(best, point))
    expect match proposal.clues {
      [:key_point(_)] => rank == 0
      [:crossing(..)] => rank == 1
      [:guide(_)] => rank == 2
      [:pointer] => rank == 3
      else => false
    }
  }
}
