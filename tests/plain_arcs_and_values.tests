// Compares the package with a plain version of README.md's table, among lines and arcs, and with
// or without a typed value or a step. It tries every key point, pair of guides and guide, and
// checks the clue as well as the point.

import pointentry { Arc, Clue, Guide, KeyPoint, Point, Shape, Step }
import ../core/helpers { Coordinate, Spot, arc_around, at, line_from }
import ./drafting { entry_on, pause_afresh_over, pointer_grid }
import ./geometry {
  Course, Drawn, Radius, Twelfths, along, ends_of, heading, meetings, size, tolerance, unit,
}

// No generated drawing puts anything at just this distance from a pointer.
const reach = 0.8123456
const margin = reach / 100.0

data Named { guide: Guide, course: Course }

fn is_same(a: Point, b: Point) -> Bool { size(a - b) <= tolerance }

fn key_points(shape: Size, drawn: Shape) -> List<KeyPoint> {
  match drawn {
    :line(line) => [
      KeyPoint { at: line.from, kind: :endpoint, shape },
      KeyPoint { at: line.to, kind: :endpoint, shape },
    ]
    :arc(arc) => ends_of(arc).map(end => KeyPoint { at: end, kind: :endpoint, shape })
      + [KeyPoint { at: arc.center, kind: :center, shape }]
  }
}

fn course_of(shape: Shape) -> Course? {
  match shape {
    :line(line) if line.from != line.to =>
      :line(line.from, heading(line.to - line.from), size(line.to - line.from))
    :arc(arc) if arc.radius > 0.0 => :arc(arc)
    else => none
  }
}

fn through(origin: Point, degrees: F64, guide: Guide) -> Named {
  Named { guide, course: :line(origin, degrees, none) }
}

fn implied(origin: Point, shape: Size, course: Course) -> List<Named> {
  match course {
    :line(from, degrees, _) => {
      is_in_line = along(origin - from, degrees + 90.0).abs() <= tolerance
      guide: Guide = if is_in_line { :extension(origin, shape) } else { :parallel(origin, shape) }
      [
        through(origin, degrees, guide),
        through(origin, degrees + 90.0, :perpendicular(origin, shape)),
      ]
    }
    :arc(arc) => {
      (gap, inward) = (size(arc.center - origin), heading(arc.center - origin))
      if gap <= tolerance { return [] }
      var all: List<Named> = [through(origin, inward, :perpendicular(origin, shape))]
      if gap >= arc.radius - tolerance {
        spread = if gap <= arc.radius + tolerance {
          90.0
        } else {
          (arc.radius / gap).asin().to_degrees()
        }

        for side in [spread, -spread] {
          all.push(through(origin, inward + side, :tangent(origin, shape)))
        }
      }

      all.filter(named => not meetings(named.course, course).is_empty())
    }
  }
}

fn guides(shapes: [Shape], origins: [Point]) -> List<Named> {
  var all = origins.flat_map(origin => [
    through(origin, 0.0, :horizontal(origin)),
    through(origin, 90.0, :vertical(origin)),
  ])
  for i, shape in shapes {
    course = course_of(shape) else continue
    all.push(Named { guide: :on_shape(i), course })
    if key_points(i, shape).any(key => origins.any(origin => is_same(origin, key.at))) {
      for origin in origins { all.append(implied(origin, i, course)) }
    }
  }

  all
}

type Typed = nothing | length(Radius) | angle(Twelfths) | x(Coordinate) | y(Coordinate)

// The typed value and its base. A length is a whole number from 1 up, so it often just touches.
data Rule { typed: Typed, base: Point }

fn Rule.keys(self) -> Text {
  match @typed {
    :nothing => ""
    :length(n) => "{n + 1}"
    :angle(n) => "<{n * 30}"
    :x(n) => "x{n}"
    :y(n) => "y{n}"
  }
}

fn Rule.aim(self, target: Point) -> Point? {
  step = target - @base
  match @typed {
    :nothing => target
    :length(n) if size(step) > margin => @base + unit(heading(step)) * F64(n + 1)
    :angle(n) if along(step, F64(n * 30)) > margin =>
      @base + unit(F64(n * 30)) * along(step, F64(n * 30))
    :x(n) => at(@base.x + F64(n), target.y)
    :y(n) => at(target.x, @base.y + F64(n))
    else => none
  }
}

// Says whether a length or an angle is typed, and a guide stays within the margin from the base
// toward a point.
fn Rule.is_carried(self, course: Course, point: Point) -> Bool {
  @typed is :length(_) | :angle(_)
    and course.distance_to(@base) <= margin
    and course.distance_to((@base + point) / 2.0) <= margin
}

// Returns the points of a guide that have the typed value, and that the rules let count.
fn Rule.meet(self, course: Course, pointer: Point) -> List<Point> {
  points: List<Point> = match @typed {
    :nothing => [course.nearest_to(pointer)]
    :length(n) => meetings(course, :arc(Arc { center: @base, radius: F64(n + 1) }))
      .filter(point => along(point - @base, heading(pointer - @base)) >= 0.0)
    :angle(n) => line_meetings(course, @base, F64(n * 30), pointer).filter(
      point => along(point - @base, F64(n * 30)) > margin and not @is_carried(course, point)
    )
    :x(n) => line_meetings(course, @base + at(F64(n), 0), 90.0, pointer)
    :y(n) => line_meetings(course, @base + at(0, F64(n)), 0.0, pointer)
  }

  if @typed is not :x(0) | :y(0) { return points }
  points.filter(point => size(point - @base) > margin or size(point - pointer) <= reach)
}

// Returns where a guide meets a typed line, if the one-degree rule lets that count.
fn line_meetings(course: Course, origin: Point, degrees: F64, pointer: Point) -> List<Point> {
  is_shallow =
    course is :line(_, other, _) and not 1.0 <= (other - degrees).floor_mod(180.0) <= 179.0
  meetings(course, :line(origin, degrees, none))
    .filter(point => not is_shallow or size(point - pointer) <= reach)
}

fn Rule.follow(self, pointer: Point) -> Point {
  if @typed is :angle(n) {
    return @base + unit(F64(n * 30)) * max(along(pointer - @base, F64(n * 30)), reach)
  }

  @aim(pointer) else panic("no pointer here is on the base")
}

// A point that a clue would give, and how far the pointer is from that clue. A single guide also
// has its course.
data Offer { clue: Clue, point: Point, distance: F64, course: Course? = none }

// Returns where a step moves an offer's point, with each clue that may name it there. It's empty if
// the step leaves it alone. It tries each multiple.
fn Rule.round(self, offer: Offer, step: F64, in_reach: [Named], start: Point?) -> List<Offer> {
  multiples = List
    .filled_by(100, i => @base + unit(heading(offer.point - @base)) * (F64(i) * step))
    .sorted_by(point => (size(point - @base) - size(offer.point - @base) - 1e-6).abs())

  if offer.clue is :pointer and @typed is :nothing | :angle(_) {
    point = multiples.first_where(point => @typed is :nothing or size(point - @base) > margin)
    return [Offer { ..offer, point: point else panic("a multiple is beyond the margin") }]
  }

  (:nothing, some(course)) = (@typed, offer.course) else return []
  :line(_, degrees, _) = course else return []
  if not lies_along(course, @base, degrees) { return [] }
  holders = in_reach.filter(
    named => lies_along(named.course, @base, degrees)
      and named.course.distance_to(multiples[0]) <= tolerance
  )

  if holders.is_empty() {
    point = multiples.first_where(
      point => point != @base and course.distance_to(point) <= tolerance
    ) else return []
    return [Offer { ..offer, point }]
  }

  holders
    .filter(
      named => holders.all(
        other => precedence(named.guide, start) <= precedence(other.guide, start)
      )
    )
    .map(named => Offer { ..offer, clue: :guide(named.guide), point: multiples[0] })
}

// Says whether a guide is part of the whole line that runs through a point at an angle.
fn lies_along(course: Course, point: Point, degrees: F64) -> Bool {
  course is :line(from, own, _)
    and (own - degrees).to_radians().sin().abs() < 1e-9
    and along(point - from, own + 90.0).abs() <= tolerance
}

// Returns the offers within reach that tie for nearest.
fn nearest(offers: [Offer]) -> List<Offer> {
  least = offers.map(offer => offer.distance).min() else return []
  offers.filter(offer => offer.distance <= min(reach, least + 2.0 * tolerance))
}

// Where a guide is met twice, the place that's nearer to the pointer counts, or both if they tie.
fn guide_offers(rule: Rule, pointer: Point, named: Named) -> List<Offer> {
  distance = named.course.distance_to(pointer)
  if distance > reach { return [] }
  points = rule.meet(named.course, pointer)
  points
    .filter(point => points.all(other => size(point - pointer) <= size(other - pointer) + 1e-9))
    .map(point => Offer { clue: :guide(named.guide), point, distance, course: named.course })
}

// Returns every right answer. There's more than one only where they tie.
fn answers(
  rule: Rule,
  pointer: Point,
  targets: [List<(Clue, Point)>],
  all: [Named],
) -> List<Offer> {
  for tier in targets {
    offers = nearest(tier.filter_map(((clue, target)) => {
      distance = size(target - pointer)
      if distance > reach { return none }
      Offer { clue, point: try rule.aim(target), distance }
    }))

    if not offers.is_empty() { return offers }
  }

  offers = nearest(all.flat_map(named => guide_offers(rule, pointer, named)))
  if offers.is_empty() {
    [Offer { clue: :pointer, point: rule.follow(pointer), distance: 0.0 }]
  } else {
    offers
  }
}

fn is_same_clue(a: Clue, b: Clue) -> Bool {
  match (a, b) {
    (:key_point(p), :key_point(q)) =>
      p.kind == q.kind and p.shape == q.shape and is_same(p.at, q.at)
    (:crossing(p, q), _) => b == a or b == :crossing(q, p)
    else => a == b
  }
}

// Of guides that tie, the clue names the one for which this is least.
fn precedence(guide: Guide, start: Point?) -> (Int, Bool) {
  kind = match guide {
    :on_shape(_) => 0
    :extension(..) | :parallel(..) | :perpendicular(..) | :tangent(..) => 1
    :horizontal(_) | :vertical(_) => 2
  }

  (kind, guide.origin() != start)
}

fn compare(shapes: [Shape], start: Point?, hovered: [Point], typed: Typed) {
  var entry = entry_on(shapes, reach, start)
  pause_afresh_over(edit entry, hovered)

  // A clue names its origin exactly, and an arc's end may be a rounding away from the one here.
  var origins = entry.propose().references.map(key => key.at)
  expect hovered.all(point => origins.any(origin => is_same(origin, point)))
  if start is some(point) { origins.push(point) }
  rule = Rule { typed, base: origins.last() else return }
  entry.type_keys(rule.keys())

  all = guides(shapes, origins)
  var keys = List<(Clue, Point)>(), crossings = List<(Clue, Point)>()
  for i, shape in shapes {
    for key in key_points(i, shape) { keys.push((:key_point(key), key.at)) }
  }

  for i, first in all {
    for second in all[..i] {
      for point in meetings(first.course, second.course) {
        if rule.is_carried(first.course, point) and rule.is_carried(second.course, point) {
          continue
        }

        crossings.push((:crossing(first.guide, second.guide), point))
      }
    }
  }

  targets = [keys, crossings]
  for cell, pointer in pointer_grid() {
    entry.move_pointer(pointer, 0s)
    proposal = entry.propose()
    :point(point) = proposal.outcome else panic("this value can be satisfied")
    clue = proposal.clues.last() else panic("a point has a clue")
    right = answers(rule, pointer, targets, all).filter(offer => is_same(offer.point, point))
    expect right.any(offer => is_same_clue(offer.clue, clue))
    if clue is :guide(named) {
      expect right.all(
        offer => offer.clue is :guide(other)
          and precedence(named, start) <= precedence(other, start)
      )
    }

    step = [0.3, 0.5, 1.0, 2.5, 7.0][cell % 5]
    entry.set_step(Step.of(step))
    stepped = entry.propose()
    entry.set_step(none)
    in_reach = all.filter(named => named.course.distance_to(pointer) <= reach)
    typed_clues = proposal.clues[..proposal.clues.size - 1]
    expect right.filter(offer => is_same_clue(offer.clue, clue)).any(offer => {
      moved = rule.round(offer, step, in_reach, start)
      if moved.is_empty() { return stepped == proposal }
      stepped.outcome is :point(found)
        and moved.any(
          rounded => is_same(found, rounded.point)
            and stepped.clues == typed_clues + [Clue.step(step), rounded.clue]
        )
    })
  }
}

type Pick = Int where 0 <= it <= 2

test "the point and its clue are the plain version's, all over the drawing" (
  drawn: [Drawn; 5],
  start: Spot?,
  picks: [Pick?; 3],
  typed: Typed,
) {
  set_time_limit(120s)
  shapes = drawn.map(item => item.shape())
  var hovered = List<Point>()
  for i, pick in picks {
    keys = key_points(i, shapes[i])
    if pick is some(n) { hovered.push(keys[n % keys.size].at) }
  }

  compare(shapes, start.map(spot => spot.point()), hovered, typed)
}

test "they're the plain version's among arcs alone" (
  arcs: [(Spot, Radius, Twelfths, Twelfths); 6],
  start: Spot,
  typed: Typed,
) {
  set_time_limit(120s)
  shapes =
    arcs.map(((center, radius, from, sweep)) => Drawn.arc(center, radius, from, sweep).shape())
  compare(shapes, start.point(), [arcs[0].0.point()], typed)
}

test "they're the plain version's along a wall whose pieces meet, overlap or leave gaps" (
  pieces: [(Coordinate, Coordinate); 3],
  turn: Twelfths,
  start: Coordinate,
  has_reference: Bool,
) {
  set_time_limit(120s)
  way = unit(F64(turn * 15)) * 1.3
  shapes = pieces.map(((from, to)) => line_from(way * F64(from), way * F64(to)))
  hovered: List<Point> = if has_reference { [way * F64(pieces[0].0)] } else { [] }
  compare(shapes, way * F64(start), hovered, :nothing)
}

test "they're the plain version's for a zero offset, from a start on or beside some shapes" (
  drawn: [Drawn; 2],
  ends: [Spot; 2],
  nudge: (Pick, Twelfths),
  is_x: Bool,
) {
  set_time_limit(120s)
  (end, center) = (ends[0].point(), ends[1].point())
  shapes =
    drawn.map(item => item.shape())[..] + [line_from(-end, end), arc_around(center, size(center))]
  start = unit(F64(nudge.1 * 31 + 7)) * (margin * [0.0, 0.47, 1.43][nudge.0])
  compare(shapes, start, [], if is_x { :x(0) } else { :y(0) })
}

test "they're the plain version's from a start that's just inside or outside the margin of a shape" (
  drawn: [Drawn; 4],
  pick: Pick,
  nudge: (Pick, Twelfths),
  typed: Typed,
) {
  set_time_limit(120s)
  shapes = drawn.map(item => item.shape())
  keys = key_points(0, shapes[0])
  key = keys[pick % keys.size].at
  start = key + unit(F64(nudge.1 * 31 + 7)) * (margin * [0.31, 0.97, 1.43][nudge.0])
  compare(shapes, start, [key, key_points(1, shapes[1])[0].at], typed)
}
