// Pausing over an endpoint or a center adopts it, and only a move onto it begins a pause.

import pointentry { Entry, Point, Settings, Shape }
import ../core/helpers { arc_around, at, line_from }
import ./drafting { adopted, entry_on, pause_over, proposed }

fn shapes() -> List<Shape> { [line_from(at(0, 0), at(10, 0)), arc_around(at(30, 30), 5)] }

test "a pause adopts the point, even if the hand trembles" {
  var entry = entry_on(shapes(), reach: 1.0)
  entry.move_pointer(at(10.3, 0.2), 1s)
  entry.move_pointer(at(9.8, -0.1), 1300ms)
  expect entry.next_tick() == 1400ms
  entry.tick(1399ms)
  expect adopted(entry).is_empty()
  entry.tick(1400ms)
  expect adopted(entry) == [at(10, 0)]
  expect entry.next_tick() is none
}

test "typing doesn't interrupt a pause" {
  var entry = entry_on(shapes(), reach: 1.0)
  entry.move_pointer(at(10.3, 0.2), 0s)
  entry.type_keys(each("5", "\t", "\u{1b}"))
  entry.tick(400ms)
  expect adopted(entry) == [at(10, 0)]
}

test "a pause counts when it's only noticed as the pointer moves on" {
  var entry = entry_on(shapes(), reach: 1.0)
  entry.move_pointer(at(30, 30), 0s)
  entry.move_pointer(at(0, 0), 2s)
  expect adopted(entry) == [at(30, 30)]
}

test "passing over points, or resting elsewhere, adopts nothing" {
  var entry = entry_on(shapes(), reach: 1.0)
  for step, point in [at(0, 0), at(10, 0), at(0, 0), at(5, 0), at(0, 0), at(35, 30)] {
    entry.move_pointer(point, 300ms * step)
  }

  entry.tick(1h)
  expect adopted(entry).is_empty()
}

test "a point that's no longer under the pointer isn't adopted" {
  var entry = entry_on(shapes(), reach: 1.0)
  entry.move_pointer(at(10.5, 0), 0s)
  if each(true, false) { entry.set_reach(0.1) } else { entry.set_shapes([]) }
  entry.tick(1s)
  expect adopted(entry).is_empty()
}

test "the reference that was paused over longest ago makes room" {
  var entry = Entry.new(shapes(), 1.0, Settings { pause: 1s, max_references: 2 })
  pause_over(edit entry, [at(0, 0), at(10, 0), at(0, 0)])
  expect adopted(entry) == [at(10, 0), at(0, 0)]
  pause_over(edit entry, [at(30, 30)])
  expect adopted(entry) == [at(0, 0), at(30, 30)]
}

test "forgotten references don't come back under a resting pointer" {
  var entry = entry_on(shapes(), reach: 1.0)
  pause_over(edit entry, [at(0, 0)])
  entry.move_pointer(at(10, 0), 1s)
  if each(true, false) { entry.forget_references() } else { _ = entry.place() }
  entry.tick(1h)
  expect adopted(entry).is_empty()
}

test "with no start, typed values are measured from the reference that was newest at the time" {
  var entry = entry_on(shapes(), reach: 1.0)
  pause_over(edit entry, [at(0, 0), at(10, 0)])
  entry.type_keys("5<90")
  pause_over(edit entry, [at(30, 30)])
  expect entry.propose().outcome == :point(at(10, 5))
  entry.type_keys("\u{1b}5<90")
  expect entry.place() == at(30, 35)
}

test "values that were typed too early are measured from the first reference" {
  var entry = entry_on(shapes(), reach: 1.0)
  entry.type_keys("5<90")
  expect entry.place() fails :nothing_to_measure_from
  pause_over(edit entry, [at(10, 0), at(0, 0)])
  expect entry.place() == at(10, 5)
}

test "the nearest of several points within reach is the one that's adopted" {
  var entry = entry_on([line_from(at(0, 0), at(0.6, 0)), arc_around(at(0.3, 0.5), 5)], reach: 1.0)
  (pointer, nearest) =
    each((at(0.1, 0), at(0, 0)), (at(0.5, 0), at(0.6, 0)), (at(0.3, 0.4), at(0.3, 0.5)))
  pause_over(edit entry, [pointer])
  expect adopted(entry) == [nearest]
}

test "the pause starts again when another point becomes the nearest" {
  var entry = entry_on([line_from(at(0, 0), at(0.6, 0))], reach: 1.0)
  entry.move_pointer(at(0.2, 0), 0s)
  entry.move_pointer(at(0.4, 0), 300ms)
  expect entry.next_tick() == 700ms
  entry.tick(700ms)
  expect adopted(entry) == [at(0.6, 0)]
}

test "a new shape ends a pause only if it has a point that's nearer to the pointer" {
  var entry = entry_on(shapes(), reach: 1.0)
  entry.move_pointer(at(10.5, 0), 0s)
  (end, is_adopted) = each((at(10.6, 0), false), (at(11.2, 0), true), (at(10, 0), true))
  _ = entry.add_shape(each(line_from(at(50, 50), end), arc_around(end, 9)))
  entry.tick(1s)
  expect adopted(entry) == if is_adopted { [at(10, 0)] } else { [] }
}

fn wall() -> Shape { line_from(at(0, 0), at(40, 30)) }

test "the end of a line that's just been drawn isn't adopted until the pointer has left it" {
  var entry = entry_on([], reach: 2.0, start: at(0, 0))
  entry.set_step(10.0)
  entry.move_pointer(at(40, 30), 0s)
  _ = entry.place()
  _ = entry.add_shape(wall())
  entry.start_from(none)
  entry.move_pointer(at(40.1, 30), 0s)
  entry.tick(1s)
  entry.move_pointer(at(73, 52), 1s)
  expect adopted(entry).is_empty() and entry.propose().base is none
  expect proposed(entry) == at(73, 52)
  entry.type_keys("5")
  expect entry.place() fails :nothing_to_measure_from

  entry.type_keys("\u{1b}")
  entry.move_pointer(at(40.1, 30), 1s)
  entry.tick(2s)
  expect adopted(entry) == [at(40, 30)]
}

test "a tremble doesn't begin a pause again after the drawing is replaced" {
  var entry = entry_on([wall()], reach: 2.0, start: at(100, 0))
  entry.move_pointer(at(40.2, 30.2), 0s)
  if each(true, false) {
    entry.type_keys("10")
    _ = entry.place()
  }

  entry.set_shapes([wall()])
  entry.move_pointer(at(40.3, 30.2), 0s)
  entry.tick(1s)
  expect adopted(entry).is_empty()
}

test "a move onto a point begins a pause, even if the old drawing had one in the same place" {
  var entry = entry_on([wall()], reach: 2.0)
  entry.move_pointer(at(41, 30), 0s)
  entry.set_shapes([wall(), line_from(at(41, 30), at(90, 30))])
  entry.move_pointer(at(40, 30), 0s)
  entry.tick(1s)
  expect adopted(entry) == [at(40, 30)]
}

test "a point that a zoom brings within reach isn't adopted by a tremble" {
  var entry = entry_on([wall()], reach: 2.0)
  entry.move_pointer(at(43, 30), 0s)
  entry.set_reach(5.0)
  if each(true, false) { entry.forget_references() }
  entry.move_pointer(at(43.1, 30), 0s)
  entry.tick(1s)
  expect adopted(entry).is_empty()
}

test "a pause goes on through a new shape and a zoom that leave its point under the pointer" {
  var entry = entry_on([wall()], reach: 2.0)
  entry.move_pointer(at(40.2, 30.2), 0s)
  _ = entry.add_shape(line_from(at(40, 30), at(90, 30)))
  entry.set_reach(3.0)
  entry.tick(1s)
  expect adopted(entry) == [at(40, 30)]
}

// These are along the x axis, so the pointer is often within reach of several centers.
type Place = Int where 0 <= it <= 3

type Call =
  | move(Place)
  | tremble
  | wait
  | add(Place)
  | redraw([Place; 2])
  | zoom(Place)
  | forget
  | start_afresh
  | place

fn circle_at(place: Int) -> Shape { arc_around(at(F64(place), 0), 50) }

// A plain version of pausing. The pointer is always a little to the right of a place.
data Hand {
  centers: List<Int>,
  reach: F64 = 0.5,
  x: F64 = 9.2,
  // When the pause under the pointer will be over.
  due: Duration? = none,
  references: List<Point> = [],
}

fn Hand.over(self) -> Int? {
  @centers
    .filter(center => (F64(center) - @x).abs() <= @reach)
    .min_by(center => (F64(center) - @x).abs())
}

fn Hand.forget(edit self) {
  @references.clear()
  @due = none
}

test "a point is adopted just when the pointer has moved onto it and paused, whatever the calls" (
  calls: [Call; 30],
) {
  var hand = Hand { centers: [0] }, now = 0s
  var entry = Entry.new([circle_at(0)], hand.reach)
  entry.move_pointer(at(hand.x, 0), now)
  for call in calls {
    before = hand.over()
    match call {
      :move(place) => hand.x = F64(place) + 0.2
      :tremble => hand.x += 0.001
      :wait => {
        now += 200ms
        entry.tick(now)
      }
      :add(place) => {
        hand.centers.push(place)
        _ = entry.add_shape(circle_at(place))
      }
      :redraw(places) => {
        hand.centers = places.map(place => Int(place))
        entry.set_shapes(places.map(place => circle_at(place)))
      }
      :zoom(level) => {
        hand.reach = [0.1, 0.5, 1.0, 2.5][level]
        entry.set_reach(hand.reach)
      }
      :forget => entry.forget_references()
      :start_afresh => entry.start_from(none)
      :place => _ = entry.place()
    }

    if call is :redraw(_) | :forget | :start_afresh | :place { hand.forget() }
    if hand.over() != before { hand.due = none }
    if call is :move(_) | :tremble {
      entry.move_pointer(at(hand.x, 0), now)
      if hand.over() is not none and hand.over() != before { hand.due = now + 400ms }
    }

    if hand.due == now and hand.over() is some(center) {
      point = at(F64(center), 0)
      hand.references = hand.references.filter(other => other != point) + [point]
      hand.due = none
    }

    expect (adopted(entry), entry.next_tick()) == (hand.references, hand.due)
  }
}

type Stop = Int where 0 <= it <= 6
type Tenths = Int where 0 <= it <= 6

test "the references are the last four points that were paused over" (moves: List<(Stop, Tenths)>) {
  // There's a center at every place but 0.
  var entry = entry_on(List.filled_by(6, i => arc_around(at(F64(i + 1) * 10.0, 0), 3)), reach: 1.0)
  var expected = List<Point>(), now = 0s, last = 0, rested = 0
  for (place, tenths) in moves {
    point = at(F64(place) * 10.0, 0)
    entry.move_pointer(point + at(0.1, 0) * F64(tenths), now)
    now += 100ms * tenths
    entry.tick(now)
    rested = if place == last { rested + tenths } else { tenths }
    last = place
    if place != 0 and rested >= 4 {
      expected = expected.filter(other => other != point) + [point]
    }

    expect entry.propose().references.map(key => key.at) == expected.last_items(4)
  }
}
