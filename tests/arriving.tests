// Only a move onto a point begins a pause over it.

import pointentry { Entry, Point, Shape }
import ../core/helpers { arc_around, at, line_from }
import ./drafting { adopted, entry_on, proposed }

fn wall() -> Shape { line_from(at(0, 0), at(40, 30)) }

test "the end of a line that's just been drawn isn't adopted until the pointer has left it" {
  var entry = entry_on([], reach: 2.0, start: at(0, 0))
  entry.set_step(10.0)
  entry.move_pointer(at(40, 30), 0s)
  _ = entry.place()
  _ = entry.add_shape(wall())
  entry.start_from(none)
  entry.move_pointer(at(40.1, 30), 0s)
  entry.tick(1s)
  entry.move_pointer(at(73, 52), 1s)
  expect adopted(entry).is_empty() and entry.propose().base is none
  expect proposed(entry) == at(73, 52)
  entry.type_keys("5")
  expect entry.place() fails :nothing_to_measure_from

  entry.type_keys("\u{1b}")
  entry.move_pointer(at(40.1, 30), 1s)
  entry.tick(2s)
  expect adopted(entry) == [at(40, 30)]
}

test "a tremble doesn't begin a pause again after the drawing is replaced" {
  var entry = entry_on([wall()], reach: 2.0, start: at(100, 0))
  entry.move_pointer(at(40.2, 30.2), 0s)
  if each(true, false) {
    entry.type_keys("10")
    _ = entry.place()
  }

  entry.set_shapes([wall()])
  entry.move_pointer(at(40.3, 30.2), 0s)
  entry.tick(1s)
  expect adopted(entry).is_empty()
}

test "a move onto a point begins a pause, even if the old drawing had one in the same place" {
  var entry = entry_on([wall()], reach: 2.0)
  entry.move_pointer(at(41, 30), 0s)
  entry.set_shapes([wall(), line_from(at(41, 30), at(90, 30))])
  entry.move_pointer(at(40, 30), 0s)
  entry.tick(1s)
  expect adopted(entry) == [at(40, 30)]
}

test "a point that a zoom brings within reach isn't adopted by a tremble" {
  var entry = entry_on([wall()], reach: 2.0)
  entry.move_pointer(at(43, 30), 0s)
  entry.set_reach(5.0)
  if each(true, false) { entry.forget_references() }
  entry.move_pointer(at(43.1, 30), 0s)
  entry.tick(1s)
  expect adopted(entry).is_empty()
}

test "a pause goes on through a new shape and a zoom that leave its point under the pointer" {
  var entry = entry_on([wall()], reach: 2.0)
  entry.move_pointer(at(40.2, 30.2), 0s)
  _ = entry.add_shape(line_from(at(40, 30), at(90, 30)))
  entry.set_reach(3.0)
  entry.tick(1s)
  expect adopted(entry) == [at(40, 30)]
}

// These are along the x axis, so the pointer is often within reach of several centers.
type Place = Int where 0 <= it <= 3

type Call =
  | move(Place)
  | tremble
  | wait
  | add(Place)
  | redraw([Place; 2])
  | zoom(Place)
  | forget
  | start_afresh
  | place

fn circle_at(place: Int) -> Shape { arc_around(at(F64(place), 0), 50) }

// A plain version of pausing. The pointer is always a little to the right of a place.
data Hand {
  centers: List<Int>,
  reach: F64 = 0.5,
  x: F64 = 9.2,
  // When the pause under the pointer will be over.
  due: Duration? = none,
  references: List<Point> = [],
}

fn Hand.over(self) -> Int? {
  @centers
    .filter(center => (F64(center) - @x).abs() <= @reach)
    .min_by(center => (F64(center) - @x).abs())
}

fn Hand.forget(edit self) {
  @references.clear()
  @due = none
}

test "a point is adopted just when the pointer has moved onto it and paused, whatever the calls" (
  calls: [Call; 30],
) {
  var hand = Hand { centers: [0] }, now = 0s
  var entry = Entry.new([circle_at(0)], hand.reach)
  entry.move_pointer(at(hand.x, 0), now)
  for call in calls {
    before = hand.over()
    match call {
      :move(place) => hand.x = F64(place) + 0.2
      :tremble => hand.x += 0.001
      :wait => {
        now += 200ms
        entry.tick(now)
      }
      :add(place) => {
        hand.centers.push(place)
        _ = entry.add_shape(circle_at(place))
      }
      :redraw(places) => {
        hand.centers = places.map(place => Int(place))
        entry.set_shapes(places.map(place => circle_at(place)))
      }
      :zoom(level) => {
        hand.reach = [0.1, 0.5, 1.0, 2.5][level]
        entry.set_reach(hand.reach)
      }
      :forget => entry.forget_references()
      :start_afresh => entry.start_from(none)
      :place => _ = entry.place()
    }

    if call is :redraw(_) | :forget | :start_afresh | :place { hand.forget() }
    if hand.over() != before { hand.due = none }
    if call is :move(_) | :tremble {
      entry.move_pointer(at(hand.x, 0), now)
      if hand.over() is not none and hand.over() != before { hand.due = now + 400ms }
    }

    if hand.due == now and hand.over() is some(center) {
      point = at(F64(center), 0)
      hand.references = hand.references.filter(other => other != point) + [point]
      hand.due = none
    }

    expect (adopted(entry), entry.next_tick()) == (hand.references, hand.due)
  }
}
