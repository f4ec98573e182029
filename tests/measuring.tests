// Measuring from a reference, even when there's a start.

import pointentry { Entry, NoReference, Point, Settings }
import ../core/helpers { Spot, at, line_from }
import ./drafting { adopted, corners, entry_on, pause_over, proposed, proposes, texts, walls }

fn measure_from(edit entry: Entry, corner: Point) {
  pause_over(edit entry, [corner])
  entry.measure_from_reference()
}

test "with no reference, the call says so and changes nothing" {
  var entry = entry_on(walls(), reach: 60.0, start: at(1500, 0))
  entry.type_keys(each("", "5<0"))
  before = entry.propose()
  expect entry.measure_from_reference() fails NoReference {}
  expect entry.propose() == before and before.base == at(1500, 0)
  expect "{NoReference {}}" == "there's no reference to measure from"
}

test "a chosen reference stays the base through Backspace and other pauses, until Escape" {
  var entry = entry_on(walls(), reach: 60.0, start: at(1500, 0))
  measure_from(edit entry, at(6000, 4000))
  entry.move_pointer(at(5150, 4010), 1s)
  entry.type_keys("900")
  expect proposes(entry, 5100, 4000)
  entry.type_keys("\u{8}\u{8}\u{8}")
  pause_over(edit entry, [at(0, 4000)])
  expect entry.propose().base == at(6000, 4000)
  entry.type_keys("x-450y-300")
  expect proposed(entry) == at(5550, 3700)
  entry.type_keys("\u{1b}")
  expect entry.propose().base == at(1500, 0)
}

test "what's typed is kept, and is measured from the reference that's newest at each call" {
  var entry = entry_on(walls(), reach: 60.0, start: at(1500, 0))
  entry.type_keys("x-450y-300")
  expect proposed(entry) == at(1050, -300)
  pause_over(edit entry, [at(6000, 4000)])
  expect proposed(entry) == at(1050, -300)
  entry.measure_from_reference()
  expect proposed(entry) == at(5550, 3700)
  pause_over(edit entry, [at(6000, 0)])
  expect proposed(entry) == at(5550, 3700)
  entry.measure_from_reference()
  expect proposed(entry) == at(5550, -300)
  entry.forget_references()
  expect entry.measure_from_reference() fails NoReference {}
  expect entry.place() == at(5550, -300)
  expect entry.start == at(5550, -300) and entry.propose().base == at(5550, -300)
}

test "a chosen base outlasts its reference and its drawing, but not starting afresh" {
  var entry = Entry.new(walls(), 60.0, Settings { max_references: 1 })
  entry.start_from(each<Point?>(at(1500, 0), none))
  measure_from(edit entry, at(6000, 4000))
  pause_over(edit entry, [at(0, 0)])
  expect adopted(entry) == [at(0, 0)] and entry.propose().base == at(6000, 4000)
  entry.set_shapes([])
  entry.move_pointer(at(6010, 3000), 1s)
  expect entry.propose().clues == [:pointer]
  expect texts(entry) == ["1000.05", "270.57", "10.00", "-1000.00"]
  start = each<Point?>(at(7, 8), none)
  entry.start_from(start)
  expect entry.propose().base == start
}

test "with no start, the call moves a pinned base, and Escape leaves the newest reference" {
  var entry = entry_on(walls(), reach: 60.0)
  pause_over(edit entry, [at(0, 0)])
  entry.type_keys("x5y5")
  measure_from(edit entry, at(6000, 0))
  pause_over(edit entry, [at(0, 4000)])
  expect proposed(entry) == at(6005, 5)
  entry.type_keys("\u{1b}x5y5")
  expect proposed(entry) == at(5, 4005)
}

test "the margin and an angle's least length go by the chosen base, and not the start" {
  var entry = entry_on(walls(), reach: 60.0, start: at(0, 0))
  measure_from(edit entry, at(6000, 4000))
  entry.type_keys("<45")
  entry.move_pointer(at(6005, 4001), 1s)
  expect proposes(entry, 6042.426, 4042.426) and entry.propose().clues.last() == :pointer
  entry.type_keys("\u{8}\u{8}180")
  entry.move_pointer(at(5, 5), 1s)
  expect proposed(entry) == at(0, 4000) and entry.propose().clues.last() is some(:key_point(_))
}

test "the start keeps its guides, and the typed line is drawn from the chosen base" {
  var entry = entry_on(walls(), reach: 60.0, start: at(1500, 0))
  measure_from(edit entry, at(6000, 4000))
  entry.type_keys("y-900")
  entry.move_pointer(at(1520, 2000), 1s)
  expect proposed(entry) == at(1500, 3100)
  expect entry.propose().construction_lines.map(line => line.from) == [at(6000, 4000), at(1500, 0)]
}

type Corner = Int where 0 <= it <= 3
type Key = Int where 0 <= it <= 7
type Call = move(Spot) | pause(Corner) | zoom(Corner) | key(Key) | forget | redraw | measure

test "once a reference is chosen, only choosing again moves the base" (
  start: Spot?,
  calls: List<Call>,
) {
  var entry = Entry.new(walls(), 60.0, Settings { max_references: 2 })
  entry.start_from(start.map(spot => spot.point()))
  var base = corners[2]
  measure_from(edit entry, base)
  for call in calls {
    match call {
      :move(spot) => entry.move_pointer(spot.point() * 1000.0, 0s)
      :pause(corner) => {
        entry.move_pointer(corners[corner], 0s)
        entry.tick(1s)
      }
      :zoom(power) => entry.set_reach((20.0).powi(power))
      :key(i) => entry.type_keys(["1", "-", " ", "x", "y", "<", "\t", "\u{8}"][i])
      :forget => entry.forget_references()
      :redraw => entry.set_shapes(walls())
      :measure => {
        base = adopted(entry).last() else base
        entry.measure_from_reference() catch _ {}
      }
    }

    expect entry.propose().base == base
  }
}
