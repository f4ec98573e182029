// Going back to a field replaces its text.

import pointentry { Entry, Field }
import ../core/helpers { at, line_from }
import ./drafting { entry_on, pause_over, proposes, texts }

test "a number that's typed on returning to a field replaces the old one" {
  var entry = entry_on([], reach: 1.0, start: at(0, 0))
  entry.move_pointer(at(10, 10), 0s)
  (keys, x, y) = each(
    ("10\t45\t20", 14.142, 14.142),
    ("10\t45\t\u{8}5", 10.607, 10.607),
    ("<30\t25<45", 17.678, 17.678),
    ("10\t45\t\t<30", 8.660, 5.0),
  )

  entry.type_keys(keys)
  expect proposes(entry, x, y)
}

test "replacing text doesn't move a pinned base, even if it begins with a space" {
  var entry = entry_on([line_from(at(0, 0), at(100, 0))], reach: 1.0)
  pause_over(edit entry, [at(0, 0)])
  entry.type_keys("10")
  pause_over(edit entry, [at(100, 0)])
  for key in each("\t\t20<90", "\t\t 20<90").chars {
    entry.type_keys("{key}")
    entry.tick(1h)
  }

  expect entry.place() == at(0, 20)
}

test "a field says when its text is selected" {
  var entry = entry_on([], reach: 1.0, start: at(0, 0))
  entry.move_pointer(at(10, 10), 0s)
  (keys, length, angle, selected) = each(
    ("10\t", "10", "45.00", [false, false]),
    ("10\t45\t", "10", "45", [true, false]),
    ("10\t45\t20", "20", "45", [false, false]),
    ("10\t45\t\u{8}", "1", "45", [false, false]),
    ("10\t45\t\t", "10", "45", [false, true]),
    ("10\t45\t<<", "10", "45", [false, true]),
    ("10\t45\t<\u{8}<", "10", "4<", [false, false]),
    ("10\t45\t\u{1b}", "14.14", "45.00", [false, false]),
    ("1,5\t\t", "1,5", "", [true, false]),
    (" \t\t", "14.14", "45.00", [false, false]),
  )

  entry.type_keys(keys)
  expect texts(entry)[..2] == [length, angle]
  expect entry.propose().fields.map(field => field.is_selected) == selected[..] + [false, false]
}

test "deleting the space that replaced a number lets go of the base" {
  var entry = entry_on([line_from(at(0, 0), at(100, 0))], reach: 1.0)
  pause_over(edit entry, [at(0, 0)])
  entry.type_keys("10\t\t ")
  pause_over(edit entry, [at(100, 0)])
  expect entry.propose().base == at(0, 0)
  entry.type_keys(each("\u{8}", "\u{1b}"))
  expect entry.propose().base == at(100, 0)
}

type Key = one | two | space | tab | less | x | y | backspace | escape

table text_of(key: Key) -> Str {
  :one       => "1"
  :two       => "2"
  :space     => " "
  :tab       => "\t"
  :less      => "<"
  :x         => "x"
  :y         => "Y"
  :backspace => "\u{8}"
  :escape    => "\u{1b}"
}

fn focused(entry: Entry) -> Field {
  entry.propose().fields.first_where(field => field.has_focus) else panic("a field has the focus")
}

test "whatever was typed before, a field that's just been entered holds only the new number" (
  before: List<Key>,
  number: u16,
) {
  var entry = entry_on([], reach: 1.0, start: at(0, 0))
  for key in before { entry.type_keys(text_of(key)) }
  entry.type_keys(match focused(entry).name {
    :length => each("\t", "<", "<<", "\tx", "\t\ty")
    :angle => each("\t", "\t\t", "\t<", "x", "yy")
    :x => each("\t", "\t\t", "<", "y", "yx")
    :y => each("\t", "\t\t", "<", "x", "xy")
  })

  entry.type_keys("{number}")
  expect focused(entry).text.trim() == "{number}"
}
