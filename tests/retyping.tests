// Going back to a field replaces its text.

import pointentry { Entry, Field }
import ../core/helpers { at, line_from }
import ./drafting { entry_on, pause_over, proposes }

test "a number that's typed on returning to a field replaces the old one" {
  var entry = entry_on([], at(0, 0))
  entry.move_pointer(at(10, 10), 0s)
  (keys, x, y) = each(
    ("10\t45\t20", 14.142, 14.142),
    ("10\t45\t\u{8}5", 10.607, 10.607),
    ("<30\t25<45", 17.678, 17.678),
    ("10\t45\t\t<30", 8.660, 5.0),
  )

  entry.type_keys(keys)
  expect proposes(entry, x, y)
}

test "replacing text doesn't move a pinned base, even if it begins with a space" {
  var entry = entry_on([line_from(at(0, 0), at(100, 0))])
  pause_over(edit entry, [at(0, 0)])
  entry.type_keys("10")
  pause_over(edit entry, [at(100, 0)])
  for key in each("\t\t20<90", "\t\t 20<90").chars {
    entry.type_keys("{key}")
    entry.tick(1h)
  }

  expect entry.place() == at(0, 20)
}

type Key = one | two | space | tab | less | backspace | escape

table text_of(key: Key) -> Str {
  :one       => "1"
  :two       => "2"
  :space     => " "
  :tab       => "\t"
  :less      => "<"
  :backspace => "\u{8}"
  :escape    => "\u{1b}"
}

fn focused(entry: Entry) -> Field {
  entry.propose().fields.first_where(field => field.has_focus) else panic("a field has the focus")
}

test "whatever was typed before, a field that's just been entered holds only the new number" (
  before: List<Key>,
  number: u16,
) {
  var entry = entry_on([], at(0, 0))
  for key in before { entry.type_keys(text_of(key)) }
  entry.type_keys(
    if focused(entry).name is :length { each("\t", "<", "<<") } else { each("\t", "\t\t", "\t<") }
  )
  entry.type_keys("{number}")
  expect focused(entry).text.trim() == "{number}"
}
