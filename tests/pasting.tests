// Line ends and other stray characters never make one number out of two.

import pointentry { FieldName }
import ../core/helpers { at }
import ./drafting { entry_on, proposed, texts }

test "two pasted lines, or two angles, aren't run together into one number" {
  var entry = entry_on([], reach: 1.0, start: at(0, 0))
  (keys, field) = each(
    ("12\n5<0", FieldName.length),
    ("10<45\r\n20<90", FieldName.angle),
    ("25<30<45", FieldName.angle),
  )

  entry.type_keys(keys)
  expect entry.propose().outcome == :problem(:not_a_number(field))
}

test "a pasted line that ends in a space isn't added to a fraction on the next" {
  var entry = entry_on([], reach: 1.0, start: at(0, 0))
  entry.move_pointer(at(50, 0), 0s)
  (keys, field) = each(
    ("12 \n3/8", FieldName.length),
    ("12 \r\n3/8", FieldName.length),
    ("10<22 \n1/2", FieldName.angle),
    ("x12 \n\n1/2y0", FieldName.x),
  )

  entry.type_keys(keys)
  expect entry.propose().outcome == :problem(:not_a_number(field))
  entry.type_keys("\u{1b}12  3/8\r\n")
  expect entry.place() == at(12.375, 0)
}

test "Enter, or a line's end around what's pasted, leaves nothing in the field" {
  var entry = entry_on([], reach: 1.0, start: at(0, 0))
  for keys in ["\r", "\n25<", "90\r\n", "\n"] { entry.type_keys(keys) }
  expect texts(entry) == ["25", "90", "0.00", "25.00"]
  expect entry.place() == at(0, 25)
}

test "a number that's split across calls at a line's end is joined, but not within one call" {
  var entry = entry_on([], reach: 2.0, start: at(0, 0), keys: "12\n")
  entry.move_pointer(at(50, 0), 0s)
  entry.type_keys("5")
  expect proposed(entry) == at(125, 0)
  entry.type_keys("\u{1b}")
  entry.type_keys("12\n5")
  expect entry.propose().outcome == :problem(:not_a_number(:length))
}

test "no character between two digits is passed over" (drawn: Char) {
  key = each(drawn, Char(u8(each(0..128))))
  (before, joined) = each(("", "15"), ("<", "<15"))
  var entry = entry_on([], reach: 1.0, start: at(0, 0))
  entry.move_pointer(at(30, 40), 0s)
  var without = copy entry
  entry.type_keys("{before}1{key}5")
  without.type_keys(joined)
  expect proposed(entry) != proposed(without)
}
