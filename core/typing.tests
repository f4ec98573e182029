fn after(keys: Str) -> (Text, Text, FieldName) {
  var typing = Typing.new()
  for key in keys.chars { typing.press(key) }
  (typing.length, typing.angle, typing.focus)
}

test "Tab goes to the other field, and < to the angle" {
  expect after("25") == ("25", "", :length)
  expect after("25\t30") == ("25", "30", :angle)
  expect after("2\t30\t5") == ("25", "30", :length)
  expect after("25<3<0") == ("25", "30", :angle)
}

test "Backspace deletes a character from the field in focus, and Escape clears both" {
  expect after("25<30°\u{8}\u{7f}") == ("25", "3", :angle)
  expect after("25<\u{8}") == ("25", "", :angle)
  expect after("25<30\u{1b}") == ("", "", :length)
}

test "a stray character is kept, and a line's end isn't" {
  expect after("1,5\r\n") == ("1,5", "", :length)
}

test "decimals, fractions and mixed numbers are read" {
  (text, number) = each(
    ("12.5", 12.5),
    (".5", 0.5),
    ("5.", 5.0),
    (" +007 ", 7.0),
    ("-30", -30.0),
    ("3/8", 0.375),
    ("1 3/8", 1.375),
    ("-1  1/2", -1.5),
  )

  expect read_number(text) == number
}

test "nothing else is a number" {
  text = each(
    "",
    "-",
    ".",
    "1,5",
    "1.2.3",
    "5mm",
    "1e3",
    "nan",
    "inf",
    "--5",
    "+-5",
    "++5",
    "- 5",
    "1 2",
    "3/",
    "/8",
    "1/0",
    "0/0",
    "1/2/3",
    "1.5/2",
    "1.5 1/2",
    "1 -1/2",
    "1-1/2",
    "- 1/2",
    "٣",
  )

  expect read_number(text) is none
  expect read_number("9".repeat(400)) is none
}

test "what's written is read back" (whole: u32, part: u8) {
  expect read_number("{whole} {part}/256") == F64(whole) + F64(part) / 256.0
  expect read_number("-{whole}.{part.zero_pad(3)}") == -F64(Int(whole) * 1000 + part) / 1000.0
}
