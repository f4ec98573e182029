fn typed(keys: Str) -> Typing {
  var typing = Typing.new()
  for key in keys.chars { typing.press(key) }
  typing
}

fn after(keys: Str) -> (Text, Text, FieldName) {
  typing = typed(keys)
  (typing.length, typing.angle, typing.focus)
}

// Shows all four fields, with a caret after the one in focus, or brackets if that's selected.
fn shown(keys: Str) -> Text {
  typing = typed(keys)
  FieldName.all
    .map(field => {
      text = typing.contents(field)
      if field != typing.focus {
        "{text}"
      } else if typing.is_selected {
        "[{text}]"
      } else {
        "{text}^"
      }
    })
    .join("|")
}

test "x and y go to their fields, unless they're in a length or their own field that's midway" {
  (keys, fields) = each(
    ("x", "||^|"),
    ("Y2X1", "||1^|2"),
    ("x1y2x", "||[1]|2"),
    ("x1y2xx", "||[1]|2"),
    ("x1y2x3", "||3^|2"),
    ("x1y2x\u{8}x3", "||3^|2"),
    ("x12y2x\u{8}x", "||1x^|2"),
    ("<35y7", "|35||7^"),
    (" x5", " ||5^|"),
    ("50\t\tx5", "50||5^|"),
    ("1200x600", "1200x600^|||"),
    ("1200 Y", "1200 Y^|||"),
    ("x1X2", "||1X2^|"),
    ("y-y", "|||-y^"),
  )

  expect shown(keys) == fields
}

test "from an offset, Tab goes to the other and < to the angle, and Escape clears all four" {
  (keys, fields) = each(
    ("x1\t2", "||1|2^"),
    ("y2\t1\t", "||1|[2]"),
    ("x1<3", "|3^|1|"),
    ("<3y2<", "|[3]||2"),
    ("y2<\t5", "5^|||2"),
    ("x12\u{8}", "||1^|"),
    ("5<3x1y2\u{1b}", "^|||"),
  )

  expect shown(keys) == fields
}

test "Tab goes to the other field, and < to the angle" {
  expect after("25") == ("25", "", :length)
  expect after("25\t30") == ("25", "30", :angle)
  expect after("2\t30\t5") == ("5", "30", :length)
  expect after("25\t<<30") == ("25", "30", :angle)
  expect after("2<30\t5<") == ("5", "30", :angle)
}

test "Backspace deletes a character from the field in focus, and Escape clears every field" {
  expect after("25<30°\u{8}\u{7f}") == ("25", "3", :angle)
  expect after("25<\u{8}") == ("25", "", :angle)
  expect after("25<30\u{1b}") == ("", "", :length)
}

test "a stray character is kept, and so is a < in an angle that's been begun" {
  expect after("1,5") == ("1,5", "", :length)
  expect after("25<3<0") == ("25", "3<0", :angle)
}

test "decimals, fractions and mixed numbers are read" {
  (text, number) = each(
    ("12.5", 12.5),
    (".5", 0.5),
    ("5.", 5.0),
    (" +007 ", 7.0),
    ("-30", -30.0),
    ("3/8", 0.375),
    ("1 3/8", 1.375),
    ("-1  1/2", -1.5),
  )

  expect read_number(text) == number
}

test "nothing else is a number" {
  text = each(
    "",
    "-",
    ".",
    "1,5",
    "1.2.3",
    "5mm",
    "1e3",
    "nan",
    "inf",
    "--5",
    "+-5",
    "++5",
    "- 5",
    "1 2",
    "3/",
    "/8",
    "1/0",
    "0/0",
    "1/2/3",
    "1.5/2",
    "1.5 1/2",
    "1 -1/2",
    "1-1/2",
    "- 1/2",
    "٣",
  )

  expect read_number(text) is none
  expect read_number("9".repeat(400)) is none
}

test "what's written is read back" (whole: u32, part: u8) {
  expect read_number("{whole} {part}/256") == F64(whole) + F64(part) / 256.0
  expect read_number("-{whole}.{part.zero_pad(3)}") == -F64(Int(whole) * 1000 + part) / 1000.0
}

// The value of a run of digits that isn't empty.
fn plain_digits(text: Str) -> F64? {
  var value = 0
  for c in text.bytes { value = value * 10 + Int(try c.to_digit(10)) }
  if text.is_empty() { none } else { F64(value) }
}

fn plain_fraction(text: Str) -> F64? {
  [above, below] = text.split('/').list() else return none
  divisor = try plain_digits(below)
  if divisor == 0.0 { none } else { (try plain_digits(above)) / divisor }
}

fn plain_unsigned(word: Str) -> F64? {
  match word.split('.').list() {
    [whole] => plain_digits(whole) else plain_fraction(whole)
    [whole, part] => (try plain_digits("{whole}{part}")) / F64((10).pow(part.size))
    else => none
  }
}

// Reads a number a word at a time, without std's parser for floats.
fn plain_number(text: Str) -> F64? {
  words = text.trim().split(' ').filter(word => not word.is_empty())
  first = try words.first()
  sign = if first.starts_with("-") { -1.0 } else { 1.0 }
  unsigned = if first[0] is '-' | '+' { first[1..] } else { first }
  match words {
    [_] => sign * (try plain_unsigned(unsigned))
    [_, fraction] => sign * ((try plain_digits(unsigned)) + (try plain_fraction(fraction)))
    else => none
  }
}

test "every text of up to six characters is read as the plain version reads it" {
  keys = "03./ -+e,\n"
  for size in 0..=6 {
    for code in 0..keys.size.pow(size) {
      var text = ""
      for place in 0..size {
        text.push_char(Char(keys[code / keys.size.pow(place) % keys.size]))
      }

      expect (text[..], read_number(text)) == (text[..], plain_number(text))
    }
  }
}

test "any other character is kept, and spoils the number wherever it's typed" (key: Char) {
  // A form feed and a line's end are white space, so they're let off along with the space.
  if "0123456789./+- \u{c}\t<\u{8}\u{7f}\u{1b}\r\n".contains("{key}") { return }
  keys = each("{key}15", "1{key}5", "15{key}", "1 {key}1/2", "1 1/2{key}")
  if keys[0] is 'x' | 'X' | 'y' | 'Y' { return }  // That goes to an offset.
  expect after(keys) == (keys, "", :length)
  expect read_number(keys) is none
}
