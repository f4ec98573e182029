// The text in the fields, and the numbers that it stands for.

pub type FieldName = length | angle | x | y

pub const escape = '\u{1b}'

pub type Typing {
  pub readonly length: Text = "",
  pub readonly angle: Text = "",
  pub readonly x: Text = "",
  pub readonly y: Text = "",
  pub readonly focus: FieldName = :length,
  // Whether the next character replaces the text in focus.
  pub readonly is_selected: Bool = false,
  // Whether something has been typed, and not all deleted. A space that replaces a selection can
  // leave every field blank, but it only begins the next number.
  pub readonly is_begun: Bool = false,
}

pub fn Typing.new() -> Typing { Typing {} }

// A character that belongs in no number still goes into the field, where it's reported. Dropping
// it would turn "1,5" into 15.
pub fn Typing.press(edit self, key: Char) {
  spec kept = if old @is_selected { "" } else { (old self).in_focus() }

  claim if not (old self).is_command(key) {
    @focus == old @focus
      and not @is_selected
      and @in_focus() == kept + "{key}"
      and every field: FieldName {
        field == @focus or @contents(field) == (old self).contents(field)
      }
  }

  claim if (old self).is_command(key) and not deletes(key) {
    (every field: FieldName { @contents(field) == (old self).contents(field) })
      and @is_selected == not @in_focus().is_blank()
  }

  // Nobody lands in an offset without pressing x or y.
  claim if (old self).is_clear_of_offsets() and key is not 'x' | 'X' | 'y' | 'Y' {
    @is_clear_of_offsets()
  }

  claim @is_begun == (not @is_blank() or (old @is_begun and not deletes(key)))

  edit text = match @focus {
    :length => @length
    :angle => @angle
    :x => @x
    :y => @y
  }

  is_midway = not @is_selected and not text.is_blank()
  match key {
    '\t' => @enter(partner(@focus))
    '<' if not (is_midway and @focus is :angle) => @enter(:angle)
    // "1200x600" is a size, and mustn't be read as a length and an offset.
    'x' | 'X' if not (is_midway and @focus is :length | :x) => @enter(:x)
    'y' | 'Y' if not (is_midway and @focus is :length | :y) => @enter(:y)
    '\u{8}' | '\u{7f}' => {
      _ = text.pop()
      @is_selected = false
      @is_begun = false
    }
    typing.escape => self = Typing.new()
    else => {
      if @is_selected { text.clear() }
      text.push_char(key)
      @is_selected = false
    }
  }

  if not @is_blank() { @is_begun = true }
}

// Returns the field that Tab goes to.
table partner(field: FieldName) -> FieldName {
  :length => :angle
  :angle  => :length
  :x      => :y
  :y      => :x
}

fn Typing.enter(edit self, field: FieldName) {
  @focus = field
  @is_selected = @text_of(field) is not none
}

// The key deletes or changes field. A field's own key has nowhere to go while that's being typed,
// and an "x" or a "y" doesn't leave a length that's being typed.
spec fn Typing.is_command(self, key: Char) -> Bool {
  key == '\t'
    or deletes(key)
    or (key == '<' and not @is_midway_in(:angle))
    or (key is 'x' | 'X' and not @is_midway_in(:length) and not @is_midway_in(:x))
    or (key is 'y' | 'Y' and not @is_midway_in(:length) and not @is_midway_in(:y))
}

spec fn Typing.is_midway_in(self, field: FieldName) -> Bool {
  @focus == field and not @is_selected and @text_of(field) is not none
}

spec fn Typing.is_clear_of_offsets(self) -> Bool {
  @focus is :length | :angle and @x.is_empty() and @y.is_empty()
}

// The key is Backspace, in either of its forms, or Escape.
pub spec fn deletes(key: Char) -> Bool { key is '\u{8}' | '\u{7f}' | '\u{1b}' }

// On coming into a field, what's typed is never joined to what was there.
pub proof fn entering_begins_afresh(typing: Typing, move: Char, key: Char) {
  spec entered = typing.after(move)

  claim if entered.focus != typing.focus and not entered.is_command(key) {
    entered.in_focus().is_blank() or entered.after(key).in_focus() == "{key}"
  }
}

fn Typing.after(self, key: Char) -> Typing {
  var typing = copy self
  typing.press(key)
  typing
}

spec fn Typing.in_focus(self) -> Str { @contents(@focus) }

fn Typing.contents(self, field: FieldName) -> Str {
  match field {
    :length => @length
    :angle => @angle
    :x => @x
    :y => @y
  }
}

// Returns what's been typed in a field, or none if that's blank.
pub fn Typing.text_of(self, field: FieldName) -> Str? {
  text = @contents(field)
  if text.is_blank() { none } else { text }
}

pub fn Typing.is_blank(self) -> Bool {
  @length.is_blank() and @angle.is_blank() and @x.is_blank() and @y.is_blank()
}

// Reads a decimal, a fraction or a mixed number, such as "12.5", "3/8" or "-1 3/8".
pub fn read_number(text: Str) -> F64? {
  claim if result is some(number) { number.is_finite() and has_no_stray_character(text.trim()) }

  signed = text.trim()
  if signed.strip_prefix("-") is some(rest) { return -(try read_unsigned(rest)) }
  read_unsigned(signed.trim_prefix("+"))
}

// Inside a number, any white space but a space is stray.
spec fn has_no_stray_character(text: [u8]) -> Bool {
  every c in text { c.is_digit() or c is ' ' | '.' | '/' | '+' | '-' }
}

fn read_unsigned(text: Str) -> F64? {
  claim if result is not none { has_no_stray_character(text) }

  number = match text.cut(' ') {
    (whole, some(fraction)) =>
      (try read_digits(whole)) + (try read_fraction(fraction.trim_chars(" ")))
    (_, none) => try if text.has('/') { read_fraction(text) } else { read_decimal(text) }
  }

  if number.is_finite() { number } else { none }
}

fn read_fraction(text: Str) -> F64? {
  claim if result is not none { has_no_stray_character(text) }

  (numerator, denominator) = text.cut('/')
  (try read_digits(numerator)) / (try read_digits(try denominator))
}

// An exponent is refused, since a stray "e" between digits would give a wildly different number.
fn read_decimal(text: Str) -> F64? {
  claim if result is not none { has_no_stray_character(text) }
  claim if result == 0.0 {
    every c in text.bytes { c is '0' | '.' }
  }

  if not text.bytes.all(c => c.is_digit() or c == '.') { return none }
  number = try text.to_float()

  // A number that's too small for a float mustn't become zero, which is a length that can be
  // placed.
  has_underflowed = number == 0.0 and text.bytes.any(c => c is '1'..='9')
  if has_underflowed { F64.smallest_normal() } else { number }
}

fn read_digits(text: Str) -> F64? {
  if text.has('.') { none } else { read_decimal(text) }
}
