// The text in the fields, and the numbers that it stands for.

pub type FieldName = length | angle | x | y

pub type Typing {
  pub readonly length: Text = "",
  pub readonly angle: Text = "",
  pub readonly focus: FieldName = :length,
  // Whether the next character replaces the text in focus.
  pub readonly is_selected: Bool = false,
  // Whether something has been typed, and not all deleted. A space that replaces a selection can
  // leave both fields blank, but it only begins the next number.
  pub readonly is_begun: Bool = false,
}

pub fn Typing.new() -> Typing { Typing {} }

// A character that belongs in no number still goes into the field, where it's reported. Dropping
// it would turn "1,5" into 15.
pub fn Typing.press(edit self, key: Char) {
  spec kept = if old @is_selected { "" } else { (old self).in_focus() }

  claim if not (old self).is_command(key) {
    @focus == old @focus
      and not @is_selected
      and if @focus is :length {
        @length == kept + "{key}" and @angle == old @angle
      } else {
        @angle == kept + "{key}" and @length == old @length
      }
  }

  claim if key == '\t' or (key == '<' and (old self).is_command(key)) {
    @length == old @length and @angle == old @angle and @is_selected == not @in_focus().is_blank()
  }

  claim @is_begun == (not @is_blank() or (old @is_begun and not deletes(key)))

  edit text = if @focus is :length { @length } else { @angle }
  match key {
    '\t' => @enter(if @focus is :length { :angle } else { :length })
    '<' if @focus is :length or @is_selected or text.is_blank() => @enter(:angle)
    '\u{8}' | '\u{7f}' => {
      _ = text.pop()
      @is_selected = false
      @is_begun = false
    }
    '\u{1b}' => self = Typing.new()
    else => {
      if @is_selected { text.clear() }
      text.push_char(key)
      @is_selected = false
    }
  }

  if not @is_blank() { @is_begun = true }
}

fn Typing.enter(edit self, field: FieldName) {
  @focus = field
  @is_selected = @text_of(field) is not none
}

// The key deletes or changes field. A "<" in an angle that's being typed has nowhere to go.
spec fn Typing.is_command(self, key: Char) -> Bool {
  key == '\t'
    or deletes(key)
    or (key == '<' and (@focus is :length or @is_selected or @text_of(:angle) is none))
}

// The key is Backspace, in either of its forms, or Escape.
pub spec fn deletes(key: Char) -> Bool { key is '\u{8}' | '\u{7f}' | '\u{1b}' }

// On coming into a field, what's typed is never joined to what was there.
pub proof fn entering_begins_afresh(typing: Typing, move: Char, key: Char) {
  spec entered = typing.after(move)

  claim if entered.focus != typing.focus and not entered.is_command(key) {
    entered.in_focus().is_blank() or entered.after(key).in_focus() == "{key}"
  }
}

fn Typing.after(self, key: Char) -> Typing {
  var typing = copy self
  typing.press(key)
  typing
}

spec fn Typing.in_focus(self) -> Str {
  if @focus is :length { @length } else { @angle }
}

// Returns what's been typed in a field, or none if that's blank.
pub fn Typing.text_of(self, field: FieldName) -> Str? {
  text = match field {
    :length => @length[..]
    :angle => @angle[..]
    :x | :y => ""
  }

  if text.is_blank() { none } else { text }
}

pub fn Typing.is_blank(self) -> Bool { @text_of(:length) is none and @text_of(:angle) is none }

// Reads a decimal, a fraction or a mixed number, such as "12.5", "3/8" or "-1 3/8".
pub fn read_number(text: Str) -> F64? {
  claim if result is some(number) { number.is_finite() and has_no_stray_character(text) }

  signed = text.trim()
  if signed.strip_prefix("-") is some(rest) { return -(try read_unsigned(rest)) }
  read_unsigned(signed.trim_prefix("+"))
}

spec fn has_no_stray_character(text: [u8]) -> Bool {
  every c in text { c.is_digit() or c.is_space() or c is '.' | '/' | '+' | '-' }
}

fn read_unsigned(text: Str) -> F64? {
  claim if result is not none { has_no_stray_character(text) }

  number = match text.cut(' ') {
    (whole, some(fraction)) => (try read_digits(whole)) + (try read_fraction(fraction.trim()))
    (_, none) => try if text.has('/') { read_fraction(text) } else { read_decimal(text) }
  }

  if number.is_finite() { number } else { none }
}

fn read_fraction(text: Str) -> F64? {
  claim if result is not none { has_no_stray_character(text) }

  (numerator, denominator) = text.cut('/')
  (try read_digits(numerator)) / (try read_digits(try denominator))
}

// An exponent is refused, since a stray "e" between digits would give a wildly different number.
fn read_decimal(text: Str) -> F64? {
  claim if result is not none { has_no_stray_character(text) }
  claim if result == 0.0 {
    every c in text.bytes { c is '0' | '.' }
  }

  if not text.bytes.all(c => c.is_digit() or c == '.') { return none }
  number = try text.to_float()

  // A number that's too small for a float mustn't become zero, which is a length that can be
  // placed.
  has_underflowed = number == 0.0 and text.bytes.any(c => c is '1'..='9')
  if has_underflowed { F64.smallest_normal() } else { number }
}

fn read_digits(text: Str) -> F64? {
  if text.has('.') { none } else { read_decimal(text) }
}
