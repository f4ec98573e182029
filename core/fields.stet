// The length, angle, x and y fields that are shown beside the cursor.

import ./constraint { Problem }
import ./plane { Point, Tolerance, precision }
import ./typing { FieldName, Typing }

pub type DecimalPlaces = Int where 0 <= it <= 15

pub data Field {
  name: FieldName,
  // What was typed, or else the proposed point's own value, or else nothing.
  text: Text,
  is_typed: Bool,
  has_focus: Bool,
  // Whether the problem lies in what was typed here.
  is_at_fault: Bool,
  // Whether the next character will replace the text, which should then be highlighted.
  is_selected: Bool = false,
}

// Returns the fields for a point that's being proposed.
pub fn measured_fields(
  typing: Typing,
  base: Point?,
  point: Point,
  places: DecimalPlaces,
  tolerance: Tolerance,
) -> List<Field> {
  // A typed length has an angle, even if it's shorter than the tolerance.
  shortest = if typing.is_blank() { tolerance } else { precision }
  FieldName.all.map(name => {
    var field = typed_field(typing, name)
    if not field.is_typed and base is some(from) {
      field.text = measure(name, from, point, places, shortest)
    }

    field
  })
}

// Returns the fields when there's a problem, and so no point to measure.
pub fn refused_fields(typing: Typing, problem: Problem) -> List<Field> {
  FieldName.all.map(name => {
    var field = typed_field(typing, name)
    field.is_at_fault = field.is_typed and blames(problem, name)
    field
  })
}

fn typed_field(typing: Typing, name: FieldName) -> Field {
  text = typing.text_of(name)
  Field {
    name,
    text: text else "",
    is_typed: text is not none,
    has_focus: typing.focus == name,
    is_at_fault: false,
    is_selected: typing.focus == name and typing.is_selected,
  }
}

fn measure(
  name: FieldName,
  base: Point,
  point: Point,
  places: DecimalPlaces,
  shortest: Tolerance,
) -> Text {
  match name {
    :length => base.distance_to(point).to_fixed(places)
    :angle if base.is_at(point, shortest) => ""
    // Rounding comes first, so that 359.999 is shown as 0.00.
    :angle => base.angle_to(point).round_to(places).floor_mod(360.0).to_fixed(places)
    :x => offset_text(point.x - base.x, places)
    :y => offset_text(point.y - base.y, places)
  }
}

// An offset that rounds to zero has no sign.
fn offset_text(offset: F64, places: DecimalPlaces) -> Text {
  size = offset.abs().to_fixed(places)
  if offset < 0.0 and size != (0.0).to_fixed(places) { "-{size}" } else { size }
}

fn blames(problem: Problem, name: FieldName) -> Bool {
  match problem {
    :not_a_number(field) => field == name
    :negative_length => name == :length
    :out_of_range => name != :angle
    :zero_length_with_angle => name is :length | :angle
    :nothing_to_measure_from | :too_many_values | :angle_misses_offset | :offset_exceeds_length =>
      true
    :no_pointer => false
  }
}
