// The terms in the claims about typed values and problems.

part of pointentry

// ---- What's typed ----

spec fn Entry.typed_number(self, field: FieldName) -> F64? {
  read_number(try @typing.text_of(field))
}

spec fn Entry.typed_count(self) -> Int {
  @count_of(:length) + @count_of(:angle) + @count_of(:x) + @count_of(:y)
}

spec fn Entry.count_of(self, field: FieldName) -> Int {
  if @typing.text_of(field) is none { 0 } else { 1 }
}

spec fn Entry.has_only_angle(self) -> Bool {
  @typed_count() == 1 and @typing.text_of(:angle) is not none
}

spec fn Entry.has_length_or_angle(self) -> Bool {
  @typing.text_of(:length) is not none or @typing.text_of(:angle) is not none
}

// An angle is typed along one axis, with an offset of zero on the other.
spec fn Entry.has_offset_along_angle(self) -> Bool {
  degrees = @typed_number(:angle) else return false
  (@typed_number(:x) == 0.0 and direction_at(degrees).x == 0.0)
    or (@typed_number(:y) == 0.0 and direction_at(degrees).y == 0.0)
}

// The length, if it's above zero and is all that's typed, and the pointer is on the base.
spec fn Entry.length_without_direction(self) -> F64? {
  length = try @typed_number(:length)
  is_on_base = (try @base()).is_at(try @pointer, @scene.tolerance)
  if length > 0.0 and @typed_count() == 1 and is_on_base { length } else { none }
}

// ---- That the point has what's typed ----

// If a length is typed, the point is that far from the base, to within the precision.
spec fn Entry.meets_typed_length(self, point: Point) -> Bool {
  text = @typing.text_of(:length) else return true
  length = read_number(text) else return false
  base = @base() else return false
  if length == 0.0 {
    return identical(point, base) and @typing.text_of(:angle) is none
  }

  length > precision_at(base)
    and (base.distance_to(point) - length).abs() <= max(precision_at(base), precision_at(point))
}

// If an angle is typed, the point is ahead of the base along it, and not off to either side.
spec fn Entry.meets_typed_angle(self, point: Point) -> Bool {
  text = @typing.text_of(:angle) else return true
  degrees = read_number(text) else return false
  base = @base() else return false
  dot(direction_at(degrees), point - base) > precision_at(base)
    and cross(direction_at(degrees), point - base).abs()
      <= max(precision_at(base), precision_at(point))
}

// The point has each offset that's typed. Unlike the other values, an offset gets no allowance for
// large coordinates.
spec fn Entry.meets_typed_offsets(self, point: Point) -> Bool {
  base = @base() else return @typing.is_blank()
  @meets_offset_in(:x, point.x - base.x) and @meets_offset_in(:y, point.y - base.y)
}

spec fn Entry.meets_offset_in(self, field: FieldName, actual: F64) -> Bool {
  text = @typing.text_of(field) else return true
  read_number(text) is some(offset) and (actual - offset).abs() <= 1e-6
}

// If a length and an angle are both typed, nothing else has any part in the point.
spec fn Entry.is_fixed_by_length_and_angle(self, point: Point) -> Bool {
  length_text = @typing.text_of(:length) else return true
  angle_text = @typing.text_of(:angle) else return true
  length = read_number(length_text) else return false
  degrees = read_number(angle_text) else return false
  @base() is some(base) and identical(point, base + direction_at(degrees) * length)
}

// If x and y are both typed, nothing else has any part in the point.
spec fn Entry.is_fixed_by_x_and_y(self, point: Point) -> Bool {
  x = @typed_number(:x) else return true
  y = @typed_number(:y) else return true
  @base() is some(base) and identical(point, base + Point { x, y })
}

// ---- That a problem is real ----

// The reason that's given for a refusal is so.
spec fn Entry.has_problem(self, problem: Problem) -> Bool {
  match problem {
    :not_a_number(field) => @typing.text_of(field) is not none and @typed_number(field) is none
    :negative_length => @typed_number(:length) is some(length) and length < 0.0
    :zero_length_with_angle => @typed_number(:length) == 0.0 and @typed_number(:angle) is not none
    :nothing_to_measure_from => not @typing.is_blank() and @base() is none
    :no_pointer => @pointer is none and @may_need_pointer()
    :too_many_values => @typed_count() >= 3
    :angle_misses_offset => @typed_number(:angle) is some(degrees)
      and not @has_offset_along_angle()
      and (@is_not_ahead(:x, direction_at(degrees).x) or @is_not_ahead(:y, direction_at(degrees).y))
    :offset_exceeds_length => @typed_number(:length) is some(length)
      and (@typed_number(:x) else @typed_number(:y)) is some(offset)
      and offset.abs() - length > 1e-6
    // Whether the coordinates could have held the point is left to the tests.
    :out_of_range => true
  }
}

spec fn Entry.may_need_pointer(self) -> Bool {
  @typed_count() <= 1
    or @has_offset_along_angle()
    or (@typed_number(:length) is not none and @typed_number(:angle) is none)
}

// This offset is typed, and going along the angle, which changes it at `rate`, doesn't lead to it.
spec fn Entry.is_not_ahead(self, field: FieldName, rate: F64) -> Bool {
  @typed_number(field) is some(offset)
    and not (offset > 0.0 and rate > 0.0)
    and not (offset < 0.0 and rate < 0.0)
}

// ---- That the fields are read as the right constraint ----

// The constraint is of the kind that the typed fields call for.
spec fn Entry.is_read_as(self, typed: Constraint) -> Bool {
  match typed {
    :free => @typed_count() == 0
    :length(base, length) => @typed_count() == 1
      and identical(@typed_number(:length), some(length))
      and length >= 0.0
      and @has_margin(base)
    :angle(base, ..) => @typing.text_of(:length) is none
      and (@has_only_angle() or @has_offset_along_angle())
      and @has_margin(base)
    :offset(..) => @typed_count() == 1 and not @has_length_or_angle()
    :length_and_offset(..) =>
      @typed_count() == 2 and @typed_number(:length) is not none and @typing.text_of(:angle) is none
    :fixed(..) => @typed_count() == 2
      and typed.only_point() is some(point)
      and @is_fixed_by_length_and_angle(point)
      and @is_fixed_by_x_and_y(point)
  }
}

spec fn Entry.has_margin(self, base: Base) -> Bool {
  identical(@base(), some(base.at)) and not base.margin < @scene.reach / 100.0
}
