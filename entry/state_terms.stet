// The terms in the claims about what each call keeps, clears or adopts.

part of pointentry

// Nothing is left of the last point's entry, and the next is measured from `start`.
spec fn Entry.is_fresh_from(self, start: Point?) -> Bool {
  identical(@start, start)
    and @pinned_base is none
    and @chosen_base is none
    and @typing.length.is_empty()
    and @typing.angle.is_empty()
    and @typing.x.is_empty()
    and @typing.y.is_empty()
    and @typing.focus is :length
    and not @typing.is_selected
    and @has_no_references()
}

// None is adopted, and none will be while the pointer rests.
spec fn Entry.has_no_references(self) -> Bool {
  @references.adopted.is_empty() and @references.due() is none
}

// Each reference, and the point that may become one, is an endpoint or a center of the drawing.
spec fn Entry.refers_to_drawing(self) -> Bool {
  (every key in @references.adopted { @scene.drawing.has_key_point(key) })
    and if @references.stay is some(stay) { @scene.drawing.has_key_point(stay.over) } else { true }
}

// The nearest endpoint or center within reach is at this place.
spec fn Entry.is_over(self, place: Point) -> Bool {
  @scene.key_point_under(@pointer) is some(key) and place.is_at(key.at, @scene.tolerance)
}

spec fn Entry.is_pinned_while_typing(self) -> Bool {
  (@typing.is_begun or @typing.is_blank())
    and identical(@pinned_base, if @typing.is_begun { @base() } else { none })
}
