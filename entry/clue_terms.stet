// The terms in the claims about what the pointer supplies.

part of pointentry

// ---- Snapping ----

spec fn Entry.is_typed_or_best(self, clue: Clue) -> Bool {
  typed = @constraint() catch _ { return false }
  if clue is :typed_length(_) | :typed_angle(_) | :typed_x(_) | :typed_y(_) {
    return typed.only_point() is not none
  }

  @surroundings() is some(near) and is_best_clue(typed, near, clue)
}

spec fn Entry.has_no_crossing_in_reach(self) -> Bool {
  typed = @constraint() catch _ { return false }
  @surroundings() is some(near) and has_no_crossing(typed, near)
}

spec fn Entry.is_visibly_off_base(self, point: Point) -> Bool {
  @base() is some(base) and base.distance_to(point) > @scene.reach / 100.0
}

// ---- The step ----

// This is the step that's set, and the point meets a multiple of it as it would a typed length.
spec fn Entry.is_at_multiple_of(self, step: F64, point: Point) -> Bool {
  base = @base() else return false
  distance = base.distance_to(point)
  @step is some(set)
    and identical(set, step)
    and (distance - (distance / step).round() * step).abs()
      <= max(precision_at(base), precision_at(point))
}

// The last clue is no endpoint, center or crossing, and nothing that's typed sets the length.
spec fn Entry.may_round(self, last: Clue) -> Bool {
  if @typed_count() == 0 { return last is :pointer | :guide(_) }
  last is :pointer
    and @typing.text_of(:length) is none
    and (@has_only_angle() or @has_offset_along_angle())
}

spec fn Entry.is_on_guide(self, guide: Guide, point: Point) -> Bool {
  @base() is some(base) and @surroundings() is some(near) and is_on_guide(point, guide, base, near)
}

// The best clue is a single guide, and the point that it gave before rounding is on this guide too.
spec fn Entry.shares_best_point(self, guide: Guide) -> Bool {
  chosen = choose(@constraint(), @surroundings()) catch _ { return false }
  chosen.source is some(:guide(best))
    and @is_typed_or_best(:guide(best.guide))
    and @is_on_guide(guide, chosen.point)
}

spec fn Entry.is_unrounded(self, point: Point) -> Bool {
  chosen = choose(@constraint(), @surroundings()) catch _ { return false }
  identical(point, chosen.point)
}
