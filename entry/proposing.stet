// How a proposal is made: read what's typed, find what's near the pointer, choose a point, round it
// to the step, and describe it.

part of pointentry

fn Entry.try_to_propose(self) -> Proposal fails Problem {
  typed = @constraint()
  near = @surroundings()
  unrounded = choose(typed, near)
  chosen = @rounded(typed, unrounded, near) else unrounded
  Proposal {
    outcome: :point(chosen.point),
    clues: clues_for(typed, chosen),
    construction_lines: construction_lines(typed, chosen, @scene.tolerance),
    fields: measured_fields(@typing, @base(), chosen.point, @decimal_places, @scene.tolerance),
    references: @references.adopted,
    base: @base(),
  }
}

fn Entry.constraint(self) -> Constraint fails Problem {
  claim if fails problem { @has_problem(problem) and not @typing.is_blank() }
  claim if succeeds { @is_read_as(result) }
  claim if succeeds {
    every point: Point {
      if result.can_give(point) { @meets_typed_length(point) }
    }
  }

  claim if succeeds {
    every point: Point {
      if result.can_give(point) { @meets_typed_angle(point) }
    }
  }

  claim if succeeds {
    every point: Point {
      if result.can_give(point) { @meets_typed_offsets(point) }
    }
  }

  read_constraint(@typing, @base(), @scene.reach, @scene.tolerance)
}

fn Entry.surroundings(self) -> Surroundings? {
  pointer = try @pointer
  Surroundings {
    pointer,
    reach: @scene.reach,
    tolerance: @scene.tolerance,
    key_points: @scene.drawing.key_points_near(pointer, @scene.reach),
    tracks: tracks_near(@scene.drawing, @origins(), pointer, @scene.reach, @scene.tolerance),
  }
}

// Returns the points that guides extend from: the start, and then the references, newest first.
fn Entry.origins(self) -> List<Point> {
  var origins = @references.adopted.reversed().map(key => key.at)
  if @start is some(start) { origins.insert(0, start) }
  origins
}

fn Entry.rounded(self, typed: Constraint, choice: Choice, near: Surroundings?) -> Choice? {
  round_to_step(typed, choice, try @base(), try @step, try near)
}
