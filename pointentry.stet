// Combines the pointer, hovered references and typed lengths, angles or offsets into the next exact
// point of a technical drawing.
//
// This file has the public types and calls, with their claims. entry/proposing.stet makes a
// proposal, and the other parts define the terms that the claims use.

pub module

part entry/proposing, entry/state_terms, entry/typed_terms, entry/clue_terms

import ./core/choice { Choice, Surroundings, choose, clues_for, has_no_crossing, is_best_clue }
import ./core/constraint { Base, Constraint, read_constraint }
import ./core/construction { construction_lines }
import ./core/curves
import ./core/drawing { Drawing }
import ./core/fields { measured_fields, refused_fields }
import ./core/guides { tracks_near }
import ./core/plane { cross, direction_at, dot, least_tolerance, precision_at }
import ./core/references { References }
import ./core/scene { Scene }
import ./core/stepping { is_on_guide, round_to_step }
import ./core/typing { Typing, deletes, escape, read_number }

pub type Point = plane.Point
pub type Tolerance = plane.Tolerance
pub type Line = drawing.Line
pub type Arc = curves.Arc
pub type Shape = drawing.Shape
pub type BadShape = drawing.BadShape
pub type KeyPoint = drawing.KeyPoint
pub type KeyKind = drawing.KeyKind
pub type Guide = guides.Guide
pub type Clue = choice.Clue
pub type ConstructionLine = construction.ConstructionLine
pub type LineRole = construction.LineRole
pub type Field = fields.Field
pub type FieldName = typing.FieldName
pub type Problem = constraint.Problem
pub type Capacity = references.Capacity
pub type DecimalPlaces = fields.DecimalPlaces
pub type Step = stepping.Step
pub type Reach = scene.Reach

pub data Settings {
  // How long the pointer has to stay over an endpoint or a center to adopt it.
  pause: Duration = 400ms,
  // Each reference adds guides, so past this many the oldest is dropped.
  max_references: Capacity = 4,
  // This only affects what the fields show, and never the point itself.
  decimal_places: DecimalPlaces = 2,
  // Raise this for a drawing whose numbers were rounded. It never loosens a typed value.
  tolerance: Tolerance = least_tolerance,
}

// A point that was passed in has a coordinate that's infinite or NaN.
pub data NotFinite {}

NotFinite is Shown {
  fn text(self) -> Text { "a point's coordinates have to be finite" }
}

// No point has been paused over, or they've all been forgotten.
pub data NoReference {}

NoReference is Shown {
  fn text(self) -> Text { "there's no reference to measure from" }
}

pub type Outcome = point(Point) | problem(Problem)

// What would be placed now, and what to show for it.
pub data Proposal {
  outcome: Outcome,
  // What decided the point, strongest first. It's empty if there's a problem.
  clues: List<Clue>,
  construction_lines: List<ConstructionLine>,
  // The length, the angle, x and y, in that order.
  fields: List<Field>,
  // The adopted points, oldest first.
  references: List<KeyPoint>,
  // Where values are measured from: a reference that was chosen, or else the start, or else the
  // newest reference when typing began.
  base: Point?,
}

const line_ends = ascii_set("\r\n")

// The state of one drafter's point entry.
pub type Entry {
  scene: Scene,
  decimal_places: DecimalPlaces,
  step: Step? = none,
  // The point that the next one follows, such as the first end of the line that's being drawn.
  pub readonly start: Point? = none,
  pointer: Point? = none,
  typing: Typing = Typing.new(),
  references: References,
  // The base of what's been typed, which pausing over another reference mustn't move.
  pinned_base: Point? = none,
  // The place of the reference that the drafter chose to measure from. It outranks the start.
  chosen_base: Point? = none,
}
  // `new` makes these two true, and each call keeps them so.
  claim every pub method {
    if (old self).is_pinned_while_typing() { @is_pinned_while_typing() }
  }

  claim every pub method {
    if (old self).refers_to_drawing() { @refers_to_drawing() }
  }

  claim every pub method {
    @references.pause == (old self).references.pause
      and @references.capacity == (old self).references.capacity
      and identical(@scene.tolerance, (old self).scene.tolerance)
  }

  claim every pub method except [set_step] { identical(@step, (old self).step) }

  // Only a pause adds a reference, and only a move begins a pause.
  claim every pub method except [tick, move_pointer] {
    (identical(@references.adopted, (old self).references.adopted) or @has_no_references())
      and (@references.due() is none or identical(@references.stay, (old self).references.stay))
  }

  // Only the drafter's own keys, or beginning afresh, change what's typed.
  claim every pub method except [type_keys, start_from, place] {
    identical(@typing, (old self).typing) and identical(@start, (old self).start)
  }

  // Only those, or choosing a reference, move a base that's pinned or chosen.
  claim every pub method except [type_keys, start_from, place, measure_from_reference] {
    identical(@chosen_base, (old self).chosen_base)
      and if (old self).is_pinned_while_typing() and (old self).pinned_base is some(base) {
        identical(@base(), (old self).base())
      }
  }

pub fn Entry.new(shapes: [Shape], reach: Reach, settings: Settings = Settings {}) -> Entry
    fails BadShape {
  claim if succeeds {
    result.is_fresh_from(none) and result.is_pinned_while_typing() and result.refers_to_drawing()
  }

  claim if succeeds {
    result.references.pause == settings.pause
      and result.references.capacity == settings.max_references
      and identical(result.scene.tolerance, settings.tolerance)
      and result.step is none
  }

  Entry {
    scene: Scene { drawing: Drawing.new(shapes), reach, tolerance: settings.tolerance },
    decimal_places: settings.decimal_places,
    references: References.new(settings.pause, settings.max_references),
  }
}

// Adds a shape to the drawing, and returns the position by which clues refer to it.
pub fn Entry.add_shape(edit self, shape: Shape) -> Size fails BadShape {
  position = @scene.drawing.add(shape)
  @references.note_new_shape(@scene, position, @pointer)
  position
}

// Replaces the drawing, as after an undo, and forgets the references into the old one.
pub fn Entry.set_shapes(edit self, shapes: [Shape]) fails BadShape {
  claim if fails { identical(self, old self) }
  claim if succeeds {
    @has_no_references()
      and identical(self, Entry { ..old self, scene: @scene, references: @references })
      and identical(@scene, Scene { ..old @scene, drawing: @scene.drawing })
  }

  @scene.drawing = Drawing.new(shapes)
  @references.note_new_drawing()
}

// Call this when the view is zoomed, so that the reach stays the same size on the screen.
pub fn Entry.set_reach(edit self, reach: Reach) {
  @scene.reach = reach
  @references.note_zoom(@scene, @pointer)
}

// Rounds the lengths that the pointer supplies to multiples of a step, or with none, stops that.
// Check a drafter's own number with `Step.of`.
pub fn Entry.set_step(edit self, step: Step?) {
  claim identical(self, Entry { ..old self, step })

  @step = step
}

// Begins afresh from a point, or with none, from nowhere.
pub fn Entry.start_from(edit self, start: Point?) fails NotFinite {
  claim fails == (start is some(point) and not point.is_finite())
  claim if succeeds { @is_fresh_from(start) } else { identical(self, old self) }

  if start is some(point) and not point.is_finite() { fail NotFinite {} }
  @restart(start)
}

// `now` is the time on any clock that doesn't go back, such as the one that stamps your events.
pub fn Entry.move_pointer(edit self, to: Point, now: Duration) fails NotFinite {
  claim fails == not to.is_finite()
  claim if succeeds { identical(@pointer, some(to)) } else { identical(self, old self) }
  claim if succeeds {
    @references.has_waited(old @references, now)
      and @references.has_moved_over(
        old @references,
        @scene.key_point_under(to),
        @scene.key_point_under(old @pointer),
        now,
        @scene.tolerance,
      )
  }

  // A pause only begins over a point that the pointer wasn't over just before.
  claim if @references.due() is not none and not identical(@references.stay, old @references.stay) {
    @references.stay is some(stay) and not (old self).is_over(stay.over.at)
  }

  if not to.is_finite() { fail NotFinite {} }

  @references.note_move(@scene, from: @pointer, to, now)
  @pointer = to
  @pin_base()
}

// Lets time pass with the pointer at rest. Call it on each frame, or at `next_tick`.
pub fn Entry.tick(edit self, now: Duration) {
  claim @references.has_waited(old @references, now)
  claim @references.due() is none or identical(@references.stay, old @references.stay)
  claim if (old self).next_tick() is some(due) and now < due { @next_tick() == due }

  @references.wait_until(now, @scene.tolerance)
  @pin_base()
}

// Returns when a resting pointer will adopt a reference, or none if no timer is needed.
pub fn Entry.next_tick(self) -> Duration? { @references.due() }

pub fn Entry.forget_references(edit self) {
  claim @has_no_references()

  @references.forget()
}

// Makes the newest reference the base, even if there's a start, and keeps what's typed. That lasts
// until Escape, `place`, `start_from` or the next such call.
pub fn Entry.measure_from_reference(edit self) fails NoReference {
  claim fails == (old @references.adopted).is_empty()
  claim if succeeds {
    identical(@chosen_base, @references.adopted.last()?.at)
      and identical(@references, old @references)
  } else {
    identical(self, old self)
  }

  newest = @references.adopted.last() else fail NoReference {}
  @chosen_base = newest.at
  @pin_base()
}

// Types characters into the field in focus. Tab goes between the length and the angle, or between
// x and y, and "<", "x" and "y" go to their own fields. Backspace deletes a character, and Escape
// clears every field and lets go of a chosen base. Going to a field selects its text, which the
// next character replaces. For Enter, call `place`.
pub fn Entry.type_keys(edit self, keys: Str) {
  claim identical(@references, old @references)

  // A line's end that's first or last is just Enter. One in the middle parts two pasted values, so
  // it has to reach the field.
  for key in keys.trim_chars(line_ends).chars { @press(key) }
}

// Returns what would be placed now, and what to show for it.
pub fn Entry.propose(self) -> Proposal {
  // Typed values outrank everything else, or else are reported.
  claim if result.outcome is :point(point) { point.is_finite() }
  claim if result.outcome is :point(point) { @meets_typed_length(point) }
  claim if result.outcome is :point(point) { @meets_typed_angle(point) }
  claim if result.outcome is :point(point) { @meets_typed_offsets(point) }
  claim if result.outcome is :point(point) { @is_fixed_by_length_and_angle(point) }
  claim if result.outcome is :point(point) { @is_fixed_by_x_and_y(point) }
  claim if result.outcome is :point(_) { @typed_count() <= 2 }
  claim if result.outcome is :problem(problem) { @has_problem(problem) }
  claim if @typing.is_blank() and @pointer is some(pointer) and pointer.is_finite() {
    result.outcome is :point(_)
  }

  // An angle alone never gives a point that's too near the base to see, and no endpoint or center
  // that's so near steers a typed length or angle.
  claim if result.outcome is :point(point) and @has_only_angle() { @is_visibly_off_base(point) }
  claim if result.clues.last() is some(:key_point(key)) and @has_length_or_angle() {
    @is_visibly_off_base(key.at)
  }

  // Two values don't snap, unless the offset adds nothing to the angle.
  claim if result.clues.last() is some(:key_point(_) | :crossing(..) | :guide(_)) {
    @typed_count() <= 1 or @has_offset_along_angle()
  }

  // What wasn't typed comes from the best clue within reach. A step may carry the point from there
  // onto another guide.
  claim if result.outcome is :point(_) {
    (result.clues.last() is some(clue) and @is_typed_or_best(clue))
      or (result.clues is [:step(_), :guide(guide)] and @shares_best_point(guide))
  }

  claim if result.clues.last() is some(:guide(_)) { @has_no_crossing_in_reach() }
  claim if result.clues.last() is some(:pointer) {
    @has_no_crossing_in_reach() or @length_without_direction() is not none
  }

  claim if result.outcome is :point(point) and @length_without_direction() is some(length) {
    @base() is some(base) and identical(point, base + Point { x: 1.0, y: 0.0 } * length)
  }

  // The step is named just before the last clue, and only for a point that's at a multiple of it.
  claim every i in 0..result.clues.size {
    if result.clues[i] is :step(step) {
      i == result.clues.size - 2
        and result.outcome is :point(point)
        and @is_at_multiple_of(step, point)
        and @may_round(result.clues[i + 1])
    }
  }

  // The step never takes a point off the guide that's named.
  claim if result.clues is [:step(_), :guide(guide)] {
    result.outcome is :point(point) and @is_on_guide(guide, point)
  }

  // Any other point is the one that was chosen, which the step has no part in.
  claim if result.outcome is :point(point) and result.clues is not [.., :step(_), _] {
    @is_unrounded(point)
  }

  // The references and the base are shown whether or not there's a point.
  claim identical(result.references, @references.adopted)
  claim identical(
    result.base,
    @chosen_base else @start else @pinned_base else result.references.last()?.at,
  )
  claim if result.outcome is :problem(_) {
    result.clues.is_empty() and result.construction_lines.is_empty()
  }

  @try_to_propose() catch problem {
    Proposal {
      outcome: :problem(problem),
      clues: [],
      construction_lines: [],
      fields: refused_fields(@typing, problem),
      references: @references.adopted,
      base: @base(),
    }
  }
}

// Places the proposed point, which becomes the next start, and clears the fields and references.
// If there's a problem, nothing changes.
pub fn Entry.place(edit self) -> Point fails Problem {
  spec shown = (old self).propose().outcome

  claim fails == (shown is :problem(_))
  claim if shown is :point(point) {
    succeeds and identical(result, point) and @is_fresh_from(point)
  }

  claim if shown is :problem(problem) { fails problem and identical(self, old self) }

  match @propose().outcome {
    :point(point) => {
      @restart(point)
      point
    }
    :problem(problem) => fail problem
  }
}

fn Entry.base(self) -> Point? {
  @chosen_base else @start else @pinned_base else @references.adopted.last()?.at
}

fn Entry.press(edit self, key: Char) {
  // Replacing text never moves a pinned base. Only deleting can.
  claim if (old self).is_pinned_while_typing()
      and old @pinned_base is not none
      and not deletes(key) {
    identical(@pinned_base, old @pinned_base) and identical(@base(), (old self).base())
  }

  claim identical(@chosen_base, if key == escape { none } else { old @chosen_base })

  @typing.press(key)
  if key == escape { @chosen_base = none }
  @pin_base()
}

fn Entry.pin_base(edit self) {
  @pinned_base = if @typing.is_begun { @base() } else { none }
}

fn Entry.restart(edit self, start: Point?) {
  @start = start
  @typing = Typing.new()
  @pinned_base = none
  @chosen_base = none
  @references.forget()
}
