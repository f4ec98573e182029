// Combines the pointer, hovered references and typed lengths or angles into the next exact point of
// a technical drawing.

pub module

import ./core/choice { Surroundings, choose, clues_for }
import ./core/constraint { read_constraint }
import ./core/curves
import ./core/drawing { Drawing }
import ./core/plane
import ./core/typing { Typing }

pub type Point = plane.Point
pub type Line = drawing.Line
pub type Arc = curves.Arc
pub type Shape = drawing.Shape
pub type BadShape = drawing.BadShape
pub type KeyPoint = drawing.KeyPoint
pub type KeyKind = drawing.KeyKind
pub type Clue = choice.Clue
pub type FieldName = typing.FieldName
pub type Problem = constraint.Problem

// How near the pointer has to come to something to snap to it, in the drawing's units.
pub type Reach = F64 where it > 0.0 and it.is_finite()

// A point that was passed in has a coordinate that's infinite or NaN.
pub data NotFinite {}

NotFinite is Shown {
  fn text(self) -> Text { "a point's coordinates have to be finite" }
}

pub type Outcome = point(Point) | problem(Problem)

// What would be placed now, and what to show for it.
pub data Proposal {
  outcome: Outcome,
  // What decided the point, strongest first. It's empty if there's a problem.
  clues: List<Clue>,
}

// The state of one drafter's point entry.
pub type Entry {
  drawing: Drawing,
  reach: Reach,
  // The point that the next one follows, such as the first end of the line that's being drawn.
  pub readonly start: Point? = none,
  pointer: Point? = none,
  typing: Typing = Typing.new(),
}

pub fn Entry.new(shapes: [Shape], reach: Reach) -> Entry fails BadShape {
  Entry { drawing: Drawing.new(shapes), reach }
}

// Adds a shape to the drawing, and returns the position by which clues refer to it.
pub fn Entry.add_shape(edit self, shape: Shape) -> Size fails BadShape { @drawing.add(shape) }

// Call this when the view is zoomed, so that the reach stays the same size on the screen.
pub fn Entry.set_reach(edit self, reach: Reach) { @reach = reach }

// Begins afresh from a point, or with none, from nowhere.
pub fn Entry.start_from(edit self, start: Point?) fails NotFinite {
  if start is some(point) and not point.is_finite() { fail NotFinite {} }
  @restart(start)
}

pub fn Entry.move_pointer(edit self, to: Point) fails NotFinite {
  if not to.is_finite() { fail NotFinite {} }
  @pointer = to
}

// Types characters into the field in focus. Tab goes to the other field and "<" to the angle,
// Backspace deletes a character, and Escape clears both fields. For Enter, call `place`.
pub fn Entry.type_keys(edit self, keys: Str) {
  for key in keys.chars { @typing.press(key) }
}

pub fn Entry.propose(self) -> Proposal {
  @try_to_propose() catch problem { Proposal { outcome: :problem(problem), clues: [] } }
}

// Places the proposed point, which becomes the next start. If there's a problem, nothing changes.
pub fn Entry.place(edit self) -> Point fails Problem {
  match @propose().outcome {
    :point(point) => {
      @restart(point)
      point
    }
    :problem(problem) => fail problem
  }
}

fn Entry.try_to_propose(self) -> Proposal fails Problem {
  typed = read_constraint(@typing, @start)
  chosen = choose(typed, @surroundings())
  Proposal { outcome: :point(chosen.point), clues: clues_for(typed, chosen) }
}

fn Entry.surroundings(self) -> Surroundings? {
  pointer = try @pointer
  Surroundings { pointer, reach: @reach, key_points: @drawing.key_points_near(pointer, @reach) }
}

fn Entry.restart(edit self, start: Point?) {
  @start = start
  @typing = Typing.new()
}
