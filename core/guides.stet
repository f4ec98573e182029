// Extends guides from the start point and the references.

import ./curves { Arc, Curve, Straight, crossings, least_play, play_over }
import ./drawing { Drawing }
import ./plane { Point, Tolerance, quarter_turn }

// Something to snap to. A Point is where the guide was extended from, and a Size is the position of
// the shape that gave it its direction.
pub type Guide =
  | on_shape(Size)
  | extension(Point, Size)
  | parallel(Point, Size)
  | perpendicular(Point, Size)
  | tangent(Point, Size)
  | horizontal(Point)
  | vertical(Point)

Guide is Shown {
  fn text(self) -> Text {
    match self {
      :on_shape(_) => "on shape"
      :extension(..) => "extension"
      :parallel(..) => "parallel"
      :perpendicular(..) => "perpendicular"
      :tangent(..) => "tangent"
      :horizontal(_) => "horizontal"
      :vertical(_) => "vertical"
    }
  }
}

// Returns the point that the guide was extended from, or none if it's a shape of the drawing.
pub fn Guide.origin(self) -> Point? {
  match self {
    :on_shape(_) => none
    :extension(origin, _)
      | :parallel(origin, _)
      | :perpendicular(origin, _)
      | :tangent(origin, _) => origin
    :horizontal(origin) | :vertical(origin) => origin
  }
}

// A guide, and the curve that it follows.
pub data Track { guide: Guide, curve: Curve }

pub fn Track.distance_to(self, point: Point) -> F64 { point.distance_to(@curve.nearest_to(point)) }

// Returns the guides within reach of the pointer. Several often lie along one line, so those that
// tell the drafter most come first: the drawing's own shapes, then what they imply, then the axes.
pub fn tracks_near(
  drawing: Drawing,
  origins: [Point],
  pointer: Point,
  reach: F64,
  tolerance: Tolerance,
) -> List<Track> {
  claim every found in result { found.distance_to(pointer) <= reach }
  claim every shape in drawing.shapes_around(pointer, reach) {
    if drawing.curve_of(shape, tolerance) is some(curve) {
      is_kept(Track { guide: :on_shape(shape), curve }, result, pointer, reach)
    }
  }

  claim every implied in implied_tracks(drawing, origins, tolerance) {
    is_kept(implied, result, pointer, reach)
  }

  claim every axis in axis_tracks(origins) { is_kept(axis, result, pointer, reach) }

  var tracks = drawing.shapes_around(pointer, reach).filter_map(shape => Track {
    guide: :on_shape(shape),
    curve: try drawing.curve_of(shape, tolerance),
  })

  tracks.append(implied_tracks(drawing, origins, tolerance))
  tracks.append(axis_tracks(origins))
  tracks.retain(candidate => candidate.distance_to(pointer) <= reach)
  tracks
}

// The guide is among those that were found, unless it's out of reach.
spec fn is_kept(guide: Track, found: [Track], pointer: Point, reach: F64) -> Bool {
  not guide.distance_to(pointer) <= reach or any other in found { identical(other, guide) }
}

fn axis_tracks(origins: [Point]) -> List<Track> {
  origins.flat_map(origin => [
    track(:horizontal(origin), origin, Point { x: 1.0, y: 0.0 }),
    track(:vertical(origin), origin, Point { x: 0.0, y: 1.0 }),
  ])
}

// Every shape that ends or is centered at one origin lends its directions to all of them.
fn implied_tracks(drawing: Drawing, origins: [Point], tolerance: Tolerance) -> List<Track> {
  sources = Set.of(origins.flat_map(origin => shapes_at(drawing, origin, tolerance))).keys()
  origins.flat_map(
    origin => sources.flat_map(shape => tracks_from(origin, drawing, shape, tolerance))
  )
}

fn shapes_at(drawing: Drawing, point: Point, tolerance: Tolerance) -> List<Size> {
  drawing.key_points_near(point, point.tolerance(tolerance)).map(key => key.shape)
}

fn tracks_from(origin: Point, drawing: Drawing, shape: Size, tolerance: Tolerance) -> List<Track> {
  match drawing.curve_of(shape, tolerance) {
    some(:straight(line)) => {
      is_in_line = origin.is_at(line.foot_of(origin), tolerance)
      along: Guide = if is_in_line { :extension(origin, shape) } else { :parallel(origin, shape) }
      [
        track(along, origin, line.direction, line.play),
        track(:perpendicular(origin, shape), origin, quarter_turn(line.direction), line.play),
      ]
    }
    some(:round(arc)) => arc_tracks(origin, arc, shape, tolerance)
    none => []
  }
}

// Leaves out the lines that would only meet the part of the circle that isn't drawn.
fn arc_tracks(origin: Point, arc: Arc, shape: Size, tolerance: Tolerance) -> List<Track> {
  inward = origin.direction_to(arc.center, tolerance) else return []
  var tracks = tangent_tracks(origin, inward, arc, shape, tolerance)
  play = play_over(origin, origin.distance_to(arc.center), tolerance)
  tracks.push(track(:perpendicular(origin, shape), origin, inward, play))
  tracks.filter(candidate => not crossings(candidate.curve, :round(arc), tolerance).is_empty())
}

fn tangent_tracks(
  origin: Point,
  inward: Point,
  circle: Arc,
  shape: Size,
  tolerance: Tolerance,
) -> List<Track> {
  guide: Guide = :tangent(origin, shape)
  distance = origin.distance_to(circle.center)
  if distance.is_near(circle.radius, origin.tolerance(tolerance)) {
    return [track(guide, origin, quarter_turn(inward), play_over(origin, distance, tolerance))]
  }

  if distance < circle.radius { return [] }
  length = ((distance - circle.radius) * (distance + circle.radius)).sqrt()
  ahead = inward * (length / distance)
  aside = quarter_turn(inward) * (circle.radius / distance)
  [ahead + aside, ahead - aside].map(
    direction => track(guide, origin, direction, play_over(origin, length, tolerance))
  )
}

fn track(guide: Guide, origin: Point, direction: Point, play: F64 = least_play) -> Track {
  Track { guide, curve: :straight(Straight { origin, direction, play }) }
}
