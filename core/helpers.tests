import ./curves { Arc }
import ./drawing { Line, Shape }
import ./plane { Point }

pub fn at(x: F64, y: F64) -> Point { Point { x, y } }

pub fn line_from(from: Point, to: Point) -> Shape { :line(Line { from, to }) }

pub fn arc_around(center: Point, radius: F64, start: F64 = 0.0, sweep: F64 = 360.0) -> Shape {
  :arc(Arc { center, radius, start, sweep })
}

// Few enough places that shapes often touch, line up or coincide.
pub type Coordinate = Int where -6 <= it <= 6
pub data Spot { x: Coordinate, y: Coordinate }

pub fn Spot.point(self) -> Point { at(F64(@x), F64(@y)) }

pub fn is_close(a: Point, b: Point) -> Bool { a.x.is_near(b.x, 1e-9) and a.y.is_near(b.y, 1e-9) }
