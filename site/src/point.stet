// A position or a velocity on the sign, with y pointing down. The letters stand on y = 0, and a
// small one such as "a" is 100 high.
pub data Point { x: F64 = 0.0, y: F64 = 0.0 }
pub Point is vector

pub fn Point.squared_distance(self, other: Point) -> F64 {
  (@x - other.x) * (@x - other.x) + (@y - other.y) * (@y - other.y)
}

pub fn Point.distance(self, other: Point) -> F64 { @squared_distance(other).sqrt() }

// Goes a share of the way to another point, where 1 is all of the way.
pub fn Point.toward(self, other: Point, share: F64) -> Point { self + (other - self) * share }
