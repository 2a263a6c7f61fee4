// A place or a movement, in millimeters. The pavement is at y = 0, and y points up.
pub data Point { x: F64 = 0.0, y: F64 = 0.0 }
pub Point is vector

pub type Direction = Point where it.is_unit()

pub fn Point.length(self) -> F64 { (@x * @x + @y * @y).sqrt() }

pub fn Point.distance_to(self, other: Point) -> F64 {
  claim if @is_within(2e6) and other.is_within(2e6) { 0.0 <= result <= 1e7 }

  (other - self).length()
}

pub fn Point.halfway_to(self, other: Point) -> Point { (self + other) / 2.0 }
pub fn Point.dot(self, other: Point) -> F64 { @x * other.x + @y * other.y }

// Angles run counterclockwise, in radians, from the direction of x.
pub fn Point.angle(self) -> F64 { @y.atan2(@x) }
pub fn Point.turned_left(self) -> Point { Point { x: -@y, y: @x } }

// The prover knows nothing about `cos` and `sin`, but it does know what `direction` gives.
pub fn direction_at(angle: F64) -> Direction {
  Point { x: angle.cos(), y: angle.sin() }.direction()
}

pub fn Point.turned(self, angle: F64) -> Point { @turned_to(direction_at(angle)) }

// Turns by as much as would bring the x axis around to this direction.
pub fn Point.turned_to(self, direction: Direction) -> Point {
  self * direction.x + @turned_left() * direction.y
}

// Whether neither coordinate is further from zero than this.
pub fn Point.is_within(self, reach: F64) -> Bool { @x.abs() <= reach and @y.abs() <= reach }
pub fn Point.is_near(self, other: Point, slack: F64) -> Bool { (self - other).is_within(slack) }

// `slack` is how far the square of the length may be off, by rounding.
pub fn Point.has_length(self, length: F64, slack: F64) -> Bool {
  @dot(self).is_near(length * length, slack)
}

pub fn Point.is_unit(self) -> Bool { @is_within(1.001) and @has_length(1.0, 1e-14) }

// The same direction at a length of 1. A point that's too near zero to have one gives "up", and so
// does one that's over a thousand kilometers away.
pub fn Point.direction(self) -> Direction {
  length = @length()
  if length < 1e-6 or not @is_within(1e9) { return Point { y: 1.0 } }
  Point { x: @x / length, y: @y / length }
}
