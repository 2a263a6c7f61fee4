// A place or a movement, in millimeters. The pavement is at y = 0, and y points up.
pub data Point { x: F64 = 0.0, y: F64 = 0.0 }
pub Point is vector

pub fn Point.length(self) -> F64 { (@x * @x + @y * @y).sqrt() }
pub fn Point.distance_to(self, other: Point) -> F64 { (other - self).length() }
pub fn Point.halfway_to(self, other: Point) -> Point { (self + other) / 2.0 }

// Angles run counterclockwise, in radians, from the direction of x.
pub fn Point.angle(self) -> F64 { @y.atan2(@x) }
pub fn Point.turned_left(self) -> Point { Point { x: -@y, y: @x } }

pub fn Point.turned(self, angle: F64) -> Point { self * angle.cos() + @turned_left() * angle.sin() }

// Whether neither coordinate is further from zero than this.
pub fn Point.is_within(self, reach: F64) -> Bool { @x.abs() <= reach and @y.abs() <= reach }

pub fn Point.is_unit(self) -> Bool {
  @is_within(1.001) and (@x * @x + @y * @y - 1.0).abs() <= 1e-14
}

// The same direction at a length of 1. A point that's too near zero to have one gives "up".
pub fn Point.direction(self) -> Point {
  claim if @is_within(1e6) { result.is_unit() }

  length = @length()
  if length < 1e-6 { Point { y: 1.0 } } else { Point { x: @x / length, y: @y / length } }
}
