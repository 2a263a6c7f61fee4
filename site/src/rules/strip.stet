import ./point { Point }

// In millimeters.
pub type Length = F64 where 10.0 <= it <= 100.0

// A straight strip, with a hole at each end and a slot near its middle. Each field is the place
// where a rivet goes through, or could.
pub data Strip { foot: Point, middle: Point, head: Point }

pub fn Strip.has_length(self, length: Length) -> Bool { are_apart_by(@foot, @head, length) }

// This allows for rounding, of less than a millionth of a millimeter.
fn are_apart_by(from: Point, to: Point, length: Length) -> Bool {
  (across, up) = (to.x - from.x, to.y - from.y)
  (across * across + up * up - length * length).abs() <= 1e-6
}

// The strip that stands on `foot` and leans through `middle`.
pub fn Strip.through(foot: Point, middle: Point, length: Length) -> Strip {
  require foot.is_within(1e5), middle.is_within(2e5)

  claim identical(result.foot, foot) and identical(result.middle, middle)
  claim result.has_length(length)

  Strip { foot, middle, head: step(foot, (middle - foot).direction(), length) }
}

fn step(from: Point, direction: Point, length: Length) -> Point {
  require from.is_within(1e5), direction.is_unit()

  claim are_apart_by(from, result, length)

  (across, up) = (direction.x * length, direction.y * length)
  to = Point { x: from.x + across, y: from.y + up }

  // Neither the product nor the sum rounds by enough to matter.
  prove (across * across + up * up - length * length).abs() <= 1e-8
  prove (to.x - from.x - across).abs() <= 1e-10
  prove (to.y - from.y - up).abs() <= 1e-10
  to
}
