// What a leash and the pavement do to a dog, whatever he wants. The strips are stiff, so he goes
// where the leash ends.
import ./cell { Shift }
import ./leash
import ./motion { Step }
import ./opening { Squeeze }
import ./point { Direction, Point }

must not panic

// The height of the ring on his harness, when his wheels are on the pavement.
pub const ring_height = 56.0

// No pull leaves him going faster than this, in millimeters a second.
pub const top_speed = 1500.0

// Where his leash is held, which may be far beyond the street.
pub type Hand = Point where it.is_within(4e4)

// Where that ring is.
pub type Ring = Point where it.y >= ring_height and it.is_within(1e5)

pub fn is_off_pavement(ring: Point) -> Bool { ring.y > ring_height + 1.0 }

// One step of a dog's on his leash. He would have got to `wanted` without it.
pub type Trip {
  from: Ring,
  wanted: Point,
  pub readonly to: Ring,
  pub readonly squeeze: Squeeze,  // The leash's, once it has been paid out.
  is_shoved: Bool,                // Whether it pushed him along the pavement.
}
  claim @wanted.is_within(2e6)

pub fn Trip.new(
  from: Ring,
  velocity: Point,
  hand: Hand,
  shifts: [Shift],
  squeeze: Squeeze,
  seconds: Step,
) -> Trip {
  proved require velocity.is_within(2e7), 1 <= shifts.size <= 100

  wanted = rolled(from, velocity, seconds)
  (distance, is_hanging) = (hand.distance_to(wanted), is_off_pavement(from))
  paid_out = leash.pay_out(shifts, squeeze, distance, seconds, is_hanging: is_hanging)
  opened = reaching_harness(shifts, squeeze, paid_out, hand)
  span = leash.span(shifts, opened)
  is_shoved = span > distance and not is_hanging
  Trip { from, wanted, to: tether(wanted, hand, span), squeeze: opened, is_shoved }
}

// A pull gives him speed, but a shove doesn't, or a leash that uncurls would throw him hard enough
// to curl itself up again.
fn Trip.carried_to(self) -> Point {
  if @is_shoved { @wanted } else { @to }
}

pub fn Trip.heading(self) -> Direction { (@carried_to() - @from).direction() }

// The velocity that he's left with, at no more than this speed.
pub fn Trip.velocity(self, seconds: Step, most_speed: F64) -> Point {
  proved require 0.0 <= most_speed <= top_speed

  claim result.is_within(2000.0)

  @heading() * min(@from.distance_to(@carried_to()) / seconds, most_speed)
}

// How far to the right a shove took him.
pub fn Trip.shove(self) -> F64 {
  if @is_shoved { @to.x - @wanted.x } else { 0.0 }
}

// Where he would get to without a leash.
fn rolled(from: Point, velocity: Point, seconds: Step) -> Point {
  proved require from.is_within(1e5), velocity.is_within(2e7)

  claim result.is_within(2e6)

  free = from + velocity * seconds
  Point { x: free.x, y: max(free.y, ring_height) }
}

// A hand on the pavement is below his harness, and the leash can't pull him any closer than that.
// So where `paid_out` would be too short, this is the nearest squeeze to `before` that isn't.
fn reaching_harness(shifts: [Shift], before: Squeeze, paid_out: Squeeze, hand: Hand) -> Squeeze {
  proved require 1 <= shifts.size <= 100

  rise = ring_height - hand.y
  if rise <= 0.0 or leash.span(shifts, paid_out) >= rise { return paid_out }
  leash.nearest_spanning(shifts, before, rise)
}

// The place nearest to `wanted` that's `span` from the hand and isn't under the pavement. A hand
// that's below his harness rolls him along the pavement, since it would otherwise vault him off it.
fn tether(wanted: Point, hand: Hand, span: F64) -> Point {
  proved require wanted.is_within(2e6), 0.0 <= span <= 4e4

  claim result.y >= ring_height and result.is_within(1e5)

  nearest = hand + (wanted - hand).direction() * span
  is_rolled = hand.y < ring_height and wanted.y <= ring_height
  if nearest.y >= ring_height and not is_rolled { return nearest }
  drop = hand.y - ring_height
  along = max(span * span - drop * drop, 0.0).sqrt()
  Point { x: hand.x + along.copysign(wanted.x - hand.x), y: ring_height }
}
