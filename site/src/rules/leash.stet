// A leash is a linkage with a knot at each end. Pulling on the knots squeezes it open.
import ./cell { Shift }
import ./linkage { Linkage }
import ./opening { Squeeze, open }
import ./point { Point, direction_at }
import ./strip { Length }

must not panic

const leash_strip_length: Length = 50.0

// Full squeezes in a second. A leash folds faster than he can fall, but opens slowly enough to
// jerk.
const opening_speed = 2.4
const folding_speed = 6.0

// From the knot in his hand to the knot on the dog.
pub fn span(shifts: [Shift], squeeze: Squeeze) -> F64 {
  require 1 <= shifts.size <= 100

  claim 0.0 <= result <= 4e4

  linkage = Linkage(shifts, squeeze, leash_strip_length)
  proof stay_close(linkage.bottom_knot(), linkage.top_knot())
  linkage.bottom_knot().distance_to(linkage.top_knot())
}

proof fn stay_close(knot: Point, other: Point) {
  require knot.is_within(1.3e4), other.is_within(1.3e4)

  claim 0.0 <= knot.distance_to(other) <= 4e4
}

// Opens or folds a leash toward spanning `distance`, and returns its new squeeze. One that can't
// span so much goes on opening until a cell stops it, even if it curls up and gets shorter.
pub fn pay_out(
  shifts: [Shift],
  squeeze: Squeeze,
  distance: F64,
  seconds: F64,
  is_hanging: Bool = false,
) -> Squeeze {
  require 1 <= shifts.size <= 100, 0.0 <= distance <= 1e8, 0.0 <= seconds <= 1.0

  var near = Trial(shifts, squeeze, distance)

  // A coil gets shorter as it opens, so a mere error of rounding would set it off.
  if near.excess.abs() < 1e-9 { return squeeze }
  speed = if near.is_short() { opening_speed } else { -folding_speed }
  var far = Trial(shifts, (squeeze + speed * seconds).clamp(0.0, 1.0), distance)

  // Folding would uncurl this leash and fling its dog outward. Only the pavement can push so hard.
  if is_hanging and 0.0 <= near.excess < far.excess { return squeeze }
  if near.is_short() == far.is_short() { return far.squeeze }

  // The answer lies between the two. Close in on it until a straight line is a good enough guess.
  for _ in 0..5 {
    middle = Trial(shifts, (near.squeeze + far.squeeze) / 2.0, distance)
    if middle.is_short() == near.is_short() { near = middle } else { far = middle }
  }

  share = share_to_zero(near.excess, far.excess)
  (near.squeeze + (far.squeeze - near.squeeze) * share).clamp(0.0, 1.0)
}

// The squeeze nearest to this one at which a leash spans `distance`. Every leash can span the
// height of a dog somewhere in its travel, but a short one can't when it's folded, nor a coil when
// it has closed on itself.
pub fn nearest_spanning(shifts: [Shift], squeeze: Squeeze, distance: F64) -> Squeeze {
  require 1 <= shifts.size <= 100

  for step in 0..=1000 {
    change = F64(step) / 1000.0
    for tried in [max(squeeze - change, 0.0), min(squeeze + change, 1.0)] {
      if span(shifts, tried) >= distance { return tried }
    }
  }

  squeeze
}

// How far along a straight line from one excess to the other it reaches zero.
fn share_to_zero(near: Excess, far: Excess) -> F64 {
  proved require (near < 0.0) != (far < 0.0)

  claim 0.0 <= result <= 1.0

  near / (near - far)
}

type Excess = F64 where -2e8 <= it <= 2e8

// A squeeze that's been tried, and by how much its span is more than the distance that's wanted.
data Trial { squeeze: Squeeze, excess: Excess }

fn Trial.new(shifts: [Shift], squeeze: Squeeze, distance: F64) -> Trial {
  require 1 <= shifts.size <= 100, 0.0 <= distance <= 1e8

  Trial { squeeze, excess: span(shifts, squeeze) - distance }
}

fn Trial.is_short(self) -> Bool { @excess < 0.0 }

// Lays a leash out from `hand`, with its far knot in the direction of `dog`.
pub fn aim(shifts: [Shift], squeeze: Squeeze, hand: Point, dog: Point) -> Linkage {
  require 1 <= shifts.size <= 100, hand.is_within(4e4)

  claim identical(result.shifts, shifts) and identical(result.opening, open(shifts, squeeze))

  upright = Linkage(shifts, squeeze, leash_strip_length)
  knot = upright.bottom_knot()
  across = direction_at((dog - hand).angle() - (upright.top_knot() - knot).angle())
  base = hand - knot.turned_to(across)
  prove base.is_within(1e5)
  Linkage(shifts, squeeze, leash_strip_length, base: base, across: across)
}
