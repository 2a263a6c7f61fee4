// A leash is a linkage with a knot at each end. Pulling on the knots squeezes it open.
import ./cell { Shift }
import ./linkage { Linkage }
import ./opening { Squeeze }
import ./point { Point }
import ./strip { Length }

const leash_strip_length: Length = 50.0

// Full squeezes in a second. A leash folds faster than he can fall, but opens slowly enough to
// jerk.
const opening_speed = 2.4
const folding_speed = 6.0

// From the knot in his hand to the knot on the dog.
pub fn span(shifts: [Shift], squeeze: Squeeze) -> F64 {
  linkage = Linkage(shifts, squeeze, leash_strip_length)
  linkage.bottom_knot().distance_to(linkage.top_knot())
}

// Opens or folds a leash toward spanning `distance`, and returns its new squeeze. One that can't
// span so much goes on opening until a cell stops it, even if it curls up and gets shorter.
pub fn pay_out(shifts: [Shift], squeeze: Squeeze, distance: F64, seconds: F64) -> Squeeze {
  now = span(shifts, squeeze)
  speed = if distance > now { opening_speed } else { -folding_speed }
  furthest = (squeeze + speed * seconds).clamp(0.0, 1.0)
  then = span(shifts, furthest)
  if (distance > now) == (distance > then) { return furthest }

  // The distance lies between the two spans.
  (squeeze + (furthest - squeeze) * (distance - now) / (then - now)).clamp(0.0, 1.0)
}

// Lays a leash out from `hand`, with its far knot in the direction of `dog`.
pub fn aim(shifts: [Shift], squeeze: Squeeze, hand: Point, dog: Point) -> Linkage {
  upright = Linkage(shifts, squeeze, leash_strip_length)
  knot = upright.bottom_knot()
  turn = (dog - hand).angle() - (upright.top_knot() - knot).angle()
  Linkage(shifts, squeeze, leash_strip_length, base: hand - knot.turned(turn), turn: turn)
}
