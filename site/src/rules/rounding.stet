// Facts of plane geometry, each with a bound on what rounding does to it. A dot product stands for
// both a length and an angle. None of this is built into the page.
import ./point { Direction, Point }
import ./strip { Length }

pub spec fn third_side_squared(side: F64, other_side: F64, cosine: F64) -> F64 {
  side * side + other_side * other_side - 2.0 * side * other_side * cosine
}

pub proof fn law_of_cosines(one: Point, other: Point, side: F64, other_side: F64) {
  require one.is_within(1.01), one.has_length(1.0, 5e-14), 0.3 <= side <= 0.7
  require other.is_within(1.01), other.has_length(1.0, 5e-14), 0.3 <= other_side <= 0.7

  spec third = one * side - other * other_side
  claim third.dot(third).is_near(third_side_squared(side, other_side, one.dot(other)), 7e-14)
}

pub proof fn direction_leads_there(run: Point, distance: F64) {
  require run.is_within(101.0), 2.9 <= distance <= 100.0, run.has_length(distance, 1e-8)

  claim run.is_near(run.direction() * distance, 2e-9)

  prove run.length().is_near(distance, 1.8e-9)
}

pub proof fn turning_keeps_dot(
  one: Point,
  other: Point,
  dot: F64,
  direction: Direction,
  length: Length,
) {
  require one.is_within(1.1), other.is_within(1.1), one.dot(other).is_near(dot, 3e-13)

  spec turned = one.turned_to(direction)
  spec other_turned = other.turned_to(direction)
  claim (turned * length).dot(other_turned * length).is_near(dot * length * length, 4e-9)

  prove turned.dot(other_turned).is_near(one.dot(other) * direction.dot(direction), 2e-14)
  prove turned.dot(other_turned).is_near(dot, 3.5e-13)
  prove (turned * length).dot(other_turned * length)
    .is_near(turned.dot(other_turned) * length * length, 1e-10)
}

pub proof fn turning_keeps_length(run: Point, share: F64, direction: Direction, length: Length) {
  require 0.3 <= share <= 1.0, run.has_length(share, 3e-13)

  claim (run.turned_to(direction) * length).has_length(share * length, 4.1e-9)

  turning_keeps_dot(run, run, share * share, direction, length)
  prove (share * share * length * length).is_near((share * length) * (share * length), 1e-11)
}

pub proof fn turning_keeps_sums(
  one: Point,
  other: Point,
  share: F64,
  other_share: F64,
  direction: Direction,
  length: Length,
) {
  require one.is_within(1.01), other.is_within(1.01), 0.3 <= share <= 0.7, 0.3 <= other_share <= 0.7

  claim (
    one.turned_to(direction) * length * share - other.turned_to(direction) * length * other_share
  ).is_near((one * share - other * other_share).turned_to(direction) * length, 5e-13)
}

pub proof fn turning_takes_x_to(run: Point, share: F64, direction: Direction, length: Length) {
  require 0.3 <= share <= 1.0, run.is_within(1.5), run.is_near(Point { x: share }, 2e-15)

  claim (run.turned_to(direction) * length).is_near(direction * (share * length), 2e-12)
}

// Moving the ends of two runs by a `nudge` changes their dot product by less than 420 nudges.
pub proof fn nudging_keeps_dot(
  one: Point,
  other: Point,
  nudged: Point,
  other_nudged: Point,
  dot: F64,
  slack: F64,
  nudge: F64,
) {
  require one.is_within(101.0), other.is_within(101.0), 1e-12 <= nudge <= 1e-8
  require nudged.is_near(one, nudge), other_nudged.is_near(other, nudge)
  require slack <= 1e-6, one.dot(other).is_near(dot, slack - 420.0 * nudge)

  claim nudged.dot(other_nudged).is_near(dot, slack)

  prove nudged.dot(other_nudged).is_near(one.dot(other), 415.0 * nudge)
}

pub proof fn nudging_keeps_length(run: Point, nudged: Point, length: F64, slack: F64, nudge: F64) {
  require 2.9 <= length <= 100.0, 1e-12 <= nudge <= 1e-8, nudged.is_near(run, nudge)
  require slack <= 1e-6, run.has_length(length, slack - 420.0 * nudge)

  claim nudged.has_length(length, slack)

  nudging_keeps_dot(run, run, nudged, nudged, length * length, slack, nudge)
}

pub proof fn dividing_leaves_cosine(dot: F64, cosine: F64, length: Length) {
  require cosine.abs() <= 2.0, dot.is_near(cosine * length * length, 1e-6)

  claim (dot / (length * length)).is_near(cosine, 2e-8)

  prove dot.abs() <= 3e4
  prove (dot - cosine * (length * length)).abs() <= 1.1e-6
}

pub proof fn larger_divisor_gives_less(top: F64, divisor: F64, smaller: F64) {
  require 0.0 <= top <= 1.0,
    0.4 <= divisor <= 0.6,
    0.4 <= smaller <= 0.6,
    smaller <= divisor + 3e-14

  claim top / divisor <= top / smaller + 5e-13
}
