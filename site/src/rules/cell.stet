// One cell of a linkage is two strips that cross at a rivet. Lengths here are shares of a strip.
//
//     \   /      The cell's gap is the distance between its feet. Both arms on the left have one
//      \ /       length, and both on the right have another, so its heads are the same distance
//       o        apart. Every cell of a linkage therefore has the same gap, and all of them can
//      / \       fold flat together.
//     /   \
//     <gap>
import ./point { Point }
import ./rounding { larger_divisor_gives_less, law_of_cosines, third_side_squared }

must not panic

// How far the rivet is to the right of center.
pub type Shift = F64 where -0.15 <= it <= 0.15

// A narrower gap makes a taller cell, so squeezing the feet together opens a linkage.
pub type Gap = F64 where 0.3 <= it <= 0.999

pub const folded_gap: Gap = 0.995

// Strips can't cross at less than about 37 degrees, the angle that has this cosine.
pub const limit_cosine = 0.8

// The cosine of the angle between a cell's feet, as seen from its rivet.
pub fn crossing_cosine(shift: Shift, gap: Gap) -> F64 {
  (left_arm, right_arm) = (0.5 + shift, 0.5 - shift)
  (left_arm * left_arm + right_arm * right_arm - gap * gap) / (2.0 * left_arm * right_arm)
}

// Whether a cell can have this gap without passing its limit.
pub spec fn is_allowed(shift: Shift, gap: Gap) -> Bool {
  crossing_cosine(shift, gap) <= limit_cosine + 1e-9
}

pub fn crossing_degrees(shift: Shift, gap: Gap) -> F64 {
  crossing_cosine(shift, gap).acos().to_degrees()
}

// How far a cell turns the rest of its linkage, clockwise.
pub fn turn_degrees(shift: Shift, gap: Gap) -> F64 {
  half_crossing = crossing_cosine(shift, gap).acos() / 2.0
  2.0 * (2.0 * shift * half_crossing.cos() / gap).asin().to_degrees()
}

// The gap at which a cell reaches its limit. It's wider for a rivet that's further off center.
pub fn limit_gap(shift: Shift) -> Gap {
  claim (crossing_cosine(shift, result) - limit_cosine).abs() <= 1e-12

  (left_arm, right_arm) = (0.5 + shift, 0.5 - shift)
  (left_arm * left_arm + right_arm * right_arm - 2.0 * left_arm * right_arm * limit_cosine).sqrt()
}

// The cell that would reach its limit sooner has the sharper angle at every gap.
pub proof fn tighter_is_sharper(shift: Shift, tighter: Shift, gap: Gap) {
  require limit_gap(shift) <= limit_gap(tighter)

  claim crossing_cosine(shift, gap) <= crossing_cosine(tighter, gap) + 1e-12

  prove (limit_gap(shift) * limit_gap(shift)).is_near(0.1 + 3.6 * shift * shift, 5e-15)
  prove (limit_gap(tighter) * limit_gap(tighter)).is_near(0.1 + 3.6 * tighter * tighter, 5e-15)
  prove shift * shift <= tighter * tighter + 1e-14
  prove crossing_cosine(shift, gap)
    .is_near((1.0 - gap * gap) / (0.5 - 2.0 * shift * shift) - 1.0, 2e-14)
  prove crossing_cosine(tighter, gap)
    .is_near((1.0 - gap * gap) / (0.5 - 2.0 * tighter * tighter) - 1.0, 2e-14)

  larger_divisor_gives_less(
    1.0 - gap * gap,
    0.5 - 2.0 * shift * shift,
    0.5 - 2.0 * tighter * tighter,
  )
}

// Where the rivet is, when the left foot is at zero and the right one is on the x axis.
fn rivet_place(shift: Shift, gap: Gap) -> Point {
  proved require is_allowed(shift, gap)

  claim result.is_within(0.66) and result.y >= 0.0
  claim result.has_length(0.5 + shift, 2e-15)
  claim Point { x: result.x - gap, y: result.y }.has_length(0.5 - shift, 4e-15)

  left_arm = 0.5 + shift
  along = (gap * gap + 2.0 * shift) / (2.0 * gap)
  prove left_arm * left_arm - along * along >= 0.0
  Point { x: along, y: (left_arm * left_arm - along * along).sqrt() }
}

// The ways that the strips lean from their feet: first the one from the left, and then the other.
pub fn leans(shift: Shift, gap: Gap) -> (Point, Point) {
  proved require is_allowed(shift, gap)

  claim fit_upright(result.0, result.1, shift, gap)

  rivet = rivet_place(shift, gap)
  (one, other) = (rivet / (0.5 + shift), Point { x: rivet.x - gap, y: rivet.y } / (0.5 - shift))
  prove one.has_length(1.0, 5e-14)
  prove other.has_length(1.0, 5e-14)
  prove one.is_within(1.01) and other.is_within(1.01)
  prove (one * (0.5 + shift) - other * (0.5 - shift)).is_near(Point { x: gap }, 2e-15)
  (one, other)
}

// Whether two whole strips that lean in these ways, and cross at the rivet, have their feet a gap
// apart.
pub spec fn fit_upright(one: Point, other: Point, shift: Shift, gap: Gap) -> Bool {
  one.is_within(1.01)
    and one.has_length(1.0, 5e-14)
    and other.is_within(1.01)
    and other.has_length(1.0, 5e-14)
    and (one * (0.5 + shift) - other * (0.5 - shift)).is_near(Point { x: gap }, 2e-15)
}

// Such strips cross at the angle that's worked out above, and their heads are a gap apart too.
pub proof fn cell_has_angle_and_gap(one: Point, other: Point, shift: Shift, gap: Gap) {
  require fit_upright(one, other, shift, gap)

  claim one.dot(other).is_near(crossing_cosine(shift, gap), 3e-13)
  claim (one * (0.5 - shift) - other * (0.5 + shift)).has_length(gap, 2e-13)

  (left_arm, right_arm) = (0.5 + shift, 0.5 - shift)
  law_of_cosines(one, other, left_arm, right_arm)
  law_of_cosines(one, other, right_arm, left_arm)
  prove (one * left_arm - other * right_arm).has_length(gap, 1e-14)
  cosine_from_gap(one.dot(other), shift, gap)
}

proof fn cosine_from_gap(cosine: F64, shift: Shift, gap: Gap) {
  require cosine.abs() <= 2.1
  require third_side_squared(0.5 + shift, 0.5 - shift, cosine).is_near(gap * gap, 9e-14)

  claim cosine.is_near(crossing_cosine(shift, gap), 3e-13)
}
