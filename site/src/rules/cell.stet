// One cell of a linkage is two strips that cross at a rivet. Lengths here are shares of a strip.
//
//     \   /      The cell's gap is the distance between its feet. Both arms on the left have one
//      \ /       length, and both on the right have another, so its heads are the same distance
//       o        apart. Every cell of a linkage therefore has the same gap, and all of them can
//      / \       fold flat together.
//     /   \
//     <gap>
must not panic

// How far the rivet is to the right of center.
pub type Shift = F64 where -0.15 <= it <= 0.15

// A narrower gap makes a taller cell, so squeezing the feet together opens a linkage.
pub type Gap = F64 where 0.3 <= it <= 0.999

pub const folded_gap: Gap = 0.995

// Strips can't cross at less than about 37 degrees, the angle that has this cosine.
pub const limit_cosine = 0.8

// The cosine of the angle between a cell's feet, as seen from its rivet.
pub fn crossing_cosine(shift: Shift, gap: Gap) -> F64 {
  (left_arm, right_arm) = (0.5 + shift, 0.5 - shift)
  (left_arm * left_arm + right_arm * right_arm - gap * gap) / (2.0 * left_arm * right_arm)
}

pub fn crossing_degrees(shift: Shift, gap: Gap) -> F64 {
  crossing_cosine(shift, gap).acos().to_degrees()
}

// How far a cell turns the rest of its linkage, clockwise.
pub fn turn_degrees(shift: Shift, gap: Gap) -> F64 {
  half_crossing = crossing_cosine(shift, gap).acos() / 2.0
  2.0 * (2.0 * shift * half_crossing.cos() / gap).asin().to_degrees()
}

// The gap at which a cell reaches its limit. It's wider for a rivet that's further off center.
pub fn limit_gap(shift: Shift) -> Gap {
  claim (crossing_cosine(shift, result) - limit_cosine).abs() <= 1e-12

  (left_arm, right_arm) = (0.5 + shift, 0.5 - shift)
  (left_arm * left_arm + right_arm * right_arm - 2.0 * left_arm * right_arm * limit_cosine).sqrt()
}

// Where the rivet is: how far along from the left foot to the right one, and how far above them.
pub fn rivet_place(shift: Shift, gap: Gap) -> (F64, F64) {
  left_arm = 0.5 + shift
  along = (gap * gap + 2.0 * shift) / (2.0 * gap)
  (along, (left_arm * left_arm - along * along).sqrt())
}
