// The steps from a cell on paper to the strips that are laid out. None of this is built into the
// page.
import ./cell {
  Gap, Shift, cell_has_angle_and_gap, crossing_cosine, fit_upright, is_allowed, limit_cosine,
  limit_gap, tighter_is_sharper,
}
import ./cross { Cross, are_crossed, fit_across }
import ./point { Direction, Point }
import ./rounding {
  dividing_leaves_cosine, nudging_keeps_dot, nudging_keeps_length, turning_keeps_dot,
  turning_keeps_length, turning_keeps_sums, turning_takes_x_to,
}
import ./strip { Length, moving_keeps_rivet, stays_near_foot }

// An upright cell is still that cell once it has been turned and enlarged.
pub proof fn turning_keeps_cell(
  one: Point,
  other: Point,
  across: Direction,
  shift: Shift,
  gap: Gap,
  length: Length,
) {
  require fit_upright(one, other, shift, gap)

  spec run = one.turned_to(across) * length
  spec other_run = other.turned_to(across) * length
  claim fit_across(run, other_run, across, shift, gap, length)

  (left_arm, right_arm) = (0.5 + shift, 0.5 - shift)
  heads = one * right_arm - other * left_arm
  cell_has_angle_and_gap(one, other, shift, gap)
  turning_keeps_length(one, 1.0, across, length)
  turning_keeps_length(other, 1.0, across, length)
  turning_keeps_dot(one, other, crossing_cosine(shift, gap), across, length)
  prove are_crossed(run, other_run, shift, gap, length, 5e-9)
  turning_keeps_sums(one, other, left_arm, right_arm, across, length)
  turning_takes_x_to(one * left_arm - other * right_arm, gap, across, length)
  prove (run * left_arm - other_run * right_arm).is_near(across * (gap * length), 5e-12)
  turning_keeps_length(heads, gap, across, length)
  turning_keeps_sums(one, other, right_arm, left_arm, across, length)
  nudging_keeps_length(
    heads.turned_to(across) * length,
    run * right_arm - other_run * left_arm,
    gap * length,
    5e-9,
    1e-12,
  )
}

// It stays so when its runs are nudged by rounding.
pub proof fn stay_crossed(
  one: Point,
  other: Point,
  nudged: Point,
  other_nudged: Point,
  shift: Shift,
  gap: Gap,
  length: Length,
  slack: F64,
  nudge: F64,
) {
  require 1e-12 <= nudge <= 1e-8, nudged.is_near(one, nudge), other_nudged.is_near(other, nudge)
  require slack <= 1e-6, are_crossed(one, other, shift, gap, length, slack - 420.0 * nudge)

  claim are_crossed(nudged, other_nudged, shift, gap, length, slack)

  nudging_keeps_length(one, nudged, length, slack, nudge)
  nudging_keeps_length(other, other_nudged, length, slack, nudge)
  nudging_keeps_dot(
    one,
    other,
    nudged,
    other_nudged,
    crossing_cosine(shift, gap) * length * length,
    slack,
    nudge,
  )
}

// And it stays so when the whole cell is moved.
pub proof fn moving_keeps_shape(
  cross: Cross,
  offset: Point,
  shift: Shift,
  gap: Gap,
  length: Length,
) {
  require cross.is_within(1.1e4), offset.is_within(1e5), cross.is_accurate(shift, gap, length, 9e-7)

  claim cross.moved(offset).is_accurate(shift, gap, length, 1e-6)
  claim if offset.is_within(100.0) { cross.moved(offset).is_within(1.2e4) }

  moved = cross.moved(offset)
  stay_crossed(
    cross.from_left.run(),
    cross.from_right.run(),
    moved.from_left.run(),
    moved.from_right.run(),
    shift,
    gap,
    length,
    1e-6,
    1e-10,
  )
  nudging_keeps_length(cross.across_feet(), moved.across_feet(), gap * length, 1e-6, 1e-10)
  nudging_keeps_length(cross.across_heads(), moved.across_heads(), gap * length, 1e-6, 1e-10)
  moving_keeps_rivet(cross.from_left, offset, 0.5 + shift)
  moving_keeps_rivet(cross.from_right, offset, 0.5 - shift)
}

// So the angle between its strips is the one that cell.stet works out.
pub proof fn accurate_cell_has_angle(cross: Cross, shift: Shift, gap: Gap, length: Length) {
  require cross.is_accurate(shift, gap, length, 1e-6)

  claim cross.cosine(length).is_near(crossing_cosine(shift, gap), 2e-8)

  dividing_leaves_cosine(
    cross.from_left.run().dot(cross.from_right.run()),
    crossing_cosine(shift, gap),
    length,
  )
}

// What's proved of that angle then holds of the strips.
pub proof fn accurate_cell_keeps_limit(
  cross: Cross,
  shift: Shift,
  tighter: Cross,
  tighter_shift: Shift,
  gap: Gap,
  length: Length,
) {
  require cross.is_accurate(shift, gap, length, 1e-6),
    tighter.is_accurate(tighter_shift, gap, length, 1e-6)
  require is_allowed(shift, gap), limit_gap(shift) <= limit_gap(tighter_shift)

  claim cross.cosine(length) <= limit_cosine + 1e-7
  claim cross.cosine(length) <= tighter.cosine(length) + 1e-7

  accurate_cell_has_angle(cross, shift, gap, length)
  accurate_cell_has_angle(tighter, tighter_shift, gap, length)
  tighter_is_sharper(shift, tighter_shift, gap)
}

// Each cell reaches at most a strip further, which bounds the whole linkage.
pub proof fn stays_near_feet(cross: Cross, shift: Shift, gap: Gap, length: Length, reach: Int) {
  require cross.is_accurate(shift, gap, length, 9e-7), 0 <= reach <= 11000
  require cross.from_left.foot.is_within(F64(reach)), cross.from_right.foot.is_within(F64(reach))

  claim cross.is_within(F64(reach + 102))

  stays_near_foot(cross.from_left, 0.5 + shift, length, reach)
  stays_near_foot(cross.from_right, 0.5 - shift, length, reach)
}

pub proof fn lifting_lifts_heads(cross: Cross, height: F64, lift: F64) {
  require cross.is_within(1.1e4), 0.0 <= height <= 100.0, 0.0 <= lift <= 2e4

  claim cross.moved(Point { y: height + lift })
    .lowest_head()
    .is_near(cross.moved(Point { y: height }).lowest_head() + lift, 1e-9)
}

pub proof fn moving_keeps_feet_level(cross: Cross, offset: Point) {
  require offset.is_within(1e5)

  claim if cross.stands_at(0.0) { cross.moved(offset).stands_at(offset.y) }
}
