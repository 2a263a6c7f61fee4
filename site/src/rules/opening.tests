import ./cell { crossing_degrees }

test "centered rivets stop at a gap of the square root of a tenth" {
  opening = open([0.0, 0.0, 0.0], 1.0)
  expect opening.is_stopped and opening.tightest == 0
  expect opening.gap.is_near(0.316228, 1e-6)
  expect crossing_degrees(0.0, opening.gap).is_near(36.87, 0.01)
}

test "the rivet that's furthest off center stops the linkage, whichever side it's on" {
  opening = open([0.05, -0.1, 0.0, 0.09], 1.0)
  expect opening.is_stopped and opening.tightest == 1

  // The arms are 0.4 and 0.6, so the gap is the square root of 0.16 + 0.36 - 2 × 0.24 × 0.8.
  expect opening.gap.is_near(0.368782, 1e-6)
}

test "of cells that tie, the one that's nearest the handles is the tightest" {
  expect open([0.0, 0.07, -0.07, 0.07], 1.0).tightest == 1
}

test "a linkage follows its handles until it stops" {
  expect open([0.1], 0.0) == Opening { gap: 0.995, tightest: 0, is_stopped: false }
  expect open([0.1], 0.5).gap.is_near(0.6525, 1e-9)
  expect not open([0.1], 0.91).is_stopped
  expect open([0.1], 0.92).is_stopped
}

test "no cell crosses at a sharper angle than the tightest" (
  first: Shift,
  rest: List<Shift>,
  squeeze: Squeeze,
) {
  shifts = [first] + rest
  opening = open(shifts, squeeze)
  sharpest = crossing_degrees(shifts[opening.tightest], opening.gap)
  expect shifts.all(shift => crossing_degrees(shift, opening.gap) >= sharpest - 1e-6)
}
