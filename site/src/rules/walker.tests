fn Walker.lowest(self) -> F64 { min(lowest_knee(@legs), @hip.y + body.underside(@tilt)) }

test "six straight cells take him from 26 cm to 80 cm" {
  shifts = List<Shift>.filled(6, 0.0)

  // These add up his ankles, six cells, his thighs, and his body with its hat.
  expect Walker(shifts, 0.0).height().is_near(20.0 + 59.925 + 25.708 + 156.0, 0.01)
  expect Walker(shifts, 1.0).height().is_near(20.0 + 569.210 + 53.722 + 156.0, 0.01)
}

test "a bow takes his head forward and down, and leaves his legs alone" {
  (upright, bowing) = (Walker([0.0, 0.0], 1.0), Walker([0.0, 0.0], 1.0, bow: 90.0.to_radians()))
  expect bowing.legs == upright.legs
  expect (bowing.place_of(:head) - bowing.hip).distance_to(Point { x: 96.0, y: -4.0 }) < 1e-9
}

test "on low legs he bows until his hand is on the pavement" {
  walker = Walker([0.0, 0.0], 0.0, bow: 1.5)
  expect walker.lift == 0.0 and walker.place_of(:front_hand).y.is_near(10.25, 0.25)
}

test "legs that curl into the pavement lift his shoes, and still open to their limit" {
  walker = Walker(List<Shift>.filled(6, 0.05), 1.0)
  expect walker.lift > 50.0 and walker.legs.opening.is_stopped
  expect walker.lowest().is_near(0.0, 1e-9)
}

test "no part of him goes under the pavement" (
  first: Shift,
  rest: [Shift; 13],
  count: u8,
  squeeze: Squeeze,
) {
  walker = Walker([first] + rest[..Int(count) % 14], squeeze)
  expect walker.outline().all(point => point.y > 0.0)
}

test "however he bows, his hip stays on his legs, and he's lifted no more than he needs" (
  shifts: [Shift; 9],
  squeeze: Squeeze,
  degrees: u8,
) {
  walker = Walker(shifts, squeeze, bow: F64(degrees).to_radians())
  expect walker.hip.distance_to(walker.legs.top_knot()) < 1e-6
  expect walker.outline().all(point => point.y > 0.0)
  expect walker.lift == 0.0 or walker.lowest().is_near(0.0, 1e-6)
}
