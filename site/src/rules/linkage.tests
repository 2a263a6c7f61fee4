import ./cell { turn_degrees }
import ./point { direction_at }

fn is_at(point: Point, x: F64, y: F64) -> Bool { point.distance_to(Point { x, y }) < 0.001 }

test "centered rivets open straight up, and a small squeeze gives a long reach" {
  shifts = List<Shift>.filled(6, 0.0)

  // Each cell is a right triangle with a strip for its long side, so it's √(100² - gap²) tall.
  expect is_at(Linkage(shifts, 0.0, 100.0).heads().center(), 0.0, 59.925)
  expect is_at(Linkage(shifts, 1.0, 100.0).heads().center(), 0.0, 569.210)
}

test "a rivet that's right of center turns its cell to the right, and more so as it opens" {
  turns = [0.0, 0.3, 0.6, 1.0].map(squeeze => {
    90.0 - Linkage([0.1], squeeze, 100.0).heads().onward().angle().to_degrees()
  })

  expect turns.sorted() == turns and 0.0 < turns[0] < 3.0

  // At its limit the sine of half of the turn is 0.2 × √0.9 / √0.136.
  expect turns[3].is_near(61.928, 0.001)
}

test "the turn that's given for a cell is the one that it's laid out with" (
  shift: Shift,
  squeeze: Squeeze,
) {
  linkage = Linkage([shift], squeeze, 100.0)
  laid_out = 90.0 - linkage.heads().onward().angle().to_degrees()
  expect turn_degrees(shift, linkage.opening.gap).is_near(laid_out, 1e-6)
}

test "opposite shifts undo each other's turn" {
  heads = Linkage([0.06, -0.06], 1.0, 100.0).heads()
  expect is_at(heads.onward(), 0.0, 1.0) and heads.center().x > 50.0
}

test "a linkage can start anywhere, and point any way" {
  linkage = Linkage([0.0], 1.0, 50.0, base: Point { x: 10.0, y: 20.0 }, across: Point { y: -1.0 })
  expect is_at(linkage.feet().center(), 10.0, 20.0)
  expect is_at(linkage.heads().center(), 57.434, 20.0)
}

test "any linkage holds together, with one gap all the way along" (
  shifts: [Shift; 14],
  squeeze: Squeeze,
  length: Length,
  degrees: u8,
) {
  linkage = Linkage(shifts, squeeze, length, across: direction_at(F64(degrees).to_radians()))
  heads = linkage.heads()
  expect heads.left.distance_to(heads.right).is_near(linkage.opening.gap * length, 1e-6)
  expect_arms(linkage)
}

// This measures with distances, where the claims use dot products.
fn expect_arms(linkage: Linkage) {
  for index, cell in linkage.cells {
    left_arm = (0.5 + linkage.shifts[index]) * linkage.strip_length
    right_arm = linkage.strip_length - left_arm
    for end in [cell.from_left.foot, cell.from_right.head] {
      expect end.distance_to(cell.from_left.middle).is_near(left_arm, 1e-6)
    }

    for end in [cell.from_right.foot, cell.from_left.head] {
      expect end.distance_to(cell.from_left.middle).is_near(right_arm, 1e-6)
    }
  }
}

test "rounding doesn't build up along a hundred cells that all curl as far as they can" {
  for shift in [Shift(-0.15), Shift(0.15)] {
    base = Point { x: 9000.0, y: 9000.0 }
    expect_arms(
      Linkage(List<Shift>.filled(100, shift), 1.0, 100.0, base: base, across: direction_at(1.0))
    )
  }
}
