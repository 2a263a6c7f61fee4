// Lays out a linkage, one cell on top of another. This is the only way to make a Linkage, so its
// claims hold for every leg and leash that the page draws.
import ./cell { Gap, Shift, is_allowed, limit_cosine }
import ./cross { Cross }
import ./cross_lemmas {
  accurate_cell_has_angle, accurate_cell_keeps_limit, lifting_lifts_heads, moving_keeps_feet_level,
  moving_keeps_shape, stays_near_feet,
}
import ./opening { Opening, Squeeze, open }
import ./point { Direction, Point }
import ./strip { Length }

must not panic

pub type Linkage {
  pub readonly strip_length: Length,
  pub readonly shifts: List<Shift>,
  pub readonly opening: Opening,
  pub readonly cells: List<Cross>,
}
  claim @cells.size == @shifts.size and @opening.tightest < @cells.size <= 100
  // Every strip keeps its length.
  claim every cell in @cells {
    cell.from_left.run().has_length(@strip_length, 1e-6)
      and cell.from_right.run().has_length(@strip_length, 1e-6)
  }
  // No joint comes apart.
  claim every cell in @cells { identical(cell.from_left.middle, cell.from_right.middle) }
  claim every index in 1..@cells.size { @cells[index].stands_on(@cells[index - 1]) }
  // Each center rivet is on both of its strips, as far off center as it was asked to be.
  claim every index, cell in @cells {
    cell.from_left.has_rivet_at(0.5 + @shifts[index], 1e-6)
      and cell.from_right.has_rivet_at(0.5 - @shifts[index], 1e-6)
  }
  // Every cell has the opening's gap, at its feet and at its heads.
  claim every cell in @cells {
    cell.across_feet().has_length(@opening.gap * @strip_length, 1e-6)
      and cell.across_heads().has_length(@opening.gap * @strip_length, 1e-6)
  }
  // No two strips cross more sharply than the limit, or than those of the tightest cell.
  claim every cell in @cells { cell.cosine(@strip_length) <= limit_cosine + 1e-7 }
  claim every cell in @cells {
    cell.cosine(@strip_length) <= @cells[@opening.tightest].cosine(@strip_length) + 1e-7
  }
  // A linkage that's stopped has the strips of that cell at the limit.
  claim if @opening.is_stopped {
    @cells[@opening.tightest].cosine(@strip_length).is_near(limit_cosine, 1e-7)
  }

// A hundred cells reach no further than this from their base. The bound keeps every number finite.
pub spec fn Linkage.is_near_zero(self) -> Bool {
  every cell in @cells { cell.is_within(1.2e4) }
}

// The first cell's feet are on either side of `base`, and `across` is the way from the left one to
// the right. Unless that's given, the linkage opens upward.
pub fn Linkage.new(
  shifts: [Shift],
  squeeze: Squeeze,
  strip_length: Length,
  base: Point = Point {},
  across: Direction = Point { x: 1.0 },
) -> Linkage {
  require 1 <= shifts.size <= 100, base.is_within(1e5)

  claim identical(result.opening, open(shifts, squeeze))
  claim identical(result.shifts, shifts) and result.strip_length == strip_length
  claim if base.is_within(100.0) { result.is_near_zero() }
  claim if across.y == 0.0 { result.cells[0].stands_at(base.y) }

  // So the base only moves a linkage, and has no say in its shape.
  claim every index, cell in result.cells {
    identical(cell, stack(shifts, result.opening.gap, strip_length, across)[index].moved(base))
  }

  opening = open(shifts, squeeze)
  stacked = stack(shifts, opening.gap, strip_length, across)
  cells = stacked.map(cell => cell.moved(base))
  proof moving_keeps_feet_level(stacked[0], base)
  prove every index, cell in cells {
    cell.is_accurate(shifts[index], opening.gap, strip_length, 1e-6)
      and (cell.is_within(1.2e4) or not base.is_within(100.0))
  } by {
    moving_keeps_shape(stacked[index], base, shifts[index], opening.gap, strip_length)
  }

  spec (tightest, tightest_shift) = (cells[opening.tightest], shifts[opening.tightest])
  proof accurate_cell_has_angle(tightest, tightest_shift, opening.gap, strip_length)
  prove every index, cell in cells {
    cell.cosine(strip_length) <= limit_cosine + 1e-7
      and cell.cosine(strip_length) <= tightest.cosine(strip_length) + 1e-7
  } by {
    accurate_cell_keeps_limit(
      cell,
      shifts[index],
      tightest,
      tightest_shift,
      opening.gap,
      strip_length,
    )
  }

  Linkage { strip_length, shifts, opening, cells }
}

pub proof fn higher_base_lifts_heads(
  shifts: [Shift],
  squeeze: Squeeze,
  length: Length,
  height: F64,
  lift: F64,
) {
  require 1 <= shifts.size <= 100, 0.0 <= height <= 100.0, 0.0 <= lift <= 2e4

  spec low = Linkage(shifts, squeeze, length, base: Point { y: height })
  spec high = Linkage(shifts, squeeze, length, base: Point { y: height + lift })
  claim every index, cell in high.cells {
    cell.lowest_head().is_near(low.cells[index].lowest_head() + lift, 1e-9)
  } by {
    lifting_lifts_heads(
      stack(shifts, low.opening.gap, length, Point { x: 1.0 })[index],
      height,
      lift,
    )
  }
}

// The cells of a linkage whose base is at zero.
fn stack(shifts: [Shift], gap: Gap, length: Length, across: Direction) -> List<Cross> {
  proved require shifts.size <= 100 and every shift in shifts { is_allowed(shift, gap) }

  claim result.size == shifts.size
  claim if across.y == 0.0 and result.first() is some(first) { first.stands_at(0.0) }

  claim every index, cell in result { cell.is_accurate(shifts[index], gap, length, 9e-7) }
  claim every cell in result { cell.is_within(1.1e4) }
  claim every cell in result { identical(cell.from_left.middle, cell.from_right.middle) }
  claim every index in 1..result.size { result[index].stands_on(result[index - 1]) }

  var (left, right) = first_feet(gap * length, across)
  var cells = List<Cross>()
  for index, shift in shifts {
    invariant left.is_within(F64((index + 1) * 102)) and right.is_within(F64((index + 1) * 102))
    invariant every cell in cells { cell.is_within(1.1e4) }
    invariant if across.y == 0.0 and index == 0 { left.y == 0.0 and right.y == 0.0 }

    // Each cell stands on the last one's heads, and has the same slack in its gap as the first.
    invariant (right - left).has_length(gap * length, 1e-8)
    invariant if cells.last() is some(top) {
      identical(left, top.from_right.head) and identical(right, top.from_left.head)
    }

    cell = Cross.raise(left, right, shift, gap, length)
    proof stays_near_feet(cell, shift, gap, length, (index + 1) * 102)
    left = cell.from_right.head
    right = cell.from_left.head
    cells.push(cell)
  }

  cells
}

fn first_feet(apart: F64, across: Direction) -> (Point, Point) {
  proved require 2.9 <= apart <= 100.0

  claim result.0.is_within(51.0) and result.1.is_within(51.0)
  claim if across.y == 0.0 { result.0.y == 0.0 and result.1.y == 0.0 }
  claim (result.1 - result.0).has_length(apart, 1e-8)

  right = across * (apart / 2.0)
  (-right, right)
}

// The two ends that a linkage starts or finishes with, as seen from its handles.
pub data Ends { left: Point, right: Point }

pub fn Ends.center(self) -> Point { @left.halfway_to(@right) }

// The way that the linkage runs here.
pub fn Ends.onward(self) -> Point { (@right - @left).direction().turned_left() }

fn Ends.beyond(self, distance: F64) -> Point {
  proved require distance.abs() <= 60.0

  claim if @left.is_within(1.2e4) and @right.is_within(1.2e4) { result.is_within(1.3e4) }

  @center() + @onward() * distance
}

pub fn Linkage.tightest_cell(self) -> Cross { @cells[@opening.tightest] }
pub fn Linkage.tightest_shift(self) -> Shift { @shifts[@opening.tightest] }

pub fn Linkage.strip_ends(self) -> List<Point> {
  @cells.map(cell => cell.from_left.foot)
    + @cells.map(cell => cell.from_left.head)
    + @cells.map(cell => cell.from_right.foot)
    + @cells.map(cell => cell.from_right.head)
}

pub fn Linkage.feet(self) -> Ends {
  Ends { left: @cells[0].from_left.foot, right: @cells[0].from_right.foot }
}

pub fn Linkage.heads(self) -> Ends {
  top = @cells[@cells.size - 1]
  Ends { left: top.from_right.head, right: top.from_left.head }
}

// Each pair of free ends is tied to a knot by two cords, which are this share of a strip long.
const cord_length = 0.56

fn Linkage.knot_distance(self) -> F64 {
  claim 0.0 <= result <= 60.0

  half_gap = @opening.gap / 2.0
  (cord_length * cord_length - half_gap * half_gap).sqrt() * @strip_length
}

pub fn Linkage.top_knot(self) -> Point {
  claim if @is_near_zero() { result.is_within(1.3e4) }

  @heads().beyond(@knot_distance())
}

pub fn Linkage.bottom_knot(self) -> Point {
  claim if @is_near_zero() { result.is_within(1.3e4) }

  @feet().beyond(-@knot_distance())
}
