// Lays out a linkage, one cell on top of another. This is the only way to make a Linkage, so its
// claims hold for every leg and leash that the page draws.
import ./cell { Gap, Shift, rivet_place }
import ./opening { Opening, Squeeze, open }
import ./point { Point }
import ./strip { Length, Strip }

// A cell's two strips, which are named for the side that their feet are on.
pub data Cross { from_left: Strip, from_right: Strip }

pub type Linkage {
  pub readonly strip_length: Length,
  pub readonly shifts: List<Shift>,
  pub readonly opening: Opening,
  pub readonly cells: List<Cross>,
}
  claim @cells.size == @shifts.size and @opening.tightest < @cells.size
  // Every strip keeps its length.
  claim every cell in @cells {
    cell.from_left.has_length(@strip_length) and cell.from_right.has_length(@strip_length)
  }
  // No joint comes apart.
  claim every cell in @cells { identical(cell.from_left.middle, cell.from_right.middle) }
  claim every index in 1..@cells.size { @cells[index].stands_on(@cells[index - 1]) }

spec fn Cross.stands_on(self, below: Cross) -> Bool {
  identical(@from_left.foot, below.from_right.head)
    and identical(@from_right.foot, below.from_left.head)
}

spec fn Cross.has_rivet_at(self, shift: Shift, length: Length) -> Bool {
  rivet = @from_left.middle
  [@from_left.foot, @from_right.head].all(
    end => end.distance_to(rivet).is_near((0.5 + shift) * length, 1e-6)
  )
    and [@from_right.foot, @from_left.head].all(
      end => end.distance_to(rivet).is_near((0.5 - shift) * length, 1e-6)
    )
}

// The first cell's feet are on either side of `base`. With a `turn` of 0, the linkage opens upward.
pub fn Linkage.new(
  shifts: [Shift],
  squeeze: Squeeze,
  strip_length: Length,
  base: Point = Point {},
  turn: F64 = 0.0,
) -> Linkage {
  require 1 <= shifts.size <= 100, base.is_within(1e4), turn.is_finite()

  claim identical(result.opening, open(shifts, squeeze))
  claim identical(result.shifts, shifts) and result.strip_length == strip_length

  // Each center rivet is on both of its strips, as far off center as it was asked to be.
  tested claim every index, cell in result.cells { cell.has_rivet_at(shifts[index], strip_length) }

  opening = open(shifts, squeeze)
  half_gap = Point { x: opening.gap * strip_length / 2.0 }.turned(turn)
  var left = base - half_gap, right = base + half_gap
  var cells = List<Cross>()
  for shift in shifts {
    invariant if cells.last() is some(top) {
      identical(left, top.from_right.head) and identical(right, top.from_left.head)
    }

    cell = raise(left, right, shift, opening.gap, strip_length)
    left = cell.from_right.head
    right = cell.from_left.head
    cells.push(cell)
  }

  Linkage { strip_length, shifts, opening, cells }
}

fn raise(left: Point, right: Point, shift: Shift, gap: Gap, length: Length) -> Cross {
  claim identical(result.from_left.foot, left) and identical(result.from_right.foot, right)
  claim identical(result.from_left.middle, result.from_right.middle)
  claim result.from_left.has_length(length) and result.from_right.has_length(length)

  across = (right - left).direction()
  (along, above) = rivet_place(shift, gap)
  rivet = left + (across * along + across.turned_left() * above) * length
  Cross {
    from_left: Strip.through(left, rivet, length),
    from_right: Strip.through(right, rivet, length),
  }
}

// The two ends that a linkage starts or finishes with, as seen from its handles.
pub data Ends { left: Point, right: Point }

pub fn Ends.center(self) -> Point { @left.halfway_to(@right) }

// The way that the linkage runs here.
pub fn Ends.onward(self) -> Point { (@right - @left).direction().turned_left() }

pub fn Linkage.feet(self) -> Ends {
  Ends { left: @cells[0].from_left.foot, right: @cells[0].from_right.foot }
}

pub fn Linkage.heads(self) -> Ends {
  top = @cells[@cells.size - 1]
  Ends { left: top.from_right.head, right: top.from_left.head }
}

// Each pair of free ends is tied to a knot by two cords, which are this share of a strip long.
const cord_length = 0.56

fn Linkage.knot_distance(self) -> F64 {
  half_gap = @opening.gap / 2.0
  (cord_length * cord_length - half_gap * half_gap).sqrt() * @strip_length
}

pub fn Linkage.top_knot(self) -> Point { @heads().center() + @heads().onward() * @knot_distance() }

pub fn Linkage.bottom_knot(self) -> Point { @feet().center() - @feet().onward() * @knot_distance() }
