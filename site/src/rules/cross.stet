// One cell as it's laid out, in millimeters. Its claims tie its strips to the angle and the gap
// that cell.stet works out, with the help of the lemmas in cross_lemmas.stet.
import ./cell { Gap, Shift, crossing_cosine, is_allowed, leans }
import ./cross_lemmas { stay_crossed, turning_keeps_cell }
import ./point { Direction, Point }
import ./rounding { direction_leads_there, nudging_keeps_length }
import ./strip { Length, Strip }

// A cell's two strips, which are named for the side that their feet are on.
pub data Cross { from_left: Strip, from_right: Strip }

pub spec fn Cross.across_feet(self) -> Point { @from_right.foot - @from_left.foot }
pub spec fn Cross.across_heads(self) -> Point { @from_left.head - @from_right.head }

// The cosine of the angle between the strips.
pub spec fn Cross.cosine(self, length: Length) -> F64 {
  @from_left.run().dot(@from_right.run()) / (length * length)
}

pub spec fn Cross.stands_on(self, below: Cross) -> Bool {
  identical(@from_left.foot, below.from_right.head)
    and identical(@from_right.foot, below.from_left.head)
}

pub spec fn Cross.stands_at(self, height: F64) -> Bool {
  @from_left.foot.y == height and @from_right.foot.y == height
}

pub spec fn Cross.is_within(self, reach: F64) -> Bool {
  @from_left.is_within(reach) and @from_right.is_within(reach)
}

// Whether these are the strips of the cell that was asked for. `slack` allows for rounding.
pub spec fn Cross.is_accurate(self, shift: Shift, gap: Gap, length: Length, slack: F64) -> Bool {
  are_crossed(@from_left.run(), @from_right.run(), shift, gap, length, slack)
    and @across_feet().has_length(gap * length, slack)
    and @across_heads().has_length(gap * length, slack)
    and @from_left.has_rivet_at(0.5 + shift, slack)
    and @from_right.has_rivet_at(0.5 - shift, slack)
}

// Whether two runs are a strip long, and meet at the cell's angle.
pub spec fn are_crossed(
  one: Point,
  other: Point,
  shift: Shift,
  gap: Gap,
  length: Length,
  slack: F64,
) -> Bool {
  one.has_length(length, slack)
    and other.has_length(length, slack)
    and one.dot(other).is_near(crossing_cosine(shift, gap) * length * length, slack)
}

// The cell that stands on these two feet.
pub fn Cross.raise(left: Point, right: Point, shift: Shift, gap: Gap, length: Length) -> Cross {
  proved require left.is_within(1.1e4), right.is_within(1.1e4), is_allowed(shift, gap)
  proved require (right - left).has_length(gap * length, 1e-8)

  claim identical(result.from_left.foot, left) and identical(result.from_right.foot, right)
  claim identical(result.from_left.middle, result.from_right.middle)
  claim result.is_accurate(shift, gap, length, 9e-7)

  // The next cell gets as good a footing as this one had, so rounding never builds up.
  claim result.across_heads().has_length(gap * length, 1e-8)

  proof direction_leads_there(right - left, gap * length)
  (one, other) = runs((right - left).direction(), shift, gap, length)
  cross = join(left, right, one, other, shift)

  spec heads = one * (0.5 - shift) - other * (0.5 + shift)
  proof stay_crossed(
    one,
    other,
    cross.from_left.run(),
    cross.from_right.run(),
    shift,
    gap,
    length,
    9e-7,
    2.05e-9,
  )
  proof nudging_keeps_length(heads, cross.across_heads(), gap * length, 1e-8, 1e-11)
  cross
}

// From foot to head of each strip, when `across` is the way from the left foot to the right one.
fn runs(across: Direction, shift: Shift, gap: Gap, length: Length) -> (Point, Point) {
  proved require is_allowed(shift, gap)

  claim fit_across(result.0, result.1, across, shift, gap, length)

  (one, other) = leans(shift, gap)
  proof turning_keeps_cell(one, other, across, shift, gap, length)
  (one.turned_to(across) * length, other.turned_to(across) * length)
}

// Whether two runs that cross at the rivet have their feet a gap apart along `across`, and their
// heads a gap apart too.
pub spec fn fit_across(
  one: Point,
  other: Point,
  across: Direction,
  shift: Shift,
  gap: Gap,
  length: Length,
) -> Bool {
  are_crossed(one, other, shift, gap, length, 5e-9)
    and (one * (0.5 + shift) - other * (0.5 - shift)).is_near(across * (gap * length), 5e-12)
    and (one * (0.5 - shift) - other * (0.5 + shift)).has_length(gap * length, 5e-9)
}

// Both heads are measured from the left foot. If one were aimed from the right foot, an error in
// the gap would grow from each cell to the next.
fn join(left: Point, right: Point, one: Point, other: Point, shift: Shift) -> Cross {
  proved require left.is_within(1.1e4), right.is_within(1.1e4)
  proved require one.is_within(101.0), other.is_within(101.0)
  proved require (right - left).is_near(one * (0.5 + shift) - other * (0.5 - shift), 2.01e-9)

  claim result.from_left.run().is_near(one, 5e-12)
  claim result.from_right.run().is_near(other, 2.05e-9)
  claim result.across_heads().is_near(one * (0.5 - shift) - other * (0.5 + shift), 1e-11)
  claim result.from_left.has_rivet_at(0.5 + shift, 1e-7)
  claim result.from_right.has_rivet_at(0.5 - shift, 1e-7)

  rivet = left + one * (0.5 + shift)
  Cross {
    from_left: Strip { foot: left, middle: rivet, head: left + one },
    from_right: Strip { foot: right, middle: rivet, head: rivet + other * (0.5 + shift) },
  }
}

// The height of the lower of its two heads.
pub fn Cross.lowest_head(self) -> F64 { min(@from_left.head.y, @from_right.head.y) }

pub fn Cross.moved(self, offset: Point) -> Cross {
  Cross { from_left: @from_left.moved(offset), from_right: @from_right.moved(offset) }
}
