// How far a linkage opens when its handles are squeezed, and which cell stops it.
import ./cell { Gap, Shift, crossing_cosine, folded_gap, limit_cosine, limit_gap }

must not panic

// The handles are wide apart at 0. At 1 they would pass the limit of any cell.
pub type Squeeze = F64 where 0.0 <= it <= 1.0

// The handles' slider and grips move in hundredths of that.
pub type Percent = Int where 0 <= it <= 100

pub fn squeeze_at(percent: Percent) -> Squeeze {
  claim (result == 0.0) == (percent == 0) and (result == 1.0) == (percent == 100)

  F64(percent) / 100.0
}

const gap_at_full_squeeze = 0.31

pub data Opening { gap: Gap, tightest: Size, is_stopped: Bool }

// The gap that the handles ask for, whether or not the cells allow it.
pub fn wanted_gap(squeeze: Squeeze) -> Gap {
  claim result <= folded_gap

  folded_gap - squeeze * (folded_gap - gap_at_full_squeeze)
}

// Each hundredth of a squeeze opens a linkage further, unless a cell has already stopped it.
pub proof fn squeezing_opens(shifts: [Shift], percent: Percent) {
  require shifts.size > 0, percent < 100

  spec (before, after) = (open(shifts, squeeze_at(percent)), open(shifts, squeeze_at(percent + 1)))
  claim if before.is_stopped { after == before } else { after.gap < before.gap }
  claim before.gap - after.gap < 0.01
}

pub fn open(shifts: [Shift], squeeze: Squeeze) -> Opening {
  require shifts.size > 0

  claim result.tightest < shifts.size

  // The linkage follows the handles until it's stopped, and never opens further than they ask.
  claim if not result.is_stopped { result.gap == wanted_gap(squeeze) }
  claim result.gap >= wanted_gap(squeeze)

  // It's stopped exactly when the handles take some cell to its limit.
  claim result.is_stopped == (any shift in shifts { wanted_gap(squeeze) <= limit_gap(shift) })
  claim if squeeze == 1.0 { result.is_stopped }
  claim if squeeze == 0.0 { result.gap == folded_gap }

  // The cell that's named is then the one that's at its limit.
  claim if result.is_stopped {
    (crossing_cosine(shifts[result.tightest], result.gap) - limit_cosine).abs() <= 1e-12
  }

  // No cell would reach its limit sooner than that one, and no cell is ever forced past its own.
  claim every shift in shifts { limit_gap(shift) <= limit_gap(shifts[result.tightest]) }
  claim every shift in shifts { crossing_cosine(shift, result.gap) <= limit_cosine + 1e-9 }

  tightest = find_tightest(shifts)
  (wanted, limit) = (wanted_gap(squeeze), limit_gap(shifts[tightest]))
  Opening { gap: max(wanted, limit), tightest, is_stopped: wanted <= limit }
}

// Of cells that are equally tight, this picks the one that's nearest the handles.
fn find_tightest(shifts: [Shift]) -> Size {
  require shifts.size > 0

  var tightest: Size = 0
  for index, shift in shifts {
    if limit_gap(shift) > limit_gap(shifts[tightest]) { tightest = index }
  }

  tightest
}
