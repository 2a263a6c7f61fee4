// Which cell is picked, of all those that the tinkerer's pointers and focus are on.
import ./cell { Shift }
import ./cross { Cross }
import ./design { Part }
import ./linkage { Linkage }

must not panic

// From the weakest to the strongest.
pub type Way = focus | pointer | drag

// One sign of interest in a cell, by way of its row or else its rivet on the stage. `pointer` tells
// a mouse and several fingers apart.
pub data Cue { way: Way, part: Part, cell: Size, pointer: Int = 0, is_on_stage: Bool = false }

pub fn Cue.is_for(self, part: Part, cell_count: Size) -> Bool {
  @part == part and @cell < cell_count
}

fn Cue.outranks(self, other: Cue) -> Bool { Int(@way) > Int(other.way) }

// The cues whose rivets show their arrows. Unlike a picked cell, those can be in any linkage.
pub fn lit_by(cues: [Cue]) -> List<Cue> {
  on_stage = cues.filter(cue => cue.is_on_stage)
  on_stage.filter(cue => not on_stage.any(rival => rival.outranks(cue)))
}

pub data Picked { cell: Size, cross: Cross, shift: Shift }

// `part` is on the workbench, with this many rows. Its linkage gains or loses a cell a frame after
// the rows do, and both have to have the one that's picked.
pub fn pick(cues: [Cue], part: Part, row_count: Size, linkage: Linkage) -> Picked? {
  claim result?.cell == picked_cell(cues, part, min(row_count, linkage.cells.size))
  claim if result is some(picked) {
    picked.cell < row_count
      and identical(picked.cross, linkage.cells[picked.cell])
      and identical(picked.shift, linkage.shifts[picked.cell])
  }

  cell = try picked_cell(cues, part, min(row_count, linkage.cells.size))
  Picked { cell, cross: linkage.cells[cell], shift: linkage.shifts[cell] }
}

// The cues are in the order that they began, and of two that are as strong, the later one counts.
fn picked_cell(cues: [Cue], part: Part, cell_count: Size) -> Size? {
  claim (result is none) == every cue in cues { not cue.is_for(part, cell_count) }
  claim if result is some(cell) {
    any cue in cues {
      cue.cell == cell and cue.is_for(part, cell_count) and cue.yields_to_none(cues, cell_count)
    }
  }

  // No cue picks a cell that has gone, and none picks a cell of some other linkage.
  claim if result is some(cell) { cell < cell_count }
  claim if every cue in cues { cue.part != part } { result is none }

  var best: Cue? = none
  for index, cue in cues {
    invariant (best is none) == every seen in cues[..index] { not seen.is_for(part, cell_count) }
    invariant if best is some(held) {
      cues.has(held)
        and held.is_for(part, cell_count)
        and held.yields_to_none(cues[..index], cell_count)
    }

    if not cue.is_for(part, cell_count) { continue }
    if best is some(rival) and rival.outranks(cue) { continue }
    best = cue
  }

  best?.cell
}

spec fn Cue.yields_to_none(self, others: [Cue], cell_count: Size) -> Bool {
  every other in others {
    if other.is_for(@part, cell_count) { Int(other.way) <= Int(@way) }
  }
}
