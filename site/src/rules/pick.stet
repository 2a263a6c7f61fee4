// Which cell is picked, of all those that the tinkerer's pointers and focus are on.
import ./design { Part }

must not panic

// From the weakest to the strongest.
pub type Way = focus | pointer | drag

// A cell's row on the workbench, or its rivet on the stage.
pub type Place = row | rivet

// One sign of interest in a cell. `pointer` tells a mouse and several fingers apart.
pub data Cue { way: Way, place: Place, part: Part, cell: Size, pointer: Int = 0 }

fn Cue.is_for(self, part: Part, cell_count: Size) -> Bool { @part == part and @cell < cell_count }

// `part` is on the workbench, and has this many cells. The cues are in the order that they began,
// and of two that are as strong, the later one counts.
pub fn picked_cell(cues: [Cue], part: Part, cell_count: Size) -> Size? {
  spec on_workbench = cues.filter(cue => cue.is_for(part, cell_count))
  claim (result is none) == on_workbench.is_empty()
  claim if result is some(cell) {
    any cue in on_workbench {
      cue.cell == cell and every other in on_workbench { Int(other.way) <= Int(cue.way) }
    }
  }

  // No cue picks a cell that has gone, and none picks a cell of some other linkage.
  claim if result is some(cell) { cell < cell_count }
  claim if every cue in cues { cue.part != part } { result is none }

  var best: Cue? = none
  for cue in cues {
    if not cue.is_for(part, cell_count) { continue }
    if best is some(rival) and Int(rival.way) > Int(cue.way) { continue }
    best = cue
  }

  best?.cell
}
