// The design that's on the workbench.
import ./rules/design { Design, Notch, Notches, Part, Play, fewest_cells, most_cells }
import ./rules/shapes { Shape, mirrored }

pub var design = Design {}

// The linkage that's being worked on.
pub var part = Part.legs

pub live notches: Notches = @design.notches(@part)
pub live can_add_cell = @notches.size < most_cells
pub live can_remove_cell = @notches.size > fewest_cells

pub fn select(chosen: Part) { @part = chosen }

pub fn set_play(play: Play) { @design.play = play }

pub fn set_notch(cell: Int, notch: Notch) {
  if cell < @notches.size { @design.notches(@part)[cell] = notch }
}

pub fn add_cell() {
  if @can_add_cell { rebuild(@notches + [0]) }
}

pub fn remove_cell() {
  if @can_remove_cell { rebuild(@notches[..@notches.size - 1]) }
}

pub fn apply(shape: Shape) { rebuild(shape.applied_to(@notches)) }
pub fn mirror() { rebuild(mirrored(@notches)) }

fn rebuild(take rebuilt: Notches) { @design.notches(@part) = rebuilt }
