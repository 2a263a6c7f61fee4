// The design that's on the workbench. It's saved in the browser, and each change can be undone.
import storage
import extra/undo
import ./rules/design { Design, Notch, Notches, Part, Play, fewest_cells, most_cells }
import ./rules/shapes { Shape, mirrored }

// A slide is many small changes, which are undone together.
type Slide = rivet(Part, Int) | looseness

live saved = storage.slot("design", Design {}, on.outside_change: forget_history())
var history = undo.History<Design>.new()
var slide: Slide? = none

// The linkage that's being worked on.
pub var part = Part.legs

pub live design: Design = @saved.value
pub live notches: Notches = @design.notches(@part)
pub live can_add_cell = @notches.size < most_cells
pub live can_remove_cell = @notches.size > fewest_cells
pub live can_undo = @history.can_undo()
pub live can_redo = @history.can_redo()

pub fn select(chosen: Part) { @part = chosen }

pub fn set_play(play: Play) { change_to(Design { ..@design, play }, during: :looseness) }

// The cell may have been undone, or removed in another tab, while its rivet was being held.
pub fn set_notch(owner: Part, cell: Size, notch: Notch) {
  var changed = copy @design
  if cell >= changed.notches(owner).size { return }
  changed.notches(owner)[cell] = notch
  change_to(changed, during: :rivet(owner, cell))
}

pub fn end_slide() { @slide = none }

pub fn add_cell() {
  current = @notches
  if current.size < most_cells { rebuild(current + [0]) }
}

pub fn remove_cell() {
  current = @notches
  if current.size > fewest_cells { rebuild(current[..current.size - 1]) }
}

pub fn apply(shape: Shape) { rebuild(shape.applied_to(@notches)) }
pub fn mirror() { rebuild(mirrored(@notches)) }
pub fn start_over() { change_to(Design {}) }

fn rebuild(take rebuilt: Notches) {
  var changed = copy @design
  changed.notches(@part) = rebuilt
  change_to(changed)
}

fn change_to(changed: Design, during: Slide? = none) {
  if changed == @design { return }
  if during is none or during != @slide { @history.record(@design) }
  @slide = during
  @saved.set(changed)
}

pub fn undo_change() {
  var earlier = copy @design
  if @history.undo(edit earlier) { @saved.set(earlier) }
  end_slide()
}

pub fn redo_change() {
  var later = copy @design
  if @history.redo(edit later) { @saved.set(later) }
  end_slide()
}

// Undo would otherwise wipe out what was just done in another tab.
fn forget_history() {
  @history.clear()
  end_slide()
}
