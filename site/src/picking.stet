// The cell that's picked. The stage, the rows and the close-up all read it from here.
import ./play
import ./rules/pick { Cue, picked_cell }
import ./workshop

var cues: List<Cue> = []

// The toy gains or loses a cell a frame after the workbench does, and both have to have this one.
live cell_count = min(workshop.notches.size, play.toy.linkage(workshop.part).cells.size)
pub live cell: Size? = picked_cell(@cues, workshop.part, @cell_count)

pub fn begin(cue: Cue) {
  if not @cues.has(cue) { @cues.push(cue) }
}

pub fn end(cue: Cue) { @cues.retain(other => other != cue) }

// A row that's removed never hears that the pointer or the focus has left it. Its cell would
// otherwise be picked again when it came back.
task forget_what_has_gone {
  run while not @cues.all(cue => cue.cell < workshop.notches.size)

  @cues.retain(cue => cue.cell < workshop.notches.size)
}
