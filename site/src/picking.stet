// The cell that's picked. The stage, the rows and the close-up all read it from here.
import ./grip
import ./play
import ./pointing
import ./rules/pick { Cue, Picked, pick }
import ./workshop

// These are the rows' cues.
var cues: List<Cue> = []

pub live picked: Picked? = pick(
  pointing.cues + @cues + grip.cues,
  workshop.part,
  workshop.notches.size,
  play.toy.linkage(workshop.part),
)

pub live cell: Size? = @picked?.cell

pub fn begin(cue: Cue) {
  if not @cues.has(cue) { @cues.push(cue) }
}

// A finger that lands on a row may only be scrolling, so it doesn't take the pick from the focus.
pub fn arrive(cue: Cue, event: PointerEvent) {
  if not (event.touch and @cues.any(other => other.way == :focus)) { begin(cue) }
}

pub fn end(cue: Cue) { @cues.retain(other => other != cue) }

// A button that's let go in another window may never be reported.
task let_go_on_blur {
  loop {
    await Window.wait_for(["blur"])
    @cues.retain(cue => cue.way != :drag)
  }
}

// A row that's removed never hears that the pointer or the focus has left it. Its cell would
// otherwise be picked again when it came back.
task forget_what_has_gone {
  run while not @cues.all(cue => is_on_page(cue))

  @cues = @cues.filter(cue => is_on_page(cue))
}

fn is_on_page(cue: Cue) -> Bool {
  cue.part == workshop.part and cue.cell < workshop.notches.size
}
