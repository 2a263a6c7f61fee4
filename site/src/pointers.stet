// What each pointer is over or has hold of, on the stage or in the rows, and the cell that this and
// the focus pick.
import ./pieces { Piece, piece_under, pin_under }
import ./play
import ./ruler { pixel_of }
import ./rules/design { most_notches }
import ./rules/pick { Cue, Picked, Way, lit_by, pick }
import ./rules/pin { Pin }
import ./rules/point { Point }
import ./rules/viewport { Pixel }
import ./workshop

// The camera moves during a drag, so handles and rivets follow how far the pointer has come on the
// screen, and not where it is in the street.
const pixels_per_percent = 1.5
const pixels_per_notch = 7.0

// `start` is where the pointer was pressed, and `from` is the handle's percent or the rivet's notch
// at that time.
data Grip { piece: Piece, pointer: Int, start: Point, from: Int }

// The pointers that are over the rivets, by their ids. These are kept as pixels, since the toy and
// the camera move under a pointer that's resting.
var over_rivets = Map<Int, Pixel>()

// What the pointers and the focus are on in the workbench's rows.
var on_rows: List<Cue> = []

// Just one piece of the stage is held at a time.
var grip: Grip? = none

// Of two cues that are as strong the later one counts, so the order matters.
live cues: List<Cue> = {
  pointed = @over_rivets.values().filter_map(pixel => cue_for(try pin_under(pixel), :pointer))
  held: List<Cue> = if @grip?.piece is some(:rivet(pin)) { [cue_for(pin, :drag)] } else { [] }
  pointed + @on_rows + held
}

fn cue_for(pin: Pin, way: Way) -> Cue {
  Cue { way, part: pin.part, cell: pin.cell, is_on_stage: true }
}

// The stage, the rows and the close-up all read the picked cell from here.
pub live picked: Picked? =
  pick(@cues, workshop.part, workshop.notches.size, play.toy.linkage(workshop.part))

pub live picked_cell: Size? = @picked?.cell
pub live lit_rivets: List<Cue> = lit_by(@cues)

// A finger doesn't point, since it takes hold of whatever it lands on.
pub fn move_over_rivets(event: PointerEvent) {
  if not event.touch and pixel_of(event) is some(pixel) { @over_rivets[event.id] = pixel }
}

pub fn leave_rivets(event: PointerEvent) { _ = @over_rivets.swap_remove(event.id) }

pub fn begin_on_row(cue: Cue) {
  if not @on_rows.has(cue) { @on_rows.push(cue) }
}

// A finger that lands on a row may only be scrolling, so it doesn't take the pick from the focus.
pub fn land_on_row(cue: Cue, event: PointerEvent) {
  if not (event.touch and @on_rows.any(other => other.way == :focus)) { begin_on_row(cue) }
}

pub fn end_on_row(cue: Cue) { @on_rows.retain(other => other != cue) }

// A row that's removed never hears that the pointer or the focus has left it. Its cell would
// otherwise be picked again when it came back.
live on_remaining_rows = @on_rows.filter(cue => cue.is_for(workshop.part, workshop.notches.size))

task forget_removed_rows {
  run while @on_rows != @on_remaining_rows

  @on_rows = @on_remaining_rows
}

// The browser hands a finger's press to any nearby piece that it guesses was meant. That guess only
// stands if the finger isn't right on one.
pub fn press(guess: Piece?, event: PointerEvent) {
  under = if event.touch { piece_under(event) } else { none }
  piece = under else guess else return

  // Any button brings a piece's linkage to the workbench, but only the main one takes hold of it.
  var from = 0
  match piece {
    :handle(_) => from = play.handles
    :dog(pup) => workshop.select(:leash(pup))
    :rivet(pin) => {
      from = workshop.design.notches(pin.part).get(pin.cell) else return
      workshop.select(pin.part)
    }
  }

  if event.button != 0 { return }

  // A second finger takes over from the first.
  let_go()
  @grip = Grip { piece, pointer: event.id, start: screen_point(event), from }
}

pub fn drag(event: PointerEvent) {
  current = @grip else return
  if current.pointer != event.id { return }
  moved = screen_point(event) - current.start
  match current.piece {
    :handle(side) => {
      percent = F64(current.from) + moved.x * side.inward / pixels_per_percent
      play.set_handles(percent.round().to_int_clamped(0, 100))
    }
    :rivet(pin) => {
      notch = F64(current.from) + moved.dot(pin.across) / pixels_per_notch
      workshop.set_notch(
        pin.part,
        pin.cell,
        notch.round().to_int_clamped(-most_notches, most_notches),
      )
    }
    :dog(pup) => if pixel_of(event) is some(pixel) {
      play.lead_dog(pup, pixel.place(play.toy.camera))
    }
  }
}

pub fn end_press(event: PointerEvent) {
  if @grip?.pointer == event.id { let_go() }
}

pub fn let_go() {
  @grip = none
  workshop.end_slide()
  play.release_dog()
}

// A button that's let go in another window may never be reported.
task let_go_on_blur {
  loop {
    await Window.wait_for(["blur"])
    let_go()
    @on_rows.retain(cue => cue.way != :drag)
  }
}

fn screen_point(event: PointerEvent) -> Point { Point { x: event.client_x, y: -event.client_y } }
