// Taking hold of things on the stage. The camera moves during a drag, so handles and rivets follow
// how far the pointer has come on the screen, and not where it is in the street.
import ./pieces { Piece, piece_under }
import ./play
import ./rules/design { Pup, most_notches }
import ./rules/pick { Cue }
import ./rules/point { Point }
import ./workshop

const pixels_per_percent = 1.5
const pixels_per_notch = 7.0
const millimeters_per_key = 40.0

// `start` is where the pointer was pressed, and `from` is the handle's percent or the rivet's notch
// at that time.
data Grip { piece: Piece, pointer: Int, start: Point, from: Int }

var grip: Grip? = none

// A rivet that's held picks its cell.
pub live cues: List<Cue> = match @grip?.piece {
  some(:rivet(pin)) => [Cue { way: :drag, part: pin.part, cell: pin.cell }]
  else => []
}

// The arrow keys lead a dog from where he is, and he's held there until Escape.
pub fn steer_dog(pup: Pup, event: KeyEvent) {
  if event.key == "Escape" { play.release_dog() }
  if event.alt or event.ctrl or event.meta { return }
  way = match event.key {
    "ArrowLeft" => Point { x: -1.0 }
    "ArrowRight" => Point { x: 1.0 }
    "ArrowUp" => Point { y: 1.0 }
    "ArrowDown" => Point { y: -1.0 }
    else => return
  }

  event.prevent_default()
  workshop.select(:leash(pup))
  play.lead_dog(pup, play.toy.dogs[Int(pup)].ring + way * millimeters_per_key)
}

// The browser hands a finger's press to any nearby piece that it guesses was meant. That guess only
// stands if the finger isn't right on one.
pub fn press(guess: Piece?, event: PointerEvent) {
  under = if event.touch { piece_under(event) } else { none }
  piece = under else guess else return

  // Any button brings a piece's linkage to the workbench, but only the main one takes hold of it.
  var from = 0
  match piece {
    :handle(_) => from = play.handles
    :dog(pup) => workshop.select(:leash(pup))
    :rivet(pin) => {
      from = workshop.design.notches(pin.part).get(pin.cell) else return
      workshop.select(pin.part)
    }
  }

  if event.button != 0 { return }

  // A second finger takes over from the first.
  release()
  @grip = Grip { piece, pointer: event.id, start: screen_point(event), from }
}

// The event has to be the stage's own, since a dog's place is measured from the stage's corner.
pub fn drag(event: PointerEvent) {
  current = @grip else return
  if current.pointer != event.id { return }
  moved = screen_point(event) - current.start
  match current.piece {
    :handle(side) => {
      percent = F64(current.from) + moved.x * side.inward / pixels_per_percent
      play.set_handles(percent.round().to_int_clamped(0, 100))
    }
    :rivet(pin) => {
      notch = F64(current.from) + moved.dot(pin.across) / pixels_per_notch
      workshop.set_notch(
        pin.part,
        pin.cell,
        notch.round().to_int_clamped(-most_notches, most_notches),
      )
    }
    :dog(pup) =>
      play.lead_dog(pup, play.toy.camera.point_at(event.x, event.y, event.width, event.height))
  }
}

pub fn let_go(event: PointerEvent) {
  if @grip?.pointer == event.id { release() }
}

// A button that's let go in another window may never be reported.
task let_go_on_blur {
  loop {
    await Window.wait_for(["blur"])
    release()
  }
}

pub fn release() {
  @grip = none
  workshop.end_slide()
  play.release_dog()
}

fn screen_point(event: PointerEvent) -> Point { Point { x: event.client_x, y: -event.client_y } }
