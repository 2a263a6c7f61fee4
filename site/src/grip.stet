// Taking hold of things on the stage. The camera moves during a drag, so handles and rivets follow
// how far the pointer has come on the screen, and not where it is in the street.
import ./play
import ./rules/design { Notch, Pup, most_notches }
import ./rules/opening { Percent }
import ./rules/pick { Cue }
import ./rules/pin { Pin }
import ./rules/point { Point }
import ./workshop

const pixels_per_percent = 1.5
const pixels_per_notch = 7.0
const millimeters_per_key = 40.0

type Held = handle(inward: F64, from: Percent) | rivet(pin: Pin, from: Notch) | dog(Pup)

data Grip { held: Held, pointer: Int, start: Point }

var grip: Grip? = none

// A rivet that's held picks its cell.
pub live cues: List<Cue> = match @grip?.held {
  some(:rivet(pin, _)) => [Cue { way: :drag, part: pin.part, cell: pin.cell }]
  else => []
}

pub fn grab_handle(inward: F64, event: PointerEvent) { grab(:handle(inward, play.handles), event) }

pub fn grab_rivet(pin: Pin, event: PointerEvent) {
  notch = workshop.design.notches(pin.part).get(pin.cell) else return
  workshop.select(pin.part)
  grab(:rivet(pin, notch), event)
}

pub fn grab_dog(pup: Pup, event: PointerEvent) {
  workshop.select(:leash(pup))
  grab(:dog(pup), event)
}

// The arrow keys lead a dog from where he is, and he's held there until Escape.
pub fn steer_dog(pup: Pup, event: KeyEvent) {
  if event.key == "Escape" { play.release_dog() }
  if event.alt or event.ctrl or event.meta { return }
  way = match event.key {
    "ArrowLeft" => Point { x: -1.0 }
    "ArrowRight" => Point { x: 1.0 }
    "ArrowUp" => Point { y: 1.0 }
    "ArrowDown" => Point { y: -1.0 }
    else => return
  }

  event.prevent_default()
  workshop.select(:leash(pup))
  play.lead_dog(pup, play.toy.dogs[Int(pup)].ring + way * millimeters_per_key)
}

// A second finger takes over from the first.
fn grab(held: Held, event: PointerEvent) {
  if event.button != 0 { return }
  release()
  @grip = Grip { held, pointer: event.id, start: screen_point(event) }
}

// The event has to be the stage's own, since a dog's place is measured from the stage's corner.
pub fn drag(event: PointerEvent) {
  current = @grip else return
  if current.pointer != event.id { return }
  moved = screen_point(event) - current.start
  match current.held {
    :handle(inward, from) => {
      percent = F64(from) + moved.x * inward / pixels_per_percent
      play.set_handles(percent.round().to_int_clamped(0, 100))
    }
    :rivet(pin, from) => {
      notch = F64(from) + moved.dot(pin.across) / pixels_per_notch
      workshop.set_notch(
        pin.part,
        pin.cell,
        notch.round().to_int_clamped(-most_notches, most_notches),
      )
    }
    :dog(pup) =>
      play.lead_dog(pup, play.toy.camera.point_at(event.x, event.y, event.width, event.height))
  }
}

pub fn let_go(event: PointerEvent) {
  if @grip?.pointer == event.id { release() }
}

// A button that's let go in another window may never be reported.
task let_go_on_blur {
  loop {
    await Window.wait_for(["blur"])
    release()
  }
}

pub fn release() {
  @grip = none
  workshop.end_slide()
  play.release_dog()
}

fn screen_point(event: PointerEvent) -> Point { Point { x: event.client_x, y: -event.client_y } }
