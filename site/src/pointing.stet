// Which rivet each pointer is at. The browser says when one is over some pin, but where pins
// overlap it would give the one in front. So pointing and pressing both ask `pin_at` which it is.
import page
import ./grip
import ./play
import ./rules/pick { Cue }
import ./rules/pin { Pin, pin_at, pins_of }
import ./workshop

// In the stage's pixels, since the toy and the camera move under a pointer that's resting.
data Pointer { x: F64, y: F64, stage: page.Rect }

var pointers = Map<Int, Pointer>()

// The legs' rivets can be dragged whichever linkage is on the workbench, and are in front.
pub live leg_pins: List<Pin> = pins_of(:legs, play.toy.walker.legs)

pub live leash_pins: List<Pin> = if workshop.part == :legs {
  []
} else {
  pins_of(workshop.part, play.toy.linkage(workshop.part))
}

pub live pins: List<Pin> = @leash_pins + @leg_pins

pub live cues: List<Cue> = @pointers.values().filter_map(pointer => {
  pin = try pin_under(pointer)
  Cue { way: :pointer, part: pin.part, cell: pin.cell }
})

pub fn follow(event: PointerEvent) {
  stage = page.rect("#stage") else return
  @pointers[event.id] = Pointer { x: event.client_x - stage.x, y: event.client_y - stage.y, stage }
}

pub fn forget(event: PointerEvent) { _ = @pointers.swap_remove(event.id) }

pub fn press(event: PointerEvent) {
  follow(event)
  pointer = @pointers.get(event.id) else return
  if pin_under(pointer) is some(pin) {
    grip.grab_rivet(pin, event)
  } else if event.touch and pin_under(pointer, slack: F64.infinity()) is some(pin) {
    // The browser has counted a finger as on a pin that only its edge touches.
    grip.grab_rivet(pin, event)
  }
}

fn pin_under(pointer: Pointer, slack: F64 = 0.0) -> Pin? {
  spot = play.toy.camera.point_at(pointer.x, pointer.y, pointer.stage.width, pointer.stage.height)
  all = @pins
  all[try pin_at(all, spot, slack: slack)]
}
