// Which piece of the stage a pointer is at. The browser says when one is over some pin, but where
// pins overlap it would give the one in front. So pointing and pressing both ask `pin_at`.
import browser
import page
import ./grip
import ./play
import ./rules/design { Pup }
import ./rules/pick { Cue }
import ./rules/pin { Pin, pin_at, pins_of }
import ./workshop

pub type Piece = handle(inward: F64) | dog(Pup) | rivet

// In the stage's pixels, since the toy and the camera move under a pointer that's resting.
data Pointer { x: F64, y: F64, stage: page.Rect }

var pointers = Map<Int, Pointer>()

// The legs' rivets can be dragged whichever linkage is on the workbench, and are in front.
pub live leg_pins: List<Pin> = pins_of(:legs, play.toy.walker.legs)

pub live leash_pins: List<Pin> = if workshop.part == :legs {
  []
} else {
  pins_of(workshop.part, play.toy.linkage(workshop.part))
}

pub live pins: List<Pin> = @leash_pins + @leg_pins

pub live cues: List<Cue> = @pointers.values().filter_map(pointer => {
  pin = try pin_under(pointer)
  Cue { way: :pointer, part: pin.part, cell: pin.cell }
})

// A finger doesn't point, since it takes hold of whatever it lands on.
pub fn follow(event: PointerEvent) {
  if not event.touch and pointer_of(event) is some(pointer) { @pointers[event.id] = pointer }
}

pub fn forget(event: PointerEvent) { _ = @pointers.swap_remove(event.id) }

// The browser hands a finger's press to any nearby piece that it guesses was meant. That guess only
// stands if the finger isn't right on one.
pub fn press(pressed: Piece, event: PointerEvent) {
  piece = if event.touch { piece_under(event) else pressed } else { pressed }
  match piece {
    :handle(inward) => grip.grab_handle(inward, event)
    :dog(pup) => grip.grab_dog(pup, event)
    :rivet => if pin_pressed(event) is some(pin) { grip.grab_rivet(pin, event) }
  }
}

fn piece_under(event: PointerEvent) -> Piece? {
  shape = try document.element_from_point(event.client_x, event.client_y)
  if is_part_of(shape, ".catcher") { return :rivet }
  if is_part_of(shape, ".handle") {
    return :handle(if is_part_of(shape, ".left") { 1.0 } else { -1.0 })
  }

  :dog(try Pup.all.first_where(pup => is_part_of(shape, ".dog.{pup.name}")))
}

fn is_part_of(shape: Element, selector: Str) -> Bool { shape.closest(selector) is not none }

// A finger that has been handed to a pin may only have touched it with its edge.
fn pin_pressed(event: PointerEvent) -> Pin? {
  pointer = try pointer_of(event)
  pin = pin_under(pointer)
  if pin is none and event.touch { pin_under(pointer, slack: F64.infinity()) } else { pin }
}

fn pointer_of(event: PointerEvent) -> Pointer? {
  stage = try page.rect("#stage")
  Pointer { x: event.client_x - stage.x, y: event.client_y - stage.y, stage }
}

fn pin_under(pointer: Pointer, slack: F64 = 0.0) -> Pin? {
  spot = play.toy.camera.point_at(pointer.x, pointer.y, pointer.stage.width, pointer.stage.height)
  all = @pins
  all[try pin_at(all, spot, slack: slack)]
}
