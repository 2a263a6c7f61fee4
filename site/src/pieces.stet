// The pieces on the stage that a pointer can take hold of, and which of them is at a spot.
import browser
import ./play
import ./ruler { pixel_of }
import ./rules/design { Pup }
import ./rules/pin { Pin, pin_at, pins_of }
import ./rules/viewport { Pixel }
import ./workshop

// `inward` is the way along x that squeezes the handle on that side.
pub table Side | inward: F64 {
  left         | 1.0
  right        | -1.0
}

pub type Piece = handle(Side) | dog(Pup) | rivet(Pin)

// The legs' rivets can be dragged whichever linkage is on the workbench, and are in front.
pub live leg_pins: List<Pin> = pins_of(:legs, play.toy.walker.legs)

pub live leash_pins: List<Pin> = if workshop.part == :legs {
  []
} else {
  pins_of(workshop.part, play.toy.linkage(workshop.part))
}

pub live pins: List<Pin> = @leash_pins + @leg_pins

// A view puts a piece's label in the `data-piece` of its drawing, where `piece_under` finds it. The
// rivets share one, since they overlap and the browser would only give the one in front.
pub const rivet_label = "rivet"

pub fn Piece.label(self) -> Str {
  match self {
    :handle(side) => side.name
    :dog(pup) => pup.name
    :rivet(_) => rivet_label
  }
}

// The piece that's right under a pointer, whichever one the browser gave its event to.
pub fn piece_under(event: PointerEvent) -> Piece? {
  shape = try document.element_from_point(event.client_x, event.client_y)
  label = try (try shape.closest("[data-piece]")).get_attribute("data-piece")
  if label == rivet_label { return rivet_pressed(event) }
  if Side.from_name(label) is some(side) { return :handle(side) }
  :dog(try Pup.from_name(label))
}

// A finger that has been handed to the rivets may only have touched one with its edge.
pub fn rivet_pressed(event: PointerEvent) -> Piece? {
  pixel = try pixel_of(event)
  if pin_under(pixel) is some(pin) { return :rivet(pin) }
  if event.touch { :rivet(try pin_under(pixel, slack: F64.infinity())) } else { none }
}

// Pointing and pressing both ask this, so they always agree.
pub fn pin_under(pixel: Pixel, slack: F64 = 0.0) -> Pin? {
  all = @pins
  all[try pin_at(all, pixel.place(play.toy.camera), slack: slack)]
}
