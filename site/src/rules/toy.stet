// The whole toy as it moves. It knows nothing about the page.
import ./camera { Camera }
import ./design { Design }
import ./motion { toward }
import ./opening { Squeeze }
import ./sway { Sway }
import ./walker { Walker }

// Full squeezes in a second. The legs trail the handles a little, so a jerk becomes a leap.
const squeeze_speed = 2.2

// What the tinkerer is doing to the toy.
pub data Controls { handles: Squeeze = 0.0 }

pub type Toy {
  squeeze: Squeeze,
  sway: Sway,
  pub readonly walker: Walker,
  pub readonly camera: Camera,
}

// He starts folded flat.
pub fn Toy.new(design: Design) -> Toy {
  sway = Sway(design.legs)
  walker = Walker(sway.shifts(design.play), 0.0)
  Toy { squeeze: 0.0, sway, walker, camera: Camera.around(walker.outline()) }
}

pub fn Toy.advance(edit self, design: Design, controls: Controls, seconds: F64) {
  squeeze = toward(@squeeze, controls.handles, squeeze_speed * seconds)

  // No hand squeezes quite evenly, so working the handles sets loose rivets swinging.
  jolt = if squeeze == @squeeze { 0.0 } else { (squeeze - @squeeze).sign() }
  @squeeze = squeeze
  @sway.advance(design.legs, jolt, seconds)
  @walker = Walker(@sway.shifts(design.play), @squeeze)
  @camera.follow(@walker.outline(), seconds)
}
