// The whole toy as it moves. It knows nothing about the page.
import ./camera { Camera }
import ./cell { Shift }
import ./opening { Squeeze }
import ./walker { Walker }

// Full squeezes in a second. The legs trail the handles a little, so a jerk becomes a leap.
const squeeze_speed = 2.2

const shifts: List<Shift> = [0.0, 0.0, -0.01, 0.0, 0.0, 0.02]

// What the tinkerer is doing to the toy.
pub data Controls { handles: Squeeze = 0.0 }

pub type Toy { squeeze: Squeeze, pub readonly walker: Walker, pub readonly camera: Camera }

// He starts folded flat.
pub fn Toy.new() -> Toy {
  walker = Walker(shifts, 0.0)
  Toy { squeeze: 0.0, walker, camera: Camera.around(walker.outline()) }
}

pub fn Toy.advance(edit self, controls: Controls, seconds: F64) {
  @squeeze = toward(@squeeze, controls.handles, squeeze_speed * seconds)
  @walker = Walker(shifts, @squeeze)
  @camera.follow(@walker.outline(), seconds)
}

fn toward(value: F64, goal: F64, most: F64) -> F64 { goal.clamp(value - most, value + most) }
